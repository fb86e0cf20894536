// Annotates an expression tree with the points where each owned value is moved, copied or released,
// and checks such annotations. README.md has examples, and tree.stet says what a tree means.

pub module

import scan
import ./checker
import ./eraser
import ./ledger
import ./parser
import ./placer
import ./printer
import ./problems
import ./proofs/hiding
import ./proofs/soundness
import ./resolver
import ./safety
import ./tree

pub type Site = tree.Site
pub type Name = tree.Name
pub type Kind = tree.Kind
pub type Mode = tree.Mode
pub type Function = tree.Function
pub type Parameter = tree.Parameter
pub type Block = tree.Block
pub type Statement = tree.Statement
pub type Hiders = tree.Hiders
pub type Expr = tree.Expr
pub type Call = tree.Call
pub type Argument = tree.Argument
pub type Branch = tree.Branch
pub type Arm = tree.Arm
pub type Loop = tree.Loop
pub type LoopVariable = tree.LoopVariable
pub type Continue = tree.Continue
pub type Exit = tree.Exit

pub type Malformed = problems.Malformed
pub type Conflict = problems.Conflict
pub type Conflicts = problems.Conflicts
pub type Violation = problems.Violation
pub type ParseError = scan.ParseError

// Returns the tree with its moves, copies and releases, or fails with every place where an
// uncopyable value would need a copy.
pub fn place(function: Function) -> Function fails Malformed | Conflicts {
  claim if succeeds {
    without_annotations(result) returns bare and bare == function
  }

  claim if succeeds { verify(result) succeeds }
  claim if succeeds { safety.is_safe_on_every_path(result) }
  claim verify never failed

  // The two functions have counters, which only a tree too large for any memory could overflow.
  claim never panics except ["deep recursion", ledger.one_more_hold, resolver.next_number]

  // This check is proved never to fail. It stays for builds that skip the proofs, since a wrong
  // annotation would corrupt memory in the caller's compiled programs, far from its cause.
  annotated = placer.place(function)
  verify(annotated) catch e { panic("place made a tree that verify refuses: {e}") }
  annotated
}

// Verifies an annotated tree along every path, and fails with the first fault that it finds. Only
// safety is judged, so a needless copy or a late release passes.
pub fn verify(function: Function) fails Malformed | Violation {
  claim if succeeds { safety.is_safe_on_every_path(function) } by {
    soundness.accepted_is_safe(function)
  }

  claim never panics except ["deep recursion", ledger.one_more_hold]

  checker.verify(function)
}

// Returns the tree without its annotations, so that they can be placed afresh after an edit. A
// temporary loses its name, so this fails if one is used for more than a release. Bind such a value
// with `let`.
pub fn without_annotations(function: Function) -> Function fails Malformed {
  claim succeeds == hiding.uses_no_temporary(function)

  eraser.without_annotations(function)
}

// Writes a tree as text, with its annotations if it has any. Sites are left out.
pub fn format(function: Function) -> Text { printer.format(function) }

// Reads a tree that's written as `format` writes it, with or without annotations. Each site is a
// byte offset in the text. The limit keeps deeply nested text from overflowing the stack, here or
// in the other calls. Its default suits every target, and Wasm's stack holds little more.
pub fn parse(text: Str, depth_limit: Size = 400) -> Function fails ParseError {
  parser.parse(text, depth_limit)
}
