// The expression tree. One set of types serves before and after annotating, so the parts that are
// annotations say so. A tree that has none of them is what `place` takes.

// A number by which the caller knows a place in the tree, such as a byte offset or a node's id.
// Sites are only handed back in reports, so they needn't be in order or differ.
pub type Site = Int

// One mention of a variable or an operation.
pub data Name { text: Text, site: Site }

// A plain value, such as a number, has no owner and is never released. The others are owned.
pub type Kind = plain | copyable | uncopyable

pub type Mode = consume | borrow

// The body's result goes to the caller, who also keeps the parameters that are only borrowed.
pub data Function { parameters: List<Parameter>, body: Block }

pub data Parameter { name: Name, mode: Mode, kind: Kind }

pub data Block { statements: List<Statement> = [], result: Expr }

pub type Statement =
  | bind(Name, Expr)  // The variable takes the value, and lasts until the end of the block.
  | release(Name)     // An annotation.
  // An annotation. It releases the variable that so many nearer ones with the same name hide.
  | release_hidden(Name, Hiders)

pub type Hiders = Size where it >= 1

pub type Expr =
  | variable(Name)  // After annotating, this is left only for what's plain or borrowed.
  | moved(Name)     // An annotation.
  | copied(Name)    // An annotation.
  | call(Call)
  | block(Block)
  | branch(Branch)
  | loop(Loop)
  // The last three are exits, which never yield a value where they stand.
  | continue(Continue)
  | break(Exit)   // Ends the innermost loop with the value.
  | return(Exit)  // Ends the function with the value.

// The arguments are evaluated from left to right, and then the operation runs and returns a new
// value of this kind. A constant is a call with no arguments.
pub data Call {
  operation: Name,
  kind: Kind,
  arguments: List<Argument> = [],
  releases: List<Name> = [],  // An annotation. These are released as the operation returns.
}

// A loan lasts from when its argument is evaluated until the operation returns, or an exit leaves
// the call.
pub type Argument =
  | consume(Expr)
  | borrow(Expr)  // A variable is lent where it is. Any other expression makes a temporary.
  // An annotation. It names a temporary for the rest of its call or branch.
  | borrow_as(Expr, Name)

// The subject is tested, which ends any loan of it, and then exactly one arm runs.
pub data Branch { site: Site, subject: Argument, arms: List<Arm> }

pub data Arm { label: Text, body: Block }

// The variables' first values are consumed from left to right, and then the body runs, which alone
// can see them. Its result ends the loop, as a `break` would.
pub data Loop { site: Site, variables: List<LoopVariable> = [], body: Block }

pub data LoopVariable { name: Name, first: Expr }

// Consumes a value for each variable of the innermost loop, and starts its next round.
pub data Continue { site: Site, values: List<Expr> = [] }

pub data Exit { site: Site, value: Expr }

pub type Way = continue | break | return

// Where the expression's value comes from.
pub fn Expr.site(self) -> Site {
  match self {
    :variable(name) | :moved(name) | :copied(name) => name.site
    :call(call) => call.operation.site
    :block(block) => block.result.site()
    :branch(branch) => branch.site
    :loop(looped) => looped.site
    :continue(next) => next.site
    :break(exit) | :return(exit) => exit.site
  }
}
