// A program that uses the package. It annotates a tree that's built from records, as a compiler's
// would be, and then shows what's reported for two faulty ones that are written as text.
import ownership { Arm, Block, Branch, Call, Expr, Function, Name, Parameter, Site }
import scan

// A compiler would pass its own offset or node id as the site.
fn name(text: Str) -> Name { Name { text, site: 0 } }

fn variable(text: Str) -> Expr { :variable(name(text)) }

// Reads a file, and returns a fallback if it's empty, or else its text twice.
fn load_function() -> Function {
  read_file = Call {
    operation: name("read"),
    kind: :copyable,
    arguments: [:borrow(variable("file"))],
  }

  doubled = Call {
    operation: name("concat"),
    kind: :copyable,
    arguments: [:consume(variable("text")), :consume(variable("text"))],
  }

  choice = Branch {
    site: 0,
    subject: :borrow(variable("text")),
    arms: [
      Arm { label: "empty", body: Block { result: variable("fallback") } },
      Arm { label: "other", body: Block { result: :call(doubled) } },
    ],
  }

  Function {
    parameters: [
      Parameter { name: name("file"), mode: :consume, kind: :uncopyable },
      Parameter { name: name("fallback"), mode: :consume, kind: :copyable },
    ],
    body: Block { statements: [:bind(name("text"), :call(read_file))], result: :branch(choice) },
  }
}

const closed_too_soon = `
  fn(socket: uncopyable) {
    let _ = close(socket): plain;
    receive(&socket)
  }
  `

const forgotten_release = `
  fn(is_cached: plain, page) {
    match is_cached {
      yes => { move page }
      no => { fetch() }
    }
  }
  `

fn line_and_column(text: Str, site: Site) -> Text {
  position = scan.position(text, site)
  "{position.line}:{position.column}"
}

fn main() {
  Console.print(ownership.format(ownership.place(load_function())))

  _ = ownership.place(ownership.parse(closed_too_soon)) catch ownership.Conflicts(conflicts) {
    Console.print(conflicts.describe(site => line_and_column(closed_too_soon, site)))
  }

  ownership.verify(ownership.parse(forgotten_release)) catch ownership.Violation(violation) {
    Console.print(violation.describe(site => line_and_column(forgotten_release, site)))
  }
}
