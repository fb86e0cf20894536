import ./tree { Arm }

fn named(text: Str) -> Name { Name { text, site: 0 } }

test "every part of a tree is written out" {
  load = Call {
    operation: named("load"),
    kind: :copyable,
    arguments: [:borrow(:variable(named("file"))), :consume(:copied(named("options")))],
    releases: [named("file")],
  }

  zero = Call { operation: named("0"), kind: :plain }
  branch = Branch {
    site: 0,
    subject: :borrow_as(:moved(named("text")), named("t")),
    arms: [
      Arm {
        label: "empty",
        body: Block { statements: [:release(named("t"))], result: :call(zero) },
      },
      Arm { label: "full", body: Block { result: :variable(named("n")) } },
    ],
  }

  function = Function {
    parameters: [
      Parameter { name: named("file"), mode: :consume, kind: :uncopyable },
      Parameter { name: named("options"), mode: :borrow, kind: :copyable },
    ],
    body: Block { statements: [:bind(named("text"), :call(load))], result: :branch(branch) },
  }

  expect format(function) == """
    fn(file: uncopyable, &options) \{
      let text = load(&file, copy options) [release file];
      match &move text as t \{
        empty => \{
          release t;
          0(): plain
        }
        full => \{ n }
      }
    }
    """
}

expect spelled("x_1") == "x_1"
expect spelled("+") == "'+'" and spelled("") == "''" and spelled("move") == "'move'"
expect spelled("it's") == "'it''s'"
