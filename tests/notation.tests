import ownership {
  Argument, Arm, Block, Branch, Call, Continue, Exit, Expr, Function, Loop, LoopVariable, Name,
  Parameter, ParseError, Statement, format, parse, place,
}
import ./random_trees { Sort, random_function, usable_seeds }
import ./shapes { else_if_chain, function_of }

// Without a limit, this leaves `parse` to use its own default.
fn complaint(text: Str, depth_limit: Size? = none) -> Text {
  _ = (if depth_limit is some(limit) { parse(text, limit) } else { parse(text) }) catch e {
    return "{e.offset}: {e.message}"
  }

  "accepted"
}

test "what's read is written back the same" {
  text = `
    fn(file: uncopyable, &options, n: plain) {
      let text = load(&file, copy options) [release file];
      let sum = '+'(n, &1(): plain): plain;
      match &trim(move text) as t {
        empty => {
          release t;
          release 'a b'^12;
          { 'let'() }
        }
        'not empty' => { join(&t, &blank() as u) [release u, t] }
      }
    }
    `
  expect format(parse(text)) == text
}

test "loops and exits are written back the same" {
  text = `
    fn(x, 'loop') {
      loop (a = move x, 'return' = 'break'()) {
        match &a {
          'continue' => { continue(f(move a), move 'return') }
          done => { break move a }
          stuck => {
            loop () { continue() }
          }
          failed => { return { move 'loop' } }
        }
      }
    }
    `
  expect format(parse(text)) == text
}

test "the words of loops and exits are reserved" {
  word = each("loop", "continue", "break", "return")
  expect complaint("fn({word}) \{ f() }") == "3: expected a name"
  expect complaint("fn({word}s) \{ {word}_(&{word}s) }") == "accepted"
}

test "sites are byte offsets, and comments are skipped" {
  function = parse("fn(x) \{ // é\n match x \{ a => \{ x } } }")
  expect function.parameters[0].name == Name { text: "x", site: 3 }
  expect function.body.result is :branch(branch)
    and branch.site == 15
    and branch.subject == :consume(:variable(Name { text: "x", site: 21 }))
}

test "a word may begin with a keyword" {
  text = `fn(letter, moved, ask) { matches(letter, &moved, ask) }`
  expect format(parse(text)) == text
}

test "any text can be a name" (text: Text) {
  function = Function { parameters: [], body: Block { result: :moved(Name { text, site: 12 }) } }
  expect parse(format(function)) == function
}

// The text has no sites, so trees are compared without theirs.
fn unsited(function: Function) -> Function {
  parameters = function.parameters.map(parameter => Parameter {
    ..parameter,
    name: unsited_name(parameter.name),
  })

  Function { parameters, body: unsited_block(function.body) }
}

fn unsited_name(name: Name) -> Name { Name { ..name, site: 0 } }

fn unsited_block(block: Block) -> Block {
  statements = block.statements.map(statement => match statement {
    :bind(name, value) => Statement.bind(unsited_name(name), unsited_expr(value))
    :release(name) => Statement.release(unsited_name(name))
    :release_hidden(name, hiders) => Statement.release_hidden(unsited_name(name), hiders)
  })

  Block { statements, result: unsited_expr(block.result) }
}

fn unsited_expr(expr: Expr) -> Expr {
  match expr {
    :variable(name) => :variable(unsited_name(name))
    :moved(name) => :moved(unsited_name(name))
    :copied(name) => :copied(unsited_name(name))
    :block(block) => :block(unsited_block(block))
    :call(call) => :call(Call {
      operation: unsited_name(call.operation),
      kind: call.kind,
      arguments: call.arguments.map(unsited_argument),
      releases: call.releases.map(unsited_name),
    })
    :branch(branch) => :branch(Branch {
      site: 0,
      subject: unsited_argument(branch.subject),
      arms: branch.arms.map(arm => Arm { ..arm, body: unsited_block(arm.body) }),
    })
    :loop(looped) => :loop(Loop {
      site: 0,
      variables: looped.variables.map(variable => LoopVariable {
        name: unsited_name(variable.name),
        first: unsited_expr(variable.first),
      }),
      body: unsited_block(looped.body),
    })
    :continue(next) => :continue(Continue { site: 0, values: next.values.map(unsited_expr) })
    :break(exit) => :break(Exit { site: 0, value: unsited_expr(exit.value) })
    :return(exit) => :return(Exit { site: 0, value: unsited_expr(exit.value) })
  }
}

fn unsited_argument(argument: Argument) -> Argument {
  match argument {
    :consume(value) => :consume(unsited_expr(value))
    :borrow(value) => :borrow(unsited_expr(value))
    :borrow_as(value, name) => :borrow_as(unsited_expr(value), unsited_name(name))
  }
}

test "any tree reads back as itself, whatever its names and whether or not it has a meaning" (
  function: Function,
) {
  expect unsited(parse(format(function))) == unsited(function)
}

test "random functions read back as themselves, with their kinds and annotations" {
  sort = each(Sort.all)
  for seed in usable_seeds(500, sort) {
    annotated = place(random_function(seed, sort: sort))
    for function in [random_function(seed, has_uncopyables: true, sort: sort), annotated] {
      expect unsited(parse(format(function))) == unsited(function)
    }
  }
}

expect complaint("") == "0: expected 'fn'"
expect complaint(`fn(a b) { a }`) == "5: expected ',' or ')'"
expect complaint(`fn(a: big) { a }`) == "6: expected 'plain', 'copyable' or 'uncopyable'"
expect complaint(`fn(move) { a }`) == "3: expected a name"
expect complaint(`fn() { }`) == "7: expected a name"
expect complaint(`fn() { 'a }`) == "7: this quote isn't closed"
expect complaint(`fn() { f() [a] }`) == "12: expected 'release'"
expect complaint(`fn(a) { release a^0; f() }`) == "18: expected how many variables hide this one"
expect complaint(`fn(a) { release a^b; f() }`) == "18: expected how many variables hide this one"
expect parse(`fn(a) { move a^1 }`) fails ParseError { offset: 14, .. }
expect parse(`fn() { a } b`) fails ParseError { offset: 11, .. }

expect complaint(`fn() { break return continue(a) }`, 3)
  == "29: expressions are nested deeper than depth_limit"

expect complaint(`fn() { loop () { loop (a = a) { a } } }`, 2)
  == "27: expressions are nested deeper than depth_limit"

expect complaint(`fn() { f(g(a)) }`, 3) == "accepted"
expect complaint(`fn() { f(g(a)) }`, 2) == "11: expressions are nested deeper than depth_limit"

test "the default depth limit is exactly 400" {
  texts = [399, 400].map(n => function_of("x", "{`{ `.repeat(n)}x{" }".repeat(n)}"))
  expect complaint(texts[0]) == "accepted"
  expect complaint(texts[1]) == "808: expressions are nested deeper than depth_limit"
}

test "damaged text is refused, or reads as a tree that can be written and read again" (
  at: u8,
  cut: u8,
  inserted: Text,
) {
  whole =
    `fn(&a, b: plain) { let c = f(&a, 'x y'()) [release a]; match &g(b) as t { y => { move c } } }`
  start = Int(at) % whole.size
  end = min(start + Int(cut), whole.size)
  function = parse("{whole[..start]}{inserted}{whole[end..]}") catch _ { return }
  expect format(parse(format(function))) == format(function)
}

fn written_chain(cases: Size) -> Text {
  format(parse(function_of("x", else_if_chain(cases, "&x", "f()", "x"))))
}

test "indentation stops at 32 levels, so the text grows in step with the tree" {
  lines = written_chain(100).lines().map(line => line.size - line.trim_start().size)
  expect lines.max() == 64

  sizes = [100, 200, 300].map(cases => written_chain(cases).size)
  expect sizes[2] - sizes[1] == sizes[1] - sizes[0]
}
