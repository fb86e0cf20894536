import ownership { Block, Function, Name, ParseError, format, parse }

fn complaint(text: Str, depth_limit: Size = 1000) -> Text {
  _ = parse(text, depth_limit) catch e { return "{e.offset}: {e.message}" }
  "accepted"
}

test "what's read is written back the same" {
  text = `
    fn(file: uncopyable, &options, n: plain) {
      let text = load(&file, copy options) [release file];
      let sum = '+'(n, &1(): plain): plain;
      match &trim(move text) as t {
        empty => {
          release t;
          { 'let'() }
        }
        'not empty' => { join(&t, &blank() as u) [release u, t] }
      }
    }
    `
  expect format(parse(text)) == text
}

test "sites are byte offsets, and comments are skipped" {
  function = parse("fn(x) \{ // é\n match x \{ a => \{ x } } }")
  expect function.parameters[0].name == Name { text: "x", site: 3 }
  expect function.body.result is :branch(branch)
    and branch.site == 15
    and branch.subject == :consume(:variable(Name { text: "x", site: 21 }))
}

test "a word may begin with a keyword" {
  text = `fn(letter, moved, ask) { matches(letter, &moved, ask) }`
  expect format(parse(text)) == text
}

test "any text can be a name" (text: Text) {
  function = Function { parameters: [], body: Block { result: :moved(Name { text, site: 12 }) } }
  expect parse(format(function)) == function
}

expect complaint("") == "0: expected 'fn'"
expect complaint(`fn(a b) { a }`) == "5: expected ',' or ')'"
expect complaint(`fn(a: big) { a }`) == "6: expected 'plain', 'copyable' or 'uncopyable'"
expect complaint(`fn(move) { a }`) == "3: expected a name"
expect complaint(`fn() { }`) == "7: expected a name"
expect complaint(`fn() { 'a }`) == "7: this quote isn't closed"
expect complaint(`fn() { f() [a] }`) == "12: expected 'release'"
expect parse(`fn() { a } b`) fails ParseError { offset: 11, .. }
expect complaint(`fn() { f(g(a)) }`, 3) == "accepted"
expect complaint(`fn() { f(g(a)) }`, 2) == "11: expressions are nested deeper than depth_limit"

test "damaged text is refused, or reads as a tree that can be written and read again" (
  at: u8,
  cut: u8,
  inserted: Text,
) {
  whole =
    `fn(&a, b: plain) { let c = f(&a, 'x y'()) [release a]; match &g(b) as t { y => { move c } } }`
  start = Int(at) % whole.size
  end = min(start + Int(cut), whole.size)
  function = parse("{whole[..start]}{inserted}{whole[end..]}") catch _ { return }
  expect format(parse(format(function))) == format(function)
}

fn else_if_chain(levels: Size) -> Function {
  opening = `match &x { a => { f() } b => { `
  parse("fn(x) \{ {opening.repeat(levels)}x{"} }".repeat(levels)} }")
}

test "indentation stops at 32 levels, so the text grows in step with the tree" {
  lines = format(else_if_chain(100)).lines().map(line => line.size - line.trim_start().size)
  expect lines.max() == 64

  sizes = [100, 200, 300].map(levels => format(else_if_chain(levels)).size)
  expect sizes[2] - sizes[1] == sizes[1] - sizes[0]
}
