// Text that's read with the default depth limit never overflows the stack. test/targets.sh also
// runs these as JavaScript and as Wasm, which have far less of it.
import ownership {
  Conflicts, Function, Malformed, ParseError, Violation, format, parse, place, verify,
  without_annotations,
}
import ./shapes { else_if_chain, function_of }

test "a long else-if chain is placed, or else refused as too deep" {
  cases: Size = each(300, 800, 900, 990)
  bare = function_of("c: plain, x", else_if_chain(cases, "c", "k()", "x"))
  annotated = function_of("c: plain, x", else_if_chain(cases, "c", "release x; k()", "move x"))
  function = parse(bare) catch ParseError(e) {
    expect cases > 300 and e.message == "expressions are nested deeper than depth_limit"
    return
  }

  expect format(place(function)) == format(parse(annotated))
}

// Each place where one expression can stand in another, as the text before it and after it. Arms
// come in several forms, since the way through one depends on which of its branch's arms yield.
const nestings: List<(Text, Text)> = [
  (`{ `, ` }`),
  (`{ let y = `, `; y }`),
  (`f(`, `)`),
  (`f(&`, `)`),
  (`match `, ` { a => { k() } }`),
  (`match &`, ` { a => { k() } b => { k() } }`),
  (`match c { a => { `, ` } }`),
  (`match c { a => { let y = `, `; y } }`),
  (`match c { a => { k() } b => { `, ` } }`),
  (`match c { a => { k() } b => { let y = `, `; y } }`),
  (`match c { a => { let y = `, `; y } b => { return k() } }`),
  (`match c { a => { return k() } b => { let y = `, `; y } }`),
  (`loop (y = `, `) { y }`),
  (`loop () { `, ` }`),
  (`loop () { let y = `, `; y }`),
]

// `place` refuses these, but the calls may go all the way down first.
const refused_nestings: List<(Text, Text)> = [
  (`f(&`, ` as t) [release t]`),
  (`match &`, ` as t { a => { release t; k() } }`),
  (`continue(`, `)`),
  (`break `, ""),
  (`return `, ""),
]

fn nested(start: Str, nesting: (Text, Text), levels: Size) -> Function? {
  text = "{start}{nesting.0.repeat(levels)}x{nesting.1.repeat(levels)} }"
  parse(text) catch ParseError(_) { return none }
}

expect nested(`fn(x) { `, nestings[0], 399) is not none

// This finds the default limit for itself, so that raising it can't leave the tests behind.
fn deepest(start: Str, nesting: (Text, Text)) -> Function {
  var levels: Size = 0
  for step in [1000, 100, 10, 1] {
    while nested(start, nesting, levels + step) is not none { levels += step }
  }

  nested(start, nesting, levels) else panic("that was just read")
}

test "every call answers on the deepest tree of each shape that the default allows" {
  function = deepest(`fn(c: plain, x) { `, nestings[each(0..nestings.size)])
  annotated = place(function)
  verify(parse(format(annotated)))
  expect without_annotations(annotated) == function
  expect verify(function) fails Violation
  expect verify(parse(format(annotated).replace("plain, x)", "plain, &x)"))) fails Violation
}

test "a conflict is reported at the bottom of each of those trees" {
  start = `fn(c: plain, x: uncopyable) { let z = f(x); `
  expect place(deepest(start, nestings[each(0..nestings.size)])) fails Conflicts
}

test "every call answers on the deepest trees that can't be placed" {
  function = deepest(`fn(x: plain) { `, refused_nestings[each(0..refused_nestings.size)])
  expect place(function) fails Malformed
  expect verify(function) fails
  _ = parse(format(function))
  _ = without_annotations(function)
}
