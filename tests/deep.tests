// Text that's read with the default depth limit never overflows the stack. test/targets.sh also
// runs these as JavaScript and as Wasm, which have far less of it.
import ownership { ParseError, format, parse, place }

fn else_if_chain(cases: Size, arm: Str, last: Str) -> Text {
  opening = "match c \{ a => \{ {arm} } b => \{ "
  "fn(c: plain, x) \{ {opening.repeat(cases)}{last}{" } }".repeat(cases)} }"
}

test "a long else-if chain is placed, or else refused as too deep" {
  cases: Size = each(300, 800, 900, 990)
  function = parse(else_if_chain(cases, "k()", "x")) catch ParseError(e) {
    expect cases > 300 and e.message == "expressions are nested deeper than depth_limit"
    return
  }

  expect format(place(function)) == format(parse(else_if_chain(cases, "release x; k()", "move x")))
}
