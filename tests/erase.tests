// Taking the annotations off trees that were annotated or edited by hand.
import ownership { format, parse, place, verify, without_annotations }

// A safe tree once it's placed afresh, on one line, or why it can't be.
fn placed_again(text: Str) -> Text {
  function = parse(text)
  verify(function)
  annotated = place(without_annotations(function)) catch e { return "{e}" }
  format(annotated).lines().map(line => line.trim()).join(" ")
}

test "a temporary that's used by name never turns into another variable" {
  expect placed_again(`fn(&t) { match &f() as t { a => { move t } } }`)
    == "site 39: 't' is a temporary, so it needs a 'let' to be used without annotations"
  expect placed_again(`fn(&t) { g(&f() as t, copy t) [release t] }`)
    == "site 27: 't' is a temporary, so it needs a 'let' to be used without annotations"
  expect placed_again(`fn() { g(&f() as t, &t) [release t] }`)
    == "site 21: 't' is a temporary, so it needs a 'let' to be used without annotations"
}

test "a temporary may share its name with a variable that's used elsewhere" {
  expect placed_again(`fn(t) { h(g(&t, &f(&t) as t) [release t], move t) }`)
    == `fn(t) { h(g(&t, &f(&t) as t1) [release t1], move t) }`
  expect placed_again(`fn() { g(&f() as t, { let t = h(); move t }) [release t] }`)
    == `fn() { g(&f() as t1, { let t = h(); move t }) [release t1] }`
}
