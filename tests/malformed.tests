// Loops and exits that have no meaning. Each tree is written with its `move`s, for the checker.
import ownership { parse, place, verify, without_annotations }

// What the checker says, which has to be what `place` says of the bare tree.
fn complaint(text: Str) -> Text {
  function = parse(text)
  verify(function) catch refused {
    _ = place(without_annotations(function)) catch e {
      return if "{e}" == "{refused}" { "{e}" } else { "they differ: {e}" }
    }
  }

  "accepted"
}

const jumps_out =
  "this exit would leave behind an earlier argument or value, which can't be released here"

const no_value = "a value is needed here, but this never yields one"
const mixed = "of this result and an earlier one, one is plain and the other is owned"

test "break and continue need a loop" {
  expect complaint(`fn(x) { break move x }`) == "site 8: this exit isn't inside a loop"
  expect complaint(`fn() { let a = loop () { f() }; continue() }`)
    == "site 32: this exit isn't inside a loop"
  expect complaint(
    `fn(c: plain) { loop (a = match c { a => { break f() } b => { f() } }) { move a } }`
  ) == "site 42: this exit isn't inside a loop"
  expect complaint(`fn(c: plain) { f(g(), match c { a => { continue() } b => { f() } }) }`)
    == "site 39: this exit isn't inside a loop"
}

test "a loop's variables have distinct names, and only its body can see them" {
  expect complaint(`fn() { loop (a = f(), a = g()) { h() } }`)
    == "site 22: two of this loop's variables are called 'a'"
  expect complaint(`fn() { loop (a = f(): plain, b = a) { h() } }`)
    == "site 33: there's no variable 'a' here"
  expect complaint(`fn() { let b = loop (a = f(): plain) { a }; a }`)
    == "site 44: there's no variable 'a' here"
}

test "continue needs a value of the right kind for each variable" {
  expect complaint(`fn(x) { loop (a = move x) { continue() } }`)
    == "site 28: this needs 1 value, but has 0"
  expect complaint(`fn() { loop (a = f()) { loop () { continue(g()) } } }`)
    == "site 34: this needs 0 values, but has 1"
  expect complaint(`fn(x) { loop (a = move x) { continue(open(): uncopyable) } }`)
    == "site 28: value 1 is uncopyable, but its variable is copyable"
  expect complaint(`fn() { loop (a = f(): plain, b = f(): plain) { continue(a, g()) } }`)
    == "site 47: value 2 is copyable, but its variable is plain"
  expect complaint(`fn() { loop (a = f(): uncopyable) { continue(g(): plain) } }`)
    == "site 36: value 1 is plain, but its variable is uncopyable"
}

test "what never yields can't stand where a value is needed" {
  expect complaint(`fn(x) { let a = return move x; move a }`) == "site 16: {no_value}"
  expect complaint(`fn() { let a = match f() { a => { return g() } }; h() }`)
    == "site 15: {no_value}"
  expect complaint(`fn() { f(loop () { continue() }) }`) == "site 9: {no_value}"
  expect complaint(`fn() { f(&loop () { continue() }) }`) == "site 10: {no_value}"
  expect complaint(`fn() { match { return f() } { a => { g() } } }`) == "site 15: {no_value}"
  expect complaint(`fn() { return return f() }`) == "site 14: {no_value}"
  expect complaint(`fn() { loop () { break continue() } }`) == "site 23: {no_value}"
  expect complaint(`fn() { loop (a = loop () { continue() }) { f() } }`) == "site 17: {no_value}"
  expect complaint(`fn(x) { f(return move x) }`) == "site 10: {no_value}"
  expect complaint(`fn() { loop () { loop (a = break f()) { g() } } }`) == "site 27: {no_value}"
  expect complaint(`fn() { loop (a = f()) { continue(continue(g())) } }`) == "site 33: {no_value}"
}

test "an exit can't jump past an owned value that's waiting to be consumed" {
  expect complaint(`fn(c: plain) { f(g(), match c { a => { return h() } b => { h() } }) }`)
    == "site 39: {jumps_out}"

  exit = each("return h()", "break h()", "continue(h(), h())")
  (opening, closing) = each(
    ("f(copy x, ", ")"),
    ("f(g(): uncopyable, c, &", " as t) [release t]"),
    ("f(g(), k(c, ", "))"),
    ("loop (m = g(), n = ", ") \{ k(move m, move n) }"),
    ("continue(g(), ", ")"),
  )

  before = `fn(&x, c: plain) { loop (p = g(), q = g()) { release p; release q; `
    + opening
    + `match c { a => { `
  expect complaint(before + exit + ` } b => { h() } }` + closing + ` } }`)
    == "site {before.size}: {jumps_out}"
}

test "a loop that's after such a value may be left, though not by a return" {
  start = `fn(c: plain) { f(g(), loop () { k(match c { a => { `
  end = ` } b => { h() } }) }) }`
  expect complaint(start + each("break h()", "continue()") + end) == "accepted"
  expect complaint(start + "return h()" + end) == "site {start.size}: {jumps_out}"
}

test "the results of a loop or a function are all plain or all owned" {
  expect complaint(`fn(x, c: plain) { match c { a => { return c } b => { move x } } }`)
    == "site 18: {mixed}"
  expect complaint(`fn(c: plain) { loop () { match c { a => { break c } b => { break f() } } } }`)
    == "site 59: {mixed}"
  expect complaint(`fn(c: plain) { loop () { match c { a => { break c } b => { f() } } } }`)
    == "site 25: {mixed}"
  expect complaint(`fn(c: plain) { loop () { match c { a => { return c } b => { f() } } } }`)
    == "site 15: {mixed}"
  expect complaint(`fn(c: plain) { f(match c { a => { return c } b => { g() } }) }`)
    == "site 15: {mixed}"
  expect complaint(
    `fn(c: plain) { loop () { loop (n = match c { a => { break c } b => { c } }) { f() } } }`
  ) == "site 25: {mixed}"
}

test "a branch's kinds are compared after all of its arms, and a loop's at each break" {
  expect complaint(`fn(c: plain) { match c { a => { c } b => { f() } d => { y } } }`)
    == "site 56: there's no variable 'y' here"
  expect complaint(
    `fn(c: plain) { loop () { match c { a => { break c } b => { break f() } d => { y } } } }`
  ) == "site 59: {mixed}"
}
