// Trees that were annotated by hand. The numbers in the messages are byte offsets.
import ./helpers { verdict }

test "safe trees pass, even if they're wasteful" {
  text = each(
    `fn(x) { move x }`,
    `fn(&x) { copy x }`,
    `fn(n: plain) { add(n, &n, copy n, &one(): plain): plain }`,
    `fn(x) { let y = copy x; let z = f(); release x; release z; move y }`,
    `fn(x) { f(&x, &x, copy x) [release x] }`,
    `fn(x) { f(size(&x), move x) }`,
    `fn(x) { f(&move x as t) [release t] }`,
    `fn(x) { let x = f(move x); let y = { let x = g(); move x }; h(move x, move y) }`,
    `fn(x, y) { match &x { a => { release y; move x } b => { release x; move y } } }`,
    `fn() { match &f() as t { a => { move t } b => { release t; g() } } }`,
  )

  expect verdict(text) == "safe"
}

test "a value has to be given up" {
  expect verdict(`fn(x) { f(&x) }`) == "site 3: 'x' is never moved or released"
  expect verdict(`fn(x) { let x = f(); move x }`) == "site 3: 'x' is never moved or released"
  expect verdict(`fn() { f(&g() as t) }`) == "site 17: 't' is never moved or released"
  expect verdict(`fn() { f(&{ g() }) }`)
    == "site 12: this temporary needs a name, to be released by"
  expect verdict(`fn(&c) { match &c { a => { f() } b => { let y = f(); f() } } }`)
    == "site 44: 'y' is never moved or released"
}

test "a value can't be used once it's given up" {
  expect verdict(`fn(x) { f(move x, move x) }`)
    == "site 23: 'x' was already moved or released at site 15"
  expect verdict(`fn(x) { f(move x, &x) }`)
    == "site 19: 'x' was already moved or released at site 15"
  expect verdict(`fn(x) { release x; copy x }`)
    == "site 24: 'x' was already moved or released at site 16"
  expect verdict(`fn(x) { f(move x) [release x] }`)
    == "site 27: 'x' was already moved or released at site 15"
}

test "a value can't be given up while it's borrowed" {
  expect verdict(`fn(x) { f(&x, move x) }`)
    == "site 19: 'x' is given up while it's borrowed at site 11"
  expect verdict(`fn(x) { f(&x, g(&x) [release x]) }`)
    == "site 29: 'x' is given up while it's borrowed at site 11"
  expect verdict(`fn() { f(&g() as t, move t) }`)
    == "site 25: 't' is given up while it's borrowed at site 17"
  expect verdict(`fn(&x) { move x }`) == "site 14: 'x' is given up while it's borrowed at site 4"
}

test "the arms of a branch have to balance" {
  expect verdict(`fn(x) { match &x { a => { move x } b => { move x } c => { f() } } }`)
    == "site 8: 'x' is given up in arm 'a' but not in 'c'"
  expect verdict(`fn(x) { match &x { a => { f() } b => { move x } } }`)
    == "site 8: 'x' is given up in arm 'b' but not in 'a'"
}

test "an uncopyable value stays so under another name, and through a branch" {
  expect verdict(`fn(&x: uncopyable) { copy x }`) == "site 26: 'x' can't be copied"
  expect verdict(`fn(x: uncopyable) { let y = move x; f(copy y, move y) }`)
    == "site 43: 'y' can't be copied"
  expect verdict(`fn(&c) { let y = match &c { a => { f() } b => { g(): uncopyable } }; copy y }`)
    == "site 74: 'y' can't be copied"
}

test "an annotation has to suit the value's kind" {
  expect verdict(`fn(x) { f(x) }`) == "site 10: 'x' is consumed without a move or a copy"
  expect verdict(`fn(n: plain) { release n; f() }`)
    == "site 23: 'n' is plain, so it can't be given up"
  expect verdict(`fn(n: plain) { move n }`) == "site 20: 'n' is plain, so it can't be given up"
}

test "a fault of names or kinds is reported ahead of an earlier one of ownership" {
  expect verdict(`fn(x) { f(move x, move x, x) }`)
    == "site 26: 'x' is consumed without a move or a copy"
}

test "a tree with no meaning is refused" {
  expect verdict(`fn() { f({ let y = g(); move y }, &y) }`)
    == "site 35: there's no variable 'y' here"
  expect verdict(`fn() { g(f(&g() as t)) [release t] }`) == "site 32: there's no variable 't' here"
  expect verdict(`fn(&x, &x) { f() }`) == "site 8: two parameters are called 'x'"
  expect verdict(`fn(&x) { match &x { } }`) == "site 9: this branch has no arms"
  expect verdict(`fn(&x) { match &x { a => { f() } b => { g(): plain } } }`)
    == "site 9: one arm's result is plain, and another's is owned"
}

test "a release can reach a variable that's hidden" {
  expect verdict(`fn(x) { let x = f(); release x^1; move x }`) == "safe"
  expect verdict(`fn(x) { let x = f(): plain; let x = g(); release x^2; move x }`) == "safe"
  expect verdict(`fn(x) { let x = f(); let x = g(move x); release x^1; move x }`)
    == "site 48: 'x' was already moved or released at site 36"
  expect verdict(`fn(&x) { let x = f(); release x^1; move x }`)
    == "site 30: 'x' is given up while it's borrowed at site 4"
  expect verdict(`fn(x: plain) { let x = f(); release x^1; move x }`)
    == "site 36: 'x' is plain, so it can't be given up"
  expect verdict(`fn(x) { release x^1; move x }`)
    == "site 16: there's no variable 'x'^1 hidden here"
}

test "safe loops and exits pass" {
  text = each(
    `fn(x) { loop () { release x; f() } }`,
    `fn(x) { return move x }`,
    `fn(&x) { return copy x }`,
    `fn(x) { loop () { continue() } }`,
    `fn(x) { loop (a = move x) { let b = f(); loop () { continue() } } }`,
    `fn(x: uncopyable) { loop (a = move x) { release a; continue(f()) } }`,
    `fn(x) { f(&x, loop (a = copy x) { break move a }) [release x] }`,
    `fn(x, c: plain) { loop () { match c { a => { continue() } b => { break move x } } } }`,
    `fn(x, c: plain) { match match c { a => { return move x } b => { c } } { a => { move x } } }`,
    `fn(x, c: plain) { loop () { break match c { a => { continue() } b => { move x } } } }`,
    `fn(c: plain) { let n = match c { a => { return f() } b => { c } }; g(n, n) }`,
  )

  expect verdict(text) == "safe"
}

test "a round can't start with less than the first did, or with more" {
  expect verdict(
    `fn(x, c: plain) { loop () { match c { a => { release x; continue() } b => { move x } } } }`
  ) == "site 56: 'x' has been given up, so the next round is without it"
  expect verdict(`fn(x) { loop (a = move x) { continue(f()) } }`)
    == "site 14: 'a' is never moved or released"
}

test "an exit can't leave a value behind" {
  expect verdict(
    `fn(x, c: plain) { let y = match c { a => { return f() } b => { f() } }; g(move x, move y) }`
  ) == "site 3: 'x' is never moved or released"
  expect verdict(`fn() { loop () { let y = f(); break g() } }`)
    == "site 21: 'y' is never moved or released"
  expect verdict(`fn() { match &f() as t { a => { return g() } } }`)
    == "site 21: 't' is never moved or released"
}

test "paths that meet again have to hold the same values, even if they never end" {
  expect verdict(`fn(x, c: plain) { loop () { match c { a => { break move x } b => { f() } } } }`)
    == "site 45: 'x' is given up on this way out of the loop, but not on the one at site 28"
  expect verdict(
    `fn(x, c: plain) { let y = match c { a => { move x } b => { f() } }; loop () { continue() } }`
  ) == "site 26: 'x' is given up in arm 'a' but not in 'b'"
}

test "an endless loop doesn't excuse a value that has outlasted its variable" {
  expect verdict(`fn() { let a = { let y = f(); g() }; loop () { continue() } }`)
    == "site 21: 'y' is never moved or released"
  expect verdict(`fn() { let a = loop (y = f()) { g() }; loop () { continue() } }`)
    == "site 21: 'y' is never moved or released"
}

test "a loop's variable keeps its first kind, and its result is uncopyable if any is" {
  expect verdict(`fn() { loop (a = f(): uncopyable) { continue(g(copy a, move a)) } }`)
    == "site 52: 'a' can't be copied"
  expect verdict(
    `fn(&c) { let y = loop () { match &c { a => { break g(): uncopyable } b => { f() } } }; copy y }`
  ) == "site 92: 'y' can't be copied"
}

test "of two values at fault, the first as written is named, though a later arm leaves" {
  expect verdict(
    `fn(x, y, c: plain) { match c { a => { f(move x, move x, move y) } `
      + `b => { return g(move y, move y, move x) } } }`
  ) == "site 53: 'x' was already moved or released at site 45"
}

test "so is the first of two that outlast their variables before endless loops" {
  expect verdict(
    `fn(c: plain) { let r = match c { a => { let x = f(); g() } `
      + `b => { let z = { let y = f(); g() }; loop () { continue() } } }; loop () { continue() } }`
  ) == "site 44: 'x' is never moved or released"
}
