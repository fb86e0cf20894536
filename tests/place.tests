// Placing bindings, calls and branches.
import ownership { Name, parse, place }
import ./helpers { conflicts, placed }

test "the last use is a move, and earlier ones are copies" {
  expect placed(`fn(x) { x }`) == `fn(x) { move x }`
  expect placed(`fn(x) { f(x, g(x), x) }`) == `fn(x) { f(copy x, g(copy x), move x) }`
  expect placed(`fn(x) { let y = x; f(x, y) }`) == `fn(x) { let y = copy x; f(move x, move y) }`
}

test "a value whose last use is a loan is released as that operation returns" {
  expect placed(`fn(x) { f(g(&x), h()) }`) == `fn(x) { f(g(&x) [release x], h()) }`
  expect placed(`fn(x) { f(&x, g(&x), &x) }`) == `fn(x) { f(&x, g(&x), &x) [release x] }`
  expect placed(`fn(x, y) { f(&x, &y) }`) == `fn(x, y) { f(&x, &y) [release y, x] }`
}

test "a value that's on loan is copied, whichever argument comes first" {
  expect placed(`fn(x) { f(&x, x) }`) == `fn(x) { f(&x, copy x) [release x] }`
  expect placed(`fn(x) { f(x, &x) }`) == `fn(x) { f(copy x, &x) [release x] }`
  expect placed(`fn(x) { f(g(&x), x) }`) == `fn(x) { f(g(&x), move x) }`
}

test "a value that's never used is released at once" {
  expect placed(`fn(x, y) { f() }`) == `fn(x, y) { release y; release x; f() }`
  expect placed(`fn() { let _ = f(); let _ = g(); h() }`)
    == `fn() { let _ = f(); release _; let _ = g(); release _; h() }`
}

test "a borrowed parameter is copied and never released" {
  expect placed(`fn(&x, &y) { f(g(&x), x) }`) == `fn(&x, &y) { f(g(&x), copy x) }`
}

test "plain values need no annotations" {
  text = `fn(n: plain, unused: plain) { let m = n; let _ = f(&n, &g(): plain): plain; h(m, m) }`
  expect placed(text) == text
}

test "a borrowed temporary gets a name that's free, and a release" {
  expect placed(`fn() { f(&g(&h())) }`)
    == `fn() { f(&g(&h() as t1) [release t1] as t2) [release t2] }`
  expect placed(`fn(t1) { f(&g(), { let t2 = t1; t2 }) }`)
    == `fn(t1) { f(&g() as t3, { let t2 = move t1; move t2 }) [release t3] }`
}

test "a name may hide another" {
  expect placed(`fn(x) { let x = f(&x); g({ let x = x; x }, x) }`)
    == `fn(x) { let x = f(&x) [release x]; g({ let x = copy x; move x }, move x) }`
}

test "an arm releases what only the other arms need" {
  expect placed(`fn(c: plain, x, y) { match c { a => { x } b => { f(&y) } } }`)
    == `fn(c: plain, x, y) { match c { a => { release y; move x } `
      + `b => { release x; f(&y) [release y] } } }`
}

test "an arm's releases go newest first, in whatever order the other arms use them" {
  expect placed(`fn(x, y, z) { match &y { a => { f() } b => { g(z, x) } } }`)
    == `fn(x, y, z) { match &y { a => { release z; release y; release x; f() } `
      + `b => { release y; g(move z, move x) } } }`
}

test "a value that's needed after a branch is kept by every arm" {
  expect placed(`fn(c: plain, x) { f(match c { a => { x } b => { g() } }, x) }`)
    == `fn(c: plain, x) { f(match c { a => { copy x } b => { g() } }, move x) }`
}

test "a branch's subject is lent or consumed" {
  expect placed(`fn(x) { match &x { a => { x } b => { f() } } }`)
    == `fn(x) { match &x { a => { move x } b => { release x; f() } } }`
  expect placed(`fn(x) { match x { a => { x } b => { f() } } }`)
    == `fn(x) { match copy x { a => { move x } b => { release x; f() } } }`
  expect placed(`fn() { match &g() { a => { f() } b => { f() } } }`)
    == `fn() { match &g() as t1 { a => { release t1; f() } b => { release t1; f() } } }`
}

test "a release has the site of the loan, declaration or branch that it follows" {
  body = place(parse(`fn(x, y, z) { match &z { a => { f(&y) } } }`)).body
  expect body.statements == [:release(Name { text: "x", site: 3 })]
  :branch(branch) = body.result else panic("the tree keeps its shape")
  arm = branch.arms[0].body
  expect arm.statements == [:release(Name { text: "z", site: 14 })]
  expect arm.result is :call(call) and call.releases == [Name { text: "y", site: 35 }]
}

test "a tree that's annotated already, or has no meaning, is refused" {
  expect placed(`fn(x) { move x }`) == "site 13: 'x' is already annotated"
  expect placed(`fn(x) { copy x }`) == "site 13: 'x' is already annotated"
  expect placed(`fn(x) { release x; f() }`) == "site 16: 'x' is already annotated"
  expect placed(`fn(x) { release x^1; f() }`) == "site 16: 'x' is already annotated"
  expect placed(`fn(x) { f(&x) [release x] }`) == "site 23: 'x' is already annotated"
  expect placed(`fn() { f(&g() as t) }`) == "site 17: 't' is already annotated"
  expect placed(`fn() { let x = x; x }`) == "site 15: there's no variable 'x' here"
  expect placed(`fn() { f(&g(), t1) }`) == "site 15: there's no variable 't1' here"
  expect placed(`fn(x, x) { x }`) == "site 6: two parameters are called 'x'"
  expect placed(`fn(x) { match x { } }`) == "site 8: this branch has no arms"
  expect placed(`fn(x, n: plain) { match n { a => { x } b => { n } } }`)
    == "site 18: one arm's result is plain, and another's is owned"
}

test "an uncopyable value may be lent often, and consumed once in each arm" {
  expect conflicts(`fn(x: uncopyable) { f(g(&x, &x), match &x { a => { x } b => { h(x) } }) }`)
    == []
}

test "an uncopyable value that would need a copy is reported with both uses" {
  expect placed(`fn(x: uncopyable) { f(x, x) }`)
    == "site 22: 'x' can't be copied, but it's consumed here and still needed at site 25"

  expect conflicts(`fn(x: uncopyable) { f(x, g(&x)) }`) == [(22, 28, false)]
  expect conflicts(`fn(x: uncopyable) { f(&x, g(x)) }`) == [(28, 23, false)]
  expect conflicts(`fn(&x: uncopyable) { x }`) == [(21, 4, false)]
  expect conflicts(`fn() { let x = f(): uncopyable; let y = x; g(y, y) }`) == [(45, 48, false)]
}

test "every conflict is reported, in order, with a use on its own path" {
  expect conflicts(`fn(x: uncopyable) { f(x, x, x) }`) == [(22, 25, false), (25, 28, false)]
  expect conflicts(`fn(x: uncopyable) { match &x { a => { f(x, x) } b => { g(x, x) } } }`)
    == [(40, 43, false), (57, 60, false)]

  expect conflicts(`fn(x: uncopyable) { match x { a => { f() } b => { x } } }`) == [(26, 50, false)]
}

test "the second use is the next one, and an open loan is one as its call returns" {
  expect placed(`fn(s: uncopyable) { let a = f(s); let b = g(&s); h(&s) }`)
    == "site 30: 's' can't be copied, but it's consumed here and still needed at site 45"

  expect conflicts(`fn(x: uncopyable) { f(g(&x, x, x), &x) }`) == [(28, 31, false), (31, 25, false)]
  expect conflicts(`fn(x: uncopyable) { f(x, &x, g(&x)) }`) == [(22, 26, false)]
  expect conflicts(`fn(&x: uncopyable) { f(x, x) }`) == [(23, 4, false), (26, 4, false)]
}
