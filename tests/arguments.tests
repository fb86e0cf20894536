// Exits from inside a call's arguments, and from the values of a loop or a `continue`.
import ownership { format, parse, without_annotations }
import ./helpers { one_line, placed, verdict }

// Whether the tree gets just these annotations once they're taken off.
fn is_placed_so(text: Str) -> Bool {
  placed(format(without_annotations(parse(text)))) == one_line(parse(text))
}

test "passing an error up" {
  expect placed(`
    fn(src, name) {
      let r = parse(src);
      pair(match &r { err => { return fail(r) } ok => { unwrap(r) } }, name)
    }
    `)
    == `fn(src, name) { let r = parse(move src); pair(match &r { `
      + `err => { release name; return fail(move r) } ok => { unwrap(move r) } }, move name) }`
}

test "a borrowed argument, two calls deep" {
  expect placed(
    `fn(r, n: plain) { wrap(size(n, &match &r { err => { return r } ok => { text(r) } }): plain) }`
  )
    == `fn(r, n: plain) { wrap(size(n, &match &r { err => { return move r } `
      + `ok => { text(move r) } } as t1): plain [release t1]) }`
}

test "in the values of a continue" {
  expect is_placed_so(`
    fn(file: uncopyable) {
      loop (n = zero(): plain) {
        let line = read(&file);
        continue(add(n, match &line {
          end => { release line; release file; break n }
          blank => { release line; continue(n) }
          text => { len(&line): plain [release line] }
        }): plain)
      }
    }
    `)
}

test "exits in a loop's first value belong to the outer loop" {
  expect is_placed_so(`
    fn(&jobs, x) {
      loop () {
        let r = loop (job = match poll(&jobs): plain {
          idle => { continue() }
          stop => { release x; break none() }
          work => { next(&jobs) }
        }) { run(move job, move x) };
        wrap(move r)
      }
    }
    `)
}

test "an uncopyable value conflicts only on a path that gets to a later argument" {
  expect is_placed_so(`
    fn(file: uncopyable) {
      log(match check(&file): plain { bad => { return close(move file) } good => { ok() } }, move file)
    }
    `)
  expect placed(
    `fn(file: uncopyable) { log(match check(&file): plain { bad => { close(file) } good => { return ok() } }, file) }`
  ) == "site 70: 'file' can't be copied, but it's consumed here and still needed at site 105"
}

test "the checker wants a later argument given up on the path that leaves" {
  expect verdict(`fn(x, c: plain) { f(match c { a => { return move x } b => { g() } }, move x) }`)
    == "safe"
  expect verdict(`fn(x, c: plain) { f(match c { a => { return g() } b => { g() } }, move x) }`)
    == "site 3: 'x' is never moved or released"
}

test "a return may leave from a loop that's in an argument" {
  expect is_placed_so(
    `fn(c: plain) { f(loop () { match c { a => { return h() } b => { h() } } }) }`
  )
}

test "a later loan hasn't begun, and an earlier call's is over" {
  expect is_placed_so(`
    fn(x, y, c: plain) {
      f(size(&y): plain [release y], match c { a => { release x; return g() } b => { g() } }, &x, &g() as t1)
        [release t1, x]
    }
    `)
}

test "an exit may leave a loan of a value that outlasts it" {
  text = each(
    `fn(&p, c: plain) { f(&p, &c, &n(): plain, match c { a => { return copy p } b => { g() } }) }`,
    `fn(x, c: plain) { loop () { f(&x, match c { a => { continue() } b => { g() } }) [release x] } }`,
    `fn(x, c: plain) { h(loop () { f(&x, match c { a => { break copy x } b => { g() } }) }, move x) }`,
    `fn(x, c: plain) { h(&x, loop () { f(&x, match c { a => { break g() } b => { g() } }) }) [release x] }`,
  )

  expect is_placed_so(text)
}

test "an exit that would have to release what's lent isn't placed" {
  (start, exit) = each(
    (`loop () { f(&x, `, "return g()"),
    (`loop () { f(&x, `, "return x"),
    (`loop () { f(&x, `, "break g()"),
    (`loop () { f(&g(), `, "continue()"),
    (`loop (y = g()) { f(&y, `, "continue(y)"),
    (`loop () { let y = g(); f(&y, `, "break g()"),
  )

  before = `fn(x, c: plain) { ` + start + `k(match c { a => { `
  expect placed(before + exit + ` } b => { g() } })) } }`)
    == "site {before.size}: this exit would leave behind an earlier argument or value, "
      + "which can't be released here"
}

test "the checker holds a loan to last until the exit" {
  expect verdict(
    `fn(x, c: plain) { f(&x, match c { a => { return g() } b => { g() } }) [release x] }`
  ) == "site 3: 'x' is never moved or released"
  expect verdict(
    `fn(x, c: plain) { f(&x, match c { a => { return move x } b => { g() } }) [release x] }`
  ) == "site 53: 'x' is given up while it's borrowed at site 21"
  expect verdict(
    `fn(c: plain) { f(&g() as t, match c { a => { return g() } b => { g() } }) [release t] }`
  ) == "site 25: 't' is never moved or released"
  expect verdict(`
    fn(x, c: plain) {
      let r = loop () { f(&x, match c { a => { break g() } b => { g() } }) };
      release x;
      move r
    }
    `)
    == "safe"
}

test "a conflict's next use may be where the exit leads" {
  expect placed(
    `fn(x: uncopyable, c: plain) { loop () { f(&x, match c { a => { let y = g(x); continue() } b => { g() } }) } }`
  )
    == "site 73: 'x' can't be copied, but it's consumed here and still needed at site 43 in a later round"
  expect placed(
    `fn(x: uncopyable, c: plain) { h(loop () { f(&x, match c { a => { break x } b => { g() } }) }, x) }`
  ) == "site 71: 'x' can't be copied, but it's consumed here and still needed at site 94"
}

expect placed(
  `fn(name, r) { pair(name, match &r { err => { return fail(r) } ok => { unwrap(r) } }) }`
)
  == "site 45: this exit would leave behind an earlier argument or value, which can't be released here"
