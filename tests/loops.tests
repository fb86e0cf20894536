// Placing loops and exits.
import ownership { format, parse, place }
import ./helpers { conflicts, placed }
import ./shapes { function_of, nested_loops }

test "an arm that gives up releases what it no longer needs, and doesn't conflict" {
  expect placed(`
    fn(file: uncopyable, name) {
      let head = read(&file);
      let body = match &head { bad => { return close(file) } good => { decode(head) } };
      finish(file, name, body)
    }
    `)
    == `fn(file: uncopyable, name) { let head = read(&file); let body = match &head { `
      + `bad => { release head; release name; return close(move file) } `
      + `good => { decode(move head) } }; finish(move file, move name, move body) }`
}

test "an outer value is copied for another round, and released on the way out" {
  expect placed(`
    fn(file: uncopyable, sep) {
      loop (out = empty()) {
        let line = read(&file);
        match &line {
          end => { out }
          blank => { continue(out) }
          text => { continue(append(out, sep, line)) }
        }
      }
    }
    `)
    == `fn(file: uncopyable, sep) { loop (out = empty()) { let line = read(&file); `
      + `match &line { end => { release line; release sep; release file; move out } `
      + `blank => { release line; continue(move out) } `
      + `text => { continue(append(move out, copy sep, move line)) } } } }`
}

test "all three exits" {
  expect placed(`
    fn(key, &table) {
      let found = loop (at = first(&table)) {
        let next = match probe(&at, &key): plain {
          hit => { break at }
          end => { return missing(key) }
          miss => { step(&at) }
        };
        continue(next)
      };
      show(found)
    }
    `)
    == `fn(key, &table) { let found = loop (at = first(&table)) { `
      + `let next = match probe(&at, &key): plain { hit => { release key; break move at } `
      + `end => { release at; return missing(move key) } miss => { step(&at) [release at] } }; `
      + `continue(move next) }; show(move found) }`
}

test "an arm releases a value whose name is hidden" {
  expect placed(
    `fn(x, c: plain) { let r = { let x = f(); match c { a => { return x } b => { x } } }; g(x, r) }`
  )
    == `fn(x, c: plain) { let r = { let x = f(); match c { a => { release x^1; return move x } `
      + `b => { move x } } }; g(move x, move r) }`
  expect placed(`fn(x) { loop (x = f(&x)) { let x = n(): plain; match x { a => { g() } } } }`)
    == `fn(x) { loop (x = f(&x) [release x]) { release x; let x = n(): plain; match x { a => { g() } } } }`
  expect placed(
    `fn(x) { loop () { let x = f(&x); let x = n(&x): plain; match x { a => { g() } b => { continue() } } } }`
  ).contains(`a => { release x^2; g() }`)
}

test "a loop's variables may swap, and one that's unused is released as the body starts" {
  expect placed(`
    fn(a: uncopyable, b: uncopyable) {
      loop (a = a, b = b, note = blank()) {
        match step(&a, &b): plain { done => { a } more => { continue(b, a, blank()) } }
      }
    }
    `)
    == `fn(a: uncopyable, b: uncopyable) { loop (a = move a, b = move b, note = blank()) { `
      + `release note; match step(&a, &b): plain { done => { release b; move a } `
      + `more => { continue(move b, move a, blank()) } } } }`
}

test "an outer loop's next round needs what an inner loop uses" {
  expect placed(function_of("x", nested_loops(1)))
    == `fn(x) { loop () { let r = loop () { match poll(): plain { `
      + `wait => { continue() } ready => { use(copy x) } } }; `
      + `match move r { again => { continue() } done => { release x; ok() } } } }`

  text = format(place(parse(function_of("x", nested_loops(1000)), depth_limit: 1010)))
  expect text.count("release") == 1 and text.count("copy x") == 1
  expect text.ends_with("release x;\n        ok()\n      }\n    }\n  }\n}")
}

test "a value is moved where no round can follow" {
  expect placed(`fn(x, c: plain) { loop () { match c { a => { continue() } b => { f(x) } } } }`)
    == `fn(x, c: plain) { loop () { match c { a => { continue() } b => { f(move x) } } } }`
  expect placed(`fn(x) { loop () { f(x) } }`) == `fn(x) { loop () { f(move x) } }`
}

test "an endless loop keeps only what it uses" {
  expect placed(
    `fn(socket: uncopyable, banner) { loop () { let reply = serve(&socket); continue() } }`
  )
    == `fn(socket: uncopyable, banner) { release banner; loop () { let reply = serve(&socket); `
      + `release reply; continue() } }`
}

test "a loop with unused variables, and arms that never end, go round and yield" {
  expect placed(`
    fn(x, y, z, c: plain) {
      let r = loop (u = f(), v = g()) {
        match c {
          a => { loop () { let w = h(&y); continue() } }
          b => { continue(f(), g()) }
          d => { k(x) }
        }
      };
      m(r, z)
    }
    `)
    == `fn(x, y, z, c: plain) { let r = loop (u = f(), v = g()) { release v; release u; match c { `
      + `a => { release z; release x; loop () { let w = h(&y); release w; continue() } } `
      + `b => { continue(f(), g()) } d => { release y; k(move x) } } }; m(move r, move z) }`
}

const maybe_forever =
  `loop () { match n(): plain { a => { g() } b => { loop () { continue() } } } }`

test "what's on loan is kept, even around an endless loop" {
  expect placed(`fn(&x) { let a = f(x); loop () { continue() } }`)
    == `fn(&x) { let a = f(copy x); release a; loop () { continue() } }`
  expect placed("fn(x, y) \{ f(&x, &k(), {maybe_forever}, &y) }")
    == `fn(x, y) { f(&x, &k() as t1, loop () { match n(): plain { a => { g() } `
      + `b => { release y; loop () { continue() } } } }, &y) [release t1, y, x] }`
}

test "a conflict says if its second use is in a later round" {
  expect placed(
    `fn(job: uncopyable) { loop () { match send(job): plain { busy => { continue() } sent => { ok() } } } }`
  )
    == "site 43: 'job' can't be copied, but it's consumed here and still needed at site 43 "
      + "in a later round"
}

test "the second use is on a path from the first" {
  expect conflicts(`fn(x: uncopyable) { loop () { let a = f(&x); let b = g(x); continue() } }`)
    == [(55, 41, true)]
  expect conflicts(`fn(x: uncopyable) { let a = f(x); loop () { let b = g(&x); continue() } }`)
    == [(30, 55, false)]
  expect conflicts(`fn(x: uncopyable) { let a = loop () { break f(x) }; g(x) }`)
    == [(46, 54, false)]
  expect conflicts(`fn(x: uncopyable) { loop () { let a = loop () { f(x) }; continue() } }`)
    == [(50, 50, true)]
  expect conflicts(`fn(&x: uncopyable) { loop () { let a = f(x); continue() } }`)
    == [(41, 4, false)]
  expect conflicts(`fn() { loop (x = f(): uncopyable) { continue(g(x)) } }`) == []
}

test "the next use is in the same round, or else in the next, or else after the loop" {
  same_round = `fn(x: uncopyable, c: plain) { let r = loop () { let a = f(&x); let b = g(x); `
    + `match c { p => { break k() } q => { continue() } s => { h(&x) } } }; m(r, x) }`
  next_round = same_round.replace("h(&x)", "h()")
  after_loop = next_round.replace("continue()", "k()")
  start = "site 73: 'x' can't be copied, but it's consumed here and still needed"
  expect placed(same_round) == "{start} at site 136"
  expect placed(next_round) == "{start} at site 59 in a later round"
  expect placed(after_loop) == "{start} at site 142"
}

// The comment at the top of conflicts.stet goes through these.
test "the next use is never in another arm, or where an exit skips it" {
  text = `fn(x: uncopyable, c: plain) { let r = loop () { `
    + `let a = match c { p => { break f(x) } q => { g(x) } }; h(a, x) }; m(r, x) }`
  expect conflicts(text) == [(81, 119, false), (95, 108, false), (108, 119, false)]
  expect conflicts(text.replace("break f(x)", "let b = f(x); continue()"))
    == [(83, 83, true), (109, 122, false), (122, 133, false)]
}

test "conflicts are in the tree's order, though one that goes round is settled later" {
  expect conflicts(`fn(x: uncopyable) { loop () { let a = f(x); let b = g(x); continue() } }`)
    == [(40, 54, false), (54, 40, true)]
}

test "a conflict with a loan whose call never returns names that loan" {
  inside = maybe_forever.replace(`b => { `, `b => { let y = h(x); `)
  expect conflicts("fn(x: uncopyable) \{ f(&x, {inside}, k(&x)) }") == [(85, 23, false)]
}
