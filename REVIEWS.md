# Reviews

## 2027-01-09, at 9116317

One bug, of speed, which takes a very deep tree. No wrong annotation, verdict or report was found.

### What I tried

All of it went through a program that adds the package.

- `place` on 200,000 random functions with loops, exits in arguments, hidden names and temporaries,
  against a model written from README.md and NOTES.md. The annotations were the same, release order
  included. So were the conflicts, each with a true next use, and the exits that were refused.
- `verify` on 300,000 annotated trees, damaged or not, against a second model. No verdict differed.
- By hand: most of the ticket's cases, ties between next uses, odd names, huge `^` counts, and
  `without_annotations` on named temporaries.
- 43 large shapes at two sizes each, and 16 kinds of nesting at 50,000 levels. None panicked.

I didn't check the sites of the releases that `place` adds, since the text doesn't show them.

### Bugs

**1. Reporting one conflict takes quadratic time, if the function nests in its branches' first
arms.** This is `if ok { … } else { close(u) }`, with the next check inside each `…`:

```python
n = 30000
print("fn(c: plain, u: uncopyable) { let z = f(u); "
      + "match c { a => { " * n + "f()" + " } b => { f(u) } }" * n + " }")
```

Parse that with a raised `depth_limit`, and call `place`.

- *Right answer:* the one conflict, in well under a second. README.md allows this depth, and says
  that time grows with the size of the tree. Neither exception under "Size" applies, as there's no
  loop, and every arm yields.
- *What it did:* it gave the right conflict after 34 s. It took 8 s at 15,000 levels, and 101 s at
  48,000. With each branch's two arms swapped, it takes 0.09 s. Without `let z = f(u);` there's no
  conflict, and it takes 0.05 s.
- It also shows within the default `depth_limit`. With 990 levels, and a branch of 100,000 arms
  `a => { f(u) }` in place of `f()`, it takes 6 s, against 0.05 s without the conflict.

### Known gaps, for the owner to decide

1. **Exits in arguments are refused in many of the places where a `?` is written.** This is the open
   question in NOTES.md. The ticket asks for exits from any argument, but `place` gives
   `Malformed.jumps_out` for each of these, where `e?` is a branch with an arm that leaves:
   - `pair(name, parse(src)?)`, and so also `pair(a?, b?)`, if the first value is owned.
   - `write(&file, parse(src)?)`, if the function owns `file`.
   - `continue(push(out, match &r { end => { break none() } ok => { next(&r) } }))`, where `out` is
     the loop's owned variable.

   Nothing unsafe comes of it, and binding the branch with `let` works. But a compiler still needs
   the pass that pulls each `?` out, which the ticket was meant to spare it.
2. **The cost that README.md gives for `verify` falls on `place` too,** which runs it. Take a loop
   that lends n outer values, and then has n levels of `match c { b => { … } a => { continue() } }`.
   `place` takes 0.4 s for n = 3,000 and 12 s for 15,000. With the arms swapped, 30,000 take 0.1 s.

## 2027-01-09, at 71f9143

A second review of the same code, where the first didn't look. Two bugs, both of which take a deep
tree: a panic in a Wasm build, and one more of speed. No wrong annotation, verdict or report was
found. The first review's bug and gaps are still there.

### What I tried

All of it went through programs that add the package.

- The sites of 400,000 releases that `place` added to 47,000 random functions. All follow NOTES.md.
- What `verify` says, and not only its verdict, on 110,000 damaged trees, against a model of my own.
  Each of the 88,000 reports was true of some path, with its name, sites and arms.
- `parse` on 200,000 garbled texts. None panicked, the 8,000 that it accepted read back the same
  from `format`, and the other three calls answered on each of those.
- Every case of the ticket, and README.md's first example. Trees built from records, with empty and
  odd names, and sites that are equal, negative or the largest Int. A release of an importer.
- The time of `place` on 1,700 randomly composed shapes, nested, in a row or as arms, at two sizes.
- Deep trees inside a task, which holds 50,000 levels as `main` does, and as JavaScript and Wasm.

### Bugs

**1. Built as Wasm, `parse` panics on text that its default `depth_limit` allows.** This is an
else-if chain of 900 cases. Put it in a program that adds the package, and run
`stet test FILE --wasm`:

```stet
test "an else-if chain" {
  chain = `match c { a => { k() } b => { `.repeat(900) + "x" + " } }".repeat(900)
  _ = ownership.parse(`fn(c: plain, x) { ` + chain + " }")
}
```

- *Right answer:* the tree, or else a `ParseError`. The comment on `parse` says that "the limit
  keeps deeply nested text from overflowing the stack". README.md gives the depth for a native
  program, and doesn't warn that another target's is below the default limit.
- *What it did:* "it stopped: Depth". At 800 levels `parse` succeeds and `place` stops in that way,
  and at 700 both succeed. As JavaScript, both succeed at 990, and `parse` stops at 1,500 if the
  limit is raised. I saw this in test builds only, and ran no Wasm release or browser.

**2. Reporting one conflict takes quadratic time in nested loops, even with just two owned values.**
This isn't the first review's bug, as no branch is nested.

```python
n = 30000
print("fn(c: plain, u: uncopyable, w: uncopyable) { let z = f(w, w); "
      + "loop () { " * n + "match c { " + "a => { f(u) } " * n + "}" + " }" * n + " }")
```

Parse that with a raised `depth_limit`, and call `place`.

- *Right answer:* the one conflict, on `w`, in well under a second. README.md's "Size" says that
  loops cost more only if the number of values is in the thousands, and these loops use one.
- *What it did:* it reported after 18 s. It took 4 s for n = 15,000, and 41 s for 45,000. Without
  `let z = f(w, w);` there's no conflict, and it takes 0.08 s.
- Within the default `depth_limit`, 990 loops around 100,000 such arms take 2.2 s, against 0.05 s.

### Known gaps, for the owner to decide

1. **The cost of nested loops is in memory too, where README.md names only time.** Take
   `fn(v0, v1, …) { loop () { loop () { … g(v0, v1, …) } } }`, with 10,000 parameters. `place` peaks
   at 18 MB with one loop, 200 MB with 100, and 1.9 GB with 990, which is 150 KB of text and within
   the default `depth_limit`. With 8,000 of each, 200 KB takes 9 GB. Plain values count as well: the
   990 loops take 500 MB when there's nothing to annotate. It would hurt a compiler that's given
   source it can't trust.
