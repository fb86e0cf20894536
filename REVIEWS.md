# Reviews

## 2027-01-09, at 9116317

One bug, of speed, which takes a very deep tree. No wrong annotation, verdict or report was found.

### What I tried

All of it went through a program that adds the package.

- `place` on 200,000 random functions with loops, exits in arguments, hidden names and temporaries,
  against a model written from README.md and NOTES.md. The annotations were the same, release order
  included. So were the conflicts, each with a true next use, and the exits that were refused.
- `verify` on 300,000 annotated trees, damaged or not, against a second model. No verdict differed.
- By hand: most of the ticket's cases, ties between next uses, odd names, huge `^` counts, and
  `without_annotations` on named temporaries.
- 43 large shapes at two sizes each, and 16 kinds of nesting at 50,000 levels. None panicked.

I didn't check the sites of the releases that `place` adds, since the text doesn't show them.

### Bugs

**1. Reporting one conflict takes quadratic time, if the function nests in its branches' first
arms.** This is `if ok { … } else { close(u) }`, with the next check inside each `…`:

```python
n = 30000
print("fn(c: plain, u: uncopyable) { let z = f(u); "
      + "match c { a => { " * n + "f()" + " } b => { f(u) } }" * n + " }")
```

Parse that with a raised `depth_limit`, and call `place`.

- *Right answer:* the one conflict, in well under a second. README.md allows this depth, and says
  that time grows with the size of the tree. Neither exception under "Size" applies, as there's no
  loop, and every arm yields.
- *What it did:* it gave the right conflict after 34 s. It took 8 s at 15,000 levels, and 101 s at
  48,000. With each branch's two arms swapped, it takes 0.09 s. Without `let z = f(u);` there's no
  conflict, and it takes 0.05 s.
- It also shows within the default `depth_limit`. With 990 levels, and a branch of 100,000 arms
  `a => { f(u) }` in place of `f()`, it takes 6 s, against 0.05 s without the conflict.

### Known gaps, for the owner to decide

1. **Exits in arguments are refused in many of the places where a `?` is written.** This is the open
   question in NOTES.md. The ticket asks for exits from any argument, but `place` gives
   `Malformed.jumps_out` for each of these, where `e?` is a branch with an arm that leaves:
   - `pair(name, parse(src)?)`, and so also `pair(a?, b?)`, if the first value is owned.
   - `write(&file, parse(src)?)`, if the function owns `file`.
   - `continue(push(out, match &r { end => { break none() } ok => { next(&r) } }))`, where `out` is
     the loop's owned variable.

   Nothing unsafe comes of it, and binding the branch with `let` works. But a compiler still needs
   the pass that pulls each `?` out, which the ticket was meant to spare it.
2. **The cost that README.md gives for `verify` falls on `place` too,** which runs it. Take a loop
   that lends n outer values, and then has n levels of `match c { b => { … } a => { continue() } }`.
   `place` takes 0.4 s for n = 3,000 and 12 s for 15,000. With the arms swapped, 30,000 take 0.1 s.
