# ownership

A package for compilers and dataflow tools that have no garbage collector. Give it a tree of
bindings, calls and branches, and it marks where each owned value is moved, copied or released. A
separate checker verifies any annotated tree, including one that you wrote by hand.

Add it to your program with `stet add DIR local/ownership`, where DIR is this folder.

```stet
import local/ownership

fn main() {
  function = ownership.parse(`
    fn(file: uncopyable, fallback) {
      let text = read(&file);
      match &text {
        empty => { fallback }
        other => { concat(text, text) }
      }
    }
    `)

  Console.print(ownership.format(ownership.place(function)))
}
```

That prints:

```
fn(file: uncopyable, fallback) {
  let text = read(&file) [release file];
  match &text {
    empty => {
      release text;
      move fallback
    }
    other => {
      release fallback;
      concat(copy text, move text)
    }
  }
}
```

The text is only a convenience. A compiler builds and reads the tree as records, which
[tree.stet](tree.stet) defines, and [demo/main.stet](demo/main.stet) builds this same function that way.

| Call | What it does |
|-|-|
| `place(function)` | Returns the annotated tree. It fails with `Conflicts` if uncopyable values would need copies. |
| `verify(function)` | Checks an annotated tree along every path, and fails with a `Violation` if any is unsafe. |
| `without_annotations(function)` | Returns the bare tree, to place again after you've changed it. It fails with `Malformed` if a temporary's name is used for more than a release. |
| `parse(text)`, `format(function)` | Read and write the notation below. |

`place` and `verify` fail with `Malformed` for such things as an unknown variable. Every name in a
tree carries a *site*, a number of your choosing, and [failures](problems.stet) hand those back.
Their `describe` method takes a function that puts a site into words, and gives a line such as:

```
2:17: 'socket' can't be copied, but it's consumed here and still needed at 3:12
```

## Trees

A parameter or a call's result is `copyable`, `uncopyable` or `plain`. A plain value, such as a
number, has no owner and gets no annotations. Variables take the kind of their value. Arguments are
evaluated from left to right, and a loan lasts until its operation returns.

| Notation | Meaning |
|-|-|
| `fn(a, &b, n: plain) { … }` | A function that owns `a` and borrows `b`. A kind that's left out is `copyable`. |
| `{ let x = …; … }` | A block: bindings, and then its result. A name may hide an earlier one. |
| `f(a, &b): uncopyable` | A call that consumes `a` and borrows `b`. A constant is a call with no arguments. |
| `match &a { yes => { … } no => { … } }` | A branch, with one or more arms. Without `&` it consumes its subject. |
| `'+'(a, b)`, `// …` | A name that isn't a plain word, and a comment. |
| `move x`, `copy x` | Annotation: how a variable is consumed. |
| `release x;` | Annotation: a release in a block. |
| `f(&x, &y) [release y, x]` | Annotation: releases as a call returns. |
| `f(&g() as t1) [release t1]` | Annotation: a name for a borrowed temporary, to release it by. |

## Size

Time and memory grow with the size of the annotated tree, and not with its number of paths. A
function of 200,000 bindings and 100,000 branches is placed and verified in about a second. `format`
indents by at most 32 levels, so its text stays in proportion too. A block may be any length, but
nesting uses the stack: 30,000 levels are tested for each of the five calls, and somewhere past
50,000 a native program panics. `parse` refuses more than 1,000 levels unless you raise its
`depth_limit`.

## What's proved, and what's tested

A path through a tree is *safe* if each owned value is consumed or released exactly once, is never
used afterward and isn't given up while it's borrowed, and nothing uncopyable is copied.
[safety.stet](safety.stet) says that exactly, as a small machine that runs one path. It finds names
and kinds for itself, and calls none of the package's code.

**Proved,** for every tree. The claims are in [ownership.stet](ownership.stet).

- A tree that `verify` accepts is safe on every path.
- A tree that `place` returns is safe on every path, and `verify` accepts it.
- Taking the annotations off that tree gives back the one that you passed, sites included, and no
  name that `place` gives a temporary hides a variable that you use.
- `without_annotations` refuses just the trees that use a temporary's name for more than a release.
- `place` and `verify` don't panic, unless the tree is too deep for the stack, or so large that
  memory or a counter runs out. `place` still runs `verify` on its answer, and that check can't fail.

**Where the proofs stop.** They don't say that a call ends, or when `place` has to succeed. `verify`
is proved to accept just the trees that pass the one-pass rules in
[proofs/judge.stet](proofs/judge.stet), but not that those rules let every safe tree through. A value
that passes straight from an expression to its consumer is taken to be consumed once, since the tree
gives it nowhere else to go.

**Only tested:**

- That `verify` refuses only what's unsafe or malformed, and that its report names the right value
  and sites.
- That `place` refuses only what's malformed or would need a copy of something uncopyable, and that
  it reports each such copy with both uses.
- That `place` makes no needless copy or late release, and the order and sites of its releases.
- Which use `without_annotations` reports, and that each name keeps its meaning when it succeeds.
- `parse`, `format`, the wording of reports, and all that "Size" says.

Besides examples, the tests run every path of 2,000 random functions in an independent model. They
compare that model with `verify`'s verdicts and reports on over 10,000 damaged trees, with and without
uncopyable values, and with the machine in safety.stet on a sample of those.

**To change the code,** start from the judge, which goes through a tree once and is proved to accept
only what's safe. The checker is proved to agree with it, and the placer to satisfy it. The terms and
lemmas are in proofs/, and `stet doc FILE --code` prints a file without its proofs.
