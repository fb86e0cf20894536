# ownership

A package for compilers and dataflow tools that have no garbage collector. Give it a tree of
bindings, calls and branches, and it marks where each owned value is moved, copied or released. A
separate checker verifies any annotated tree, including one that you wrote by hand.

Add it to your program with `stet add DIR local/ownership`, where DIR is this folder.

```stet
import local/ownership

fn main() {
  function = ownership.parse(`
    fn(file: uncopyable, fallback) {
      let text = read(&file);
      match &text {
        empty => { fallback }
        other => { concat(text, text) }
      }
    }
    `)

  Console.print(ownership.format(ownership.place(function)))
}
```

That prints:

```
fn(file: uncopyable, fallback) {
  let text = read(&file) [release file];
  match &text {
    empty => {
      release text;
      move fallback
    }
    other => {
      release fallback;
      concat(copy text, move text)
    }
  }
}
```

The text is only a convenience. A compiler builds and reads the tree as records, which
[tree.stet](tree.stet) defines, and [demo/main.stet](demo/main.stet) builds this same function that way.

| Call | What it does |
|-|-|
| `place(function)` | Returns the annotated tree. It fails with `Conflicts` if uncopyable values would need copies. |
| `verify(function)` | Checks an annotated tree along every path, and fails with the first `Violation`. |
| `without_annotations(function)` | Returns the bare tree, to place again after you've changed it. |
| `parse(text)`, `format(function)` | Read and write the notation below. |

`place` and `verify` fail with `Malformed` for such things as an unknown variable. Every name in a
tree carries a *site*, a number of your choosing, and [failures](problems.stet) hand those back.
Their `describe` method takes a function that puts a site into words, and gives a line such as:

```
2:17: 'socket' can't be copied, but it's consumed here and still needed at 3:12
```

## Trees

A parameter or a call's result is `copyable`, `uncopyable` or `plain`. A plain value, such as a
number, has no owner and gets no annotations. Variables take the kind of their value. Arguments are
evaluated from left to right, and a loan lasts until its operation returns.

| Notation | Meaning |
|-|-|
| `fn(a, &b, n: plain) { … }` | A function that owns `a` and borrows `b`. A kind that's left out is `copyable`. |
| `{ let x = …; … }` | A block: bindings, and then its result. A name may hide an earlier one. |
| `f(a, &b): uncopyable` | A call that consumes `a` and borrows `b`. A constant is a call with no arguments. |
| `match &a { yes => { … } no => { … } }` | A branch, with one or more arms. Without `&` it consumes its subject. |
| `'+'(a, b)`, `// …` | A name that isn't a plain word, and a comment. |
| `move x`, `copy x` | Annotation: how a variable is consumed. |
| `release x;` | Annotation: a release in a block. |
| `f(&x, &y) [release y, x]` | Annotation: releases as a call returns. |
| `f(&g() as t1) [release t1]` | Annotation: a name for a borrowed temporary, to release it by. |

## Size

Time and memory grow with the size of the annotated tree, and not with its number of paths. A
function of 200,000 bindings and 100,000 branches is placed and verified in under a second. A block
may be any length, but nesting uses the stack: 30,000 levels are tested, and somewhere past 50,000 a
native program panics. `parse` refuses more than 1,000 levels unless you raise its `depth_limit`.

## What's proved, and what's tested

`verify` first lists what happens to each owned variable, as it's created, used, lent and given up,
and then audits that list.

- **Proved** ([ledger.stet](ledger.stet), in the terms of [paths.stet](paths.stet)): if the audit
  passes, then on every path each value is given up exactly once for each time that it's created, is
  never used afterward, and isn't given up while it's borrowed. If the audit refuses, there is a path
  on which the value that it names breaks one of those rules.
- **Checked on every call:** `place` runs `verify` on its answer, and panics if that's refused.
- **Only tested:** making that list from a tree, which includes finding names and kinds and refusing
  to copy what's uncopyable; that `place` makes no needless copy or late release, and changes nothing
  else; that the conflicts are the right ones; the sites in reports; and the notation.

Besides examples, the tests run every path of 2,000 random functions in an independent model, and
compare the model with `verify` on thousands of damaged ones.
