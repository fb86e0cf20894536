# ownership

This package is for compilers and dataflow tools that have no garbage collector, and so have to give
up every value exactly once. You give it a function as a tree of bindings, calls, branches, loops
and early exits. It marks where each owned value is moved, copied or released. A separate checker
verifies any annotated tree, including one that you wrote by hand.

## Using it

Make a program and add the package to it. DIR is the path of this folder.

```sh
stet new compiler tool empty
cd compiler
stet add DIR local/ownership
```

Put this in src/main.stet, and run it with `stet run`. In the function that it annotates, `&` marks
an argument that's only borrowed, and the others are consumed.

```stet
import local/ownership

fn main() {
  function = ownership.parse(`
    fn(file: uncopyable, fallback) {
      let text = read(&file);
      match &text {
        empty => { fallback }
        other => { concat(text, text) }
      }
    }
    `)

  Console.print(ownership.format(ownership.place(function)))
}
```

That prints:

```
fn(file: uncopyable, fallback) {
  let text = read(&file) [release file];
  match &text {
    empty => {
      release text;
      move fallback
    }
    other => {
      release fallback;
      concat(copy text, move text)
    }
  }
}
```

The file is released as soon as it has been read. Each arm releases the value that only the other
needs, and `concat` gets a copy of `text` because another use follows.

This notation is only a convenience. A compiler builds and reads the tree as records, which
[tree.stet](tree.stet) defines, and [demo/main.stet](demo/main.stet) builds this same function that
way.

There are five calls:

| Call | What it does |
|-|-|
| `place(function)` | It returns the annotated tree, or fails with `Conflicts` if uncopyable values would need copies. |
| `verify(function)` | It checks an annotated tree along every path, and fails with a `Violation` if any is unsafe. |
| `without_annotations(function)` | It returns the bare tree, to place again after you've changed it. It fails with `Malformed` if a temporary's name is used for more than a release. |
| `parse(text)`, `format(function)` | They read and write the notation that "Trees" describes. |

`place` and `verify` fail with `Malformed` for such things as an unknown variable. Every name in a
tree carries a *site*, a number of your choosing, and [failures](problems.stet) hand those back.
Their `describe` method takes a function that puts a site into words, and gives a line such as:

```
2:17: 'socket' can't be copied, but it's consumed here and still needed at 3:12
```

The second site is the value's next use on some path. If that path goes through a `continue`, the
conflict has `is_in_later_round` set, and its line ends "in a later round".

## What's proved, and what's tested

A path through a tree is *safe* if, through any number of rounds and whichever way it leaves:

- Each owned value is consumed or released exactly once, and is never used afterward. A path that
  never ends may keep a value forever, but not past the end of its variable's scope.
- Nothing is moved or released while it's borrowed.
- Nothing uncopyable is copied.
- Each round gives up all of its own values before the next starts.
- No exit leaves behind an earlier argument or value that's owned and not yet consumed.

[safety.stet](safety.stet) says that exactly, as a small machine that runs one path and calls none
of the package's code.

**These are proved** for every tree, by the claims in [ownership.stet](ownership.stet).

- A tree that `verify` accepts is safe on every path.
- A tree that `place` returns is safe on every path, and `verify` accepts it.
- Taking the annotations off that tree gives back the one that you passed, sites included.
- No name that `place` gives a temporary hides a variable that you use.
- `without_annotations` refuses just the trees that use a temporary's name for more than a release.
- `place` and `verify` don't panic, unless the tree is too deep for the stack, or so large that
  memory or a counter runs out.

**The proofs stop short of three things.**

- They don't say that `place` accepts every tree that it should, or that `verify` accepts every safe
  one. `verify` is proved to follow the rules in [proofs/judge.stet](proofs/judge.stet) exactly, but
  those could be too strict.
- They don't say that any of these functions finishes, or how soon.
- They assume that a value with no name, such as the result of `g()` in `f(g())`, is consumed just
  once if `f` runs. The tree gives it nowhere else to go.

**These are only tested.**

- `verify` refuses only what's unsafe or malformed, or has paths that meet with different values.
  Its report names the right value and sites.
- Each malformed use of a loop or an exit that "Loops and exits" lists is refused as such. An exit
  from an argument is refused only where it would leak a value or release one that's lent.
- `place` refuses only what's malformed or would need a copy of something uncopyable. It reports
  each such copy with its next use, and says whether that's in a later round.
- `place` makes no needless copy or late release, and its releases have the order and the sites that
  [NOTES.md](NOTES.md) gives.
- `without_annotations` reports the first use of a temporary, and each name keeps its meaning when
  it succeeds.
- `parse` reads back what `format` writes, reports are worded as shown, and time and memory are as
  "Size" says.
- The default `depth_limit` fits the stack, in test builds for native code, JavaScript and Wasm.

Besides examples, the tests run every path of 6,000 random functions in an independent model, which
goes through up to two rounds of a loop. Two thirds of them may have loops and exits, and one third
exits in arguments. The tests compare that model with `verify`'s verdicts and reports on over 30,000
damaged trees, with and without uncopyable values, and with the machine in safety.stet on a sample
of those.

## Trees

A parameter or a call's result is `copyable`, `uncopyable` or `plain`. A plain value, such as a
number, has no owner and gets no annotations. Variables take the kind of their value. Arguments are
evaluated from left to right, and a loan lasts until its operation returns or an exit leaves the
call.

| Notation | Meaning |
|-|-|
| `fn(a, &b, n: plain) { … }` | A function that owns `a` and borrows `b`. A kind that's left out is `copyable`. |
| `{ let x = …; … }` | A block: bindings, and then its result. A name may hide an earlier one. |
| `f(a, &b): uncopyable` | A call that consumes `a` and borrows `b`. A constant is a call with no arguments. |
| `match &a { yes => { … } no => { … } }` | A branch, with one or more arms. Without `&` it consumes its subject. |
| `loop (a = x, b = y) { … }` | A loop. It consumes its variables' first values, which fix their kinds. The body's result ends it. |
| `continue(p, q)` | An exit that consumes a value for each variable of the innermost loop, and starts its next round. |
| `break e`, `return e` | Exits that end the innermost loop, or the function, with a value. |
| `'+'(a, b)`, `'loop'`, `// …` | Names that aren't plain words or are reserved, and a comment. |
| `move x`, `copy x` | Annotation: how a variable is consumed. |
| `release x;` | Annotation: a release in a block. |
| `release x^1;` | Annotation: the same, of the `x` that one nearer `x` hides. `x^2` is the next one out. |
| `f(&x, &y) [release y, x]` | Annotation: releases as a call returns. |
| `f(&g() as t1) [release t1]` | Annotation: a name for a borrowed temporary, to release it by. |

## Loops and exits

A value is needed while some path onward uses it, later rounds included. So a value from outside a
loop is copied where another round may need it, and moved where none can. An arm that leaves starts
by releasing what it no longer needs:

```
fn(file: uncopyable, sep) {
  loop (out = empty()) {
    let line = read(&file);
    match &line {
      end => { release line; release sep; release file; move out }
      text => { continue(append(move out, copy sep, move line)) }
    }
  }
}
```

An exit may also leave from inside a call's arguments, or the values of a `loop` or a `continue`.
The later ones aren't evaluated then, and the operation, loop or round doesn't start. A loop's first
values are outside it, so a `break` or `continue` there belongs to the loop around it. This is
`pair(parse(src)?, name)`:

```
fn(src, name) {
  let r = parse(move src);
  pair(match &r {
    err => { release name; return fail(move r) }
    ok => { unwrap(move r) }
  }, move name)
}
```

An exit never yields a value where it stands, and nor does a block, branch or loop that no path
completes. Such an arm doesn't count toward its branch's kind. These are `Malformed`:

- `break` or `continue` outside a loop, or two variables of one loop with the same name.
- A `continue` with the wrong number or kind of values. A copyable value will do for an uncopyable
  variable.
- Something that never yields, where its value is needed, as in `let a = return x`.
- An exit that leaves a list of arguments or values after an owned one that's to be consumed, as in
  `pair(name, parse(src)?)`. That value would leak, since it has no name to be released by.
- For `place`, an exit that leaves a call while it borrows an owned value, as in
  `write(&file, parse(src)?)`, unless that's a borrowed parameter or is still needed where the exit
  leads. It would have to be released while it's lent. `verify` reports that, or the leak, as a
  `Violation`.

In those last two cases, bind the part that has the exit with a `let` first, along with any earlier
argument that has to be evaluated before it.

A loop may be endless, and an outer value that it holds forever isn't leaked. But `verify` requires
paths that meet again to hold the same values: after a branch, after a loop and as each round
starts.

## Limits

- A loan ends with its call, so no result refers to an argument. There are no patterns.
- The results of a branch, a loop or a function are all plain or all owned. An arm that aborts can
  `return`, which leaves it out of its branch's kind.
- An exit can't follow an owned value that waits to be consumed, or leave a call if that would
  release a value that the call borrows. Bind that part with `let` first, as "Loops and exits" says.
- Parameters' names must differ, even `_`.
- Operations and variables have separate names, so a temporary may be spelled like an operation, as
  in `f(&g() as t1, t1())`. A back end with one namespace for both has to keep them apart.
- A block may be any length, but nesting uses the stack. So `parse` refuses more than 400 levels
  unless you raise its `depth_limit`, and every call holds that many on every target. A tree that's
  built from records meets no limit, and one that's too deep causes a panic. With the worst shapes,
  and little else on the stack, the targets hold about this much:

  | Target | Levels |
  |-|-|
  | A native program | 50,000, of which 30,000 are tested |
  | JavaScript, in Node | 850 |
  | Wasm | 550 |

## Size

Time and memory grow with the size of the annotated tree, and not with its number of paths or
rounds. A function of 200,000 bindings and 100,000 branches is placed and verified in about a
second, and 1,000 nested loops in a few milliseconds. `format` indents by at most 32 levels, so its
text stays in proportion too.

Reporting conflicts takes about as long as placing would without them, and the order of a branch's
arms makes little difference to the time. Two costs in time remain, which only show if the nesting
and the number of values are both in the thousands:

- Each loop takes time for each outer value that's used inside it, and an endless one for each loan
  that's open around it. 990 loops around 10,000 values take about two seconds, and under 30 MB.
- `verify` may be slow to refuse a tree that has faults in more than one value. It then goes through
  the arms as they're written, to report the first fault. Where a branch's only arm that yields
  comes before one that doesn't, that takes time for each outer value that the first gives up.
  `place` never pays this, and nor does a tree that's accepted or has just one value at fault.

## Changing the package

[NOTES.md](NOTES.md) has the rules that a change has to keep. [ownership.stet](ownership.stet) is
the only public module, and its calls lead to these files:

- `place` begins in resolver.stet, which numbers the variables. Then placer.stet and its parts in
  placer/ go backward through the tree, with liveness.stet to track what's still needed. If there's
  a conflict, conflicts.stet finds both of its uses.
- `verify` begins in checker.stet, which lists what happens to each value. ledger.stet reaches the
  verdict on that list, and ledger/reports.stet chooses which fault to report.
- Those two share only the rules on names, exits and kinds, in scope.stet, exits.stet and
  results.stet. The checker must never use the code that places annotations.

To follow the proofs, start from proofs/judge.stet. The judge goes through a tree once, and is
proved to accept only what's safe. The checker is proved to agree with it, and the placer to satisfy
it. The judge, safety.stet and tests/model.tests are there to check the code, so don't merge them
with it. `stet doc FILE --code` prints a file without its proofs.

A test goes in one of three places:

- A test of the public calls goes in tests/. The helpers that those tests share are in
  tests/helpers.tests, and tests/shapes.stet builds deep trees for them and for the scripts.
- A test of one module's private code goes beside that module, as ledger.tests does.
- A script goes in test/, which is where `stet test --scripts` looks. Scripts check what a test
  can't, such as time, memory, other targets and a program that adds the package.

Before a change lands, `stet prove --thorough` and `stet test --thorough --scripts` have to pass.
