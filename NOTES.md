# Notes

## Open questions
None.

## Rules that must always hold
1. Whichever arms run, however many rounds run and whichever way a path leaves, each owned value is
   consumed or released exactly once. An endless loop may hold an outer value forever.
2. No value is used after it was moved or released.
3. Nothing is moved or released while it's borrowed.
4. An uncopyable value is never copied. If it would have to be, I'm shown both conflicting uses.
5. Nothing is wasted: a value is copied only if some path onward still needs it, later rounds
   included, and released as soon as none does.
6. Annotating doesn't change my program: without the annotations, it's the tree that I gave.
   Neither adding nor removing them makes a name mean another value.
7. Unless a tree is malformed, the checker accepts it exactly when every path through it is safe and
   paths that meet again hold the same values, whoever annotated it.
8. No round starts with anything left over from the last, or without something that it needs.

## Other rules
- Only a bare variable is lent in place. A borrowed block, branch or loop yields a value of its own,
  so `f(&{ x })` moves or copies `x`.
- `let y = x` consumes `x`, even if `y` is never used. Arguments are never reordered to save a copy.
- The result of a branch, a loop or a function is uncopyable if any that it may have is. A branch
  with no arms is refused.
- An exit may stand inside a branch's subject, or inside the value of a `break` or a `return`, so
  long as some path through that part yields a value.
- An exit ends the loans of the calls that it leaves only once its own values are evaluated. If
  several exits would each have to release something that's lent, `place` may name any one of them.
- A value stays lent even if its call can never return. So `f(&x, loop () { … })` keeps `x` in an
  arm that goes into an endless loop, and a conflict there names the loan. A borrowed parameter is
  kept in the same way.
- A conflict's second use is the next one on some path from the first. A variable is used where it's
  lent, and again as that call returns. For a borrowed parameter, it's always the declaration. All
  conflicts are reported, in the tree's order.
- Where paths differ, the next use is the first one further on in the same round, or else the first
  in the next round, or else the first after the loop.
- A value that's never used is released right after its binding, or as the function or the loop's
  body starts.
- Values that are released at the same point go in the reverse of the order they were declared.
- A release that `place` adds has the site of the loan, declaration or branch that it follows.
- Temporaries are named `t1`, `t2` and so on, skipping any name that the function declares.
- `x^1` counts every variable called `x` whose scope is open, even a plain one or one that was given
  up. `x^0` is refused, and so is a `^` anywhere but in a block's `release`.
- `place` refuses a tree that already has annotations.
- `without_annotations` refuses `match &f() as t { a => { move t } }`, at the first use of `t`. It
  doesn't rewrite the temporary as a `let`.
- `verify` judges safety alone, so a needless copy or a late release passes. It refuses a move or a
  release of a plain value, and an owned variable that's consumed with neither `move` nor `copy`.
- A value that outlasts its variable is leaked, even if an endless loop follows.
- `verify` reports one fault. A malformed part, or an annotation that doesn't suit a value's kind,
  is reported ahead of any value that's leaked or wrongly given up, even an earlier one.
