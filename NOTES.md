# Notes

## Rules that must always hold
1. Whichever arms run, however many rounds run and whichever way a path leaves, each owned value is
   consumed or released exactly once. An endless loop may hold an outer value forever.
2. No value is used after it was moved or released.
3. Nothing is moved or released while it's borrowed.
4. An uncopyable value is never copied. If it would have to be, I'm shown both conflicting uses.
5. Nothing is wasted: a value is copied only if some path onward still needs it, later rounds
   included, and released as soon as none does.
6. Annotating doesn't change my program: without the annotations, it's the tree that I gave.
   Neither adding nor removing them makes a name mean another value.
7. Unless a tree is malformed, the checker accepts it exactly when every path through it is safe and
   paths that meet again hold the same values, whoever annotated it.
8. No round starts with anything left over from the last, or without something that it needs.

## Other rules

### What a tree means
- Only a bare variable is lent in place. A borrowed block, branch or loop yields a value of its own,
  so `f(&{ x })` moves or copies `x`.
- `let y = x` consumes `x`, even if `y` is never used.
- The result of a branch, a loop or a function is uncopyable if any that it may have is. A branch's
  kinds are compared after all of its arms, and a loop's at each `break`.
- An exit may stand inside a branch's subject, or inside the value of a `break` or a `return`. It
  ends the loans of the calls that it leaves only once its own values are evaluated.
- A value stays lent even if its call can never return. So `f(&x, loop () { … })` keeps `x` in an
  arm that goes into an endless loop. A borrowed parameter is kept in the same way.
- `x^1` counts every variable called `x` whose scope is open, even a plain one or one that was given
  up. `x^0` is refused, and so is a `^` anywhere but in a block's `release`.

### What `place` adds
- A value that's never used is released right after its binding, or as the function or the loop's
  body starts.
- Values that are released at the same point go in the reverse of the order they were declared. Each
  release has the site of the loan, declaration or branch that it follows.
- Temporaries are named `t1`, `t2` and so on, skipping any name that the function declares.

### What's refused, and what's reported
- `place` refuses a tree that already has annotations.
- If several exits would each have to release something that's lent, `place` may name any of them.
- All conflicts are reported, in the tree's order. A conflict's next use is the first one further on
  in the same round, or else the first in the next round, or else the first after the loop, or else
  a loan that's open around an endless loop. A variable is used where it's lent, and again as that
  call returns. For a borrowed parameter, the next use is always the declaration.
- `without_annotations` reports the first use of a temporary's name that isn't a release.
- `verify` judges safety alone, so a needless copy or a late release passes. It refuses a move or a
  release of a plain value, and an owned variable that's consumed with neither `move` nor `copy`.
- `verify` reports one fault. A malformed part, or an annotation that doesn't suit a value's kind,
  is reported ahead of any value that's leaked or wrongly given up, even an earlier one. Of several
  such values, it names the first that it finds by taking the arms as they're written.
