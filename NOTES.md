# Notes

## Open questions
- **Can a borrow outlive its call?** SPEC.md speaks only of arguments that an operation borrows, so
  a loan ends when its operation returns, and no result refers to an argument. A language with
  stored references would need more.
- **Are loops, early exits or patterns wanted?** SPEC.md lists bindings, calls and branches, so the
  tree has only those. Every operation is taken to return, with one result.
- **Should one arm be allowed to yield a plain value, and another an owned one?** Both calls refuse
  `match c { a => { f() } b => { abort(): plain } }`, though each path is safe. For now, give such a
  call the other arms' kind.
- **Should a tree that's too deep be an error?** Somewhere past 50,000 levels the stack runs out, and
  the program panics. Only `parse` has a limit, so a tree that's built from records meets none first.

## Rules that must always hold
1. Whichever arms run, each owned value is consumed or released exactly once.
2. No value is used after it was moved or released.
3. Nothing is moved or released while it's borrowed.
4. An uncopyable value is never copied. If it would have to be, I'm shown both conflicting uses.
5. Nothing is wasted: a value is copied only if it's still needed, and released as soon as it isn't.
6. Annotating doesn't change my program: without the annotations, it's the tree that I gave.
   Neither adding nor removing them makes a name mean another value.
7. Unless a tree is malformed, the checker accepts it exactly when every path through it is safe,
   whoever annotated it.

## Other rules
- Only a bare variable is lent in place. A borrowed block or branch yields a value of its own, so
  `f(&{ x })` moves or copies `x`.
- `let y = x` consumes `x`, even if `y` is never used. Arguments are never reordered to save a copy.
- A branch's result is uncopyable if any arm's is. A branch with no arms, or with both plain and
  owned results, is refused, and so are two parameters with one name.
- A conflict's second use is the last one on some path from the first, or a loan that's still open.
  For a borrowed parameter, it's the declaration. All conflicts are reported, in the tree's order.
- A value that's never used is released right after its binding, or as the function starts.
- Values that are released at the same point go in the reverse of the order they were declared.
- A release that `place` adds has the site of the loan, declaration or branch that it follows.
- Temporaries are named `t1`, `t2` and so on, skipping any name that the function declares.
- `place` refuses a tree that already has annotations.
- `without_annotations` refuses `match &f() as t { a => { move t } }`, at the first use of `t`. It
  doesn't rewrite the temporary as a `let`.
- `verify` judges safety alone, so a needless copy or a late release passes. It refuses a move or a
  release of a plain value, and an owned variable that's consumed with neither `move` nor `copy`.
- `verify` reports one fault. A malformed part, or an annotation that doesn't suit a value's kind, is
  reported ahead of any value that's leaked or wrongly given up, even an earlier one.
