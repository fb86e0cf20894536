# Notes

## Open questions
- **Can a borrow outlive its call?** SPEC.md speaks only of arguments that an operation borrows, so
  a loan ends when its operation returns, and no result refers to an argument. A language with
  stored references would need more.
- **Are loops, early exits or patterns wanted?** SPEC.md lists bindings, calls and branches, so the
  tree has only those. Every operation is taken to return, with one result.

## Rules that must always hold
1. Whichever arms run, each owned value is consumed or released exactly once.
2. No value is used after it was moved or released.
3. Nothing is moved or released while it's borrowed.
4. An uncopyable value is never copied. If it would have to be, I'm shown both conflicting uses.
5. Nothing is wasted: a value is copied only if it's still needed, and released as soon as it isn't.
6. Annotating doesn't change my program: without the annotations, it's the tree that I gave.
7. The checker accepts a tree exactly when every path through it is safe, whoever annotated it.
