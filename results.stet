// How the kinds of several results combine, whether they're a branch's, a loop's or a function's.
// The placer and the checker both rely on this, as they do on scope.stet.

import ./problems { Malformed }
import ./tree { Branch, Kind }

// Whether a value of this kind will do where the other is wanted.
pub fn suits(kind: Kind, wanted: Kind) -> Bool {
  kind == wanted or (kind is :copyable and wanted is :uncopyable)
}

// Returns the kind that suits the earlier results, if there are any, and one more. It's uncopyable
// if any of them is, and none if one is plain and another is owned.
pub fn combined(earlier: Kind?, kind: Kind) -> Kind? {
  other = earlier else return kind
  if suits(kind, other) { other } else if suits(other, kind) { kind } else { none }
}

// A branch's result may have come from any arm that yields. With no such arm, it has no kind.
pub fn kind_of_branch(branch: Branch, yielded: [Kind]) -> Kind? fails Malformed {
  claim succeeds == (branch.arms.size > 0 and can_mix(yielded))
  claim if succeeds { result == strictest(yielded) }

  if branch.arms.is_empty() { fail :no_arms(branch.site) }
  var so_far: Kind? = none
  for done, kind in yielded {
    invariant can_mix(yielded[..done]) and so_far == strictest(yielded[..done])

    so_far = combined(so_far, kind) else fail :mixed_arms(branch.site)
  }

  so_far
}

// These two say the same in the judge's terms, without the code above.
pub spec fn can_mix(kinds: [Kind]) -> Bool {
  every kind in kinds { (kind is :plain) == (kinds[0] is :plain) }
}

pub spec fn strictest(kinds: [Kind]) -> Kind? {
  if kinds.has(:uncopyable) { :uncopyable } else { kinds.first() }
}
