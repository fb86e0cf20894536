// Which exits are allowed at a point in the tree, and the kinds of the results so far. The placer
// and the checker both rely on this, as they do on scope.stet.

import ./problems { Malformed }
import ./results { combined, suits }
import ./tree { Kind, LoopVariable, Site }

pub type Exits {
  round: List<Kind>? = none,  // The kinds of the innermost loop's variables, if there is one.
  pub readonly seal: Seal = :open,
  breaks: Kind? = none,
  returns: Kind? = none,
}

// An owned argument or value waits for its operation, loop or round while the later ones are
// evaluated. It has no name to be released by, so it seals those against any exit that would drop
// it. A loop among them can still be left by its own `break` and `continue`.
pub type Seal = open | against_return | against_all

fn Seal.in_loop(self) -> Seal {
  if self is :open { :open } else { :against_return }
}

// The same as Exits, for claims. Each of its methods gives none if the tree would be malformed.
pub spec data Setting { round: List<Kind>?, seal: Seal, breaks: Kind?, returns: Kind? }

pub spec fn Exits.setting(self) -> Setting {
  Setting {
    round: if @round is some(kinds) { kinds } else { none },
    seal: @seal,
    breaks: @breaks,
    returns: @returns,
  }
}

pub spec fn fresh() -> Setting {
  Setting { round: none, seal: :open, breaks: none, returns: none }
}

pub spec fn Setting.sealed(self, seal: Seal) -> Setting { Setting { ..self, seal } }

pub spec fn Setting.waiting(self, kind: Kind) -> Setting {
  if kind is :plain { self } else { @sealed(:against_all) }
}

pub spec fn Setting.after_break(self, kind: Kind) -> Setting? {
  if @round is none or @seal is :against_all { return none }
  Setting { ..self, breaks: try combined(@breaks, kind) }
}

pub spec fn Setting.after_return(self, kind: Kind) -> Setting? {
  if @seal is not :open { return none }
  Setting { ..self, returns: try combined(@returns, kind) }
}

pub spec fn Setting.can_continue(self, kinds: [Kind]) -> Bool {
  @seal is not :against_all and @round is some(wanted) and all_suit(kinds, wanted)
}

pub spec fn all_suit(kinds: [Kind], wanted: [Kind]) -> Bool {
  kinds.size == wanted.size and every at, kind in kinds { suits(kind, wanted[at]) }
}

pub spec fn Setting.entering(self, kinds: [Kind]) -> Setting {
  Setting { ..self, round: kinds, seal: @seal.in_loop(), breaks: none }
}

pub spec fn Setting.leaving(self, inner: Setting) -> Setting {
  Setting { ..self, returns: inner.returns }
}

// The loop is the same, and there's been no `break` if there's none.
pub spec fn Setting.is_like(self, earlier: Setting) -> Bool {
  @round == earlier.round and (@round is not none or @breaks == earlier.breaks)
}

pub fn Exits.new() -> Exits { Exits {} }

// A value of this kind waits, until the caller puts back the seal that it found before its list.
pub fn Exits.add_waiting(edit self, kind: Kind) {
  if kind is not :plain { @seal = :against_all }
}

pub fn Exits.put_back(edit self, seal: Seal) { @seal = seal }

// Returns what `end_loop` needs.
pub fn Exits.begin_loop(edit self, take kinds: List<Kind>) -> Exits {
  replace(edit self, Exits { round: kinds, seal: @seal.in_loop(), returns: @returns })
}

// Returns the loop's kind, or none if it never yields.
pub fn Exits.end_loop(edit self, take outer: Exits) -> Kind? {
  replace(edit self, Exits { ..outer, returns: @returns }).breaks
}

pub fn Exits.add_break(edit self, kind: Kind, site: Site) fails Malformed {
  claim (old self).setting().after_break(kind) == if succeeds { @setting() } else { none }

  if @round is none { fail :outside_loop(site) }
  if @seal is :against_all { fail :jumps_out(site) }
  @breaks = combined(@breaks, kind) else fail :mixed_results(site)
}

pub fn Exits.add_return(edit self, kind: Kind, site: Site) fails Malformed {
  claim (old self).setting().after_return(kind) == if succeeds { @setting() } else { none }

  if @seal is not :open { fail :jumps_out(site) }
  @returns = combined(@returns, kind) else fail :mixed_results(site)
}

pub fn Exits.check_continue(self, kinds: [Kind], site: Site) fails Malformed {
  claim succeeds == @setting().can_continue(kinds)

  wanted = @round else fail :outside_loop(site)
  if @seal is :against_all { fail :jumps_out(site) }
  if kinds.size != wanted.size {
    fail :wrong_count(site, wanted: wanted.size, given: kinds.size)
  }

  for at, kind in kinds {
    if not suits(kind, wanted[at]) { fail :wrong_kind(site, at, wanted: wanted[at], given: kind) }
  }
}

pub spec fn are_distinct(variables: [LoopVariable]) -> Bool {
  every later in 0..variables.size {
    every earlier in 0..later { variables[earlier].name.text != variables[later].name.text }
  }
}

pub fn refuse_repeats(variables: [LoopVariable]) fails Malformed {
  claim succeeds == are_distinct(variables)

  var seen = Set<Text>()
  for done, variable in variables {
    invariant every text: Text {
      seen.has(text) == any earlier in variables[..done] { earlier.name.text == text }
    }

    if not seen.add(variable.name.text) { fail :duplicate_loop_variable(variable.name) }
  }
}
