// Which exits are allowed at a point in the tree, and the kinds of the results so far. The placer
// and the checker both rely on this, as they do on scope.stet.

import ./problems { Malformed }
import ./tree { Kind, LoopVariable, Site }

pub type Exits {
  round: List<Kind>? = none,  // The kinds of the innermost loop's variables, if it can be left.
  is_sealed: Bool = false,    // Inside a call's arguments, or the values of a loop or a `continue`.
  breaks: Kind? = none,
  returns: Kind? = none,
}

// The same, for claims. Each of its methods gives none if the tree would be malformed.
pub spec data Setting { round: List<Kind>?, is_sealed: Bool, breaks: Kind?, returns: Kind? }

pub spec fn Exits.setting(self) -> Setting {
  Setting {
    round: if @round is some(kinds) { kinds } else { none },
    is_sealed: @is_sealed,
    breaks: @breaks,
    returns: @returns,
  }
}

pub spec fn fresh(is_sealed: Bool) -> Setting {
  Setting { round: none, is_sealed, breaks: none, returns: none }
}

pub spec fn Setting.after_break(self, kind: Kind) -> Setting? {
  if @round is none { return none }
  Setting { ..self, breaks: try combined(@breaks, kind) }
}

pub spec fn Setting.after_return(self, kind: Kind) -> Setting? {
  if @is_sealed { return none }
  Setting { ..self, returns: try combined(@returns, kind) }
}

pub spec fn Setting.can_continue(self, kinds: [Kind]) -> Bool {
  @round is some(wanted) and all_suit(kinds, wanted)
}

pub spec fn all_suit(kinds: [Kind], wanted: [Kind]) -> Bool {
  kinds.size == wanted.size and every at, kind in kinds { suits(kind, wanted[at]) }
}

pub spec fn Setting.entering(self, kinds: [Kind]) -> Setting {
  Setting { ..self, round: kinds, breaks: none }
}

pub spec fn Setting.leaving(self, inner: Setting) -> Setting {
  Setting { ..self, returns: inner.returns }
}

// No more has changed than the kinds of the results, and those only by exits that are allowed here.
pub spec fn Setting.is_like(self, earlier: Setting) -> Bool {
  @round == earlier.round
    and @is_sealed == earlier.is_sealed
    and (@round is not none or @breaks == earlier.breaks)
    and (not @is_sealed or @returns == earlier.returns)
}

pub fn suits(kind: Kind, wanted: Kind) -> Bool {
  kind == wanted or (kind is :copyable and wanted is :uncopyable)
}

// Results combine as a branch's arms do. This is none if one is plain and the other is owned.
pub fn combined(earlier: Kind?, kind: Kind) -> Kind? {
  other = earlier else return kind
  if suits(kind, other) { other } else if suits(other, kind) { kind } else { none }
}

pub fn Exits.new() -> Exits { Exits {} }

// Forbids exits until the caller puts back what this returns.
pub fn Exits.seal(edit self) -> Exits { replace(edit self, Exits { is_sealed: true }) }

// Returns what `leave_loop` needs.
pub fn Exits.enter_loop(edit self, take kinds: List<Kind>) -> Exits {
  replace(edit self, Exits { round: kinds, is_sealed: @is_sealed, returns: @returns })
}

// Returns the loop's kind, or none if it never yields.
pub fn Exits.leave_loop(edit self, take outer: Exits) -> Kind? {
  replace(edit self, Exits { ..outer, returns: @returns }).breaks
}

pub fn Exits.add_break(edit self, kind: Kind, site: Site) fails Malformed {
  claim (old self).setting().after_break(kind) == if succeeds { @setting() } else { none }

  if @round is none { fail @without_loop(site) }
  @breaks = combined(@breaks, kind) else fail :mixed_results(site)
}

pub fn Exits.add_return(edit self, kind: Kind, site: Site) fails Malformed {
  claim (old self).setting().after_return(kind) == if succeeds { @setting() } else { none }

  if @is_sealed { fail :jumps_out(site) }
  @returns = combined(@returns, kind) else fail :mixed_results(site)
}

pub fn Exits.check_continue(self, kinds: [Kind], site: Site) fails Malformed {
  claim succeeds == @setting().can_continue(kinds)

  wanted = @round else fail @without_loop(site)
  if kinds.size != wanted.size {
    fail :wrong_count(site, wanted: wanted.size, given: kinds.size)
  }

  for at, kind in kinds {
    if not suits(kind, wanted[at]) { fail :wrong_kind(site, at, wanted: wanted[at], given: kind) }
  }
}

fn Exits.without_loop(self, site: Site) -> Malformed {
  if @is_sealed { :jumps_out(site) } else { :outside_loop(site) }
}

pub spec fn are_distinct(variables: [LoopVariable]) -> Bool {
  every later in 0..variables.size {
    every earlier in 0..later { variables[earlier].name.text != variables[later].name.text }
  }
}

pub fn refuse_repeats(variables: [LoopVariable]) fails Malformed {
  claim succeeds == are_distinct(variables)

  var seen = Set<Text>()
  for done, variable in variables {
    invariant every text: Text {
      seen.has(text) == any earlier in variables[..done] { earlier.name.text == text }
    }

    if not seen.add(variable.name.text) { fail :duplicate_loop_variable(variable.name) }
  }
}
