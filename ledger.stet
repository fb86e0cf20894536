// The checker's core. It knows nothing of names or expressions, only of what happens to numbered
// values, and it decides whether that's safe on every path without trying the paths one by one.
//
// A value's state is the number of holds on it: one for its owner, and one for each loan.

part paths, proofs/ledger

import ./tree { Site }

pub type Action = create | use | lend | end_loan | give_up

pub data Step { action: Action, value: Size, site: Site }

pub type Event = step(Step) | fork(Fork)

// Exactly one of the arms runs.
pub data Fork { site: Site, arms: List<Lane> } where arms.size > 0

pub data Lane { label: Text, events: List<Event> }

pub type Fault =
  // `since` is where the value was given up, or where its oldest open loan began.
  | refused(step: Step, holds: Int, since: Site)
  | leaked(value: Size)
  | uneven(value: Size, fork: Site, given_up_in: Text, kept_in: Text)

pub fn Fault.value(self) -> Size {
  match self {
    :refused(step, _, _) => step.value
    :leaked(value) | :uneven(value, _, _, _) => value
  }
}

type Ledger { holds: List<Size>, since: List<Site> } where holds.size == since.size

// A number of holds for each of some values.
type Holds = Map<Size, Size>

// If this were `pub`, each program that adds the package would have to prove the `require` again.
internal fn audit(events: [Event], value_count: Size) fails Fault {
  proved require stay_below(events, value_count)
  claim succeeds == every value in 0..value_count { summary(events, value, 0) == 0 }
  claim if succeeds {
    every value in 0..value_count {
      every route: Route { is_safe(path(events, route), value) }
    }
  }

  claim if fails fault {
    fault.value() < value_count
      and any route: Route { not is_safe(path(events, route), fault.value()) }
  } by {
    if fails fault { unbalanced_is_unsafe(events, fault.value()) }
  }

  var ledger = Ledger { holds: List.filled(value_count, 0), since: List.filled(value_count, 0) }
  var earlier = Holds()
  ledger.follow(events, edit earlier)
  if ledger.holds.find_where(holds => holds != 0) is some(value) { fail :leaked(value) }
  prove every value in 0..value_count {
    every route: Route { is_safe(path(events, route), value) }
  } by {
    balanced_is_safe(events, route, value)
  }
}

// Returns the holds that there are after an action, or none if the action isn't allowed.
fn holds_after(action: Action, holds: Size) -> Size? {
  match action {
    :create if holds == 0 => 1
    :use if holds >= 1 => holds
    :lend if holds >= 1 => one_more_hold(holds)
    :end_loan if holds >= 2 => holds - 1
    :give_up if holds == 1 => 0
    else => none
  }
}

fn one_more_hold(holds: Size) -> Size { holds + 1 }

// `earlier` keeps what each value had before its first change. Undoing an arm then costs no more
// than following it, where copying the ledger at each fork would take quadratic time.
fn Ledger.follow(edit self, events: [Event], edit earlier: Holds) fails Fault {
  proved require stay_below(events, @holds.size) and has_keys_below(earlier, @holds.size)
  claim @holds.size == old @holds.size and has_keys_below(earlier, @holds.size)
  claim if succeeds { can_undo(old @holds, old earlier, @holds, earlier) }
  claim if succeeds {
    every value, holds in @holds { holds == summary(events, value, (old @holds)[value]) }
  }

  claim if fails fault {
    fault.value() < @holds.size and summary(events, fault.value(), (old @holds)[fault.value()]) < 0
  }

  for done, event in events {
    invariant every value, holds in @holds {
      holds == summary(events[..done], value, (old @holds)[value])
    }

    match event {
      :step(step) => @take_step(step, edit earlier)
      :fork(fork) => @apply(@common_effect(fork), edit earlier)
    }
  }
}

fn Ledger.take_step(edit self, step: Step, edit earlier: Holds) fails Fault {
  proved require step.value < @holds.size

  holds = @holds[step.value]
  next = holds_after(step.action, holds) else fail :refused(step, holds, @since[step.value])
  if next == holds { return }
  if holds == 1 { @since[step.value] = step.site }
  @set(step.value, next, edit earlier)
}

fn Ledger.apply(edit self, effect: Holds, edit earlier: Holds) {
  proved require has_keys_below(effect, @holds.size) and has_keys_below(earlier, @holds.size)
  claim @holds.size == old @holds.size and has_keys_below(earlier, @holds.size)
  claim can_undo(old @holds, old earlier, @holds, earlier)
  claim every value, holds in @holds { holds == overlaid(old @holds, effect, value) }

  for value, holds in effect { @set(value, holds, edit earlier) }
}

fn Ledger.set(edit self, value: Size, holds: Size, edit earlier: Holds) {
  if not earlier.has(value) { earlier[value] = @holds[value] }
  @holds[value] = holds
}

// What follows a fork is the same for all of its arms, so it can only be right for all of them if
// they have the same effect.
fn Ledger.common_effect(edit self, fork: Fork) -> Holds fails Fault {
  proved require every arm in fork.arms { stay_below(arm.events, @holds.size) }
  claim @holds.size == old @holds.size
  claim if succeeds { @holds == old @holds and has_keys_below(result, @holds.size) }
  claim if fails fault {
    fault.value() < @holds.size
      and fork_summary(fork, fault.value(), (old @holds)[fault.value()]) < 0
  }

  claim if succeeds {
    every arm in fork.arms { is_effect(result, arm.events, @holds) }
  }

  first = @effect_of(fork.arms[0].events)
  for index in 1..fork.arms.size {
    other = @effect_of(fork.arms[index].events)
    if difference(first, other) is some(value) {
      fail @imbalance(value, fork, changed_in: 0, unlike: index)
    }

    if difference(other, first) is some(value) {
      fail @imbalance(value, fork, changed_in: index, unlike: 0)
    }
  }

  first
}

// Returns the new holds of just those values that the events would change, and changes none.
fn Ledger.effect_of(edit self, events: [Event]) -> Holds fails Fault {
  proved require stay_below(events, @holds.size)
  claim @holds.size == old @holds.size
  claim if fails fault {
    fault.value() < @holds.size and summary(events, fault.value(), (old @holds)[fault.value()]) < 0
  }

  claim if succeeds { @holds == old @holds and is_effect(result, events, @holds) }
  claim if succeeds {
    every value, holds in result { value < @holds.size and holds != @holds[value] }
  }

  var earlier = Holds(), effect = Holds()
  @follow(events, edit earlier)
  spec reached = @holds
  for value, holds in earlier {
    invariant @holds.size == reached.size
    invariant every other, now in @holds {
      now == if _rest.has(other) { reached[other] } else { (old @holds)[other] }
    }

    invariant every other in 0..reached.size {
      _rest.has(other) or overlaid(old @holds, effect, other) == reached[other]
    }

    invariant every other, now in effect {
      not _rest.has(other) and other < reached.size and now != (old @holds)[other]
    }

    if @holds[value] != holds { effect[value] = @holds[value] }
    @holds[value] = holds
  }

  effect
}

// Returns a value that one effect changes, and that another doesn't change in the same way.
fn difference(effect: Holds, other: Holds) -> Size? {
  claim if result is some(value) {
    effect.has(value) and other.get(value) != effect.get(value)
  } else {
    every value, holds in effect { other.get(value) == holds }
  }

  for value, holds in effect {
    if other.get(value) != holds { return value }
  }

  none
}

fn Ledger.imbalance(self, value: Size, fork: Fork, changed_in: Size, unlike: Size) -> Fault {
  // With no holds before the fork, the value is one that an arm created.
  if @holds[value] == 0 { return :leaked(value) }
  :uneven(value, fork.site, fork.arms[changed_in].label, fork.arms[unlike].label)
}
