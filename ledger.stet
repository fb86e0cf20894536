// The checker's core. It knows nothing of names or expressions, only of what happens to numbered
// values, and it decides whether that's safe on every path without trying the paths one by one.
//
// A value's state is the number of holds on it: one for its owner, and one for each loan.

import ./tree { Site }

pub type Action = create | use | lend | end_loan | give_up

pub data Step { action: Action, value: Size, site: Site }

pub type Event = step(Step) | fork(Fork)

// Exactly one of the arms runs.
pub data Fork { site: Site, arms: List<Lane> } where arms.size > 0

pub data Lane { label: Text, events: List<Event> }

pub type Fault =
  // `since` is where the value was given up, or where its oldest open loan began.
  | refused(step: Step, holds: Int, since: Site)
  | leaked(value: Size)
  | uneven(value: Size, fork: Site, given_up_in: Text, kept_in: Text)

type Ledger { holds: List<Int>, since: List<Site> }

// A number of holds for each of some values.
type Holds = Map<Size, Int>

// The events' values have to be below `value_count`.
pub fn audit(events: [Event], value_count: Size) fails Fault {
  var ledger = Ledger { holds: List.filled(value_count, 0), since: List.filled(value_count, 0) }
  var earlier = Holds()
  ledger.follow(events, edit earlier)
  if ledger.holds.find_where(holds => holds != 0) is some(value) { fail :leaked(value) }
}

// Returns the holds that there are after an action, or none if the action isn't allowed.
fn holds_after(action: Action, holds: Int) -> Int? {
  match action {
    :create if holds == 0 => 1
    :use if holds >= 1 => holds
    :lend if holds >= 1 => holds + 1
    :end_loan if holds >= 2 => holds - 1
    :give_up if holds == 1 => 0
    else => none
  }
}

// `earlier` keeps what each value had before its first change. Undoing an arm then costs no more
// than following it, where copying the ledger at each fork would take quadratic time.
fn Ledger.follow(edit self, events: [Event], edit earlier: Holds) fails Fault {
  for event in events {
    match event {
      :step(step) => @take_step(step, edit earlier)
      :fork(fork) => @apply(@common_effect(fork), edit earlier)
    }
  }
}

fn Ledger.take_step(edit self, step: Step, edit earlier: Holds) fails Fault {
  holds = @holds[step.value]
  next = holds_after(step.action, holds) else fail :refused(step, holds, @since[step.value])
  if next == holds { return }
  if holds == 1 { @since[step.value] = step.site }
  @set(step.value, next, edit earlier)
}

fn Ledger.apply(edit self, effect: Holds, edit earlier: Holds) {
  for value, holds in effect { @set(value, holds, edit earlier) }
}

fn Ledger.set(edit self, value: Size, holds: Int, edit earlier: Holds) {
  if not earlier.has(value) { earlier[value] = @holds[value] }
  @holds[value] = holds
}

// What follows a fork is the same for all of its arms, so it can only be right for all of them if
// they have the same effect.
fn Ledger.common_effect(edit self, fork: Fork) -> Holds fails Fault {
  first = @effect_of(fork.arms[0].events)
  for index in 1..fork.arms.size {
    other = @effect_of(fork.arms[index].events)
    if difference(first, other) is some(value) {
      fail @imbalance(value, fork, changed_in: 0, unlike: index)
    }

    if difference(other, first) is some(value) {
      fail @imbalance(value, fork, changed_in: index, unlike: 0)
    }
  }

  first
}

// Returns the new holds of just those values that the events would change, and changes none.
fn Ledger.effect_of(edit self, events: [Event]) -> Holds fails Fault {
  var earlier = Holds(), effect = Holds()
  @follow(events, edit earlier)
  for value, holds in earlier {
    if @holds[value] != holds { effect[value] = @holds[value] }
    @holds[value] = holds
  }

  effect
}

// Returns a value that one effect changes, and that another doesn't change in the same way.
fn difference(effect: Holds, other: Holds) -> Size? {
  for value, holds in effect {
    if other.get(value) != holds { return value }
  }

  none
}

fn Ledger.imbalance(self, value: Size, fork: Fork, changed_in: Size, unlike: Size) -> Fault {
  // With no holds before the fork, the value is one that an arm created.
  if @holds[value] == 0 { return :leaked(value) }
  :uneven(value, fork.site, fork.arms[changed_in].label, fork.arms[unlike].label)
}
