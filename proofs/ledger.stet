// The basic terms for the ledger's claims: what a step does to a value, and how changes are undone.

part of ledger

// Stands for the holds on a value once anything has gone wrong with it.
const broken = -1

pub spec fn stepped(step: Step, value: Int, holds: Int) -> Int {
  if holds < 0 { return broken }
  if step.value != value { return holds }
  match step.action {
    :create => if holds == 0 { 1 } else { broken }
    :use => if holds > 0 { holds } else { broken }
    :lend => if holds > 0 { holds + 1 } else { broken }
    :end_loan => if holds > 1 { holds - 1 } else { broken }
    :give_up => if holds == 1 { 0 } else { broken }
  }
}

spec fn overlaid(holds: [Size], changes: Holds, value: Size) -> Int {
  changes.get(value) else (holds.get(value) else 0)
}

// Putting back the earlier holds gives what it gave before.
spec fn can_undo(old_holds: [Size], old_earlier: Holds, holds: [Size], earlier: Holds) -> Bool {
  every value in 0..holds.size {
    overlaid(holds, earlier, value) == overlaid(old_holds, old_earlier, value)
  }
}

pub spec fn stay_below(events: [Event], count: Int) -> Bool {
  every event in events {
    match event {
      :step(step) => step.value < count
      :end_scope(value) => value < count
      :fork(fork) => every arm in fork.arms { stay_below(arm.events, count) }
      :loop(body) => stay_below(body, count)
      :exit(_, _) => true
    }
  }
}

pub proof fn stay_below_more(events: [Event], count: Int, more: Int) {
  about stay_below(events, count), stay_below(events, more)
  claim if stay_below(events, count) and count <= more { stay_below(events, more) }
}

spec fn has_keys_below(changes: Holds, count: Int) -> Bool {
  every value, _ in changes { value < count }
}
