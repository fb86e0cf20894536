// Why one pass over the events can answer for every path. Where there's no loop or exit, the code
// computes `summary`, and the lemmas here tie that to the terms in paths.stet, by way of `replay`.

part of ledger

// Stands for the holds on a value once anything has gone wrong with it.
const broken = -1

pub spec fn stepped(step: Step, value: Int, holds: Int) -> Int {
  if holds < 0 { return broken }
  if step.value != value { return holds }
  match step.action {
    :create => if holds == 0 { 1 } else { broken }
    :use => if holds > 0 { holds } else { broken }
    :lend => if holds > 0 { holds + 1 } else { broken }
    :end_loan => if holds > 1 { holds - 1 } else { broken }
    :give_up => if holds == 1 { 0 } else { broken }
  }
}

// The holds on a value at the end of one path.
spec fn replay(steps: [Step], value: Int, holds: Int) -> Int {
  if steps.size == 0 { return holds }
  stepped(steps[steps.size - 1], value, replay(steps[..steps.size - 1], value, holds))
}

// The holds that all paths end with, or `broken` if they differ.
pub spec fn summary(events: [Event], value: Int, holds: Int) -> Int {
  claim if holds < 0 { result < 0 }
  claim result >= min(holds, broken)

  if events.size == 0 { return holds }
  before = summary(events[..events.size - 1], value, holds)
  match events[events.size - 1] {
    :step(step) => stepped(step, value, before)
    :fork(fork) => fork_summary(fork, value, before)
    :end_scope(_) | :loop(_) | :exit(_, _) => before
  }
}

pub spec fn fork_summary(fork: Fork, value: Int, holds: Int) -> Int {
  claim if holds < 0 { result < 0 }
  claim result >= min(holds, broken)

  first = summary(fork.arms[0].events, value, holds)
  if fork.arms.all(arm => summary(arm.events, value, holds) == first) { first } else { broken }
}

proof fn replay_in_parts(first: [Step], second: [Step], value: Int, holds: Int) {
  claim replay(first + second, value, holds) == replay(second, value, replay(first, value, holds))

  if second.size > 0 {
    replay_in_parts(first, second[..second.size - 1], value, holds)
  }
}

proof fn replay_counts(steps: [Step], value: Int) {
  spec holds = replay(steps, value, 0)

  claim (holds >= 0) == is_safe_so_far(steps, value)
  claim if holds >= 0 {
    owners(steps, value) == min(holds, 1) and open_loans(steps, value) == max(holds - 1, 0)
  }

  if steps.size > 0 {
    earlier = steps[..steps.size - 1]
    replay_counts(earlier, value)
  }
}

proof fn every_path_agrees(events: [Event], route: Route, value: Int, holds: Int) {
  claim if summary(events, value, holds) >= 0 {
    replay(path(events, route), value, holds) == summary(events, value, holds)
  }

  if events.size == 0 { return }
  earlier = events[..events.size - 1]
  every_path_agrees(earlier, route.earlier(), value, holds)
  match events[events.size - 1] {
    :step(step) => replay_in_parts(path(earlier, route.earlier()), [step], value, holds)
    :fork(fork) => {
      arm = fork.arms[route.arm(fork)].events
      every_path_agrees(arm, route.inside(), value, summary(earlier, value, holds))
      replay_in_parts(path(earlier, route.earlier()), path(arm, route.inside()), value, holds)
    }
    :end_scope(_) | :loop(_) | :exit(_, _) => {}
  }
}

spec fn net_change(steps: [Step], value: Int) -> Int {
  owners(steps, value) + open_loans(steps, value)
}

proof fn replay_adds(steps: [Step], value: Int, holds: Int) {
  claim if replay(steps, value, holds) >= 0 {
    holds >= 0 and replay(steps, value, holds) == holds + net_change(steps, value)
  }

  if steps.size > 0 { replay_adds(steps[..steps.size - 1], value, holds) }
}

// A route whose path doesn't end with `target` holds, if the summary isn't `target`.
spec fn route_missing(events: [Event], value: Int, holds: Int, target: Int) -> Route {
  if events.size == 0 { return :first_arms }
  earlier = events[..events.size - 1]
  before = summary(earlier, value, holds)
  if before < 0 {
    // The earlier events can be kept from ending with just what the last one would need.
    needed = target - net_change(last_steps(events[events.size - 1], :first_arms), value)
    return :turn(route_missing(earlier, value, holds, needed), 0, :first_arms)
  }

  :fork(fork) = events[events.size - 1] else return :first_arms
  arm = fork.arms.find_where(arm => summary(arm.events, value, before) != target) else 0
  :turn(:first_arms, arm, route_missing(fork.arms[arm].events, value, before, target))
}

spec fn last_steps(event: Event, route: Route) -> [Step] {
  match event {
    :step(step) => [step]
    :fork(fork) => path(fork.arms[route.arm(fork)].events, route.inside())
    :end_scope(_) | :loop(_) | :exit(_, _) => []
  }
}

proof fn route_misses(events: [Event], value: Int, holds: Int, target: Int) {
  spec route = route_missing(events, value, holds, target)

  claim if target >= 0 and summary(events, value, holds) != target {
    replay(path(events, route), value, holds) != target
  }

  if events.size == 0 { return }
  earlier = events[..events.size - 1]
  before = summary(earlier, value, holds)
  start = path(earlier, route.earlier())
  rest = last_steps(events[events.size - 1], route)
  replay_in_parts(start, rest, value, holds)
  if before < 0 {
    prove rest == last_steps(events[events.size - 1], :first_arms)
    route_misses(earlier, value, holds, target - net_change(rest, value))
    replay_adds(rest, value, replay(start, value, holds))
    return
  }

  every_path_agrees(earlier, route.earlier(), value, holds)
  if events[events.size - 1] is :fork(fork) {
    route_misses(fork.arms[route.arm(fork)].events, value, before, target)
  }
}

proof fn unbalanced_is_unsafe(events: [Event], value: Int) {
  claim if summary(events, value, 0) != 0 {
    any route: Route { not is_safe(path(events, route), value) }
  }

  route_misses(events, value, 0, 0)
  replay_counts(path(events, route_missing(events, value, 0, 0)), value)
}

spec fn overlaid(holds: [Size], changes: Holds, value: Size) -> Int {
  changes.get(value) else (holds.get(value) else 0)
}

// Putting back the earlier holds gives what it gave before.
spec fn can_undo(old_holds: [Size], old_earlier: Holds, holds: [Size], earlier: Holds) -> Bool {
  every value in 0..holds.size {
    overlaid(holds, earlier, value) == overlaid(old_holds, old_earlier, value)
  }
}

pub spec fn stay_below(events: [Event], count: Int) -> Bool {
  every event in events {
    match event {
      :step(step) => step.value < count
      :end_scope(value) => value < count
      :fork(fork) => every arm in fork.arms { stay_below(arm.events, count) }
      :loop(body) => stay_below(body, count)
      :exit(_, _) => true
    }
  }
}

pub proof fn stay_below_more(events: [Event], count: Int, more: Int) {
  about stay_below(events, count), stay_below(events, more)
  claim if stay_below(events, count) and count <= more { stay_below(events, more) }
}

spec fn has_keys_below(changes: Holds, count: Int) -> Bool {
  every value, _ in changes { value < count }
}
