// The terms and lemmas for one claim of `audit`: that a fault it reports is real, as some path is
// unsafe. They only cover events with no loop or exit.
//
// That an accepted tree is safe doesn't rest on this file. `audit` is proved against tracks.stet
// for all events, and `verify` against the paths of any tree, in safety.stet.

part of ledger

// Picks a path through a list of events. A turn has the arm for the last event, if that's a fork,
// the route through that arm, and the route through the events before it. Every path has a route.
pub spec type Route = first_arms | turn(earlier: Route, arm: Int, inside: Route)

pub spec fn path(events: [Event], route: Route) -> [Step] {
  if events.size == 0 { return [] }
  path(events[..events.size - 1], route.earlier()) + match events[events.size - 1] {
    :step(step) => [step]
    :fork(fork) => path(fork.arms[route.arm(fork)].events, route.inside())
    :end_scope(_) | :loop(_) | :exit(_, _) => []
  }
}

// The events have no loop or exit, so `path` leaves nothing out.
pub spec fn is_straight(events: [Event]) -> Bool {
  every event in events {
    match event {
      :step(_) | :end_scope(_) => true
      :fork(fork) => every arm in fork.arms { arm.rejoins and is_straight(arm.events) }
      :loop(_) | :exit(_, _) => false
    }
  }
}

spec fn Route.earlier(self) -> Route {
  if self is :turn(earlier, _, _) { earlier } else { self }
}

spec fn Route.inside(self) -> Route {
  if self is :turn(_, _, inside) { inside } else { self }
}

spec fn Route.arm(self, fork: Fork) -> Int {
  if self is :turn(_, arm, _) and 0 <= arm < fork.arms.size { arm } else { 0 }
}

// The value ends up given up as often as it was created, and each step finds it in a fit state.
pub spec fn is_safe(steps: [Step], value: Int) -> Bool {
  owners(steps, value) == 0 and is_safe_so_far(steps, value)
}

pub spec fn is_safe_so_far(steps: [Step], value: Int) -> Bool {
  every at, step in steps {
    if step.value == value {
      is_allowed(step.action, owners(steps[..at], value), open_loans(steps[..at], value))
    }
  }
}

pub spec fn is_allowed(action: Action, owner_count: Int, loan_count: Int) -> Bool {
  match action {
    :create => owner_count == 0
    :use | :lend => owner_count == 1
    :end_loan => owner_count == 1 and loan_count > 0
    :give_up => owner_count == 1 and loan_count == 0
  }
}

pub spec fn owners(steps: [Step], value: Int) -> Int {
  times(steps, :create, value) - times(steps, :give_up, value)
}

pub spec fn open_loans(steps: [Step], value: Int) -> Int {
  times(steps, :lend, value) - times(steps, :end_loan, value)
}

pub spec fn times(steps: [Step], action: Action, value: Int) -> Int {
  steps.count(step => step.action == action and step.value == value)
}

// For such events the ledger computes `summary`, which the lemmas tie to the paths by way of this:
// the holds on a value at the end of one path.
spec fn replay(steps: [Step], value: Int, holds: Int) -> Int {
  if steps.size == 0 { return holds }
  stepped(steps[steps.size - 1], value, replay(steps[..steps.size - 1], value, holds))
}

// The holds that all paths end with, or `broken` if they differ.
pub spec fn summary(events: [Event], value: Int, holds: Int) -> Int {
  claim if holds < 0 { result < 0 }
  claim result >= min(holds, broken)

  if events.size == 0 { return holds }
  before = summary(events[..events.size - 1], value, holds)
  match events[events.size - 1] {
    :step(step) => stepped(step, value, before)
    :fork(fork) => fork_summary(fork, value, before)
    :end_scope(_) | :loop(_) | :exit(_, _) => before
  }
}

pub spec fn fork_summary(fork: Fork, value: Int, holds: Int) -> Int {
  claim if holds < 0 { result < 0 }
  claim result >= min(holds, broken)

  first = summary(fork.arms[0].events, value, holds)
  if fork.arms.all(arm => summary(arm.events, value, holds) == first) { first } else { broken }
}

proof fn replay_in_parts(first: [Step], second: [Step], value: Int, holds: Int) {
  claim replay(first + second, value, holds) == replay(second, value, replay(first, value, holds))

  if second.size > 0 {
    replay_in_parts(first, second[..second.size - 1], value, holds)
  }
}

proof fn replay_counts(steps: [Step], value: Int) {
  spec holds = replay(steps, value, 0)

  claim (holds >= 0) == is_safe_so_far(steps, value)
  claim if holds >= 0 {
    owners(steps, value) == min(holds, 1) and open_loans(steps, value) == max(holds - 1, 0)
  }

  if steps.size > 0 {
    earlier = steps[..steps.size - 1]
    replay_counts(earlier, value)
  }
}

proof fn every_path_agrees(events: [Event], route: Route, value: Int, holds: Int) {
  claim if summary(events, value, holds) >= 0 {
    replay(path(events, route), value, holds) == summary(events, value, holds)
  }

  if events.size == 0 { return }
  earlier = events[..events.size - 1]
  every_path_agrees(earlier, route.earlier(), value, holds)
  match events[events.size - 1] {
    :step(step) => replay_in_parts(path(earlier, route.earlier()), [step], value, holds)
    :fork(fork) => {
      arm = fork.arms[route.arm(fork)].events
      every_path_agrees(arm, route.inside(), value, summary(earlier, value, holds))
      replay_in_parts(path(earlier, route.earlier()), path(arm, route.inside()), value, holds)
    }
    :end_scope(_) | :loop(_) | :exit(_, _) => {}
  }
}

spec fn net_change(steps: [Step], value: Int) -> Int {
  owners(steps, value) + open_loans(steps, value)
}

proof fn replay_adds(steps: [Step], value: Int, holds: Int) {
  claim if replay(steps, value, holds) >= 0 {
    holds >= 0 and replay(steps, value, holds) == holds + net_change(steps, value)
  }

  if steps.size > 0 { replay_adds(steps[..steps.size - 1], value, holds) }
}

// A route whose path doesn't end with `target` holds, if the summary isn't `target`.
spec fn route_missing(events: [Event], value: Int, holds: Int, target: Int) -> Route {
  if events.size == 0 { return :first_arms }
  earlier = events[..events.size - 1]
  before = summary(earlier, value, holds)
  if before < 0 {
    // The earlier events can be kept from ending with just what the last one would need.
    needed = target - net_change(last_steps(events[events.size - 1], :first_arms), value)
    return :turn(route_missing(earlier, value, holds, needed), 0, :first_arms)
  }

  :fork(fork) = events[events.size - 1] else return :first_arms
  arm = fork.arms.find_where(arm => summary(arm.events, value, before) != target) else 0
  :turn(:first_arms, arm, route_missing(fork.arms[arm].events, value, before, target))
}

spec fn last_steps(event: Event, route: Route) -> [Step] {
  match event {
    :step(step) => [step]
    :fork(fork) => path(fork.arms[route.arm(fork)].events, route.inside())
    :end_scope(_) | :loop(_) | :exit(_, _) => []
  }
}

proof fn route_misses(events: [Event], value: Int, holds: Int, target: Int) {
  spec route = route_missing(events, value, holds, target)

  claim if target >= 0 and summary(events, value, holds) != target {
    replay(path(events, route), value, holds) != target
  }

  if events.size == 0 { return }
  earlier = events[..events.size - 1]
  before = summary(earlier, value, holds)
  start = path(earlier, route.earlier())
  rest = last_steps(events[events.size - 1], route)
  replay_in_parts(start, rest, value, holds)
  if before < 0 {
    prove rest == last_steps(events[events.size - 1], :first_arms)
    route_misses(earlier, value, holds, target - net_change(rest, value))
    replay_adds(rest, value, replay(start, value, holds))
    return
  }

  every_path_agrees(earlier, route.earlier(), value, holds)
  if events[events.size - 1] is :fork(fork) {
    route_misses(fork.arms[route.arm(fork)].events, value, before, target)
  }
}

proof fn unbalanced_is_unsafe(events: [Event], value: Int) {
  claim if summary(events, value, 0) != 0 {
    any route: Route { not is_safe(path(events, route), value) }
  }

  route_misses(events, value, 0, 0)
  replay_counts(path(events, route_missing(events, value, 0, 0)), value)
}

proof fn straight_is_summed_up(events: [Event], value: Int, start: Track) {
  claim if is_straight(events) and start.holds >= broken {
    followed(events, value, start).holds == summary(events, value, start.holds)
  }

  if events.size == 0 or not is_straight(events) or start.holds < broken { return }
  earlier = events[..events.size - 1]
  straight_is_summed_up(earlier, value, start)
  if events[events.size - 1] is :fork(fork) {
    straight_arms_agree(fork.arms, value, followed(earlier, value, start))
  }
}

proof fn straight_arms_agree(arms: [Lane], value: Int, start: Track) {
  require arms.size > 0, start.holds >= broken
  require every arm in arms { arm.rejoins and is_straight(arm.events) }

  spec first = summary(arms[0].events, value, start.holds)
  spec do_agree = every arm in arms { summary(arm.events, value, start.holds) == first }
  claim forked(arms, value, start).track.holds == if do_agree { first } else { broken }
  claim forked(arms, value, start).common == first

  last = arms.size - 1
  straight_is_summed_up(
    arms[last].events,
    value,
    forked(arms[..last], value, start).track.with_holds(start.holds),
  )
  if last > 0 { straight_arms_agree(arms[..last], value, start) }
}
