// What it means for events to be safe, one path at a time. These terms are what `audit` is proved
// against, and they're never run.

part of ledger

// Picks a path through a list of events. A turn has the arm for the last event, if that's a fork,
// the route through that arm, and the route through the events before it. Every path has a route.
pub spec type Route = first_arms | turn(earlier: Route, arm: Int, inside: Route)

pub spec fn path(events: [Event], route: Route) -> [Step] {
  if events.size == 0 { return [] }
  path(events[..events.size - 1], route.earlier()) + match events[events.size - 1] {
    :step(step) => [step]
    :fork(fork) => path(fork.arms[route.arm(fork)].events, route.inside())
    :end_scope(_) | :loop(_) | :exit(_, _) => []
  }
}

// These paths are only for events with no loop or exit. safety.stet has the paths of any tree.
pub spec fn is_straight(events: [Event]) -> Bool {
  every event in events {
    match event {
      :step(_) | :end_scope(_) => true
      :fork(fork) => every arm in fork.arms { arm.rejoins and is_straight(arm.events) }
      :loop(_) | :exit(_, _) => false
    }
  }
}

spec fn Route.earlier(self) -> Route {
  if self is :turn(earlier, _, _) { earlier } else { self }
}

spec fn Route.inside(self) -> Route {
  if self is :turn(_, _, inside) { inside } else { self }
}

spec fn Route.arm(self, fork: Fork) -> Int {
  if self is :turn(_, arm, _) and 0 <= arm < fork.arms.size { arm } else { 0 }
}

// The value ends up given up as often as it was created, and each step finds it in a fit state.
pub spec fn is_safe(steps: [Step], value: Int) -> Bool {
  owners(steps, value) == 0 and is_safe_so_far(steps, value)
}

pub spec fn is_safe_so_far(steps: [Step], value: Int) -> Bool {
  every at, step in steps {
    if step.value == value {
      is_allowed(step.action, owners(steps[..at], value), open_loans(steps[..at], value))
    }
  }
}

pub spec fn is_allowed(action: Action, owner_count: Int, loan_count: Int) -> Bool {
  match action {
    :create => owner_count == 0
    :use | :lend => owner_count == 1
    :end_loan => owner_count == 1 and loan_count > 0
    :give_up => owner_count == 1 and loan_count == 0
  }
}

pub spec fn owners(steps: [Step], value: Int) -> Int {
  times(steps, :create, value) - times(steps, :give_up, value)
}

pub spec fn open_loans(steps: [Step], value: Int) -> Int {
  times(steps, :lend, value) - times(steps, :end_loan, value)
}

pub spec fn times(steps: [Step], action: Action, value: Int) -> Int {
  steps.count(step => step.action == action and step.value == value)
}
