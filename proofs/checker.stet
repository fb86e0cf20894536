// How the tracer's events and numbered variables look to the judge, which has slots and names.

part of checker

spec fn holds_in(events: [Event], value: Int) -> Int { ledger.summary(events, value, 0) }

// The events leave alone the values that haven't been numbered yet.
spec fn spares_from(events: [Event], count: Int) -> Bool {
  every value: Size { value < count or holds_in(events, value) == 0 }
}

// Nothing has gone wrong with any value, and none has outlasted its variable.
spec fn is_sound(events: [Event], stack: [Size]) -> Bool {
  every value: Size {
    holds_in(events, value) == 0 or (holds_in(events, value) > 0 and stack.has(value))
  }
}

spec fn slot_for(variable: Int, variables: [Variable], holds: Int) -> Slot {
  Slot {
    name: scope.text_of(variable, variables),
    kind: if 0 <= variable < variables.size { variables[variable].kind } else { :plain },
    is_held: holds > 0,
    loans: max(holds - 1, 0),
  }
}

spec fn seen(events: [Event], stack: [Size], variables: [Variable]) -> [Slot]? {
  opaque

  claim if result is some(slots) { slots.size == stack.size }

  if not is_sound(events, stack) { return none }
  stack.map(variable => slot_for(variable, variables, holds_in(events, variable)))
}

spec fn yielded(slots: [Slot]?, kind: Kind?) -> judge.Yield? {
  judge.Yield { slots: try slots, kind: try kind }
}

spec fn listed(loan: Loan?) -> [Loan] {
  if loan is some(open) { [open] } else { [] }
}

spec fn Tracer.holds(self, value: Int) -> Int { holds_in(@past + @events, value) }

spec fn Tracer.slots(self) -> [Slot]? { seen(@past + @events, @scope.stack(), @scope.variables) }

spec fn Tracer.yielding(self, kind: Kind?) -> judge.Yield? { yielded(@slots(), kind) }

spec fn Tracer.position(self, variable: Int) -> Int { scope.position_in(@scope.stack(), variable) }

spec fn Tracer.positions(self, loans: [Loan]) -> [Int] {
  loans.map(loan => scope.position_in(@scope.stack(), loan.variable))
}

spec fn Tracer.lending(self, loans: [Loan]) -> judge.Lending? {
  judge.Lending { slots: try @slots(), loans: @positions(loans) }
}

spec fn Tracer.is_inside(self, outer: Tracer) -> Bool {
  @past == outer.past
    and outer.scope.stack().is_prefix_of(@scope.stack())
    and outer.scope.variables.is_prefix_of(@scope.variables)
}

spec fn Tracer.is_back_in(self, outer: Tracer) -> Bool {
  @is_inside(outer) and @scope.stack() == outer.scope.stack()
}

// What one of the ledger's actions does to a slot.
spec fn after(action: Action, at: Int, slots: [Slot]?) -> [Slot]? {
  before = try slots
  slot = try before.get(at)
  if slot.kind is :plain { return before }
  next: Slot = match action {
    :create if not slot.is_held => Slot { ..slot, is_held: true }
    :use if slot.is_held => slot
    :lend if slot.is_held => Slot { ..slot, loans: slot.loans + 1 }
    :end_loan if slot.is_held and slot.loans > 0 => Slot { ..slot, loans: slot.loans - 1 }
    :give_up if slot.is_held and slot.loans <= 0 => Slot { ..slot, is_held: false }
    else => return none
  }

  before.with_item_at(at, next)
}

proof fn step_is_seen(events: [Event], step: Step, stack: [Size], variables: [Variable]) {
  require scope.is_stack(stack, variables.size), stack.has(step.value)
  require variables[step.value].kind is not :plain

  spec later = events + [:step(step)]
  claim every value: Size {
    holds_in(later, value)
      == if value == step.value {
        ledger.stepped(step, value, holds_in(events, value))
      } else {
        holds_in(events, value)
      }
  }

  claim seen(later, stack, variables)
    == after(step.action, scope.position_in(stack, step.value), seen(events, stack, variables))
}

proof fn declaring_is_seen(
  events: [Event],
  stack: [Size],
  variables: [Variable],
  number: Size,
  variable: Variable,
) {
  require scope.is_stack(stack, variables.size),
    number == variables.size,
    spares_from(events, number)
  claim seen(events, stack + [number], variables + [variable])
    == if seen(events, stack, variables) is some(slots) {
      slots + [Slot { name: variable.name.text, kind: variable.kind, is_held: false, loans: 0 }]
    } else {
      none
    }
}

proof fn growth_is_unseen(events: [Event], stack: [Size], variables: [Variable], more: [Variable]) {
  require scope.is_stack(stack, variables.size), variables.is_prefix_of(more)
  claim seen(events, stack, more) == seen(events, stack, variables)
}

proof fn fork_is_seen(
  events: [Event],
  fork: Fork,
  stack: [Size],
  variables: [Variable],
  count: Int,
) {
  require every lane in fork.arms { spares_from(events + lane.events, count) }

  spec later = events + [:fork(fork)]
  spec first = seen(events + fork.arms[0].events, stack, variables)
  claim spares_from(later, count)
  claim seen(later, stack, variables)
    == if every lane in fork.arms { seen(events + lane.events, stack, variables) == first } {
      first
    } else {
      none
    }

  prove every lane in fork.arms {
    every value: Size {
      holds_in(events + lane.events, value)
        == ledger.summary(lane.events, value, holds_in(events, value))
    }
  } by {}

  prove every value: Size {
    holds_in(later, value) == ledger.fork_summary(fork, value, holds_in(events, value))
  }
}

spec fn holds_on_entry(parameter: Parameter) -> Int {
  if parameter.kind is :plain { 0 } else if parameter.mode is :borrow { 2 } else { 1 }
}

spec fn holds_on_exit(parameter: Parameter) -> Int {
  if safety.is_lent(parameter) { 2 } else { 0 }
}

proof fn entry_is_seen(events: [Event], names: Scope, parameters: [Parameter]) {
  require names.holds_just(parameters)
  require every value: Size {
    holds_in(events, value)
      == if value < parameters.size { holds_on_entry(parameters[value]) } else { 0 }
  }

  claim seen(events, names.stack(), names.variables)
    == parameters.map(parameter => safety.on_entry(parameter))
}

proof fn exit_is_seen(
  events: [Event],
  stack: [Size],
  variables: [Variable],
  parameters: [Parameter],
) {
  require stack.size == parameters.size, every at, variable in stack { variable == at }
  claim (seen(events, stack, variables) is some(slots)
      and safety.holds_just_loans(slots, parameters))
    == every value: Size {
      holds_in(events, value)
        == if value < parameters.size { holds_on_exit(parameters[value]) } else { 0 }
    }
}
