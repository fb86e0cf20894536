// How the placer's state looks to the judge: a variable is held just while it's still needed.

import ../namesakes
import ../resolver { Operand, Use }
import ../safety { Slot }
import ../scope { Variable, is_stack, position_in, text_of }
import ../tree { Name, Statement }
import ./erasure { mention }
import ./judge { Flow, State }
import ./scoping { declared_kind, is_visible, temporaries, temporary }

// A point in the tree: the variables that are open there, and one entry for each open loan.
pub spec data Point { stack: [Size], loans: [Size] }

pub spec fn Point.with_variables(self, more: [Size]) -> Point {
  Point { ..self, stack: @stack + more }
}

pub spec fn Point.after(self, operand: Operand) -> Point {
  Point { stack: @stack + temporary(operand), loans: @loans + lent(operand) }
}

pub spec fn Point.after_all(self, operands: [Operand]) -> Point {
  Point { stack: @stack + temporaries(operands), loans: @loans + all_lent(operands) }
}

pub spec fn lent(operand: Operand) -> [Size] {
  if operand is :lend(use) { [use.variable] } else { temporary(operand) }
}

pub spec fn all_lent(operands: [Operand]) -> [Size] { operands.flat_map(operand => lent(operand)) }

pub spec fn positions(stack: [Size], loans: [Size]) -> [Int] {
  loans.map(variable => position_in(stack, variable))
}

pub spec fn is_held(held: [Bool], variable: Int) -> Bool {
  0 <= variable < held.size and held[variable]
}

// Only open variables that own something are held, and all of those that are lent.
pub spec fn Point.fits(self, variables: [Variable], held: [Bool]) -> Bool {
  held.size == variables.size
    and held.size <= Size.max_items()
    and is_stack(@stack, variables.size)
    and (every variable in 0..held.size {
      if held[variable] {
        @stack.has(variable) and variables[variable].kind is not :plain
      }
    })
    and every variable in @loans {
      @stack.has(variable)
        and (declared_kind(variable, variables) is :plain or is_held(held, variable))
    }
}

pub spec fn slot_for(variable: Size, loans: [Size], variables: [Variable], held: [Bool]) -> Slot {
  kind = declared_kind(variable, variables)
  Slot {
    name: text_of(variable, variables),
    kind,
    is_held: is_held(held, variable),
    loans: if kind is :plain { 0 } else { loans.count_of(variable) },
    is_borrowed: scope.is_borrowed(variable, variables),
  }
}

pub spec fn Point.slots(self, variables: [Variable], held: [Bool]) -> [Slot] {
  opaque

  claim result.size == @stack.size

  @stack.map(variable => slot_for(variable, @loans, variables, held))
}

pub proof fn name_finds(point: Point, variables: [Variable], held: [Bool], use: Use) {
  require is_stack(point.stack, variables.size), is_visible(use.variable, point.stack, variables)

  spec at = position_in(point.stack, use.variable)
  claim safety.position(point.slots(variables, held), mention(use, variables)) == at
  claim point.slots(variables, held)[at] == slot_for(use.variable, point.loans, variables, held)
}

pub proof fn giving_up(point: Point, variables: [Variable], held: [Bool], use: Use) {
  require is_stack(point.stack, variables.size), is_visible(use.variable, point.stack, variables)
  require is_held(held, use.variable), not point.loans.has(use.variable)
  require declared_kind(use.variable, variables) is not :plain
  claim safety.give_up(point.slots(variables, held), mention(use, variables))
    == point.slots(variables, held.with_item_at(use.variable, false))
}

pub proof fn lending(point: Point, variables: [Variable], held: [Bool], variable: Size) {
  spec lent_out = Point { ..point, loans: point.loans + [variable] }

  require lent_out.fits(variables, held)

  claim safety.lend(point.slots(variables, held), position_in(point.stack, variable))
    == lent_out.slots(variables, held)
}

pub proof fn returning(point: Point, variables: [Variable], held: [Bool], loans: [Size]) {
  spec lent_out = Point { ..point, loans: point.loans + loans }

  require lent_out.fits(variables, held)

  claim safety.end_loans(lent_out.slots(variables, held), positions(point.stack, loans))
    == point.slots(variables, held)

  if loans.size > 0 {
    rest = Point { ..point, loans: point.loans + loans[1..] }
    prove every variable: Size {
      lent_out.loans.count_of(variable)
        == rest.loans.count_of(variable) + if variable == loans[0] { 1 } else { 0 }
    }

    prove safety.change_loans(
      lent_out.slots(variables, held),
      position_in(point.stack, loans[0]),
      -1,
    ) == rest.slots(variables, held)
    returning(point, variables, held, loans[1..])
  }
}

pub proof fn declaring(point: Point, variables: [Variable], held: [Bool], variable: Size) {
  require point.fits(variables, held), is_stack(point.stack + [variable], variables.size)
  require not scope.is_borrowed(variable, variables)

  spec name = variables[variable].name
  spec kind = variables[variable].kind
  claim point.slots(variables, held) + [safety.new_slot(name, kind)]
    == point.with_variables([variable])
      .slots(variables, held.with_item_at(variable, kind is not :plain))
}

pub proof fn leaving(point: Point, variables: [Variable], held: [Bool], inner: [Size]) {
  require point.fits(variables, held), is_stack(point.stack + inner, variables.size)
  claim safety.end_scope(point.with_variables(inner).slots(variables, held), point.stack.size)
    == point.slots(variables, held)
}

pub proof fn unwinding(
  point: Point,
  outside: Point,
  variables: [Variable],
  held: [Bool],
  head: [Bool],
) {
  require outside.fits(variables, held), outside.stack.is_prefix_of(point.stack)
  require is_stack(point.stack, variables.size)
  claim safety.unwound(point.slots(variables, held), outside.slots(variables, head))
    == outside.slots(variables, held)
}

// The uses name, once each, just the variables that are held before and not after.
pub spec fn are_difference(uses: [Use], before: [Bool], after: [Bool]) -> Bool {
  before.size == after.size and every variable: Size {
    uses.count(use => use.variable == variable) + (if is_held(after, variable) { 1 } else { 0 })
      == if is_held(before, variable) { 1 } else { 0 }
  }
}

pub spec fn can_release(
  uses: [Use],
  point: Point,
  variables: [Variable],
  before: [Bool],
  after: [Bool],
) -> Bool {
  point.fits(variables, before)
    and point.fits(variables, after)
    and are_difference(uses, before, after)
}

pub proof fn releasing(
  uses: [Use],
  point: Point,
  variables: [Variable],
  before: [Bool],
  after: [Bool],
) {
  require can_release(uses, point, variables, before, after)
  require every use in uses { is_visible(use.variable, point.stack, variables) }
  claim safety.give_up_all(point.slots(variables, before), uses.map(use => mention(use, variables)))
    == point.slots(variables, after)

  if uses.size == 0 { return }

  first = uses[0].variable

  giving_up(point, variables, before, uses[0])
  releasing(uses[1..], point, variables, before.with_item_at(first, false), after)
}

// The statement releases the variable, whether or not its name is hidden.
pub spec fn is_release_of(
  statement: Statement,
  variable: Size,
  stack: [Size],
  variables: [Variable],
) -> Bool {
  match statement {
    :release(name) => namesakes.hidden_by(0, name.text, stack, variables) == variable
    :release_hidden(name, hiders) =>
      namesakes.hidden_by(hiders, name.text, stack, variables) == variable
    :bind(_, _) => false
  }
}

proof fn release_works(
  statement: Statement,
  variable: Size,
  point: Point,
  variables: [Variable],
  held: [Bool],
  flow: Flow,
) {
  require is_release_of(statement, variable, point.stack, variables), point.fits(variables, held)
  require is_held(held, variable), not point.loans.has(variable)
  claim judge.judge_statement(statement, State { slots: point.slots(variables, held), flow })
    == State { slots: point.slots(variables, held.with_item_at(variable, false)), flow }

  slots = point.slots(variables, held)
  match statement {
    :release(name) => namesakes.machine_agrees(slots, name, 0, point.stack, variables)
    :release_hidden(name, hiders) =>
      namesakes.machine_agrees(slots, name, hiders, point.stack, variables)
    :bind(_, _) => {}
  }

  at = position_in(point.stack, variable)
  prove slots.with_item_at(at, Slot { ..slots[at], is_held: false })
    == point.slots(variables, held.with_item_at(variable, false))
}

pub proof fn releases_come_first(
  uses: [Use],
  releases: [Statement],
  rest: [Statement],
  point: Point,
  variables: [Variable],
  before: [Bool],
  after: [Bool],
  flow: Flow,
) {
  require can_release(uses, point, variables, before, after), releases.size == uses.size
  require every at, use in uses {
    is_release_of(releases[at], use.variable, point.stack, variables)
  }

  claim judge.judge_statements(releases + rest, State {
    slots: point.slots(variables, before),
    flow,
  }) == judge.judge_statements(rest, State { slots: point.slots(variables, after), flow })

  if uses.size == 0 { return }

  first = uses[0].variable
  release_works(releases[0], first, point, variables, before, flow)
  prove (releases + rest)[1..] == releases[1..] + rest
  releases_come_first(
    uses[1..],
    releases[1..],
    rest,
    point,
    variables,
    before.with_item_at(first, false),
    after,
    flow,
  )
}

// A name that's visible among more variables is still so among fewer.
pub proof fn visible_outside(stack: [Size], inner: [Size], variables: [Variable]) {
  claim every variable in stack {
    if is_visible(variable, stack + inner, variables) { is_visible(variable, stack, variables) }
  }
}

pub proof fn loans_stay_visible(operands: [Operand], stack: [Size], variables: [Variable]) {
  require is_stack(stack, variables.size), scoping.are_scoped_operands(operands, stack, variables)
  claim is_stack(stack + temporaries(operands), variables.size)
  claim every variable in all_lent(operands) {
    is_visible(variable, stack + temporaries(operands), variables)
  }

  if operands.size > 0 {
    earlier = operands[..operands.size - 1]
    last = operands[operands.size - 1]
    loans_stay_visible(earlier, stack, variables)
    prove temporaries(operands) == temporaries(earlier) + temporary(last)
  }
}
