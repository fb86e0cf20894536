// The terms for the placer's claims. It goes backward, so `later` is its state on entry, and each
// claim says that the judge gets from the state on exit to that one.

part of placer

type Here = ProofOnly<Point>

spec fn Placer.held(self) -> [Bool] { @needed_at.map(site => site is not none) }

spec fn Placer.is_at(self, point: Point) -> Bool { point.fits(@variables, @held()) }

spec fn Placer.slots(self, point: Point) -> [Slot] { point.slots(@variables, @held()) }

// Among these variables, needs have only been added. Those are on the trail, and can be named.
spec fn Placer.precedes(self, later: Placer, stack: [Size]) -> Bool {
  opaque

  @variables == later.variables
    and @needed_at.size == later.needed_at.size
    and @conflicts.size >= later.conflicts.size
    and later.trail.is_prefix_of(@trail)
    and (every variable in stack {
      if is_held(later.held(), variable) {
        @needed_at[variable] == later.needed_at[variable]
      } else if is_held(@held(), variable) {
        scoping.is_visible(variable, stack, @variables) and @trail[later.trail.size..].has(variable)
      } else {
        true
      }
    })
    and every variable in @trail[later.trail.size..] {
      not (stack.has(variable) and is_held(later.held(), variable))
    }
}

spec fn Placer.leads_to(self, later: Placer, point: Point) -> Bool {
  @variables == later.variables
    and @conflicts.size >= later.conflicts.size
    and @precedes(later, point.stack)
    and @is_at(point)
}

proof fn in_turn(first: Placer, second: Placer, third: Placer, stack: [Size]) {
  claim if first.precedes(second, stack) and second.precedes(third, stack) {
    first.precedes(third, stack)
  }
}

proof fn outside(first: Placer, second: Placer, stack: [Size], inner: [Size]) {
  claim if first.precedes(second, stack + inner) { first.precedes(second, stack) }
}

spec fn Placer.yielding(self, point: Point, kind: Kind) -> Yield {
  Yield { slots: @slots(point), kind }
}

spec fn Placer.has_block(
  self,
  later: Placer,
  body: Body,
  block: Block,
  point: Point,
  held: [Bool],
) -> Bool {
  erasure.bare_block(block) == erasure.source_block(body, @variables)
    and if @conflicts.size == 0 {
      judge.judge_block(block, point.slots(@variables, held))
        == later.yielding(point, scoping.kind_of(body.result, @variables))
    } else {
      true
    }
}

spec fn Placer.has_expr(self, later: Placer, node: Node, expr: Expr, point: Point) -> Bool {
  erasure.bare_expr(expr) == erasure.source_expr(node, @variables)
    and (@conflicts.size > 0
      or judge.judge_expr(expr, @slots(point))
        == later.yielding(point, scoping.kind_of(node, @variables)))
}

spec fn Placer.lending(self, point: Point, loans: [Size]) -> Lending {
  Lending { slots: @slots(point), loans: needs.positions(point.stack, loans) }
}

spec fn newest_first(uses: [Use]) -> [Use] { uses.sorted_by(use => -use.variable) }

spec fn release_names(uses: [Use], variables: [Variable]) -> [Name] {
  newest_first(uses).map(use => erasure.mention(use, variables))
}

proof fn releases_work(
  uses: [Use],
  point: Point,
  variables: [Variable],
  before: [Bool],
  after: [Bool],
) {
  require needs.can_release(uses, point, variables, before, after)
  claim judge.judge_releases(release_names(uses, variables), point.slots(variables, before))
    == point.slots(variables, after)

  sorted = newest_first(uses)
  prove is_permutation(sorted, uses)

  needs.releasing(newest_first(uses), point, variables, before, after)
}

// What an arm needs at its start, beyond what's needed after the branch.
spec fn Placer.held_with(self, more: Map<Size, Site>) -> [Bool] {
  range_list(0, @needed_at.size).map(variable => is_held(@held(), variable) or more.has(variable))
}

spec fn Placer.could_need(self, variable: Size, stack: [Size]) -> Bool {
  scoping.is_visible(variable, stack, @variables)
    and scoping.declared_kind(variable, @variables) is not :plain
}

spec fn Placer.has_arm(
  self,
  later: Placer,
  body: (Text, Body),
  placed: PlacedArm,
  point: Point,
) -> Bool {
  placed.arm.label == body.0
    and @has_block(later, body.1, placed.arm.body, point, @held_with(placed.needs))
    and every variable, _ in placed.needs {
      @could_need(variable, point.stack) and not is_held(@held(), variable)
    }
}

// The list has, once each, just the variables that have become needed, and they can be named.
spec fn Placer.has_added(self, later: Placer, added: [Size], stack: [Size]) -> Bool {
  (every variable in added { scoping.is_visible(variable, stack, @variables) })
    and every variable: Size {
      added.count_of(variable) + (if is_held(later.held(), variable) { 1 } else { 0 })
        == if is_held(@held(), variable) { 1 } else { 0 }
    }
}

proof fn statement_in_front(
  name: Name,
  value: Expr,
  is_unused: Bool,
  rest: [Statement],
  slots: [Slot],
) {
  spec bound = judge.judge_binding(name, value, slots)
  spec release = if is_unused { [Statement.release(name)] } else { [] }
  claim judge.judge_statements([Statement.bind(name, value)] + release + rest, slots)
    == judge.judge_statements(
      rest,
      if is_unused { judge.judge_statement(:release(name), bound) } else { bound },
    )
}

proof fn positions_in_parts(stack: [Size], inner: [Size], first: [Size], second: [Size]) {
  require every variable in first { stack.has(variable) }
  claim needs.positions(stack + inner, first + second)
    == needs.positions(stack, first) + needs.positions(stack + inner, second)
}

proof fn one_more_operand(point: Point, operands: [Operand], at: Int) {
  require 0 <= at < operands.size
  claim point.after_all(operands[..at + 1]) == point.after_all(operands[..at]).after(operands[at])
  claim needs.all_lent(operands[..at + 1])
    == needs.all_lent(operands[..at]) + needs.lent(operands[at])
  claim scoping.temporaries(operands[..at + 1])
    == scoping.temporaries(operands[..at]) + scoping.temporary(operands[at])
}

proof fn loans_are_open(point: Point, operands: [Operand], at: Int, variables: [Variable]) {
  require 0 <= at <= operands.size, scoping.are_scoped_operands(operands, point.stack, variables)
  require scope.is_stack(point.stack + scoping.temporaries(operands[..at]), variables.size)
  claim every loan in needs.all_lent(operands[..at]) {
    point.after_all(operands[..at]).stack.has(loan)
  }

  needs.loans_stay_visible(operands[..at], point.stack, variables)
}
