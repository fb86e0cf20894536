// The terms for the placer's claims. It goes backward, so `later` is its state on entry, and each
// claim says that the judge gets from the state on exit to that one.

part of placer

type Here = ProofOnly<Point>

spec fn Placer.held(self) -> [Bool] {
  range_list(0, @variables.size).map(variable => variable >= 0 and @live.has(Size(variable)))
}

spec fn Placer.is_at(self, point: Point) -> Bool { point.fits(@variables, @held()) }

spec fn Placer.slots(self, point: Point) -> [Slot] { point.slots(@variables, @held()) }

// Among these variables, needs have only been added. Those are on the trail, and can be named.
spec fn Placer.precedes(self, later: Placer, stack: [Size]) -> Bool {
  opaque

  @variables == later.variables
}

spec fn Placer.leads_to(self, later: Placer, point: Point) -> Bool {
  @variables == later.variables
    and (@has_conflict or not later.has_conflict)
    and @precedes(later, point.stack)
    and @is_at(point)
}

proof fn in_turn(first: Placer, second: Placer, third: Placer, stack: [Size]) {
  claim if first.precedes(second, stack) and second.precedes(third, stack) {
    first.precedes(third, stack)
  }
}

// The same, where some variables were open only for the later stretch.
proof fn in_turn_outside(
  first: Placer,
  second: Placer,
  third: Placer,
  stack: [Size],
  inner: [Size],
) {
  claim if first.precedes(second, stack) and second.precedes(third, stack + inner) {
    first.precedes(third, stack)
  }
}

spec fn Placer.yielding(self, point: Point, kind: Kind) -> Yield {
  Yield { slots: @slots(point), kind }
}

spec fn Placer.has_block(
  self,
  later: Placer,
  body: Body,
  block: Block,
  point: Point,
  held: [Bool],
) -> Bool {
  erasure.bare_block(block) == erasure.source_block(body, @variables)
    and apart.in_block(block, @variables)
    and (@has_conflict
      or judge.judge_block(block, point.slots(@variables, held))
        == later.yielding(point, scoping.kind_of(body.result, @variables)))
}

spec fn Placer.has_expr(self, later: Placer, node: Node, expr: Expr, point: Point) -> Bool {
  erasure.bare_expr(expr) == erasure.source_expr(node, @variables)
    and apart.in_expr(expr, @variables)
    and (@has_conflict
      or judge.judge_expr(expr, @slots(point))
        == later.yielding(point, scoping.kind_of(node, @variables)))
}

spec fn Placer.lending(self, point: Point, loans: [Size]) -> Lending {
  Lending { slots: @slots(point), loans: needs.positions(point.stack, loans) }
}

spec fn release_names(uses: [Use], variables: [Variable]) -> [Name] {
  uses.map(use => erasure.mention(use, variables))
}

proof fn releases_work(
  uses: [Use],
  sorted: [Use],
  point: Point,
  variables: [Variable],
  before: [Bool],
  after: [Bool],
) {
  require needs.can_release(uses, point, variables, before, after), is_permutation(sorted, uses)
  claim judge.judge_releases(release_names(sorted, variables), point.slots(variables, before))
    == point.slots(variables, after)

  needs.releasing(sorted, point, variables, before, after)
}

spec fn Placer.statements_for(self, variable: Size, value: Expr) -> [Statement] {
  name = erasure.declaration(variable, @variables)
  is_unused =
    scoping.declared_kind(variable, @variables) is not :plain and not is_held(@held(), variable)
  [Statement.bind(name, value)] + if is_unused { [Statement.release(name)] } else { [] }
}

// The slots just after a variable is bound, when it's held whether or not it's needed.
spec fn Placer.slots_with(self, point: Point, variable: Size) -> [Slot] {
  require variable < @variables.size

  is_owned = scoping.declared_kind(variable, @variables) is not :plain
  point.with_variables([variable]).slots(@variables, @held().with_item_at(variable, is_owned))
}

proof fn binding_in_front(
  later: Placer,
  point: Point,
  variable: Size,
  value: Expr,
  rest: [Statement],
  slots: [Slot],
) {
  spec inner = point.with_variables([variable])
  spec name = erasure.declaration(variable, later.variables)

  require variable < later.variables.size, later.is_at(inner)

  claim if judge.judge_binding(name, value, slots) == later.slots_with(point, variable) {
    judge.judge_statements(later.statements_for(variable, value) + rest, slots)
      == judge.judge_statements(rest, later.slots(inner))
  }

  held = later.held()
  if later.is_unneeded(variable) {
    needs.giving_up(inner, later.variables, held.with_item_at(variable, true), Use {
      variable,
      site: name.site,
    })

    prove held.with_item_at(variable, true).with_item_at(variable, false) == held
  } else {
    prove held.with_item_at(variable, later.variables[variable].kind is not :plain) == held
  }
}

proof fn one_more_operand(start: Point, operands: [Operand], at: Int, variables: [Variable]) {
  spec point = start.after_all(operands[..at])
  spec earlier = needs.all_lent(operands[..at])

  require 0 <= at < operands.size, scoping.are_scoped_operands(operands, start.stack, variables)
  require scope.is_stack(start.after_all(operands[..at + 1]).stack, variables.size)

  claim start.after_all(operands[..at + 1]) == point.after(operands[at])
  claim every loan in earlier { point.stack.has(loan) }
  claim needs.positions(point.after(operands[at]).stack, needs.all_lent(operands[..at + 1]))
    == needs.positions(point.stack, earlier)
      + needs.positions(point.after(operands[at]).stack, needs.lent(operands[at]))

  needs.loans_stay_visible(operands[..at], start.stack, variables)
}

// Of the first `count` parameters, the borrowed ones are on loan and needed, and nothing else is.
spec fn Placer.has_lent(self, parameters: [Parameter], count: Int, start: Point) -> Bool {
  start.stack.size == parameters.size and @is_at(start) and every at, parameter in parameters {
    start.stack[at] == at
      and is_held(@held(), at) == (at < count and safety.is_lent(parameter))
      and start.loans.count_of(start.stack[at])
        == if at < count and parameter.mode is :borrow { 1 } else { 0 }
  }
}

// The uses name, once each, the owned variables below `count` that nothing needs.
spec fn Placer.has_unneeded(self, uses: [Use], count: Int) -> Bool {
  (every use in uses { use.variable < count }) and every variable: Size {
    is_owned = scoping.declared_kind(variable, @variables) is not :plain
    uses.count(use => use.variable == variable)
      == if variable < count and is_owned and not is_held(@held(), variable) { 1 } else { 0 }
  }
}

proof fn body_is_entered(
  first: Placer,
  last: Placer,
  parameters: [Parameter],
  start: Point,
  unused: [Use],
  sorted: [Use],
  statements: [Statement],
) {
  spec releases = release_names(sorted, first.variables).map(name => Statement.release(name))

  require scoping.are_declared_first(parameters, first.variables)
  require last.has_lent(parameters, parameters.size, start), first.leads_to(last, start)
  require first.has_unneeded(unused, parameters.size), is_permutation(sorted, unused)

  claim safety.holds_just_loans(last.slots(start), parameters)
  claim judge.judge_statements(
    releases + statements,
    parameters.map(parameter => safety.on_entry(parameter)),
  ) == judge.judge_statements(statements, first.slots(start))

  variables = first.variables
  owned = range_list(0, variables.size)
    .map(at => at < parameters.size and parameters[at].kind is not :plain)
  prove every variable: Size { start.stack.has(variable) == (variable < parameters.size) }

  prove start.slots(variables, owned) == parameters.map(parameter => safety.on_entry(parameter))
  releases_work(unused, sorted, start, variables, owned, first.held())
  needs.releases_come_first(
    release_names(sorted, variables),
    statements,
    start.slots(variables, owned),
  )
}
