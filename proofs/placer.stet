// The terms for the placer's claims. It goes backward, so `later` is its state on entry, and each
// claim says that the judge gets from the state on exit to that one.

part of placer

// A place in the tree. `outside` is the point where the innermost loop stands, and `banned` has the
// variables there that its rounds don't start with.
spec data Spot { point: Point, setting: Setting, outside: Point, banned: [Size] }

type Here = ProofOnly<Spot>

// For each variable, whether it's needed at some other place.
type Held = ProofOnly<List<Bool>>

spec fn Spot.with_variables(self, more: [Size]) -> Spot {
  Spot { ..self, point: @point.with_variables(more) }
}

spec fn Spot.after(self, operand: Operand) -> Spot { Spot { ..self, point: @point.after(operand) } }

spec fn Spot.after_all(self, operands: [Operand]) -> Spot {
  Spot { ..self, point: @point.after_all(operands) }
}

spec fn Spot.at(self, setting: Setting?) -> Spot { Spot { ..self, setting: setting else @setting } }

spec fn Spot.past(self, node: Node, variables: [Variable]) -> Spot {
  @at(scoping.after(node, @setting, variables))
}

spec fn Spot.past_bindings(self, bindings: [(Size, Node)], variables: [Variable]) -> Spot {
  @with_variables(scoping.bound(bindings)).at(scoping.after_bindings(bindings, @setting, variables))
}

spec fn Spot.past_operands(self, operands: [Operand], variables: [Variable]) -> Spot {
  @after_all(operands).at(scoping.after_operands(operands, @setting, variables))
}

spec fn Spot.past_values(self, values: [Node], variables: [Variable]) -> Spot {
  @at(scoping.after_values(values, @setting, variables))
}

spec fn Spot.past_list(self, values: [Node], variables: [Variable]) -> Spot {
  @at(scoping.after_list(values, @setting, variables))
}

spec fn Spot.past_arms(self, arms: [(Text, Body)], variables: [Variable]) -> Spot {
  @at(scoping.after_arms(arms, @setting, variables))
}

spec fn Spot.admits(self, variables: [Variable], held: [Bool]) -> Bool {
  @point.fits(variables, held) and every variable in @banned { not is_held(held, variable) }
}

// Each exit that's allowed here leads to needs that fit.
spec fn Spot.suits(self, variables: [Variable], goals: Goals) -> Bool {
  opaque

  (every variable in @banned {
    @point.stack.has(variable) and scoping.declared_kind(variable, variables) is not :plain
  })
    and (every loan in @point.loans { @point.stack.has(loan) })
    and (every variable: Size {
      if is_held(goals.at_return, variable) {
        @point.loans.has(variable)
          and scoping.declared_kind(variable, variables) is not :plain
          and scope.is_borrowed(variable, variables)
      }
    })
    and if @setting.round is none { @setting.breaks is none } else { @suits_loop(variables, goals) }
}

spec fn Spot.suits_loop(self, variables: [Variable], goals: Goals) -> Bool {
  goals.at_continue is some(head)
    and goals.at_break is some(exit)
    and @outside.stack.is_prefix_of(@point.stack)
    and @outside.fits(variables, head)
    and @outside.fits(variables, exit)
    and (every variable: Size { is_held(head, variable) or not is_held(exit, variable) })
    and every variable in @banned { not is_held(head, variable) }
}

proof fn suits_further_in(spot: Spot, inner: Spot, variables: [Variable], goals: Goals) {
  about spot.suits(variables, goals), inner.suits(variables, goals)
  claim if spot.suits(variables, goals)
      and inner.outside == spot.outside
      and inner.banned == spot.banned
      and spot.point.stack.is_prefix_of(inner.point.stack)
      and inner.point.loans == spot.point.loans
      and inner.setting.is_like(spot.setting) {
    inner.suits(variables, goals)
  }
}

proof fn suits_has_only_open(spot: Spot, variables: [Variable], goals: Goals) {
  require spot.suits(variables, goals)
  claim every variable in spot.banned { spot.point.stack.has(variable) }
  claim every loan in spot.point.loans { spot.point.stack.has(loan) }
}

proof fn return_needs_loans(spot: Spot, variables: [Variable], goals: Goals) {
  require spot.suits(variables, goals)
  claim every variable: Size {
    if is_held(goals.at_return, variable) {
      spot.point.loans.has(variable) and scoping.declared_kind(variable, variables) is not :plain
    }
  }
}

spec fn Spot.flow(self, variables: [Variable], goals: Goals) -> Flow {
  Flow {
    setting: @setting,
    head: if @setting.round is none {
      []
    } else {
      @outside.slots(variables, goals.at_continue else [])
    },
    met: if @setting.breaks is none {
      []
    } else {
      @outside.slots(variables, goals.at_break else [])
    },
  }
}

// The tree that was given can't use a temporary, so only the others count.
spec fn Spot.bans(self, variable: Size, variables: [Variable]) -> Bool {
  @banned.has(variable) and not scoping.is_temporary(variable, variables)
}

spec fn Spot.takes(self, node: Node, variables: [Variable]) -> Bool {
  scoping.is_scoped(node, @point.stack, variables)
    and scoping.after(node, @setting, variables) is not none
    and every variable: Size {
      not (@bans(variable, variables) and mentions.in_expr(node, variable))
    }
}

spec fn Spot.takes_block(self, body: Body, variables: [Variable]) -> Bool {
  scoping.is_scoped_block(body, @point.stack, variables)
    and scoping.after_block(body, @setting, variables) is not none
    and every variable: Size {
      not (@bans(variable, variables) and mentions.in_block(body, variable))
    }
}

spec fn Spot.takes_operand(self, operand: Operand, variables: [Variable]) -> Bool {
  scoping.is_scoped_operand(operand, @point.stack, variables)
    and scoping.after_operand(operand, @setting, variables) is not none
    and every variable: Size {
      not (@bans(variable, variables) and mentions.in_operand(operand, variable))
    }
}

spec fn Spot.takes_operands(self, operands: [Operand], variables: [Variable]) -> Bool {
  scoping.are_scoped_operands(operands, @point.stack, variables)
    and scoping.after_operands(operands, @setting, variables) is not none
    and every variable: Size {
      not (@bans(variable, variables) and mentions.in_operands(operands, variable))
    }
}

spec fn Spot.takes_values(self, values: [Node], variables: [Variable]) -> Bool {
  scoping.are_scoped_values(values, @point.stack, variables)
    and scoping.after_values(values, @setting, variables) is not none
    and every variable: Size {
      not (@bans(variable, variables) and mentions.in_values(values, variable))
    }
}

// The spot is after the loop's first values.
spec fn Spot.takes_loop(self, looped: ResolvedLoop, variables: [Variable]) -> Bool {
  scoping.is_scoped_loop(looped, @point.stack, variables)
    and scoping.after_loop(looped, @setting, variables) is not none
    and every variable: Size {
      not (@bans(variable, variables) and mentions.is_outer_use(looped, variable))
    }
}

spec fn Spot.takes_arms(self, arms: [(Text, Body)], variables: [Variable]) -> Bool {
  scoping.are_scoped_arms(arms, @point.stack, variables)
    and scoping.after_arms(arms, @setting, variables) is not none
    and every variable: Size {
      not (@bans(variable, variables) and mentions.in_arms(arms, variable))
    }
}

spec fn Placer.is_refused(self) -> Bool { @has_conflict or @jumps_out is not none }

spec fn Placer.held(self) -> [Bool] { @live.needed }

spec fn Placer.has_open(self, stack: [Size]) -> Bool { @names.lists(stack, @variables) }

spec fn Placer.admits(self, spot: Spot) -> Bool { spot.admits(@variables, @held()) }

spec fn Placer.knows(self, spot: Spot) -> Bool {
  @loans == spot.point.loans and spot.suits(@variables, @live.goals())
}

spec fn Placer.is_at(self, spot: Spot) -> Bool {
  @admits(spot) and @knows(spot) and @has_open(spot.point.stack)
}

spec fn Placer.state_with(self, spot: Spot, held: [Bool]) -> State {
  State { slots: spot.point.slots(@variables, held), flow: spot.flow(@variables, @live.goals()) }
}

spec fn Placer.state(self, spot: Spot) -> State { @state_with(spot, @held()) }

spec fn Placer.ending_with(self, spot: Spot, held: [Bool], kind: Kind?) -> End {
  state = @state_with(spot, held)
  if kind is none { judge.gone(state.flow) } else { End { state, kind } }
}

spec fn Placer.precedes(self, later: Placer) -> Bool {
  @variables == later.variables
    and (@is_refused() or not later.is_refused())
    and @live.goals() == later.live.goals()
}

spec fn Placer.leads_to(self, later: Placer, spot: Spot) -> Bool {
  @precedes(later) and @is_at(spot)
}

spec fn Placer.has_only_new_needs(self, later: Placer) -> Bool {
  identical(self, Placer { ..later, live: @live }) and @live.goals() == later.live.goals()
}

spec fn Placer.has_only_new_loans(self, later: Placer) -> Bool {
  identical(self, Placer { ..later, loans: @loans, loan_counts: @loan_counts })
}

// The block is the body with annotations, which get it from `start` to `end`.
spec fn Placer.has_block(
  self,
  body: Body,
  block: Block,
  spot: Spot,
  start: [Bool],
  end: [Bool],
) -> Bool {
  past = spot.at(scoping.after_block(body, spot.setting, @variables))
  erasure.bare_block(block) == erasure.source_block(body, @variables)
    and apart.in_block(block, @variables)
    and (@is_refused()
      or judge.judge_block(block, @state_with(spot, start))
        == @ending_with(past, end, scoping.kind_of(body.result, @variables)))
}

spec fn Placer.has_expr(self, later: Placer, node: Node, expr: Expr, spot: Spot) -> Bool {
  erasure.bare_expr(expr) == erasure.source_expr(node, @variables)
    and apart.in_expr(expr, @variables)
    and (@is_refused()
      or judge.judge_expr(expr, @state(spot)) == @ending_with(
        spot.past(node, @variables),
        later.held(),
        scoping.kind_of(node, @variables),
      ))
}

spec fn Placer.lending(self, spot: Spot, loans: [Size]) -> Lending {
  Lending { state: @state(spot), loans: needs.positions(spot.point.stack, loans) }
}

spec fn release_names(uses: [Use], variables: [Variable]) -> [Name] {
  uses.map(use => erasure.mention(use, variables))
}

// The list has, once each, just the variables that are held now and weren't in `base`.
spec fn are_added(added: [Size], base: [Bool], held: [Bool]) -> Bool {
  base.size == held.size and every variable: Size {
    added.count_of(variable) + (if is_held(base, variable) { 1 } else { 0 })
      == if is_held(held, variable) { 1 } else { 0 }
  }
}

// With its spare variables, the arm starts with what the branch needed once it was placed.
spec fn PlacedArm.is_known(self, arm_needs: [Size], base: [Bool]) -> Bool {
  @known <= arm_needs.size and every variable: Size {
    @spare.count_of(variable) + (if is_held(@start, variable) { 1 } else { 0 })
      == arm_needs[..@known].count_of(variable) + if is_held(base, variable) { 1 } else { 0 }
  }
}

spec fn Placer.has_arm(
  self,
  bodies: [(Text, Body)],
  at: Int,
  placed: PlacedArm,
  spot: Spot,
  end: [Bool],
) -> Bool {
  0 <= at < bodies.size
    and spot.point.fits(@variables, placed.start)
    and @has_block(
      bodies[at].1,
      placed.body,
      spot.past_arms(bodies[..at], @variables),
      placed.start,
      end,
    )
}

// What the arm has to release takes the branch's needs to its own.
spec fn PlacedArm.owes(self, arm_needs: [Size], held: [Bool]) -> Bool {
  @known <= arm_needs.size and are_added(@spare + arm_needs[@known..], @start, held)
}

proof fn arm_is_taken(spot: Spot, bodies: [(Text, Body)], at: Int, variables: [Variable]) {
  require spot.takes_arms(bodies, variables), 0 <= at < bodies.size

  spec start = spot.past_arms(bodies[..at], variables)
  claim start.takes_block(bodies[at].1, variables) and start.setting.is_like(spot.setting)
  claim start.at(scoping.after_block(bodies[at].1, start.setting, variables))
    == spot.past_arms(bodies[..at + 1], variables)

  scoping.earlier_arms_are_allowed(bodies, at + 1, spot.setting, variables)
}

// How the judge finds the arms so far, each of which ends with `end` if it yields.
spec fn Placer.joining(self, bodies: [(Text, Body)], spot: Spot, end: [Bool]) -> judge.Yielded {
  kinds = scoping.yielded_kinds(bodies, @variables)
  state = @state_with(spot.past_arms(bodies, @variables), end)
  judge.Yielded { state: if kinds.size == 0 { state.having([]) } else { state }, kinds }
}

spec fn Placer.statements_for(self, variable: Size, value: Expr) -> [Statement] {
  name = erasure.declaration(variable, @variables)
  is_unused =
    scoping.declared_kind(variable, @variables) is not :plain and not is_held(@held(), variable)
  [Statement.bind(name, value)] + if is_unused { [Statement.release(name)] } else { [] }
}

// The state just after a variable is bound, when it's held whether or not it's needed.
spec fn Placer.state_binding(self, spot: Spot, variable: Size) -> State {
  require variable < @held().size

  is_owned = scoping.declared_kind(variable, @variables) is not :plain
  @state_with(spot.with_variables([variable]), @held().with_item_at(variable, is_owned))
}

proof fn binding_in_front(
  later: Placer,
  spot: Spot,
  variable: Size,
  value: Expr,
  rest: [Statement],
  state: State,
) {
  spec inner = spot.with_variables([variable])
  spec name = erasure.declaration(variable, later.variables)

  require variable < later.variables.size, later.admits(inner), not spot.point.loans.has(variable)

  claim if judge.judge_binding(name, value, state) == later.state_binding(spot, variable) {
    judge.judge_statements(later.statements_for(variable, value) + rest, state)
      == judge.judge_statements(rest, later.state(inner))
  }

  held = later.held()
  if later.is_unneeded(variable) {
    needs.giving_up(inner.point, later.variables, held.with_item_at(variable, true), Use {
      variable,
      site: name.site,
    })

    prove held.with_item_at(variable, true).with_item_at(variable, false) == held
  } else {
    prove held.with_item_at(variable, later.variables[variable].kind is not :plain) == held
  }
}

proof fn one_more_binding(start: Spot, body: Body, at: Int, variables: [Variable]) {
  spec spot = start.past_bindings(body.bindings[..at], variables)

  require 0 <= at < body.bindings.size, start.takes_block(body, variables)
  require scoping.after_bindings(body.bindings[..at + 1], start.setting, variables) is not none

  spec variable = body.bindings[at].0
  spec value = body.bindings[at].1
  claim scoping.after_bindings(body.bindings[..at], start.setting, variables) is not none
  claim start.past_bindings(body.bindings[..at + 1], variables)
    == spot.past(value, variables).with_variables([variable])
  claim spot.takes(value, variables) and spot.setting.is_like(start.setting)
  claim scoping.kind_of(value, variables) == scoping.declared_kind(variable, variables)
  claim not scope.is_borrowed(variable, variables)
}

proof fn one_more_operand(start: Point, operands: [Operand], at: Int, variables: [Variable]) {
  spec point = start.after_all(operands[..at])
  spec earlier = needs.all_lent(operands[..at])

  require 0 <= at < operands.size, scoping.are_scoped_operands(operands, start.stack, variables)
  require scope.is_stack(start.after_all(operands[..at + 1]).stack, variables.size)

  claim start.after_all(operands[..at + 1]) == point.after(operands[at])
  claim every loan in earlier { point.stack.has(loan) }
  claim needs.positions(point.after(operands[at]).stack, needs.all_lent(operands[..at + 1]))
    == needs.positions(point.stack, earlier)
      + needs.positions(point.after(operands[at]).stack, needs.lent(operands[at]))

  needs.loans_stay_visible(operands[..at], start.stack, variables)
}

proof fn suits_more_loans(spot: Spot, inner: Spot, variables: [Variable], goals: Goals) {
  require spot.suits(variables, goals), inner.setting.is_like(spot.setting)
  require inner.outside == spot.outside, inner.banned == spot.banned
  require spot.point.stack.is_prefix_of(inner.point.stack),
    spot.point.loans.is_prefix_of(inner.point.loans)
  require every loan in inner.point.loans[spot.point.loans.size..] { inner.point.stack.has(loan) }
  claim inner.suits(variables, goals)
}

proof fn loan_is_not_banned(spot: Spot, operand: Operand, stack: [Size], variables: [Variable]) {
  require scoping.is_scoped_operand(operand, stack, variables),
    every variable in spot.banned { stack.has(variable) }
  require every variable: Size {
    not (spot.bans(variable, variables) and mentions.in_operand(operand, variable))
  }

  claim every loan in needs.lent(operand) { not spot.banned.has(loan) }
}

proof fn loans_are_not_banned(spot: Spot, operands: [Operand], variables: [Variable]) {
  require spot.takes_operands(operands, variables),
    every variable in spot.banned { spot.point.stack.has(variable) }
  claim every loan in needs.all_lent(operands) { not spot.banned.has(loan) }

  prove every at, operand in operands {
    every loan in needs.lent(operand) { not spot.banned.has(loan) }
  } by {
    loan_is_not_banned(
      spot,
      operand,
      spot.point.stack + scoping.temporaries(operands[..at]),
      variables,
    )
  }
}

proof fn exit_is_admitted(spot: Spot, way: Way, variables: [Variable], held: [Bool], goals: Goals) {
  require spot.admits(variables, held),
    spot.suits(variables, goals),
    goals.at_return.size == held.size
  require way is :return or spot.setting.round is not none
  claim goals.at(way) is some(goal)
    and goal.size == held.size
    and if every loan in spot.point.loans { is_held(goal, loan) == is_held(held, loan) } {
      spot.admits(variables, goal)
    }
}

proof fn continuing(spot: Spot, kinds: [Kind], variables: [Variable], goals: Goals) {
  require spot.suits(variables, goals),
    spot.setting.can_continue(kinds),
    scope.is_stack(spot.point.stack, variables.size)

  spec head = goals.at_continue else []
  spec state = State { slots: spot.point.slots(variables, head), flow: spot.flow(variables, goals) }
  claim judge.judge_continue(judge.Yielded { state, kinds }) == judge.gone(state.flow)
}

proof fn breaking(spot: Spot, kind: Kind, variables: [Variable], goals: Goals) {
  require spot.suits(variables, goals),
    spot.setting.after_break(kind) is not none,
    scope.is_stack(spot.point.stack, variables.size)

  spec state = State {
    slots: spot.point.slots(variables, goals.at_break else []),
    flow: spot.flow(variables, goals),
  }

  claim judge.judge_break(End { state, kind })
    == judge.gone(spot.at(spot.setting.after_break(kind)).flow(variables, goals))

  needs.unwinding(
    spot.point,
    spot.outside,
    variables,
    goals.at_break else [],
    goals.at_continue else [],
  )
}

proof fn returning(spot: Spot, variables: [Variable], goals: Goals) {
  require spot.suits(variables, goals)
  claim safety.holds_only_borrowed(spot.point.slots(variables, goals.at_return))
}

// Where a loop's body starts, if `head` is what's needed outside its own variables.
spec fn Spot.in_loop(self, looped: ResolvedLoop, variables: [Variable], head: [Bool]) -> Spot {
  Spot {
    point: @point.with_variables(looped.variables),
    setting: @setting.entering(scoping.declared_kinds(looped.variables, variables)),
    outside: @point,
    banned: @point.stack.filter(
      variable => scoping.declared_kind(variable, variables) is not :plain
        and not is_held(head, variable)
    ),
  }
}

// Of the owned variables, it holds just those in `head`, and these.
spec fn holds_also(held: [Bool], head: [Bool], more: [Size], variables: [Variable]) -> Bool {
  held.size == head.size and every variable: Size {
    is_held(held, variable)
      == (is_held(head, variable)
        or (more.has(variable) and scoping.declared_kind(variable, variables) is not :plain))
  }
}

spec fn holds_outer_uses(held: [Bool], looped: ResolvedLoop, variables: [Variable]) -> Bool {
  every variable: Size {
    if mentions.is_outer_use(looped, variable) {
      scoping.declared_kind(variable, variables) is :plain or is_held(held, variable)
    }
  }
}

proof fn loop_is_entered(
  spot: Spot,
  looped: ResolvedLoop,
  variables: [Variable],
  goals: Goals,
  exit: [Bool],
  head: [Bool],
) {
  require spot.takes_loop(looped, variables), spot.suits(variables, goals)
  require spot.point.fits(variables, exit),
    spot.point.fits(variables, head),
    holds_outer_uses(head, looped, variables)
  require every variable: Size { is_held(head, variable) or not is_held(exit, variable) }

  spec inner = spot.in_loop(looped, variables, head)
  claim inner.suits(variables, Goals { ..goals, at_continue: head, at_break: exit })
  claim inner.takes_block(looped.body, variables)
  claim inner.admits(variables, head) and inner.admits(variables, exit)
}

proof fn round_starts(
  point: Point,
  numbers: [Size],
  given: [LoopVariable],
  variables: [Variable],
  head: [Bool],
  start: [Bool],
) {
  require point.fits(variables, head), scope.is_stack(point.stack + numbers, variables.size)
  require holds_also(start, head, numbers, variables), given.size == numbers.size
  require every number in numbers { not scope.is_borrowed(number, variables) }
  require every at, number in numbers { given[at].name == erasure.declaration(number, variables) }
  claim point.with_variables(numbers).slots(variables, start)
    == point.slots(variables, head)
      + safety.round_slots(given, scoping.declared_kinds(numbers, variables))
}

// The judge takes one round of the loop from `head`, and comes out of it with `exit`.
spec fn Placer.has_round(
  self,
  looped: ResolvedLoop,
  block: Block,
  spot: Spot,
  head: [Bool],
  exit: [Bool],
) -> Bool {
  kinds = scoping.declared_kinds(looped.variables, @variables)
  given = erasure.source_loop(looped, @variables).variables
  outer = @state_with(spot, head)
  end = judge.judge_round_end(judge.judge_block(block, judge.first_round(given, outer, kinds)))
  erasure.bare_block(block) == erasure.source_block(looped.body, @variables)
    and apart.in_block(block, @variables)
    and (@is_refused()
      or judge.after_loop(outer.flow, end) == @ending_with(
        spot.at(scoping.after_loop(looped, spot.setting, @variables)),
        exit,
        looped.kind,
      ))
}

proof fn round_is_judged(
  inner: Placer,
  outer: Placer,
  looped: ResolvedLoop,
  block: Block,
  spot: Spot,
  exit: [Bool],
) {
  spec variables = outer.variables
  spec head = outer.held()
  spec body = spot.in_loop(looped, variables, head)

  require inner.variables == variables, inner.is_refused() == outer.is_refused()
  require inner.live.goals().at_continue == head, inner.live.goals().at_break == exit
  require spot.takes_loop(looped, variables), spot.point.fits(variables, head)
  require body.suits(variables, inner.live.goals()),
    holds_also(inner.held(), head, looped.variables, variables)
  require inner.has_block(looped.body, block, body, inner.held(), exit)

  claim outer.has_round(looped, block, spot, head, exit)

  prove scoping.is_scoped_loop(looped, spot.point.stack, variables)
  given = erasure.source_loop(looped, variables).variables
  round_starts(spot.point, looped.variables, given, variables, head, inner.held())
  prove judge.first_round(
    given,
    outer.state(spot),
    scoping.declared_kinds(looped.variables, variables),
  ) == inner.state(body)
  past = body.at(scoping.after_block(looped.body, body.setting, variables))
  if scoping.kind_of(looped.body.result, variables) is some(kind) {
    breaking(past, kind, variables, inner.live.goals())
  }
}

proof fn loop_is_judged(
  looped: ResolvedLoop,
  placed: Loop,
  firsts: [Expr],
  variables: [Variable],
  stack: [Size],
  state: State,
) {
  require scoping.is_scoped_loop(looped, stack, variables)
  require placed.variables.size == firsts.size, firsts.size == looped.firsts.size
  require every at, variable in placed.variables {
    variable == LoopVariable {
      name: erasure.declaration(looped.variables[at], variables),
      first: firsts[at],
    } and erasure.bare_expr(firsts[at]) == erasure.source_expr(looped.firsts[at], variables)
  }

  spec given = erasure.source_loop(looped, variables).variables
  spec kinds = scoping.declared_kinds(looped.variables, variables)
  claim erasure.bare_loop(placed).variables == given and exits.are_distinct(placed.variables)
  claim safety.round_slots(placed.variables, kinds) == safety.round_slots(given, kinds)
  claim judge.judge_firsts(placed.variables, judge.no_values(state))
    == judge.judge_values(firsts, judge.no_values(state))

  judge.firsts_are_values(placed.variables, firsts, judge.no_values(state))
}

// Of the first `count` parameters, the borrowed ones are on loan and needed, and nothing else is.
spec fn Placer.has_lent(self, parameters: [Parameter], count: Int, start: Point) -> Bool {
  start.stack == scoping.first_numbers(parameters.size)
    and start.loans == @loans
    and start.fits(@variables, @held())
    and every at, parameter in parameters {
      is_held(@held(), at) == (at < count and safety.is_lent(parameter))
        and start.loans.count_of(start.stack[at])
          == if at < count and parameter.mode is :borrow { 1 } else { 0 }
    }
}

spec fn function_start(start: Point) -> Spot {
  Spot { point: start, setting: exits.fresh(), outside: start, banned: [] }
}

// The uses name, once each, the owned variables below `count` that nothing needs.
spec fn Placer.has_unneeded(self, uses: [Use], count: Int) -> Bool {
  (every use in uses { use.variable < count }) and every variable: Size {
    is_owned = scoping.declared_kind(variable, @variables) is not :plain
    uses.count(use => use.variable == variable)
      == if variable < count and is_owned and not is_held(@held(), variable) { 1 } else { 0 }
  }
}

spec fn owned_parameters(parameters: [Parameter], variables: [Variable]) -> [Bool] {
  range_list(0, variables.size)
    .map(at => at < parameters.size and parameters[at].kind is not :plain)
}

proof fn body_is_entered(
  first: Placer,
  last: Placer,
  parameters: [Parameter],
  start: Point,
  unused: [Use],
) {
  spec variables = first.variables
  spec owned = owned_parameters(parameters, variables)

  require scoping.are_declared_first(parameters, variables), last.variables == variables
  require last.has_lent(parameters, parameters.size, start), start.fits(variables, first.held())
  require first.has_unneeded(unused, parameters.size)

  claim safety.holds_just_loans(start.slots(variables, last.held()), parameters)
  claim start.slots(variables, owned) == parameters.map(parameter => safety.on_entry(parameter))
  claim needs.can_release(unused, start, variables, owned, first.held())

  prove every variable: Size { start.stack.has(variable) == (variable < parameters.size) }
}
