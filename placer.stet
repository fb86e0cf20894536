// Places the annotations. It goes through the tree against the order of evaluation, so the first
// use that it meets of a variable is that variable's last, unless a later round needs it too.
//
// The claims are in the terms of proofs/placer.stet, and each `here` is only for them. To read the
// code alone, run `stet doc placer.stet --code`.

part proofs/placer

import ./conflicts
import ./exits { Setting }
import ./liveness { Goals, Liveness }
import ./mentions
import ./namesakes { Namesakes }
import ./problems { Conflicts, Malformed }
import ./proofs/apart
import ./proofs/erasure
import ./proofs/hiding
import ./proofs/judge { End, Flow, Lending, State }
import ./proofs/needs { Point, is_held }
import ./proofs/scoping
import ./resolver { Body, Node, Operand, ResolvedLoop, Use, resolve }
import ./safety { Slot }
import ./scope { Variable }
import ./tree {
  Argument, Arm, Block, Branch, Call, Continue, Exit, Expr, Function, Hiders, Kind, Loop,
  LoopVariable, Name, Parameter, Site, Statement, Way,
}

type Placer {
  variables: [Variable],
  live: Liveness,
  names: Namesakes = Namesakes(),
  loans: List<Size> = [],   // Those that are open here, including the caller's.
  loan_counts: List<Size>,  // How many of those each variable has.
  has_conflict: Bool = false,
  jumps_out: Site? = none,  // An exit that would have to release something that's lent.
}
  claim @live.needed.size == @variables.size and @loan_counts.size == @variables.size
  claim every variable: Size {
    (@loan_counts.get(variable) else 0) == @loans.count_of(variable)
  }

// An arm that doesn't yet release what only the other arms need. That's `spare`, and whatever the
// branch came to need after its first `known` variables.
type PlacedArm { body: Block, spare: List<Size> = [], known: Size = 0, start: Held }

pub fn place(function: Function) -> Function fails Malformed | Conflicts {
  claim if succeeds {
    function == Function { ..result, body: erasure.bare_block(result.body) }
  }

  claim if succeeds { judge.is_accepted(result) }
  claim if succeeds { hiding.uses_no_temporary(result) }

  resolved = resolve(function)
  var placer = Placer {
    variables: resolved.variables,
    live: Liveness(resolved.variables.size),
    loan_counts: List.filled(resolved.variables.size, 0),
  }

  spec parameters = function.parameters
  spec var start = Point { stack: scoping.first_numbers(parameters.size), loans: [] }

  // The caller still needs whatever it only lent.
  for variable, parameter in function.parameters {
    invariant placer.variables == resolved.variables
      and placer.has_lent(parameters, variable, start)

    placer.open(variable, proof_only(start.stack[..variable]))
    if parameter.mode is :borrow {
      _ = placer.need(variable)
      placer.push_loan(variable)
      spec start = Point { ..start, loans: start.loans + [variable] }
    }
  }

  placer.live.mark_return()
  spec finished = placer
  here: Here = proof_only(function_start(start))
  body = placer.block(resolved.body, here)
  if placer.jumps_out is some(site) { fail Malformed.jumps_out(site) }
  if placer.has_conflict {
    fail Conflicts { all: conflicts.find(function.parameters, resolved) }
  }

  var unused = List<Use>()
  for variable, parameter in function.parameters {
    invariant placer.has_unneeded(unused, variable)

    if placer.is_unneeded(variable) { unused.push(Use { variable, site: parameter.name.site }) }
  }

  proof body_is_entered(placer, finished, parameters, start, unused)
  owned: Held = proof_only(owned_parameters(parameters, resolved.variables))
  annotated = Function {
    parameters: function.parameters,
    body: placer.releasing_first(unused, body, here, owned, proof_only(placer.held())),
  }

  proof apart.nothing_is_captured(annotated, placer.variables)
  annotated
}

fn Placer.is_unneeded(self, variable: Size) -> Bool {
  @variables[variable].kind is not :plain and not @live.has(variable)
}

// Records a use, and returns whether it's the last one of an owned value.
fn Placer.need(edit self, variable: Size) -> Bool {
  proved require variable < @variables.size
  claim @has_only_new_needs(old self) and result == (old self).is_unneeded(variable)
  claim @held()
    == if result { (old self).held().with_item_at(variable, true) } else { (old self).held() }

  if not @is_unneeded(variable) { return false }
  @live.set(variable, true)
  true
}

// Going backward, a variable's scope opens at its end, and closes where it's declared.
fn Placer.open(edit self, variable: Size, outer: ProofOnly<List<Size>>) {
  proved require @has_open(outer) and variable < @variables.size
  claim @has_open(outer + [variable]) and identical(self, Placer { ..old self, names: @names })

  @names.open(variable, @variables, outer)
}

fn Placer.close(edit self, variable: Size, outer: ProofOnly<List<Size>>) {
  proved require @has_open(outer + [variable]) and variable < @variables.size
  claim @has_open(outer) and @held() == (old self).held().with_item_at(variable, false)
  claim @precedes(old self) and @loans == old @loans and @is_refused() == (old self).is_refused()

  @names.close(variable, @variables, outer)
  @live.set(variable, false)
}

fn Placer.push_loan(edit self, variable: Size) {
  proved require variable < @variables.size
  claim @loans == old @loans + [variable] and @has_only_new_loans(old self)

  @loans.push(variable)
  @loan_counts[variable] += 1
}

fn Placer.pop_loan(edit self) {
  claim @loans == (old @loans)[..max(old @loans.size - 1, 0)] and @has_only_new_loans(old self)

  if @loans.pop() is some(variable) { @loan_counts[variable] -= 1 }
}

fn Placer.name(self, use: Use) -> Name {
  Name { text: @variables[use.variable].name.text, site: use.site }
}

// Values that go at the same point go newest first, as locals do in C++ and Rust.
fn newest_first(uses: [Use]) -> List<Use> {
  claim is_permutation(result, uses)

  uses.sorted_by(use => -use.variable)
}

fn Placer.releases(self, uses: [Use]) -> List<Name> {
  proved require every use in uses { use.variable < @variables.size }
  claim result == release_names(uses, @variables)

  uses.map(use => @name(use))
}

fn Placer.release(self, use: Use, stack: ProofOnly<List<Size>>) -> Statement {
  proved require @has_open(stack)
    and scope.is_stack(stack, @variables.size)
    and stack.has(use.variable)
  claim needs.is_release_of(result, use.variable, stack, @variables)

  name = @name(use)
  hiders = Hiders.of(@names.hiders(use.variable, @variables, stack)) else return :release(name)
  :release_hidden(name, hiders)
}

fn Placer.releasing_first(
  self,
  unused: [Use],
  take block: Block,
  here: Here,
  before: Held,
  after: Held,
) -> Block {
  proved require @has_open(here.point.stack)
    and needs.can_release(unused, here.point, @variables, before, after)
  claim erasure.bare_block(result) == erasure.bare_block(block)
  claim apart.in_block(result, @variables) == apart.in_block(block, @variables)
  claim judge.judge_block(result, @state_with(here, before))
    == judge.judge_block(block, @state_with(here, after))

  spec flow = here.flow(@variables, @live.goals())
  if unused.is_empty() { return block }

  sorted = newest_first(unused)
  prove every use in sorted { is_held(before, use.variable) }
  stack: ProofOnly<List<Size>> = proof_only(here.point.stack)
  releases = sorted.map(use => @release(use, stack))
  proof needs.releases_come_first(
    sorted, releases, block.statements, here.point, @variables, before, after, flow,
  )
  proof erasure.bare_in_parts(releases, block.statements)
  proof erasure.releases_vanish(releases)
  Block { statements: releases + block.statements, result: block.result }
}

// allow(deep-input): it goes only as deep as the caller's tree, whose depth README.md covers.
fn Placer.block(edit self, body: Body, here: Here) -> Block {
  proved require @is_at(here) and here.takes_block(body, @variables)
  claim terminates
  claim @leads_to(old self, here) and @has_block(body, result, here, @held(), (old self).held())

  spec innermost = here.past_bindings(body.bindings, @variables)
  proof suits_has_only_open(here, @variables, @live.goals())
  @open_bindings(body.bindings, proof_only(here.point.stack))
  last = @expr(body.result, proof_only(innermost))
  spec at_result = self
  var statements = List<Statement>()
  for left, (variable, value) in reverse body.bindings {
    spec spot = here.past_bindings(body.bindings[..left], @variables)

    invariant @leads_to(at_result, spot)
    invariant scoping.after_bindings(body.bindings[..left], here.setting, @variables) is not none
    invariant erasure.bare_statements(statements.reversed())
      == body.bindings[left..].map(binding => erasure.source_binding(binding, @variables))
    invariant every statement in statements { apart.in_statement(statement, @variables) }
    invariant @is_refused()
      or judge.judge_statements(statements.reversed(), @state(spot)) == at_result.state(innermost)

    spec later = self
    spec rest = statements.reversed()
    proof one_more_binding(here, body, left, @variables)
    name = copy @variables[variable].name
    if @is_unneeded(variable) { statements.push(:release(name)) }
    placed = @binding(variable, value, proof_only(spot))
    proof binding_in_front(
      later,
      spot.past(value, @variables),
      variable,
      placed,
      rest,
      @state(spot),
    )
    spec front = later.statements_for(variable, placed)
    statements.push(:bind(name, placed))
    prove statements.reversed() == front + rest
  }

  statements.reverse()
  prove here.past_bindings(body.bindings[..0], @variables) == here
  proof needs.leaving(here.point, @variables, (old self).held(), scoping.bound(body.bindings))
  Block { statements, result: last }
}

fn Placer.open_bindings(edit self, bindings: [(Size, Node)], outer: ProofOnly<List<Size>>) {
  proved require @has_open(outer)
    and scope.is_stack(outer + scoping.bound(bindings), @variables.size)
  claim @has_open(outer + scoping.bound(bindings))
    and identical(self, Placer { ..old self, names: @names })

  for done, (variable, _) in bindings {
    @open(variable, proof_only(outer + scoping.bound(bindings[..done])))
  }
}

// Places the value that a variable starts with. Nothing before that can need the variable.
fn Placer.binding(edit self, variable: Size, value: Node, here: Here) -> Expr {
  proved require @admits(here.with_variables([variable])) and @knows(here)
  proved require @has_open(here.point.stack + [variable]) and here.takes(value, @variables)
  proved require scoping.kind_of(value, @variables) == scoping.declared_kind(variable, @variables)
  proved require not scope.is_borrowed(variable, @variables)
  claim @leads_to(old self, here)
    and erasure.bare_expr(result) == erasure.source_expr(value, @variables)
  claim apart.in_expr(result, @variables)
  claim @is_refused()
    or judge.judge_binding(@variables[variable].name, result, @state(here))
      == (old self).state_binding(here.past(value, @variables), variable)

  @close(variable, proof_only(here.point.stack))
  proof needs.declaring(here.point, @variables, @held(), variable)
  @expr(value, here)
}

fn Placer.expr(edit self, node: Node, here: Here) -> Expr {
  proved require @is_at(here) and here.takes(node, @variables)
  claim @leads_to(old self, here) and @has_expr(old self, node, result, here)

  match node {
    :use(use) => @consume(use, here)
    :call(operation, kind, operands) => :call(@call(operation, kind, operands, here))
    :block(body) => :block(@block(body, here))
    :branch(site, subject, arms) => :branch(@branch(site, subject, arms, here))
    :loop(looped) => @looped(looped, here)
    :continue(site, values) => @continue_expr(site, values, here)
    :break(site, value) => @break_expr(site, value, here)
    :return(site, value) => @return_expr(site, value, here)
  }
}

fn Placer.consume(edit self, use: Use, here: Here) -> Expr {
  proved require @is_at(here) and here.takes(:use(use), @variables)
  claim @leads_to(old self, here) and @has_expr(old self, :use(use), result, here)

  proof needs.name_finds(here.point, @variables, @held(), use)
  name = @name(use)
  kind = @variables[use.variable].kind
  if kind is :plain { return :variable(name) }
  if @live.has(use.variable) {
    if kind is :uncopyable { @has_conflict = true }
    return :copied(name)
  }

  _ = @need(use.variable)
  proof needs.name_finds(here.point, @variables, @held(), use)
  proof needs.giving_up(here.point, @variables, @held(), use)
  prove @held().with_item_at(use.variable, false) == (old self).held()
  :moved(name)
}

// The operation uses what it borrows only once all of its arguments are evaluated, so its loans
// count as later than any use inside them. That's why f(&x, x) needs a copy.
fn Placer.call(edit self, operation: Name, kind: Kind, operands: [Operand], here: Here) -> Call {
  proved require @is_at(here) and here.takes_operands(operands, @variables)
  claim @leads_to(old self, here) and result.operation == operation and result.kind == kind
  claim erasure.bare_call(result).arguments
    == operands.map(operand => erasure.source_argument(operand, @variables))
  claim every argument in result.arguments { apart.in_argument(argument, @variables) }
  claim @is_refused()
    or judge.judge_call(result, @state(here)) == @ending_with(
      here.past(:call(operation, kind, operands), @variables),
      (old self).held(),
      kind,
    )

  spec inner = here.with_variables(scoping.temporaries(operands))
  proof suits_has_only_open(here, @variables, @live.goals())
  proof needs.loans_stay_visible(operands, here.point.stack, @variables)
  proof loans_are_not_banned(here, operands, @variables)
  sorted = newest_first(@end_loans(operands, proof_only(inner)))
  proof needs.returning(inner.point, @variables, @held(), needs.all_lent(operands))
  proof needs.releasing(sorted, inner.point, @variables, @held(), (old self).held())
  proof needs.leaving(here.point, @variables, (old self).held(), scoping.temporaries(operands))
  arguments = @arguments(operands, here)
  Call { operation, kind, arguments, releases: @releases(sorted) }
}

// Returns what the operands lend that nothing needs once their loans are over.
fn Placer.end_loans(edit self, operands: [Operand], here: Here) -> List<Use> {
  proved require @admits(here)
  proved require every loan in needs.all_lent(operands) {
    scoping.is_visible(loan, here.point.stack, @variables) and not here.banned.has(loan)
  }

  claim @has_only_new_needs(old self) and @admits(here)
  claim Point { ..here.point, loans: here.point.loans + needs.all_lent(operands) }.fits(
    @variables,
    @held(),
  )
  claim needs.can_release(result, here.point, @variables, @held(), (old self).held())
  claim every use in result {
    scoping.is_visible(use.variable, here.point.stack, @variables)
  }

  var finished = List<Use>()
  for left, operand in reverse operands {
    invariant every loan in needs.all_lent(operands[left..]) { not @is_unneeded(loan) }

    prove every loan in needs.lent(operand) { needs.all_lent(operands).has(loan) }
    if @end_loan(operand, here) is some(use) { finished.push(use) }
  }

  finished
}

// Returns what the operand lends, if nothing needs that once the loan is over.
fn Placer.end_loan(edit self, operand: Operand, here: Here) -> Use? {
  proved require @admits(here)
  proved require every loan in needs.lent(operand) {
    here.point.stack.has(loan) and not here.banned.has(loan)
  }

  claim @has_only_new_needs(old self) and @admits(here)
  claim every loan in needs.lent(operand) { not @is_unneeded(loan) }
  claim if result is some(use) {
    needs.lent(operand) == [use.variable]
      and (old self).is_unneeded(use.variable)
      and @held() == (old self).held().with_item_at(use.variable, true)
  } else {
    @held() == (old self).held()
  }

  use = match operand {
    :lend(use) => use
    :lend_temporary(_, variable) => Use { variable, site: @variables[variable].name.site }
    :consume(_) | :lend_plain(_) => return none
  }

  if @need(use.variable) { use } else { none }
}

fn Placer.arguments(edit self, operands: [Operand], here: Here) -> List<Argument> {
  proved require @admits(here.after_all(operands)) and @knows(here) and @has_open(here.point.stack)
  proved require here.takes_operands(operands, @variables)
  claim @leads_to(old self, here)
  claim result.map(argument => erasure.bare_argument(argument))
    == operands.map(operand => erasure.source_argument(operand, @variables))
  claim every argument in result { apart.in_argument(argument, @variables) }
  claim @is_refused()
    or judge.judge_arguments(result, @lending(here, []))
      == (old self).lending(here.past_operands(operands, @variables), needs.all_lent(operands))

  @open_loans(operands, proof_only(here.point))
  var arguments = List<Argument>()
  for left, operand in reverse operands {
    spec spot = here.past_operands(operands[..left], @variables)

    invariant scoping.after_operands(operands[..left], here.setting, @variables) is not none
    invariant @precedes(old self)
      and @admits(spot)
      and @has_open(spot.point.stack)
      and @loans == spot.point.loans
    invariant arguments.size == operands.size - left
    invariant every at, argument in arguments {
      erasure.bare_argument(argument)
        == erasure.source_argument(operands[operands.size - 1 - at], @variables)
    }

    invariant every argument in arguments { apart.in_argument(argument, @variables) }
    invariant @is_refused()
      or judge.judge_arguments(
        arguments.reversed(),
        @lending(spot, needs.all_lent(operands[..left])),
      ) == (old self).lending(here.past_operands(operands, @variables), needs.all_lent(operands))

    prove operands[..left + 1][..left] == operands[..left]
    proof one_more_operand(here.point, operands, left, @variables)
    proof suits_more_loans(here, spot, @variables, @live.goals())
    prove spot.takes_operand(operand, @variables)
    if operand is :lend(_) | :lend_temporary(_, _) { @pop_loan() }
    arguments.push(@argument(operand, proof_only(spot)))
  }

  arguments.reverse()
  prove here.past_operands(operands[..0], @variables) == here
  arguments
}

fn Placer.open_loans(edit self, operands: [Operand], start: ProofOnly<Point>) {
  proved require @has_open(start.stack) and @loans == start.loans
  proved require scoping.are_scoped_operands(operands, start.stack, @variables)
  claim @has_open(start.after_all(operands).stack) and @loans == start.after_all(operands).loans
  claim identical(self, Placer {
    ..old self,
    names: @names,
    loans: @loans,
    loan_counts: @loan_counts,
  })

  for done, operand in operands {
    spec point = start.after_all(operands[..done])

    invariant @has_open(point.stack) and @loans == point.loans
    invariant identical(self, Placer {
      ..old self,
      names: @names,
      loans: @loans,
      loan_counts: @loan_counts,
    })

    prove operands[..done + 1] == operands[..done] + [operand]
    @open_temporary(operand, proof_only(point.stack))
    match operand {
      :lend(Use { variable, .. }) | :lend_temporary(_, variable) => @push_loan(variable)
      :consume(_) | :lend_plain(_) => {}
    }
  }
}

fn Placer.open_temporary(edit self, operand: Operand, outer: ProofOnly<List<Size>>) {
  proved require @has_open(outer) and scoping.is_scoped_operand(operand, outer, @variables)
  claim @has_open(outer + scoping.temporary(operand))
    and identical(self, Placer { ..old self, names: @names })

  if operand is :lend_temporary(_, variable) { @open(variable, outer) }
}

fn Placer.argument(edit self, operand: Operand, here: Here) -> Argument {
  spec past = here.after(operand).at(scoping.after_operand(operand, here.setting, (old @variables)))

  proved require @admits(here.after(operand)) and @knows(here)
  proved require @has_open(here.after(operand).point.stack)
    and here.takes_operand(operand, @variables)
  claim @leads_to(old self, here)
  claim erasure.bare_argument(result) == erasure.source_argument(operand, @variables)
  claim apart.in_argument(result, @variables)
  claim @is_refused()
    or judge.judge_argument(result, @state(here)) == (old self).lending(past, needs.lent(operand))
  claim @is_refused()
    or judge.judge_listed(result, @state(here)) == (old self).lending(
      here.after(operand).at(scoping.after_listed(operand, here.setting, @variables)),
      needs.lent(operand),
    )

  prove needs.lent(operand).size > 0 or here.after(operand) == here
  match operand {
    :consume(value) => :consume(@expr(value, here))
    :lend(use) => {
      proof needs.name_finds(here.point, @variables, @held(), use)
      proof needs.lending(here.point, @variables, @held(), use.variable)
      :borrow(:variable(@name(use)))
    }
    :lend_plain(value) => :borrow(@expr(value, here))
    :lend_temporary(value, variable) => {
      proof needs.lending(here.point.with_variables([variable]), @variables, @held(), variable)
      prove here.after(operand).point.loans[here.point.loans.size] == variable
      prove @held().with_item_at(variable, @variables[variable].kind is not :plain) == @held()
      prove scope.position_in(here.point.stack + [variable], variable) == here.point.stack.size
      :borrow_as(@binding(variable, value, here), @variables[variable].name)
    }
  }
}

// A value has to reach the branch if its subject or any arm needs it. An arm that has no path to a
// use of it releases it at once.
fn Placer.branch(
  edit self,
  site: Site,
  subject: Operand,
  bodies: [(Text, Body)],
  here: Here,
) -> Branch {
  proved require @is_at(here) and here.takes(:branch(site, subject, bodies), @variables)
  claim @leads_to(old self, here)
    and @has_expr(old self, :branch(site, subject, bodies), :branch(result), here)

  inner: Here = proof_only(
    here.with_variables(scoping.temporary(subject))
      .at(scoping.after_operand(subject, here.setting, @variables))
  )
  prove here.takes_operand(subject, @variables) and inner.takes_arms(bodies, @variables)
  proof suits_has_only_open(here, @variables, @live.goals())
  proof loan_is_not_banned(here, subject, here.point.stack, @variables)
  @open_temporary(subject, proof_only(here.point.stack))
  var ending = List<Size>()
  placed = @arms(bodies, edit ending, inner)
  spec joined = self
  spec known = ending
  if @end_loan(subject, inner) is some(use) { ending.push(use.variable) }
  prove every entry in placed { entry.owes(ending, @held()) } by {
    prove entry.spare + ending[entry.known..]
      == (entry.spare + known[entry.known..]) + ending[known.size..]
  }

  arms = @balanced(site, bodies, placed, ending, inner, proof_only((old self).held()))
  proof needs.returning(inner.point, @variables, @held(), needs.lent(subject))
  proof needs.leaving(here.point, @variables, (old self).held(), scoping.temporary(subject))
  Branch { site, subject: @argument(subject, here), arms }
}

// Places the arms, and needs what any of them does. `ending` gets the variables that this adds.
inline fn Placer.arms(
  edit self,
  bodies: [(Text, Body)],
  edit ending: List<Size>,
  here: Here,
) -> List<PlacedArm> {
  proved require @is_at(here) and here.takes_arms(bodies, @variables) and ending.size == 0
  claim @leads_to(old self, here) and result.size == bodies.size
  claim every at, placed in result {
    @has_arm(bodies, at, placed, here, (old self).held()) and placed.owes(ending, @held())
  }

  lead = leading_arm(bodies)
  var leader: Block? = none
  if lead is some(at) {
    proof arm_is_taken(here, bodies, at, @variables)
    leader = @block(bodies[at].1, proof_only(here.past_arms(bodies[..at], @variables)))
  }

  base: Held = proof_only(@held())
  var placed = List<PlacedArm>()
  for at, (_, body) in bodies {
    invariant @leads_to(old self, here) and are_added(ending, base, @held()) and placed.size == at
    invariant every earlier, entry in placed {
      @has_arm(bodies, earlier, entry, here, (old self).held()) and entry.is_known(ending, base)
    }

    invariant if lead is some(first) and at <= first {
      leader is some(block)
        and @has_arm(bodies, first, PlacedArm { body: block, start: base }, here, (old self).held())
    }

    proof arm_is_taken(here, bodies, at, @variables)
    if at == lead and leader.take() is some(block) {
      placed.push(PlacedArm { body: block, start: base })
    } else {
      placed.push(
        @arm(body, edit ending, proof_only(here.past_arms(bodies[..at], @variables)), base)
      )
    }
  }

  placed
}

// Unless two arms yield, one arm's needs can stay as the branch's. Undoing them at each level of a
// nest would take quadratic time. And if none yields, nothing after the branch can be needed.
fn leading_arm(bodies: [(Text, Body)]) -> Size? {
  claim if result is some(lead) {
    lead < max(bodies.size, 1) and every at, arm in bodies { at == lead or not arm.1.yields }
  }

  first = bodies.find_where(arm => arm.1.yields) else return 0
  if bodies[first + 1..].any(arm => arm.1.yields) { none } else { first }
}

// Places a body that ends without what's in `ending`, if it yields, and adds its needs to those.
inline fn Placer.arm(
  edit self,
  body: Body,
  edit ending: List<Size>,
  here: Here,
  base: Held,
) -> PlacedArm {
  proved require @is_at(here) and here.takes_block(body, @variables)
  proved require here.admits(@variables, base) and are_added(ending, base, @held())
  claim @leads_to(old self, here) and @has_block(body, result.body, here, result.start, base)
  claim (old ending).is_prefix_of(ending) and are_added(ending, base, @held())
  claim here.point.fits(@variables, result.start)
    and result.is_known(ending, base)
    and result.known == ending.size

  outer = @live.begin_arm()
  if body.yields { @forget(ending, base) }
  block = @block(body, here)
  start: Held = proof_only(@held())
  changes = @live.undo_arm(outer)
  spare = @need_changes(changes, edit ending, here, base, start)
  PlacedArm { body: block, spare, known: ending.size, start }
}

fn Placer.forget(edit self, variables: [Size], base: Held) {
  proved require are_added(variables, base, @held())
  claim @has_only_new_needs(old self) and @held() == base

  for done, variable in variables {
    invariant @has_only_new_needs(old self) and are_added(variables[done..], base, @held())

    @live.set(variable, false)
  }
}

// Needs those that an arm starts with, and returns the rest, which it's without.
fn Placer.need_changes(
  edit self,
  changes: Set<Size>,
  edit ending: List<Size>,
  here: Here,
  base: Held,
  start: Held,
) -> List<Size> {
  proved require @admits(here)
    and here.admits(@variables, start)
    and are_added(ending, base, @held())
  proved require every variable: Size {
    changes.has(variable) == (is_held(@held(), variable) != is_held(start, variable))
  }

  claim @has_only_new_needs(old self) and @admits(here)
  claim (old ending).is_prefix_of(ending) and are_added(ending, base, @held())
  claim are_added(result, start, @held())

  var spare = List<Size>()
  for variable in changes {
    invariant @has_only_new_needs(old self)
    invariant (old ending).is_prefix_of(ending) and are_added(ending, base, @held())
    invariant every other: Size {
      was_held = is_held((old self).held(), other)
      is_done = changes.has(other) and not _rest.has(other)
      is_held(@held(), other) == (was_held or is_done)
        and spare.count_of(other) == if was_held and is_done { 1 } else { 0 }
    }

    if @need(variable) { ending.push(variable) } else { spare.push(variable) }
  }

  spare
}

// Has each arm begin by releasing what only the others need.
fn Placer.balanced(
  self,
  site: Site,
  bodies: [(Text, Body)],
  take placed: List<PlacedArm>,
  ending: [Size],
  here: Here,
  end: Held,
) -> List<Arm> {
  proved require @is_at(here) and here.takes_arms(bodies, @variables) and placed.size == bodies.size
  proved require every at, entry in placed {
    @has_arm(bodies, at, entry, here, end) and entry.owes(ending, @held())
  }

  claim result.map(arm => erasure.bare_arm(arm))
    == bodies.map(arm => erasure.source_arm(arm, @variables))
  claim every arm in result { apart.in_block(arm.body, @variables) }
  claim @is_refused() or judge.judge_arms(result, @state(here)) == @joining(bodies, here, end)

  var arms = List<Arm>()
  for at, entry in take placed {
    invariant arms.size == at and every earlier, arm in arms {
      erasure.bare_arm(arm) == erasure.source_arm(bodies[earlier], @variables)
        and apart.in_block(arm.body, @variables)
    }

    invariant @is_refused()
      or judge.judge_arms(arms, @state(here)) == @joining(bodies[..at], here, end)

    proof arm_is_taken(here, bodies, at, @variables)
    prove bodies[..at + 1][..at] == bodies[..at]
    spot: Here = proof_only(here.past_arms(bodies[..at], @variables))
    unused = @uses(entry.spare + ending[entry.known..], site)
    body = @releasing_first(unused, entry.body, spot, proof_only(@held()), entry.start)
    spec earlier = arms
    arms.push(Arm { label: bodies[at].0, body })
    prove arms[..at] == earlier
  }

  arms
}

// A use of each variable, at the site, or else at its own declaration.
fn Placer.uses(self, variables: [Size], site: Site?) -> List<Use> {
  proved require every variable in variables { variable < @variables.size }
  claim every variable: Size {
    result.count(use => use.variable == variable) == variables.count_of(variable)
  }

  variables.map(variable => Use { variable, site: site else @variables[variable].name.site })
}

// A round starts with what's needed after the loop, its own variables, and the outer ones that its
// body uses anywhere. That's known before the body is placed, so one pass over it is enough.
fn Placer.looped(edit self, looped: ResolvedLoop, here: Here) -> Expr {
  proved require @is_at(here) and here.takes(:loop(looped), @variables)
  claim @leads_to(old self, here) and @has_expr(old self, :loop(looped), result, here)

  prove scoping.is_scoped_loop(looped, here.point.stack, @variables)
  ready: Here = proof_only(here.past_list(looped.firsts, @variables))
  prove ready.takes_loop(looped, @variables) and here.takes_values(looped.firsts, @variables)

  // No `break` leaves an endless loop, so its end may as well need what its rounds do. That leaves
  // no difference to keep.
  if looped.kind is none {
    @need_only_loans(ready)
    _ = @need_outer_uses(looped, ready)
  }

  exit: Held = proof_only(@held())
  body = @round(looped, @need_outer_uses(looped, ready), ready, exit)
  firsts = @values(looped.firsts, here)
  spec values = firsts
  var variables = List<LoopVariable>()
  for at, first in take firsts {
    invariant variables.size == at and every earlier, variable in variables {
      variable == LoopVariable {
        name: erasure.declaration(looped.variables[earlier], @variables),
        first: values[earlier],
      }
    }

    variables.push(LoopVariable { name: @variables[looped.variables[at]].name, first })
  }

  placed = Loop { site: looped.site, variables, body }
  proof loop_is_judged(looped, placed, values, @variables, here.point.stack, @state(here))
  :loop(placed)
}

// Nothing comes after an endless loop, but a loan that's open around it never ends.
fn Placer.need_only_loans(edit self, here: Here) {
  proved require @is_at(here)
  claim @has_only_new_needs(old self) and @admits(here)

  @live.take_exit(:return)
  proof return_needs_loans(here, @variables, @live.goals())
  spec lent = @held()
  for at in 0..@loans.size {
    invariant @has_only_new_needs(old self)
      and holds_also(@held(), lent, here.point.loans[..at], @variables)

    _ = @need(@loans[at])
  }
}

// Returns the variables that this adds.
fn Placer.need_outer_uses(edit self, looped: ResolvedLoop, here: Here) -> List<Size> {
  proved require @admits(here) and here.takes_loop(looped, @variables)
  claim @has_only_new_needs(old self)
    and @admits(here)
    and holds_outer_uses(@held(), looped, @variables)
  claim are_added(result, (old self).held(), @held())

  uses = mentions.outer_uses(looped)
  exit: Held = proof_only(@held())
  var ending = List<Size>()
  for variable in uses {
    invariant @has_only_new_needs(old self) and @admits(here) and are_added(ending, exit, @held())

    if @need(variable) { ending.push(variable) }
  }

  ending
}

// Places the loop's body. `ending` has what each round needs, and nothing after the loop does.
inline fn Placer.round(
  edit self,
  looped: ResolvedLoop,
  take ending: List<Size>,
  here: Here,
  exit: Held,
) -> Block {
  proved require @is_at(here)
    and here.takes_loop(looped, @variables)
    and holds_outer_uses(@held(), looped, @variables)
  proved require here.point.fits(@variables, exit) and are_added(ending, exit, @held())
  claim @leads_to(old self, here) and @held() == (old self).held()
  claim @has_round(looped, result, here, @held(), exit)

  spec head = @held()
  inner: Here = proof_only(here.in_loop(looped, @variables, head))
  prove liveness.flipped(head, ending) == exit
  outer = @live.begin_loop(ending)
  @open_variables(looped.variables, here)
  spec start = @held()
  proof loop_is_entered(here, looped, @variables, (old self).live.goals(), exit, head, start)
  placed = @round_body(looped.body, inner, exit)
  body = @releasing_first(
    @uses(placed.spare, none),
    placed.body,
    inner,
    proof_only(@held()),
    placed.start,
  )
  spec entered = self
  @close_variables(looped.variables, here, proof_only(head))
  @live.end_loop(outer)
  proof round_is_judged(entered, self, looped, body, here, exit)
  body
}

// A round starts with all that its body could need, so any difference is what the body is without.
inline fn Placer.round_body(edit self, body: Body, here: Here, exit: Held) -> PlacedArm {
  proved require @is_at(here) and here.takes_block(body, @variables)
  proved require here.admits(@variables, exit) and @live.goals().at_break == exit
  proved require here.admits_no_more(@variables, @held())
  claim @leads_to(old self, here) and @has_block(body, result.body, here, result.start, exit)
  claim @held() == (old self).held() and are_added(result.spare, result.start, @held())
  claim here.point.fits(@variables, result.start)

  outer = @live.begin_arm()
  if body.yields { @live.take_exit(:break) }
  block = @block(body, here)
  start: Held = proof_only(@held())
  changes = @live.undo_arm(outer)
  spare = changes.keys()
  prove every variable: Size { is_held(@held(), variable) or not is_held(start, variable) }
  prove every variable: Size {
    spare.count_of(variable) == if changes.has(variable) { 1 } else { 0 }
  }

  PlacedArm { body: block, spare, start }
}

fn Placer.open_variables(edit self, numbers: [Size], here: Here) {
  proved require @has_open(here.point.stack)
  proved require scope.is_stack(here.point.stack + numbers, @variables.size)
  claim @precedes(old self) and @loans == old @loans and @has_open(here.point.stack + numbers)
  claim holds_also(@held(), (old self).held(), numbers, @variables)

  for done, variable in numbers {
    invariant holds_also(@held(), (old self).held(), numbers[..done], @variables)

    @open(variable, proof_only(here.point.stack + numbers[..done]))
    _ = @need(variable)
  }
}

fn Placer.close_variables(edit self, numbers: [Size], here: Here, head: Held) {
  proved require @has_open(here.point.stack + numbers)
    and holds_also(@held(), head, numbers, @variables)
  proved require scope.is_stack(here.point.stack + numbers, @variables.size)
    and here.point.fits(@variables, head)
  claim @precedes(old self) and @loans == old @loans and @is_refused() == (old self).is_refused()
  claim @has_open(here.point.stack) and @held() == head

  for left, variable in reverse numbers {
    invariant @has_open(here.point.stack + numbers[..left])
      and holds_also(@held(), head, numbers[..left], @variables)

    @close(variable, proof_only(here.point.stack + numbers[..left]))
  }
}

// Needs just what's needed where the exit leads. A loan lasts until the exit, so what's lent here
// can't be released on the way, and has to be needed there too.
fn Placer.take_exit(edit self, way: Way, site: Site, here: Here) {
  proved require @is_at(here) and (way is :return or here.setting.round is not none)
  claim @leads_to(old self, here) and (@is_refused() or @live.goals().at(way) == @held())

  proof exit_is_admitted(here, way, @variables, @held(), @live.goals())
  if @jumps_out is not none { return }
  is_lent = @live.changes_to(way).any(variable => @loan_counts[variable] > 0)
  if is_lent { @jumps_out = site } else { @live.take_exit(way) }
}

fn Placer.continue_expr(edit self, site: Site, values: [Node], here: Here) -> Expr {
  proved require @is_at(here) and here.takes(:continue(site, values), @variables)
  claim @leads_to(old self, here) and @has_expr(old self, :continue(site, values), result, here)

  proof continuing(
    here.past_list(values, @variables),
    scoping.kinds_of(values, @variables),
    @variables,
    @live.goals(),
  )
  @take_exit(:continue, site, here)
  :continue(Continue { site, values: @values(values, here) })
}

fn Placer.break_expr(edit self, site: Site, value: Node, here: Here) -> Expr {
  proved require @is_at(here) and here.takes(:break(site, value), @variables)
  claim @leads_to(old self, here) and @has_expr(old self, :break(site, value), result, here)

  proof breaking(
    here.past(value, @variables),
    scoping.kind_of(value, @variables) else :plain,
    @variables,
    @live.goals(),
  )
  @take_exit(:break, site, here)
  :break(Exit { site, value: @expr(value, here) })
}

fn Placer.return_expr(edit self, site: Site, value: Node, here: Here) -> Expr {
  proved require @is_at(here) and here.takes(:return(site, value), @variables)
  claim @leads_to(old self, here) and @has_expr(old self, :return(site, value), result, here)

  proof returning(here, @variables, @live.goals())
  @take_exit(:return, site, here)
  :return(Exit { site, value: @expr(value, here) })
}

fn Placer.values(edit self, nodes: [Node], here: Here) -> List<Expr> {
  spec kinds = scoping.kinds_of(nodes, (old @variables))
  spec end = judge.Yielded {
    state: (old self).state(here.past_values(nodes, (old @variables))),
    kinds,
  }

  proved require @is_at(here) and here.takes_values(nodes, @variables)
  claim @leads_to(old self, here) and result.size == nodes.size
  claim every at, value in result {
    erasure.bare_expr(value) == erasure.source_expr(nodes[at], @variables)
      and apart.in_expr(value, @variables)
  }

  claim @is_refused() or judge.judge_values(result, judge.no_values(@state(here))) == end

  var values = List<Expr>()
  for left, node in reverse nodes {
    spec spot = here.past_values(nodes[..left], @variables)

    invariant @leads_to(old self, here) and values.size == nodes.size - left
    invariant scoping.after_values(nodes[..left], here.setting, @variables) is not none
    invariant @is_refused()
      or judge.judge_values(values.reversed(), judge.Yielded {
        state: @state(spot),
        kinds: kinds[..left],
      }) == end

    prove kinds[..left + 1] == kinds[..left] + [kinds[left]]
    prove nodes[..left + 1][..left] == nodes[..left]
    spec later = @state(here.past_values(nodes[..left + 1], @variables))
    spec rest = values.reversed()
    placed = @expr(node, proof_only(spot))
    prove @is_refused()
      or judge.judge_value(placed, judge.Yielded { state: @state(spot), kinds: kinds[..left] })
        == judge.Yielded { state: later, kinds: kinds[..left + 1] }

    spec front = [placed]
    values.push(placed)
    prove values.reversed() == front + rest and values.reversed()[1..] == rest
  }

  values.reverse()
  prove here.past_values(nodes[..0], @variables) == here
  values
}
