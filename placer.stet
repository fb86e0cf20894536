// Places the annotations. It goes through the tree against the order of evaluation, so the first
// use that it meets of a variable is that variable's last.
//
// The claims are in the terms of proofs/placer.stet, and each `here` is only for them. To read the
// code alone, run `stet doc placer.stet --code`.

part proofs/placer

import ./conflicts
import ./problems { Conflicts, Malformed }
import ./proofs/apart
import ./proofs/erasure
import ./proofs/hiding
import ./proofs/judge { Lending, Yield }
import ./proofs/needs { Point, is_held }
import ./proofs/scoping
import ./resolver { Body, Node, Operand, Use, resolve }
import ./safety { Slot }
import ./scope { Variable }
import ./tree {
  Argument, Arm, Block, Branch, Call, Expr, Function, Kind, Name, Parameter, Site, Statement,
}

type Placer {
  variables: List<Variable>,
  // For each variable, a use that's still to come on some path, if there is one.
  needed_at: List<Site?>,
  // The variables in the order that they became needed, so that an arm's needs can be undone.
  trail: List<Size> = [],
  has_conflict: Bool = false,
}
  claim @needed_at.size == @variables.size
  claim every variable in @trail { variable < @variables.size }

// An arm that doesn't yet release what only the other arms need.
type PlacedArm { arm: Arm, needs: Map<Size, Site> }

pub fn place(function: Function) -> Function fails Malformed | Conflicts {
  claim if succeeds {
    function == Function { ..result, body: erasure.bare_block(result.body) }
  }

  claim if succeeds { judge.is_accepted(result) }
  claim if succeeds { hiding.uses_no_temporary(result) }

  resolved = resolve(function)
  var placer = Placer {
    variables: resolved.variables,
    needed_at: List.filled(resolved.variables.size, none),
  }

  spec parameters = function.parameters
  spec var start = Point { stack: scoping.first_numbers(parameters.size), loans: [] }

  // The caller still needs whatever it only lent.
  for variable, parameter in function.parameters {
    invariant placer.has_lent(parameters, variable, start)

    if parameter.mode is :borrow {
      _ = placer.need(Use { variable, site: parameter.name.site })
      spec start = Point { ..start, loans: start.loans + [variable] }
    }
  }

  spec finished = placer
  body = placer.block(resolved.body, proof_only(start))
  if placer.has_conflict {
    fail Conflicts { all: conflicts.find(function.parameters, resolved) }
  }

  var unused = List<Use>()
  for variable, parameter in function.parameters {
    if placer.is_unneeded(variable) { unused.push(Use { variable, site: parameter.name.site }) }
  }

  sorted = newest_first(unused)
  proof body_is_entered(placer, finished, parameters, start, unused, sorted, body.statements)
  annotated = Function {
    parameters: function.parameters,
    body: placer.releasing_first(sorted, body),
  }

  proof apart.nothing_is_captured(annotated, placer.variables)
  annotated
}

fn Placer.is_unneeded(self, variable: Size) -> Bool {
  @variables[variable].kind is not :plain and @needed_at[variable] is none
}

// Records a use, and returns whether it's the last one of an owned value.
fn Placer.need(edit self, use: Use) -> Bool {
  if not @is_unneeded(use.variable) { return false }
  @needed_at[use.variable] = use.site
  @trail.push(use.variable)
  true
}

fn Placer.name(self, use: Use) -> Name {
  Name { text: @variables[use.variable].name.text, site: use.site }
}

// Values that go at the same point go newest first, as locals do in C++ and Rust.
fn newest_first(uses: [Use]) -> List<Use> {
  claim is_permutation(result, uses)

  uses.sorted_by(use => -use.variable)
}

fn Placer.releases(self, uses: [Use]) -> List<Name> {
  proved require every use in uses { use.variable < @variables.size }
  claim result == release_names(uses, @variables)

  uses.map(use => @name(use))
}

fn Placer.releasing_first(self, uses: [Use], take block: Block) -> Block {
  proved require every use in uses { use.variable < @variables.size }
  claim erasure.bare_block(result) == erasure.bare_block(block)
  claim result.result == block.result
  claim apart.in_block(result, @variables) == apart.in_block(block, @variables)
  claim result.statements
    == release_names(uses, @variables).map(name => Statement.release(name)) + block.statements

  releases = @releases(uses).map(name => Statement.release(name))
  proof erasure.bare_in_parts(releases, block.statements)
  proof erasure.releases_vanish(releases)
  Block { statements: releases + block.statements, result: block.result }
}

// allow(deep-input): it goes only as deep as the caller's tree, whose depth README.md covers.
fn Placer.block(edit self, body: Body, here: Here) -> Block {
  proved require @is_at(here) and scoping.is_scoped_block(body, here.stack, @variables)
  claim terminates
  claim @leads_to(old self, here) and @has_block(old self, body, result, here, @held())

  spec innermost = here.with_variables(scoping.bound(body.bindings))
  last = @expr(body.result, proof_only(innermost))
  spec at_result = self
  var statements = List<Statement>()
  for left, (variable, value) in reverse body.bindings {
    spec point = here.with_variables(scoping.bound(body.bindings[..left]))

    invariant @leads_to(old self, point) and (@has_conflict or not at_result.has_conflict)
    invariant erasure.bare_statements(statements.reversed())
      == body.bindings[left..].map(binding => erasure.source_binding(binding, @variables))
    invariant every statement in statements { apart.in_statement(statement, @variables) }
    invariant @has_conflict
      or judge.judge_statements(statements.reversed(), @slots(point)) == at_result.slots(innermost)

    spec later = self
    spec rest = statements.reversed()
    prove point.with_variables([variable])
      == here.with_variables(scoping.bound(body.bindings[..left + 1]))
    name = copy @variables[variable].name
    if @is_unneeded(variable) { statements.push(:release(name)) }
    placed = @binding(variable, value, proof_only(point))
    proof in_turn_outside(self, later, old self, point.stack, [variable])
    proof binding_in_front(later, point, variable, placed, rest, @slots(point))
    spec front = later.statements_for(variable, placed)
    statements.push(:bind(name, placed))
    prove statements.reversed() == front + rest
  }

  statements.reverse()
  proof needs.leaving(here, @variables, (old self).held(), scoping.bound(body.bindings))
  Block { statements, result: last }
}

// Places the value that a variable starts with. Nothing before that can need the variable.
fn Placer.binding(edit self, variable: Size, value: Node, here: Here) -> Expr {
  proved require @is_at(here.with_variables([variable]))
    and scoping.is_scoped(value, here.stack, @variables)
  proved require scoping.declared_kind(variable, @variables) == scoping.kind_of(value, @variables)
  proved require every loan in here.loans { here.stack.has(loan) }
  claim @leads_to(old self, here)
    and erasure.bare_expr(result) == erasure.source_expr(value, @variables)
  claim apart.in_expr(result, @variables)
  claim @has_conflict
    or judge.judge_binding(@variables[variable].name, result, @slots(here))
      == (old self).slots_with(here, variable)

  @needed_at[variable] = none
  proof needs.declaring(here, @variables, @held(), variable)
  @expr(value, here)
}

fn Placer.expr(edit self, node: Node, here: Here) -> Expr {
  proved require @is_at(here) and scoping.is_scoped(node, here.stack, @variables)
  claim @leads_to(old self, here) and @has_expr(old self, node, result, here)

  match node {
    :use(use) => @consume(use, here)
    :call(operation, kind, operands) => :call(@call(operation, kind, operands, here))
    :block(body) => :block(@block(body, here))
    :branch(site, subject, arms) => :branch(@branch(site, subject, arms, here))
  }
}

fn Placer.consume(edit self, use: Use, here: Here) -> Expr {
  proved require @is_at(here) and scoping.is_usable(use.variable, here.stack, @variables)
  claim @leads_to(old self, here) and @has_expr(old self, :use(use), result, here)

  proof needs.name_finds(here, @variables, @held(), use)
  name = @name(use)
  kind = @variables[use.variable].kind
  if kind is :plain { return :variable(name) }
  if @needed_at[use.variable] is not none {
    if kind is :uncopyable { @has_conflict = true }
    return :copied(name)
  }

  _ = @need(use)
  proof needs.name_finds(here, @variables, @held(), use)
  prove @held().with_item_at(use.variable, false) == (old self).held()
  :moved(name)
}

// The operation uses what it borrows only once all of its arguments are evaluated, so its loans
// count as later than any use inside them. That's why f(&x, x) needs a copy.
fn Placer.call(edit self, operation: Name, kind: Kind, operands: [Operand], here: Here) -> Call {
  proved require @is_at(here) and scoping.are_scoped_operands(operands, here.stack, @variables)
  claim @leads_to(old self, here) and result.operation == operation and result.kind == kind
  claim erasure.bare_call(result).arguments
    == operands.map(operand => erasure.source_argument(operand, @variables))
  claim every argument in result.arguments { apart.in_argument(argument, @variables) }
  claim @has_conflict or judge.judge_call(result, @slots(here)) == (old self).yielding(here, kind)

  spec inner = here.with_variables(scoping.temporaries(operands))
  proof needs.loans_stay_visible(operands, here.stack, @variables)
  finished = @end_loans(operands, proof_only(inner))
  sorted = newest_first(finished)
  spec ready = self
  proof needs.returning(inner, @variables, @held(), needs.all_lent(operands))
  proof releases_work(finished, sorted, inner, @variables, @held(), (old self).held())
  proof needs.leaving(here, @variables, (old self).held(), scoping.temporaries(operands))
  arguments = @arguments(operands, here)
  proof in_turn_outside(self, ready, old self, here.stack, scoping.temporaries(operands))
  Call { operation, kind, arguments, releases: @releases(sorted) }
}

// Returns what the operands lend that nothing needs once their loans are over.
fn Placer.end_loans(edit self, operands: [Operand], here: Here) -> List<Use> {
  proved require @is_at(here)
  proved require every loan in needs.all_lent(operands) {
    scoping.is_visible(loan, here.stack, @variables)
  }

  claim @leads_to(old self, Point { ..here, loans: here.loans + needs.all_lent(operands) })
  claim needs.can_release(result, here, @variables, @held(), (old self).held())

  var finished = List<Use>()
  for left, operand in reverse operands {
    invariant @leads_to(old self, here)
    invariant every loan in needs.all_lent(operands[left..]) { not @is_unneeded(loan) }
    invariant needs.can_release(finished, here, @variables, @held(), (old self).held())

    spec later = self
    prove operands[left..] == [operand] + operands[left + 1..]
    prove every loan in needs.lent(operand) { needs.all_lent(operands).has(loan) }
    if @end_loan(operand, here) is some(use) { finished.push(use) }
    proof in_turn(self, later, old self, here.stack)
  }

  finished
}

// Returns what the operand lends, if nothing needs that once the loan is over.
fn Placer.end_loan(edit self, operand: Operand, here: Here) -> Use? {
  proved require @is_at(here)
  proved require every loan in needs.lent(operand) {
    scoping.is_visible(loan, here.stack, @variables)
  }

  claim @leads_to(old self, here) and every loan in needs.lent(operand) { not @is_unneeded(loan) }
  claim if result is some(use) {
    needs.lent(operand) == [use.variable]
      and (old self).is_unneeded(use.variable)
      and @held() == (old self).held().with_item_at(use.variable, true)
  } else {
    @held() == (old self).held()
  }

  use = match operand {
    :lend(use) => use
    :lend_temporary(_, variable) => Use { variable, site: @variables[variable].name.site }
    :consume(_) | :lend_plain(_) => return none
  }

  if @need(use) { use } else { none }
}

fn Placer.arguments(edit self, operands: [Operand], here: Here) -> List<Argument> {
  proved require @is_at(here.after_all(operands))
    and scoping.are_scoped_operands(operands, here.stack, @variables)
  proved require every loan in here.loans { here.stack.has(loan) }
  claim @leads_to(old self, here)
  claim result.map(argument => erasure.bare_argument(argument))
    == operands.map(operand => erasure.source_argument(operand, @variables))
  claim every argument in result { apart.in_argument(argument, @variables) }
  claim @has_conflict
    or judge.judge_arguments(result, @lending(here, []))
      == (old self).lending(here.after_all(operands), needs.all_lent(operands))

  var arguments = List<Argument>()
  for left, operand in reverse operands {
    spec point = here.after_all(operands[..left])

    invariant @leads_to(old self, point) and arguments.size == operands.size - left
    invariant every at, argument in arguments {
      erasure.bare_argument(argument)
        == erasure.source_argument(operands[operands.size - 1 - at], @variables)
    }

    invariant every argument in arguments { apart.in_argument(argument, @variables) }
    invariant @has_conflict
      or judge.judge_arguments(
        arguments.reversed(),
        @lending(point, needs.all_lent(operands[..left])),
      ) == (old self).lending(here.after_all(operands), needs.all_lent(operands))

    spec later = self
    proof one_more_operand(here, operands, left, @variables)
    arguments.push(@argument(operand, proof_only(point)))
    proof in_turn_outside(self, later, old self, point.stack, scoping.temporary(operand))
  }

  arguments.reverse()
  arguments
}

fn Placer.argument(edit self, operand: Operand, here: Here) -> Argument {
  proved require @is_at(here.after(operand))
    and scoping.is_scoped_operand(operand, here.stack, @variables)
  proved require every loan in here.loans { here.stack.has(loan) }
  claim @leads_to(old self, here)
  claim erasure.bare_argument(result) == erasure.source_argument(operand, @variables)
  claim apart.in_argument(result, @variables)
  claim @has_conflict
    or judge.judge_argument(result, @slots(here))
      == (old self).lending(here.after(operand), needs.lent(operand))

  match operand {
    :consume(value) => :consume(@expr(value, here))
    :lend(use) => {
      proof needs.name_finds(here, @variables, @held(), use)
      proof needs.lending(here, @variables, @held(), use.variable)
      :borrow(:variable(@name(use)))
    }
    :lend_plain(value) => :borrow(@expr(value, here))
    :lend_temporary(value, variable) => {
      proof needs.lending(here.with_variables([variable]), @variables, @held(), variable)
      prove here.after(operand).loans[here.loans.size] == variable
      prove @held().with_item_at(variable, @variables[variable].kind is not :plain) == @held()
      prove scope.position_in(here.stack + [variable], variable) == here.stack.size
      :borrow_as(@binding(variable, value, here), @variables[variable].name)
    }
  }
}

// A value has to reach the branch if its subject or any arm needs it. If nothing after the branch
// does, every arm has to give it up, and one that has no use for it releases it at once.
fn Placer.branch(
  edit self,
  site: Site,
  subject: Operand,
  bodies: [(Text, Body)],
  here: Here,
) -> Branch {
  proved require @is_at(here) and scoping.is_scoped_operand(subject, here.stack, @variables)
  proved require scoping.are_scoped_arms(
    bodies,
    here.stack + scoping.temporary(subject),
    @variables,
  )
  claim @leads_to(old self, here) and result.site == site
  claim erasure.bare_argument(result.subject) == erasure.source_argument(subject, @variables)
  claim erasure.bare_branch(result).arms == bodies.map(arm => erasure.source_arm(arm, @variables))
  claim apart.in_branch(result, @variables)
  claim @has_conflict
    or judge.judge_branch(result, @slots(here))
      == (old self).yielding(here, scoping.kind_of_arms(bodies, @variables))

  inner: Here = proof_only(here.with_variables(scoping.temporary(subject)))
  placed = @arms(bodies, inner)
  spec apart = self
  var ending = @need_all(placed, inner)
  spec joined = self
  if @end_loan(subject, inner) is some(use) { ending.push(use.variable) }
  spec tested = self
  prove @has_added(apart, ending, inner.stack)

  var arms = List<Arm>()
  for done, entry in take placed {
    invariant arms.size == done
    invariant every at, arm in arms {
      arm.label == bodies[at].0 and @has_block(old self, bodies[at].1, arm.body, inner, @held())
    }

    spec wanted = apart.held_with(entry.needs)
    spec statements = entry.arm.body.statements
    unused = ending
      .filter(variable => not entry.needs.has(variable))
      .map(variable => Use { variable, site })
    prove every variable: Size {
      unused.count(use => use.variable == variable)
        == if entry.needs.has(variable) { 0 } else { ending.count_of(variable) }
    }

    sorted = newest_first(unused)
    proof releases_work(unused, sorted, inner, @variables, @held(), wanted)
    proof needs.releases_come_first(release_names(sorted, @variables), statements, @slots(inner))
    arms.push(Arm { label: entry.arm.label, body: @releasing_first(sorted, entry.arm.body) })
  }

  prove @has_conflict
    or judge.judge_arms(arms, @slots(inner))
      == (old self).yielding(inner, scoping.kind_of_arms(bodies, @variables))
  proof needs.returning(inner, @variables, @held(), needs.lent(subject))
  proof needs.leaving(here, @variables, (old self).held(), scoping.temporary(subject))
  argument = @argument(subject, here)
  proof in_turn(tested, joined, old self, inner.stack)
  proof in_turn_outside(self, tested, old self, here.stack, scoping.temporary(subject))
  Branch { site, subject: argument, arms }
}

// Places each arm as if it were the only one.
inline fn Placer.arms(edit self, bodies: [(Text, Body)], here: Here) -> List<PlacedArm> {
  proved require @is_at(here) and scoping.are_scoped_arms(bodies, here.stack, @variables)
  claim @leads_to(old self, here) and result.size == bodies.size
  claim every at, placed in result { @has_arm(old self, bodies[at], placed, here) }

  // A lone arm's needs can stay. Undoing them at each level of a nest would take quadratic time.
  if bodies is [(label, body)] {
    arm = Arm { label, body: @block(body, here) }
    return [PlacedArm { arm, needs: Map() }]
  }

  var placed = List<PlacedArm>()
  for left, (label, body) in reverse bodies {
    invariant @variables == old @variables and @needed_at == old @needed_at and @trail == old @trail
    invariant (@has_conflict or not old @has_conflict) and placed.size == bodies.size - left
    invariant every at, entry in placed {
      @has_arm(old self, bodies[bodies.size - 1 - at], entry, here)
    }

    mark = @trail.size
    spec later = self
    arm = Arm { label, body: @block(body, here) }
    spec needing = self
    arm_needs = @undo_needs(mark)
    prove every variable: Size {
      arm_needs.has(variable)
        == (is_held(needing.held(), variable) and not is_held(later.held(), variable))
    }

    prove @needed_at == later.needed_at
    prove @held_with(arm_needs) == needing.held()
    placed.push(PlacedArm { arm, needs: arm_needs })
  }

  placed.reverse()
  placed
}

// Forgets the needs that arose since the mark, and returns those of variables from further out.
fn Placer.undo_needs(edit self, mark: Size) -> Map<Size, Site> {
  proved require mark <= @trail.size
  claim @variables == old @variables
    and @has_conflict == old @has_conflict
    and @trail == (old @trail)[..mark]
  claim @needed_at.size == old @needed_at.size
  claim every variable, site in @needed_at {
    site == if (old @trail)[mark..].has(variable) { none } else { (old @needed_at)[variable] }
  }

  claim every variable: Size {
    result.has(variable)
      == ((old @trail)[mark..].has(variable) and is_held((old self).held(), variable))
  }

  var undone = Map<Size, Site>()
  recent = @trail.split_off(mark)
  for variable in recent {
    if @needed_at[variable].take() is some(site) { undone[variable] = site }
  }

  undone
}

// Records what any of the arms needs, and returns the variables that nothing needs after them.
fn Placer.need_all(edit self, arms: [PlacedArm], here: Here) -> List<Size> {
  proved require @is_at(here)
  proved require every arm in arms {
    every variable, _ in arm.needs { @could_need(variable, here.stack) }
  }

  claim @leads_to(old self, here) and @has_added(old self, result, here.stack)
  claim every arm in arms {
    every variable, _ in arm.needs { is_held(@held(), variable) }
  }

  var ending = List<Size>()
  for done, arm in arms {
    for variable, site in arm.needs {
      invariant @leads_to(old self, here) and @has_added(old self, ending, here.stack)
      invariant every earlier in arms[..done] {
        every other, _ in earlier.needs { is_held(@held(), other) }
      }

      invariant every other, _ in arm.needs { _rest.has(other) or is_held(@held(), other) }

      spec later = self
      if @need(Use { variable, site }) { ending.push(variable) }
      proof in_turn(self, later, old self, here.stack)
    }
  }

  ending
}
