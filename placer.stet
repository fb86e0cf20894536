// Places the annotations. It goes through the tree against the order of evaluation, so the first
// use that it meets of a variable is that variable's last.
//
// The claims are in the terms of proofs/placer.stet, and each `here` is only for them. To read the
// code alone, run `stet doc placer.stet --code`.

part proofs/placer

import hint
import ./conflicts
import ./liveness { Liveness }
import ./namesakes { Namesakes }
import ./problems { Conflicts, Malformed }
import ./proofs/apart
import ./proofs/erasure
import ./proofs/hiding
import ./proofs/judge { Lending, Yield }
import ./proofs/needs { Point, is_held }
import ./proofs/scoping
import ./resolver { Body, Node, Operand, Rounds, Use, resolve }
import ./safety { Slot }
import ./scope { Variable }
import ./tree {
  Argument, Arm, Block, Branch, Call, Continue, Exit, Expr, Function, Hiders, Kind, Loop,
  LoopVariable, Name, Parameter, Site, Statement,
}

type Placer {
  variables: [Variable],
  live: Liveness,
  names: Namesakes = Namesakes(),
  loans: List<Size> = [],  // Those that are open here, including the caller's.
  has_conflict: Bool = false,
}

// An arm that doesn't yet release what only the other arms need. That's `spare`, and whatever the
// branch came to need after its first `known` variables.
type PlacedArm { body: Block, spare: List<Size> = [], known: Size = 0 }

pub fn place(function: Function) -> Function fails Malformed | Conflicts {
  claim if succeeds {
    function == Function { ..result, body: erasure.bare_block(result.body) }
  }

  claim if succeeds { judge.is_accepted(result) }
  claim if succeeds { hiding.uses_no_temporary(result) }

  resolved = resolve(function)
  var placer = Placer { variables: resolved.variables, live: Liveness(resolved.variables.size) }

  spec parameters = function.parameters
  spec var start = Point { stack: scoping.first_numbers(parameters.size), loans: [] }

  // The caller still needs whatever it only lent.
  for variable, parameter in function.parameters {
    invariant placer.has_lent(parameters, variable, start)

    placer.open(variable)
    if parameter.mode is :borrow {
      _ = placer.need(variable)
      placer.loans.push(variable)
      spec start = Point { ..start, loans: start.loans + [variable] }
    }
  }

  placer.live.mark_return()
  spec finished = placer
  body = placer.block(resolved.body, proof_only(start))
  if placer.has_conflict {
    fail Conflicts { all: conflicts.find(function.parameters, resolved) }
  }

  var unused = List<Use>()
  for variable, parameter in function.parameters {
    if placer.is_unneeded(variable) { unused.push(Use { variable, site: parameter.name.site }) }
  }

  sorted = newest_first(unused)
  proof body_is_entered(placer, finished, parameters, start, unused, sorted, body.statements)
  annotated = Function {
    parameters: function.parameters,
    body: placer.releasing_first(sorted, body),
  }

  proof apart.nothing_is_captured(annotated, placer.variables)
  annotated
}

fn Placer.is_unneeded(self, variable: Size) -> Bool {
  @variables[variable].kind is not :plain and not @live.has(variable)
}

// Records a use, and returns whether it's the last one of an owned value.
fn Placer.need(edit self, variable: Size) -> Bool {
  if not @is_unneeded(variable) { return false }
  @live.set(variable, true)
  true
}

// Going backward, a variable's scope opens at its end, and closes where it's declared.
fn Placer.open(edit self, variable: Size) {
  hint.no_inline()
  @names.open(variable, @variables[variable].name.text)
}

fn Placer.close(edit self, variable: Size) {
  @names.close(variable)
  @live.set(variable, false)
}

fn Placer.name(self, use: Use) -> Name {
  Name { text: @variables[use.variable].name.text, site: use.site }
}

// Values that go at the same point go newest first, as locals do in C++ and Rust.
fn newest_first(uses: [Use]) -> List<Use> {
  claim is_permutation(result, uses)

  uses.sorted_by(use => -use.variable)
}

fn Placer.releases(self, uses: [Use]) -> List<Name> {
  proved require every use in uses { use.variable < @variables.size }
  claim result == release_names(uses, @variables)

  uses.map(use => @name(use))
}

fn Placer.release(self, use: Use) -> Statement {
  name = @name(use)
  hiders = Hiders.of(@names.hiders(use.variable)) else return :release(name)
  :release_hidden(name, hiders)
}

fn Placer.releasing_first(self, uses: [Use], take block: Block) -> Block {
  proved require every use in uses { use.variable < @variables.size }
  claim erasure.bare_block(result) == erasure.bare_block(block)
  claim result.result == block.result
  claim apart.in_block(result, @variables) == apart.in_block(block, @variables)
  claim result.statements
    == release_names(uses, @variables).map(name => Statement.release(name)) + block.statements

  if uses.is_empty() { return block }
  releases = uses.map(use => @release(use))
  proof erasure.bare_in_parts(releases, block.statements)
  proof erasure.releases_vanish(releases)
  Block { statements: releases + block.statements, result: block.result }
}

// allow(deep-input): it goes only as deep as the caller's tree, whose depth README.md covers.
fn Placer.block(edit self, body: Body, here: Here) -> Block {
  proved require @is_at(here) and scoping.is_scoped_block(body, here.stack, @variables)
  claim terminates
  claim @leads_to(old self, here) and @has_block(old self, body, result, here, @held())

  spec innermost = here.with_variables(scoping.bound(body.bindings))
  for (variable, _) in body.bindings { @open(variable) }
  last = @expr(body.result, proof_only(innermost))
  spec at_result = self
  var statements = List<Statement>()
  for left, (variable, value) in reverse body.bindings {
    spec point = here.with_variables(scoping.bound(body.bindings[..left]))

    invariant @leads_to(old self, point) and (@has_conflict or not at_result.has_conflict)
    invariant erasure.bare_statements(statements.reversed())
      == body.bindings[left..].map(binding => erasure.source_binding(binding, @variables))
    invariant every statement in statements { apart.in_statement(statement, @variables) }
    invariant @has_conflict
      or judge.judge_statements(statements.reversed(), @slots(point)) == at_result.slots(innermost)

    spec later = self
    spec rest = statements.reversed()
    prove point.with_variables([variable])
      == here.with_variables(scoping.bound(body.bindings[..left + 1]))
    name = copy @variables[variable].name
    if @is_unneeded(variable) { statements.push(:release(name)) }
    placed = @binding(variable, value, proof_only(point))
    proof in_turn_outside(self, later, old self, point.stack, [variable])
    proof binding_in_front(later, point, variable, placed, rest, @slots(point))
    spec front = later.statements_for(variable, placed)
    statements.push(:bind(name, placed))
    prove statements.reversed() == front + rest
  }

  statements.reverse()
  proof needs.leaving(here, @variables, (old self).held(), scoping.bound(body.bindings))
  Block { statements, result: last }
}

// Places the value that a variable starts with. Nothing before that can need the variable.
fn Placer.binding(edit self, variable: Size, value: Node, here: Here) -> Expr {
  proved require @is_at(here.with_variables([variable]))
    and scoping.is_scoped(value, here.stack, @variables)
  proved require scoping.declared_kind(variable, @variables) == scoping.kind_of(value, @variables)
  proved require every loan in here.loans { here.stack.has(loan) }
  claim @leads_to(old self, here)
    and erasure.bare_expr(result) == erasure.source_expr(value, @variables)
  claim apart.in_expr(result, @variables)
  claim @has_conflict
    or judge.judge_binding(@variables[variable].name, result, @slots(here))
      == (old self).slots_with(here, variable)

  @close(variable)
  proof needs.declaring(here, @variables, @held(), variable)
  @expr(value, here)
}

fn Placer.expr(edit self, node: Node, here: Here) -> Expr {
  proved require @is_at(here) and scoping.is_scoped(node, here.stack, @variables)
  claim @leads_to(old self, here) and @has_expr(old self, node, result, here)

  match node {
    :use(use) => @consume(use, here)
    :call(operation, kind, operands) => :call(@call(operation, kind, operands, here))
    :block(body) => :block(@block(body, here))
    :branch(site, subject, arms) => :branch(@branch(site, subject, arms, here))
    :loop(rounds) => @looped(rounds, here)
    :continue(site, values) => @next_round(site, values, here)
    :break(site, value) => @leave_loop(site, value, here)
    :return(site, value) => @leave_function(site, value, here)
  }
}

fn Placer.consume(edit self, use: Use, here: Here) -> Expr {
  proved require @is_at(here) and scoping.is_usable(use.variable, here.stack, @variables)
  claim @leads_to(old self, here) and @has_expr(old self, :use(use), result, here)

  proof needs.name_finds(here, @variables, @held(), use)
  name = @name(use)
  kind = @variables[use.variable].kind
  if kind is :plain { return :variable(name) }
  if @live.has(use.variable) {
    if kind is :uncopyable { @has_conflict = true }
    return :copied(name)
  }

  _ = @need(use.variable)
  proof needs.name_finds(here, @variables, @held(), use)
  prove @held().with_item_at(use.variable, false) == (old self).held()
  :moved(name)
}

// The operation uses what it borrows only once all of its arguments are evaluated, so its loans
// count as later than any use inside them. That's why f(&x, x) needs a copy.
fn Placer.call(edit self, operation: Name, kind: Kind, operands: [Operand], here: Here) -> Call {
  proved require @is_at(here) and scoping.are_scoped_operands(operands, here.stack, @variables)
  claim @leads_to(old self, here) and result.operation == operation and result.kind == kind
  claim erasure.bare_call(result).arguments
    == operands.map(operand => erasure.source_argument(operand, @variables))
  claim every argument in result.arguments { apart.in_argument(argument, @variables) }
  claim @has_conflict or judge.judge_call(result, @slots(here)) == (old self).yielding(here, kind)

  spec inner = here.with_variables(scoping.temporaries(operands))
  proof needs.loans_stay_visible(operands, here.stack, @variables)
  for operand in operands { @open_temporary(operand) }
  finished = @end_loans(operands, proof_only(inner))
  sorted = newest_first(finished)
  spec ready = self
  proof needs.returning(inner, @variables, @held(), needs.all_lent(operands))
  proof releases_work(finished, sorted, inner, @variables, @held(), (old self).held())
  proof needs.leaving(here, @variables, (old self).held(), scoping.temporaries(operands))
  arguments = @arguments(operands, here)
  proof in_turn_outside(self, ready, old self, here.stack, scoping.temporaries(operands))
  Call { operation, kind, arguments, releases: @releases(sorted) }
}

fn Placer.open_temporary(edit self, operand: Operand) {
  if operand is :lend_temporary(_, variable) { @open(variable) }
}

// Returns what the operands lend that nothing needs once their loans are over.
fn Placer.end_loans(edit self, operands: [Operand], here: Here) -> List<Use> {
  proved require @is_at(here)
  proved require every loan in needs.all_lent(operands) {
    scoping.is_visible(loan, here.stack, @variables)
  }

  claim @leads_to(old self, Point { ..here, loans: here.loans + needs.all_lent(operands) })
  claim needs.can_release(result, here, @variables, @held(), (old self).held())

  var finished = List<Use>()
  for left, operand in reverse operands {
    invariant @leads_to(old self, here)
    invariant every loan in needs.all_lent(operands[left..]) { not @is_unneeded(loan) }
    invariant needs.can_release(finished, here, @variables, @held(), (old self).held())

    spec later = self
    prove operands[left..] == [operand] + operands[left + 1..]
    prove every loan in needs.lent(operand) { needs.all_lent(operands).has(loan) }
    if @end_loan(operand, here) is some(use) { finished.push(use) }
    proof in_turn(self, later, old self, here.stack)
  }

  finished
}

// Returns what the operand lends, if nothing needs that once the loan is over.
fn Placer.end_loan(edit self, operand: Operand, here: Here) -> Use? {
  proved require @is_at(here)
  proved require every loan in needs.lent(operand) {
    scoping.is_visible(loan, here.stack, @variables)
  }

  claim @leads_to(old self, here) and every loan in needs.lent(operand) { not @is_unneeded(loan) }
  claim if result is some(use) {
    needs.lent(operand) == [use.variable]
      and (old self).is_unneeded(use.variable)
      and @held() == (old self).held().with_item_at(use.variable, true)
  } else {
    @held() == (old self).held()
  }

  use = try @loan(operand)
  if @need(use.variable) { use } else { none }
}

fn Placer.loan(self, operand: Operand) -> Use? {
  match operand {
    :lend(use) => use
    :lend_temporary(_, variable) => Use { variable, site: @variables[variable].name.site }
    :consume(_) | :lend_plain(_) => none
  }
}

fn Placer.arguments(edit self, operands: [Operand], here: Here) -> List<Argument> {
  proved require @is_at(here.after_all(operands))
    and scoping.are_scoped_operands(operands, here.stack, @variables)
  proved require every loan in here.loans { here.stack.has(loan) }
  claim @leads_to(old self, here)
  claim result.map(argument => erasure.bare_argument(argument))
    == operands.map(operand => erasure.source_argument(operand, @variables))
  claim every argument in result { apart.in_argument(argument, @variables) }
  claim @has_conflict
    or judge.judge_arguments(result, @lending(here, []))
      == (old self).lending(here.after_all(operands), needs.all_lent(operands))

  for operand in operands {
    if @loan(operand) is some(use) { @loans.push(use.variable) }
  }

  var arguments = List<Argument>()
  for left, operand in reverse operands {
    spec point = here.after_all(operands[..left])

    invariant @leads_to(old self, point) and arguments.size == operands.size - left
    invariant every at, argument in arguments {
      erasure.bare_argument(argument)
        == erasure.source_argument(operands[operands.size - 1 - at], @variables)
    }

    invariant every argument in arguments { apart.in_argument(argument, @variables) }
    invariant @has_conflict
      or judge.judge_arguments(
        arguments.reversed(),
        @lending(point, needs.all_lent(operands[..left])),
      ) == (old self).lending(here.after_all(operands), needs.all_lent(operands))

    spec later = self
    proof one_more_operand(here, operands, left, @variables)
    if @loan(operand) is not none { _ = @loans.pop() }
    arguments.push(@argument(operand, proof_only(point)))
    proof in_turn_outside(self, later, old self, point.stack, scoping.temporary(operand))
  }

  arguments.reverse()
  arguments
}

fn Placer.argument(edit self, operand: Operand, here: Here) -> Argument {
  proved require @is_at(here.after(operand))
    and scoping.is_scoped_operand(operand, here.stack, @variables)
  proved require every loan in here.loans { here.stack.has(loan) }
  claim @leads_to(old self, here)
  claim erasure.bare_argument(result) == erasure.source_argument(operand, @variables)
  claim apart.in_argument(result, @variables)
  claim @has_conflict
    or judge.judge_argument(result, @slots(here))
      == (old self).lending(here.after(operand), needs.lent(operand))

  match operand {
    :consume(value) => :consume(@expr(value, here))
    :lend(use) => {
      proof needs.name_finds(here, @variables, @held(), use)
      proof needs.lending(here, @variables, @held(), use.variable)
      :borrow(:variable(@name(use)))
    }
    :lend_plain(value) => :borrow(@expr(value, here))
    :lend_temporary(value, variable) => {
      proof needs.lending(here.with_variables([variable]), @variables, @held(), variable)
      prove here.after(operand).loans[here.loans.size] == variable
      prove @held().with_item_at(variable, @variables[variable].kind is not :plain) == @held()
      prove scope.position_in(here.stack + [variable], variable) == here.stack.size
      :borrow_as(@binding(variable, value, here), @variables[variable].name)
    }
  }
}

// A value has to reach the branch if its subject or any arm needs it. If nothing after the branch
// does, every arm has to give it up, and one that has no use for it releases it at once.
fn Placer.branch(
  edit self,
  site: Site,
  subject: Operand,
  bodies: [(Text, Body)],
  here: Here,
) -> Branch {
  proved require @is_at(here) and scoping.is_scoped_operand(subject, here.stack, @variables)
  proved require scoping.are_scoped_arms(
    bodies,
    here.stack + scoping.temporary(subject),
    @variables,
  )
  claim @leads_to(old self, here) and result.site == site
  claim erasure.bare_argument(result.subject) == erasure.source_argument(subject, @variables)
  claim erasure.bare_branch(result).arms == bodies.map(arm => erasure.source_arm(arm, @variables))
  claim apart.in_branch(result, @variables)
  claim @has_conflict
    or judge.judge_branch(result, @slots(here))
      == (old self).yielding(here, scoping.kind_of_arms(bodies, @variables))

  inner: Here = proof_only(here.with_variables(scoping.temporary(subject)))
  @open_temporary(subject)
  var ending = List<Size>()
  placed = @arms(bodies, edit ending, inner)
  if @end_loan(subject, inner) is some(use) { ending.push(use.variable) }

  var arms = List<Arm>()
  for at, entry in take placed {
    unused = (entry.spare + ending[entry.known..]).map(variable => Use { variable, site })
    arms.push(Arm { label: bodies[at].0, body: @releasing_first(newest_first(unused), entry.body) })
  }

  Branch { site, subject: @argument(subject, here), arms }
}

// Places the arms, and needs what any of them does. `ending` gets the variables that this adds.
inline fn Placer.arms(
  edit self,
  bodies: [(Text, Body)],
  edit ending: List<Size>,
  here: Here,
) -> List<PlacedArm> {
  lead = leading_arm(bodies)
  var leader: Block? = if lead is some(at) { @block(bodies[at].1, here) } else { none }
  var placed = List<PlacedArm>()
  for at, (_, body) in bodies {
    if at == lead and leader.take() is some(block) {
      placed.push(PlacedArm { body: block })
    } else {
      placed.push(@arm(body, edit ending, here))
    }
  }

  placed
}

// Unless two arms yield, one arm's needs can stay as the branch's. Undoing them at each level of a
// nest would take quadratic time. And if none yields, nothing after the branch can be needed.
fn leading_arm(bodies: [(Text, Body)]) -> Size? {
  if bodies.count(arm => arm.1.yields) > 1 { return none }
  bodies.find_where(arm => arm.1.yields) else 0
}

// Places a body that ends without what's in `ending`, if it yields, and adds its needs to those.
inline fn Placer.arm(edit self, body: Body, edit ending: List<Size>, here: Here) -> PlacedArm {
  outer = @live.begin_arm()
  if body.yields {
    for variable in ending { @live.set(variable, false) }
  }

  block = @block(body, here)
  var spare = List<Size>()
  for variable in @live.undo_arm(outer) {
    if @need(variable) { ending.push(variable) } else { spare.push(variable) }
  }

  PlacedArm { body: block, spare, known: ending.size }
}

// A round starts with what's needed after the loop, its own variables, and the outer ones that its
// body uses anywhere. That's known before the body is placed, so one pass over it is enough.
fn Placer.looped(edit self, rounds: Rounds, here: Here) -> Expr {
  hint.no_inline()

  // Nothing comes after an endless loop, but a loan that's open around it never ends.
  if rounds.kind is none {
    @live.take_exit(:return)
    for variable in copy @loans { _ = @need(variable) }
  }

  var ending = List<Size>()
  for variable, _ in rounds.outer_uses {
    if @need(variable) { ending.push(variable) }
  }

  outer = @live.enter_loop(ending)
  for variable in rounds.variables {
    @open(variable)
    if @need(variable) { ending.push(variable) }
  }

  placed = @arm(rounds.body, edit ending, here)
  unused = placed.spare.map(variable => Use { variable, site: @variables[variable].name.site })
  body = @releasing_first(newest_first(unused), placed.body)
  for variable in reverse rounds.variables { @close(variable) }
  @live.leave_loop(outer)

  var variables = List<LoopVariable>()
  for at, first in take @values(rounds.firsts, here) {
    variables.push(LoopVariable { name: @variables[rounds.variables[at]].name, first })
  }

  :loop(Loop { site: rounds.site, variables, body })
}

fn Placer.next_round(edit self, site: Site, values: [Node], here: Here) -> Expr {
  hint.no_inline()
  @live.take_exit(:continue)
  :continue(Continue { site, values: @values(values, here) })
}

fn Placer.leave_loop(edit self, site: Site, value: Node, here: Here) -> Expr {
  hint.no_inline()
  @live.take_exit(:break)
  :break(Exit { site, value: @expr(value, here) })
}

fn Placer.leave_function(edit self, site: Site, value: Node, here: Here) -> Expr {
  hint.no_inline()
  @live.take_exit(:return)
  :return(Exit { site, value: @expr(value, here) })
}

fn Placer.values(edit self, nodes: [Node], here: Here) -> List<Expr> {
  var values = List<Expr>()
  for node in reverse nodes { values.push(@expr(node, here)) }
  values.reverse()
  values
}
