// Places the annotations. It goes through the tree against the order of evaluation, so the first
// use that it meets of a variable is that variable's last, unless a later round needs it too.
//
// This file has what all kinds of expression share: what's needed, which names are open, and how a
// release is written. Each kind has a part of its own in placer/.
//
// The claims are in the terms of proofs/placer.stet, and each `here` or `Held` is only for them. To
// read a file's code alone, run `stet doc FILE --code`.

part placer/blocks, placer/branches, placer/calls, placer/exits, placer/loops, proofs/placer

import ./conflicts
import ./exits { Setting }
import ./liveness { Goals, Liveness }
import ./mentions
import ./namesakes { Namesakes }
import ./problems { Conflicts, Malformed }
import ./proofs/apart
import ./proofs/erasure
import ./proofs/hiding
import ./proofs/judge { End, Flow, Lending, State }
import ./proofs/needs { Point, is_held }
import ./proofs/scoping
import ./resolver { Body, Node, Operand, ResolvedLoop, Use, resolve }
import ./safety { Slot }
import ./scope { Variable }
import ./tree {
  Argument, Arm, Block, Branch, Call, Continue, Exit, Expr, Function, Hiders, Kind, Loop,
  LoopVariable, Name, Parameter, Site, Statement, Way,
}

type Placer {
  variables: [Variable],
  live: Liveness,
  names: Namesakes = Namesakes(),
  loans: List<Size> = [],   // Those that are open here, including the caller's.
  loan_counts: List<Size>,  // How many of those each variable has.
  has_conflict: Bool = false,
  jumps_out: Site? = none,  // An exit that would have to release something that's lent.
}
  claim @live.needed.size == @variables.size and @loan_counts.size == @variables.size
  claim every variable: Size {
    (@loan_counts.get(variable) else 0) == @loans.count_of(variable)
  }

pub fn place(function: Function) -> Function fails Malformed | Conflicts {
  claim if succeeds {
    function == Function { ..result, body: erasure.bare_block(result.body) }
  }

  claim if succeeds { judge.is_accepted(result) }
  claim if succeeds { hiding.uses_no_temporary(result) }

  resolved = resolve(function)
  var placer = Placer {
    variables: resolved.variables,
    live: Liveness(resolved.variables.size),
    loan_counts: List.filled(resolved.variables.size, 0),
  }

  spec parameters = function.parameters
  spec var start = Point { stack: scoping.first_numbers(parameters.size), loans: [] }

  // The caller still needs whatever it only lent.
  for variable, parameter in function.parameters {
    invariant placer.variables == resolved.variables
      and placer.has_lent(parameters, variable, start)

    placer.open(variable, proof_only(start.stack[..variable]))
    if parameter.mode is :borrow {
      _ = placer.need(variable)
      placer.push_loan(variable)
      spec start = Point { ..start, loans: start.loans + [variable] }
    }
  }

  placer.live.mark_return()
  spec finished = placer
  here: Here = proof_only(function_start(start))
  body = placer.block(resolved.body, here)
  if placer.jumps_out is some(site) { fail Malformed.jumps_out(site) }
  if placer.has_conflict {
    fail Conflicts { all: conflicts.find(function.parameters, resolved) }
  }

  var unused = List<Use>()
  for variable, parameter in function.parameters {
    invariant placer.has_unneeded(unused, variable)

    if placer.is_unneeded(variable) { unused.push(Use { variable, site: parameter.name.site }) }
  }

  proof body_is_entered(placer, finished, parameters, start, unused)
  owned: Held = proof_only(owned_parameters(parameters, resolved.variables))
  annotated = Function {
    parameters: function.parameters,
    body: placer.releasing_first(unused, body, here, owned, proof_only(placer.held())),
  }

  proof apart.nothing_is_captured(annotated, placer.variables)
  annotated
}

fn Placer.expr(edit self, node: Node, here: Here) -> Expr {
  proved require @is_at(here) and here.takes(node, @variables)
  claim @leads_to(old self, here) and @has_expr(old self, node, result, here)

  match node {
    :use(use) => @consume(use, here)
    :call(operation, kind, operands) => :call(@call(operation, kind, operands, here))
    :block(body) => :block(@block(body, here))
    :branch(site, subject, arms) => :branch(@branch(site, subject, arms, here))
    :loop(looped) => @looped(looped, here)
    :continue(site, values) => @continue_expr(site, values, here)
    :break(site, value) => @break_expr(site, value, here)
    :return(site, value) => @return_expr(site, value, here)
  }
}

fn Placer.consume(edit self, use: Use, here: Here) -> Expr {
  proved require @is_at(here) and here.takes(:use(use), @variables)
  claim @leads_to(old self, here) and @has_expr(old self, :use(use), result, here)

  proof needs.name_finds(here.point, @variables, @held(), use)
  name = @name(use)
  kind = @variables[use.variable].kind
  if kind is :plain { return :variable(name) }
  if @live.has(use.variable) {
    if kind is :uncopyable { @has_conflict = true }
    return :copied(name)
  }

  _ = @need(use.variable)
  proof needs.name_finds(here.point, @variables, @held(), use)
  proof needs.giving_up(here.point, @variables, @held(), use)
  prove @held().with_item_at(use.variable, false) == (old self).held()
  :moved(name)
}

fn Placer.values(edit self, nodes: [Node], here: Here) -> List<Expr> {
  spec kinds = scoping.kinds_of(nodes, (old @variables))
  spec end = judge.Yielded {
    state: (old self).state(here.past_values(nodes, (old @variables))),
    kinds,
  }

  proved require @is_at(here) and here.takes_values(nodes, @variables)
  claim @leads_to(old self, here) and result.size == nodes.size
  claim every at, value in result {
    erasure.bare_expr(value) == erasure.source_expr(nodes[at], @variables)
      and apart.in_expr(value, @variables)
  }

  claim @is_refused() or judge.judge_values(result, judge.no_values(@state(here))) == end

  var values = List<Expr>()
  for left, node in reverse nodes {
    spec spot = here.past_values(nodes[..left], @variables)

    invariant @leads_to(old self, here) and values.size == nodes.size - left
    invariant scoping.after_values(nodes[..left], here.setting, @variables) is not none
    invariant @is_refused()
      or judge.judge_values(values.reversed(), judge.Yielded {
        state: @state(spot),
        kinds: kinds[..left],
      }) == end

    prove kinds[..left + 1] == kinds[..left] + [kinds[left]]
    prove nodes[..left + 1][..left] == nodes[..left]
    spec later = @state(here.past_values(nodes[..left + 1], @variables))
    spec rest = values.reversed()
    placed = @expr(node, proof_only(spot))
    prove @is_refused()
      or judge.judge_value(placed, judge.Yielded { state: @state(spot), kinds: kinds[..left] })
        == judge.Yielded { state: later, kinds: kinds[..left + 1] }

    spec front = [placed]
    values.push(placed)
    prove values.reversed() == front + rest and values.reversed()[1..] == rest
  }

  values.reverse()
  prove here.past_values(nodes[..0], @variables) == here
  values
}

fn Placer.is_unneeded(self, variable: Size) -> Bool {
  @variables[variable].kind is not :plain and not @live.has(variable)
}

// Records a use, and returns whether it's the last one of an owned value.
fn Placer.need(edit self, variable: Size) -> Bool {
  proved require variable < @variables.size
  claim @has_only_new_needs(old self) and result == (old self).is_unneeded(variable)
  claim @held()
    == if result { (old self).held().with_item_at(variable, true) } else { (old self).held() }

  if not @is_unneeded(variable) { return false }
  @live.set(variable, true)
  true
}

// Going backward, a variable's scope opens at its end, and closes where it's declared.
fn Placer.open(edit self, variable: Size, outer: ProofOnly<List<Size>>) {
  proved require @has_open(outer) and variable < @variables.size
  claim @has_open(outer + [variable]) and identical(self, Placer { ..old self, names: @names })

  @names.open(variable, @variables, outer)
}

fn Placer.close(edit self, variable: Size, outer: ProofOnly<List<Size>>) {
  proved require @has_open(outer + [variable]) and variable < @variables.size
  claim @has_open(outer) and @held() == (old self).held().with_item_at(variable, false)
  claim @precedes(old self) and @loans == old @loans and @is_refused() == (old self).is_refused()

  @names.close(variable, @variables, outer)
  @live.set(variable, false)
}

fn Placer.name(self, use: Use) -> Name {
  Name { text: @variables[use.variable].name.text, site: use.site }
}

// A use of each variable, at the site, or else at its own declaration.
fn Placer.uses(self, variables: [Size], site: Site?) -> List<Use> {
  proved require every variable in variables { variable < @variables.size }
  claim every variable: Size {
    result.count(use => use.variable == variable) == variables.count_of(variable)
  }

  variables.map(variable => Use { variable, site: site else @variables[variable].name.site })
}

// Values that go at the same point go newest first, as locals do in C++ and Rust.
fn newest_first(uses: [Use]) -> List<Use> {
  claim is_permutation(result, uses)

  uses.sorted_by(use => -use.variable)
}

fn Placer.releases(self, uses: [Use]) -> List<Name> {
  proved require every use in uses { use.variable < @variables.size }
  claim result == release_names(uses, @variables)

  uses.map(use => @name(use))
}

fn Placer.release(self, use: Use, stack: ProofOnly<List<Size>>) -> Statement {
  proved require @has_open(stack)
    and scope.is_stack(stack, @variables.size)
    and stack.has(use.variable)
  claim needs.is_release_of(result, use.variable, stack, @variables)

  name = @name(use)
  hiders = Hiders.of(@names.hiders(use.variable, @variables, stack)) else return :release(name)
  :release_hidden(name, hiders)
}

fn Placer.releasing_first(
  self,
  unused: [Use],
  take block: Block,
  here: Here,
  before: Held,
  after: Held,
) -> Block {
  proved require @has_open(here.point.stack)
    and needs.can_release(unused, here.point, @variables, before, after)
  claim erasure.bare_block(result) == erasure.bare_block(block)
  claim apart.in_block(result, @variables) == apart.in_block(block, @variables)
  claim judge.judge_block(result, @state_with(here, before))
    == judge.judge_block(block, @state_with(here, after))

  spec flow = here.flow(@variables, @live.goals())
  if unused.is_empty() { return block }

  sorted = newest_first(unused)
  prove every use in sorted { is_held(before, use.variable) }
  stack: ProofOnly<List<Size>> = proof_only(here.point.stack)
  releases = sorted.map(use => @release(use, stack))
  proof needs.releases_come_first(
    sorted, releases, block.statements, here.point, @variables, before, after, flow,
  )
  proof erasure.bare_in_parts(releases, block.statements)
  proof erasure.releases_vanish(releases)
  Block { statements: releases + block.statements, result: block.result }
}
