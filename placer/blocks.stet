// Places a block's bindings. A value that nothing needs is released right after it's bound.

part of placer

// allow(deep-input): it goes only as deep as the caller's tree, whose depth README.md covers.
fn Placer.block(edit self, body: Body, here: Here) -> Block {
  proved require @is_at(here) and here.takes_block(body, @variables)
  claim terminates
  claim @leads_to(old self, here) and @has_block(body, result, here, @held(), (old self).held())

  spec innermost = here.past_bindings(body.bindings, @variables)
  proof suits_has_only_open(here, @variables, @live.goals())
  @open_bindings(body.bindings, proof_only(here.point.stack))

  // The block is filled in where it is, since building it at the end takes more stack at each
  // level.
  var block = Block { result: @expr(body.result, proof_only(innermost)) }
  spec at_result = self
  var statements = List<Statement>()
  for left, (variable, value) in reverse body.bindings {
    spec spot = here.past_bindings(body.bindings[..left], @variables)

    invariant @leads_to(at_result, spot)
    invariant scoping.after_bindings(body.bindings[..left], here.setting, @variables) is not none
    invariant erasure.bare_statements(statements.reversed())
      == body.bindings[left..].map(binding => erasure.source_binding(binding, @variables))
    invariant every statement in statements { apart.in_statement(statement, @variables) }
    invariant @is_refused()
      or judge.judge_statements(statements.reversed(), @state(spot)) == at_result.state(innermost)

    spec later = self
    spec rest = statements.reversed()
    proof one_more_binding(here, body, left, @variables)
    name = copy @variables[variable].name
    if @is_unneeded(variable) { statements.push(:release(name)) }
    placed = @binding(variable, value, proof_only(spot))
    proof binding_in_front(
      later,
      spot.past(value, @variables),
      variable,
      placed,
      rest,
      @state(spot),
    )
    spec front = later.statements_for(variable, placed)
    statements.push(:bind(name, placed))
    prove statements.reversed() == front + rest
  }

  statements.reverse()
  prove here.past_bindings(body.bindings[..0], @variables) == here
  proof needs.leaving(here.point, @variables, (old self).held(), scoping.bound(body.bindings))
  block.statements = statements
  block
}

fn Placer.open_bindings(edit self, bindings: [(Size, Node)], outer: ProofOnly<List<Size>>) {
  proved require @has_open(outer)
    and scope.is_stack(outer + scoping.bound(bindings), @variables.size)
  claim @has_open(outer + scoping.bound(bindings))
    and identical(self, Placer { ..old self, names: @names })

  for done, (variable, _) in bindings {
    @open(variable, proof_only(outer + scoping.bound(bindings[..done])))
  }
}

// Places the value that a variable starts with. Nothing before that can need the variable.
fn Placer.binding(edit self, variable: Size, value: Node, here: Here) -> Expr {
  proved require @admits(here.with_variables([variable])) and @knows(here)
  proved require @has_open(here.point.stack + [variable]) and here.takes(value, @variables)
  proved require scoping.kind_of(value, @variables) == scoping.declared_kind(variable, @variables)
  proved require not scope.is_borrowed(variable, @variables)
  claim @leads_to(old self, here)
    and erasure.bare_expr(result) == erasure.source_expr(value, @variables)
  claim apart.in_expr(result, @variables)
  claim @is_refused()
    or judge.judge_binding(@variables[variable].name, result, @state(here))
      == (old self).state_binding(here.past(value, @variables), variable)

  @close(variable, proof_only(here.point.stack))
  proof needs.declaring(here.point, @variables, @held(), variable)
  @expr(value, here)
}
