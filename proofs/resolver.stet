// The list of variables isn't final until the whole tree is resolved, so the resolver's claims are
// about every list that it could grow into.

part of resolver

// The open variables, as they'll be in the annotated tree.
type Stack = ProofOnly<List<Size>>

spec data Naming { variables: [Variable] }

// Only the temporaries have changed, by being named and marked.
spec fn Resolver.is_named_by(self, final: Naming) -> Bool {
  final.variables.size >= @scope.variables.size
    and (every temporary in @temporaries { scoping.has_own_name(temporary, final.variables) })
    and every number, variable in @scope.variables {
      final.variables[number].kind == variable.kind
        and final.variables[number].is_borrowed == variable.is_borrowed
        and final.variables[number].is_temporary == @temporaries.has(number)
        and (@temporaries.has(number) or final.variables[number] == variable)
    }
}

// The stack is the scope's, with some temporaries among its variables.
spec fn Resolver.is_at(self, stack: [Size]) -> Bool {
  scope.is_stack(stack, @scope.variables.size)
    and (every variable in @scope.stack() { stack.has(variable) })
    and every variable in stack { @scope.stack().has(variable) or @temporaries.has(variable) }
}

spec fn Resolver.is_inside(self, outer: Resolver) -> Bool {
  outer.scope.stack().is_prefix_of(@scope.stack())
    and outer.temporaries.is_prefix_of(@temporaries)
    and outer.scope.variables.size <= @scope.variables.size
    and @exits.setting().is_like(outer.exits.setting())
    and every final: Naming {
      if @is_named_by(final) { outer.is_named_by(final) }
    }
}

spec fn Resolver.is_back_in(self, outer: Resolver) -> Bool {
  @is_inside(outer) and @scope.stack() == outer.scope.stack()
}

// How some part of the tree changed the setting.
spec data Passage { before: Setting, after: Setting }

spec fn Resolver.since(self, earlier: Resolver) -> Passage {
  Passage { before: earlier.exits.setting(), after: @exits.setting() }
}

spec fn Resolver.has_block(
  self,
  block: Block,
  body: Body,
  kind: Kind?,
  stack: [Size],
  passage: Passage,
) -> Bool {
  every final: Naming {
    if @is_named_by(final) {
      erasure.source_block(body, final.variables) == block
        and scoping.is_scoped_block(body, stack, final.variables)
        and scoping.kind_of(body.result, final.variables) == kind
        and scoping.after_block(body, passage.before, final.variables) == passage.after
    }
  }
}

spec fn Resolver.has_bindings(
  self,
  statements: [Statement],
  bindings: [(Size, Node)],
  stack: [Size],
  passage: Passage,
) -> Bool {
  bindings.size == statements.size and every final: Naming {
    if @is_named_by(final) {
      scoping.after_bindings(bindings, passage.before, final.variables) == passage.after
        and every at, binding in bindings {
          erasure.source_binding(binding, final.variables) == statements[at]
            and scoping.is_scoped(binding.1, stack + scoping.bound(bindings[..at]), final.variables)
            and scoping.kind_of(binding.1, final.variables)
              == scoping.declared_kind(binding.0, final.variables)
            and not scope.is_borrowed(binding.0, final.variables)
        }
    }
  }
}

spec fn Resolver.has_expr(
  self,
  expr: Expr,
  node: Node,
  kind: Kind?,
  stack: [Size],
  passage: Passage,
) -> Bool {
  every final: Naming {
    if @is_named_by(final) {
      erasure.source_expr(node, final.variables) == expr
        and scoping.is_scoped(node, stack, final.variables)
        and scoping.kind_of(node, final.variables) == kind
        and scoping.after(node, passage.before, final.variables) == passage.after
    }
  }
}

spec fn Resolver.has_waiting(
  self,
  expr: Expr,
  node: Node,
  kind: Kind,
  stack: [Size],
  passage: Passage,
) -> Bool {
  every final: Naming {
    if @is_named_by(final) {
      erasure.source_expr(node, final.variables) == expr
        and scoping.is_scoped(node, stack, final.variables)
        and scoping.kind_of(node, final.variables) == kind
        and scoping.after_waiting(node, passage.before, final.variables) == passage.after
    }
  }
}

spec fn Resolver.has_argument(
  self,
  argument: Argument,
  operand: Operand,
  stack: [Size],
  passage: Passage,
) -> Bool {
  every final: Naming {
    if @is_named_by(final) {
      erasure.source_argument(operand, final.variables) == argument
        and scoping.is_scoped_operand(operand, stack, final.variables)
        and scoping.after_operand(operand, passage.before, final.variables) == passage.after
    }
  }
}

spec fn Resolver.has_arguments(
  self,
  arguments: [Argument],
  operands: [Operand],
  stack: [Size],
  passage: Passage,
) -> Bool {
  operands.size == arguments.size and every final: Naming {
    if @is_named_by(final) {
      scoping.after_operands(operands, passage.before, final.variables) == passage.after
        and every at, operand in operands {
          erasure.source_argument(operand, final.variables) == arguments[at]
            and scoping.is_scoped_operand(
              operand,
              stack + scoping.temporaries(operands[..at]),
              final.variables,
            )
        }
    }
  }
}

spec fn Resolver.has_arms(
  self,
  given: [Arm],
  arms: [(Text, Body)],
  kinds: [Kind],
  stack: [Size],
  passage: Passage,
) -> Bool {
  arms.size == given.size and every final: Naming {
    if @is_named_by(final) {
      scoping.yielded_kinds(arms, final.variables) == kinds
        and scoping.after_arms(arms, passage.before, final.variables) == passage.after
        and every at, arm in arms {
          erasure.source_arm(arm, final.variables) == given[at]
            and scoping.is_scoped_block(arm.1, stack, final.variables)
        }
    }
  }
}

spec fn Resolver.has_values(
  self,
  given: [Expr],
  nodes: [Node],
  kinds: [Kind],
  stack: [Size],
) -> Bool {
  nodes.size == given.size and kinds.size == given.size and every final: Naming {
    if @is_named_by(final) {
      every at, node in nodes {
        erasure.source_expr(node, final.variables) == given[at]
          and scoping.is_scoped(node, stack, final.variables)
          and scoping.kind_of(node, final.variables) == kinds[at]
      }
    }
  }
}

spec fn Resolver.is_past_values(self, nodes: [Node], earlier: Resolver) -> Bool {
  every final: Naming {
    if @is_named_by(final) {
      scoping.after_values(nodes, earlier.exits.setting(), final.variables) == @exits.setting()
    }
  }
}

spec fn Resolver.is_past_list(self, nodes: [Node], earlier: Resolver) -> Bool {
  every final: Naming {
    if @is_named_by(final) {
      scoping.after_list(nodes, earlier.exits.setting(), final.variables) == @exits.setting()
    }
  }
}

spec fn Resolver.has_declared(self, given: [LoopVariable], numbers: [Size], kinds: [Kind]) -> Bool {
  numbers.size <= given.size and numbers.size <= kinds.size and every final: Naming {
    if @is_named_by(final) {
      every at, number in numbers {
        number < final.variables.size
          and final.variables[number].name == given[at].name
          and final.variables[number].kind == kinds[at]
          and not final.variables[number].is_borrowed
      }
    }
  }
}

spec fn Resolver.has_round(
  self,
  block: Block,
  body: Body,
  stack: [Size],
  passage: Passage,
) -> Bool {
  every final: Naming {
    if @is_named_by(final) {
      ended = scoping.after_block(body, passage.before, final.variables)
      erasure.source_block(body, final.variables) == block
        and scope.is_stack(stack, final.variables.size)
        and scoping.is_scoped_block(body, stack, final.variables)
        and scoping.after_round(ended, scoping.kind_of(body.result, final.variables))
          == passage.after
    }
  }
}

proof fn loop_is_resolved(
  looped: Loop,
  resolved: ResolvedLoop,
  kinds: [Kind],
  stack: [Size],
  variables: [Variable],
) {
  require exits.are_distinct(looped.variables), resolved.site == looped.site
  require resolved.variables.size == kinds.size,
    resolved.firsts.size == kinds.size,
    looped.variables.size == kinds.size
  require erasure.source_block(resolved.body, variables) == looped.body
  require every at, number in resolved.variables {
    number < variables.size
      and variables[number].name == looped.variables[at].name
      and variables[number].kind == kinds[at]
  }

  require every at, node in resolved.firsts {
    erasure.source_expr(node, variables) == looped.variables[at].first
      and scoping.kind_of(node, variables) == kinds[at]
  }

  claim erasure.source_loop(resolved, variables) == looped
  claim scoping.are_spelled_apart(resolved.variables, variables)
  claim scoping.kinds_of(resolved.firsts, variables) == kinds
  claim scoping.declared_kinds(resolved.variables, variables) == kinds
}

proof fn outer_uses_are_found(looped: ResolvedLoop, stack: [Size], variables: [Variable]) {
  require scope.is_stack(stack + looped.variables, variables.size)
  require scoping.is_scoped_block(looped.body, stack + looped.variables, variables)
  require looped.outer_count == 0 or stack.has(looped.outer_count - 1)
  require every variable in stack {
    variable < looped.outer_count or scoping.is_temporary(variable, variables)
  }

  require if looped.summary is some(uses) {
    every variable: Size {
      uses.has(variable)
        == (variable < looped.outer_count and mentions.in_block(looped.body, variable))
    }
  }

  claim scoping.has_outer_uses(looped, stack, variables)

  prove every variable: Size {
    if mentions.in_block(looped.body, variable) {
      scoping.is_open_or_inner(variable, stack, variables)
    }
  } by {
    scoping.block_mentions(looped.body, variable, stack + looped.variables, variables)
  }
}
