// The list of variables isn't final until the whole tree is resolved, so the resolver's claims are
// about every list that it could grow into.

part of resolver

// The open variables, as they'll be in the annotated tree.
type Stack = ProofOnly<List<Size>>

spec data Naming { variables: [Variable] }

// Only the temporaries have changed, by being named and marked.
spec fn Resolver.is_named_by(self, final: Naming) -> Bool {
  final.variables.size >= @scope.variables.size
    and (every temporary in @temporaries { scoping.has_own_name(temporary, final.variables) })
    and every number, variable in @scope.variables {
      final.variables[number].kind == variable.kind
        and final.variables[number].is_temporary == @temporaries.has(number)
        and (@temporaries.has(number) or final.variables[number] == variable)
    }
}

// The stack is the scope's, with some temporaries among its variables.
spec fn Resolver.is_at(self, stack: [Size]) -> Bool {
  scope.is_stack(stack, @scope.variables.size)
    and (every variable in @scope.stack() { stack.has(variable) })
    and every variable in stack { @scope.stack().has(variable) or @temporaries.has(variable) }
}

spec fn Resolver.is_inside(self, outer: Resolver) -> Bool {
  outer.scope.stack().is_prefix_of(@scope.stack())
    and outer.temporaries.is_prefix_of(@temporaries)
    and outer.scope.variables.size <= @scope.variables.size
    and every final: Naming {
      if @is_named_by(final) { outer.is_named_by(final) }
    }
}

spec fn Resolver.is_back_in(self, outer: Resolver) -> Bool {
  @is_inside(outer) and @scope.stack() == outer.scope.stack()
}

spec fn Resolver.has_block(self, block: Block, body: Body, kind: Kind?, stack: [Size]) -> Bool {
  every final: Naming {
    if @is_named_by(final) {
      erasure.source_block(body, final.variables) == block
        and scoping.is_scoped_block(body, stack, final.variables)
        and scoping.kind_of(body.result, final.variables) == kind
    }
  }
}

spec fn Resolver.has_bindings(
  self,
  statements: [Statement],
  bindings: [(Size, Node)],
  stack: [Size],
) -> Bool {
  bindings.size == statements.size and every final: Naming {
    if @is_named_by(final) {
      every at, binding in bindings {
        erasure.source_binding(binding, final.variables) == statements[at]
          and scoping.is_scoped(binding.1, stack + scoping.bound(bindings[..at]), final.variables)
          and scoping.declared_kind(binding.0, final.variables)
            == scoping.kind_of(binding.1, final.variables)
      }
    }
  }
}

spec fn Resolver.has_expr(self, expr: Expr, node: Node, kind: Kind?, stack: [Size]) -> Bool {
  every final: Naming {
    if @is_named_by(final) {
      erasure.source_expr(node, final.variables) == expr
        and scoping.is_scoped(node, stack, final.variables)
        and scoping.kind_of(node, final.variables) == kind
    }
  }
}

spec fn Resolver.has_argument(self, argument: Argument, operand: Operand, stack: [Size]) -> Bool {
  every final: Naming {
    if @is_named_by(final) {
      erasure.source_argument(operand, final.variables) == argument
        and scoping.is_scoped_operand(operand, stack, final.variables)
    }
  }
}

spec fn Resolver.has_arguments(
  self,
  arguments: [Argument],
  operands: [Operand],
  stack: [Size],
) -> Bool {
  operands.size == arguments.size and every final: Naming {
    if @is_named_by(final) {
      every at, operand in operands {
        erasure.source_argument(operand, final.variables) == arguments[at]
          and scoping.is_scoped_operand(
            operand,
            stack + scoping.temporaries(operands[..at]),
            final.variables,
          )
      }
    }
  }
}

spec fn Resolver.has_arms(
  self,
  given: [Arm],
  arms: [(Text, Body)],
  kinds: [Kind],
  stack: [Size],
) -> Bool {
  arms.size == given.size and kinds.size == given.size and every final: Naming {
    if @is_named_by(final) {
      every at, arm in arms {
        erasure.source_arm(arm, final.variables) == given[at]
          and scoping.is_scoped_block(arm.1, stack, final.variables)
          and scoping.kind_of(arm.1.result, final.variables) == kinds[at]
      }
    }
  }
}

proof fn numbers_are_spelled_apart(first: Int, second: Int) {
  claim first == second or signed_decimal(first) != signed_decimal(second)
}
