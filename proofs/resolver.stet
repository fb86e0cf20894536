// The list of variables isn't final until the whole tree is resolved, so the resolver's claims are
// about every list that it could grow into.

part of resolver

spec data Naming { variables: [Variable] }

// Only the temporaries' names have changed.
spec fn Resolver.is_named_by(self, final: [Variable]) -> Bool {
  final.size >= @scope.variables.size and every number, variable in @scope.variables {
    final[number].kind == variable.kind and (@temporaries.has(number) or final[number] == variable)
  }
}

spec fn Resolver.is_inside(self, outer: Resolver) -> Bool {
  outer.scope.stack().is_prefix_of(@scope.stack()) and every final: Naming {
    if @is_named_by(final.variables) { outer.is_named_by(final.variables) }
  }
}

spec fn Resolver.is_back_in(self, outer: Resolver) -> Bool {
  @is_inside(outer) and @scope.stack() == outer.scope.stack()
}
