// Places a call's arguments, and keeps track of their loans. A value whose last use is a loan is
// released as the call returns.

part of placer

// The operation uses what it borrows only once all of its arguments are evaluated, so its loans
// count as later than any use inside them. That's why f(&x, x) needs a copy.
fn Placer.call(edit self, operation: Name, kind: Kind, operands: [Operand], here: Here) -> Call {
  proved require @is_at(here) and here.takes_operands(operands, @variables)
  claim @leads_to(old self, here) and result.operation == operation and result.kind == kind
  claim erasure.bare_call(result).arguments
    == operands.map(operand => erasure.source_argument(operand, @variables))
  claim every argument in result.arguments { apart.in_argument(argument, @variables) }
  claim @is_refused()
    or judge.judge_call(result, @state(here)) == @ending_with(
      here.past(:call(operation, kind, operands), @variables),
      (old self).held(),
      kind,
    )

  spec inner = here.with_variables(scoping.temporaries(operands))
  proof suits_has_only_open(here, @variables, @live.goals())
  proof needs.loans_stay_visible(operands, here.point.stack, @variables)
  proof loans_are_not_banned(here, operands, @variables)
  sorted = newest_first(@end_loans(operands, proof_only(inner)))
  proof needs.returning(inner.point, @variables, @held(), needs.all_lent(operands))
  proof needs.releasing(sorted, inner.point, @variables, @held(), (old self).held())
  proof needs.leaving(here.point, @variables, (old self).held(), scoping.temporaries(operands))
  arguments = @arguments(operands, here)
  Call { operation, kind, arguments, releases: @releases(sorted) }
}

// Returns what the operands lend that nothing needs once their loans are over.
fn Placer.end_loans(edit self, operands: [Operand], here: Here) -> List<Use> {
  proved require @admits(here)
  proved require every loan in needs.all_lent(operands) {
    scoping.is_visible(loan, here.point.stack, @variables) and not here.banned.has(loan)
  }

  claim @has_only_new_needs(old self) and @admits(here)
  claim Point { ..here.point, loans: here.point.loans + needs.all_lent(operands) }.fits(
    @variables,
    @held(),
  )
  claim needs.can_release(result, here.point, @variables, @held(), (old self).held())
  claim every use in result {
    scoping.is_visible(use.variable, here.point.stack, @variables)
  }

  var finished = List<Use>()
  for left, operand in reverse operands {
    invariant every loan in needs.all_lent(operands[left..]) { not @is_unneeded(loan) }

    prove every loan in needs.lent(operand) { needs.all_lent(operands).has(loan) }
    if @end_loan(operand, here) is some(use) { finished.push(use) }
  }

  finished
}

// Returns what the operand lends, if nothing needs that once the loan is over.
fn Placer.end_loan(edit self, operand: Operand, here: Here) -> Use? {
  proved require @admits(here)
  proved require every loan in needs.lent(operand) {
    here.point.stack.has(loan) and not here.banned.has(loan)
  }

  claim @has_only_new_needs(old self) and @admits(here)
  claim every loan in needs.lent(operand) { not @is_unneeded(loan) }
  claim if result is some(use) {
    needs.lent(operand) == [use.variable]
      and (old self).is_unneeded(use.variable)
      and @held() == (old self).held().with_item_at(use.variable, true)
  } else {
    @held() == (old self).held()
  }

  use = match operand {
    :lend(use) => use
    :lend_temporary(_, variable) => Use { variable, site: @variables[variable].name.site }
    :consume(_) | :lend_plain(_) => return none
  }

  if @need(use.variable) { use } else { none }
}

fn Placer.arguments(edit self, operands: [Operand], here: Here) -> List<Argument> {
  proved require @admits(here.after_all(operands)) and @knows(here) and @has_open(here.point.stack)
  proved require here.takes_operands(operands, @variables)
  claim @leads_to(old self, here)
  claim result.map(argument => erasure.bare_argument(argument))
    == operands.map(operand => erasure.source_argument(operand, @variables))
  claim every argument in result { apart.in_argument(argument, @variables) }
  claim @is_refused()
    or judge.judge_arguments(result, @lending(here, []))
      == (old self).lending(here.past_operands(operands, @variables), needs.all_lent(operands))

  @open_loans(operands, proof_only(here.point))
  var arguments = List<Argument>()
  for left, operand in reverse operands {
    spec spot = here.past_operands(operands[..left], @variables)

    invariant scoping.after_operands(operands[..left], here.setting, @variables) is not none
    invariant @precedes(old self)
      and @admits(spot)
      and @has_open(spot.point.stack)
      and @loans == spot.point.loans
    invariant arguments.size == operands.size - left
    invariant every at, argument in arguments {
      erasure.bare_argument(argument)
        == erasure.source_argument(operands[operands.size - 1 - at], @variables)
    }

    invariant every argument in arguments { apart.in_argument(argument, @variables) }
    invariant @is_refused()
      or judge.judge_arguments(
        arguments.reversed(),
        @lending(spot, needs.all_lent(operands[..left])),
      ) == (old self).lending(here.past_operands(operands, @variables), needs.all_lent(operands))

    prove operands[..left + 1][..left] == operands[..left]
    proof one_more_operand(here.point, operands, left, @variables)
    proof suits_more_loans(here, spot, @variables, @live.goals())
    prove spot.takes_operand(operand, @variables)
    if operand is :lend(_) | :lend_temporary(_, _) { @pop_loan() }
    arguments.push(@argument(operand, proof_only(spot)))
  }

  arguments.reverse()
  prove here.past_operands(operands[..0], @variables) == here
  arguments
}

fn Placer.open_loans(edit self, operands: [Operand], start: ProofOnly<Point>) {
  proved require @has_open(start.stack) and @loans == start.loans
  proved require scoping.are_scoped_operands(operands, start.stack, @variables)
  claim @has_open(start.after_all(operands).stack) and @loans == start.after_all(operands).loans
  claim identical(self, Placer {
    ..old self,
    names: @names,
    loans: @loans,
    loan_counts: @loan_counts,
  })

  for done, operand in operands {
    spec point = start.after_all(operands[..done])

    invariant @has_open(point.stack) and @loans == point.loans
    invariant identical(self, Placer {
      ..old self,
      names: @names,
      loans: @loans,
      loan_counts: @loan_counts,
    })

    prove operands[..done + 1] == operands[..done] + [operand]
    @open_temporary(operand, proof_only(point.stack))
    match operand {
      :lend(Use { variable, .. }) | :lend_temporary(_, variable) => @push_loan(variable)
      :consume(_) | :lend_plain(_) => {}
    }
  }
}

fn Placer.open_temporary(edit self, operand: Operand, outer: ProofOnly<List<Size>>) {
  proved require @has_open(outer) and scoping.is_scoped_operand(operand, outer, @variables)
  claim @has_open(outer + scoping.temporary(operand))
    and identical(self, Placer { ..old self, names: @names })

  if operand is :lend_temporary(_, variable) { @open(variable, outer) }
}

fn Placer.argument(edit self, operand: Operand, here: Here) -> Argument {
  spec past = here.after(operand).at(scoping.after_operand(operand, here.setting, (old @variables)))

  proved require @admits(here.after(operand)) and @knows(here)
  proved require @has_open(here.after(operand).point.stack)
    and here.takes_operand(operand, @variables)
  claim @leads_to(old self, here)
  claim erasure.bare_argument(result) == erasure.source_argument(operand, @variables)
  claim apart.in_argument(result, @variables)
  claim @is_refused()
    or judge.judge_argument(result, @state(here)) == (old self).lending(past, needs.lent(operand))
  claim @is_refused()
    or judge.judge_listed(result, @state(here)) == (old self).lending(
      here.after(operand).at(scoping.after_listed(operand, here.setting, @variables)),
      needs.lent(operand),
    )

  prove needs.lent(operand).size > 0 or here.after(operand) == here
  match operand {
    :consume(value) => :consume(@expr(value, here))
    :lend(use) => {
      proof needs.name_finds(here.point, @variables, @held(), use)
      proof needs.lending(here.point, @variables, @held(), use.variable)
      :borrow(:variable(@name(use)))
    }
    :lend_plain(value) => :borrow(@expr(value, here))
    :lend_temporary(value, variable) => {
      proof needs.lending(here.point.with_variables([variable]), @variables, @held(), variable)
      prove here.after(operand).point.loans[here.point.loans.size] == variable
      prove @held().with_item_at(variable, @variables[variable].kind is not :plain) == @held()
      prove scope.position_in(here.point.stack + [variable], variable) == here.point.stack.size
      :borrow_as(@binding(variable, value, here), @variables[variable].name)
    }
  }
}

fn Placer.push_loan(edit self, variable: Size) {
  proved require variable < @variables.size
  claim @loans == old @loans + [variable] and @has_only_new_loans(old self)

  @loans.push(variable)
  @loan_counts[variable] += 1
}

fn Placer.pop_loan(edit self) {
  claim @loans == (old @loans)[..max(old @loans.size - 1, 0)] and @has_only_new_loans(old self)

  if @loans.pop() is some(variable) { @loan_counts[variable] -= 1 }
}
