// Places a loop. Each round starts with what's needed after the loop, the outer variables that its
// body uses anywhere, and the loop's own. That's known before the body is placed, so one pass over
// it is enough.

part of placer

fn Placer.looped(edit self, looped: ResolvedLoop, here: Here) -> Expr {
  proved require @is_at(here) and here.takes(:loop(looped), @variables)
  claim @leads_to(old self, here) and @has_expr(old self, :loop(looped), result, here)

  prove scoping.is_scoped_loop(looped, here.point.stack, @variables)
  ready: Here = proof_only(here.past_list(looped.firsts, @variables))
  prove ready.takes_loop(looped, @variables) and here.takes_values(looped.firsts, @variables)

  // No `break` leaves an endless loop, so its end may as well need what its rounds do. That leaves
  // no difference to keep.
  if looped.kind is none {
    @need_only_loans(ready)
    _ = @need_outer_uses(looped, ready)
  }

  exit: Held = proof_only(@held())
  round_needs = @need_outer_uses(looped, ready)
  body = @round(looped, round_needs, ready, exit)
  firsts = @values(looped.firsts, here)
  spec values = firsts
  var variables = List<LoopVariable>()
  for at, first in take firsts {
    invariant variables.size == at and every earlier, variable in variables {
      variable == LoopVariable {
        name: erasure.declaration(looped.variables[earlier], @variables),
        first: values[earlier],
      }
    }

    variables.push(LoopVariable { name: @variables[looped.variables[at]].name, first })
  }

  placed = Loop { site: looped.site, variables, body }
  proof loop_is_judged(looped, placed, values, @variables, here.point.stack, @state(here))
  :loop(placed)
}

// Nothing comes after an endless loop, but a loan that's open around it never ends.
fn Placer.need_only_loans(edit self, here: Here) {
  proved require @is_at(here)
  claim @has_only_new_needs(old self) and @admits(here)

  @live.take_exit(:return)
  proof return_needs_loans(here, @variables, @live.goals())
  spec lent = @held()
  for at in 0..@loans.size {
    invariant @has_only_new_needs(old self)
      and holds_also(@held(), lent, here.point.loans[..at], @variables)

    _ = @need(@loans[at])
  }
}

// Returns the variables that this adds.
fn Placer.need_outer_uses(edit self, looped: ResolvedLoop, here: Here) -> List<Size> {
  proved require @admits(here) and here.takes_loop(looped, @variables)
  claim @has_only_new_needs(old self)
    and @admits(here)
    and holds_outer_uses(@held(), looped, @variables)
  claim are_added(result, (old self).held(), @held())

  @need_all(mentions.outer_uses(looped))
}

// Returns those that weren't needed yet.
fn Placer.need_all(edit self, variables: [Size]) -> List<Size> {
  proved require every variable in variables { variable < @variables.size }
  claim @has_only_new_needs(old self) and are_added(result, (old self).held(), @held())
  claim holds_also(@held(), (old self).held(), variables, @variables)

  var added = List<Size>()
  for done, variable in variables {
    invariant @has_only_new_needs(old self) and are_added(added, (old self).held(), @held())
    invariant holds_also(@held(), (old self).held(), variables[..done], @variables)

    if @need(variable) { added.push(variable) }
  }

  added
}

// Places the loop's body. `round_needs` has the outer variables that it uses, and that nothing
// after the loop does. It's taken, so that a nest of loops doesn't hold such a list at each level.
inline fn Placer.round(
  edit self,
  looped: ResolvedLoop,
  take round_needs: List<Size>,
  here: Here,
  exit: Held,
) -> Block {
  proved require @is_at(here)
    and here.takes_loop(looped, @variables)
    and holds_outer_uses(@held(), looped, @variables)
  proved require here.point.fits(@variables, exit) and are_added(round_needs, exit, @held())
  claim @leads_to(old self, here) and @held() == (old self).held()
  claim @has_round(looped, result, here, @held(), exit)

  spec head = @held()
  inner: Here = proof_only(here.in_loop(looped, @variables, head))
  prove liveness.flipped(head, round_needs) == exit
  outer = @live.begin_loop(round_needs)
  @open_variables(looped.variables, here)
  proof loop_is_entered(here, looped, @variables, (old self).live.goals(), exit, head)

  // The body's result leaves the loop as a `break` does.
  if looped.body.yields { @live.take_exit(:break) }
  block = @block(looped.body, inner)
  start: Held = proof_only(@held())
  unused = @need_round_start(looped, here)
  body = @releasing_first(@uses(unused, none), block, inner, proof_only(@held()), start)
  spec entered = self
  @close_variables(looped.variables, here, proof_only(head))
  @live.end_loop(outer)
  proof round_is_judged(entered, self, looped, body, here, exit)
  body
}

// A round starts with what a `continue` leads to, and the loop's own variables. Returns those that
// the body doesn't need, which it has to begin by releasing.
fn Placer.need_round_start(edit self, looped: ResolvedLoop, here: Here) -> List<Size> {
  spec head = (old self).live.goals().at_continue else []
  spec inner = here.in_loop(looped, (old @variables), head)

  proved require @live.goals().at_continue is not none and @admits(inner)
  proved require here.point.fits(@variables, head)
  claim @has_only_new_needs(old self) and are_added(result, (old self).held(), @held())
  claim holds_also(@held(), head, looped.variables, @variables) and @admits(inner)

  @need_all(@live.changes_to(:continue) + looped.variables)
}

fn Placer.open_variables(edit self, numbers: [Size], here: Here) {
  proved require @has_open(here.point.stack)
  proved require scope.is_stack(here.point.stack + numbers, @variables.size)
  claim @has_open(here.point.stack + numbers)
    and identical(self, Placer { ..old self, names: @names })

  for done, variable in numbers {
    @open(variable, proof_only(here.point.stack + numbers[..done]))
  }
}

fn Placer.close_variables(edit self, numbers: [Size], here: Here, head: Held) {
  proved require @has_open(here.point.stack + numbers)
    and holds_also(@held(), head, numbers, @variables)
  proved require scope.is_stack(here.point.stack + numbers, @variables.size)
    and here.point.fits(@variables, head)
  claim @precedes(old self) and @loans == old @loans and @is_refused() == (old self).is_refused()
  claim @has_open(here.point.stack) and @held() == head

  for left, variable in reverse numbers {
    invariant @has_open(here.point.stack + numbers[..left])
      and holds_also(@held(), head, numbers[..left], @variables)

    @close(variable, proof_only(here.point.stack + numbers[..left]))
  }
}
