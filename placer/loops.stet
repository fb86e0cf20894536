// Places a loop, in one pass over its body.

part of placer

// A round starts with what's needed after the loop, its own variables, and the outer ones that its
// body uses anywhere. That's known before the body is placed, so one pass over it is enough.
fn Placer.looped(edit self, looped: ResolvedLoop, here: Here) -> Expr {
  proved require @is_at(here) and here.takes(:loop(looped), @variables)
  claim @leads_to(old self, here) and @has_expr(old self, :loop(looped), result, here)

  prove scoping.is_scoped_loop(looped, here.point.stack, @variables)
  ready: Here = proof_only(here.past_list(looped.firsts, @variables))
  prove ready.takes_loop(looped, @variables) and here.takes_values(looped.firsts, @variables)

  // No `break` leaves an endless loop, so its end may as well need what its rounds do. That leaves
  // no difference to keep.
  if looped.kind is none {
    @need_only_loans(ready)
    _ = @need_outer_uses(looped, ready)
  }

  exit: Held = proof_only(@held())
  body = @round(looped, @need_outer_uses(looped, ready), ready, exit)
  firsts = @values(looped.firsts, here)
  spec values = firsts
  var variables = List<LoopVariable>()
  for at, first in take firsts {
    invariant variables.size == at and every earlier, variable in variables {
      variable == LoopVariable {
        name: erasure.declaration(looped.variables[earlier], @variables),
        first: values[earlier],
      }
    }

    variables.push(LoopVariable { name: @variables[looped.variables[at]].name, first })
  }

  placed = Loop { site: looped.site, variables, body }
  proof loop_is_judged(looped, placed, values, @variables, here.point.stack, @state(here))
  :loop(placed)
}

// Nothing comes after an endless loop, but a loan that's open around it never ends.
fn Placer.need_only_loans(edit self, here: Here) {
  proved require @is_at(here)
  claim @has_only_new_needs(old self) and @admits(here)

  @live.take_exit(:return)
  proof return_needs_loans(here, @variables, @live.goals())
  spec lent = @held()
  for at in 0..@loans.size {
    invariant @has_only_new_needs(old self)
      and holds_also(@held(), lent, here.point.loans[..at], @variables)

    _ = @need(@loans[at])
  }
}

// Returns the variables that this adds.
fn Placer.need_outer_uses(edit self, looped: ResolvedLoop, here: Here) -> List<Size> {
  proved require @admits(here) and here.takes_loop(looped, @variables)
  claim @has_only_new_needs(old self)
    and @admits(here)
    and holds_outer_uses(@held(), looped, @variables)
  claim are_added(result, (old self).held(), @held())

  uses = mentions.outer_uses(looped)
  exit: Held = proof_only(@held())
  var ending = List<Size>()
  for variable in uses {
    invariant @has_only_new_needs(old self) and @admits(here) and are_added(ending, exit, @held())

    if @need(variable) { ending.push(variable) }
  }

  ending
}

// Places the loop's body. `ending` has what each round needs, and nothing after the loop does.
inline fn Placer.round(
  edit self,
  looped: ResolvedLoop,
  take ending: List<Size>,
  here: Here,
  exit: Held,
) -> Block {
  proved require @is_at(here)
    and here.takes_loop(looped, @variables)
    and holds_outer_uses(@held(), looped, @variables)
  proved require here.point.fits(@variables, exit) and are_added(ending, exit, @held())
  claim @leads_to(old self, here) and @held() == (old self).held()
  claim @has_round(looped, result, here, @held(), exit)

  spec head = @held()
  inner: Here = proof_only(here.in_loop(looped, @variables, head))
  prove liveness.flipped(head, ending) == exit
  outer = @live.begin_loop(ending)
  @open_variables(looped.variables, here)
  spec start = @held()
  proof loop_is_entered(here, looped, @variables, (old self).live.goals(), exit, head, start)
  placed = @round_body(looped.body, inner, exit)
  body = @releasing_first(
    @uses(placed.spare, none),
    placed.body,
    inner,
    proof_only(@held()),
    placed.start,
  )
  spec entered = self
  @close_variables(looped.variables, here, proof_only(head))
  @live.end_loop(outer)
  proof round_is_judged(entered, self, looped, body, here, exit)
  body
}

// A round starts with all that its body could need, so any difference is what the body is without.
inline fn Placer.round_body(edit self, body: Body, here: Here, exit: Held) -> PlacedArm {
  proved require @is_at(here) and here.takes_block(body, @variables)
  proved require here.admits(@variables, exit) and @live.goals().at_break == exit
  proved require here.admits_no_more(@variables, @held())
  claim @leads_to(old self, here) and @has_block(body, result.body, here, result.start, exit)
  claim @held() == (old self).held() and are_added(result.spare, result.start, @held())
  claim here.point.fits(@variables, result.start)

  outer = @live.begin_arm()
  if body.yields { @live.take_exit(:break) }
  block = @block(body, here)
  start: Held = proof_only(@held())
  changes = @live.undo_arm(outer)
  spare = changes.keys()
  prove every variable: Size { is_held(@held(), variable) or not is_held(start, variable) }
  prove every variable: Size {
    spare.count_of(variable) == if changes.has(variable) { 1 } else { 0 }
  }

  PlacedArm { body: block, spare, start }
}

fn Placer.open_variables(edit self, numbers: [Size], here: Here) {
  proved require @has_open(here.point.stack)
  proved require scope.is_stack(here.point.stack + numbers, @variables.size)
  claim @precedes(old self) and @loans == old @loans and @has_open(here.point.stack + numbers)
  claim holds_also(@held(), (old self).held(), numbers, @variables)

  for done, variable in numbers {
    invariant holds_also(@held(), (old self).held(), numbers[..done], @variables)

    @open(variable, proof_only(here.point.stack + numbers[..done]))
    _ = @need(variable)
  }
}

fn Placer.close_variables(edit self, numbers: [Size], here: Here, head: Held) {
  proved require @has_open(here.point.stack + numbers)
    and holds_also(@held(), head, numbers, @variables)
  proved require scope.is_stack(here.point.stack + numbers, @variables.size)
    and here.point.fits(@variables, head)
  claim @precedes(old self) and @loans == old @loans and @is_refused() == (old self).is_refused()
  claim @has_open(here.point.stack) and @held() == head

  for left, variable in reverse numbers {
    invariant @has_open(here.point.stack + numbers[..left])
      and holds_also(@held(), head, numbers[..left], @variables)

    @close(variable, proof_only(here.point.stack + numbers[..left]))
  }
}
