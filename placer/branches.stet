// Places a branch. A value has to reach it if its subject or any arm needs it, and an arm that has
// no path to a use of that value releases it at once.
//
// The arms are placed one at a time. `arm_needs` lists the variables that they come to need, and
// that nothing after the branch does. It only grows, so its size marks how far it has got. A
// subject that's lent may add one more, since the arms have to release it.

part of placer

// An arm that doesn't yet release what only the other arms need.
type PlacedArm {
  body: Block,
  spare: List<Size> = [],  // What the branch already needed, and this arm doesn't.
  known: Size = 0,         // The size of `arm_needs` after this arm, which needs none of the rest.
  start: Held,
}

fn Placer.branch(
  edit self,
  site: Site,
  subject: Operand,
  bodies: [(Text, Body)],
  here: Here,
) -> Branch {
  proved require @is_at(here) and here.takes(:branch(site, subject, bodies), @variables)
  claim @leads_to(old self, here)
    and @has_expr(old self, :branch(site, subject, bodies), :branch(result), here)

  inner: Here = proof_only(
    here.with_variables(scoping.temporary(subject))
      .at(scoping.after_operand(subject, here.setting, @variables))
  )
  prove here.takes_operand(subject, @variables) and inner.takes_arms(bodies, @variables)
  proof suits_has_only_open(here, @variables, @live.goals())
  proof loan_is_not_banned(here, subject, here.point.stack, @variables)
  @open_temporary(subject, proof_only(here.point.stack))
  var arm_needs = List<Size>()
  placed = @arms(bodies, edit arm_needs, inner)
  spec joined = self
  spec known = arm_needs
  if @end_loan(subject, inner) is some(use) { arm_needs.push(use.variable) }
  prove every entry in placed { entry.owes(arm_needs, @held()) } by {
    prove entry.spare + arm_needs[entry.known..]
      == (entry.spare + known[entry.known..]) + arm_needs[known.size..]
  }

  arms = @balanced(site, bodies, placed, arm_needs, inner, proof_only((old self).held()))
  proof needs.returning(inner.point, @variables, @held(), needs.lent(subject))
  proof needs.leaving(here.point, @variables, (old self).held(), scoping.temporary(subject))
  Branch { site, subject: @argument(subject, here), arms }
}

// Places the arms, and needs what any of them does. What the leading arm needs stays out of
// `arm_needs`, as no other arm yields and has to forget it.
inline fn Placer.arms(
  edit self,
  bodies: [(Text, Body)],
  edit arm_needs: List<Size>,
  here: Here,
) -> List<PlacedArm> {
  proved require @is_at(here) and here.takes_arms(bodies, @variables) and arm_needs.size == 0
  claim @leads_to(old self, here) and result.size == bodies.size
  claim every at, placed in result {
    @has_arm(bodies, at, placed, here, (old self).held()) and placed.owes(arm_needs, @held())
  }

  lead = leading_arm(bodies)
  var leader: Block? = none
  if lead is some(at) {
    proof arm_is_taken(here, bodies, at, @variables)
    leader = @block(bodies[at].1, proof_only(here.past_arms(bodies[..at], @variables)))
  }

  base: Held = proof_only(@held())
  var placed = List<PlacedArm>()
  for at, (_, body) in bodies {
    invariant @leads_to(old self, here)
      and are_added(arm_needs, base, @held())
      and placed.size == at
    invariant every earlier, entry in placed {
      @has_arm(bodies, earlier, entry, here, (old self).held()) and entry.is_known(arm_needs, base)
    }

    invariant if lead is some(first) and at <= first {
      leader is some(block)
        and @has_arm(bodies, first, PlacedArm { body: block, start: base }, here, (old self).held())
    }

    proof arm_is_taken(here, bodies, at, @variables)
    if at == lead and leader.take() is some(block) {
      placed.push(PlacedArm { body: block, start: base })
    } else {
      placed.push(
        @arm(body, edit arm_needs, proof_only(here.past_arms(bodies[..at], @variables)), base)
      )
    }
  }

  placed
}

// Unless two arms yield, one arm's needs can stay as the branch's. Undoing them at each level of a
// nest would take quadratic time. And if none yields, nothing after the branch can be needed.
fn leading_arm(bodies: [(Text, Body)]) -> Size? {
  claim if result is some(lead) {
    lead < max(bodies.size, 1) and every at, arm in bodies { at == lead or not arm.1.yields }
  }

  first = bodies.find_where(arm => arm.1.yields) else return 0
  if bodies[first + 1..].any(arm => arm.1.yields) { none } else { first }
}

// Places one arm, and adds its needs to the branch's. If it yields, it's followed by what comes
// after the branch, so it doesn't end with what the other arms need.
inline fn Placer.arm(
  edit self,
  body: Body,
  edit arm_needs: List<Size>,
  here: Here,
  base: Held,
) -> PlacedArm {
  proved require @is_at(here) and here.takes_block(body, @variables)
  proved require here.admits(@variables, base) and are_added(arm_needs, base, @held())
  claim @leads_to(old self, here) and @has_block(body, result.body, here, result.start, base)
  claim (old arm_needs).is_prefix_of(arm_needs) and are_added(arm_needs, base, @held())
  claim here.point.fits(@variables, result.start)
    and result.is_known(arm_needs, base)
    and result.known == arm_needs.size

  outer = @live.begin_arm()
  if body.yields { @forget(arm_needs, base) }
  block = @block(body, here)
  start: Held = proof_only(@held())
  changes = @live.undo_arm(outer)
  spare = @need_changes(changes, edit arm_needs, here, base, start)
  PlacedArm { body: block, spare, known: arm_needs.size, start }
}

fn Placer.forget(edit self, variables: [Size], base: Held) {
  proved require are_added(variables, base, @held())
  claim @has_only_new_needs(old self) and @held() == base

  for done, variable in variables {
    invariant @has_only_new_needs(old self) and are_added(variables[done..], base, @held())

    @live.set(variable, false)
  }
}

// `changes` has the variables that only one of an arm and its branch needs. This has the branch
// need the arm's, and returns the others.
fn Placer.need_changes(
  edit self,
  changes: Set<Size>,
  edit arm_needs: List<Size>,
  here: Here,
  base: Held,
  start: Held,
) -> List<Size> {
  proved require @admits(here)
    and here.admits(@variables, start)
    and are_added(arm_needs, base, @held())
  proved require every variable: Size {
    changes.has(variable) == (is_held(@held(), variable) != is_held(start, variable))
  }

  claim @has_only_new_needs(old self) and @admits(here)
  claim (old arm_needs).is_prefix_of(arm_needs) and are_added(arm_needs, base, @held())
  claim are_added(result, start, @held())

  var spare = List<Size>()
  for variable in changes {
    invariant @has_only_new_needs(old self)
    invariant (old arm_needs).is_prefix_of(arm_needs) and are_added(arm_needs, base, @held())
    invariant every other: Size {
      was_held = is_held((old self).held(), other)
      is_done = changes.has(other) and not _rest.has(other)
      is_held(@held(), other) == (was_held or is_done)
        and spare.count_of(other) == if was_held and is_done { 1 } else { 0 }
    }

    if @need(variable) { arm_needs.push(variable) } else { spare.push(variable) }
  }

  spare
}

// Has each arm begin by releasing what only the others need.
fn Placer.balanced(
  self,
  site: Site,
  bodies: [(Text, Body)],
  take placed: List<PlacedArm>,
  arm_needs: [Size],
  here: Here,
  end: Held,
) -> List<Arm> {
  proved require @is_at(here) and here.takes_arms(bodies, @variables) and placed.size == bodies.size
  proved require every at, entry in placed {
    @has_arm(bodies, at, entry, here, end) and entry.owes(arm_needs, @held())
  }

  claim result.map(arm => erasure.bare_arm(arm))
    == bodies.map(arm => erasure.source_arm(arm, @variables))
  claim every arm in result { apart.in_block(arm.body, @variables) }
  claim @is_refused() or judge.judge_arms(result, @state(here)) == @joining(bodies, here, end)

  var arms = List<Arm>()
  for at, entry in take placed {
    invariant arms.size == at and every earlier, arm in arms {
      erasure.bare_arm(arm) == erasure.source_arm(bodies[earlier], @variables)
        and apart.in_block(arm.body, @variables)
    }

    invariant @is_refused()
      or judge.judge_arms(arms, @state(here)) == @joining(bodies[..at], here, end)

    proof arm_is_taken(here, bodies, at, @variables)
    prove bodies[..at + 1][..at] == bodies[..at]
    spot: Here = proof_only(here.past_arms(bodies[..at], @variables))
    unused = @uses(entry.spare + arm_needs[entry.known..], site)
    body = @releasing_first(unused, entry.body, spot, proof_only(@held()), entry.start)
    spec earlier = arms
    arms.push(Arm { label: bodies[at].0, body })
    prove arms[..at] == earlier
  }

  arms
}
