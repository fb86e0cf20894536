// Which variables some path onward still needs, as the placer goes backward through a tree.
//
// It also knows what's needed where each exit leads, and where the present arm ends. Each of those
// is kept as just the variables that differ, so going there takes time only for what changes.

import ./tree { Way }

pub type Liveness {
  pub readonly needed: List<Bool>,
  in_arm: Changes? = none,
  at_return: List<Bool>,
  to_return: Changes? = none,  // Most functions never ask for this, and so don't pay for it.
  round: Round? = none,
}
  claim @at_return.size == @needed.size
  claim are_below(@in_arm, @needed.size) and are_below(@to_return, @needed.size)
  claim round_is_below(@round, @needed.size)
  claim @to_return is none or changed(@needed, @to_return) == @at_return

pub type Changes = Set<Size>

pub data Round { to_continue: Changes, to_break: Changes }

// What's needed at each of those other points, if there is one.
pub spec data Goals { arm: [Bool]?, at_return: [Bool], at_continue: [Bool]?, at_break: [Bool]? }

pub spec fn Liveness.goals(self) -> Goals {
  opaque

  claim result.at_return.size == @needed.size

  Goals {
    arm: changed(@needed, @in_arm),
    at_return: @at_return,
    at_continue: none,
    at_break: none,
  }.in_round(@needed, @round)
}

pub spec fn Goals.in_round(self, needed: [Bool], round: Round?) -> Goals {
  Goals {
    ..self,
    at_continue: changed(needed, round?.to_continue),
    at_break: changed(needed, round?.to_break),
  }
}

pub spec fn Goals.at(self, way: Way) -> [Bool]? {
  match way {
    :continue => @at_continue
    :break => @at_break
    :return => @at_return
  }
}

pub spec fn changed(needed: [Bool], changes: Changes?) -> [Bool]? {
  variables = try changes
  range_list(0, needed.size)
    .map(at => needed[at] != (at <= Size.largest() and variables.has(Size(at))))
}

pub spec fn flipped(needed: [Bool], variables: [Size]) -> [Bool] {
  range_list(0, needed.size).map(at => needed[at] != any variable in variables { variable == at })
}

pub spec fn are_below(changes: Changes?, count: Int) -> Bool {
  if changes is some(variables) {
    every variable in variables { variable < count }
  } else {
    true
  }
}

pub spec fn round_is_below(round: Round?, count: Int) -> Bool {
  are_below(round?.to_continue, count) and are_below(round?.to_break, count)
}

pub fn Liveness.new(variable_count: Size) -> Liveness {
  claim result.needed.size == variable_count and every is_needed in result.needed { not is_needed }

  needed = List.filled(variable_count, false)
  Liveness { needed, at_return: needed }
}

pub fn Liveness.has(self, variable: Size) -> Bool { @needed.get(variable) == true }

internal fn Liveness.set(edit self, variable: Size, is_needed: Bool) {
  proved require variable < @needed.size
  claim @needed == (old @needed).with_item_at(variable, is_needed)
    and @goals() == (old self).goals()

  if @needed[variable] != is_needed { @flip(variable) }
}

fn Liveness.flip(edit self, variable: Size) {
  proved require variable < @needed.size
  claim @needed == (old @needed).with_item_at(variable, not (old @needed)[variable])
  claim @goals() == (old self).goals()

  if edit @in_arm is some(changes) { toggle(edit changes, variable, @needed) }
  if edit @to_return is some(changes) { toggle(edit changes, variable, @needed) }
  if edit @round is some(round) {
    toggle(edit round.to_continue, variable, @needed)
    toggle(edit round.to_break, variable, @needed)
  }

  @needed[variable] = not @needed[variable]
}

fn toggle(edit changes: Changes, variable: Size, needed: [Bool]) {
  proved require variable < needed.size and are_below(changes, needed.size)
  claim are_below(changes, needed.size)
  claim changed(needed.with_item_at(variable, not needed[variable]), changes)
    == changed(needed, old changes)

  if not changes.add(variable) { changes.swap_remove(variable) }
}

fn Liveness.flip_all(edit self, changes: Changes) {
  proved require are_below(changes, @needed.size)
  claim changed(old @needed, changes) == @needed and @goals() == (old self).goals()

  for variable in changes {
    invariant every at, is_needed in @needed {
      is_needed == ((old @needed)[at] != (changes.has(at) and not _rest.has(at)))
    }

    @flip(variable)
  }
}

// Returns what `undo_arm` needs.
pub fn Liveness.begin_arm(edit self) -> Changes? {
  claim @needed == old @needed and @goals() == Goals { ..(old self).goals(), arm: @needed }
  claim are_below(result, @needed.size) and changed(@needed, result) == (old self).goals().arm

  replace(edit @in_arm, Set())
}

// Goes back to what was needed as the arm was begun, and returns the variables that this changes.
internal fn Liveness.undo_arm(edit self, take outer: Changes?) -> Changes {
  proved require @goals().arm is not none and are_below(outer, @needed.size)
  claim (old self).goals().arm == @needed and @needed.size == old @needed.size
  claim @goals() == Goals { ..(old self).goals(), arm: changed(@needed, old outer) }
  claim every variable: Size {
    result.has(variable) == (@has(variable) != (old self).has(variable))
  }

  changes = @in_arm.take() else Set()
  @flip_all(changes)
  @in_arm = outer
  changes
}

// What's needed now is what a `return` will need.
pub fn Liveness.mark_return(edit self) {
  claim @needed == old @needed and @goals().at_return == @needed

  @at_return = @needed
  @to_return = none
}

// What's needed now is what each round needs, and all but `added` is also needed after the loop.
// Returns what `leave_loop` needs.
internal fn Liveness.enter_loop(edit self, added: [Size]) -> Round? {
  proved require every variable in added { variable < @needed.size }
  claim @needed == old @needed
  claim @goals()
    == Goals { ..(old self).goals(), at_continue: @needed, at_break: flipped(@needed, added) }
  claim round_is_below(result, @needed.size)
    and @goals().in_round(@needed, result) == (old self).goals()

  replace(edit @round, Round { to_continue: Set(), to_break: Set.of(added) })
}

// What's needed has to be as it was at `enter_loop`.
internal fn Liveness.leave_loop(edit self, take outer: Round?) {
  proved require round_is_below(outer, @needed.size)
  claim @needed == old @needed and @goals() == (old self).goals().in_round(@needed, old outer)

  @round = outer
}

// Whether taking the exit would change the need for a variable that has any loans.
internal fn Liveness.changes_lent(self, way: Way, loan_counts: [Size]) -> Bool {
  proved require loan_counts.size == @needed.size
  claim if @goals().at(way) is some(goal) {
    result
      == any variable, count in loan_counts { count > 0 and goal[variable] != @needed[variable] }
  }

  if way is :return {
    if @to_return is some(changes) { return has_lent(changes, loan_counts) }
    for variable, count in loan_counts {
      if count > 0 and @at_return[variable] != @needed[variable] { return true }
    }

    return false
  }

  round = @round else return false
  has_lent(if way is :continue { round.to_continue } else { round.to_break }, loan_counts)
}

fn has_lent(changes: Changes, loan_counts: [Size]) -> Bool {
  proved require are_below(changes, loan_counts.size)

  changes.any(variable => loan_counts[variable] > 0)
}

// Needs just what's needed where the exit leads.
pub fn Liveness.take_exit(edit self, way: Way) {
  claim @goals() == (old self).goals() and if @goals().at(way) is some(goal) { @needed == goal }

  if way is :return { return @take_return() }
  round = @round else return

  // A `copy` of the set would take time for all the room that it has ever needed.
  variables = if way is :continue { round.to_continue.keys() } else { round.to_break.keys() }
  @flip_all(Set.of(variables))
}

fn Liveness.take_return(edit self) {
  claim @goals() == (old self).goals() and @needed == @goals().at_return

  if @to_return.take() is some(changes) {
    @flip_all(changes)
  } else {
    for variable in 0..@needed.size {
      invariant every earlier in 0..variable { @needed[earlier] == @at_return[earlier] }

      @set(variable, @at_return[variable])
    }
  }

  @to_return = Set()
}
