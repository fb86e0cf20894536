// Which variables some path onward still needs, as the placer goes backward through a tree.
//
// It also knows what's needed where each exit leads, and where the present arm ends. Each of those
// is kept as just the variables that differ, so going there takes time only for what changes.
//
// Each arm and loop of a nest sets some of those aside. They only differ where the tree declares,
// moves or releases a value, so together they take no more memory than the annotated tree does.

import ./tree { Way }

pub type Liveness {
  pub readonly needed: List<Bool>,
  in_arm: Changes? = none,
  at_return: List<Bool>,
  to_return: Changes? = none,  // Most functions never ask for this, and so don't pay for it.
  in_loop: LoopExits? = none,
}
  claim @at_return.size == @needed.size
  claim are_below(@in_arm, @needed.size) and are_below(@to_return, @needed.size)
  claim exits_are_below(@in_loop, @needed.size)
  claim @to_return is none or changed(@needed, @to_return) == @at_return

// `room` is the most variables that the set has had since it last gave back its memory.
pub data Changes { variables: Set<Size> = Set(), room: Size = 0 }

// A set this small isn't worth shrinking.
const small_room = 64

pub data LoopExits { to_continue: Changes, to_break: Changes }

// What's needed at each of those other points, if there is one.
pub spec data Goals { arm: [Bool]?, at_return: [Bool], at_continue: [Bool]?, at_break: [Bool]? }

pub spec fn Liveness.goals(self) -> Goals {
  opaque

  claim result.at_return.size == @needed.size

  Goals {
    arm: changed(@needed, @in_arm),
    at_return: @at_return,
    at_continue: changed(@needed, @in_loop?.to_continue),
    at_break: changed(@needed, @in_loop?.to_break),
  }
}

// The goals around the innermost loop, given the exits that it set aside.
pub spec fn Goals.outside(self, exits: LoopExits?) -> Goals {
  Goals {
    ..self,
    at_continue: changed(@at_continue else [], exits?.to_continue),
    at_break: changed(@at_break else [], exits?.to_break),
  }
}

pub spec fn Goals.at(self, way: Way) -> [Bool]? {
  match way {
    :continue => @at_continue
    :break => @at_break
    :return => @at_return
  }
}

pub spec fn changed(needed: [Bool], changes: Changes?) -> [Bool]? {
  variables = (try changes).variables
  range_list(0, needed.size)
    .map(at => needed[at] != (at <= Size.largest() and variables.has(Size(at))))
}

pub spec fn flipped(needed: [Bool], variables: [Size]) -> [Bool] {
  range_list(0, needed.size).map(at => needed[at] != any variable in variables { variable == at })
}

pub spec fn are_below(changes: Changes?, count: Int) -> Bool {
  if changes?.variables is some(variables) {
    every variable in variables { variable < count }
  } else {
    true
  }
}

pub spec fn exits_are_below(exits: LoopExits?, count: Int) -> Bool {
  are_below(exits?.to_continue, count) and are_below(exits?.to_break, count)
}

pub fn Liveness.new(variable_count: Size) -> Liveness {
  claim result.needed.size == variable_count and every is_needed in result.needed { not is_needed }

  needed = List.filled(variable_count, false)
  Liveness { needed, at_return: needed }
}

pub fn Liveness.has(self, variable: Size) -> Bool { @needed.get(variable) == true }

internal fn Liveness.set(edit self, variable: Size, is_needed: Bool) {
  proved require variable < @needed.size
  claim @needed == (old @needed).with_item_at(variable, is_needed)
    and @goals() == (old self).goals()

  if @needed[variable] != is_needed { @flip(variable) }
}

fn Liveness.flip(edit self, variable: Size) {
  proved require variable < @needed.size
  claim @needed == (old @needed).with_item_at(variable, not (old @needed)[variable])
  claim @goals() == (old self).goals()

  if edit @in_arm is some(changes) { toggle(edit changes, variable) }
  if edit @to_return is some(changes) { toggle(edit changes, variable) }
  if edit @in_loop is some(exits) {
    toggle(edit exits.to_continue, variable)
    toggle(edit exits.to_break, variable)
  }

  @needed[variable] = not @needed[variable]
}

fn toggle(edit changes: Changes, variable: Size) {
  claim every other: Size {
    changes.variables.has(other) == ((old changes).variables.has(other) != (other == variable))
  }

  if changes.variables.add(variable) { return }
  changes.room = max(changes.room, changes.variables.size)
  changes.variables.swap_remove(variable)
  if changes.room > max(4 * changes.variables.size, small_room) {
    changes.variables.shrink_to_fit()
    changes.room = changes.variables.size
  }
}

// Has the changes lead to the same needs as before, but from where `step` leads.
fn toggle_all(edit changes: Changes, step: Changes) {
  claim every variable: Size {
    changes.variables.has(variable)
      == ((old changes).variables.has(variable) != step.variables.has(variable))
  }

  for variable in step.variables { toggle(edit changes, variable) }
}

fn Liveness.flip_all(edit self, changes: Changes) {
  proved require are_below(changes, @needed.size)
  claim changed(old @needed, changes) == @needed and @goals() == (old self).goals()

  for variable in changes.variables {
    invariant every at, is_needed in @needed {
      is_needed == ((old @needed)[at] != (changes.variables.has(at) and not _rest.has(at)))
    }

    @flip(variable)
  }
}

// Returns what `undo_arm` needs.
pub fn Liveness.begin_arm(edit self) -> Changes? {
  claim @needed == old @needed and @goals() == Goals { ..(old self).goals(), arm: @needed }
  claim are_below(result, @needed.size) and changed(@needed, result) == (old self).goals().arm

  replace(edit @in_arm, Changes {})
}

// Goes back to what was needed as the arm was begun, and returns the variables that this changes.
internal fn Liveness.undo_arm(edit self, take outer: Changes?) -> Set<Size> {
  proved require @goals().arm is not none and are_below(outer, @needed.size)
  claim (old self).goals().arm == @needed and @needed.size == old @needed.size
  claim @goals() == Goals { ..(old self).goals(), arm: changed(@needed, old outer) }
  claim every variable: Size {
    result.has(variable) == (@has(variable) != (old self).has(variable))
  }

  changes = @in_arm.take() else Changes {}
  @flip_all(changes)
  @in_arm = outer
  changes.variables
}

// What's needed now is what a `return` will need.
pub fn Liveness.mark_return(edit self) {
  claim @needed == old @needed and @goals().at_return == @needed

  @at_return = @needed
  @to_return = none
}

// What's needed now is what each round needs, and all but `added` is also needed after the loop.
// Returns what `end_loop` needs. That has the way to the outer loop's `break` from this one's, as
// the way from here would have all that the innermost loop of a nest uses, again at each level.
internal fn Liveness.begin_loop(edit self, take added: List<Size>) -> LoopExits? {
  proved require every variable in added { variable < @needed.size }
  claim @needed == old @needed
  claim @goals()
    == Goals { ..(old self).goals(), at_continue: @needed, at_break: flipped(@needed, old added) }
  claim exits_are_below(result, @needed.size) and @goals().outside(result) == (old self).goals()

  to_break = Changes { variables: Set.of(added) }
  var outer = @in_loop.take()
  if edit outer is some(exits) { toggle_all(edit exits.to_break, to_break) }
  @in_loop = LoopExits { to_continue: Changes {}, to_break }
  outer
}

// What's needed has to be as it was at `begin_loop`.
internal fn Liveness.end_loop(edit self, take outer: LoopExits?) {
  proved require exits_are_below(outer, @needed.size) and @goals().at_continue == @needed
  claim @needed == old @needed and @goals() == (old self).goals().outside(old outer)

  if @in_loop is some(inner) and edit outer is some(exits) {
    toggle_all(edit exits.to_break, inner.to_break)
  }

  @in_loop = outer
}

// Whether taking the exit would change the need for a variable that has any loans.
internal fn Liveness.changes_lent(self, way: Way, loan_counts: [Size]) -> Bool {
  proved require loan_counts.size == @needed.size
  claim if @goals().at(way) is some(goal) {
    result
      == any variable, count in loan_counts { count > 0 and goal[variable] != @needed[variable] }
  }

  if way is :return {
    if @to_return is some(changes) { return has_lent(changes, loan_counts) }
    for variable, count in loan_counts {
      if count > 0 and @at_return[variable] != @needed[variable] { return true }
    }

    return false
  }

  exits = @in_loop else return false
  has_lent(if way is :continue { exits.to_continue } else { exits.to_break }, loan_counts)
}

fn has_lent(changes: Changes, loan_counts: [Size]) -> Bool {
  proved require are_below(changes, loan_counts.size)

  changes.variables.any(variable => loan_counts[variable] > 0)
}

// Needs just what's needed where the exit leads.
pub fn Liveness.take_exit(edit self, way: Way) {
  claim @goals() == (old self).goals() and if @goals().at(way) is some(goal) { @needed == goal }

  if way is :return { return @take_return() }
  exits = @in_loop else return

  // A `copy` of the set would take time for its spare room too.
  variables = if way is :continue {
    exits.to_continue.variables.keys()
  } else {
    exits.to_break.variables.keys()
  }

  @flip_all(Changes { variables: Set.of(variables) })
}

fn Liveness.take_return(edit self) {
  claim @goals() == (old self).goals() and @needed == @goals().at_return

  if @to_return.take() is some(changes) {
    @flip_all(changes)
  } else {
    for variable in 0..@needed.size {
      invariant every earlier in 0..variable { @needed[earlier] == @at_return[earlier] }

      @set(variable, @at_return[variable])
    }
  }

  @to_return = Changes {}
}
