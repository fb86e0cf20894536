// Which variables some path onward still needs, as the placer goes backward through a tree.
//
// It also knows what's needed where each exit leads, and where the present arm ends. Each of those
// is kept as just the variables that differ, so going there takes time only for what changes.
//
// Each arm and loop of a nest sets some of those aside. They only differ where the tree declares,
// moves or releases a value, so together they take no more memory than the annotated tree does.

import ./tree { Way }

pub type Liveness {
  pub readonly needed: List<Bool>,
  in_arm: Changes? = none,
  at_return: List<Bool>,
  // The changes that lead to each exit, by its `Way`. Those for `continue` and `break` are kept
  // inside a loop. Most functions have no `return`, so its are kept only once one has been taken.
  to_exit: [Changes?; 3] = [none, none, none],
}
  claim @at_return.size == @needed.size and are_below(@in_arm, @needed.size)
  claim every changes in @to_exit { are_below(changes, @needed.size) }
  claim @to_exit[by_return] is none or changed(@needed, @to_exit[by_return]) == @at_return

const by_continue = Int(Way.continue)
const by_break = Int(Way.break)
const by_return = Int(Way.return)

// `room` is the most variables that the set has had since it last gave back its memory.
pub data Changes { variables: Set<Size> = Set(), room: Size = 0 }

// A set this small isn't worth shrinking.
const small_room = 64

// The changes that lead to a loop's exits, while a loop inside it has set them aside.
pub data LoopExits { to_continue: Changes?, to_break: Changes? }

// What's needed at each of those other points, if there is one.
pub spec data Goals { arm: [Bool]?, at_return: [Bool], at_continue: [Bool]?, at_break: [Bool]? }

pub spec fn Liveness.goals(self) -> Goals {
  opaque

  claim result.at_return.size == @needed.size

  Goals {
    arm: changed(@needed, @in_arm),
    at_return: @at_return,
    at_continue: changed(@needed, @to_exit[by_continue]),
    at_break: changed(@needed, @to_exit[by_break]),
  }
}

// The goals around the innermost loop, given the exits that it set aside.
pub spec fn Goals.outside(self, exits: LoopExits) -> Goals {
  Goals {
    ..self,
    at_continue: changed(@at_continue else [], exits.to_continue),
    at_break: changed(@at_break else [], exits.to_break),
  }
}

pub spec fn Goals.at(self, way: Way) -> [Bool]? {
  match way {
    :continue => @at_continue
    :break => @at_break
    :return => @at_return
  }
}

pub spec fn changed(needed: [Bool], changes: Changes?) -> [Bool]? {
  variables = (try changes).variables
  range_list(0, needed.size)
    .map(at => needed[at] != (at <= Size.largest() and variables.has(Size(at))))
}

pub spec fn flipped(needed: [Bool], variables: [Size]) -> [Bool] {
  range_list(0, needed.size).map(at => needed[at] != any variable in variables { variable == at })
}

// The list has, once each, just the variables that are needed in only one of the two.
pub spec fn differ_in(first: [Bool], second: [Bool], variables: [Size]) -> Bool {
  first.size == second.size and every variable: Size {
    variables.count_of(variable) == if first.get(variable) != second.get(variable) { 1 } else { 0 }
  }
}

pub spec fn are_below(changes: Changes?, count: Int) -> Bool {
  if changes?.variables is some(variables) {
    every variable in variables { variable < count }
  } else {
    true
  }
}

pub spec fn exits_are_below(exits: LoopExits, count: Int) -> Bool {
  are_below(exits.to_continue, count) and are_below(exits.to_break, count)
}

pub fn Liveness.new(variable_count: Size) -> Liveness {
  claim result.needed.size == variable_count and every is_needed in result.needed { not is_needed }

  needed = List.filled(variable_count, false)
  Liveness { needed, at_return: needed }
}

pub fn Liveness.has(self, variable: Size) -> Bool { @needed.get(variable) == true }

internal fn Liveness.set(edit self, variable: Size, is_needed: Bool) {
  proved require variable < @needed.size
  claim @needed == (old @needed).with_item_at(variable, is_needed)
    and @goals() == (old self).goals()

  if @needed[variable] != is_needed { @flip(variable) }
}

fn Liveness.flip(edit self, variable: Size) {
  proved require variable < @needed.size
  claim @needed == (old @needed).with_item_at(variable, not (old @needed)[variable])
  claim @goals() == (old self).goals()

  if edit @in_arm is some(changes) { toggle(edit changes, variable) }
  if edit @to_exit[by_continue] is some(changes) { toggle(edit changes, variable) }
  if edit @to_exit[by_break] is some(changes) { toggle(edit changes, variable) }
  if edit @to_exit[by_return] is some(changes) { toggle(edit changes, variable) }
  @needed[variable] = not @needed[variable]
}

// Being inline, this makes `flip` too large to be inlined in its turn. That keeps the frames of the
// placer's recursion small, and so lets the stack hold deeper trees.
inline fn toggle(edit changes: Changes, variable: Size) {
  claim every other: Size {
    changes.variables.has(other) == ((old changes).variables.has(other) != (other == variable))
  }

  if changes.variables.add(variable) { return }
  changes.room = max(changes.room, changes.variables.size)
  changes.variables.swap_remove(variable)
  if changes.room > max(4 * changes.variables.size, small_room) {
    changes.variables.shrink_to_fit()
    changes.room = changes.variables.size
  }
}

// Has the changes lead to the same needs as before, but from where `step` leads.
fn toggle_all(edit changes: Changes, step: Changes) {
  claim every variable: Size {
    changes.variables.has(variable)
      == ((old changes).variables.has(variable) != step.variables.has(variable))
  }

  for variable in step.variables { toggle(edit changes, variable) }
}

// Returns what `undo_arm` needs.
pub fn Liveness.begin_arm(edit self) -> Changes? {
  claim @needed == old @needed and @goals() == Goals { ..(old self).goals(), arm: @needed }
  claim are_below(result, @needed.size) and changed(@needed, result) == (old self).goals().arm

  replace(edit @in_arm, Changes {})
}

// Goes back to what was needed as the arm was begun, and returns the variables that this changes.
internal fn Liveness.undo_arm(edit self, take outer: Changes?) -> Set<Size> {
  proved require @goals().arm is not none and are_below(outer, @needed.size)
  claim (old self).goals().arm == @needed and @needed.size == old @needed.size
  claim @goals() == Goals { ..(old self).goals(), arm: changed(@needed, old outer) }
  claim every variable: Size {
    result.has(variable) == (@has(variable) != (old self).has(variable))
  }

  changes = @in_arm.take() else Changes {}
  for variable in changes.variables {
    invariant every at, is_needed in @needed {
      is_needed == ((old @needed)[at] != (changes.variables.has(at) and not _rest.has(at)))
    }

    @flip(variable)
  }

  @in_arm = outer
  changes.variables
}

// What's needed now is what a `return` will need.
pub fn Liveness.mark_return(edit self) {
  claim @needed == old @needed and @goals().at_return == @needed

  @at_return = @needed
  @to_exit[by_return] = none
}

// What's needed now is what each round needs, and all but `added` is also needed after the loop.
// Returns what `end_loop` needs. That has the way to the outer loop's `break` from this one's, as
// the way from here would have all that the innermost loop of a nest uses, again at each level.
internal fn Liveness.begin_loop(edit self, take added: List<Size>) -> LoopExits {
  proved require every variable in added { variable < @needed.size }
  claim @needed == old @needed
  claim @goals()
    == Goals { ..(old self).goals(), at_continue: @needed, at_break: flipped(@needed, old added) }
  claim exits_are_below(result, @needed.size) and @goals().outside(result) == (old self).goals()

  to_break = Changes { variables: Set.of(added) }
  var outer = LoopExits {
    to_continue: replace(edit @to_exit[by_continue], Changes {}),
    to_break: @to_exit[by_break].take(),
  }

  if edit outer.to_break is some(changes) { toggle_all(edit changes, to_break) }
  @to_exit[by_break] = to_break
  outer
}

// What's needed has to be as it was at `begin_loop`.
internal fn Liveness.end_loop(edit self, take outer: LoopExits) {
  proved require exits_are_below(outer, @needed.size) and @goals().at_continue == @needed
  proved require @goals().at_break is not none
  claim @needed == old @needed and @goals() == (old self).goals().outside(old outer)

  if @to_exit[by_break] is some(inner) and edit outer.to_break is some(changes) {
    toggle_all(edit changes, inner)
  }

  @to_exit[by_continue] = take outer.to_continue
  @to_exit[by_break] = take outer.to_break
}

// Returns the variables that are needed either here or where the exit leads, but not both.
internal fn Liveness.changes_to(self, way: Way) -> List<Size> {
  proved require @goals().at(way) is not none
  claim @goals().at(way) is some(goal) and differ_in(@needed, goal, result)

  if @to_exit[Int(way)] is some(changes) {
    proof keys_are_the_changes(@needed, changes)
    return changes.variables.keys()
  }

  // This is the first `return`.
  var differing = List<Size>()
  for variable, is_needed in @needed {
    invariant differ_in(@needed[..variable], @at_return[..variable], differing)

    if is_needed != @at_return[variable] { differing.push(variable) }
  }

  differing
}

proof fn keys_are_the_changes(needed: [Bool], changes: Changes) {
  require are_below(changes, needed.size)
  claim changed(needed, changes) is some(goal) and differ_in(needed, goal, changes.variables.keys())

  prove every variable: Size {
    changes.variables.keys().count_of(variable)
      == if changes.variables.has(variable) { 1 } else { 0 }
  }
}

// Needs just what's needed where the exit leads.
internal fn Liveness.take_exit(edit self, way: Way) {
  proved require @goals().at(way) is not none
  claim @goals() == (old self).goals() and @goals().at(way) == @needed

  @take_exit_with(way, @changes_to(way))
}

// The same, for a caller that has already asked for the exit's changes.
internal fn Liveness.take_exit_with(edit self, way: Way, changes: [Size]) {
  proved require @goals().at(way) is some(goal) and differ_in(@needed, goal, changes)
  claim @goals() == (old self).goals() and @goals().at(way) == @needed

  // This exit's own changes will all be undone, so the flips needn't keep them up.
  @to_exit[Int(way)] = none
  for done, variable in changes {
    invariant differ_in(old @needed, @needed, changes[..done])

    @flip(variable)
  }

  @to_exit[Int(way)] = Changes {}
}
