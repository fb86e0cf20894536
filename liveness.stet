// Which variables some path onward still needs, as the placer goes backward through a tree.
//
// It also knows what's needed where each exit leads, and where the present arm ends. Each of those
// is kept as just the variables that differ, so going there takes time only for what changes.

import ./tree { Way }

pub type Liveness {
  needed: List<Bool>,
  in_arm: Changes? = none,
  at_return: List<Bool>,
  to_return: Changes? = none,  // Most functions never ask for this, and so don't pay for it.
  round: Round? = none,
}

pub type Changes = Set<Size>

pub data Round { to_continue: Changes, to_break: Changes }

pub fn Liveness.new(variable_count: Size) -> Liveness {
  Liveness {
    needed: List.filled(variable_count, false),
    at_return: List.filled(variable_count, false),
  }
}

pub fn Liveness.has(self, variable: Size) -> Bool { @needed.get(variable) == true }

pub fn Liveness.set(edit self, variable: Size, is_needed: Bool) {
  if @needed[variable] != is_needed { @flip(variable) }
}

fn Liveness.flip(edit self, variable: Size) {
  @needed[variable] = not @needed[variable]
  if edit @in_arm is some(changes) { toggle(edit changes, variable) }
  if edit @to_return is some(changes) { toggle(edit changes, variable) }
  if edit @round is some(round) {
    toggle(edit round.to_continue, variable)
    toggle(edit round.to_break, variable)
  }
}

fn toggle(edit changes: Changes, variable: Size) {
  if not changes.add(variable) { changes.swap_remove(variable) }
}

fn Liveness.flip_all(edit self, variables: [Size]) {
  for variable in variables { @flip(variable) }
}

// Returns what `undo_arm` needs.
pub fn Liveness.begin_arm(edit self) -> Changes? { replace(edit @in_arm, Set()) }

// Goes back to what was needed as the arm was begun, and returns the variables that this changes.
pub fn Liveness.undo_arm(edit self, take outer: Changes?) -> List<Size> {
  changed = (@in_arm.take() else Set()).into_list()
  @flip_all(changed)
  @in_arm = outer
  changed
}

// What's needed now is what a `return` will need.
pub fn Liveness.mark_return(edit self) {
  @at_return = @needed
  @to_return = none
}

// What's needed now is what each round needs, and all but `added` is also needed after the loop.
// Returns what `leave_loop` needs.
pub fn Liveness.enter_loop(edit self, added: [Size]) -> Round? {
  replace(edit @round, Round { to_continue: Set(), to_break: Set.of(added) })
}

// What's needed has to be as it was at `enter_loop`.
pub fn Liveness.leave_loop(edit self, take outer: Round?) { @round = outer }

// Needs just what's needed where the exit leads.
pub fn Liveness.take_exit(edit self, way: Way) {
  if way is :return { return @take_return() }
  round = @round else return
  @flip_all(if way is :continue { round.to_continue.keys() } else { round.to_break.keys() })
}

fn Liveness.take_return(edit self) {
  if @to_return.take() is some(changes) {
    @flip_all(changes.into_list())
  } else {
    for variable, is_needed in copy @at_return { @set(variable, is_needed) }
  }

  @to_return = Set()
}
