// What it means for an annotated tree to be safe: a machine runs one path through it, and fails if
// that does harm. These terms are what `verify` and `place` are proved against. They're never run,
// and they call none of the package's code, so they find names and kinds for themselves.
//
// A value on its way from an expression to what consumes it has no slot, since the shape of the
// tree gives it just one consumer. The exceptions are a borrowed temporary that has no name, and a
// value that's still waiting for its consumer when an exit leaves from a later argument.

import ./tree {
  Argument, Block, Branch, Call, Expr, Function, Kind, Loop, LoopVariable, Name, Parameter,
  Statement,
}

pub type Harm =
  | meaningless
  | used_after_given_up
  | given_up_while_borrowed
  | leaked
  | two_owners
  | uncopyable_copied

// A variable. It's held while it owns a value, which a plain one never does.
pub spec data Slot {
  name: Text,
  kind: Kind,
  is_held: Bool,
  loans: Int,
  is_borrowed: Bool,  // It's a parameter that the caller keeps.
}

// Each branch that's reached takes its arm from the front of the choices, so any path can be had.
// A path may never end, so it's followed until some loop has run `rounds` rounds in a row.
pub spec data Run { slots: List<Slot>, choices: List<Int>, rounds: Int }

// The ways that a path can leave an expression without a value, and without harm.
pub spec type Jump = broke(Run, Kind) | continued(Run, List<Kind>) | returned | cut_short

pub spec fn is_safe_on_every_path(function: Function) -> Bool {
  every choices: List<Size> {
    every rounds: Size { run_function(function, choices, rounds) succeeds }
  }
}

// Returns whether the path came to an end.
pub spec fn run_function(function: Function, choices: [Int], rounds: Int) -> Bool fails Harm {
  start = Run { slots: function.parameters.map(parameter => on_entry(parameter)), choices, rounds }
  (end, _) = run_block(function.body, start) catch Jump(jump) {
    if jump is :broke(_, _) | :continued(_, _) { fail Harm.meaningless }
    return jump is :returned
  }

  if not holds_just_loans(end.slots, function.parameters) { fail Harm.leaked }
  true
}

// A borrowed parameter is on loan from the caller for the whole body.
pub spec fn is_lent(parameter: Parameter) -> Bool {
  parameter.mode is :borrow and parameter.kind is not :plain
}

pub spec fn on_entry(parameter: Parameter) -> Slot {
  Slot {
    ..new_slot(parameter.name, parameter.kind),
    loans: if is_lent(parameter) { 1 } else { 0 },
    is_borrowed: parameter.mode is :borrow,
  }
}

pub spec fn holds_just_loans(slots: [Slot], parameters: [Parameter]) -> Bool {
  slots.size == parameters.size and every at, parameter in parameters {
    slots[at].is_held == is_lent(parameter) and slots[at].loans == on_entry(parameter).loans
  }
}

pub spec fn run_block(block: Block, run: Run) -> (Run, Kind) fails Harm | Jump {
  (end, kind) = run_expr(block.result, run_statements(block.statements, run))
  (Run { ..end, slots: end_scope(end.slots, run.slots.size) }, kind)
}

pub spec fn run_statements(statements: [Statement], run: Run) -> Run fails Harm | Jump {
  if statements.size == 0 { return run }
  run_statements(statements[1..], match statements[0] {
    :bind(name, value) => run_binding(name, value, run)
    :release(name) => Run { ..run, slots: give_up(run.slots, name) }
    :release_hidden(name, hiders) => Run { ..run, slots: give_up_hidden(run.slots, name, hiders) }
  })
}

pub spec fn run_binding(name: Name, value: Expr, run: Run) -> Run fails Harm | Jump {
  (next, kind) = run_expr(value, run)
  Run { ..next, slots: next.slots + [new_slot(name, kind)] }
}

// Returns the kind of the value that this path yields.
pub spec fn run_expr(expr: Expr, run: Run) -> (Run, Kind) fails Harm | Jump {
  match expr {
    :variable(name) => {
      if slot_of(run.slots, name).kind is not :plain { fail Harm.two_owners }
      (run, :plain)
    }
    :moved(name) => (Run { ..run, slots: give_up(run.slots, name) }, slot_of(run.slots, name).kind)
    :copied(name) => (run, kind_of_copy(slot_of(run.slots, name)))
    :block(block) => run_block(block, run)
    :call(call) => (run_call(call, run), call.kind)
    :branch(branch) => run_branch(branch, run)
    :loop(looped) => {
      (ready, kinds) = run_firsts(looped.variables, run, [])
      run_rounds(looped, ready, kinds, run.rounds)
    }
    :continue(next) => {
      (ready, kinds) = run_values(next.values, run, [])
      fail Jump.continued(ready, kinds)
    }
    :break(exit) => {
      (ready, kind) = run_expr(exit.value, run)
      fail Jump.broke(ready, kind)
    }
    :return(exit) => {
      if not holds_only_borrowed(run_expr(exit.value, run).0.slots) { fail Harm.leaked }
      fail Jump.returned
    }
  }
}

pub spec fn holds_only_borrowed(slots: [Slot]) -> Bool {
  every slot in slots { not slot.is_held or slot.is_borrowed }
}

// Each round gets the very values that were passed to it, and ends all of its own variables.
pub spec fn run_rounds(looped: Loop, run: Run, kinds: [Kind], left: Int) -> (Run, Kind)
    fails Harm | Jump {
  if left <= 0 { fail Jump.cut_short }
  if kinds.size != looped.variables.size { fail Harm.meaningless }
  start = Run { ..run, slots: run.slots + round_slots(looped.variables, kinds) }
  (end, kind) = run_block(looped.body, start) catch Jump(jump) {
    match jump {
      :broke(stopped, kind) => (stopped, kind)
      :continued(stopped, next) => {
        again = Run { ..stopped, slots: unwound(stopped.slots, run.slots) }
        return run_rounds(looped, again, next, left - 1)
      }
      :returned | :cut_short => fail jump
    }
  }

  (Run { ..end, slots: unwound(end.slots, run.slots) }, kind)
}

// A round ends its own variables, and the loans of any calls that it has left. So the loans that
// remain are those that were open at the loop's head.
pub spec fn unwound(slots: [Slot], head: [Slot]) -> [Slot] fails Harm {
  outer = end_scope(slots, head.size)
  range_list(0, head.size)
    .map(at => Slot { ..outer[at], loans: if outer[at].is_held { head[at].loans } else { 0 } })
}

pub spec fn round_slots(variables: [LoopVariable], kinds: [Kind]) -> [Slot] {
  range_list(0, min(variables.size, kinds.size)).map(at => new_slot(variables[at].name, kinds[at]))
}

pub spec fn run_firsts(variables: [LoopVariable], run: Run, kinds: [Kind]) -> (Run, [Kind])
    fails Harm | Jump {
  if variables.size == 0 { return (run, kinds) }
  (next, kind) = run_operand(variables[0].first, run, kinds)
  run_firsts(variables[1..], next, kinds + [kind])
}

pub spec fn run_values(values: [Expr], run: Run, kinds: [Kind]) -> (Run, [Kind]) fails Harm | Jump {
  if values.size == 0 { return (run, kinds) }
  (next, kind) = run_operand(values[0], run, kinds)
  run_values(values[1..], next, kinds + [kind])
}

// `waiting` has the kinds of the earlier values, which are yet to be consumed.
pub spec fn run_operand(value: Expr, run: Run, waiting: [Kind]) -> (Run, Kind) fails Harm | Jump {
  run_expr(value, run) catch Jump(jump) {
    if drops_a_value(jump, waiting) { fail Harm.leaked }
    fail jump
  }
}

pub spec fn drops_a_value(jump: Jump, waiting: [Kind]) -> Bool {
  jump is not :cut_short and any kind in waiting { kind is not :plain }
}

pub spec fn run_call(call: Call, run: Run) -> Run fails Harm | Jump {
  (ready, loans) = run_arguments(call.arguments, run, [], [])
  returned = give_up_all(end_loans(ready.slots, loans), call.releases)
  Run { ..ready, slots: end_scope(returned, run.slots.size) }
}

pub spec fn run_branch(branch: Branch, run: Run) -> (Run, Kind) fails Harm | Jump {
  if branch.arms.size == 0 { fail Harm.meaningless }
  (ready, loans) = run_argument(branch.subject, run)
  tested = Run {
    ..ready,
    slots: end_loans(ready.slots, loans),
    choices: later_choices(ready.choices),
  }

  (end, kind) = run_block(branch.arms[chosen(ready.choices, branch.arms.size)].body, tested)
  (Run { ..end, slots: end_scope(end.slots, run.slots.size) }, kind)
}

pub spec fn chosen(choices: [Int], arm_count: Int) -> Int {
  if choices.size > 0 and 0 <= choices[0] < arm_count { choices[0] } else { 0 }
}

pub spec fn later_choices(choices: [Int]) -> [Int] {
  if choices.size > 0 { choices[1..] } else { [] }
}

// A loan is the position of the slot that's lent.
pub spec fn run_arguments(
  arguments: [Argument],
  run: Run,
  loans: [Int],
  waiting: [Kind],
) -> (Run, [Int]) fails Harm | Jump {
  if arguments.size == 0 { return (run, loans) }
  if arguments[0] is :consume(value) {
    (next, kind) = run_operand(value, run, waiting)
    return run_arguments(arguments[1..], next, loans, waiting + [kind])
  }

  (next, opened) = run_argument(arguments[0], run) catch Jump(jump) {
    if drops_a_value(jump, waiting) { fail Harm.leaked }
    fail jump
  }

  run_arguments(arguments[1..], next, loans + opened, waiting)
}

pub spec fn run_argument(argument: Argument, run: Run) -> (Run, [Int]) fails Harm | Jump {
  match argument {
    :consume(value) => (run_expr(value, run).0, [])
    :borrow(:variable(name)) => {
      at = position(run.slots, name)
      (Run { ..run, slots: lend(run.slots, at) }, [at])
    }
    :borrow(value) => {
      (next, kind) = run_expr(value, run)
      if kind is not :plain { fail Harm.leaked }
      (next, [])
    }
    :borrow_as(value, name) => {
      next = run_binding(name, value, run)
      (Run { ..next, slots: lend(next.slots, next.slots.size - 1) }, [next.slots.size - 1])
    }
  }
}

pub spec fn new_slot(name: Name, kind: Kind) -> Slot {
  Slot { name: name.text, kind, is_held: kind is not :plain, loans: 0, is_borrowed: false }
}

pub spec fn position(slots: [Slot], name: Name) -> Int fails Harm {
  slots.find_last_where(slot => slot.name == name.text) else fail :meaningless
}

pub spec fn hidden_position(slots: [Slot], name: Name, hiders: Int) -> Int fails Harm {
  claim if succeeds { 0 <= result < slots.size }

  at = position(slots, name)
  if hiders <= 0 { at } else { hidden_position(slots[..at], name, hiders - 1) }
}

pub spec fn slot_of(slots: [Slot], name: Name) -> Slot fails Harm { slots[position(slots, name)] }

pub spec fn kind_of_copy(slot: Slot) -> Kind fails Harm {
  if slot.kind is :uncopyable { fail :uncopyable_copied }
  if slot.kind is :copyable and not slot.is_held { fail :used_after_given_up }
  slot.kind
}

pub spec fn give_up(slots: [Slot], name: Name) -> [Slot] fails Harm {
  give_up_hidden(slots, name, 0)
}

pub spec fn give_up_hidden(slots: [Slot], name: Name, hiders: Int) -> [Slot] fails Harm {
  at = hidden_position(slots, name, hiders)
  if slots[at].kind is :plain { fail :meaningless }
  if not slots[at].is_held { fail :used_after_given_up }
  if slots[at].loans > 0 { fail :given_up_while_borrowed }
  slots.with_item_at(at, Slot { ..slots[at], is_held: false })
}

pub spec fn give_up_all(slots: [Slot], names: [Name]) -> [Slot] fails Harm {
  if names.size == 0 { slots } else { give_up_all(give_up(slots, names[0]), names[1..]) }
}

pub spec fn lend(slots: [Slot], at: Int) -> [Slot] fails Harm { change_loans(slots, at, 1) }

pub spec fn end_loans(slots: [Slot], loans: [Int]) -> [Slot] fails Harm {
  if loans.size == 0 { slots } else { end_loans(change_loans(slots, loans[0], -1), loans[1..]) }
}

// A value has to be there as it's lent, and still there when the operation reads it.
pub spec fn change_loans(slots: [Slot], at: Int, change: Int) -> [Slot] fails Harm {
  slot = slots.get(at) else fail :meaningless
  if slot.kind is :plain { return slots }
  if not slot.is_held { fail :used_after_given_up }
  if slot.loans + change < 0 { fail :meaningless }
  slots.with_item_at(at, Slot { ..slot, loans: slot.loans + change })
}

// Ends all but the outermost `count` variables.
pub spec fn end_scope(slots: [Slot], count: Int) -> [Slot] fails Harm {
  if not 0 <= count <= slots.size { fail :meaningless }
  if any at in count..slots.size { slots[at].is_held } { fail :leaked }
  slots[..count]
}
