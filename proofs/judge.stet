// The bridge between the code and the machine in safety.stet. The judge takes the machine's steps,
// but goes through all the arms of a branch and just one round of a loop, and has paths that meet
// be alike. The checker is proved to agree with it, and soundness.stet shows that what it accepts
// is safe on every path.
//
// Its state is none once anything has gone wrong.

import ../exits { Seal, Setting, are_distinct, fresh }
import ../results { can_mix, strictest }
import ../safety {
  Slot, end_loans, end_scope, give_up, give_up_all, give_up_hidden, holds_just_loans,
  holds_only_borrowed, kind_of_copy, lend, new_slot, on_entry, position, round_slots, slot_of,
  unwound,
}
import ../scope { have_distinct_names }
import ../tree {
  Argument, Arm, Block, Branch, Call, Expr, Function, Kind, Loop, LoopVariable, Name, Statement,
}

// `head` has the slots outside the innermost loop as it began, and `met` has them after its breaks
// so far. Each is empty if there's no such thing.
pub spec data Flow { setting: Setting, head: [Slot], met: [Slot] }

pub spec data State { slots: [Slot], flow: Flow }

// What never yields has no kind, and leaves no slots.
pub spec data End { state: State, kind: Kind? }

pub spec data Lending { state: State, loans: [Int] }

// Some values, or the arms that yield.
pub spec data Yielded { state: State, kinds: [Kind] }

pub spec fn starting(slots: [Slot]) -> State {
  State { slots, flow: Flow { setting: fresh(), head: [], met: [] } }
}

pub spec fn gone(flow: Flow) -> End { End { state: State { slots: [], flow }, kind: none } }

pub spec fn State.having(self, slots: [Slot]) -> State { State { ..self, slots } }

pub spec fn Flow.sealed(self, seal: Seal) -> Flow {
  Flow { ..self, setting: @setting.sealed(seal) }
}

pub spec fn State.sealed(self, seal: Seal) -> State { State { ..self, flow: @flow.sealed(seal) } }

pub spec fn State.seal(self) -> Seal { @flow.setting.seal }

pub spec fn is_accepted(function: Function) -> Bool {
  start = starting(function.parameters.map(parameter => on_entry(parameter)))
  have_distinct_names(function.parameters)
    and judge_block(function.body, start) is some(end)
    and if end.kind is some(kind) {
      end.state.flow.setting.after_return(kind) is not none
        and holds_just_loans(end.state.slots, function.parameters)
    }
}

pub spec fn judge_block(block: Block, state: State?) -> End? {
  outer = try state
  judge_scope(judge_expr(block.result, judge_statements(block.statements, state)), outer.slots.size)
}

// Ends all but the outermost `count` variables.
pub spec fn judge_scope(inner: End?, count: Int) -> End? {
  end = try inner
  if end.kind is none { return end }
  End { ..end, state: end.state.having(end_scope(end.state.slots, count)) } catch _ { none }
}

pub spec fn judge_statements(statements: [Statement], state: State?) -> State? {
  claim if state is none { result is none }

  if statements.size == 0 { return state }
  judge_statements(statements[1..], judge_statement(statements[0], state))
}

pub spec fn judge_statement(statement: Statement, state: State?) -> State? {
  before = try state
  match statement {
    :bind(name, value) => judge_binding(name, value, state)
    :release(name) => before.having(give_up(before.slots, name)) catch _ { none }
    :release_hidden(name, hiders) => before.having(
      give_up_hidden(before.slots, name, hiders)
    ) catch _ {
      none
    }
  }
}

pub spec fn judge_binding(name: Name, value: Expr, state: State?) -> State? {
  next = try judge_expr(value, state)
  next.state.having(next.state.slots + [new_slot(name, try next.kind)])
}

pub spec fn judge_expr(expr: Expr, state: State?) -> End? {
  before = try state
  match expr {
    :variable(name) => if slot_of(before.slots, name) returns slot and slot.kind is :plain {
      End { state: before, kind: :plain }
    } else {
      none
    }
    :moved(name) => judge_move(name, state)
    :copied(name) => End {
      state: before,
      kind: kind_of_copy(slot_of(before.slots, name)),
    } catch _ {
      none
    }
    :block(block) => judge_block(block, state)
    :call(call) => judge_call(call, state)
    :branch(branch) => judge_branch(branch, state)
    :loop(looped) => judge_loop(looped, state)
    :continue(next) =>
      judge_continue(completed(judge_values(next.values, no_values(before)), before))
    :break(exit) => judge_break(judge_expr(exit.value, state))
    :return(exit) => judge_return(judge_expr(exit.value, state))
  }
}

pub spec fn judge_move(name: Name, state: State?) -> End? {
  before = try state
  End {
    state: before.having(give_up(before.slots, name)),
    kind: slot_of(before.slots, name).kind,
  } catch _ {
    none
  }
}

pub spec fn judge_call(call: Call, state: State?) -> End? {
  outer = try state
  ready = judge_arguments(call.arguments, Lending { state: outer, loans: [] })
  returned = try judge_releases(call.releases, judge_loans_end(ready))
  judge_scope(End { state: returned.sealed(outer.seal()), kind: call.kind }, outer.slots.size)
}

pub spec fn judge_loans_end(lending: Lending?) -> State? {
  ready = try lending
  ready.state.having(end_loans(ready.state.slots, ready.loans)) catch _ { none }
}

pub spec fn judge_releases(names: [Name], state: State?) -> State? {
  before = try state
  before.having(give_up_all(before.slots, names)) catch _ { none }
}

pub spec fn judge_arguments(arguments: [Argument], lending: Lending?) -> Lending? {
  before = try lending
  if arguments.size == 0 { return before }
  next = try judge_listed(arguments[0], before.state)
  judge_arguments(arguments[1..], Lending { state: next.state, loans: before.loans + next.loans })
}

// A call's argument waits if it's consumed, which a branch's subject doesn't.
pub spec fn judge_listed(argument: Argument, state: State?) -> Lending? {
  :consume(value) = argument else return judge_argument(argument, state)
  Lending { state: (try judge_waiting(value, state)).state, loans: [] }
}

pub spec fn judge_waiting(value: Expr, state: State?) -> End? {
  next = try judge_expr(value, state)
  End { ..next, state: next.state.sealed(next.state.flow.setting.waiting(try next.kind).seal) }
}

pub spec fn judge_argument(argument: Argument, state: State?) -> Lending? {
  before = try state
  match argument {
    :consume(value) => {
      next = try judge_expr(value, state)
      if next.kind is none { none } else { Lending { state: next.state, loans: [] } }
    }
    :borrow(:variable(name)) => judge_loan(before, position(before.slots, name)) catch _ { none }
    :borrow(value) => {
      next = try judge_expr(value, state)
      if next.kind == :plain { Lending { state: next.state, loans: [] } } else { none }
    }
    :borrow_as(value, name) => {
      next = try judge_binding(name, value, state)
      judge_loan(next, next.slots.size - 1)
    }
  }
}

pub spec fn judge_loan(state: State, at: Int) -> Lending? {
  Lending { state: state.having(lend(state.slots, at)), loans: [at] } catch _ { none }
}

pub spec fn judge_branch(branch: Branch, state: State?) -> End? {
  outer = try state
  tested = judge_loans_end(judge_argument(branch.subject, state))
  judge_scope(judge_fork(branch.arms, tested), outer.slots.size)
}

pub proof fn arm_is_refused(arms: [Arm], at: Int, state: State) {
  require 0 <= at < arms.size
  claim if judge_arms(arms, state) is not none {
    judge_arms(arms[..at], state) is some(earlier)
      and judge_block(arms[at].body, earlier.state.having(state.slots)) is not none
  }

  if at < arms.size - 1 { arm_is_refused(arms[..arms.size - 1], at, state) }
}

pub spec fn judge_fork(arms: [Arm], state: State?) -> End? {
  joined = try judge_arms(arms, try state)
  if arms.size == 0 or not can_mix(joined.kinds) { return none }
  End { state: joined.state, kind: strictest(joined.kinds) }
}

// Each arm starts with the same slots, but sees the exits of those before it.
pub spec fn judge_arms(arms: [Arm], state: State) -> Yielded? {
  if arms.size == 0 { return Yielded { state: state.having([]), kinds: [] } }
  earlier = try judge_arms(arms[..arms.size - 1], state)
  join(earlier, judge_block(arms[arms.size - 1].body, earlier.state.having(state.slots)))
}

pub spec fn join(earlier: Yielded, arm: End?) -> Yielded? {
  end = try arm
  kind = end.kind else return Yielded { ..earlier, state: end.state.having(earlier.state.slots) }
  if earlier.kinds.size > 0 and end.state.slots != earlier.state.slots { return none }
  Yielded { state: end.state, kinds: earlier.kinds + [kind] }
}

pub spec fn no_values(state: State) -> Yielded { Yielded { state, kinds: [] } }

// Once a list is complete, none of its values is waiting any more.
pub spec fn completed(values: Yielded?, outer: State) -> Yielded? {
  ready = try values
  Yielded { ..ready, state: ready.state.sealed(outer.seal()) }
}

pub spec fn judge_value(value: Expr, earlier: Yielded?) -> Yielded? {
  before = try earlier
  next = try judge_waiting(value, before.state)
  Yielded { state: next.state, kinds: before.kinds + [try next.kind] }
}

pub spec fn judge_values(values: [Expr], earlier: Yielded?) -> Yielded? {
  claim if earlier is none { result is none }

  if values.size == 0 {
    earlier
  } else {
    judge_values(values[1..], judge_value(values[0], earlier))
  }
}

pub spec fn judge_firsts(variables: [LoopVariable], earlier: Yielded?) -> Yielded? {
  claim if result is some(all) {
    earlier is some(before) and all.kinds.size == before.kinds.size + variables.size
  }

  if variables.size == 0 { return earlier }
  judge_firsts(variables[1..], judge_value(variables[0].first, earlier))
}

pub proof fn firsts_are_values(variables: [LoopVariable], values: [Expr], earlier: Yielded?) {
  require variables.size == values.size,
    every at, variable in variables { variable.first == values[at] }
  claim judge_firsts(variables, earlier) == judge_values(values, earlier)

  if values.size > 0 {
    firsts_are_values(variables[1..], values[1..], judge_value(values[0], earlier))
  }
}

pub spec fn judge_loop(looped: Loop, state: State?) -> End? {
  outer = try state
  if not are_distinct(looped.variables) { return none }
  ready = try completed(judge_firsts(looped.variables, no_values(outer)), outer)
  start = first_round(looped.variables, ready.state, ready.kinds)
  after_loop(ready.state.flow, judge_round_end(judge_block(looped.body, start)))
}

pub spec fn first_round(variables: [LoopVariable], outer: State, kinds: [Kind]) -> State {
  State {
    slots: outer.slots + round_slots(variables, kinds),
    flow: Flow { setting: outer.flow.setting.entering(kinds), head: outer.slots, met: [] },
  }
}

// The body's result counts as a `break`.
pub spec fn judge_round_end(body: End?) -> End? {
  if (try body).kind is none { body } else { judge_break(body) }
}

pub spec fn after_loop(outer: Flow, round: End?) -> End? {
  inner = (try round).state.flow
  flow = Flow { ..outer, setting: outer.setting.leaving(inner.setting) }
  End { state: State { slots: inner.met, flow }, kind: inner.setting.breaks }
}

pub spec fn judge_continue(values: Yielded?) -> End? {
  ready = try values
  flow = ready.state.flow
  is_ready = flow.setting.can_continue(ready.kinds)
    and unwound(ready.state.slots, flow.head) returns slots
    and slots == flow.head
  if is_ready { gone(flow) } else { none }
}

pub spec fn judge_break(value: End?) -> End? {
  ready = try value
  flow = ready.state.flow
  setting = try flow.setting.after_break(try ready.kind)
  met = unwound(ready.state.slots, flow.head) catch _ { return none }
  is_alike = if flow.setting.breaks is none {
    holds_no_more(met, flow.head)
  } else {
    met == flow.met
  }

  if is_alike { gone(Flow { ..flow, setting, met }) } else { none }
}

// No tree can get a value back into a variable, but it's easier to ask for this than to prove it.
pub spec fn holds_no_more(slots: [Slot], earlier: [Slot]) -> Bool {
  slots.size == earlier.size and every at, slot in slots { not slot.is_held or earlier[at].is_held }
}

pub spec fn judge_return(value: End?) -> End? {
  ready = try value
  setting = try ready.state.flow.setting.after_return(try ready.kind)
  if holds_only_borrowed(ready.state.slots) {
    gone(Flow { ..ready.state.flow, setting })
  } else {
    none
  }
}
