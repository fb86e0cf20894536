// Why what the judge accepts is safe on every path. Wherever a path goes, the machine's slots are
// those that the judge had there, and each jump is one that the judge has allowed for.

import ../exits { all_suit }
import ../results { suits }
import ../safety {
  Harm, Jump, Run, Slot, change_loans, chosen, end_loans, end_scope, give_up, give_up_all,
  give_up_hidden, hidden_position, is_safe_on_every_path, later_choices, on_entry, position,
  round_slots, run_argument, run_arguments, run_binding, run_block, run_branch, run_call, run_expr,
  run_firsts, run_function, run_operand, run_rounds, run_statements, run_values, unwound,
}
import ../tree {
  Argument, Arm, Block, Branch, Call, Expr, Function, Kind, Loop, LoopVariable, Name, Statement,
}
import ./judge {
  End, Flow, Lending, State, Yielded, after_loop, completed, first_round, is_accepted,
  judge_argument, judge_arguments, judge_arms, judge_binding, judge_block, judge_branch, judge_call,
  judge_expr, judge_firsts, judge_listed, judge_loop, judge_round_end, judge_statement,
  judge_statements, judge_value, judge_values, no_values, starting,
}

// The judge calls a value uncopyable if it's so on any path, so one path may find it copyable.
spec fn covers(judged: [Slot], actual: [Slot]) -> Bool {
  judged.size == actual.size and every at, slot in judged {
    suits(actual[at].kind, slot.kind) and actual[at] == Slot { ..slot, kind: actual[at].kind }
  }
}

spec fn yields(end: End, run: Run, kind: Kind) -> Bool {
  end.kind is some(judged) and suits(kind, judged) and covers(end.state.slots, run.slots)
}

spec fn allows(flow: Flow, jump: Jump) -> Bool {
  match jump {
    :broke(run, kind) => flow.setting.round is not none
      and flow.setting.seal is not :against_all
      and flow.setting.breaks is some(judged)
      and suits(kind, judged)
      and unwound(run.slots, flow.head) returns slots
      and covers(flow.met, slots)
    :continued(run, kinds) => flow.setting.can_continue(kinds)
      and unwound(run.slots, flow.head) returns slots
      and covers(flow.head, slots)
    :returned => flow.setting.seal is :open
    :cut_short => true
  }
}

// Nothing can jump past an owned value that's waiting.
spec fn guards(state: State, waiting: [Kind]) -> Bool {
  state.seal() is :against_all or every kind in waiting { kind is :plain }
}

// The later flow allows each jump that the earlier one does.
spec fn grows(flow: Flow, later: Flow) -> Bool {
  later.head == flow.head
    and later.setting.round == flow.setting.round
    and later.setting.seal == flow.setting.seal
    and if flow.setting.breaks is some(kind) {
      later.met == flow.met and later.setting.breaks is some(wider) and suits(kind, wider)
    }
}

proof fn block_grows(block: Block, state: State) {
  claim if judge_block(block, state) is some(end) { grows(state.flow, end.state.flow) }

  statements_grow(block.statements, state)
  if judge_statements(block.statements, state) is some(inner) { expr_grows(block.result, inner) }
}

proof fn statements_grow(statements: [Statement], state: State) {
  claim if judge_statements(statements, state) is some(end) { grows(state.flow, end.flow) }

  if statements.size > 0 and judge_statement(statements[0], state) is some(next) {
    if statements[0] is :bind(_, value) { expr_grows(value, state) }
    statements_grow(statements[1..], next)
  }
}

proof fn expr_grows(expr: Expr, state: State) {
  claim if judge_expr(expr, state) is some(end) { grows(state.flow, end.state.flow) }

  match expr {
    :variable(_) | :moved(_) | :copied(_) => {}
    :call(call) => arguments_grow(call.arguments, Lending { state, loans: [] })
    :loop(looped) => firsts_grow(looped.variables, no_values(state))
    :continue(next) => values_grow(next.values, no_values(state))
    :block(block) => block_grows(block, state)
    :break(exit) | :return(exit) => expr_grows(exit.value, state)
    :branch(branch) => {
      if judge.judge_loans_end(judge_argument(branch.subject, state)) is some(tested) {
        arms_grow(branch.arms, tested)
      }
    }
  }
}

proof fn argument_grows(argument: Argument, state: State) {
  claim if judge_argument(argument, state) is some(end) { grows(state.flow, end.state.flow) }

  match argument {
    :consume(value) | :borrow(value) | :borrow_as(value, _) => expr_grows(value, state)
  }
}

proof fn arguments_grow(arguments: [Argument], start: Lending) {
  claim if judge_arguments(arguments, start) is some(end) {
    grows(start.state.flow, end.state.flow.sealed(start.state.seal()))
  }

  if arguments.size > 0 and judge_listed(arguments[0], start.state) is some(next) {
    argument_grows(arguments[0], start.state)
    arguments_grow(arguments[1..], Lending { state: next.state, loans: start.loans + next.loans })
  }
}

proof fn values_grow(values: [Expr], earlier: Yielded) {
  claim if judge_values(values, earlier) is some(end) {
    grows(earlier.state.flow, end.state.flow.sealed(earlier.state.seal()))
  }

  if values.size > 0 and judge_value(values[0], earlier) is some(next) {
    expr_grows(values[0], earlier.state)
    values_grow(values[1..], next)
  }
}

proof fn firsts_grow(variables: [LoopVariable], earlier: Yielded) {
  claim if judge_firsts(variables, earlier) is some(end) {
    grows(earlier.state.flow, end.state.flow.sealed(earlier.state.seal()))
  }

  if variables.size > 0 and judge_value(variables[0].first, earlier) is some(next) {
    expr_grows(variables[0].first, earlier.state)
    firsts_grow(variables[1..], next)
  }
}

proof fn arms_grow(arms: [Arm], state: State) {
  claim if judge_arms(arms, state) is some(end) { grows(state.flow, end.state.flow) }

  if arms.size > 0 and judge_arms(arms[..arms.size - 1], state) is some(earlier) {
    arms_grow(arms[..arms.size - 1], state)
    block_grows(arms[arms.size - 1].body, earlier.state.having(state.slots))
  }
}

proof fn names_agree(slots: [Slot], actual: [Slot], name: Name, hiders: Int) {
  require covers(slots, actual)
  claim if hidden_position(slots, name, hiders) returns at {
    hidden_position(actual, name, hiders) == at
  }

  if hiders > 0 and position(slots, name) returns at {
    names_agree(slots[..at], actual[..at], name, hiders - 1)
  }
}

proof fn release_is_safe(slots: [Slot], actual: [Slot], name: Name, hiders: Int) {
  require covers(slots, actual)
  claim if give_up_hidden(slots, name, hiders) returns end {
    covers(end, give_up_hidden(actual, name, hiders))
  }

  names_agree(slots, actual, name, hiders)
}

proof fn releases_are_safe(slots: [Slot], actual: [Slot], names: [Name]) {
  require covers(slots, actual)
  claim if give_up_all(slots, names) returns end { covers(end, give_up_all(actual, names)) }

  if names.size > 0 and give_up(slots, names[0]) returns next {
    releases_are_safe(next, give_up(actual, names[0]), names[1..])
  }
}

proof fn returning_is_safe(slots: [Slot], actual: [Slot], loans: [Int]) {
  require covers(slots, actual)
  claim if end_loans(slots, loans) returns end { covers(end, end_loans(actual, loans)) }

  if loans.size > 0 and change_loans(slots, loans[0], -1) returns next {
    returning_is_safe(next, change_loans(actual, loans[0], -1), loans[1..])
  }
}

proof fn unwinding_is_safe(slots: [Slot], actual: [Slot], head: [Slot]) {
  require covers(slots, actual)
  claim if unwound(slots, head) returns end { covers(end, unwound(actual, head)) }
}

proof fn heads_agree(slots: [Slot], head: [Slot], actual: [Slot]) {
  require covers(head, actual)
  claim if unwound(slots, head) returns end { unwound(slots, actual) == end }
}

proof fn block_is_safe(block: Block, state: State, run: Run) {
  require covers(state.slots, run.slots)
  claim if judge_block(block, state) is some(end) {
    (run_block(block, run) returns (actual, kind) and yields(end, actual, kind))
      or (run_block(block, run) fails Jump(jump) and allows(end.state.flow, jump))
  }

  statements_are_safe(block.statements, state, run)
  if judge_statements(block.statements, state) is some(inner) {
    expr_grows(block.result, inner)
    if run_statements(block.statements, run) returns actual {
      expr_is_safe(block.result, inner, actual)
    }
  }
}

proof fn statements_are_safe(statements: [Statement], state: State, run: Run) {
  require covers(state.slots, run.slots)
  claim if judge_statements(statements, state) is some(end) {
    (run_statements(statements, run) returns actual and covers(end.slots, actual.slots))
      or (run_statements(statements, run) fails Jump(jump) and allows(end.flow, jump))
  }

  if statements.size > 0 and judge_statement(statements[0], state) is some(next) {
    rest = statements[1..]
    statements_grow(rest, next)
    match statements[0] {
      :bind(name, value) => {
        expr_is_safe(value, state, run)
        if run_binding(name, value, run) returns actual { statements_are_safe(rest, next, actual) }
      }
      :release(name) => {
        statements_are_safe(rest, next, Run { ..run, slots: give_up(run.slots, name) })
      }
      :release_hidden(name, hiders) => {
        release_is_safe(state.slots, run.slots, name, hiders)
        statements_are_safe(rest, next, Run {
          ..run,
          slots: give_up_hidden(run.slots, name, hiders),
        })
      }
    }
  }
}

proof fn expr_is_safe(expr: Expr, state: State, run: Run) {
  require covers(state.slots, run.slots)
  claim if judge_expr(expr, state) is some(end) {
    (run_expr(expr, run) returns (actual, kind) and yields(end, actual, kind))
      or (run_expr(expr, run) fails Jump(jump) and allows(end.state.flow, jump))
  }

  match expr {
    :variable(_) | :copied(_) | :moved(_) => {}
    :block(block) => block_is_safe(block, state, run)
    :call(call) => call_is_safe(call, state, run)
    :branch(branch) => branch_is_safe(branch, state, run)
    :loop(looped) => {
      firsts_are_safe(looped.variables, no_values(state), run, [])
      if completed(judge_firsts(looped.variables, no_values(state)), state) is some(ready)
          and run_firsts(looped.variables, run, []) returns (actual, kinds) {
        rounds_are_safe(looped, ready.state, ready.kinds, actual, kinds, run.rounds)
      }
    }
    :continue(next) => {
      values_are_safe(next.values, no_values(state), run, [])
      if judge_values(next.values, no_values(state)) is some(ready)
          and run_values(next.values, run, []) returns (actual, _) {
        unwinding_is_safe(ready.state.slots, actual.slots, ready.state.flow.head)
      }
    }
    :break(exit) | :return(exit) => expr_is_safe(exit.value, state, run)
  }
}

proof fn call_is_safe(call: Call, state: State, run: Run) {
  require covers(state.slots, run.slots)
  claim if judge_call(call, state) is some(end) {
    (run_call(call, run) returns actual and yields(end, actual, call.kind))
      or (run_call(call, run) fails Jump(jump) and allows(end.state.flow, jump))
  }

  start = Lending { state, loans: [] }
  arguments_are_safe(call.arguments, start, run, [])
  if judge_arguments(call.arguments, start) is some(ready)
      and run_arguments(call.arguments, run, [], []) returns (actual, _) {
    returning_is_safe(ready.state.slots, actual.slots, ready.loans)
    if end_loans(ready.state.slots, ready.loans) returns returned {
      releases_are_safe(returned, end_loans(actual.slots, ready.loans), call.releases)
    }
  }
}

proof fn arguments_are_safe(arguments: [Argument], start: Lending, run: Run, waiting: [Kind]) {
  require covers(start.state.slots, run.slots), guards(start.state, waiting)
  claim if judge_arguments(arguments, start) is some(end) {
    (run_arguments(arguments, run, start.loans, waiting) returns (actual, opened)
        and covers(end.state.slots, actual.slots)
        and end.loans == opened)
      or (run_arguments(arguments, run, start.loans, waiting) fails Jump(jump)
        and allows(end.state.flow.sealed(start.state.seal()), jump))
  }

  if arguments.size > 0 and judge_listed(arguments[0], start.state) is some(next) {
    lending = Lending { state: next.state, loans: start.loans + next.loans }
    argument_grows(arguments[0], start.state)
    arguments_grow(arguments[1..], lending)
    if arguments[0] is :consume(value) {
      expr_is_safe(value, start.state, run)
      if run_expr(value, run) returns (actual, kind) {
        arguments_are_safe(arguments[1..], lending, actual, waiting + [kind])
      }
    } else {
      argument_is_safe(arguments[0], start.state, run)
      if run_argument(arguments[0], run) returns (actual, _) {
        arguments_are_safe(arguments[1..], lending, actual, waiting)
      }
    }
  }
}

proof fn argument_is_safe(argument: Argument, state: State, run: Run) {
  require covers(state.slots, run.slots)
  claim if judge_argument(argument, state) is some(end) {
    (run_argument(argument, run) returns (actual, opened)
        and covers(end.state.slots, actual.slots)
        and end.loans == opened)
      or (run_argument(argument, run) fails Jump(jump) and allows(end.state.flow, jump))
  }

  match argument {
    :consume(value) | :borrow(value) | :borrow_as(value, _) => expr_is_safe(value, state, run)
  }
}

proof fn branch_is_safe(branch: Branch, state: State, run: Run) {
  require covers(state.slots, run.slots)
  claim if judge_branch(branch, state) is some(end) {
    (run_branch(branch, run) returns (actual, kind) and yields(end, actual, kind))
      or (run_branch(branch, run) fails Jump(jump) and allows(end.state.flow, jump))
  }

  argument_is_safe(branch.subject, state, run)
  if branch.arms.size > 0
      and judge_argument(branch.subject, state) is some(ready)
      and end_loans(ready.state.slots, ready.loans) returns tested {
    arms_grow(branch.arms, ready.state.having(tested))
    if run_argument(branch.subject, run) returns (actual, _) {
      returning_is_safe(ready.state.slots, actual.slots, ready.loans)
      next = Run {
        ..actual,
        slots: end_loans(actual.slots, ready.loans),
        choices: later_choices(actual.choices),
      }

      arm_is_safe(
        branch.arms,
        chosen(actual.choices, branch.arms.size),
        ready.state.having(tested),
        next,
      )
    }
  }
}

proof fn arm_is_safe(arms: [Arm], at: Int, state: State, run: Run) {
  require covers(state.slots, run.slots), 0 <= at < arms.size
  claim if judge_arms(arms, state) is some(end) {
    (run_block(arms[at].body, run) returns (actual, kind)
        and covers(end.state.slots, actual.slots)
        and any judged in end.kinds { suits(kind, judged) })
      or (run_block(arms[at].body, run) fails Jump(jump) and allows(end.state.flow, jump))
  }

  last = arms.size - 1
  if judge_arms(arms[..last], state) is some(earlier) {
    if at == last {
      block_is_safe(arms[last].body, earlier.state.having(state.slots), run)
    } else {
      arm_is_safe(arms[..last], at, state, run)
      block_grows(arms[last].body, earlier.state.having(state.slots))
    }
  }
}

spec fn has_values(judged: Yielded, run: Run, kinds: [Kind]) -> Bool {
  covers(judged.state.slots, run.slots)
    and all_suit(kinds, judged.kinds)
    and guards(judged.state, kinds)
}

proof fn value_is_safe(value: Expr, earlier: Yielded, run: Run, kinds: [Kind]) {
  require has_values(earlier, run, kinds)
  claim if judge_value(value, earlier) is some(end) {
    (run_operand(value, run, kinds) returns (actual, kind)
        and has_values(end, actual, kinds + [kind]))
      or (run_operand(value, run, kinds) fails Jump(jump)
        and allows(end.state.flow.sealed(earlier.state.seal()), jump))
  }

  expr_is_safe(value, earlier.state, run)
  expr_grows(value, earlier.state)
}

proof fn values_are_safe(values: [Expr], earlier: Yielded, run: Run, kinds: [Kind]) {
  require has_values(earlier, run, kinds)
  claim if judge_values(values, earlier) is some(end) {
    (run_values(values, run, kinds) returns (actual, all) and has_values(end, actual, all))
      or (run_values(values, run, kinds) fails Jump(jump)
        and allows(end.state.flow.sealed(earlier.state.seal()), jump))
  }

  if values.size > 0 and judge_value(values[0], earlier) is some(next) {
    value_is_safe(values[0], earlier, run, kinds)
    expr_grows(values[0], earlier.state)
    values_grow(values[1..], next)
    if run_operand(values[0], run, kinds) returns (actual, kind) {
      values_are_safe(values[1..], next, actual, kinds + [kind])
    }
  }
}

proof fn firsts_are_safe(variables: [LoopVariable], earlier: Yielded, run: Run, kinds: [Kind]) {
  require has_values(earlier, run, kinds)
  claim if judge_firsts(variables, earlier) is some(end) {
    (run_firsts(variables, run, kinds) returns (actual, all) and has_values(end, actual, all))
      or (run_firsts(variables, run, kinds) fails Jump(jump)
        and allows(end.state.flow.sealed(earlier.state.seal()), jump))
  }

  if variables.size > 0 and judge_value(variables[0].first, earlier) is some(next) {
    value_is_safe(variables[0].first, earlier, run, kinds)
    expr_grows(variables[0].first, earlier.state)
    firsts_grow(variables[1..], next)
    if run_operand(variables[0].first, run, kinds) returns (actual, kind) {
      firsts_are_safe(variables[1..], next, actual, kinds + [kind])
    }
  }
}

// Every round starts as the judge's one round did, so this goes by induction on those that are
// left.
proof fn rounds_are_safe(
  looped: Loop,
  outer: State,
  judged: [Kind],
  run: Run,
  kinds: [Kind],
  left: Int,
) {
  require covers(outer.slots, run.slots),
    all_suit(kinds, judged),
    judged.size == looped.variables.size

  spec start = first_round(looped.variables, outer, judged)
  claim if after_loop(outer.flow, judge_round_end(judge_block(looped.body, start))) is some(end) {
    (run_rounds(looped, run, kinds, left) returns (actual, kind) and yields(end, actual, kind))
      or (run_rounds(looped, run, kinds, left) fails Jump(jump) and allows(end.state.flow, jump))
  }

  if left > 0 and judge_block(looped.body, start) is not none {
    round = Run { ..run, slots: run.slots + round_slots(looped.variables, kinds) }
    block_is_safe(looped.body, start, round)
    block_grows(looped.body, start)
    if run_block(looped.body, round) returns (actual, _)
        and judge_block(looped.body, start) is some(end) {
      unwinding_is_safe(end.state.slots, actual.slots, outer.slots)
      heads_agree(actual.slots, outer.slots, run.slots)
    }

    if run_block(looped.body, round) fails Jump(:continued(stopped, next)) {
      again = Run { ..stopped, slots: unwound(stopped.slots, run.slots) }
      rounds_are_safe(looped, outer, judged, again, next, left - 1)
    }
  }
}

pub proof fn accepted_is_safe(function: Function) {
  claim if is_accepted(function) { is_safe_on_every_path(function) }

  start = starting(function.parameters.map(parameter => on_entry(parameter)))
  block_grows(function.body, start)
  prove every choices: List<Size> {
    every rounds: Size {
      if is_accepted(function) { run_function(function, choices, rounds) succeeds }
    }
  } by {
    block_is_safe(function.body, start, Run { slots: start.slots, choices, rounds })
  }
}
