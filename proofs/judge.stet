// The bridge between the code and the machine in safety.stet. The judge takes the machine's steps,
// but goes through all the arms of a branch and has them end alike. The checker is proved to agree
// with it, and the lemmas here show that what it accepts is safe on every path.
//
// Its slots are none once anything has gone wrong.

import ../safety {
  Run, Slot, change_loans, run_call, run_branch, chosen, end_loans, end_scope, give_up, give_up_all,
  give_up_hidden, holds_just_loans, is_safe_on_every_path, kind_of_copy, later_choices, lend,
  new_slot, on_entry, position, run_argument, run_arguments, run_binding, run_block, run_expr,
  run_function, run_statements, slot_of,
}
import ../scope { have_distinct_names }
import ../tree { Argument, Arm, Block, Branch, Call, Expr, Function, Kind, Name, Statement }

pub spec data Yield { slots: [Slot], kind: Kind }

pub spec data Lending { slots: [Slot], loans: [Int] }

pub spec fn is_accepted(function: Function) -> Bool {
  have_distinct_names(function.parameters)
    and judge_block(function.body, function.parameters.map(parameter => on_entry(parameter)))
      is some(end)
    and holds_just_loans(end.slots, function.parameters)
}

pub spec fn judge_block(block: Block, slots: [Slot]?) -> Yield? {
  outer = try slots
  judge_exit(judge_expr(block.result, judge_statements(block.statements, slots)), outer.size)
}

pub spec fn judge_exit(inner: Yield?, count: Int) -> Yield? {
  end = try inner
  Yield { slots: end_scope(end.slots, count), kind: end.kind } catch _ { none }
}

pub spec fn judge_statements(statements: [Statement], slots: [Slot]?) -> [Slot]? {
  claim if slots is none { result is none }

  if statements.size == 0 { return slots }
  judge_statements(statements[1..], judge_statement(statements[0], slots))
}

pub spec fn judge_statement(statement: Statement, slots: [Slot]?) -> [Slot]? {
  before = try slots
  match statement {
    :bind(name, value) => judge_binding(name, value, slots)
    :release(name) => give_up(before, name) catch _ { none }
    :release_hidden(name, hiders) => give_up_hidden(before, name, hiders) catch _ { none }
  }
}

pub spec fn judge_binding(name: Name, value: Expr, slots: [Slot]?) -> [Slot]? {
  next = try judge_expr(value, slots)
  next.slots + [new_slot(name, next.kind)]
}

pub spec fn judge_expr(expr: Expr, slots: [Slot]?) -> Yield? {
  before = try slots
  match expr {
    :variable(name) => if slot_of(before, name) returns slot and slot.kind is :plain {
      Yield { slots: before, kind: :plain }
    } else {
      none
    }
    :moved(name) => judge_move(name, slots)
    :copied(name) => Yield { slots: before, kind: kind_of_copy(slot_of(before, name)) } catch _ {
      none
    }
    :block(block) => judge_block(block, slots)
    :call(call) => judge_call(call, slots)
    :branch(branch) => judge_branch(branch, slots)
    :loop(_) | :continue(_) | :break(_) | :return(_) => none
  }
}

pub spec fn judge_move(name: Name, slots: [Slot]?) -> Yield? {
  before = try slots
  Yield { slots: give_up(before, name), kind: slot_of(before, name).kind } catch _ { none }
}

pub spec fn judge_call(call: Call, slots: [Slot]?) -> Yield? {
  outer = try slots
  ready = judge_arguments(call.arguments, Lending { slots: outer, loans: [] })
  returned = try judge_releases(call.releases, judge_return(ready))
  judge_exit(Yield { slots: returned, kind: call.kind }, outer.size)
}

pub spec fn judge_return(lending: Lending?) -> [Slot]? {
  ready = try lending
  end_loans(ready.slots, ready.loans) catch _ { none }
}

pub spec fn judge_releases(names: [Name], slots: [Slot]?) -> [Slot]? {
  give_up_all(try slots, names) catch _ { none }
}

pub spec fn judge_arguments(arguments: [Argument], lending: Lending?) -> Lending? {
  before = try lending
  if arguments.size == 0 { return before }
  next = try judge_argument(arguments[0], before.slots)
  judge_arguments(arguments[1..], Lending { slots: next.slots, loans: before.loans + next.loans })
}

pub spec fn judge_argument(argument: Argument, slots: [Slot]?) -> Lending? {
  before = try slots
  match argument {
    :consume(value) => Lending { slots: (try judge_expr(value, slots)).slots, loans: [] }
    :borrow(:variable(name)) => judge_loan(before, position(before, name)) catch _ { none }
    :borrow(value) => {
      next = try judge_expr(value, slots)
      if next.kind is :plain { Lending { slots: next.slots, loans: [] } } else { none }
    }
    :borrow_as(value, name) => {
      next = try judge_binding(name, value, slots)
      judge_loan(next, next.size - 1)
    }
  }
}

pub spec fn judge_loan(slots: [Slot], at: Int) -> Lending? {
  Lending { slots: lend(slots, at), loans: [at] } catch _ { none }
}

pub spec fn judge_branch(branch: Branch, slots: [Slot]?) -> Yield? {
  outer = try slots
  tested = judge_return(judge_argument(branch.subject, slots))
  judge_exit(judge_arms(branch.arms, tested), outer.size)
}

pub spec fn judge_arms(arms: [Arm], slots: [Slot]?) -> Yield? {
  join(arms.map(arm => judge_block(arm.body, slots)))
}

pub spec fn join(ends: [Yield?]) -> Yield? {
  if ends.size == 0 { return none }
  first = try ends[0]
  are_alike = every end in ends {
    end is some(other)
      and other.slots == first.slots
      and (other.kind is :plain) == (first.kind is :plain)
  }

  if not are_alike { return none }
  is_uncopyable = any end in ends { end is some(other) and other.kind is :uncopyable }
  Yield { slots: first.slots, kind: if is_uncopyable { :uncopyable } else { first.kind } }
}

// The judge calls a value uncopyable if it's so on any path, so one path may find it copyable.
spec fn allows(judged: Kind, actual: Kind) -> Bool {
  actual == judged or (judged is :uncopyable and actual is :copyable)
}

spec fn covers(judged: [Slot], actual: [Slot]) -> Bool {
  judged.size == actual.size and every at, slot in judged {
    allows(slot.kind, actual[at].kind) and actual[at] == Slot { ..slot, kind: actual[at].kind }
  }
}

proof fn releases_are_safe(slots: [Slot], actual: [Slot], names: [Name]) {
  require covers(slots, actual)
  claim if give_up_all(slots, names) returns end { covers(end, give_up_all(actual, names)) }

  if names.size > 0 and give_up(slots, names[0]) returns next {
    releases_are_safe(next, give_up(actual, names[0]), names[1..])
  }
}

proof fn returning_is_safe(slots: [Slot], actual: [Slot], loans: [Int]) {
  require covers(slots, actual)
  claim if end_loans(slots, loans) returns end { covers(end, end_loans(actual, loans)) }

  if loans.size > 0 and change_loans(slots, loans[0], -1) returns next {
    returning_is_safe(next, change_loans(actual, loans[0], -1), loans[1..])
  }
}

proof fn block_is_safe(block: Block, slots: [Slot], run: Run) {
  require covers(slots, run.slots)
  claim if judge_block(block, slots) is some(end) {
    run_block(block, run) returns (actual, kind)
      and covers(end.slots, actual.slots)
      and allows(end.kind, kind)
  }

  statements_are_safe(block.statements, slots, run)
  if judge_statements(block.statements, slots) is some(inner) {
    expr_is_safe(block.result, inner, run_statements(block.statements, run))
  }
}

proof fn statements_are_safe(statements: [Statement], slots: [Slot], run: Run) {
  require covers(slots, run.slots)
  claim if judge_statements(statements, slots) is some(end) {
    covers(end, run_statements(statements, run).slots)
  }

  if statements.size > 0 and judge_statement(statements[0], slots) is some(next) {
    match statements[0] {
      :bind(name, value) => {
        expr_is_safe(value, slots, run)
        statements_are_safe(statements[1..], next, run_binding(name, value, run))
      }
      :release(name) => {
        statements_are_safe(statements[1..], next, Run { ..run, slots: give_up(run.slots, name) })
      }
      :release_hidden(name, hiders) => {}
    }
  }
}

proof fn expr_is_safe(expr: Expr, slots: [Slot], run: Run) {
  require covers(slots, run.slots)
  claim if judge_expr(expr, slots) is some(end) {
    run_expr(expr, run) returns (actual, kind)
      and covers(end.slots, actual.slots)
      and allows(end.kind, kind)
  }

  match expr {
    :variable(name) | :copied(name) | :moved(name) => {}
    :block(block) => block_is_safe(block, slots, run)
    :call(call) => call_is_safe(call, slots, run)
    :branch(branch) => branch_is_safe(branch, slots, run)
    :loop(_) | :continue(_) | :break(_) | :return(_) => {}
  }
}

proof fn call_is_safe(call: Call, slots: [Slot], run: Run) {
  require covers(slots, run.slots)
  claim if judge_call(call, slots) is some(end) {
    run_call(call, run) returns actual and covers(end.slots, actual.slots) and end.kind == call.kind
  }

  arguments_are_safe(call.arguments, slots, run, [])
  if judge_arguments(call.arguments, Lending { slots, loans: [] }) is some(ready) {
    actual = run_arguments(call.arguments, run, []).0.slots
    returning_is_safe(ready.slots, actual, ready.loans)
    if end_loans(ready.slots, ready.loans) returns returned {
      releases_are_safe(returned, end_loans(actual, ready.loans), call.releases)
    }
  }
}

proof fn arguments_are_safe(arguments: [Argument], slots: [Slot], run: Run, loans: [Int]) {
  require covers(slots, run.slots)
  claim if judge_arguments(arguments, Lending { slots, loans }) is some(end) {
    run_arguments(arguments, run, loans) returns (actual, opened)
      and covers(end.slots, actual.slots)
      and end.loans == opened
  }

  if arguments.size > 0 and judge_argument(arguments[0], slots) is some(next) {
    argument_is_safe(arguments[0], slots, run)
    arguments_are_safe(
      arguments[1..],
      next.slots,
      run_argument(arguments[0], run).0,
      loans + next.loans,
    )
  }
}

proof fn argument_is_safe(argument: Argument, slots: [Slot], run: Run) {
  require covers(slots, run.slots)
  claim if judge_argument(argument, slots) is some(end) {
    run_argument(argument, run) returns (actual, opened)
      and covers(end.slots, actual.slots)
      and end.loans == opened
  }

  match argument {
    :consume(value) | :borrow(value) | :borrow_as(value, _) => expr_is_safe(value, slots, run)
  }
}

proof fn branch_is_safe(branch: Branch, slots: [Slot], run: Run) {
  require covers(slots, run.slots)
  claim if judge_branch(branch, slots) is some(end) {
    run_branch(branch, run) returns (actual, kind)
      and covers(end.slots, actual.slots)
      and allows(end.kind, kind)
  }

  argument_is_safe(branch.subject, slots, run)
  if branch.arms.size > 0 and judge_argument(branch.subject, slots) is some(ready) {
    actual = run_argument(branch.subject, run).0
    returning_is_safe(ready.slots, actual.slots, ready.loans)
    if end_loans(ready.slots, ready.loans) returns tested {
      arm = chosen(actual.choices, branch.arms.size)
      next = Run {
        slots: end_loans(actual.slots, ready.loans),
        choices: later_choices(actual.choices),
      }

      block_is_safe(branch.arms[arm].body, tested, next)
      prove branch.arms.map(each_arm => judge_block(each_arm.body, tested))[arm]
        == judge_block(branch.arms[arm].body, tested)
    }
  }
}

pub proof fn accepted_is_safe(function: Function) {
  claim if is_accepted(function) { is_safe_on_every_path(function) }

  slots = function.parameters.map(parameter => on_entry(parameter))
  prove every choices: List<Size> {
    if is_accepted(function) { run_function(function, choices) succeeds }
  } by {
    block_is_safe(function.body, slots, Run { slots, choices })
  }
}
