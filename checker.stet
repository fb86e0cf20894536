// Verifies an annotated tree. It lists what happens to each owned variable, in the order of
// evaluation, and has the ledger audit that. It uses nothing of the code that places annotations.
//
// A value that's passing from an expression to whatever consumes it isn't listed, since the shape
// of the tree gives it exactly one consumer, and exits.stet refuses an exit that would skip that.
//
// Each method claims to do just what the judge does, in the terms of proofs/checker.stet.

part proofs/checker

import ./exits { Exits, Seal, Setting }
import ./ledger { Action, Event, Fault, Fork, Lane, Step, Track, followed }
import ./namesakes
import ./problems { Malformed, Violation }
import ./proofs/judge { End, Flow, State, Yielded }
import ./results { kind_of_branch }
import ./safety { Slot }
import ./scope { Scope, Variable }
import ./tree {
  Argument, Block, Branch, Call, Continue, Exit, Expr, Function, Hiders, Kind, Loop, LoopVariable,
  Name, Parameter, Site, Way,
}

type Tracer {
  scope: Scope,
  exits: Exits = Exits(),
  events: List<Event> = [],
  // Inside an arm or a loop, `events` has only its own. This is what leads up to it.
  past: ProofOnly<Past>,
  outside: ProofOnly<List<Size>> = proof_only([]),  // The variables outside the innermost loop.
}
  claim ledger.stay_below(@events, @scope.variables.size)

type Loan { variable: Size, site: Site }

pub fn verify(function: Function) fails Malformed | Violation {
  claim succeeds == judge.is_accepted(function)

  borrowed = function.parameters.map(parameter => parameter.mode is :borrow)
  var tracer = Tracer { scope: Scope(function.parameters), past: proof_only(:start(borrowed)) }
  can_end = tracer.function(function)
  prove every value: Size {
    if value >= tracer.scope.variables.size { tracer.view().track(value).is_blank() }
  } by {
    ledger.stays_blank(
      tracer.events,
      tracer.scope.variables.size,
      value,
      ledger.untouched(value, borrowed),
    )
  }

  ledger.audit(tracer.events, tracer.scope.variables.size, can_end, borrowed) catch fault {
    fail explain(fault, tracer.scope)
  }
}

fn explain(fault: Fault, names: Scope) -> Violation {
  proved require fault.value() < names.variables.size

  match fault {
    :refused(step, holds, since) => {
      name = Name { text: names.variables[step.value].name.text, site: step.site }
      if holds == 0 { :already_given_up(name, since) } else { :still_borrowed(name, since) }
    }
    :leaked(value) | :outlived(value) => :leaked(names.variables[value].name)
    :uneven_exits(value, given_up_by, kept_by) =>
      :unbalanced_exits(names.variables[value].name, given_up_by, kept_by)
    :missing(value, next_round) => :missing_in_next_round(names.variables[value].name, next_round)
    :uneven(value, branch, given_up_in, kept_in) =>
      :unbalanced(names.variables[value].name, branch, given_up_in, kept_in)
  }
}

fn Tracer.record(edit self, action: Action, variable: Size, site: Site) {
  proved require @is_tidy() and @scope.stack().has(variable)
  claim identical(@scope, old @scope)
    and identical(@exits, old @exits)
    and @is_back_in(old self, true)
  claim @state() == after(action, @position(variable), (old self).state())
  claim every value: Size {
    before = (old self).view().track(value)
    @view().track(value)
      == if @scope.kind(variable) is :plain {
        before
      } else {
        ledger.after(:step(Step { action, value: variable, site }), value, before)
      }
  }

  if @scope.kind(variable) is :plain { return }
  proof step_is_seen(@view(), Step { action, value: variable, site })
  @events.push(:step(Step { action, value: variable, site }))
}

// A borrowed parameter is on loan for the whole body, and it's the caller who gives it up.
// Returns whether any path gets to the end of the body.
fn Tracer.function(edit self, function: Function) -> Bool {
  proved require @scope.holds_just(function.parameters) and @exits.setting() == exits.fresh()
  proved require @past == :start(borrowed_of(function.parameters))
    and @events.size == 0
    and @outside.size == 0
  claim @past == old @past or fails
  claim if scope.have_distinct_names(function.parameters) {
    judge.is_accepted(function)
      == (succeeds and every value: Size { ledger.is_settled(@view().track(value), result) })
  }

  spec parameters = function.parameters
  for variable, parameter in function.parameters {
    invariant @is_back_in(old self, true) and @view().has_entered(parameters, variable)

    @record(:create, variable, parameter.name.site)
    if parameter.mode is :borrow { @record(:lend, variable, parameter.name.site) }
  }

  proof entry_is_seen(@view(), @scope, parameters)
  ending = @block(function.body)
  proof soundness_is_seen(@view())
  kind = ending else return false
  spec finished = @view()
  proof exit_is_seen(finished, parameters)
  for variable, parameter in function.parameters {
    invariant @view().is_back_in(finished, true) and @view().setting == finished.setting
    invariant every value: Size {
      ledger.is_settled(@view().track(value), true)
        == (finished.track(value).is_sound()
          and finished.track(value).holds
            == if value < variable { holds_on_exit(parameters[value]) } else { 0 })
    }

    invariant every value: Size {
      value < variable or @view().track(value) == finished.track(value)
    }

    if parameter.mode is :borrow {
      @record(:end_loan, variable, parameter.name.site)
      @record(:give_up, variable, parameter.name.site)
    }
  }

  spec settled = @view()
  @exits.add_return(kind, function.body.result.site())
  prove every value: Size { @view().track(value) == settled.track(value) }
  true
}

// This and `expr` return none for what never yields.
fn Tracer.block(edit self, block: Block) -> Kind? {
  proved require @is_tidy()
  claim if succeeds { @is_back_in(old self, result is not none) }
  claim judge.judge_block(block, (old self).state())
    == if succeeds { @ending(result) } else { none }

  mark = @scope.enter()
  for done, statement in block.statements {
    invariant @is_inside(old self)
    invariant judge.judge_statements(block.statements, (old self).state())
      == judge.judge_statements(block.statements[done..], @state())

    match statement {
      :bind(name, value) => _ = @bind(name, value)
      :release(name) => _ = @give_up(name)
      :release_hidden(name, hiders) => @release_hidden(name, hiders)
    }
  }

  kind = @expr(block.result)
  @leave(mark, kind)
  kind
}

// An exit is checked where it stands, and an endless loop may hold its values forever. So only a
// scope that yields has to have given up all of its own.
fn Tracer.leave(edit self, mark: Size, kind: Kind?) {
  proved require @view().is_tidy(kind is not none) and @outside.size <= mark <= @scope.stack().size
  claim @view()
    == View { ..(old self).view(), events: @events, stack: (old self).scope.stack()[..mark] }
  claim @view().follows((old self).view()) and @view().is_tidy(kind is not none)
  claim @ending(kind) == judge.judge_scope((old self).ending(kind), mark)

  variables = @scope.leave(mark)
  if kind is not none {
    for done, variable in variables {
      invariant every value: Size {
        @view().track(value) == ended((old self).view().track(value), variables[..done].has(value))
      }

      @events.push(:end_scope(variable))
    }
  }

  proof leaving_is_seen((old self).view(), @view(), mark, kind)
}

inline fn Tracer.value(edit self, expr: Expr) -> Kind {
  proved require @is_tidy()
  claim if succeeds {
    @is_back_in(old self, true) and judge.judge_expr(expr, (old self).state()) == @ending(result)
  }

  claim if fails and judge.judge_expr(expr, (old self).state()) is some(end) { end.kind is none }

  @expr(expr) else fail Malformed.no_value(expr.site())
}

// The same, for one that waits to be consumed until the rest of its list is evaluated.
inline fn Tracer.waiting_value(edit self, expr: Expr) -> Kind {
  proved require @is_tidy()
  claim if succeeds { @is_back_in(old self, true) }
  claim judge.judge_waiting(expr, (old self).state())
    == if succeeds { @ending(result) } else { none }

  kind = @value(expr)
  proof sealing_is_seen(@view(), @exits.setting().waiting(kind).seal)
  @exits.add_waiting(kind)
  kind
}

fn Tracer.bind(edit self, name: Name, value: Expr) -> Size {
  proved require @is_tidy()
  claim if succeeds {
    @is_inside(old self) and @scope.stack() == (old self).scope.stack() + [result]
  }

  claim judge.judge_binding(name, value, (old self).state())
    == if succeeds { @state() } else { none }

  @declare(name, @value(value))
}

fn Tracer.declare(edit self, name: Name, kind: Kind) -> Size {
  proved require @is_tidy()
  claim @is_inside(old self) and @scope.stack() == (old self).scope.stack() + [result]
  claim @state()
    == if (old self).state() is some(state) {
      state.having(state.slots + [safety.new_slot(name, kind)])
    } else {
      none
    }

  proof declaring_is_seen(@view(), @scope.variables.size, Variable { name, kind })
  variable = @scope.declare(name, kind)
  @record(:create, variable, name.site)
  variable
}

fn Tracer.find(self, name: Name) -> Size {
  claim if succeeds { @scope.stack().has(result) }
  claim if @state() is some(state) {
    if succeeds {
      safety.position(state.slots, name) == @position(result)
        and state.slots[@position(result)].kind == @scope.kind(result)
    } else {
      safety.position(state.slots, name) fails
    }
  }

  proof slots_are_seen(@view())
  @scope.find(name)
}

fn Tracer.give_up(edit self, name: Name) -> Kind {
  proved require @is_tidy()
  claim if succeeds { @is_back_in(old self, true) }
  claim judge.judge_move(name, (old self).state()) == if succeeds { @ending(result) } else { none }

  variable = @find(name)
  if @scope.kind(variable) is :plain { fail Violation.not_owned(name) }
  @record(:give_up, variable, name.site)
  @scope.kind(variable)
}

fn Tracer.release_hidden(edit self, name: Name, hiders: Hiders) {
  proved require @is_tidy()
  claim if succeeds { @is_back_in(old self, true) }
  claim judge.judge_statement(:release_hidden(name, hiders), (old self).state())
    == if succeeds { @state() } else { none }

  proof hidden_is_seen(@view(), name, hiders)
  variable = @scope.find_hidden(name, hiders)
  if @scope.kind(variable) is :plain { fail Violation.not_owned(name) }
  @record(:give_up, variable, name.site)
}

fn Tracer.expr(edit self, expr: Expr) -> Kind? {
  proved require @is_tidy()
  claim if succeeds { @is_back_in(old self, result is not none) }
  claim judge.judge_expr(expr, (old self).state()) == if succeeds { @ending(result) } else { none }

  match expr {
    :variable(name) => {
      if @scope.kind(@find(name)) is not :plain { fail Violation.unmarked(name) }
      :plain
    }
    :moved(name) => @give_up(name)
    :copied(name) => {
      variable = @find(name)
      if @scope.kind(variable) is :uncopyable { fail Violation.uncopyable_copied(name) }
      @record(:use, variable, name.site)
      @scope.kind(variable)
    }
    :call(call) => @call(call)
    :block(block) => @block(block)
    :branch(branch) => @branch(branch)
    :loop(looped) => @looped(looped)
    :continue(next) => @continue_expr(next)
    :break(exit) => @exit(:break, exit)
    :return(exit) => @exit(:return, exit)
  }
}

fn Tracer.call(edit self, call: Call) -> Kind {
  proved require @is_tidy()
  claim if succeeds { @is_back_in(old self, true) }
  claim judge.judge_call(call, (old self).state()) == if succeeds { @ending(result) } else { none }

  mark = @scope.enter()
  seal = @exits.seal
  @finish_call(call, @arguments(call.arguments))
  proof sealing_is_seen(@view(), seal)
  @exits.put_back(seal)
  @leave(mark, call.kind)
  call.kind
}

// Returns the loans that the arguments open.
inline fn Tracer.arguments(edit self, arguments: [Argument]) -> List<Loan> {
  proved require @is_tidy()
  claim if succeeds {
    @is_inside(old self) and every loan in result { @scope.stack().has(loan.variable) }
  }

  claim judge.judge_arguments(arguments, (old self).lending([]))
    == if succeeds { @lending(result) } else { none }

  var loans = List<Loan>()
  for done, argument in arguments {
    invariant @is_inside(old self) and every loan in loans { @scope.stack().has(loan.variable) }
    invariant judge.judge_arguments(arguments, (old self).lending([]))
      == judge.judge_arguments(arguments[done..], @lending(loans))

    spec before = self
    spec earlier = loans
    if argument is :consume(value) {
      _ = @waiting_value(value)
    } else if @argument(argument) is some(loan) {
      loans.push(loan)
    }

    prove @positions(earlier) == before.positions(earlier)
  }

  loans
}

fn Tracer.finish_call(edit self, call: Call, loans: [Loan]) {
  proved require @is_tidy() and every loan in loans { @scope.stack().has(loan.variable) }
  claim if succeeds { @is_back_in(old self, true) }
  claim judge.judge_releases(call.releases, judge.judge_loans_end((old self).lending(loans)))
    == if succeeds { @state() } else { none }

  for done, loan in loans {
    invariant @is_back_in(old self, true)
    invariant judge.judge_loans_end((old self).lending(loans))
      == judge.judge_loans_end(@lending(loans[done..]))

    @record(:end_loan, loan.variable, loan.site)
  }

  spec returned = self
  for done, name in call.releases {
    invariant @is_back_in(old self, true)
    invariant judge.judge_releases(call.releases, returned.state())
      == judge.judge_releases(call.releases[done..], @state())

    _ = @give_up(name)
  }
}

// Returns the loan that the argument opens, if it opens one.
fn Tracer.argument(edit self, argument: Argument) -> Loan? {
  proved require @is_tidy()
  claim if succeeds { @is_inside(old self) }
  claim if succeeds and result is some(loan) { @scope.stack().has(loan.variable) }
  claim judge.judge_argument(argument, (old self).state())
    == if succeeds { @lending(listed(result)) } else { none }

  loan = match argument {
    :borrow(:variable(name)) => Loan { variable: @find(name), site: name.site }
    :borrow_as(value, name) => Loan { variable: @bind(name, value), site: name.site }
    :borrow(value) => {
      if @value(value) is not :plain { fail Violation.leaked_temporary(value.site()) }
      return none
    }
    :consume(value) => {
      _ = @value(value)
      return none
    }
  }

  @record(:lend, loan.variable, loan.site)
  loan
}

fn Tracer.branch(edit self, branch: Branch) -> Kind? {
  proved require @is_tidy()
  claim if succeeds { @is_back_in(old self, result is not none) }
  claim judge.judge_branch(branch, (old self).state())
    == if succeeds { @ending(result) } else { none }

  mark = @scope.enter()
  if @argument(branch.subject) is some(loan) { @record(:end_loan, loan.variable, loan.site) }
  prove @state() == judge.judge_loans_end(judge.judge_argument(branch.subject, (old self).state()))

  spec tested = @state()
  kind = if branch.arms is [only] { @block(only.body) } else { @fork(branch) }
  prove judge.judge_fork(branch.arms, tested) == @ending(kind)
  @leave(mark, kind)
  kind
}

// A lone arm doesn't come here, since it has no other to match.
fn Tracer.fork(edit self, branch: Branch) -> Kind? {
  proved require @is_tidy()
  claim if succeeds { @is_back_in(old self, result is not none) }
  claim judge.judge_fork(branch.arms, (old self).state())
    == if succeeds { @ending(result) } else { none }

  spec outer = @view()
  proof fork_begins(outer)
  past = @past
  before = replace(edit @events, [])
  var kinds = List<Kind>(), arms = List<Lane>()
  @past = proof_only(:next_arm(past, before, arms))
  for done, arm in branch.arms {
    invariant @view() == outer.at_next_arm(arms, @view()) and arms.size == done
    invariant outer.has_arms(arms, kinds.size > 0, @view())
    invariant outer.variables.is_prefix_of(@scope.variables)
      and @exits.setting().is_like(outer.setting)
    invariant every lane in arms { ledger.stay_below(lane.events, @scope.variables.size) }
    invariant if outer.state() is some(state) {
      judge.judge_arms(branch.arms[..done], state) == outer.joining(arms, @view()).yielded(kinds)
    }

    spec start = @view()
    proof arm_begins(outer, arms, kinds.size > 0, start)
    prove if outer.state() is some(state) and judge.judge_block(arm.body, start.state()) is none {
      judge.judge_arms(branch.arms, state) is none
    } by {
      if outer.state() is some(state) { judge.arm_is_refused(branch.arms, done, state) }
    }

    ending = @block(arm.body)
    spec end = @view()
    lane = Lane { label: arm.label, events: replace(edit @events, []), rejoins: ending is not none }
    proof arm_ends(outer, arms, kinds, start, end, lane, ending)
    if ending is some(kind) { kinds.push(kind) }
    arms.push(lane)
    @past = proof_only(:next_arm(past, before, arms))
    proof only_growth_counts(outer, arms, kinds.size > 0, end, @view())
  }

  kind = kind_of_branch(branch, kinds)
  proof arm_begins(outer, arms, kinds.size > 0, @view())
  proof fork_ends(outer, Fork { site: branch.site, arms }, kinds.size > 0, @view())
  @past = past
  @events = before
  @events.push(:fork(Fork { site: branch.site, arms }))
  kind
}

fn Tracer.looped(edit self, looped: Loop) -> Kind? {
  proved require @is_tidy()
  claim if succeeds { @is_back_in(old self, result is not none) }
  claim judge.judge_loop(looped, (old self).state())
    == if succeeds { @ending(result) } else { none }

  exits.refuse_repeats(looped.variables)
  proof judge.firsts_are_values(
    looped.variables,
    looped.variables.map(variable => variable.first),
    @valued([]),
  )
  kinds = @values(looped.variables, variable => variable.first)
  spec ready = @view()
  proof loop_begins(ready, kinds)
  past = @past
  outside = replace(edit @outside, proof_only(@scope.stack()))
  before = replace(edit @events, [])
  @past = proof_only(:round(past, before))
  outer = @exits.begin_loop(kinds)
  @round(looped, kinds)
  proof loop_ends(ready, kinds, @view())
  @past = past
  @outside = outside
  body = replace(edit @events, before)
  @events.push(:loop(body))
  @exits.end_loop(outer)
}

inline fn Tracer.round(edit self, looped: Loop, kinds: [Kind]) {
  proved require @is_tidy() and kinds.size == looped.variables.size
  claim if succeeds { @is_back_in(old self, false) }
  claim if (old self).state() is some(state) {
    start = state.having(state.slots + safety.round_slots(looped.variables, kinds))
    judge.judge_round_end(judge.judge_block(looped.body, start))
      == if succeeds { @ending(none) } else { none }
  }

  mark = @scope.enter()
  for at, variable in looped.variables {
    invariant if (old self).state() is some(state) {
      @state() == state.having(state.slots + safety.round_slots(looped.variables, kinds)[..at])
    }

    _ = @declare(variable.name, kinds[at])
  }

  if @block(looped.body) is some(kind) { @record_break(kind, looped.body.result.site()) }
  @leave(mark, none)
}

// Traces the values of a loop or a `continue`. It takes a closure, since making a list of a loop's
// first values would copy them, and again at each level of a nest.
fn Tracer.values<T>(edit self, items: [T], value_of: pure fn(T) -> read Expr) -> List<Kind> {
  spec values = items.map(item => value_of(item))

  proved require @is_tidy()
  claim if succeeds { @is_back_in(old self, true) and result.size == items.size }
  claim (old self).has_values(
    judge.judge_values(values, (old self).valued([])),
    if succeeds { @valued(result) } else { none },
  )

  seal = @exits.seal
  var kinds = List<Kind>()
  for done, item in items {
    invariant @is_back_in(old self, true) and kinds.size == done
    invariant judge.judge_values(values, (old self).valued([]))
      == judge.judge_values(values[done..], @valued(kinds))

    kinds.push(@waiting_value(value_of(item)))
  }

  proof sealing_is_seen(@view(), seal)
  @exits.put_back(seal)
  kinds
}

fn Tracer.continue_expr(edit self, next: Continue) -> Kind? {
  proved require @is_tidy()
  claim if succeeds { result is none and @is_back_in(old self, false) }
  claim judge.judge_expr(:continue(next), (old self).state())
    == if succeeds { @ending(none) } else { none }

  kinds = @values(next.values, value => value)
  @exits.check_continue(kinds, next.site)
  proof continue_is_seen(@view(), kinds, :exit(:continue, next.site))
  @events.push(:exit(:continue, next.site))
  none
}

fn Tracer.exit(edit self, way: Way, exit: Exit) -> Kind? {
  proved require @is_tidy()
  claim if succeeds { result is none and @is_back_in(old self, false) }
  claim judge.judge_expr(
    if way is :break { :break(exit) } else { :return(exit) },
    (old self).state(),
  ) == if succeeds { @ending(none) } else { none }

  kind = @value(exit.value)
  if way is :break { @record_break(kind, exit.site) } else { @record_return(kind, exit.site) }
  none
}

fn Tracer.record_break(edit self, kind: Kind, site: Site) {
  proved require @is_tidy()
  claim if succeeds { @is_back_in(old self, false) }
  claim judge.judge_break((old self).ending(kind)) == if succeeds { @ending(none) } else { none }

  @exits.add_break(kind, site)
  proof break_is_seen((old self).view(), kind, @exits.setting(), :exit(:break, site))
  @events.push(:exit(:break, site))
}

fn Tracer.record_return(edit self, kind: Kind, site: Site) {
  proved require @is_tidy()
  claim if succeeds { @is_back_in(old self, false) }
  claim judge.judge_return((old self).ending(kind)) == if succeeds { @ending(none) } else { none }

  @exits.add_return(kind, site)
  proof return_is_seen((old self).view(), kind, @exits.setting(), :exit(:return, site))
  @events.push(:exit(:return, site))
}
