// Verifies an annotated tree. It lists what happens to each owned variable, in the order of
// evaluation, and has the ledger audit that. It uses nothing of the code that places annotations.
//
// A value that's passing from an expression to whatever consumes it isn't listed, since the shape
// of the tree gives it exactly one consumer.
//
// Each method claims to do just what the judge does, in the terms of proofs/checker.stet.

part proofs/checker

import hint
import ./exits { Exits }
import ./ledger { Action, Event, Fault, Fork, Lane, Step }
import ./problems { Malformed, Violation }
import ./proofs/judge
import ./safety { Slot }
import ./scope { Scope, Variable, kind_of_branch }
import ./tree {
  Argument, Block, Branch, Call, Continue, Exit, Expr, Function, Hiders, Kind, Loop, LoopVariable,
  Name, Parameter, Site, Way,
}

type Tracer {
  scope: Scope,
  exits: Exits = Exits(),
  events: List<Event> = [],
  // Inside an arm or a loop, `events` has only its own. These are the ones that lead up to it.
  past: ProofOnly<List<Event>> = proof_only([]),
}
  claim spares_from(@past + @events, @scope.variables.size)
  claim ledger.stay_below(@events, @scope.variables.size)

type Loan { variable: Size, site: Site }

pub fn verify(function: Function) fails Malformed | Violation {
  claim succeeds == judge.is_accepted(function)

  var tracer = Tracer { scope: Scope(function.parameters) }
  can_end = tracer.function(function)
  ledger.audit(tracer.events, tracer.scope.variables.size, can_end) catch fault {
    fail explain(fault, tracer.scope)
  }
}

fn explain(fault: Fault, names: Scope) -> Violation {
  proved require fault.value() < names.variables.size

  match fault {
    :refused(step, holds, since) => {
      name = Name { text: names.variables[step.value].name.text, site: step.site }
      if holds == 0 { :already_given_up(name, since) } else { :still_borrowed(name, since) }
    }
    :leaked(value) | :outlived(value) => :leaked(names.variables[value].name)
    :uneven_exits(value, given_up_by, kept_by) =>
      :unbalanced_exits(names.variables[value].name, given_up_by, kept_by)
    :missing(value, next_round) => :missing_in_next_round(names.variables[value].name, next_round)
    :uneven(value, branch, given_up_in, kept_in) =>
      :unbalanced(names.variables[value].name, branch, given_up_in, kept_in)
  }
}

fn Tracer.record(edit self, action: Action, variable: Size, site: Site) {
  proved require @scope.stack().has(variable)
  claim identical(@scope, old @scope) and @past == old @past
  claim @slots() == after(action, @position(variable), (old self).slots())
  claim every value: Size {
    @holds(value)
      == if value == variable and @scope.kind(variable) is not :plain {
        ledger.stepped(Step { action, value, site }, value, (old self).holds(value))
      } else {
        (old self).holds(value)
      }
  }

  if @scope.kind(variable) is :plain { return }
  spec before = @past + @events
  @events.push(:step(Step { action, value: variable, site }))
  prove @past + @events == before + [:step(Step { action, value: variable, site })]
  proof step_is_seen(
    before,
    Step { action, value: variable, site },
    @scope.stack(),
    @scope.variables,
  )
}

// A borrowed parameter is on loan for the whole body, and it's the caller who gives it up.
// Returns whether any path gets to the end of the body.
fn Tracer.function(edit self, function: Function) -> Bool {
  proved require @scope.holds_just(function.parameters) and @past.size == 0 and @events.size == 0
  claim @past.size == 0 or fails
  claim if scope.have_distinct_names(function.parameters) {
    judge.is_accepted(function) == (succeeds and every value: Size { @holds(value) == 0 })
  }

  spec parameters = function.parameters
  for variable, parameter in function.parameters {
    @record(:create, variable, parameter.name.site)
    if parameter.mode is :borrow { @record(:lend, variable, parameter.name.site) }
  }

  proof entry_is_seen(@past + @events, @scope, parameters)
  kind = @block(function.body) else return false
  @exits.add_return(kind, function.body.result.site())
  spec finished = self
  proof exit_is_seen(@past + @events, @scope.stack(), @scope.variables, parameters)
  for variable, parameter in function.parameters {
    invariant every value: Size {
      (@holds(value) == 0)
        == (finished.holds(value)
          == if value < variable { holds_on_exit(parameters[value]) } else { 0 })
    }

    invariant every value: Size { value < variable or @holds(value) == finished.holds(value) }

    if parameter.mode is :borrow {
      @record(:end_loan, variable, parameter.name.site)
      @record(:give_up, variable, parameter.name.site)
    }
  }

  true
}

// This and `expr` return none for what never yields.
fn Tracer.block(edit self, block: Block) -> Kind? {
  claim if succeeds { @is_back_in(old self) }
  claim judge.judge_block(block, (old self).slots())
    == if succeeds { @yielding(result) } else { none }

  mark = @scope.enter()
  for done, statement in block.statements {
    invariant @is_inside(old self)
    invariant judge.judge_statements(block.statements, (old self).slots())
      == judge.judge_statements(block.statements[done..], @slots())

    match statement {
      :bind(name, value) => _ = @bind(name, value)
      :release(name) => _ = @give_up(name)
      :release_hidden(name, hiders) => @release_hidden(name, hiders)
    }
  }

  kind = @expr(block.result)
  @leave(mark, kind)
  kind
}

// An exit is checked where it stands, and an endless loop may hold its values forever. So only a
// scope that yields has to have given up all of its own.
fn Tracer.leave(edit self, mark: Size, kind: Kind?) {
  proved require mark <= @scope.stack().size
  claim @scope.stack() == (old self).scope.stack()[..mark]
  claim @scope.variables == old @scope.variables and @past == old @past
  claim @yielding(kind) == judge.judge_exit((old self).yielding(kind), mark)

  hint.no_inline()
  ended = @scope.leave(mark)
  if kind is none { return }
  for variable in ended { @events.push(:end_scope(variable)) }
}

inline fn Tracer.value(edit self, expr: Expr) -> Kind {
  @expr(expr) else fail Malformed.no_value(expr.site())
}

fn Tracer.bind(edit self, name: Name, value: Expr) -> Size {
  claim if succeeds {
    @is_inside(old self) and @scope.stack() == (old self).scope.stack() + [result]
  }

  claim judge.judge_binding(name, value, (old self).slots())
    == if succeeds { @slots() } else { none }

  @declare(name, @value(value))
}

fn Tracer.declare(edit self, name: Name, kind: Kind) -> Size {
  proof declaring_is_seen(
    @past + @events,
    @scope.stack(),
    @scope.variables,
    @scope.variables.size,
    Variable { name, kind },
  )
  variable = @scope.declare(name, kind)
  @record(:create, variable, name.site)
  variable
}

fn Tracer.find(self, name: Name) -> Size {
  claim if succeeds { @scope.stack().has(result) }
  claim if @slots() is some(slots) {
    if succeeds {
      safety.position(slots, name) == @position(result)
        and slots[@position(result)].kind == @scope.kind(result)
    } else {
      safety.position(slots, name) fails
    }
  }

  @scope.find(name)
}

fn Tracer.give_up(edit self, name: Name) -> Kind {
  claim if succeeds { @is_back_in(old self) }
  claim judge.judge_move(name, (old self).slots())
    == if succeeds { @yielding(result) } else { none }

  variable = @find(name)
  if @scope.kind(variable) is :plain { fail Violation.not_owned(name) }
  @record(:give_up, variable, name.site)
  @scope.kind(variable)
}

fn Tracer.release_hidden(edit self, name: Name, hiders: Hiders) {
  claim if succeeds { @is_back_in(old self) }
  claim judge.judge_statement(:release_hidden(name, hiders), (old self).slots())
    == if succeeds { @slots() } else { none }

  variable = @scope.find_hidden(name, hiders)
  if @scope.kind(variable) is :plain { fail Violation.not_owned(name) }
  @record(:give_up, variable, name.site)
}

fn Tracer.expr(edit self, expr: Expr) -> Kind? {
  claim if succeeds { @is_back_in(old self) }
  claim judge.judge_expr(expr, (old self).slots())
    == if succeeds { @yielding(result) } else { none }

  match expr {
    :variable(name) => {
      if @scope.kind(@find(name)) is not :plain { fail Violation.unmarked(name) }
      :plain
    }
    :moved(name) => @give_up(name)
    :copied(name) => {
      variable = @find(name)
      if @scope.kind(variable) is :uncopyable { fail Violation.uncopyable_copied(name) }
      @record(:use, variable, name.site)
      @scope.kind(variable)
    }
    :call(call) => @call(call)
    :block(block) => @block(block)
    :branch(branch) => @branch(branch)
    :loop(looped) => @looped(looped)
    :continue(next) => @next_round(next)
    :break(exit) => @exit(:break, exit)
    :return(exit) => @exit(:return, exit)
  }
}

fn Tracer.call(edit self, call: Call) -> Kind {
  claim if succeeds { @is_back_in(old self) }
  claim judge.judge_call(call, (old self).slots())
    == if succeeds { @yielding(result) } else { none }

  mark = @scope.enter()
  outer = @exits.seal()
  var loans = List<Loan>()
  for done, argument in call.arguments {
    invariant @is_inside(old self) and every loan in loans { @scope.stack().has(loan.variable) }
    invariant judge.judge_arguments(call.arguments, (old self).lending([]))
      == judge.judge_arguments(call.arguments[done..], @lending(loans))

    spec before = self
    spec earlier = loans
    if @argument(argument) is some(loan) { loans.push(loan) }
    prove @positions(earlier) == before.positions(earlier)
  }

  spec ready = self
  for done, loan in loans {
    invariant @is_back_in(ready)
    invariant judge.judge_return(ready.lending(loans))
      == judge.judge_return(@lending(loans[done..]))

    @record(:end_loan, loan.variable, loan.site)
  }

  spec returned = self
  for done, name in call.releases {
    invariant @is_back_in(returned)
    invariant judge.judge_releases(call.releases, returned.slots())
      == judge.judge_releases(call.releases[done..], @slots())

    _ = @give_up(name)
  }

  @exits = outer
  @leave(mark, call.kind)
  call.kind
}

// Returns the loan that the argument opens, if it opens one.
fn Tracer.argument(edit self, argument: Argument) -> Loan? {
  claim if succeeds { @is_inside(old self) }
  claim if succeeds and result is some(loan) { @scope.stack().has(loan.variable) }
  claim judge.judge_argument(argument, (old self).slots())
    == if succeeds { @lending(listed(result)) } else { none }

  loan = match argument {
    :borrow(:variable(name)) => Loan { variable: @find(name), site: name.site }
    :borrow_as(value, name) => Loan { variable: @bind(name, value), site: name.site }
    :borrow(value) => {
      if @value(value) is not :plain { fail Violation.leaked_temporary(value.site()) }
      return none
    }
    :consume(value) => {
      _ = @value(value)
      return none
    }
  }

  @record(:lend, loan.variable, loan.site)
  loan
}

fn Tracer.branch(edit self, branch: Branch) -> Kind? {
  claim if succeeds { @is_back_in(old self) }
  claim judge.judge_branch(branch, (old self).slots())
    == if succeeds { @yielding(result) } else { none }

  hint.no_inline()
  mark = @scope.enter()
  if @argument(branch.subject) is some(loan) { @record(:end_loan, loan.variable, loan.site) }
  prove @slots() == judge.judge_return(judge.judge_argument(branch.subject, (old self).slots()))

  kind = @fork(branch)
  @leave(mark, kind)
  kind
}

fn Tracer.fork(edit self, branch: Branch) -> Kind? {
  claim if succeeds { @is_back_in(old self) }
  claim judge.judge_arms(branch.arms, (old self).slots())
    == if succeeds { @yielding(result) } else { none }

  past = @past
  @past = proof_only(@past + @events)
  before = replace(edit @events, [])
  var kinds = List<Kind>(), arms = List<Lane>()
  for done, arm in branch.arms {
    invariant @past == past + before and @events.size == 0
    invariant @scope.stack() == (old self).scope.stack()
      and (old @scope.variables).is_prefix_of(@scope.variables)
    invariant kinds.size == done and arms.size == done
    invariant every lane in arms { ledger.stay_below(lane.events, @scope.variables.size) }
    invariant every at, lane in arms {
      judge.judge_block(branch.arms[at].body, (old self).slots())
        == yielded(seen(@past + lane.events, @scope.stack(), old @scope.variables), kinds[at])
    }

    ending = @block(arm.body)
    if ending is some(kind) { kinds.push(kind) }
    proof growth_is_unseen(@past + @events, @scope.stack(), old @scope.variables, @scope.variables)
    arms.push(Lane {
      label: arm.label,
      events: replace(edit @events, []),
      rejoins: ending is not none,
    })
  }

  kind = kind_of_branch(branch, kinds)
  spec fork = Fork { site: branch.site, arms }
  proof fork_is_seen(@past, fork, @scope.stack(), old @scope.variables, @scope.variables.size)
  proof growth_is_unseen(
    @past + [:fork(fork)],
    @scope.stack(),
    old @scope.variables,
    @scope.variables,
  )
  @past = past
  @events = before
  @events.push(:fork(Fork { site: branch.site, arms }))
  prove @past + @events == (old @past + old @events) + [:fork(fork)]
  kind
}

fn Tracer.looped(edit self, looped: Loop) -> Kind? {
  hint.no_inline()
  exits.refuse_repeats(looped.variables)
  kinds = @first_values(looped.variables)
  before = replace(edit @events, [])
  outer = @exits.enter_loop(kinds)
  mark = @scope.enter()
  for at, variable in looped.variables { _ = @declare(variable.name, kinds[at]) }
  if @block(looped.body) is some(kind) { @leave_loop(kind, looped.body.result.site()) }
  @leave(mark, none)
  body = replace(edit @events, before)
  @events.push(:loop(body))
  @exits.leave_loop(outer)
}

fn Tracer.first_values(edit self, variables: [LoopVariable]) -> List<Kind> {
  outer = @exits.seal()
  var kinds = List<Kind>()
  for variable in variables { kinds.push(@value(variable.first)) }
  @exits = outer
  kinds
}

fn Tracer.next_round(edit self, next: Continue) -> Kind? {
  hint.no_inline()
  outer = @exits.seal()
  var kinds = List<Kind>()
  for value in next.values { kinds.push(@value(value)) }
  @exits = outer
  @exits.check_continue(kinds, next.site)
  @events.push(:exit(:continue, next.site))
  none
}

fn Tracer.exit(edit self, way: Way, exit: Exit) -> Kind? {
  hint.no_inline()
  kind = @value(exit.value)
  if way is :break { @leave_loop(kind, exit.site) } else { @leave_function(kind, exit.site) }
  none
}

fn Tracer.leave_loop(edit self, kind: Kind, site: Site) {
  @exits.add_break(kind, site)
  @events.push(:exit(:break, site))
}

fn Tracer.leave_function(edit self, kind: Kind, site: Site) {
  @exits.add_return(kind, site)
  @events.push(:exit(:return, site))
}
