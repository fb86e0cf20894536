// Verifies an annotated tree. It lists what happens to each owned variable, in the order of
// evaluation, and has the ledger audit that. It uses nothing of the code that places annotations.
//
// A value that's passing from an expression to whatever consumes it isn't listed, since the shape
// of the tree gives it exactly one consumer.

import ./ledger { Action, Event, Fault, Fork, Lane, Step }
import ./problems { Malformed, Violation }
import ./scope { Scope, kind_of_branch }
import ./tree { Argument, Block, Branch, Call, Expr, Function, Kind, Name, Site }

type Tracer { scope: Scope, events: List<Event> = [] }

type Loan { variable: Size, site: Site }

pub fn verify(function: Function) fails Malformed | Violation {
  var tracer = Tracer { scope: Scope(function.parameters) }
  tracer.function(function)
  ledger.audit(tracer.events, tracer.scope.variables.size) catch fault {
    fail explain(fault, tracer.scope)
  }
}

fn explain(fault: Fault, names: Scope) -> Violation {
  match fault {
    :refused(step, holds, since) => {
      name = Name { text: names.variables[step.value].name.text, site: step.site }
      if holds == 0 { :already_given_up(name, since) } else { :still_borrowed(name, since) }
    }
    :leaked(value) => :leaked(names.variables[value].name)
    :uneven(value, branch, given_up_in, kept_in) =>
      :unbalanced(names.variables[value].name, branch, given_up_in, kept_in)
  }
}

fn Tracer.record(edit self, action: Action, variable: Size, site: Site) {
  if @scope.kind(variable) is :plain { return }
  @events.push(:step(Step { action, value: variable, site }))
}

// A borrowed parameter is on loan for the whole body, and it's the caller who gives it up.
fn Tracer.function(edit self, function: Function) {
  for variable, parameter in function.parameters {
    @record(:create, variable, parameter.name.site)
    if parameter.mode is :borrow { @record(:lend, variable, parameter.name.site) }
  }

  _ = @block(function.body)
  for variable, parameter in function.parameters {
    if parameter.mode is :borrow {
      @record(:end_loan, variable, parameter.name.site)
      @record(:give_up, variable, parameter.name.site)
    }
  }
}

fn Tracer.block(edit self, block: Block) -> Kind {
  mark = @scope.enter()
  for statement in block.statements {
    match statement {
      :bind(name, value) => _ = @bind(name, value)
      :release(name) => _ = @give_up(name)
    }
  }

  kind = @expr(block.result)
  @scope.leave(mark)
  kind
}

fn Tracer.bind(edit self, name: Name, value: Expr) -> Size {
  kind = @expr(value)
  variable = @scope.declare(name, kind)
  @record(:create, variable, name.site)
  variable
}

fn Tracer.give_up(edit self, name: Name) -> Kind {
  variable = @scope.find(name)
  if @scope.kind(variable) is :plain { fail Violation.not_owned(name) }
  @record(:give_up, variable, name.site)
  @scope.kind(variable)
}

fn Tracer.expr(edit self, expr: Expr) -> Kind {
  match expr {
    :variable(name) => {
      if @scope.kind(@scope.find(name)) is not :plain { fail Violation.unmarked(name) }
      :plain
    }
    :moved(name) => @give_up(name)
    :copied(name) => {
      variable = @scope.find(name)
      if @scope.kind(variable) is :uncopyable { fail Violation.uncopyable_copied(name) }
      @record(:use, variable, name.site)
      @scope.kind(variable)
    }
    :call(call) => @call(call)
    :block(block) => @block(block)
    :branch(branch) => @branch(branch)
  }
}

fn Tracer.call(edit self, call: Call) -> Kind {
  mark = @scope.enter()
  var loans = List<Loan>()
  for argument in call.arguments {
    if @argument(argument) is some(loan) { loans.push(loan) }
  }

  for loan in loans { @record(:end_loan, loan.variable, loan.site) }
  for name in call.releases { _ = @give_up(name) }
  @scope.leave(mark)
  call.kind
}

// Returns the loan that the argument opens, if it opens one.
fn Tracer.argument(edit self, argument: Argument) -> Loan? {
  loan = match argument {
    :borrow(:variable(name)) => Loan { variable: @scope.find(name), site: name.site }
    :borrow_as(value, name) => Loan { variable: @bind(name, value), site: name.site }
    :borrow(value) => {
      if @expr(value) is not :plain { fail Violation.leaked_temporary(value.site()) }
      return none
    }
    :consume(value) => {
      _ = @expr(value)
      return none
    }
  }

  @record(:lend, loan.variable, loan.site)
  loan
}

fn Tracer.branch(edit self, branch: Branch) -> Kind {
  mark = @scope.enter()
  if @argument(branch.subject) is some(loan) { @record(:end_loan, loan.variable, loan.site) }

  kind = if branch.arms is [only] { @block(only.body) } else { @fork(branch) }
  @scope.leave(mark)
  kind
}

// A lone arm doesn't come here, since the ledger goes over an arm's effect once for each fork
// around it, and only a second arm would make the tree grow to match.
fn Tracer.fork(edit self, branch: Branch) -> Kind {
  before = replace(edit @events, [])
  var kinds = List<Kind>(), arms = List<Lane>()
  for arm in branch.arms {
    kinds.push(@block(arm.body))
    arms.push(Lane { label: arm.label, events: replace(edit @events, []) })
  }

  kind = kind_of_branch(kinds, branch.site)
  @events = before
  @events.push(:fork(Fork { site: branch.site, arms }))
  kind
}
