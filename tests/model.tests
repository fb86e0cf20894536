// A slow model of what an annotated tree does, written from SPEC.md and README.md. It really runs
// the tree, once for every path, on a heap of values. It uses nothing of the package's but its
// types.
import ownership { Argument, Block, Expr, Function, Kind, Loop, Name, Site, Violation }

// A variable is known by the site of its declaration, and a value by the site that first made it.
pub type Entry =
  | holding(variables: List<Site>, choices_made: Size)
  | used(variable: Site, at: Site)
  | copied(at: Site, origin: Site)
  | continued
  | declared(Site)
  // The exit has ended the variable's last loan.
  | unlent(variable: Site, exit: Site, choices_made: Size)

// A run carries on after a harm, so that it lists all that a report could fairly name. If it's cut
// short, `open_loans` has the variable and the site of each loan that it's inside.
pub data Run {
  choices: List<Int>,
  log: List<Entry>,
  meetings: List<Meeting>,
  harms: List<Harm>,
  is_cut_short: Bool,
  open_loans: List<(Site, Site)>,
}

// A path gets to where others may: the end of a branch or a loop, or the start of another round.
// The names are the declarations of the variables that had their values as that branch or loop
// began, and now.
pub data Meeting { place: Site, way: Way, held_before: List<Name>, held_after: List<Name> }

pub type Way = arm(label: Text) | out(Site) | round(Site)

type Jump = broke(Size, Site) | continued(List<Size>, Site) | returned(Size, Site) | cut_short

fn Jump.site(self) -> Site? {
  match self {
    :broke(_, site) | :continued(_, site) | :returned(_, site) => site
    :cut_short => none
  }
}

pub type Harm =
  | violation(Violation)
  | unknown(Name)
  | destroyed_twice
  | dead_operand
  | dropped_operand(exit: Site)
  | left_alive
  | stray_exit
  | wrong_count

type Value { kind: Kind, origin: Site, is_alive: Bool = true }

// `loans` has the site of each loan that's open, oldest first.
type Slot { name: Name, value: Size, given_up_at: Site? = none, loans: List<Site> = [] }

type Machine {
  plan: List<Int>,
  choices: List<Int> = [],
  arm_counts: List<Int> = [],
  heap: List<Value> = [],
  slots: List<Slot> = [],
  log: List<Entry> = [],
  meetings: List<Meeting> = [],
  // A path is cut short as a loop goes round a second time. That's enough to get from any point in
  // a first round to all that can follow it.
  gone_round: Set<Site> = Set(),
  is_cut_short: Bool = false,
  harms: List<Harm> = [],
}

// Fails with the first harm, if any path has one.
pub fn run_every_path(function: Function) -> List<Run> fails Harm {
  runs = try_every_path(function)
  for run in runs {
    if run.harms.first() is some(harm) { fail harm }
  }

  runs
}

pub fn try_every_path(function: Function) -> List<Run> {
  var runs = List<Run>(), plan = List<Int>()
  loop {
    var machine = Machine { plan }
    machine.function(function)
    Machine { choices, log, meetings, harms, is_cut_short, .. } = machine
    open_loans = machine.slots.flat_map(slot => slot.loans.map(site => (slot.name.site, site)))
    runs.push(Run { choices, log, meetings, harms, is_cut_short, open_loans })

    // The next path leaves this one at the last branch that has another arm.
    plan = machine.choices
    while plan.last() is some(arm) and arm + 1 == machine.arm_counts[plan.size - 1] {
      _ = plan.pop()
    }

    plan.push(1 + (plan.pop() else return runs))
  }
}

fn Machine.function(edit self, function: Function) {
  var lent = List<Operand>()
  for parameter in function.parameters {
    @slots.push(Slot { name: parameter.name, value: @make(parameter.kind, parameter.name.site) })
    if parameter.mode is :borrow { lent.push(@lend(parameter.name)) }
  }

  value = @block(function.body) catch jump {
    match jump {
      :returned(returned, _) => returned
      :cut_short => {
        @is_cut_short = true
        return
      }
      else => return @harms.push(:stray_exit)
    }
  }

  @destroy(value)
  @end_variables(function.parameters.size)
  @operate(lent)
  for operand in lent {
    @destroy(operand.value)
    if operand.loan is some(loan) { @slots[loan.slot].given_up_at = loan.site }
  }

  @end_variables(0)
  if @heap.any(made => made.is_alive and made.kind is not :plain) { @harms.push(:left_alive) }
}

fn Machine.report(edit self, violation: Violation) { @harms.push(:violation(violation)) }

fn Machine.make(edit self, kind: Kind, origin: Site) -> Size {
  @heap.push(Value { kind, origin })
  @heap.size - 1
}

fn Machine.is_plain(self, value: Size) -> Bool { @heap[value].kind is :plain }

fn Machine.destroy(edit self, value: Size) {
  if @is_plain(value) { return }
  if not @heap[value].is_alive { @harms.push(:destroyed_twice) }
  @heap[value].is_alive = false
}

// Returns the slot of a variable that's about to be used.
fn Machine.reach(edit self, name: Name, hiders: Int = 0) -> Size {
  namesakes = List.filled_by(@slots.size, at => at).filter(at => @slots[at].name.text == name.text)
  slot = namesakes.reversed().get(hiders) else {
    @harms.push(:unknown(name))
    @slots.push(Slot { name, value: @make(:plain, name.site) })
    return @slots.size - 1
  }

  if @slots[slot].given_up_at is some(site) { @report(:already_given_up(name, site)) }
  slot
}

fn Machine.give_up(edit self, name: Name, hiders: Int = 0) -> Size {
  slot = @reach(name, hiders)
  value = @slots[slot].value
  if @is_plain(value) { @report(:not_owned(name)) }
  if @slots[slot].loans.first() is some(site) { @report(:still_borrowed(name, site)) }
  if @slots[slot].given_up_at is none { @slots[slot].given_up_at = name.site }
  value
}

fn Machine.held(self, from: Size = 0) -> List<Name> {
  slots = @slots[from..].filter(slot => slot.given_up_at is none and not @is_plain(slot.value))
  slots.map(slot => slot.name)
}

fn Machine.end_variables(edit self, outer: Size) {
  for name in @held(from: outer) { @report(:leaked(name)) }
  @slots.truncate(outer)
}

// What's on loan has to be held, even if its call never returns.
fn Machine.log_holdings(edit self) {
  lent = @slots.filter(slot => not slot.loans.is_empty()).map(slot => slot.name)
  held = @held().filter(name => not lent.has(name))
  @log.push(:holding(held.map(name => name.site), @choices.size))
}

fn Machine.log_use(edit self, name: Name) {
  @log_holdings()
  slot = @reach(name)
  @log.push(:used(@slots[slot].name.site, name.site))
}

fn Machine.declare(edit self, name: Name, value: Size) {
  @slots.push(Slot { name, value })
  @log.push(:declared(name.site))
}

fn Machine.block(edit self, block: Block) -> Size {
  outer = @slots.size
  for statement in block.statements {
    match statement {
      :bind(name, value) => @declare(name, @expr(value))
      :release(name) => @destroy(@give_up(name))
      :release_hidden(name, hiders) => @destroy(@give_up(name, hiders))
    }
  }

  value = @expr(block.result)
  @end_variables(outer)
  value
}

fn Machine.expr(edit self, expr: Expr) -> Size {
  outer = @slots.size
  value = match expr {
    :variable(name) => {
      slot = @reach(name)
      if not @is_plain(@slots[slot].value) {
        @report(:unmarked(name))
        @log_use(name)
      }

      @slots[slot].value
    }
    :moved(name) => {
      @log_use(name)
      @give_up(name)
    }
    :copied(name) => {
      slot = @reach(name)
      Value { kind, origin, .. } = @heap[@slots[slot].value]
      if kind is :uncopyable { @report(:uncopyable_copied(name)) }
      @log_use(name)
      @log.push(:copied(name.site, origin))
      @log_holdings()
      @make(kind, origin)
    }
    :call(call) => {
      @operate(@operands(call.arguments))
      for name in call.releases { @destroy(@give_up(name)) }
      @make(call.kind, call.operation.site)
    }
    :block(block) => @block(block)
    :branch(branch) => {
      @operate([@operand(branch.subject)])
      arm = @plan.get(@choices.size) else 0
      @choices.push(arm)
      @arm_counts.push(branch.arms.size)
      held_before = @held()
      chosen = @block(branch.arms[arm].body)
      @meet(branch.site, :arm(branch.arms[arm].label), held_before)
      chosen
    }
    :loop(looped) => @rounds(looped)
    :continue(next) => fail Jump.continued(@values(next.values), next.site)
    :break(exit) => fail Jump.broke(@expr(exit.value), exit.site)
    :return(exit) => fail Jump.returned(@expr(exit.value), exit.site)
  }

  @end_variables(outer)
  value
}

fn Machine.meet(edit self, place: Site, way: Way, held_before: List<Name>) {
  @meetings.push(Meeting { place, way, held_before, held_after: @held() })
}

fn Machine.rounds(edit self, looped: Loop) -> Size {
  var values = @values(looped.variables.map(variable => variable.first))
  outer = @slots.size
  held_before = @held()
  loop {
    if values.size != looped.variables.size {
      @harms.push(:wrong_count)
      fail Jump.cut_short
    }

    for at, variable in looped.variables { @declare(variable.name, values[at]) }

    ending = Jump.broke(@block(looped.body), made_at(looped.body.result)) catch jump { jump }
    match ending {
      :broke(value, site) => {
        @end_variables(outer)
        @meet(looped.site, :out(site), held_before)
        return value
      }
      :continued(next, site) => {
        @log_holdings()
        @end_variables(outer)
        @meet(looped.site, :round(site), held_before)
        if not @gone_round.add(looped.site) { fail Jump.cut_short }
        @log.push(:continued)
        values = next
      }
      else => fail ending
    }
  }
}

type Loan { slot: Size, site: Site }

type Operand { value: Size, is_consumed: Bool = false, loan: Loan? = none }

fn Machine.lend(edit self, name: Name) -> Operand {
  slot = @reach(name)
  @slots[slot].loans.push(name.site)
  @log.push(:used(@slots[slot].name.site, name.site))
  Operand { value: @slots[slot].value, loan: Loan { slot, site: name.site } }
}

fn Machine.values(edit self, values: [Expr]) -> List<Size> {
  @operands(values.map(value => Argument.consume(value))).map(operand => operand.value)
}

fn Machine.operands(edit self, arguments: [Argument]) -> List<Operand> {
  var operands = List<Operand>()
  for argument in arguments {
    operands.push(@operand(argument) catch jump {
      if jump.site() is some(exit) { @abandon(operands, exit) }
      fail jump
    })
  }

  operands
}

// What these were for never starts, so nothing consumes them, and their loans are over.
fn Machine.abandon(edit self, operands: [Operand], exit: Site) {
  for operand in operands {
    loan = operand.loan else {
      if not @is_plain(operand.value) { @harms.push(:dropped_operand(exit)) }
      continue
    }

    _ = @slots[loan.slot].loans.pop()
    slot = @slots[loan.slot]
    if slot.loans.is_empty() and not @is_plain(operand.value) {
      @log.push(:unlent(slot.name.site, exit, @choices.size))
    }
  }
}

fn Machine.operand(edit self, argument: Argument) -> Operand {
  match argument {
    :consume(value) => Operand { value: @expr(value), is_consumed: true }
    :borrow(:variable(name)) => @lend(name)
    :borrow(value) => {
      temporary = @expr(value)
      if not @is_plain(temporary) { @report(:leaked_temporary(made_at(value))) }
      Operand { value: temporary }
    }
    :borrow_as(value, name) => {
      @declare(name, @expr(value))
      @lend(name)
    }
  }
}

fn made_at(expr: Expr) -> Site {
  match expr {
    :variable(name) | :moved(name) | :copied(name) => name.site
    :call(call) => call.operation.site
    :block(block) => made_at(block.result)
    :branch(branch) => branch.site
    :loop(looped) => looped.site
    :continue(next) => next.site
    :break(exit) | :return(exit) => exit.site
  }
}

fn Machine.operate(edit self, operands: [Operand]) {
  @log_holdings()
  for operand in operands {
    if not @heap[operand.value].is_alive { @harms.push(:dead_operand) }
    if operand.is_consumed { @destroy(operand.value) }
    if operand.loan is some(loan) {
      _ = @slots[loan.slot].loans.pop()
      @log.push(:used(@slots[loan.slot].name.site, loan.site))
    }
  }
}
