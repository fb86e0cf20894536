// A slow model of what an annotated tree does, written from SPEC.md. It really runs the tree, once
// for every path, on a heap of values. It uses nothing of the package's but the tree's types.
import ownership { Argument, Block, Expr, Function, Kind, Name, Site }

// A variable is known by the site of its declaration, and a value by the site that first made it.
pub type Entry =
  | holding(variables: List<Site>, choices_made: Size)
  | used(variable: Site, at: Site)
  | copied(at: Site, origin: Site)

pub data Run { choices: List<Int>, log: List<Entry> }

pub data Harm { what: Text }

type Value { kind: Kind, origin: Site, is_alive: Bool = true, loans: Int = 0 }

// A variable's value is none once it has been moved or released.
type Slot { name: Name, value: Size? }

type Machine {
  plan: List<Int>,
  choices: List<Int> = [],
  arm_counts: List<Int> = [],
  heap: List<Value> = [],
  slots: List<Slot> = [],
  log: List<Entry> = [],
}

pub fn run_every_path(function: Function) -> List<Run> fails Harm {
  var runs = List<Run>(), plan = List<Int>()
  loop {
    var machine = Machine { plan }
    machine.function(function)
    runs.push(Run { choices: machine.choices, log: machine.log })

    // The next path leaves this one at the last branch that has another arm.
    plan = machine.choices
    while plan.last() is some(arm) and arm + 1 == machine.arm_counts[plan.size - 1] {
      _ = plan.pop()
    }

    plan.push(1 + (plan.pop() else return runs))
  }
}

fn Machine.function(edit self, function: Function) {
  var lent = List<Operand>()
  for parameter in function.parameters {
    @slots.push(Slot { name: parameter.name, value: @make(parameter.kind, parameter.name.site) })
    if parameter.mode is :borrow { lent.push(@lend(parameter.name)) }
  }

  @destroy(@block(function.body))
  @operate(lent)
  for operand in lent { @destroy(operand.value) }
  if @heap.any(value => value.is_alive and value.kind is not :plain) { fail Harm { what: "leak" } }
}

fn Machine.make(edit self, kind: Kind, origin: Site) -> Size {
  @heap.push(Value { kind, origin })
  @heap.size - 1
}

fn Machine.destroy(edit self, value: Size) {
  if @heap[value].kind is :plain { return }
  if not @heap[value].is_alive { fail Harm { what: "destroyed twice" } }
  @heap[value].is_alive = false
}

fn Machine.slot_of(self, name: Name) -> Size {
  @slots.find_last_where(slot => slot.name.text == name.text) else fail Harm { what: "unknown" }
}

fn Machine.value_of(self, name: Name) -> Size {
  @slots[@slot_of(name)].value else fail Harm { what: "used after it was given up" }
}

fn Machine.give_up(edit self, name: Name) -> Size {
  value = @value_of(name)
  if @heap[value].kind is :plain { fail Harm { what: "a plain value was given up" } }
  if @heap[value].loans > 0 { fail Harm { what: "given up while borrowed" } }
  @slots[@slot_of(name)].value = none
  value
}

fn Machine.log_holdings(edit self) {
  held = @slots.filter(slot => slot.value is some(value) and @heap[value].kind is not :plain)
  @log.push(:holding(held.map(slot => slot.name.site), @choices.size))
}

fn Machine.log_use(edit self, name: Name) {
  @log_holdings()
  @log.push(:used(@slots[@slot_of(name)].name.site, name.site))
}

fn Machine.block(edit self, block: Block) -> Size {
  outer = @slots.size
  for statement in block.statements {
    match statement {
      :bind(name, value) => @slots.push(Slot { name, value: @expr(value) })
      :release(name) => @destroy(@give_up(name))
    }
  }

  value = @expr(block.result)
  @slots.truncate(outer)
  value
}

fn Machine.expr(edit self, expr: Expr) -> Size {
  outer = @slots.size
  value = match expr {
    :variable(name) => {
      if @heap[@value_of(name)].kind is not :plain { fail Harm { what: "two owners" } }
      @value_of(name)
    }
    :moved(name) => {
      @log_use(name)
      @give_up(name)
    }
    :copied(name) => {
      Value { kind, origin, .. } = @heap[@value_of(name)]
      if kind is :uncopyable { fail Harm { what: "an uncopyable value was copied" } }
      @log_use(name)
      @log.push(:copied(name.site, origin))
      @log_holdings()
      @make(kind, origin)
    }
    :call(call) => {
      @operate(call.arguments.map(argument => @operand(argument)))
      for name in call.releases { @destroy(@give_up(name)) }
      @make(call.kind, call.operation.site)
    }
    :block(block) => @block(block)
    :branch(branch) => {
      @operate([@operand(branch.subject)])
      arm = @plan.get(@choices.size) else 0
      @choices.push(arm)
      @arm_counts.push(branch.arms.size)
      @block(branch.arms[arm].body)
    }
  }

  @slots.truncate(outer)
  value
}

// `loan` is the use to log when the operation runs, if a variable was lent.
type Operand { value: Size, is_consumed: Bool = false, loan: Entry? = none }

fn Machine.lend(edit self, name: Name) -> Operand {
  value = @value_of(name)
  @heap[value].loans += 1
  Operand { value, loan: :used(@slots[@slot_of(name)].name.site, name.site) }
}

fn Machine.operand(edit self, argument: Argument) -> Operand {
  match argument {
    :consume(value) => Operand { value: @expr(value), is_consumed: true }
    :borrow(:variable(name)) => @lend(name)
    :borrow(value) => Operand { value: @expr(value) }
    :borrow_as(value, name) => {
      @slots.push(Slot { name, value: @expr(value) })
      @lend(name)
    }
  }
}

fn Machine.operate(edit self, operands: [Operand]) {
  @log_holdings()
  for operand in operands {
    if not @heap[operand.value].is_alive { fail Harm { what: "a dead value was passed" } }
    if operand.is_consumed { @destroy(operand.value) }
    if operand.loan is some(use) {
      @heap[operand.value].loans -= 1
      @log.push(use)
    }
  }
}
