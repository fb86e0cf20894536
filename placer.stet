// Places the annotations. It goes through the tree against the order of evaluation, so the first
// use that it meets of a variable is that variable's last.

import ./problems { Conflict, Conflicts, Malformed }
import ./proofs/erasure
import ./resolver { Body, Node, Operand, Use, resolve }
import ./scope { Variable }
import ./tree { Argument, Arm, Block, Branch, Call, Expr, Function, Kind, Name, Site, Statement }

type Placer {
  variables: List<Variable>,
  // For each variable, a use that's still to come on some path, if there is one.
  needed_at: List<Site?>,
  // The variables in the order that they became needed, so that an arm's needs can be undone.
  trail: List<Size> = [],
  conflicts: List<Conflict> = [],
}

pub fn place(function: Function) -> Function fails Malformed | Conflicts {
  claim if succeeds {
    function == Function { ..result, body: erasure.bare_block(result.body) }
  }

  resolved = resolve(function)
  var placer = Placer {
    variables: resolved.variables,
    needed_at: List.filled(resolved.variables.size, none),
  }

  // The caller still needs whatever it only lent.
  for variable, parameter in function.parameters {
    if parameter.mode is :borrow { _ = placer.need(Use { variable, site: parameter.name.site }) }
  }

  body = placer.block(resolved.body)
  if not placer.conflicts.is_empty() { fail Conflicts { all: placer.conflicts.reversed() } }

  var unused = List<Use>()
  for variable, parameter in function.parameters {
    if placer.is_unneeded(variable) { unused.push(Use { variable, site: parameter.name.site }) }
  }

  Function { parameters: function.parameters, body: placer.releasing_first(unused, body) }
}

fn Placer.is_unneeded(self, variable: Size) -> Bool {
  @variables[variable].kind is not :plain and @needed_at[variable] is none
}

// Records a use, and returns whether it's the last one of an owned value.
fn Placer.need(edit self, use: Use) -> Bool {
  if not @is_unneeded(use.variable) { return false }
  @needed_at[use.variable] = use.site
  @trail.push(use.variable)
  true
}

fn Placer.name(self, use: Use) -> Name {
  Name { text: @variables[use.variable].name.text, site: use.site }
}

// Values that go at the same point go newest first, as locals do in C++ and Rust.
fn Placer.releases(self, uses: [Use]) -> List<Name> {
  uses.sorted_by(use => -use.variable).map(use => @name(use))
}

fn Placer.releasing_first(self, uses: [Use], take block: Block) -> Block {
  claim erasure.bare_block(result) == erasure.bare_block(block)

  releases = @releases(uses).map(name => Statement.release(name))
  proof erasure.bare_in_parts(releases, block.statements)
  proof erasure.releases_vanish(releases)
  Block { statements: releases + block.statements, result: block.result }
}

// allow(deep-input): it goes only as deep as the caller's tree, whose depth README.md covers.
fn Placer.block(edit self, body: Body) -> Block {
  claim terminates
  claim @variables == old @variables
  claim erasure.bare_block(result) == erasure.source_block(body, @variables)

  last = @expr(body.result)
  var statements = List<Statement>()
  for left, (variable, value) in reverse body.bindings {
    invariant @variables == old @variables
    invariant erasure.bare_statements(statements.reversed())
      == body.bindings[left..].map(binding => erasure.source_binding(binding, @variables))

    name = copy @variables[variable].name
    if @is_unneeded(variable) { statements.push(:release(name)) }
    @needed_at[variable] = none
    statements.push(:bind(name, @expr(value)))
  }

  statements.reverse()
  Block { statements, result: last }
}

fn Placer.expr(edit self, node: Node) -> Expr {
  claim @variables == old @variables
  claim erasure.bare_expr(result) == erasure.source_expr(node, @variables)

  match node {
    :use(use) => @consume(use)
    :call(operation, kind, operands) => :call(@call(operation, kind, operands))
    :block(body) => :block(@block(body))
    :branch(site, subject, arms) => :branch(@branch(site, subject, arms))
  }
}

fn Placer.consume(edit self, use: Use) -> Expr {
  name = @name(use)
  kind = @variables[use.variable].kind
  if kind is :plain { return :variable(name) }
  if @needed_at[use.variable] is some(needed_at) {
    if kind is :uncopyable { @conflicts.push(Conflict { consumed: name, needed_at }) }
    return :copied(name)
  }

  _ = @need(use)
  :moved(name)
}

// The operation uses what it borrows only once all of its arguments are evaluated, so its loans
// count as later than any use inside them. That's why f(&x, x) needs a copy.
fn Placer.call(edit self, operation: Name, kind: Kind, operands: [Operand]) -> Call {
  claim @variables == old @variables
  claim result.operation == operation and result.kind == kind
  claim erasure.bare_call(result).arguments
    == operands.map(operand => erasure.source_argument(operand, @variables))

  var finished = List<Use>(), arguments = List<Argument>()
  for operand in reverse operands {
    if @end_loan(operand) is some(use) { finished.push(use) }
  }

  for left, operand in reverse operands {
    invariant @variables == old @variables and arguments.size == operands.size - left
    invariant every at, argument in arguments {
      erasure.bare_argument(argument)
        == erasure.source_argument(operands[operands.size - 1 - at], @variables)
    }

    arguments.push(@argument(operand))
  }

  arguments.reverse()
  Call { operation, kind, arguments, releases: @releases(finished) }
}

// Returns what the operand lends, if nothing needs that once the loan is over.
fn Placer.end_loan(edit self, operand: Operand) -> Use? {
  match operand {
    :lend(use) => if @need(use) { use } else { none }
    :lend_temporary(_, variable) => Use { variable, site: @variables[variable].name.site }
    :consume(_) | :lend_plain(_) => none
  }
}

fn Placer.argument(edit self, operand: Operand) -> Argument {
  claim @variables == old @variables
  claim erasure.bare_argument(result) == erasure.source_argument(operand, @variables)

  match operand {
    :consume(value) => :consume(@expr(value))
    :lend(use) => :borrow(:variable(@name(use)))
    :lend_plain(value) => :borrow(@expr(value))
    :lend_temporary(value, variable) => :borrow_as(@expr(value), @variables[variable].name)
  }
}

// A value has to reach the branch if its subject or any arm needs it. If nothing after the branch
// does, every arm has to give it up, and one that has no use for it releases it at once.
fn Placer.branch(edit self, site: Site, subject: Operand, bodies: [(Text, Body)]) -> Branch {
  claim @variables == old @variables
  claim result.site == site
    and erasure.bare_argument(result.subject) == erasure.source_argument(subject, @variables)
  claim erasure.bare_branch(result).arms == bodies.map(arm => erasure.source_arm(arm, @variables))

  var placed = List<(Arm, Map<Size, Site>)>()
  for left, (label, body) in reverse bodies {
    invariant @variables == old @variables and placed.size == bodies.size - left
    invariant every at, entry in placed {
      erasure.bare_arm(entry.0) == erasure.source_arm(bodies[bodies.size - 1 - at], @variables)
    }

    mark = @trail.size
    arm = Arm { label, body: @block(body) }

    // A lone arm's needs can stay. Undoing them at each level of a nest would take quadratic time.
    placed.push((arm, if bodies.size > 1 { @undo_needs(mark) } else { Map() }))
  }

  placed.reverse()
  var ending = List<Size>()
  for (_, needs) in placed {
    for variable, use_site in needs {
      if @need(Use { variable, site: use_site }) { ending.push(variable) }
    }
  }

  if @end_loan(subject) is some(use) { ending.push(use.variable) }

  var arms = List<Arm>()
  for done, (arm, needs) in take placed {
    invariant arms.size == done
    invariant every at, balanced in arms {
      erasure.bare_arm(balanced) == erasure.source_arm(bodies[at], @variables)
    }

    unused =
      ending.filter(variable => not needs.has(variable)).map(variable => Use { variable, site })
    arms.push(Arm { label: arm.label, body: @releasing_first(unused, arm.body) })
  }

  Branch { site, subject: @argument(subject), arms }
}

// Forgets the needs that arose since the mark, and returns those of variables from further out.
fn Placer.undo_needs(edit self, mark: Size) -> Map<Size, Site> {
  var needs = Map<Size, Site>()
  for variable in @trail.split_off(mark) {
    if @needed_at[variable].take() is some(site) { needs[variable] = site }
  }

  needs
}
