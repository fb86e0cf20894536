// Takes the annotations off a tree.

import ./problems { Malformed }
import ./proofs/erasure
import ./proofs/hiding
import ./temporary_uses
import ./tree {
  Argument, Arm, Block, Branch, Call, Continue, Exit, Expr, Function, Loop, LoopVariable, Statement,
}

pub fn without_annotations(function: Function) -> Function fails Malformed {
  claim if succeeds {
    result == Function { ..function, body: erasure.bare_block(function.body) }
  }

  claim succeeds == hiding.uses_no_temporary(function)

  temporary_uses.refuse_uses(function)
  Function { parameters: function.parameters, body: bare_block(function.body) }
}

fn bare_block(block: Block) -> Block {
  claim result == erasure.bare_block(block)

  var statements = List<Statement>()
  for statement in block.statements {
    if statement is :bind(name, value) { statements.push(:bind(name, bare_expr(value))) }
  }

  Block { statements, result: bare_expr(block.result) }
}

fn bare_expr(expr: Expr) -> Expr {
  claim result == erasure.bare_expr(expr)

  match expr {
    :variable(name) | :moved(name) | :copied(name) => :variable(name)
    :call(call) => :call(Call {
      operation: call.operation,
      kind: call.kind,
      arguments: call.arguments.map(bare_argument),
    })
    :block(block) => :block(bare_block(block))
    :branch(branch) => :branch(Branch {
      site: branch.site,
      subject: bare_argument(branch.subject),
      arms: branch.arms.map(arm => Arm { label: arm.label, body: bare_block(arm.body) }),
    })
    :loop(looped) => :loop(bare_loop(looped))
    :continue(next) => :continue(bare_continue(next))
    :break(exit) => :break(bare_exit(exit))
    :return(exit) => :return(bare_exit(exit))
  }
}

fn bare_loop(looped: Loop) -> Loop {
  claim result == erasure.bare_loop(looped)

  variables =
    looped.variables.map(given => LoopVariable { name: given.name, first: bare_expr(given.first) })
  Loop { site: looped.site, variables, body: bare_block(looped.body) }
}

fn bare_continue(next: Continue) -> Continue {
  claim result == erasure.bare_continue(next)

  Continue { site: next.site, values: next.values.map(bare_expr) }
}

fn bare_exit(exit: Exit) -> Exit {
  claim result == erasure.bare_exit(exit)

  Exit { site: exit.site, value: bare_expr(exit.value) }
}

fn bare_argument(argument: Argument) -> Argument {
  claim result == erasure.bare_argument(argument)

  match argument {
    :consume(value) => :consume(bare_expr(value))
    :borrow(value) | :borrow_as(value, _) => :borrow(bare_expr(value))
  }
}
