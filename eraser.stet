// Takes the annotations off a tree.

import ./tree { Argument, Arm, Block, Branch, Call, Expr, Function, Statement }

pub fn without_annotations(function: Function) -> Function {
  Function { parameters: function.parameters, body: bare_block(function.body) }
}

fn bare_block(block: Block) -> Block {
  Block { statements: block.statements.filter_map(bare_statement), result: bare_expr(block.result) }
}

fn bare_statement(statement: Statement) -> Statement? {
  match statement {
    :bind(name, value) => :bind(name, bare_expr(value))
    :release(_) => none
  }
}

fn bare_expr(expr: Expr) -> Expr {
  match expr {
    :variable(name) | :moved(name) | :copied(name) => :variable(name)
    :call(call) => :call(Call {
      operation: call.operation,
      kind: call.kind,
      arguments: call.arguments.map(bare_argument),
    })
    :block(block) => :block(bare_block(block))
    :branch(branch) => :branch(Branch {
      site: branch.site,
      subject: bare_argument(branch.subject),
      arms: branch.arms.map(arm => Arm { label: arm.label, body: bare_block(arm.body) }),
    })
  }
}

fn bare_argument(argument: Argument) -> Argument {
  match argument {
    :consume(value) => :consume(bare_expr(value))
    :borrow(value) | :borrow_as(value, _) => :borrow(bare_expr(value))
  }
}
