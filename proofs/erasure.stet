// Why placing changes nothing but annotations. The resolver's tree is proved to have the given one
// as its `source`, and the placer's tree to be that source once it's `bare`.

import ../resolver { Body, Node, Operand, ResolvedLoop, Use }
import ../scope { Variable }
import ../tree {
  Argument, Arm, Block, Branch, Call, Continue, Exit, Expr, Loop, LoopVariable, Name, Statement,
}

pub spec fn bare_block(block: Block) -> Block {
  Block { statements: bare_statements(block.statements), result: bare_expr(block.result) }
}

pub spec fn bare_statements(statements: [Statement]) -> [Statement] {
  claim result.size <= statements.size

  if statements.size == 0 { return [] }
  match statements[0] {
    :bind(name, value) =>
      [Statement.bind(name, bare_expr(value))] + bare_statements(statements[1..])
    :release(_) | :release_hidden(_, _) => bare_statements(statements[1..])
  }
}

pub spec fn bare_expr(expr: Expr) -> Expr {
  match expr {
    :variable(name) | :moved(name) | :copied(name) => :variable(name)
    :call(call) => :call(bare_call(call))
    :block(block) => :block(bare_block(block))
    :branch(branch) => :branch(bare_branch(branch))
    :loop(looped) => :loop(bare_loop(looped))
    :continue(next) => :continue(bare_continue(next))
    :break(exit) => :break(bare_exit(exit))
    :return(exit) => :return(bare_exit(exit))
  }
}

pub spec fn bare_loop(looped: Loop) -> Loop {
  Loop {
    site: looped.site,
    variables: looped.variables.map(variable => bare_variable(variable)),
    body: bare_block(looped.body),
  }
}

pub spec fn bare_variable(variable: LoopVariable) -> LoopVariable {
  LoopVariable { ..variable, first: bare_expr(variable.first) }
}

pub spec fn bare_continue(next: Continue) -> Continue {
  Continue { ..next, values: next.values.map(value => bare_expr(value)) }
}

pub spec fn bare_exit(exit: Exit) -> Exit { Exit { ..exit, value: bare_expr(exit.value) } }

pub spec fn bare_call(call: Call) -> Call {
  Call { ..call, arguments: call.arguments.map(argument => bare_argument(argument)), releases: [] }
}

pub spec fn bare_branch(branch: Branch) -> Branch {
  Branch {
    site: branch.site,
    subject: bare_argument(branch.subject),
    arms: branch.arms.map(arm => bare_arm(arm)),
  }
}

pub spec fn bare_arm(arm: Arm) -> Arm { Arm { ..arm, body: bare_block(arm.body) } }

pub spec fn bare_argument(argument: Argument) -> Argument {
  match argument {
    :consume(value) => :consume(bare_expr(value))
    :borrow(value) | :borrow_as(value, _) => :borrow(bare_expr(value))
  }
}

pub proof fn bare_in_parts(first: [Statement], second: [Statement]) {
  claim bare_statements(first + second) == bare_statements(first) + bare_statements(second)

  if first.size > 0 { bare_in_parts(first[1..], second) }
}

pub proof fn releases_vanish(statements: [Statement]) {
  claim if every statement in statements { statement is not :bind(_, _) } {
    bare_statements(statements).size == 0
  }
}

pub spec fn declaration(variable: Int, variables: [Variable]) -> Name {
  if 0 <= variable < variables.size { variables[variable].name } else { Name { text: "", site: 0 } }
}

pub spec fn mention(use: Use, variables: [Variable]) -> Name {
  Name { ..declaration(use.variable, variables), site: use.site }
}

pub spec fn source_block(body: Body, variables: [Variable]) -> Block {
  Block {
    statements: body.bindings.map(binding => source_binding(binding, variables)),
    result: source_expr(body.result, variables),
  }
}

pub spec fn source_binding(binding: (Size, Node), variables: [Variable]) -> Statement {
  :bind(declaration(binding.0, variables), source_expr(binding.1, variables))
}

pub spec fn source_expr(node: Node, variables: [Variable]) -> Expr {
  match node {
    :use(use) => :variable(mention(use, variables))
    :call(operation, kind, operands) => :call(Call {
      operation,
      kind,
      arguments: operands.map(operand => source_argument(operand, variables)),
    })
    :block(body) => :block(source_block(body, variables))
    :branch(site, subject, arms) => :branch(Branch {
      site,
      subject: source_argument(subject, variables),
      arms: arms.map(arm => source_arm(arm, variables)),
    })
    :loop(looped) => :loop(source_loop(looped, variables))
    :continue(site, values) =>
      :continue(Continue { site, values: values.map(value => source_expr(value, variables)) })
    :break(site, value) => :break(Exit { site, value: source_expr(value, variables) })
    :return(site, value) => :return(Exit { site, value: source_expr(value, variables) })
  }
}

pub spec fn source_loop(looped: ResolvedLoop, variables: [Variable]) -> Loop {
  firsts = looped.firsts.map(value => source_expr(value, variables))
  Loop {
    site: looped.site,
    variables: range_list(0, firsts.size).map(at => LoopVariable {
      name: declaration(looped.variables.get(at) else 0, variables),
      first: firsts[at],
    }),
    body: source_block(looped.body, variables),
  }
}

pub spec fn source_arm(arm: (Text, Body), variables: [Variable]) -> Arm {
  // A proof's text may be of any length, and a label may not.
  label = if arm.0.size <= Size.max_items() { arm.0 } else { "" }
  Arm { label, body: source_block(arm.1, variables) }
}

pub spec fn source_argument(operand: Operand, variables: [Variable]) -> Argument {
  match operand {
    :consume(node) => :consume(source_expr(node, variables))
    :lend(use) => :borrow(:variable(mention(use, variables)))
    :lend_plain(node) | :lend_temporary(node, _) => :borrow(source_expr(node, variables))
  }
}
