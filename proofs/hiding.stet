// When a use of a name means a temporary. Temporaries' names are the only declarations that go with
// the annotations, so those are just the uses that would then mean something else.
//
// The terms follow one spelling at a time, and `is_temporary` says whether that spelling means a
// temporary as the part begins.

import ../tree { Argument, Block, Branch, Expr, Function, Loop, LoopVariable, Statement }

pub spec fn uses_no_temporary(function: Function) -> Bool {
  every text: Text { not block_uses(function.body, text, false) }
}

pub spec fn block_uses(block: Block, text: Text, is_temporary: Bool) -> Bool {
  expr_uses(block.result, text, is_temporary and not binds(block.statements, text))
    or statements_use(block.statements, text, is_temporary)
}

pub spec fn statements_use(statements: [Statement], text: Text, is_temporary: Bool) -> Bool {
  any at, statement in statements {
    statement is :bind(_, value)
      and expr_uses(value, text, is_temporary and not binds(statements[..at], text))
  }
}

pub spec fn expr_uses(expr: Expr, text: Text, is_temporary: Bool) -> Bool {
  match expr {
    :variable(name) | :moved(name) | :copied(name) => is_temporary and name.text == text
    :block(block) => block_uses(block, text, is_temporary)
    :call(call) => arguments_use(call.arguments, text, is_temporary)
    :branch(branch) => branch_uses(branch, text, is_temporary)
    :loop(looped) => loop_uses(looped, text, is_temporary)
    :continue(next) => values_use(next.values, text, is_temporary)
    :break(exit) | :return(exit) => expr_uses(exit.value, text, is_temporary)
  }
}

pub spec fn values_use(values: [Expr], text: Text, is_temporary: Bool) -> Bool {
  any value in values { expr_uses(value, text, is_temporary) }
}

pub spec fn loop_uses(looped: Loop, text: Text, is_temporary: Bool) -> Bool {
  block_uses(looped.body, text, is_temporary and not declares(looped.variables, text))
    or any variable in looped.variables { expr_uses(variable.first, text, is_temporary) }
}

pub spec fn declares(variables: [LoopVariable], text: Text) -> Bool {
  any variable in variables { variable.name.text == text }
}

pub spec fn arguments_use(arguments: [Argument], text: Text, is_temporary: Bool) -> Bool {
  any at, argument in arguments {
    argument_uses(argument, text, is_temporary or any_names(arguments[..at], text))
  }
}

pub spec fn branch_uses(branch: Branch, text: Text, is_temporary: Bool) -> Bool {
  argument_uses(branch.subject, text, is_temporary) or any arm in branch.arms {
    block_uses(arm.body, text, is_temporary or names(branch.subject, text))
  }
}

pub spec fn argument_uses(argument: Argument, text: Text, is_temporary: Bool) -> Bool {
  match argument {
    :consume(value) | :borrow(value) | :borrow_as(value, _) => expr_uses(value, text, is_temporary)
  }
}

pub spec fn binds(statements: [Statement], text: Text) -> Bool {
  any statement in statements { statement is :bind(name, _) and name.text == text }
}

pub spec fn names(argument: Argument, text: Text) -> Bool {
  argument is :borrow_as(_, name) and name.text == text
}

pub spec fn any_names(arguments: [Argument], text: Text) -> Bool {
  any argument in arguments { names(argument, text) }
}
