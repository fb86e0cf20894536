// Why no temporary that the placer names can capture a use. Temporaries and uses are spelled apart:
// each temporary has a reserved spelling, and no use has one.

import ../scope { Variable, text_of }
import ../tree { Argument, Block, Branch, Expr, Function, Statement }
import ./hiding
import ./scoping

pub spec fn is_reserved(text: [u8], variables: [Variable]) -> Bool {
  any at, variable in variables {
    variable.is_temporary and text_of(at, variables) == text and scoping.has_own_name(at, variables)
  }
}

pub spec fn in_block(block: Block, variables: [Variable]) -> Bool {
  in_expr(block.result, variables)
    and every statement in block.statements { in_statement(statement, variables) }
}

pub spec fn in_statement(statement: Statement, variables: [Variable]) -> Bool {
  if statement is :bind(_, value) { in_expr(value, variables) } else { true }
}

pub spec fn in_expr(expr: Expr, variables: [Variable]) -> Bool {
  match expr {
    :variable(name) | :moved(name) | :copied(name) => not is_reserved(name.text, variables)
    :block(block) => in_block(block, variables)
    :call(call) => every argument in call.arguments { in_argument(argument, variables) }
    :branch(branch) => in_branch(branch, variables)
    :loop(looped) => in_block(looped.body, variables)
      and every variable in looped.variables { in_expr(variable.first, variables) }
    :continue(next) => every value in next.values { in_expr(value, variables) }
    :break(exit) | :return(exit) => in_expr(exit.value, variables)
  }
}

pub spec fn in_branch(branch: Branch, variables: [Variable]) -> Bool {
  in_argument(branch.subject, variables)
    and every arm in branch.arms { in_block(arm.body, variables) }
}

pub spec fn in_argument(argument: Argument, variables: [Variable]) -> Bool {
  match argument {
    :consume(value) | :borrow(value) => in_expr(value, variables)
    :borrow_as(value, name) => in_expr(value, variables) and is_reserved(name.text, variables)
  }
}

pub proof fn nothing_is_captured(function: Function, variables: [Variable]) {
  claim if in_block(function.body, variables) { hiding.uses_no_temporary(function) }

  prove every text: Text {
    if in_block(function.body, variables) { not hiding.block_uses(function.body, text, false) }
  } by {
    none_in_block(function.body, text, false, variables)
  }
}

// These go by induction on the tree, and the prover finds the cases that aren't written out.
proof fn none_in_block(block: Block, text: Text, is_temporary: Bool, variables: [Variable]) {
  require in_block(block, variables), not is_temporary or is_reserved(text, variables)
  claim not hiding.block_uses(block, text, is_temporary)

  none_in_expr(
    block.result,
    text,
    is_temporary and not hiding.binds(block.statements, text),
    variables,
  )
}

proof fn none_in_expr(expr: Expr, text: Text, is_temporary: Bool, variables: [Variable]) {
  require in_expr(expr, variables), not is_temporary or is_reserved(text, variables)
  claim not hiding.expr_uses(expr, text, is_temporary)

  match expr {
    :variable(_) | :moved(_) | :copied(_) => {}
    :block(block) => none_in_block(block, text, is_temporary, variables)
    :call(call) => {
      prove every at, argument in call.arguments {
        not hiding.argument_uses(
          argument,
          text,
          is_temporary or hiding.any_names(call.arguments[..at], text),
        )
      } by {
        none_in_argument(
          argument,
          text,
          is_temporary or hiding.any_names(call.arguments[..at], text),
          variables,
        )
      }
    }
    :branch(branch) => {
      in_arms = is_temporary or hiding.names(branch.subject, text)
      prove every arm in branch.arms { not hiding.block_uses(arm.body, text, in_arms) }
    }
    :loop(looped) => {
      prove every variable in looped.variables {
        not hiding.expr_uses(variable.first, text, is_temporary)
      } by {
        none_in_expr(variable.first, text, is_temporary, variables)
      }
    }
    :continue(next) => {
      prove every value in next.values { not hiding.expr_uses(value, text, is_temporary) } by {
        none_in_expr(value, text, is_temporary, variables)
      }
    }
    :break(exit) | :return(exit) => none_in_expr(exit.value, text, is_temporary, variables)
  }
}

proof fn none_in_argument(
  argument: Argument,
  text: Text,
  is_temporary: Bool,
  variables: [Variable],
) {
  require in_argument(argument, variables), not is_temporary or is_reserved(text, variables)
  claim not hiding.argument_uses(argument, text, is_temporary)

  match argument {
    :consume(value) | :borrow(value) | :borrow_as(value, _) =>
      none_in_expr(value, text, is_temporary, variables)
  }
}
