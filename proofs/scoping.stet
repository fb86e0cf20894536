// What the placer needs of a resolved tree: that writing a variable's name where its number stands
// would mean that variable, and that the kinds are right. A stack here has the temporaries in it
// too, since they'll have names in the annotated tree.

import ../resolver { Body, Node, Operand, Resolved }
import ../scope { Variable, is_stack, means, text_of }
import ../tree { Kind, Parameter }

pub spec fn is_scoped_function(parameters: [Parameter], resolved: Resolved) -> Bool {
  are_declared_first(parameters, resolved.variables)
    and is_scoped_block(resolved.body, first_numbers(parameters.size), resolved.variables)
}

pub spec fn are_declared_first(parameters: [Parameter], variables: [Variable]) -> Bool {
  scope.have_distinct_names(parameters)
    and parameters.size <= variables.size
    and every at, parameter in parameters {
      variables[at] == Variable { name: parameter.name, kind: parameter.kind }
    }
}

pub spec fn first_numbers(count: Size) -> [Size] {
  range_list(0, count).map(number => Size(number))
}

pub spec fn is_scoped_block(body: Body, stack: [Size], variables: [Variable]) -> Bool {
  is_stack(stack + bound(body.bindings), variables.size)
    and is_scoped(body.result, stack + bound(body.bindings), variables)
    and every at, binding in body.bindings {
      is_scoped(binding.1, stack + bound(body.bindings[..at]), variables)
        and declared_kind(binding.0, variables) == kind_of(binding.1, variables)
    }
}

pub spec fn is_scoped(node: Node, stack: [Size], variables: [Variable]) -> Bool {
  match node {
    :use(use) => is_usable(use.variable, stack, variables)
    :block(body) => is_scoped_block(body, stack, variables)
    :call(_, _, operands) => are_scoped_operands(operands, stack, variables)
    :branch(_, subject, arms) => is_scoped_operand(subject, stack, variables)
      and are_scoped_arms(arms, stack + temporary(subject), variables)
    :loop(_) | :continue(_, _) | :break(_, _) | :return(_, _) => false
  }
}

pub spec fn are_scoped_operands(operands: [Operand], stack: [Size], variables: [Variable]) -> Bool {
  every at, operand in operands {
    is_scoped_operand(operand, stack + temporaries(operands[..at]), variables)
  }
}

pub spec fn is_scoped_operand(operand: Operand, stack: [Size], variables: [Variable]) -> Bool {
  match operand {
    :consume(node) => is_scoped(node, stack, variables)
    :lend(use) => is_usable(use.variable, stack, variables)
    :lend_plain(node) => is_scoped(node, stack, variables)
      and node is not :use(_)
      and kind_of(node, variables) is :plain
    :lend_temporary(node, variable) => is_scoped(node, stack, variables)
      and is_stack(stack + [variable], variables.size)
      and has_own_name(variable, variables)
      and is_temporary(variable, variables)
      and declared_kind(variable, variables) == kind_of(node, variables)
  }
}

pub spec fn are_scoped_arms(arms: [(Text, Body)], stack: [Size], variables: [Variable]) -> Bool {
  arms.size > 0 and every arm in arms {
    is_scoped_block(arm.1, stack, variables)
      and (kind_of(arm.1.result, variables) is :plain)
        == (kind_of(arms[0].1.result, variables) is :plain)
  }
}

pub spec fn is_visible(variable: Size, stack: [Size], variables: [Variable]) -> Bool {
  means(text_of(variable, variables), variable, stack, variables)
}

// The tree that was given can't have meant a temporary.
pub spec fn is_usable(variable: Size, stack: [Size], variables: [Variable]) -> Bool {
  is_visible(variable, stack, variables) and not is_temporary(variable, variables)
}

pub spec fn is_temporary(variable: Int, variables: [Variable]) -> Bool {
  0 <= variable < variables.size and variables[variable].is_temporary
}

pub spec fn has_own_name(variable: Int, variables: [Variable]) -> Bool {
  every other in 0..variables.size {
    other == variable or text_of(other, variables) != text_of(variable, variables)
  }
}

pub spec fn bound(bindings: [(Size, Node)]) -> [Size] { bindings.map(binding => binding.0) }

pub spec fn temporary(operand: Operand) -> [Size] {
  if operand is :lend_temporary(_, variable) { [variable] } else { [] }
}

pub spec fn temporaries(operands: [Operand]) -> [Size] {
  operands.flat_map(operand => temporary(operand))
}

pub spec fn declared_kind(variable: Int, variables: [Variable]) -> Kind {
  if 0 <= variable < variables.size { variables[variable].kind } else { :plain }
}

pub spec fn kind_of(node: Node, variables: [Variable]) -> Kind {
  match node {
    :use(use) => declared_kind(use.variable, variables)
    :call(_, kind, _) => kind
    :block(body) => kind_of(body.result, variables)
    :branch(_, _, arms) => kind_of_arms(arms, variables)
    :loop(_) | :continue(_, _) | :break(_, _) | :return(_, _) => :plain
  }
}

pub spec fn kind_of_arms(arms: [(Text, Body)], variables: [Variable]) -> Kind {
  if any arm in arms { kind_of(arm.1.result, variables) is :uncopyable } { return :uncopyable }
  if arms.size > 0 { kind_of(arms[0].1.result, variables) } else { :plain }
}
