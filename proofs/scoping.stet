// What the placer needs of a resolved tree: that writing a variable's name where its number stands
// would mean that variable, and that the kinds and exits are right. A stack here has the
// temporaries in it too, since they'll have names in the annotated tree.

import ../exits { Setting, fresh }
import ../mentions
import ../resolver { Body, Node, Operand, Resolved, ResolvedLoop }
import ../results { can_mix, strictest }
import ../scope { Variable, is_borrowed, is_stack, means, text_of }
import ../tree { Kind, Parameter }

pub spec fn is_scoped_function(parameters: [Parameter], resolved: Resolved) -> Bool {
  are_declared_first(parameters, resolved.variables)
    and is_scoped_block(resolved.body, first_numbers(parameters.size), resolved.variables)
    and after_block(resolved.body, fresh(), resolved.variables) is some(setting)
    and if kind_of(resolved.body.result, resolved.variables) is some(kind) {
      setting.after_return(kind) is not none
    }
}

pub spec fn are_declared_first(parameters: [Parameter], variables: [Variable]) -> Bool {
  scope.have_distinct_names(parameters)
    and parameters.size <= variables.size
    and every at, parameter in parameters { variables[at] == scope.variable_for(parameter) }
}

pub spec fn first_numbers(count: Size) -> [Size] {
  range_list(0, count).map(number => Size(number))
}

pub spec fn is_scoped_block(body: Body, stack: [Size], variables: [Variable]) -> Bool {
  is_stack(stack + bound(body.bindings), variables.size)
    and body.yields == (kind_of(body.result, variables) is not none)
    and is_scoped(body.result, stack + bound(body.bindings), variables)
    and every at, binding in body.bindings {
      is_scoped(binding.1, stack + bound(body.bindings[..at]), variables)
        and kind_of(binding.1, variables) == declared_kind(binding.0, variables)
        and not is_borrowed(binding.0, variables)
    }
}

pub spec fn is_scoped(node: Node, stack: [Size], variables: [Variable]) -> Bool {
  match node {
    :use(use) => is_usable(use.variable, stack, variables)
    :block(body) => is_scoped_block(body, stack, variables)
    :call(_, _, operands) => are_scoped_operands(operands, stack, variables)
    :branch(_, subject, arms) => is_scoped_operand(subject, stack, variables)
      and are_scoped_arms(arms, stack + temporary(subject), variables)
    :loop(looped) => is_scoped_loop(looped, stack, variables)
    :continue(_, values) => are_scoped_values(values, stack, variables)
    :break(_, value) | :return(_, value) => is_scoped(value, stack, variables)
  }
}

pub spec fn is_scoped_loop(looped: ResolvedLoop, stack: [Size], variables: [Variable]) -> Bool {
  are_scoped_values(looped.firsts, stack, variables)
    and is_stack(stack + looped.variables, variables.size)
    and are_spelled_apart(looped.variables, variables)
    and (every variable in looped.variables { not is_borrowed(variable, variables) })
    and kinds_of(looped.firsts, variables) == declared_kinds(looped.variables, variables)
    and is_scoped_block(looped.body, stack + looped.variables, variables)
    and has_outer_uses(looped, stack, variables)
    and if looped.summary is some(uses) {
      every variable in uses { variable < looped.outer_count }
    }
}

pub spec fn are_spelled_apart(numbers: [Size], variables: [Variable]) -> Bool {
  every later in 0..numbers.size {
    every earlier in 0..later {
      text_of(numbers[earlier], variables) != text_of(numbers[later], variables)
    }
  }
}

pub spec fn has_outer_uses(looped: ResolvedLoop, stack: [Size], variables: [Variable]) -> Bool {
  (every variable: Size {
    if mentions.is_outer_use(looped, variable) {
      stack.has(variable) and not is_temporary(variable, variables)
    }
  })
    and every variable in stack {
      mentions.is_outer_use(looped, variable)
        or is_temporary(variable, variables)
        or not mentions.in_block(looped.body, variable)
    }
}

// It's in the stack, or else it was declared further in.
pub spec fn is_open_or_inner(variable: Size, stack: [Size], variables: [Variable]) -> Bool {
  not is_temporary(variable, variables)
    and (stack.has(variable) or every other in stack { other < variable })
}

pub proof fn block_mentions(body: Body, variable: Size, stack: [Size], variables: [Variable]) {
  require is_scoped_block(body, stack, variables)
  claim if mentions.in_block(body, variable) { is_open_or_inner(variable, stack, variables) }

  expr_mentions(body.result, variable, stack + bound(body.bindings), variables)

  // A binding's value sees the stack and the earlier bindings, whose numbers are higher.
  prove every at, binding in body.bindings {
    if mentions.in_expr(binding.1, variable) { is_open_or_inner(variable, stack, variables) }
  } by {
    expr_mentions(binding.1, variable, stack + bound(body.bindings[..at]), variables)
  }
}

proof fn expr_mentions(node: Node, variable: Size, stack: [Size], variables: [Variable]) {
  require is_scoped(node, stack, variables)
  claim if mentions.in_expr(node, variable) { is_open_or_inner(variable, stack, variables) }

  match node {
    :use(_) => {}
    :block(body) => block_mentions(body, variable, stack, variables)
    :call(_, _, operands) => {
      prove every at, operand in operands {
        if mentions.in_operand(operand, variable) { is_open_or_inner(variable, stack, variables) }
      } by {
        operand_mentions(operand, variable, stack + temporaries(operands[..at]), variables)
      }
    }
    :branch(_, subject, arms) => {
      operand_mentions(subject, variable, stack, variables)
      prove every arm in arms {
        if mentions.in_block(arm.1, variable) { is_open_or_inner(variable, stack, variables) }
      } by {
        block_mentions(arm.1, variable, stack + temporary(subject), variables)
      }
    }
    :loop(looped) => {
      values_mention(looped.firsts, variable, stack, variables)
      block_mentions(looped.body, variable, stack + looped.variables, variables)
    }
    :continue(_, values) => values_mention(values, variable, stack, variables)
    :break(_, value) | :return(_, value) => expr_mentions(value, variable, stack, variables)
  }
}

proof fn values_mention(values: [Node], variable: Size, stack: [Size], variables: [Variable]) {
  require are_scoped_values(values, stack, variables)
  claim if mentions.in_values(values, variable) { is_open_or_inner(variable, stack, variables) }

  prove every value in values {
    if mentions.in_expr(value, variable) { is_open_or_inner(variable, stack, variables) }
  } by {
    expr_mentions(value, variable, stack, variables)
  }
}

proof fn operand_mentions(operand: Operand, variable: Size, stack: [Size], variables: [Variable]) {
  require is_scoped_operand(operand, stack, variables)
  claim if mentions.in_operand(operand, variable) { is_open_or_inner(variable, stack, variables) }

  if operand is :consume(node) | :lend_plain(node) | :lend_temporary(node, _) {
    expr_mentions(node, variable, stack, variables)
  }
}

pub spec fn are_scoped_values(values: [Node], stack: [Size], variables: [Variable]) -> Bool {
  every value in values {
    is_scoped(value, stack, variables) and kind_of(value, variables) is not none
  }
}

pub spec fn are_scoped_operands(operands: [Operand], stack: [Size], variables: [Variable]) -> Bool {
  every at, operand in operands {
    is_scoped_operand(operand, stack + temporaries(operands[..at]), variables)
  }
}

pub spec fn is_scoped_operand(operand: Operand, stack: [Size], variables: [Variable]) -> Bool {
  match operand {
    :consume(node) => is_scoped(node, stack, variables) and kind_of(node, variables) is not none
    :lend(use) => is_usable(use.variable, stack, variables)
    :lend_plain(node) => is_scoped(node, stack, variables)
      and node is not :use(_)
      and kind_of(node, variables) == :plain
    :lend_temporary(node, variable) => is_scoped(node, stack, variables)
      and is_stack(stack + [variable], variables.size)
      and has_own_name(variable, variables)
      and is_temporary(variable, variables)
      and not is_borrowed(variable, variables)
      and kind_of(node, variables) == declared_kind(variable, variables)
  }
}

pub spec fn are_scoped_arms(arms: [(Text, Body)], stack: [Size], variables: [Variable]) -> Bool {
  arms.size > 0
    and can_mix(yielded_kinds(arms, variables))
    and every arm in arms { is_scoped_block(arm.1, stack, variables) }
}

pub spec fn is_visible(variable: Size, stack: [Size], variables: [Variable]) -> Bool {
  means(text_of(variable, variables), variable, stack, variables)
}

// The tree that was given can't have meant a temporary.
pub spec fn is_usable(variable: Size, stack: [Size], variables: [Variable]) -> Bool {
  is_visible(variable, stack, variables) and not is_temporary(variable, variables)
}

pub spec fn is_temporary(variable: Int, variables: [Variable]) -> Bool {
  0 <= variable < variables.size and variables[variable].is_temporary
}

pub spec fn has_own_name(variable: Int, variables: [Variable]) -> Bool {
  every other in 0..variables.size {
    other == variable or text_of(other, variables) != text_of(variable, variables)
  }
}

pub spec fn bound(bindings: [(Size, Node)]) -> [Size] { bindings.map(binding => binding.0) }

pub spec fn temporary(operand: Operand) -> [Size] {
  if operand is :lend_temporary(_, variable) { [variable] } else { [] }
}

pub spec fn temporaries(operands: [Operand]) -> [Size] {
  operands.flat_map(operand => temporary(operand))
}

pub spec fn declared_kind(variable: Int, variables: [Variable]) -> Kind {
  if 0 <= variable < variables.size { variables[variable].kind } else { :plain }
}

pub spec fn declared_kinds(numbers: [Size], variables: [Variable]) -> [Kind] {
  numbers.map(variable => declared_kind(variable, variables))
}

// This is none for what never yields.
pub spec fn kind_of(node: Node, variables: [Variable]) -> Kind? {
  match node {
    :use(use) => declared_kind(use.variable, variables)
    :call(_, kind, _) => kind
    :block(body) => kind_of(body.result, variables)
    :branch(_, _, arms) => strictest(yielded_kinds(arms, variables))
    :loop(looped) => looped.kind
    :continue(_, _) | :break(_, _) | :return(_, _) => none
  }
}

pub spec fn kinds_of(values: [Node], variables: [Variable]) -> [Kind] {
  values.map(value => kind_of(value, variables) else :plain)
}

pub spec fn yielded_kinds(arms: [(Text, Body)], variables: [Variable]) -> [Kind] {
  if arms.size == 0 { return [] }
  earlier = yielded_kinds(arms[..arms.size - 1], variables)
  if kind_of(arms[arms.size - 1].1.result, variables) is some(kind) {
    earlier + [kind]
  } else {
    earlier
  }
}

// The setting once a part's exits have been seen, or none if one of them isn't allowed.
pub spec fn after(node: Node, setting: Setting?, variables: [Variable]) -> Setting? {
  claim if result is some(later) { setting is some(earlier) and later.is_like(earlier) }

  before = try setting
  match node {
    :use(_) => before
    :call(_, _, operands) => (try after_operands(operands, before, variables)).sealed(before.seal)
    :block(body) => after_block(body, before, variables)
    :branch(_, subject, arms) =>
      after_arms(arms, after_operand(subject, before, variables), variables)
    :loop(looped) => after_loop(looped, after_list(looped.firsts, before, variables), variables)
    :continue(_, values) => {
      ready = try after_list(values, before, variables)
      if ready.can_continue(kinds_of(values, variables)) { ready } else { none }
    }
    :break(_, value) =>
      (try after(value, before, variables)).after_break(try kind_of(value, variables))
    :return(_, value) =>
      (try after(value, before, variables)).after_return(try kind_of(value, variables))
  }
}

// This starts after the loop's first values.
pub spec fn after_loop(looped: ResolvedLoop, setting: Setting?, variables: [Variable]) -> Setting? {
  claim if result is some(later) { setting is some(earlier) and later.is_like(earlier) }

  before = try setting
  start = before.entering(declared_kinds(looped.variables, variables))
  end = try after_round(
    after_block(looped.body, start, variables),
    kind_of(looped.body.result, variables),
  )
  if end.breaks == looped.kind { before.leaving(end) } else { none }
}

// The body's result counts as a `break`.
pub spec fn after_round(body: Setting?, kind: Kind?) -> Setting? {
  if kind is some(yielded) { (try body).after_break(yielded) } else { body }
}

pub spec fn after_block(body: Body, setting: Setting?, variables: [Variable]) -> Setting? {
  claim if result is some(later) { setting is some(earlier) and later.is_like(earlier) }

  after(body.result, after_bindings(body.bindings, setting, variables), variables)
}

pub spec fn after_bindings(
  bindings: [(Size, Node)],
  setting: Setting?,
  variables: [Variable],
) -> Setting? {
  claim if result is some(later) { setting is some(earlier) and later.is_like(earlier) }

  if bindings.size == 0 { return setting }
  last = bindings.size - 1
  after(bindings[last].1, after_bindings(bindings[..last], setting, variables), variables)
}

pub spec fn after_waiting(node: Node, setting: Setting?, variables: [Variable]) -> Setting? {
  claim if result is some(later) { setting is some(earlier) and later.is_like(earlier) }

  (try after(node, setting, variables)).waiting(try kind_of(node, variables))
}

// After these values, they're still waiting.
pub spec fn after_values(values: [Node], setting: Setting?, variables: [Variable]) -> Setting? {
  claim if result is some(later) { setting is some(earlier) and later.is_like(earlier) }

  if values.size == 0 { return setting }
  last = values.size - 1
  after_waiting(values[last], after_values(values[..last], setting, variables), variables)
}

// After the whole list, they no longer are.
pub spec fn after_list(values: [Node], setting: Setting?, variables: [Variable]) -> Setting? {
  claim if result is some(later) { setting is some(earlier) and later.is_like(earlier) }

  (try after_values(values, setting, variables)).sealed((try setting).seal)
}

pub spec fn after_operands(
  operands: [Operand],
  setting: Setting?,
  variables: [Variable],
) -> Setting? {
  claim if result is some(later) { setting is some(earlier) and later.is_like(earlier) }

  if operands.size == 0 { return setting }
  last = operands.size - 1
  after_listed(operands[last], after_operands(operands[..last], setting, variables), variables)
}

pub spec fn after_listed(operand: Operand, setting: Setting?, variables: [Variable]) -> Setting? {
  claim if result is some(later) { setting is some(earlier) and later.is_like(earlier) }

  if operand is :consume(node) { return after_waiting(node, setting, variables) }
  after_operand(operand, setting, variables)
}

pub spec fn after_operand(operand: Operand, setting: Setting?, variables: [Variable]) -> Setting? {
  claim if result is some(later) { setting is some(earlier) and later.is_like(earlier) }

  match operand {
    :lend(_) => setting
    :consume(node) | :lend_plain(node) | :lend_temporary(node, _) => after(node, setting, variables)
  }
}

pub spec fn after_arms(arms: [(Text, Body)], setting: Setting?, variables: [Variable]) -> Setting? {
  claim if result is some(later) { setting is some(earlier) and later.is_like(earlier) }

  if arms.size == 0 { return setting }
  after_block(
    arms[arms.size - 1].1,
    after_arms(arms[..arms.size - 1], setting, variables),
    variables,
  )
}

pub proof fn earlier_arms_are_allowed(
  arms: [(Text, Body)],
  count: Int,
  setting: Setting,
  variables: [Variable],
) {
  require 0 <= count <= arms.size, after_arms(arms, setting, variables) is not none
  claim after_arms(arms[..count], setting, variables) is not none

  if count < arms.size {
    earlier_arms_are_allowed(arms[..arms.size - 1], count, setting, variables)
  }
}
