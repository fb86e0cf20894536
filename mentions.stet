// Lists the variables that a loop's body uses, which each of its rounds needs as it starts.

import ./resolver { Body, Node, Operand, Use }
import ./tree { Site }

// Each variable's first use, in the order of evaluation.
pub type FirstUses = Map<Size, Site>

// allow(may-not-terminate): it goes only as deep as the caller's tree, as README.md says.
pub fn add_block(edit uses: FirstUses, body: Body) {
  claim every variable: Size {
    uses.has(variable) == ((old uses).has(variable) or in_block(body, variable))
  }

  for done, (_, value) in body.bindings {
    invariant every variable: Size {
      uses.has(variable)
        == ((old uses).has(variable) or in_bindings(body.bindings[..done], variable))
    }

    add_expr(edit uses, value)
  }

  add_expr(edit uses, body.result)
}

fn add_expr(edit uses: FirstUses, node: Node) {
  claim every variable: Size {
    uses.has(variable) == ((old uses).has(variable) or in_expr(node, variable))
  }

  match node {
    :use(use) => add(edit uses, use.variable, use.site)
    :call(_, _, operands) => add_operands(edit uses, operands)
    :block(body) => add_block(edit uses, body)
    :branch(_, subject, arms) => {
      add_operand(edit uses, subject)
      add_arms(edit uses, arms)
    }
    // An inner loop's body has been gone through already.
    :loop(rounds) => {
      add_values(edit uses, rounds.firsts)
      add_all(edit uses, rounds.outer_uses)
    }
    :continue(_, values) => add_values(edit uses, values)
    :break(_, value) | :return(_, value) => add_expr(edit uses, value)
  }
}

fn add_values(edit uses: FirstUses, values: [Node]) {
  claim every variable: Size {
    uses.has(variable) == ((old uses).has(variable) or in_values(values, variable))
  }

  for value in values { add_expr(edit uses, value) }
}

fn add_arms(edit uses: FirstUses, arms: [(Text, Body)]) {
  claim every variable: Size {
    uses.has(variable) == ((old uses).has(variable) or in_arms(arms, variable))
  }

  for (_, body) in arms { add_block(edit uses, body) }
}

fn add_operands(edit uses: FirstUses, operands: [Operand]) {
  claim every variable: Size {
    uses.has(variable) == ((old uses).has(variable) or in_operands(operands, variable))
  }

  for operand in operands { add_operand(edit uses, operand) }
}

fn add_operand(edit uses: FirstUses, operand: Operand) {
  claim every variable: Size {
    uses.has(variable) == ((old uses).has(variable) or in_operand(operand, variable))
  }

  match operand {
    :lend(use) => add(edit uses, use.variable, use.site)
    :consume(value) | :lend_plain(value) | :lend_temporary(value, _) => add_expr(edit uses, value)
  }
}

fn add_all(edit uses: FirstUses, more: FirstUses) {
  claim every variable: Size {
    uses.has(variable) == ((old uses).has(variable) or more.has(variable))
  }

  for variable, site in more { add(edit uses, variable, site) }
}

fn add(edit uses: FirstUses, variable: Size, site: Site) {
  if not uses.has(variable) { uses[variable] = site }
}

pub spec fn in_block(body: Body, variable: Size) -> Bool {
  in_bindings(body.bindings, variable) or in_expr(body.result, variable)
}

spec fn in_bindings(bindings: [(Size, Node)], variable: Size) -> Bool {
  any binding in bindings { in_expr(binding.1, variable) }
}

pub spec fn in_expr(node: Node, variable: Size) -> Bool {
  match node {
    :use(use) => use.variable == variable
    :call(_, _, operands) => in_operands(operands, variable)
    :block(body) => in_block(body, variable)
    :branch(_, subject, arms) => in_operand(subject, variable) or in_arms(arms, variable)
    :loop(rounds) => in_values(rounds.firsts, variable) or rounds.outer_uses.has(variable)
    :continue(_, values) => in_values(values, variable)
    :break(_, value) | :return(_, value) => in_expr(value, variable)
  }
}

pub spec fn in_values(values: [Node], variable: Size) -> Bool {
  any value in values { in_expr(value, variable) }
}

pub spec fn in_arms(arms: [(Text, Body)], variable: Size) -> Bool {
  any arm in arms { in_block(arm.1, variable) }
}

pub spec fn in_operands(operands: [Operand], variable: Size) -> Bool {
  any operand in operands { in_operand(operand, variable) }
}

pub spec fn in_operand(operand: Operand, variable: Size) -> Bool {
  match operand {
    :lend(use) => use.variable == variable
    :consume(value) | :lend_plain(value) | :lend_temporary(value, _) => in_expr(value, variable)
  }
}
