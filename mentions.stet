// Lists the variables that a loop's body uses, which each of its rounds needs as it starts.

import ./resolver { Body, Node, Operand, Use }
import ./tree { Site }

// Each variable's first use, in the order of evaluation.
pub type FirstUses = Map<Size, Site>

// allow(may-not-terminate): it goes only as deep as the caller's tree, as README.md says.
pub fn add_block(edit uses: FirstUses, body: Body) {
  for (_, value) in body.bindings { add_expr(edit uses, value) }
  add_expr(edit uses, body.result)
}

fn add_expr(edit uses: FirstUses, node: Node) {
  match node {
    :use(use) => add(edit uses, use.variable, use.site)
    :call(_, _, operands) => for operand in operands { add_operand(edit uses, operand) }
    :block(body) => add_block(edit uses, body)
    :branch(_, subject, arms) => {
      add_operand(edit uses, subject)
      for (_, body) in arms { add_block(edit uses, body) }
    }
    // An inner loop's body has been gone through already.
    :loop(rounds) => {
      for value in rounds.firsts { add_expr(edit uses, value) }
      for variable, site in rounds.outer_uses { add(edit uses, variable, site) }
    }
    :continue(_, values) => for value in values { add_expr(edit uses, value) }
    :break(_, value) | :return(_, value) => add_expr(edit uses, value)
  }
}

fn add_operand(edit uses: FirstUses, operand: Operand) {
  match operand {
    :lend(use) => add(edit uses, use.variable, use.site)
    :consume(value) | :lend_plain(value) | :lend_temporary(value, _) => add_expr(edit uses, value)
  }
}

fn add(edit uses: FirstUses, variable: Size, site: Site) {
  if not uses.has(variable) { uses[variable] = site }
}
