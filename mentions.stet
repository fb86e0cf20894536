// Lists the outer variables that a loop's body uses, which each of its rounds needs as it starts.
//
// In a nest of loops, it would take quadratic memory to keep a list for each, and quadratic time to
// search all of each one's body. So a loop keeps its list as a summary only if that halves the work
// of a search. Then the summaries together stay in proportion to the tree, and a search to its
// answer.

import ./resolver { Body, Node, Operand, ResolvedLoop }

// The variables that were found, with repeats, and how many expressions that took.
type Mentions { found: List<Size> = [], visited: Int = 0 }

// The list may have repeats.
pub fn outer_uses(looped: ResolvedLoop) -> List<Size> {
  claim every variable: Size { result.has(variable) == is_outer_use(looped, variable) }

  var mentions = Mentions {}
  mentions.round(looped)
  mentions.found.filter(variable => variable < looped.outer_count)
}

// Returns the outer variables that a loop's body uses, if that list is worth keeping.
pub fn summary(body: Body, outer_count: Size) -> List<Size>? {
  claim if result is some(uses) {
    every variable: Size {
      uses.has(variable) == (variable < outer_count and in_block(body, variable))
    }
  }

  var mentions = Mentions {}
  mentions.block(body)
  uses = Set.of(mentions.found.filter(variable => variable < outer_count))
  work = mentions.visited.saturating_add(mentions.found.size)
  if work >= 2 * uses.size { uses.keys() } else { none }
}

// allow(may-not-terminate): it goes only as deep as the caller's tree, as README.md says.
fn Mentions.block(edit self, body: Body) {
  claim every variable: Size {
    @found.has(variable) == ((old @found).has(variable) or in_block(body, variable))
  }

  for done, (_, value) in body.bindings {
    invariant every variable: Size {
      @found.has(variable)
        == ((old @found).has(variable) or in_bindings(body.bindings[..done], variable))
    }

    @expr(value)
  }

  @expr(body.result)
}

fn Mentions.expr(edit self, node: Node) {
  claim every variable: Size {
    @found.has(variable) == ((old @found).has(variable) or in_expr(node, variable))
  }

  // This only has to tell a long search from a short one.
  @visited = @visited.saturating_add(1)
  match node {
    :use(use) => @found.push(use.variable)
    :call(_, _, operands) => @operands(operands)
    :block(body) => @block(body)
    :branch(_, subject, arms) => {
      @operand(subject)
      @arms(arms)
    }
    :loop(looped) => {
      @values(looped.firsts)
      @round(looped)
    }
    :continue(_, values) => @values(values)
    :break(_, value) | :return(_, value) => @expr(value)
  }
}

fn Mentions.round(edit self, looped: ResolvedLoop) {
  claim every variable: Size {
    @found.has(variable) == ((old @found).has(variable) or in_round(looped, variable))
  }

  if looped.summary is some(uses) { @found.extend(uses) } else { @block(looped.body) }
}

fn Mentions.values(edit self, values: [Node]) {
  claim every variable: Size {
    @found.has(variable) == ((old @found).has(variable) or in_values(values, variable))
  }

  for value in values { @expr(value) }
}

fn Mentions.arms(edit self, arms: [(Text, Body)]) {
  claim every variable: Size {
    @found.has(variable) == ((old @found).has(variable) or in_arms(arms, variable))
  }

  for (_, body) in arms { @block(body) }
}

fn Mentions.operands(edit self, operands: [Operand]) {
  claim every variable: Size {
    @found.has(variable) == ((old @found).has(variable) or in_operands(operands, variable))
  }

  for operand in operands { @operand(operand) }
}

fn Mentions.operand(edit self, operand: Operand) {
  claim every variable: Size {
    @found.has(variable) == ((old @found).has(variable) or in_operand(operand, variable))
  }

  match operand {
    :lend(use) => @found.push(use.variable)
    :consume(value) | :lend_plain(value) | :lend_temporary(value, _) => @expr(value)
  }
}

pub spec fn is_outer_use(looped: ResolvedLoop, variable: Size) -> Bool {
  variable < looped.outer_count and in_round(looped, variable)
}

pub spec fn in_round(looped: ResolvedLoop, variable: Size) -> Bool {
  if looped.summary is some(uses) { uses.has(variable) } else { in_block(looped.body, variable) }
}

pub spec fn in_block(body: Body, variable: Size) -> Bool {
  in_bindings(body.bindings, variable) or in_expr(body.result, variable)
}

spec fn in_bindings(bindings: [(Size, Node)], variable: Size) -> Bool {
  any binding in bindings { in_expr(binding.1, variable) }
}

pub spec fn in_expr(node: Node, variable: Size) -> Bool {
  match node {
    :use(use) => use.variable == variable
    :call(_, _, operands) => in_operands(operands, variable)
    :block(body) => in_block(body, variable)
    :branch(_, subject, arms) => in_operand(subject, variable) or in_arms(arms, variable)
    :loop(looped) => in_values(looped.firsts, variable) or in_round(looped, variable)
    :continue(_, values) => in_values(values, variable)
    :break(_, value) | :return(_, value) => in_expr(value, variable)
  }
}

pub spec fn in_values(values: [Node], variable: Size) -> Bool {
  any value in values { in_expr(value, variable) }
}

pub spec fn in_arms(arms: [(Text, Body)], variable: Size) -> Bool {
  any arm in arms { in_block(arm.1, variable) }
}

pub spec fn in_operands(operands: [Operand], variable: Size) -> Bool {
  any operand in operands { in_operand(operand, variable) }
}

pub spec fn in_operand(operand: Operand, variable: Size) -> Bool {
  match operand {
    :lend(use) => use.variable == variable
    :consume(value) | :lend_plain(value) | :lend_temporary(value, _) => in_expr(value, variable)
  }
}
