// Finds a temporary that's used by name for more than a release. That name is an annotation, so in
// the bare tree the use would mean an outer variable, or none.

import ./problems { Malformed }
import ./proofs/hiding
import ./tree { Argument, Block, Branch, Call, Expr, Function, Loop }

// The names that mean a temporary at this point in the tree.
type UseCheck { names: Set<Text> = Set() }

// Fails at the first such use.
pub fn refuse_uses(function: Function) fails Malformed {
  claim succeeds == hiding.uses_no_temporary(function)

  var check = UseCheck {}
  check.block(function.body)
}

fn UseCheck.block(edit self, block: Block) fails Malformed {
  claim if succeeds { @is_like(old self) }
  claim succeeds == every text: Text { not hiding.block_uses(block, text, (old @names).has(text)) }

  var hidden = List<Text>()
  for done, statement in block.statements {
    invariant every text: Text {
      is_bound = hiding.binds(block.statements[..done], text)
      @names.has(text) == ((old @names).has(text) and not is_bound)
        and hidden.has(text) == ((old @names).has(text) and is_bound)
    }

    invariant every text: Text {
      not hiding.statements_use(block.statements[..done], text, (old @names).has(text))
    }

    :bind(name, value) = statement else continue
    @expr(value)
    if @names.swap_remove(name.text) { hidden.push(name.text) }
  }

  @expr(block.result)
  @names.extend(hidden)
}

fn UseCheck.expr(edit self, expr: Expr) fails Malformed {
  claim if succeeds { @is_like(old self) }
  claim succeeds == every text: Text { not hiding.expr_uses(expr, text, (old @names).has(text)) }

  match expr {
    :variable(name) | :moved(name) | :copied(name) => if @names.has(name.text) {
      fail :temporary_used(name)
    }
    :block(block) => @block(block)
    :call(call) => @call(call)
    :branch(branch) => @branch(branch)
    :loop(looped) => @looped(looped)
    :continue(next) => @values(next.values)
    :break(exit) | :return(exit) => @expr(exit.value)
  }
}

fn UseCheck.values(edit self, values: [Expr]) fails Malformed {
  claim if succeeds { @is_like(old self) }
  claim succeeds == every text: Text { not hiding.values_use(values, text, (old @names).has(text)) }

  for value in values { @expr(value) }
}

fn UseCheck.looped(edit self, looped: Loop) fails Malformed {
  claim if succeeds { @is_like(old self) }
  claim succeeds == every text: Text { not hiding.loop_uses(looped, text, (old @names).has(text)) }

  for variable in looped.variables { @expr(variable.first) }

  var hidden = List<Text>()
  for done, variable in looped.variables {
    invariant every text: Text {
      is_bound = hiding.declares(looped.variables[..done], text)
      @names.has(text) == ((old @names).has(text) and not is_bound)
        and hidden.has(text) == ((old @names).has(text) and is_bound)
    }

    if @names.swap_remove(variable.name.text) { hidden.push(variable.name.text) }
  }

  @block(looped.body)
  @names.extend(hidden)
}

fn UseCheck.call(edit self, call: Call) fails Malformed {
  claim if succeeds { @is_like(old self) }
  claim succeeds == every text: Text {
    not hiding.arguments_use(call.arguments, text, (old @names).has(text))
  }

  var added = List<Text>()
  for done, argument in call.arguments {
    invariant every text: Text {
      is_named = hiding.any_names(call.arguments[..done], text)
      @names.has(text) == ((old @names).has(text) or is_named)
        and added.has(text) == (is_named and not (old @names).has(text))
    }

    if @argument(argument) is some(text) { added.push(text) }
  }

  for text in added { @names.swap_remove(text) }
}

fn UseCheck.branch(edit self, branch: Branch) fails Malformed {
  claim if succeeds { @is_like(old self) }
  claim succeeds
    == every text: Text { not hiding.branch_uses(branch, text, (old @names).has(text)) }

  added = @argument(branch.subject)
  for arm in branch.arms { @block(arm.body) }

  if added is some(text) { @names.swap_remove(text) }
}

// Returns the name that the argument adds, if it adds one.
fn UseCheck.argument(edit self, argument: Argument) -> Text? fails Malformed {
  claim if succeeds {
    every text: Text {
      @names.has(text) == ((old @names).has(text) or hiding.names(argument, text))
        and (result == text) == (hiding.names(argument, text) and not (old @names).has(text))
    }
  }

  claim succeeds == every text: Text {
    not hiding.argument_uses(argument, text, (old @names).has(text))
  }

  match argument {
    :consume(value) | :borrow(value) => {
      @expr(value)
      none
    }
    :borrow_as(value, name) => {
      @expr(value)
      if @names.add(name.text) { name.text } else { none }
    }
  }
}

spec fn UseCheck.is_like(self, other: UseCheck) -> Bool {
  every text: Text { @names.has(text) == other.names.has(text) }
}
