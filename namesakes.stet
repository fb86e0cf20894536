// The open variables, in a group for each spelling. A group goes from the outermost in, so its last
// variable hides the others.

part proofs/namesakes

import ./safety { Slot }
import ./scope { Variable, is_stack, means, text_of }
import ./tree { Name }

pub type Namesakes {
  groups: List<Group> = [],
  by_text: Map<Text, Size> = Map(),
  by_variable: List<Size> = [],  // This saves looking its text up again.
}
  claim every _, number in @by_text { number < @groups.size }
  claim every text, number in @by_text {
    every other, other_number in @by_text { other == text or other_number != number }
  }

  claim every group in @groups { group.innermost is not none or group.hidden.is_empty() }

// Most groups never hide a variable, and so never allocate.
type Group { hidden: List<Size> = [], innermost: Size? = none }

// The variables that are open as a method is called, from the outermost in.
type Stack = ProofOnly<List<Size>>

pub fn Namesakes.new() -> Namesakes {
  claim every variables: List<Variable> { result.lists([], variables) }

  Namesakes {}
}

internal fn Namesakes.open(edit self, variable: Size, variables: [Variable], stack: Stack) {
  proved require @lists(stack, variables) and variable < variables.size
  claim @lists(stack + [variable], variables)

  number = @by_text.get_or_insert(variables[variable].name.text, @groups.size)
  if number == @groups.size { @groups.push(Group {}) }
  @by_variable.grow_to(variable + 1, 0)
  @by_variable[variable] = number
  edit group = @groups[number]
  if replace(edit group.innermost, variable) is some(outer) { group.hidden.push(outer) }
}

// `rest` is what stays open.
internal fn Namesakes.close(edit self, variable: Size, variables: [Variable], rest: Stack) {
  proved require @lists(rest + [variable], variables)
  claim @lists(rest, variables)

  edit group = @groups[@by_variable[variable]]
  group.innermost = group.hidden.pop()
}

// The variable with this spelling that's hidden by just so many others.
internal fn Namesakes.find(
  self,
  text: Str,
  hiders: Size,
  variables: [Variable],
  stack: Stack,
) -> Size? {
  proved require @lists(stack, variables)
  claim result == hidden_by(hiders, text, stack, variables)

  group = @groups[try @by_text.get(text)]
  if hiders == 0 { group.innermost } else { group.hidden.get(group.hidden.size - hiders) }
}

// How many variables hide this one.
internal fn Namesakes.hiders(self, variable: Size, variables: [Variable], stack: Stack) -> Size {
  proved require @lists(stack, variables)
    and is_stack(stack, variables.size)
    and stack.has(variable)
  claim hidden_by(result, text_of(variable, variables), stack, variables) == variable

  proof spelled_is_stack(text_of(variable, variables), stack, variables)
  hidden = @groups[@by_variable[variable]].hidden
  hidden.size - hidden.partition_point(other => other < variable)
}
