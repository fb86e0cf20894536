// The open variables, in a group for each spelling. A group goes from the outermost in, so its last
// variable hides the others.

import ./scope { Variable, is_stack, text_of }

pub type Namesakes {
  groups: List<Group> = [],
  by_text: Map<Text, Size> = Map(),
  by_variable: List<Size> = [],  // This saves looking its text up again.
}

// Most groups never hide a variable, and so never allocate.
type Group { hidden: List<Size> = [], innermost: Size? = none }

pub spec fn spelled(text: [u8], stack: [Size], variables: [Variable]) -> [Size] {
  stack.filter(variable => text_of(variable, variables) == text)
}

pub spec fn Namesakes.lists(self, stack: [Size], variables: [Variable]) -> Bool { true }

pub fn Namesakes.new() -> Namesakes { Namesakes {} }

pub fn Namesakes.open(edit self, variable: Size, text: Str) {
  number = @by_text.get_or_insert(text, @groups.size)
  if number == @groups.size { @groups.push(Group {}) }
  @by_variable.grow_to(variable + 1, 0)
  @by_variable[variable] = number
  edit group = @groups[number]
  if replace(edit group.innermost, variable) is some(outer) { group.hidden.push(outer) }
}

// The variable has to be the innermost one.
pub fn Namesakes.close(edit self, variable: Size) {
  edit group = @groups[@by_variable[variable]]
  group.innermost = group.hidden.pop()
}

// The variable with this spelling that's hidden by just so many others.
pub fn Namesakes.find(self, text: Str, hiders: Size) -> Size? {
  group = @groups[try @by_text.get(text)]
  if hiders == 0 { group.innermost } else { group.hidden.get(group.hidden.size - hiders) }
}

// How many variables hide this one, which has to be open.
pub fn Namesakes.hiders(self, variable: Size) -> Size {
  hidden = @groups[@by_variable[variable]].hidden
  hidden.size - hidden.partition_point(other => other < variable)
}
