// The open variables that share each spelling, from the outermost in. The last one hides the
// others.

import ./scope { Variable, is_stack, text_of }

pub type Namesakes { by_text: Map<Text, List<Size>> }

pub spec fn spelled(text: [u8], stack: [Size], variables: [Variable]) -> [Size] {
  stack.filter(variable => text_of(variable, variables) == text)
}

pub spec fn Namesakes.lists(self, stack: [Size], variables: [Variable]) -> Bool {
  opaque

  every text: Text { @of(text) == spelled(text, stack, variables) }
}

pub fn Namesakes.new() -> Namesakes { Namesakes { by_text: Map() } }

fn Namesakes.of(self, text: Str) -> [Size] {
  if @by_text.get(text) is some(variables) { variables } else { [] }
}

pub fn Namesakes.open(edit self, text: Str, variable: Size) {
  @by_text.get_or_insert(text, []).push(variable)
}

// Ends the innermost variable with this spelling.
pub fn Namesakes.close(edit self, text: Str) {
  if edit @by_text.get(text) is some(variables) { _ = variables.pop() }
}

// The variable with this spelling that's hidden by just so many others.
pub fn Namesakes.find(self, text: Str, hiders: Size) -> Size? {
  variables = @of(text)
  variables.get(variables.size - 1 - hiders)
}

// How many variables hide this one, which has to be open.
pub fn Namesakes.hiders(self, text: Str, variable: Size) -> Size {
  variables = @of(text)
  variables.size - variables.partition_point(other => other <= variable)
}
