// What the groups hold, and that the machine finds the same variables by going through its slots.

part of namesakes

pub spec fn spelled(text: [u8], stack: [Size], variables: [Variable]) -> [Size] {
  if stack.size == 0 { return [] }
  last = stack[stack.size - 1]
  spelled(text, stack[..stack.size - 1], variables)
    + if text_of(last, variables) == text { [last] } else { [] }
}

pub spec fn hidden_by(hiders: Int, text: [u8], stack: [Size], variables: [Variable]) -> Size? {
  group = spelled(text, stack, variables)
  if 0 <= hiders < group.size { group[group.size - 1 - hiders] } else { none }
}

spec fn Namesakes.members(self, text: Text) -> [Size] {
  number = @by_text.get(text) else return []
  group = @groups.get(number) else return []
  if group.innermost is some(innermost) { group.hidden + [innermost] } else { [] }
}

pub spec fn Namesakes.lists(self, stack: [Size], variables: [Variable]) -> Bool {
  opaque

  (every text: Text { @members(text) == spelled(text, stack, variables) })
    and every variable in stack {
      variable < variables.size
        and variable < @by_variable.size
        and @by_text.get(variables[variable].name.text) == @by_variable[variable]
    }
}

pub proof fn spelled_is_stack(text: [u8], stack: [Size], variables: [Variable]) {
  require is_stack(stack, variables.size)

  spec group = spelled(text, stack, variables)
  claim is_stack(group, variables.size)
  claim every variable: Size {
    group.has(variable) == (stack.has(variable) and text_of(variable, variables) == text)
  }

  if stack.size > 0 { spelled_is_stack(text, stack[..stack.size - 1], variables) }
}

pub proof fn innermost_is_meant(text: [u8], stack: [Size], variables: [Variable]) {
  require is_stack(stack, variables.size)
  claim means(text, hidden_by(0, text, stack, variables), stack, variables)
}

pub proof fn lists_more(names: Namesakes, stack: [Size], variables: [Variable], more: [Variable]) {
  require variables.is_prefix_of(more), names.lists(stack, variables)
  claim names.lists(stack, more)

  prove every text: Text {
    spelled(text, stack, more) == spelled(text, stack, variables)
  }
}

pub proof fn machine_agrees(
  slots: [Slot],
  name: Name,
  hiders: Int,
  stack: [Size],
  variables: [Variable],
) {
  require hiders >= 0, slots.size == stack.size
  require every at, slot in slots { slot.name == text_of(stack[at], variables) }
  claim if hidden_by(hiders, name.text, stack, variables) is some(variable) {
    safety.hidden_position(slots, name, hiders) returns at and stack[at] == variable
  } else {
    safety.hidden_position(slots, name, hiders) fails
  }

  if stack.size == 0 { return }
  last = stack.size - 1
  if slots[last].name != name.text {
    machine_agrees(slots[..last], name, hiders, stack[..last], variables)
  } else if hiders > 0 {
    machine_agrees(slots[..last], name, hiders - 1, stack[..last], variables)
  }
}
