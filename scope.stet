// Numbers a function's variables as they're declared, and finds the one that a name means.

import ./problems { Malformed }
import ./tree { Kind, Name, Parameter, Site }

pub data Variable { name: Name, kind: Kind }

pub type Scope {
  // Every variable so far, by its number, including those that are no longer visible.
  pub readonly variables: List<Variable>,
  visible: Map<Text, Size>,
  open: List<Declaration>,
}

type Declaration { variable: Size, hides: Size? }

// A parameter's number is its position.
pub fn Scope.new(parameters: [Parameter]) -> Scope fails Malformed {
  var scope = Scope { variables: [], visible: Map(), open: [] }
  for parameter in parameters {
    // The earlier one could never be named, and so never released.
    if scope.visible.has(parameter.name.text) { fail :duplicate_parameter(parameter.name) }
    _ = scope.declare(parameter.name, parameter.kind)
  }

  scope
}

pub fn Scope.declare(edit self, name: Name, kind: Kind) -> Size {
  variable = @variables.size
  @variables.push(Variable { name, kind })
  @open.push(Declaration { variable, hides: @visible.put(name.text, variable) })
  variable
}

// Numbers a value that no name in the tree refers to.
pub fn Scope.add_unnamed(edit self, site: Site, kind: Kind) -> Size {
  @variables.push(Variable { name: Name { text: "", site }, kind })
  @variables.size - 1
}

pub fn Scope.find(self, name: Name) -> Size fails Malformed {
  @visible.get(name.text) else fail :unknown_variable(name)
}

pub fn Scope.kind(self, variable: Size) -> Kind { @variables[variable].kind }

// Returns a mark for `leave`.
pub fn Scope.enter(self) -> Size { @open.size }

// Ends the variables that were declared since the mark.
pub fn Scope.leave(edit self, mark: Size) {
  for declaration in reverse @open.split_off(mark) {
    text = @variables[declaration.variable].name.text
    if declaration.hides is some(outer) {
      @visible[text] = outer
    } else {
      @visible.swap_remove(text)
    }
  }
}

// A branch's result may have come from any arm, so it's uncopyable if any arm's is.
pub fn kind_of_branch(arms: [Kind], site: Site) -> Kind fails Malformed {
  if arms.is_empty() { fail :no_arms(site) }
  if arms.all(kind => kind is :plain) { return :plain }
  if arms.has(:plain) { fail :mixed_arms(site) }
  if arms.has(:uncopyable) { :uncopyable } else { :copyable }
}
