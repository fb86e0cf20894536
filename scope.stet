// Numbers a function's variables as they're declared, and finds the one that a name means. The
// placer and the checker both rely on this, so neither would notice a slip here. Hence the claims.

import ./namesakes { Namesakes }
import ./problems { Malformed }
import ./tree { Branch, Hiders, Kind, Name, Parameter, Site }

pub data Variable {
  name: Name,
  kind: Kind,
  is_temporary: ProofOnly<Bool> = proof_only(false),
  is_borrowed: Bool = false,  // It's a parameter that the caller keeps.
}

pub type Scope {
  // Every variable so far, by its number, including those that are no longer visible.
  pub readonly variables: List<Variable>,
  open: List<Size>,
  names: Namesakes,
}
  claim is_stack(@stack(), @variables.size)
  claim @names.lists(@stack(), @variables)

// The variables whose scopes are open, including hidden ones, from the outermost in.
pub spec fn Scope.stack(self) -> [Size] { @open }

pub spec fn is_stack(stack: [Size], variable_count: Int) -> Bool {
  (every variable in stack { variable < variable_count }) and every later in 0..stack.size {
    every earlier in 0..later { stack[earlier] < stack[later] }
  }
}

pub spec fn position_in(stack: [Size], variable: Int) -> Int {
  stack.find_where(other => other == variable) else 0
}

pub spec fn text_of(variable: Int, variables: [Variable]) -> [u8] {
  if 0 <= variable < variables.size { variables[variable].name.text } else { [] }
}

pub spec fn is_borrowed(variable: Int, variables: [Variable]) -> Bool {
  0 <= variable < variables.size and variables[variable].is_borrowed
}

// A name means the latest variable in the stack that's spelled that way, if there is one.
pub spec fn means(text: [u8], meaning: Size?, stack: [Size], variables: [Variable]) -> Bool {
  if meaning is some(variable) {
    stack.has(variable)
      and text_of(variable, variables) == text
      and every other in stack { other <= variable or text_of(other, variables) != text }
  } else {
    every other in stack { text_of(other, variables) != text }
  }
}

// A parameter's number is its position.
pub fn Scope.new(parameters: [Parameter]) -> Scope fails Malformed {
  claim succeeds == have_distinct_names(parameters)
  claim if succeeds { result.holds_just(parameters) }

  var scope = Scope { variables: [], open: [], names: Namesakes() }
  for done, parameter in parameters {
    invariant scope.holds_just(parameters[..done]) and have_distinct_names(parameters[..done])

    // The earlier one could never be named, and so never released.
    if scope.innermost(parameter.name) is not none { fail :duplicate_parameter(parameter.name) }
    _ = scope.declare(parameter.name, parameter.kind, parameter.mode is :borrow)
  }

  scope
}

pub spec fn have_distinct_names(parameters: [Parameter]) -> Bool {
  every later in 0..parameters.size {
    every earlier in 0..later { parameters[earlier].name.text != parameters[later].name.text }
  }
}

pub spec fn Scope.holds_just(self, parameters: [Parameter]) -> Bool {
  @variables.size == parameters.size
    and @stack().size == parameters.size
    and every at, parameter in parameters {
      @stack()[at] == at and @variables[at] == variable_for(parameter)
    }
}

pub spec fn variable_for(parameter: Parameter) -> Variable {
  Variable { name: parameter.name, kind: parameter.kind, is_borrowed: parameter.mode is :borrow }
}

pub fn Scope.declare(edit self, name: Name, kind: Kind, is_borrowed: Bool = false) -> Size {
  claim result == old @variables.size and @stack() == (old self).stack() + [result]
  claim @variables == old @variables + [Variable { name, kind, is_borrowed }]

  variable = @variables.size
  @variables.push(Variable { name, kind, is_borrowed })
  @names.open(variable, @variables, proof_only(@open))
  @open.push(variable)
  variable
}

// Numbers a value that no name in the tree refers to.
pub fn Scope.add_unnamed(edit self, site: Site, kind: Kind) -> Size {
  claim result == old @variables.size and @stack() == (old self).stack()
  claim @variables == old @variables + [Variable { name: Name { text: "", site }, kind }]

  @variables.push(Variable { name: Name { text: "", site }, kind })
  @variables.size - 1
}

pub fn Scope.find(self, name: Name) -> Size fails Malformed {
  claim means(name.text, if succeeds { result } else { none }, @stack(), @variables)

  @innermost(name) else fail :unknown_variable(name)
}

pub fn Scope.find_hidden(self, name: Name, hiders: Hiders) -> Size fails Malformed {
  claim namesakes.hidden_by(hiders, name.text, @stack(), @variables)
    == if succeeds { result } else { none }

  @names.find(name.text, hiders, @variables, proof_only(@open))
    else fail :nothing_hidden(name, hiders)
}

fn Scope.innermost(self, name: Name) -> Size? {
  claim means(name.text, result, @stack(), @variables)

  proof namesakes.innermost_is_meant(name.text, @open, @variables)
  @names.find(name.text, 0, @variables, proof_only(@open))
}

// The lowest number that's above those of all the open variables.
pub fn Scope.open_limit(self) -> Size {
  claim every variable in @stack() { variable < result }
  claim result == 0 or @stack().has(result - 1)

  if @open.last() is some(innermost) { innermost + 1 } else { 0 }
}

pub fn Scope.kind(self, variable: Size) -> Kind { @variables[variable].kind }

// Returns a mark for `leave`.
pub fn Scope.enter(self) -> Size {
  claim result == @stack().size

  @open.size
}

// Ends the variables that were declared since the mark, and returns them.
pub fn Scope.leave(edit self, mark: Size) -> ignorable List<Size> {
  require mark <= @open.size
  claim result == (old self).stack()[mark..]
  claim @stack() == (old self).stack()[..mark] and @variables == old @variables

  spec stack = @stack()
  ended = @open.split_off(mark)
  for left, variable in reverse ended {
    @names.close(variable, @variables, proof_only(stack[..mark + left]))
  }

  ended
}
