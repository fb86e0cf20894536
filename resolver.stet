// The first half of placing. It goes forward through an unannotated tree, to number the variables,
// work out their kinds and name the temporaries, so that the second half can go backward.

part proofs/resolver

import ./problems { Malformed }
import ./proofs/erasure
import ./scope { Scope, Variable, kind_of_branch }
import ./tree { Argument, Block, Branch, Call, Expr, Function, Kind, Name, Site }

// A parameter's number is its position.
pub data Resolved { variables: List<Variable>, body: Body }

pub data Body { bindings: List<(Size, Node)>, result: Node }

pub data Use { variable: Size, site: Site }

pub type Node =
  | use(Use)
  | call(operation: Name, kind: Kind, operands: List<Operand>)
  | block(Body)
  | branch(site: Site, subject: Operand, arms: List<(Text, Body)>)

pub type Operand = consume(Node) | lend(Use) | lend_plain(Node) | lend_temporary(Node, Size)

type Resolver { scope: Scope, temporaries: List<Size> = [] }
  claim scope.is_stack(@temporaries, @scope.variables.size)
  claim every variable in @scope.stack() { not @temporaries.has(variable) }

pub fn resolve(function: Function) -> Resolved fails Malformed {
  claim if succeeds {
    erasure.source_block(result.body, result.variables) == function.body
  }

  var resolver = Resolver { scope: Scope(function.parameters) }
  (body, _) = resolver.block(function.body)
  Resolved { variables: resolver.named_variables(), body }
}

// The temporaries are called t1, t2 and so on, skipping any name that the function declares.
fn Resolver.named_variables(self) -> List<Variable> {
  claim @is_named_by(result)

  var variables = copy @scope.variables, number = 1
  taken = Set.of(variables.map(variable => variable.name.text))
  for temporary in @temporaries {
    while taken.has("t{number}") { number += 1 }
    variables[temporary].name.text = "t{number}"
    number += 1
  }

  variables
}

fn Resolver.block(edit self, block: Block) -> (Body, Kind) {
  claim if succeeds { @is_back_in(old self) }
  claim if succeeds {
    every final: Naming {
      if @is_named_by(final.variables) { erasure.source_block(result.0, final.variables) == block }
    }
  }

  mark = @scope.enter()
  var bindings = List<(Size, Node)>()
  for done, statement in block.statements {
    invariant @is_inside(old self) and bindings.size == done
    invariant every final: Naming {
      if @is_named_by(final.variables) {
        every at, binding in bindings {
          erasure.source_binding(binding, final.variables) == block.statements[at]
        }
      }
    }

    match statement {
      :bind(name, value) => {
        (node, kind) = @expr(value)
        bindings.push((@scope.declare(name, kind), node))
      }
      :release(name) => fail Malformed.already_annotated(name)
    }
  }

  (last, kind) = @expr(block.result)
  @scope.leave(mark)
  (Body { bindings, result: last }, kind)
}

fn Resolver.expr(edit self, expr: Expr) -> (Node, Kind) {
  claim if succeeds { @is_back_in(old self) }
  claim if succeeds {
    every final: Naming {
      if @is_named_by(final.variables) { erasure.source_expr(result.0, final.variables) == expr }
    }
  }

  match expr {
    :variable(name) => {
      variable = @scope.find(name)
      (:use(Use { variable, site: name.site }), @scope.kind(variable))
    }
    :moved(name) | :copied(name) => fail Malformed.already_annotated(name)
    :call(call) => (@call(call), call.kind)
    :block(block) => {
      (body, kind) = @block(block)
      (:block(body), kind)
    }
    :branch(branch) => @branch(branch)
  }
}

fn Resolver.call(edit self, call: Call) -> Node {
  claim if succeeds { @is_back_in(old self) }
  claim if succeeds {
    every final: Naming {
      if @is_named_by(final.variables) {
        erasure.source_expr(result, final.variables) == :call(call)
      }
    }
  }

  var operands = List<Operand>()
  for done, argument in call.arguments {
    invariant @is_back_in(old self) and operands.size == done
    invariant every final: Naming {
      if @is_named_by(final.variables) {
        every at, operand in operands {
          erasure.source_argument(operand, final.variables) == call.arguments[at]
        }
      }
    }

    operands.push(@argument(argument))
  }

  if call.releases.first() is some(name) { fail Malformed.already_annotated(name) }
  :call(call.operation, call.kind, operands)
}

fn Resolver.argument(edit self, argument: Argument) -> Operand {
  claim if succeeds { @is_back_in(old self) }
  claim if succeeds {
    every final: Naming {
      if @is_named_by(final.variables) {
        erasure.source_argument(result, final.variables) == argument
      }
    }
  }

  match argument {
    :consume(value) => :consume(@expr(value).0)
    :borrow(:variable(name)) => :lend(Use { variable: @scope.find(name), site: name.site })
    :borrow(value) => {
      (node, kind) = @expr(value)
      if kind is :plain { return :lend_plain(node) }
      temporary = @scope.add_unnamed(value.site(), kind)
      @temporaries.push(temporary)
      :lend_temporary(node, temporary)
    }
    :borrow_as(_, name) => fail Malformed.already_annotated(name)
  }
}

fn Resolver.branch(edit self, branch: Branch) -> (Node, Kind) {
  claim if succeeds { @is_back_in(old self) }
  claim if succeeds {
    every final: Naming {
      if @is_named_by(final.variables) {
        erasure.source_expr(result.0, final.variables) == :branch(branch)
      }
    }
  }

  subject = @argument(branch.subject)
  var arms = List<(Text, Body)>(), kinds = List<Kind>()
  spec tested = self
  for done, arm in branch.arms {
    invariant @is_back_in(tested) and arms.size == done
    invariant every final: Naming {
      if @is_named_by(final.variables) {
        every at, resolved in arms {
          erasure.source_arm(resolved, final.variables) == branch.arms[at]
        }
      }
    }

    (body, kind) = @block(arm.body)
    arms.push((arm.label, body))
    kinds.push(kind)
  }

  (:branch(branch.site, subject, arms), kind_of_branch(kinds, branch.site))
}
