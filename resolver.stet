// The first half of placing. It goes forward through an unannotated tree, to number the variables,
// work out their kinds and name the temporaries, so that the second half can go backward.

import ./problems { Malformed }
import ./scope { Scope, Variable, kind_of_branch }
import ./tree { Argument, Block, Branch, Call, Expr, Function, Kind, Name, Site }

// A parameter's number is its position.
pub data Resolved { variables: List<Variable>, body: Body }

pub data Body { bindings: List<(Size, Node)>, result: Node }

pub data Use { variable: Size, site: Site }

pub type Node =
  | use(Use)
  | call(operation: Name, kind: Kind, operands: List<Operand>)
  | block(Body)
  | branch(site: Site, subject: Operand, arms: List<(Text, Body)>)

pub type Operand = consume(Node) | lend(Use) | lend_plain(Node) | lend_temporary(Node, Size)

type Resolver { scope: Scope, temporaries: List<Size> = [] }

pub fn resolve(function: Function) -> Resolved fails Malformed {
  var resolver = Resolver { scope: Scope(function.parameters) }
  (body, _) = resolver.block(function.body)
  Resolved { variables: resolver.named_variables(), body }
}

// The temporaries are called t1, t2 and so on, skipping any name that the function declares.
fn Resolver.named_variables(self) -> List<Variable> {
  var variables = copy @scope.variables, number = 1
  taken = Set.of(variables.map(variable => variable.name.text))
  for temporary in @temporaries {
    while taken.has("t{number}") { number += 1 }
    variables[temporary].name.text = "t{number}"
    number += 1
  }

  variables
}

fn Resolver.block(edit self, block: Block) -> (Body, Kind) {
  mark = @scope.enter()
  var bindings = List<(Size, Node)>()
  for statement in block.statements {
    match statement {
      :bind(name, value) => {
        (node, kind) = @expr(value)
        bindings.push((@scope.declare(name, kind), node))
      }
      :release(name) => fail Malformed.already_annotated(name)
    }
  }

  (last, kind) = @expr(block.result)
  @scope.leave(mark)
  (Body { bindings, result: last }, kind)
}

fn Resolver.expr(edit self, expr: Expr) -> (Node, Kind) {
  match expr {
    :variable(name) => {
      variable = @scope.find(name)
      (:use(Use { variable, site: name.site }), @scope.kind(variable))
    }
    :moved(name) | :copied(name) => fail Malformed.already_annotated(name)
    :call(call) => (@call(call), call.kind)
    :block(block) => {
      (body, kind) = @block(block)
      (:block(body), kind)
    }
    :branch(branch) => @branch(branch)
  }
}

fn Resolver.call(edit self, call: Call) -> Node {
  operands = call.arguments.map(argument => @argument(argument))
  if call.releases.first() is some(name) { fail Malformed.already_annotated(name) }
  :call(call.operation, call.kind, operands)
}

fn Resolver.argument(edit self, argument: Argument) -> Operand {
  match argument {
    :consume(value) => :consume(@expr(value).0)
    :borrow(:variable(name)) => :lend(Use { variable: @scope.find(name), site: name.site })
    :borrow(value) => {
      (node, kind) = @expr(value)
      if kind is :plain { return :lend_plain(node) }
      temporary = @scope.add_unnamed(value.site(), kind)
      @temporaries.push(temporary)
      :lend_temporary(node, temporary)
    }
    :borrow_as(_, name) => fail Malformed.already_annotated(name)
  }
}

fn Resolver.branch(edit self, branch: Branch) -> (Node, Kind) {
  subject = @argument(branch.subject)
  var arms = List<(Text, Body)>(), kinds = List<Kind>()
  for arm in branch.arms {
    (body, kind) = @block(arm.body)
    arms.push((arm.label, body))
    kinds.push(kind)
  }

  (:branch(branch.site, subject, arms), kind_of_branch(kinds, branch.site))
}
