// The first half of placing. It goes forward through an unannotated tree, to number the variables,
// work out their kinds and name the temporaries, so that the second half can go backward.

part proofs/resolver

import hint
import ./exits { Exits }
import ./mentions { FirstUses }
import ./problems { Malformed }
import ./proofs/erasure
import ./proofs/scoping
import ./scope { Scope, Variable, kind_of_branch }
import ./tree {
  Argument, Arm, Block, Branch, Call, Continue, Exit, Expr, Function, Kind, Loop, LoopVariable,
  Name, Site, Statement,
}

// A parameter's number is its position.
pub data Resolved { variables: List<Variable>, body: Body }

pub data Body { bindings: List<(Size, Node)>, result: Node, yields: Bool }

pub data Use { variable: Size, site: Site }

pub type Node =
  | use(Use)
  | call(operation: Name, kind: Kind, operands: List<Operand>)
  | block(Body)
  | branch(site: Site, subject: Operand, arms: List<(Text, Body)>)
  | loop(Rounds)
  | continue(site: Site, values: List<Node>)
  | break(site: Site, value: Node)
  | return(site: Site, value: Node)

pub data Rounds {
  site: Site,
  variables: List<Size>,
  firsts: List<Node>,
  body: Body,
  kind: Kind?,  // None if the loop never yields.
  outer_uses: FirstUses,
}

pub type Operand = consume(Node) | lend(Use) | lend_plain(Node) | lend_temporary(Node, Size)

type Resolver { scope: Scope, exits: Exits = Exits(), temporaries: List<Size> = [] }
  claim scope.is_stack(@temporaries, @scope.variables.size)
  claim every variable in @scope.stack() { not @temporaries.has(variable) }
  claim every variable in @scope.variables { not variable.is_temporary }

pub fn resolve(function: Function) -> Resolved fails Malformed {
  claim if succeeds {
    erasure.source_block(result.body, result.variables) == function.body
  }

  claim if succeeds { scoping.is_scoped_function(function.parameters, result) }

  var resolver = Resolver { scope: Scope(function.parameters) }
  (body, ending) = resolver.block(function.body, proof_only(resolver.scope.stack()))
  if ending is some(kind) { resolver.exits.add_return(kind, function.body.result.site()) }
  Resolved { variables: resolver.named_variables(), body }
}

// The temporaries are called t1, t2 and so on, skipping any name that the function declares.
fn Resolver.named_variables(self) -> List<Variable> {
  claim @is_named_by(Naming { variables: result })

  var variables = copy @scope.variables, number = 1
  var taken = Set<Text>()
  for variable in variables {
    if variable.name.text.starts_with("t") { taken.add(variable.name.text) }
  }

  for done, temporary in @temporaries {
    invariant variables.size == @scope.variables.size and number >= 1
    invariant every at, variable in @scope.variables {
      variables[at].kind == variable.kind
        and variables[at].is_temporary == @temporaries[..done].has(at)
        and (@temporaries[..done].has(at) or variables[at] == variable)
    }

    invariant every named in @temporaries[..done] { scoping.has_own_name(named, variables) }
    invariant every variable in variables {
      every later: Int {
        later < number or variable.name.text != "t{later}" or taken.has(variable.name.text)
      }
    }

    invariant every named in @temporaries[..done] { not taken.has(variables[named].name.text) }

    while taken.has("t{number}") { number = next_number(number) }
    prove every later: Int { later == number or "t{later}" != "t{number}" } by {
      numbers_are_spelled_apart(later, number)
    }

    variables[temporary].name.text = "t{number}"
    variables[temporary].is_temporary = proof_only(true)
    number = next_number(number)
  }

  variables
}

fn next_number(number: Int) -> Int { number + 1 }

// This and `expr` give no kind for what never yields.
fn Resolver.block(edit self, block: Block, stack: Stack) -> (Body, Kind?) {
  proved require @is_at(stack)
  claim if succeeds {
    @is_back_in(old self) and @has_block(block, result.0, result.1, stack)
  }

  mark = @scope.enter()
  var bindings = List<(Size, Node)>()
  for done, statement in block.statements {
    invariant @is_inside(old self) and @is_at(stack + scoping.bound(bindings))
    invariant @has_bindings(block.statements[..done], bindings, stack)

    match statement {
      :bind(name, value) => {
        (node, kind) = @value(value, proof_only(stack + scoping.bound(bindings)))
        bindings.push((@scope.declare(name, kind), node))
      }
      :release(name) | :release_hidden(name, _) => fail Malformed.already_annotated(name)
    }
  }

  (last, kind) = @expr(block.result, proof_only(stack + scoping.bound(bindings)))
  @scope.leave(mark)
  (Body { bindings, result: last, yields: kind is not none }, kind)
}

fn Resolver.expr(edit self, expr: Expr, stack: Stack) -> (Node, Kind?) {
  proved require @is_at(stack)
  claim if succeeds {
    @is_back_in(old self) and @has_expr(expr, result.0, result.1, stack)
  }

  match expr {
    :variable(name) => {
      variable = @scope.find(name)
      (:use(Use { variable, site: name.site }), @scope.kind(variable))
    }
    :moved(name) | :copied(name) => fail Malformed.already_annotated(name)
    :call(call) => (@call(call, stack), call.kind)
    :block(block) => {
      (body, kind) = @block(block, stack)
      (:block(body), kind)
    }
    :branch(branch) => @branch(branch, stack)
    :loop(looped) => @looped(looped, stack)
    :continue(next) => @next_round(next, stack)
    :break(exit) => @leave_loop(exit, stack)
    :return(exit) => @leave_function(exit, stack)
  }
}

inline fn Resolver.value(edit self, expr: Expr, stack: Stack) -> (Node, Kind) {
  (node, kind) = @expr(expr, stack)
  (node, kind else fail Malformed.no_value(expr.site()))
}

fn Resolver.call(edit self, call: Call, stack: Stack) -> Node {
  proved require @is_at(stack)
  claim if succeeds {
    @is_back_in(old self) and @has_expr(:call(call), result, call.kind, stack)
  }

  outer = @exits.seal()
  var operands = List<Operand>()
  for done, argument in call.arguments {
    invariant @has_arguments(call.arguments[..done], operands, stack)

    operands.push(@argument(argument, proof_only(stack + scoping.temporaries(operands))))
  }

  @exits = outer
  if call.releases.first() is some(name) { fail Malformed.already_annotated(name) }
  :call(call.operation, call.kind, operands)
}

fn Resolver.argument(edit self, argument: Argument, stack: Stack) -> Operand {
  proved require @is_at(stack)
  claim if succeeds {
    @is_back_in(old self) and @has_argument(argument, result, stack)
  }

  claim if succeeds { @is_at(stack + scoping.temporary(result)) }

  match argument {
    :consume(value) => :consume(@value(value, stack).0)
    :borrow(:variable(name)) => :lend(Use { variable: @scope.find(name), site: name.site })
    :borrow(value) => {
      (node, kind) = @value(value, stack)
      if kind is :plain { return :lend_plain(node) }
      temporary = @scope.add_unnamed(value.site(), kind)
      @temporaries.push(temporary)
      :lend_temporary(node, temporary)
    }
    :borrow_as(_, name) => fail Malformed.already_annotated(name)
  }
}

fn Resolver.branch(edit self, branch: Branch, stack: Stack) -> (Node, Kind?) {
  proved require @is_at(stack)
  claim if succeeds {
    @is_back_in(old self) and @has_expr(:branch(branch), result.0, result.1, stack)
  }

  hint.no_inline()
  subject = @argument(branch.subject, stack)
  inner: Stack = proof_only(stack + scoping.temporary(subject))
  var arms = List<(Text, Body)>(), kinds = List<Kind>()
  spec tested = self
  for done, arm in branch.arms {
    invariant @is_back_in(tested) and @has_arms(branch.arms[..done], arms, kinds, inner)

    (body, ending) = @block(arm.body, inner)
    arms.push((arm.label, body))
    if ending is some(kind) { kinds.push(kind) }
  }

  (:branch(branch.site, subject, arms), kind_of_branch(branch, kinds))
}

fn Resolver.looped(edit self, looped: Loop, stack: Stack) -> (Node, Kind?) {
  hint.no_inline()
  exits.refuse_repeats(looped.variables)
  (firsts, kinds) = @first_values(looped.variables, stack)
  outer = @exits.enter_loop(kinds)
  mark = @scope.enter()
  var variables = List<Size>()
  for at, variable in looped.variables { variables.push(@scope.declare(variable.name, kinds[at])) }
  (body, ending) = @block(looped.body, proof_only(stack + variables))
  if ending is some(kind) { @exits.add_break(kind, looped.body.result.site()) }
  @scope.leave(mark)
  kind = @exits.leave_loop(outer)
  outer_uses = @outer_uses(body)
  (:loop(Rounds { site: looped.site, variables, firsts, body, kind, outer_uses }), kind)
}

fn Resolver.outer_uses(self, body: Body) -> FirstUses {
  var uses = FirstUses()
  mentions.add_block(edit uses, body)
  uses.retain((variable, _) => @scope.is_open(variable))
  uses
}

fn Resolver.first_values(
  edit self,
  variables: [LoopVariable],
  stack: Stack,
) -> (List<Node>, List<Kind>) {
  outer = @exits.seal()
  var nodes = List<Node>(), kinds = List<Kind>()
  for variable in variables {
    (node, kind) = @value(variable.first, stack)
    nodes.push(node)
    kinds.push(kind)
  }

  @exits = outer
  (nodes, kinds)
}

fn Resolver.next_round(edit self, next: Continue, stack: Stack) -> (Node, Kind?) {
  hint.no_inline()
  outer = @exits.seal()
  var nodes = List<Node>(), kinds = List<Kind>()
  for value in next.values {
    (node, kind) = @value(value, stack)
    nodes.push(node)
    kinds.push(kind)
  }

  @exits = outer
  @exits.check_continue(kinds, next.site)
  (:continue(next.site, nodes), none)
}

fn Resolver.leave_loop(edit self, exit: Exit, stack: Stack) -> (Node, Kind?) {
  hint.no_inline()
  (value, kind) = @value(exit.value, stack)
  @exits.add_break(kind, exit.site)
  (:break(exit.site, value), none)
}

fn Resolver.leave_function(edit self, exit: Exit, stack: Stack) -> (Node, Kind?) {
  hint.no_inline()
  (value, kind) = @value(exit.value, stack)
  @exits.add_return(kind, exit.site)
  (:return(exit.site, value), none)
}
