// The first half of placing. It goes forward through an unannotated tree, to number the variables,
// work out their kinds and name the temporaries, so that the second half can go backward.

part proofs/resolver

import ./exits { Exits, Setting }
import ./mentions
import ./problems { Malformed }
import ./proofs/erasure
import ./proofs/scoping
import ./results { kind_of_branch }
import ./scope { Scope, Variable }
import ./tree {
  Argument, Arm, Block, Branch, Call, Continue, Exit, Expr, Function, Kind, Loop, LoopVariable,
  Name, Site, Statement,
}

// A parameter's number is its position.
pub data Resolved { variables: List<Variable>, body: Body }

pub data Body { bindings: List<(Size, Node)>, result: Node, yields: Bool }

pub data Use { variable: Size, site: Site }

pub type Node =
  | use(Use)
  | call(operation: Name, kind: Kind, operands: List<Operand>)
  | block(Body)
  | branch(site: Site, subject: Operand, arms: List<(Text, Body)>)
  | loop(ResolvedLoop)
  | continue(site: Site, values: List<Node>)
  | break(site: Site, value: Node)
  | return(site: Site, value: Node)

// `firsts` has the first value for each of the variables.
pub data ResolvedLoop {
  site: Site,
  variables: List<Size>,
  firsts: List<Node>,
  body: Body,
  kind: Kind?,  // None if the loop never yields.
  // Of the variables that the body uses, those numbered below this are from outside the loop.
  outer_count: Size,
  summary: List<Size>?,  // Those variables, if mentions.stet finds them worth keeping.
}

pub type Operand = consume(Node) | lend(Use) | lend_plain(Node) | lend_temporary(Node, Size)

type Resolver { scope: Scope, exits: Exits = Exits(), temporaries: List<Size> = [] }
  claim scope.is_stack(@temporaries, @scope.variables.size)
  claim every variable in @scope.stack() { not @temporaries.has(variable) }
  claim every variable in @scope.variables { not variable.is_temporary }

pub fn resolve(function: Function) -> Resolved fails Malformed {
  claim if succeeds {
    erasure.source_block(result.body, result.variables) == function.body
  }

  claim if succeeds { scoping.is_scoped_function(function.parameters, result) }

  var resolver = Resolver { scope: Scope(function.parameters) }
  (body, ending) = resolver.block(function.body, proof_only(resolver.scope.stack()))
  if ending is some(kind) { resolver.exits.add_return(kind, function.body.result.site()) }
  Resolved { variables: resolver.named_variables(), body }
}

// The temporaries are called t1, t2 and so on, skipping any name that the function declares.
fn Resolver.named_variables(self) -> List<Variable> {
  claim @is_named_by(Naming { variables: result })

  var variables = copy @scope.variables, number = 1
  var taken = Set<Text>()
  for done, variable in variables {
    invariant every earlier in variables[..done] {
      taken.has(earlier.name.text) or not earlier.name.text.starts_with("t")
    }

    if variable.name.text.starts_with("t") { taken.add(variable.name.text) }
  }

  for temporary in @temporaries {
    invariant every variable in variables {
      every later: Int {
        later < number or variable.name.text != "t{later}" or taken.has(variable.name.text)
      }
    }

    while taken.has("t{number}") { number = next_number(number) }

    variables[temporary].name.text = "t{number}"
    variables[temporary].is_temporary = proof_only(true)
    number = next_number(number)
  }

  variables
}

fn next_number(number: Int) -> Int { number + 1 }

// This and `expr` give no kind for what never yields.
fn Resolver.block(edit self, block: Block, stack: Stack) -> (Body, Kind?) {
  proved require @is_at(stack)
  claim if succeeds {
    @is_back_in(old self) and @has_block(block, result.0, result.1, stack, @since(old self))
  }

  mark = @scope.enter()
  var bindings = List<(Size, Node)>()
  for done, statement in block.statements {
    invariant @is_inside(old self) and @is_at(stack + scoping.bound(bindings))
    invariant @has_bindings(block.statements[..done], bindings, stack, @since(old self))

    match statement {
      :bind(name, value) => {
        (node, kind) = @value(value, proof_only(stack + scoping.bound(bindings)))
        bindings.push((@scope.declare(name, kind), node))
      }
      :release(name) | :release_hidden(name, _) => fail Malformed.already_annotated(name)
    }
  }

  (last, kind) = @expr(block.result, proof_only(stack + scoping.bound(bindings)))
  @scope.leave(mark)
  (Body { bindings, result: last, yields: kind is not none }, kind)
}

fn Resolver.expr(edit self, expr: Expr, stack: Stack) -> (Node, Kind?) {
  proved require @is_at(stack)
  claim if succeeds {
    @is_back_in(old self) and @has_expr(expr, result.0, result.1, stack, @since(old self))
  }

  match expr {
    :variable(name) => {
      variable = @scope.find(name)
      (:use(Use { variable, site: name.site }), @scope.kind(variable))
    }
    :moved(name) | :copied(name) => fail Malformed.already_annotated(name)
    :call(call) => (@call(call, stack), call.kind)
    :block(block) => {
      (body, kind) = @block(block, stack)
      (:block(body), kind)
    }
    :branch(branch) => @branch(branch, stack)
    :loop(looped) => @looped(looped, stack)
    :continue(next) => @continue_expr(next, stack)
    :break(exit) => @break_expr(exit, stack)
    :return(exit) => @return_expr(exit, stack)
  }
}

inline fn Resolver.value(edit self, expr: Expr, stack: Stack) -> (Node, Kind) {
  proved require @is_at(stack)
  claim if succeeds {
    @is_back_in(old self) and @has_expr(expr, result.0, result.1, stack, @since(old self))
  }

  (node, kind) = @expr(expr, stack)
  (node, kind else fail Malformed.no_value(expr.site()))
}

// The same, for one that waits to be consumed until the rest of its list is evaluated.
inline fn Resolver.waiting_value(edit self, expr: Expr, stack: Stack) -> (Node, Kind) {
  proved require @is_at(stack)
  claim if succeeds {
    @is_back_in(old self) and @has_waiting(expr, result.0, result.1, stack, @since(old self))
  }

  (node, kind) = @value(expr, stack)
  @exits.add_waiting(kind)
  (node, kind)
}

fn Resolver.call(edit self, call: Call, stack: Stack) -> Node {
  proved require @is_at(stack)
  claim if succeeds {
    @is_back_in(old self) and @has_expr(:call(call), result, call.kind, stack, @since(old self))
  }

  seal = @exits.seal
  var operands = List<Operand>()
  for done, argument in call.arguments {
    invariant @is_back_in(old self) and @is_at(stack + scoping.temporaries(operands))
    invariant @has_arguments(call.arguments[..done], operands, stack, @since(old self))

    inner: Stack = proof_only(stack + scoping.temporaries(operands))
    operands.push(
      if argument is :consume(value) {
        :consume(@waiting_value(value, inner).0)
      } else {
        @argument(argument, inner)
      }
    )
  }

  @exits.put_back(seal)
  if call.releases.first() is some(name) { fail Malformed.already_annotated(name) }
  :call(call.operation, call.kind, operands)
}

fn Resolver.argument(edit self, argument: Argument, stack: Stack) -> Operand {
  proved require @is_at(stack)
  claim if succeeds {
    @is_back_in(old self) and @has_argument(argument, result, stack, @since(old self))
  }

  claim if succeeds { @is_at(stack + scoping.temporary(result)) }

  match argument {
    :consume(value) => :consume(@value(value, stack).0)
    :borrow(:variable(name)) => :lend(Use { variable: @scope.find(name), site: name.site })
    :borrow(value) => {
      (node, kind) = @value(value, stack)
      if kind is :plain { return :lend_plain(node) }
      temporary = @scope.add_unnamed(value.site(), kind)
      @temporaries.push(temporary)
      :lend_temporary(node, temporary)
    }
    :borrow_as(_, name) => fail Malformed.already_annotated(name)
  }
}

fn Resolver.branch(edit self, branch: Branch, stack: Stack) -> (Node, Kind?) {
  proved require @is_at(stack)
  claim if succeeds {
    @is_back_in(old self)
      and @has_expr(:branch(branch), result.0, result.1, stack, @since(old self))
  }

  subject = @argument(branch.subject, stack)
  inner: Stack = proof_only(stack + scoping.temporary(subject))
  var arms = List<(Text, Body)>(), kinds = List<Kind>()
  spec tested = self
  for done, arm in branch.arms {
    invariant @is_back_in(tested)
      and @has_arms(branch.arms[..done], arms, kinds, inner, @since(tested))

    (body, ending) = @block(arm.body, inner)
    arms.push((arm.label, body))
    if ending is some(kind) { kinds.push(kind) }
  }

  (:branch(branch.site, subject, arms), kind_of_branch(branch, kinds))
}

fn Resolver.looped(edit self, looped: Loop, stack: Stack) -> (Node, Kind?) {
  proved require @is_at(stack)
  claim if succeeds {
    @is_back_in(old self) and @has_expr(:loop(looped), result.0, result.1, stack, @since(old self))
  }

  exits.refuse_repeats(looped.variables)
  (firsts, kinds) = @values(looped.variables, stack, variable => variable.first)
  outer_count = @scope.open_limit()
  outer = @exits.begin_loop(kinds)
  (variables, body) = @round(looped, kinds, stack)
  kind = @exits.end_loop(outer)
  resolved = ResolvedLoop {
    site: looped.site,
    variables,
    firsts,
    body,
    kind,
    outer_count,
    summary: mentions.summary(body, outer_count),
  }

  prove every final: Naming {
    if @is_named_by(final) {
      erasure.source_loop(resolved, final.variables) == looped
        and scoping.is_scoped_loop(resolved, stack, final.variables)
        and scoping.declared_kinds(resolved.variables, final.variables) == kinds
    }
  } by {
    loop_is_resolved(looped, resolved, kinds, stack, final.variables)
    outer_uses_are_found(resolved, stack, final.variables)
  }

  (:loop(resolved), kind)
}

// Returns the numbers of the loop's variables, and its body.
inline fn Resolver.round(
  edit self,
  looped: Loop,
  kinds: [Kind],
  stack: Stack,
) -> (List<Size>, Body) {
  proved require @is_at(stack) and kinds.size == looped.variables.size
  claim if succeeds {
    @is_back_in(old self)
      and result.0.size == kinds.size
      and @has_declared(looped.variables, result.0, kinds)
      and @has_round(looped.body, result.1, stack + result.0, @since(old self))
  }

  mark = @scope.enter()
  var variables = List<Size>()
  for at, variable in looped.variables {
    invariant variables.size == at and @has_declared(looped.variables, variables, kinds)

    variables.push(@scope.declare(variable.name, kinds[at]))
  }

  (body, ending) = @block(looped.body, proof_only(stack + variables))
  if ending is some(kind) { @exits.add_break(kind, looped.body.result.site()) }
  @scope.leave(mark)
  (variables, body)
}

// Resolves the values of a loop or a `continue`. It takes a closure, since making a list of a
// loop's first values would copy them, and again at each level of a nest.
fn Resolver.values<T>(
  edit self,
  items: [T],
  stack: Stack,
  value_of: pure fn(T) -> read Expr,
) -> (List<Node>, List<Kind>) {
  spec values = items.map(item => value_of(item))

  proved require @is_at(stack)
  claim if succeeds {
    @is_back_in(old self)
      and @has_values(values, result.0, result.1, stack)
      and @is_past_list(result.0, old self)
  }

  seal = @exits.seal
  var nodes = List<Node>(), kinds = List<Kind>()
  for done, item in items {
    invariant @has_values(values[..done], nodes, kinds, stack) and @is_past_values(nodes, old self)

    (node, kind) = @waiting_value(value_of(item), stack)
    nodes.push(node)
    kinds.push(kind)
  }

  @exits.put_back(seal)
  (nodes, kinds)
}

fn Resolver.continue_expr(edit self, next: Continue, stack: Stack) -> (Node, Kind?) {
  proved require @is_at(stack)
  claim if succeeds {
    @is_back_in(old self)
      and @has_expr(:continue(next), result.0, result.1, stack, @since(old self))
  }

  (nodes, kinds) = @values(next.values, stack, value => value)
  @exits.check_continue(kinds, next.site)
  (:continue(next.site, nodes), none)
}

fn Resolver.break_expr(edit self, exit: Exit, stack: Stack) -> (Node, Kind?) {
  proved require @is_at(stack)
  claim if succeeds {
    @is_back_in(old self) and @has_expr(:break(exit), result.0, result.1, stack, @since(old self))
  }

  (value, kind) = @value(exit.value, stack)
  @exits.add_break(kind, exit.site)
  (:break(exit.site, value), none)
}

fn Resolver.return_expr(edit self, exit: Exit, stack: Stack) -> (Node, Kind?) {
  proved require @is_at(stack)
  claim if succeeds {
    @is_back_in(old self) and @has_expr(:return(exit), result.0, result.1, stack, @since(old self))
  }

  (value, kind) = @value(exit.value, stack)
  @exits.add_return(kind, exit.site)
  (:return(exit.site, value), none)
}
