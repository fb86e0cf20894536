// Makes small random functions. They draw on a few names, so that values are often used twice and
// hidden, and every site in one is different.
import ownership {
  Argument, Arm, Block, Branch, Call, Continue, Exit, Expr, Function, Kind, Loop, LoopVariable,
  Name, Parameter, Statement,
}
import random

// `t1` is also what a temporary would be called.
const spellings: List<Text> = ["a", "b", "c", "t1"]

type Maker {
  rng: random.Rng,
  has_uncopyables: Bool,
  has_loops: Bool,
  sites: Int = 0,
  branches_left: Int,
  loops_left: Int = 3,
  round: Round? = none,
  can_return: Bool = true,
}

// Whether each of the innermost loop's variables is plain, and whether its result is.
type Round { variables: List<Bool>, is_plain: Bool }

// What some path through an expression has to do.
type Duty = yield | yield_or_break | nothing

// The variables that can be seen, and whether each is plain.
type Visible = Map<Text, Bool>

// Which of the parameters and calls make an uncopyable value, in a tree that has those.
pub fn makes_uncopyable(site: Int) -> Bool { site % 5 == 1 }

// The same seed gives the same tree with or without uncopyables, apart from the kinds. With both
// those and loops, it may be malformed, by giving a copyable loop variable an uncopyable value.
pub fn random_function(
  seed: Int,
  has_uncopyables: Bool = false,
  has_loops: Bool = false,
) -> Function {
  // Each round multiplies the paths that the model has to run.
  branches_left = if has_loops { 4 } else { 5 }
  var maker = Maker { rng: random.new(seed), has_uncopyables, has_loops, branches_left }
  var parameters = List<Parameter>(), visible = Visible()
  for text in spellings[..maker.rng.below(4)] {
    is_plain = maker.rng.chance(0.15)
    parameters.push(Parameter {
      name: maker.name(text),
      mode: if maker.rng.chance(0.25) { :borrow } else { :consume },
      kind: maker.kind(is_plain),
    })

    visible[text] = is_plain
  }

  Function { parameters, body: maker.block(visible, false, 1 + maker.rng.below(4), :nothing) }
}

fn Maker.name(edit self, text: Str) -> Name {
  @sites += 1
  Name { text, site: @sites }
}

// The kind for the name that was made last.
fn Maker.kind(self, is_plain: Bool) -> Kind {
  if is_plain { return :plain }
  if @has_uncopyables and makes_uncopyable(@sites) { :uncopyable } else { :copyable }
}

fn Maker.block(edit self, outer: Visible, is_plain: Bool, depth: Int, duty: Duty) -> Block {
  var visible = copy outer, statements = List<Statement>()
  for _ in 0..@rng.below(3) {
    binds_plain = @rng.chance(0.15)
    value = @expr(visible, binds_plain, depth)
    text = spellings[@rng.below(spellings.size)]
    statements.push(:bind(@name(text), value))
    visible[text] = binds_plain
  }

  Block { statements, result: @expr(visible, is_plain, depth, duty) }
}

fn Maker.expr(
  edit self,
  visible: Visible,
  is_plain: Bool,
  depth: Int,
  duty: Duty = :yield,
) -> Expr {
  if @has_loops and @loop_or_exit(visible, is_plain, depth, duty) is some(expr) { return expr }
  roll = @rng.below(10)
  suitable = visible.keys().filter(text => visible[text] == is_plain)
  if (roll < 4 or depth == 0) and @rng.choice(suitable) is some(text) {
    return :variable(@name(text))
  }

  if depth > 0 and roll == 4 { return :block(@block(visible, is_plain, depth - 1, duty)) }
  if depth > 0 and roll < 7 and @branches_left > 0 {
    return @branch(visible, is_plain, depth, duty)
  }

  count = if depth == 0 { 0 } else { @rng.below(4) }
  arguments = @sealed(count, (edit maker, _) => maker.argument(visible, depth - 1))
  :call(Call { operation: @name("f"), kind: @kind(is_plain), arguments })
}

fn Maker.branch(edit self, visible: Visible, is_plain: Bool, depth: Int, duty: Duty) -> Expr {
  @branches_left -= 1
  site = @name("match").site
  subject = @argument(visible, depth - 1)
  count = 1 + @rng.below(3)
  bound = if @has_loops { @rng.below(count) } else { 0 }
  arms = List.filled_by(count, index => Arm {
    label: "{index}",
    body: @block(visible, is_plain, depth - 1, if index == bound { duty } else { :nothing }),
  })

  :branch(Branch { site, subject, arms })
}

// Makes some items that no exit jumps out of.
fn Maker.sealed<T>(edit self, count: Size, make: fn(edit Maker, Size) -> T) -> List<T> {
  round = @round.take()
  can_return = replace(edit @can_return, false)
  var items = List<T>()
  for at in 0..count { items.push(make(edit self, at)) }
  @round = round
  @can_return = can_return
  items
}

fn Maker.loop_or_exit(
  edit self,
  visible: Visible,
  is_plain: Bool,
  depth: Int,
  duty: Duty,
) -> Expr? {
  roll = @rng.below(10)
  inner = max(depth - 1, 0)
  if roll < 2 and @loops_left > 0 and depth > 0 { return @looped(visible, is_plain, depth, duty) }
  if roll < 4 and @branches_left > 0 and depth > 0 {
    return @branch(visible, is_plain, depth, duty)
  }

  if roll < 4 or duty is :yield { return none }

  site = @name("exit").site
  if roll < 6 and duty is :nothing and @can_return {
    return :return(Exit { site, value: @expr(visible, false, inner) })
  }

  round = try copy @round
  if roll < 9 and duty is :nothing {
    values = @sealed(
      round.variables.size,
      (edit maker, at) => maker.expr(visible, round.variables[at], inner),
    )
    return :continue(Continue { site, values })
  }

  if @rng.chance(0.5) { return none }
  :break(Exit { site, value: @expr(visible, round.is_plain, inner) })
}

fn Maker.looped(edit self, outer: Visible, is_plain: Bool, depth: Int, duty: Duty) -> Expr {
  @loops_left -= 1
  site = @name("loop").site
  var texts = copy spellings
  @rng.shuffle(edit texts)
  are_plain = List.filled_by(@rng.below(3), _ => @rng.chance(0.15))
  variables = @sealed(are_plain.size, (edit maker, at) => LoopVariable {
    name: maker.name(texts[at]),
    first: maker.expr(outer, are_plain[at], depth - 1),
  })

  var visible = copy outer
  for at, variable in variables { visible[variable.name.text] = are_plain[at] }
  round = replace(edit @round, Round { variables: are_plain, is_plain })
  body = @block(visible, is_plain, depth, if duty is :nothing { duty } else { :yield_or_break })
  @round = round
  :loop(Loop { site, variables, body })
}

fn Maker.argument(edit self, visible: Visible, depth: Int) -> Argument {
  value = @expr(visible, @rng.chance(0.15), depth)
  if @rng.chance(0.5) { :borrow(value) } else { :consume(value) }
}
