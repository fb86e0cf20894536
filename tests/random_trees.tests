// Makes small random functions. They draw on a few names, so that values are often used twice and
// hidden, and every site in one is different.
import ownership {
  Argument, Arm, Block, Branch, Call, Continue, Exit, Expr, Function, Kind, Loop, LoopVariable,
  Malformed, Name, Parameter, Site, Statement, place,
}
import random

// `t1` is also what a temporary would be called.
const spellings: List<Text> = ["a", "b", "c", "t1"]

// Each sort of tree may have all that the one before it has.
pub type Sort = branches | loops | exits_in_arguments

type Maker {
  rng: random.Rng,
  has_uncopyables: Bool,
  sort: Sort,
  sites: Int = 0,
  branches_left: Int,
  loops_left: Int = 3,
  in_loop: LoopShape? = none,
  can_return: Bool = true,
}

// Whether each of the innermost loop's variables is plain, and whether its result is.
type LoopShape { variables: List<Bool>, is_plain: Bool }

// What some path through an expression has to do.
type Duty = yield | yield_or_break | nothing

// The variables that can be seen, and whether each is plain.
type Visible = Map<Text, Bool>

// Which of the parameters and calls make an uncopyable value, in a tree that has those.
pub fn makes_uncopyable(site: Int) -> Bool { site % 5 == 1 }

// The same seed gives the same tree with or without uncopyables, apart from the kinds. With both
// those and loops, it may be malformed, by giving a copyable loop variable an uncopyable value. And
// an exit in an argument may leave an earlier one behind.
pub fn random_function(
  seed: Int,
  has_uncopyables: Bool = false,
  sort: Sort = :branches,
) -> Function {
  // Each round multiplies the paths that the model has to run.
  branches_left = if sort is :branches { 5 } else { 4 }
  var maker = Maker { rng: random.new(seed), has_uncopyables, sort, branches_left }
  var parameters = List<Parameter>(), visible = Visible()
  for text in spellings[..if sort is :exits_in_arguments { 3 } else { maker.rng.below(4) }] {
    is_plain = maker.rng.chance(0.15)
    parameters.push(Parameter {
      name: maker.name(text),
      mode: if maker.rng.chance(0.25) { :borrow } else { :consume },
      kind: maker.kind(is_plain),
    })

    visible[text] = is_plain
  }

  Function { parameters, body: maker.block(visible, false, 1 + maker.rng.below(4), :nothing) }
}

// The first seeds whose trees have no exit that `place` refuses. A test checks those refusals.
pub fn usable_seeds(count: Int, sort: Sort) -> List<Int> {
  var seeds = List<Int>(), seed = 0
  while seeds.size < count {
    if sort is not :exits_in_arguments or refused_exit(random_function(seed, sort: sort)) is none {
      seeds.push(seed)
    }

    seed += 1
  }

  seeds
}

pub fn refused_exit(function: Function) -> Site? {
  _ = place(function) catch Malformed(:jumps_out(site)) { return site }
  none
}

fn Maker.name(edit self, text: Str) -> Name {
  @sites += 1
  Name { text, site: @sites }
}

// The kind for the name that was made last.
fn Maker.kind(self, is_plain: Bool) -> Kind {
  if is_plain { return :plain }
  if @has_uncopyables and makes_uncopyable(@sites) { :uncopyable } else { :copyable }
}

fn Maker.block(edit self, outer: Visible, is_plain: Bool, depth: Int, duty: Duty) -> Block {
  var visible = copy outer, statements = List<Statement>()
  for _ in 0..@rng.below(3) {
    binds_plain = @rng.chance(0.15)
    value = @expr(visible, binds_plain, depth)
    text = spellings[@rng.below(spellings.size)]
    statements.push(:bind(@name(text), value))
    visible[text] = binds_plain
  }

  Block { statements, result: @expr(visible, is_plain, depth, duty) }
}

fn Maker.expr(
  edit self,
  visible: Visible,
  is_plain: Bool,
  depth: Int,
  duty: Duty = :yield,
) -> Expr {
  if @sort is not :branches and @loop_or_exit(visible, is_plain, depth, duty) is some(expr) {
    return expr
  }

  if @sort is :exits_in_arguments and depth > 0 and @branches_left > 0 and @rng.chance(0.4) {
    return @call_with_exits(visible, is_plain, depth)
  }

  roll = @rng.below(10)
  suitable = visible.keys().filter(text => visible[text] == is_plain)
  if (roll < 4 or depth == 0) and @rng.choice(suitable) is some(text) {
    return :variable(@name(text))
  }

  if depth > 0 and roll == 4 { return :block(@block(visible, is_plain, depth - 1, duty)) }
  if depth > 0 and roll < 7 and @branches_left > 0 {
    return @branch(visible, is_plain, depth, duty)
  }

  count = if depth == 0 { 0 } else { @rng.below(4) }
  arguments = @operands(count, (edit maker, _) => maker.argument(visible, depth - 1))
  :call(Call { operation: @name("f"), kind: @kind(is_plain), arguments })
}

// A call that has a branch for an argument, often after a loan and in a loop. Few would by chance.
fn Maker.call_with_exits(edit self, visible: Visible, is_plain: Bool, depth: Int) -> Expr {
  if @in_loop is none and @loops_left > 0 and @rng.chance(0.7) {
    return @looped(visible, is_plain, depth, :yield)
  }

  var arguments =
    List.filled_by(@rng.below(3), _ => Argument.borrow(:variable(@name(spellings[@rng.below(3)]))))
  branch = @branch(visible, @rng.chance(0.3), depth, :yield)
  arguments.push(if @rng.chance(0.5) { :borrow(branch) } else { :consume(branch) })
  if @rng.chance(0.5) { arguments.push(@argument(visible, 0)) }
  :call(Call { operation: @name("f"), kind: @kind(is_plain), arguments })
}

fn Maker.branch(edit self, visible: Visible, is_plain: Bool, depth: Int, duty: Duty) -> Expr {
  @branches_left -= 1
  site = @name("match").site
  subject = @argument(visible, depth - 1)
  count = 1 + @rng.below(3)
  bound = if @sort is :branches { 0 } else { @rng.below(count) }
  arms = List.filled_by(count, index => Arm {
    label: "{index}",
    body: @block(visible, is_plain, depth - 1, if index == bound { duty } else { :nothing }),
  })

  :branch(Branch { site, subject, arms })
}

// Makes a call's arguments, or the values of a loop or a `continue`.
fn Maker.operands<T>(edit self, count: Size, make: fn(edit Maker, Size) -> T) -> List<T> {
  in_loop = copy @in_loop
  can_return = @can_return
  if @sort is not :exits_in_arguments {
    @in_loop = none
    @can_return = false
  }

  var items = List<T>()
  for at in 0..count { items.push(make(edit self, at)) }
  @in_loop = in_loop
  @can_return = can_return
  items
}

fn Maker.loop_or_exit(
  edit self,
  visible: Visible,
  is_plain: Bool,
  depth: Int,
  duty: Duty,
) -> Expr? {
  roll = @rng.below(10)
  inner = max(depth - 1, 0)
  if roll < 2 and @loops_left > 0 and depth > 0 { return @looped(visible, is_plain, depth, duty) }
  if roll < 4 and @branches_left > 0 and depth > 0 {
    return @branch(visible, is_plain, depth, duty)
  }

  if roll < 4 or duty is :yield { return none }

  site = @name("exit").site
  if roll < 6 and duty is :nothing and @can_return {
    return :return(Exit { site, value: @expr(visible, false, inner) })
  }

  in_loop = try copy @in_loop
  if roll < 9 and duty is :nothing {
    values = @operands(
      in_loop.variables.size,
      (edit maker, at) => maker.expr(visible, in_loop.variables[at], inner),
    )
    return :continue(Continue { site, values })
  }

  if @rng.chance(0.5) { return none }
  :break(Exit { site, value: @expr(visible, in_loop.is_plain, inner) })
}

fn Maker.looped(edit self, outer: Visible, is_plain: Bool, depth: Int, duty: Duty) -> Expr {
  @loops_left -= 1
  site = @name("loop").site
  var texts = copy spellings
  @rng.shuffle(edit texts)
  are_plain = List.filled_by(@rng.below(3), _ => @rng.chance(0.15))
  variables = @operands(are_plain.size, (edit maker, at) => LoopVariable {
    name: maker.name(texts[at]),
    first: maker.expr(outer, are_plain[at], depth - 1),
  })

  var visible = copy outer
  for at, variable in variables { visible[variable.name.text] = are_plain[at] }
  in_loop = replace(edit @in_loop, LoopShape { variables: are_plain, is_plain })
  body = @block(visible, is_plain, depth, if duty is :nothing { duty } else { :yield_or_break })
  @in_loop = in_loop
  :loop(Loop { site, variables, body })
}

fn Maker.argument(edit self, visible: Visible, depth: Int) -> Argument {
  value = @expr(visible, @rng.chance(0.15), depth)
  if @rng.chance(0.5) { :borrow(value) } else { :consume(value) }
}
