// Makes small random functions. They draw on a few names, so that values are often used twice and
// hidden, and every site in one is different.
import ownership {
  Argument, Arm, Block, Branch, Call, Expr, Function, Kind, Name, Parameter, Statement,
}
import random

// `t1` is also what a temporary would be called.
const spellings: List<Text> = ["a", "b", "c", "t1"]

type Maker { rng: random.Rng, has_uncopyables: Bool, sites: Int = 0, branches_left: Int = 5 }

// The variables that can be seen, and whether each is plain.
type Visible = Map<Text, Bool>

// Which of the parameters and calls make an uncopyable value, in a tree that has those.
pub fn makes_uncopyable(site: Int) -> Bool { site % 5 == 1 }

// The same seed gives the same tree with or without uncopyables, apart from the kinds.
pub fn random_function(seed: Int, has_uncopyables: Bool = false) -> Function {
  var maker = Maker { rng: random.new(seed), has_uncopyables }
  var parameters = List<Parameter>(), visible = Visible()
  for text in spellings[..maker.rng.below(4)] {
    is_plain = maker.rng.chance(0.15)
    parameters.push(Parameter {
      name: maker.name(text),
      mode: if maker.rng.chance(0.25) { :borrow } else { :consume },
      kind: maker.kind(is_plain),
    })

    visible[text] = is_plain
  }

  Function { parameters, body: maker.block(visible, false, 1 + maker.rng.below(4)) }
}

fn Maker.name(edit self, text: Str) -> Name {
  @sites += 1
  Name { text, site: @sites }
}

// The kind for the name that was made last.
fn Maker.kind(self, is_plain: Bool) -> Kind {
  if is_plain { return :plain }
  if @has_uncopyables and makes_uncopyable(@sites) { :uncopyable } else { :copyable }
}

fn Maker.block(edit self, outer: Visible, is_plain: Bool, depth: Int) -> Block {
  var visible = copy outer, statements = List<Statement>()
  for _ in 0..@rng.below(3) {
    binds_plain = @rng.chance(0.15)
    value = @expr(visible, binds_plain, depth)
    text = spellings[@rng.below(spellings.size)]
    statements.push(:bind(@name(text), value))
    visible[text] = binds_plain
  }

  Block { statements, result: @expr(visible, is_plain, depth) }
}

fn Maker.expr(edit self, visible: Visible, is_plain: Bool, depth: Int) -> Expr {
  roll = @rng.below(10)
  suitable = visible.keys().filter(text => visible[text] == is_plain)
  if (roll < 4 or depth == 0) and @rng.choice(suitable) is some(text) {
    return :variable(@name(text))
  }

  if depth > 0 and roll == 4 { return :block(@block(visible, is_plain, depth - 1)) }
  if depth > 0 and roll < 7 and @branches_left > 0 {
    @branches_left -= 1
    site = @name("match").site
    subject = @argument(visible, depth - 1)
    arms = List.filled_by(1 + @rng.below(3), index => {
      Arm { label: "{index}", body: @block(visible, is_plain, depth - 1) }
    })

    return :branch(Branch { site, subject, arms })
  }

  count = if depth == 0 { 0 } else { @rng.below(4) }
  arguments = List.filled_by(count, _ => @argument(visible, depth - 1))
  :call(Call { operation: @name("f"), kind: @kind(is_plain), arguments })
}

fn Maker.argument(edit self, visible: Visible, depth: Int) -> Argument {
  value = @expr(visible, @rng.chance(0.15), depth)
  if @rng.chance(0.5) { :borrow(value) } else { :consume(value) }
}
