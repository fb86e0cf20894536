// Finds both uses of each conflict, once the placer has seen that there is one. The placer only
// knows whether a value is still needed. Keeping where it's needed next would slow down every tree.
//
// This goes against the order of evaluation, and lists the uses of uncopyable values as it meets
// them. So those that lie ahead of any point are a few stretches of that list.

import ./problems { Conflict }
import ./resolver { Body, Node, Operand, Resolved, Use }
import ./scope { Variable }
import ./tree { Name, Parameter, Site }

type Search {
  parameters: [Parameter],
  variables: [Variable],
  sites: List<Site> = [],
  // For each variable, where its uses are in `sites`.
  positions: Map<Size, List<Size>> = Map(),
  stretches: List<Stretch> = [],
  ahead: Ahead = Ahead {},
  found: List<Conflict> = [],
}

// The uses in `sites[from..to]`, which another of the stretches may follow.
type Stretch { from: Size, to: Size, then: Size? }

// A stretch that's still growing.
type Ahead { from: Size = 0, then: Size? = none }

// Returns them in the order of the tree.
pub fn find(parameters: [Parameter], resolved: Resolved) -> List<Conflict> {
  var search = Search { parameters, variables: resolved.variables }
  search.block(resolved.body)
  search.found.reversed()
}

// allow(may-not-terminate): it goes only as deep as the caller's tree, as README.md says.
fn Search.block(edit self, body: Body) {
  @expr(body.result)
  for (_, value) in reverse body.bindings { @expr(value) }
}

fn Search.expr(edit self, node: Node) {
  match node {
    :use(use) => @consume(use)
    :call(_, _, operands) => @call(operands)
    :block(body) => @block(body)
    :branch(_, subject, arms) => @branch(subject, arms)
  }
}

fn Search.call(edit self, operands: [Operand]) {
  // A loan is also a use as its call returns.
  for operand in reverse operands {
    if operand is :lend(use) { @note(use) }
  }

  for operand in reverse operands { @operand(operand) }
}

fn Search.operand(edit self, operand: Operand) {
  match operand {
    :lend(use) => @note(use)
    :consume(value) | :lend_plain(value) | :lend_temporary(value, _) => @expr(value)
  }
}

fn Search.branch(edit self, subject: Operand, arms: [(Text, Body)]) {
  after = @ahead
  then = @end_stretch()
  for (_, body) in reverse arms {
    @ahead = Ahead { from: @sites.size, then }
    @block(body)
  }

  @ahead = after
  @operand(subject)
}

// Returns the first stretch that lies ahead. An empty one is left out, so that a search from deep
// in an else-if chain doesn't take a step for each level.
fn Search.end_stretch(edit self) -> Size? {
  if @ahead.from == @sites.size { return @ahead.then }
  @stretches.push(Stretch { from: @ahead.from, to: @sites.size, then: @ahead.then })
  @stretches.size - 1
}

fn Search.uncopyable_name(self, use: Use) -> Str? {
  variable = try @variables.get(use.variable)
  if variable.kind is :uncopyable { variable.name.text } else { none }
}

fn Search.note(edit self, use: Use) {
  if @uncopyable_name(use) is none { return }
  @positions.get_or_insert(use.variable, []).push(@sites.size)
  @sites.push(use.site)
}

fn Search.consume(edit self, use: Use) {
  text = @uncopyable_name(use) else return
  if @next_use(use.variable) is some(needed_at) {
    @found.push(Conflict { consumed: Name { text, site: use.site }, needed_at })
  }

  @note(use)
}

fn Search.next_use(self, variable: Size) -> Site? {
  if @parameters.get(variable) is some(parameter) and parameter.mode is :borrow {
    return parameter.name.site
  }

  @first_use(variable, Stretch { from: @ahead.from, to: @sites.size, then: @ahead.then })
}

// Some path gets to this use without passing another, since all that it passes is earlier in the
// tree, and every part of a tree can be reached.
fn Search.first_use(self, variable: Size, start: Stretch) -> Site? {
  positions = try @positions.get(variable)
  var stretch = start
  loop {
    position = try positions[..positions.partition_point(at => at < stretch.to)].last()
    if position >= stretch.from { return @sites.get(position) }
    stretch = try @stretches.get(try stretch.then)
  }
}
