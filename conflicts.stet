// Finds both uses of each conflict, once the placer has seen that there is one. The placer only
// knows whether a value is still needed. Keeping where it's needed next would slow down every tree.
//
// This goes against the order of evaluation, and lists the uses of uncopyable values as it meets
// them. So those that lie ahead of any point are a few stretches of that list.

import ./mentions { FirstUses }
import ./problems { Conflict }
import ./resolver { Body, Node, Operand, Resolved, Rounds, Use }
import ./scope { Variable }
import ./tree { Name, Parameter, Site }

type Search {
  parameters: [Parameter],
  variables: [Variable],
  sites: List<Site> = [],
  // For each variable, where its uses are in `sites`.
  positions: Map<Size, List<Size>> = Map(),
  // For each branch or loop around this point, from the outermost in, the uses that follow it.
  stretches: List<Stretch> = [],
  ahead: Ahead = Ahead {},
  loops: List<OpenLoop> = [],
  // For each variable, the sites of its loans that are open.
  loans: Map<Size, List<Site>> = Map(),
  found: List<Conflict> = [],
}

// The uses in `sites[from..to]`.
type Stretch { from: Size, to: Size }

// Paths from here get to the uses in `sites[from..]`, and then to those in `stretches[first..]`.
// They may also leave the innermost loop.
type Ahead { from: Size = 0, first: Size = 0, can_continue: Bool = false, can_break: Bool = false }

// The loop is followed by `after`, whose stretches end at `stretch_count`.
type OpenLoop { outer_uses: FirstUses, after: Ahead, stretch_count: Size }

// Returns them in the order of the tree.
pub fn find(parameters: [Parameter], resolved: Resolved) -> List<Conflict> {
  var search = Search { parameters, variables: resolved.variables }
  search.block(resolved.body)
  search.found.reversed()
}

// allow(may-not-terminate): it goes only as deep as the caller's tree, as README.md says.
fn Search.block(edit self, body: Body) {
  if not body.yields { @ahead = Ahead { from: @sites.size, first: @stretches.size } }
  @expr(body.result)
  for (_, value) in reverse body.bindings { @expr(value) }
}

fn Search.expr(edit self, node: Node) {
  match node {
    :use(use) => @consume(use)
    :call(_, _, operands) => @call(operands)
    :block(body) => @block(body)
    :branch(_, subject, arms) => @branch(subject, arms)
    :loop(rounds) => @looped(rounds)
    :continue(_, values) => {
      @ahead.can_continue = true
      for value in reverse values { @expr(value) }
    }
    :break(_, value) => {
      @ahead.can_break = true
      @expr(value)
    }
    :return(_, value) => @expr(value)
  }
}

fn Search.call(edit self, operands: [Operand]) {
  // A loan is also a use as its call returns.
  for operand in reverse operands {
    if operand is :lend(use) { @note(use) }
  }

  for operand in operands {
    if operand is :lend(use) { @loans.get_or_insert(use.variable, []).push(use.site) }
  }

  for operand in reverse operands {
    if operand is :lend(use) { _ = @loans.get_or_insert(use.variable, []).pop() }
    @operand(operand)
  }
}

fn Search.operand(edit self, operand: Operand) {
  match operand {
    :lend(use) => @note(use)
    :consume(value) | :lend_plain(value) | :lend_temporary(value, _) => @expr(value)
  }
}

fn Search.branch(edit self, subject: Operand, arms: [(Text, Body)]) {
  after = @ahead
  @end_stretch()
  var joined = after
  for (_, body) in reverse arms {
    @ahead = Ahead { ..after, from: @sites.size }
    @block(body)
    joined.can_continue = joined.can_continue or @ahead.can_continue
    joined.can_break = joined.can_break or @ahead.can_break
  }

  _ = @stretches.pop()
  @ahead = joined
  @operand(subject)
}

fn Search.looped(edit self, rounds: Rounds) {
  after = @ahead
  @end_stretch()
  @loops.push(OpenLoop { outer_uses: rounds.outer_uses, after, stretch_count: @stretches.size })
  @ahead = Ahead { from: @sites.size, first: @stretches.size, can_break: true }
  @block(rounds.body)
  _ = @loops.pop()
  _ = @stretches.pop()
  @ahead = after
  for value in reverse rounds.firsts { @expr(value) }
}

fn Search.end_stretch(edit self) {
  @stretches.push(Stretch { from: @ahead.from, to: @sites.size })
}

fn Search.uncopyable_name(self, use: Use) -> Str? {
  variable = try @variables.get(use.variable)
  if variable.kind is :uncopyable { variable.name.text } else { none }
}

fn Search.note(edit self, use: Use) {
  if @uncopyable_name(use) is none { return }
  @positions.get_or_insert(use.variable, []).push(@sites.size)
  @sites.push(use.site)
}

fn Search.consume(edit self, use: Use) {
  text = copy (@uncopyable_name(use) else return)
  @end_stretch()
  if @next_use(use.variable) is some((needed_at, is_in_later_round)) {
    @found.push(Conflict { consumed: Name { text, site: use.site }, needed_at, is_in_later_round })
  }

  _ = @stretches.pop()
  @note(use)
}

// Returns its site, and whether the path to it goes through a `continue`.
fn Search.next_use(self, variable: Size) -> (Site, Bool)? {
  if @parameters.get(variable) is some(parameter) and parameter.mode is :borrow {
    return (parameter.name.site, false)
  }

  var ahead = @ahead
  if @first_use(variable, ahead, @stretches.size) is some(site) { return (site, false) }
  for open in reverse @loops {
    first = open.outer_uses.get(variable) else break
    if ahead.can_continue { return (first, true) }
    if not ahead.can_break { break }
    ahead = open.after
    if @first_use(variable, ahead, open.stretch_count) is some(site) { return (site, false) }
  }

  // A loan stays open around an endless loop, though its call never returns.
  (try (try @loans.get(variable)).last(), false)
}

// Some path gets to this use without passing another, since all that it passes is earlier in the
// tree, and every part of a tree can be reached.
fn Search.first_use(self, variable: Size, ahead: Ahead, stretch_count: Size) -> Site? {
  positions = try @positions.get(variable)
  var left = @stretches.first_items(stretch_count)
  while left.size > ahead.first {
    decreases left.size

    nearest = left[left.size - 1]
    position = try positions[..positions.partition_point(at => at < nearest.to)].last()
    if position >= nearest.from { return @sites.get(position) }

    // That use is further on, or in another arm.
    further = left[..left.size - 1]
    left = further[..further.partition_point(stretch => stretch.from <= position)]
  }

  none
}
