// Finds both uses of each conflict, once the placer has seen that there is one. The placer only
// knows whether a value is still needed. Keeping where it's needed next would slow down every tree.
//
// This goes against the order of evaluation, and lists the uses of uncopyable values as it meets
// them. So those that lie ahead of any point are a few stretches of that list.

import ./problems { Conflict }
import ./resolver { Body, Node, Operand, Resolved, ResolvedLoop, Use }
import ./scope { Variable }
import ./tree { Name, Parameter, Site }

type ConflictFinder {
  parameters: [Parameter],
  variables: [Variable],
  sites: List<Site> = [],
  // For each variable, where its uses are in `sites`.
  positions: Map<Size, List<Size>> = Map(),
  // For each branch or loop around this point, from the outermost in, the uses that follow it.
  stretches: List<Stretch> = [],
  ahead: Ahead = Ahead {},
  loops: List<OpenLoop> = [],
  // For each variable, the sites of its loans that are open.
  loans: Map<Size, List<Site>> = Map(),
  found: List<Conflict> = [],
}

// The uses in `sites[from..to]`. `known` has what `first_use` found for each variable that it has
// followed past this stretch, so that none takes the same long way out of a nest twice.
type Stretch { from: Size, to: Size, known: Map<Size, UseAhead?> = Map() }

type UseAhead { site: Site, stretch: Size }

// Paths from here get to the uses in `sites[from..]`, and then to those in `stretches[first..]`.
// They may also leave the innermost loop.
type Ahead { from: Size = 0, first: Size = 0, can_continue: Bool = false, can_break: Bool = false }

// How far the search for a next use goes. It follows each `break` outward, as far as
// `stretches[first]`, and then into a loop's next round if there's a way to one.
type Reach { first: Size, next_round: Size? = none }

// The loop is followed by `after`, whose stretches end at `stretch_count`, and `reach` is from
// there.
type OpenLoop {
  outer_count: Size,
  after: Ahead,
  stretch_count: Size,
  reach: Reach,
  // The conflicts that go round this loop, as their variables and their places in `found`.
  waiting: List<(Size, Size)> = [],
}

// Where a value is needed next. A loop is given by its place in `loops`.
type Need = at(Site) | in_next_round(Size)

// Returns them in the order of the tree.
pub fn find(parameters: [Parameter], resolved: Resolved) -> List<Conflict> {
  var finder = ConflictFinder { parameters, variables: resolved.variables }
  finder.block(resolved.body)
  finder.found.reversed()
}

// allow(may-not-terminate): it goes only as deep as the caller's tree, as README.md says.
fn ConflictFinder.block(edit self, body: Body) {
  if not body.yields { @ahead = Ahead { from: @sites.size, first: @stretches.size } }
  @expr(body.result)
  for (_, value) in reverse body.bindings { @expr(value) }
}

fn ConflictFinder.expr(edit self, node: Node) {
  match node {
    :use(use) => @consume(use)
    :call(_, _, operands) => @call(operands)
    :block(body) => @block(body)
    :branch(_, subject, arms) => @branch(subject, arms)
    :loop(looped) => @looped(looped)
    :continue(_, values) => {
      @ahead.can_continue = true
      for value in reverse values { @expr(value) }
    }
    :break(_, value) => {
      @ahead.can_break = true
      @expr(value)
    }
    :return(_, value) => @expr(value)
  }
}

fn ConflictFinder.call(edit self, operands: [Operand]) {
  // A loan is also a use as its call returns.
  for operand in reverse operands {
    if operand is :lend(use) { @note(use) }
  }

  for operand in operands {
    if operand is :lend(use) { @loans.get_or_insert(use.variable, []).push(use.site) }
  }

  for operand in reverse operands {
    if operand is :lend(use) { _ = @loans.get_or_insert(use.variable, []).pop() }
    @operand(operand)
  }
}

fn ConflictFinder.operand(edit self, operand: Operand) {
  match operand {
    :lend(use) => @note(use)
    :consume(value) | :lend_plain(value) | :lend_temporary(value, _) => @expr(value)
  }
}

fn ConflictFinder.branch(edit self, subject: Operand, arms: [(Text, Body)]) {
  after = @ahead
  @end_stretch()
  var joined = after
  for (_, body) in reverse arms {
    @ahead = Ahead { ..after, from: @sites.size }
    @block(body)
    joined.can_continue = joined.can_continue or @ahead.can_continue
    joined.can_break = joined.can_break or @ahead.can_break
  }

  _ = @stretches.pop()
  @ahead = joined
  @operand(subject)
}

fn ConflictFinder.looped(edit self, looped: ResolvedLoop) {
  after = @ahead
  @end_stretch()
  @loops.push(OpenLoop {
    outer_count: looped.outer_count,
    after,
    stretch_count: @stretches.size,
    reach: @reach(),
  })

  @ahead = Ahead { from: @sites.size, first: @stretches.size, can_break: true }
  @block(looped.body)
  @close_loop()
  _ = @stretches.pop()
  @ahead = after
  for value in reverse looped.firsts { @expr(value) }
}

// The search has got to the start of a round, so the use that it noted last is that round's first.
fn ConflictFinder.close_loop(edit self) {
  open = @loops.pop() else return
  for (variable, index) in open.waiting {
    if @last_noted(variable) is some(site) and edit @found.get(index) is some(conflict) {
      conflict.needed_at = site
    }
  }
}

fn ConflictFinder.last_noted(self, variable: Size) -> Site? {
  @sites.get(try (try @positions.get(variable)).last())
}

fn ConflictFinder.end_stretch(edit self) {
  @stretches.push(Stretch { from: @ahead.from, to: @sites.size })
}

fn ConflictFinder.uncopyable_name(self, use: Use) -> Str? {
  variable = try @variables.get(use.variable)
  if variable.kind is :uncopyable { variable.name.text } else { none }
}

fn ConflictFinder.note(edit self, use: Use) {
  if @uncopyable_name(use) is none { return }
  @positions.get_or_insert(use.variable, []).push(@sites.size)
  @sites.push(use.site)
}

fn ConflictFinder.consume(edit self, use: Use) {
  text = copy (@uncopyable_name(use) else return)
  @end_stretch()
  if @next_use(use.variable) is some(need) {
    consumed = Name { text, site: use.site }
    match need {
      :at(needed_at) => @found.push(Conflict { consumed, needed_at })
      // The next round has this use again, unless `close_loop` finds one before it.
      :in_next_round(level) => {
        @loops[level].waiting.push((use.variable, @found.size))
        @found.push(Conflict { consumed, needed_at: use.site, is_in_later_round: true })
      }
    }
  }

  _ = @stretches.pop()
  @note(use)
}

fn ConflictFinder.next_use(edit self, variable: Size) -> Need? {
  if @parameters.get(variable) is some(parameter) and parameter.mode is :borrow {
    return :at(parameter.name.site)
  }

  reach = @reach()
  if @first_use(variable) is some(next) and next.stretch >= reach.first { return :at(next.site) }
  if reach.next_round is some(level)
      and @loops.get(level) is some(open)
      and variable < open.outer_count {
    return :in_next_round(level)
  }

  // A loan stays open around an endless loop, though its call never returns.
  :at(try (try @loans.get(variable)).last())
}

fn ConflictFinder.reach(self) -> Reach {
  if @ahead.can_continue {
    return Reach { first: @ahead.first, next_round: Size.of(@loops.size - 1) }
  }

  if @ahead.can_break and @loops.last() is some(open) { return open.reach }
  Reach { first: @ahead.first }
}

// The nearest use ahead, if each loop around this point could be left. Some path gets to it without
// passing another, since all that it passes is earlier in the tree, and every part of a tree can be
// reached.
fn ConflictFinder.first_use(edit self, variable: Size) -> UseAhead? {
  var passed = List<Size>()
  next = @look_outward(variable, edit passed)
  for index in passed {
    if edit @stretches.get(index) is some(stretch) { stretch.known[variable] = next }
  }

  next
}

// `passed` gets the stretches that were tried in vain.
fn ConflictFinder.look_outward(self, variable: Size, edit passed: List<Size>) -> UseAhead? {
  positions = try @positions.get(variable)
  var left = @stretches[..]
  while left.size > 0 {
    decreases left.size

    index = left.size - 1
    nearest = left[index]
    if nearest.known.get(variable) is some(next) { return next }
    position = try positions[..positions.partition_point(at => at < nearest.to)].last()
    if position >= nearest.from {
      return UseAhead { site: try @sites.get(position), stretch: index }
    }

    // That use is further on, or in another arm, or where a `break` skips it.
    passed.push(index)
    further = left[..index]
    left =
      further.first_items(@unskipped(further.partition_point(stretch => stretch.from <= position)))
  }

  none
}

// Of so many stretches from the outermost in, returns how many are left without any at the end that
// paths from here skip, as they leave a loop.
fn ConflictFinder.unskipped(self, count: Size) -> Size {
  level = @loops.partition_point(open => open.stretch_count < count)
  ahead = @loops.get(level)?.after else @ahead
  if count > ahead.first { count } else { @loops.get(level - 1)?.stretch_count else 0 }
}
