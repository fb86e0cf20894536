// Finds both uses of each conflict, once the placer has seen that there is one. The placer only
// knows whether a value is still needed. Keeping where it's needed next would slow down every tree.
//
// This goes through the tree backward, and numbers the uses of uncopyable values as it meets them.
// So when it gets to a use, it has numbered all that could come next, and some that couldn't:
//
//     let r = loop () {
//       let a = match c {
//         p => { break f(x) }    use 3
//         q => { g(x) }          use 2
//       };
//       h(a, x)                  use 1
//     };
//     m(r, x)                    use 0
//
// The uses that follow a branch or a loop, up to the end of the arm or body that it's in, have
// consecutive numbers, and are called a stretch. Inside an arm of the `match`, there are three:
//
//     stretch 0    0..1            what follows the loop
//     stretch 1    1..2            what follows the `match`
//     stretch 2    2..2 or 3..3    what follows in this arm, which is nothing here
//
// The next use is the highest-numbered one in a stretch that some path from here gets to.
// - From use 2, the arm ends and goes on to stretch 1, so the next use is 1.
// - From use 3, use 2 is in no stretch, since it's in another arm. The `break` skips stretch 1 and
//   leads to stretch 0, so the next use is 0.
// - If arm p were `{ let b = f(x); continue() }`, no path would get to stretch 1 or 0 in this
//   round. The next use would be the first of the next round, which is the last that's numbered in
//   the loop's body. That's use 3 again.

import ./problems { Conflict }
import ./resolver { Body, Node, Operand, Resolved, ResolvedLoop, Use }
import ./scope { Variable }
import ./tree { Name, Parameter, Site }

type ConflictFinder {
  parameters: [Parameter],
  variables: [Variable],
  // Each use's site, by its number.
  sites: List<Site> = [],
  // The numbers of each variable's uses, in rising order.
  uses: Map<Size, List<Size>> = Map(),
  // One for each branch or loop around here, outermost first. A search adds one for its own arm.
  stretches: List<Stretch> = [],
  ahead: Ahead = Ahead {},
  // The loops around here, outermost first.
  loops: List<OpenLoop> = [],
  // The sites of each variable's loans that are open here.
  loans: Map<Size, List<Site>> = Map(),
  // The conflicts, last first. One whose next use isn't known yet has its place kept by a none.
  found: List<Conflict?> = [],
}

// The uses that are numbered `from..to`.
type Stretch {
  from: Size,
  to: Size,
  // For a variable that has no use in this stretch, what an earlier search went on to find. It
  // saves the next one from taking the same long way out of a nest.
  known: Map<Size, NearestUse?> = Map(),
}

// A use's site, and which of the stretches it's in.
type NearestUse { site: Site, stretch: Size }

// Where the paths from a point can go, before they leave the innermost loop's round.
type Ahead {
  from: Size = 0,  // The uses from this number on follow in the same arm or body.
  // Paths run on into the stretches from this one in. They exit before any that's further out.
  first_stretch: Size = 0,
  can_continue: Bool = false,  // Some path starts the loop's next round.
  can_break: Bool = false,     // Some path ends the loop, by a `break` or the body's result.
}

// Where a search for a next use has to stop, as it follows the paths out of one loop after another.
// It stops at a loop that they can't leave, or that they can go round, since a use in the next
// round counts before one after the loop.
type Reach {
  first_stretch: Size,       // A use in a stretch that's further out doesn't count.
  next_round: Size? = none,  // Which of the open loops a path goes round, if that's what stops it.
}

// A loop whose body is being gone through.
type OpenLoop {
  outer_count: Size,    // The variables that are numbered below this last into the next round.
  stretch_count: Size,  // How many stretches are outside the body. The last follows the loop.
  ahead: Ahead,         // This and `reach` are for the point just after the loop.
  reach: Reach,
  // The uses whose next is in this loop's next round, with their places in `found`.
  waiting: List<(Use, Size)> = [],
}

// Where a value is needed next. A loop is given by its place in `loops`.
type Need = at(Site) | in_next_round(Size)

// Returns them in the order of the tree.
pub fn find(parameters: [Parameter], resolved: Resolved) -> List<Conflict> {
  var finder = ConflictFinder { parameters, variables: resolved.variables }
  finder.block(resolved.body)
  finder.found.reverse()
  finder.found.filter_map(conflict => conflict)
}

// allow(may-not-terminate): it goes only as deep as the caller's tree, as README.md says.
fn ConflictFinder.block(edit self, body: Body) {
  // If no path gets to the end of this block, none gets to what follows it, except by an exit.
  if not body.yields {
    @ahead = Ahead { from: @sites.size, first_stretch: @stretches.size }
  }

  @expr(body.result)
  for (_, value) in reverse body.bindings { @expr(value) }
}

fn ConflictFinder.expr(edit self, node: Node) {
  match node {
    :use(use) => @consume(use)
    :call(_, _, operands) => @call(operands)
    :block(body) => @block(body)
    :branch(_, subject, arms) => @branch(subject, arms)
    :loop(looped) => @looped(looped)
    :continue(_, values) => {
      @ahead.can_continue = true
      for value in reverse values { @expr(value) }
    }
    :break(_, value) => {
      @ahead.can_break = true
      @expr(value)
    }
    :return(_, value) => @expr(value)
  }
}

fn ConflictFinder.call(edit self, operands: [Operand]) {
  // A loan is also a use as its call returns.
  for operand in reverse operands {
    if operand is :lend(use) { @note(use) }
  }

  for operand in operands {
    if operand is :lend(use) { @loans.get_or_insert(use.variable, []).push(use.site) }
  }

  for operand in reverse operands {
    if operand is :lend(use) { _ = @loans.get_or_insert(use.variable, []).pop() }
    @operand(operand)
  }
}

fn ConflictFinder.operand(edit self, operand: Operand) {
  match operand {
    :lend(use) => @note(use)
    :consume(value) | :lend_plain(value) | :lend_temporary(value, _) => @expr(value)
  }
}

fn ConflictFinder.branch(edit self, subject: Operand, arms: [(Text, Body)]) {
  after = @ahead
  @push_stretch()
  var joined = after
  for (_, body) in reverse arms {
    @ahead = Ahead { ..after, from: @sites.size }
    @block(body)
    joined.can_continue = joined.can_continue or @ahead.can_continue
    joined.can_break = joined.can_break or @ahead.can_break
  }

  // From the subject, paths lead into every arm, so all of their uses join the present stretch.
  _ = @stretches.pop()
  @ahead = joined
  @operand(subject)
}

fn ConflictFinder.looped(edit self, looped: ResolvedLoop) {
  after = @ahead
  @push_stretch()
  @loops.push(OpenLoop {
    outer_count: looped.outer_count,
    stretch_count: @stretches.size,
    ahead: after,
    reach: @reach(),
  })

  @ahead = Ahead { from: @sites.size, first_stretch: @stretches.size, can_break: true }
  @block(looped.body)
  @end_loop()
  _ = @stretches.pop()
  @ahead = after
  for value in reverse looped.firsts { @expr(value) }
}

// This is the start of a round, so the use of a variable that was numbered last is the round's
// first. It may be the waiting use itself.
fn ConflictFinder.end_loop(edit self) {
  open = @loops.pop() else return
  for (use, place) in open.waiting {
    needed_at = @last_noted(use.variable) else use.site
    conflict = @conflict(use, needed_at, is_in_later_round: true)
    if place < @found.size { @found[place] = conflict }
  }
}

fn ConflictFinder.last_noted(self, variable: Size) -> Site? {
  @sites.get(try (try @uses.get(variable)).last())
}

// Makes a stretch of the uses that follow this point in the same arm or body.
fn ConflictFinder.push_stretch(edit self) {
  @stretches.push(Stretch { from: @ahead.from, to: @sites.size })
}

fn ConflictFinder.is_uncopyable(self, use: Use) -> Bool {
  @variables.get(use.variable)?.kind == :uncopyable
}

// Gives the use the next number.
fn ConflictFinder.note(edit self, use: Use) {
  if not @is_uncopyable(use) { return }
  @uses.get_or_insert(use.variable, []).push(@sites.size)
  @sites.push(use.site)
}

fn ConflictFinder.consume(edit self, use: Use) {
  if not @is_uncopyable(use) { return }
  @push_stretch()
  if @next_use(use.variable) is some(need) {
    match need {
      :at(needed_at) => @found.push(@conflict(use, needed_at, is_in_later_round: false))
      :in_next_round(level) => {
        @loops[level].waiting.push((use, @found.size))
        @found.push(none)
      }
    }
  }

  _ = @stretches.pop()
  @note(use)
}

fn ConflictFinder.conflict(self, use: Use, needed_at: Site, is_in_later_round: Bool) -> Conflict? {
  text = (try @variables.get(use.variable)).name.text
  Conflict { consumed: Name { text, site: use.site }, needed_at, is_in_later_round }
}

fn ConflictFinder.next_use(edit self, variable: Size) -> Need? {
  if @parameters.get(variable) is some(parameter) and parameter.mode is :borrow {
    return :at(parameter.name.site)
  }

  reach = @reach()
  if @nearest_use(variable) is some(nearest) and nearest.stretch >= reach.first_stretch {
    return :at(nearest.site)
  }

  if reach.next_round is some(level)
      and @loops.get(level) is some(open)
      and variable < open.outer_count {
    return :in_next_round(level)
  }

  // A loan stays open around an endless loop, though its call never returns.
  :at(try (try @loans.get(variable)).last())
}

fn ConflictFinder.reach(self) -> Reach {
  if @ahead.can_continue {
    return Reach { first_stretch: @ahead.first_stretch, next_round: Size.of(@loops.size - 1) }
  }

  if @ahead.can_break and @loops.last() is some(open) { return open.reach }
  Reach { first_stretch: @ahead.first_stretch }
}

// The nearest use ahead, if each loop around this point could be left. Some path gets to it without
// passing another, since all that it passes is earlier in the tree, and every part of a tree can be
// reached.
fn ConflictFinder.nearest_use(edit self, variable: Size) -> NearestUse? {
  var passed = List<Size>()
  next = @look_outward(variable, edit passed)
  for index in passed {
    if edit @stretches.get(index) is some(stretch) { stretch.known[variable] = next }
  }

  next
}

// Tries the stretches from the innermost out. `passed` gets those that were tried in vain.
fn ConflictFinder.look_outward(self, variable: Size, edit passed: List<Size>) -> NearestUse? {
  numbers = try @uses.get(variable)
  var left = @stretches[..]
  while left.size > 0 {
    decreases left.size

    index = left.size - 1
    stretch = left[index]
    if stretch.known.get(variable) is some(next) { return next }
    candidate = try numbers[..numbers.partition_point(number => number < stretch.to)].last()
    if candidate >= stretch.from {
      return NearestUse { site: try @sites.get(candidate), stretch: index }
    }

    // That use is further out, or in another arm, or where an exit skips it. No stretch that begins
    // above it has a use of the variable, so go straight past those.
    passed.push(index)
    further = left[..index]
    count = further.partition_point(outer => outer.from <= candidate)
    left = further.first_items(@without_skipped(count))
  }

  none
}

// `look_outward` is about to try the last of the outermost `count` stretches. But paths from here
// may all exit before they get to it, as they do for stretch 1 from use 3 above, and then its uses
// can't be next. In that case this returns a lower count, which ends with what follows its loop.
fn ConflictFinder.without_skipped(self, count: Size) -> Size {
  // The stretch is inside this many loops. Paths come to it from the end of the next loop in, if
  // there is one, and otherwise from here.
  level = @loops.partition_point(open => open.stretch_count < count)
  ahead = @loops.get(level)?.ahead else @ahead
  if count > ahead.first_stretch { count } else { @loops.get(level - 1)?.stretch_count else 0 }
}
