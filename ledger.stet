// The checker's core. It knows nothing of names or expressions, only of what happens to numbered
// values, and it decides whether that's safe on every path without trying the paths one by one.
//
// A value's state is the number of holds on it: one for its owner, and one for each loan.
//
// This file reaches the verdict. If there are several faults, ledger/reports.stet chooses one.

part ledger/reports, proofs/ledger, proofs/order, proofs/real_faults, proofs/tracks

import ./tree { Site, Way }

pub type Action = create | use | lend | end_loan | give_up

pub data Step { action: Action, value: Size, site: Site }

pub type Event =
  | step(Step)
  | end_scope(value: Size)
  | fork(Fork)
  | loop(List<Event>)  // Its only way on is by a `break`.
  | exit(Way, Site)

// Exactly one of the arms runs.
pub data Fork { site: Site, arms: List<Lane> } where arms.size > 0

// An arm rejoins the others unless every path through it exits or loops forever.
pub data Lane { label: Text, events: List<Event>, rejoins: Bool = true }

pub type Fault =
  // `since` is where the value was given up, or where its oldest open loan began.
  | refused(step: Step, holds: Int, since: Site)
  | leaked(value: Size)
  | outlived(value: Size)  // A leak that only the end of a scope shows, as no path ends after it.
  | uneven(value: Size, fork: Site, given_up_in: Text, kept_in: Text)
  | uneven_exits(value: Size, given_up_by: Site, kept_by: Site)
  | missing(value: Size, next_round: Site)

pub fn Fault.value(self) -> Size {
  match self {
    :refused(step, _, _) => step.value
    :leaked(value) | :outlived(value) | :missing(value, _) => value
    :uneven(value, _, _, _) | :uneven_exits(value, _, _) => value
  }
}

type Ledger {
  order: Order,
  holds: List<Size>,
  since: List<Site>,
  borrowed: List<Bool>,  // Which of the first values are the caller's.
  owed: Int = 0,         // How many values a `return` would leak.
  outlived: Set<Size> = Set(),
  in_loop: LoopStates? = none,
} where holds.size == since.size
  claim @owed == owed_count(@holds, @borrowed)
  claim every value in @outlived { value < @holds.size }
  claim if @in_loop is some(states) { states.fits(@holds) }

// The states that the innermost loop's exits have to match: the one that it began with, and the one
// after its first `break`.
type LoopStates { head: Other = Other {}, first_break: Break? = none }

type Break { site: Site, after: Other, since: Map<Size, Site> }

// A state that's kept as just the holds that differ from the present ones, with a count of the
// values that only one of the two has. So an exit is checked at once, however many values there
// are.
type Other { holds: Holds = Holds(), unmatched: Int = 0 }

// A number of holds for each of some values.
type Holds = Map<Size, Size>

// `can_end` says whether any path gets to the end of the events, and `borrowed` which of the first
// values a `return` leaves to the caller.
// If this were `pub`, each program that adds the package would have to prove the `require` again.
internal fn audit(events: [Event], value_count: Size, can_end: Bool = true, borrowed: [Bool] = [])
    fails Fault {
  proved require stay_below(events, value_count)

  // The verdict is that of following each value by itself, which checker.stet ties to the judge.
  claim succeeds == every value in 0..value_count {
    is_settled(followed(events, value, untouched(value, borrowed)), can_end)
  }

  claim if fails fault { fault.value() < value_count }

  // Without loops or exits, a fault that's reported is real: some path is unsafe for its value.
  // Those paths have no scopes, so this leaves out a value that outlives one.
  claim if fails fault and fault is not :outlived(_) and is_straight(events) {
    any route: Route { not is_safe(path(events, route), fault.value()) }
  } by {
    if fails fault {
      straight_is_summed_up(events, fault.value(), untouched(fault.value(), borrowed))
      unbalanced_is_unsafe(events, fault.value())
    }
  }

  ledger = tally(events, value_count, borrowed, :quickest) catch fault {
    fail first_fault(events, value_count, borrowed, fault)
  }

  if can_end and ledger.holds.find_where(holds => holds != 0) is some(value) { fail :leaked(value) }
  if not ledger.outlived.is_empty() {
    fail :outlived(first_outlived(events, value_count, borrowed, ledger.outlived))
  }
}

// Returns the ledger as it is after all of the events.
fn tally(events: [Event], value_count: Size, borrowed: [Bool], order: Order) -> Ledger fails Fault {
  proved require stay_below(events, value_count)
  claim if succeeds {
    result.holds.size == value_count and every value in 0..value_count {
      result.track(value) == followed(events, value, untouched(value, borrowed))
    }
  }

  claim if fails fault { is_fault_of(events, value_count, borrowed, fault) }

  var ledger = Ledger {
    order,
    holds: List.filled(value_count, 0),
    since: List.filled(value_count, 0),
    borrowed,
  }

  var earlier = Holds()
  ledger.follow(events, edit earlier)
  ledger
}

// Returns the holds that there are after an action, or none if the action isn't allowed.
fn holds_after(action: Action, holds: Size) -> Size? {
  match action {
    :create if holds == 0 => 1
    :use if holds >= 1 => holds
    :lend if holds >= 1 => one_more_hold(holds)
    :end_loan if holds >= 2 => holds - 1
    :give_up if holds == 1 => 0
    else => none
  }
}

fn one_more_hold(holds: Size) -> Size { holds + 1 }

// `earlier` keeps what each value had before its first change. Undoing an arm then costs no more
// than following it, where copying the ledger at each fork would take quadratic time.
fn Ledger.follow(edit self, events: [Event], edit earlier: Holds) fails Fault {
  proved require stay_below(events, @holds.size) and has_keys_below(earlier, @holds.size)
  claim @holds.size == old @holds.size and has_keys_below(earlier, @holds.size)
  claim if succeeds { can_undo(old @holds, old earlier, @holds, earlier) }
  claim if succeeds {
    every value in 0..@holds.size {
      @track(value) == followed(events, value, (old self).track(value))
    }
  }

  claim if fails fault { (old self).is_broken_by(events, fault) }

  for done, event in events {
    invariant every value in 0..@holds.size {
      @track(value) == followed(events[..done], value, (old self).track(value))
    }

    match event {
      :step(step) => @take_step(step, edit earlier)
      :end_scope(value) => if @holds[value] != 0 { @outlived.add(value) }
      :fork(fork) => @fork(fork, edit earlier)
      :loop(body) => @repeat(body, edit earlier)
      :exit(way, site) => @exit(way, site)
    }
  }
}

fn Ledger.take_step(edit self, step: Step, edit earlier: Holds) fails Fault {
  proved require step.value < @holds.size

  holds = @holds[step.value]
  next = holds_after(step.action, holds) else fail :refused(step, holds, @since[step.value])
  if next == holds { return }
  if holds == 1 { @since[step.value] = step.site }
  @set(step.value, next, edit earlier)
}

fn Ledger.apply(edit self, effect: Holds, edit earlier: Holds) {
  proved require has_keys_below(effect, @holds.size) and has_keys_below(earlier, @holds.size)
  claim @has_only_new_holds(old self) and has_keys_below(earlier, @holds.size)
  claim can_undo(old @holds, old earlier, @holds, earlier)
  claim every value, holds in @holds { holds == overlaid(old @holds, effect, value) }

  for value, holds in effect { @set(value, holds, edit earlier) }
}

fn Ledger.set(edit self, value: Size, holds: Size, edit earlier: Holds) {
  proved require value < @holds.size

  if not earlier.has(value) { earlier[value] = @holds[value] }
  @write(value, holds)
}

fn Ledger.write(edit self, value: Size, holds: Size) {
  proved require value < @holds.size
  claim @has_only_new_holds(old self) and @holds == (old @holds).with_item_at(value, holds)

  spec earlier = @holds
  before = replace(edit @holds[value], holds)
  if @borrowed.get(value) != true {
    if before > 0 { @owed -= 1 }
    if holds > 0 { @owed += 1 }
  }

  if edit @in_loop is some(states) {
    keep_up(edit states.head, value, before, holds, proof_only(earlier))
    if edit states.first_break is some(first) {
      keep_up(edit first.after, value, before, holds, proof_only(earlier))
    }
  }
}

// Keeps another state the same while the present one changes.
fn keep_up(edit other: Other, value: Size, before: Size, after: Size, all: ProofOnly<List<Size>>) {
  proved require value < all.size <= Size.max_items() and all[value] == before and other.fits(all)

  spec later = all.with_item_at(value, after)
  claim other.fits(later)
  claim every at: Size {
    overlaid(later, other.holds, at) == overlaid(all, (old other).holds, at)
  }

  spec earlier = other
  holds = other.holds.get(value) else before
  if holds == after { _ = other.holds.swap_remove(value) } else { other.holds[value] = holds }
  if (holds == 0) != (before == 0) { other.unmatched -= 1 }
  if (holds == 0) != (after == 0) { other.unmatched += 1 }
  proof one_more_difference(earlier, other, all, later, value)
}

// The order in which to follow a fork's arms. It makes no difference to the verdict, but it does to
// which fault is found first.
type Order = written | quickest

// This and `join` are inline so that a nest of forks takes less stack.
inline fn Ledger.fork(edit self, fork: Fork, edit earlier: Holds) fails Fault {
  proved require has_keys_below(earlier, @holds.size)
  proved require every arm in fork.arms { stay_below(arm.events, @holds.size) }
  claim @holds.size == old @holds.size and has_keys_below(earlier, @holds.size)
  claim if succeeds { can_undo(old @holds, old earlier, @holds, earlier) }
  claim if succeeds {
    every value in 0..@holds.size {
      @track(value) == after_fork(fork, value, (old self).track(value))
    }
  }

  claim if fails fault {
    fault.value() < @holds.size
      and after_fork(fork, fault.value(), (old self).track(fault.value())).holds < 0
  }

  // An arm has to be undone if another is followed after it, and redone if it rejoins. In a nest,
  // that takes quadratic time. So it's quickest to begin with the arms after the last that rejoins.
  count = if @order is :quickest and fork.arms.find_last_where(arm => arm.rejoins) is some(last) {
    last + 1
  } else {
    fork.arms.size
  }

  proof leaving_arms_can_lead(fork.arms, count, self)
  @leave_by(fork.arms[count..])
  @join(fork.site, fork.arms[..count], edit earlier)
}

// Follows and undoes arms that don't rejoin.
fn Ledger.leave_by(edit self, arms: [Lane]) fails Fault {
  proved require every arm in arms { stay_below(arm.events, @holds.size) and not arm.rejoins }
  claim @holds.size == old @holds.size
  claim if succeeds { @holds == old @holds and @has_forked(old self, arms, none) }
  claim if fails fault { (old self).is_broken_in(arms, fault) }

  for index, arm in arms {
    invariant @holds == old @holds and @has_forked(old self, arms[..index], none)

    proof one_more_arm(arms, index, old self)
    _ = @effect_of(arm.events)
  }
}

// What follows a fork is the same for all the arms that rejoin, so it can only be right for all of
// them if they have the same effect.
inline fn Ledger.join(edit self, site: Site, arms: [Lane], edit earlier: Holds) fails Fault {
  proved require arms.size > 0 and has_keys_below(earlier, @holds.size)
  proved require every arm in arms { stay_below(arm.events, @holds.size) }
  claim @holds.size == old @holds.size and has_keys_below(earlier, @holds.size)
  claim if succeeds { can_undo(old @holds, old earlier, @holds, earlier) }
  claim if succeeds {
    every value in 0..@holds.size {
      @track(value) == forked(arms, value, (old self).track(value)).joined()
    }
  }

  claim if fails fault { (old self).is_broken_in(arms, fault) }

  last = arms.size - 1
  var first: Size? = none, common = Holds(), since = Map<Size, Site>()
  for index, arm in arms {
    invariant @holds == old @holds and identical(earlier, old earlier)
    invariant if first is some(other) { other < index } else { index <= last }
    invariant @has_forked(old self, arms[..index], if first is none { none } else { common })

    proof one_more_arm(arms, index, old self)

    // With no other arm to match, this one needn't be undone. That keeps a nest of them linear.
    if index == last and first is none { return @follow(arm.events, edit earlier) }

    effect = @effect_of(arm.events)
    if not arm.rejoins { continue }
    if not arms[last].rejoins { since = @sites_of(effect) }
    if first is some(other) {
      @compare(site, arms, other, common, index, effect)
    } else {
      first = index
      common = effect
    }
  }

  @apply(common, edit earlier)
  @put_back(since)
}

fn Ledger.compare(
  self,
  site: Site,
  arms: [Lane],
  first: Size,
  common: Holds,
  index: Size,
  effect: Holds,
) fails Fault {
  proved require first < arms.size and index < arms.size
  proved require differs_from(common, @holds) and differs_from(effect, @holds)
  claim if fails fault {
    fault.value() < @holds.size
      and overlaid(@holds, common, fault.value()) != overlaid(@holds, effect, fault.value())
  }

  claim if succeeds {
    every value in 0..@holds.size {
      overlaid(@holds, common, value) == overlaid(@holds, effect, value)
    }
  }

  if difference(common, effect) is some(value) {
    fail @imbalance(value, site, changed_in: arms[first], unlike: arms[index])
  }

  if difference(effect, common) is some(value) {
    fail @imbalance(value, site, changed_in: arms[index], unlike: arms[first])
  }
}

// One round stands for all, since each `continue` has to find just what the first round did.
fn Ledger.repeat(edit self, body: [Event], edit earlier: Holds) fails Fault {
  proved require stay_below(body, @holds.size) and has_keys_below(earlier, @holds.size)
  claim @holds.size == old @holds.size and has_keys_below(earlier, @holds.size)
  claim if succeeds { can_undo(old @holds, old earlier, @holds, earlier) }
  claim if succeeds {
    every value in 0..@holds.size {
      @track(value) == after_loop(body, value, (old self).track(value))
    }
  }

  claim if fails fault {
    fault.value() < @holds.size
      and after_loop(body, fault.value(), (old self).track(fault.value())).holds < 0
  }

  outer = replace(edit @in_loop, LoopStates {})
  _ = @effect_of(body)
  if replace(edit @in_loop, outer) is some(states) and states.first_break is some(first) {
    @apply(first.after.holds, edit earlier)
    @put_back(first.since)
  }
}

// An exit ends the loans of the calls that it leaves. So it only matters which values are there,
// and each of those goes back to the loans that it had as the loop began.
fn Ledger.exit(edit self, way: Way, site: Site) fails Fault {
  claim @holds == old @holds
  claim if succeeds {
    every value in 0..@holds.size { @track(value) == after_exit(way, (old self).track(value)) }
  }

  claim if fails fault {
    fault.value() < @holds.size and after_exit(way, (old self).track(fault.value())).holds < 0
  }

  match way {
    :return => if @owed > 0 {
      for value, holds in @holds {
        if holds > 0 and @borrowed.get(value) != true { fail :leaked(value) }
      }
    }
    :continue => if @in_loop is some(states) and @unmatched(states.head) is some(value) {
      fail if @holds[value] > 0 { :leaked(value) } else { :missing(value, site) }
    }
    :break => @follow_break(site)
  }
}

fn Ledger.follow_break(edit self, site: Site) fails Fault {
  states = @in_loop else return
  if states.first_break is some(first) {
    value = @unmatched(first.after) else return
    if states.head.holds.get(value) == 0 { fail :leaked(value) }
    if @holds[value] > 0 {
      fail :uneven_exits(value, given_up_by: first.site, kept_by: site)
    }

    fail :uneven_exits(value, given_up_by: site, kept_by: first.site)
  }

  var unlent = Holds()
  for value, holds in states.head.holds {
    invariant every other: Size {
      is_done = states.head.holds.has(other) and not _rest.has(other)
      unlent.get(other)
          == if is_done and @holds.get(other) != 0 { states.head.holds.get(other) } else { none }
        and not (is_done and states.head.holds.get(other) == 0)
    }

    if holds == 0 { fail :leaked(value) }
    if @holds[value] > 0 { unlent[value] = holds }
  }

  first = Break { site, after: Other { holds: unlent }, since: @sites_of(states.head.holds) }
  proof count_range(range_list(0, @holds.size), value => first.after.is_unmatched(value, @holds))
  if edit @in_loop is some(open) { open.first_break = first }
}

// Returns a value that only one of the present state and the other has.
fn Ledger.unmatched(self, other: Other) -> Size? {
  proved require other.fits(@holds)
  claim if result is some(value) {
    value < @holds.size and other.is_unmatched(value, @holds)
  } else {
    every value in 0..@holds.size { not other.is_unmatched(value, @holds) }
  }

  if other.unmatched == 0 { return none }
  for value, holds in other.holds {
    if (holds == 0) != (@holds[value] == 0) { return value }
  }

  none
}

// A path that leaves may overwrite these, and a later report mustn't name a site on that path.
fn Ledger.sites_of(self, values: Holds) -> Map<Size, Site> {
  proved require has_keys_below(values, @holds.size)
  claim every value, _ in result { value < @holds.size }

  var sites = Map<Size, Site>()
  for value, _ in values { sites[value] = @since[value] }
  sites
}

fn Ledger.put_back(edit self, sites: Map<Size, Site>) {
  proved require every value, _ in sites { value < @holds.size }
  claim @holds == old @holds
    and identical(@in_loop, old @in_loop)
    and identical(@outlived, old @outlived)

  for value, site in sites { @since[value] = site }
}

// Returns the new holds of just those values that the events would change, and changes none.
fn Ledger.effect_of(edit self, events: [Event]) -> Holds fails Fault {
  proved require stay_below(events, @holds.size)
  claim @holds.size == old @holds.size
  claim if fails fault { (old self).is_broken_by(events, fault) }
  claim if succeeds { @holds == old @holds and differs_from(result, @holds) }
  claim if succeeds {
    every value in 0..@holds.size {
      followed(events, value, (old self).track(value))
        == Track { ..@track(value), holds: overlaid(@holds, result, value) }
    }
  }

  var earlier = Holds(), effect = Holds()
  @follow(events, edit earlier)
  spec ended = self
  spec reached = @holds
  for value, holds in earlier {
    invariant @has_only_new_holds(ended)
    invariant every other, now in @holds {
      now == if _rest.has(other) { reached[other] } else { (old @holds)[other] }
    }

    invariant every other in 0..reached.size {
      _rest.has(other) or overlaid(old @holds, effect, other) == reached[other]
    }

    invariant every other, now in effect {
      not _rest.has(other) and other < reached.size and now != (old @holds)[other]
    }

    if @holds[value] == holds { continue }
    effect[value] = @holds[value]
    @write(value, holds)
  }

  effect
}

// Returns a value that one effect changes, and that another doesn't change in the same way.
fn difference(effect: Holds, other: Holds) -> Size? {
  claim if result is some(value) {
    effect.has(value) and other.get(value) != effect.get(value)
  } else {
    every value, holds in effect { other.get(value) == holds }
  }

  for value, holds in effect {
    if other.get(value) != holds { return value }
  }

  none
}

fn Ledger.imbalance(self, value: Size, fork: Site, changed_in: Lane, unlike: Lane) -> Fault {
  // With no holds before the fork, the value is one that an arm created.
  if @holds[value] == 0 { return :leaked(value) }
  :uneven(value, fork, changed_in.label, unlike.label)
}
