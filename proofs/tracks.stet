// What the ledger works out, for one value at a time.

part of ledger

// `head` and `exit` are the holds as the innermost loop began, and after its first `break` so far.
pub spec data Track { holds: Int, head: Int?, exit: Int?, has_outlived: Bool, is_borrowed: Bool }

pub spec fn untouched(value: Int, borrowed: [Bool]) -> Track {
  is_borrowed = borrowed.get(value) == true
  Track { holds: 0, head: none, exit: none, has_outlived: false, is_borrowed }
}

pub spec fn Track.is_sound(self) -> Bool { @holds >= 0 and not @has_outlived }

pub spec fn is_settled(end: Track, can_end: Bool) -> Bool {
  end.is_sound() and (end.holds == 0 or not can_end)
}

pub spec fn Track.broken_unless(self, is_right: Bool) -> Track {
  if is_right { self } else { Track { ..self, holds: broken } }
}

// A value that's broken stays so.
pub spec fn Track.with_holds(self, holds: Int) -> Track {
  if @holds < 0 { self } else { Track { ..self, holds } }
}

pub spec fn followed(events: [Event], value: Int, start: Track) -> Track {
  claim if start.holds < 0 { result.holds < 0 }

  if events.size == 0 { return start }
  after(events[events.size - 1], value, followed(events[..events.size - 1], value, start))
}

pub spec fn after(event: Event, value: Int, track: Track) -> Track {
  claim if track.holds < 0 { result.holds < 0 }

  match event {
    :step(step) => track.with_holds(stepped(step, value, track.holds))
    :end_scope(ended) => Track {
      ..track,
      has_outlived: track.has_outlived or (ended == value and track.holds != 0),
    }
    :fork(fork) => after_fork(fork, value, track)
    :loop(body) => after_loop(body, value, track)
    :exit(way, _) => after_exit(way, track)
  }
}

pub spec fn after_exit(way: Way, track: Track) -> Track {
  if way is :return {
    return track.broken_unless(track.holds == 0 or track.is_borrowed)
  }

  head = track.head else return track
  if way is :continue {
    return track.broken_unless((track.holds == 0) == (head == 0))
  }

  if track.exit is some(exit) {
    return track.broken_unless((track.holds == 0) == (exit == 0))
  }

  Track { ..track, exit: if track.holds == 0 { 0 } else { head } }.broken_unless(
    head != 0 or track.holds == 0
  )
}

pub spec fn entering(track: Track) -> Track { Track { ..track, head: track.holds, exit: none } }

pub spec fn leaving(outer: Track, inner: Track) -> Track {
  Track { ..inner, head: outer.head, exit: outer.exit }.with_holds(inner.exit else outer.holds)
}

pub spec fn after_loop(body: [Event], value: Int, track: Track) -> Track {
  claim if track.holds < 0 { result.holds < 0 }

  leaving(track, followed(body, value, entering(track)))
}

// The track after the latest arm, and the holds of those that rejoin.
pub spec data Forked { track: Track, common: Int? }

pub spec fn Forked.with_arm(self, end: Track, rejoins: Bool) -> Forked {
  if not rejoins { return Forked { ..self, track: end } }
  common = @common else end.holds
  Forked { track: end.broken_unless(end.holds == common), common }
}

pub spec fn Forked.joined(self) -> Track { @track.with_holds(@common else @track.holds) }

pub spec fn forked(arms: [Lane], value: Int, start: Track) -> Forked {
  claim if start.holds < 0 { result.track.holds < 0 }
  claim if result.common is some(common) { common >= 0 or result.track.holds < 0 }

  if arms.size == 0 { return Forked { track: start, common: none } }
  earlier = forked(arms[..arms.size - 1], value, start)
  arm = arms[arms.size - 1]
  earlier.with_arm(followed(arm.events, value, earlier.track.with_holds(start.holds)), arm.rejoins)
}

pub spec fn after_fork(fork: Fork, value: Int, track: Track) -> Track {
  claim if track.holds < 0 { result.holds < 0 }

  forked(fork.arms, value, track).joined()
}

proof fn stays_broken(events: [Event], done: Int, value: Int, start: Track) {
  about followed(events[..done], value, start)
  claim if 0 <= done <= events.size and followed(events[..done], value, start).holds < 0 {
    followed(events, value, start).holds < 0
  }

  if 0 <= done < events.size { stays_broken(events[..events.size - 1], done, value, start) }
}

proof fn fork_stays_broken(arms: [Lane], done: Int, value: Int, start: Track) {
  about forked(arms[..done], value, start)
  claim if 0 <= done <= arms.size and forked(arms[..done], value, start).track.holds < 0 {
    forked(arms, value, start).track.holds < 0
  }

  if 0 <= done < arms.size { fork_stays_broken(arms[..arms.size - 1], done, value, start) }
}

pub spec fn Track.is_blank(self) -> Bool {
  @holds == 0 and (@head else 0) == 0 and (@exit else 0) == 0 and not @has_outlived
}

// Nothing happens to a value that the events don't mention.
pub proof fn stays_blank(events: [Event], count: Int, value: Int, start: Track) {
  require stay_below(events, count), value >= count, start.is_blank()
  claim followed(events, value, start).is_blank()

  if events.size == 0 { return }
  stays_blank(events[..events.size - 1], count, value, start)
  before = followed(events[..events.size - 1], value, start)
  match events[events.size - 1] {
    :fork(fork) => fork_stays_blank(fork.arms, count, value, before)
    :loop(body) => stays_blank(body, count, value, entering(before))
    :step(_) | :end_scope(_) | :exit(_, _) => {}
  }
}

proof fn fork_stays_blank(arms: [Lane], count: Int, value: Int, start: Track) {
  require every arm in arms { stay_below(arm.events, count) }, value >= count, start.is_blank()
  claim forked(arms, value, start).track.is_blank()
    and (forked(arms, value, start).common else 0) == 0

  if arms.size == 0 { return }
  fork_stays_blank(arms[..arms.size - 1], count, value, start)
  stays_blank(
    arms[arms.size - 1].events,
    count,
    value,
    forked(arms[..arms.size - 1], value, start).track,
  )
}

spec fn differs_from(other: Holds, holds: [Size]) -> Bool {
  every value, count in other { value < holds.size and count != holds[value] }
}

spec fn Other.is_unmatched(self, value: Int, holds: [Size]) -> Bool {
  0 <= value < min(holds.size, Size.largest())
    and (overlaid(holds, @holds, Size(value)) == 0) != (holds[value] == 0)
}

spec fn Other.fits(self, holds: [Size]) -> Bool {
  differs_from(@holds, holds) and @unmatched == @unmatched_count(holds)
}

spec fn Other.unmatched_count(self, holds: [Size]) -> Int {
  claim 0 <= result <= holds.size

  range_list(0, holds.size).count(value => @is_unmatched(value, holds))
}

proof fn one_more_difference(
  before: Other,
  after: Other,
  earlier: [Size],
  later: [Size],
  value: Int,
) {
  require 0 <= value < earlier.size, later.size == earlier.size
  require every at in 0..earlier.size {
    at == value or before.is_unmatched(at, earlier) == after.is_unmatched(at, later)
  }

  spec values = range_list(0, earlier.size)
  claim before.unmatched_count(earlier) - Int(before.is_unmatched(value, earlier))
    == after.unmatched_count(later) - Int(after.is_unmatched(value, later))

  count_differs_at(
    values,
    value,
    at => before.is_unmatched(at, earlier),
    at => after.is_unmatched(at, later),
  )
}

spec fn LoopStates.fits(self, holds: [Size]) -> Bool {
  @head.fits(holds)
    and if @first_break is some(first) {
      first.after.fits(holds) and every value, _ in first.since { value < holds.size }
    }
}

spec fn Ledger.track(self, value: Size) -> Track {
  Track {
    holds: @holds.get(value) else 0,
    head: if @in_loop is some(states) { overlaid(@holds, states.head.holds, value) } else { none },
    exit: if @in_loop is some(states) and states.first_break is some(first) {
      overlaid(@holds, first.after.holds, value)
    } else {
      none
    },
    has_outlived: @outlived.has(value),
    is_borrowed: @borrowed.get(value) == true,
  }
}

spec fn owed_count(holds: [Size], borrowed: [Bool]) -> Int {
  range_list(0, holds.size).count(value => holds.get(value) != 0 and borrowed.get(value) != true)
}

spec fn Ledger.has_only_new_holds(self, before: Ledger) -> Bool {
  @holds.size == before.holds.size and every value in 0..@holds.size {
    @track(value) == Track { ..before.track(value), holds: @holds[value] }
  }
}

spec fn Ledger.is_broken_by(self, events: [Event], fault: Fault) -> Bool {
  fault.value() < @holds.size and followed(events, fault.value(), @track(fault.value())).holds < 0
}

spec fn Ledger.is_broken_in(self, arms: [Lane], fault: Fault) -> Bool {
  fault.value() < @holds.size and forked(arms, fault.value(), @track(fault.value())).track.holds < 0
}

spec fn is_fault_of(events: [Event], value_count: Int, borrowed: [Bool], fault: Fault) -> Bool {
  value = fault.value()
  value < value_count and followed(events, value, untouched(value, borrowed)).holds < 0
}

// The arms have been followed and undone, and `common` is the effect of those that rejoin.
spec fn Ledger.has_forked(self, before: Ledger, arms: [Lane], common: Holds?) -> Bool {
  every value in 0..@holds.size {
    end = forked(arms, value, before.track(value))
    end.track.holds >= 0
      and @track(value) == end.track.with_holds(@holds[value])
      and end.common == if common is some(effect) { overlaid(@holds, effect, value) } else { none }
  }
}

proof fn one_more_arm(arms: [Lane], at: Int, before: Ledger) {
  require 0 <= at < arms.size
  claim every value: Size {
    start = before.track(value)
    earlier = forked(arms[..at], value, start)
    end = followed(arms[at].events, value, earlier.track.with_holds(start.holds))
    forked(arms[..at + 1], value, start) == earlier.with_arm(end, arms[at].rejoins)
  }
}

// The sifted events do just the same to a value that's kept, and nothing to any other.
spec fn Sieve.gives(self, events: [Event], kept: [Event]) -> Bool {
  (every count: Int { stay_below(kept, count) or not stay_below(events, count) })
    and every value: Size {
      every start: Track {
        if @keeps(value) {
          followed(kept, value, start) == followed(events, value, start)
        } else {
          followed(kept, value, start).is_blank() or not start.is_blank()
        }
      }
    }
}

spec fn Sieve.gives_arms(self, arms: [Lane], kept: [Lane]) -> Bool {
  kept.size == arms.size
    and (every at, arm in kept {
      every count: Int {
        stay_below(arm.events, count) or not stay_below(arms[at].events, count)
      }
    })
    and every value: Size {
      every start: Track {
        end = forked(kept, value, start)
        if @keeps(value) {
          end == forked(arms, value, start)
        } else {
          (end.track.is_blank() and (end.common else 0) == 0) or not start.is_blank()
        }
      }
    }
}
