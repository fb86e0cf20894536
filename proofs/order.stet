// Why the arms that don't rejoin may be followed ahead of the others. Each arm starts with the same
// holds, so all that one passes on to the next is its news, and it doesn't matter when that's
// heard.

part of ledger

// The holds after a `break`, if there's been one, and whether the value has outlived its scope.
spec data News { exit: Int?, has_outlived: Bool }

// A `break` either gives the value up, or leaves it as the loop found it.
spec fn News.suits(self, track: Track) -> Bool {
  if @exit is some(exit) { track.head is some(head) and (exit == 0 or exit == head) } else { true }
}

spec fn Track.hearing(self, news: News) -> Track {
  Track {
    ..self,
    exit: @exit else news.exit,
    has_outlived: @has_outlived or news.has_outlived,
  }.broken_unless(@exit is none or news.exit is none or @exit == news.exit)
}

spec fn Track.news_since(self, start: Track) -> News {
  News { exit: if start.exit is none { @exit } else { none }, has_outlived: @has_outlived }
}

// Apart from its holds, the track is the earlier one with some news.
spec fn Track.comes_from(self, start: Track) -> Bool {
  news = @news_since(start)
  news.suits(start) and self == Track { ..start.hearing(news), holds: @holds }
}

// Once a value is broken, nothing else about it matters.
spec fn Track.is_like(self, other: Track) -> Bool {
  self == other or (@holds < 0 and other.holds < 0)
}

spec fn Forked.is_like(self, other: Forked) -> Bool {
  self == other or (@track.holds < 0 and other.track.holds < 0)
}

proof fn events_bring_news(events: [Event], value: Int, start: Track) {
  claim followed(events, value, start).comes_from(start)

  if events.size == 0 { return }
  events_bring_news(events[..events.size - 1], value, start)
  before = followed(events[..events.size - 1], value, start)
  match events[events.size - 1] {
    :fork(fork) => arms_bring_news(fork.arms, value, before)
    :loop(body) => events_bring_news(body, value, entering(before))
    :step(_) | :end_scope(_) | :exit(_, _) => {}
  }
}

proof fn arms_bring_news(arms: [Lane], value: Int, start: Track) {
  claim forked(arms, value, start).track.comes_from(start)

  if arms.size == 0 { return }
  last = arms.size - 1
  arms_bring_news(arms[..last], value, start)
  events_bring_news(arms[last].events, value, past_arms(arms[..last], value, start))
}

// The track as the next arm starts.
spec fn past_arms(arms: [Lane], value: Int, start: Track) -> Track {
  forked(arms, value, start).track.with_holds(start.holds)
}

proof fn news_can_wait(events: [Event], value: Int, start: Track, news: News) {
  require news.suits(start)
  claim followed(events, value, start.hearing(news))
    .is_like(followed(events, value, start).hearing(news))

  if events.size == 0 { return }
  earlier = events[..events.size - 1]
  news_can_wait(earlier, value, start, news)
  events_bring_news(earlier, value, start)
  before = followed(earlier, value, start)
  match events[events.size - 1] {
    :fork(fork) => news_can_wait_for_arms(fork.arms, value, before, news)
    :loop(body) => news_can_wait(body, value, entering(before), News { ..news, exit: none })
    :step(_) | :end_scope(_) | :exit(_, _) => {}
  }

  last = events[events.size - 1]
  prove after(last, value, before.hearing(news)).is_like(after(last, value, before).hearing(news))
}

proof fn news_can_wait_for_arms(arms: [Lane], value: Int, start: Track, news: News) {
  require news.suits(start)

  spec end = forked(arms, value, start)
  claim forked(arms, value, start.hearing(news))
    .is_like(Forked { ..end, track: end.track.hearing(news) })

  if arms.size == 0 { return }
  last = arms.size - 1
  news_can_wait_for_arms(arms[..last], value, start, news)
  arms_bring_news(arms[..last], value, start)
  next = past_arms(arms[..last], value, start)
  prove past_arms(arms[..last], value, start.hearing(news)).is_like(next.hearing(news))
  news_can_wait(arms[last].events, value, next, news)
}

proof fn forked_in_parts(arms: [Lane], count: Int, value: Int, start: Track) {
  require 0 <= count < arms.size, every arm in arms[count..] { not arm.rejoins }

  spec rest = forked(arms[count..], value, past_arms(arms[..count], value, start))
  claim forked(arms, value, start)
    .is_like(Forked { track: rest.track, common: forked(arms[..count], value, start).common })

  last = arms.size - 1
  if count < last { forked_in_parts(arms[..last], count, value, start) }
}

proof fn arms_can_swap(arms: [Lane], count: Int, value: Int, start: Track) {
  require 0 < count <= arms.size, every arm in arms[count..] { not arm.rejoins }
  require count == arms.size or arms[count - 1].rejoins
  claim forked(arms, value, start)
    .joined()
    .is_like(forked(arms[..count], value, past_arms(arms[count..], value, start)).joined())

  if count == arms.size { return }
  (front, back) = (arms[..count], arms[count..])
  forked_in_parts(arms, count, value, start)
  arms_bring_news(front, value, start)
  arms_bring_news(back, value, start)
  (early, late) = (forked(front, value, start).track, forked(back, value, start).track)
  prove early.holds < 0 or past_arms(front, value, start) == start.hearing(early.news_since(start))
  prove late.holds < 0 or past_arms(back, value, start) == start.hearing(late.news_since(start))
  news_can_wait_for_arms(back, value, start, early.news_since(start))
  news_can_wait_for_arms(front, value, start, late.news_since(start))
}

proof fn leaving_arms_can_lead(arms: [Lane], count: Int, before: Ledger) {
  require 0 < count <= arms.size, every arm in arms[count..] { not arm.rejoins }
  require count == arms.size or arms[count - 1].rejoins
  claim every value: Size {
    start = before.track(value)
    forked(arms, value, start)
      .joined()
      .is_like(forked(arms[..count], value, past_arms(arms[count..], value, start)).joined())
  } by {
    arms_can_swap(arms, count, value, before.track(value))
  }
}
