import random

fn at(site: Site, action: Action, value: Size = 0) -> Event { :step(Step { action, value, site }) }

fn either(take left: List<Event>, take right: List<Event>) -> Event {
  :fork(Fork {
    site: 50,
    arms: [Lane { label: "left", events: left }, Lane { label: "right", events: right }],
  })
}

fn fault_of(events: [Event]) -> Fault? {
  audit(events, 2) catch fault { return fault }
  none
}

fn refused(site: Site, action: Action, holds: Int, since: Site) -> Fault {
  :refused(Step { action, value: 0, site }, holds, since)
}

expect fault_of([]) is none
expect fault_of([at(1, :create, 1)]) == :leaked(1)

test "a value is used, lent and then given up" {
  life = [at(1, :create), at(2, :lend), at(3, :use), at(4, :end_loan), at(5, :give_up)]
  expect fault_of(life) is none
}

test "nothing can be done with a value that was given up" {
  action = each(Action.use, Action.lend, Action.end_loan, Action.give_up)
  expect fault_of([at(1, :create), at(2, :give_up), at(3, action)]) == refused(3, action, 0, 2)
}

test "a value stays until its last loan ends" {
  events = [at(1, :create), at(2, :lend), at(3, :lend), at(4, :end_loan), at(5, :give_up)]
  expect fault_of(events) == refused(5, :give_up, 2, 2)
}

test "each arm starts from the state before the fork" {
  inner = either([at(3, :give_up)], [at(4, :use), at(5, :give_up)])
  expect fault_of([at(1, :create), either([inner], [at(6, :give_up)])]) is none
}

test "what the arms give up is gone after the fork" {
  events = [at(1, :create), either([at(2, :give_up)], [at(3, :give_up)]), at(4, :use)]
  expect fault_of(events) == refused(4, :use, 0, 3)
}

test "the arms have to give up the same values" {
  expect fault_of([at(1, :create), either([at(2, :give_up)], [])])
    == :uneven(0, 50, "left", "right")
  expect fault_of([at(1, :create), either([], [at(2, :give_up)])])
    == :uneven(0, 50, "right", "left")
}

test "an arm has to give up what it creates" {
  expect fault_of([either([at(1, :create), at(2, :give_up)], [])]) is none
  expect fault_of([either([], [at(1, :create)])]) == :leaked(0)
}

fn leaving(take events: List<Event>) -> Lane { Lane { label: "leaves", events, rejoins: false } }

fn staying(take events: List<Event>) -> Lane { Lane { label: "stays", events } }

fn one_of(take arms: List<Lane>) -> Event { :fork(Fork { site: 50, arms }) }

test "a return has to give up all that isn't the caller's, and needn't match the arms that stay" {
  guard = one_of([leaving([at(2, :give_up), :exit(:return, 3)]), staying([])])
  expect fault_of([at(1, :create), guard, at(4, :give_up)]) is none
  expect fault_of([at(1, :create, 1), at(1, :create), guard]) == :leaked(1)

  lent = [at(1, :create), at(2, :lend), :exit(:return, 3)]
  audit(lent, 1, can_end: false, borrowed: [true])
  expect audit(lent, 1, can_end: false) fails :leaked(0)
}

// A call that borrows value 0, and has an argument that may leave this way.
fn lending_past(way: Way) -> List<Event> {
  [at(2, :lend), one_of([leaving([:exit(way, 3)]), staying([])]), at(2, :end_loan)]
}

test "an exit ends the loans that began in its loop, and no others" {
  round: Event = :loop(lending_past(each(Way.continue, Way.break)) + [:exit(:break, 4)])
  expect fault_of([at(1, :create), round, at(5, :give_up)]) is none
  expect fault_of([at(1, :create), at(0, :lend), round, at(5, :give_up)])
    == refused(5, :give_up, 2, 0)
}

test "a value that's lent as an exit leaves is still there" {
  gives_up = [at(4, :give_up), :exit(:break, 5)]
  round = lending_past(each(Way.continue, Way.break)) + gives_up
  expect fault_of([:loop([at(1, :create)] + round)]) == :leaked(0)
  expect fault_of([at(1, :create), :loop(lending_past(:break) + gives_up)])
    == :uneven_exits(0, 5, 3)
}

test "a round has to end with what it began with" {
  expect fault_of([:loop([at(1, :create), at(2, :give_up), :exit(:continue, 3)])]) is none
  expect fault_of([:loop([at(1, :create), :exit(:continue, 3)])]) == :leaked(0)
  expect fault_of([at(1, :create), :loop([at(2, :give_up), :exit(:continue, 3)])]) == :missing(0, 3)
}

test "a loop's breaks have to agree, and leave nothing of its own" {
  gives_up = leaving([at(2, :give_up), :exit(:break, 3)])
  keeps = leaving([:exit(:break, 4)])
  expect fault_of([at(1, :create), :loop([one_of([gives_up, gives_up])])]) is none
  for arms in [[gives_up, keeps], [keeps, gives_up]] {
    expect fault_of([at(1, :create), :loop([one_of(copy arms[..])])]) == :uneven_exits(0, 3, 4)
    expect fault_of([:loop([at(1, :create), one_of(copy arms[..])])]) == :leaked(0)
  }
}

test "an inner loop's effect counts toward the outer one's round" {
  inner: Event = :loop([at(2, :give_up), :exit(:break, 3)])
  expect fault_of([at(1, :create), :loop([inner, :exit(:continue, 4)])]) == :missing(0, 4)
}

test "a report doesn't name a site on a path that has left" {
  returns = leaving([at(3, :give_up), :exit(:return, 4)])
  middle = each(
    one_of([staying([at(2, :give_up)]), returns]),
    Event.loop([one_of([leaving([at(2, :give_up), :exit(:break, 5)]), returns])]),
  )

  expect fault_of([at(1, :create), middle, at(6, :use)]) == refused(6, :use, 0, 2)
}

test "an endless loop may hold a value, but not one whose scope has ended" {
  forever: Event = :loop([:exit(:continue, 2)])
  audit([at(1, :create), forever], 1, can_end: false)
  expect audit([at(1, :create), :end_scope(0), forever], 1, can_end: false) fails :outlived(0)
}

test "faults are reported in the written order, though an arm that leaves is followed first" {
  twice = staying([at(2, :give_up), at(3, :give_up)])
  expect fault_of([at(1, :create), one_of([twice, leaving([:exit(:return, 4)])])])
    == refused(3, :give_up, 0, 2)

  may_break = staying([one_of([leaving([at(2, :give_up), :exit(:break, 3)]), staying([])])])
  round: List<Event> = [
    one_of([may_break, leaving([at(4, :give_up), :exit(:break, 5)])]),
    :exit(:continue, 6),
  ]
  expect fault_of([at(1, :create), :loop(round), at(7, :use)]) == refused(7, :use, 0, 2)

  forever: Event = :loop([:exit(:continue, 3)])
  outliving = one_of([
    staying([at(1, :create), :end_scope(0)]),
    leaving([at(2, :create, 1), :end_scope(1), forever]),
  ])

  expect audit([outliving, forever], 2, can_end: false) fails :outlived(0)
}

// Each site is drawn too, so that a report shows which event it came from.
fn random_events(edit rng: random.Rng, depth: Int) -> List<Event> {
  List.filled_by(rng.below(3), _ => match rng.below(if depth > 0 { 6 } else { 2 }) {
    0 => at(rng.below(1000), :use, rng.below(3))
    1 => at(rng.below(1000), :give_up, rng.below(3))
    2 => :loop(random_events(edit rng, depth - 1) + [:exit(:break, rng.below(1000))])
    else => one_of(List.filled_by(2 + rng.below(2), _ => random_arm(edit rng, depth - 1)))
  })
}

fn random_arm(edit rng: random.Rng, depth: Int) -> Lane {
  events = random_events(edit rng, depth)
  if rng.chance(0.5) { return staying(events) }
  leaving(events + [:exit(if rng.chance(0.5) { :break } else { :continue }, rng.below(1000))])
}

test "a report is the one that following every value in the written order gives" {
  var rng = random.new(1), differing = 0
  for _ in 0..25_000 {
    events = List.filled_by(3, value => at(0, :create, value))
      + [:loop(random_events(edit rng, 2))]
      + random_events(edit rng, 0)
    var written: Fault? = none, quickest: Fault? = none, reported: Fault? = none
    _ = tally(events, 3, [], :written) catch fault { written = fault }
    _ = tally(events, 3, [], :quickest) catch fault { quickest = fault }
    audit(events, 3, can_end: false) catch fault { reported = fault }
    expect reported == written
    if quickest != written { differing += 1 }
  }

  expect differing > 1000
}
