fn at(site: Site, action: Action, value: Size = 0) -> Event { :step(Step { action, value, site }) }

fn either(take left: List<Event>, take right: List<Event>) -> Event {
  :fork(Fork {
    site: 50,
    arms: [Lane { label: "left", events: left }, Lane { label: "right", events: right }],
  })
}

fn fault_of(events: [Event]) -> Fault? {
  audit(events, 2) catch fault { return fault }
  none
}

fn refused(site: Site, action: Action, holds: Int, since: Site) -> Fault {
  :refused(Step { action, value: 0, site }, holds, since)
}

expect fault_of([]) is none
expect fault_of([at(1, :create, 1)]) == :leaked(1)

test "a value is used, lent and then given up" {
  life = [at(1, :create), at(2, :lend), at(3, :use), at(4, :end_loan), at(5, :give_up)]
  expect fault_of(life) is none
}

test "nothing can be done with a value that was given up" {
  action = each(Action.use, Action.lend, Action.end_loan, Action.give_up)
  expect fault_of([at(1, :create), at(2, :give_up), at(3, action)]) == refused(3, action, 0, 2)
}

test "a value stays until its last loan ends" {
  events = [at(1, :create), at(2, :lend), at(3, :lend), at(4, :end_loan), at(5, :give_up)]
  expect fault_of(events) == refused(5, :give_up, 2, 2)
}

test "each arm starts from the state before the fork" {
  inner = either([at(3, :give_up)], [at(4, :use), at(5, :give_up)])
  expect fault_of([at(1, :create), either([inner], [at(6, :give_up)])]) is none
}

test "what the arms give up is gone after the fork" {
  events = [at(1, :create), either([at(2, :give_up)], [at(3, :give_up)]), at(4, :use)]
  expect fault_of(events) == refused(4, :use, 0, 3)
}

test "the arms have to give up the same values" {
  expect fault_of([at(1, :create), either([at(2, :give_up)], [])])
    == :uneven(0, 50, "left", "right")
  expect fault_of([at(1, :create), either([], [at(2, :give_up)])])
    == :uneven(0, 50, "right", "left")
}

test "an arm has to give up what it creates" {
  expect fault_of([either([at(1, :create), at(2, :give_up)], [])]) is none
  expect fault_of([either([], [at(1, :create)])]) == :leaked(0)
}
