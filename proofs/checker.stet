// How the tracer's events and numbered variables look to the judge, which has slots and names.

part of checker

// What leads up to a list of events. The first case says which parameters are borrowed. The others
// have the events before a loop or a fork, and their own past, and the last two the arms so far.
spec type Past =
  | start(List<Bool>)
  | round(Past, List<Event>)
  | next_arm(Past, List<Event>, List<Lane>)
  | joined(Past, List<Event>, List<Lane>)

// All that the judge can see of a tracer.
spec data View {
  past: Past,
  events: List<Event>,
  stack: List<Size>,
  outside: List<Size>,
  variables: List<Variable>,
  setting: Setting,
}

spec fn track_after(past: Past, value: Int) -> Track {
  match past {
    :start(borrowed) => ledger.untouched(value, borrowed)
    :round(earlier, events) => ledger.entering(followed(events, value, track_after(earlier, value)))
    :next_arm(earlier, events, arms) => {
      start = followed(events, value, track_after(earlier, value))
      ledger.forked(arms, value, start).track.with_holds(start.holds)
    }
    :joined(earlier, events, arms) =>
      ledger.forked(arms, value, followed(events, value, track_after(earlier, value))).joined()
  }
}

spec fn View.track(self, value: Int) -> Track {
  followed(@events, value, track_after(@past, value))
}

spec fn View.then(self, event: Event) -> View { View { ..self, events: @events + [event] } }

spec fn View.is_sound(self) -> Bool {
  every value: Size { @track(value).is_sound() }
}

spec fn slot_for(variable: Int, variables: [Variable], holds: Int) -> Slot {
  Slot {
    name: scope.text_of(variable, variables),
    kind: if 0 <= variable < variables.size { variables[variable].kind } else { :plain },
    is_held: holds > 0,
    loans: max(holds - 1, 0),
    is_borrowed: scope.is_borrowed(variable, variables),
  }
}

spec fn View.slots(self) -> [Slot] {
  @stack.map(variable => slot_for(variable, @variables, @track(variable).holds))
}

spec fn View.head(self) -> [Slot] {
  @outside.map(variable => slot_for(variable, @variables, @track(variable).head else 0))
}

spec fn View.met(self) -> [Slot] {
  @outside.map(variable => slot_for(variable, @variables, @track(variable).exit else 0))
}

spec fn View.flow(self) -> Flow {
  Flow {
    setting: @setting,
    head: if @setting.round is none { [] } else { @head() },
    met: if @setting.breaks is none { [] } else { @met() },
  }
}

spec fn View.state(self) -> State? {
  opaque

  claim if result is some(state) {
    state.slots.size == @stack.size and state.flow.setting == @setting
  }

  if @is_sound() { State { slots: @slots(), flow: @flow() } } else { none }
}

spec fn View.ending(self, kind: Kind?) -> End? {
  state = try @state()
  if kind is none { judge.gone(state.flow) } else { End { state, kind } }
}

spec fn View.yielded(self, kinds: [Kind]) -> Yielded? {
  state = try @state()
  Yielded { state: if kinds.size == 0 { state.having([]) } else { state }, kinds }
}

// What the track has for the innermost loop is what the judge's flow can show.
spec fn suits_loop(track: Track, is_outside: Bool, has_breaks: Bool) -> Bool {
  exit = track.exit else 0
  track.head is some(head)
    and (track.exit is not none) == has_breaks
    and head >= 0
    and (exit == 0 or exit == head)
    and (is_outside or (head == 0 and exit == 0))
}

// Only variables that the judge can see have holds. Those in the stack don't count once a path has
// left, so they're left out unless `is_reached`.
spec fn View.is_tidy(self, is_reached: Bool) -> Bool {
  opaque

  scope.is_stack(@stack, @variables.size)
    and @outside.is_prefix_of(@stack)
    and (@setting.round is not none or @setting.breaks is none)
    and every value: Size {
      track = @track(value)
      if track.is_sound() {
        (not is_reached or @stack.has(value) or track.holds == 0)
          and track.is_borrowed == scope.is_borrowed(value, @variables)
          and (@setting.round is none
            or suits_loop(track, @outside.has(value), @setting.breaks is not none))
      }
    }
}

// No fault is undone, and only a `break` changes what's known of the innermost loop.
spec fn View.follows(self, earlier: View) -> Bool {
  opaque

  every value: Size {
    track = @track(value)
    before = earlier.track(value)
    (before.is_sound() or not track.is_sound())
      and track.head == before.head
      and (earlier.setting.round is not none or track.exit == before.exit)
  }
}

spec fn View.is_inside(self, outer: View) -> Bool {
  @past == outer.past
    and @outside == outer.outside
    and outer.stack.is_prefix_of(@stack)
    and outer.variables.is_prefix_of(@variables)
    and @setting.is_like(outer.setting)
    and @follows(outer)
}

spec fn View.is_back_in(self, outer: View, is_reached: Bool) -> Bool {
  @is_inside(outer) and @stack == outer.stack and @is_tidy(is_reached)
}

proof fn follows_itself(view: View) {
  about view.is_tidy(true)
  claim view.follows(view)
}

proof fn follows_in_turn(first: View, second: View, third: View) {
  about second.follows(first), third.follows(second)
  claim if second.follows(first)
      and third.follows(second)
      and second.setting.round == first.setting.round {
    third.follows(first)
  }
}

spec fn Tracer.view(self) -> View {
  View {
    past: @past,
    events: @events,
    stack: @scope.stack(),
    outside: @outside,
    variables: @scope.variables,
    setting: @exits.setting(),
  }
}

spec fn Tracer.state(self) -> State? { @view().state() }

spec fn Tracer.ending(self, kind: Kind?) -> End? { @view().ending(kind) }

spec fn Tracer.is_tidy(self) -> Bool { @view().is_tidy(true) }

spec fn Tracer.is_inside(self, outer: Tracer) -> Bool {
  @view().is_inside(outer.view()) and @is_tidy()
}

spec fn Tracer.is_back_in(self, outer: Tracer, is_reached: Bool) -> Bool {
  @view().is_back_in(outer.view(), is_reached)
}

spec fn listed(loan: Loan?) -> [Loan] {
  if loan is some(open) { [open] } else { [] }
}

spec fn Tracer.position(self, variable: Int) -> Int { scope.position_in(@scope.stack(), variable) }

spec fn Tracer.positions(self, loans: [Loan]) -> [Int] {
  loans.map(loan => scope.position_in(@scope.stack(), loan.variable))
}

spec fn Tracer.lending(self, loans: [Loan]) -> judge.Lending? {
  judge.Lending { state: try @state(), loans: @positions(loans) }
}

spec fn Tracer.valued(self, kinds: [Kind]) -> Yielded? { Yielded { state: try @state(), kinds } }

// The judge's values are the ones that were traced from here, once the seal is back as it was.
spec fn Tracer.has_values(self, judged: Yielded?, traced: Yielded?) -> Bool {
  traced == if @state() is some(state) { judge.completed(judged, state) } else { none }
}

// What one of the ledger's actions does to a slot.
spec fn after(action: Action, at: Int, state: State?) -> State? {
  before = try state
  slot = try before.slots.get(at)
  if slot.kind is :plain { return before }
  next: Slot = match action {
    :create if not slot.is_held => Slot { ..slot, is_held: true }
    :use if slot.is_held => slot
    :lend if slot.is_held => Slot { ..slot, loans: slot.loans + 1 }
    :end_loan if slot.is_held and slot.loans > 0 => Slot { ..slot, loans: slot.loans - 1 }
    :give_up if slot.is_held and slot.loans <= 0 => Slot { ..slot, is_held: false }
    else => return none
  }

  before.having(before.slots.with_item_at(at, next))
}

proof fn event_is_tracked(view: View, event: Event) {
  claim every value: Size {
    view.then(event).track(value) == ledger.after(event, value, view.track(value))
  }
}

proof fn step_is_seen(view: View, step: Step) {
  require view.is_tidy(true), view.stack.has(step.value), step.value < view.variables.size
  require view.variables[step.value].kind is not :plain

  spec later = view.then(:step(step))
  claim later.is_back_in(view, true)
  claim later.state() == after(step.action, scope.position_in(view.stack, step.value), view.state())

  event_is_tracked(view, :step(step))
  prove later.flow() == view.flow()
}

proof fn slots_are_seen(view: View) {
  claim if view.state() is some(state) {
    every at, slot in state.slots {
      slot == slot_for(view.stack[at], view.variables, view.track(view.stack[at]).holds)
    }
  }
}

proof fn hidden_is_seen(view: View, name: Name, hiders: Size) {
  require scope.is_stack(view.stack, view.variables.size)

  spec hidden = namesakes.hidden_by(hiders, name.text, view.stack, view.variables)
  claim if hidden is some(variable) { view.stack.has(variable) }
  claim if view.state() is some(state) {
    if hidden is some(variable) {
      safety.hidden_position(state.slots, name, hiders) returns at
        and at == scope.position_in(view.stack, variable)
        and state.slots[at].kind == view.variables[variable].kind
    } else {
      safety.hidden_position(state.slots, name, hiders) fails
    }
  }

  namesakes.machine_agrees(view.slots(), name, hiders, view.stack, view.variables)
}

proof fn declaring_is_seen(view: View, number: Size, variable: Variable) {
  require view.is_tidy(true), number == view.variables.size, not variable.is_borrowed

  spec later = View { ..view, stack: view.stack + [number], variables: view.variables + [variable] }
  spec slot = Slot { ..safety.new_slot(variable.name, variable.kind), is_held: false }
  claim later.is_inside(view) and later.is_tidy(true)
  claim later.state()
    == if view.state() is some(state) { state.having(state.slots + [slot]) } else { none }
}

// The later view has lost the variables from the mark on, and ended their scopes if it yields.
proof fn leaving_is_seen(view: View, later: View, mark: Int, kind: Kind?) {
  require view.is_tidy(kind is not none), view.outside.size <= mark <= view.stack.size
  require later == View { ..view, events: later.events, stack: view.stack[..mark] }
  require every value: Size {
    later.track(value)
      == ended(view.track(value), kind is not none and view.stack[mark..].has(value))
  }

  claim later.follows(view) and later.is_tidy(kind is not none)
  claim later.ending(kind) == judge.judge_scope(view.ending(kind), mark)

  prove later.flow() == view.flow()
}

spec fn ended(track: Track, is_ended: Bool) -> Track {
  Track { ..track, has_outlived: track.has_outlived or (is_ended and track.holds != 0) }
}

proof fn sealing_is_seen(view: View, seal: Seal) {
  require view.is_tidy(true)

  spec later = View { ..view, setting: view.setting.sealed(seal) }
  claim later.is_back_in(view, true)
  claim later.state() == if view.state() is some(state) { state.sealed(seal) } else { none }
}

spec fn View.at_next_arm(self, arms: [Lane], now: View) -> View {
  View {
    ..self,
    past: :next_arm(@past, @events, arms),
    events: [],
    variables: now.variables,
    setting: now.setting,
  }
}

spec fn View.joining(self, arms: [Lane], now: View) -> View {
  View {
    ..self,
    past: :joined(@past, @events, arms),
    events: [],
    variables: now.variables,
    setting: now.setting,
  }
}

// The fork began at this view, and has got through these arms, of which some may have yielded.
spec fn View.has_arms(self, arms: [Lane], has_yielded: Bool, now: View) -> Bool {
  opaque

  joined = @joining(arms, now)
  joined.is_tidy(has_yielded) and joined.follows(self) and every value: Size {
    (ledger.forked(arms, value, @track(value)).common is not none) == has_yielded
  }
}

proof fn only_growth_counts(outer: View, arms: [Lane], has_yielded: Bool, now: View, other: View) {
  require now.variables == other.variables, now.setting == other.setting
  claim outer.has_arms(arms, has_yielded, now) == outer.has_arms(arms, has_yielded, other)
}

proof fn fork_begins(outer: View) {
  require outer.is_tidy(true)
  claim outer.has_arms([], false, outer)
  claim outer.joining([], outer).state() == outer.state()
}

proof fn arm_begins(outer: View, arms: [Lane], has_yielded: Bool, now: View) {
  require outer.is_tidy(true), outer.has_arms(arms, has_yielded, now)
  require outer.variables.is_prefix_of(now.variables)

  spec start = outer.at_next_arm(arms, now)
  spec joined = outer.joining(arms, now)
  claim start.is_tidy(true)
  claim start.state()
    == if outer.state() is some(before) and joined.state() is some(state) {
      state.having(before.slots)
    } else {
      none
    }

  claim outer.state() is not none or joined.state() is none

  prove every value: Size {
    start.track(value) == joined.track(value).with_holds(outer.track(value).holds)
  }

  prove every value: Size {
    start.track(value).is_sound() == joined.track(value).is_sound()
  }

  prove start.flow() == joined.flow()
}

proof fn arm_ends(
  outer: View,
  arms: [Lane],
  kinds: [Kind],
  start: View,
  end: View,
  arm: Lane,
  kind: Kind?,
) {
  require outer.has_arms(arms, kinds.size > 0, start), start == outer.at_next_arm(arms, start)
  require end.is_back_in(start, kind is not none), start.setting.round == outer.setting.round
  require arm.events == end.events, arm.rejoins == (kind is not none)

  spec more = if kind is some(yielded) { kinds + [yielded] } else { kinds }
  spec before = outer.joining(arms, start)
  spec joined = outer.joining(arms + [arm], end)
  claim outer.has_arms(arms + [arm], more.size > 0, end)
  claim joined.yielded(more)
    == if before.yielded(kinds) is some(earlier) {
      judge.join(earlier, end.ending(kind))
    } else {
      none
    }

  prove every value: Size {
    start.track(value) == before.track(value).with_holds(outer.track(value).holds)
  }

  prove every value: Size {
    ledger.forked(arms + [arm], value, outer.track(value))
      == ledger.forked(arms, value, outer.track(value)).with_arm(end.track(value), arm.rejoins)
  }

  prove every value: Size {
    joined.track(value)
        == meeting(before.track(value), kinds.size > 0, end.track(value), arm.rejoins)
      or not (before.track(value).is_sound() or joined.track(value).is_sound())
  }

  prove every value: Size {
    joined.track(value).head == end.track(value).head
      and joined.track(value).exit == end.track(value).exit
  }

  prove joined.flow() == end.flow()
  prove joined.is_tidy(more.size > 0)
  prove joined.follows(outer)
  if before.is_sound() and end.is_sound() {
    slots_match(before, end)
    prove joined.is_sound() == (kinds.size == 0 or kind is none or before.slots() == end.slots())
    prove if joined.is_sound() and kind is not none { joined.slots() == end.slots() }
    prove if kind is none and kinds.size > 0 { joined.slots() == before.slots() }
  } else {
    prove not joined.is_sound()
  }
}

// The track once one more arm has joined the earlier ones.
spec fn meeting(earlier: Track, has_yielded: Bool, end: Track, rejoins: Bool) -> Track {
  if not has_yielded { return end }
  if rejoins {
    end.broken_unless(end.holds == earlier.holds)
  } else {
    end.with_holds(earlier.holds)
  }
}

proof fn slots_match(first: View, second: View) {
  require first.is_sound(), second.is_sound(), first.stack == second.stack
  require first.variables.is_prefix_of(second.variables),
    scope.is_stack(first.stack, first.variables.size)
  claim (first.slots() == second.slots())
    == every variable in first.stack { first.track(variable).holds == second.track(variable).holds }
}

proof fn fork_ends(outer: View, fork: Fork, has_yielded: Bool, now: View) {
  require outer.has_arms(fork.arms, has_yielded, now)

  spec later = View { ..outer.then(:fork(fork)), variables: now.variables, setting: now.setting }
  spec joined = outer.joining(fork.arms, now)
  claim later.is_tidy(has_yielded) and later.follows(outer) and later.state() == joined.state()

  prove every value: Size { later.track(value) == joined.track(value) }
}

spec fn View.at_round(self, kinds: [Kind]) -> View {
  View {
    ..self,
    past: :round(@past, @events),
    events: [],
    outside: @stack,
    setting: @setting.entering(kinds),
  }
}

proof fn loop_begins(outer: View, kinds: [Kind]) {
  require outer.is_tidy(true)
  claim outer.at_round(kinds).is_tidy(true)
  claim outer.at_round(kinds).state()
    == if outer.state() is some(state) { judge.first_round([], state, kinds) } else { none }
}

proof fn loop_ends(outer: View, kinds: [Kind], end: View) {
  require outer.is_tidy(true), end.is_back_in(outer.at_round(kinds), false)
  require end.events.size <= Size.max_items()

  spec later = View {
    ..outer.then(:loop(end.events)),
    variables: end.variables,
    setting: outer.setting.leaving(end.setting),
  }

  claim later.is_back_in(outer, end.setting.breaks is not none)
  claim later.ending(end.setting.breaks)
    == if outer.state() is some(state) {
      judge.after_loop(state.flow, end.ending(none))
    } else {
      none
    }

  event_is_tracked(outer, :loop(end.events))
  prove every value: Size {
    outer.at_round(kinds).track(value) == ledger.entering(outer.track(value))
  }

  prove every value: Size {
    later.track(value) == ledger.leaving(outer.track(value), end.track(value))
  }

  prove every value: Size { later.track(value).is_sound() == end.track(value).is_sound() }
  prove every value: Size {
    outer.track(value).is_sound() or not end.track(value).is_sound()
  }

  prove later.flow() == Flow { ..outer.flow(), setting: later.setting }
  prove if end.is_sound() and end.setting.breaks is not none { later.slots() == end.met() }
}

// The holds that a value outside the loop has once a path has left the round.
spec fn unwound_holds(track: Track) -> Int {
  if track.holds == 0 { 0 } else { max(track.head else 0, 1) }
}

// Ending the loop's variables gives the slots outside it, unless one of them is still held.
proof fn loop_scope_is_seen(view: View) {
  require view.is_tidy(true), view.is_sound()

  spec is_clear = every value: Size { view.outside.has(value) or view.track(value).holds == 0 }
  claim (safety.unwound(view.slots(), view.head()) succeeds) == is_clear
  claim if safety.unwound(view.slots(), view.head()) returns slots {
    slots == view.outside.map(
      variable => slot_for(variable, view.variables, unwound_holds(view.track(variable)))
    )
  }
}

proof fn continue_is_seen(view: View, kinds: [Kind], exit: Event) {
  require exit is :exit(:continue, _)
  require view.is_tidy(true), view.setting.can_continue(kinds)

  spec later = view.then(exit)
  claim later.is_back_in(view, false)
  claim later.ending(none)
    == if view.state() is some(state) {
      judge.judge_continue(Yielded { state, kinds })
    } else {
      none
    }

  event_is_tracked(view, exit)
  prove later.flow() == view.flow()
  if view.is_sound() {
    loop_scope_is_seen(view)
    prove later.is_sound()
      == every value: Size { view.track(value).head == unwound_holds(view.track(value)) }
  }
}

proof fn break_is_seen(view: View, kind: Kind, setting: Setting, exit: Event) {
  require exit is :exit(:break, _)
  require view.is_tidy(true), view.setting.after_break(kind) == setting

  spec later = View { ..view.then(exit), setting }
  claim later.is_back_in(view, false)
  claim later.ending(none) == judge.judge_break(view.ending(kind))

  event_is_tracked(view, exit)
  prove every value: Size {
    later.track(value) == ledger.after_exit(:break, view.track(value))
  }

  prove later.head() == view.head()
  if view.is_sound() {
    loop_scope_is_seen(view)
    if view.setting.breaks is none {
      prove later.is_sound()
        == every value: Size { view.track(value).head != 0 or view.track(value).holds == 0 }
      prove later.is_sound()
        == (safety.unwound(view.slots(), view.head()) returns slots
          and judge.holds_no_more(slots, view.head()))
    } else {
      prove later.is_sound()
        == every value: Size { view.track(value).exit == unwound_holds(view.track(value)) }
      prove later.is_sound()
        == (safety.unwound(view.slots(), view.head()) returns slots and slots == view.met())
    }

    prove if later.is_sound() { safety.unwound(view.slots(), view.head()) == later.met() }
  }
}

proof fn return_is_seen(view: View, kind: Kind, setting: Setting, exit: Event) {
  require exit is :exit(:return, _)
  require view.is_tidy(true), view.setting.after_return(kind) == setting

  spec later = View { ..view.then(exit), setting }
  claim later.is_back_in(view, false)
  claim later.ending(none) == judge.judge_return(view.ending(kind))

  prove every value: Size {
    later.track(value) == ledger.after_exit(:return, view.track(value))
  }

  prove if view.is_sound() { later.is_sound() == safety.holds_only_borrowed(view.slots()) }
}

spec fn borrowed_of(parameters: [Parameter]) -> [Bool] {
  parameters.map(parameter => parameter.mode is :borrow)
}

spec fn holds_on_entry(parameter: Parameter) -> Int {
  if parameter.kind is :plain { 0 } else if parameter.mode is :borrow { 2 } else { 1 }
}

spec fn holds_on_exit(parameter: Parameter) -> Int {
  if safety.is_lent(parameter) { 2 } else { 0 }
}

// The first `count` parameters have their values, and nothing else has happened.
spec fn View.has_entered(self, parameters: [Parameter], count: Int) -> Bool {
  every value: Size {
    @track(value) == Track {
      ..ledger.untouched(value, borrowed_of(parameters)),
      holds: if value < min(count, parameters.size) {
        holds_on_entry(parameters[value])
      } else {
        0
      },
    }
  }
}

proof fn entry_is_seen(view: View, names: Scope, parameters: [Parameter]) {
  require names.holds_just(parameters), view.has_entered(parameters, parameters.size)
  require view.stack == names.stack(),
    view.variables == names.variables,
    view.setting == exits.fresh()
  claim view.state() == judge.starting(parameters.map(parameter => safety.on_entry(parameter)))
}

proof fn exit_is_seen(view: View, parameters: [Parameter]) {
  require view.is_tidy(true), view.stack.size == parameters.size
  require every at, variable in view.stack { variable == at }
  claim (view.state() is some(state) and safety.holds_just_loans(state.slots, parameters))
    == every value: Size {
      view.track(value).is_sound()
        and view.track(value).holds
          == if value < parameters.size { holds_on_exit(parameters[value]) } else { 0 }
    }
}

proof fn soundness_is_seen(view: View) { claim (view.state() is not none) == view.is_sound() }
