// Chooses which fault to report, once `audit` has found that there is one. Nothing here affects the
// verdict.
//
// The verdict comes from following a fork's arms in the quickest order. A report shouldn't depend
// on that, so it names the fault that's found first when the arms are followed as they're written.

part of ledger

// Returns the fault that the written order comes to first, given that there is one. That order is
// only slow with many values. So if just one is at fault, the others are left out. If several are,
// the others can affect which of them is named.
fn first_fault(events: [Event], value_count: Size, borrowed: [Bool], found: Fault) -> Fault {
  proved require stay_below(events, value_count)
    and is_fault_of(events, value_count, borrowed, found)
  claim is_fault_of(events, value_count, borrowed, result)

  var suspects = sifted(events, :only(found.value()))
  _ = tally(sifted(events, :all_but(found.value())), value_count, borrowed, :quickest) catch _ {
    suspects = copy events
  }

  _ = tally(suspects, value_count, borrowed, :written) catch first { return first }
  found
}

// Returns the value that the written order first finds to outlive its scope. Either order finds the
// same ones, and `found` has them in the quickest. So only a choice among several takes another
// pass.
fn first_outlived(events: [Event], value_count: Size, borrowed: [Bool], found: Set<Size>) -> Size
    fails Fault {
  proved require stay_below(events, value_count) and found.size > 0
  proved require every value in found {
    value < value_count and followed(events, value, untouched(value, borrowed)).has_outlived
  }

  claim if succeeds { result < value_count }
  claim if fails fault { is_fault_of(events, value_count, borrowed, fault) }

  if found.size == 1 { return found.key_at(0) }
  written = tally(events, value_count, borrowed, :written)
  written.outlived.key_at(0)
}

type Sieve = only(Size) | all_but(Size)

fn Sieve.keeps(self, value: Size) -> Bool {
  match self {
    :only(chosen) => value == chosen
    :all_but(chosen) => value != chosen
  }
}

// Returns the events without the steps of the values that aren't kept.
fn sifted(events: [Event], sieve: Sieve) -> List<Event> {
  claim sieve.gives(events, result)

  var kept = List<Event>()
  for done, event in events {
    invariant sieve.gives(events[..done], kept)

    match event {
      :step(step) => if sieve.keeps(step.value) { kept.push(event) }
      :fork(fork) => kept.push(:fork(Fork { site: fork.site, arms: sifted_arms(fork.arms, sieve) }))
      :loop(body) => kept.push(:loop(sifted(body, sieve)))
      :end_scope(_) | :exit(_, _) => kept.push(event)
    }
  }

  kept
}

fn sifted_arms(arms: [Lane], sieve: Sieve) -> List<Lane> {
  claim sieve.gives_arms(arms, result)

  var kept = List<Lane>()
  for done, arm in arms {
    invariant sieve.gives_arms(arms[..done], kept)

    kept.push(Lane { label: arm.label, events: sifted(arm.events, sieve), rejoins: arm.rejoins })
  }

  kept
}
