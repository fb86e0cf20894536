// Compares the checker with the model, on placed trees that have had a slip or two made in them.
import ownership { Function, Malformed, Name, Site, Violation, parse, verify }
import ./random_trees { Sort }
import ./slips { damaged_texts }
import ./model { Meeting, Run, Way, try_every_path }

const seeds = 2000

// Whether a path that comes this way has the value before, and then keeps it or gives it up.
fn comes(meetings: [Meeting], place: Site?, way: Way, name: Name, is_kept: Bool) -> Bool {
  meetings.any(meeting => {
    meeting.way == way
      and meeting.place == (place else meeting.place)
      and meeting.held_before.has(name)
      and meeting.held_after.has(name) == is_kept
  })
}

fn shows_imbalance(meetings: [Meeting], violation: Violation) -> Bool {
  match violation {
    :unbalanced(name, branch, given_up_in, kept_in) => comes(
      meetings,
      branch,
      :arm(given_up_in),
      name,
      false,
    ) and comes(meetings, branch, :arm(kept_in), name, true)
    :unbalanced_exits(name, given_up_by, kept_by) => comes(
      meetings,
      none,
      :out(given_up_by),
      name,
      false,
    ) and comes(meetings, none, :out(kept_by), name, true)
    :missing_in_next_round(name, site) => comes(meetings, none, :round(site), name, false)
    else => false
  }
}

// Whether paths that meet again hold the same values.
fn are_even(meetings: [Meeting]) -> Bool {
  var held = Map<Site, List<Name>>()
  for meeting in meetings {
    expected = if meeting.way is :round(_) {
      meeting.held_before
    } else {
      held.get_or_insert(meeting.place, meeting.held_after)
    }

    if meeting.held_after != expected { return false }
  }

  true
}

fn case_of(violation: Violation) -> Text {
  match violation {
    :already_given_up(_, _) => "already given up"
    :still_borrowed(_, _) => "still borrowed"
    :leaked(_) => "leaked"
    :unbalanced(_, _, _, _) => "unbalanced"
    :unbalanced_exits(_, _, _) => "unbalanced exits"
    :missing_in_next_round(_, _) => "missing in the next round"
    :leaked_temporary(_) => "leaked temporary"
    :uncopyable_copied(_) => "uncopyable copied"
    :unmarked(_) => "unmarked"
    :not_owned(_) => "not owned"
  }
}

// Returns the kind of verdict that the checker gives, or none if the model doesn't bear it out.
fn confirmed_verdict(function: Function) -> Text? {
  runs = try_every_path(function)
  harms = runs.flat_map(run => run.harms)
  meetings = runs.flat_map(run => run.meetings)

  // Only an endless loop lets paths differ and still be safe.
  may_be_uneven = not harms.is_empty() or runs.any(run => run.is_cut_short)
  verify(function) catch e {
    match e {
      // These are refused whatever their paths do.
      Malformed(:mixed_arms(_) | :duplicate_parameter(_)) => return "meaningless"
      Malformed(:mixed_results(_) | :wrong_kind(_, _, _, _)) => return "meaningless"
      Malformed(:no_value(_)) => return "meaningless"
      Malformed(:jumps_out(exit)) if harms.has(:dropped_operand(exit)) => return "meaningless"
      Malformed(:outside_loop(_)) if harms.has(:stray_exit) => return "meaningless"
      Malformed(:duplicate_loop_variable(_)) => return "meaningless"
      Malformed(:unknown_variable(name) | :nothing_hidden(name, _)) if harms.has(:unknown(name)) =>
        return "unknown"
      Violation(found) if harms.has(:violation(found)) => return case_of(found)
      Violation(found) if may_be_uneven and shows_imbalance(meetings, found) =>
        return case_of(found)
      else => return none
    }
  }

  if harms.is_empty() and are_even(meetings) { "safe" } else { none }
}

test "a damaged tree passes if every path is safe, and else the report is true of some path" {
  set_time_limit(120s)

  sort = each(Sort.all)
  var verdicts = Map<Text, Int>(), safe_with_uncopyables = 0
  for text in damaged_texts(seeds, sort) {
    verdict = confirmed_verdict(parse(text)) else panic("the model disagrees about:\n{text}")
    verdicts.increment(verdict)
    if verdict == "safe" and text.contains("uncopyable") { safe_with_uncopyables += 1 }
  }

  expect verdicts.values().sum() > 10_000

  // The eight kinds of violation and the three other verdicts all came up often, and with loops so
  // did their own two.
  expect verdicts.size == if sort is not :branches { 13 } else { 11 }
  expect verdicts.all((_, count) => count >= 50)
  expect verdicts["safe"] > seeds / 4 and safe_with_uncopyables > seeds / 4
  expect verdicts.values().sum() - verdicts["safe"] - verdicts["meaningless"] > seeds
}
