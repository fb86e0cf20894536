// Compares the checker with the model, on placed trees that have had a slip or two made in them.
import ownership { Function, Malformed, Violation, parse, verify }
import ./slips { damaged_texts }
import ./model { Run, try_every_path }

const seeds = 2000

// Whether the value is given up in the one arm and kept by the other, on paths that get there.
fn shows_imbalance(runs: [Run], violation: Violation) -> Bool {
  :unbalanced(name, branch, given_up_in, kept_in) = violation else return false
  arms = runs
    .flat_map(run => run.arms)
    .filter(arm => { arm.branch == branch and arm.held_before.has(name) })

  arms.any(arm => arm.label == given_up_in and not arm.held_after.has(name))
    and arms.any(arm => arm.label == kept_in and arm.held_after.has(name))
}

fn case_of(violation: Violation) -> Text {
  match violation {
    :already_given_up(_, _) => "already given up"
    :still_borrowed(_, _) => "still borrowed"
    :leaked(_) => "leaked"
    :unbalanced(_, _, _, _) => "unbalanced"
    :unbalanced_exits(_, _, _) => "unbalanced exits"
    :missing_in_next_round(_, _) => "missing in the next round"
    :leaked_temporary(_) => "leaked temporary"
    :uncopyable_copied(_) => "uncopyable copied"
    :unmarked(_) => "unmarked"
    :not_owned(_) => "not owned"
  }
}

// Returns the kind of verdict that the checker gives, or none if the model doesn't bear it out.
fn confirmed_verdict(function: Function) -> Text? {
  runs = try_every_path(function)
  harms = runs.flat_map(run => run.harms)
  verify(function) catch e {
    match e {
      // These are refused whatever their paths do.
      Malformed(:mixed_arms(_) | :duplicate_parameter(_)) => return "meaningless"
      Malformed(:unknown_variable(name)) if harms.has(:unknown(name)) => return "unknown"
      Violation(found) if harms.has(:violation(found)) => return case_of(found)
      Violation(found) if not harms.is_empty() and shows_imbalance(runs, found) =>
        return case_of(found)
      else => return none
    }
  }

  if harms.is_empty() { "safe" } else { none }
}

test "a damaged tree passes if every path is safe, and else the report is true of some path" {
  set_time_limit(120s)

  var verdicts = Map<Text, Int>(), safe_with_uncopyables = 0
  for text in damaged_texts(seeds) {
    verdict = confirmed_verdict(parse(text)) else panic("the model disagrees about:\n{text}")
    verdicts.increment(verdict)
    if verdict == "safe" and text.contains("uncopyable") { safe_with_uncopyables += 1 }
  }

  expect verdicts.values().sum() > 10_000

  // The eight kinds of violation and the three other verdicts all came up often.
  expect verdicts.size == 11 and verdicts.all((_, count) => count >= 50)
  expect verdicts["safe"] > seeds / 4 and safe_with_uncopyables > seeds / 4
  expect verdicts.values().sum() - verdicts["safe"] - verdicts["meaningless"] > seeds
}
