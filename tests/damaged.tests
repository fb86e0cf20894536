// Compares the checker with the model, on placed trees that have had a slip or two made in them.
import ownership { Conflicts, Function, Malformed, Violation, format, parse, place, verify }
import random
import ./model { Run, try_every_path }
import ./random_trees { random_function }

const seeds = 2000

// Slips that someone might make by hand. Some leave a tree safe, as do some pairs.
const slips: List<(Text, Text)> = [
  ("move ", "copy "),
  ("copy ", "move "),
  ("move ", ""),
  ("move ", "&"),
  ("&", "move "),
  ("&", "copy "),
  ("&", "&move "),
  ("&", ""),
  (" a", " b"),
  (" b", " a"),
  ("&a", "&c"),
  ("release a;", ""),
  ("release t2;", ""),
  (" [release a]", ""),
  (" as t2", ""),
  ("let ", "release a; let "),
  ("=> \{", "=> \{ release b;"),
  ("[release ", "[release a, "),
  ("()", "() [release a]"),
  ("()", "(): uncopyable"),
  (": plain", ""),
  (": uncopyable", ""),
  ("fn(a", "fn(a: uncopyable"),
  ("fn(&a", "fn(&a: uncopyable"),
  (": plain", ": uncopyable"),
  ("move a", "a"),
  ("&a", "&\{ move a }"),
]

fn with_slip(text: Str, edit rng: random.Rng) -> Text {
  (right, wrong) = slips[rng.below(slips.size)]
  var places = List<Size>()
  for at in 0..text.size {
    if text[at..].starts_with(right) { places.push(at) }
  }

  at = rng.choice(places) else return text
  "{text[..at]}{wrong}{text[at + right.size..]}"
}

// A tree without uncopyable values, and its twin with them if that can be placed.
fn originals(seed: Int) -> List<Text> {
  copyable = format(place(random_function(seed)))
  twin = place(random_function(seed, has_uncopyables: true)) catch Conflicts(_) {
    return [copyable]
  }

  if format(twin).contains("uncopyable") { [copyable, format(twin)] } else { [copyable] }
}

// Whether the value is given up in the one arm and kept by the other, on paths that get there.
fn shows_imbalance(runs: [Run], violation: Violation) -> Bool {
  :unbalanced(name, branch, given_up_in, kept_in) = violation else return false
  arms = runs
    .flat_map(run => run.arms)
    .filter(arm => { arm.branch == branch and arm.held_before.has(name) })

  arms.any(arm => arm.label == given_up_in and not arm.held_after.has(name))
    and arms.any(arm => arm.label == kept_in and arm.held_after.has(name))
}

fn case_of(violation: Violation) -> Text {
  match violation {
    :already_given_up(_, _) => "already given up"
    :still_borrowed(_, _) => "still borrowed"
    :leaked(_) => "leaked"
    :unbalanced(_, _, _, _) => "unbalanced"
    :leaked_temporary(_) => "leaked temporary"
    :uncopyable_copied(_) => "uncopyable copied"
    :unmarked(_) => "unmarked"
    :not_owned(_) => "not owned"
  }
}

// Returns the kind of verdict that the checker gives, or none if the model doesn't bear it out.
fn confirmed_verdict(function: Function) -> Text? {
  runs = try_every_path(function)
  harms = runs.flat_map(run => run.harms)
  verify(function) catch e {
    match e {
      // These are refused whatever their paths do.
      Malformed(:mixed_arms(_) | :duplicate_parameter(_)) => return "meaningless"
      Malformed(:unknown_variable(name)) if harms.has(:unknown(name)) => return "unknown"
      Violation(found) if harms.has(:violation(found)) => return case_of(found)
      Violation(found) if not harms.is_empty() and shows_imbalance(runs, found) =>
        return case_of(found)
      else => return none
    }
  }

  if harms.is_empty() { "safe" } else { none }
}

test "a damaged tree passes if every path is safe, and else the report is true of some path" {
  set_time_limit(120s)

  var rng = random.new(1), verdicts = Map<Text, Int>(), safe_with_uncopyables = 0
  for seed in 0..seeds {
    for original in originals(seed) {
      for _ in 0..12 {
        var text = with_slip(original, edit rng)
        if rng.chance(0.5) { text = with_slip(text, edit rng) }
        if text == original { continue }

        function = parse(text) catch _ { continue }
        verdict = confirmed_verdict(function) else panic("the model disagrees about:\n{text}")
        verdicts.increment(verdict)
        if verdict == "safe" and text.contains("uncopyable") { safe_with_uncopyables += 1 }
      }
    }
  }

  // The eight kinds of violation and the three other verdicts all came up often.
  expect verdicts.size == 11 and verdicts.all((_, count) => count >= 50)
  expect verdicts["safe"] > seeds / 4 and safe_with_uncopyables > seeds / 4
  expect verdicts.values().sum() - verdicts["safe"] - verdicts["meaningless"] > seeds
}
