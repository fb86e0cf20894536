// The proofs are only as good as the machine, so this runs it beside the tests' own model.
import ./ownership { parse }
import ./tests/random_trees { Sort }
import ./tests/slips { damaged_texts }
import ./tests/model { try_every_path }

// The model goes through at most two rounds of a loop.
fn compare(function: Function, choices: [Int], is_harmless: Bool) {
  tested claim (run_function(function, choices, 2) succeeds) == is_harmless
}

fn compare_paths(seeds: Int, sort: Sort) {
  var harmless = 0, harmful = 0
  for text in damaged_texts(seeds, sort) {
    function = parse(text)
    for run in try_every_path(function) {
      // The machine may follow such a path further than the model did.
      if run.is_cut_short and run.harms.is_empty() { continue }

      compare(function, run.choices, run.harms.is_empty())
      if run.harms.is_empty() { harmless += 1 } else { harmful += 1 }
    }
  }

  if harmless <= 1000 or harmful <= 1000 { panic("too few paths of one sort were compared") }
}

test "the machine fails on just the paths where the model finds harm" {
  compare_paths(seeds: 300, sort: :branches)
}

// These have more paths each, and one test checks its claims on only so many calls.
test "the same, with loops and exits" { compare_paths(seeds: 130, sort: :loops) }

test "the same, with exits in arguments" { compare_paths(seeds: 100, sort: :exits_in_arguments) }

test "an exit from an argument does harm just if it drops a value or gives up one that's lent" {
  (is_harmless, earlier, exit, after) = each(
    (true, "n", "return move x", "move x"),
    (true, "&p", "release x; return copy p", "move x"),
    (true, "&x", "break g()", "move x"),
    (true, "&x", "continue()", "move x"),
    (false, "g()", "return move x", "move x"),
    (false, "copy x", "break g()", "move x"),
    (false, "copy p", "continue()", "move x"),
    (false, "&g() as t", "break g()", "move x"),
    (false, "&x", "return g()", "move x"),
    (false, "&x", "return move x", "move x"),
    (false, "&x", "release x; break g()", "g()"),
  )

  call = "f({earlier}, match n \{ leaves => \{ {exit} } stays => \{ g() } })"
  function = parse("fn(x, &p, n: plain) \{ let r = loop () \{ {call} }; h(move r, {after}) }")
  leaving = try_every_path(function).filter(run => run.choices[0] == 0 and not run.is_cut_short)
  expect leaving is [run] and run.harms.is_empty() == is_harmless
  compare(function, leaving[0].choices, is_harmless)
}
