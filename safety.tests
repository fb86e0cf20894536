// The proofs are only as good as the machine, so this runs it beside the tests' own model.
import ./ownership { parse }
import ./tests/slips { damaged_texts }
import ./tests/model { try_every_path }

fn compare(function: Function, choices: [Int], is_harmless: Bool) {
  tested claim (run_function(function, choices) succeeds) == is_harmless
}

test "the machine fails on just the paths where the model finds harm" {
  var harmless = 0, harmful = 0
  for text in damaged_texts(seeds: 300, has_loops: false) {
    function = parse(text)
    for run in try_every_path(function) {
      compare(function, run.choices, run.harms.is_empty())
      if run.harms.is_empty() { harmless += 1 } else { harmful += 1 }
    }
  }

  expect harmless > 1000 and harmful > 1000
}
