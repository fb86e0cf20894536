// The proofs are only as good as the machine, so this runs it beside the tests' own model.
import ./ownership { Malformed, parse, verify }
import ./tests/slips { damaged_texts }
import ./tests/model { try_every_path }

// The model goes through at most two rounds of a loop.
fn compare(function: Function, choices: [Int], is_harmless: Bool) {
  tested claim (run_function(function, choices, 2) succeeds) == is_harmless
}

// The machine refuses such an exit, but the model only minds if it drops a value.
fn jumps_out(function: Function) -> Bool {
  verify(function) catch e { return e is Malformed(:jumps_out(_)) }
  false
}

test "the machine fails on just the paths where the model finds harm" {
  has_loops = each(false, true)
  var harmless = 0, harmful = 0
  for text in damaged_texts(seeds: 300, has_loops: has_loops) {
    function = parse(text)
    if jumps_out(function) { continue }
    for run in try_every_path(function) {
      // The machine may follow such a path further than the model did.
      if run.is_cut_short and run.harms.is_empty() { continue }

      compare(function, run.choices, run.harms.is_empty())
      if run.harms.is_empty() { harmless += 1 } else { harmful += 1 }
    }
  }

  expect harmless > 1000 and harmful > 1000
}
