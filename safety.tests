// The proofs are only as good as the machine, so this runs it beside the tests' own model.
import ./ownership { Malformed, parse, verify }
import ./tests/slips { damaged_texts }
import ./tests/model { try_every_path }

// The model goes through at most two rounds of a loop.
fn compare(function: Function, choices: [Int], is_harmless: Bool) {
  tested claim (run_function(function, choices, 2) succeeds) == is_harmless
}

// The machine refuses such an exit, but the model only minds if it drops a value.
fn jumps_out(function: Function) -> Bool {
  verify(function) catch e { return e is Malformed(:jumps_out(_)) }
  false
}

fn compare_paths(seeds: Int, has_loops: Bool) {
  var harmless = 0, harmful = 0
  for text in damaged_texts(seeds, has_loops) {
    function = parse(text)
    if jumps_out(function) { continue }
    for run in try_every_path(function) {
      // The machine may follow such a path further than the model did.
      if run.is_cut_short and run.harms.is_empty() { continue }

      compare(function, run.choices, run.harms.is_empty())
      if run.harms.is_empty() { harmless += 1 } else { harmful += 1 }
    }
  }

  if harmless <= 1000 or harmful <= 1000 { panic("too few paths of one sort were compared") }
}

test "the machine fails on just the paths where the model finds harm" {
  compare_paths(seeds: 300, has_loops: false)
}

// These have more paths each, and one test checks its claims on only so many calls.
test "the same, with loops and exits" { compare_paths(seeds: 130, has_loops: true) }
