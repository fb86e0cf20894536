// The rules in NOTES.md, tried on random trees.
import ownership { format, parse, place, verify, without_annotations }
import ./random_trees { random_function }

const seeds = 2000

test "annotating doesn't change the program" {
  for seed in 0..seeds {
    function = random_function(seed, [:copyable])
    expect without_annotations(place(function)) == function
  }
}

test "an annotated tree can be written, read back and verified" {
  for seed in 0..seeds {
    text = format(place(random_function(seed, [:copyable])))
    expect format(parse(text)) == text
    verify(parse(text))
  }
}
