// The rules in NOTES.md, tried on random trees.
import ownership {
  Conflict, Conflicts, Function, Site, format, parse, place, verify, without_annotations,
}
import ./model { Entry, Run, run_every_path }
import ./random_trees { makes_uncopyable, random_function }

const seeds = 2000

test "annotating doesn't change the program" {
  for seed in 0..seeds {
    function = random_function(seed)
    expect without_annotations(place(function)) == function
  }
}

test "an annotated tree can be written, read back and verified" {
  for seed in 0..seeds {
    text = format(place(random_function(seed)))
    expect format(parse(text)) == text
    verify(parse(text))
  }
}

// Whether some path that agrees with this run up to a point in its log uses the variable afterward.
fn is_needed(variable: Site, runs: [Run], choices: [Int], point: Size) -> Bool {
  runs.any(run => {
    run.choices.first_items(choices.size) == choices
      and run.log[point..].any(entry => entry is :used(used, _) and used == variable)
  })
}

// The log has what's held at each operation and move, and on both sides of each copy. So this finds
// a needless copy as well as a late release.
fn is_wasteful(runs: [Run]) -> Bool {
  for run in runs {
    for point, entry in run.log {
      :holding(variables, choices_made) = entry else continue
      choices = run.choices[..choices_made]
      if not variables.all(variable => is_needed(variable, runs, choices, point)) { return true }
    }
  }

  false
}

test "every path is safe, and none holds a value that can't be needed again" {
  for seed in 0..seeds {
    expect not is_wasteful(run_every_path(place(random_function(seed))))
  }
}

test "the model notices waste" {
  text = each(
    `fn(x) { f(copy x) [release x] }`,
    `fn(x) { f(g(&x), h()) [release x] }`,
    `fn(x, n: plain) { match n { a => { move x } b => { f() [release x] } } }`,
  )

  expect is_wasteful(run_every_path(parse(text)))
}

fn conflicts_in(function: Function) -> List<Conflict> {
  annotated = place(function) catch Conflicts(found) { return found.all }
  _ = run_every_path(annotated)
  []
}

// Whether this run consumes a variable at the conflict's first site, and has its next use at the
// second. `lent` has the declarations of the borrowed parameters.
fn shows_conflict(run: Run, conflict: Conflict, lent: [Site]) -> Bool {
  for point, entry in run.log {
    if entry is :used(variable, at) and at == conflict.consumed.site {
      if lent.has(variable) { return conflict.needed_at == variable }
      next = run.log[point + 1..].first_where(later => later is :used(used, _) and used == variable)
      return next == Entry.used(variable, conflict.needed_at)
    }
  }

  false
}

test "the conflicts are just the copies that an uncopyable value would reach" {
  var refused = 0
  for seed in 0..seeds {
    runs = run_every_path(place(random_function(seed)))
    var expected = Set<Site>()
    for entry in runs.flat_map(run => run.log) {
      if entry is :copied(at, origin) and makes_uncopyable(origin) { expected.add(at) }
    }

    function = random_function(seed, has_uncopyables: true)
    lent = function.parameters.filter(given => given.mode is :borrow).map(given => given.name.site)
    conflicts = conflicts_in(function)
    expect conflicts.map(conflict => conflict.consumed.site) == expected.keys().sorted()
    expect conflicts.all(conflict => runs.any(run => shows_conflict(run, conflict, lent)))
    if not conflicts.is_empty() { refused += 1 }
  }

  expect seeds / 5 < refused < seeds * 4 / 5
}
