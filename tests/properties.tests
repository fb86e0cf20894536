// The rules in NOTES.md, tried on random trees.
import ownership {
  Conflict, Conflicts, Function, Malformed, Site, format, parse, place, verify, without_annotations,
}
import ./model { Entry, Run, run_every_path }
import ./random_trees { makes_uncopyable, random_function }

const seeds = 2000

test "annotating doesn't change the program" {
  has_loops = each(false, true)
  for seed in 0..seeds {
    function = random_function(seed, has_loops: has_loops)
    expect without_annotations(place(function)) == function
  }
}

test "an annotated tree can be written, read back and verified" {
  has_loops = each(false, true)
  for seed in 0..seeds {
    text = format(place(random_function(seed, has_loops: has_loops)))
    expect format(parse(text)) == text
    verify(parse(text))
  }
}

// A point in the log of each path that begins with these choices.
type Point = (List<Int>, Size)

// The variables that some path uses after each point where it logs what's held.
fn needs(runs: [Run]) -> Map<Point, Set<Site>> {
  var needed = Map<Point, Set<Site>>()
  for run in runs {
    var later = Set<Site>()
    for point, entry in reverse run.log {
      if entry is :used(variable, _) { later.add(variable) }
      :holding(_, choices_made) = entry else continue
      needed.get_or_insert((copy run.choices[..choices_made], point), Set()).add_all(later)
    }
  }

  needed
}

// The log has what's held at each operation and move, and on both sides of each copy. So this finds
// a needless copy as well as a late release.
fn is_wasteful(runs: [Run]) -> Bool {
  needed = needs(runs)
  for run in runs {
    for point, entry in run.log {
      // Later rounds repeat the same annotations, but their paths onward may be cut short.
      if entry is :continued { break }

      :holding(variables, choices_made) = entry else continue
      used = needed[(copy run.choices[..choices_made], point)]
      if not variables.all(variable => used.has(variable)) { return true }
    }
  }

  false
}

test "every path is safe, and none holds a value that can't be needed again" {
  set_time_limit(120s)

  has_loops = each(false, true)
  for seed in 0..seeds {
    expect not is_wasteful(run_every_path(place(random_function(seed, has_loops: has_loops))))
  }
}

test "the model notices waste" {
  text = each(
    `fn(x) { f(copy x) [release x] }`,
    `fn(x) { f(g(&x), h()) [release x] }`,
    `fn(x, n: plain) { match n { a => { move x } b => { f() [release x] } } }`,
    `fn(x) { loop () { continue() } }`,
    `fn(x) { loop () { break f(copy x) [release x] } }`,
  )

  expect is_wasteful(run_every_path(parse(text)))
}

fn conflicts_in(function: Function) -> List<Conflict> {
  annotated = place(function) catch Conflicts(found) { return found.all }
  _ = run_every_path(annotated)
  []
}

// Whether this run consumes a variable at the conflict's first site, and has its next use at the
// second. `lent` has the declarations of the borrowed parameters.
fn shows_conflict(run: Run, conflict: Conflict, lent: [Site]) -> Bool {
  for point, entry in run.log {
    :used(variable, at) = entry else continue
    if at != conflict.consumed.site { continue }
    if lent.has(variable) {
      return conflict.needed_at == variable and not conflict.is_in_later_round
    }

    rest = run.log[point + 1..]
    next = rest.find_where(later => later is :used(used, _) and used == variable) else {
      // The loan is still open as the path goes round forever.
      return run.is_cut_short and run.open_loans.has((variable, conflict.needed_at))
    }

    if rest[next] == Entry.used(variable, conflict.needed_at)
        and rest[..next].has(:continued) == conflict.is_in_later_round {
      return true
    }
  }

  false
}

test "the conflicts are just the copies that an uncopyable value would reach" {
  set_time_limit(120s)

  has_loops = each(false, true)
  var refused = 0, malformed = 0, later = 0
  for seed in 0..seeds {
    runs = run_every_path(place(random_function(seed, has_loops: has_loops)))
    var expected = Set<Site>()
    for entry in runs.flat_map(run => run.log) {
      if entry is :copied(at, origin) and makes_uncopyable(origin) { expected.add(at) }
    }

    function = random_function(seed, has_uncopyables: true, has_loops: has_loops)
    lent = function.parameters.filter(given => given.mode is :borrow).map(given => given.name.site)
    conflicts = conflicts_in(function) catch Malformed(:wrong_kind(_, _, :copyable, :uncopyable)) {
      malformed += 1
      continue
    }

    later += conflicts.count(conflict => conflict.is_in_later_round)
    expect conflicts.map(conflict => conflict.consumed.site) == expected.keys().sorted()
    expect conflicts.all(conflict => runs.any(run => shows_conflict(run, conflict, lent)))
    if not conflicts.is_empty() { refused += 1 }
  }

  expect seeds / 5 < refused < seeds * 4 / 5
  expect if has_loops { malformed < seeds / 10 and later > 50 } else { malformed + later == 0 }
}
