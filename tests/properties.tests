// The rules in NOTES.md, tried on random trees.
import ownership {
  Conflict, Conflicts, Function, Malformed, Site, format, parse, place, verify, without_annotations,
}
import ./model { Entry, Run, run_every_path, try_every_path }
import ./random_trees { Sort, makes_uncopyable, random_function, refused_exit, usable_seeds }

const seeds = 2000

test "annotating doesn't change the program" {
  sort = each(Sort.all)
  for seed in usable_seeds(seeds, sort) {
    function = random_function(seed, sort: sort)
    expect without_annotations(place(function)) == function
  }
}

test "an annotated tree can be written, read back and verified" {
  sort = each(Sort.all)
  for seed in usable_seeds(seeds, sort) {
    text = format(place(random_function(seed, sort: sort)))
    expect format(parse(text)) == text
    verify(parse(text))
  }
}

// A point in the log of each path that begins with these choices.
type Point = (List<Int>, Size)

// The variables that some path uses after each point where it logs what's held or no longer lent.
fn needs(runs: [Run]) -> Map<Point, Set<Site>> {
  var needed = Map<Point, Set<Site>>()
  for run in runs {
    var later = Set<Site>()
    for point, entry in reverse run.log {
      if entry is :used(variable, _) { later.add(variable) }
      if entry is :declared(variable) { later.swap_remove(variable) }
      :holding(_, choices_made) | :unlent(_, _, choices_made) = entry else continue
      needed.get_or_insert((copy run.choices[..choices_made], point), Set()).add_all(later)
    }
  }

  needed
}

// The log has what's held at each operation and move, and on both sides of each copy. So this finds
// a needless copy as well as a late release.
fn is_wasteful(runs: [Run]) -> Bool {
  needed = needs(runs)
  for run in runs {
    for point, entry in run.log {
      // Later rounds repeat the same annotations, but their paths onward may be cut short.
      if entry is :continued { break }

      :holding(variables, choices_made) = entry else continue
      used = needed[(copy run.choices[..choices_made], point)]
      if not variables.all(variable => used.has(variable)) { return true }
    }
  }

  false
}

test "every path is safe, and none holds a value that can't be needed again" {
  set_time_limit(120s)

  sort = each(Sort.all)
  for seed in usable_seeds(seeds, sort) {
    expect not is_wasteful(run_every_path(place(random_function(seed, sort: sort))))
  }
}

test "the model notices waste" {
  text = each(
    `fn(x) { f(copy x) [release x] }`,
    `fn(x) { f(g(&x), h()) [release x] }`,
    `fn(x, n: plain) { match n { a => { move x } b => { f() [release x] } } }`,
    `fn(x) { loop () { continue() } }`,
    `fn(x) { loop () { break f(copy x) [release x] } }`,
  )

  expect is_wasteful(run_every_path(parse(text)))
}

// The exits of a bare tree that no annotations could make safe and free of waste. Each drops an
// earlier value, or leaves one that was lent until then and that no path needs again.
fn stranding_exits(runs: [Run]) -> Set<Site> {
  needed = needs(runs)
  var exits = Set<Site>()
  for run in runs {
    for harm in run.harms {
      if harm is :dropped_operand(exit) { exits.add(exit) }
    }

    for point, entry in run.log {
      if entry is :continued { break }

      :unlent(variable, exit, choices_made) = entry else continue
      if not needed[(copy run.choices[..choices_made], point)].has(variable) { exits.add(exit) }
    }
  }

  exits
}

test "an exit is refused only if it would leak a value or release one that's lent" {
  set_time_limit(120s)

  var refused = 0, past_loans = 0
  for seed in 0..2 * seeds {
    function = random_function(seed, sort: :exits_in_arguments)
    runs = try_every_path(function)
    exits = stranding_exits(runs)
    if refused_exit(function) is some(exit) {
      expect exits.has(exit)
      refused += 1
    } else {
      expect exits.size == 0
      if runs.any(run => run.log.any(entry => entry is :unlent(_, _, _))) { past_loans += 1 }
    }
  }

  expect seeds / 4 < refused < seeds and past_loans > 100
}

fn conflicts_in(function: Function) -> List<Conflict> {
  annotated = place(function) catch Conflicts(found) { return found.all }
  _ = run_every_path(annotated)
  []
}

// Whether this run consumes a variable at the conflict's first site, and has its next use at the
// second. `lent` has the declarations of the borrowed parameters.
fn shows_conflict(run: Run, conflict: Conflict, lent: [Site]) -> Bool {
  for point, entry in run.log {
    :used(variable, at) = entry else continue
    if at != conflict.consumed.site { continue }
    if lent.has(variable) {
      return conflict.needed_at == variable and not conflict.is_in_later_round
    }

    rest = run.log[point + 1..]
    next = rest.find_where(later => later is :used(used, _) and used == variable) else {
      // The loan is still open as the path goes round forever.
      return run.is_cut_short and run.open_loans.has((variable, conflict.needed_at))
    }

    if rest[next] == Entry.used(variable, conflict.needed_at)
        and rest[..next].has(:continued) == conflict.is_in_later_round {
      return true
    }
  }

  false
}

test "the conflicts are just the copies that an uncopyable value would reach" {
  set_time_limit(120s)

  sort = each(Sort.all)
  var refused = 0, malformed = 0, later = 0
  for seed in usable_seeds(seeds, sort) {
    runs = run_every_path(place(random_function(seed, sort: sort)))
    var expected = Set<Site>()
    for entry in runs.flat_map(run => run.log) {
      if entry is :copied(at, origin) and makes_uncopyable(origin) { expected.add(at) }
    }

    function = random_function(seed, has_uncopyables: true, sort: sort)
    lent = function.parameters.filter(given => given.mode is :borrow).map(given => given.name.site)
    conflicts = conflicts_in(function) catch Malformed(:wrong_kind(_, _, :copyable, :uncopyable)) {
      malformed += 1
      continue
    }

    later += conflicts.count(conflict => conflict.is_in_later_round)
    expect conflicts.map(conflict => conflict.consumed.site) == expected.keys().sorted()
    expect conflicts.all(conflict => runs.any(run => shows_conflict(run, conflict, lent)))
    if not conflicts.is_empty() { refused += 1 }
  }

  expect seeds / 5 < refused < seeds * 4 / 5
  expect if sort is not :branches {
    malformed < seeds / 10 and later > 50
  } else {
    malformed + later == 0
  }
}
