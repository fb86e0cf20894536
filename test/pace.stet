// Times pairs of deep trees that should take about as long as each other.
import ownership { Function, format, parse, place, verify }
import unix { Process }
import /tests/shapes { each_of }

const depth = 30_000

// This counts only time on the processor, so that a busy machine doesn't fail a test.
fn time_used() -> Duration {
  :ok(user, system, _) = Process.resource_usage() else panic("the time can't be measured")
  Duration.from_ms((user + system) / 1000)
}

// Returns how long the work took, and what it failed with, if anything.
fn timed<E: Shown>(work: fn() fails E) -> (Duration, Text) {
  start = time_used()
  var report = ""
  work() catch e { report = "{e}" }
  (time_used() - start, report)
}

fn keeps_pace(title: Str, time: Duration, usual: Duration) -> Bool {
  is_in_time = time <= usual * 4 + 200ms
  Console.print("{if is_in_time { "ok" } else { "TOO SLOW" }}: {title}: {time} against {usual}")
  is_in_time
}

fn read(text: Str) -> Function { parse(text, depth_limit: depth + 10) }

// The function is timed against its twin whose values can all be copied.
fn conflicts_keep_pace(title: Str, text: Str, expected: Str, is_alone: Bool = true) -> Bool {
  function = read(text)
  twin = read(text.replace("uncopyable", "copyable"))
  (usual, refusal) = timed(() => { _ = place(twin) })
  (time, report) = timed(() => { _ = place(function) })
  if refusal != "" { panic("{title}: the twin was refused: {refusal}") }
  (first, others) = report.cut('\n')
  if first != expected or (is_alone and others is not none) {
    panic("{title}: the report is wrong: {report}")
  }

  keeps_pace(title, time, usual)
}

fn conflict(name: Str, consumed: Int, needed: Int) -> Text {
  "site {consumed}: '{name}' can't be copied, but it's consumed here and still needed at site {needed}"
}

fn first_arms(levels: Size, innermost: Str) -> Text {
  `fn(c: plain, u: uncopyable) { let z = f(u); `
    + "{`match c { a => { `.repeat(levels)}{innermost}{` } b => { f(u) } }`.repeat(levels)} }"
}

fn many_arms(count: Size) -> Text { "match c \{ {`a => { f(u) } `.repeat(count)}}" }

fn loops_around_arms() -> Text {
  `fn(c: plain, u: uncopyable, w: uncopyable) { let z = f(w, w); `
    + "{`loop () { `.repeat(depth)}{many_arms(depth)}{" }".repeat(depth)} }"
}

// Ways to nest, as the text before the next level and after it. They put a use of `u` on the paths
// from that level, or in another arm, or where a `break` skips it.
const nestings: List<(Text, Text)> = [
  (`match c { a => { `, ` } b => { f(u) } }`),
  (`match c { a => { f(u) } b => { `, ` } d => { return f(u) } }`),
  (`loop () { `, ` }`),
  (`loop () { let r = match c { a => { k() } b => { break `, ` } }; f(u) }`),
  (`loop () { match c { a => { continue() } b => { `, ` } } }`),
  (`loop () { let r = `, `; match c { a => { continue() } b => { r } } }`),
  (`{ let r = `, `; f(r, u) }`),
]

fn nest_keeps_pace(outer: (Text, Text), inner: (Text, Text)) -> Bool {
  (opening, closing) = (outer.0 + inner.0, inner.1 + outer.1)
  text = `fn(c: plain, u: uncopyable, w: uncopyable) { let z = f(w, w); `
    + "{opening.repeat(3000)}{many_arms(6000)}{closing.repeat(3000)} }"
  conflicts_keep_pace("{opening}…{closing}", text, conflict("w", 55, 58), is_alone: false)
}

// A loop that lends some values, and then has as many nested branches. The innermost may begin with
// the releases that `place` should add.
fn guarded(count: Size, nesting: (Text, Text), is_annotated: Bool) -> Text {
  releases = if is_annotated { each_of(count, i => "release v{count - 1 - i}; ") } else { "" }
  "fn(c: plain{each_of(count, i => ", v{i}")}) \{ loop () \{ "
    + "let k = g({each_of(count, i => "&v{i}, ").trim_suffix(", ")}): plain; "
    + "{nesting.0.repeat(count)}{releases}f(){nesting.1.repeat(count)} } }"
}

// Each branch has these arms before and after the one that the next is in.
fn between(before: Str, after: Str) -> (Text, Text) {
  ("match c \{ {before} b => \{ ", " } {after} }")
}

fn time_to_place(count: Size, nesting: (Text, Text)) -> Duration {
  function = read(guarded(count, nesting, false))
  expected = read(guarded(count, nesting, true))
  start = time_used()
  annotated = place(function)
  verify(expected)
  time = time_used() - start
  if format(annotated) != format(expected) { panic("the annotations are wrong") }
  time
}

fn placing_keeps_pace() -> Bool {
  arm = `a => { continue() }`
  time = time_to_place(15_000, between("", arm))
  keeps_pace("a continue in each last arm", time, time_to_place(15_000, between(arm, "")))
}

// Arms that never yield, and that may keep all of the values.
const leaving_arms: List<Text> = [
  `a => { continue() }`,
  `a => { loop () { continue() } }`,
  `a => { match c { a => { continue() } b => { continue() } } }`,
]

fn time_to_verify(text: Str) -> Duration {
  function = read(text)
  (time, report) = timed(() => verify(function))
  if report != "" { panic("the verdict is wrong: {report}") }
  time
}

// The arm that yields is timed as the first of three and in the middle, against being the last.
fn checking_keeps_pace(arm: Str) -> List<Bool> {
  usual = time_to_verify(guarded(5000, between("{arm} {arm}", ""), true))
  [between("", "{arm} {arm}"), between(arm, arm)].map(nesting => {
    keeps_pace("{nesting.0}…{nesting.1}", time_to_verify(guarded(5000, nesting, true)), usual)
  })
}

// The outermost `continue` is without one value. It may come after all the other branches.
fn time_to_refuse(nesting: (Text, Text), is_last: Bool) -> Duration {
  arms = guarded(15_000, nesting, true).split_text("continue()").list()
  at = if is_last { arms.size - 1 } else { 1 }
  function =
    read("{arms[..at].join("continue()")}release v7; continue(){arms[at..].join("continue()")}")
  (time, report) = timed(() => verify(function))
  if not report.contains("'v7' has been given up") { panic("the verdict is wrong: {report}") }
  time
}

fn refusing_keeps_pace() -> Bool {
  arm = `a => { continue() }`
  time = time_to_refuse(between("", arm), is_last: true)
  keeps_pace("a slip in the last arm", time, time_to_refuse(between(arm, ""), is_last: false))
}

fn main() {
  var results: List<Bool> = [
    conflicts_keep_pace("first arms", first_arms(depth, "f()"), conflict("u", 40, 510_059)),
    conflicts_keep_pace(
      "many arms",
      first_arms(990, many_arms(100_000)),
      conflict("u", 40, 16_893),
    ),
    conflicts_keep_pace("nested loops", loops_around_arms(), conflict("w", 55, 58)),
    placing_keeps_pace(),
    refusing_keeps_pace(),
  ]

  for at, outer in nestings {
    for inner in nestings[at..] { results.push(nest_keeps_pace(outer, inner)) }
  }

  for arm in leaving_arms { results.append(checking_keeps_pace(arm)) }

  if results.has(false) { panic("some trees take far longer than their twins") }
}
