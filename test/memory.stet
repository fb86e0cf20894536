// Memory has to grow with the size of the annotated tree, and not with its depth times its values.
import ownership { format, parse, place, verify }
import tasks
import unix { Process }

const depth = 990
const value_count = 10_000

fn all_values(before: Str = "", after: Str = "") -> Text {
  List.filled_by(value_count, i => "{before}v{i}{after}").join(", ")
}

fn loops_around_call(kind: Str, annotation: Str = "") -> Text {
  opening = `loop () { `.repeat(depth)
  "fn({all_values(after: kind)}) \{ {opening}g({all_values(annotation)}){" }".repeat(depth)} }"
}

fn try_loops_around_call(kind: Str, annotation: Str) {
  annotated = place(parse(loops_around_call(kind), depth_limit: 1000))
  expected = parse(loops_around_call(kind, annotation), depth_limit: 1000)
  verify(expected)
  if format(annotated) != format(expected) { panic("the annotations are wrong") }

  :ok(_, _, peak) = Process.resource_usage() else panic("the memory can't be measured")
  Console.print("loops around values{kind}: a peak of {peak / 1_000_000} MB")
  if peak > 150_000_000 { panic("nested loops take too much memory") }
}

// The ways for one loop to hold the next that need no annotation for each value, as the text before
// it and after it. They differ in what's needed after the inner loop, and in the arms around it.
const nestings: List<(Text, Text)> = [
  (`loop () { let r = `, `; break r }`),
  (`loop (y = k()) { match c { a => { continue(y) } b => { `, ` } } }`),
  (`loop () { match c { a => { `, ` } b => { continue() } } }`),
  (`loop () { match c { a => { continue() } b => { break `, ` } } }`),
  (`loop () { let r = match c { a => { k() } b => { break `, ` } }; continue() }`),
  (`loop () { let r = `, `; match c { a => { continue() } b => { r } } }`),
  (`loop () { loop (y = `, `) { y } }`),
  (`loop () { let r = loop () { match c { a => { k() } b => { `, ` } } }; continue() }`),
]

fn fits(nesting: (Text, Text), innermost: Str) -> Bool {
  body = "{nesting.0.repeat(depth / 3)}{innermost}{nesting.1.repeat(depth / 3)}"
  function = parse("fn(c: plain, {all_values()}) \{ {body} }", depth_limit: 1000)

  // That's less than a list of the values at each level would take. `place` runs the checker too.
  tasks.isolated(limits: tasks.Limits { memory: 20 << 20 }, () => {
    _ = place(function)
  }) catch tasks.StopReport(report) {
    Console.print("{nesting.0}…{nesting.1}: {report}")
    return false
  }

  true
}

fn try_nestings() {
  call = "g({all_values()})"
  results =
    nestings.map(nesting => fits(nesting, call)) + [fits((`loop () { `, ` }`), "return {call}")]
  if results.has(false) { panic("some nested loops take too much memory") }
}

fn main() {
  try_nestings()
  try_loops_around_call(": plain", "")
  try_loops_around_call(": copyable", "move ")
}
