// Memory has to grow with the size of the annotated tree, and not with its depth times its values.
// `place` runs the checker too, so this covers both.
import ownership { format, parse, place }
import tasks

const depth = 990
const value_count = 10_000

fn all_values(before: Str = "", after: Str = "") -> Text {
  List.filled_by(value_count, i => "{before}v{i}{after}").join(", ")
}

fn loops_around_call(kind: Str, annotation: Str = "") -> Text {
  opening = `loop () { `.repeat(depth)
  "fn({all_values(after: kind)}) \{ {opening}g({all_values(annotation)}){" }".repeat(depth)} }"
}

// The limit is less than a list of the values at each level would take.
fn fits(title: Str, work: fn()) -> Bool {
  tasks.isolated(limits: tasks.Limits { memory: 20 << 20 }, work) catch tasks.StopReport(report) {
    Console.print("{title}: {report}")
    return false
  }

  true
}

fn annotated_text(text: Str) -> Text {
  format(place(parse(text, depth_limit: 1000))) catch e { panic("{e}") }
}

fn loops_around_call_fit(kind: Str, annotation: Str) -> Bool {
  expected = format(parse(loops_around_call(kind, annotation), depth_limit: 1000))
  fits("loops around values{kind}", () => {
    if annotated_text(loops_around_call(kind)) != expected { panic("the annotations are wrong") }
  })
}

// The ways for one loop to hold the next that need no annotation for each value, as the text before
// it and after it. They differ in what's needed after the inner loop, and in the arms around it.
const nestings: List<(Text, Text)> = [
  (`loop () { let r = `, `; break r }`),
  (`loop (y = k()) { match c { a => { continue(y) } b => { `, ` } } }`),
  (`loop () { match c { a => { `, ` } b => { continue() } } }`),
  (`loop () { match c { a => { continue() } b => { break `, ` } } }`),
  (`loop () { let r = match c { a => { k() } b => { break `, ` } }; continue() }`),
  (`loop () { let r = `, `; match c { a => { continue() } b => { r } } }`),
  (`loop () { loop (y = `, `) { y } }`),
  (`loop () { let r = loop () { match c { a => { k() } b => { `, ` } } }; continue() }`),
]

fn nest_fits(nesting: (Text, Text), innermost: Str) -> Bool {
  body = "{nesting.0.repeat(depth / 3)}{innermost}{nesting.1.repeat(depth / 3)}"
  fits("{nesting.0}…{nesting.1}", () => {
    _ = annotated_text("fn(c: plain, {all_values()}) \{ {body} }")
  })
}

fn main() {
  call = "g({all_values()})"
  var results = nestings.map(nesting => nest_fits(nesting, call))
  results.push(nest_fits((`loop () { `, ` }`), "return {call}"))
  results.push(loops_around_call_fit(": plain", ""))
  results.push(loops_around_call_fit(": copyable", "move "))
  if results.has(false) { panic("some nested loops weren't placed within the limit") }
}
