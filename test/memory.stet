// Memory has to grow with the size of the annotated tree, and not with its depth times its values.
import ownership { format, parse, place, verify }
import unix { Process }

const depth = 990
const value_count = 10_000

fn all_values(before: Str = "", after: Str = "") -> Text {
  List.filled_by(value_count, i => "{before}v{i}{after}").join(", ")
}

fn loops_around_call(kind: Str, annotation: Str = "") -> Text {
  opening = `loop () { `.repeat(depth)
  "fn({all_values(after: kind)}) \{ {opening}g({all_values(annotation)}){" }".repeat(depth)} }"
}

fn try_loops_around_call(kind: Str, annotation: Str) {
  annotated = place(parse(loops_around_call(kind), depth_limit: 1000))
  expected = parse(loops_around_call(kind, annotation), depth_limit: 1000)
  verify(expected)
  if format(annotated) != format(expected) { panic("the annotations are wrong") }

  :ok(_, _, peak) = Process.resource_usage() else panic("the memory can't be measured")
  Console.print("loops around values{kind}: a peak of {peak / 1_000_000} MB")
  if peak > 150_000_000 { panic("nested loops take too much memory") }
}

fn main() {
  try_loops_around_call(": plain", "")
  try_loops_around_call(": copyable", "move ")
}
