// Places and writes out trees of the shapes that would show work that's quadratic or exponential,
// or a stack that runs out too soon. Each takes under two seconds.
import ownership { format, parse, place, verify, without_annotations }

const length = 100_000
const depth = 30_000

// Many values are alive across many branches, so there are 2^length paths.
fn long_function() -> Text {
  var text = ""
  for i in 0..length { text.add("let v{i} = f(&x); ") }
  for i in 0..length {
    text.add("let x = match &v{i} \{ a => \{ g(x, v{i}) } b => \{ h(&k(&x)) } }; ")
  }

  text + "x"
}

fn many_arguments() -> Text { "f({"&x, x, &g(), ".repeat(length)}x)" }

fn many_arms() -> Text { "match &x \{ {`a => { x } b => { f() } `.repeat(length)}}" }

fn nested_calls() -> Text { "{"f(&x, ".repeat(depth)}x{")".repeat(depth)}" }

// Every temporary's name is in scope at the innermost call.
fn nested_temporaries() -> Text { "{"f(&g(), ".repeat(depth)}x{")".repeat(depth)}" }

fn nested_blocks() -> Text { "{`{ let x = f(&x); `.repeat(depth)}x{" }".repeat(depth)}" }

fn else_if_chain() -> Text {
  "{`match &x { a => { f() } b => { `.repeat(depth)}x{"} }".repeat(depth)}"
}

// Each level makes a value that lives until the innermost call.
fn nested_lone_arms() -> Text {
  var text = "", arguments = ""
  for i in 0..depth {
    text.add("let v{i} = f(); match &x \{ a => \{ ")
    arguments.add("v{i}, ")
  }

  "{text}g({arguments}x){"} }".repeat(depth)}"
}

fn try_shape(title: Str, body: Str) {
  function = parse("fn(x) \{ {body} }", depth_limit: depth + 2)
  start = Clock.monotonic()
  annotated = place(function)
  text = format(annotated)
  elapsed = Clock.monotonic() - start
  Console.print("{title}: {elapsed}, {body.size} bytes in and {text.size} out")
  if without_annotations(annotated) != function { panic("the program changed") }
  if elapsed > 20s { panic("placing or writing is far slower than it was") }
  if text.size > 20 * body.size { panic("the text has outgrown the tree") }

  read_back = parse(text, depth_limit: depth + 2)
  verify(read_back)
  if format(read_back) != text { panic("the text reads back as another tree") }
}

fn main() {
  try_shape("a long function", long_function())
  try_shape("many arguments", many_arguments())
  try_shape("many arms", many_arms())
  try_shape("nested calls", nested_calls())
  try_shape("nested temporaries", nested_temporaries())
  try_shape("nested blocks", nested_blocks())
  try_shape("an else-if chain", else_if_chain())
  try_shape("nested lone arms", nested_lone_arms())
}
