// Places and writes out trees of the shapes that would show work that's quadratic or exponential,
// or a stack that runs out too soon. Each takes under two seconds.
import ownership { Conflicts, Function, format, parse, place, verify, without_annotations }
import /tests/shapes { each_of, else_if_chain, function_of, nested_loops }

const length = 100_000
const depth = 30_000

// Many values are alive across many branches, so there are 2^length paths.
fn long_function() -> Text {
  var text = ""
  for i in 0..length { text.add("let v{i} = f(&x); ") }
  for i in 0..length {
    text.add("let x = match &v{i} \{ a => \{ g(x, v{i}) } b => \{ h(&k(&x)) } }; ")
  }

  text + "x"
}

fn many_arguments() -> Text { "f({"&x, x, &g(), ".repeat(length)}x)" }

fn many_arms() -> Text { "match &x \{ {`a => { x } b => { f() } `.repeat(length)}}" }

fn nested_calls() -> Text { "{"f(&x, ".repeat(depth)}x{")".repeat(depth)}" }

// Every temporary's name is in scope at the innermost call.
fn nested_temporaries() -> Text { "{"f(&g(), ".repeat(depth)}x{")".repeat(depth)}" }

fn nested_blocks() -> Text { "{`{ let x = f(&x); `.repeat(depth)}x{" }".repeat(depth)}" }

// Each level makes a value that lives until the innermost call.
fn nested_lone_arms() -> Text {
  var text = "", arguments = ""
  for i in 0..depth {
    text.add("let v{i} = f(); match &x \{ a => \{ ")
    arguments.add("v{i}, ")
  }

  "{text}g({arguments}x){"} }".repeat(depth)}"
}

fn with_values(count: Size, kind: Str, rest: Str) -> Text {
  "{each_of(count, i => "let v{i} = f(): {kind}; ")}{rest}"
}

fn using_all(count: Size) -> Text { "g({each_of(count, i => "v{i}, ")}x)" }

// Each return is past one more variable that hides the value it releases.
fn many_returns() -> Text {
  guard = `let x = match f(&x) { a => { return f() } b => { f() } }; `
  "let r = \{ {guard.repeat(length)}x }; g(r, x)"
}

// Many values are alive across many exits, which release none of them.
fn many_exits() -> Text {
  guard = `let _ = match &x { a => { continue() } b => { break f() } c => { f() } }; `
  with_values(
    length,
    "copyable",
    "let r = loop () \{ {guard.repeat(length)}f() }; {using_all(length)}",
  )
}

fn many_loops() -> Text {
  loops = each_of(
    length,
    i => "let _ = loop () \{ match &v{i} \{ a => \{ continue() } b => \{ f() } } }; ",
  )
  with_values(length, "copyable", loops + using_all(length))
}

// Each arm uses a value of its own, and only the way out gives them up.
fn dispatch_loop() -> Text {
  arms = each_of(length, i => "op => \{ continue(f(a, &v{i})) } ")
  with_values(length, "uncopyable", "loop (a = x) \{ match &a \{ done => \{ a } {arms}} }")
}

fn dispatch_chain() -> Text {
  chain = each_of(depth - 5, i => "match &v{i} \{ op => \{ continue() } other => \{ ")
  with_values(depth - 5, "uncopyable", "loop () \{ {chain}x{"} }".repeat(depth - 5)} }")
}

// Each level's call has a loan open, and an exit in its last argument.
fn exits_in_nested_calls() -> Text {
  levels = depth / 2 - 5
  opening = each_of(levels, i => "f(&v{i}, match &x \{ a => \{ continue() } b => \{ ")
  body = "loop () \{ {opening}f(){"} })".repeat(levels)} }"
  with_values(levels, "copyable", "let r = {body}; {using_all(levels)}")
}

// Each exit ends all of one call's loans.
fn exits_past_many_loans() -> Text {
  loans = each_of(length, i => "&v{i}, ")
  arms = `a => { continue() } b => { break f() } `.repeat(length / 2)
  body = "loop () \{ f({loans}match &x \{ {arms}c => \{ f() } }) }"
  with_values(length, "copyable", "let r = {body}; {using_all(length)}")
}

fn returns_in_many_arguments() -> Text {
  "f({`match &x { a => { return x } b => { n(): plain } }, `.repeat(length)}x)"
}

// Each level consumes a value that's next used at the very end, past other uses at every level.
fn try_conflicts() {
  opening = each_of(depth - 5, i => "match &x \{ a => \{ f(v{i}) } b => \{ let r = ")
  body = "let r = {opening}f(){`; f(r, &v0) } }`.repeat(depth - 5)}; {using_all(depth - 5)}"
  function = parse(function_of("x", with_values(depth - 5, "uncopyable", body)), depth_limit: depth)
  start = Clock.monotonic()
  _ = place(function) catch Conflicts(found) {
    elapsed = Clock.monotonic() - start
    Console.print("a conflict at each level: {elapsed}")
    if found.all.size != depth - 5 { panic("some conflicts are missing") }
    if elapsed > 20s { panic("finding conflicts is far slower than it was") }
    return
  }

  panic("the conflicts weren't reported")
}

fn chain_of_cases(arm: Str, last: Str) -> Function {
  parse(function_of("c: plain, x", else_if_chain(depth, "c", arm, last)), depth_limit: depth + 1)
}

fn try_annotations() {
  if format(place(chain_of_cases("k()", "x")))
      != format(chain_of_cases("release x; k()", "move x")) {
    panic("a deep chain isn't annotated as a short one is")
  }
}

fn try_shape(title: Str, body: Str, time_limit: Duration = 20s) {
  function = parse(function_of("x", body), depth_limit: depth + 2)
  start = Clock.monotonic()
  annotated = place(function)
  text = format(annotated)
  elapsed = Clock.monotonic() - start
  Console.print("{title}: {elapsed}, {body.size} bytes in and {text.size} out")
  if without_annotations(annotated) != function { panic("the program changed") }
  if elapsed > time_limit { panic("placing or writing is far slower than it was") }
  if text.size > 20 * body.size { panic("the text has outgrown the tree") }

  read_back = parse(text, depth_limit: depth + 2)
  verify(read_back)
  if format(read_back) != text { panic("the text reads back as another tree") }
}

fn main() {
  try_shape("a long function", long_function())
  try_shape("many arguments", many_arguments())
  try_shape("many arms", many_arms())
  try_shape("nested calls", nested_calls())
  try_shape("nested temporaries", nested_temporaries())
  try_shape("nested blocks", nested_blocks())
  try_shape("an else-if chain", else_if_chain(depth, "&x", "f()", "x"))
  try_shape("nested lone arms", nested_lone_arms())
  try_shape("1,000 nested loops", nested_loops(1000), time_limit: 1s)
  try_shape("nested loops", nested_loops(depth - 5))
  try_shape("many returns", many_returns())
  try_shape("many exits", many_exits())
  try_shape("many loops", many_loops())
  try_shape("a dispatch loop", dispatch_loop())
  try_shape("a dispatch chain", dispatch_chain())
  try_shape("exits in nested calls", exits_in_nested_calls())
  try_shape("exits past many loans", exits_past_many_loans())
  try_shape("returns in many arguments", returns_in_many_arguments())
  try_conflicts()
  try_annotations()
}
