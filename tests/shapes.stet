// Builds the text of deep and wide trees. It isn't a .tests file, so that the scripts in test/ can
// import it too.

// Joins a piece of text for each number below the count.
pub fn each_of(count: Size, piece: fn(Int) -> Text) -> Text {
  List.filled_by(count, piece).join("")
}

// Each branch has `arm` as its first arm, and the next branch in its second.
pub fn else_if_chain(cases: Size, subject: Str, arm: Str, last: Str) -> Text {
  opening = "match {subject} \{ a => \{ {arm} } b => \{ "
  "{opening.repeat(cases)}{last}{"} }".repeat(cases)}"
}

// So many loops stand around one that consumes `x`, and each of them may go round again.
pub fn nested_loops(levels: Size) -> Text {
  inner = `loop () { match poll(): plain { wait => { continue() } ready => { use(x) } } }`
  closing = `; match r { again => { continue() } done => { ok() } } }`
  "{`loop () { let r = `.repeat(levels)}{inner}{closing.repeat(levels)}"
}

pub fn function_of(parameters: Str, body: Str) -> Text { "fn({parameters}) \{ {body} }" }
