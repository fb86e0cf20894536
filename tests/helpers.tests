// What the package's calls say of a tree, in forms that are easy to compare. The sites in their
// answers are byte offsets in the text.
import ownership { Conflicts, Function, Site, format, parse, place, verify, without_annotations }

pub fn one_line(function: Function) -> Text {
  format(function).lines().map(line => line.trim()).join(" ")
}

// The annotated tree on one line, or why there is none.
pub fn placed(text: Str) -> Text {
  function = parse(text)
  annotated = place(function) catch e { return "{e}" }
  if without_annotations(annotated) != function { panic("the program changed") }
  one_line(annotated)
}

// The checker's report, or else "safe".
pub fn verdict(text: Str) -> Text {
  function = parse(text)
  verify(function) catch e { return "{e}" }
  "safe"
}

// The two sites of each conflict, and whether the second is in a later round.
pub fn conflicts(text: Str) -> List<(Site, Site, Bool)> {
  _ = place(parse(text)) catch Conflicts(found) {
    return found.all.map(one => (one.consumed.site, one.needed_at, one.is_in_later_round))
  }

  []
}
