// Makes placed trees that have had a slip or two made in them.
import ownership { Conflicts, Malformed, format, parse, place }
import random
import ./random_trees { Sort, random_function, usable_seeds }

// Slips that someone might make by hand. Some leave a tree safe, as do some pairs.
const slips: List<(Text, Text)> = [
  ("move ", "copy "),
  ("copy ", "move "),
  ("move ", ""),
  ("move ", "&"),
  ("&", "move "),
  ("&", "copy "),
  ("&", "&move "),
  ("&", ""),
  (" a", " b"),
  (" b", " a"),
  ("&a", "&c"),
  ("release a;", ""),
  ("release t2;", ""),
  (" [release a]", ""),
  (" as t2", ""),
  ("let ", "release a; let "),
  ("=> \{", "=> \{ release b;"),
  ("[release ", "[release a, "),
  ("()", "() [release a]"),
  ("()", "(): uncopyable"),
  (": plain", ""),
  (": uncopyable", ""),
  ("fn(a", "fn(a: uncopyable"),
  ("fn(&a", "fn(&a: uncopyable"),
  (": plain", ": uncopyable"),
  ("move a", "a"),
  ("&a", "&\{ move a }"),
]

const slips_in_loops: List<(Text, Text)> = [
  ("^1", ""),
  ("^1", "^2"),
  ("release a;", "release a^1;"),
  ("release b;", ""),
  ("copy a", "move a"),
  ("copy b", "move b"),
  ("break ", "return "),
  ("return ", "break "),
  ("break ", ""),
  ("return ", ""),
  ("continue(", "f("),
  ("continue(", "release a; continue("),
  ("break ", "release a; break "),
  ("break ", "release b; break "),
  ("break move ", "break copy "),
  ("break copy ", "break move "),
]

fn with_slip(text: Str, sort: Sort, edit rng: random.Rng) -> Text {
  choices = if sort is not :branches and rng.chance(0.5) { slips_in_loops } else { slips }
  (right, wrong) = choices[rng.below(choices.size)]
  var places = List<Size>()
  for at in 0..text.size {
    if text[at..].starts_with(right) { places.push(at) }
  }

  at = rng.choice(places) else return text
  "{text[..at]}{wrong}{text[at + right.size..]}"
}

// A tree without uncopyable values, and its twin with them if that can be placed.
fn originals(seed: Int, sort: Sort) -> List<Text> {
  copyable = format(place(random_function(seed, sort: sort)))
  twin = place(random_function(seed, has_uncopyables: true, sort: sort)) catch e {
    if e is Conflicts(_) | Malformed(:wrong_kind(_, _, _, _)) { return [copyable] }
    fail e
  }

  if format(twin).contains("uncopyable") { [copyable, format(twin)] } else { [copyable] }
}

// Each of these can be parsed.
pub fn damaged_texts(seeds: Int, sort: Sort) -> List<Text> {
  var rng = random.new(1), texts = List<Text>()
  for seed in usable_seeds(seeds, sort) {
    for original in originals(seed, sort) {
      for _ in 0..12 {
        var text = with_slip(original, sort, edit rng)
        if rng.chance(0.5) { text = with_slip(text, sort, edit rng) }
        _ = parse(text) catch _ { continue }
        if text != original { texts.push(text) }
      }
    }
  }

  texts
}
