// Makes placed trees that have had a slip or two made in them.
import ownership { Conflicts, format, parse, place }
import random
import ./random_trees { random_function }

// Slips that someone might make by hand. Some leave a tree safe, as do some pairs.
const slips: List<(Text, Text)> = [
  ("move ", "copy "),
  ("copy ", "move "),
  ("move ", ""),
  ("move ", "&"),
  ("&", "move "),
  ("&", "copy "),
  ("&", "&move "),
  ("&", ""),
  (" a", " b"),
  (" b", " a"),
  ("&a", "&c"),
  ("release a;", ""),
  ("release t2;", ""),
  (" [release a]", ""),
  (" as t2", ""),
  ("let ", "release a; let "),
  ("=> \{", "=> \{ release b;"),
  ("[release ", "[release a, "),
  ("()", "() [release a]"),
  ("()", "(): uncopyable"),
  (": plain", ""),
  (": uncopyable", ""),
  ("fn(a", "fn(a: uncopyable"),
  ("fn(&a", "fn(&a: uncopyable"),
  (": plain", ": uncopyable"),
  ("move a", "a"),
  ("&a", "&\{ move a }"),
]

fn with_slip(text: Str, edit rng: random.Rng) -> Text {
  (right, wrong) = slips[rng.below(slips.size)]
  var places = List<Size>()
  for at in 0..text.size {
    if text[at..].starts_with(right) { places.push(at) }
  }

  at = rng.choice(places) else return text
  "{text[..at]}{wrong}{text[at + right.size..]}"
}

// A tree without uncopyable values, and its twin with them if that can be placed.
fn originals(seed: Int) -> List<Text> {
  copyable = format(place(random_function(seed)))
  twin = place(random_function(seed, has_uncopyables: true)) catch Conflicts(_) {
    return [copyable]
  }

  if format(twin).contains("uncopyable") { [copyable, format(twin)] } else { [copyable] }
}

// Each of these can be parsed.
pub fn damaged_texts(seeds: Int) -> List<Text> {
  var rng = random.new(1), texts = List<Text>()
  for seed in 0..seeds {
    for original in originals(seed) {
      for _ in 0..12 {
        var text = with_slip(original, edit rng)
        if rng.chance(0.5) { text = with_slip(text, edit rng) }
        _ = parse(text) catch _ { continue }
        if text != original { texts.push(text) }
      }
    }
  }

  texts
}
