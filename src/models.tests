import random
import ./examples { one_of }

// Each list has the ways in which one character of a name may be typed or stored.
const spellings: List<List<Text>> = [
  ["a", "A"],
  ["o", "O"],
  ["ó", "Ó", "o\u{301}", "O\u{301}"],
  ["ç", "Ç", "c\u{327}"],
  ["0"],
  ["1"],
  ["."],
  ["-"],
  [" m", "  M", "\u{a0}m", "\u{202f}m", " \u{200b} m"],
]

const invisible: List<Text> = ["", "", "\u{ad}", "\u{200b}", "\u{200e}", "\u{2060}", "\u{feff}"]

// Spells an x and then these characters, in any way that reads the same.
fn spell(edit rng: random.Rng, characters: [Int]) -> Text {
  var name = one_of(edit rng, invisible) + one_of(edit rng, ["x", " x", "\u{a0}X"])
  for character in characters {
    name += one_of(edit rng, invisible) + one_of(edit rng, spellings[character])
  }

  name + one_of(edit rng, ["", " "]) + one_of(edit rng, invisible)
}

test "two names are one just if they read the same" (seed: u32) {
  var rng = random.new(seed)
  first = List.filled_by(rng.below(4), _ => Int(rng.below(spellings.size)))
  second = List.filled_by(rng.below(4), _ => Int(rng.below(spellings.size)))
  name = canonical(spell(edit rng, first))
  expect canonical(spell(edit rng, first)) == name
  expect (canonical(spell(edit rng, second)) == name) == (second == first)
}

test "names that read differently stay apart" {
  names = ["19.1", "19.10", "191", "19 1", "19-1", "estacio", "estació"]
  expect Set.of(names.map(name => canonical(name))).size == names.size
}
