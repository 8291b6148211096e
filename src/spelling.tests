import random

const invisibles: List<Text> = [
  "\u{200b}", "\u{200c}", "\u{200d}", "\u{2060}", "\u{feff}", "\u{ad}", "\u{200e}", "\u{202e}",
  "\u{34f}", "\u{3164}", "\u{fe0f}", "\u{e0041}", "\u{1}", "\u{7f}", "\u{fffc}",
]

const gaps: List<Text> = [" ", "\t", "\n", "\u{85}", "\u{a0}", "\u{2009}", "\u{2800}", "\u{3000}"]

// Ways to write each of a few letters. Those in different rows look different, or are from
// different alphabets.
const letters: List<List<Text>> = [
  ["a", "A"],
  ["e", "E"],
  ["é", "É", "e\u{301}", "E\u{200d}\u{301}"],
  ["σ", "ς", "Σ"],
  ["\u{430}", "\u{410}"],
  ["-"],
]

// Up to `most` of the choices, drawn at random.
fn some_of(edit rng: random.Rng, choices: [Text], most: Int) -> Text {
  List.filled_by(rng.below(most + 1), _ => choices[rng.below(choices.size)]).join("")
}

// Writes words, whose letters are rows of `letters`, in one of the many ways that read the same.
fn written(edit rng: random.Rng, words: [List<Int>]) -> Text {
  var name = some_of(edit rng, gaps + invisibles, 3)
  for i, word in words {
    if i > 0 {
      name.add(gaps[rng.below(gaps.size)] + some_of(edit rng, gaps + invisibles, 3))
    }

    for row in word {
      name.add(letters[row][rng.below(letters[row].size)] + some_of(edit rng, invisibles, 2))
    }
  }

  name + some_of(edit rng, gaps + invisibles, 3)
}

fn some_words(edit rng: random.Rng) -> List<List<Int>> {
  List.filled_by(rng.below(3), _ => List.filled_by(1 + rng.below(2), _ => rng.below(letters.size)))
}

test "two names have the same key just if they have the same words" (seed: u64) {
  var rng = random.new(seed)
  (words, others) = (some_words(edit rng), some_words(edit rng))
  name = written(edit rng, words)
  expect key(name) == key(written(edit rng, words))
  expect (key(name) == key(written(edit rng, others))) == (words == others)
  expect is_visible(name) == not words.is_empty()
}

expect key("Straße") == key("STRASSE")
expect key("Ann Lee") != key("AnnLee")
expect key("Ann\u{200b}Lee") == key("AnnLee")
