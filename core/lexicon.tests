import random
import ./distance { plain_distance }
import ./samples { all_words, random_word }

fn lexicon_of(words: [Text]) -> Lexicon {
  var lexicon = Lexicon.new()
  for word in words { _ = lexicon.add(word) }
  lexicon
}

fn expect_plain_distances(words: [Text], word: Str, limit: Int = Int.max_value()) {
  var expected = List<Neighbor>()
  for id, stored in Set.of(words).keys() {
    edits = plain_distance(word, stored)
    if edits <= limit { expected.push(Neighbor { id: u32(id), edits }) }
  }

  expect lexicon_of(words).neighbors(word, _ => limit).sorted_by(near => near.id) == expected
}

// The later alphabets have letters that differ in just one half of one byte, and the zero that
// fills an empty lane.
const alphabets: List<Text> = [
  "ab",
  "abcdefghijklmnopqrstuvwxyz",
  "aqb\u{0}\u{e1}",
  "a\u{161}\u{1061}\u{10061}\u{100061}",
]

test "a word keeps its id" {
  var lexicon = lexicon_of(["ann", "bo"])
  expect lexicon.add("ann") == 0 and lexicon.add("cy") == 2
  expect lexicon.find("bo") == 1 and lexicon.find("an") is none
}

test "distances match the plain version for any text" (words: List<Text>, word: Text) {
  expect_plain_distances(words, word)
}

test "distances match the plain version across batches and blocks" (seed: u32) {
  var rng = random.new(seed), words = List<Text>()
  alphabet = alphabets[rng.below(alphabets.size)]
  shortest = rng.below(20)
  for _ in 0..rng.below(150) {
    length = shortest + rng.below(2)
    words.push(random_word(edit rng, alphabet, length))
  }

  length = rng.below(27)
  word = random_word(edit rng, alphabet, length)
  expect_plain_distances(words, word)
  expect_plain_distances(words, word, rng.below(12))
}

test "no neighbor is lost on a rack that has a sieve" (seed: u32) {
  var rng = random.new(seed)
  alphabet = alphabets[rng.below(alphabets.size)]
  length = 4 + rng.below(12)
  words = List.filled_by(3 * sifted_size, _ => random_word(edit rng, alphabet, length))
  for _ in 0..3 {
    var letters = words[rng.below(words.size)].char_list()
    for _ in 0..rng.below(3) { letters.remove(rng.below(letters.size)) }
    for _ in 0..rng.below(3) { letters.insert(rng.below(letters.size), 'я') }
    expect_plain_distances(words, Text.from_chars(letters), rng.below(6))
  }
}

test "distances match the plain version for all short words of two letters" {
  words = all_words("ab", 6) + [""]
  for word in words { expect_plain_distances(words, word) }
}

test "a distance can be more than a byte holds" {
  words: List<Text> = ["a".repeat(300), "ab".repeat(150), "я".repeat(257), "a"]
  expect_plain_distances(words, each("b".repeat(300), "a".repeat(299), "ba".repeat(128), "я", ""))
}

test "the limit can depend on the stored word's length" {
  found = lexicon_of(["jan", "joan", "johann"]).neighbors("john", length => length / 3)
  expect found == [Neighbor { id: 1, edits: 1 }, Neighbor { id: 2, edits: 2 }]
}

test "overlaps match a search of every word" (seed: u32, edge: Edge) {
  var rng = random.new(seed), words = List<Text>()
  alphabet = alphabets[rng.below(alphabets.size)]
  for _ in 0..rng.below(400) {
    length = rng.below(8)
    words.push(random_word(edit rng, alphabet, length))
  }

  length = rng.below(7)
  word = random_word(edit rng, alphabet, length)

  var expected = List<WordId>()
  for id, stored in Set.of(words).keys() {
    does_overlap = match edge {
      :start => stored.starts_with(word) or word.starts_with(stored)
      :end => stored.ends_with(word) or word.ends_with(stored)
    }

    if does_overlap and min(length, stored.char_count()) >= 3 { expected.push(u32(id)) }
  }

  expect lexicon_of(words).overlaps(word, edge).sorted() == expected
}
