import random
import ./distance { plain_distance }
import ./samples { random_word }
import ./words { codes_of, pack, unpack }

fn packed(text: Str) -> Word { pack(text) else panic("not a regular word") }

fn random_shelf(edit rng: random.Rng, alphabet: Str, count: Size) -> Shelf {
  var shelf = Shelf.new(1 + rng.below(12))
  for _ in 0..count {
    _ = shelf.add(packed(random_word(edit rng, alphabet, shelf.length)))
  }

  shelf
}

const alphabets: List<Text> = ["ab", "abq", "abcdz"]

test "a word keeps its number" {
  var shelf = Shelf.new(2)
  expect ["an", "bo", "cy"].map(text => shelf.add(packed(text))) == [0, 1, 2]
  expect shelf.find(packed("bo")) == 1 and shelf.find(packed("ab")) is none
}

test "neighbors and their distances match the plain version" (seed: u32) {
  var rng = random.new(seed)
  alphabet = alphabets[rng.below(alphabets.size)]
  count = if seed % 8 == 0 { 700 } else { 100 }
  shelf = random_shelf(edit rng, alphabet, count)
  length = max(shelf.length + rng.between(-4, 6), 0)
  new = random_word(edit rng, "{alphabet.repeat(5)}я", length)
  (limit, first) = (rng.below(8), rng.below(2) * rng.below(count))

  var expected = List<(u32, Int)>(), found = List<Similar>()
  for number in first..shelf.words.size {
    edits = plain_distance(new, unpack(shelf.words[number]))
    if edits <= limit { expected.push((u32(number), edits)) }
  }

  var started = shelf.start_search(codes_of(new), limit, first)
  if edit started is some(search) {
    shelf.sift(edit search)
    shelf.add_neighbors(codes_of(new), search, edit found)
  }

  expect found.map(one => (one.number, Int(one.grade))).sorted() == expected
}
