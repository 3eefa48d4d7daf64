import random
import ./distance { plain_distance }
import ./samples { packed, random_word }
import ./words { codes_of, unpack }

fn random_shelf(edit rng: random.Rng, alphabet: Str, count: Size) -> Shelf {
  var shelf = Shelf.new(1 + rng.below(12))
  for _ in 0..count {
    _ = shelf.add(packed(random_word(edit rng, alphabet, shelf.length)))
  }

  shelf
}

fn Shelf.expect_plain_neighbors(self, new: Str, limit: Size, first: Size) {
  var expected = List<(u32, Int)>(), found = List<Similar>()
  for number in first..@words.size {
    edits = plain_distance(new, unpack(@words[number]))
    if edits <= limit { expected.push((u32(number), edits)) }
  }

  var started = @start_search(codes_of(new), limit, first)
  if edit started is some(search) {
    @sift(edit search)
    @add_neighbors(codes_of(new), search, edit found)
  }

  expect found.map(one => (one.number, Int(one.grade))).sorted() == expected
}

const alphabets: List<Text> = ["ab", "abq", "abcdz"]

test "a word keeps its number" {
  var shelf = Shelf.new(2)
  expect ["an", "bo", "cy"].map(text => shelf.add(packed(text))) == [0, 1, 2]
  expect shelf.find(packed("bo")) == 1 and shelf.find(packed("ab")) is none
}

test "neighbors and their distances match the plain version" (seed: u32) {
  var rng = random.new(seed)
  alphabet = alphabets[rng.below(alphabets.size)]
  count = if seed % 8 == 0 { 700 } else { 100 }
  shelf = random_shelf(edit rng, alphabet, count)
  length = max(shelf.length + rng.between(-4, 6), 0)
  new = random_word(edit rng, "{alphabet.repeat(5)}я", length)
  (limit, first) = (rng.below(8), rng.below(2) * rng.below(count))
  shelf.expect_plain_neighbors(new, limit, first)
}

// Only above 4,096 words does the sieve scan several groups, and leave out some of its probes.
test "a large shelf's neighbors match the plain version, whichever word the search starts from" {
  set_time_limit(120s)
  var rng = random.new(1), shelf = Shelf.new(each(5, 9, 12))
  for _ in 0..9000 {
    _ = shelf.add(packed(random_word(edit rng, "aaaeeiilnnorstbcdhkmz", shelf.length)))
  }

  for number in [0, 4095, 4096, 8999] {
    stored = unpack(shelf.words[number])
    new = "{stored[1..]}{random_word(edit rng, "aez", number % 3)}"
    for first in [0, 4096, 4607] { shelf.expect_plain_neighbors(new, 2 + number % 4, first) }
  }
}
