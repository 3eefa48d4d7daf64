import sim
import ./distance { plain_distance }
import ./samples { all_words, any_word, packed }

test "only up to 12 letters from a to z are packed" {
  expect pack(each("", "abcdefghijklm", "a1", "A", "`", "\{", "é", "a b")) is none
  text = each("a", "z", "abcdefghijkl", "zzzzzzzzzzzz")
  expect unpack(packed(text)) == text and length_of(packed(text)) == text.size
}

test "packed words sort as their text does" (_run: u32) {
  (a, b) = (any_word("abz", 1 + Sim.below(12)), any_word("abz", 1 + Sim.below(12)))
  expect (packed(a) < packed(b)) == (a < b)
}

fn expect_plain_distances(new: Str, stored: [Text]) {
  var batch = [u64(0); lanes]
  for lane, text in stored { batch[lane] = packed(text) }
  edits = distances(codes_of(new), batch, stored[0].size)
  expect edits[..stored.size] == stored.map(text => plain_distance(new, text))
}

// The codes of a and q differ only in their top bit, and those of a and c in one other.
test "distances match the plain version for words of every length" (_run: u32) {
  alphabet: Str = sim.one_of(["ab", "acqp", "abcdefghijklmnopqrstuvwxyz"])
  new = any_word("{alphabet}{sim.one_of(["", "1я"])}", Sim.below(25))
  for length in 1..=max_length {
    expect_plain_distances(new, List.filled_by(lanes, _ => any_word(alphabet, length)))
  }
}

test "distances match the plain version for all short words of two letters" {
  texts = all_words("ab", 5)
  for new in texts + [""] {
    for stored in texts.chunks_by(text => text.size) { expect_plain_distances(new, stored) }
  }
}
