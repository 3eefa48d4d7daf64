import sim
import ./samples { any_word, packed }

// Numbers each word as its shelf would.
fn places_of(texts: [Text]) -> List<Place> {
  var counts = [u32(0); max_length + 1]
  texts.map(text => {
    counts[text.size] += 1
    Place { length: text.size, number: counts[text.size] - 1 }
  })
}

// Returns the candidates among the words from `first` on, in the order in which they were added.
fn candidates(
  edge: Edge,
  texts: [Text],
  new: Str,
  min_length: Size,
  first: Size = 0,
) -> List<Text> {
  places = places_of(texts)
  var index = EdgeIndex.new(edge), found = List<Place>()
  for at, text in texts { index.add(packed(text), places[at].number) }

  skipped: List<Size> =
    List.filled_by(max_length + 1, length => { texts[..first].count(text => text.size == length) })

  index.add_candidates(packed(new), min_length, skipped, edit found)
  found.reversed().map(place => texts[places.find(place) else panic("no word is there")])
}

test "a word is found by either edge, if it's long enough and isn't skipped" {
  texts: List<Text> = ["anna", "joann", "ann", "annabel", "hanna", "maryann", "annmarie"]
  expect candidates(:start, texts, "ann", 4) == ["anna", "annabel", "annmarie"]
  expect candidates(:end, texts, "ann", 4) == ["joann", "maryann"]
  expect candidates(:start, texts, "ann", 8) == ["annmarie"]
  expect candidates(:start, texts, "ann", 4, first: 3) == ["annabel", "annmarie"]
  expect candidates(:start, texts, "ann", 4, first: 4) == ["annmarie"]
  expect candidates(each(:start, :end), [], "ann", 4) == []
}

// The codes of a and q differ only in their top bit.
test "the candidates are the words that share up to five letters at the edge" (edge: Edge) {
  alphabet: Str = sim.one_of(["ab", "aq", "azq"])
  texts = List.filled_by(150, _ => any_word(alphabet, 1 + Sim.below(max_length)))
  new = any_word(alphabet, 3 + Sim.below(9))
  (min_length, first) = (new.size + 1 + Sim.below(3), Sim.below(2) * Sim.below(texts.size))

  shared = min(new.size, 5)
  expected = texts[first..].filter(
    text => text.size >= min_length and match edge {
      :start => text.starts_with(new[..shared])
      :end => text.ends_with(new[new.size - shared..])
    }
  )

  expect candidates(edge, texts, new, min_length, first) == expected
}
