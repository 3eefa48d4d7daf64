import sim
import ./likeness { likeness_of }
import ./plain_rules { plain_likeness }
import ./samples { all_words, any_similar_names, any_word }

fn vocabulary_of(texts: [Text]) -> Vocabulary {
  var vocabulary = Vocabulary.new()
  for text in texts { _ = vocabulary.add(text) }
  vocabulary
}

// `stored` has each of the vocabulary's words once.
fn Vocabulary.expect_plain_answer(self, stored: [Text], part: Str) {
  expected = stored.filter_map(text => {
    alike = try plain_likeness(part, text)
    if alike == "initial" { none } else { (copy text, alike) }
  })

  expect @similar_to(part).map(one => (@text_of(one.word), "{likeness_of(one.grade)}")).sorted()
    == expected.sorted()
}

test "any word is stored once, and keeps its text" {
  var vocabulary = vocabulary_of(["bo", "4h", "ян"])
  text = each("a", "ann", "wolfeschlegel", "3m", "иван", "王", "1")
  entry = vocabulary.add(text)
  expect vocabulary.add(text) == entry and vocabulary.text_of(entry.word) == text
}

test "similar words are the ones that the plain version finds, however they're stored" (_run: u32) {
  texts = Set.of(any_similar_names(15).flat_map(name => name.words().map(word => copy word))).keys()
  vocabulary = vocabulary_of(texts)
  for part in texts.first_items(10) { vocabulary.expect_plain_answer(texts, part) }
}

test "fragments are found at either edge, and once if they're at both" (_run: u32) {
  alphabet: Str = sim.one_of(["ab", "abq", "az"])
  texts = Set.of(List.filled_by(200, _ => any_word(alphabet, 1 + Sim.below(12)))).keys()
  vocabulary_of(texts).expect_plain_answer(texts, any_word(alphabet, 2 + Sim.below(7)))
}

test "preparing a search changes no answer, whatever is added before and after" (_run: u32) {
  texts = Set.of(any_similar_names(15).flat_map(name => name.words().map(word => copy word))).keys()
  part = sim.one_of(texts)
  var vocabulary = Vocabulary.new()
  for count, text in texts {
    entry = vocabulary.add(text)
    if Sim.below(4) == 0 { vocabulary.prepare(pack(part) else entry.word) }
    if Sim.below(4) == 0 { vocabulary.expect_plain_answer(texts[..=count], part) }
  }
}

test "all short words of two letters are alike just as the plain version says" {
  set_time_limit(120s)
  texts = all_words(each("ab", "aя"), 5)
  vocabulary = vocabulary_of(texts)
  for part in texts { vocabulary.expect_plain_answer(texts, part) }
}
