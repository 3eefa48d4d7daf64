import ./plain_rules { plain_is_slip }
import ./samples { all_words }

test "the lists have every slip among short words, whichever word came first" {
  set_time_limit(120s)
  words = all_words(each("ab", "aя"), 7)
  var vocabulary = Vocabulary.new(), slips = SlipLists.new()
  for at, word in words {
    slips.add_stored(vocabulary.add(word), vocabulary)
    slips.add_listed(words[words.size - 1 - at], vocabulary)
  }

  for word in words {
    near = words.filter(other => plain_is_slip(word, other)).sorted()
    expect slips.listed_near(word).sorted() == near.filter(listed => listed.char_count() >= 5)
    expect slips.stored_near(word).map(entry => vocabulary.text_of(entry.word)).sorted()
      == if word.char_count() >= 5 { near } else { [] }
  }
}
