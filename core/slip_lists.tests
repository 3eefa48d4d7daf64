import ./plain { plain_is_slip }

test "the lists have every slip among short words, whichever word came first" {
  set_time_limit(120s)
  alphabet: Str = each("ab", "aя")
  var words: List<Text> = [""]
  for at in 0..127 {
    words.append(alphabet.chars.map(letter => "{words[at]}{letter}"))
  }

  words.remove(0)

  var vocabulary = Vocabulary.new(), slips = SlipLists.new()
  for at, word in words {
    slips.add_stored(vocabulary.add(word), vocabulary)
    slips.add_listed(words[words.size - 1 - at], vocabulary)
  }

  for word in words {
    near = words.filter(other => plain_is_slip(word, other)).sorted()
    expect slips.listed_near(word).sorted() == near.filter(listed => listed.char_count() >= 5)
    expect slips.stored_near(word).map(entry => vocabulary.text_of(entry.word)).sorted()
      == if word.char_count() >= 5 { near } else { [] }
  }
}
