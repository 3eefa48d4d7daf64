import ./plain { plain_likeness }

fn likeness(part: Str, stored: Str) -> Likeness? {
  var lexicon = Lexicon.new()
  id = lexicon.add(stored)
  similar_words(lexicon, part).get(id)
}

test likeness {
  "smith", "smith"       => :same
  "王", "王"             => :same
  "smyth", "smith"       => :misspelled(1)
  "vu", "wu"             => :misspelled(1)
  "jhon", "john"         => :misspelled(2)
  "muhammad", "mohammed" => :misspelled(2)
  "kathryn", "katherine" => :misspelled(3)
  "chris", "christopher" => :fragment
  "delacruz", "cruz"     => :fragment
  "j", "john"            => :initial
  "john", "jo"           => :initial
  "j", "j"               => :initial
  "j", "k"               => none
  "王", "李"             => none
  "jane", "john"         => none
  "on", "johnson"        => none
}

test "all short words are alike just as the plain version says" {
  set_time_limit(120s)
  var words: List<Text> = [""], lexicon = Lexicon.new()
  for index in 0..63 { words.append([words[index] + "a", words[index] + "b"]) }
  words.remove(0)
  for word in words { _ = lexicon.add(word) }

  for part in words {
    similar = similar_words(lexicon, part)
    for id, stored in words {
      expect similar.get(u32(id)).map(found => "{found}") == plain_likeness(part, stored)
    }
  }
}
