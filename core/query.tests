import ./likeness { Likeness }
import ./plain_rules { plain_likeness }
import ./samples { all_words }

fn Query.likeness_to(self, word: Word, vocabulary: Vocabulary) -> Likeness? {
  var links = List<Link>()
  @link([word], vocabulary, edit links)
  if links.size > 1 { panic("two parts are linked twice") }
  links.first()?.likeness
}

fn likeness(part: Str, stored: Str) -> Likeness? {
  var vocabulary = Vocabulary.new()
  entry = vocabulary.add(stored)
  parts: List<Text> = [part]
  Query(parts, vocabulary, Groups()).likeness_to(entry.word, vocabulary)
}

test likeness {
  "smith", "smith"          => :same
  "王", "王"                => :same
  "smyth", "smith"          => :misspelled(1)
  "vu", "wu"                => :misspelled(1)
  "jhon", "john"            => :misspelled(2)
  "muhammad", "mohammed"    => :misspelled(2)
  "kathryn", "katherine"    => :misspelled(3)
  "chris", "christopher"    => :fragment
  "delacruz", "cruz"        => :fragment
  "j", "john"               => :initial
  "john", "jo"              => :initial
  "j", "j"                  => :initial
  "и", "иван"               => :initial
  "иван", "ив"              => :initial
  "3m", "3"                 => :initial
  "w", "wolfeschlegelstein" => :initial
  "4", "nash"               => none
  "j", "k"                  => none
  "王", "李"                => none
  "jane", "john"            => none
  "on", "johnson"           => none
}

test "all short words are alike just as the plain version says" {
  set_time_limit(120s)
  words = all_words("ab", 6)
  var vocabulary = Vocabulary.new()
  entries = words.map(word => vocabulary.add(word))

  for at, part in words {
    query = Query(words[at..=at], vocabulary, Groups())
    for id, stored in words {
      expect query.likeness_to(entries[id].word, vocabulary).map(found => "{found}")
        == plain_likeness(part, stored)
    }
  }
}
