// Every word in a register's names, and the search for those that are like a part of a new name.

import ./edges { EdgeIndex, Place, letters_at }
import ./lexicon { Edge, Lexicon }
import ./likeness {
  Grade, Similar, allowed_edits, each_transposition, fragment_grade, min_fragment_letters,
  needs_transpositions, similar_words,
}
import ./names { is_initial }
import ./shelf { Search, Shelf }
import ./words {
  Code, Word, codes_of, foreign_section, irregular, irregular_number, irregular_section, is_packed,
  is_regular, length_of, letters_of, max_length, mixed_section, of_codes, pack, section_of, unpack,
}

// A stored word, and its number in its section.
pub data Entry { word: Word, number: u32 }

pub type Vocabulary {
  shelves: List<Shelf>,  // By length.
  starts: EdgeIndex = EdgeIndex.new(:start),
  ends: EdgeIndex = EdgeIndex.new(:end),
  mixed: Lexicon,
  foreign: Lexicon,
  recalled: Map<Word, Recall> = Map(),
}
  claim @shelves.size == max_length + 1
  claim every length, shelf in @shelves { shelf.length == length }

// What the shelves and the edges gave for a common word, when each shelf had `sizes` words. Shelves
// only grow, so a search for that word need only look at those that have come since.
type Recall { sizes: ShelfSizes = [0; max_length + 1], similar: List<Similar> = [] }

type ShelfSizes = [Size; max_length + 1]

pub fn Vocabulary.new() -> Vocabulary {
  shelves = List.filled_by(max_length + 1, length => Shelf.new(length))
  Vocabulary { shelves, mixed: Lexicon.new(), foreign: Lexicon.new() }
}

fn Vocabulary.lexicon(self, section: Int) -> edit Lexicon {
  if section == mixed_section { @mixed } else { @foreign }
}

pub fn Vocabulary.add(edit self, text: Str) -> Entry {
  require not text.is_empty()
  claim result.word != 0

  if pack(text) is some(word) { return @add_regular(word) }

  number = @lexicon(irregular_section(text)).add(text)
  Entry { word: irregular(text, number), number }
}

pub fn Vocabulary.add_regular(edit self, word: Word) -> Entry {
  proved require is_packed(word)
  claim result.word == word

  edit shelf = @shelves[section_of(word)]
  if shelf.find(word) is some(number) { return Entry { word, number } }

  number = shelf.add(word)
  @starts.add(word, number)
  @ends.add(word, number)
  Entry { word, number }
}

// Starts to load what adding or finding a regular word will need.
pub fn Vocabulary.prefetch(self, word: Word) { @shelves[section_of(word)].prefetch(word) }

pub fn Vocabulary.text_of(self, word: Word) -> Text {
  if is_regular(word) { return unpack(word) }
  @lexicon(section_of(word)).words[irregular_number(word)]
}

// Searches for a word ahead of time, or brings that search up to date. It changes no answer.
pub fn Vocabulary.prepare(edit self, word: Word) {
  if not is_regular(word) or length_of(word) == 1 { return }

  var recall = replace(edit @recalled.get_or_insert(word, Recall {}), Recall {})
  @add_searched(codes_of(unpack(word)), recall.sizes, edit recall.similar)
  for length, shelf in @shelves { recall.sizes[length] = shelf.words.size }
  @recalled[word] = recall
}

// Returns each stored word that's the same as `part`, a misspelling or a fragment, once and with
// the closest of those that it is. Initials are left out, since they're like so many words.
pub fn Vocabulary.similar_to(self, part: Str) -> List<Similar> {
  var found = List<Similar>()
  if is_initial(part) { return found }

  // Words that have no letter in common aren't alike.
  if pack(part) is none { @add_irregular(part, foreign_section, edit found) }
  @add_irregular(part, mixed_section, edit found)
  if irregular_section(part) == foreign_section { return found }

  new = codes_of(part)
  guesses = guesses_for(new)
  for guess in guesses { @prefetch(guess.word) }

  if pack(part) is some(word) and @recalled.get(word) is some(recall) {
    found.extend(recall.similar)
    @add_searched(new, recall.sizes, edit found)
  } else {
    @add_searched(new, [0; max_length + 1], edit found)
  }

  for guess in guesses {
    number = @shelves[length_of(guess.word)].find(guess.word) else continue
    found.push(Similar { word: guess.word, number, grade: guess.grade })
  }

  found
}

fn Vocabulary.add_irregular(self, part: Str, section: Int, edit found: List<Similar>) {
  lexicon = @lexicon(section)
  if lexicon.words.is_empty() { return }

  for number, grade in similar_words(lexicon, part) {
    found.push(Similar { word: irregular(lexicon.words[number], number), number, grade })
  }
}

// Whether words of these lengths are close enough in length to be misspellings. If they are, and
// one starts or ends the other, that's a misspelling too.
fn are_near(length: Int, other_length: Int) -> Bool {
  (length - other_length).abs() <= allowed_edits(length, other_length)
}

// Adds the misspellings, and the longer words that `new` is a fragment of, apart from the first
// `skipped` words of each shelf.
fn Vocabulary.add_searched(self, new: [Code], skipped: ShelfSizes, edit found: List<Similar>) {
  var searches = List<Search>()
  searches.reserve(max_length)
  for length, shelf in @shelves {
    if shelf.start_search(new, allowed_edits(new.size, length), skipped[length]) is some(search) {
      searches.push(search)
    }
  }

  // `new` is only a fragment of words that are too long to be misspellings of it.
  var min_length = new.size + 1
  while min_length <= max_length and are_near(new.size, min_length) { min_length += 1 }
  stem: Word? = if new.size >= min_fragment_letters and min_length <= max_length {
    of_codes(new)
  } else {
    none
  }

  if stem is some(word) {
    @starts.prefetch(word, skipped[min_length] > 0)
    @ends.prefetch(word, skipped[min_length] > 0)
  }

  for edit search in searches { @shelves[search.length].sift(edit search) }
  if stem is some(word) { @add_extensions(word, min_length, skipped, edit found) }

  for search in searches {
    @shelves[search.length].add_neighbors(new, search, edit found)
  }
}

fn Vocabulary.add_extensions(
  self,
  new: Word,
  min_length: Size,
  skipped: ShelfSizes,
  edit found: List<Similar>,
) {
  size = length_of(new)
  var candidates = List<Place>()
  for edge in Edge.all {
    candidates.clear()
    index = if edge is :start { @starts } else { @ends }
    index.add_candidates(new, min_length, skipped, edit candidates)
    for place in candidates { @shelves[place.length].words.prefetch(place.number) }
    for place in candidates {
      (word, number) = (@shelves[place.length].words[place.number], place.number)

      // A word that has `new` at both edges is only added for its start.
      if Edge.all.first_where(one => letters_at(one, word, size) == letters_of(new, size)) == edge {
        found.push(Similar { word, number, grade: fragment_grade })
      }
    }
  }
}

// A word that may or may not be stored.
data Guess { word: Word, grade: Grade }

// Returns the similar words that are few enough to look up one by one: the fragments of `new` that
// are too short to be misspellings, and the transpositions that are too many edits away.
fn guesses_for(new: [Code]) -> List<Guess> {
  var guesses = List<Guess>()
  for length in min_fragment_letters..=min(new.size, max_length) {
    if are_near(new.size, length) { break }

    (start, end) = (of_codes(new.first_items(length)), of_codes(new.last_items(length)))
    guesses.push(Guess { word: start, grade: fragment_grade })
    if end != start { guesses.push(Guess { word: end, grade: fragment_grade }) }
  }

  if needs_transpositions(new.size) {
    each_transposition(new, swapped => guesses.push(Guess { word: of_codes(swapped), grade: 2 }))
  }

  guesses
}
