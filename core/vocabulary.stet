// Every word in a register's names, and the search for those that are like a part of a new name.

part proofs/vocabulary

import ./distance { lines_up, shares_no_letter }
import ./edges { EdgeIndex, Place, has_at, has_codes_at, letters_at }
import ./initials { is_initial }
import ./lexicon { Edge, Lexicon }
import ./likeness {
  Grade, Similar, allowed_edits, each_transposition, few_edits, fragment_grade, is_within_edits,
  min_fragment_letters, needs_transpositions, similar_words,
}
import ./shelf { Search, Shelf, edits_to }
import ./words {
  Code, Word, code_at, codes_for, codes_in, codes_of, compares_as_text, foreign_section,
  has_same_codes, numbered_word, number_in_section, numbered_section, is_packable, is_well_packed,
  is_packed, length_of, letters_of, max_length, mixed_section, of_codes, pack, section_of, spelling,
  spells_letters, unpack,
}

// A stored word, and its number in its section.
pub data Entry { word: Word, number: u32 }

pub type Vocabulary {
  shelves: List<Shelf>,  // By length.
  starts: EdgeIndex = EdgeIndex.new(:start),
  ends: EdgeIndex = EdgeIndex.new(:end),
  mixed: Lexicon,
  foreign: Lexicon,
  recalled: Map<Word, Recall> = Map(),
}
  claim @shelves.size == max_length + 1
  claim every length, shelf in @shelves { shelf.length == length }
  claim is_index_of(@starts, :start, @shelves) and is_index_of(@ends, :end, @shelves)
  claim every text in @foreign.words {
    not text.is_empty() and numbered_section(text) == foreign_section
  }

  // A kept search has all that a new one would find among the words that were there.
  claim every word, recall in @recalled {
    is_recall_of(recall, word, @shelves)
      and @starts.has_first(recall.sizes)
      and @ends.has_first(recall.sizes)
  }

// What the shelves and the edges gave for a common word, when each shelf had `sizes` words. Shelves
// only grow, so a search for that word need only look at those that have come since.
type Recall { sizes: ShelfSizes = [0; max_length + 1], similar: List<Similar> = [] }

type ShelfSizes = [Size; max_length + 1]

pub fn Vocabulary.new() -> Vocabulary {
  shelves = List.filled_by(max_length + 1, length => Shelf.new(length))
  Vocabulary { shelves, mixed: Lexicon.new(), foreign: Lexicon.new() }
}

fn Vocabulary.lexicon(self, section: Int) -> edit Lexicon {
  if section == mixed_section { @mixed } else { @foreign }
}

pub fn Vocabulary.add(edit self, text: Str) -> Entry {
  require not text.is_empty()
  claim result.word != 0 and @has(result, text.chars.remaining()) and @keeps(old self)

  if pack(text) is some(word) { return @add_packed(word) }

  number = @lexicon(numbered_section(text)).add(text)
  Entry { word: numbered_word(text, number), number }
}

pub fn Vocabulary.add_packed(edit self, word: Word) -> Entry {
  proved require is_well_packed(word)
  claim result.word == word and @has(result, letters_in(word)) and @keeps(old self)

  edit shelf = @shelves[section_of(word)]
  if shelf.find(word) is some(number) { return Entry { word, number } }

  number = shelf.add(word)
  @starts.add(word, number)
  @ends.add(word, number)
  Entry { word, number }
}

pub fn Vocabulary.find(self, text: Str) -> Entry? {
  if pack(text) is some(word) {
    return Entry { word, number: try @shelves[section_of(word)].find(word) }
  }

  number = try @lexicon(numbered_section(text)).find(text)
  Entry { word: numbered_word(text, number), number }
}

// Starts to load what adding or finding a packed word will need.
pub fn Vocabulary.prefetch(self, word: Word) { @shelves[section_of(word)].prefetch(word) }

pub fn Vocabulary.text_of(self, word: Word) -> Text {
  if is_packed(word) { return unpack(word) }
  @lexicon(section_of(word)).words[number_in_section(word)]
}

// Searches for a word ahead of time, or brings that search up to date. It changes no answer.
pub fn Vocabulary.prepare(edit self, word: Word) {
  claim @keeps(old self)

  if not is_packed(word) or length_of(word) == 1 { return }

  var recall = replace(edit @recalled.get_or_insert(word, Recall {}), Recall {})
  codes = List.filled_by(length_of(word), position => code_at(word, position))
  prove codes == codes_in(word, length_of(word))
  @add_searched(codes, recall.sizes, edit recall.similar)
  for length, shelf in @shelves { recall.sizes[length] = shelf.words.size }
  prove recall.sizes == sizes_of(@shelves)
  @recalled[word] = recall
}

// Returns each stored word that's the same as `part`, a misspelling or a fragment, once and with
// the closest of those that it is. Initials are left out, since they're like so many words.
pub fn Vocabulary.similar_to(self, part: Str) -> List<Similar> {
  spec letters = part.chars.remaining()

  // No word that's within the allowed edits is lost, and each has the plain version's distance.
  claim @has_all_near(part, result)

  // Nor is a packed word that the part starts or ends.
  claim is_initial(part) or numbered_section(part) == foreign_section or every shelf in @shelves {
    every number in 0..shelf.words.size { has_if_graded(result, codes_for(letters), shelf, number) }
  }

  var found = List<Similar>()
  if is_initial(part) { return found }

  prove every entry: Entry, stored: List<Char> {
    if @has(entry, stored) and few_edits(letters, stored) is some(edits) {
      is_searched(part, entry.word, edits)
    }
  } by {
    @searches_section(part, entry, stored)
  }

  // Words that have no letter in common aren't alike.
  if pack(part) is none { @add_numbered_words(part, foreign_section, edit found) }
  @add_numbered_words(part, mixed_section, edit found)
  if numbered_section(part) == foreign_section { return found }

  new = codes_of(part)
  guesses = guesses_for(new)
  for guess in guesses { @prefetch(guess.word) }

  @add_packed_words(part, new, edit found)
  for guess in guesses {
    number = @shelves[length_of(guess.word)].find(guess.word) else continue
    found.push(Similar { word: guess.word, number, grade: guess.grade })
  }

  found
}

// Finishes the search that was kept for this part, or else makes a whole one.
fn Vocabulary.add_packed_words(self, part: Str, new: [Code], edit found: List<Similar>) {
  proved require new == codes_for(part.chars.remaining())
  claim @adds_graded(old found, found, new)
  claim every shelf in @shelves {
    every number in 0..shelf.words.size { has_if_graded(found, new, shelf, number) }
  }

  if pack(part) is some(word) and @recalled.get(word) is some(recall) {
    proof has_same_codes(part, word)
    found.extend(recall.similar)
    @add_searched(new, recall.sizes, edit found)
  } else {
    @add_searched(new, [0; max_length + 1], edit found)
  }
}

fn Vocabulary.add_numbered_words(self, part: Str, section: Int, edit found: List<Similar>) {
  claim (old found).is_prefix_of(found)
  claim every number, text in @lexicon(section).words {
    if few_edits(part.chars.remaining(), text.chars.remaining()) is some(edits) {
      has_similar(found, numbered_word(text, u32(number)), number, edits)
    }
  }

  lexicon = @lexicon(section)
  if lexicon.words.is_empty() { return }

  for number, grade in similar_words(lexicon, part) {
    found.push(Similar { word: numbered_word(lexicon.words[number], number), number, grade })
  }
}

// Whether words of these lengths are close enough in length to be misspellings. If they are, and
// one starts or ends the other, that's a misspelling too.
fn are_near(length: Int, other_length: Int) -> Bool {
  (length - other_length).abs() <= allowed_edits(length, other_length)
}

// Adds the misspellings, and the longer words that `new` is a fragment of, apart from the first
// `skipped` words of each shelf.
fn Vocabulary.add_searched(self, new: [Code], skipped: ShelfSizes, edit found: List<Similar>) {
  proved require @starts.has_first(skipped) and @ends.has_first(skipped)
  claim @adds_graded(old found, found, new)
  claim every length, shelf in @shelves {
    every number in skipped[length]..shelf.words.size { has_if_graded(found, new, shelf, number) }
  }

  var searches = @start_searches(new, skipped)
  min_length = min_extension(new.size)
  stem: Word? = if new.size >= min_fragment_letters and min_length <= max_length {
    of_codes(new)
  } else {
    none
  }

  if stem is some(word) {
    @starts.prefetch(word, skipped[min_length] > 0)
    @ends.prefetch(word, skipped[min_length] > 0)
  }

  @sift(edit searches, proof_only(new), skipped)
  if stem is some(word) {
    @add_extensions(word, proof_only(new), min_length, skipped, edit found)
  }

  @add_neighbors(new, searches, skipped, edit found)
  prove every length, shelf in @shelves {
    every number in skipped[length]..shelf.words.size { has_if_graded(found, new, shelf, number) }
  } by {
    settles_grade(new, shelf.words[number])
  }
}

// A word is only a fragment of those that are too long to be misspellings of it.
fn min_extension(length: Size) -> Size {
  claim result > length
  claim every longer in length + 1..=max_length { are_near(length, longer) == (longer < result) }

  var longer = length + 1
  while longer <= max_length and are_near(length, longer) { longer += 1 }
  longer
}

fn Vocabulary.start_searches(self, new: [Code], skipped: ShelfSizes) -> List<Search> {
  claim @are_enough(result, new, skipped, @shelves.size)
  claim every search in result { @is_planned(search, new, skipped) }

  var searches = List<Search>()
  searches.reserve(max_length)
  for length, shelf in @shelves {
    if shelf.start_search(new, allowed_edits(new.size, length), skipped[length]) is some(search) {
      searches.push(search)
    }
  }

  searches
}

fn Vocabulary.sift(self, edit searches: [Search], new: ProofOnly<List<Code>>, skipped: ShelfSizes) {
  proved require every search in searches { @is_planned(search, new, skipped) }
  claim every at, search in searches {
    search.length == (old searches)[at].length and @is_sifted(search, new, skipped)
  }

  for at in 0..searches.size {
    invariant every done in 0..at {
      searches[done].length == (old searches)[done].length
        and @is_sifted(searches[done], new, skipped)
    }

    @shelves[searches[at].length].sift(edit searches[at])
  }
}

fn Vocabulary.add_neighbors(
  self,
  new: [Code],
  searches: [Search],
  skipped: ShelfSizes,
  edit found: List<Similar>,
) {
  proved require every search in searches { @is_sifted(search, new, skipped) }
  claim @adds_graded(old found, found, new)
  claim every search in searches { @has_neighbors(found, new, skipped, search.length) }

  for at, search in searches {
    invariant every done in searches[..at] { @has_neighbors(found, new, skipped, done.length) }

    @shelves[search.length].add_neighbors(new, search, edit found)
  }
}

inline fn Vocabulary.add_extensions(
  self,
  stem: Word,
  new: ProofOnly<List<Code>>,
  min_length: Size,
  skipped: ShelfSizes,
  edit found: List<Similar>,
) {
  proved require @starts.has_first(skipped) and @ends.has_first(skipped)
  proved require is_stem(stem, new, min_length)
  claim @adds_graded(old found, found, new)
  claim every length in min_length..=max_length {
    every number in skipped[length]..@shelves[length].words.size {
      word = @shelves[length].words[number]
      if is_extension(word, new) { has_fragment(found, word, number) }
    }
  }

  var candidates = List<Place>()
  @starts.add_candidates(stem, min_length, skipped, edit candidates)
  @add_at_edge(:start, stem, new, min_length, candidates, edit found)

  spec at_start = candidates
  candidates.clear()
  @ends.add_candidates(stem, min_length, skipped, edit candidates)
  @add_at_edge(:end, stem, new, min_length, candidates, edit found)

  prove every length in min_length..=max_length {
    every number in skipped[length]..@shelves[length].words.size {
      word = @shelves[length].words[number]
      if is_extension(word, new) { has_fragment(found, word, number) }
    }
  } by {
    word = @shelves[length].words[number]
    extends_stem(word, stem, new, min_length)
    prove not has_at(:start, word, stem) or at_start.has(Place { length, number: u32(number) })
    prove not has_at(:end, word, stem) or candidates.has(Place { length, number: u32(number) })
  }
}

fn Vocabulary.add_at_edge(
  self,
  edge: Edge,
  stem: Word,
  new: ProofOnly<List<Code>>,
  min_length: Size,
  candidates: [Place],
  edit found: List<Similar>,
) {
  proved require is_stem(stem, new, min_length)
  proved require every place in candidates { place.length >= min_length }
  claim @adds_graded(old found, found, new)
  claim every place in candidates { @has_if_at(found, place, edge, stem) }

  for place in candidates { @shelves[place.length].words.prefetch(place.number) }
  for at, place in candidates {
    invariant @adds_graded(old found, found, new)
    invariant every done in candidates[..at] { @has_if_at(found, done, edge, stem) }

    word = @shelves[place.length].words[place.number]
    proof extends_stem(word, stem, new, min_length)
    if edge_with(word, stem) == edge {
      found.push(Similar { word, number: place.number, grade: fragment_grade })
    }
  }
}

// A word that has `stem` at both edges is only added for its start.
fn edge_with(word: Word, stem: Word) -> Edge? {
  size = length_of(stem)
  if letters_at(:start, word, size) == letters_of(stem, size) { return :start }
  if letters_at(:end, word, size) == letters_of(stem, size) { :end } else { none }
}

// A word that may or may not be stored.
data Guess { word: Word, grade: Grade }

// Returns the similar words that are few enough to look up one by one: the fragments of `new` that
// are too short to be misspellings, and the transpositions that are too many edits away.
fn guesses_for(new: [Code]) -> List<Guess> {
  var guesses = List<Guess>()
  for length in min_fragment_letters..=min(new.size, max_length) {
    if are_near(new.size, length) { break }

    (start, end) = (of_codes(new.first_items(length)), of_codes(new.last_items(length)))
    guesses.push(Guess { word: start, grade: fragment_grade })
    if end != start { guesses.push(Guess { word: end, grade: fragment_grade }) }
  }

  if needs_transpositions(new.size) {
    each_transposition(new, swapped => guesses.push(Guess { word: of_codes(swapped), grade: 2 }))
  }

  guesses
}
