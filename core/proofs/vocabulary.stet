// What a search of the packed words has to find, whether or not part of it was kept from before.

part of vocabulary

// A word's distance from `new` if it's a misspelling, or else whether `new` is a fragment of it.
spec fn grade_of(new: [Code], word: Word) -> Int? {
  edits = edits_to(new, word)
  if is_within_edits(edits, new.size, section_of(word)) { return edits }
  if is_extension(word, new) { fragment_grade } else { none }
}

spec fn is_extension(word: Word, new: [Code]) -> Bool {
  opaque

  if not (3 <= new.size < section_of(word) <= max_length) { return false }

  codes = codes_in(word, section_of(word))
  codes[..new.size] == new or codes[codes.size - new.size..] == new
}

spec fn is_graded(one: Similar, new: [Code], shelves: [Shelf]) -> Bool {
  shelves.get(section_of(one.word)) is some(shelf)
    and shelf.words.get(one.number) == one.word
    and grade_of(new, one.word) == one.grade
}

// Whether all that was added is on the shelves, and has the right grade.
spec fn Vocabulary.adds_graded(self, before: [Similar], found: [Similar], new: [Code]) -> Bool {
  before.is_prefix_of(found)
    and every at in before.size..found.size { is_graded(found[at], new, @shelves) }
}

spec fn has_similar(found: [Similar], word: Word, number: Int, grade: Int) -> Bool {
  any one in found {
    one.word == word and one.number == number and one.grade == grade
  }
}

spec fn has_fragment(found: [Similar], word: Word, number: Int) -> Bool {
  has_similar(found, word, number, fragment_grade)
}

spec fn has_if_graded(found: [Similar], new: [Code], shelf: Shelf, number: Int) -> Bool {
  word = shelf.words.get(number) else return true
  grade = grade_of(new, word) else return true
  has_similar(found, word, number, grade)
}

spec fn sizes_of(shelves: [Shelf]) -> [Size] { shelves.map(shelf => Size(shelf.words.size)) }

spec fn is_index_of(index: EdgeIndex, edge: Edge, shelves: [Shelf]) -> Bool {
  index.edge == edge and index.has_only(sizes_of(shelves)) and every shelf in shelves {
    every number, word in shelf.words { number <= u32.max_value() and index.has(word, u32(number)) }
  }
}

spec fn is_recall_of(recall: Recall, word: Word, shelves: [Shelf]) -> Bool {
  if not is_packed(word) or shelves.size != recall.sizes.size { return false }

  new = codes_in(word, length_of(word))
  (every one in recall.similar { is_graded(one, new, shelves) })
    and every length, shelf in shelves {
      recall.sizes[length] <= shelf.words.size and every number in 0..recall.sizes[length] {
        has_if_graded(recall.similar, new, shelf, number)
      }
    }
}

spec fn limit_for(new: [Code], length: Int) -> Int {
  if min(new.size, length) < 2 { 0 } else { max(max(new.size, length) / 3, 1) }
}

spec fn Vocabulary.is_planned(self, search: Search, new: [Code], skipped: ShelfSizes) -> Bool {
  @shelves[search.length].is_planned(
    search,
    new,
    limit_for(new, search.length),
    skipped[search.length],
  )
}

spec fn Vocabulary.is_sifted(self, search: Search, new: [Code], skipped: ShelfSizes) -> Bool {
  @shelves[search.length].is_sifted(
    search,
    new,
    limit_for(new, search.length),
    skipped[search.length],
  )
}

// Whether `found` has the misspellings of one length.
spec fn Vocabulary.has_neighbors(
  self,
  found: [Similar],
  new: [Code],
  skipped: ShelfSizes,
  length: Int,
) -> Bool {
  shelf = @shelves.get(length) else return true
  every number in skipped[length]..shelf.words.size {
    word = shelf.words[number]
    edits_to(new, word) > limit_for(new, length)
      or has_similar(found, word, number, edits_to(new, word))
  }
}

// Whether each of the first `count` shelves has a search, or has no misspellings.
spec fn Vocabulary.are_enough(
  self,
  searches: [Search],
  new: [Code],
  skipped: ShelfSizes,
  count: Int,
) -> Bool {
  every length in 0..count {
    searches.any(search => search.length == length) or @has_neighbors([], new, skipped, length)
  }
}

spec fn Vocabulary.has_if_at(self, found: [Similar], place: Place, edge: Edge, stem: Word) -> Bool {
  shelf = @shelves.get(place.length) else return true
  word = shelf.words.get(place.number) else return true
  not has_at(edge, word, stem)
    or (edge is :end and has_at(:start, word, stem))
    or has_fragment(found, word, place.number)
}

// Whether `stem` has these codes, and no word from `min_length` on can be a misspelling of it.
spec fn is_stem(stem: Word, new: [Code], min_length: Int) -> Bool {
  section_of(stem) == new.size
    and 3 <= new.size < min_length <= max_length
    and (every at, code in new { code_at(stem, at) == code })
    and every length in min_length..=max_length { length - new.size > limit_for(new, length) }
}

proof fn extends_stem(word: Word, stem: Word, new: [Code], min_length: Int) {
  require is_stem(stem, new, min_length), min_length <= section_of(word) <= max_length
  claim is_extension(word, new) == (has_at(:start, word, stem) or has_at(:end, word, stem))
  claim not is_extension(word, new) or grade_of(new, word) == fragment_grade

  has_codes_at(:start, word, stem)
  has_codes_at(:end, word, stem)
}

// An extension is as far away as it's longer, so it's a misspelling unless it's too long.
proof fn settles_grade(new: [Code], word: Word) {
  claim edits_to(new, word) >= 0
  claim if is_extension(word, new) {
    3 <= new.size < section_of(word) and edits_to(new, word) == section_of(word) - new.size
  }

  if is_extension(word, new) {
    codes = codes_in(word, section_of(word))
    shift = if codes[..new.size] == new { 0 } else { codes.size - new.size }
    lines_up(new, codes, shift, new.size, codes.size)
  }
}

pub spec fn letters_in(word: Word) -> [Char] { spelling(word).map(byte => Char(byte)) }

// Whether a word with these letters is stored at this entry.
pub spec fn Vocabulary.has(self, entry: Entry, letters: [Char]) -> Bool {
  section = section_of(entry.word)
  if @shelves.get(section) is some(shelf) {
    return shelf.words.get(entry.number) == entry.word and letters == letters_in(entry.word)
  }

  texts = if section == mixed_section { @mixed.words } else { @foreign.words }
  texts.get(entry.number) is some(text)
    and not text.is_empty()
    and numbered_word(text, entry.number) == entry.word
    and letters == text.chars.remaining()
}

// Whether `found` has each word that's within the allowed edits of a part, with its distance.
pub spec fn Vocabulary.has_all_near(self, part: Str, found: [Similar]) -> Bool {
  is_initial(part) or every entry: Entry, stored: List<Char> {
    if @has(entry, stored) and few_edits(part.chars.remaining(), stored) is some(edits) {
      has_similar(found, entry.word, entry.number, edits)
    }
  }
}

pub spec fn Vocabulary.is_near(self, part: Str, word: Word) -> Bool {
  not is_initial(part) and few_edits(part.chars.remaining(), @letters_for(word)) is not none
}

spec fn Vocabulary.letters_for(self, word: Word) -> [Char] {
  if is_packed(word) { return letters_in(word) }

  texts = if section_of(word) == mixed_section { @mixed.words } else { @foreign.words }
  if texts.get(number_in_section(word)) is some(text) { text.chars.remaining() } else { [] }
}

pub spec fn Vocabulary.keeps(self, before: Vocabulary) -> Bool {
  every entry: Entry, letters: List<Char> {
    if before.has(entry, letters) { @has(entry, letters) }
  }
}

// Whether a search for this part looks in the word's section, and gives it this grade.
spec fn is_searched(part: Str, word: Word, edits: Int) -> Bool {
  if is_packed(word) {
    numbered_section(part) != foreign_section
      and grade_of(codes_for(part.chars.remaining()), word) == edits
  } else {
    section_of(word) == mixed_section or not is_packable(part)
  }
}

// A word that has no letter from a to z isn't near one that has no others.
proof fn Vocabulary.searches_section(self, part: Str, entry: Entry, stored: [Char]) {
  spec letters = part.chars.remaining()

  claim if @has(entry, stored) and few_edits(letters, stored) is some(edits) {
    is_searched(part, entry.word, edits)
  }

  if not @has(entry, stored) { return }

  if is_packed(entry.word) {
    spells_letters(entry.word)
    compares_as_text(letters, entry.word)
    if numbered_section(part) == foreign_section {
      has_no_latin(part)
      shares_no_letter(letters, stored, letters.size, stored.size)
    }
  } else if section_of(entry.word) != mixed_section and is_packable(part) {
    shares_no_letter(letters, stored, letters.size, stored.size)
  }
}

proof fn has_no_latin(text: Str) {
  require numbered_section(text) == foreign_section
  claim every letter in text.chars.remaining() { letter is not 'a'..='z' }
}
