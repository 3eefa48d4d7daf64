// Decides which stored parts could be the same word as a part of a new name.

import ./distance { edit_distance }
import ./lexicon { Edge, Lexicon, WordId, edge_letters }
import ./words { Word }

pub type Likeness =
  | same
  | misspelled(Int)  // This holds the edit distance.
  | equivalent  // One of the office's groups has both.
  | fragment  // One starts or ends the other, as with Chris and Christopher, or Cruz and Delacruz.
  | near_equivalent  // One is in a group, and the other is one slip from another of its words.
  | initial  // As J, Jo or JD is of John. That only supports a match, and can't make one.

Likeness is Shown {
  fn text(self) -> Text {
    match self {
      :same => "same"
      :misspelled(edits) => edits.with_noun("letter change", "letter changes")
      :equivalent => "listed as equivalent"
      :fragment => "one is part of the other"
      :near_equivalent => "nearly a listed equivalent"
      :initial => "initial"
    }
  }
}

// Any likeness but an initial as one number, which is lower if it's closer. A value below these is
// an edit distance.
pub type Grade = u32

pub const equivalent_grade: Grade = u32.max_value() - 2
pub const fragment_grade: Grade = u32.max_value() - 1
pub const near_equivalent_grade: Grade = u32.max_value()

// A stored word that's like a new one, and its number in its section.
pub data Similar { word: Word, number: u32, grade: Grade }

pub fn likeness_of(grade: Grade) -> Likeness {
  if grade == 0 { return :same }
  if grade < equivalent_grade { return :misspelled(grade) }
  if grade == equivalent_grade { return :equivalent }
  if grade == fragment_grade { :fragment } else { :near_equivalent }
}

pub const min_fragment_letters = edge_letters

// One edit is allowed for every three letters of the longer word, and always at least one. A single
// letter is one edit from every other, so it gets none.
pub fn allowed_edits(length: Int, other_length: Int) -> Int {
  if min(length, other_length) < 2 { 0 } else { max(max(length, other_length) / 3, 1) }
}

// README.md's rule for words of these lengths that are this many edits apart.
pub spec fn is_within_edits(edits: Int, length: Int, other_length: Int) -> Bool {
  edits == 0
    or (min(length, other_length) >= 2 and (edits == 1 or 3 * edits <= max(length, other_length)))
}

// The distance between two words, or none if it's more than that.
pub spec fn few_edits(a: [Char], b: [Char]) -> Int? {
  edits = edit_distance(a, b)
  if is_within_edits(edits, a.size, b.size) { edits } else { none }
}

// Two letters that changed places are two edits apart, which is more than a short word is allowed.
pub fn needs_transpositions(length: Int) -> Bool { allowed_edits(length, length) < 2 }

// Whether one wrong, missing, extra or transposed letter is all that's between two words.
pub fn are_one_slip_apart(a: [Char], b: [Char]) -> Bool {
  at = a.common_prefix(b).size
  if a.size > b.size { return a[at + 1..] == b[at..] }
  if a.size < b.size { return a[at..] == b[at + 1..] }
  if at == a.size { return false }

  a[at + 1..] == b[at + 1..]
    or (a[at] == b[at + 1] and a[at + 1] == b[at] and a[at + 2..] == b[at + 2..])
}

// The same for two similar words, whose grade usually settles it.
pub fn is_slip(word: Str, other: Str, grade: Grade) -> Bool {
  grade == 1 or (grade == 2 and are_one_slip_apart(word.char_list(), other.char_list()))
}

// Returns the stored words that are the same as `part`, misspellings or fragments, each with the
// closest of those that it is.
pub fn similar_words(lexicon: Lexicon, part: Str) -> Map<WordId, Grade> {
  claim every id, stored in lexicon.words {
    if few_edits(part.chars.remaining(), stored.chars.remaining()) is some(edits) {
      any key, grade in result { key == id and grade == edits }
    }
  }

  length = part.char_count()

  // Each search replaces the weaker findings of those before it.
  var similar = Map<WordId, Grade>()
  for edge in Edge.all {
    for id in lexicon.overlaps(part, edge) { similar[id] = fragment_grade }
  }

  if needs_transpositions(length) {
    each_transposition(part.char_list(), swapped => {
      if lexicon.find(Text.from_chars(swapped)) is some(id) { similar[id] = 2 }
    })
  }

  neighbors = lexicon.neighbors(part, stored_length => allowed_edits(length, stored_length))
  for at, near in neighbors {
    invariant every done in neighbors[..at] { similar.get(done.id) == done.edits }

    similar[near.id] = u32(near.edits)
  }

  similar
}

// Visits each different word that's made by swapping two neighboring letters.
pub fn each_transposition<T: Equal + Plain>(take letters: List<T>, visit: fn([T])) {
  for second in 1..letters.size {
    if letters[second - 1] == letters[second] { continue }

    letters.swap(second - 1, second)
    visit(letters)
    letters.swap(second - 1, second)
  }
}
