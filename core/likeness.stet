// Decides which stored parts could be the same word as a part of a new name.

import ./lexicon { Lexicon, WordId }
import ./names { is_initial }

pub type Likeness =
  | same
  | misspelled(Int)  // This holds the edit distance.
  | fragment  // One starts or ends the other, as with Chris and Christopher, or Cruz and Delacruz.
  | initial  // One or two letters start the other. That only supports a match, and can't make one.

Likeness is Shown {
  fn text(self) -> Text {
    match self {
      :same => "same"
      :misspelled(edits) => edits.with_noun("letter change", "letter changes")
      :fragment => "one is part of the other"
      :initial => "initial"
    }
  }
}

// A likeness as one number, which is lower if it's closer. Any other value is an edit distance.
pub type Grade = u32

pub const fragment_grade: Grade = u32.max_value() - 1
pub const initial_grade: Grade = u32.max_value()

pub fn likeness_of(grade: Grade) -> Likeness {
  if grade == 0 { return :same }
  if grade == initial_grade { return :initial }
  if grade == fragment_grade { :fragment } else { :misspelled(grade) }
}

pub const min_fragment_letters = 3

// One edit is allowed for every three letters of the longer word, and always at least one. A single
// letter is one edit from every other, so it gets none.
pub fn allowed_edits(length: Int, other_length: Int) -> Int {
  if min(length, other_length) < 2 { 0 } else { max(max(length, other_length) / 3, 1) }
}

// Two letters that changed places are two edits apart, which is more than a short word is allowed.
pub fn needs_transpositions(length: Int) -> Bool { allowed_edits(length, length) < 2 }

// Returns the stored words that are like `part`, each with the closest way in which it is.
pub fn similar_words(lexicon: Lexicon, part: Str) -> Map<WordId, Likeness> {
  length = part.char_count()

  // Each search replaces the weaker findings of those before it.
  var similar = Map<WordId, Likeness>()
  for id in lexicon.overlaps(part, :start, 1) { similar[id] = :initial }
  if is_initial(part) { return similar }

  for id in lexicon.overlaps(part, :start, min_fragment_letters) { similar[id] = :fragment }
  for id in lexicon.overlaps(part, :end, min_fragment_letters) { similar[id] = :fragment }

  if needs_transpositions(length) {
    for swapped in transpositions(part) {
      if lexicon.find(swapped) is some(id) { similar[id] = :misspelled(2) }
    }
  }

  for near in lexicon.neighbors(part, stored_length => allowed_edits(length, stored_length)) {
    similar[near.id] = if near.edits == 0 { :same } else { :misspelled(near.edits) }
  }

  similar
}

fn transpositions(word: Str) -> List<Text> {
  var swapped = List<Text>()
  for second in 1..word.char_count() {
    var letters = word.char_list()
    letters.swap(second - 1, second)
    swapped.push(letters.map(letter => "{letter}").join(""))
  }

  swapped
}
