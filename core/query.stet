// A new name, with all that's needed to link its parts to those of any stored name.

import ./business { is_business_word }
import ./distance { plain_distance }
import ./groups { Groups }
import ./initials { is_bare_initials }
import ./ligatures { LigatureWord, has_ligature, positions_of }
import ./likeness { Grade, Similar, is_slip, likeness_of }
import ./pairing { Link }
import ./postings { Outline }
import ./vocabulary { Vocabulary }
import ./words { Word, hash_of, numbered_word, is_packed, is_short, length_of, letters_of, pack }

pub type Query {
  pub readonly texts: [Text],
  pub readonly parts: List<Word>,             // Those that can't be packed all have number 0.
  pub readonly similar: List<List<Similar>>,  // For each part.
  outline: Outline,
  clues: Clues,
  ligature_slips: LigatureSlips,
}

// For a stored word, the positions of the new parts that are one slip from it, where either is
// written with a ligature.
type LigatureSlips = Map<Word, List<Size>>

// The similar words of all the parts, as a hash table whose empty slots have the word 0. A word
// that's like several parts has one slot, and its other clues are chained in `more`.
type Clues { slots: List<Clue>, more: List<Clue> = [] }

// `next` is one more than a position in `more`, or 0 at the end of a chain.
data Clue { word: Word = 0, part: u32 = 0, grade: Grade = 0, next: u32 = 0 }

fn Clues.new(capacity: Size) -> Clues {
  Clues { slots: List.filled(2 << u64(capacity).bit_width(), Clue {}) }
}

// One part's words have to be added before the next's. If it has this word already, that keeps the
// closer of the two grades, and the result is false.
inline fn Clues.add(edit self, part: Size, one: Similar) -> Bool {
  edit slot = @slots[@slot_of(one.word)]
  var clue = Clue { word: one.word, part: u32(part), grade: one.grade }
  if slot.word != 0 {
    if slot.part == part {
      slot.grade = min(slot.grade, one.grade)
      return false
    }

    @more.push(slot)
    clue.next = u32(@more.size)
  }

  slot = clue
  true
}

// Returns the slot that has this word, or the empty one that would.
inline fn Clues.slot_of(self, word: Word) -> Size {
  var at = Int(hash_of(word).mul_high(u64(@slots.size)))
  while (@slots[at].word != word) & (@slots[at].word != 0) { at = (at + 1) & (@slots.size - 1) }
  at
}

inline fn Clues.each_about(self, word: Word, visit: fn(Clue)) {
  var clue = @slots[@slot_of(word)]
  if clue.word == 0 { return }

  visit(clue)
  while clue.next != 0 {
    clue = @more[clue.next - 1]
    visit(clue)
  }
}

pub spec fn Query.is_from(self, vocabulary: Vocabulary) -> Bool {
  @parts.size == @texts.size == @similar.size
    and every part, text in @texts { vocabulary.has_all_near(text, @similar[part]) }
}

pub fn Query.new(
  texts: [Text],
  vocabulary: Vocabulary,
  groups: Groups,
  ligature_words: [LigatureWord<Text>] = [],
) -> Query {
  from texts

  require texts.all(text => not text.is_empty())
  claim result.is_from(vocabulary)

  parts = texts.map(text => pack(text) else numbered_word(text, 0))
  var similar = texts.map(text => vocabulary.similar_to(text))
  clues = merge_grouped(edit similar, texts.map(text => groups.similar_to(text, vocabulary)))
  ligature_slips = find_ligature_slips(texts, ligature_words, vocabulary, edit similar)
  Query { texts, outline: Outline(parts), parts, clues, similar, ligature_slips }
}

spec fn only_grows(before: [[Similar]], after: [[Similar]]) -> Bool {
  after.size == before.size and every part, alike in before { alike.is_prefix_of(after[part]) }
}

// Adds the words that groups link to each part to its similar ones, and returns the clues of both.
fn merge_grouped(edit similar: [List<Similar>], grouped: [List<Similar>]) -> Clues {
  claim only_grows(old similar, similar)

  var clues = Clues(similar.sum(alike => alike.size) + grouped.sum(alike => alike.size))
  for part in 0..similar.size {
    for one in similar[part] { _ = clues.add(part, one) }
    for one in grouped[part] {
      if clues.add(part, one) { similar[part].push(one) }
    }
  }

  clues
}

// A stored word's ligatures are in the vocabulary, so its slips are already among the similar
// words. Those from a new word's ligatures are searched for here, and added to them.
fn find_ligature_slips(
  texts: [Text],
  ligature_words: [LigatureWord<Text>],
  vocabulary: Vocabulary,
  edit similar: [List<Similar>],
) -> LigatureSlips {
  claim only_grows(old similar, similar)

  var slips = LigatureSlips()
  for part, alike in similar {
    for one in alike {
      if is_packed(one.word) { continue }

      stored = vocabulary.text_of(one.word)
      if has_ligature(stored) and is_slip(texts[part], stored, one.grade) {
        slips.get_or_insert(one.word, []).push(part)
      }
    }
  }

  for word in ligature_words {
    for part in positions_of(word, texts) {
      for one in vocabulary.similar_to(word.written) {
        if not is_slip(word.written, vocabulary.text_of(one.word), one.grade) { continue }

        slips.get_or_insert(one.word, []).push(part)
        similar[part].push(one)
      }
    }
  }

  slips
}

// Replaces `links` with all of those between the new parts and the stored ones.
pub fn Query.link(self, stored_parts: [Word], vocabulary: Vocabulary, edit links: List<Link>) {
  links.clear()
  for stored, word in stored_parts {
    first = links.size
    @clues.each_about(word, clue => {
      links.push(Link { new: clue.part, stored, likeness: likeness_of(clue.grade) })
    })

    if not @outline.may_link_by_initial(word) { continue }

    for new in 0..@parts.size {
      if @links_by_initial(new, word, vocabulary) and links[first..].all(link => link.new != new) {
        links.push(Link { new, stored, likeness: :initial })
      }
    }
  }
}

pub fn Query.has_ligature_slips(self) -> Bool { not @ligature_slips.is_empty() }

// Adds to what `link` gave the misspellings that are one slip if a ligature counts as one letter.
pub fn Query.link_ligature_slips(
  self,
  stored_parts: [Word],
  ligature_words: [LigatureWord<Word>],
  vocabulary: Vocabulary,
  edit links: List<Link>,
) {
  for stored, part in stored_parts {
    slipped = @ligature_slips.get(part) else continue
    @link_misspelled(slipped, stored, part, vocabulary, edit links)
  }

  for word in ligature_words {
    slipped = @ligature_slips.get(word.written) else continue
    for stored, part in stored_parts {
      if part == word.folded {
        @link_misspelled(slipped, stored, part, vocabulary, edit links)
      }
    }
  }
}

// Makes each of these new parts a misspelling of `word`, the stored part at `stored`. The distance
// is still that of the folded words.
fn Query.link_misspelled(
  self,
  new_positions: [Size],
  stored: Size,
  word: Word,
  vocabulary: Vocabulary,
  edit links: List<Link>,
) {
  for new in new_positions {
    if links.find_where(link => link.new == new and link.stored == stored) is some(at) {
      if links[at].likeness is :same | :misspelled(_) { continue }
      _ = links.remove(at)
    }

    edits = plain_distance(@texts[new], vocabulary.text_of(word))
    links.push(Link { new, stored, likeness: :misspelled(edits) })
  }
}

// Whether one of the two is short and starts the other, or is bare initials whose first letter
// does.
fn Query.links_by_initial(self, new: Size, word: Word, vocabulary: Vocabulary) -> Bool {
  part = @parts[new]
  if not is_short(part) and not is_short(word) { return false }
  if is_packed(part) and is_packed(word) {
    if letters_of(part ^ word, 1) != 0 { return false }
    if letters_of(part ^ word, min(length_of(part), length_of(word))) == 0 { return true }
  }

  text = vocabulary.text_of(word)
  if text.chars.first() != @texts[new].chars.first() { return false }

  text.starts_with(@texts[new])
    or @texts[new].starts_with(text)
    or (is_bare_initials(@texts[new]) and not is_business_word(word))
    or (is_bare_initials(text) and not is_business_word(part))
}
