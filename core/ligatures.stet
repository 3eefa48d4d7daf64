// Some letters, such as ß, ĳ and և, fold to several within a word, but one slip changes them all.
// They're all called ligatures here. This finds the words that have them.

import unicode
import ./folding { fold_letters, mark_not_available, normalize }
import ./splitting { continues_word, is_combining, is_silent, split }

// `written` is folded apart from its ligatures, and `folded` in full, as in "weiß" and "weiss".
// They're texts in a name that has been read, and Words in one that's stored.
pub data LigatureWord<T> { written: T, folded: T }

LigatureWord is Ordered

// Returns where a word is among its name's parts. That's nowhere if it was set aside.
pub fn positions_of(word: LigatureWord<Text>, sorted_parts: [Text]) -> List<Size> {
  var positions = List<Size>()
  for at in sorted_parts.partition_point(part => part < word.folded)..sorted_parts.size {
    if sorted_parts[at] != word.folded { break }
    positions.push(at)
  }

  positions
}

// For each ligature, this gives the one that stands for all those that fold alike.
pub const ligatures: Map<Char, Char> = find_ligatures()

// Marks are the vowels of many scripts. To keep builds quick, this skips the blocks that have no
// ligature, and a test covers those.
fn find_ligatures() -> Map<Char, Char> {
  var found = Map<Char, Char>(), by_folded = Map<Text, Char>()
  for code in 0..0x10800 {
    if code is 0x1000..=0x1cff | 0x3100..=0xa6ff | 0xa800..=0xfaff { continue }

    letter = Char.of(u32(code)) else continue
    if not (unicode.is_letter(letter) or is_combining(letter)) { continue }

    folded = fold_letters(normalize("{letter}"))
    if folded.char_count() > 1 and split(folded) == [[folded]] {
      found[letter] = by_folded.get_or_insert(folded, unicode.lower_char(letter))
    }
  }

  found
}

pub fn has_ligature(text: Str) -> Bool { text.chars.any(letter => ligatures.has(letter)) }

pub fn ligature_words_in(piece: Str) -> List<LigatureWord<Text>> {
  if not has_ligature(piece) { return [] }

  words = written_words(without_not_available(piece))
  words.filter(word => has_ligature(word)).map(word => LigatureWord {
    written: without_silent(fold_around_ligatures(word)),
    folded: without_silent(fold_letters(normalize(word))),
  })
}

// N/A is no part of any word, and can only be recognized once it's folded.
fn without_not_available(piece: Str) -> Text {
  if not normalize(piece).has('/') { return piece }

  folded = fold_around_ligatures(piece)
  if folded.contains("n/a") { mark_not_available(folded) } else { piece }
}

// Splits a piece where its folded words end, and keeps its ligatures. Any other character has to be
// normalized first, since a word may end inside it, as in ½.
fn written_words(piece: Str) -> List<Text> {
  var letters = List<Char>()
  for letter in piece.chars {
    if Int(letter) < 0x80 or ligatures.has(letter) {
      letters.push(letter)
    } else {
      letters.append(normalize("{letter}").char_list())
    }
  }

  letters.split_where(letter => ends_word(letter)).map(word => Text.from_chars(word))
}

fn ends_word(written: Char) -> Bool {
  fold_letters("{written}").chars.any(letter => not (is_silent(letter) or continues_word(letter)))
}

fn without_silent(word: Str) -> Text {
  Text.from_chars(word.char_list().filter(letter => not is_silent(letter)))
}

fn fold_around_ligatures(written: Str) -> Text {
  var folded = "", between = ""
  for letter in written.chars {
    if ligatures.get(letter) is some(ligature) {
      folded.add(fold_letters(normalize(replace(edit between, ""))))
      folded.push_char(ligature)
    } else {
      between.push_char(letter)
    }
  }

  folded + fold_letters(normalize(between))
}
