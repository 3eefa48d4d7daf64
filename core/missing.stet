// The signs that some of a name is missing.

import unicode
import ./splitting { Compound, has_word, is_combining, is_part_of_word, is_silent }
import ./word_lists { is_unknown }

pub type Sign =
  | mark  // Such as ??? or N/A, or garbled letters.
  | word  // Such as "unknown" or "Gxxxxx".

// Returns the first of those that a name, or a piece of one, has. `bare` is its words without their
// possessives. A description isn't such a sign, since it may stand beside a whole name.
pub fn sign_of_missing(written: Str, folded: Str, bare: [Compound]) -> Sign? {
  if is_marked_missing(folded) or is_garbled(written) { return :mark }
  if has_word(bare, word => is_unknown(word)) { :word } else { none }
}

// U+061F is the Arabic question mark, and U+FFFD is what's left of a letter that was read in the
// wrong encoding.
fn is_marked_missing(folded: Str) -> Bool {
  ["?", "¿", "\u{61f}", "*", "..", "__", "\u{fffd}"].any(mark => folded.contains(mark))
    or has_row_of_marks(folded.char_list())
}

// Such as ### or ---. A row of commas or spaces only separates words.
fn has_row_of_marks(letters: [Char]) -> Bool {
  any at in 2..letters.size {
    mark = letters[at]
    letters[at - 2] == letters[at - 1] == mark
      and not (is_part_of_word(mark) or is_silent(mark) or mark.is_space() or mark == ',')
  }
}

// Whether some letters aren't those that were meant. Folding would hide that.
fn is_garbled(written: Str) -> Bool {
  not written.is_ascii() and (has_misread_accent(written) or mixes_alphabets(written))
}

// UTF-8 that was read as Latin-1 has Ã± for ñ. Like any accented letter, Ã may be two characters.
fn has_misread_accent(written: Str) -> Bool {
  var previous: Char = ' ', follows_a_tilde = false
  for letter in written.chars {
    if follows_a_tilde and Int(letter) >= 0x80 { return true }
    follows_a_tilde = letter == 'Ã' or (previous == 'A' and letter == '\u{303}')
    previous = letter
  }

  false
}

// Whether a Latin letter is directly beside a Cyrillic or Greek one, which may look just like one
// of its own. An accent or an invisible character doesn't come between them.
fn mixes_alphabets(written: Str) -> Bool {
  // Most names needn't be looked up. Greek starts at U+0370, and Latin doesn't resume until U+1D00.
  if written.chars.all(letter => Int(letter) < 0x370) { return false }
  if written.chars.all(letter => letter < 'A' or 0x370 <= Int(letter) < 0x1d00) { return false }

  var previous = unicode.Script.common
  for letter in written.chars {
    is_letter = unicode.is_letter(letter)
    if not is_letter and (is_combining(letter) or unicode.is_default_ignorable(letter)) { continue }

    script = if is_letter { unicode.script(letter) } else { unicode.Script.common }
    if (previous, script) is (:latin, :cyrillic | :greek) | (:cyrillic | :greek, :latin) {
      return true
    }

    previous = script
  }

  false
}
