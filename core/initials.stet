// The three rules about what initials are, and the filter that the search uses for them.

import ./splitting { count_letters, is_whole_word }

// A part that's a single letter. It only pairs as an initial, so it has no similar words.
pub fn is_initial(part: Str) -> Bool {
  claim if result { is_short_text(part) }

  part.char_count() == 1 and not part.chars.any(letter => is_whole_word(letter))
}

// One letter, with any marks, or a few that were written without periods, such as JD, AJ or JRR.
// These are never a full word.
pub fn looks_like_initials(word: Str) -> Bool {
  length = count_letters(word)
  if length < 2 { return not word.chars.any(letter => is_whole_word(letter)) }
  if length > 3 or word == "ng" { return false }
  (length == 2 and word.ends_with("j")) or is_all_consonants(word)
}

// Two or three letters that look like initials, and nothing else. They pair as their first would.
pub fn is_bare_initials(part: Str) -> Bool {
  claim if result { is_short_text(part) }

  2 <= part.char_count() == count_letters(part) and looks_like_initials(part)
}

// This is the filter, and not a rule. The search only tries to pair a word as an initial if it's
// short, so a match would be lost if this left one out. A Word answers it with `is_short`.
pub fn is_short_text(word: Str) -> Bool {
  length = word.char_count()
  length <= 2 or (length == 3 and is_all_consonants(word))
}

fn is_all_consonants(word: Str) -> Bool { word.chars.all(letter => consonants.has(letter)) }

// Latin, Cyrillic and Greek. In Arabic or Hebrew, a whole name may have nothing but consonants.
pub const consonants: Set<Char> =
  Set.of("bcdfghjklmnpqrstvwxzбвгджзклмнпрстфхцчшщβγδζθκλμνξπρστφχψ".char_list())
