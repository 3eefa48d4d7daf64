// Turns a name as someone typed it into the parts that are compared.

part group_entries, simple_names, writing, proofs/names

import unicode
import ./folding {
  fold, fold_around_case, fold_letters, folded_letters, folds_latin_apart, folds_pieces_apart,
  has_inner_period, is_latin, join_listed_words, latin_fold, latin_folded, latin_folds,
  mark_not_available, normalize,
}
import ./initials { looks_like_initials }
import ./splitting {
  Compound, continues_word, count_letters, has_digit, is_apostrophe, is_combining, is_part_of_word,
  is_silent, split, without_possessives, words_both_ways, words_in,
}
import ./word_lists {
  descriptions, is_listed, is_placeholder, is_plural_stand_in, is_unknown, particles,
  stand_in_given_names, titles,
}

// Why a name is too incomplete to check.
pub table Gap    | reason: Str {
  too_few_words  | "it has fewer than two full words"
  placeholder    | "it has a placeholder instead of a name"
  missing_pieces | "some of it is marked as missing"
}

pub type Name {
  // Two names are exactly the same if their keys are. A key has every word, folded and sorted.
  pub readonly key: Text,

  // The folded words and initials that help to tell people apart, each at most twice. They're
  // sorted, so nothing that uses a Name can depend on the order in which it was written.
  pub readonly parts: List<Text>,

  pub readonly writing: Writing,
  pub readonly gap: Gap?,
}
  claim if @gap is none { has_two_full_words(@parts) }

// The key of a name: its words, folded and sorted.
pub spec fn key_for(written: Str) -> [u8] {
  opaque

  in_order(words_in(folded_letters(written), [])).join(" ")
}

pub fn Name.new(written: Str) -> Name {
  claim result.key == key_for(written) and result.writing == writing_of(written)

  folded = fold(written)
  compounds = split(folded)
  words = sorted_words(compounds)
  parts = parts_among(words)

  // "Owner's" is compared as "owners", but it's still a description.
  bare = if folded.chars.any(letter => is_apostrophe(letter)) {
    split(without_possessives(folded))
  } else {
    compounds
  }

  gap: Gap? = if is_marked_missing(folded) or is_garbled(written) {
    :missing_pieces
  } else if has_placeholder(bare) {
    :placeholder
  } else if not has_two_full_words(parts) or count_full(bare) < 2 or relies_on_capitals(written) {
    :too_few_words
  } else {
    none
  }

  Name { key: words.join(" "), parts, writing: writing_of(written), gap }
}

fn sorted_words(compounds: [Compound]) -> List<Text> {
  claim result == in_order(compounds.flat_map(compound => compound))

  var words = compounds.flat_map(compound => compound)
  words.sort()
  words
}

// Given and family names can change places.
pub proof fn ignores_order(given: Str, family: Str) {
  require given.size + family.size < 1 << 48
  claim key_for("{given} {family}") == key_for("{family} {given}")
  claim Name("{given} {family}").key == Name("{family} {given}").key
  claim Name("{given} {family}").parts == Name("{family} {given}").parts
  claim Name("{given} {family}").writing == Name("{family} {given}").writing

  swaps_words(given, family)
  swaps_pieces(given, family)
}

fn parts_among(words: [Text]) -> List<Text> {
  // A word may be both a given and a family name, and a match never needs more than two pairs.
  var named = List<Text>()
  for at, word in words {
    is_third = at >= 2 and words[at - 2] == word
    if not (is_third or titles.has(word) or is_placeholder(word)) { named.push(word) }
  }

  // A word on its own matches any name that has it.
  main_parts = named.filter(word => not particles.has(word))
  if only_word(named) is some(word) { return [word] }
  if only_word(main_parts) is some(word) and (is_full_word(word) or count_letters(word) >= 3) {
    return [word]
  }

  // A name without two full words of three or more letters, such as Bin Du, Al J. Smith or José de
  // Sá, needs its particles to pair with.
  long_words = main_parts.count(part => count_letters(part) >= 3 and is_full_word(part))
  if long_words >= 2 { main_parts } else { named }
}

fn only_word(words: [Text]) -> Str? {
  first = try words.first()
  if words.all(word => word == first) { first } else { none }
}

fn has_two_full_words(parts: [Text]) -> Bool {
  parts.any(one => is_full_word(one) and parts.any(other => other != one and is_full_word(other)))
}

// A hyphen separates parts, but Jean-Pierre or Garcia-Lopez is still only half of a name, and
// Detective-Sergeant or M-A is no name at all.
fn count_full(compounds: [Compound]) -> Size {
  var full = Set<Text>()
  for compound in compounds {
    whole = compound.join("")
    if is_full_word(whole) and compound.any(word => is_full_word(word)) { full.add(whole) }
  }

  full.size
}

// Whether a name lacks two full words once those of two capitals are taken as initials, as in "JA
// Smith". In a name that has no small letter, capitals show nothing.
fn relies_on_capitals(written: Str) -> Bool {
  if not has_capitals_together(written) { return false }
  if not written.chars.any(letter => unicode.category(letter).label == "Ll") { return false }

  cased = join_listed_words(fold_around_case(written))
  others = split(without_possessives(cased)).map(compound => {
    compound.filter(word => not is_two_capitals(word)).map(word => fold_letters(word))
  })

  count_full(others) < 2
}

// Few names have two capitals with no small letter or space between them.
fn has_capitals_together(written: Str) -> Bool {
  var follows_capital = false
  for letter in written.chars {
    if unicode.is_upper(letter) {
      if follows_capital { return true }
      follows_capital = true
    } else if letter is ' ' | 'a'..='z' {
      follows_capital = false
    }
  }

  false
}

fn is_two_capitals(word: Str) -> Bool {
  word.char_count() == 2 and word.chars.all(letter => unicode.is_upper(letter))
}

pub fn is_full_word(word: Str) -> Bool {
  not (titles.has(word) or particles.has(word) or has_digit(word) or looks_like_initials(word))
}

fn has_placeholder(compounds: [Compound]) -> Bool {
  words = words_both_ways(compounds)
  has_doe_or_roe = words.has("doe") or words.has("roe")
  (has_doe_or_roe and words.any(word => stand_in_given_names.has(word)))
    or words.any(word => is_unknown(word) or descriptions.has(word) or is_plural_stand_in(word))
}

// U+061F is the Arabic question mark, and U+FFFD is what's left of a letter that was read in the
// wrong encoding.
fn is_marked_missing(folded: Str) -> Bool {
  ["?", "¿", "\u{61f}", "*", "..", "__", "\u{fffd}"].any(mark => folded.contains(mark))
    or has_row_of_marks(folded.char_list())
}

// Such as ### or ---. A row of commas or spaces only separates words.
fn has_row_of_marks(letters: [Char]) -> Bool {
  any at in 2..letters.size {
    mark = letters[at]
    letters[at - 2] == letters[at - 1] == mark
      and not (is_part_of_word(mark) or is_silent(mark) or mark.is_space() or mark == ',')
  }
}

// Whether some letters aren't those that were meant. Folding would hide that.
fn is_garbled(written: Str) -> Bool {
  not written.is_ascii() and (has_misread_accent(written) or mixes_alphabets(written))
}

// UTF-8 that was read as Latin-1 has Ã± for ñ. Like any accented letter, Ã may be two characters.
fn has_misread_accent(written: Str) -> Bool {
  var previous: Char = ' ', follows_a_tilde = false
  for letter in written.chars {
    if follows_a_tilde and Int(letter) >= 0x80 { return true }
    follows_a_tilde = letter == 'Ã' or (previous == 'A' and letter == '\u{303}')
    previous = letter
  }

  false
}

// Whether a Latin letter is directly beside a Cyrillic or Greek one, which may look just like one
// of its own. An accent or an invisible character doesn't come between them.
fn mixes_alphabets(written: Str) -> Bool {
  // Most names needn't be looked up. Greek starts at U+0370, and Latin doesn't resume until U+1D00.
  if written.chars.all(letter => Int(letter) < 0x370) { return false }
  if written.chars.all(letter => letter < 'A' or 0x370 <= Int(letter) < 0x1d00) { return false }

  var previous = unicode.Script.common
  for letter in written.chars {
    is_letter = unicode.is_letter(letter)
    if not is_letter and (is_combining(letter) or unicode.is_default_ignorable(letter)) { continue }

    script = if is_letter { unicode.script(letter) } else { unicode.Script.common }
    if (previous, script) is (:latin, :cyrillic | :greek) | (:cyrillic | :greek, :latin) {
      return true
    }

    previous = script
  }

  false
}
