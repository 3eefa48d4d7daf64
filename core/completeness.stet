// Decides whether a name is complete enough to be cleared.

import unicode
import ./folding { fold_around_case, fold_letters, join_listed_words }
import ./initials { looks_like_initials }
import ./missing { sign_of_missing }
import ./splitting { Compound, has_digit, has_word, split, without_possessives }
import ./word_lists { descriptions, is_plural_stand_in, particles, stand_in_given_names, titles }

// Why a name is too incomplete to check.
pub table Gap    | reason: Str {
  too_few_words  | "it has fewer than two full words"
  placeholder    | "it has a placeholder instead of a name"
  missing_pieces | "some of it is marked as missing"
}

// Takes one name at each stage of reading it. `bare` is its words without their possessives.
pub fn find_gap(written: Str, folded: Str, bare: [Compound], parts: [Text]) -> Gap? {
  claim if result is none { has_two_full_words(parts) }

  sign = sign_of_missing(written, folded, bare)
  if sign == :mark { return :missing_pieces }
  if sign == :word or has_stand_in(bare) { return :placeholder }

  has_enough = has_two_full_words(parts) and count_full(bare) >= 2
  if has_enough and not relies_on_capitals(written) { none } else { :too_few_words }
}

// Whether a name has a description, or is one such as Jane Doe.
fn has_stand_in(bare: [Compound]) -> Bool {
  has_word(bare, word => descriptions.has(word) or is_plural_stand_in(word))
    or (has_word(bare, word => word is "doe" | "roe")
      and has_word(bare, word => stand_in_given_names.has(word)))
}

pub fn is_full_word(word: Str) -> Bool {
  not (titles.has(word) or particles.has(word) or has_digit(word) or looks_like_initials(word))
}

pub fn has_two_full_words(parts: [Text]) -> Bool {
  parts.any(one => is_full_word(one) and parts.any(other => other != one and is_full_word(other)))
}

// A hyphen separates parts, but Jean-Pierre or Garcia-Lopez is still only half of a name, and
// Detective-Sergeant or M-A is no name at all.
fn count_full(compounds: [Compound]) -> Size {
  var full = Set<Text>()
  for compound in compounds {
    whole = compound.join("")
    if is_full_word(whole) and compound.any(word => is_full_word(word)) { full.add(whole) }
  }

  full.size
}

// Whether a name lacks two full words once those of two capitals are taken as initials, as in "JA
// Smith". In a name that has no small letter, capitals show nothing.
fn relies_on_capitals(written: Str) -> Bool {
  if not has_capitals_together(written) { return false }
  if not written.chars.any(letter => unicode.category(letter).label == "Ll") { return false }

  cased = join_listed_words(fold_around_case(written))
  others = split(without_possessives(cased)).map(compound => {
    compound.filter(word => not is_two_capitals(word)).map(word => fold_letters(word))
  })

  count_full(others) < 2
}

// Few names have two capitals with no small letter or space between them.
fn has_capitals_together(written: Str) -> Bool {
  var follows_capital = false
  for letter in written.chars {
    if unicode.is_upper(letter) {
      if follows_capital { return true }
      follows_capital = true
    } else if letter is ' ' | 'a'..='z' {
      follows_capital = false
    }
  }

  false
}

fn is_two_capitals(word: Str) -> Bool {
  word.char_count() == 2 and word.chars.all(letter => unicode.is_upper(letter))
}
