// Slow, obvious versions of the rules about parts, half-known records and companies, which both
// slow searches use. They call none of the search's code.

import unicode
import ./completeness { is_full_word }
import ./distance { plain_distance }
import ./names { Name }
import ./samples { office_business_words }

// How two folded parts are alike, in the words of README.md, or none if they aren't.
pub fn plain_likeness(first: Str, second: Str) -> Text? {
  a = first.char_list()
  b = second.char_list()
  (short, long) = if a.size <= b.size { (first, second) } else { (second, first) }
  if short.char_count() == 1 and unicode.script(short.char_list()[0]) is not :han | :hangul {
    return if long.starts_with(short) { "initial" } else { none }
  }

  edits = plain_distance(first, second)
  if edits == 0 { return "same" }
  if short.char_count() == 1 { return none }
  if edits == 1 { return "1 letter change" }
  if 3 * edits <= long.char_count() or is_transposed(a, b) { return "{edits} letter changes" }
  if short.char_count() >= 3 and (long.starts_with(short) or long.ends_with(short)) {
    return "one is part of the other"
  }

  is_initial = long.starts_with(short) or may_stand_for(short, long) or may_stand_for(long, short)
  if is_initial { "initial" } else { none }
}

// Whether the first is initials without periods, and the second may be the word that they begin
// with.
pub fn may_stand_for(initials: Str, word: Str) -> Bool {
  letters = initials.char_list()
  consonants = "bcdfghjklmnpqrstvwxzбвгджзклмнпрстфхцчшщβγδζθκλμνξπρστφχψ"
  are_initials = (letters is [first, 'j'] and unicode.is_letter(first))
    or (2 <= letters.size <= 3 and letters.all(letter => consonants.chars.has(letter)))

  are_initials and initials != "ng" and word.chars.first() == letters[0] and is_own(word)
}

fn is_transposed(a: [Char], b: [Char]) -> Bool {
  a.size == b.size and (any i in 1..a.size { a[..i - 1] + [a[i], a[i - 1]] + a[i + 1..] == b })
}

pub fn plain_is_slip(a: Str, b: Str) -> Bool {
  plain_distance(a, b) == 1 or (a != b and is_transposed(a.char_list(), b.char_list()))
}

// A part, and each way in which a name writes it with a letter that folds to several.
fn plain_forms(part: Str, name: Name) -> List<Text> {
  [copy part]
    + name.writing.ligature_words.map(word => word.written).filter(word => Name(word).key == part)
}

// How the parts of two names are alike with an office's groups, whose words are folded.
pub fn plain_likeness_with(
  groups: [List<Text>],
  new: Name,
  part: Str,
  stored: Name,
  other: Str,
) -> Text? {
  direct = plain_likeness_in(new, part, stored, other)
  if direct is not none and direct != "one is part of the other" and direct != "initial" {
    return direct
  }

  if groups.any(group => group.has(part) and group.has(other)) { return "listed as equivalent" }
  if direct == "one is part of the other" { return direct }

  is_near = groups.any(group => group.any(word => {
    word.char_count() >= 5
      and ((group.has(part) and plain_is_slip(other, word))
        or (group.has(other) and plain_is_slip(part, word)))
  }))

  if is_near { "nearly a listed equivalent" } else { direct }
}

// How the parts of two names are alike, given how those names are written.
fn plain_likeness_in(new: Name, part: Str, stored: Name, other: Str) -> Text? {
  if part == other or (new.writing.shows_nothing() and stored.writing.shows_nothing()) {
    return plain_likeness(part, other)
  }

  is_slip = plain_forms(part, new).any(a => plain_forms(other, stored).any(b => {
    min(a.char_count(), b.char_count()) >= 2 and plain_is_slip(a, b)
  }))

  if not is_slip { return plain_likeness(part, other) }
  plain_distance(part, other).with_noun("letter change", "letter changes")
}

// Whether a record is found by any one of its full words.
pub fn plain_is_half_known(stored: Name) -> Bool {
  words = stored.key.words().filter(word => not word.chars.any(letter => unicode.is_digit(letter)))
  stored.writing.says_missing or Name(words.join(" ")).parts.size == 1
}

// Whether the rule about business words keeps two names from matching.
pub fn plain_is_other_company(new: Name, stored: Name, groups: [List<Text>]) -> Bool {
  if [new, stored].any(name => name.parts.all(is_own) or not name.parts.any(is_own)) {
    return false
  }

  has_full_word = stored.parts.any(part => is_full_word(part) and new.parts.has(part))
  if stored.writing.says_missing and has_full_word { return false }
  if spells_own_part(new, stored) or spells_own_part(stored, new) { return false }

  not new.parts.any(a => stored.parts.any(b => {
    (is_own(a) or is_own(b)) and plain_likeness_with(groups, new, a, stored, b) is not none
  }))
}

fn spells_own_part(name: Name, other: Name) -> Bool {
  words = name.key.words().list()
  any i, first in words {
    any j, second in words {
      i != j and other.parts.has(first + second) and is_own(first + second)
    }
  }
}

fn is_own(part: Str) -> Bool { not office_business_words.has(part) }
