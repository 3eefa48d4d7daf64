// Splits a folded name into words.

import unicode

// A word on its own, or several that are joined by hyphens.
pub type Compound = List<Text>

pub fn split(folded: Str) -> List<Compound> {
  spec all = words_in(folded.chars.remaining(), [])

  claim result.flat_map(compound => compound) == all

  var compounds = List<Compound>(), words = List<Text>(), word = ""
  letters = folded.char_list()
  for at, letter in letters {
    invariant compounds.flat_map(compound => compound) + words + words_in(letters[at..], word)
      == all

    if is_silent(letter) { continue }
    if is_part_of_word(letter) and not is_whole_word(letter) {
      word.push_char(letter)
      continue
    }

    spec done = compounds.flat_map(compound => compound) + words + closed(word)
    if not word.is_empty() { words.push(replace(edit word, "")) }
    if letter != '-' and not words.is_empty() { compounds.push(words.take()) }

    prove compounds.flat_map(compound => compound) + words == done
    if is_part_of_word(letter) {
      compounds.push(["{letter}"])
      prove compounds.flat_map(compound => compound) == done + ["{letter}".bytes]
    }
  }

  if not word.is_empty() { words.push(word) }
  if not words.is_empty() { compounds.push(words) }
  compounds
}

// The words of a folded name, in the order in which they're written. `open` is the start of a word
// that came just before these letters.
pub spec fn words_in(letters: [Char], open: [u8]) -> [[u8]] {
  decreases letters.size

  letter = letters.first() else return closed(open)
  rest = letters[1..]
  if is_silent(letter) { return words_in(rest, open) }
  if not is_part_of_word(letter) { return closed(open) + words_in(rest, []) }
  if is_whole_word(letter) {
    return closed(open) + ["{letter}".bytes] + words_in(rest, [])
  }

  words_in(rest, open + "{letter}".bytes)
}

spec fn closed(open: [u8]) -> [[u8]] {
  if open.is_empty() { [] } else { [open] }
}

// No word reaches across a space.
pub proof fn ends_words(a: [Char], b: [Char], open: [u8]) {
  decreases a.size
  claim words_in(a + [' '] + b, open) == words_in(a, open) + words_in(b, [])

  prove is_space_a_separator

  unfold words_in(a + [' '] + b, open)
  if a.first() is some(letter) {
    prove (a + [' '] + b)[1..] == a[1..] + [' '] + b
    ends_words(a[1..], b, open)
    ends_words(a[1..], b, [])
    ends_words(a[1..], b, open + "{letter}".bytes)
  }
}

const is_space_a_separator: Bool = not is_silent(' ') and not is_part_of_word(' ')

// A hyphenated word is tried both apart and joined, for the sake of "ex-wife" and "case-worker".
pub fn has_word(compounds: [Compound], is_wanted: fn(Str) -> Bool) -> Bool {
  compounds.any(compound => {
    compound.any(word => is_wanted(word)) or (compound.size > 1 and is_wanted(compound.join("")))
  })
}

pub fn without_possessives(folded: Str) -> Text {
  letters = folded.char_list()
  var kept = ""
  for at, letter in letters {
    if not is_possessive_s(letters, at) { kept.push_char(letter) }
  }

  kept
}

pub fn is_possessive_s(letters: [Char], at: Int) -> Bool {
  letters.get(at) is some('s' | 'S')
    and letters.get(at - 1) is some(before)
    and is_apostrophe(before)
    and not has_word_at(letters, at + 1)
}

pub fn has_word_at(letters: [Char], at: Int) -> Bool {
  letters.get(at) is some(letter) and is_part_of_word(letter)
}

pub fn continues_word(neighbor: Char?) -> Bool {
  neighbor is some(letter) and is_part_of_word(letter) and not is_whole_word(letter)
}

// These neither count as letters nor end a word, so O'Brien is the same as OBrien.
pub fn is_silent(letter: Char) -> Bool {
  is_apostrophe(letter) or unicode.is_default_ignorable(letter)
}

pub fn has_apostrophe(folded: Str) -> Bool { folded.chars.any(letter => is_apostrophe(letter)) }

fn is_apostrophe(letter: Char) -> Bool { letter is '\'' | '`' | '‘' | '’' }

// Marks are kept since they're the vowels of many scripts, and digits since companies use them.
pub fn is_part_of_word(letter: Char) -> Bool {
  if letter is 'a'..='z' { return true }

  label = unicode.category(letter).label
  label.starts_with("L") or label.starts_with("M") or label.starts_with("N")
}

// Chinese, Japanese and Korean names are often written without spaces. Taking each of their
// characters as a word lets the family name be found at either end.
pub fn is_whole_word(letter: Char) -> Bool {
  Int(letter) >= 0x1100 and unicode.script(letter) is :han | :hangul
}

pub fn is_combining(letter: Char) -> Bool { unicode.category(letter).label.starts_with("M") }

// It stops at four, since no rule tells longer words apart.
pub fn count_letters(word: Str) -> Size {
  var count: Size = 0
  for letter in word.chars {
    count += Int(unicode.is_letter(letter))
    if count == 4 { break }
  }

  count
}

// The first digits after ASCII's start with the byte D9, so most words needn't be decoded.
pub fn has_digit(word: Str) -> Bool {
  word.bytes.any(byte => byte.is_digit() or byte >= 0xd9)
    and word.chars.any(letter => unicode.is_digit(letter))
}
