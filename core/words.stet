// A folded word as one number, so that it can be stored, sorted and compared without its text.
//
// Nearly every word has up to 12 letters, all from a to z, and is *packed*. Its letters take five
// bits each from the top, with the length in the bottom four bits, so it sorts as its text does.
// Any other word is *numbered*, and the vocabulary keeps its text.

part proofs/words, proofs/word_distances

import ./distance {
  cell, crosses_square, edit_distance, far_step, is_symmetric, reads_backward, recodes, step_across,
  step_down,
}
import ./initials { consonants, is_short_text }

pub type Word = u64

// A letter's place in the alphabet, from 1 to 26, or `other_letter`.
pub type Code = u8 where it < 32

pub const alphabet_size = 26
pub const other_letter: Code = 31
pub const max_length = 12

pub type Length = Int where 0 <= it <= max_length

fn code_of(letter: Char) -> Code {
  if letter is 'a'..='z' { u8(Int(letter) - 'a' + 1) } else { other_letter }
}

// Gives every letter a code from 1 to 26, so that other letters share those of a to z.
pub fn shared_code_of(letter: Char) -> Code { u8((Int(letter) - 'a').floor_mod(alphabet_size) + 1) }

pub fn codes_of(text: Str) -> List<Code> {
  claim result == codes_for(text.chars.remaining())

  var codes = List<Code>()
  codes.reserve(text.size)
  for letter in text.chars { codes.push(code_of(letter)) }
  codes
}

pub spec fn codes_for(letters: [Char]) -> [Code] { letters.map(letter => code_of(letter)) }

pub spec fn is_packable(text: [u8]) -> Bool {
  1 <= text.size <= max_length and every byte in text { 'a' <= byte <= 'z' }
}

// Whether this is a packed word, with a letter in each of its places and zeros after them.
pub spec fn is_well_packed(word: Word) -> Bool {
  opaque

  1 <= section_of(word) <= max_length and every position in 0..max_length {
    code = code_at(word, position)
    if position < section_of(word) { 1 <= code <= alphabet_size } else { code == 0 }
  }
}

// The text of a packed word.
pub spec fn spelling(word: Word) -> [u8] {
  opaque

  range_list(0, min(section_of(word), max_length)).map(position => code_at(word, position) + 0x60)
}

// Whether `letters` ends with the codes of this text, which may be too long to fit.
pub spec fn ends_with_codes(letters: u64, text: [u8]) -> Bool {
  every back in 0..max_length {
    back >= text.size or ((letters >> (5 * back)) & 31) + 0x60 == text[text.size - 1 - back]
  }
}

// Returns none if the word can't be packed.
pub fn pack(text: Str) -> Word? {
  claim (result is not none) == is_packable(text)
  claim if result is some(word) { is_well_packed(word) and spelling(word) == text }

  if text.is_empty() or text.size > max_length { return none }

  var letters: u64 = 0
  for at, byte in text.bytes {
    if byte is not 'a'..='z' { return none }
    proof appends_code(letters, text.bytes[..at], byte & 31)
    letters = letters <<% 5 | u64(byte & 31)
  }

  proof packs_text(letters, text)
  of_letters(letters, text.size)
}

// Makes a word of the last `length` codes in `letters`, whose last code is in its bottom bits.
pub fn of_letters(letters: u64, length: Length) -> Word {
  require length > 0

  letters <<% (64 - 5 * length) | u64(length)
}

// If a code is `other_letter`, the result is equal to no stored word.
pub fn of_codes(codes: [Code]) -> Word {
  require 0 < codes.size <= max_length
  claim section_of(result) == codes.size and every at, code in codes { code_at(result, at) == code }

  spec text = codes.map(code => u8(code + 0x60))
  var letters: u64 = 0
  for at, code in codes {
    invariant ends_with_codes(letters, text[..at])

    proof appends_code(letters, text[..at], code)
    letters = letters <<% 5 | u64(code)
  }

  prove every at, code in codes { code_at(of_letters(letters, codes.size), at) == code } by {
    places_letters(letters, codes.size, at)
  }

  proof places_letters(letters, codes.size, 0)
  of_letters(letters, codes.size)
}

// Returns the first `length` letters, as `of_letters` takes them.
pub fn letters_of(word: Word, length: Length) -> u64 {
  require length > 0

  word >> (64 - 5 * length)
}

pub fn length_of(word: Word) -> Length { section_of(word) }

// Words are kept in sections. Those up to 12 are for the packed words of that length.
pub type Section = Int where 0 <= it < sections

pub const sections = 16
pub const mixed_section = 13    // Other words that have a letter from a to z.
pub const foreign_section = 14  // Words that have none.

pub fn section_of(word: Word) -> Section { Int(word & 15) }

pub fn is_packed(word: Word) -> Bool { section_of(word) <= max_length }

// A numbered word has this bit if its text is short.
const short_mark: u64 = 1 << 36

// A word that can't be packed is known by its number in its section. It too starts with a code,
// which is the shared one of its first letter.
pub fn numbered_word(text: Str, number: u32) -> Word {
  require not text.is_empty()
  claim section_of(result) == numbered_section(text) and number_in_section(result) == number

  first = text.chars.first() else panic("a word is never empty")
  of_fields(shared_code_of(first), is_short_text(text), number, numbered_section(text))
}

fn of_fields(code: Code, has_short_mark: Bool, number: u32, section: Section) -> Word {
  claim section_of(result) == section and number_in_section(result) == number by bits

  u64(code) << 59 | (if has_short_mark { short_mark } else { 0 }) | u64(number) << 4 | u64(section)
}

pub fn numbered_section(text: Str) -> Section {
  if text.bytes.any(byte => byte is 'a'..='z') { mixed_section } else { foreign_section }
}

pub fn number_in_section(word: Word) -> u32 { u32.wrap(word >> 4) }

// It has a bit for the code of each Latin consonant.
const consonant_codes: u32 = u32(
  consonants.keys().filter(letter => letter is 'a'..='z').sum(letter => 1 << Int(code_of(letter)))
)

// The same as `is_short_text`, the filter for initials, without needing the word's text.
pub fn is_short(word: Word) -> Bool {
  if not is_packed(word) { return word & short_mark != 0 }
  if length_of(word) != 3 { return length_of(word) < 3 }
  every position in 0..3 { (consonant_codes >> code_at(word, position)) & 1 == 1 }
}

pub fn code_at(word: Word, position: Int) -> Code {
  require 0 <= position < max_length

  u8((word >> (59 - 5 * position)) & 31)
}

// The codes of a word's first letters.
pub spec fn codes_in(word: Word, length: Length) -> [Code] {
  range_list(0, length).map(position => code_at(word, position))
}

pub fn unpack(word: Word) -> Text {
  var letters: [Ascii; max_length] = [0; max_length]
  for position in 0..max_length { letters[position] = code_at(word, position) | 0x60 }
  copy letters[..length_of(word)].as_str()
}

// The top bits are the well mixed ones.
pub fn hash_of(word: Word) -> u64 { (word ^ (word >> 32)) *% 0x9e37_79b9_7f4a_7c15 }

pub const lanes = 32

// These have the top bit, the other four bits or the bottom bit of each letter's five.
const tops: u64 = bottoms << 4
const rests: u64 = bottoms * 15
const bottoms: u64 = 0x0084_2108_4210_8421

// Returns the edit distance from `new` to each of a batch of packed words of one length.
//
// This is Myers's bit-parallel algorithm (J. ACM 46(3), 1999), run on the words as they're packed.
// A lane holds a word, and each of its letters keeps its step in the table of distances in its top
// bit. The bits in between stay set in `up`, so that a carry passes from one letter to the next.
// Carries go from a word's end to its start, so `new` is read backward too.
pub simd fn distances(new: [Code], batch: [Word; lanes], length: Length) -> [Int; lanes] {
  require length > 0
  claim every k in 0..lanes { result[k] == edit_distance(new, codes_in(batch[k], length)) }

  var stored = [u64(0); lanes], up = [u64.max_value(); lanes], down = [u64(0); lanes]
  for k in 0..lanes { stored[k] = letters_of(batch[k], length) }

  prove every k in 0..lanes { is_column(up[k], down[k], batch[k], length, new, 0) } by {
    starts_column(batch[k], length, new)
  }

  for at, code in reverse new {
    invariant every k in 0..lanes {
      is_column(up[k], down[k], batch[k], length, new, new.size - at)
    }

    for k in 0..lanes {
      invariant every lane in 0..lanes {
        is_column(up[lane], down[lane], batch[lane], length, new, new.size - at - Int(lane >= k))
      }

      proof moves_column(up[k], down[k], batch[k], length, new, new.size - at - 1)
      next = next_column(up[k], down[k], places_of(code, stored[k]))
      (up[k], down[k]) = (next.up, next.down)
    }
  }

  // The table's last column starts at the size of `new`, and its steps lead down to the distance.
  var edits = [0; lanes]
  for k in 0..lanes {
    proof ends_column(up[k], down[k], batch[k], length, new)
    edits[k] = new.size +% count_steps(up[k], length) -% count_steps(down[k], length)
  }

  edits
}

// The steps down a column of the table, and those that led across to it.
data Column { up: u64, down: u64, across_up: u64, across_down: u64 }

// Sets the top bit of each letter that has this code.
inline fn places_of(code: Code, stored: u64) -> u64 {
  different = stored ^ (u64(code) * bottoms)
  ~(((different & rests) +% rests) | different) & tops
}

inline fn next_column(up: u64, down: u64, equal: u64) -> Column {
  vertical = equal | down
  horizontal = (((equal & up) +% up) ^ up) | equal

  // The table's top edge counts 0, 1, 2 and so on, so all of its steps are up.
  across_up = (down | ~(horizontal | up)) <<% 5 | 16
  across_down = (up & horizontal) <<% 5
  Column {
    up: across_down | ~(vertical | across_up),
    down: across_up & vertical,
    across_up,
    across_down,
  }
}

inline fn count_steps(steps: u64, length: Length) -> Int {
  (steps & (tops >> (5 * (max_length - length)))).count_ones()
}
