// A shortcut for the names that most people have: a few different words that fold to regular ones,
// and none that's listed. It reads them in one pass, straight into packed words.

part of names

import ./words { Word, hash_of, max_length, of_letters, pack }

pub const max_simple_parts = 8

// Puts the parts of `Name(written)` at the start of `parts`, in order, and returns how many there
// are. They're also all the words of its key. Returns none if the name has to be read the long way.
pub fn read_simple(written: Str, edit parts: [Word; max_simple_parts]) -> Size? {
  var count: Size = 0, letters: u64 = 0, length: Size = 0
  for letter in written.chars {
    reading = try readings.get(Int(letter))
    if reading < silent {
      letters = letters <<% 5 | u64(reading)
      length += 1
    } else if reading == unusual {
      return none
    } else if reading == separator and length > 0 {
      count = try with_part(edit parts, count, letters, length)
      length = 0
    }
  }

  if length > 0 { with_part(edit parts, count, letters, length) } else { count }
}

// Inserts a word among the first `count` parts, and returns their new count.
inline fn with_part(
  edit parts: [Word; max_simple_parts],
  count: Size,
  letters: u64,
  length: Size,
) -> Size? {
  if length > max_length or count == max_simple_parts { return none }

  var word = of_letters(letters, length)
  if may_be_listed[filter_slot(word)] and listed_words.has(word) { return none }

  for edit part in parts[..count] {
    if part == word { return none }
    (part, word) = (min(part, word), max(part, word))
  }

  parts[count] = word
  count + 1
}

// How each character is read, up to the end of the Latin letters. A reading that's below these is
// the code of the one letter that the character folds to.
const readings: List<u8> = List.filled_by(0x250, code => reading_of(code))
const silent: u8 = 32
const separator: u8 = 33
const unusual: u8 = 34

fn reading_of(code: Int) -> u8 {
  letter = Char.of(u32(code)) else return unusual
  folded = fold("{letter}")
  if folded.size == 1 and folded[0] is 'a'..='z' { return folded[0] - 'a' + 1 }
  if code >= 0x80 or is_part_of_word(letter) { return unusual }
  if is_silent(letter) { silent } else { separator }
}

const listed_words: Set<Word> =
  Set.of(titles.union(particles).union(placeholders).keys().filter_map(word => pack(word)))

// One look here shows that nearly any other word isn't listed.
const may_be_listed: [Bool; 4096] = filter_of(listed_words)

fn filter_slot(word: Word) -> Size { Int(hash_of(word) >> 52) }

fn filter_of(listed: Set<Word>) -> [Bool; 4096] {
  var filter = [false; 4096]
  for word in listed { filter[filter_slot(word)] = true }
  filter
}
