// Most names are *simple*: their words are all different, can all be packed, and aren't listed. So
// their parts are their whole key. This shortcut reads them in one pass, with no text in between.

part of names

import ./words {
  Word, appends_code, ends_with_codes, is_packable, is_well_packed, max_length, of_letters, pack,
  packs_text, sorts_as_text, spelling, spells_letters, unpack,
}

pub const max_simple_parts = 8

// Whether these are the words of a simple name: packed, in order, each once, and none listed.
pub spec fn are_simple(parts: [Word]) -> Bool {
  (every word in parts { is_well_packed(word) and not is_listed(word) })
    and every later in 0..parts.size {
      every earlier in 0..later { parts[earlier] < parts[later] }
    }
}

spec fn spellings(parts: [Word]) -> [[u8]] { parts.map(word => spelling(word)) }

pub spec fn key_of(parts: [Word]) -> [u8] { spellings(parts).join(" ") }

pub spec fn is_simple_key(key: [u8]) -> Bool {
  any parts: List<Word> { are_simple(parts) and key_of(parts) == key }
}

// Returns the parts of the name with this key, or none if it isn't simple.
pub fn simple_parts_of(key: Str) -> List<Word>? {
  claim if result is some(parts) { are_simple(parts) and key_of(parts) == key }
  claim if result is none { not is_simple_key(key) }

  var parts = List<Word>()
  if key.is_empty() { return parts }

  texts = key.split(' ').list()
  for at, text in texts {
    invariant are_simple(parts) and spellings(parts) == key.parts(' ')[..at]

    prove every all: List<Word> {
      if are_simple(all) and key_of(all) == key {
        is_packable(text) and every word: Word {
          if is_well_packed(word) and spelling(word) == text { are_simple(parts + [word]) }
        }
      }
    } by {
      is_next_part(key, parts, all)
    }

    word = try pack(text)
    if is_listed(word) or (parts.last() is some(last) and last >= word) { return none }
    parts.push(word)
  }

  proof parts_rejoin(key, spellings(parts), " ")
  parts
}

// Puts the parts of `Name(written)` at the start of `parts`, in order, and returns how many there
// are. They're also all the words of its key. Returns none if the name has to be read the long way.
pub fn read_simple(written: Str, edit parts: [Word; max_simple_parts]) -> Size? {
  spec all = words_in(latin_folded(written.chars.remaining()), [])

  claim if result is some(count) {
    count <= max_simple_parts
      and are_simple(parts[..count])
      and key_of(parts[..count]) == key_for(written)
  }

  if has_inner_period(written) { return none }

  var count: Size = 0, letters: u64 = 0, length: Size = 0
  spec var done: [[u8]] = []
  spec var open: [u8] = []
  for letter in written.chars {
    invariant is_latin(written.chars.remaining()) == is_latin(_rest.chars.remaining())
    invariant done + words_in(latin_folded(_rest.chars.remaining()), open) == all
    invariant count <= max_simple_parts and are_simple(parts[..count])
    invariant is_permutation(spellings(parts[..count]), done)
    invariant is_read(open, letters, length)

    reading = try readings.get(Int(letter))
    proof reads_letter(letter)
    if reading < silent {
      proof appends_code(letters, open, reading)
      spec open = open + [reading + 0x60]
      letters = letters <<% 5 | u64(reading)
      length += 1
    } else if reading == not_simple {
      return none
    } else if reading == separator and length > 0 {
      count = try with_part(edit parts, count, letters, length, proof_only(open))
      spec done = done + [open]
      spec open = []
      length = 0
    }
  }

  if length > 0 {
    count = try with_part(edit parts, count, letters, length, proof_only(open))
  }

  proof has_simple_key(parts[..count], all)
  count
}

// Whether `letters` and `length` are what reading this word leaves.
spec fn is_read(text: [u8], letters: u64, length: Int) -> Bool {
  text.size == length
    and ends_with_codes(letters, text)
    and every byte in text { 'a' <= byte <= 'z' }
}

// Inserts a word among the first `count` parts, and returns their new count.
inline fn with_part(
  edit parts: [Word; max_simple_parts],
  count: Size,
  letters: u64,
  length: Size,
  text: ProofOnly<List<u8>>,
) -> Size? {
  proved require length > 0 and is_read(text, letters, length)
  proved require count <= max_simple_parts and are_simple(parts[..count])
  claim if result is some(more) {
    more <= max_simple_parts
      and are_simple(parts[..more])
      and is_permutation(spellings(parts[..more]), spellings((old parts)[..count]) + [text])
  }

  if length > max_length or count == max_simple_parts { return none }

  var word = of_letters(letters, length)
  proof packs_text(letters, text)
  if is_listed(word) { return none }

  spec all = parts[..count] + [word]
  for at in 0..count {
    invariant is_permutation(parts[..count] + [word], all)
    invariant are_simple(parts[..count]) and is_well_packed(word) and not is_listed(word)
    invariant every earlier in 0..at { parts[earlier] < word }

    part = parts[at]
    proof trades_places(parts[..count], word, at)
    if part == word { return none }
    (parts[at], word) = (min(part, word), max(part, word))
  }

  spec smaller = parts[..count]
  parts[count] = word
  prove parts[..count + 1] == smaller + [word]
  proof permutation_map(parts[..count + 1], all, one => spelling(one))
  prove spellings(all) == spellings((old parts)[..count]) + [text]
  count + 1
}

// How each character is read, up to the end of the Latin letters. A reading that's below these is
// the code of the one letter that the character folds to.
const readings: List<u8> = latin_folds.map(folded => reading_of(folded))
const silent: u8 = 32
const separator: u8 = 33
const not_simple: u8 = 34

fn reading_of(folded: Char?) -> u8 {
  letter = folded else return not_simple
  if is_silent(letter) { return silent }
  if not is_part_of_word(letter) { return separator }
  if letter is 'a'..='z' { u8(Int(letter) - 'a' + 1) } else { not_simple }
}
