// What a name shows by the way that it's written, beyond the words in its key.
//
// What's between two spaces is read by itself, so it's read alike wherever it stands.

part of names

import unicode

pub data Writing {
  says_missing: Bool = false,
  ligature_words: List<LigatureWord<Text>> = [],  // They're sorted.

  // If it says that something is missing, these are the full words whose possessives it has, as
  // "Ng's" has "ng". They're folded and sorted.
  possessors: List<Text> = [],
} where says_missing or possessors.is_empty()

pub fn Writing.shows_nothing(self) -> Bool {
  not @says_missing and @ligature_words.is_empty() and @possessors.is_empty()
}

pub fn writing_of(written: Str) -> Writing { writing_in(pieces_to_read(written)) }

// They're sorted, so the order in which they were written can't matter.
fn pieces_to_read(written: Str) -> List<Str> {
  claim result == in_order(unskipped_in(written))

  var pieces = written.split(' ').filter(piece => not can_skip(piece))
  pieces.sort()
  pieces
}

fn writing_in(pieces: [Str]) -> Writing {
  is_missing = pieces.any(piece => says_missing(piece))
  Writing {
    says_missing: is_missing,
    ligature_words: gather(pieces, ligature_words_in),
    possessors: if is_missing { gather(pieces, possessors_in) } else { [] },
  }
}

// Returns the different words that the pieces give, sorted.
fn gather<T: Ordered + Equal + Owned>(pieces: [Str], words_of: fn(Str) -> List<T>) -> List<T> {
  var words = pieces.flat_map(piece => words_of(piece))
  words.sort()
  words.dedup()
  words
}

// Whether a record is one that a single full word can match. It either says that some of the name
// is missing, or is only one word and some numbers.
pub fn is_half_known(parts: [Text], writing: Writing) -> Bool {
  writing.says_missing
    or (parts.any(part => has_digit(part))
      and parts_among(parts.filter(part => not has_digit(part))).size == 1)
}

fn says_missing(piece: Str) -> Bool {
  folded = fold(piece)
  sign_of_missing(piece, folded, split(without_possessives(folded))) is not none
}

fn possessors_in(piece: Str) -> List<Text> {
  folded = fold(piece)
  if not has_apostrophe(folded) { return [] }

  as_written = Set.of(split(folded).flatten())
  bare = split(without_possessives(folded)).flatten()
  bare.filter(word => is_full_word(word) and not as_written.has(word))
}

// A shortcut for the pieces that nearly every name is made of, which needn't be folded to see that
// they have no ligature and don't say that something is missing.
inline fn can_skip(piece: Str) -> Bool {
  word = piece.trim_suffix(",").trim_suffix(".")
  is_known_latin_word(word) or word.chars.all(letter => is_in_other_script(letter))
}

// A word, or several with single hyphens between them, that isn't unknown when read either way. It
// has no Ã, which may start a misread accent.
inline fn is_known_latin_word(compound: Str) -> Bool {
  var letters: u64 = 0, length = 0, joined_length = 0, xs = 0
  for letter in compound.chars {
    reading = readings.get(Int(letter)) else return false
    if reading < silent and letter != 'Ã' {
      letters = letters <<% 5 | u64(reading)
      length += 1
      xs += Int(reading == 'x' - 'a' + 1)
    } else if letter == '-' and is_known(letters, length) {
      joined_length += replace(edit length, 0)
    } else {
      return false
    }
  }

  xs < 3
    and is_known(letters, length)
    and (joined_length == 0 or is_known(letters, joined_length + length))
}

// Whether the last codes in `letters` are a word, and not one that's listed as unknown.
inline fn is_known(letters: u64, length: Int) -> Bool {
  if length == 0 { return false }
  if length > max_length { return true }

  word = of_letters(letters, length)
  not (is_listed(word) and is_unknown(unpack(word)))
}

fn is_in_other_script(letter: Char) -> Bool {
  unicode.is_letter(letter)
    and unicode.script(letter) is not :latin | :common
    and not ligatures.has(letter)
}
