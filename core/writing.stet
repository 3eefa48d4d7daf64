// What a name shows by the way that it's written, beyond the words in its key.
//
// What's between two spaces is read by itself, so it's read alike wherever it stands.

part of names

import unicode

pub data Writing {
  says_missing: Bool = false,

  // Each word that has a ligature, folded apart from that and in full, as in ("weiß", "weiss").
  // They're sorted.
  ligature_words: List<(Text, Text)> = [],

  // If it says that something is missing, these are the full words whose possessives it has, as
  // "Ng's" has "ng". They're folded and sorted.
  possessors: List<Text> = [],
}

pub fn Writing.shows_nothing(self) -> Bool {
  not @says_missing and @ligature_words.is_empty() and @possessors.is_empty()
}

pub fn writing_of(written: Str) -> Writing { writing_in(pieces_to_read(written)) }

// They're sorted, so the order in which they were written can't matter.
fn pieces_to_read(written: Str) -> List<Str> {
  claim result == in_order(unskipped_in(written))

  var pieces = written.split(' ').filter(piece => not can_skip(piece))
  pieces.sort()
  pieces
}

fn writing_in(pieces: [Str]) -> Writing {
  is_missing = pieces.any(piece => says_missing(piece))
  Writing {
    says_missing: is_missing,
    ligature_words: gather(pieces, ligature_words_in),
    possessors: if is_missing { gather(pieces, possessors_in) } else { [] },
  }
}

// Returns the different words that the pieces give, sorted.
fn gather<T: Ordered + Equal + Owned>(pieces: [Str], words_of: fn(Str) -> List<T>) -> List<T> {
  var words = pieces.flat_map(piece => words_of(piece))
  words.sort()
  words.dedup()
  words
}

// Whether a record is one that a single full word can match. It either says that some of the name
// is missing, or is only one word and some numbers.
pub fn is_half_known(parts: [Text], writing: Writing) -> Bool {
  writing.says_missing
    or (parts.any(part => has_digit(part))
      and parts_among(parts.filter(part => not has_digit(part))).size == 1)
}

fn says_missing(piece: Str) -> Bool {
  folded = fold(piece)
  sign_of_missing(piece, folded, split(without_possessives(folded))) is not none
}

fn possessors_in(piece: Str) -> List<Text> {
  folded = fold(piece)
  as_written = Set.of(split(folded).flatten())
  bare = split(without_possessives(folded)).flatten()
  bare.filter(word => is_full_word(word) and not as_written.has(word))
}

// Some letters, such as ß, ĳ and և, fold to several within a word, but one slip changes them all.
// They're all called ligatures here. This gives the one that stands for all those that fold alike.
const ligatures: Map<Char, Char> = find_ligatures()

// Marks are the vowels of many scripts. To keep builds quick, this skips the blocks that have no
// ligature, and a test covers those.
fn find_ligatures() -> Map<Char, Char> {
  var found = Map<Char, Char>(), by_folded = Map<Text, Char>()
  for code in 0..0x10800 {
    if code is 0x1000..=0x1cff | 0x3100..=0xa6ff | 0xa800..=0xfaff { continue }

    letter = Char.of(u32(code)) else continue
    if not (unicode.is_letter(letter) or is_combining(letter)) { continue }

    folded = fold_letters(normalize("{letter}"))
    if folded.char_count() > 1 and split(folded) == [[folded]] {
      found[letter] = by_folded.get_or_insert(folded, unicode.lower_char(letter))
    }
  }

  found
}

pub fn has_ligature(text: Str) -> Bool { text.chars.any(letter => ligatures.has(letter)) }

fn ligature_words_in(piece: Str) -> List<(Text, Text)> {
  if not has_ligature(piece) { return [] }

  words = written_words(without_not_available(piece))
  words.filter(word => has_ligature(word)).map(word => {
    (without_silent(fold_around_ligatures(word)), without_silent(fold_letters(normalize(word))))
  })
}

// N/A is no part of any word, and can only be recognized once it's folded.
fn without_not_available(piece: Str) -> Text {
  if not normalize(piece).has('/') { return piece }

  folded = fold_around_ligatures(piece)
  if folded.contains("n/a") { mark_not_available(folded) } else { piece }
}

// Splits a piece where its folded words end, and keeps its ligatures. Any other character has to be
// normalized first, since a word may end inside it, as in ½.
fn written_words(piece: Str) -> List<Text> {
  var letters = List<Char>()
  for letter in piece.chars {
    if Int(letter) < 0x80 or ligatures.has(letter) {
      letters.push(letter)
    } else {
      letters.append(normalize("{letter}").char_list())
    }
  }

  letters.split_where(letter => ends_word(letter)).map(word => Text.from_chars(word))
}

fn ends_word(written: Char) -> Bool {
  fold_letters("{written}").chars.any(letter => not (is_silent(letter) or continues_word(letter)))
}

fn without_silent(word: Str) -> Text {
  Text.from_chars(word.char_list().filter(letter => not is_silent(letter)))
}

fn fold_around_ligatures(written: Str) -> Text {
  var folded = "", between = ""
  for letter in written.chars {
    if ligatures.get(letter) is some(ligature) {
      folded.add(fold_letters(normalize(replace(edit between, ""))))
      folded.push_char(ligature)
    } else {
      between.push_char(letter)
    }
  }

  folded + fold_letters(normalize(between))
}

// A part as it was written with its ligatures, and its position among the parts.
pub data Unfolded { at: Size, text: Text }

pub fn unfolded_parts(parts: [Text], writing: Writing) -> List<Unfolded> {
  var unfolded = List<Unfolded>()
  for (text, folded) in writing.ligature_words {
    for at in parts.partition_point(part => part < folded)..parts.size {
      if parts[at] != folded { break }
      unfolded.push(Unfolded { at, text })
    }
  }

  unfolded
}

// A shortcut for the pieces that nearly every name is made of, which needn't be folded to see that
// they have no ligature and don't say that something is missing.
inline fn can_skip(piece: Str) -> Bool {
  word = piece.trim_suffix(",").trim_suffix(".")
  is_known_latin_word(word) or word.chars.all(letter => is_in_other_script(letter))
}

// A word, or several with single hyphens between them, that isn't unknown when read either way. It
// has no Ã, which may start a misread accent.
inline fn is_known_latin_word(compound: Str) -> Bool {
  var letters: u64 = 0, length = 0, joined_length = 0, xs = 0
  for letter in compound.chars {
    reading = readings.get(Int(letter)) else return false
    if reading < silent and letter != 'Ã' {
      letters = letters <<% 5 | u64(reading)
      length += 1
      xs += Int(reading == 'x' - 'a' + 1)
    } else if letter == '-' and is_known(letters, length) {
      joined_length += replace(edit length, 0)
    } else {
      return false
    }
  }

  xs < 3
    and is_known(letters, length)
    and (joined_length == 0 or is_known(letters, joined_length + length))
}

// Whether the last codes in `letters` are a word, and not one that's listed as unknown.
inline fn is_known(letters: u64, length: Int) -> Bool {
  if length == 0 { return false }
  if length > max_length { return true }

  word = of_letters(letters, length)
  not (is_listed(word) and is_unknown(unpack(word)))
}

fn is_in_other_script(letter: Char) -> Bool {
  unicode.is_letter(letter)
    and unicode.script(letter) is not :latin | :common
    and not ligatures.has(letter)
}
