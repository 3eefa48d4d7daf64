// Folds a name, so that the ways of typing a word all give the same letters.

import text_search
import unicode
import ./splitting {
  continues_word, ends_words, has_word_at, is_possessive_s, is_silent, is_whole_word, words_in,
}
import ./word_lists { is_placeholder, titles }

// Removes differences of case, accents and width. It also turns any dash into a hyphen, N/A into
// question marks, and L.L.C. into the word that it spells.
pub fn fold(written: Str) -> Text {
  claim result.chars.remaining() == folded_letters(written)

  if not has_inner_period(written) and fold_latin(written) is some(folded) { return folded }
  text_of(fold_pieces(written.char_list()))
}

pub spec fn folded_letters(written: Str) -> [Char] {
  letters = written.chars.remaining()
  if is_latin(letters) and not has_inner_period(written) {
    latin_folded(letters)
  } else {
    pieces_folded(letters)
  }
}

// It may be part of L.L.C., which isn't folded letter by letter.
pub fn has_inner_period(written: Str) -> Bool {
  any at in 1..written.size { written[at - 1] == '.' and written[at] != ' ' }
}

fn text_of(letters: [Char]) -> Text {
  claim result.chars.remaining() == letters

  Text.from_chars(letters)
}

// What's between two spaces is folded by itself, so it's folded alike wherever it stands.
fn fold_pieces(letters: [Char]) -> List<Char> {
  claim result == pieces_folded(letters)

  pieces = letters.split_where(letter => letter == ' ')
  var folded = List<Char>()
  for at, piece in pieces {
    invariant folded == pieces[..at].flat_map(done => piece_folded(done) + [' '])

    folded.append(fold_piece(piece))
    folded.push(' ')
  }

  folded
}

fn fold_piece(piece: [Char]) -> List<Char> { fold_any(Text.from_chars(piece)).char_list() }

spec fn pieces_folded(letters: [Char]) -> [Char] {
  letters.split_where(letter => letter == ' ').flat_map(piece => piece_folded(piece) + [' '])
}

spec fn piece_folded(piece: [Char]) -> [Char] {
  if piece.size <= 1 << 48 { fold_piece(piece) } else { [] }
}

// The ASCII character that each one folds to, up to the end of the Latin letters.
pub const latin_folds: List<Char?> = List.filled_by(0x250, code => latin_fold_of(code))

fn latin_fold_of(code: Int) -> Char? {
  letter = try Char.of(u32(code))
  if letter == '/' { return none }  // It may be part of N/A, which isn't folded letter by letter.
  if code < 0x80 { return letter.lower_ascii() }
  folded = fold_any("{letter}")
  if folded.size == 1 and folded[0] is 'a'..='z' { Char(folded[0]) } else { none }
}

pub fn latin_fold(letter: Char) -> Char? { try latin_folds.get(Int(letter)) }

pub spec fn is_latin(letters: [Char]) -> Bool {
  every letter in letters { latin_fold(letter) is not none }
}

pub spec fn latin_folded(letters: [Char]) -> [Char] {
  letters.map(letter => latin_fold(letter) else letter)
}

// Returns none if some character isn't in the table.
fn fold_latin(written: Str) -> Text? {
  spec letters = written.chars.remaining()

  claim (result is not none) == is_latin(letters)
  claim if result is some(folded) { folded.chars.remaining() == latin_folded(letters) }

  unfolded = written.char_list()
  folded = unfolded.filter_map(letter => latin_fold(letter))
  if folded.size == unfolded.size { text_of(folded) } else { none }
}

fn fold_any(written: Str) -> Text {
  var folded = fold_letters(normalize(written))
  if folded.contains("n/a") { folded = mark_not_available(folded) }
  if has_inner_period(folded) { folded = join_listed_words(folded) }
  folded
}

// Folds all but the capital and small letters, so that the words can be seen as they're written.
pub fn fold_around_case(written: Str) -> Text {
  letters = normalize(written).char_list()
  var text = ""
  for run in letters.chunks_by(letter => has_case(letter)) {
    unfolded = Text.from_chars(run)
    text.add(if has_case(run[0]) { unfolded } else { fold_letters(unfolded) })
  }

  text
}

fn has_case(letter: Char) -> Bool { unicode.is_upper(letter) or unicode.is_lower(letter) }

pub fn normalize(written: Str) -> Text {
  // NFKC would turn an acute accent that was typed as an apostrophe into a space.
  if written.contains("´") { return unicode.nfkc(written.replace("´", "'")) }
  unicode.nfkc(written)
}

pub fn fold_letters(normalized: Str) -> Text {
  var folded = text_search.fold(unicode.fold_full(normalized))
  if folded.contains("þ") { folded = folded.replace("þ", "th") }
  if not folded.chars.any(letter => is_other_dash(letter)) { return folded }
  Text.from_chars(folded.chars.map(letter => if is_other_dash(letter) { '-' } else { letter }))
}

// The Armenian hyphen is the first after ASCII's, so most letters needn't be looked up.
fn is_other_dash(letter: Char) -> Bool {
  Int(letter) >= 0x58a and unicode.category(letter) == :dash_punctuation
}

// Left as it is, N/A would be compared as two initials.
pub fn mark_not_available(folded: Str) -> Text {
  var letters = folded.char_list()
  for at in 0..letters.size - 2 {
    stands_alone = not has_word_at(letters, at - 1) and not has_word_at(letters, at + 3)
    if stands_alone and letters[at..at + 3] == ['n', '/', 'a'] { letters[at..at + 3].fill('?') }
  }

  Text.from_chars(letters)
}

// Takes the periods out from between three or more single letters that spell a title or a
// placeholder. Two are likelier to be initials, as J.R. and M.D. are.
pub fn join_listed_words(text: Str) -> Text {
  letters = text.char_list()
  var joined = "", start = 0
  while start < letters.size {
    var end = start + 1
    if is_single_letter(letters, start) {
      while letters.get(end) == '.' and is_single_letter(letters, end + 1) { end += 2 }
    }

    run = Text.from_chars(letters[start..end])
    joined.add(
      if end - start >= 5 and spells_listed_word(run) { run.replace(".", "") } else { run }
    )
    start = end
  }

  joined
}

fn spells_listed_word(dotted: Str) -> Bool {
  word = fold_letters(dotted.replace(".", ""))
  titles.has(word) or is_placeholder(word)
}

// Whether there's a letter here that's a word by itself, or would be without a possessive.
fn is_single_letter(letters: [Char], at: Int) -> Bool {
  letter = letters.get(at) else return false
  if not unicode.is_letter(letter) or is_whole_word(letter) { return false }

  before = letters[..at].last_where(other => not is_silent(other))
  after = letters[at + 1..].first_where(other => not is_silent(other))
  not continues_word(before) and (not continues_word(after) or is_possessive_s(letters, at + 2))
}

proof fn ends_pieces(a: [Char], b: [Char]) {
  claim (a + [' '] + b).split_where(letter => letter == ' ')
    == a.split_where(letter => letter == ' ') + b.split_where(letter => letter == ' ')
}

pub proof fn folds_pieces_apart(a: [Char], b: [Char]) {
  claim words_in(pieces_folded(a + [' '] + b), [])
    == words_in(pieces_folded(a), []) + words_in(pieces_folded(b), [])

  ends_pieces(a, b)
  first = pieces_folded(a)
  prove first.last() == ' '
  ends_words(first[..first.size - 1], pieces_folded(b), [])
  ends_words(first[..first.size - 1], [], [])
}

pub proof fn folds_latin_apart(a: [Char], b: [Char]) {
  claim is_latin(a + [' '] + b) == (is_latin(a) and is_latin(b))
  claim words_in(latin_folded(a + [' '] + b), [])
    == words_in(latin_folded(a), []) + words_in(latin_folded(b), [])

  ends_words(latin_folded(a), latin_folded(b), [])
}
