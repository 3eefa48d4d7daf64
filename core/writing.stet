// What a name shows by the way that it's written, beyond the words in its key.
//
// What's between two spaces is read by itself, so it's read alike wherever it stands.

part of names

pub data Writing { says_missing: Bool = false }

pub fn Writing.is_plain(self) -> Bool { not @says_missing }

pub fn writing_of(written: Str) -> Writing {
  pieces = written.split(' ').filter(piece => not is_ordinary(piece))
  Writing { says_missing: pieces.any(piece => says_missing(piece)) }
}

// Whether a record is one that a single full word can match. It either says that some of the name
// is missing, or is only one word and some numbers.
pub fn is_half_known(parts: [Text], writing: Writing) -> Bool {
  writing.says_missing
    or (parts.any(part => has_digit(part))
      and parts_among(parts.filter(part => not has_digit(part))).size == 1)
}

// A description doesn't say so, since it may stand beside a whole name.
fn says_missing(piece: Str) -> Bool {
  folded = fold(piece)
  is_marked_missing(folded)
    or words_both_ways(split(without_possessives(folded))).any(word => is_unknown(word))
}

// A shortcut for the piece that nearly every name is made of: one regular word that isn't listed
// and has no row of Xs, perhaps with a period or a comma after it.
fn is_ordinary(piece: Str) -> Bool {
  var letters: u64 = 0, length: Size = 0, xs: Size = 0
  for letter in piece.trim_suffix(",").trim_suffix(".").chars {
    reading = readings.get(Int(letter)) else return false
    if reading >= silent { return false }

    letters = letters <<% 5 | u64(reading)
    length += 1
    xs += Int(reading == 'x' - 'a' + 1)
  }

  0 < length <= max_length and xs < 3 and not is_listed(of_letters(letters, length))
}
