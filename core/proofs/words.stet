// Why a packed word can stand in for its text.

part of words

pub proof fn appends_code(letters: u64, text: [u8], code: u8) {
  require code < 32, ends_with_codes(letters, text)
  claim ends_with_codes(letters <<% 5 | u64(code), text + [code + 0x60])

  longer = letters <<% 5 | u64(code)
  prove longer & 31 == code by bits
}

proof fn places_letters(letters: u64, length: Length, position: Length) {
  require length > 0, position < max_length
  claim section_of(of_letters(letters, length)) == length by bits
  claim code_at(of_letters(letters, length), position)
    == if position < length { (letters >> (5 * (length - 1 - position))) & 31 } else { 0 } by bits
}

pub proof fn packs_text(letters: u64, text: [u8]) {
  require is_packable(text), ends_with_codes(letters, text)
  claim is_well_packed(of_letters(letters, text.size))
  claim spelling(of_letters(letters, text.size)) == text

  word = of_letters(letters, text.size)
  places_letters(letters, text.size, 0)
  prove every position in 0..max_length {
    code_at(word, position) == if position < text.size { text[position] - 0x60 } else { 0 }
  } by {
    places_letters(letters, text.size, position)
  }
}

pub proof fn spells_letters(word: Word) {
  require is_well_packed(word)
  claim word != 0 and spelling(word).size == section_of(word) and is_packable(spelling(word))
  claim every position in 0..max_length {
    code_at(word, position)
      == if position < section_of(word) { spelling(word)[position] - 0x60 } else { 0 }
  }
}

// The first place at which two words differ decides their order.
proof fn first_difference(a: Word, b: Word, at: Length) {
  require every position in 0..max_length {
    position >= at or code_at(a, position) == code_at(b, position)
  }

  claim if at < max_length and code_at(a, at) < code_at(b, at) { a < b } by bits
  claim if at == max_length and section_of(a) == section_of(b) { a == b } by bits
}

proof fn sorts_from(a: Word, b: Word, at: Int) {
  require is_well_packed(a), is_well_packed(b), 0 <= at <= spelling(a).size, at <= spelling(b).size
  require spelling(a)[..at] == spelling(b)[..at]
  decreases spelling(a).size - at
  claim (a < b) == spelling(a).less(spelling(b))
  claim (a == b) == (spelling(a) == spelling(b))

  spells_letters(a)
  if at < spelling(a).size and at < spelling(b).size and spelling(a)[at] == spelling(b)[at] {
    sorts_from(a, b, at + 1)
  } else {
    first_difference(a, b, at)
    first_difference(b, a, at)
    if spelling(a) == spelling(b) { first_difference(a, b, max_length) }
  }
}

pub proof fn sorts_as_text(a: Word, b: Word) {
  require is_well_packed(a), is_well_packed(b)
  claim (a < b) == spelling(a).less(spelling(b))
  claim (a == b) == (spelling(a) == spelling(b))

  sorts_from(a, b, 0)
}
