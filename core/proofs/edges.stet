// Why a word that has a new one at its edge is in the same bucket, with the same letters in its
// mark.

part of edges

proof fn EdgeIndex.shares_mark(self, new: Word, word: Word) {
  require has_at(@edge, word, new), section_of(new) >= key_letters
  claim @bucket_of(word) == @bucket_of(new) and @mark_of(word) & 15 == section_of(word)
  claim (@mark_of(word) ^ @mark_of(new)) & @mask_for(section_of(new)) == 0

  size = section_of(new)
  @keeps_letters(word, size)
  @keeps_letters(new, size)
  masks_alike(@mark_of(word), @mark_of(new), @mask_for(size))
}

// The letters that choose a word's bucket, and those in its mark, follow from the `size` at its
// edge.
proof fn EdgeIndex.keeps_letters(self, word: Word, size: Length) {
  require key_letters <= size <= section_of(word) <= max_length

  spec letters = letters_at(@edge, word, size)
  spec kept = kept_of(@edge, letters, size)

  claim letters_at(@edge, word, key_letters)
    == if @edge is :start { kept >> 10 } else { kept & 0x7fff }
  claim @mark_of(word) & @mask_for(size) == kept << 4 and @mark_of(word) & 15 == section_of(word)
  claim size < section_of(word) or letters == letters_of(word, size)

  @has_mask(size)
  fills_letters(word, size)
  narrows(@edge, if @edge is :start { word } else { letters_of(word, section_of(word)) }, size)
  splits_mark(
    u32(letters_at(@edge, word, tested_letters)),
    u32(section_of(word)),
    u32(mask_of(@edge, size)),
  )
}

// The five letters that a mark would have, with zeros for any that aren't among these.
fn kept_of(edge: Edge, letters: u64, size: Length) -> u64 {
  require size > 0

  if edge is :start { letters <<% (64 - 5 * size) >> 39 } else { letters & 0x1ff_ffff }
}

fn mask_of(edge: Edge, size: Length) -> u64 { kept_of(edge, (1 << (5 * size)) - 1, size) }

proof fn EdgeIndex.has_mask(self, size: Length) {
  require size >= key_letters
  claim mask_of(@edge, size) < 1 << 25 and @mask_for(size) == mask_of(@edge, size) << 4 by bits
}

proof fn fills_letters(word: Word, size: Length) {
  require size > 0
  claim letters_of(word, size) & ((1 << (5 * size)) - 1) == letters_of(word, size) by bits
}

// Some letters from the top of `bits`, or from the bottom.
fn cut(edge: Edge, bits: u64, count: Length) -> u64 {
  if edge is :start { letters_of(bits, count) } else { bits & ((1 << (5 * count)) - 1) }
}

proof fn narrows(edge: Edge, bits: u64, size: Length) {
  require size >= key_letters

  spec kept = kept_of(edge, cut(edge, bits, size), size)

  claim cut(edge, bits, key_letters)
    == if edge is :start { kept >> 10 } else { kept & 0x7fff } by bits
  claim cut(edge, bits, tested_letters) < 1 << 25 by bits
  claim cut(edge, bits, tested_letters) & mask_of(edge, size) == kept by bits
}

proof fn splits_mark(letters: u32, length: u32, mask: u32) {
  require letters < 1 << 25, length < 16, mask < 1 << 25
  claim (letters << 4 | length) & (mask << 4) == (letters & mask) << 4 by bits
  claim (letters << 4 | length) & 15 == length by bits
}

proof fn masks_alike(a: u32, b: u32, mask: u32) {
  claim a & mask != b & mask or (a ^ b) & mask == 0 by bits
}

pub proof fn has_codes_at(edge: Edge, word: Word, part: Word) {
  require 0 < section_of(part) < section_of(word) <= max_length

  spec size = section_of(part)
  spec shift = if edge is :start { 0 } else { section_of(word) - size }

  claim has_at(edge, word, part)
    == every at in 0..size { code_at(word, shift + at) == code_at(part, at) }

  (letters, wanted) = (letters_at(edge, word, size), letters_of(part, size))
  prove every back in 0..size {
    code_in(letters, back) == code_at(word, shift + size - 1 - back)
      and code_in(wanted, back) == code_at(part, size - 1 - back)
  } by {
    reads_code(part, size, back)
    reads_code(word, shift + size, back)
    keeps_code(letters_of(word, section_of(word)), size, back)
  }

  fills_letters(word, size)
  compares_codes(letters_of(word, shift + size), wanted, size)
  prove every back in 0..size {
    code_in(letters, back) == code_in(letters_of(word, shift + size), back)
  } by {
    keeps_code(letters_of(word, shift + size), size, back)
  }
}

fn code_in(letters: u64, back: Length) -> u64 { (letters >> (5 * back)) & 31 }

proof fn keeps_code(letters: u64, size: Length, back: Length) {
  require back < size
  claim code_in(cut(:end, letters, size), back) == code_in(letters, back) by bits
}

proof fn compares_codes(a: u64, b: u64, size: Length) {
  claim (cut(:end, a, size) == cut(:end, b, size))
    == every back in 0..max_length { back >= size or code_in(a, back) == code_in(b, back) } by bits
}
