// Why `distances` fills in the textbook table, for the two words read backward.

part of words

fn step_at(up: u64, down: u64, i: Int) -> Int {
  require 0 <= i < max_length

  Int((up >> (5 * i + 4)) & 1) - Int((down >> (5 * i + 4)) & 1)
}

// No step is both up and down, and a carry can pass from each letter to the next.
fn are_steps(up: u64, down: u64) -> Bool { up & down == 0 and up | tops == u64.max_value() }

// Whether these are the steps down column `j`.
spec fn is_column(up: u64, down: u64, word: Word, length: Length, new: [Code], j: Int) -> Bool {
  opaque

  are_steps(up, down) and every i in 0..length {
    step_at(up, down, i) == step_down(codes_in(word, length).reversed(), new.reversed(), i, j)
  }
}

proof fn starts_column(word: Word, length: Length, new: [Code]) {
  claim is_column(u64.max_value(), 0, word, length, new, 0)
}

proof fn finds_places(code: Code, stored: u64, i: Length) {
  require i < max_length
  claim places_of(code, stored) & ~tops == 0
  claim has_bit(places_of(code, stored), 5 * i + 4) == ((stored >> (5 * i)) & 31 == code)
}

// What the bit tricks do for one letter.
proof fn follows_rule(up: u64, down: u64, equal: u64, i: Length) {
  spec next = next_column(up, down, equal)
  spec is_same = has_bit(equal, 5 * i + 4)
  spec step = step_at(up, down, i)
  spec across = step_at(next.across_up, next.across_down, i)

  require are_steps(up, down), equal & ~tops == 0, i < max_length

  claim are_steps(next.up, next.down) by bits
  claim step_at(next.across_up, next.across_down, 0) == 1 by bits
  claim step_at(next.up, next.down, i) == far_step(is_same, step, across) by bits
  claim i + 1 == max_length
    or step_at(next.across_up, next.across_down, i + 1) == far_step(is_same, across, step) by bits
}

pub proof fn reads_code(word: Word, length: Length, i: Length) {
  require i < length
  claim (letters_of(word, length) >> (5 * i)) & 31 == code_at(word, length - 1 - i) by bits
}

proof fn moves_column(up: u64, down: u64, word: Word, length: Length, new: [Code], j: Int) {
  require length > 0, 0 <= j < new.size, is_column(up, down, word, length, new, j)

  spec equal = places_of(new[new.size - 1 - j], letters_of(word, length))
  spec next = next_column(up, down, equal)

  claim is_column(next.up, next.down, word, length, new, j + 1)

  (a, b) = (codes_in(word, length).reversed(), new.reversed())
  (stored, code) = (letters_of(word, length), new[new.size - 1 - j])
  follows_rule(up, down, equal, 0)
  prove every i in 0..length {
    step_at(next.across_up, next.across_down, i) == step_across(a, b, i, j)
  } by {
    if i > 0 {
      reads_code(word, length, i - 1)
      finds_places(code, stored, i - 1)
      follows_rule(up, down, equal, i - 1)
      crosses_square(a, b, i - 1, j)
    }
  }

  prove every i in 0..length { step_at(next.up, next.down, i) == step_down(a, b, i, j + 1) } by {
    reads_code(word, length, i)
    finds_places(code, stored, i)
    follows_rule(up, down, equal, i)
    crosses_square(a, b, i, j)
  }
}

proof fn counts_step(steps: u64, i: Length) {
  require i < max_length
  claim count_steps(steps, 0) == 0 by bits
  claim count_steps(steps, i + 1) == count_steps(steps, i) + Int((steps >> (5 * i + 4)) & 1) by bits
}

proof fn ends_column(up: u64, down: u64, word: Word, length: Length, new: [Code]) {
  require is_column(up, down, word, length, new, new.size)
  claim new.size + count_steps(up, length) - count_steps(down, length)
    == edit_distance(new, codes_in(word, length))

  codes = codes_in(word, length)
  prove every i in 0..=length {
    new.size + count_steps(up, i) - count_steps(down, i)
      == cell(codes.reversed(), new.reversed(), i, new.size)
  } by {
    counts_step(up, max(i - 1, 0))
    counts_step(down, max(i - 1, 0))
  }

  reads_backward(codes, new, length, new.size)
  is_symmetric(codes, new, length, new.size)
}

// A distance between codes is the distance between the texts, though all the letters that aren't
// from a to z have one code.
pub proof fn compares_as_text(letters: [Char], word: Word) {
  spec codes = codes_in(word, section_of(word))
  spec stored = spelling(word).map(byte => Char(byte))

  require is_well_packed(word), is_packed(word)

  claim edit_distance(codes_for(letters), codes) == edit_distance(letters, stored)

  recodes(letters, stored, codes_for(letters), codes, letters.size, codes.size)
  recodes(codes_for(letters), codes, letters, stored, letters.size, codes.size)
}

// How a loop goes through the lanes whose bits are set.
pub proof fn takes_first_lane(hits: u32) {
  require hits != 0
  claim has_bit32(hits, hits.trailing_zeros()) by bits
  claim every k in 0..lanes { k >= hits.trailing_zeros() or not has_bit32(hits, k) } by bits
  claim every k in 0..lanes {
    has_bit32(hits & (hits - 1), k) == (has_bit32(hits, k) and k != hits.trailing_zeros())
  } by bits
}

pub proof fn has_same_codes(text: Str, word: Word) {
  require is_well_packed(word), is_packed(word), spelling(word) == text
  claim codes_for(text.chars.remaining()) == codes_in(word, section_of(word))
}
