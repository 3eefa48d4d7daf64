// Why a name's key doesn't depend on how it was read.

part of names

// An insertion sort.
spec fn in_order(words: [[u8]]) -> [[u8]] {
  claim is_permutation(result, words) and is_in_order(result)

  last = words.last() else return []
  inserted(in_order(words[..words.size - 1]), last)
}

spec fn inserted(sorted: [[u8]], word: [u8]) -> [[u8]] {
  claim is_permutation(result, sorted + [word])
  claim if is_in_order(sorted) { is_in_order(result) }

  at = sorted.find_where(other => word.less(other)) else sorted.size
  sorted[..at] + [word] + sorted[at..]
}

spec fn is_in_order(words: [[u8]]) -> Bool { words.sorted((a, b) => a.less(b)) }

proof fn has_one_order(sorted: [[u8]], words: [[u8]]) {
  require is_permutation(sorted, words), is_in_order(sorted)
  claim sorted == in_order(words)
}

proof fn has_simple_key(parts: [Word], words: [[u8]]) {
  require are_simple(parts), is_permutation(spellings(parts), words)
  claim key_of(parts) == in_order(words).join(" ")

  prove every later in 0..parts.size {
    every earlier in 0..later { spelling(parts[earlier]).less(spelling(parts[later])) }
  } by {
    sorts_as_text(parts[earlier], parts[later])
  }

  has_one_order(spellings(parts), words)
}

proof fn spells_once(a: [Word], b: [Word]) {
  claim if are_simple(a) and are_simple(b) and spellings(a) == spellings(b) { a == b }

  if are_simple(a) and are_simple(b) and spellings(a) == spellings(b) {
    prove every at in 0..a.size { a[at] == b[at] } by { sorts_as_text(a[at], b[at]) }
  }
}

proof fn trades_places(parts: [Word], word: Word, at: Int) {
  require 0 <= at < parts.size
  claim is_permutation(parts.with_item_at(at, word) + [parts[at]], parts + [word])
}

proof fn reads_letter(letter: Char) {
  require Int(letter) < readings.size
  claim readings[Int(letter)] == reading_of(latin_fold(letter))
}

// No two simple names have the same key.
pub proof fn has_own_key(a: [Word], b: [Word]) {
  claim if are_simple(a) and are_simple(b) and key_of(a) == key_of(b) { a == b }

  key_has_parts(a)
  spells_once(a, b)
}

// A key can be split into its words again.
proof fn key_has_parts(parts: [Word]) {
  decreases parts.size
  claim if are_simple(parts) and parts.size > 0 {
    key_of(parts).size > 0 and key_of(parts).parts(' ') == spellings(parts)
  }

  if are_simple(parts) and parts.size > 0 {
    (rest, last) = (parts[..parts.size - 1], parts[parts.size - 1])
    key_has_parts(rest)
    parts_join(key_of(rest), ' ', spelling(last))
  }
}

// If a key is that of a simple name, each of its words goes on from those before it.
proof fn is_next_part(key: [u8], parts: [Word], all: [Word]) {
  spec texts = key.parts(' ')

  require key.size > 0, parts.size < texts.size
  require are_simple(parts), spellings(parts) == texts[..parts.size]

  claim if are_simple(all) and key_of(all) == key {
    is_packable(texts[parts.size]) and every word: Word {
      if is_well_packed(word) and spelling(word) == texts[parts.size] { are_simple(parts + [word]) }
    }
  }

  if are_simple(all) and key_of(all) == key {
    key_has_parts(all)
    next = all[parts.size]
    spells_letters(next)
    prove spellings(all[..parts.size]) == spellings(parts)
    spells_once(parts, all[..parts.size])
    prove are_simple(parts + [next])
    prove every word: Word {
      if is_well_packed(word) and spelling(word) == spelling(next) { word == next }
    } by {
      sorts_as_text(word, next)
    }
  }
}

proof fn joins_letters(a: Str, b: Str) {
  require a.size + b.size < 1 << 48
  claim "{a} {b}".chars.remaining() == a.chars.remaining() + [' '] + b.chars.remaining()

  utf8_chars_join(a.bytes + " ", b)
}

proof fn swaps_words(given: Str, family: Str) {
  spec one = words_in(folded_letters("{given} {family}"), [])
  spec other = words_in(folded_letters("{family} {given}"), [])

  require given.size + family.size < 1 << 48

  claim in_order(one) == in_order(other)

  (a, b) = (given.chars.remaining(), family.chars.remaining())
  joins_letters(given, family)
  joins_letters(family, given)
  folds_latin_apart(a, b)
  folds_latin_apart(b, a)
  folds_pieces_apart(a, b)
  folds_pieces_apart(b, a)
  prove is_permutation(one, other)
  has_one_order(in_order(one), other)
}

spec fn unskipped_in(written: [u8]) -> [[u8]] {
  written.parts(' ').filter(piece => is_unskipped(piece))
}

spec fn is_unskipped(piece: [u8]) -> Bool {
  piece.size <= 1 << 48 and piece.utf8() is some(text) and not can_skip(text)
}

proof fn swaps_pieces(given: Str, family: Str) {
  spec one = unskipped_in("{given} {family}")
  spec other = unskipped_in("{family} {given}")

  require given.size + family.size < 1 << 48

  claim in_order(one) == in_order(other)

  prove is_permutation(one, other)
  has_one_order(in_order(one), other)
}
