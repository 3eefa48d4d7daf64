// Turns a name as someone typed it into the parts that are compared.

part group_entries, simple_names, writing, proofs/names

import ./completeness { Gap, find_gap, has_two_full_words, is_full_word }
import ./folding {
  fold, folded_letters, folds_latin_apart, folds_pieces_apart, has_inner_period, is_latin,
  latin_fold, latin_folded, latin_folds,
}
import ./initials { looks_like_initials }
import ./ligatures { LigatureWord, ligature_words_in, ligatures }
import ./missing { sign_of_missing }
import ./splitting {
  Compound, count_letters, has_apostrophe, has_digit, is_part_of_word, is_silent, split,
  without_possessives, words_in,
}
import ./word_lists { is_listed, is_placeholder, is_unknown, particles, titles }

pub type Name {
  // Two names are exactly the same if their keys are. A key has every word, folded and sorted.
  pub readonly key: Text,

  // The folded words and initials that help to tell people apart, each at most twice. They're
  // sorted, so nothing that uses a Name can depend on the order in which it was written.
  pub readonly parts: List<Text>,

  pub readonly writing: Writing,
  pub readonly gap: Gap?,
}
  claim if @gap is none { has_two_full_words(@parts) }

// The key of a name: its words, folded and sorted.
pub spec fn key_for(written: Str) -> [u8] {
  opaque

  in_order(words_in(folded_letters(written), [])).join(" ")
}

pub fn Name.new(written: Str) -> Name {
  claim result.key == key_for(written) and result.writing == writing_of(written)

  folded = fold(written)
  compounds = split(folded)
  words = sorted_words(compounds)
  parts = parts_among(words)

  // "Owner's" is compared as "owners", but it's still a description.
  bare = if has_apostrophe(folded) { split(without_possessives(folded)) } else { compounds }
  gap = find_gap(written, folded, bare, parts)
  Name { key: words.join(" "), parts, writing: writing_of(written), gap }
}

fn sorted_words(compounds: [Compound]) -> List<Text> {
  claim result == in_order(compounds.flat_map(compound => compound))

  var words = compounds.flat_map(compound => compound)
  words.sort()
  words
}

// Given and family names can change places.
pub proof fn ignores_order(given: Str, family: Str) {
  require given.size + family.size < 1 << 48
  claim key_for("{given} {family}") == key_for("{family} {given}")
  claim Name("{given} {family}").key == Name("{family} {given}").key
  claim Name("{given} {family}").parts == Name("{family} {given}").parts
  claim Name("{given} {family}").writing == Name("{family} {given}").writing

  swaps_words(given, family)
  swaps_pieces(given, family)
}

fn parts_among(words: [Text]) -> List<Text> {
  // A word may be both a given and a family name, and a match never needs more than two pairs.
  var named = List<Text>()
  for at, word in words {
    is_third = at >= 2 and words[at - 2] == word
    if not (is_third or titles.has(word) or is_placeholder(word)) { named.push(word) }
  }

  // A word on its own matches any name that has it.
  main_parts = named.filter(word => not particles.has(word))
  if only_word(named) is some(word) { return [word] }
  if only_word(main_parts) is some(word) and (is_full_word(word) or count_letters(word) >= 3) {
    return [word]
  }

  // A name without two full words of three or more letters, such as Bin Du, Al J. Smith or José de
  // Sá, needs its particles to pair with.
  long_words = main_parts.count(part => count_letters(part) >= 3 and is_full_word(part))
  if long_words >= 2 { main_parts } else { named }
}

fn only_word(words: [Text]) -> Str? {
  first = try words.first()
  if words.all(word => word == first) { first } else { none }
}
