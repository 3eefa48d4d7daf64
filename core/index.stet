// The distinct names in a register, filed under all that a search may look for. A name is stored
// and compared once, however many people have it.

part half_known, search, proofs/index

import sorted/numbers
import ./business { is_business_word, joined_words, share_only_business }
import ./completeness { is_full_word }
import ./groups { Groups }
import ./ligatures { LigatureWord, positions_of }
import ./likeness { Likeness, Similar }
import ./name_table { NameTable, has_gained }
import ./names {
  Name, Writing, are_simple, has_own_key, is_half_known, is_simple_key, key_for, key_of,
  max_simple_parts, read_simple, simple_parts_of, writing_of,
}
import ./pairing { Closeness, Link, closeness_of, keep_best_pairs }
import ./postings { NameId, Outline, Postings, entry_of, is_supported }
import ./query { Query }
import ./vocabulary { Entry, Vocabulary }
import ./words { Word }

pub type NameIndex {
  pub readonly names: NameTable = NameTable.new(),
  vocabulary: Vocabulary = Vocabulary.new(),
  postings: Postings = Postings.new(),
  groups: Groups = Groups.new(),

  // The rest are only for the few names that need them, and `add_other` fills them all.
  half_known: HalfKnownNames = HalfKnownNames {},
  ligature_words: Map<NameId, List<LigatureWord<Word>>> = Map(),

  // A key is what two words of a company's name spell, as "coop" is for Co-op Credit Union.
  by_joined_word: NamesByWord = Map(),
}
  claim every id, parts in @names.parts.names {
    id <= u32.max_value()
      and every at in 0..parts.size { is_findable(@vocabulary, @postings, u32(id), parts, at) }
  }

  claim every id: NameId {
    @half_known.says_missing.has(id)
      == (@names.writings.get(id) is some(writing) and writing.says_missing)
  }

  claim every id, writing in @names.writings {
    every word in writing.possessors { is_under(@half_known.by_possessor, word, id) }
  }

  claim every id in @half_known.says_missing { @half_known.ids.has(id) }

  // A half-known name is found by each of its words, as if it had no other.
  claim every id in @half_known.ids {
    @names.parts.names.get(id) is some(parts)
      and every word in parts { is_findable(@vocabulary, @postings, id, [word], 0) }
  }

type NamesByWord = Map<Text, List<NameId>>

spec fn is_under(by_word: NamesByWord, word: Str, id: Int) -> Bool {
  by_word.get(word) is some(ids) and ids.any(one => one == id)
}

pub fn NameIndex.new() -> NameIndex {
  claim result.names.keys.is_empty()

  NameIndex {}
}

// Returns the name's id, which is a new one only if the name is new.
pub fn NameIndex.add(edit self, written: Str) -> NameId {
  claim has_gained(old @names.keys, @names.keys, key_for(written), result)
  claim @names.find(Name(written).key, Name(written).writing) == result
  claim every other: Text {
    (Name(other).key == Name(written).key and Name(other).writing == Name(written).writing)
      or @names.find(Name(other).key, Name(other).writing)
        == (old @names).find(Name(other).key, Name(other).writing)
  }

  claim if (old @names).find(Name(written).key, Name(written).writing) is some(known) {
    result == known
  }

  // Only the name's key, parts and writing matter, and those don't depend on the order of its
  // words.
  claim if Name(written) returns name {
    if (old self).with_name(name.key, name.parts, name.writing) returns after {
      identical((self, result), after)
    }
  }

  var words = [u64(0); max_simple_parts]
  if read_simple(written, edit words) is some(count) and writing_of(written).shows_nothing() {
    prove every parts: List<Word> {
      if are_simple(parts) and key_of(parts) == key_for(written) { parts == words[..count] }
    } by {
      has_own_key(parts, words[..count])
    }

    return @add_simple(words[..count])
  }

  name = Name(written)
  @add_name(name.key, name.parts, name.writing)
}

fn NameIndex.with_name(self, key: Str, texts: [Text], writing: Writing) -> (NameIndex, NameId) {
  var index = copy self
  id = index.add_name(key, texts, writing)
  (index, id)
}

fn NameIndex.add_name(edit self, key: Str, texts: [Text], writing: Writing) -> NameId {
  if writing.shows_nothing() and simple_parts_of(key) is some(parts) { return @add_simple(parts) }
  @add_other(key, texts, writing)
}

fn NameIndex.add_other(edit self, key: Str, texts: [Text], writing: Writing) -> NameId {
  proved require not (is_simple_key(key) and writing.shows_nothing())
  claim @names.gains(old @names, key, writing, result)

  if @names.find(key, writing) is some(known) { return known }

  var entries = List<Entry>()
  for text in texts { entries.push(@vocabulary.add(text)) }

  parts = entries.map(entry => entry.word)
  (id, outline) = (u32(@names.count()), Outline(parts))
  is_enough = is_half_known(texts, writing)
  for at, entry in entries {
    invariant every done in 0..at { is_findable(@vocabulary, @postings, id, parts, done) }
    invariant not is_enough
      or every word in parts[..at] { is_findable(@vocabulary, @postings, id, [word], 0) }

    file(edit @vocabulary, edit @postings, edit @groups, entry, id, outline, is_enough)
  }

  filed = file_ligature_words(
    edit @vocabulary,
    edit @postings,
    edit @groups,
    writing.ligature_words,
    id,
    texts,
    parts,
    is_enough,
  )

  prove every at in 0..parts.size { is_findable(@vocabulary, @postings, id, parts, at) }
  prove not is_enough or every word in parts { is_findable(@vocabulary, @postings, id, [word], 0) }
  proof stays_findable(old self, @vocabulary, @postings)

  _ = @names.add(parts, key, writing)
  if is_enough { @half_known.add(id, writing) }
  if not filed.is_empty() { @ligature_words[id] = filed }
  if parts.any(part => is_business_word(part)) {
    file_under(edit @by_joined_word, joined_words(key, texts).keys(), id)
  }

  id
}

fn NameIndex.add_simple(edit self, parts: [Word]) -> NameId {
  proved require are_simple(parts)
  claim @names.gains(old @names, key_of(parts), Writing {}, result)

  @names.prefetch(parts)
  for word in parts { @vocabulary.prefetch(word) }
  if @names.find_simple(parts) is some(known) { return known }

  (id, outline) = (u32(@names.count()), Outline(parts))
  for at, word in parts {
    invariant every done in 0..at { is_findable(@vocabulary, @postings, id, parts, done) }

    entry = @vocabulary.add_packed(word)
    file(edit @vocabulary, edit @postings, edit @groups, entry, id, outline)
  }

  proof stays_findable(old self, @vocabulary, @postings)
  @names.add(parts, other_key: none, writing: Writing {})
}

fn file_under(edit by_word: NamesByWord, words: [Text], id: NameId) {
  claim every word in words { is_under(by_word, word, id) }
  claim every word: Text, other: Int {
    if is_under(old by_word, word, other) { is_under(by_word, word, other) }
  }

  for at, word in words {
    invariant every done in words[..at] { is_under(by_word, done, id) }
    invariant every known: Text, other: Int {
      if is_under(old by_word, known, other) { is_under(by_word, known, other) }
    }

    by_word.get_or_insert(word, []).push(id)
  }
}

// A word that's in many stored names will be in many new ones. So each time that it gains this many
// names, the search for it is brought up to date.
const names_per_preparation = 64

fn file(
  edit vocabulary: Vocabulary,
  edit postings: Postings,
  edit groups: Groups,
  part: Entry,
  id: NameId,
  outline: Outline,
  is_enough: Bool = false,
) {
  proved require is_stored(vocabulary, part)
  claim vocabulary.keeps(old vocabulary) and postings.keeps(old postings)
  claim not is_enough or is_findable(vocabulary, postings, id, [part.word], 0)
  claim every parts: List<Word> {
    every at, word in parts {
      if outline.describes(parts) and word == part.word {
        is_findable(vocabulary, postings, id, parts, at)
      }
    }
  }

  names = postings.add(part, id, outline, is_enough)
  if names == 1 { groups.add_stored(part, vocabulary) }
  if names % names_per_preparation == 0 { vocabulary.prepare(part.word) }
}

// Weiß is filed under "weiß" as well as "weiss", so that one slip from either leads to it.
fn file_ligature_words(
  edit vocabulary: Vocabulary,
  edit postings: Postings,
  edit groups: Groups,
  ligature_words: [LigatureWord<Text>],
  id: NameId,
  texts: [Text],
  parts: [Word],
  is_enough: Bool,
) -> List<LigatureWord<Word>> {
  claim vocabulary.keeps(old vocabulary) and postings.keeps(old postings)

  var filed = List<LigatureWord<Word>>()
  for word in ligature_words {
    for count, at in positions_of(word, texts) {
      entry = vocabulary.add(word.written)
      var words = copy parts
      words[at] = entry.word
      file(edit vocabulary, edit postings, edit groups, entry, id, Outline(words), is_enough)
      if count == 0 {
        filed.push(LigatureWord { written: entry.word, folded: parts[at] })
      }
    }
  }

  filed
}

// `words` are as `read_group` gives them.
pub fn NameIndex.add_group(edit self, words: [Text]) { @groups.add(words, @vocabulary) }
