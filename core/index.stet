// The distinct names in a register, and the search for those that match a new name. A name is
// stored and compared once, however many people have it.

part proofs/index

import ./business { is_business_word, joined_words, share_only_business }
import ./completeness { is_full_word }
import ./groups { Groups }
import ./ligatures { LigatureWord, positions_of }
import ./likeness { Likeness, Similar }
import ./name_table { NameTable, has_gained }
import ./names {
  Name, Writing, are_simple, has_own_key, is_half_known, is_simple_key, key_for, key_of,
  max_simple_parts, read_simple, simple_parts_of, writing_of,
}
import ./pairing { Closeness, Link, closeness_of, keep_best_pairs }
import ./postings { NameId, Outline, Postings, entry_of, is_supported }
import ./query { Query }
import ./vocabulary { Entry, Vocabulary }
import ./words { Word }

// A part of the new name and its partner in the stored name, both folded.
pub data Pair { new: Text, stored: Text, likeness: Likeness }

pub data Hit { id: NameId, closeness: Closeness, pairs: List<Pair> }

pub type NameIndex {
  pub readonly names: NameTable = NameTable.new(),
  vocabulary: Vocabulary = Vocabulary.new(),
  postings: Postings = Postings.new(),
  groups: Groups = Groups.new(),

  // The rest are only for the few names that need them, and `add_other` fills them all.
  half_known: Set<NameId> = Set(),
  says_missing: Set<NameId> = Set(),  // The half-known names that say so.

  // A key is a word whose possessive the names have, as "ng" is for "Ng's son (name unknown)".
  by_possessor: NamesByWord = Map(),

  ligature_words: Map<NameId, List<LigatureWord<Word>>> = Map(),

  // A key is what two words of a company's name spell, as "coop" is for Co-op Credit Union.
  by_joined_word: NamesByWord = Map(),
}
  claim every id, parts in @names.parts.names {
    id <= u32.max_value()
      and every at in 0..parts.size { is_findable(@vocabulary, @postings, u32(id), parts, at) }
  }

  claim every id: NameId {
    @says_missing.has(id) == (@names.writings.get(id) is some(writing) and writing.says_missing)
  }

  claim every id, writing in @names.writings {
    every word in writing.possessors { is_under(@by_possessor, word, id) }
  }

  // A half-known name is found by each of its words, as if it had no other.
  claim every id in @half_known {
    @names.parts.names.get(id) is some(parts)
      and every word in parts { is_findable(@vocabulary, @postings, id, [word], 0) }
  }

type NamesByWord = Map<Text, List<NameId>>

spec fn is_under(by_word: NamesByWord, word: Str, id: Int) -> Bool {
  by_word.get(word) is some(ids) and ids.any(one => one == id)
}

pub fn NameIndex.new() -> NameIndex {
  claim result.names.keys.is_empty()

  NameIndex {}
}

// Returns the name's id, which is a new one only if the name is new.
pub fn NameIndex.add(edit self, written: Str) -> NameId {
  claim has_gained(old @names.keys, @names.keys, key_for(written), result)
  claim @names.find(Name(written).key, Name(written).writing) == result
  claim every other: Text {
    (Name(other).key == Name(written).key and Name(other).writing == Name(written).writing)
      or @names.find(Name(other).key, Name(other).writing)
        == (old @names).find(Name(other).key, Name(other).writing)
  }

  claim if (old @names).find(Name(written).key, Name(written).writing) is some(known) {
    result == known
  }

  // Only the name's key, parts and writing matter, and those don't depend on the order of its
  // words.
  claim if Name(written) returns name {
    if (old self).with_name(name.key, name.parts, name.writing) returns after {
      identical((self, result), after)
    }
  }

  var words = [u64(0); max_simple_parts]
  if read_simple(written, edit words) is some(count) and writing_of(written).shows_nothing() {
    prove every parts: List<Word> {
      if are_simple(parts) and key_of(parts) == key_for(written) { parts == words[..count] }
    } by {
      has_own_key(parts, words[..count])
    }

    return @add_simple(words[..count])
  }

  name = Name(written)
  @add_name(name.key, name.parts, name.writing)
}

fn NameIndex.with_name(self, key: Str, texts: [Text], writing: Writing) -> (NameIndex, NameId) {
  var index = copy self
  id = index.add_name(key, texts, writing)
  (index, id)
}

fn NameIndex.add_name(edit self, key: Str, texts: [Text], writing: Writing) -> NameId {
  if writing.shows_nothing() and simple_parts_of(key) is some(parts) { return @add_simple(parts) }
  @add_other(key, texts, writing)
}

fn NameIndex.add_other(edit self, key: Str, texts: [Text], writing: Writing) -> NameId {
  proved require not (is_simple_key(key) and writing.shows_nothing())
  claim @names.gains(old @names, key, writing, result)

  if @names.find(key, writing) is some(known) { return known }

  var entries = List<Entry>()
  for text in texts { entries.push(@vocabulary.add(text)) }

  parts = entries.map(entry => entry.word)
  (id, outline) = (u32(@names.count()), Outline(parts))
  is_enough = is_half_known(texts, writing)
  for at, entry in entries {
    invariant every done in 0..at { is_findable(@vocabulary, @postings, id, parts, done) }
    invariant not is_enough
      or every word in parts[..at] { is_findable(@vocabulary, @postings, id, [word], 0) }

    file(edit @vocabulary, edit @postings, edit @groups, entry, id, outline, is_enough)
  }

  filed = file_ligature_words(
    edit @vocabulary,
    edit @postings,
    edit @groups,
    writing.ligature_words,
    id,
    texts,
    parts,
    is_enough,
  )

  _ = @names.add(parts, key, writing)
  if is_enough { @half_known.add(id) }
  if writing.says_missing { @says_missing.add(id) }
  file_under(edit @by_possessor, writing.possessors, id)
  if not filed.is_empty() { @ligature_words[id] = filed }
  if parts.any(part => is_business_word(part)) {
    file_under(edit @by_joined_word, joined_words(key, texts).keys(), id)
  }

  id
}

fn NameIndex.add_simple(edit self, parts: [Word]) -> NameId {
  proved require are_simple(parts)
  claim @names.gains(old @names, key_of(parts), Writing {}, result)

  @names.prefetch(parts)
  for word in parts { @vocabulary.prefetch(word) }
  if @names.find_simple(parts) is some(known) { return known }

  (id, outline) = (u32(@names.count()), Outline(parts))
  for at, word in parts {
    invariant every done in 0..at { is_findable(@vocabulary, @postings, id, parts, done) }

    entry = @vocabulary.add_packed(word)
    file(edit @vocabulary, edit @postings, edit @groups, entry, id, outline)
  }

  @names.add(parts, other_key: none, writing: Writing {})
}

fn file_under(edit by_word: NamesByWord, words: [Text], id: NameId) {
  claim every word in words { is_under(by_word, word, id) }
  claim every word: Text, other: Int {
    if is_under(old by_word, word, other) { is_under(by_word, word, other) }
  }

  for at, word in words {
    invariant every done in words[..at] { is_under(by_word, done, id) }
    invariant every known: Text, other: Int {
      if is_under(old by_word, known, other) { is_under(by_word, known, other) }
    }

    by_word.get_or_insert(word, []).push(id)
  }
}

// A word that's in many stored names will be in many new ones. So each time that it gains this many
// names, the search for it is brought up to date.
const names_per_preparation = 64

fn file(
  edit vocabulary: Vocabulary,
  edit postings: Postings,
  edit groups: Groups,
  part: Entry,
  id: NameId,
  outline: Outline,
  is_enough: Bool = false,
) {
  proved require is_stored(vocabulary, part)
  claim vocabulary.keeps(old vocabulary) and postings.keeps(old postings)
  claim not is_enough or is_findable(vocabulary, postings, id, [part.word], 0)
  claim every parts: List<Word> {
    every at, word in parts {
      if outline.describes(parts) and word == part.word {
        is_findable(vocabulary, postings, id, parts, at)
      }
    }
  }

  names = postings.add(part, id, outline, is_enough)
  if names == 1 { groups.add_stored(part, vocabulary) }
  if names % names_per_preparation == 0 { vocabulary.prepare(part.word) }
}

// Weiß is filed under "weiß" as well as "weiss", so that one slip from either leads to it.
fn file_ligature_words(
  edit vocabulary: Vocabulary,
  edit postings: Postings,
  edit groups: Groups,
  ligature_words: [LigatureWord<Text>],
  id: NameId,
  texts: [Text],
  parts: [Word],
  is_enough: Bool,
) -> List<LigatureWord<Word>> {
  claim vocabulary.keeps(old vocabulary) and postings.keeps(old postings)

  var filed = List<LigatureWord<Word>>()
  for word in ligature_words {
    for count, at in positions_of(word, texts) {
      entry = vocabulary.add(word.written)
      var words = copy parts
      words[at] = entry.word
      file(edit vocabulary, edit postings, edit groups, entry, id, Outline(words), is_enough)
      if count == 0 {
        filed.push(LigatureWord { written: entry.word, folded: parts[at] })
      }
    }
  }

  filed
}

// `words` are as `read_group` gives them.
pub fn NameIndex.add_group(edit self, words: [Text]) { @groups.add(words, @vocabulary) }

// Returns every stored name that matches, in the order in which they were added.
pub fn NameIndex.search(self, name: Name) -> List<Hit> {
  claim every id, key in @names.keys {
    if key == name.key { result.any(hit => hit.id == id and hit.closeness == :exact) }
  }

  // A name that was stored with a word's possessive is returned to anyone who has that word.
  claim every id, writing in @names.writings {
    if name.parts.any(part => writing.possessors.has(part)) { result.any(hit => hit.id == id) }
  }

  // Exact names are found by their key, so that no rule about likeness can hide them.
  exact = @names.with_key(name.key)
  var hits = @inexact_hits(name.key, name.parts, name.writing, exact)
  @add_possessive_hits(name.parts, exact, edit hits)
  for id in exact {
    pairs = name.parts.map(part => Pair { new: part, stored: part, likeness: :same })
    hits.insert(hits.partition_point(hit => hit.id < id), Hit { id, closeness: :exact, pairs })
  }

  hits
}

// Adds the names that only match by having a new part's possessive. Those are found by the word
// itself, since with its s it may not be a full word, or even a part, as "Lo's" isn't.
fn NameIndex.add_possessive_hits(self, new_parts: [Text], exact: [NameId], edit hits: List<Hit>) {
  claim every id: NameId {
    if new_parts.any(part => is_under(@by_possessor, part, id)) {
      exact.has(id) or hits.any(hit => hit.id == id)
    }
  }

  var found = Map<NameId, List<Pair>>()
  for at, part in new_parts {
    invariant every done in new_parts[..at] {
      every id: NameId { found.has(id) or not is_under(@by_possessor, done, id) }
    }

    ids = @by_possessor.get(part) else continue
    spec before = found
    for count, id in ids {
      invariant every known: NameId { found.has(known) or not before.has(known) }
      invariant every done in ids[..count] { found.has(done) }

      found.get_or_insert(id, []).push_unique(Pair { new: part, stored: part, likeness: :same })
    }
  }

  if found.is_empty() { return }

  known = Set.of(exact + hits.map(hit => hit.id))
  for id, pairs in found {
    invariant every one: NameId {
      if known.has(one) or (found.has(one) and not _rest.has(one)) {
        exact.has(one) or hits.any(hit => hit.id == one)
      }
    }

    if not known.has(id) { hits.push(Hit { id, closeness: :partial, pairs }) }
  }

  hits.sort_by_int(hit => hit.id)
}

// Returns the stored names that are worth comparing with a new one.
fn NameIndex.candidates(self, query: Query) -> List<NameId> {
  proved require query.is_from(@vocabulary)

  // A name is kept if two of the new parts are within the allowed edits of its own.
  claim every id: NameId {
    every one in 0..query.texts.size {
      every other in 0..one {
        if @has_near(id, query.texts[one]) and @has_near(id, query.texts[other]) { result.has(id) }
      }
    }
  }

  // So it is if one is, and that's enough or an initial may give the second pair.
  claim every id: NameId, at: Int {
    every part, text in query.texts {
      if @is_near(id, at, text) and is_supported(query.parts, part, @names.parts.names[id], at) {
        result.has(id)
      }
    }
  }

  // One is always enough for a half-known name.
  claim every id in @half_known {
    every text in query.texts {
      if @has_near(id, text) { result.has(id) }
    }
  }

  prove every id: NameId, at: Int {
    every part, text in query.texts {
      if @half_known.has(id) and @is_near(id, at, text) {
        query.similar[part].any(
          one => @postings.is_filed(entry_of(one), id, [@names.parts.names[id][at]], 0)
        )
      }
    }
  } by {
    @leads_back(text, query.similar[part], id, at)
  }

  prove every id: NameId, at: Int {
    every part, text in query.texts {
      if @is_near(id, at, text) {
        @postings.reaches(query.similar[part], id)
          and query.similar[part].any(
            one => @postings.is_filed(entry_of(one), id, @names.parts.names[id], at)
          )
      }
    }
  } by {
    @leads_back(text, query.similar[part], id, at)
  }

  @postings.candidates(query.parts, query.similar, @names.count())
}

fn NameIndex.inexact_hits(
  self,
  key: Str,
  new_parts: [Text],
  writing: Writing,
  exact: [NameId],
) -> List<Hit> {
  query = Query(new_parts, @vocabulary, @groups, writing.ligature_words)
  candidates = @candidates(query)

  // Reading them all first lets the waits for memory overlap.
  candidates_parts = candidates.map(id => @names.parts.of(id))
  for parts in candidates_parts { parts.prefetch(0) }

  has_business_word = query.parts.any(part => is_business_word(part))
  joins = if has_business_word { @joins_with(key, new_parts) } else { Joins {} }
  var hits = List<Hit>(), links = List<Link>()
  hits.reserve_exact(candidates.size + 1)
  for at, id in candidates {
    if exact.has(id) { continue }

    stored_parts = candidates_parts[at]
    @link(query, id, stored_parts, edit links)
    if has_business_word and @is_other_company(id, query.parts, links, joins) { continue }

    keep_best_pairs(edit links, new_parts.size, stored_parts.size)
    closeness = closeness_of(links, new_parts.size, stored_parts.size) else {
      if not @half_known.has(id) { continue }

      // The pair that's enough may have lost to one with a number.
      @link(query, id, stored_parts, edit links)
      links.retain(link => {
        link.likeness is not :initial
          and is_full_word(@vocabulary.text_of(stored_parts[link.stored]))
      })

      if links.is_empty() { continue }

      keep_best_pairs(edit links, new_parts.size, stored_parts.size)
      Closeness.partial
    }

    pairs = links.map(link => Pair {
      new: new_parts[link.new],
      stored: @vocabulary.text_of(stored_parts[link.stored]),
      likeness: link.likeness,
    })

    hits.push(Hit { id, closeness, pairs })
  }

  hits
}

// The stored words that two of a new name's words spell when they're joined, and the stored names
// whose words spell one of its parts in that way.
data Joins { words: List<Word> = [], names: Set<NameId> = Set() }

// This is asked of every company in a line of business, and there are seldom any joins.
inline fn Joins.has(self, id: NameId, parts: [Word]) -> Bool {
  (not @names.is_empty() and @names.has(id)) or @words.any(word => parts.has(word))
}

fn NameIndex.joins_with(self, key: Str, new_parts: [Text]) -> Joins {
  words = joined_words(key, new_parts).filter_map(text => @vocabulary.find(text)?.word)
  var names = Set<NameId>()
  for part in new_parts { names.extend(@by_joined_word.get(part) else []) }
  Joins { words, names }
}

// Whether a stored name is left out for having only its line of business in common with a new one.
// One that says that some of it is missing is still found by anyone who has one of its full words.
fn NameIndex.is_other_company(
  self,
  id: NameId,
  new_parts: [Word],
  links: [Link],
  joins: Joins,
) -> Bool {
  claim if @names.writings[id].says_missing and links.any(link => link.likeness is :same) {
    not result
  }

  share_only_business(new_parts, @names.parts.of(id), links)
    and not (@says_missing.has(id) and links.any(link => link.likeness is :same))
    and not joins.has(id, @names.parts.of(id))
}

// Replaces `links` with all of those between the new parts and a stored name's.
inline fn NameIndex.link(self, query: Query, id: NameId, parts: [Word], edit links: List<Link>) {
  query.link(parts, @vocabulary, edit links)
  if query.has_ligature_slips() {
    query.link_ligature_slips(parts, @ligature_words.get(id) else [], @vocabulary, edit links)
  }
}
