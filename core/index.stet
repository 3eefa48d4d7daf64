// The distinct names in a register, and the search for those that match a new name. A name is
// stored and compared once, however many people have it.

import ./id_table { IdTable }
import ./likeness { Likeness }
import ./name_parts { NameParts }
import ./names { Name, max_simple_parts, read_simple, simple_parts_of }
import ./pairing { Closeness, Link, closeness_of, keep_best_pairs }
import ./postings { NameId, Outline, Postings }
import ./query { Query }
import ./vocabulary { Entry, Vocabulary }
import ./words { Word, hash_of }

// A part of the new name and its partner in the stored name, both folded.
pub data Pair { new: Text, stored: Text, likeness: Likeness }

pub data Hit { id: NameId, closeness: Closeness, pairs: List<Pair> }

// A name is simple if its key is just its parts, and they're all regular. Nearly every name is.
pub type NameIndex {
  simple_ids: IdTable = IdTable.new(),   // By the names' parts.
  other_ids: Map<Text, NameId> = Map(),  // By the names' keys.
  is_simple: List<Bool> = [],            // By NameId.
  parts: NameParts = NameParts.new(),
  vocabulary: Vocabulary = Vocabulary.new(),
  postings: Postings = Postings.new(),
}

pub fn NameIndex.new() -> NameIndex { NameIndex {} }

fn hash_of_parts(parts: [Word]) -> u64 {
  var hash: u64 = 0
  for word in parts { hash = hash_of(hash ^ word) }
  hash
}

pub fn NameIndex.find(self, name: Name) -> NameId? {
  if simple_parts_of(name.key) is some(parts) {
    @find_simple(parts)
  } else {
    @other_ids.get(name.key)
  }
}

fn NameIndex.find_simple(self, parts: [Word]) -> NameId? {
  @simple_ids.find(hash_of_parts(parts), id => @parts.of(id) == parts)
}

// Returns the name's id, which is a new one only if the name is new.
pub fn NameIndex.add(edit self, written: Str) -> NameId {
  tested claim @find(Name(written)) == result
  tested claim every other: Text {
    Name(other).key == Name(written).key or @find(Name(other)) == (old self).find(Name(other))
  }

  tested claim if (old self).find(Name(written)) is some(known) { result == known }

  var words = [u64(0); max_simple_parts]
  if read_simple(written, edit words) is some(count) { return @add_simple(words[..count]) }

  name = Name(written)
  if simple_parts_of(name.key) is some(parts) { return @add_simple(parts) }
  if @other_ids.get(name.key) is some(known) { return known }

  entries = name.parts.map(part => @vocabulary.add(part))
  parts = entries.map(entry => entry.word)
  id = @number(parts, is_simple: false)
  outline = Outline(parts)
  for entry in entries { @file(entry, id, outline) }
  @other_ids[name.key] = id
  id
}

fn NameIndex.add_simple(edit self, parts: [Word]) -> NameId {
  @simple_ids.prefetch(hash_of_parts(parts))
  for word in parts { @vocabulary.prefetch(word) }
  if @find_simple(parts) is some(known) { return known }

  id = @number(parts, is_simple: true)
  outline = Outline(parts)
  for word in parts { @file(@vocabulary.add_regular(word), id, outline) }
  id
}

// Gives a new name its id.
fn NameIndex.number(edit self, parts: [Word], is_simple: Bool) -> NameId {
  proved require not parts.has(0)

  @parts.push(parts)
  @is_simple.push(is_simple)
  @simple_ids.add(id => if @is_simple[id] { hash_of_parts(@parts.of(id)) } else { none })
}

// A word that's in many stored names will be in many new ones. So each time that it gains this many
// names, the search for it is brought up to date.
const names_per_preparation = 64

fn NameIndex.file(edit self, part: Entry, id: NameId, outline: Outline) {
  names = @postings.add(part, id, outline)
  if names % names_per_preparation == 0 { @vocabulary.prepare(part.word) }
}

// Returns every stored name that matches, in the order in which they were added.
pub fn NameIndex.search(self, name: Name) -> List<Hit> {
  claim if @find(name) is some(id) { result.any(hit => hit.id == id and hit.closeness == :exact) }

  // The exact name is found by its key, so that no rule about likeness can hide it.
  exact = @find(name)
  var hits = @inexact_hits(name, exact)
  if exact is some(id) {
    pairs = name.parts.map(part => Pair { new: part, stored: part, likeness: :same })
    hits.insert(hits.partition_point(hit => hit.id < id), Hit { id, closeness: :exact, pairs })
  }

  hits
}

fn NameIndex.inexact_hits(self, name: Name, exact: NameId?) -> List<Hit> {
  query = Query(name.parts, @vocabulary)
  candidates = @postings.candidates(query.parts, query.similar, @is_simple.size)

  // Reading them all first lets the waits for memory overlap.
  candidates_parts = candidates.map(id => @parts.of(id))
  for parts in candidates_parts { parts.prefetch(0) }

  var hits = List<Hit>(), links = List<Link>()
  hits.reserve_exact(candidates.size + 1)
  for at, id in candidates {
    if id == exact { continue }

    stored_parts = candidates_parts[at]
    query.link(stored_parts, @vocabulary, edit links)
    keep_best_pairs(edit links, name.parts.size, stored_parts.size)
    closeness = closeness_of(links, name.parts.size, stored_parts.size) else continue
    pairs = links.map(link => Pair {
      new: name.parts[link.new],
      stored: @vocabulary.text_of(stored_parts[link.stored]),
      likeness: link.likeness,
    })

    hits.push(Hit { id, closeness, pairs })
  }

  hits
}
