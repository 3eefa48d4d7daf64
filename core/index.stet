// The distinct names in a register, and the search for those that match a new name. A name is
// stored and compared once, however many people have it.

import ./likeness { Likeness }
import ./names { Name }
import ./pairing { Closeness, Link, best_pairs, closeness_of }
import ./postings { NameId, Outline, Postings }
import ./query { Query }
import ./vocabulary { Vocabulary }
import ./words { Word }

// A part of the new name and its partner in the stored name, both folded.
pub data Pair { new: Text, stored: Text, likeness: Likeness }

pub data Hit { id: NameId, closeness: Closeness, pairs: List<Pair> }

pub type NameIndex {
  ids: Map<Text, NameId> = Map(),  // By each name's key.
  parts: List<List<Word>> = [],    // By NameId.
  vocabulary: Vocabulary = Vocabulary.new(),
  postings: Postings = Postings.new(),
}

pub fn NameIndex.new() -> NameIndex { NameIndex {} }

pub fn NameIndex.find(self, key: Str) -> NameId? { @ids.get(key) }

// Returns the name's id, which is a new one only if the name is new.
pub fn NameIndex.add(edit self, name: Name) -> NameId {
  tested claim @find(name.key) == result
  tested claim every key: Text { key == name.key or @find(key) == (old self).find(key) }
  tested claim if (old self).find(name.key) is some(known) { result == known }

  if @find(name.key) is some(known) { return known }

  id = u32(@parts.size)
  entries = name.parts.map(part => @vocabulary.add(part))
  parts = entries.map(entry => entry.word)
  outline = Outline(parts)
  for entry in entries { _ = @postings.add(entry, id, outline) }

  @ids[name.key] = id
  @parts.push(parts)
  id
}

// Returns every stored name that matches, in the order in which they were added.
pub fn NameIndex.search(self, name: Name) -> List<Hit> {
  tested claim if @find(name.key) is some(id) {
    result.any(hit => hit.id == id and hit.closeness == :exact)
  }

  // The exact name is found by its key, so that no rule about likeness can hide it.
  exact = @find(name.key)
  var hits = @inexact_hits(name, exact)
  if exact is some(id) {
    pairs = name.parts.map(part => Pair { new: part, stored: part, likeness: :same })
    hits.push(Hit { id, closeness: :exact, pairs })
  }

  hits.sort_by_int(hit => hit.id)
  hits
}

fn NameIndex.inexact_hits(self, name: Name, exact: NameId?) -> List<Hit> {
  query = Query(name.parts, @vocabulary)
  var hits = List<Hit>(), links = List<Link>()
  for id in @postings.candidates(query.parts, query.similar, @parts.size) {
    if id == exact { continue }

    stored_parts = @parts[id]
    query.link(stored_parts, @vocabulary, edit links)
    links.sort_by(link => link.new)
    chosen = best_pairs(links, name.parts.size, stored_parts.size)
    closeness = closeness_of(chosen, name.parts.size, stored_parts.size) else continue
    pairs = chosen.map(link => Pair {
      new: name.parts[link.new],
      stored: @vocabulary.text_of(stored_parts[link.stored]),
      likeness: link.likeness,
    })

    hits.push(Hit { id, closeness, pairs })
  }

  hits
}
