// The distinct names in a register, and the search for those that match a new name. A name is
// stored and compared once, however many people have it.

import ./lexicon { Lexicon, WordId }
import ./likeness { Likeness, similar_words }
import ./names { Name }
import ./pairing { Closeness, Link, best_pairs, closeness_of, pairs_needed }

// Names are numbered from 0, in the order in which they were first added.
pub type NameId = u32

// A part of the new name and its partner in the stored name, both folded.
pub data Pair { new: Text, stored: Text, likeness: Likeness }

pub data Hit { id: NameId, closeness: Closeness, pairs: List<Pair> }

pub type NameIndex {
  ids: Map<Text, NameId> = Map(),  // By each name's key.
  lexicon: Lexicon = Lexicon.new(),
  parts: List<List<WordId>> = [],       // By NameId.
  pairs_needed: List<u8> = [],          // By NameId.
  names_with: List<List<NameId>> = [],  // By WordId.
}

pub fn NameIndex.new() -> NameIndex { NameIndex {} }

pub fn NameIndex.find(self, key: Str) -> NameId? { @ids.get(key) }

// Returns the name's id, which is a new one only if the name is new.
pub fn NameIndex.add(edit self, name: Name) -> NameId {
  claim @find(name.key) == result
  claim every key: Text { key == name.key or @find(key) == (old self).find(key) }
  claim if (old self).find(name.key) is some(known) { result == known }

  if @find(name.key) is some(known) { return known }

  id = u32(@parts.size)
  var words = List<WordId>()
  for part in name.parts {
    word = @lexicon.add(part)
    if word == @names_with.size { @names_with.push([]) }
    @names_with[word].push(id)
    words.push(word)
  }

  @ids[name.key] = id
  @pairs_needed.push(pairs_needed(words.size))
  @parts.push(words)
  id
}

// Returns every stored name that matches, in the order in which they were added.
pub fn NameIndex.search(self, name: Name) -> List<Hit> {
  claim if @find(name.key) is some(id) {
    result.any(hit => hit.id == id and hit.closeness == :exact)
  }

  // The exact name is found by its key, so that no rule about likeness can hide it.
  exact = @find(name.key)
  var hits = @inexact_hits(name, exact)
  if exact is some(id) {
    pairs = name.parts.map(part => Pair { new: part, stored: part, likeness: :same })
    hits.push(Hit { id, closeness: :exact, pairs })
  }

  hits.sort_by_int(hit => hit.id)
  hits
}

fn NameIndex.inexact_hits(self, name: Name, exact: NameId?) -> List<Hit> {
  similar = name.parts.map(part => similar_words(@lexicon, part))
  var hits = List<Hit>(), links = List<Link>()
  for id in @candidates(similar) {
    if id == exact { continue }

    words = @parts[id]
    links.clear()
    for new, likenesses in similar {
      for stored, word in words {
        if likenesses.get(word) is some(likeness) { links.push(Link { new, stored, likeness }) }
      }
    }

    chosen = best_pairs(links, similar.size, words.size)
    closeness = closeness_of(chosen, similar.size, words.size) else continue
    pairs = chosen.map(link => Pair {
      new: name.parts[link.new],
      stored: @lexicon.words[words[link.stored]],
      likeness: link.likeness,
    })

    hits.push(Hit { id, closeness, pairs })
  }

  hits
}

// Returns the names that have as many links as they need pairs. That leaves out most of those that
// only share one common word with the new name.
fn NameIndex.candidates(self, similar: [Map<WordId, Likeness>]) -> List<NameId> {
  var links_needed = copy @pairs_needed, found = List<NameId>()
  most_needed = pairs_needed(similar.size)
  for likenesses in similar {
    for word, _ in likenesses {
      for id in @names_with[word] {
        needed = min(links_needed[id], most_needed)
        if needed == 0 { continue }  // It has been found already.
        links_needed[id] = needed - 1
        if needed == 1 { found.push(id) }
      }
    }
  }

  found
}
