// The rule for half-known records, which one full word is enough to find. One that says that some
// of the name is missing is found even by a business word, or by a word that it has as a
// possessive.

part of index

type HalfKnownNames {
  ids: Set<NameId> = Set(),
  says_missing: Set<NameId> = Set(),  // The others are only half known by their numbers.

  // A key is a word whose possessive the names have, as "ng" is for "Ng's son (name unknown)".
  by_possessor: NamesByWord = Map(),
}

fn HalfKnownNames.add(edit self, id: NameId, writing: Writing) {
  claim every other: NameId { @ids.has(other) == (other == id or (old @ids).has(other)) }

  @ids.add(id)
  if writing.says_missing { @says_missing.add(id) }
  file_under(edit @by_possessor, writing.possessors, id)
}

// Takes over when the usual rules turn a stored name down. `links` is what they've left of the
// `link_count` links between the two names.
inline fn NameIndex.half_known_hit(
  self,
  new: NewName,
  id: NameId,
  parts: [Word],
  is_other_company: Bool,
  link_count: Size,
  edit links: List<Link>,
) -> Hit? {
  if @is_ruled_out(id, is_other_company, links) { return possessive_hit(new.possessives, id) }
  if not @half_known.ids.has(id) { return none }

  // The pair that's enough may have lost to one with a number.
  if links.size < link_count { @link(new.query, id, parts, edit links) }
  links.retain(link => {
    link.likeness is not :initial and is_full_word(@vocabulary.text_of(parts[link.stored]))
  })

  if links.is_empty() { return possessive_hit(new.possessives, id) }

  keep_best_pairs(edit links, new.query.parts.size, parts.size)
  Hit { id, closeness: :partial, pairs: @explain(new.query, parts, links) }
}

// The rule about business words gives way to a record that says that some of it is missing, if the
// two names have the very same word.
inline fn NameIndex.is_ruled_out(self, id: NameId, is_other_company: Bool, links: [Link]) -> Bool {
  claim if @names.writings.get(id) is some(writing) and writing.says_missing {
    if links.any(link => link.likeness is :same) { not result }
  }

  is_other_company
    and not (@half_known.says_missing.has(id) and links.any(link => link.likeness is :same))
}

// For some of a new name's parts, the stored names that have that word's possessive.
type Possessives = Map<Text, Set<NameId>>

spec fn is_among(possessives: Possessives, id: NameId) -> Bool {
  any _, ids in possessives { ids.has(id) }
}

spec fn HalfKnownNames.has_possessive(self, id: NameId, new_parts: [Text]) -> Bool {
  new_parts.any(part => is_under(@by_possessor, part, id))
}

// These are found by the word itself, since with its s it may not be a full word, or even a part,
// as "Lo's" isn't.
fn HalfKnownNames.possessives_of(self, new_parts: [Text]) -> Possessives {
  claim every id: NameId { is_among(result, id) or not @has_possessive(id, new_parts) }

  var found = Possessives()
  for at, part in new_parts {
    invariant every done in new_parts[..at] {
      every id: NameId {
        if is_under(@by_possessor, done, id) { found.get(done) is some(ids) and ids.has(id) }
      }
    }

    if @by_possessor.get(part) is some(ids) { found[part] = Set.of(ids) }
  }

  found
}

// Returns the candidates and those names, in order.
fn with_possessives(take candidates: List<NameId>, possessives: Possessives) -> List<NameId> {
  claim every id: NameId {
    result.has(id) == ((old candidates).has(id) or is_among(possessives, id))
  }

  if possessives.is_empty() { return candidates }

  for _, ids in possessives { candidates.append(ids.keys()) }
  numbers.sort_u32s(edit candidates)
  candidates.dedup()
  candidates
}

inline fn possessive_hit(possessives: Possessives, id: NameId) -> Hit? {
  claim if is_among(possessives, id) { result?.id == id }

  var pairs = List<Pair>()
  for word, ids in possessives {
    if ids.has(id) {
      pairs.push(Pair { new: word, stored: word, likeness: :same })
    }
  }

  if pairs.is_empty() { none } else { Hit { id, closeness: :partial, pairs } }
}
