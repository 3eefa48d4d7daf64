// The search for the stored names that match a new one.

part of index

// A part of the new name and its partner in the stored name, both folded.
pub data Pair { new: Text, stored: Text, likeness: Likeness }

pub data Hit { id: NameId, closeness: Closeness, pairs: List<Pair> }

// Returns every stored name that matches, in the order in which they were added.
pub fn NameIndex.search(self, name: Name) -> List<Hit> {
  claim every id, key in @names.keys {
    if key == name.key { result.any(hit => hit.id == id and hit.closeness == :exact) }
  }

  // A name that was stored with a word's possessive is returned to anyone who has that word.
  claim every id, writing in @names.writings {
    if name.parts.any(part => writing.possessors.has(part)) { result.any(hit => hit.id == id) }
  }

  // Exact names are found by their key, so that no rule about likeness can hide them.
  exact = @names.with_key(name.key)
  var hits = @inexact_hits(name.key, name.parts, name.writing, exact)
  for id in exact {
    pairs = name.parts.map(part => Pair { new: part, stored: part, likeness: :same })
    hits.insert(hits.partition_point(hit => hit.id < id), Hit { id, closeness: :exact, pairs })
  }

  hits
}

// What's worked out once for a new name, and then used for each stored one.
data NewName { query: Query, company: Company?, possessives: Possessives }

// This takes just the fields of a Name that are proved not to depend on the order of its words.
fn NameIndex.inexact_hits(
  self,
  key: Str,
  new_parts: [Text],
  writing: Writing,
  exact: [NameId],
) -> List<Hit> {
  claim every id in @half_known.ids {
    if @half_known.has_possessive(id, new_parts) {
      exact.has(id) or result.any(hit => hit.id == id)
    }
  }

  query = Query(new_parts, @vocabulary, @groups, writing.ligature_words)
  possessives = @half_known.possessives_of(new_parts)
  candidates = @candidates(query)
  ids = with_possessives(candidates, possessives)
  new = NewName { company: @company_of(key, query), query, possessives }

  all_parts = @prefetched_parts(ids)
  var hits = List<Hit>(), links = List<Link>(), next_candidate = 0
  hits.reserve_exact(ids.size + 1)
  for at, id in ids {
    invariant every done in ids[..at] {
      if @half_known.ids.has(done) and is_among(new.possessives, done) {
        exact.has(done) or hits.any(hit => hit.id == done)
      }
    }

    // A name that's only here for its possessive can't match by its parts.
    is_candidate = candidates.get(next_candidate) == id
    next_candidate += Int(is_candidate)
    if exact.has(id) { continue }

    found = if is_candidate {
      @compare(new, id, all_parts[at], edit links)
    } else {
      possessive_hit(new.possessives, id)
    }

    if take found is some(hit) { hits.push(hit) }
  }

  hits
}

// Reading them all first lets the waits for memory overlap.
fn NameIndex.prefetched_parts(self, ids: [NameId]) -> List<[Word]> {
  from self

  all_parts = ids.map(id => @names.parts.of(id))
  for parts in all_parts { parts.prefetch(0) }
  all_parts
}

// `links` is only room to work in, which is reused from one stored name to the next.
inline fn NameIndex.compare(
  self,
  new: NewName,
  id: NameId,
  parts: [Word],
  edit links: List<Link>,
) -> Hit? {
  claim if @half_known.ids.has(id) and is_among(new.possessives, id) { result?.id == id }

  @link(new.query, id, parts, edit links)
  link_count = links.size
  is_other_company = new.is_other_company(id, parts, links)
  if not is_other_company {
    keep_best_pairs(edit links, new.query.parts.size, parts.size)
    if closeness_of(links, new.query.parts.size, parts.size) is some(closeness) {
      return Hit { id, closeness, pairs: @explain(new.query, parts, links) }
    }
  }

  @half_known_hit(new, id, parts, is_other_company, link_count, edit links)
}

// Replaces `links` with all of those between the new parts and a stored name's.
inline fn NameIndex.link(self, query: Query, id: NameId, parts: [Word], edit links: List<Link>) {
  query.link(parts, @vocabulary, edit links)
  if query.has_ligature_slips() {
    query.link_ligature_slips(parts, @ligature_words.get(id) else [], @vocabulary, edit links)
  }
}

inline fn NameIndex.explain(self, query: Query, parts: [Word], pairs: [Link]) -> List<Pair> {
  pairs.map(link => Pair {
    new: query.texts[link.new],
    stored: @vocabulary.text_of(parts[link.stored]),
    likeness: link.likeness,
  })
}

// A new name that has a business word. These are the stored words that two of its words spell when
// they're joined, and the stored names whose words spell one of its parts in that way.
data Company { joined_words: List<Word>, joined_names: Set<NameId> }

// Returns none if the name has no business word.
fn NameIndex.company_of(self, key: Str, query: Query) -> Company? {
  if not query.parts.any(part => is_business_word(part)) { return none }

  words = joined_words(key, query.texts).filter_map(text => @vocabulary.find(text)?.word)
  var joined_names = Set<NameId>()
  for part in query.texts { joined_names.extend(@by_joined_word.get(part) else []) }
  Company { joined_words: words, joined_names }
}

// This is asked of every company in a line of business, and there are seldom any joins.
inline fn Company.is_joined_with(self, id: NameId, parts: [Word]) -> Bool {
  (not @joined_names.is_empty() and @joined_names.has(id))
    or @joined_words.any(word => parts.has(word))
}

// Whether a stored name has only its line of business in common with this one.
inline fn NewName.is_other_company(self, id: NameId, parts: [Word], links: [Link]) -> Bool {
  @company is some(company)
    and share_only_business(@query.parts, parts, links)
    and not company.is_joined_with(id, parts)
}

// Returns the stored names that are worth comparing with a new one.
fn NameIndex.candidates(self, query: Query) -> List<NameId> {
  proved require query.is_from(@vocabulary)

  // A name is kept if two of the new parts are within the allowed edits of its own.
  claim every id: NameId {
    every one in 0..query.texts.size {
      every other in 0..one {
        if @has_near(id, query.texts[one]) and @has_near(id, query.texts[other]) { result.has(id) }
      }
    }
  }

  // So it is if one is, and that's enough or an initial may give the second pair.
  claim every id: NameId, at: Int {
    every part, text in query.texts {
      if @is_near(id, at, text) and is_supported(query.parts, part, @names.parts.names[id], at) {
        result.has(id)
      }
    }
  }

  // One is always enough for a half-known name.
  claim every id in @half_known.ids {
    every text in query.texts {
      if @has_near(id, text) { result.has(id) }
    }
  }

  prove every id: NameId, at: Int {
    every part, text in query.texts {
      if @half_known.ids.has(id) and @is_near(id, at, text) {
        query.similar[part].any(
          one => @postings.is_filed(entry_of(one), id, [@names.parts.names[id][at]], 0)
        )
      }
    }
  } by {
    @leads_back(text, query.similar[part], id, at)
  }

  prove every id: NameId, at: Int {
    every part, text in query.texts {
      if @is_near(id, at, text) {
        @postings.reaches(query.similar[part], id)
          and query.similar[part].any(
            one => @postings.is_filed(entry_of(one), id, @names.parts.names[id], at)
          )
      }
    }
  } by {
    @leads_back(text, query.similar[part], id, at)
  }

  @postings.candidates(query.parts, query.similar, @names.count())
}
