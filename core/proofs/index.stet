// Why a word that's near a new part leads to every name that has it.

part of index

spec fn is_stored(vocabulary: Vocabulary, entry: Entry) -> Bool {
  any letters: List<Char> { vocabulary.has(entry, letters) }
}

// Whether one of a name's parts is in the vocabulary, and leads back to the name.
spec fn is_findable(
  vocabulary: Vocabulary,
  postings: Postings,
  id: NameId,
  parts: [Word],
  at: Int,
) -> Bool {
  opaque

  any entry: Entry {
    parts.get(at) == entry.word
      and is_stored(vocabulary, entry)
      and postings.is_filed(entry, id, parts, at)
  }
}

// Filing another name loses none that was there before.
proof fn stays_findable(before: NameIndex, vocabulary: Vocabulary, postings: Postings) {
  require vocabulary.keeps(before.vocabulary), postings.keeps(before.postings)
  claim every id: NameId, parts: List<Word>, at: Int {
    if is_findable(before.vocabulary, before.postings, id, parts, at) {
      is_findable(vocabulary, postings, id, parts, at)
    }
  }
}

spec fn NameIndex.is_near(self, id: NameId, at: Int, text: Str) -> Bool {
  @names.parts.names.get(id) is some(stored)
    and stored.get(at) is some(word)
    and @vocabulary.is_near(text, word)
}

spec fn NameIndex.has_near(self, id: NameId, text: Str) -> Bool {
  any at: Int { @is_near(id, at, text) }
}

proof fn NameIndex.leads_back(self, text: Str, alike: [Similar], id: NameId, at: Int) {
  require id < @names.parts.names.size,
    0 <= at < @names.parts.names[id].size,
    @vocabulary.has_all_near(text, alike)

  spec stored = @names.parts.names[id]

  claim if @vocabulary.is_near(text, stored[at]) {
    alike.any(one => @postings.is_filed(entry_of(one), id, stored, at))
  }

  claim if @vocabulary.is_near(text, stored[at]) and @half_known.ids.has(id) {
    alike.any(one => @postings.is_filed(entry_of(one), id, [stored[at]], 0))
  }

  prove is_findable(@vocabulary, @postings, id, stored, at)
  prove not @half_known.ids.has(id) or is_findable(@vocabulary, @postings, id, [stored[at]], 0)
}
