// What it is for a name to be filed under a word, and why `candidates` then can't lose it.

part of postings

pub spec fn entry_of(similar: Similar) -> Entry {
  Entry { word: similar.word, number: similar.number }
}

spec fn Postings.postings_of(self, entry: Entry) -> [Posting] {
  lists = @by_section.get(section_of(entry.word)) else return []
  lists.items(entry.number)
}

// Whether a name with the parts `stored` is filed under this word, as its part at `at`.
pub spec fn Postings.is_filed(self, entry: Entry, name: NameId, stored: [Word], at: Int) -> Bool {
  @postings_of(entry)
    .any(posting => posting.id == name and describes_rest(posting.detail, stored, at))
}

pub spec fn Postings.keeps(self, before: Postings) -> Bool {
  every entry: Entry { before.postings_of(entry).is_prefix_of(@postings_of(entry)) }
}

pub spec fn Postings.reaches(self, alike: [Similar], name: NameId) -> Bool {
  any one in alike {
    @postings_of(entry_of(one)).any(posting => posting.id == name)
  }
}

// Whether a link between these two parts needs no other, or two other parts start alike and one of
// them is short enough to be an initial.
pub spec fn is_supported(new: [Word], part: Int, stored: [Word], at: Int) -> Bool {
  new.size == 1 or stored.size == 1 or any other_part, one in new {
    any other_at, other in stored {
      other_part != part
        and other_at != at
        and code_at(one, 0) == code_at(other, 0)
        and (is_short(one) or is_short(other))
    }
  }
}

spec fn describes_rest(detail: u32, stored: [Word], at: Int) -> Bool {
  0 <= at < stored.size
    and (stored.size > 1 or detail & 31 == always_kept)
    and every other, word in stored {
      other == at
        or (has_bit32(detail, code_at(word, 0) + 5)
          and (not is_short(word) or detail & 31 == code_at(word, 0) or detail & 31 == always_kept))
    }
}

// Whether these are the starts of all the parts but one, and of the short ones among them.
spec fn are_beside(beside: (u32, u32), parts: [Word], at: Int) -> Bool {
  (parts.size > 1 or beside.0 == 0) and every other, word in parts {
    other == at
      or (has_bit32(beside.0, code_at(word, 0))
        and (not is_short(word) or has_bit32(beside.1, code_at(word, 0))))
  }
}

pub spec fn Outline.describes(self, parts: [Word]) -> Bool {
  every at, word in parts { are_beside(@beside(word), parts, at) }
}

spec fn Outline.has_starts(self, parts: [Word]) -> Bool {
  (parts.size != 0 or @all.once == 0)
    and (parts.size != 1 or @all.once == start_of(parts[0]))
    and (parts.size > 1 or @all.twice == 0)
    and every at, word in parts {
      code = code_at(word, 0)
      has_bit32(@all.once, code)
        and (not is_short(word) or has_bit32(@short.once, code))
        and every earlier in 0..at {
          code_at(parts[earlier], 0) != code
            or (has_bit32(@all.twice, code)
              and (not is_short(word)
                or not is_short(parts[earlier])
                or has_bit32(@short.twice, code)))
        }
    }
}

proof fn Outline.leaves_out_one(self, parts: [Word]) {
  require @has_starts(parts)
  claim @describes(parts)
}

spec fn is_wanted(detail: u32, beside: (u32, u32)) -> Bool {
  beside.0 == 0
    or detail & 31 == always_kept
    or has_bit32(beside.0, detail & 31)
    or detail & (beside.1 <<% 5) != 0
}

spec fn is_marked(marks: [u64], name: NameId) -> Bool {
  marks.size <= 1 << 48
    and marks.get(mark_at(marks.size, name)) is some(bits)
    and has_bit(bits, name & 63)
}

spec fn has_all_marks(marks: [u64], before: [u64]) -> Bool {
  marks.size == before.size and every at, bits in before {
    every k in 0..64 { has_bit(marks[at], k) or not has_bit(bits, k) }
  }
}

// Whether a name is in `found` if it has to be.
spec fn is_handled(posting: Posting, marks: [u64], beside: (u32, u32), found: [NameId]) -> Bool {
  found.has(posting.id) or not (is_marked(marks, posting.id) or is_wanted(posting.detail, beside))
}

spec fn Shortlist.names(self) -> [NameId] { @found[..@count] }

spec fn Shortlist.grows_from(self, before: Shortlist) -> Bool {
  before.names().is_prefix_of(@names()) and has_all_marks(@marks, before.marks)
}

spec fn Shortlist.has_marked(self, runs: [[Posting]]) -> Bool {
  every run in runs {
    every posting in run { is_marked(@marks, posting.id) }
  }
}

spec fn has_wanted(found: [NameId], runs: [[Posting]], beside: (u32, u32)) -> Bool {
  every run in runs {
    every posting in run {
      found.has(posting.id) or not is_wanted(posting.detail, beside)
    }
  }
}

spec fn is_among(runs: [[Posting]], name: NameId) -> Bool {
  any run in runs { run.any(posting => posting.id == name) }
}

spec fn has_shared(found: [NameId], runs: [[Posting]], others: [[Posting]]) -> Bool {
  every name: NameId {
    found.has(name) or not (is_among(runs, name) and is_among(others, name))
  }
}
