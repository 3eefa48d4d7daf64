// The parts of each stored name, kept so that nearly any name's can be read from one place.

import ./words { Word }

// A record has up to three parts, followed by zeros. For a name with more it has a zero, and then
// where they start and end in `spilled`.
pub type NameParts {
  records: List<[Word; 3]> = [],
  spilled: List<Word> = [],
  pub readonly names: ProofOnly<List<List<Word>>> = proof_only([]),  // All that were pushed.
}
  claim @names.size == @records.size
  claim every id, record in @records { is_record_of(record, @spilled, @names[id]) }

spec fn is_record_of(record: [Word; 3], spilled: [Word], parts: [Word]) -> Bool {
  [first, second, third] = record
  if first == 0 {
    return second <= third <= spilled.size and spilled[second..third] == parts
  }

  record[..1 + Int(second != 0) + Int(third != 0)] == parts
}

pub fn NameParts.new() -> NameParts {
  claim result.names.is_empty()

  NameParts {}
}

// Names are numbered from 0, in the order in which they're pushed.
pub fn NameParts.push(edit self, parts: [Word]) {
  proved require not parts.has(0)
  claim @names == old @names + [parts]

  @names = proof_only(@names + [parts])
  if parts.size <= 3 {
    @records.push([parts.get(0) else 0, parts.get(1) else 0, parts.get(2) else 0])
  } else {
    @records.push([0, u64(@spilled.size), u64(@spilled.size + parts.size)])
    @spilled.extend(parts)
  }
}

pub inline fn NameParts.of(self, id: u32) -> [Word] {
  claim id < @names.size and result == @names[id]

  [first, second, third] = @records[id]
  if first == 0 { return @spilled[Int(second)..Int(third)] }
  @records[id][..1 + Int(second != 0) + Int(third != 0)]
}
