// The parts of each stored name, kept so that nearly any name's can be read from one place.

import ./words { Word }

// A record has up to three parts, followed by zeros. For a name with more it has a zero, and then
// where they start and end in `spilled`.
pub type NameParts { records: List<[Word; 3]> = [], spilled: List<Word> = [] }

pub fn NameParts.new() -> NameParts { NameParts {} }

// Names are numbered from 0, in the order in which they're pushed.
pub fn NameParts.push(edit self, parts: [Word]) {
  if parts.size <= 3 {
    @records.push([parts.get(0) else 0, parts.get(1) else 0, parts.get(2) else 0])
  } else {
    @records.push([0, u64(@spilled.size), u64(@spilled.size + parts.size)])
    @spilled.extend(parts)
  }
}

pub inline fn NameParts.of(self, id: u32) -> [Word] {
  [first, second, third] = @records[id]
  if first == 0 { return @spilled[Int(second)..Int(third)] }
  @records[id][..1 + Int(second != 0) + Int(third != 0)]
}
