// Finds the packed words that may start, or end, with a new one of three or more letters.

part proofs/edges

import ./lexicon { Edge }
import ./words {
  Length, Word, code_at, hash_of, length_of, letters_of, max_length, of_letters, reads_code,
  section_of,
}

const key_letters = 3     // This many letters at a word's edge choose its bucket.
const tested_letters = 5  // This many are kept there.
const bucket_bits = 10
const slots_per_line = 8

// A word's number on its shelf. `mark` has its length, below the letters at its edge.
data Slot { number: u32, mark: u32 }

// A word's shelf, and its number there.
pub data Place { length: Size, number: u32 }

fn Slot.place(self) -> Place { Place { length: Int(@mark & 15), number: @number } }

// There are no buckets until the first word comes.
pub type EdgeIndex { pub readonly edge: Edge, buckets: List<List<Slot>> = [] }

pub fn EdgeIndex.new(edge: Edge) -> EdgeIndex { EdgeIndex { edge } }

// Returns `count` letters from a word's edge, with zeros for any that it lacks.
pub fn letters_at(edge: Edge, word: Word, count: Length) -> u64 {
  match edge {
    :start => letters_of(word, count)
    :end => letters_of(word, length_of(word)) & ((1 << (5 * count)) - 1)
  }
}

fn EdgeIndex.bucket_of(self, word: Word) -> Size {
  Int(hash_of(letters_at(@edge, word, key_letters)) >> (64 - bucket_bits))
}

fn EdgeIndex.mark_of(self, word: Word) -> u32 {
  u32(letters_at(@edge, word, tested_letters)) << 4 | u32(length_of(word))
}

pub fn EdgeIndex.add(edit self, word: Word, number: u32) {
  claim @edge == old @edge and @has(word, number)
  claim every other: Word, place: u32 {
    if (old self).has(other, place) { @has(other, place) }
  }

  claim every counts: List<Size> {
    if counts.get(section_of(word)) is some(count) {
      if number < count {
        @has_only(counts) or not (old self).has_only(counts)
      } else {
        @has_first(counts) or not (old self).has_first(counts)
      }
    }
  }

  if length_of(word) <= key_letters { return }
  if @buckets.is_empty() { @buckets = List.filled(1 << bucket_bits, []) }
  @buckets[@bucket_of(word)].push(Slot { number, mark: @mark_of(word) })
}

// Starts to load what `add_candidates` will read, or only the latest of it.
pub fn EdgeIndex.prefetch(self, new: Word, is_only_latest: Bool) {
  bucket = @buckets.get(@bucket_of(new)) else return
  first = if is_only_latest { bucket.size - bucket.size / 8 } else { 0 }
  for at in first..bucket.size + slots_per_line by slots_per_line { bucket.prefetch(at) }
}

// Adds the place of every word of at least `min_length` letters that has `new` at its edge, and of
// a few that don't, apart from the first `skipped` words of each shelf. Those have to have been
// added before all the others, since it goes from the latest word, and stops at the first of them.
pub inline fn EdgeIndex.add_candidates(
  self,
  new: Word,
  min_length: Size,
  skipped: [Size],
  edit candidates: List<Place>,
) {
  require key_letters <= length_of(new) < min_length
  proved require @has_first(skipped)
  claim every place in candidates { (old candidates).has(place) or place.length >= min_length }
  claim every word: Word, number: u32 {
    if @should_find(new, min_length, skipped, word, number) {
      candidates.has(Place { length: section_of(word), number })
    }
  }

  if @buckets.is_empty() { return }

  (wanted, mask) = (@mark_of(new), @mask_for(length_of(new)))
  bucket = @buckets[@bucket_of(new)]
  for at, slot in reverse bucket {
    invariant every done in bucket[at..] {
      if (done.mark ^ wanted) & mask == 0 and done.place().length >= min_length {
        candidates.has(done.place())
      }
    }

    place = slot.place()
    if place.number < skipped[place.length] { break }
    if ((slot.mark ^ wanted) & mask == 0) & (place.length >= min_length) { candidates.push(place) }
  }

  prove every word: Word, number: u32 {
    if @should_find(new, min_length, skipped, word, number) {
      candidates.has(Place { length: section_of(word), number })
    }
  } by {
    @shares_mark(new, word)
  }
}

// A word whose letters have all their bits set shows where a mark has those of one of this length.
fn EdgeIndex.mask_for(self, length: Length) -> u32 {
  @mark_of(of_letters(u64.max_value(), length)) & ~15
}

spec fn is_skipped(slot: Slot, skipped: [Size]) -> Bool {
  skipped.get(slot.place().length) is some(count) and slot.number < count
}

// Whether the first words of each shelf were all added before any others.
pub spec fn EdgeIndex.has_first(self, counts: [Size]) -> Bool {
  every bucket in @buckets {
    every at, slot in bucket {
      if is_skipped(slot, counts) {
        every earlier in 0..at { is_skipped(bucket[earlier], counts) }
      }
    }
  }
}

// Whether it has no others.
pub spec fn EdgeIndex.has_only(self, counts: [Size]) -> Bool {
  every bucket in @buckets {
    every slot in bucket { is_skipped(slot, counts) }
  }
}

// A word that's too short to have a fragment needs no slot.
pub spec fn EdgeIndex.has(self, word: Word, number: u32) -> Bool {
  if not (key_letters < section_of(word) <= max_length) { return true }
  @buckets.get(@bucket_of(word)) is some(bucket)
    and bucket.has(Slot { number, mark: @mark_of(word) })
}

pub spec fn has_at(edge: Edge, word: Word, part: Word) -> Bool {
  0 < section_of(part) < section_of(word) <= max_length
    and letters_at(edge, word, section_of(part)) == letters_of(part, section_of(part))
}

pub spec fn EdgeIndex.should_find(
  self,
  new: Word,
  min_length: Int,
  skipped: [Size],
  word: Word,
  number: u32,
) -> Bool {
  @has(word, number)
    and has_at(@edge, word, new)
    and section_of(word) >= min_length
    and skipped.get(section_of(word)) is some(count)
    and number >= count
}
