// Finds the regular words that may start, or end, with a new one of three or more letters.

import ./lexicon { Edge }
import ./words { Length, Word, hash_of, length_of, letters_of, of_letters }

const key_letters = 3     // This many letters at a word's edge choose its bucket.
const tested_letters = 5  // This many are kept there.
const bucket_bits = 10
const slots_per_line = 8

// A word's number on its shelf. `mark` has its length, below the letters at its edge.
data Slot { number: u32, mark: u32 }

// There are no buckets until the first word comes.
pub type EdgeIndex { edge: Edge, buckets: List<List<Slot>> = [] }

pub fn EdgeIndex.new(edge: Edge) -> EdgeIndex { EdgeIndex { edge } }

// Returns `count` letters from a word's edge, with zeros for any that it lacks.
pub fn letters_at(edge: Edge, word: Word, count: Length) -> u64 {
  match edge {
    :start => letters_of(word, count)
    :end => letters_of(word, length_of(word)) & ((1 << (5 * count)) - 1)
  }
}

fn EdgeIndex.bucket_of(self, word: Word) -> Size {
  Int(hash_of(letters_at(@edge, word, key_letters)) >> (64 - bucket_bits))
}

fn EdgeIndex.mark_of(self, word: Word) -> u32 {
  u32(letters_at(@edge, word, tested_letters)) << 4 | u32(length_of(word))
}

pub fn EdgeIndex.add(edit self, word: Word, number: u32) {
  if length_of(word) <= key_letters { return }
  if @buckets.is_empty() { @buckets = List.filled(1 << bucket_bits, []) }
  @buckets[@bucket_of(word)].push(Slot { number, mark: @mark_of(word) })
}

// Starts to load what `each_candidate` will read, or only the latest of it.
pub fn EdgeIndex.prefetch(self, new: Word, is_only_latest: Bool) {
  bucket = @buckets.get(@bucket_of(new)) else return
  first = if is_only_latest { bucket.size - bucket.size / 8 } else { 0 }
  for at in first..bucket.size + slots_per_line by slots_per_line { bucket.prefetch(at) }
}

// Visits the length and the number of every word of at least `min_length` letters that has `new` at
// its edge, and of a few that don't. It goes from the latest word, and stops at one that `is_old`.
pub inline fn EdgeIndex.each_candidate(
  self,
  new: Word,
  min_length: Size,
  is_old: fn(Size, u32) -> Bool,
  visit: fn(Size, u32),
) {
  require key_letters <= length_of(new) < min_length

  if @buckets.is_empty() { return }

  // A word whose letters have all their bits set shows where a mark has those of `new`.
  full = of_letters(u64.max_value(), length_of(new))
  (wanted, mask) = (@mark_of(new), @mark_of(full) & ~15)
  for slot in reverse @buckets[@bucket_of(new)] {
    length = Int(slot.mark & 15)
    if is_old(length, slot.number) { break }
    if ((slot.mark ^ wanted) & mask == 0) & (length >= min_length) { visit(length, slot.number) }
  }
}
