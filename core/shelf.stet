// The packed words of one length. A search sifts them, and then compares the survivors exactly.

import masks
import ./distance { edit_distance }
import ./id_table { IdTable }
import ./likeness { Similar }
import ./sieve { Plan, Sieve }
import ./words {
  Code, Length, Word, code_at, codes_in, distances, hash_of, is_well_packed, lanes, max_length,
  section_of, takes_first_lane,
}

// Words are numbered from 0, in the order in which they were added.
pub type Shelf {
  pub readonly length: Length,
  pub readonly words: List<Word>,
  numbers: IdTable,
  sieve: Sieve,
}
  claim @numbers.hashes.size == @words.size
  claim every number, word in @words { @numbers.hashes[number] == hash_of(word) }
  claim @sieve.length == @length and @sieve.words.size == @words.size
  claim every number, word in @words {
    is_well_packed(word)
      and section_of(word) == @length
      and @sieve.words[number] == codes_in(word, @length)
  }

pub fn Shelf.new(length: Length) -> Shelf {
  claim result.length == length and result.words.is_empty()

  Shelf { length, words: [], numbers: IdTable.new(), sieve: Sieve.new(length) }
}

// Starts to load what `find` or `add` will need.
pub fn Shelf.prefetch(self, word: Word) { @numbers.prefetch(hash_of(word)) }

pub fn Shelf.find(self, word: Word) -> u32? {
  claim if result is some(number) { @words.get(number) == word } else { not @words.has(word) }

  @numbers.find(hash_of(word), number => @words[number] == word)
}

// Adds a word that isn't there yet, and returns its number.
pub fn Shelf.add(edit self, word: Word) -> u32 {
  proved require is_well_packed(word) and section_of(word) == @length
  claim @words == old @words + [word] and result == old @words.size and @length == old @length

  @words.push(word)
  @sieve.add(position => code_at(word, position))
  @numbers.add(number => hash_of(@words[number]))
}

// A search for the words from `first` on that are within `limit` edits of a new one. Each of its
// three stages starts to load what the next will read, so it's quickest to take several shelves
// through one stage before the next.
pub type Search { pub readonly length: Length, limit: Size, plan: Plan, survivors: List<u32> = [] }

pub spec fn edits_to(new: [Code], word: Word) -> Int {
  opaque

  edit_distance(new, codes_in(word, min(section_of(word), max_length)))
}

spec fn Shelf.is_near(self, new: [Code], limit: Int, first: Int, number: Int) -> Bool {
  number >= first and @words.get(number) is some(word) and edits_to(new, word) <= limit
}

// Whether a search has come through its first stage, or its second, with no word lost.
pub spec fn Shelf.is_planned(self, search: Search, new: [Code], limit: Int, first: Int) -> Bool {
  search.limit == limit and search.plan.first == first and every number in 0..@words.size {
    if @is_near(new, limit, first, number) { @sieve.lets_through(search.plan, number) }
  }
}

pub spec fn Shelf.is_sifted(self, search: Search, new: [Code], limit: Int, first: Int) -> Bool {
  search.limit == limit and every number in 0..@words.size {
    if @is_near(new, limit, first, number) { search.survivors.any(kept => kept == number) }
  }
}

// Returns none if there can't be any such words.
pub fn Shelf.start_search(self, new: [Code], limit: Size, first: Size) -> Search? {
  claim if result is some(search) {
    search.length == @length and @is_planned(search, new, limit, first)
  } else {
    every number in first..@words.size { edits_to(new, @words[number]) > limit }
  }

  prove every number, word in @words {
    edits_to(new, word) == edit_distance(new, @sieve.words[number])
  }

  Search { length: @length, limit, plan: try @sieve.plan(new, limit, first) }
}

pub fn Shelf.sift(self, edit search: Search) {
  claim search.length == old search.length
  claim every new: List<Code>, limit: Int, first: Int {
    if @is_planned(old search, new, limit, first) { @is_sifted(search, new, limit, first) }
  }

  search.survivors = @sieve.sift(search.plan)
  for number in search.survivors { @words.prefetch(number) }
}

// Adds each word that the search finds, with its distance as its grade.
pub fn Shelf.add_neighbors(self, new: [Code], search: Search, edit found: List<Similar>) {
  claim (old found).is_prefix_of(found)
  claim every one in found[old found.size..] { @is_neighbor(one, new, search.limit) }
  claim every number in search.survivors { @has_if_near(found, number, new, search.limit) }

  var batch = [u64(0); lanes]
  for start in 0..search.survivors.size by lanes {
    numbers = search.survivors[start..min(start + lanes, search.survivors.size)]
    @add_batch(new, numbers, search.limit, edit batch, edit found)
  }
}

inline fn Shelf.add_batch(
  self,
  new: [Code],
  numbers: [u32],
  limit: Size,
  edit batch: [Word; lanes],
  edit found: List<Similar>,
) {
  proved require 1 <= numbers.size <= lanes
  claim (old found).is_prefix_of(found)
  claim every one in found[old found.size..] { @is_neighbor(one, new, limit) }
  claim every number in numbers { @has_if_near(found, number, new, limit) }

  for lane, number in numbers {
    invariant every done in 0..lane { @words.get(numbers[done]) == batch[done] }

    batch[lane] = @words[number]
  }

  edits = distances(new, batch, @length)
  prove every lane in 0..numbers.size { edits[lane] == edits_to(new, batch[lane]) }

  var hits = masks.bitmask_x32(lane => edits[lane] <= limit)
  hits &= u32.max_value() >> (lanes - numbers.size)
  while hits != 0 {
    // Only words that are within the limit have been added.
    invariant every one in found[old found.size..] { @is_neighbor(one, new, limit) }

    invariant every k, number in numbers {
      has_bit32(hits, k) or @has_if_near(found, number, new, limit)
    }

    lane = hits.trailing_zeros()
    proof takes_first_lane(hits)
    found.push(Similar { word: batch[lane], number: numbers[lane], grade: u32(edits[lane]) })
    hits &= hits - 1
  }
}

spec fn Shelf.is_neighbor(self, one: Similar, new: [Code], limit: Int) -> Bool {
  @words.get(one.number) == one.word and one.grade == edits_to(new, one.word) <= limit
}

spec fn Shelf.has_if_near(self, found: [Similar], number: Int, new: [Code], limit: Int) -> Bool {
  not @is_near(new, limit, 0, number)
    or any one in found { one.number == number and @is_neighbor(one, new, limit) }
}
