// The regular words of one length. A search sifts them, and then compares the survivors exactly.

import masks
import ./id_table { IdTable }
import ./sieve { Plan, Sieve }
import ./words { Code, Length, Word, code_at, distances, hash_of, lanes }

// Words are numbered from 0, in the order in which they were added.
pub type Shelf {
  pub readonly length: Length,
  pub readonly words: List<Word>,
  numbers: IdTable,
  sieve: Sieve,
}
  claim @numbers.hashes.size == @words.size
  claim every number, word in @words { @numbers.hashes[number] == hash_of(word) }

pub fn Shelf.new(length: Length) -> Shelf {
  Shelf { length, words: [], numbers: IdTable.new(), sieve: Sieve.new(length) }
}

// Starts to load what `find` or `add` will need.
pub fn Shelf.prefetch(self, word: Word) { @numbers.prefetch(hash_of(word)) }

pub fn Shelf.find(self, word: Word) -> u32? {
  claim if result is some(number) { @words.get(number) == word } else { not @words.has(word) }

  @numbers.find(hash_of(word), number => @words[number] == word)
}

// Adds a word that isn't there yet, and returns its number.
pub fn Shelf.add(edit self, word: Word) -> u32 {
  claim @words == old @words + [word] and result == old @words.size

  @words.push(word)
  @sieve.add(position => code_at(word, position))
  @numbers.add(number => hash_of(@words[number]))
}

// A search for the words from `first` on that are within `limit` edits of a new one. Each of its
// three stages starts to load what the next will read, so it's quickest to take several shelves
// through one stage before the next.
pub type Search { pub readonly length: Length, limit: Size, plan: Plan, survivors: List<u32> = [] }

// Returns none if there can't be any such words.
pub fn Shelf.start_search(self, new: [Code], limit: Size, first: Size) -> Search? {
  Search { length: @length, limit, plan: try @sieve.plan(new, limit, first) }
}

pub fn Shelf.sift(self, edit search: Search) {
  search.survivors = @sieve.sift(search.plan)
  for number in search.survivors { @words.prefetch(number) }
}

// Visits the number and the distance of each word that the search finds.
pub fn Shelf.each_neighbor(self, new: [Code], search: Search, visit: fn(u32, Int)) {
  var batch = [u64(0); lanes]
  for numbers in search.survivors.chunks(lanes) {
    for lane, number in numbers { batch[lane] = @words[number] }
    edits = distances(new, batch, @length)

    var hits = masks.bitmask_x32(lane => edits[lane] <= search.limit)
    hits &= u32.max_value() >> (lanes - numbers.size)
    while hits != 0 {
      lane = hits.trailing_zeros()
      visit(numbers[lane], edits[lane])
      hits &= hits - 1
    }
  }
}
