// The regular words of one length. A search sifts them, and then compares the survivors exactly.

import ./id_table { IdTable }
import ./sieve { Sieve }
import ./words { Code, Length, Word, distances, hash_of, lanes }

// Words are numbered from 0, in the order in which they were added.
pub type Shelf { length: Length, pub readonly words: List<Word>, numbers: IdTable, sieve: Sieve }

pub fn Shelf.new(length: Length) -> Shelf {
  Shelf { length, words: [], numbers: IdTable.new(), sieve: Sieve.new(length) }
}

// Starts to load what `find` or `add` will need.
pub fn Shelf.prefetch(self, word: Word) { @numbers.prefetch(hash_of(word)) }

pub fn Shelf.find(self, word: Word) -> u32? {
  @numbers.find(hash_of(word), number => @words[number] == word)
}

// Adds a word that isn't there yet, and returns its number.
pub fn Shelf.add(edit self, word: Word) -> u32 {
  @words.push(word)
  @sieve.add(word)
  @numbers.add(number => hash_of(@words[number]))
}

// Visits the number and the distance of each word from `first` on that's within `limit` edits of
// `new`. `survivors` is only scratch space.
pub fn Shelf.each_neighbor(
  self,
  new: [Code],
  limit: Size,
  first: Size,
  edit survivors: List<u32>,
  visit: fn(u32, Int),
) {
  survivors.clear()
  @sieve.near(new, limit, first, edit survivors)
  for number in survivors { @words.prefetch(number) }

  var batch = [u64(0); lanes]
  for numbers in survivors.chunks(lanes) {
    for lane, number in numbers { batch[lane] = @words[number] }
    edits = distances(new, batch, @length)

    var hits: u32 = 0
    for lane in 0..numbers.size { hits |= u32(Int(edits[lane] <= limit)) << lane }
    while hits != 0 {
      lane = hits.trailing_zeros()
      visit(numbers[lane], edits[lane])
      hits &= hits - 1
    }
  }
}
