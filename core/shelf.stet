// The regular words of one length. A search sifts them, and then compares the survivors exactly.

import ./id_table { IdTable }
import ./sieve { Sieve }
import ./words { Code, Length, Word, distances, hash_of, lanes, letters_in, letters_of }

// Words are numbered from 0, in the order in which they were first added.
pub type Shelf { length: Length, pub readonly words: List<Word>, numbers: IdTable, sieve: Sieve }

pub fn Shelf.new(length: Length) -> Shelf {
  Shelf { length, words: [], numbers: IdTable.new(), sieve: Sieve.new(length) }
}

// Starts to load what `find` or `add` will need.
pub fn Shelf.prefetch(self, word: Word) { @numbers.prefetch(hash_of(word)) }

pub fn Shelf.find(self, word: Word) -> u32? {
  @numbers.find(hash_of(word), number => @words[number] == word)
}

// Returns the word's number, which is a new one only if the word is new.
pub fn Shelf.add(edit self, word: Word) -> u32 {
  if @find(word) is some(known) { return known }

  @words.push(word)
  @sieve.add(word)
  @numbers.add(number => hash_of(@words[number]))
}

// Visits the number and the distance of each word from `first` on that's within `limit` edits of
// `new`. `survivors` is only scratch space.
pub fn Shelf.each_neighbor(
  self,
  new: [Code],
  limit: Size,
  first: Size,
  edit survivors: List<u32>,
  visit: fn(u32, Int),
) {
  survivors.clear()
  @sieve.near(new, limit, first, edit survivors)
  for number in survivors { @words.prefetch(number) }

  var batch = [u64(0); lanes]
  for numbers in survivors.chunks(lanes) {
    for lane, number in numbers { batch[lane] = @words[number] }
    edits = distances(new, batch, @length)

    var hits: u32 = 0
    for lane in 0..numbers.size { hits |= u32(Int(edits[lane] <= limit)) << lane }
    while hits != 0 {
      lane = hits.trailing_zeros()
      visit(numbers[lane], edits[lane])
      hits &= hits - 1
    }
  }
}

// Enough letters to rule out nearly every word. Sifting by more would cost more than it saves.
const telling_letters = 5

// Visits the number of each word from `first` on that starts or ends with `new`, once.
pub fn Shelf.each_extension(
  self,
  new: [Code],
  first: Size,
  edit survivors: List<u32>,
  visit: fn(u32),
) {
  require 0 < new.size <= @length

  ending = new.last_items(telling_letters)
  survivors.clear()
  @sieve.containing(new.first_items(telling_letters), 0, first, edit survivors)
  may_start = survivors.size
  @sieve.containing(ending, @length - ending.size, first, edit survivors)
  for number in survivors { @words.prefetch(number) }

  wanted = letters_in(new)
  for index, number in survivors {
    word = @words[number]
    does_start = letters_of(word, new.size) == wanted
    does_end = letters_of(word <<% (5 * (@length - new.size)), new.size) == wanted
    if (if index < may_start { does_start } else { does_end and not does_start }) { visit(number) }
  }
}
