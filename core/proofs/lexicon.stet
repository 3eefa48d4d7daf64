// Why the rows of a rack stand for its words, and why `sweep` fills in the textbook table.

part of lexicon

spec fn numbers_of(letters: [Char]) -> [Int] { letters.map(letter => Int(letter)) }

spec fn shared_codes(letters: [Char]) -> [Code] { letters.map(letter => shared_code_of(letter)) }

spec fn fits(numbers: [Int], planes: Int) -> Bool {
  planes == wide_planes or every number in numbers { number < 256 }
}

spec fn is_sieve_of(sieve: Sieve, words: [[Char]]) -> Bool {
  sieve.words.size == words.size
    and every at, word in words { sieve.words[at] == shared_codes(word) }
}

spec fn Rack.has_only(self, texts: [Text]) -> Bool {
  every at, id in @ids {
    texts.get(id) is some(text) and @words[at] == text.chars.remaining()
  }
}

spec fn Rack.is_neighbor(self, near: Neighbor, new: [Char], limit: Int) -> Bool {
  any at, id in @ids {
    id == near.id and near.edits == edit_distance(new, @words[at]) <= limit
  }
}

spec fn Rack.has_if_near(self, found: [Neighbor], at: Int, new: [Char], limit: Int) -> Bool {
  word = @words.get(at) else return true
  edit_distance(new, word) > limit or found.any(near => near.id == @ids[at])
}

// The letter at one position of a lane, as a number.
spec fn number_in(rows: [Row], planes: Int, position: Int, lane: Int) -> Int {
  if planes == 1 { return byte_in(rows, position, lane) }

  first = position * wide_planes
  byte_in(rows, first, lane)
    + 0x100 * byte_in(rows, first + 1, lane)
    + 0x1_0000 * byte_in(rows, first + 2, lane)
}

spec fn byte_in(rows: [Row], row: Int, lane: Int) -> u8 {
  if 0 <= row < rows.size and 0 <= lane < lanes { rows[row][lane] } else { 0 }
}

// The word in each lane of a batch.
spec fn words_in(rows: [Row], planes: Int) -> [[Int]] {
  opaque

  require planes is 1 | 3
  claim result.size == lanes
  claim every k, word in result {
    word.size == rows.size / planes
      and every at, number in word { number == number_in(rows, planes, at, k) }
  }

  range_list(0, lanes).map(k => {
    range_list(0, rows.size / planes).map(at => number_in(rows, planes, at, k))
  })
}

spec fn is_written(rows: [Row], first: Int, lane: Int, letters: [Char], planes: Int) -> Bool {
  letters.size <= 1 << 48 and planes is 1 | 3 and every row in 0..letters.size * planes {
    byte_in(rows, first + row, lane) == byte_at(letters, planes, row)
  }
}

spec fn differs_only_in(rows: [Row], before: [Row], first: Int, lane: Int) -> Bool {
  every row in 0..before.size {
    every k in 0..lanes {
      (row >= first and k == lane) or byte_in(rows, row, k) == byte_in(before, row, k)
    }
  }
}

// Whether this is the word at some position on a rack.
spec fn is_stored(rows: [Row], shape: Shape, at: Int, word: [Char]) -> Bool {
  word.size == shape.length
    and fits(numbers_of(word), shape.planes)
    and is_written(rows, at / lanes * (shape.length * shape.planes), at % lanes, word, shape.planes)
}

proof fn joins_bytes(letter: Char) {
  claim Int(letter)
    == byte_of(letter, 0) + 0x100 * byte_of(letter, 1) + 0x1_0000 * byte_of(letter, 2)
}

proof fn Rack.reads_lane(self, batch: Int, k: Int, rows: [Row], new: [Char]) {
  spec height = @shape.length * @shape.planes

  require 0 <= batch, 0 <= k < lanes, batch * lanes + k < @ids.size
  require batch * height + height <= @rows.size,
    rows == @rows[batch * height..batch * height + height]

  claim edit_distance(numbers_of(new), words_in(rows, @shape.planes)[k])
    == edit_distance(new, @words[batch * lanes + k])

  (word, lane) = (@words[batch * lanes + k], words_in(rows, @shape.planes)[k])
  prove is_written(rows, 0, k, word, @shape.planes)
  prove every at, letter in word { lane[at] == Int(letter) } by { joins_bytes(letter) }
  recodes(new, word, numbers_of(new), lane, new.size, word.size)
  recodes(numbers_of(new), lane, new, word, new.size, word.size)
}

// The rows of the table that one block fills in.
spec data Band { new: List<Int>, start: Int }

spec fn Band.end(self) -> Int { min(@start + block_size, @new.size) }

spec fn Band.letters(self) -> [Int] {
  if 0 <= @start <= @new.size { @new[@start..@end()] } else { [] }
}

spec fn are_blocks_of(blocks: [Block], new: [Int]) -> Bool {
  blocks.size == new.size.ceil_div(block_size) and every index, block in blocks {
    block.describes(Band { new, start: index * block_size }.letters())
  }
}

spec fn byte_in_number(number: Int, plane: Int) -> Int {
  (if plane == 0 {
    number
  } else if plane == 1 {
    number / 0x100
  } else {
    number / 0x1_0000
  }).floor_mod(0x100)
}

spec fn Block.has_plane(self, letters: [Int], plane: Int) -> Bool {
  0 <= plane < wide_planes and every half in 0..16 {
    every i in 0..block_size {
      has_bit(@low[plane][half], i)
          == (i < letters.size and byte_in_number(letters[i], plane) % 16 == half)
        and has_bit(@high[plane][half], i)
          == (i < letters.size and byte_in_number(letters[i], plane) / 16 == half)
    }
  }
}

spec fn Block.describes(self, letters: [Int]) -> Bool {
  (every letter in letters { 0 <= letter < 0x100_0000 })
    and (every plane in 0..wide_planes { @has_plane(letters, plane) })
    and every i in 0..block_size {
      has_bit(@used, i) == (i < letters.size)
        and has_bit(@narrow, i) == (i < letters.size and letters[i] < 256)
    }
}

spec fn Block.places_in(self, plane: Int, stored: Int) -> u8 {
  require 0 <= plane < wide_planes

  byte = byte_in_number(stored, plane)
  @low[plane][byte % 16] & @high[plane][byte / 16]
}

spec fn Block.places_of(self, planes: Int, stored: Int) -> u8 {
  if planes == 1 { return @narrow & @places_in(0, stored) }
  @used & @places_in(0, stored) & @places_in(1, stored) & @places_in(2, stored)
}

proof fn finds_places(block: Block, letters: [Int], planes: Int, stored: Int) {
  require block.describes(letters), letters.size <= block_size
  require 0 <= stored < if planes == 1 { 0x100 } else { 0x100_0000 }
  claim every i, letter in letters {
    has_bit(block.places_of(planes, stored), i) == (letter == stored)
  }

  prove every i, letter in letters {
    has_bit(block.places_of(planes, stored), i) == (letter == stored)
  } by {
    finds_byte(block, letters, 0, stored, i)
    finds_byte(block, letters, 1, stored, i)
    finds_byte(block, letters, 2, stored, i)
  }
}

proof fn finds_byte(block: Block, letters: [Int], plane: Int, stored: Int, i: Int) {
  require block.has_plane(letters, plane), 0 <= i < min(letters.size, block_size)
  claim has_bit(block.places_in(plane, stored), i)
    == (byte_in_number(letters[i], plane) == byte_in_number(stored, plane))
}

fn step_at(up: u8, down: u8, i: Int) -> Int {
  require 0 <= i < block_size

  Int((up >> i) & 1) - Int((down >> i) & 1)
}

// Whether these are the band's steps down column `j`.
spec fn is_column(up: u8, down: u8, band: Band, stored: [Int], j: Int) -> Bool {
  opaque

  up & down == 0 and every i in 0..band.end() - band.start {
    step_at(up, down, i) == step_down(band.new, stored, band.start + i, j)
  }
}

// Whether this is the step across from cell `i`, `j`.
spec fn is_carry(up: u8, down: u8, new: [Int], stored: [Int], i: Int, j: Int) -> Bool {
  up + down <= 1 and up - down == step_across(new, stored, i, j)
}

spec fn are_carries(carries: [Steps], new: [Int], stored: [[Int]], i: Int, count: Int) -> Bool {
  count <= carries.size and stored.size == lanes and every j in 0..count {
    every k in 0..lanes {
      is_carry(carries[j].up[k], carries[j].down[k], new, stored[k], i, j)
    }
  }
}

proof fn starts_column(band: Band, stored: [Int]) { claim is_column(0xff, 0, band, stored, 0) }

// What the bit tricks do for one letter.
proof fn follows_rule(up: u8, down: u8, equal: u8, above_up: u8, above_down: u8, i: Int) {
  require up & down == 0, above_up + above_down <= 1, 0 <= i < block_size

  spec next = next_column(up, down, equal, above_up, above_down)
  spec step = step_at(up, down, i)
  spec across = if i == 0 {
    above_up - above_down
  } else {
    step_at(next.across_up, next.across_down, i - 1)
  }

  claim next.up & next.down == 0 and (next.across_up >> 7) + (next.across_down >> 7) <= 1 by bits
  claim (next.across_up >> 7) - (next.across_down >> 7)
    == step_at(next.across_up, next.across_down, 7) by bits
  claim step_at(next.up, next.down, i) == far_step(has_bit(equal, i), step, across) by bits
  claim step_at(next.across_up, next.across_down, i)
    == far_step(has_bit(equal, i), across, step) by bits
}

proof fn moves_column(
  up: u8,
  down: u8,
  equal: u8,
  above_up: u8,
  above_down: u8,
  band: Band,
  stored: [Int],
  j: Int,
) {
  require 0 <= band.start < band.new.size, 0 <= j < stored.size
  require is_column(up, down, band, stored, j)
  require is_carry(above_up, above_down, band.new, stored, band.start, j)
  require every i, letter in band.letters() { has_bit(equal, i) == (letter == stored[j]) }

  spec next = next_column(up, down, equal, above_up, above_down)

  claim is_column(next.up, next.down, band, stored, j + 1)
  claim band.end() < band.start + block_size
    or is_carry(next.across_up >> 7, next.across_down >> 7, band.new, stored, band.end(), j)

  follows_rule(up, down, equal, above_up, above_down, 0)
  prove every i in 0..band.end() - band.start {
    step_at(next.across_up, next.across_down, i)
        == step_across(band.new, stored, band.start + i + 1, j)
      and step_at(next.up, next.down, i) == step_down(band.new, stored, band.start + i, j + 1)
  } by {
    // The bits follow one rule from each letter to the next.
    follows_rule(up, down, equal, above_up, above_down, i)

    // The table follows the same one.
    crosses_square(band.new, stored, band.start + i, j)
  }
}

fn count_first(steps: u8, count: Int) -> Int {
  require 0 <= count <= block_size

  (steps & u8.wrap((1 << count) - 1)).count_ones()
}

proof fn counts_used(steps: u8, used: u8, count: Int) {
  require 0 <= count <= block_size, every i in 0..block_size { has_bit(used, i) == (i < count) }
  claim (steps & used).count_ones() == count_first(steps, count) by bits
}

proof fn adds_steps(up: u8, down: u8, used: u8, band: Band, stored: [Int]) {
  spec count = band.end() - band.start

  require 0 <= band.start < band.new.size, is_column(up, down, band, stored, stored.size)
  require every i in 0..block_size { has_bit(used, i) == (i < count) }

  claim (up & used).count_ones() - (down & used).count_ones()
    == cell(band.new, stored, band.end(), stored.size)
      - cell(band.new, stored, band.start, stored.size)

  prove every i in 0..=count {
    count_first(up, i) - count_first(down, i)
      == cell(band.new, stored, band.start + i, stored.size)
        - cell(band.new, stored, band.start, stored.size)
  }

  counts_used(up, used, count)
}
