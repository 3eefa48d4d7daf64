// A set of words of any length and in any script, stored so that one new word can be compared with
// 32 of them at a time.
//
// Words of the same length share a shelf, which is cut into batches of 32. A batch is stored
// sideways: a row holds the letter at one position of each of its words, so a row is a vector and
// a word is a lane.

import ./sieve { Sieve }
import ./words { Code, shared_code_of }

const lanes = 32
const block_size = 8   // A lane is a byte, which has a bit for each of eight letters.
const wide_planes = 3  // Any Char fits in three bytes.

const sifted_size = 64  // A shelf gets a sieve once it has this many words.

type Row = [u8; lanes]

// Words are numbered from 0, in the order in which they were first added.
pub type WordId = u32

pub data Neighbor { id: WordId, edits: Int }

pub type Lexicon {
  pub readonly words: List<Text> = [],
  ids: Map<Text, WordId> = Map(),
  shelves: Map<Shape, Shelf> = Map(),
  by_edge: Map<u64, List<WordId>> = Map(),  // By `edge_key`.
}

// A letter takes one row for each of its bytes, which are called planes. Most words need only one.
data Shape { length: Size, planes: Size }

// The lanes of the last batch that have no word yet hold zeros.
type Shelf { ids: List<WordId> = [], rows: List<Row> = [], sieve: Sieve? = none }

pub fn Lexicon.new() -> Lexicon { Lexicon {} }

pub fn Lexicon.find(self, word: Str) -> WordId? { @ids.get(word) }

// Returns the word's id, which is a new one only if the word is new.
pub fn Lexicon.add(edit self, word: Str) -> WordId {
  if @find(word) is some(known) { return known }

  id = u32(@words.size)
  @words.push(word)
  @ids[word] = id

  letters = word.char_list()
  planes = planes_for(letters)
  edit shelf = @shelves.get_or_insert(Shape { length: letters.size, planes }, Shelf {})
  lane = shelf.ids.size % lanes
  if lane == 0 { shelf.rows.grow_by(letters.size * planes, [0; lanes]) }

  first_row = shelf.rows.size - letters.size * planes
  for position, letter in letters {
    for plane in 0..planes {
      shelf.rows[first_row + position * planes + plane][lane] = byte_of(letter, plane)
    }
  }

  shelf.ids.push(id)
  if edit shelf.sieve is some(sieve) {
    sieve.add(position => shared_code_of(letters[position]))
  } else if shelf.ids.size == sifted_size {
    shelf.sieve = sieve_of(shelf.ids.map(one => @words[one].char_list()))
  }

  for edge in Edge.all {
    if edge_key(letters, edge) is some(key) { @by_edge.get_or_insert(key, []).push(id) }
  }

  id
}

fn sieve_of(words: [List<Char>]) -> Sieve {
  var sieve = Sieve.new(words[0].size)
  for letters in words { sieve.add(position => shared_code_of(letters[position])) }
  sieve
}

// Returns the batches that may have a word within `limit` edits of one with these codes.
fn Shelf.batches_near(self, codes: [Code], limit: Size) -> List<u32> {
  sieve = @sieve else return List.filled_by(@ids.size.ceil_div(lanes), batch => u32(batch))
  plan = sieve.plan(codes, limit, 0) else return []
  var batches = sieve.sift(plan).map(number => number / lanes)
  batches.dedup()
  batches
}

fn planes_for(letters: [Char]) -> Size {
  if letters.all(letter => Int(letter) < 256) { 1 } else { wide_planes }
}

fn byte_of(letter: Char, plane: Int) -> u8 { u8.wrap(Int(letter) >> (8 * plane)) }

// Returns each stored word that's within `limit_for(its length)` edits of `word`, in no particular
// order. An edit inserts, removes or replaces one Char.
pub fn Lexicon.neighbors(self, word: Str, limit_for: fn(Int) -> Int) -> List<Neighbor> {
  letters = word.char_list()
  codes = letters.map(letter => shared_code_of(letter))
  var blocks = List<Block>(), found = List<Neighbor>()
  for shape, shelf in @shelves {
    // No distance is more than the longer length, or less than the difference in length.
    limit = min(limit_for(shape.length), max(shape.length, letters.size))
    if (shape.length - letters.size).abs() > limit { continue }

    batches = shelf.batches_near(codes, limit)
    if batches.is_empty() { continue }

    if blocks.is_empty() {
      blocks = letters.chunks(block_size).map(chunk => Block.new(chunk))
    }

    if shape.planes == 1 {
      scan_distances<1>(shelf, batches, shape.length, blocks, u32(limit), edit found)
    } else {
      scan_distances<wide_planes>(shelf, batches, shape.length, blocks, u32(limit), edit found)
    }
  }

  found
}

// Up to eight letters of the new word, as tables that say which of them equal a stored letter.
// Bit i of `low[plane][n]` is set if the low half of that byte of letter i is n, and `high` is the
// same for the high half. Tables of 16 bytes are used since one shuffle reads them for all lanes.
type Block {
  low: [[u8; 16]; wide_planes] = [[0; 16]; wide_planes],
  high: [[u8; 16]; wide_planes] = [[0; 16]; wide_planes],
  used: u8 = 0,    // This has a bit for each letter.
  narrow: u8 = 0,  // This has a bit for each letter that fits in one plane.
}

fn Block.new(letters: [Char]) -> Block {
  require letters.size <= block_size

  var block = Block {}
  for position, letter in letters {
    bit = u8(1) << position
    block.used |= bit
    if Int(letter) < 256 { block.narrow |= bit }
    for plane in 0..wide_planes {
      byte = byte_of(letter, plane)
      block.low[plane][byte & 15] |= bit
      block.high[plane][byte >> 4] |= bit
    }
  }

  block
}

// Neighboring cells in the table of edit distances differ by at most 1. A set bit marks a cell
// that's one more, or one less, than the cell before it.
data Steps { up: Row, down: Row }

simd fn scan_distances<planes>(
  shelf: Shelf,
  batches: [u32],
  length: Size,
  blocks: [Block],
  limit: u32,
  edit found: List<Neighbor>,
) {
  height = length * planes
  no_steps = Steps { up: [0; lanes], down: [0; lanes] }
  var carries = List.filled(if blocks.size > 1 { length } else { 0 }, no_steps)
  for batch in batches {
    rows = shelf.rows.chunk(batch, height)

    // The table's last column starts at `length`, and its steps lead down to the distance.
    var edits = [u32(length); lanes]
    for index, block in blocks {
      steps = if blocks.size == 1 {
        sweep<planes>(rows, block, edit carries, reads_carries: false, writes_carries: false)
      } else if index == 0 {
        sweep<planes>(rows, block, edit carries, reads_carries: false, writes_carries: true)
      } else {
        sweep<planes>(rows, block, edit carries, reads_carries: true, writes_carries: true)
      }

      ups = count_bits(steps.up, block.used)
      downs = count_bits(steps.down, block.used)
      for k in 0..lanes { edits[k] = edits[k] +% u32(ups[k]) -% u32(downs[k]) }
    }

    var hits: u32 = 0
    for k in 0..lanes {
      hits |= if edits[k] <= limit { u32(1) << k } else { 0 }
    }

    shelf.each_hit(batch, hits, (id, lane) => found.push(Neighbor { id, edits: edits[lane] }))
  }
}

// Runs one block along a batch's words by Myers's bit-parallel algorithm (J. ACM 46(3), 1999), and
// returns the steps down the last column. `carries` passes the steps along the block's bottom edge
// to the next block.
inline fn sweep<planes>(
  rows: [Row],
  block: Block,
  edit carries: [Steps],
  reads_carries: Bool,
  writes_carries: Bool,
) -> Steps {
  var up: Row = [0xff; lanes], down: Row = [0; lanes]
  for position in 0..rows.size / planes {
    var equal: Row = [if planes == 1 { block.narrow } else { block.used }; lanes]
    for plane in 0..planes {
      row = rows[position * planes + plane]
      var low = block.low[plane], high = block.high[plane]
      for k in 0..lanes { equal[k] &= low[row[k] & 15] & high[row[k] >> 4] }
    }

    // The table's top edge counts 0, 1, 2 and so on, so all of its steps are up.
    var above = Steps { up: [1; lanes], down: [0; lanes] }
    if reads_carries { above = carries[position] }

    var below_up: Row = [0; lanes], below_down: Row = [0; lanes]
    for k in 0..lanes {
      vertical = equal[k] | down[k]
      free = equal[k] | above.down[k]
      horizontal = (((free & up[k]) +% up[k]) ^ up[k]) | free
      across_up = down[k] | ~(horizontal | up[k])
      across_down = up[k] & horizontal
      below_up[k] = across_up >> 7
      below_down[k] = across_down >> 7

      shifted_up = (across_up +% across_up) | above.up[k]
      shifted_down = (across_down +% across_down) | above.down[k]
      up[k] = shifted_down | ~(vertical | shifted_up)
      down[k] = shifted_up & vertical
    }

    if writes_carries { carries[position] = Steps { up: below_up, down: below_down } }
  }

  Steps { up, down }
}

inline fn count_bits(row: Row, mask: u8) -> Row {
  bits_in: [u8; 16] = [0, 1, 1, 2, 1, 2, 2, 3, 1, 2, 2, 3, 2, 3, 3, 4]
  var counts: Row = [0; lanes]
  for k in 0..lanes {
    bits = row[k] & mask
    counts[k] = bits_in[bits & 15] +% bits_in[bits >> 4]
  }

  counts
}

pub type Edge = start | end

pub const edge_letters = 3

// The letters at one edge of a word, as a number. Returns none if the word is too short.
fn edge_key(letters: [Char], edge: Edge) -> u64? {
  if letters.size < edge_letters { return none }

  var key = u64(Int(edge))
  shared = if edge is :start {
    letters.first_items(edge_letters)
  } else {
    letters.last_items(edge_letters)
  }

  for letter in shared { key = key << 21 | u64(Int(letter)) }
  key
}

// Returns each stored word that begins (or ends) with `word`, or that `word` begins (or ends)
// with, in no particular order. The shorter of the two has to have at least `edge_letters` letters.
pub fn Lexicon.overlaps(self, word: Str, edge: Edge) -> List<WordId> {
  key = edge_key(word.char_list(), edge) else return []
  ids = @by_edge.get(key) else return []
  ids.filter(id => match edge {
    :start => @words[id].starts_with(word) or word.starts_with(@words[id])
    :end => @words[id].ends_with(word) or word.ends_with(@words[id])
  })
}

// Visits the id and the lane of each word in the batch whose bit is set in `hits`.
inline fn Shelf.each_hit(self, batch: Size, hits: u32, visit: fn(WordId, Int)) {
  var left = hits
  while left != 0 {
    lane = left.trailing_zeros()
    id = @ids.get(batch * lanes + lane) else break  // The remaining lanes are empty.
    visit(id, lane)
    left &= left - 1
  }
}
