// A set of words of any length and in any script, stored so that one new word can be compared with
// 32 of them at a time.
//
// Words of the same length share a rack, which is cut into batches of 32. A batch is stored
// sideways: a row holds the letter at one position of each of its words, so a row is a vector and
// a word is a lane.

part proofs/lexicon

import masks
import ./distance { cell, crosses_square, edit_distance, far_step, recodes, step_across, step_down }
import ./sieve { Sieve }
import ./words { Code, shared_code_of }

const lanes = 32
const block_size = 8   // A lane is a byte, which has a bit for each of eight letters.
const wide_planes = 3  // Any Char fits in three bytes.

const sifted_size = 64  // A rack gets a sieve once it has this many words.

type Row = [u8; lanes]

// Words are numbered from 0, in the order in which they were first added.
pub type WordId = u32

pub data Neighbor { id: WordId, edits: Int }

pub type Lexicon {
  pub readonly words: List<Text> = [],
  ids: Map<Text, WordId> = Map(),
  racks: Map<Shape, Rack> = Map(),
  by_edge: Map<u64, List<WordId>> = Map(),  // By `edge_key`.
}
  claim every word, id in @ids { @words.get(id) == word }

  // The racks have all of the words, and no others.
  claim every shape, rack in @racks { rack.shape == shape and rack.has_only(@words) }
  claim every id in 0..@words.size {
    any _, rack in @racks { rack.ids.any(one => one == id) }
  }

// A letter takes one row for each of its bytes, which are called planes. Most words need only one.
data Shape { length: Size, planes: Size }

// The lanes of the last batch that have no word yet hold zeros.
type Rack {
  shape: Shape,
  ids: List<WordId> = [],
  rows: List<Row> = [],
  sieve: Sieve? = none,
  words: ProofOnly<List<List<Char>>> = proof_only([]),
}
  claim @words.size == @ids.size and @shape.planes is 1 | 3
  claim @rows.size == @ids.size.ceil_div(lanes) * (@shape.length * @shape.planes)
  claim every at, word in @words { is_stored(@rows, @shape, at, word) }
  claim if @sieve is some(sieve) { sieve.length == @shape.length and is_sieve_of(sieve, @words) }

pub fn Lexicon.new() -> Lexicon {
  claim result.words.is_empty()

  Lexicon {}
}

pub fn Lexicon.find(self, word: Str) -> WordId? { @ids.get(word) }

// Returns the word's id, which is a new one only if the word is new.
pub fn Lexicon.add(edit self, word: Str) -> WordId {
  claim @words == old @words or @words == old @words + [word]
  claim @words.get(result) == word

  if @find(word) is some(known) { return known }

  id = u32(@words.size)
  @words.push(word)
  @ids[word] = id

  letters = word.char_list()
  shape = Shape { length: letters.size, planes: planes_for(letters) }
  edit rack = @racks.get_or_insert(shape, Rack { shape })
  rack.add(id, letters)
  if rack.ids.size == sifted_size { rack.start_sieve(@words) }

  for edge in Edge.all {
    if edge_key(letters, edge) is some(key) { @by_edge.get_or_insert(key, []).push(id) }
  }

  id
}

fn Rack.add(edit self, id: WordId, letters: [Char]) {
  proved require letters.size == @shape.length and fits(numbers_of(letters), @shape.planes)
  claim @shape == old @shape and @ids == old @ids + [id] and @words == old @words + [letters]

  (height, lane) = (letters.size * @shape.planes, @ids.size % lanes)
  if lane == 0 { @rows.grow_by(height, [0; lanes]) }
  write(edit @rows, @rows.size - height, lane, letters, @shape.planes)
  prove every at, word in @words + [letters] { is_stored(@rows, @shape, at, word) }

  @ids.push(id)
  @words = proof_only(@words + [letters])
  if edit @sieve is some(sieve) { sieve.add(position => shared_code_of(letters[position])) }
}

// Writes a word down one lane of the batch that begins at row `first`.
fn write(edit rows: [Row], first: Size, lane: Size, letters: [Char], planes: Size) {
  proved require planes is 1 | 3 and first + letters.size * planes == rows.size
  proved require lane < lanes
  claim is_written(rows, first, lane, letters, planes)
    and differs_only_in(rows, old rows, first, lane)

  for row in 0..letters.size * planes { rows[first + row][lane] = byte_at(letters, planes, row) }
}

fn byte_at(letters: [Char], planes: Size, row: Size) -> u8 {
  if planes == 1 {
    byte_of(letters[row], 0)
  } else {
    byte_of(letters[row / wide_planes], row % wide_planes)
  }
}

fn Rack.start_sieve(edit self, texts: [Text]) {
  proved require @has_only(texts)
  claim @shape == old @shape and @ids == old @ids and @words == old @words

  var sieve = Sieve.new(@shape.length)
  for id in @ids {
    letters = texts[id].char_list()
    sieve.add(position => shared_code_of(letters[position]))
  }

  @sieve = sieve
}

// Returns the batches that may have a word within `limit` edits of one with these codes.
fn Rack.batches_near(self, codes: [Code], new: ProofOnly<List<Char>>, limit: Size) -> List<u32> {
  proved require codes == shared_codes(new)
  claim every at, word in @words {
    if edit_distance(new, word) <= limit { result.any(batch => batch == at / lanes) }
  }

  sieve = @sieve else {
    all = List.filled_by(@ids.size.ceil_div(lanes), batch => u32(batch))
    prove every at in 0..@ids.size { all[at / lanes] == at / lanes }
    return all
  }

  prove every at, word in @words {
    edit_distance(codes, sieve.words[at]) <= edit_distance(new, word)
  } by {
    recodes(new, word, codes, sieve.words[at], new.size, word.size)
  }

  plan = sieve.plan(codes, limit, 0) else return []
  var batches = sieve.sift(plan).map(number => number / lanes)
  batches.dedup()
  batches
}

fn planes_for(letters: [Char]) -> Size {
  if letters.all(letter => Int(letter) < 256) { 1 } else { wide_planes }
}

fn byte_of(letter: Char, plane: Int) -> u8 { u8.wrap(Int(letter) >> (8 * plane)) }

// Returns each stored word that's within `limit_for(its length)` edits of `word`, in no particular
// order. An edit inserts, removes or replaces one Char.
pub fn Lexicon.neighbors(self, word: Str, limit_for: fn(Int) -> Int) -> List<Neighbor> {
  spec new = word.chars.remaining()

  claim every near in result {
    @words.get(near.id) is some(stored)
      and near.edits == edit_distance(new, stored.chars.remaining())
      and near.edits <= limit_for(stored.chars.remaining().size)
  }

  claim every id, stored in @words {
    if edit_distance(new, stored.chars.remaining()) <= limit_for(stored.chars.remaining().size) {
      result.any(near => near.id == id)
    }
  }

  letters = word.char_list()
  codes = letters.map(letter => shared_code_of(letter))
  var blocks = List<Block>(), found = List<Neighbor>()
  for shape, rack in @racks {
    invariant every key, done in @racks {
      _rest.has(key)
        or every at in 0..done.ids.size { done.has_if_near(found, at, new, limit_for(key.length)) }
    }

    rack.add_neighbors(letters, codes, limit_for(shape.length), edit blocks, edit found)
  }

  found
}

// `blocks` stays empty until some rack needs it.
inline fn Rack.add_neighbors(
  self,
  letters: [Char],
  codes: [Code],
  allowed: Int,
  edit blocks: List<Block>,
  edit found: List<Neighbor>,
) {
  proved require codes == shared_codes(letters)
  proved require blocks.is_empty() or are_blocks_of(blocks, numbers_of(letters))
  claim blocks.is_empty() or are_blocks_of(blocks, numbers_of(letters))
  claim (old found).is_prefix_of(found)
  claim every near in found[old found.size..] { @is_neighbor(near, letters, allowed) }
  claim every at in 0..@ids.size { @has_if_near(found, at, letters, allowed) }

  // No distance is more than the longer length, or less than the difference in length.
  limit = min(allowed, Int(u32(max(@shape.length, letters.size))))
  if (@shape.length - letters.size).abs() > limit { return }

  batches = @batches_near(codes, proof_only(letters), limit)
  if batches.is_empty() { return }

  if blocks.is_empty() { blocks = blocks_of(letters) }
  if @shape.planes == 1 {
    @scan_distances<1>(batches, blocks, proof_only(letters), u32(limit), edit found)
  } else {
    @scan_distances<wide_planes>(batches, blocks, proof_only(letters), u32(limit), edit found)
  }
}

fn blocks_of(letters: [Char]) -> List<Block> {
  claim are_blocks_of(result, numbers_of(letters))

  var blocks = List<Block>()
  for index in 0..letters.size.ceil_div(block_size) {
    (start, end) = (index * block_size, min((index + 1) * block_size, letters.size))
    prove numbers_of(letters[start..end]) == numbers_of(letters)[start..end]
    blocks.push(Block.new(letters[start..end]))
  }

  blocks
}

// Up to eight letters of the new word, as tables that say which of them equal a stored letter.
// Bit i of `low[plane][n]` is set if the low half of that byte of letter i is n, and `high` is the
// same for the high half. Tables of 16 bytes are used since one shuffle reads them for all lanes.
type Block {
  low: [[u8; 16]; wide_planes] = [[0; 16]; wide_planes],
  high: [[u8; 16]; wide_planes] = [[0; 16]; wide_planes],
  used: u8 = 0,    // This has a bit for each letter.
  narrow: u8 = 0,  // This has a bit for each letter that fits in one plane.
}

fn Block.new(letters: [Char]) -> Block {
  require letters.size <= block_size
  claim result.describes(numbers_of(letters))

  var block = Block {}
  for position, letter in letters {
    invariant block.describes(numbers_of(letters)[..position])

    bit = u8(1) << position
    block.used |= bit
    if Int(letter) < 256 { block.narrow |= bit }
    for plane in 0..wide_planes {
      invariant every one in 0..wide_planes {
        block.has_plane(numbers_of(letters)[..position + Int(one < plane)], one)
      }

      byte = byte_of(letter, plane)
      block.low[plane][byte & 15] |= bit
      block.high[plane][byte >> 4] |= bit
    }
  }

  block
}

// For each lane, sets the bit of each of the block's letters that equals the stored one.
inline fn Block.places<planes>(self, rows: [Row], position: Size) -> Row {
  claim every k in 0..lanes {
    result[k] == @places_of(planes, number_in(rows, planes, position, k))
  }

  var equal: Row = [if planes == 1 { @narrow } else { @used }; lanes]
  for plane in 0..planes {
    row = rows[position * planes + plane]
    var low = @low[plane], high = @high[plane]
    for k in 0..lanes { equal[k] &= low[row[k] & 15] & high[row[k] >> 4] }
  }

  equal
}

// Neighboring cells in the table of edit distances differ by at most 1. A set bit marks a cell
// that's one more, or one less, than the cell before it.
data Steps { up: Row, down: Row }

// Adds the words of these batches that are within `limit` edits of the new one.
simd fn Rack.scan_distances<planes>(
  self,
  batches: [u32],
  blocks: [Block],
  new: ProofOnly<List<Char>>,
  limit: u32,
  edit found: List<Neighbor>,
) {
  proved require planes == @shape.planes and are_blocks_of(blocks, numbers_of(new))
  proved require max(new.size, @shape.length) <= u32.max_value()
  claim (old found).is_prefix_of(found)
  claim every near in found[old found.size..] { @is_neighbor(near, new, limit) }
  claim every at in 0..@ids.size {
    if batches.any(batch => batch == at / lanes) { @has_if_near(found, at, new, limit) }
  }

  no_steps = Steps { up: [0; lanes], down: [0; lanes] }
  var carries = List.filled(if blocks.size > 1 { @shape.length } else { 0 }, no_steps)
  for batch in batches {
    rows = @rows.chunk(batch, @shape.length * planes)
    edits = distances<planes>(rows, blocks, proof_only(numbers_of(new)), edit carries)
    prove every k in 0..min(lanes, @ids.size - batch * lanes) {
      edits[k] == edit_distance(new, @words[batch * lanes + k])
    } by {
      @reads_lane(batch, k, rows, new)
    }

    @add_hits(batch, edits, new, limit, edit found)
  }
}

inline fn Rack.add_hits(
  self,
  batch: u32,
  edits: [u32; lanes],
  new: ProofOnly<List<Char>>,
  limit: u32,
  edit found: List<Neighbor>,
) {
  spec count = min(lanes, @ids.size - batch * lanes)

  proved require every k in 0..count { edits[k] == edit_distance(new, @words[batch * lanes + k]) }
  claim (old found).is_prefix_of(found)
  claim every near in found[old found.size..] { @is_neighbor(near, new, limit) }
  claim every at in batch * lanes..batch * lanes + count { @has_if_near(found, at, new, limit) }

  var hits = masks.bitmask_x32(k => edits[k] <= limit)
  while hits != 0 {
    invariant every k in 0..lanes {
      if has_bit32(hits, k) { edits[k] <= limit }
    }

    invariant every at in batch * lanes..batch * lanes + count {
      has_bit32(hits, at - batch * lanes) or @has_if_near(found, at, new, limit)
    }

    lane = hits.trailing_zeros()
    id = @ids.get(Int(batch) * lanes + lane) else break  // The remaining lanes are empty.
    found.push(Neighbor { id, edits: edits[lane] })
    hits &= hits - 1
  }
}

// Returns the edit distance from the new word to each word of a batch.
inline fn distances<planes>(
  rows: [Row],
  blocks: [Block],
  new: ProofOnly<List<Int>>,
  edit carries: [Steps],
) -> [u32; lanes] {
  spec stored = words_in(rows, planes)

  proved require are_blocks_of(blocks, new) and max(new.size, rows.size / planes) <= u32.max_value()
  claim every k in 0..lanes { result[k] == edit_distance(new, stored[k]) }

  // The table's last column starts at the stored length, and its steps lead down to the distance.
  var edits = [u32(rows.size / planes); lanes]
  for index, block in blocks {
    invariant every k in 0..lanes {
      edits[k] == cell(new, stored[k], min(index * block_size, new.size), stored[k].size)
    }

    invariant index == 0
      or index == blocks.size
      or are_carries(carries, new, stored, index * block_size, rows.size / planes)

    band: ProofOnly<Band> = proof_only(Band { new, start: index * block_size })
    steps = if blocks.size == 1 {
      sweep<planes>(rows, block, band, edit carries, reads_carries: false, writes_carries: false)
    } else if index == 0 {
      sweep<planes>(rows, block, band, edit carries, reads_carries: false, writes_carries: true)
    } else {
      sweep<planes>(rows, block, band, edit carries, reads_carries: true, writes_carries: true)
    }

    ups = count_bits(steps.up, block.used)
    downs = count_bits(steps.down, block.used)
    prove every k in 0..lanes {
      edits[k] + ups[k] - downs[k] == cell(new, stored[k], band.end(), stored[k].size)
    } by {
      adds_steps(steps.up[k], steps.down[k], block.used, band, stored[k])
    }

    for k in 0..lanes { edits[k] = edits[k] +% u32(ups[k]) -% u32(downs[k]) }
  }

  edits
}

// Runs one block along a batch's words by Myers's bit-parallel algorithm (J. ACM 46(3), 1999), and
// returns the steps down the last column. `carries` passes the steps along the block's bottom edge
// to the next block.
inline fn sweep<planes>(
  rows: [Row],
  block: Block,
  band: ProofOnly<Band>,
  edit carries: [Steps],
  reads_carries: Bool,
  writes_carries: Bool,
) -> Steps {
  spec stored = words_in(rows, planes)
  spec length = rows.size / planes
  spec is_passed_on = writes_carries and band.end() == band.start + block_size

  proved require 0 <= band.start < band.new.size and block.describes(band.letters())
  proved require reads_carries == (band.start > 0)
  proved require not reads_carries or are_carries(carries, band.new, stored, band.start, length)
  claim every k in 0..lanes {
    is_column(result.up[k], result.down[k], band, stored[k], length)
  }

  claim not is_passed_on or are_carries(carries, band.new, stored, band.end(), length)

  var up: Row = [0xff; lanes], down: Row = [0; lanes]
  prove every k in 0..lanes { is_column(up[k], down[k], band, stored[k], 0) } by {
    starts_column(band, stored[k])
  }

  for position in 0..rows.size / planes {
    invariant every k in 0..lanes { is_column(up[k], down[k], band, stored[k], position) }
    invariant every later in position..carries.size { carries[later] == (old carries)[later] }
    invariant not is_passed_on or are_carries(carries, band.new, stored, band.end(), position)

    equal = block.places<planes>(rows, position)

    // The table's top edge counts 0, 1, 2 and so on, so all of its steps are up.
    var above = Steps { up: [1; lanes], down: [0; lanes] }
    if reads_carries { above = carries[position] }

    var below_up: Row = [0; lanes], below_down: Row = [0; lanes]
    for k in 0..lanes {
      invariant every lane in 0..lanes {
        is_column(up[lane], down[lane], band, stored[lane], position + Int(lane < k))
      }

      invariant not is_passed_on or every lane in 0..k {
        is_carry(below_up[lane], below_down[lane], band.new, stored[lane], band.end(), position)
      }

      proof finds_places(block, band.letters(), planes, stored[k][position])
      proof moves_column(
        up[k],
        down[k],
        equal[k],
        above.up[k],
        above.down[k],
        band,
        stored[k],
        position,
      )
      next = next_column(up[k], down[k], equal[k], above.up[k], above.down[k])
      (up[k], down[k]) = (next.up, next.down)
      (below_up[k], below_down[k]) = (next.across_up >> 7, next.across_down >> 7)
    }

    if writes_carries { carries[position] = Steps { up: below_up, down: below_down } }
  }

  Steps { up, down }
}

// One lane's steps down a column of the table, and those that led across to it.
data Column { up: u8, down: u8, across_up: u8, across_down: u8 }

inline fn next_column(up: u8, down: u8, equal: u8, above_up: u8, above_down: u8) -> Column {
  vertical = equal | down
  free = equal | above_down
  horizontal = (((free & up) +% up) ^ up) | free
  across_up = down | ~(horizontal | up)
  across_down = up & horizontal

  shifted_up = (across_up +% across_up) | above_up
  shifted_down = (across_down +% across_down) | above_down
  Column {
    up: shifted_down | ~(vertical | shifted_up),
    down: shifted_up & vertical,
    across_up,
    across_down,
  }
}

inline fn count_bits(row: Row, mask: u8) -> Row {
  claim every k in 0..lanes { result[k] == (row[k] & mask).count_ones() }

  bits_in: [u8; 16] = [0, 1, 1, 2, 1, 2, 2, 3, 1, 2, 2, 3, 2, 3, 3, 4]
  var counts: Row = [0; lanes]
  for k in 0..lanes {
    bits = row[k] & mask
    counts[k] = bits_in[bits & 15] +% bits_in[bits >> 4]
  }

  counts
}

pub type Edge = start | end

pub const edge_letters = 3

// The letters at one edge of a word, as a number. Returns none if the word is too short.
fn edge_key(letters: [Char], edge: Edge) -> u64? {
  if letters.size < edge_letters { return none }

  var key = u64(Int(edge))
  shared = if edge is :start {
    letters.first_items(edge_letters)
  } else {
    letters.last_items(edge_letters)
  }

  for letter in shared { key = key << 21 | u64(Int(letter)) }
  key
}

// Returns each stored word that begins (or ends) with `word`, or that `word` begins (or ends)
// with, in no particular order. The shorter of the two has to have at least `edge_letters` letters.
pub fn Lexicon.overlaps(self, word: Str, edge: Edge) -> List<WordId> {
  key = edge_key(word.char_list(), edge) else return []
  ids = @by_edge.get(key) else return []
  ids.filter(id => match edge {
    :start => @words[id].starts_with(word) or word.starts_with(@words[id])
    :end => @words[id].ends_with(word) or word.ends_with(@words[id])
  })
}
