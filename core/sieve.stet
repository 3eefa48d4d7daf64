// Rules out most of the words of one length, 512 at a time, before any distance is computed.
//
// For each letter and each window of a few positions, there's a row with a bit for every word,
// which is set if the word has that letter in that window. An edit can only move a letter a little
// way, so a word that's near a new one has most of the new one's letters in the right windows.

import masks
import ./words { Code, alphabet_size }

const block_size = 512   // Rows are cut into blocks of this many words.
const group_size = 8     // The survivors of this many blocks are collected together.
const blocks_ahead = 12  // Each row is loaded this far ahead.

type Block = [u64; block_size / 64]

// Window j covers the `width` positions that end at j, so those at each end cover fewer letters.
// The rows lie end to end in `blocks`, `stride` apart, so that a search reads memory in order.
pub type Sieve {
  length: Size,
  width: Size,
  size: Size = 0,
  stride: Size = 0,
  blocks: List<Block> = [],
  densities: List<F32> = [],  // The share of each row's bits that were set, when it last grew.
}

// A longer word is allowed more edits, which can move its letters further.
pub fn Sieve.new(length: Size) -> Sieve {
  Sieve { length, width: if length < 8 { 3 } else { 4 } }
}

fn Sieve.windows(self) -> Size { @length + @width - 1 }

// Adds a word, given the code at each position. Words are numbered from 0, in the order in which
// they're added.
pub inline fn Sieve.add(edit self, code_at: fn(Size) -> Code) {
  if @size == @stride * block_size { @lengthen_rows() }

  (windows, stride) = (@windows(), @stride)
  (block, lane, bit) = (@size / block_size, @size % block_size / 64, u64(1) << (@size % 64))
  for position in 0..@length {
    first = (Int(code_at(position)) - 1) * windows + position
    for row in first..first + @width { @blocks[row * stride + block][lane] |= bit }
  }

  @size += 1
}

simd fn Sieve.lengthen_rows(edit self) {
  // With an odd stride, the rows' newest blocks don't compete for the same places in the cache.
  (rows, stride) = (alphabet_size * @windows(), (@stride + @stride / 4 + 1) | 1)
  var blocks = List<Block>.filled(rows * stride, [0; 8])
  @densities = List.filled_by(rows, row => {
    filled = @blocks.chunk(row, @stride)
    blocks.chunk(row, stride)[..@stride].copy_from(filled)
    F32(filled.sum(block => block.sum(bits => bits.count_ones()))) / F32(max(@size, 1))
  })

  (@blocks, @stride) = (blocks, stride)
}

// Asks whether a word is in either of two rows, given by where they start. They're usually the
// same. `density` is about the share of words that are.
data Probe { first: Size, second: Size, density: F32 }

// A word from `first` on survives if it misses no more than `misses` of the probes.
pub type Plan { probes: List<Probe>, misses: Int, first: Size }

const max_misses = 6

// Plans a search for the words from `first` on that may be within `limit` edits of `new`, and
// starts to load what it will read. Returns none if there can't be any.
pub fn Sieve.plan(self, new: [Code], limit: Size, first: Size) -> Plan? {
  growth = @length - new.size
  if growth.abs() > limit or first >= @size { return none }

  // A letter that survives the edits has moved this far at most, since the rest of the word has to
  // move back, or on, to its own length.
  slack = (limit - growth.abs()) / 2
  (back, forward) = (max(-growth, 0) + slack, max(growth, 0) + slack)

  // Each edit spoils at most one letter of the longer word.
  var misses = limit - max(growth, 0), probes = List<Probe>()
  probes.reserve(new.size)
  for position, code in new {
    (from, to) = (max(position - back, 0), min(position + forward, @length - 1))
    if from > to or code > alphabet_size {
      misses -= 1
    } else if @probe(code, from, to) is some(probe) {
      probes.push(probe)
    }
  }

  if misses < 0 { return none }
  if misses > max_misses { return Plan { probes: [], misses: 0, first } }
  if @size - first > group_size * block_size { keep_telling(edit probes, misses) }

  start = first / block_size
  for block in start..min(start + blocks_ahead, @size.ceil_div(block_size)) {
    for probe in probes { @prefetch(probe, block) }
  }

  Plan { probes, misses, first }
}

// Returns none if two windows can't cover the positions, and then every word has to pass.
fn Sieve.probe(self, code: Code, from: Size, to: Size) -> Probe? {
  if to - from >= 2 * @width { return none }

  base = (Int(code) - 1) * @windows()
  (starting, ending) = (base + from + @width - 1, base + to)
  if to - from >= @width {
    // The two windows overlap, so the second adds only a few words.
    density = min(@densities[starting] * 1.3, 1.0)
    return Probe { first: starting * @stride, second: ending * @stride, density }
  }

  row = if @densities[ending] < @densities[starting] { ending } else { starting }
  Probe { first: row * @stride, second: row * @stride, density: @densities[row] }
}

// Once only this share of the words is left, comparing them is quicker than reading another row.
const few_enough: F32 = 0.0015

// Keeps only as many of the probes as are worth reading, starting from those that fewest words
// pass. Leaving one out lets more words survive, and can't lose any.
fn keep_telling(edit probes: List<Probe>, misses: Int) {
  probes.sort_by(probe => probe.density)

  // `within[n + 1]` estimates the share of words that have missed at most n.
  var within: [F32; max_misses + 2] = [0.0, 1.0, 1.0, 1.0, 1.0, 1.0, 1.0, 1.0]
  for index in 0..probes.size {
    density = probes[index].density
    for n in reverse 1..within.size {
      within[n] = within[n - 1] + density * (within[n] - within[n - 1])
    }

    if within[misses + 1] < few_enough { return probes.truncate(index + 1) }
  }
}

inline fn Sieve.prefetch(self, probe: Probe, block: Size) {
  @blocks.prefetch(probe.first + block)
  @blocks.prefetch(probe.second + block)
}

// Returns the numbers of the words that survive, in order.
pub fn Sieve.sift(self, plan: Plan) -> List<u32> {
  match plan.misses {
    0 => @scan<1>(plan)
    1 => @scan<2>(plan)
    2 => @scan<3>(plan)
    3 => @scan<4>(plan)
    4 => @scan<5>(plan)
    else => @scan<max_misses + 1>(plan)
  }
}

// Finds the words that miss fewer than `too_many` of the probes.
simd fn Sieve.scan<too_many>(self, plan: Plan) -> List<u32> {
  blocks = @size.ceil_div(block_size)
  var survivors = List<u32>(), passed = [u64(0); 64]
  survivors.reserve(64)
  for start in plan.first / block_size..blocks by group_size {
    count = min(group_size, blocks - start)
    for offset in 0..count {
      block = start + offset
      ahead = min(block + blocks_ahead, blocks - 1)

      // A bit of `within[n]` is set while its word has missed at most n probes.
      var within = [[u64.max_value(); 8]; too_many]
      for probe in plan.probes {
        @prefetch(probe, ahead)
        (one, other) = (@blocks[probe.first + block], @blocks[probe.second + block])
        for n in reverse 1..too_many {
          for k in 0..8 {
            within[n][k] = within[n - 1][k] | (within[n][k] & (one[k] | other[k]))
          }
        }

        for k in 0..8 { within[0][k] &= one[k] | other[k] }
      }

      for k in 0..8 { passed[offset * 8 + k] = within[too_many - 1][k] }
    }

    // Few words pass, so one mask for the whole group saves many unpredictable branches.
    var busy = masks.bitmask_x64(k => passed[k] != 0) & (u64.max_value() >> (64 - 8 * count))
    while busy != 0 {
      lane = busy.trailing_zeros()
      number = start * block_size + lane * 64 + passed[lane].trailing_zeros()
      if plan.first <= number < @size { survivors.push(u32(number)) }
      passed[lane] = masks.clear_first_set_bit(passed[lane])
      busy &= ~(u64(Int(passed[lane] == 0)) << lane)
    }
  }

  survivors
}
