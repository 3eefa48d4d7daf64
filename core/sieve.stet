// Rules out most of the words of one length, 512 at a time, before any distance is computed.
//
// For each letter and each window of a few positions, there's a row with a bit for every word,
// which is set if the word has that letter in that window. An edit can only move a letter a little
// way, so a word that's near a new one has most of the new one's letters in the right windows.

part proofs/sieve

import masks
import ./distance { cell, edit_distance }
import ./words { Code, alphabet_size }

const block_size = 512   // Rows are cut into blocks of this many words.
const group_size = 8     // The survivors of this many blocks are collected together.
const blocks_ahead = 12  // Each row is loaded this far ahead.

type Block = [u64; block_size / 64]

// Window j covers the `width` positions that end at j, so those at each end cover fewer letters.
// The rows lie end to end in `blocks`, `stride` apart, so that a search reads memory in order.
pub type Sieve {
  pub readonly length: Size,
  width: Size,
  size: Size = 0,
  stride: Size = 0,
  blocks: List<Block> = [],
  densities: List<F32> = [],  // The share of each row's bits that were set, when it last grew.
  pub readonly words: ProofOnly<List<List<Code>>> = proof_only([]),  // All that were added.
}
  claim @words.size == @size and @size <= @stride * block_size and @width > 0
  claim every number, word in @words { is_entered(@grid(), number, word) }

// A longer word is allowed more edits, which can move its letters further.
pub fn Sieve.new(length: Size) -> Sieve {
  claim result.length == length and result.words.is_empty()

  Sieve { length, width: if length < 8 { 3 } else { 4 } }
}

fn Sieve.windows(self) -> Size { @length + @width - 1 }

// Adds a word, given the code at each position. Words are numbered from 0, in the order in which
// they're added.
pub inline fn Sieve.add(edit self, code_at: fn(Size) -> Code) {
  proved require every position in 0..@length { 1 <= code_at(position) <= alphabet_size }
  claim @length == old @length and @words.size == old @words.size + 1
  claim @words[..old @words.size] == old @words and @words[old @words.size].size == @length
  claim every position in 0..@length { @words[old @words.size][position] == code_at(position) }

  if @size == @stride * block_size { @lengthen_rows() }

  (windows, stride) = (@windows(), @stride)
  (block, lane, bit) = (@size / block_size, @size % block_size / 64, u64(1) << (@size % 64))
  spec before = @blocks
  spec var word: [Code] = []
  for position in 0..@length {
    invariant word.size == position and every at, code in word { code == code_at(at) }
    invariant has_all_bits(@blocks, before)
    invariant every at, code in word { has_letter(@grid(), @size, at, code) }

    code = code_at(position)
    first = (Int(code) - 1) * windows + position
    spec grid = @grid()
    for row in first..first + @width {
      invariant has_all_bits(@blocks, grid.blocks)
      invariant every done in first..row { is_in_row(@blocks, done * stride, @size) }

      @blocks[row * stride + block][lane] |= bit
    }

    spec word = word + [code]
  }

  @words = proof_only(@words + [word])
  @size += 1
}

simd fn Sieve.lengthen_rows(edit self) {
  claim @stride > old @stride and @words == old @words and @length == old @length

  // With an odd stride, the rows' newest blocks don't compete for the same places in the cache.
  (rows, stride) = (alphabet_size * @windows(), (@stride + @stride / 4 + 1) | 1)
  var blocks = List<Block>.filled(rows * stride, [0; 8])
  var densities = List<F32>.filled(rows, 0.0)
  for row in 0..rows {
    invariant every done in 0..row { has_row(blocks, stride, @blocks, @stride, done) }

    filled = @blocks.chunk(row, @stride)
    blocks.chunk(row, stride)[..@stride].copy_from(filled)
    count = filled.sum(block => block.sum(bits => bits.count_ones()))
    densities[row] = F32(count) / F32(max(@size, 1))
  }

  prove every number, word in @words {
    is_entered(Grid { blocks, length: @length, width: @width, stride }, number, word)
  } by {
    stays_entered(@grid(), Grid { ..@grid(), blocks, stride }, number, word)
  }

  (@blocks, @stride, @densities) = (blocks, stride, densities)
}

// Asks whether a word is in either of two rows, given by where they start. They're usually the
// same. `density` is about the share of words that are.
data Probe { first: Size, second: Size, density: F32 }

// A word from `first` on survives if it misses no more than `misses` of the probes.
pub type Plan { probes: List<Probe>, misses: Int, pub readonly first: Size }

const max_misses = 6

// Plans a search for the words from `first` on that may be within `limit` edits of `new`, and
// starts to load what it will read. Returns none if there can't be any.
pub fn Sieve.plan(self, new: [Code], limit: Size, first: Size) -> Plan? {
  claim if result is some(plan) { plan.first == first }
  claim every number, word in @words {
    if number >= first and edit_distance(new, word) <= limit {
      result is some(plan) and @lets_through(plan, number)
    }
  }

  growth = @length - new.size
  if growth.abs() > limit or first >= @size { return none }

  // A letter that survives the edits has moved this far at most, since the rest of the word has to
  // move back, or on, to its own length.
  slack = (limit - growth.abs()) / 2
  (back, forward) = (max(-growth, 0) + slack, max(growth, 0) + slack)

  // Each edit spoils at most one letter of the longer word.
  var misses = limit - max(growth, 0), probes = List<Probe>()
  probes.reserve(new.size)
  for position, code in new {
    invariant every number, word in @words {
      @count_misses(probes, number) + limit - max(growth, 0) - misses
        <= strays(new, word, back, forward, position)
    }

    (from, to) = (max(position - back, 0), min(position + forward, @length - 1))
    if from > to or code > alphabet_size {
      misses -= 1
    } else if @probe(code, from, to) is some(probe) {
      probes.push(probe)
    }
  }

  prove every number, word in @words {
    if edit_distance(new, word) <= limit { @count_misses(probes, number) <= misses }
  } by {
    has_few_strays(new, word, limit, back, forward, new.size, word.size)
  }

  if misses < 0 { return none }
  if misses > max_misses { return Plan { probes: [], misses: 0, first } }
  if @size - first > group_size * block_size { @keep_telling(edit probes, misses) }

  start = first / block_size
  for block in start..min(start + blocks_ahead, @size.ceil_div(block_size)) {
    for probe in probes { @prefetch(probe, block) }
  }

  Plan { probes, misses, first }
}

// Returns none if two windows can't cover the positions, and then every word has to pass.
fn Sieve.probe(self, code: Code, from: Size, to: Size) -> Probe? {
  proved require from <= to < @length
  claim if result is some(probe) {
    every number, word in @words {
      if any at in from..=to { word[at] == code } { @passes(probe, number) }
    }
  }

  if to - from >= 2 * @width { return none }

  base = (Int(code) - 1) * @windows()
  (starting, ending) = (base + from + @width - 1, base + to)
  prove every number, word in @words {
    every at in from..=to {
      if word[at] == code {
        (at >= from + @width or is_in_row(@blocks, starting * @stride, number))
          and (at <= to - @width or is_in_row(@blocks, ending * @stride, number))
      }
    }
  } by {
    is_in_window(@grid(), number, word, at, from + @width - 1)
    is_in_window(@grid(), number, word, at, to)
  }

  if to - from >= @width {
    // The two windows overlap, so the second adds only a few words.
    density = min(@densities[starting] * 1.3, 1.0)
    return Probe { first: starting * @stride, second: ending * @stride, density }
  }

  row = if @densities[ending] < @densities[starting] { ending } else { starting }
  Probe { first: row * @stride, second: row * @stride, density: @densities[row] }
}

// Once only this share of the words is left, comparing them is quicker than reading another row.
const few_enough: F32 = 0.0015

// Keeps only as many of the probes as are worth reading, starting from those that fewest words
// pass. Leaving one out lets more words survive, and can't lose any.
fn Sieve.keep_telling(self, edit probes: List<Probe>, misses: Int) {
  claim every number: Size {
    @count_misses(probes, number) <= @count_misses(old probes, number)
  }

  probes.sort_by(probe => probe.density)

  // `within[n + 1]` estimates the share of words that have missed at most n.
  var within: [F32; max_misses + 2] = [0.0, 1.0, 1.0, 1.0, 1.0, 1.0, 1.0, 1.0]
  for index in 0..probes.size {
    density = probes[index].density
    for n in reverse 1..within.size {
      within[n] = within[n - 1] + density * (within[n] - within[n - 1])
    }

    if within[misses + 1] < few_enough { return probes.truncate(index + 1) }
  }
}

inline fn Sieve.prefetch(self, probe: Probe, block: Size) {
  @blocks.prefetch(probe.first + block)
  @blocks.prefetch(probe.second + block)
}

// Returns the numbers of the words that survive, in order.
pub fn Sieve.sift(self, plan: Plan) -> List<u32> {
  claim every number in result { plan.first <= number < @words.size }
  claim every number in 0..@words.size {
    if @lets_through(plan, number) { result.any(survivor => survivor == number) }
  }

  match plan.misses {
    0 => @scan<1>(plan)
    1 => @scan<2>(plan)
    2 => @scan<3>(plan)
    3 => @scan<4>(plan)
    4 => @scan<5>(plan)
    else => @scan<max_misses + 1>(plan)
  }
}

// Finds the words that miss fewer than `too_many` of the probes.
simd fn Sieve.scan<too_many>(self, plan: Plan) -> List<u32> {
  claim every number in result { plan.first <= number < @size }
  claim every number in plan.first..@size {
    if @count_misses(plan.probes, number) < too_many { result.any(survivor => survivor == number) }
  }

  blocks = @size.ceil_div(block_size)
  var survivors = List<u32>(), passed = [u64(0); 64]
  survivors.reserve(64)
  for start in plan.first / block_size..blocks by group_size {
    invariant every number in plan.first..min(start * block_size, @size) {
      if @count_misses(plan.probes, number) < too_many { survivors.any(kept => kept == number) }
    }

    count = min(group_size, blocks - start)
    for offset in 0..count {
      invariant every number in start * block_size..(start + offset) * block_size {
        if @count_misses(plan.probes, number) < too_many {
          is_set(passed, number - start * block_size)
        }
      }

      block = start + offset
      bits = @test_block<too_many>(plan.probes, block, min(block + blocks_ahead, blocks - 1))
      for k in 0..8 { passed[offset * 8 + k] = bits[k] }
    }

    collect(edit passed, count, start * block_size, plan.first, @size, edit survivors)
  }

  survivors
}

// Sets the bit of each word in a block that misses fewer than `too_many` of the probes.
inline fn Sieve.test_block<too_many>(self, probes: [Probe], block: Size, ahead: Size) -> Block {
  claim @has_those_within(result, block, probes, too_many - 1)

  // A bit of `within[n]` is set while its word has missed at most n probes.
  var within = [[u64.max_value(); 8]; too_many]
  for at, probe in probes {
    invariant every n in 0..too_many { @has_those_within(within[n], block, probes[..at], n) }

    @prefetch(probe, ahead)
    spec before = within
    (one, other) = (@blocks[probe.first + block], @blocks[probe.second + block])
    for n in reverse 1..too_many {
      invariant every m in 0..n { within[m] == before[m] }
      invariant every m in n..too_many { @has_those_within(within[m], block, probes[..=at], m) }

      for k in 0..8 {
        within[n][k] = within[n - 1][k] | (within[n][k] & (one[k] | other[k]))
      }

      proof @applies_probe(within[n], before[n - 1], before[n], block, probes, at, n)
    }

    for k in 0..8 { within[0][k] &= one[k] | other[k] }
    proof @applies_probe(within[0], [0; 8], before[0], block, probes, at, 0)
  }

  within[too_many - 1]
}

// Adds the numbers from `from` up to `to` whose bits are set in the first `count` blocks of
// `passed`. Its first bit is for the number `base`.
inline fn collect(
  edit passed: [u64; 64],
  count: Size,
  base: Size,
  from: Size,
  to: Size,
  edit survivors: List<u32>,
) {
  spec all = old passed

  proved require 1 <= count <= group_size
  claim (old survivors).is_prefix_of(survivors)
  claim every number in survivors[old survivors.size..] { from <= number < to }
  claim every number in max(base, from)..min(base + count * block_size, to) {
    if is_set(all, number - base) { survivors.any(kept => kept == number) }
  }

  // Few words pass, so one mask for the whole group saves many unpredictable branches.
  var busy = masks.bitmask_x64(k => passed[k] != 0) & (u64.max_value() >> (64 - 8 * count))
  while busy != 0 {
    invariant every k in 0..64 { has_bit(busy, k) == (k < 8 * count and passed[k] != 0) }
    invariant every number in max(base, from)..min(base + count * block_size, to) {
      if is_set(all, number - base) {
        is_set(passed, number - base) or survivors.any(kept => kept == number)
      }
    }

    lane = busy.trailing_zeros()
    proof takes_first_bit(passed[lane])
    number = base + lane * 64 + passed[lane].trailing_zeros()
    if from <= number < to { survivors.push(u32(number)) }
    passed[lane] = masks.clear_first_set_bit(passed[lane])
    busy &= ~(u64(Int(passed[lane] == 0)) << lane)
  }
}
