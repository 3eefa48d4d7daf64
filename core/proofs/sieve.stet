// Why the sieve rules out no word that's near enough.

part of sieve

spec fn is_set(bits: [u64], at: Int) -> Bool {
  bits.get(at / 64) is some(some_bits) and has_bit(some_bits, at % 64)
}

// Whether a word's bit is set in the row that begins at `start`.
spec fn is_in_row(blocks: [Block], start: Int, number: Int) -> Bool {
  blocks.get(start + number / block_size) is some(block) and is_set(block, number % block_size)
}

spec fn has_all_bits(blocks: [Block], before: [Block]) -> Bool {
  blocks.size == before.size and every at, block in before {
    every k in 0..8 {
      every bit in 0..64 { has_bit(blocks[at][k], bit) or not has_bit(block[k], bit) }
    }
  }
}

// A sieve's rows, and how they're laid out.
spec data Grid { blocks: List<Block>, length: Int, width: Int, stride: Int }

spec fn Sieve.grid(self) -> Grid {
  Grid { blocks: @blocks, length: @length, width: @width, stride: @stride }
}

spec fn has_letter(grid: Grid, number: Int, position: Int, code: Code) -> Bool {
  first = (code - 1) * (grid.length + grid.width - 1) + position
  1 <= code <= alphabet_size
    and every row in first..first + grid.width { is_in_row(grid.blocks, row * grid.stride, number) }
}

spec fn is_entered(grid: Grid, number: Int, word: [Code]) -> Bool {
  word.size == grid.length and every at, code in word { has_letter(grid, number, at, code) }
}

// Whether `blocks` has a copy of one of the rows of `before`.
spec fn has_row(blocks: [Block], stride: Int, before: [Block], old_stride: Int, row: Int) -> Bool {
  every at in 0..old_stride {
    blocks.get(row * stride + at) == before.get(row * old_stride + at)
  }
}

proof fn stays_entered(before: Grid, grid: Grid, number: Int, word: [Code]) {
  spec windows = grid.length + grid.width - 1

  require is_entered(before, number, word), 0 <= number < before.stride * block_size
  require grid.length == before.length, grid.width == before.width
  require every row in 0..alphabet_size * windows {
    has_row(grid.blocks, grid.stride, before.blocks, before.stride, row)
  }

  claim is_entered(grid, number, word)
}

proof fn is_in_window(grid: Grid, number: Int, word: [Code], at: Int, window: Int) {
  require is_entered(grid, number, word), 0 <= at < word.size

  spec row = (word[at] - 1) * (grid.length + grid.width - 1) + window

  claim if at <= window < at + grid.width { is_in_row(grid.blocks, row * grid.stride, number) }
}

proof fn takes_first_bit(bits: u64) {
  require bits != 0
  claim has_bit(bits, bits.trailing_zeros()) by bits
  claim every k in 0..64 {
    has_bit(masks.clear_first_set_bit(bits), k) == (has_bit(bits, k) and k != bits.trailing_zeros())
  }
}

spec fn Sieve.passes(self, probe: Probe, number: Int) -> Bool {
  is_in_row(@blocks, probe.first, number) or is_in_row(@blocks, probe.second, number)
}

spec fn Sieve.count_misses(self, probes: [Probe], number: Int) -> Int {
  probes.count(probe => not @passes(probe, number))
}

pub spec fn Sieve.lets_through(self, plan: Plan, number: Int) -> Bool {
  number >= plan.first and @count_misses(plan.probes, number) <= plan.misses <= max_misses
}

spec fn Sieve.has_those_within(
  self,
  bits: Block,
  block: Int,
  probes: [Probe],
  misses: Int,
) -> Bool {
  every number in block * block_size..(block + 1) * block_size {
    if @count_misses(probes, number) <= misses { is_set(bits, number % block_size) }
  }
}

proof fn Sieve.applies_probe(
  self,
  bits: Block,
  fewer: Block,
  before: Block,
  block: Size,
  probes: [Probe],
  at: Size,
  misses: Int,
) {
  require at < probes.size
  require probes[at].first + block < @blocks.size, probes[at].second + block < @blocks.size
  require @has_those_within(fewer, block, probes[..at], misses - 1)
  require @has_those_within(before, block, probes[..at], misses)

  spec one = @blocks[probes[at].first + block]
  spec other = @blocks[probes[at].second + block]

  require every k in 0..8 { bits[k] == fewer[k] | (before[k] & (one[k] | other[k])) }

  claim @has_those_within(bits, block, probes[..=at], misses)

  prove every number in block * block_size..(block + 1) * block_size {
    if @count_misses(probes[..=at], number) <= misses { is_set(bits, number % block_size) }
  }
}

// How many of the first `count` letters of `new` aren't in `word`, at or near the same position.
spec fn strays(new: [Code], word: [Code], back: Int, forward: Int, count: Int) -> Int {
  decreases max(count, 0)
  claim 0 <= result <= max(count, 0)

  if count <= 0 { return 0 }

  last = count - 1
  is_near = any at, code in word {
    last - back <= at <= last + forward and new.get(last) == code
  }

  strays(new, word, back, forward, last) + Int(not is_near)
}

// Follows the fewest edits back from a cell. They never leave the band that's `back` and `forward`
// of the diagonal, and each letter of `new` that they don't keep costs one.
proof fn has_few_strays(
  new: [Code],
  word: [Code],
  limit: Int,
  back: Int,
  forward: Int,
  i: Int,
  j: Int,
) {
  spec growth = word.size - new.size

  require 0 <= i <= new.size, 0 <= j <= word.size
  require 2 * back + growth + 1 >= limit, 2 * forward - growth + 1 >= limit
  decreases i + j

  claim if cell(new, word, i, j) + (growth - (j - i)).abs() <= limit {
    strays(new, word, back, forward, i) <= cell(new, word, i, j) - max(j - i, 0)
  }

  if i > 0 and j > 0 {
    has_few_strays(new, word, limit, back, forward, i - 1, j - 1)
    has_few_strays(new, word, limit, back, forward, i - 1, j)
    has_few_strays(new, word, limit, back, forward, i, j - 1)
  }
}
