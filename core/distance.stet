// What an edit distance is, and the plain version that works one out. It's what the vector routines
// and the sieve are proved against. The search only calls it for a slip of a letter such as ß.

// The fewest letters that have to be inserted, removed or replaced to turn `a` into `b`.
pub spec fn edit_distance<T: Exact>(a: [T], b: [T]) -> Int { cell(a, b, a.size, b.size) }

// The textbook table, which has the distance from the first `i` letters of `a` to the first `j` of
// `b`.
pub spec fn cell<T: Exact>(a: [T], b: [T], i: Int, j: Int) -> Int {
  decreases max(i, 0) + max(j, 0)
  claim if 0 <= i <= a.size and 0 <= j <= b.size { (i - j).abs() <= result <= max(i, j) }

  if not (0 < i <= a.size and 0 < j <= b.size) { return i + j }

  replaced = cell(a, b, i - 1, j - 1) + Int(a[i - 1] != b[j - 1])
  min(replaced, min(cell(a, b, i - 1, j), cell(a, b, i, j - 1)) + 1)
}

// Fills in that table one row at a time.
pub fn plain_distance(first: Str, second: Str) -> Int {
  claim result == edit_distance(first.chars.remaining(), second.chars.remaining())

  a = first.char_list()
  b = second.char_list()
  var above = List.filled_by(b.size + 1, j => Int(j))
  for i in 0..a.size {
    invariant above.size == b.size + 1 and every at, edits in above { edits == cell(a, b, i, at) }

    var row: List<Int> = [i + 1]
    for j in 0..b.size {
      replaced = above[j] + if a[i] == b[j] { 0 } else { 1 }
      row.push(min(replaced, min(above[j + 1], row[j]) + 1))
    }

    above = row
  }

  above[b.size]
}

// Myers's algorithm keeps only the steps from each cell to the one below it, and the one after it.
pub spec fn step_down<T: Exact>(a: [T], b: [T], i: Int, j: Int) -> Int {
  cell(a, b, i + 1, j) - cell(a, b, i, j)
}

pub spec fn step_across<T: Exact>(a: [T], b: [T], i: Int, j: Int) -> Int {
  cell(a, b, i, j + 1) - cell(a, b, i, j)
}

// The step along the far side of a square of four cells, from the two that leave its first corner.
pub spec fn far_step(is_same: Bool, parallel: Int, other: Int) -> Int {
  min(Int(not is_same), min(parallel, other) + 1) - other
}

pub proof fn crosses_square<T: Exact>(a: [T], b: [T], i: Int, j: Int) {
  spec down = step_down(a, b, i, j)
  spec across = step_across(a, b, i, j)

  require 0 <= i < a.size, 0 <= j < b.size

  claim step_down(a, b, i, j + 1) == far_step(a[i] == b[j], down, across)
  claim step_across(a, b, i + 1, j) == far_step(a[i] == b[j], across, down)
}

pub proof fn is_symmetric<T: Exact>(a: [T], b: [T], i: Int, j: Int) {
  decreases max(i, 0) + max(j, 0)
  claim cell(a, b, i, j) == cell(b, a, j, i)

  if i > 0 and j > 0 {
    is_symmetric(a, b, i - 1, j - 1)
    is_symmetric(a, b, i - 1, j)
    is_symmetric(a, b, i, j - 1)
  }
}

// Words can be written in codes. If letters that are the same get the same code, no distance grows.
pub proof fn recodes<T: Exact, C: Exact>(a: [T], b: [T], x: [C], y: [C], i: Int, j: Int) {
  require a.size == x.size, b.size == y.size
  require every p in 0..a.size {
    every q in 0..b.size { a[p] != b[q] or x[p] == y[q] }
  }

  decreases max(i, 0) + max(j, 0)
  claim cell(x, y, i, j) <= cell(a, b, i, j)

  if i > 0 and j > 0 {
    recodes(a, b, x, y, i - 1, j - 1)
    recodes(a, b, x, y, i - 1, j)
    recodes(a, b, x, y, i, j - 1)
  }
}

// The table's rule also holds of the first letters.
proof fn drops_first<T: Exact>(a: [T], b: [T], i: Int, j: Int) {
  require 0 < i <= a.size, 0 < j <= b.size
  decreases i + j
  claim cell(a, b, i, j) == min(
    cell(a[1..], b[1..], i - 1, j - 1) + Int(a[0] != b[0]),
    min(cell(a[1..], b, i - 1, j), cell(a, b[1..], i, j - 1)) + 1,
  )

  if i > 1 { drops_first(a, b, i - 1, j) }
  if j > 1 { drops_first(a, b, i, j - 1) }
  if i > 1 and j > 1 { drops_first(a, b, i - 1, j - 1) }
}

pub proof fn reads_backward<T: Exact>(a: [T], b: [T], i: Int, j: Int) {
  spec end = a[a.size - i..]
  spec other_end = b[b.size - j..]

  require 0 <= i <= a.size, 0 <= j <= b.size
  decreases i + j

  claim cell(a.reversed(), b.reversed(), i, j) == edit_distance(end, other_end)

  if i > 0 and j > 0 {
    reads_backward(a, b, i - 1, j - 1)
    reads_backward(a, b, i - 1, j)
    reads_backward(a, b, i, j - 1)
    drops_first(end, other_end, i, j)
  }
}

// A word that's inside another is no further from it than their lengths are.
pub proof fn lines_up<T: Exact>(a: [T], b: [T], shift: Int, i: Int, j: Int) {
  require 0 <= i <= a.size, shift >= 0, i + shift <= j <= b.size
  require every p in 0..i { a[p] == b[p + shift] }
  decreases i + j
  claim cell(a, b, i, j) == j - i

  if i > 0 {
    lines_up(a, b, shift, if j == i + shift { i - 1 } else { i }, j - 1)
  }
}

pub proof fn shares_no_letter<T: Exact>(a: [T], b: [T], i: Int, j: Int) {
  require 0 <= i <= a.size, 0 <= j <= b.size, every letter in a { not b.has(letter) }
  decreases i + j
  claim cell(a, b, i, j) == max(i, j)

  if i > 0 and j > 0 {
    shares_no_letter(a, b, i - 1, j - 1)
    shares_no_letter(a, b, i - 1, j)
    shares_no_letter(a, b, i, j - 1)
  }
}
