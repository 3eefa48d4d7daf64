// Slow, obvious versions that the tests compare the package with. They call none of its code.

// The textbook table of edit distances, filled in one row at a time.
pub fn plain_distance(first: Str, second: Str) -> Int {
  a = first.char_list()
  b = second.char_list()
  var above = List.filled_by(b.size + 1, j => Int(j))
  for i in 0..a.size {
    var row: List<Int> = [i + 1]
    for j in 0..b.size {
      replaced = above[j] + if a[i] == b[j] { 0 } else { 1 }
      row.push(min(replaced, min(above[j + 1], row[j]) + 1))
    }

    above = row
  }

  above[b.size]
}

test plain_distance {
  "", ""              => 0
  "", "ann"           => 3
  "kitten", "sitting" => 3
  "john", "jhon"      => 2
  "иван", "иоанн"     => 2
}
