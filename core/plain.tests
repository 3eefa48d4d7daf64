// Slow, obvious versions that the tests compare the package with. They call none of the search's
// code.

import ./distance { plain_distance }

// How two folded parts are alike, in the words of README.md, or none if they aren't.
pub fn plain_likeness(first: Str, second: Str) -> Text? {
  a = first.char_list()
  b = second.char_list()
  (short, long) = if a.size <= b.size { (first, second) } else { (second, first) }
  if short.char_count() == 1 and Int(short.char_list()[0]) < 0x1100 {
    return if long.starts_with(short) { "initial" } else { none }
  }

  edits = plain_distance(first, second)
  is_transposed =
    a.size == b.size and (any i in 1..a.size { a[..i - 1] + [a[i], a[i - 1]] + a[i + 1..] == b })

  if edits == 0 { return "same" }
  if short.char_count() == 1 { return none }
  if edits == 1 { return "1 letter change" }
  if 3 * edits <= long.char_count() or is_transposed { return "{edits} letter changes" }
  if short.char_count() >= 3 and (long.starts_with(short) or long.ends_with(short)) {
    return "one is part of the other"
  }

  if long.starts_with(short) { "initial" } else { none }
}

// Whether two lists of folded parts match, by trying every way to choose the pairs.
pub fn plain_parts_match(new: [Text], stored: [Text]) -> Bool {
  for i, a in new {
    for j, b in stored {
      likeness = plain_likeness(a, b) else continue
      if likeness == "initial" { continue }
      if new.size == 1 or stored.size == 1 { return true }

      for k, c in new {
        for l, d in stored {
          if k != i and l != j and plain_likeness(c, d) is not none { return true }
        }
      }
    }
  }

  false
}
