import sim
import ./samples { any_name }
import ./splitting { split }
import ./word_lists { particles, placeholders }

test "the table folds Latin letters as Unicode does, whatever is next to them" {
  latin = List
    .filled_by(latin_folds.size, code => Char.of(u32(code)) else panic("not a character"))
    .filter(letter => latin_fold(letter) is not none)

  for letter in latin {
    written = latin.map(other => "{letter}{other}").join("")
    expect fold_latin(written) == fold_any(written)
  }
}

test "folding a piece at a time gives the words that folding the whole would" (text: Text) {
  edges: List<Text> = [
    "\u{301}",
    "\u{338}",
    "\u{345}",
    "\u{1161}",
    "\u{3099}",
    "\u{a8}",
    "Σ",
    "ᄀ",
    "か",
    "й",
  ]
  written = "{text} {sim.one_of(edges)}{any_name()}{sim.one_of(edges)} {sim.one_of(edges)}"
  expect split(fold(written)) == split(fold_any(written))
}

// An entry such as "señor" would never be recognized, since names are folded first.
test "each listed word is written as it's compared" {
  for word in titles.union(particles).union(placeholders) { expect split(fold(word)) == [[word]] }
}
