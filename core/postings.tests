import random
import sim
import ./plain_rules { may_stand_for }
import ./vocabulary { Vocabulary }

// Names that are filed as the index files them. A name's id is its position times `spacing`.
type Filed {
  names: List<List<Text>>,
  spacing: Size,
  entries: Map<Text, Entry> = Map(),
  postings: Postings = Postings.new(),
}

fn Filed.new(names: [List<Text>], spacing: Size = 1) -> Filed {
  var filed = Filed { names: copy names, spacing }, vocabulary = Vocabulary.new()
  for at, name in names {
    entries = name.map(text => vocabulary.add(text))
    outline = Outline(entries.map(entry => entry.word))
    for part, entry in entries {
      filed.entries[name[part]] = entry
      _ = filed.postings.add(entry, u32(at * spacing), outline)
    }
  }

  filed
}

// Returns the positions of the candidates, if each new part is like the words in its list.
fn Filed.candidates(self, new: [Text], alike: [List<Text>]) -> List<Int> {
  var vocabulary = Vocabulary.new()
  parts = new.map(text => vocabulary.add(text).word)
  similar = alike.map(texts => texts.filter_map(text => {
    entry = try @entries.get(text)
    Similar { word: entry.word, number: entry.number, grade: 0 }
  }))

  @postings.candidates(parts, similar, @names.size * @spacing).map(id => Int(id) / @spacing)
}

fn is_initial_of(short: Str, long: Str) -> Bool {
  (short.char_count() <= 2 and long.starts_with(short)) or may_stand_for(short, long)
}

// README.md's rule for a match, by trying every two pairs.
fn plain_matches(new: [Text], alike: [List<Text>], stored: [Text]) -> Bool {
  for i in 0..new.size {
    for j, word in stored {
      if not alike[i].has(word) { continue }
      if new.size == 1 or stored.size == 1 { return true }

      for k, part in new {
        for l, other in stored {
          does_pair =
            alike[k].has(other) or is_initial_of(part, other) or is_initial_of(other, part)
          if k != i and l != j and does_pair { return true }
        }
      }
    }
  }

  false
}

// Returns how many candidates don't match.
fn Filed.expect_no_loss(self, new: [Text], alike: [List<Text>]) -> Int {
  found = @candidates(new, alike)
  expect found == Set.of(found).keys().sorted()
  expect found.all(at => @names[at].any(word => alike.any(texts => texts.has(word))))

  expected =
    List.filled_by(@names.size, at => Int(at)).filter(at => plain_matches(new, alike, @names[at]))
  kept = Set.of(found)
  expect expected.filter(at => not kept.has(at)) == []
  found.size - expected.size
}

fn words_of(name: Str) -> List<Text> { name.words().map(word => copy word) }

// Each word is only like itself here.
fn is_candidate(new: Str, stored: Str) -> Bool {
  parts = words_of(new)
  Filed([words_of(stored)]).candidates(parts, parts.map(part => [part])) == [0]
}

test is_candidate {
  "ana diaz", "ana diaz ruiz" => true
  "ana", "ana diaz"           => true
  "ana diaz", "diaz"          => true
  "z diaz", "diaz zoe"        => true
  "zoe diaz", "diaz zo"       => true
  "d diaz", "dan diaz"        => true
  "dan diaz", "d diaz"        => true
  "ana diaz", "a b diaz"      => true
  "и diaz", "diaz иван"       => true
  "иван diaz", "diaz и"       => true
  "ana diaz", "ann diaz"      => false
  "ana diaz", "b diaz"        => false
  "d diaz", "ana diaz"        => false
  "ana diaz", "eva ruiz"      => false
  "a diaz", "ana ruiz"        => false
  "", "ana"                   => false
}

const pool: List<Text> = [
  "a", "an", "ana", "ann", "b", "bo", "bob", "z", "zoe", "diaz", "ruiz", "lee", "3m", "3", "и",
  "иван", "王", "wolfeschlegelstein", "aj", "dbr", "вера", "ввп",
]

fn any_texts(most: Size) -> List<Text> {
  Set.of(List.filled_by(1 + Sim.below(most), _ => sim.one_of(pool))).keys()
}

// Ids that are far apart share their marks, as they would in a large register.
test "no name that matches is lost, whatever words are alike" (_run: u32) {
  filed = Filed(List.filled_by(40, _ => any_texts(5)), spacing: sim.one_of([1, 63, 4096, 1 << 24]))
  for _ in 0..5 {
    new = any_texts(4)
    _ = filed.expect_no_loss(new, new.map(_ => any_texts(3)[Sim.below(2)..].map(text => text)))
  }
}

test "in a large register, none is lost and most of the others are dropped" {
  var rng = random.new(1)
  given: List<Text> = ["ana", "eva", "ivo", "a", "e"]
  names: List<List<Text>> = List.filled_by(20_000, at => {
    family: Text = if at % 1000 == 0 { "ruiz" } else if at % 3 == 0 { "diaz" } else { "lee" }
    [given[rng.below(given.size)], family]
  })

  // A rare word gets few marks, and two common ones get a mark for each name.
  filed = Filed(names)
  expect filed.expect_no_loss(["ivo", "ruiz"], [["ivo"], ["ruiz"]]) < 40
  expect filed.expect_no_loss(["ana", "diaz"], [["ana", "eva"], ["diaz"]]) == 0
  expect filed.expect_no_loss(["e", "lee"], [[], ["lee"]]) == 0
}
