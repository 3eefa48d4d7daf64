// The plain version of a search, which compares a new name with one stored name at a time.

import graph
import ./distance { plain_distance }
import ./index { Pair }
import ./likeness { Likeness }
import ./names { Name, is_full_word }
import ./pairing { Closeness }
import ./plain { plain_is_half_known, plain_likeness_in }

pub data Comparison { closeness: Closeness, pairs: List<Pair> }

// Returns none if the names don't match.
pub fn plain_compare(new: Name, stored: Name) -> Comparison? {
  if new.key == stored.key {
    pairs = new.parts.map(part => Pair { new: part, stored: part, likeness: :same })
    return Comparison { closeness: :exact, pairs }
  }

  pairs = plain_pairs(new, stored, (_, _) => true)
  shorter = min(new.parts.size, stored.parts.size)
  if pairs.size < min(shorter, 2) or pairs.all(pair => pair.likeness is :initial) {
    if not plain_is_half_known(stored) { return none }

    enough =
      plain_pairs(new, stored, (word, likeness) => is_full_word(word) and likeness is not :initial)
    return if enough.is_empty() { none } else { Comparison { closeness: :partial, pairs: enough } }
  }

  whole_words = pairs.count(pair => pair.likeness is :same | :misspelled(_))
  Comparison {
    closeness: if whole_words >= 2 and whole_words == shorter { :close } else { :partial },
    pairs,
  }
}

// Always solves the whole assignment problem, which also settles ties.
fn plain_pairs(
  new_name: Name,
  stored_name: Name,
  may_pair: fn(Str, Likeness) -> Bool,
) -> List<Pair> {
  (new, stored) = (new_name.parts, stored_name.parts)
  likenesses: List<Likeness?> = new.flat_map(part => stored.map(other => {
    likeness = try likeness_of(new_name, part, stored_name, other)
    if may_pair(other, likeness) { likeness } else { none }
  }))

  if likenesses.all(likeness => likeness is none) { return [] }

  costs = likenesses.map(likeness => cost(likeness))
  var pairs = List<Pair>()
  for row, partner in graph.min_cost_assignment(new.size, stored.size, costs) {
    column = partner else continue
    likeness = likenesses[row * stored.size + column] else continue
    pairs.push(Pair { new: new[row], stored: stored[column], likeness })
  }

  pairs
}

fn likeness_of(new_name: Name, part: Str, stored_name: Name, stored: Str) -> Likeness? {
  match try plain_likeness_in(new_name, part, stored_name, stored) {
    "same" => :same
    "initial" => :initial
    "one is part of the other" => :fragment
    else => :misspelled(plain_distance(part, stored))
  }
}

fn cost(likeness: Likeness?) -> u32 {
  match likeness {
    some(:same) => 0
    some(:misspelled(edits)) => 10 * u32(min(edits, 15))
    some(:equivalent) => 160
    some(:fragment) => 200
    some(:near_equivalent) => 210
    some(:initial) => 700
    none => 1000
  }
}
