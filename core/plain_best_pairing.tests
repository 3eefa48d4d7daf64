// One of the two slow searches. It finds the best pairing of two names, and so gives a match's
// closeness and pairs. plain_every_pairing.tests has the other.

import graph
import ./completeness { is_full_word }
import ./distance { plain_distance }
import ./index { Pair }
import ./likeness { Likeness }
import ./names { Name }
import ./pairing { Closeness }
import ./plain_rules { plain_is_half_known, plain_is_other_company, plain_likeness_with }

pub data Comparison { closeness: Closeness, pairs: List<Pair> }

// Returns none if the names don't match.
pub fn plain_compare(new: Name, stored: Name, groups: [List<Text>] = []) -> Comparison? {
  if not plain_is_other_company(new, stored, groups)
      and plain_pairing(new, stored, groups) is some(comparison) {
    return comparison
  }

  pairs = stored.writing.possessors
    .filter(word => new.parts.has(word))
    .map(word => Pair { new: word, stored: word, likeness: :same })
  if pairs.is_empty() { none } else { Comparison { closeness: :partial, pairs } }
}

// How two names would match by their parts, if there were no business words.
pub fn plain_pairing(new: Name, stored: Name, groups: [List<Text>]) -> Comparison? {
  if new.key == stored.key {
    pairs = new.parts.map(part => Pair { new: part, stored: part, likeness: :same })
    return Comparison { closeness: :exact, pairs }
  }

  shorter = min(new.parts.size, stored.parts.size)
  is_linked_by_group = new.parts.any(part => stored.parts.any(other => {
    likeness_of(groups, new, part, stored, other) is some(:equivalent | :near_equivalent)
  }))

  if is_linked_by_group and shorter >= 2 {
    whole =
      plain_pairs(groups, new, stored, u32(1000 * shorter), (_, likeness) => is_whole(likeness))
    if whole.size == shorter { return Comparison { closeness: :close, pairs: whole } }
  }

  pairs = plain_pairs(groups, new, stored, 1000, (_, _) => true)
  if pairs.size < min(shorter, 2) or pairs.all(pair => pair.likeness is :initial) {
    if not plain_is_half_known(stored) { return none }

    enough = plain_pairs(groups, new, stored, 1000, (word, likeness) => {
      is_full_word(word) and likeness is not :initial
    })

    return if enough.is_empty() { none } else { Comparison { closeness: :partial, pairs: enough } }
  }

  whole_words = pairs.count(pair => is_whole(pair.likeness))
  Comparison {
    closeness: if whole_words >= 2 and whole_words == shorter { :close } else { :partial },
    pairs,
  }
}

fn is_whole(likeness: Likeness) -> Bool { likeness is :same | :misspelled(_) | :equivalent }

// Always solves the whole assignment problem, which also settles ties.
fn plain_pairs(
  groups: [List<Text>],
  new_name: Name,
  stored_name: Name,
  unpaired_cost: u32,
  may_pair: fn(Str, Likeness) -> Bool,
) -> List<Pair> {
  (new, stored) = (new_name.parts, stored_name.parts)
  likenesses: List<Likeness?> = new.flat_map(part => stored.map(other => {
    likeness = try likeness_of(groups, new_name, part, stored_name, other)
    if may_pair(other, likeness) { likeness } else { none }
  }))

  if likenesses.all(likeness => likeness is none) { return [] }

  costs = likenesses.map(likeness => cost(likeness, unpaired_cost))
  var pairs = List<Pair>()
  for row, partner in graph.min_cost_assignment(new.size, stored.size, costs) {
    column = partner else continue
    likeness = likenesses[row * stored.size + column] else continue
    pairs.push(Pair { new: new[row], stored: stored[column], likeness })
  }

  pairs
}

fn likeness_of(
  groups: [List<Text>],
  new_name: Name,
  part: Str,
  stored_name: Name,
  stored: Str,
) -> Likeness? {
  match try plain_likeness_with(groups, new_name, part, stored_name, stored) {
    "same" => :same
    "initial" => :initial
    "one is part of the other" => :fragment
    "listed as equivalent" => :equivalent
    "nearly a listed equivalent" => :near_equivalent
    else => :misspelled(plain_distance(part, stored))
  }
}

fn cost(likeness: Likeness?, unpaired_cost: u32) -> u32 {
  match likeness {
    some(:same) => 0
    some(:misspelled(edits)) => 10 * u32(min(edits, 15))
    some(:equivalent) => 160
    some(:fragment) => 200
    some(:near_equivalent) => 210
    some(:initial) => 700
    none => unpaired_cost
  }
}
