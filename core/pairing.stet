// Pairs the parts of two names, in any order, and decides whether the names match.

import graph
import ./likeness { Likeness }

// Says that two parts are alike. They're given by their positions in the new and the stored name.
pub data Link { new: Size, stored: Size, likeness: Likeness }

// These go from the closest to the least close.
pub table Closeness | phrase: Str {
  exact             | "is"
  close             | "is close to"
  partial           | "partly matches"
}

// Two parts have to pair, unless one of the names doesn't have two.
fn pairs_needed(part_count: Size) -> u8 {
  if part_count < 2 { 1 } else { 2 }
}

// Says how well two different names match, or returns none if they don't.
pub fn closeness_of(pairs: [Link], new_count: Size, stored_count: Size) -> Closeness? {
  shorter = min(new_count, stored_count)
  if pairs.size < pairs_needed(shorter) { return none }
  if pairs.all(pair => pair.likeness is :initial) { return none }

  whole_words = pairs.count(pair => joins_whole_words(pair))
  if whole_words >= 2 and whole_words == shorter { :close } else { :partial }
}

fn joins_whole_words(link: Link) -> Bool { link.likeness is :same | :misspelled(_) | :equivalent }

const top_score: u32 = 1000

// Any other link is worth more than two initials, and together with an initial it's worth more than
// any single link. So if some pairing would match, the one with the highest score does.
fn score(likeness: Likeness) -> u32 {
  match likeness {
    :same => top_score
    :misspelled(edits) => top_score - 10 * u32(min(edits, 15))
    :equivalent => 840
    :fragment => 800
    :near_equivalent => 790
    :initial => 300
  }
}

// Keeps the links with the highest total score that use no part twice, in the order of their new
// parts. Taking the best link first wouldn't do, since it may use up the only partner of another
// part. No two of `links` may join the same two parts.
//
// If some link goes through a group, a pairing that's close comes before any that isn't. Otherwise
// adding a group could raise a partial pairing's score above that of a close one.
pub fn keep_best_pairs(edit links: List<Link>, new_count: Size, stored_count: Size) {
  if not are_separate(links) {
    if links.any(link => link.likeness is :equivalent | :near_equivalent)
        and best_close_pairs(links, new_count, stored_count) is some(pairs) {
      links = pairs
    } else if not keep_clear_winners(edit links) {
      keep_assigned(edit links, new_count, stored_count)
    }
  }

  for sorted in 1..links.size {
    for at in reverse 0..sorted {
      if links[at].new < links[at + 1].new { break }
      links.swap(at, at + 1)
    }
  }
}

// Returns none if no pairing is close.
fn best_close_pairs(links: [Link], new_count: Size, stored_count: Size) -> List<Link>? {
  shorter = min(new_count, stored_count)
  var pairs = links.filter(link => joins_whole_words(link))
  if pairs.size < shorter { return none }

  // No gain in the other scores can make up for a part that's left out.
  keep_assigned(edit pairs, new_count, stored_count, unpaired_cost: top_score * u32(shorter))
  if closeness_of(pairs, new_count, stored_count) == :close { pairs } else { none }
}

fn are_rivals(one: Link, other: Link) -> Bool {
  (one.new == other.new) | (one.stored == other.stored)
}

// Usually no part has two links, and then there's nothing to choose.
fn are_separate(links: [Link]) -> Bool {
  every i, link in links { links[..i].all(other => not are_rivals(link, other)) }
}

// With more links than this, it's quicker to solve the assignment problem.
const few_links = 16

// A link is in every best pairing if it's worth more than any two that it keeps out. If such links
// settle the whole pairing, this keeps them. Otherwise it returns false, and changes nothing.
fn keep_clear_winners(edit links: List<Link>) -> Bool {
  if links.size > few_links { return false }

  var left = (u32(1) << links.size) - 1, winners: u32 = 0
  while left != 0 {
    (winner, beaten) = clear_winner(links, left) else return false
    winners |= 1 << winner
    left &= ~beaten
  }

  var count = 0
  for at in 0..links.size {
    links[count] = links[at]
    count += Int((winners >> at) & 1)
  }

  links.truncate(count)
  true
}

// Among the links whose bits are set in `left`, finds a winner, and the bits of it and its rivals.
fn clear_winner(links: [Link], left: u32) -> (Size, u32)? {
  for at, link in links {
    if (left >> at) & 1 == 0 { continue }

    var same_new: u32 = 0, same_stored: u32 = 0, beaten: u32 = 0
    for other_at, other in links {
      worth = if other_at != at and (left >> other_at) & 1 == 1 { score(other.likeness) } else { 0 }
      same_new = max(same_new, if other.new == link.new { worth } else { 0 })
      same_stored = max(same_stored, if other.stored == link.stored { worth } else { 0 })
      beaten |= u32(Int(are_rivals(link, other))) << other_at
    }

    if score(link.likeness) > same_new + same_stored { return (at, beaten) }
  }

  none
}

fn keep_assigned(
  edit links: List<Link>,
  new_count: Size,
  stored_count: Size,
  unpaired_cost: u32 = top_score,
) {
  var costs = List.filled(new_count * stored_count, unpaired_cost)
  for link in links {
    costs[link.new * stored_count + link.stored] = top_score - score(link.likeness)
  }

  partners = graph.min_cost_assignment(new_count, stored_count, costs)
  links.retain(link => partners[link.new] == u32(link.stored))
}
