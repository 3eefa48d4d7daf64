// Pairs the parts of two names, in any order, and decides whether the names match.

import graph
import ./likeness { Likeness }

// Says that two parts are alike. They're given by their positions in the new and the stored name.
pub data Link { new: Size, stored: Size, likeness: Likeness }

// These go from the closest to the least close.
pub table Closeness | phrase: Str {
  exact             | "is"
  close             | "is close to"
  partial           | "partly matches"
}

// Two parts have to pair, unless one of the names doesn't have two.
fn pairs_needed(part_count: Size) -> u8 {
  if part_count < 2 { 1 } else { 2 }
}

// Says how well two different names match, or returns none if they don't.
pub fn closeness_of(pairs: [Link], new_count: Size, stored_count: Size) -> Closeness? {
  shorter = min(new_count, stored_count)
  if pairs.size < pairs_needed(shorter) { return none }
  if pairs.all(pair => pair.likeness is :initial) { return none }

  whole_words = pairs.count(pair => pair.likeness is :same | :misspelled(_))
  if whole_words >= 2 and whole_words == shorter { :close } else { :partial }
}

const top_score: u32 = 1000

// Any other link is worth more than two initials, and together with an initial it's worth more than
// any single link. So if some pairing would match, the one with the highest score does.
fn score(likeness: Likeness) -> u32 {
  match likeness {
    :same => top_score
    :misspelled(edits) => top_score - 10 * u32(min(edits, 15))
    :fragment => 800
    :initial => 300
  }
}

// Returns the links with the highest total score that use no part twice. Taking the best link first
// wouldn't do, since it may use up the only partner of another part. No two of `links` may join the
// same two parts.
pub fn best_pairs(links: [Link], new_count: Size, stored_count: Size) -> List<Link> {
  if are_separate(links) { return copy links }

  var costs = List.filled(new_count * stored_count, top_score)
  for link in links {
    costs[link.new * stored_count + link.stored] -= score(link.likeness)
  }

  partners = graph.min_cost_assignment(new_count, stored_count, costs)
  links.filter(link => partners[link.new] == u32(link.stored))
}

// Usually no part has two links, and then there's nothing to choose.
fn are_separate(links: [Link]) -> Bool {
  every i, link in links {
    links[..i].all(other => other.new != link.new and other.stored != link.stored)
  }
}
