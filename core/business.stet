// The words for a line of business, which many unrelated companies have in their names.

import ./likeness { min_fragment_letters }
import ./pairing { Link, closeness_of }
import ./words { Word, pack }

// Unlike titles, these are parts of a name, and full words. Any other part is one of its own.
const business_words = packed_set("""
  apartments associates association authority bank credit department estate financial group
  holdings homes housing insurance investments management mgmt properties property real realty
  rental rentals services union
  """)

fn packed_set(text: Str) -> Set<Word> {
  Set.of(text.words().map(word => pack(word) else panic("a business word has to be packable")))
}

pub fn is_business_word(part: Word) -> Bool { business_words.has(part) }

// Linked words are usually the same, and then one lookup is enough.
fn are_business_words(one: Word, other: Word) -> Bool {
  is_business_word(one) and (other == one or is_business_word(other))
}

fn has_own_part(parts: [Word]) -> Bool { parts.any(part => not is_business_word(part)) }

// Whether each name has an own part, and none of those can pair with anything. `links` has to have
// every link between the two, since one counts even if the best pairing leaves it out.
pub fn share_only_business(new: [Word], stored: [Word], links: [Link]) -> Bool {
  // No close match is lost, however the parts are paired.
  claim every pairs: List<Link> {
    if result and is_pairing(pairs, links) { closeness_of(pairs, new.size, stored.size) != :close }
  } by {
    leaves_own_part(pairs, new, link => link.new)
    leaves_own_part(pairs, stored, link => link.stored)
  }

  // Nor is any match with a name that has no business word.
  claim if result and not links.is_empty() {
    new.any(part => is_business_word(part)) and stored.any(part => is_business_word(part))
  }

  links.all(link => are_business_words(new[link.new], stored[link.stored]))
    and has_own_part(new)
    and has_own_part(stored)
}

// Returns the own parts that two of a name's words spell when they're joined, as "co" and "op" do.
// It leaves out those that one of its parts starts, or is long enough to end, since those can pair.
pub fn joined_words(key: Str, sorted_parts: [Text]) -> Set<Text> {
  pieces = key.words()
    .filter(word => word.char_count() < min_fragment_letters or is_set_aside(word, sorted_parts))

  var joined = Set<Text>()
  for at, start in pieces {
    is_repeat = at > 0 and pieces[at - 1] == start
    if is_repeat or not is_set_aside(start, sorted_parts) { continue }

    for other, end in pieces {
      if other != at { joined.add(start + end) }
    }
  }

  joined.retain(text => not (pack(text) is some(word) and is_business_word(word)))
  joined
}

fn is_set_aside(word: Str, sorted_parts: [Text]) -> Bool {
  sorted_parts.get(sorted_parts.partition_point(part => part < word)) != word
}

spec fn is_pairing(pairs: [Link], links: [Link]) -> Bool {
  pairs.all_distinct(link => link.new)
    and pairs.all_distinct(link => link.stored)
    and every link in pairs { links.has(link) }
}

// Pairs that only use business words can't cover a name that has an own part.
proof fn leaves_own_part(pairs: [Link], parts: [Word], position: fn(Link) -> Int) {
  require pairs.all_distinct(position), parts.any(part => not is_business_word(part))
  require every link in pairs {
    parts.get(position(link)) is some(part) and is_business_word(part)
  }

  claim pairs.size < parts.size

  pigeonhole_in_range(pairs, position, 0, parts.size)
}
