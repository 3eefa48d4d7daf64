// The words for a line of business, which many unrelated companies have in their names.

import ./pairing { Link }
import ./words { Word, pack }

// Unlike titles, these are parts of a name, and full words. Any other part is one of its own.
const business_words = packed_set("""
  apartments associates association authority bank credit department estate financial group
  holdings homes housing insurance investments management mgmt properties property real realty
  rental rentals services union
  """)

fn packed_set(text: Str) -> Set<Word> {
  Set.of(text.words().map(word => pack(word) else panic("a business word has to be regular")))
}

pub fn is_business_word(part: Word) -> Bool { business_words.has(part) }

fn has_own_part(parts: [Word]) -> Bool { parts.any(part => not is_business_word(part)) }

// Whether each name has an own part, and none of those can pair with anything. `links` has to have
// every link between the two, since one counts even if the best pairing leaves it out.
pub fn share_only_business(new: [Word], stored: [Word], links: [Link]) -> Bool {
  links.all(link => is_business_word(new[link.new]) and is_business_word(stored[link.stored]))
    and has_own_part(new)
    and has_own_part(stored)
}
