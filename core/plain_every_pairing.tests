// One of the two slow searches. It only says whether two names match, and needs no scores or
// assignment to do so. plain_best_pairing.tests has the other.

import ./completeness { is_full_word }
import ./names { Name }
import ./plain_rules { plain_is_half_known, plain_is_other_company, plain_likeness_with }

// Whether two names match, by trying every way to choose the pairs.
pub fn plain_names_match(new_name: Name, stored_name: Name, groups: [List<Text>] = []) -> Bool {
  if new_name.key == stored_name.key { return true }
  if stored_name.writing.possessors.any(word => new_name.parts.has(word)) { return true }
  if plain_is_other_company(new_name, stored_name, groups) { return false }

  (new, stored) = (new_name.parts, stored_name.parts)
  for i, a in new {
    for j, b in stored {
      likeness = plain_likeness_with(groups, new_name, a, stored_name, b) else continue
      if likeness == "initial" { continue }
      if new.size == 1 or stored.size == 1 { return true }
      if is_full_word(b) and plain_is_half_known(stored_name) { return true }

      for k, c in new {
        for l, d in stored {
          if k != i
              and l != j
              and plain_likeness_with(groups, new_name, c, stored_name, d) is not none {
            return true
          }
        }
      }
    }
  }

  false
}
