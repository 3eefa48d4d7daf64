// The stored words that are one slip from each of some listed words. The lists are kept up to date
// as words are stored, so a check needn't search the vocabulary for each word of a group.

import ./likeness { are_one_slip_apart }
import ./lexicon { Edge }
import ./vocabulary { Entry, Vocabulary }
import ./words { hash_of }

pub type SlipLists {
  lists: Map<Text, List<Entry>> = Map(),
  by_half: Map<u64, List<Size>> = Map(),  // Positions in `lists`, by `half_key`.
}

// A slip from a shorter word is too often another name, as Tim is from Jim.
const min_letters = 5

pub fn SlipLists.new() -> SlipLists { SlipLists {} }

// Starts a list for this word, unless it has one or is too short.
pub fn SlipLists.add_listed(edit self, word: Str, vocabulary: Vocabulary) {
  letters = word.char_list()
  if letters.size < min_letters or @lists.has(word) { return }

  for edge in Edge.all {
    @by_half.get_or_insert(half_key(letters, letters.size, edge), []).push(@lists.size)
  }

  @lists[word] = vocabulary.similar_to(word)
    .filter(one => are_one_slip_apart(letters, vocabulary.text_of(one.word).char_list()))
    .map(one => Entry { word: one.word, number: one.number })
}

// This has to be called for each word that the vocabulary gains.
pub fn SlipLists.add_stored(edit self, entry: Entry, vocabulary: Vocabulary) {
  if @lists.is_empty() { return }

  for listed in @listed_near(vocabulary.text_of(entry.word)) { @lists[listed].push(entry) }
}

// Returns the stored words that are one slip from a listed one.
pub fn SlipLists.stored_near(self, listed: Str) -> [Entry] { @lists.get(listed) else [] }

// Returns the listed words that are one slip from this one.
pub fn SlipLists.listed_near(self, word: Str) -> List<Text> {
  var found = List<Text>()
  letters = word.char_list()
  for length in max(letters.size - 1, min_letters)..=letters.size + 1 {
    for edge in Edge.all {
      positions = @by_half.get(half_key(letters, length, edge)) else continue
      for at in positions {
        listed = @lists.key_at(at)
        if are_one_slip_apart(letters, listed.char_list()) { found.push_unique(listed) }
      }
    }
  }

  found
}

// A hash of just under half of a listed word of this length. There's a letter between the halves,
// so even a transposition leaves one of them as it was.
fn half_key(letters: [Char], length: Size, edge: Edge) -> u64 {
  size = (length - 1) / 2
  half = if edge is :start { letters.first_items(size) } else { letters.last_items(size) }
  var key = hash_of(u64(2 * length + Int(edge)))
  for letter in half { key = hash_of(key ^ u64(Int(letter))) }
  key
}
