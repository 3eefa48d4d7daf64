// An office's groups of words that may stand for each other, and the search for the stored words
// that they link to a part of a new name.

import ./likeness { Grade, Similar, equivalent_grade, near_equivalent_grade }
import ./slip_lists { SlipLists }
import ./vocabulary { Entry, Vocabulary }

pub type Groups {
  groups: List<List<Text>> = [],
  by_word: Map<Text, List<Size>> = Map(),  // The positions of the groups that have each word.
  slip_lists: SlipLists = SlipLists.new(),
}
  claim every word, positions in @by_word {
    every at in positions { @groups.get(at) is some(group) and group.has(word) }
  }

  claim every at, group in @groups {
    every word in group { is_filed(@by_word, word, at) }
  }

spec fn is_filed(by_word: Map<Text, List<Size>>, word: Str, at: Int) -> Bool {
  by_word.get(word) is some(positions) and positions.any(one => one == at)
}

spec fn Groups.has_both(self, word: Str, other: Str) -> Bool {
  any group in @groups { group.has(word) and group.has(other) }
}

pub fn Groups.new() -> Groups { Groups {} }

// `words` are as `read_group` gives them.
pub fn Groups.add(edit self, words: [Text], vocabulary: Vocabulary) {
  // No group is lost, and groups don't chain.
  claim every word: Text, other: Text {
    @has_both(word, other)
      == ((old self).has_both(word, other) or (words.has(word) and words.has(other)))
  }

  if @by_word.get(words[0]) is some(known) and known.any(at => @groups[at] == words) { return }

  for count, word in words {
    invariant every done in words[..count] { is_filed(@by_word, done, @groups.size) }
    invariant every at, group in @groups {
      every other in group { is_filed(@by_word, other, at) }
    }

    @by_word.get_or_insert(word, []).push(@groups.size)
  }

  @groups.push(words)
  for word in words { @slip_lists.add_listed(word, vocabulary) }
}

// This has to be called for each word that the vocabulary gains.
pub fn Groups.add_stored(edit self, entry: Entry, vocabulary: Vocabulary) {
  @slip_lists.add_stored(entry, vocabulary)
}

// Returns each other word that shares a group with this one, once for each such group.
fn Groups.equivalents_of(self, word: Str) -> List<Text> {
  claim every other: Text {
    result.has(other) == (other != word and @has_both(word, other))
  }

  positions = @by_word.get(word) else return []
  positions.flat_map(at => @groups[at].filter(other => other != word))
}

// Returns the stored words that a group links to `part`. One may come several times.
pub fn Groups.similar_to(self, part: Str, vocabulary: Vocabulary) -> List<Similar> {
  var found = List<Similar>()
  if @groups.is_empty() { return found }

  for other in @equivalents_of(part) {
    if vocabulary.find(other) is some(entry) { found.push(graded(entry, equivalent_grade)) }
    for entry in @slip_lists.stored_near(other) { found.push(graded(entry, near_equivalent_grade)) }
  }

  // If the slip is in the new part, the stored word can't have one too.
  for listed in @slip_lists.listed_near(part) {
    for other in @equivalents_of(listed) {
      if vocabulary.find(other) is some(entry) { found.push(graded(entry, near_equivalent_grade)) }
    }
  }

  found
}

fn graded(entry: Entry, grade: Grade) -> Similar {
  Similar { word: entry.word, number: entry.number, grade }
}
