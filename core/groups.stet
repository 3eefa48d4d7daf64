// An office's groups of words that may stand for each other, and the search for the stored words
// that they link to a part of a new name.

import ./likeness { Grade, Similar, equivalent_grade }
import ./vocabulary { Entry, Vocabulary }

pub type Groups {
  groups: List<List<Text>> = [],
  by_word: Map<Text, List<Size>> = Map(),  // The positions of the groups that have each word.
}

pub fn Groups.new() -> Groups { Groups {} }

// `words` are as `read_group` gives them.
pub fn Groups.add(edit self, words: [Text]) {
  if @by_word.get(words[0]) is some(known) and known.any(at => @groups[at] == words) { return }

  for word in words { @by_word.get_or_insert(word, []).push(@groups.size) }
  @groups.push(words)
}

// Returns each other word that shares a group with this one, once for each such group.
fn Groups.equivalents_of(self, word: Str) -> List<Text> {
  positions = @by_word.get(word) else return []
  positions.flat_map(at => @groups[at].filter(other => other != word))
}

// Returns the stored words that a group links to `part`. One may come several times.
pub fn Groups.similar_to(self, part: Str, vocabulary: Vocabulary) -> List<Similar> {
  @stored_equivalents(part, vocabulary).map(entry => graded(entry, equivalent_grade))
}

fn Groups.stored_equivalents(self, word: Str, vocabulary: Vocabulary) -> List<Entry> {
  @equivalents_of(word).filter_map(other => vocabulary.find(other))
}

fn graded(entry: Entry, grade: Grade) -> Similar {
  Similar { word: entry.word, number: entry.number, grade }
}
