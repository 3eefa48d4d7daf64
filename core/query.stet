// A new name, with all that's needed to link its parts to those of any stored name.

import ./likeness { Grade, likeness_of }
import ./pairing { Link }
import ./postings { Outline }
import ./vocabulary { Similar, Vocabulary }
import ./words { Word, hash_of, irregular, is_regular, is_short, length_of, letters_of, pack }

pub type Query {
  texts: [Text],
  pub readonly parts: List<Word>,             // Those that aren't regular have no number.
  pub readonly similar: List<List<Similar>>,  // For each part.
  outline: Outline,
  clues: List<Clue>,  // The same similar words, as a hash table whose empty slots have the word 0.
}

data Clue { word: Word = 0, part: u32 = 0, grade: Grade = 0 }

pub fn Query.new(texts: [Text], vocabulary: Vocabulary) -> Query {
  from texts

  parts = texts.map(text => pack(text) else irregular(text, 0))
  similar = texts.map(text => {
    var found = List<Similar>()
    vocabulary.add_similar(text, edit found)
    found
  })

  var clues = List.filled(2 << u64(similar.sum(alike => alike.size)).bit_width(), Clue {})
  for part, alike in similar {
    for one in alike {
      var at = home(one.word, clues)
      while clues[at].word != 0 { at = (at + 1) & (clues.size - 1) }
      clues[at] = Clue { word: one.word, part: u32(part), grade: one.grade }
    }
  }

  Query { texts, outline: Outline(parts), parts, similar, clues }
}

fn home(word: Word, clues: [Clue]) -> Size { Int(hash_of(word).mul_high(u64(clues.size))) }

// Replaces `links` with all of those between the new parts and the stored ones.
pub fn Query.link(self, stored_parts: [Word], vocabulary: Vocabulary, edit links: List<Link>) {
  links.clear()
  for stored, word in stored_parts {
    first = links.size
    var at = home(word, @clues)
    while @clues[at].word != 0 {
      clue = @clues[at]
      if clue.word == word {
        links.push(Link { new: clue.part, stored, likeness: likeness_of(clue.grade) })
      }

      at = (at + 1) & (@clues.size - 1)
    }

    if not @outline.may_link_by_initial(word) { continue }

    for new in 0..@parts.size {
      if @links_by_initial(new, word, vocabulary) and links[first..].all(link => link.new != new) {
        links.push(Link { new, stored, likeness: :initial })
      }
    }
  }
}

// Whether one of the two has only one or two letters, and starts the other.
fn Query.links_by_initial(self, new: Size, word: Word, vocabulary: Vocabulary) -> Bool {
  part = @parts[new]
  if not is_short(part) and not is_short(word) { return false }
  if is_regular(part) and is_regular(word) {
    return letters_of(part ^ word, min(length_of(part), length_of(word))) == 0
  }

  text = vocabulary.text_of(word)
  text.starts_with(@texts[new]) or @texts[new].starts_with(text)
}
