// Which names have each word, and the search for the names that may match a new one.
//
// A match needs a link that's more than an initial, and usually a second link. So only the names of
// similar words are visited, and each is kept if a second similar word leads to it too, or if the
// first letters of its other parts allow a link by an initial.

import sorted/numbers
import ./id_lists { IdLists, Item }
import ./likeness { Similar }
import ./vocabulary { Entry }
import ./words { Word, code_at, is_short, section_of, sections }

// Names are numbered from 0, in the order in which they were first added.
pub type NameId = u32

// The id of a name that has some word. The detail describes the rest of the name. Its bottom five
// bits are the code that its short part starts with, or 0 if it has none, and those above have a
// bit for the code that each of its parts starts with.
type Posting = Item

// In place of a short part's code, this keeps a name whatever the new one is. It's for a name with
// several short parts, or with no other part at all.
const always_kept = 31

pub type Postings { by_section: List<IdLists> }

pub fn Postings.new() -> Postings {
  Postings { by_section: List.filled(sections, IdLists.new()) }
}

// The codes that some parts start with, as bits.
type Starts { once: u32 = 0, twice: u32 = 0 }

fn Starts.add(edit self, bit: u32) {
  @twice |= @once & bit
  @once |= bit
}

fn Starts.without(self, bit: u32) -> u32 { @twice | (@once & ~bit) }

// How the parts of a name start, and how its short parts do.
pub type Outline { all: Starts = Starts {}, short: Starts = Starts {} }

fn start_of(word: Word) -> u32 { u32(1) << code_at(word, 0) }

fn short_start_of(word: Word) -> u32 { u32(Int(is_short(word))) << code_at(word, 0) }

pub fn Outline.new(parts: [Word]) -> Outline {
  var outline = Outline {}
  for word in parts {
    outline.all.add(start_of(word))
    outline.short.add(short_start_of(word))
  }

  outline
}

// Whether a word starts as one of the parts does, and one of the two may be short.
pub fn Outline.may_link_by_initial(self, word: Word) -> Bool {
  (@short.once & start_of(word)) | (@all.once & short_start_of(word)) != 0
}

// The starts of all the parts but one, and of the short ones among them.
fn Outline.beside(self, word: Word) -> (u32, u32) {
  (@all.without(start_of(word)), @short.without(short_start_of(word)))
}

// Starts to load what `add` or `of` will need.
pub fn Postings.prefetch(self, word: Word, number: u32) {
  @by_section[section_of(word)].prefetch(number)
}

// Files a name under one of its parts, and returns how many names have that word now. A section's
// words have to get their first names in order.
pub fn Postings.add(edit self, part: Entry, name: NameId, outline: Outline) -> Size {
  (starts, short_starts) = outline.beside(part.word)
  short_code = if starts == 0 or short_starts.count_ones() > 1 {
    always_kept
  } else {
    short_starts.trailing_zeros() % 32
  }

  posting = Posting { id: name, detail: starts << 5 | u32(short_code) }
  @by_section[section_of(part.word)].add(part.number, posting)
}

fn Postings.of(self, similar: Similar) -> [Posting] {
  @by_section[section_of(similar.word)].get(similar.number)
}

const postings_per_line = 8
const postings_ahead = 256

// Returns every name that matches one with these parts, and a few that don't, in order. `similar`
// has the similar words of each part.
pub fn Postings.candidates(
  self,
  parts: [Word],
  similar: [List<Similar>],
  name_count: Size,
) -> List<NameId> {
  for alike in similar {
    for one in alike { @prefetch(one.word, one.number) }
  }

  for alike in similar {
    for one in alike { @by_section[section_of(one.word)].prefetch_items(one.number) }
  }

  runs = similar.map(alike => alike.map(one => @of(one)))
  counts = runs.map(part_runs => part_runs.sum(run => {
    for at in 0..min(run.size, postings_ahead) by postings_per_line { run.prefetch(at) }
    run.size
  }))

  // The part with the most names goes last, since it needn't mark them.
  last = counts.find_max_by(count => count) else return []
  total = counts.sum()
  var search = Search.new(total, min(name_count, 256 * (total - counts[last])))
  outline = Outline(parts)
  for part, word in parts {
    if part != last {
      search.visit(runs[part], outline.beside(word), should_mark: true)
    }
  }

  search.visit(runs[last], outline.beside(parts[last]), should_mark: false)

  var found = take search.found
  found.truncate(search.count)
  numbers.sort_u32s(edit found)
  found.dedup()
  found
}

// `marks` has a bit for each name that has been visited. It's kept small, so names may share one.
type Search { marks: List<u64>, found: List<NameId>, count: Size = 0 }

fn Search.new(visits: Size, marks: Size) -> Search {
  Search { marks: List.filled(1 << u64(marks / 64).bit_width(), 0), found: List.filled(visits, 0) }
}

inline fn Search.visit(edit self, runs: [[Posting]], beside: (u32, u32), should_mark: Bool) {
  (starts, short_starts) = beside
  wanted_starts = short_starts << 5
  wanted_short_codes = if starts == 0 { u32.max_value() } else { starts | 1 << always_kept }

  edit marks = @marks[..]
  edit found = @found[..]
  var count = @count
  for run in runs {
    for index, posting in run {
      run.prefetch(index + postings_ahead)
      at = Int(posting.id >> 6) & (marks.size - 1)
      is_marked = u32.wrap(marks[at] >> (posting.id & 63))
      has_initial = wanted_short_codes >> (posting.detail & 31)
      found[count] = posting.id
      count += Int(((is_marked | has_initial) & 1) | (posting.detail & wanted_starts) != 0)
      if should_mark { marks[at] |= u64(1) << (posting.id & 63) }
    }
  }

  @count = count
}
