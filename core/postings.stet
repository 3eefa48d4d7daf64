// Which names have each word, and the search for the names that may match a new one.
//
// A match needs a link that's more than an initial, and usually a second link. So only the names of
// similar words are visited, and each is kept if a second similar word leads to it too, or if the
// first letters of its other parts allow a link by an initial.

part proofs/postings

import sorted/numbers
import ./id_lists { IdLists, Item }
import ./likeness { Similar }
import ./vocabulary { Entry }
import ./words { Word, code_at, is_short, section_of, sections }

// Names are numbered from 0, in the order in which they were first added.
pub type NameId = u32

// The id of a name that has some word. The detail describes the rest of the name. Its bottom five
// bits are the code that its short part starts with, or 0 if it has none, and those above have a
// bit for the code that each of its parts starts with.
type Posting = Item

// In place of a short part's code, this keeps a name whatever the new one is. It's for a name with
// several short parts, or with no other part at all, or that's only half known.
const always_kept = 31

pub type Postings { by_section: List<IdLists> }

pub fn Postings.new() -> Postings {
  Postings { by_section: List.filled(sections, IdLists.new()) }
}

// The codes that some parts start with, as bits.
type Starts { once: u32 = 0, twice: u32 = 0 }

fn Starts.add(edit self, bit: u32) {
  @twice |= @once & bit
  @once |= bit
}

fn Starts.without(self, bit: u32) -> u32 { @twice | (@once & ~bit) }

// How the parts of a name start, and how its short parts do.
pub type Outline { all: Starts = Starts {}, short: Starts = Starts {} }

fn start_of(word: Word) -> u32 { u32(1) << code_at(word, 0) }

fn short_start_of(word: Word) -> u32 { u32(Int(is_short(word))) << code_at(word, 0) }

pub fn Outline.new(parts: [Word]) -> Outline {
  claim result.describes(parts)

  var outline = Outline {}
  for at, word in parts {
    // `twice` has each start that two parts share, so it stays when one of them is left out.
    invariant outline.has_starts(parts[..at])

    outline.all.add(start_of(word))
    outline.short.add(short_start_of(word))
  }

  proof outline.leaves_out_one(parts)
  outline
}

// Whether a word starts as one of the parts does, and one of the two may be short.
pub fn Outline.may_link_by_initial(self, word: Word) -> Bool {
  (@short.once & start_of(word)) | (@all.once & short_start_of(word)) != 0
}

// The starts of all the parts but one, and of the short ones among them.
fn Outline.beside(self, word: Word) -> (u32, u32) {
  (@all.without(start_of(word)), @short.without(short_start_of(word)))
}

// Starts to load what `add` or `of` will need.
pub fn Postings.prefetch(self, word: Word, number: u32) {
  @by_section[section_of(word)].prefetch(number)
}

// Files a name under one of its parts, and returns how many names have that word now. A section's
// words have to get their first names in order. If one link `is_enough`, the name is kept as it
// would be if it had no other part.
pub fn Postings.add(
  edit self,
  part: Entry,
  name: NameId,
  outline: Outline,
  is_enough: Bool = false,
) -> Size {
  claim @keeps(old self)
  claim not is_enough or @is_filed(part, name, [part.word], 0)
  claim every stored: List<Word> {
    every at, word in stored {
      if outline.describes(stored) and word == part.word { @is_filed(part, name, stored, at) }
    }
  }

  (starts, short_starts) = outline.beside(part.word)
  posting = Posting { id: name, detail: detail_of(starts, short_starts, is_enough) }
  @by_section[section_of(part.word)].add(part.number, posting)
}

inline fn detail_of(starts: u32, short_starts: u32, is_enough: Bool) -> u32 {
  claim (starts != 0 and not is_enough) or result & 31 == always_kept by bits
  claim every code in 0..32 {
    (not has_bit32(starts, code) or has_bit32(result, code + 5))
      and (not has_bit32(short_starts, code) or result & 31 == code or result & 31 == always_kept)
  } by bits

  short_code = if is_enough or starts == 0 or short_starts.count_ones() > 1 {
    always_kept
  } else {
    short_starts.trailing_zeros() % 32
  }

  starts << 5 | u32(short_code)
}

fn Postings.of(self, similar: Similar) -> [Posting] {
  claim result == @postings_of(entry_of(similar))

  @by_section[section_of(similar.word)].get(similar.number)
}

const postings_per_line = 8
const postings_ahead = 256

// Returns every name that matches one with these parts, and a few that don't, in order. `similar`
// has the similar words of each part.
pub fn Postings.candidates(
  self,
  parts: [Word],
  similar: [List<Similar>],
  name_count: Size,
) -> List<NameId> {
  proved require similar.size == parts.size

  // A name is kept if two of the new parts lead to it.
  claim every name: NameId {
    every one, alike in similar {
      every other in 0..one {
        if @reaches(alike, name) and @reaches(similar[other], name) { result.has(name) }
      }
    }
  }

  // It's also kept if one does, and that's enough or an initial may give the second link.
  claim every name: NameId, stored: List<Word>, at: Int {
    every part, alike in similar {
      if alike.any(one => @is_filed(entry_of(one), name, stored, at))
          and is_supported(parts, part, stored, at) {
        result.has(name)
      }
    }
  }

  for alike in similar {
    for one in alike { @prefetch(one.word, one.number) }
  }

  for alike in similar {
    for one in alike { @by_section[section_of(one.word)].prefetch_items(one.number) }
  }

  runs = similar.map(alike => @runs_of(alike))
  outline = Outline(parts)
  found = names_in(runs, parts, outline, name_count)
  prove every part, alike in similar {
    every name: NameId {
      if @reaches(alike, name) { is_among(runs[part], name) }
    }
  }

  found
}

fn Postings.runs_of(self, alike: [Similar]) -> List<[Posting]> {
  claim result.size == alike.size
    and every at, run in result { run == @postings_of(entry_of(alike[at])) }

  alike.map(one => @of(one))
}

inline fn names_in(
  runs: [List<[Posting]>],
  parts: [Word],
  outline: Outline,
  name_count: Size,
) -> List<NameId> {
  proved require runs.size == parts.size
  claim every part, word in parts { has_wanted(result, runs[part], outline.beside(word)) }
  claim every one in 0..runs.size {
    every other in 0..one { has_shared(result, runs[one], runs[other]) }
  }

  counts = runs.map(part_runs => part_runs.sum(run => {
    for at in 0..min(run.size, postings_ahead) by postings_per_line { run.prefetch(at) }
    run.size
  }))

  // The part with the most names goes last, since it needn't mark them.
  last = counts.find_max_by(count => count) else return []
  total = counts.sum()
  var shortlist = Shortlist.new(total, min(name_count, 256 * (total - counts[last])))
  for part, word in parts {
    invariant every done in 0..part { done == last or shortlist.has_marked(runs[done]) }
    invariant every done in 0..part {
      done == last or has_wanted(shortlist.names(), runs[done], outline.beside(parts[done]))
    }

    invariant every done in 0..part {
      every other in 0..done {
        done == last or other == last or has_shared(shortlist.names(), runs[done], runs[other])
      }
    }

    if part != last {
      shortlist.visit(runs[part], outline.beside(word), should_mark: true)
    }
  }

  shortlist.visit(runs[last], outline.beside(parts[last]), should_mark: false)
  prove every other in 0..runs.size {
    other == last or has_shared(shortlist.names(), runs[last], runs[other])
  }

  shortlist.finish()
}

// `marks` has a bit for each name that has been visited. It's kept small, so names may share one.
type Shortlist { marks: List<u64>, found: List<NameId>, count: Size = 0 }
  claim @count <= @found.size

fn Shortlist.new(visits: Size, marks: Size) -> Shortlist {
  Shortlist {
    marks: List.filled(1 << u64(marks / 64).bit_width(), 0),
    found: List.filled(visits, 0),
  }
}

inline fn Shortlist.visit(edit self, runs: [[Posting]], beside: (u32, u32), should_mark: Bool) {
  claim @grows_from(old self)
  claim not should_mark or @has_marked(runs)
  claim every run in runs {
    every posting in run { is_handled(posting, old @marks, beside, @names()) }
  }

  for run in runs {
    @count = visit_run(run, beside, should_mark, edit @marks, edit @found, @count)
  }
}

// Returns the new count of the names in `found`.
inline fn visit_run(
  run: [Posting],
  beside: (u32, u32),
  should_mark: Bool,
  edit marks: [u64],
  edit found: [NameId],
  first: Size,
) -> Size {
  proved require first <= found.size
  claim first <= result <= found.size and found[..first] == (old found)[..first]
  claim has_all_marks(marks, old marks)
  claim every posting in run {
    is_handled(posting, old marks, beside, found[..result])
      and (not should_mark or is_marked(marks, posting.id))
  }

  var count = first
  for index, posting in run {
    // Each name is written just past the count, which only moves on if it's kept. Marks that are
    // shared can keep more names, and never fewer.
    invariant every done in run[..index] {
      is_handled(done, old marks, beside, found[..count])
        and (not should_mark or is_marked(marks, done.id))
    }

    run.prefetch(index + postings_ahead)
    at = mark_at(marks.size, posting.id)
    found[count] = posting.id
    count += Int(is_kept(posting, marks[at], beside))
    if should_mark { marks[at] |= u64(1) << (posting.id & 63) }
  }

  count
}

inline fn mark_at(size: Size, name: NameId) -> Int { Int(name >> 6) & (size - 1) }

inline fn is_kept(posting: Posting, marks: u64, beside: (u32, u32)) -> Bool {
  claim result == (has_bit(marks, posting.id & 63) or is_wanted(posting.detail, beside))

  (starts, short_starts) = beside
  wanted_short_codes = if starts == 0 { u32.max_value() } else { starts | 1 << always_kept }
  mark = u32.wrap(marks >> (posting.id & 63))
  has_initial = wanted_short_codes >> (posting.detail & 31)
  ((mark | has_initial) & 1) | (posting.detail & (short_starts <<% 5)) != 0
}

fn Shortlist.finish(take self) -> List<NameId> {
  claim every name: NameId { result.has(name) == (old self).names().has(name) }

  count = @count
  var found = take @found
  found.truncate(count)
  numbers.sort_u32s(edit found)
  found.dedup()
  found
}
