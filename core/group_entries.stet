// Reads a group of words that may stand for each other, as an office wrote it.

part of names

// Why a group can't have an entry. If several apply, the first is given.
pub table EntryFault | reason: Str {
  not_one_word       | "it isn't exactly one word"
  has_digit          | "it has a digit"
  single_letter      | "it's a single letter"
  marked_missing     | "it marks something as missing"
  listed_word        | "it's a title, particle, placeholder or description"
}

// `entry` is as it was written.
pub data BadEntry { entry: Text, fault: EntryFault }

pub type GroupRefusal = bad_entry(BadEntry) | too_few_words

GroupRefusal is Shown {
  fn text(self) -> Text {
    match self {
      :bad_entry(bad) => "a group can't have \"{bad.entry}\": {bad.fault.reason}"
      :too_few_words => "the group has fewer than two different words"
    }
  }
}

// Returns a group's different words, folded and sorted.
pub fn read_group(entries: [Text]) -> List<Text> fails GroupRefusal {
  claim if entries.first_where(entry => fault_in(entry) is not none) is some(first) {
    fails :bad_entry(bad) and bad.entry == first and fault_in(first) == bad.fault
  }

  for entry in entries {
    if fault_in(entry) is some(fault) { fail :bad_entry(BadEntry { entry, fault }) }
  }

  var words = entries.map(entry => Name(entry).key)
  words.sort()
  words.dedup()
  if words.size < 2 { fail :too_few_words }
  words
}

fn fault_in(entry: Str) -> EntryFault? {
  name = Name(entry)
  [word] = name.key.words().list() else return :not_one_word
  if has_digit(word) { return :has_digit }
  if count_letters(word) < 2 and looks_like_initials(word) { return :single_letter }
  if name.gap == :missing_pieces { return :marked_missing }

  is_set_aside = titles.has(word) or particles.has(word) or is_placeholder(word)
  if is_set_aside or name.gap == :placeholder { :listed_word } else { none }
}
