// The listed words: titles, particles, placeholders and descriptions.

import ./words { Word, hash_of, max_length, pack }

// Unrelated people and companies share these words, so they're no evidence of a match. Don, Pastor
// and Judge are left out, since they're also ordinary names. Each list is written in lower case and
// without accents.
pub const titles = word_set("""
  mr mrs ms mx miss dr prof rev sir sr sra srta jr ii iii iv esq md phd aka fka nee dba
  mister missus madam madame mme mlle monsieur senor senora senorita dona
  doctor doctora dra professor reverend attorney atty family
  officer ofc detective det sergeant sgt deputy lieutenant captain capt
  the of and llc llp lp inc incorporated ltd limited co company corp corporation plc
  """)

// Nor are these, though some are also names, such as Van and Du. They never count as full words, so
// that "da Silva" can't be cleared.
pub const particles = word_set("""
  de del della di da das dos du la las los van von der den ter al el bin binti bint ibn st
  """)

// What intake staff write when they don't know a name. FNU and LNU stand for "first name unknown"
// and "last name unknown".
pub const unknowns = word_set("""
  unknown unkown unknow uknown unk unnamed anonymous fnu lnu nfn nln tbd tba
  none null not known name surname
  illegible redacted withheld refused declined someone somebody desconocido desconocida
  """)

// Or they say who someone is. Son is left out, since it's also an ordinary name.
pub const descriptions = word_set("""
  client clients landlord landlady tenant employer husband wife spouse ex boyfriend girlfriend
  mother father neighbor neighbour roommate
  brother sister daughter uncle aunt cousin nephew niece grandmother grandfather
  stepmother stepfather partner friend boss manager owner supervisor caseworker
  """)

pub const placeholders = unknowns.union(descriptions)

// A row of Xs is one too, however long it is.
pub fn is_placeholder(word: Str) -> Bool { placeholders.has(word) or is_row_of_xs(word) }

fn is_row_of_xs(word: Str) -> Bool { word.size >= 2 and word.bytes.all(byte => byte == 'x') }

// Whether a word says that a name isn't known, or has been blanked out.
pub fn is_unknown(word: Str) -> Bool {
  unknowns.has(word) or is_row_of_xs(word) or word.contains("xxx")
}

// Doe and Roe are real family names, unless they're with one of these.
pub const stand_in_given_names = word_set("john jane richard baby")

// These are still compared, since they may be part of a real name, as in Novak Brothers.
pub fn is_plural_stand_in(word: Str) -> Bool {
  word.strip_suffix("s") is some(one) and (one == "doe" or descriptions.has(one))
}

fn word_set(text: Str) -> Set<Text> { Set.of(text.words().map(word => copy word)) }

pub inline fn is_listed(word: Word) -> Bool {
  may_be_listed[filter_slot(word)] and listed_words.has(word)
}

pub const rows_of_xs: List<Text> = List.filled_by(max_length - 1, extra => "x".repeat(2 + extra))

const listed_words: Set<Word> = Set.of(
  (titles.union(particles).union(placeholders).keys() + rows_of_xs).filter_map(word => pack(word))
)

// One look here shows that nearly any other word isn't listed.
const may_be_listed: [Bool; 4096] = filter_of(listed_words)

fn filter_slot(word: Word) -> Size { Int(hash_of(word) >> 52) }

fn filter_of(listed: Set<Word>) -> [Bool; 4096] {
  var filter = [false; 4096]
  for word in listed { filter[filter_slot(word)] = true }
  filter
}
