// Generates names for the tests, from so few words that they're often alike.

import random
import sim
import unicode
import ./words { Word, pack }

const name_words: List<Text> = [
  "Ann", "Anna", "Hanna", "Annabel", "Bel", "An", "A.", "J", "Jo", "John", "Jhon", "Johnson", "Son",
  "Li", "Lu", "García", "Garza", "Christopherson", "Kristofferson", "Иван", "Иоан", "王", "de",
  "Mr", "Unknown", "AJ", "JRR",
]

pub fn any_words() -> List<Text> {
  List.filled_by(1 + Sim.below(4), _ => sim.one_of(name_words))
}

pub fn any_name() -> Text { any_words().join(" ") }

// Often the same words as another name, but with a mark, a number, a ligature or a possessive.
pub fn any_marked_name() -> Text {
  any_name()
    + sim.one_of(["", "", "", " Groß", " Gross", " Grob", " Gro", " Anæ", " Lo", " Lo's", " Los"])
    + sim.one_of(["", "", "", "?", " 2019", " Ann4"])
}

const business_words: List<Text> = [
  "Property", "Properties", "Management", "Mgmt", "Real", "Realty", "Homes", "Bank",
]

// Some of these can pair with a business word, some are set aside, and some spell another if
// joined.
const other_company_words: List<Text> = [
  "Oak", "Oakley", "Birch", "Elm", "Li", "Иван", "王", "Weiß", "Weib", "Holmes", "Managment",
  "Eubank", "Þank", "H.", "O.", "BH", "PNC", "21", "de", "LLC", "???", "Gxxx", "Co-op", "Coop",
  "Deli",
]

pub fn any_company_name() -> Text {
  var name = List.filled_by(sim.one_of([2, 2, 2, 1, 3, 0]), _ => sim.one_of(business_words))
  for _ in 0..sim.one_of([1, 1, 2, 0]) { name = with_word(name, sim.one_of(other_company_words)) }
  name.join(" ")
}

pub fn any_word(alphabet: Str, length: Size) -> Text {
  letters = alphabet.char_list()
  Text.from_chars(List.filled_by(length, _ => sim.one_of(letters)))
}

pub fn random_word(edit rng: random.Rng, alphabet: Str, length: Int) -> Text {
  letters = alphabet.char_list()
  var word = ""
  for _ in 0..length { word.push_char(letters[rng.below(letters.size)]) }
  word
}

// Every word of one to `longest` of these letters, with the shortest first.
pub fn all_words(alphabet: Str, longest: Size) -> List<Text> {
  var all = List<Text>(), latest: List<Text> = [""]
  for _ in 0..longest {
    latest = latest.flat_map(word => alphabet.chars.map(letter => "{word}{letter}"))
    all.extend(latest)
  }

  all
}

expect all_words("aя", 2) == ["a", "я", "aa", "aя", "яa", "яя"]

pub fn packed(text: Str) -> Word { pack(text) else panic("the word can't be packed") }

// Names whose words are all made from two stems, by cutting them short or by a few slips. They're
// of every length up to 20, and some have letters other than a to z.
pub fn any_similar_names(count: Size) -> List<Text> {
  alphabet: Str = sim.one_of(["ab", "abcdez", "aeilnrst", "aabbcc1я", "ßsbæaþ", "ĳijﬃfև"])
  letters = alphabet.char_list()
  stems = List.filled_by(2, _ => List.filled_by(1 + Sim.below(20), _ => sim.one_of(letters)))
  List.filled_by(count, _ => {
    List.filled_by(1 + Sim.below(5), _ => any_variant(sim.one_of(stems), letters)).join(" ")
  })
}

fn any_variant(take word: List<Char>, letters: [Char]) -> Text {
  for _ in 0..Sim.below(4) {
    at = Sim.below(word.size)
    match Sim.below(6) {
      0 => word[at] = sim.one_of(letters)
      1 => word.insert(at, sim.one_of(letters))
      2 => if word.size > 1 { word.remove(at) }
      3 => word.swap(at, max(at - 1, 0))
      4 => word.truncate(at + 1)
      else => word.remove_range(0, at)
    }
  }

  Text.from_chars(word)
}

// Titles and descriptions as the office spells them. They're written out here so that one can't go
// missing from word_lists.stet unnoticed.
pub const office_titles: List<Text> = [
  "Mrs", "Mister", "Missus", "Madam", "Madame", "Mme", "Mlle", "Monsieur", "Señor", "Señora",
  "Señorita", "Doña", "Doctor", "Doctora", "Dra", "Professor", "Reverend", "Officer", "Ofc",
  "Detective", "Det", "Sergeant", "Sgt", "Deputy", "Lieutenant", "Captain", "Capt", "Attorney",
  "Atty", "Family",
]

pub const office_descriptions: List<Text> = [
  "father", "brother", "sister", "daughter", "uncle", "aunt", "cousin", "nephew", "niece",
  "grandmother", "grandfather", "stepmother", "stepfather", "partner", "friend", "boss", "manager",
  "owner", "supervisor", "caseworker", "client", "clients", "landlord", "landlady", "tenant",
  "employer", "husband", "wife", "spouse", "ex", "boyfriend", "girlfriend", "mother", "neighbor",
  "neighbour", "roommate",
]

// These too are written out, so that the list in business.stet can't change unnoticed.
pub const office_business_words: List<Text> = [
  "apartments", "associates", "association", "authority", "bank", "credit", "department", "estate",
  "financial", "group", "holdings", "homes", "housing", "insurance", "investments", "management",
  "mgmt", "properties", "property", "real", "realty", "rental", "rentals", "services", "union",
]

const unknown_words: List<Text> = [
  "unknown", "unkown", "unknow", "uknown", "unk", "unnamed", "anonymous", "FNU", "LNU", "NFN",
  "NLN", "TBD", "TBA", "none", "null", "not", "known", "name", "surname", "illegible", "redacted",
  "withheld", "refused", "declined", "someone", "somebody", "desconocido", "desconocida",
]

// UTF-8 as it looks once it has been read as Latin-1 or as Windows-1252.
pub fn misread(text: Str) -> Text {
  windows = "€\u{81}‚ƒ„…†‡ˆ‰Š‹Œ\u{8d}Ž\u{8f}\u{90}‘’“”•–—˜™š›œ\u{9d}žŸ".char_list()
  is_windows = sim.one_of([false, true])
  Text.from_chars(text.bytes.map(byte => {
    if is_windows and byte is 0x80..=0x9f { windows[byte - 0x80] } else { Char(byte) }
  }))
}

// One of the ways in which a record can say that some of a name is missing.
pub fn any_sign_of_missing() -> Text {
  sim.one_of([
    sim.one_of(["?", "¿", "؟", "*", "..", "…", "__", "---", "###", "███", "\u{fffd}", "N/A", "Q?"]),
    sim.one_of(["XX", "Gxxx", "xxxia", "X-X", "Qx-xx", "Qx'xx", "X".repeat(3 + Sim.below(20))]),
    sim.one_of(["with-held", "L.N.U.", "LNU's", "(first name unknown)", "Ｕｎｋ", "Иван/LNU"]),
    sim.one_of(unknown_words),
  ])
}

// One of the ways in which someone might type a word.
pub fn any_spelling(word: Str) -> Text {
  accented = sim.one_of([copy word, unicode.nfd(word), word.replace("ñ", "n").replace("e", "é")])
  cased = sim.one_of([accented, unicode.upper(accented), unicode.lower(accented)])
  cased + sim.one_of(["", ".", ","])
}

// Puts a word anywhere among the words of a name.
pub fn with_word(take name: List<Text>, word: Str) -> List<Text> {
  name.insert(Sim.below(name.size + 1), any_spelling(word))
  name
}

// A word as a possessive, with any kind of apostrophe, or with a hyphen somewhere in it, or both.
pub fn any_punctuated(word: Str) -> Text {
  at = 1 + Sim.below(word.size - 1)
  hyphenated = word[..at] + sim.one_of(["-", "\u{2010}", "\u{2011}", "\u{2013}"]) + word[at..]
  ending = sim.one_of(["'s", "’s", "‘s", "`s", "´s", "ʼs", "′s"])
  sim.one_of([word + ending, hyphenated + ending, copy hyphenated])
}

// All the characters of a general category.
pub fn characters_in(category: Str) -> List<Char> {
  ranges = unicode.category_ranges(category) else panic("not a category")
  var found = List<Char>()
  for range in ranges.chunks(2) {
    for code in range[0]..=range[1] { found.push(Char.of(u32(code)) else panic("not a character")) }
  }

  found
}
