import random
import sim
import unicode
import ./distance { plain_distance }
import ./plain_every_pairing { plain_names_match }
import ./samples {
  any_company_name, any_marked_name, any_name, any_sign_of_missing, any_spelling, any_word,
  any_words, misread, office_descriptions, office_titles, random_word, with_word,
}

// Returns the first hit for a name, in an index of one other.
fn hit_for(new: Str, stored: Str) -> Hit? {
  var index = NameIndex.new()
  _ = index.add(stored)
  index.search(Name(new)).first()
}

fn compare(new: Str, stored: Str) -> Closeness? { hit_for(new, stored)?.closeness }

test compare {
  "SMITH, JOHN", "John Smith"                => :exact
  "J. S.", "J S"                             => :exact
  "Unknown", "unknown"                       => :exact
  "", ""                                     => :exact
  "Smyth Jon", "John Smith"                  => :close
  "John Smith Jr", "John Smith"              => :close
  "Maria Garcia", "María Elena García-López" => :close
  "Maria Elena Garcia", "Maria Garcia Lopez" => :partial
  "J. Smith", "John Smith"                   => :partial
  "John Smith", "Smith, J."                  => :partial
  "Smith", "John Smith"                      => :partial
  "John Smith", "FNU Smith"                  => :partial
  "Maryann Delacruz", "Mary Ann de la Cruz"  => :partial
  "Jan Vlk", "de Vlk"                        => :partial
  "Maria Garcia", "de Garc1a"                => :partial
  "Jo n Jo", "John Jo"                       => :partial
  "汪丽丽", "王丽丽"                         => :partial
  "Albert Smith", "Al J. Smith"              => :partial
  "Da n Okafor", "Dan Okafor"                => :close
  "Xiaoming Wang", "Wang Xiao Ming"          => :partial
  "Sean O Brien", "Seán O'Brien"             => :close
  "小明 王", "王小明"                        => :exact
  "Jane Smith", "John Smith"                 => none
  "Maria Garcia", "Maria Lopez"              => none
  "Maria de la Cruz", "Jose de la Torre"     => none
  "J. S.", "John Smith"                      => none
  "Acme Homes LLC", "Bay Homes LLC"          => none
}

test "a hit says which parts paired" {
  expect hit_for("Smyth, J.", "John Quincy Smith")?.pairs == [
    Pair { new: "j", stored: "john", likeness: :initial },
    Pair { new: "smyth", stored: "smith", likeness: :misspelled(1) },
  ]
}

test "names get the same id exactly when they have the same key and writing, however they're read" {
  written: List<Text> = [
    "Maria Garcia",
    "GARCÍA, MARÍA",
    "Mari\u{301}a Garcia",
    "Maria Garcia ???",
    "Garcia*, Maria",
    "Mrs Maria Garcia",
    "Maria Maria Garcia",
    "Strauß Ana",
    "Ana Strauss",
    "Bin Du",
    "Du Bin",
    "",
    "Mr",
    "a b c d",
    "d c b a",
    "a b c e",
    "a b c d e f g h i",
    "i h g f e d c b a",
    "Иван Garcia",
    "Garcia иван",
    "Ana Wolfeschlegel",
  ]

  var index = NameIndex.new(), seen = List<(Text, Writing)>()
  for name in written + written {
    _ = seen.push_unique((Name(name).key, Name(name).writing))
    expect seen[index.add(name)] == (Name(name).key, Name(name).writing)
  }
}

fn plain_search(new: Name, stored: [Name]) -> List<NameId> {
  var found = List<NameId>()
  for id, name in stored {
    if plain_names_match(new, name) { found.push(u32(id)) }
  }

  found
}

test "a search finds the same names as comparing with each one" (_run: u32) {
  var index = NameIndex.new(), stored = List<Name>()
  for _ in 0..40 {
    written = any_marked_name()
    if index.add(written) == stored.size { stored.push(Name(written)) }
  }

  new = Name(any_marked_name())
  expect index.search(new).map(hit => hit.id) == plain_search(new, stored)
}

// A search is only kept for a word that's in 64 names, and names only share marks if there are
// many.
test "as a large index grows, a search still finds the same names as comparing with each one" {
  set_time_limit(120s)
  var rng = random.new(1), index = NameIndex.new(), stored = List<Name>()
  given: List<Text> = ["ana", "anabel", "joana", "mariana", "a"]
  for count in 1..=3000 {
    length = 2 + rng.below(9)
    word = random_word(edit rng, "aanbeljя", length)
    written = "{given[rng.below(given.size)]} {word}"
    if index.add(written) == stored.size { stored.push(Name(written)) }
    if count % 750 != 0 { continue }

    for new in [Name("ana"), Name("anabel {word}"), Name("joana ana"), Name("a {word}")] {
      expect index.search(new).map(hit => hit.id) == plain_search(new, stored)
    }
  }
}

// Every word that one wrong, missing, extra or transposed letter makes of a word.
fn slips(word: Str, alphabet: Str = "aeinsvx -") -> List<Text> {
  letters = word.char_list()
  var found = List<List<Char>>()
  for at in 0..=letters.size {
    (before, rest) = (letters[..at], letters[at..])
    if rest.size >= 1 { found.push(before + rest[1..]) }
    if rest.size >= 2 { found.push(before + [rest[1], rest[0]] + rest[2..]) }
    for letter in alphabet.chars {
      found.push(before + [letter] + rest)
      if rest.size >= 1 { found.push(before + [letter] + rest[1..]) }
    }
  }

  found.map(slip => Text.from_chars(slip))
}

test "one slip in a word never hides a name" {
  word = each("dan", "lee", "john", "maria", "garcia", "hernandez", "wojciechowski")
  expect slips(word).filter(slip => compare("{slip} Okafor", "Okafor {word}") is none) == []
  expect slips(word).filter(slip => compare("Okafor {word}", "{slip} Okafor") is none) == []
}

test "a slip that turns a name into a listed word doesn't hide it" {
  listed = Name(each(office_titles + office_descriptions)).key
  for word in slips(listed) {
    for rest in ["Okafor", "J. de Okafor", "Ana Okafor"] {
      if Name("{word} {rest}").gap is not none { continue }
      expect compare("{listed} {rest}", "{word} {rest}") is not none
      expect compare("{word} {rest}", "{listed} {rest}") is not none
    }
  }
}

test "one slip never hides a complete name, whatever else is in it" (_run: u32) {
  word: Text = sim.one_of(["ann", "dan", "ian", "sid", "fox", "john", "cruz", "delia", "donna"])
  rest = any_name() + sim.one_of(["", " de la", " 3rd", " JRR"])
  if Name("{word} {rest}").gap is not none { return }

  for slip in slips(word) {
    expect compare("{slip} {rest}", "{word} {rest}") is not none
    expect compare("{word} {rest}", "{slip} {rest}") is not none
  }
}

test "one slip never hides a company, even if it makes or spoils a business word" (_run: u32) {
  word: Text =
    sim.one_of(["elm", "dan", "cox", "Þór", "weiß", "banks", "neal", "bank", "real", "mgmt"])
  rest = sim.one_of([any_company_name(), "Realty", "de la Realty", "Credit Union"])
  if Name("{word} {rest}").gap is not none { return }

  for slip in slips(word, "aervß") {
    expect compare("{slip} {rest}", "{word} {rest}") is not none
    expect compare("{word} {rest}", "{slip} {rest}") is not none
  }
}

fn expect_misspelling(new: Str, stored: Str) {
  hit = hit_for("{new} Ximenez", "Ximenez {stored}") else panic("{new} misses {stored}")
  pair = hit.pairs.first_where(pair => pair.new != "ximenez") else panic("{new} has no pair")
  edits = plain_distance(Name(new).key, Name(stored).key)
  expect (pair.new, pair.stored) == (Name(new).key, Name(stored).key)
  expect (hit.closeness, pair.likeness)
    == if edits == 0 { (:exact, :same) } else { (:close, :misspelled(edits)) }
}

test "one slip in a word as it's written is a misspelling, with its true distance" (_run: u32) {
  alphabet: Str = each(
    sim.one_of(["ßæœþbw", "ẞÆŒÞǼǣÓk", "æþвя", "kkwwoß"]),
    sim.one_of(["ĳĲﬁﬃǅǳÓｋ", "ᾳᾼᾷῳΣςά", "ևﬓՍակ", "ำคดี้", "\u{95b}\u{958}जरा", "ﻻﻼﷲلاأ"]),
  )

  word = any_word(alphabet, 3 + Sim.below(4))
  for slip in slips(word, "ßÞæœwя") {
    (new, stored) = sim.one_of([(word, slip), (slip, word)])
    expect_misspelling(new, stored)
  }
}

// The later planes have no letters but Han. Marks are the vowels of many scripts.
test "one slip is a misspelling at every letter or mark that folds to several within a word" {
  set_time_limit(120s)
  for code in 0x80..0x20000 {
    letter = Char.of(u32(code)) else continue
    if unicode.category(letter).label[0] is not 'L' | 'M' { continue }

    word = "O{letter}w"
    key = Name(word).key
    if key.char_count() <= 3 or key.has(' ') { continue }

    for slip in slips(word, "k{letter}") {
      expect_misspelling(word, slip)
      expect_misspelling(slip, word)
    }
  }
}

test "a slip of ß, æ, œ or þ never hides a complete name, whatever else is in it" (_run: u32) {
  word: Text = sim.one_of(["Weiß", "Þór", "Þea", "Læs", "Cœur", "Sæþór", "Dan", "Mia", "Bæ-Ann"])
  rest = sim.one_of([any_name(), "B. Li", "de Sá", "Groß"]) + sim.one_of(["", " de la", "'s"])
  if Name("{word} {rest}").gap is not none { return }

  for slip in slips(word, "ßþb") {
    expect compare("{slip} {rest}", "{word} {rest}") is not none
    expect compare("{word} {rest}", "{slip} {rest}") is not none
  }
}

test "a slip of þ can be the one pair, or the one beside an initial" {
  (new, stored) = each(
    ("Por", "Anna Þór"),
    ("Anna Por", "Mrs Þór"),
    ("Bjorn Por", "B. Þór"),
    ("B. Por", "Bjorn Þór"),
    ("Anna Por", "Jon Þór ???"),
    ("Anna Þór", "Jon Por ???"),
  )

  expect compare(new, stored) == :partial
}

test "with ß or þ, two slips are too many, and one letter alone is no misspelling" {
  (new, stored) = each(("Waib", "Weiß"), ("Pur", "Þór"), ("Bob", "Þoß"), ("P.", "Þ."), ("Þo", "O."))
  expect compare("Hans {new}", "Hans {stored}") is none
  expect compare("Hans {stored}", "Hans {new}") is none
}

test "a space after a particle never hides a name" (_run: u32) {
  for particle in ["de", "del", "di", "da", "du", "la", "van", "al", "el", "bin", "de la"] {
    apart = "{particle} {any_word("aeonrs", 1 + Sim.below(5))}"
    joined = apart.replace(" ", "")
    expect compare("Jose {apart}", "Jose {joined}") is not none
    expect compare("Jose {joined}", "Jose {apart}") is not none
  }
}

test "two full words in common make a match, whatever else the names have" (_run: u32) {
  for _ in 0..10 {
    shared =
      List.filled_by(2, _ => copy sim.one_of(["Ali", "Mohamed", "Li", "Иван", "丽"])).join(" ")
    expect compare("{any_name()} {shared}", "{shared} {any_name()}") is not none
  }
}

test "initials match a given name that starts as they do, with or without periods" (_run: u32) {
  alphabet: Str = each("bcçdfhjklmnpqrstvwz", "бвгджзклмнпрстфхцчшщ", "βγδζθκλμνξπρστφχψ")
  letters = sim.one_of([any_word(alphabet, 2 + Sim.below(2)), any_word("aeiouy", 1) + "j"])
  given = "{letters.char_list()[0]}{any_word("aeiou", 3 + Sim.below(12))}"
  rest: Text = sim.one_of(["", "Q.", "Q. Gu", "Gutierrez"])
  for initials in [letters, letters.chars.map(letter => "{letter}.").join("")] {
    short = "{any_spelling(initials)} Okafor"
    expect compare(short, "{given} {rest} Okafor") is not none
    expect compare("{given} {rest} Okafor", short) is not none
  }
}

test "no misread letter of Latin-1 hides a record" (_run: u32) {
  for code in 0xc0..=0xff {
    word = any_word("MOuz", Sim.below(3)) + "{Char(u8(code))}" + any_word("MOuz", Sim.below(3))
    expect compare("Elena {word}", misread("Elena {word}")) is not none
  }
}

test "no hyphen or space in a company's own word hides it, in any order of its words" (_run: u32) {
  listed: List<Text> = ["co", "de", "la", "van", "the", "st", "ex", "not", "real"]
  for start in listed + office_titles + office_descriptions + [any_word("ako", 1 + Sim.below(4))] {
    end = sim.one_of([any_word(sim.one_of(["opsá", "иван"]), 1 + Sim.below(3)), sim.one_of(listed)])
    apart = sim.one_of([
      "{start}-{end} Credit Union",
      with_word(with_word(["Credit", "Union"], start), end).join(" "),
    ])

    expect compare(apart, "{start}{end} Credit Union") is not none
    expect compare("{start}{end} Credit Union", apart) is not none
  }
}

test "joined words only lift the business rule if two of them spell an own part exactly" {
  (apart, joined) = each(("Oak Co", "Coco"), ("Co-op", "Coops"), ("Co-o-p", "Coop"))
  expect compare("{apart} Real Estate", "{joined} Real Estate") is none
  expect compare("{joined} Real Estate", "{apart} Real Estate") is none
}

test "a record that says that some is missing is found by any full word's possessive" (_run: u32) {
  // With an s, each of these is a listed word or a business word, or looks like initials.
  tricky: List<Text> = ["Ng", "Lo", "Do", "Mis", "Missu", "Bos", "Anonymou", "Rental", "Service"]
  drawn = List.filled_by(10, _ => any_word(sim.one_of(["adglnoé", "иван"]), 2 + Sim.below(3)))
  for word in tricky + drawn.filter(one => Name(one).parts.any(part => is_full_word(part))) {
    possessive = sim.one_of(["", "(", "Qu-"]) + word + sim.one_of(["'s", "’s", "`s", "´s", "ʼs"])
    others = sim.one_of([any_words(), ["Oak"], []])
    record = with_word(with_word(others, possessive), any_sign_of_missing()).join(" ")
    expect compare(with_word(any_words(), word).join(" "), record) is not none
  }
}
