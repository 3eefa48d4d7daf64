import sim
import unicode
import ./initials { is_initial }
import ./samples {
  any_name, any_sign_of_missing, any_similar_names, any_spelling, any_word, any_words, misread,
  with_word,
}
import ./word_lists { placeholders, rows_of_xs, unknowns }

fn parts_of(written: Str) -> Text { Name(written).parts.join(" ") }

test parts_of {
  "García-López, María"       => "garcia lopez maria"
  "Mari\u{301}a  GARCIA"      => "garcia maria"
  "Dr. Ana R. de la Cruz Jr." => "ana cruz r"
  "J.R. de la Cruz"           => "cruz de j la r"
  "Seán O’Brien"              => "obrien sean"
  "Sean O´Brien"              => "obrien sean"
  "Łukasz Strauß"             => "lukasz strauss"
  "IŞIK Þór"                  => "isik thor"
  "Ｊｏ\u{ad}ｈｎ\u{a0}Ng"    => "john ng"
  "12 Elm Holdings, LLC"      => "12 elm holdings"
  "Иван ПЕТРОВ"               => "иван петров"
  "राम कुमार"                  => "कुमार राम"
  "王小明"                    => "小 明 王"
  "김민수"                    => "김 민 수"
  "Ana Garcia Garcia"         => "ana garcia garcia"
  "Ali Ali Ali Hassan"        => "ali ali hassan"
  "Garcia de Garcia"          => "garcia"
  "Bin Bin"                   => "bin"
  "Mr Bin Du"                 => "bin du"
  "Maria LNU"                 => "maria"
  "Maria N/A"                 => "maria"
  "N. A. Garcia"              => "a garcia n"
  "Juan/A. N/Ana"             => "a ana juan n"
  " - "                       => ""
}

fn gap_of(written: Str) -> Gap? { Name(written).gap }

test gap_of {
  "Maria Garcia"          => none
  "Li Na"                 => none
  "Kim Min-su"            => none
  "Amy Ng"                => none
  "Juan/Ana Perez"        => none
  "Mai Her"               => none
  "Minh Le"               => none
  "王明"                  => none
  "Comfort Doe"           => none
  "Mr. John Q. Smith"     => none
  "Ян Ли"                 => none
  "علي حسن"               => none
  "राम कुमार"              => none
  "Jamie Foxx"            => none
  "Garcia,,,   Maria"     => none
  "Maria Garcia--Lopez"   => none
  "Trader Joe's"          => none
  "Ana D'Sa"              => none
  ""                      => :too_few_words
  "Garcia"                => :too_few_words
  "M. Garcia"             => :too_few_words
  "É. Ñ. Garcia"          => :too_few_words
  "Mrs Garcia"            => :too_few_words
  "Garcia Garcia"         => :too_few_words
  "de la Cruz"            => :too_few_words
  "Garcia-Lopez"          => :too_few_words
  "Mr Jean\u{2011}Pierre" => :too_few_words
  "KJ Okafor"             => :too_few_words
  "AJ Okafor"             => :too_few_words
  "Okafor 1980"           => :too_few_words
  "王"                    => :too_few_words
  "Doe, Jane"             => :placeholder
  "Maria Elena LNU"       => :placeholder
  "Unkown Okafor"         => :placeholder
  "XXX Okafor"            => :placeholder
  "Not known"             => :placeholder
  "Client's ex-husband"   => :placeholder
  "Maria Elena ???"       => :missing_pieces
  "N/A"                   => :missing_pieces
  "N/A, Maria Elena"      => :missing_pieces
  "Maria Gar…"            => :missing_pieces
  "Mar\u{fffd}a Garcia"   => :missing_pieces
}

test "two titles that are joined by a hyphen aren't a name" {
  expect gap_of("Detective-Sergeant Garcia-Lopez") == :too_few_words
  expect gap_of("Mr-and-Mrs Garcia-Lopez") == :too_few_words
  expect gap_of("Detective-Sergeant Ana Garcia-Lopez") is none
  expect gap_of("Det-Udom Garcia-Lopez") is none
}

test "initials or particles that are joined by a hyphen aren't a name" {
  expect gap_of("M-A Garcia-Lopez") == :too_few_words
  expect gap_of("Mrs de-la Cruz-Lopez") == :too_few_words
  expect gap_of("A-Ra Garcia-Lopez") is none
}

test "no titles make one name complete, however they're joined" (_run: u32) {
  name: Text = sim.one_of(["Garcia", "Garcia-Lopez", "J. Garcia-Lopez", "de la Cruz-Lopez", "王"])
  var words: List<Text> = [name]
  for _ in 0..=Sim.below(3) { words = with_word(words, sim.one_of(titles.keys())) }

  var written = ""
  for word in words {
    written.add(word + sim.one_of([" ", "-", "\u{2011}", "\u{2013}", " - ", "/"]))
  }

  expect gap_of(written) == :too_few_words
}

// All the characters of a general category.
fn characters_in(category: Str) -> List<Char> {
  ranges = unicode.category_ranges(category) else panic("not a category")
  var found = List<Char>()
  for range in ranges.chunks(2) {
    for code in range[0]..=range[1] { found.push(Char.of(u32(code)) else panic("not a character")) }
  }

  found
}

test "a name is read alike with any dashes in place of its hyphens" (_run: u32) {
  dashes = characters_in("Pd")
  hyphenated: List<Text> = ["Mrs Garcia-Lopez", "Ana with-held", "Ana Gar---", "JA-Li Weiß-Ng's"]
  for written in hyphenated + [any_words().join("-")] {
    mixed = written.chars.map(letter => if letter == '-' { sim.one_of(dashes) } else { letter })
    expect Name(Text.from_chars(mixed)) == Name(written)
    for dash in dashes { expect Name(written.replace("-", "{dash}")) == Name(written) }
  }
}

// Such as 1980, 3rd or B12, with the digits of any script.
fn any_number() -> Text {
  any_word("abeu", Sim.below(3))
    + any_word("0149٣५７", 1 + Sim.below(4))
    + any_word("adehrt", Sim.below(3))
}

test "no number makes one name complete" (_run: u32) {
  expect gap_of(with_word(["Garcia"], any_number()).join(" ")) == :too_few_words
}

test "every decimal digit counts as one, in a party, a record or a group" {
  for digit in characters_in("Nd") {
    name = Name("Mrs Garcia Apt{digit}")
    expect name.gap == :too_few_words and is_half_known(name.parts, name.writing)
    expect fault_in("Bob{digit}") == :has_digit
  }
}

// Up to three consonants of one alphabet, or one letter with its marks. There's no G, since Ng is a
// name.
fn any_initials() -> Text {
  alphabet: Str = sim.one_of(["bcçdfhjklmnñpqrstvwz", "бвгджзклмнпрстфхцчшщ", "βγδζθκλμνξπρστφχψ"])
  marked = any_word("कजडपर", 1) + any_word("\u{93c}\u{940}\u{947}", 1 + Sim.below(2))
  sim.one_of([any_word(alphabet, 1 + Sim.below(3)), marked])
}

test "no initials make one name complete" (_run: u32) {
  expect gap_of(with_word(["Garcia"], any_initials()).join(" ")) is not none
}

// In any script, and with their accents typed in either way.
fn any_two_capitals() -> Text {
  capitals = any_word(sim.one_of(["AEIJLNGOUY", "ÁÉÑÖŁÆÞJ", "АИЙОВЯ", "ΑΈΓΩ", "ＡＪＯ"]), 2)
  sim.one_of([unicode.nfd(capitals), capitals])
}

test "no two capitals make one name complete, whatever is around them" (_run: u32) {
  before: Text = sim.one_of(["", "(", "\"", "‘", "Mr.", "M-", "OA\u{2011}"])
  after: Text = sim.one_of(["", ")", ".", ",", "’", "'s", "´S", "ʼs", "/EA", "\u{200b}"])
  initials = before + any_two_capitals() + after
  rest: Text = sim.one_of(["Garcia", "Garcia-Lopez", "Mrs GARCIA", "de la CRUZ", "Иванов"])
  expect gap_of(sim.one_of(["{initials} {rest}", "{rest},{initials}"])) == :too_few_words
}

test "two capitals take nothing from a name that's complete without them" (_run: u32) {
  name: Text = sim.one_of(["Jo Li", "Ana D'SA", "LI-Wei Ng", "ANA Lee", "Yu Æsa", "王明", "Ян Ли"])
  expect gap_of("{name} {any_two_capitals()}") is none and gap_of("JO LI {name}") is none
}

test "case doesn't matter in a name that's all in capitals" (_run: u32) {
  name = unicode.upper("{any_name()} {any_two_capitals()}")
  expect gap_of(name) == gap_of(unicode.lower(name))
}

test "hyphens never make a full word out of words that aren't" (_run: u32) {
  words = List.filled_by(2 + Sim.below(3), _ => sim.one_of([
    sim.one_of(titles.keys()),
    sim.one_of(particles.keys()),
    any_word("aejmи", 1),
    any_initials(),
    any_number(),
  ]))

  expect gap_of(with_word(["Garcia-Lopez"], words.join("-")).join(" ")) is not none
}

// A word as a possessive, with any kind of apostrophe, or with a hyphen somewhere in it, or both.
fn any_punctuated(word: Str) -> Text {
  at = 1 + Sim.below(word.size - 1)
  hyphenated = word[..at] + sim.one_of(["-", "\u{2010}", "\u{2011}", "\u{2013}"]) + word[at..]
  ending = sim.one_of(["'s", "’s", "‘s", "`s", "´s", "ʼs", "′s"])
  sim.one_of([word + ending, hyphenated + ending, copy hyphenated])
}

test "no apostrophe or hyphen makes a name of a listed word" (_run: u32) {
  for word in placeholders.keys() + rows_of_xs {
    expect gap_of(with_word(any_words(), any_punctuated(word)).join(" ")) == :placeholder
  }

  for word in titles {
    expect gap_of(with_word(["Garcia"], any_punctuated(word)).join(" ")) is not none
  }
}

fn dotted(word: Str, period: Str = ".") -> Text {
  word.char_list().map(letter => "{letter}").join(period)
}

test "a listed word is read alike with periods in it, whatever is around it" (_run: u32) {
  for word in titles.union(placeholders).keys() + rows_of_xs {
    if word.size < 3 { continue }

    spelled = sim.one_of([word, unicode.upper(word), word.replace("e", "É")])
    before = any_name() + sim.one_of([" ", ",", " (", " '", "-", " Inc.", " 1.", " 王"])
    after: Text = sim.one_of(["", ".", ".,", ".)", "'", "'s", ".Homes", "-Li", "王", ". J. Li"])
    written = before + dotted(spelled, sim.one_of([".", ".", "．"])) + after
    expect Name(written) == Name(before + spelled + after)
    expect simple_key(written) is none
  }
}

test "a listed word in capitals is read alike with periods in it, even beside a hyphen" {
  expect Name("Ann An-N.E.E.") == Name("Ann An-NEE.")
}

test "any other letters with periods are initials" (_run: u32) {
  listed = sim.one_of(titles.union(placeholders).keys())
  word: Text = sim.one_of([
    sim.one_of(["jr", "md", "xx", "ex", "van", "doe", "owners"]),
    "q{listed}",
    "{listed}q",
    any_word("aejqи", 3 + Sim.below(3)),
  ])

  expect Name("{dotted(word)}. Garcia") == Name("{dotted(word, " ")} Garcia")
  expect Name("{dotted(listed, ". ")}. Garcia") == Name("{dotted(listed, " ")} Garcia")
  expect parts_of("Bal.l.c O'l.l.c") == "bal c c l l ol" and parts_of("l.l.cs") == "cs l l"
}

test "a row of any one mark, anywhere in a name, makes it incomplete" (_run: u32) {
  letters = "Maria Elena Garcia".char_list()
  at = Sim.below(letters.size + 1)
  row = any_word("xX#-–—~=+%@!/×•·○●□■█", 1).repeat(3 + Sim.below(20))
  expect gap_of(Text.from_chars(letters[..at]) + row + Text.from_chars(letters[at..])) is not none
}

test "any letter of Latin-1 makes a name incomplete if it's misread, and not otherwise" (
  _run: u32,
) {
  letters = "Maria Garcia".char_list()
  for code in 0xc0..=0xff {
    at = Sim.below(letters.size + 1)
    written = Text.from_chars(letters[..at] + [Char(u8(code))] + letters[at..])
    garbled = misread(written)
    expect gap_of(sim.one_of([written, unicode.nfd(written)])) is none
    expect gap_of(sim.one_of([garbled, garbled.replace("Ã", "A\u{303}")])) == :missing_pieces
  }
}

test "a Latin letter marks something as missing just when it's beside a Cyrillic or Greek one" (
  _run: u32,
) {
  letters = characters_in("LC")
  latin = letters.filter(letter => unicode.script(letter) == :latin)
  others = letters.filter(letter => unicode.script(letter) is :cyrillic | :greek)
  for _ in 0..50 {
    (one, other) = ("{sim.one_of(latin)}", "{sim.one_of(others)}")
    (first, second) = sim.one_of([(one, other), (other, one)])
    for between in ["", "\u{ad}", " ", "-", "'", "1"] {
      is_beside = between is "" | "\u{ad}"  // A soft hyphen can't be seen.
      written = "Maria Garcia {first}{between}{second}"
      name = Name(sim.one_of([written, unicode.nfd(written)]))
      expect (name.gap == :missing_pieces, name.writing.says_missing) == (is_beside, is_beside)
    }
  }
}

test "Greek beside Cyrillic, Latin beside Han or Armenian, and symbols aren't garbled letters" {
  expect gap_of(each("Ивαн Петров", "Ana王 Garcia", "Anaա Garcia", "Наша Ромашка™", "Иван ПетровⅢ"))
    is none
}

test "a key keeps the words that aren't compared" {
  expect Name("Smith, John Jr.").key == "john jr smith"
  expect Name("Unknown").key == "unknown"
}

test "swapping the two halves of a name changes nothing" (given: Text, family: Text) {
  expect Name("{given} {family}") == Name("{family}, {given}")
}

fn simple_key(written: Str) -> Text? {
  var words = [u64(0); max_simple_parts]
  count = try read_simple(written, edit words)
  words[..count].map(word => unpack(word)).join(" ")
}

test simple_key {
  "O'Brien-Núñez, MARÍA J."  => "j maria nunez obrien"
  "Christophers h g f e d c" => "c christophers d e f g h"
  "Christopherso Lee"        => none
  "a b c d e f g h i"        => none
  "Mrs Garcia"               => none
  "Garcia Garcia"            => none
  "Elm 12"                   => none
  "Иван Lee"                 => none
}

fn expect_read_alike(written: Str) {
  key = simple_key(written) else return
  expect Name(written).key == key and Name(written).parts.join(" ") == key
}

test "the shortcut reads a name as the long way does" (text: Text) {
  for written in [text, any_name()] + any_similar_names(5) { expect_read_alike(written) }
}

test "the shortcut reads every letter and mark as the long way does, whatever is next to it" {
  for code in 0..0x300 {
    letter = Char.of(u32(code)) else panic("not a character")
    for written in ["{letter}", "{letter}a{letter}{letter}e", "é{letter}İ {letter}", "K{letter}ñ"] {
      expect_read_alike(written)
    }
  }
}

fn ligature_words_of(written: Str) -> Text {
  Name(written).writing.ligature_words.map(word => word.0).join(" ")
}

test ligature_words_of {
  "Hans Weiss"            => ""
  "ÞÓR WEIẞ-Groß, Weiß"   => "groß weiß þor"
  "d´Œil Æ\u{301}sa王Ｓæ" => "dœil sæ æsa"
  "THĲS Ｇriﬃn ՍևԱԿ"      => "griﬃn thĳs սևակ"
  "Weiß'N/A"              => "weiß"
  "N/A\u{202e}Æ"          => "aæ"
  "Marceŀlina Acme™ Ⅲ"    => ""
}

test "a word with a ligature is a part of its name, even if an apostrophe keeps its marks apart" {
  name = Name("Qu\u{94d}'\u{93c}ß")
  expect unfolded_parts(name.parts, name.writing) == [Unfolded { at: 0, text: "qu\u{94d}\u{93c}ß" }]
}

test "a word with a ligature is one of its name's, whatever is around it" (
  before: Text,
  after: Text,
) {
  name = Name("{before}{sim.one_of(ligatures.keys())}{after}")
  expect not name.writing.ligature_words.is_empty()
  for (_, folded) in name.writing.ligature_words { expect name.key.words().has(folded) }
}

test "a word with a ligature is one of its name's, with any one character on either side of it" {
  set_time_limit(120s)
  for code in 0..0x20000 {
    letter = Char.of(u32(code)) else continue
    if letter == ' ' or unicode.category(letter) is :unassigned | :private_use { continue }

    piece = "a{letter}ß{letter}a"
    words = split(fold(piece)).flatten()
    for (_, folded) in ligature_words_in(piece) { expect words.has(folded) }
  }
}

test "a word with a ligature is a part of its name, whatever marks are in it" (_run: u32) {
  marks = "\u{301}\u{306}\u{345}\u{5bc}\u{64e}\u{654}\u{93c}\u{94d}\u{e49}\u{f71}\u{3099}\u{200d}"
  for _ in 0..50 {
    name = Name("Qu" + any_word("ßǅﬁᾳևำ\u{95b}\u{f73}ﭏﻻヿaиΣ'{marks}", 1 + Sim.below(5)))
    expect unfolded_parts(name.parts, name.writing).size == name.writing.ligature_words.size
  }
}

fn possessors_of(written: Str) -> Text { Name(written).writing.possessors.join(" ") }

test possessors_of {
  "Ng's son"                    => ""
  "NG’S son ???"                => "ng"
  "Ng's/Ana-Lo's, Ng's unknown" => "lo ng"
  "JD's Da's 4's D'Sa Los ???"  => ""
}

fn expect_nothing_missed(piece: Str) {
  expect not can_skip(piece) or not (says_missing(piece) or has_ligature(piece))
}

test "no piece that's skipped has a ligature or says that some is missing" (_run: u32) {
  for word in unknowns.keys() + rows_of_xs {
    for piece in [word, any_punctuated(word), "Christophers-{word}", "{word}-Li"] {
      expect_nothing_missed(any_spelling(piece))
    }
  }

  for _ in 0..100 {
    piece = sim.one_of([any_sign_of_missing(), any_word("aXxẋßя.,--'", Sim.below(16))])
    expect_nothing_missed(any_spelling(piece) + sim.one_of(["", ".", ","]))
  }
}

test "no row of one character that's skipped has a ligature or says that some is missing" {
  set_time_limit(120s)
  for code in 0..0x20000 {
    if Char.of(u32(code)) is some(letter) { expect_nothing_missed("{letter}{letter}{letter}.") }
  }
}

test "the shortcut leaves every listed word to the long way" {
  for word in titles.union(particles).union(placeholders).keys() + rows_of_xs {
    expect simple_key("Ana {word}") is none
  }
}

test fault_in {
  "Bob"        => none
  " Wm. "      => none
  "O'Brien"    => none
  "Doe"        => none
  "Æ"          => none
  "Ян"         => none
  "王"         => none
  "김"         => none
  ""           => :not_one_word
  "Mary Ann"   => :not_one_word
  "Mary-Ann"   => :not_one_word
  "Bob Bob"    => :not_one_word
  "Mr Bob"     => :not_one_word
  "J.R."       => :not_one_word
  "王伟"       => :not_one_word
  "B."         => :single_letter
  "É"          => :single_letter
  "Я"          => :single_letter
  "के"          => :single_letter
  "Bob2"       => :has_digit
  "Bob٣"       => :has_digit
  "Bob²"       => :has_digit
  "Bob๓"       => :has_digit
  "7"          => :has_digit
  "Bobby?"     => :marked_missing
  "Bob…"       => :marked_missing
  "Bob, N/A"   => :marked_missing
  "Mr"         => :listed_word
  "DOÑA"       => :listed_word
  "L.L.C."     => :listed_word
  "Al"         => :listed_word
  "unknown"    => :listed_word
  "XX"         => :listed_word
  "Gxxxxx"     => :listed_word
  "landlord"   => :listed_word
  "landlord's" => :listed_word
  "landlords"  => :listed_word
  "Bos's"      => :listed_word
}

test "a group's words are folded, and each is kept once" {
  expect read_group(["PEPE", "José", "Jose", "Weiß", "Wm."]) == ["jose", "pepe", "weiss", "wm"]
}

test "a group is refused for its first bad entry, before its words are counted" {
  expect read_group(["Robert", "Bob", "Al", "Jr"]) fails :bad_entry(BadEntry {
    entry: "Al",
    fault: :listed_word,
  })

  expect read_group(["B."]) fails :bad_entry(BadEntry { entry: "B.", fault: :single_letter })
  expect read_group(["Robert", "ROBERT"]) fails :too_few_words
  expect read_group([]) fails :too_few_words
}

test "any entry that's accepted is a part of a name that has it" (entry: Text) {
  if fault_in(entry) is not none { return }

  word = Name(entry).key
  expect Name("Peter de Novak {entry}").parts.has(word) and not is_initial(word)
}
