import sim
import unicode
import ./initials { is_initial }
import ./ligatures { has_ligature, positions_of }
import ./samples {
  any_name, any_punctuated, any_sign_of_missing, any_similar_names, any_spelling, any_word,
  any_words, characters_in,
}
import ./word_lists { placeholders, rows_of_xs, unknowns }

fn parts_of(written: Str) -> Text { Name(written).parts.join(" ") }

test parts_of {
  "García-López, María"       => "garcia lopez maria"
  "Mari\u{301}a  GARCIA"      => "garcia maria"
  "Dr. Ana R. de la Cruz Jr." => "ana cruz r"
  "J.R. de la Cruz"           => "cruz de j la r"
  "Seán O’Brien"              => "obrien sean"
  "Sean O´Brien"              => "obrien sean"
  "Łukasz Strauß"             => "lukasz strauss"
  "IŞIK Þór"                  => "isik thor"
  "Ｊｏ\u{ad}ｈｎ\u{a0}Ng"    => "john ng"
  "12 Elm Holdings, LLC"      => "12 elm holdings"
  "Иван ПЕТРОВ"               => "иван петров"
  "राम कुमार"                  => "कुमार राम"
  "王小明"                    => "小 明 王"
  "김민수"                    => "김 민 수"
  "Ana Garcia Garcia"         => "ana garcia garcia"
  "Ali Ali Ali Hassan"        => "ali ali hassan"
  "Garcia de Garcia"          => "garcia"
  "Bin Bin"                   => "bin"
  "Mr Bin Du"                 => "bin du"
  "Maria LNU"                 => "maria"
  "Maria N/A"                 => "maria"
  "N. A. Garcia"              => "a garcia n"
  "Juan/A. N/Ana"             => "a ana juan n"
  " - "                       => ""
}

test "a name is read alike with any dashes in place of its hyphens" (_run: u32) {
  dashes = characters_in("Pd")
  hyphenated: List<Text> = ["Mrs Garcia-Lopez", "Ana with-held", "Ana Gar---", "JA-Li Weiß-Ng's"]
  for written in hyphenated + [any_words().join("-")] {
    mixed = written.chars.map(letter => if letter == '-' { sim.one_of(dashes) } else { letter })
    expect Name(Text.from_chars(mixed)) == Name(written)
    for dash in dashes { expect Name(written.replace("-", "{dash}")) == Name(written) }
  }
}

test "every decimal digit counts as one, in a party, a record or a group" {
  for digit in characters_in("Nd") {
    name = Name("Mrs Garcia Apt{digit}")
    expect name.gap == :too_few_words and is_half_known(name.parts, name.writing)
    expect fault_in("Bob{digit}") == :has_digit
  }
}

fn dotted(word: Str, period: Str = ".") -> Text {
  word.char_list().map(letter => "{letter}").join(period)
}

test "a listed word is read alike with periods in it, whatever is around it" (_run: u32) {
  for word in titles.union(placeholders).keys() + rows_of_xs {
    if word.size < 3 { continue }

    spelled = sim.one_of([word, unicode.upper(word), word.replace("e", "É")])
    before = any_name() + sim.one_of([" ", ",", " (", " '", "-", " Inc.", " 1.", " 王"])
    after: Text = sim.one_of(["", ".", ".,", ".)", "'", "'s", ".Homes", "-Li", "王", ". J. Li"])
    written = before + dotted(spelled, sim.one_of([".", ".", "．"])) + after
    expect Name(written) == Name(before + spelled + after)
    expect simple_key(written) is none
  }
}

test "a listed word in capitals is read alike with periods in it, even beside a hyphen" {
  expect Name("Ann An-N.E.E.") == Name("Ann An-NEE.")
}

test "letters with periods are initials unless they spell a title or a placeholder" (_run: u32) {
  listed = sim.one_of(titles.union(placeholders).keys())
  word: Text = sim.one_of([
    sim.one_of(["jr", "md", "xx", "ex", "van", "doe", "owners"]),
    "q{listed}",
    "{listed}q",
    any_word("aejqи", 3 + Sim.below(3)),
  ])

  expect Name("{dotted(word)}. Garcia") == Name("{dotted(word, " ")} Garcia")
  expect Name("{dotted(listed, ". ")}. Garcia") == Name("{dotted(listed, " ")} Garcia")
  expect parts_of("Bal.l.c O'l.l.c") == "bal c c l l ol" and parts_of("l.l.cs") == "cs l l"
}

test "a key keeps the words that aren't compared" {
  expect Name("Smith, John Jr.").key == "john jr smith"
  expect Name("Unknown").key == "unknown"
}

test "swapping the two halves of a name changes nothing" (given: Text, family: Text) {
  expect Name("{given} {family}") == Name("{family}, {given}")
}

fn simple_key(written: Str) -> Text? {
  var words = [u64(0); max_simple_parts]
  count = try read_simple(written, edit words)
  words[..count].map(word => unpack(word)).join(" ")
}

test simple_key {
  "O'Brien-Núñez, MARÍA J."  => "j maria nunez obrien"
  "Christophers h g f e d c" => "c christophers d e f g h"
  "Christopherso Lee"        => none
  "a b c d e f g h i"        => none
  "Mrs Garcia"               => none
  "Garcia Garcia"            => none
  "Elm 12"                   => none
  "Иван Lee"                 => none
}

fn expect_read_alike(written: Str) {
  key = simple_key(written) else return
  expect Name(written).key == key and Name(written).parts.join(" ") == key
}

test "the shortcut for simple names reads one as the long way does" (text: Text) {
  for written in [text, any_name()] + any_similar_names(5) { expect_read_alike(written) }
}

test "the shortcut for simple names reads every letter and mark as the long way does" {
  for code in 0..0x300 {
    letter = Char.of(u32(code)) else panic("not a character")
    for written in ["{letter}", "{letter}a{letter}{letter}e", "é{letter}İ {letter}", "K{letter}ñ"] {
      expect_read_alike(written)
    }
  }
}

fn ligature_words_of(written: Str) -> Text {
  Name(written).writing.ligature_words.map(word => word.written).join(" ")
}

test ligature_words_of {
  "Hans Weiss"            => ""
  "ÞÓR WEIẞ-Groß, Weiß"   => "groß weiß þor"
  "d´Œil Æ\u{301}sa王Ｓæ" => "dœil sæ æsa"
  "THĲS Ｇriﬃn ՍևԱԿ"      => "griﬃn thĳs սևակ"
  "Weiß'N/A"              => "weiß"
  "N/A\u{202e}Æ"          => "aæ"
  "Marceŀlina Acme™ Ⅲ"    => ""
}

test "a word with a ligature is a part of its name, even if an apostrophe keeps its marks apart" {
  name = Name("Qu\u{94d}'\u{93c}ß")
  expect name.writing.ligature_words.map(word => (word.written, positions_of(word, name.parts)))
    == [("qu\u{94d}\u{93c}ß", [0])]
}

test "a word with a ligature is one of its name's, whatever is around it" (
  before: Text,
  after: Text,
) {
  name = Name("{before}{sim.one_of(ligatures.keys())}{after}")
  expect not name.writing.ligature_words.is_empty()
  for word in name.writing.ligature_words { expect name.key.words().has(word.folded) }
}

test "a word with a ligature is one of its name's, with any one character on either side of it" {
  set_time_limit(120s)
  for code in 0..0x20000 {
    letter = Char.of(u32(code)) else continue
    if letter == ' ' or unicode.category(letter) is :unassigned | :private_use { continue }

    piece = "a{letter}ß{letter}a"
    words = split(fold(piece)).flatten()
    for word in ligature_words_in(piece) { expect words.has(word.folded) }
  }
}

test "a word with a ligature is a part of its name, whatever marks are in it" (_run: u32) {
  marks = "\u{301}\u{306}\u{345}\u{5bc}\u{64e}\u{654}\u{93c}\u{94d}\u{e49}\u{f71}\u{3099}\u{200d}"
  for _ in 0..50 {
    name = Name("Qu" + any_word("ßǅﬁᾳևำ\u{95b}\u{f73}ﭏﻻヿaиΣ'{marks}", 1 + Sim.below(5)))
    expect name.writing.ligature_words.all(word => positions_of(word, name.parts).size == 1)
  }
}

fn possessors_of(written: Str) -> Text { Name(written).writing.possessors.join(" ") }

test possessors_of {
  "Ng's son"                    => ""
  "NG’S son ???"                => "ng"
  "Ng's/Ana-Lo's, Ng's unknown" => "lo ng"
  "JD's Da's 4's D'Sa Los ???"  => ""
}

fn expect_nothing_missed(piece: Str) {
  expect not can_skip(piece) or not (says_missing(piece) or has_ligature(piece))
}

test "no piece that's skipped has a ligature or says that some is missing" (_run: u32) {
  for word in unknowns.keys() + rows_of_xs {
    for piece in [word, any_punctuated(word), "Christophers-{word}", "{word}-Li"] {
      expect_nothing_missed(any_spelling(piece))
    }
  }

  for _ in 0..100 {
    piece = sim.one_of([any_sign_of_missing(), any_word("aXxẋßя.,--'", Sim.below(16))])
    expect_nothing_missed(any_spelling(piece) + sim.one_of(["", ".", ","]))
  }
}

test "no row of one character that's skipped has a ligature or says that some is missing" {
  set_time_limit(120s)
  for code in 0..0x20000 {
    if Char.of(u32(code)) is some(letter) { expect_nothing_missed("{letter}{letter}{letter}.") }
  }
}

test "the shortcut for simple names leaves every listed word to the long way" {
  for word in titles.union(particles).union(placeholders).keys() + rows_of_xs {
    expect simple_key("Ana {word}") is none
  }
}

test fault_in {
  "Bob"        => none
  " Wm. "      => none
  "O'Brien"    => none
  "Doe"        => none
  "Æ"          => none
  "Ян"         => none
  "王"         => none
  "김"         => none
  ""           => :not_one_word
  "Mary Ann"   => :not_one_word
  "Mary-Ann"   => :not_one_word
  "Bob Bob"    => :not_one_word
  "Mr Bob"     => :not_one_word
  "J.R."       => :not_one_word
  "王伟"       => :not_one_word
  "B."         => :single_letter
  "É"          => :single_letter
  "Я"          => :single_letter
  "के"          => :single_letter
  "Bob2"       => :has_digit
  "Bob٣"       => :has_digit
  "Bob²"       => :has_digit
  "Bob๓"       => :has_digit
  "7"          => :has_digit
  "Bobby?"     => :marked_missing
  "Bob…"       => :marked_missing
  "Bob, N/A"   => :marked_missing
  "Mr"         => :listed_word
  "DOÑA"       => :listed_word
  "L.L.C."     => :listed_word
  "Al"         => :listed_word
  "unknown"    => :listed_word
  "XX"         => :listed_word
  "Gxxxxx"     => :listed_word
  "landlord"   => :listed_word
  "landlord's" => :listed_word
  "landlords"  => :listed_word
  "Bos's"      => :listed_word
}

test "a group's words are folded, and each is kept once" {
  expect read_group(["PEPE", "José", "Jose", "Weiß", "Wm."]) == ["jose", "pepe", "weiss", "wm"]
}

test "a group is refused for its first bad entry, before its words are counted" {
  expect read_group(["Robert", "Bob", "Al", "Jr"]) fails :bad_entry(BadEntry {
    entry: "Al",
    fault: :listed_word,
  })

  expect read_group(["B."]) fails :bad_entry(BadEntry { entry: "B.", fault: :single_letter })
  expect read_group(["Robert", "ROBERT"]) fails :too_few_words
  expect read_group([]) fails :too_few_words
}

test "any entry that's accepted is a part of a name that has it" (entry: Text) {
  if fault_in(entry) is not none { return }

  word = Name(entry).key
  expect Name("Peter de Novak {entry}").parts.has(word) and not is_initial(word)
}
