import sim
import unicode
import ./names { Name }
import ./samples {
  any_name, any_punctuated, any_word, any_words, characters_in, misread, with_word,
}
import ./word_lists { placeholders, rows_of_xs }

// Such as 1980, 3rd or B12, with the digits of any script.
fn any_number() -> Text {
  any_word("abeu", Sim.below(3))
    + any_word("0149٣५７", 1 + Sim.below(4))
    + any_word("adehrt", Sim.below(3))
}

// Up to three consonants of one alphabet, or one letter with its marks. There's no G, since Ng is a
// name.
fn any_initials() -> Text {
  alphabet: Str = sim.one_of(["bcçdfhjklmnñpqrstvwz", "бвгджзклмнпрстфхцчшщ", "βγδζθκλμνξπρστφχψ"])
  marked = any_word("कजडपर", 1) + any_word("\u{93c}\u{940}\u{947}", 1 + Sim.below(2))
  sim.one_of([any_word(alphabet, 1 + Sim.below(3)), marked])
}

// In any script, and with their accents typed in either way.
fn any_two_capitals() -> Text {
  capitals = any_word(sim.one_of(["AEIJLNGOUY", "ÁÉÑÖŁÆÞJ", "АИЙОВЯ", "ΑΈΓΩ", "ＡＪＯ"]), 2)
  sim.one_of([unicode.nfd(capitals), capitals])
}

fn gap_of(written: Str) -> Gap? { Name(written).gap }

test gap_of {
  "Maria Garcia"          => none
  "Li Na"                 => none
  "Kim Min-su"            => none
  "Amy Ng"                => none
  "Juan/Ana Perez"        => none
  "Mai Her"               => none
  "Minh Le"               => none
  "王明"                  => none
  "Comfort Doe"           => none
  "Mr. John Q. Smith"     => none
  "Ян Ли"                 => none
  "علي حسن"               => none
  "राम कुमार"              => none
  "Jamie Foxx"            => none
  "Garcia,,,   Maria"     => none
  "Maria Garcia--Lopez"   => none
  "Trader Joe's"          => none
  "Ana D'Sa"              => none
  ""                      => :too_few_words
  "Garcia"                => :too_few_words
  "M. Garcia"             => :too_few_words
  "É. Ñ. Garcia"          => :too_few_words
  "Mrs Garcia"            => :too_few_words
  "Garcia Garcia"         => :too_few_words
  "de la Cruz"            => :too_few_words
  "Garcia-Lopez"          => :too_few_words
  "Mr Jean\u{2011}Pierre" => :too_few_words
  "KJ Okafor"             => :too_few_words
  "AJ Okafor"             => :too_few_words
  "Okafor 1980"           => :too_few_words
  "王"                    => :too_few_words
  "Doe, Jane"             => :placeholder
  "Maria Elena LNU"       => :placeholder
  "Unkown Okafor"         => :placeholder
  "XXX Okafor"            => :placeholder
  "Not known"             => :placeholder
  "Client's ex-husband"   => :placeholder
  "Maria Elena ???"       => :missing_pieces
  "N/A"                   => :missing_pieces
  "N/A, Maria Elena"      => :missing_pieces
  "Maria Gar…"            => :missing_pieces
  "Mar\u{fffd}a Garcia"   => :missing_pieces
}

test "two titles that are joined by a hyphen aren't a name" {
  expect gap_of("Detective-Sergeant Garcia-Lopez") == :too_few_words
  expect gap_of("Mr-and-Mrs Garcia-Lopez") == :too_few_words
  expect gap_of("Detective-Sergeant Ana Garcia-Lopez") is none
  expect gap_of("Det-Udom Garcia-Lopez") is none
}

test "initials or particles that are joined by a hyphen aren't a name" {
  expect gap_of("M-A Garcia-Lopez") == :too_few_words
  expect gap_of("Mrs de-la Cruz-Lopez") == :too_few_words
  expect gap_of("A-Ra Garcia-Lopez") is none
}

test "no titles make one name complete, however they're joined" (_run: u32) {
  name: Text = sim.one_of(["Garcia", "Garcia-Lopez", "J. Garcia-Lopez", "de la Cruz-Lopez", "王"])
  var words: List<Text> = [name]
  for _ in 0..=Sim.below(3) { words = with_word(words, sim.one_of(titles.keys())) }

  var written = ""
  for word in words {
    written.add(word + sim.one_of([" ", "-", "\u{2011}", "\u{2013}", " - ", "/"]))
  }

  expect gap_of(written) == :too_few_words
}

test "no number makes one name complete" (_run: u32) {
  expect gap_of(with_word(["Garcia"], any_number()).join(" ")) == :too_few_words
}

test "no initials make one name complete" (_run: u32) {
  expect gap_of(with_word(["Garcia"], any_initials()).join(" ")) is not none
}

test "no two capitals make one name complete, whatever is around them" (_run: u32) {
  before: Text = sim.one_of(["", "(", "\"", "‘", "Mr.", "M-", "OA\u{2011}"])
  after: Text = sim.one_of(["", ")", ".", ",", "’", "'s", "´S", "ʼs", "/EA", "\u{200b}"])
  initials = before + any_two_capitals() + after
  rest: Text = sim.one_of(["Garcia", "Garcia-Lopez", "Mrs GARCIA", "de la CRUZ", "Иванов"])
  expect gap_of(sim.one_of(["{initials} {rest}", "{rest},{initials}"])) == :too_few_words
}

test "two capitals take nothing from a name that's complete without them" (_run: u32) {
  name: Text = sim.one_of(["Jo Li", "Ana D'SA", "LI-Wei Ng", "ANA Lee", "Yu Æsa", "王明", "Ян Ли"])
  expect gap_of("{name} {any_two_capitals()}") is none and gap_of("JO LI {name}") is none
}

test "case doesn't matter in a name that's all in capitals" (_run: u32) {
  name = unicode.upper("{any_name()} {any_two_capitals()}")
  expect gap_of(name) == gap_of(unicode.lower(name))
}

test "hyphens never make a full word out of words that aren't" (_run: u32) {
  words = List.filled_by(2 + Sim.below(3), _ => sim.one_of([
    sim.one_of(titles.keys()),
    sim.one_of(particles.keys()),
    any_word("aejmи", 1),
    any_initials(),
    any_number(),
  ]))

  expect gap_of(with_word(["Garcia-Lopez"], words.join("-")).join(" ")) is not none
}

test "no apostrophe or hyphen makes a name of a listed word" (_run: u32) {
  for word in placeholders.keys() + rows_of_xs {
    expect gap_of(with_word(any_words(), any_punctuated(word)).join(" ")) == :placeholder
  }

  for word in titles {
    expect gap_of(with_word(["Garcia"], any_punctuated(word)).join(" ")) is not none
  }
}

test "a row of any one mark, anywhere in a name, makes it incomplete" (_run: u32) {
  letters = "Maria Elena Garcia".char_list()
  at = Sim.below(letters.size + 1)
  row = any_word("xX#-–—~=+%@!/×•·○●□■█", 1).repeat(3 + Sim.below(20))
  expect gap_of(Text.from_chars(letters[..at]) + row + Text.from_chars(letters[at..])) is not none
}

test "any letter of Latin-1 makes a name incomplete if it's misread, and not otherwise" (
  _run: u32,
) {
  letters = "Maria Garcia".char_list()
  for code in 0xc0..=0xff {
    at = Sim.below(letters.size + 1)
    written = Text.from_chars(letters[..at] + [Char(u8(code))] + letters[at..])
    garbled = misread(written)
    expect gap_of(sim.one_of([written, unicode.nfd(written)])) is none
    expect gap_of(sim.one_of([garbled, garbled.replace("Ã", "A\u{303}")])) == :missing_pieces
  }
}

test "a Latin letter marks something as missing just when it's beside a Cyrillic or Greek one" (
  _run: u32,
) {
  letters = characters_in("LC")
  latin = letters.filter(letter => unicode.script(letter) == :latin)
  others = letters.filter(letter => unicode.script(letter) is :cyrillic | :greek)
  for _ in 0..50 {
    (one, other) = ("{sim.one_of(latin)}", "{sim.one_of(others)}")
    (first, second) = sim.one_of([(one, other), (other, one)])
    for between in ["", "\u{ad}", " ", "-", "'", "1"] {
      is_beside = between is "" | "\u{ad}"  // A soft hyphen can't be seen.
      written = "Maria Garcia {first}{between}{second}"
      name = Name(sim.one_of([written, unicode.nfd(written)]))
      expect (name.gap == :missing_pieces, name.writing.says_missing) == (is_beside, is_beside)
    }
  }
}

test "Greek beside Cyrillic, Latin beside Han or Armenian, and symbols aren't garbled letters" {
  expect gap_of(each("Ивαн Петров", "Ana王 Garcia", "Anaա Garcia", "Наша Ромашка™", "Иван ПетровⅢ"))
    is none
}
