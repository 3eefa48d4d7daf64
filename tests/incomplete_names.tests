// Names that are too incomplete to clear, and the words in them that aren't names.

import namecheck { Pair, Register }
import sim
import ../core/samples { any_words, office_descriptions, office_titles, with_word }
import ./helpers {
  Answer, answer, answer_and_pairs, check_one, clear, clients, conflicts, incomplete, only,
  opponent, person, register_of,
}

// Checks that `word` gets the answers that `model` gets, in a party, in the register and in both.
fn expect_treated_alike(word: Str, model: Str) {
  new = any_words()
  stored = [new] + List.filled_by(5, _ => any_words())
  stored_with_word = stored.map(words => with_word(words, word))
  stored_with_model = stored.map(words => words + [copy model])
  (new_with_word, new_with_model) = (with_word(new, word), new + [copy model])

  expect answer_and_pairs(stored, new_with_word) == answer_and_pairs(stored, new_with_model)
  expect answer_and_pairs(stored_with_word, new) == answer_and_pairs(stored_with_model, new)
  expect answer_and_pairs(stored_with_word, new_with_word)
    == answer_and_pairs(stored_with_model, new_with_model)
}

// The answer for an opponent, if the only record is Maria Garcia.
fn against_garcia(name: Str) -> Answer { answer(clients(["Maria Garcia"]), name) }

test against_garcia {
  "Detective Novak"                            => incomplete(:too_few_words)
  "Officer Peter Novak"                        => clear
  "Doctor Maria Garcia"                        => only("Maria Garcia", :close)
  "Department of Children and Family Services" => clear
  "Don Novak"                                  => clear
  "Pastor Novak"                               => clear
  "Judge Novak"                                => clear
  "Peter Novak's father"                       => incomplete(:placeholder)
  "Peter Novak's brother"                      => incomplete(:placeholder)
  "property manager"                           => incomplete(:placeholder)
  "Son Novak"                                  => clear
  "Novak Brothers"                             => incomplete(:placeholder)
}

test "a title and a family name find a client with that family name" {
  name = each(
    "Señora Garcia",
    "SENORA GARCIA",
    "Mister Garcia",
    "Officer Garcia",
    "Garcia, Sgt.",
    "the Garcia family",
  )

  finding = check_one(clients(["Maria Garcia"]), opponent(name))
  expect Answer(finding) == only("Maria Garcia", :partial, [:too_few_words])
  expect finding.matches[0].pairs == [Pair { new: "garcia", stored: "garcia", likeness: :same }]
}

test "a client who was recorded by a title and a family name is found" {
  register = register_of([person("1", "Officer Garcia", "client")])
  expect answer(register, "Maria Garcia") == only("1", :partial)
  expect answer(register, "garcia, officer") == only("1", :exact, [:too_few_words])
}

test "an alias that's a title and a family name is incomplete" {
  finding = check_one(clients(["Maria Garcia"]), opponent("Peter Novak", ["Mister Novak"]))
  expect Answer(finding) == incomplete(:too_few_words)
  expect finding.incomplete_names[0].name == "Mister Novak"
}

test "a title and one name are never clear, and never hide a client with that name" (_run: u32) {
  for title in office_titles {
    name: Text = sim.one_of(["García", "Ng", "O'Brien", "Иван"])
    titled = with_word([name], title).join(" ")
    full = with_word([name], "Maria").join(" ")

    expect check_one(Register.new(), opponent(titled)).verdict() == :incomplete
    for (new, stored) in [(titled, full), (full, titled), (titled, titled)] {
      register = register_of([person("1", stored, "client")])
      expect check_one(register, opponent(new)).verdict() == :possible_conflict
    }
  }
}

test "every title is treated as Mrs is, in any name" (_run: u32) {
  for title in office_titles { expect_treated_alike(title, "Mrs") }
}

test "a description still finds the person whose name is in it" {
  finding = check_one(clients(["Maria Garcia"]), opponent("Maria's sister"))
  expect Answer(finding) == only("Maria Garcia", :partial, [:placeholder])
  expect finding.matches[0].pairs
    == [Pair { new: "marias", stored: "maria", likeness: :misspelled(1) }]
}

test "the landlord's son is a description, and not a name" {
  name = each("the landlord's son", "my husband’s lawyer", "John Doe's son", "Novak's case-worker")
  expect against_garcia(name) == incomplete(:placeholder)
}

test "a name with a description in it is never clear, and still finds itself" (_run: u32) {
  for description in office_descriptions {
    name = with_word(any_words(), description).join(" ")
    party = sim.one_of([opponent(name), opponent("Peter Novak", [name])])
    register = register_of([person("1", name, "opponent"), person("2", "Wu", "opponent", [name])])
    expect Answer(check_one(register, party)) == Answer {
      verdict: :incomplete,
      matches: [("1", :exact), ("2", :exact)],
      gaps: [:placeholder],
    }
  }
}

test "every description is treated as father is, in any name" (_run: u32) {
  for description in office_descriptions { expect_treated_alike(description, "father") }
}

test "Jane Roe and her landlords are stand-ins, and not names" {
  register = clients(["Peter Novak"])
  name = each(
    "Jane Roe",
    "Roe, Richard",
    "Richard Doe",
    "John Does 1-10",
    "Does 1 through 10",
    "her landlords",
    "the neighbors upstairs",
    "Novak Brothers",
  )

  expect answer(register, name) == incomplete(:placeholder)
  expect answer(register, "Susan Roe") == clear
}

test "Roe, Does and plural descriptions still pair as words" {
  register = clients(["Jane Doe", "Jane Roe", "John Does 1-10", "Novak Brothers"])
  expect answer(register, each("Jane Novak", "John Novak")) == clear
  expect answer(register, "Novak Brothers") == only("Novak Brothers", :exact, [:placeholder])
}

test "no stand-in is ever clear, in any name, spelling or position" (_run: u32) {
  stand_ins: List<List<Text>> = office_descriptions.map(description => ["{description}s"])
    + [["Does"], ["case-workers"], ["neighbors'"], ["Richard", "Doe"]]
    + [["John", "Roe"], ["Jane", "Roe"], ["Richard", "Roe"], ["Baby", "Roe's"]]

  for stand_in in stand_ins {
    var words = any_words() + ["Peter", "Novak"]
    for word in stand_in { words = with_word(words, word) }
    expect answer(Register.new(), words.join(" ")) == incomplete(:placeholder)
  }
}

test "a name that only looks like a stand-in can be cleared" {
  name = each("Susan Doe", "Susan Doe's Diner", "Jane Monroe", "Peter Names", "Peter Novak Sons")
  expect against_garcia(name) == clear
}

test "L.L.C. and L.N.U. are the words that they spell, and J.R.R. is initials" {
  register = clients(["Acme L.L.C.", "J.R.R. Smith"])
  expect answer(register, "Acme Homes") == only("Acme L.L.C.", :partial)
  expect answer(register, "Acme LLC") == only("Acme L.L.C.", :exact, [:too_few_words])
  expect answer(register, "John Smith") == only("J.R.R. Smith", :partial)
  expect answer(register, each("Maria Elena L.N.U.", "Maria Elena l.n.u"))
    == incomplete(:placeholder)
}

test "an ordinal or an apartment number isn't a given name" {
  name = each("Mr Novak, 3rd", "Mrs Novak #4A", "Novak B12", "Tenant1 Novak", "John Doe2")
  expect against_garcia(name) == incomplete(:too_few_words)
}

test "initials aren't a given name, in any script" {
  name = each("JRR Novak", "ВВ Новак", "ΓΚ Νόβακ", "के. शर्मा", "மு. குமார்")
  expect against_garcia(name) == incomplete(:too_few_words)
}

test "two capitals aren't a given name, if the name has small letters" {
  register = clients(["John Smith"])
  expect answer(register, each("JA Smith", "Smith, JA", "LI Na")) == incomplete(:too_few_words)
  expect answer(register, each("Li Na", "JA SMITH", "Peter JA Novak")) == clear
}

test "two capitals still pair as a word" {
  expect answer(clients(["Li Na", "Li Nan"]), "LI Na")
    == conflicts([("Li Na", :exact), ("Li Nan", :close)], [:too_few_words])
}

test "another script's hyphen doesn't make a family name complete" {
  register = clients(["Peter Novak"])
  name = each("Mrs. כהן\u{5be}לוי", "Mr. Տեր\u{58a}Պետրոսյան", "Mrs. ガルシア\u{30a0}ロペス")
  expect answer(register, name) == incomplete(:too_few_words)
  expect answer(register, "Արամ Տեր\u{58a}Պետրոսյան") == clear
}

test "a name that's partly blanked out is never clear" {
  expect against_garcia("XXXXX Garcia") == only("Maria Garcia", :partial, [:placeholder])
  expect against_garcia("Maria Gxxxxx") == incomplete(:placeholder)
  name = each("Maria ####ia", "Maria ████ia", "Peter Nov---", "Pe¿er Novak", "محمد عل؟")
  expect against_garcia(name) == incomplete(:missing_pieces)
}

test "a row of Xs of any length is treated as FNU is, in any name" (_run: u32) {
  for length in 2..=16 { expect_treated_alike("X".repeat(length), "FNU") }
}

test "a client whose given name was recorded as N/A is found" {
  register = register_of([person("1", "Garcia, N/A", "client")])
  expect answer(register, "Maria Garcia") == only("1", :partial)
  expect against_garcia("N/A Garcia") == only("Maria Garcia", :partial, [:missing_pieces])
  expect against_garcia("Peter Paul,N/A") == incomplete(:missing_pieces)
}

test "every mark for a missing name is treated as ??? is, whatever is around it" (_run: u32) {
  for mark in ["N/A", "Ｎ\u{ff0f}Ａ", "*", "…", "__", "###", "\u{fffd}"] {
    before: Text = sim.one_of(["", "(", "\"", "'", "#", "Ann,", "Ann-", "Ann/", "Иван:"])
    after: Text = sim.one_of(["", ")", "\"", "'", ";", ",Li", "-Li", "/Li"])
    expect_treated_alike("{before}{mark}{after}", "{before}???{after}")
  }
}

test "a row of apostrophes or lone accents doesn't mark anything as missing" {
  expect against_garcia(each("Maria Elena ¯¯¯", "Maria Elena '''")) == clear
}

test "a garbled accent marks something as missing" {
  register = clients(["Maria MuÃ±oz"])
  expect answer(register, "Maria Muñoz") == only("Maria MuÃ±oz", :partial)
  expect answer(register, "JosÃ© PeÃ±a Lopez") == incomplete(:missing_pieces)
  expect answer(register, "JOÃO CONCEIÇÃO") == clear
  expect answer(clients(["Maria Muñoz"]), "Maria MuÃ±oz") == incomplete(:missing_pieces)
}

test "a look-alike letter marks something as missing" {
  (first, all) = ("M\u{430}ria Garcia", "Maria Garcia".replace("a", "\u{430}"))
  expect against_garcia(all) == incomplete(:missing_pieces)
  expect against_garcia(first) == only("Maria Garcia", :close, [:missing_pieces])
  expect against_garcia("Иван Novak") == clear
  expect answer(clients([all]), "Maria Garcia") == only(all, :partial)
}

test "garbled letters keep a party from being cleared only if they're in the party's name" {
  register = register_of([person("1", "Maria MuÃ±oz", "opponent")])
  (whole, garbled) =
    (check_one(register, opponent("Maria Lopez")), check_one(register, opponent("MuÃ±oz, Maria")))
  expect Answer(whole) == Answer { verdict: :clear, matches: [("1", :partial)] }
  expect Answer(garbled)
    == Answer { verdict: :incomplete, matches: [("1", :exact)], gaps: [:missing_pieces] }
  expect (whole.matches + garbled.matches).all(found => found.concern == :harmless)
}
