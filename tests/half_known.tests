// Records that are only half known, which one full word is enough to find.

import namecheck { Closeness, Pair }
import sim
import ../core/names { Name }
import ../core/samples { any_sign_of_missing, any_words, office_descriptions, with_word }
import ./helpers {
  Answer, answer, check_one, clear, clients, conflicts, explanation, incomplete, only, opponent,
  person, register_of,
}

// Full words, each with a word that pairs with it. No two rows are alike.
const full_words: List<(Text, Text)> = [
  ("Okafor", "Okafro"),
  ("Ng", "Ngo"),
  ("O'Brien", "Brian"),
  ("Петров", "Петро"),
  ("陳", "陳"),
  ("Wolfeschlegelstein", "Wolf"),
]

test "a half-known client is found by one full word" {
  half_known = ["Garcia (first name unknown)", "Elena Gxxxxx", "Mrs Garcia 2019"]
  register = clients(half_known + ["J. Garcia", "Maria Garcia (landlord)"])
  expect answer(register, "Elena Garcia")
    == conflicts(half_known.map(name => (copy name, Closeness.partial)))
  expect answer(register, "Garsia, Pedro")
    == conflicts([(half_known[0], :partial), (half_known[2], :partial)])
  expect answer(register, "Pedro G. Novak") == clear
}

test "a half-known alias is found by one full word" {
  register = register_of([person("1", "Elena Novak", "client", ["Mrs de la Cruz 2019"])])
  finding = check_one(register, opponent("Rosa Cruz"))
  expect Answer(finding) == only("1", :partial)
  expect finding.matches[0].stored_name == "Mrs de la Cruz 2019"
  expect finding.matches[0].pairs == [Pair { new: "cruz", stored: "cruz", likeness: :same }]
  expect answer(register, "Rosa Novak") == clear
}

test "a half-known record and a whole one with the same words are told apart" {
  names = each(["Maria Garcia", "Maria Garcia ???"], ["Maria Garcia ???", "Maria Garcia"])
  register = clients(names)
  expect answer(register, "Maria Lopez") == only("Maria Garcia ???", :partial)

  both = names.map(name => (copy name, Closeness.exact))
  expect answer(register, "Maria Garcia") == conflicts(both)
  expect answer(register, "Maria Garcia ???") == conflicts(both, [:missing_pieces])
}

test "a record that says that some is missing is found by any of its full words" (_run: u32) {
  for _ in 0..20 {
    (word, alike) = sim.one_of(full_words)
    record = with_word(with_word(any_words(), word), any_sign_of_missing()).join(" ")
    register = register_of([
      person("whole", Name(record).key, "opponent"),
      sim.one_of([person("1", record, "client"), person("1", "Peter Novak", "client", [record])]),
    ])

    party = with_word(any_words(), sim.one_of([word, alike])).join(" ")
    expect check_one(register, opponent(party)).verdict() == :possible_conflict
  }
}

test "numbers beside a one-word record never hide it" (_run: u32) {
  (word, alike) = sim.one_of(full_words)
  var record: List<Text> = [sim.one_of(["", "Mrs", "de la", "landlord", word]), word]
  for _ in 0..=Sim.below(3) {
    record = with_word(record, sim.one_of(["2019", "#4A", "3rd", "B12", "٣", "1-10", "{word}2"]))
  }

  party = with_word(any_words(), sim.one_of([word, alike, "{word}2"])).join(" ")
  expect answer(clients([record.join(" ")]), party).verdict == :possible_conflict
}

test "another script's digits are digits" {
  register = clients(["Mrs Garcia ២០១៩", "પટેલ ૨૦૧૯"])
  expect answer(register, "Elena Garcia") == only("Mrs Garcia ២០១៩", :partial)
  expect answer(register, "રમેશ પટેલ") == only("પટેલ ૨૦૧૯", :partial)
  expect answer(register, "Mrs Novak Apt૪") == incomplete(:too_few_words)
}

test "a record that isn't half known needs two pairs, whatever the party marks" (_run: u32) {
  (word, _) = sim.one_of(full_words)
  others: List<Text> = ["J.", "J. 2019", "Jane Doe", "Jane Roe", "Does", "Ana 2019", "Ana Foxx"]
  described = "Ana {sim.one_of(office_descriptions)}{sim.one_of(["", "s", "'s"])}"
  names: List<Text> = (others + [described]).map(other => "{word} {other}")
  register = clients(names.map(name => name[..]))
  expect answer(register, "Peter {word}") == clear

  marked = answer(register, "Peter {word} {any_sign_of_missing()}")
  expect marked.verdict == :incomplete and marked.matches == []
}

test "an initial, a number or a particle isn't enough to find a half-known record" (_run: u32) {
  register = clients(["de Okafor J. PNC 2019 {any_sign_of_missing()}"])
  for word in ["O.", "Ok", "J.", "John", "PNC", "2019", "de"] {
    expect answer(register, "Yu Wu {word}").matches == []
  }
}

test "a possessive doesn't hide a half-known client" {
  family = each("Ng", "Lo", "Do")
  stored = "{family}'s son (name unknown)"
  expect answer(clients([stored]), "Amy {family}") == only(stored, :partial)
  expect answer(clients([stored]), "Amy Novak") == clear
}

test "a possessive is only found by its very word, in a record that says that some is missing" {
  register = clients(["Los son (name unknown)", "Lo's son", "Lo's son (name unknown)"])
  expect answer(register, "Amy Lo") == only("Lo's son (name unknown)", :partial)
  expect explanation(register, "Amy Lo") == "lo/lo: same"
  expect answer(register, "Amy Li") == clear
}

test "a record with a possessive is shown by its usual pairs, if it has enough" {
  stored = "Ng's son (name unknown)"
  register = clients([stored])
  expect answer(register, "Ng's son") == only(stored, :close, [:too_few_words])
  expect explanation(register, "Ng's son") == "ngs/ngs: same, son/son: same"
}

test "a party's alias finds a possessive in a person's alias" {
  register = register_of([person("1", "Peter Novak", "witness", ["Lo's son (name unknown)"])])
  finding = check_one(register, opponent("Amy Chen", ["Amy Lo"]))
  expect Answer(finding) == Answer { verdict: :needs_review, matches: [("1", :partial)] }

  found = finding.matches[0]
  expect (found.new_name, found.stored_name) == ("Amy Lo", "Lo's son (name unknown)")
  expect found.pairs == [Pair { new: "lo", stored: "lo", likeness: :same }]
}
