// Groups of words that may stand for each other, such as Robert and Bob.

import namecheck { BadEntry, GroupRefusal, Likeness, Pair, gap_in }
import random
import sim
import ../core/names { Name, read_group }
import ../core/samples { any_company_name, any_marked_name, any_similar_names }
import ../core/starter { starter_groups }
import ./helpers {
  Answer, answer, check_one, clear, clients, conflicts, explanation, incomplete, only, opponent,
  person, register_of,
}
import ./offices { Office, any_groups, any_office, any_office_of_companies }

test "a group applies to everyone, whether it's added before them, after them or twice" {
  group: List<Text> = ["Robert", "Bob", "Bobby"]
  names = ["Robert Smith", "Bobby Smith", "Robert Jones"]
  expect answer(clients(names), "Smyth, BOB") == only("Bobby Smith", :partial)

  (before, after) = each((0, 1), (1, 0), (1, 1), (0, 2))
  var register = clients(names, groups: List.filled(before, group))
  for _ in 0..after { register.add_group(group) }
  expect answer(register, "Smyth, BOB")
    == conflicts([("Robert Smith", :close), ("Bobby Smith", :close)])
  expect explanation(register, "Smyth, BOB")
    == "bob/robert: listed as equivalent, smyth/smith: 1 letter change"
  expect answer(register, "Robert Smith")
    == conflicts([("Robert Smith", :exact), ("Bobby Smith", :close)])
}

test "a group applies to aliases, on either side" {
  var register = register_of([person("1", "Luis Ortega", "client", ["Jose Ruiz"])])
  register.add_group(["José", "PEPE"])
  finding =
    check_one(register, each(opponent("Pepe Ruiz"), opponent("Carlos Vega", ["Ruiz, Pepe"])))
  expect Answer(finding) == only("1", :close)
  expect finding.matches[0].stored_name == "Jose Ruiz"
  expect finding.matches[0].pairs[0] == Pair { new: "pepe", stored: "jose", likeness: :equivalent }
  expect answer(register, "Pepe Ortega") == clear
}

test "groups don't chain" {
  register = clients(["Edward Novak", "Theodore Novak"], groups: [
    ["Edward", "Ted", "Ed"],
    ["Theodore", "Ted"],
  ])
  expect answer(register, "Ted Novak")
    == conflicts([("Edward Novak", :close), ("Theodore Novak", :close)])
  expect answer(register, "Edward Novak") == only("Edward Novak", :exact)
  expect answer(register, "Ed Novak") == only("Edward Novak", :close)
  expect explanation(register, "Ed Novak") == "ed/edward: listed as equivalent, novak/novak: same"
}

test "a listed equivalent is shown after letter changes and before a fragment, in any script" {
  register = clients(["Christopher Hall", "Stephen Clark", "王伟"], groups: [
    ["Christopher", "Chris"],
    ["Stephen", "Steven"],
    ["王", "Wang"],
    ["伟", "Wei"],
  ])

  (new, stored, shown) = each(
    ("Chris Hall", "Christopher Hall", "chris/christopher: listed as equivalent, hall/hall: same"),
    ("Steven Clark", "Stephen Clark", "clark/clark: same, steven/stephen: 2 letter changes"),
    ("Wei Wang", "王伟", "wang/王: listed as equivalent, wei/伟: listed as equivalent"),
  )

  expect answer(register, new) == only(stored, :close)
  expect explanation(register, new) == shown
}

test "a listed equivalent can be the one pair for a one-word name or a half-known record" {
  register =
    clients(["William Jones", "Bill Gxxxxx", "W. Novak"], groups: [["William", "Bill", "Wm."]])
  expect answer(register, "Bill")
    == conflicts([("William Jones", :partial), ("Bill Gxxxxx", :partial)], [:too_few_words])
  expect answer(register, "Wm. Jones")
    == conflicts([("William Jones", :close), ("Bill Gxxxxx", :partial)], [:too_few_words])
  expect answer(register, each("Bill", "Wm. Jones")).gaps == [:too_few_words]
  expect answer(register, each("William Okafor", "Bill Novak")) == only("Bill Gxxxxx", :partial)
}

test "a name is close if groups pair all of it, even where another pairing is worth more" {
  register = clients(["Jack Johnathan"], groups: [["Jack", "John"], ["Jack", "Johnathan"]])
  expect answer(register, "John Jack") == only("Jack Johnathan", :close)
}

test "initials without periods don't pair through a group" {
  register = clients(["JD Smith", "RJ Smith"], groups: [["Robert", "Bob"]])
  expect answer(register, "Robert Smith") == only("RJ Smith", :partial)
  expect explanation(register, "Robert Smith") == "robert/rj: initial, smith/smith: same"
  expect answer(register, "Bob Smith") == clear
}

test "one slip from a group's word of five or more letters is nearly a listed equivalent" {
  register = clients(["Robret Smith", "James Hill", "Margaret Okafor", "Margret Okafor"], groups: [
    ["Robert", "Bob"],
    ["James", "Jim"],
    ["Margaret", "Peggy"],
  ])

  expect answer(register, "Bob Smith") == only("Robret Smith", :partial)
  expect explanation(register, "Bob Smith")
    == "bob/robret: nearly a listed equivalent, smith/smith: same"
  expect check_one(register, opponent("Bob Smith")).matches[0].pairs[0].likeness == :near_equivalent
  expect answer(register, "Pegy Okafor") == only("Margaret Okafor", :partial)
  expect answer(register, "Tim Hill") == clear
}

// How two given names pair, if the only group has the words of `group`.
fn likeness_with(group: Str, new: Str, stored: Str) -> Likeness? {
  register = clients(["{stored} Okafor"], groups: [group.words().map(word => copy word)])
  found = try check_one(register, opponent("{new} Okafor")).matches.first()
  found.pairs.first_where(pair => pair.new != "okafor")?.likeness
}

test likeness_with {
  "Robert Bob", "Robert", "Robret"           => :misspelled(2)
  "Weiss Weib", "Weib", "Weiß"               => :misspelled(2)
  "Christopher Chris", "Chris", "Christophe" => :fragment
  "Edward Ed", "Ed", "Edwrd"                 => :near_equivalent
  "Robert Bob", "Bob", "Rob3rt"              => :near_equivalent
  "Александр Шура", "Алексанрд", "Шура"      => :near_equivalent
  "Wolfeschlegel Bob", "Bob", "Wolfeschlege" => :near_equivalent
  "Zhang 张", "张", "Zhamg"                  => :near_equivalent
  "Weiß Blanco", "Blanco", "Weiß"            => :equivalent
  "Weiß Blanco", "Blanco", "Weis"            => :near_equivalent
  "Weiß Blanco", "Blanco", "Weib"            => none
  "Thĳs Matt", "Matt", "Thas"                => none
  "Weise Blanco", "Blanco", "Weiße"          => :near_equivalent
  "Weide Blanco", "Blanco", "Weiße"          => none
  "Иван Ваня", "Ваня", "Иваг"                => none
  "Robert Bob", "Bob", "Rupert"              => none
  "Robert Bob", "Bob", "Robertson"           => none
  "Robert Bob", "Bob", "Bert"                => none
  "Robert Bob", "Bob", "R."                  => none
  "Robert Bob", "Ro", "Bob"                  => none
}

test "a slip through a group can be the one pair for a one-word name or a half-known record" {
  (new, stored) = each(("Bob", "Robret Smith"), ("Robret Smith", "Bob"), ("Bob Li", "Robret Gxxx"))
  found = answer(clients([stored], groups: [["Robert", "Bob"]]), new)
  expect found.verdict == :possible_conflict and found.matches == [(stored, :partial)]
}

test "a group that's refused changes nothing" {
  var register = clients(["Robert Smith"])
  expect register.add_group(["Robert", "Bob", "Al", "Jr"]) fails :bad_entry(BadEntry {
    entry: "Al",
    fault: :listed_word,
  })

  for entry in ["Mary Ann", "Mary-Ann", "", "B.", "Bob2", "Bobby?", "Mr", "unknown", "landlord"] {
    var refused: Text? = none
    register.add_group(["Robert", "Bob", entry]) catch :bad_entry(bad) { refused = bad.entry }
    expect refused == entry
  }

  expect register.add_group(["Robert", "ROBERT"]) fails :too_few_words
  expect register.add_group([]) fails :too_few_words
  expect answer(register, each("Bob Smith", "Susan Doe")) == clear
  expect answer(register, "Richard Doe") == incomplete(:placeholder)
}

test "a group is refused for an entry with a look-alike letter" {
  var register = clients(["Maria Garcia"])
  expect register.add_group(["Maria", "Masha", "M\u{430}ry"]) fails :bad_entry(BadEntry {
    entry: "M\u{430}ry",
    fault: :marked_missing,
  })

  expect answer(register, "Masha Garcia") == clear
}

test "a refusal says what's wrong" {
  expect "{GroupRefusal.bad_entry(BadEntry { entry: "B.", fault: :single_letter })}"
    == "a group can't have \"B.\": it's a single letter"
  expect "{GroupRefusal.too_few_words}" == "the group has fewer than two different words"
}

test "adding a group loses no match, makes none less close and clears nobody" (_run: u32) {
  office = each(any_office(), any_office_of_companies())
  var register = register_of(office.people)
  for group in office.groups {
    before = check_one(register, office.party)
    register.add_group(group)
    after = check_one(register, office.party)
    for (id, closeness) in Answer(before).matches {
      expect Answer(after).matches.any(((other, now)) => other == id and Int(now) <= Int(closeness))
    }

    expect before.verdict() == :clear or after.verdict() != :clear
    expect after.incomplete_names == before.incomplete_names
  }
}

test "the order of people and groups doesn't change who is returned, or how closely" (seed: u32) {
  var rng = random.new(seed), office = each(any_office(), any_office_of_companies())
  before = Answer(check_one(office.register(), office.party)).matches.sorted_by(found => found.0)
  rng.shuffle(edit office.people)
  rng.shuffle(edit office.groups)
  for edit group in office.groups { rng.shuffle(edit group) }
  expect Answer(check_one(office.register(), office.party)).matches.sorted_by(found => found.0)
    == before
}

test "a complete name is found with any of its words replaced through groups" (_run: u32) {
  names = each(
    any_similar_names(4) + List.filled_by(8, _ => any_marked_name()),
    List.filled_by(12, _ => any_company_name()),
  )
  groups = any_groups(names + ["Wm JJ Bo 伟 Doe Jane"])
  people = names.map(name => person(name, name, "client"))
  register = Office { people, party: opponent(""), groups }.register()
  for name in names.filter(one => gap_in(one) is none) {
    replaced = name.words().map(word => {
      sim.one_of([copy word] + groups.filter(group => group.has(Name(word).key)).flatten())
    })

    expect answer(register, replaced.join(" ")).matches.any(((id, _)) => id == name)
  }
}

test "the starter list has at least 100 different groups" {
  expect Set.of(starter_groups.map(group => read_group(group))).size >= 100
}

test "everyday nicknames are found once the starter list is added, and not before" {
  given_names = [
    ("Robert", "Bob"),
    ("William", "Bill"),
    ("Margaret", "Peggy"),
    ("Michael", "Mike"),
    ("James", "Jim"),
    ("Elizabeth", "Liz"),
    ("Francisco", "Paco"),
    ("Sean", "Shawn"),
    ("Muhammad", "Mohamed"),
  ]

  var register =
    register_of(given_names.map(((legal, _)) => person(legal, "{legal} Okafor", "client")))
  for (_, other) in given_names { expect answer(register, "{other} Okafor") == clear }

  register.add_starter_groups()
  for (legal, other) in given_names {
    expect answer(register, "{other} Okafor") == only(legal, :close)
  }
}
