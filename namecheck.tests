// Verdicts, exact names, the order of words and the report. tests/ has a file for each other
// subject.

import random
import sim
import ./core/samples { any_name, any_similar_names, any_words }
import ./tests/helpers {
  answer_and_pairs, check_one, clear, incomplete, office_table, opponent, person, register_of,
}

fn office_register() -> Register {
  register_of([
    person("1", "María García", "client", ["Maria Okafor"]),
    person("2", "John Smith", "witness"),
    person("3", "Acme Homes LLC", "opponent"),
    person("4", "Wei Chen", "interpreter"),
    Person { id: "5", name: "Noor Haddad" },
  ])
}

fn verdict_on(names: [Str]) -> Verdict {
  office_register().check(names.map(name => opponent(name)), office_table()).verdict()
}

test verdict_on {
  ["Peter Novak"]                          => :clear
  ["Acme Homes, Inc."]                     => :clear
  ["Jon Smyth"]                            => :needs_review
  ["Wei Chen"]                             => :needs_review
  ["Noor Haddad"]                          => :needs_review
  ["Okafor, Marie"]                        => :possible_conflict
  ["Mrs Garcia"]                           => :possible_conflict
  ["P. Novak"]                             => :incomplete
  ["Acme"]                                 => :incomplete
  [""]                                     => :incomplete
  []                                       => :incomplete
  ["Peter Novak", "Jon Smyth"]             => :needs_review
  ["Jon Smyth", "Novak"]                   => :incomplete
  ["Novak", "Maria Garcia", "Peter Novak"] => :possible_conflict
}

test "the same person matters differently on each side" {
  finding = check_one(office_register(), Party { name: "Maria Garcia", role: "client" })
  expect finding.verdict() == :clear and finding.matches.map(found => found.person_id) == ["1"]
}

test "a party's former name finds a person's former name" {
  expect check_one(office_register(), opponent("Mia Novak", ["Okafor, Marie"])).matches == [
    Match {
      person_id: "1",
      person_name: "María García",
      new_name: "Okafor, Marie",
      stored_name: "Maria Okafor",
      closeness: :close,
      pairs: [
        Pair { new: "marie", stored: "maria", likeness: :misspelled(1) },
        Pair { new: "okafor", stored: "okafor", likeness: :same },
      ],
      roles: [WeighedRole { case_id: "C-1", role: "client", concern: :conflict }],
      concern: :conflict,
    },
  ]
}

test "an incomplete alias keeps a party from being cleared" {
  finding = check_one(office_register(), opponent("Peter Novak", ["Pete"]))
  expect finding.verdict() == :incomplete
  expect finding.incomplete_names == [IncompleteName { name: "Pete", gap: :too_few_words }]
}

test "each person is listed once, by their closest name, and the harmless ones last" {
  register = register_of([
    person("harmless", "Ann Lee", "opponent"),
    person("partial", "A. Lee", "client"),
    person("review", "Anne Lee", "witness", ["Lee, Ann", "A Lee"]),
    person("conflict", "Ann Lee", "client"),
    person("close", "Anna Lee", "client"),
  ])

  matches = check_one(register, opponent("Ann Lee")).matches
  expect matches.map(found => found.person_id)
    == ["conflict", "review", "close", "partial", "harmless"]
  expect matches[1].stored_name == "Lee, Ann"
}

test "people who share an id are each returned, with their own cases" {
  register = register_of([
    person("1", "Ann Lee", "opponent"),
    person("1", "Ann Lee", "client"),
    person("1", "Anne Lee", "witness"),
    person("1", "Ann Lee", "opponent"),
  ])

  matches = check_one(register, opponent("Ann Lee", ["Lee, Ann"])).matches
  expect matches.map(found => (found.closeness, found.concern))
    == [(:exact, :conflict), (:close, :review), (:exact, :harmless), (:exact, :harmless)]
}

test "an exact name is returned however common it is" {
  set_time_limit(120s)
  people = List.filled_by(3000, n => {
    if n % 2 == 0 {
      person("{n}", "Maria Garcia", "opponent")
    } else {
      person("{n}", "Ana N{n}", "opponent", ["Maria Garcia"])
    }
  })

  matches = check_one(register_of(people), opponent("Maria Garcia")).matches
  expect matches.map(found => found.person_id) == people.map(one => one.id)
  expect matches.all(found => found.closeness == :exact)
}

test "any text at all finds itself, as a name or an alias" (name: Text, other: Text) {
  register = register_of([person("1", name, "client"), person("2", other, "client", [name])])
  finding = check_one(register, each(opponent(name), opponent(other, [name])))
  expect finding.matches.map(found => found.closeness) == [:exact, :exact]
}

test "everyone is still found exactly, however many are added after them" (_run: u32) {
  written = any_similar_names(40) + List.filled_by(40, _ => any_name())
  people = List.filled_by(40, n => person("{n}", written[n], "client", [written[40 + n]]))
  register = register_of(people)
  for _ in 0..5 {
    one = sim.one_of(people)
    matches = check_one(register, opponent(sim.one_of([one.name] + one.aliases))).matches
    expect matches.any(found => found.person_id == one.id and found.closeness == :exact)
  }
}

test "the order of the words never matters, in a party or in the register" (seed: u32) {
  var rng = random.new(seed), stored = List.filled_by(20, _ => any_words()), new = any_words()
  before = answer_and_pairs(stored, new)
  rng.shuffle(edit new)
  for edit words in stored { rng.shuffle(edit words) }
  expect answer_and_pairs(stored, new) == before
}

test "a report explains each match and each gap" {
  parties = [
    opponent("Okafor, Marie"),
    opponent("W. Chen", ["Noor Haddad"]),
    opponent("Peter\r\nNovak"),
  ]

  expect "{office_register().check(parties, office_table())}" == """
    Result: possible conflict

    "Okafor, Marie" (opponent): possible conflict
      "Okafor, Marie" is close to "Maria Okafor", an alias of "María García" (1)
        marie/maria: 1 letter change, okafor/okafor: same
        client in C-1: conflict

    "W. Chen" (opponent): incomplete
      "W. Chen" can't be fully checked: it has fewer than two full words
      "Noor Haddad" is "Noor Haddad" (5)
        no role is recorded: review
      "W. Chen" partly matches "Wei Chen" (4)
        chen/chen: same, w/wei: initial
        interpreter in C-4: review, since the table has no rule

    "Peter  Novak" (opponent): clear
    """
}
