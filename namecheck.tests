import random
import sim
import ./core/samples {
  all_descriptions, any_name, any_similar_names, any_words, office_descriptions, office_titles,
  with_word,
}
import ./tests/helpers {
  Answer, answer, check_one, clear, clients, conflicts, explanation, incomplete, office_table, only,
  opponent, person, register_of,
}

fn office_register() -> Register {
  register_of([
    person("1", "María García", "client", ["Maria Okafor"]),
    person("2", "John Smith", "witness"),
    person("3", "Acme Homes LLC", "opponent"),
    person("4", "Wei Chen", "interpreter"),
    Person { id: "5", name: "Noor Haddad" },
  ])
}

fn verdict_on(names: [Str]) -> Verdict {
  office_register().check(names.map(name => opponent(name)), office_table()).verdict()
}

test verdict_on {
  ["Peter Novak"]                          => :clear
  ["Acme Homes, Inc."]                     => :clear
  ["Jon Smyth"]                            => :needs_review
  ["Wei Chen"]                             => :needs_review
  ["Noor Haddad"]                          => :needs_review
  ["Okafor, Marie"]                        => :possible_conflict
  ["Mrs Garcia"]                           => :possible_conflict
  ["P. Novak"]                             => :incomplete
  ["Acme"]                                 => :incomplete
  [""]                                     => :incomplete
  []                                       => :incomplete
  ["Peter Novak", "Jon Smyth"]             => :needs_review
  ["Jon Smyth", "Novak"]                   => :incomplete
  ["Novak", "Maria Garcia", "Peter Novak"] => :possible_conflict
}

test "the same person matters differently on each side" {
  finding = check_one(office_register(), Party { name: "Maria Garcia", role: "client" })
  expect finding.verdict() == :clear and finding.matches.map(found => found.person_id) == ["1"]
}

test "a party's former name finds a person's former name" {
  expect check_one(office_register(), opponent("Mia Novak", ["Okafor, Marie"])).matches == [
    Match {
      person_id: "1",
      person_name: "María García",
      new_name: "Okafor, Marie",
      stored_name: "Maria Okafor",
      closeness: :close,
      pairs: [
        Pair { new: "marie", stored: "maria", likeness: :misspelled(1) },
        Pair { new: "okafor", stored: "okafor", likeness: :same },
      ],
      roles: [WeighedRole { case_id: "C-1", role: "client", concern: :conflict }],
      concern: :conflict,
    },
  ]
}

test "an incomplete alias keeps a party from being cleared" {
  finding = check_one(office_register(), opponent("Peter Novak", ["Pete"]))
  expect finding.verdict() == :incomplete
  expect finding.incomplete_names == [IncompleteName { name: "Pete", gap: :too_few_words }]
}

test "each person is listed once, by their closest name, and the harmless ones last" {
  register = register_of([
    person("harmless", "Ann Lee", "opponent"),
    person("partial", "A. Lee", "client"),
    person("review", "Anne Lee", "witness", ["Lee, Ann", "A Lee"]),
    person("conflict", "Ann Lee", "client"),
    person("close", "Anna Lee", "client"),
  ])

  matches = check_one(register, opponent("Ann Lee")).matches
  expect matches.map(found => found.person_id)
    == ["conflict", "review", "close", "partial", "harmless"]
  expect matches[1].stored_name == "Lee, Ann"
}

test "an exact name is returned however common it is" {
  set_time_limit(120s)
  people = List.filled_by(3000, n => {
    if n % 2 == 0 {
      person("{n}", "Maria Garcia", "opponent")
    } else {
      person("{n}", "Ana N{n}", "opponent", ["Maria Garcia"])
    }
  })

  matches = check_one(register_of(people), opponent("Maria Garcia")).matches
  expect matches.map(found => found.person_id) == people.map(one => one.id)
  expect matches.all(found => found.closeness == :exact)
}

test "any text at all finds itself, as a name or an alias" (name: Text, other: Text) {
  register = register_of([person("1", name, "client"), person("2", other, "client", [name])])
  finding = check_one(register, each(opponent(name), opponent(other, [name])))
  expect finding.matches.map(found => found.closeness) == [:exact, :exact]
}

test "everyone is still found exactly, however many are added after them" (_run: u32) {
  written = any_similar_names(40) + List.filled_by(40, _ => any_name())
  people = List.filled_by(40, n => person("{n}", written[n], "client", [written[40 + n]]))
  register = register_of(people)
  for _ in 0..5 {
    one = sim.one_of(people)
    matches = check_one(register, opponent(sim.one_of([one.name] + one.aliases))).matches
    expect matches.any(found => found.person_id == one.id and found.closeness == :exact)
  }
}

test "the order of the words never matters, in a party or in the register" (seed: u32) {
  var rng = random.new(seed), stored = List.filled_by(20, _ => any_words()), new = any_words()
  before = answer_and_pairs(stored, new)
  rng.shuffle(edit new)
  for edit words in stored { rng.shuffle(edit words) }
  expect answer_and_pairs(stored, new) == before
}

// Each name is given as its words, and each record is a witness.
fn answer_and_pairs(stored: [List<Text>], new: [Text]) -> (Answer, List<List<Pair>>) {
  people = List.filled_by(stored.size, id => person("{id}", stored[id].join(" "), "witness"))
  finding = check_one(register_of(people), opponent(new.join(" ")))
  (Answer(finding), finding.matches.map(found => found.pairs))
}

test "a report explains each match and each gap" {
  parties = [
    opponent("Okafor, Marie"),
    opponent("W. Chen", ["Noor Haddad"]),
    opponent("Peter\r\nNovak"),
  ]

  expect "{office_register().check(parties, office_table())}" == """
    Result: possible conflict

    "Okafor, Marie" (opponent): possible conflict
      "Okafor, Marie" is close to "Maria Okafor", an alias of "María García" (1)
        marie/maria: 1 letter change, okafor/okafor: same
        client in C-1: conflict

    "W. Chen" (opponent): incomplete
      "W. Chen" can't be fully checked: it has fewer than two full words
      "Noor Haddad" is "Noor Haddad" (5)
        no role is recorded: review
      "W. Chen" partly matches "Wei Chen" (4)
        chen/chen: same, w/wei: initial
        interpreter in C-4: review, since the table has no rule

    "Peter  Novak" (opponent): clear
    """
}

// The answer for an opponent, if the only record is Maria Garcia.
fn against_garcia(name: Str) -> Answer { answer(clients(["Maria Garcia"]), name) }

test against_garcia {
  "Detective Novak"                            => incomplete(:too_few_words)
  "Officer Peter Novak"                        => clear
  "Doctor Maria Garcia"                        => only("Maria Garcia", :close)
  "Department of Children and Family Services" => clear
  "Don Novak"                                  => clear
  "Pastor Novak"                               => clear
  "Judge Novak"                                => clear
  "Peter Novak's father"                       => incomplete(:placeholder)
  "Peter Novak's brother"                      => incomplete(:placeholder)
  "property manager"                           => incomplete(:placeholder)
  "Son Novak"                                  => clear
  "Novak Brothers"                             => incomplete(:placeholder)
}

test "a title and a family name find a client with that family name" {
  name = each(
    "Señora Garcia",
    "SENORA GARCIA",
    "Mister Garcia",
    "Officer Garcia",
    "Garcia, Sgt.",
    "the Garcia family",
  )

  finding = check_one(clients(["Maria Garcia"]), opponent(name))
  expect Answer(finding) == only("Maria Garcia", :partial, [:too_few_words])
  expect finding.matches[0].pairs == [Pair { new: "garcia", stored: "garcia", likeness: :same }]
}

test "a client who was recorded by a title and a family name is found" {
  register = register_of([person("1", "Officer Garcia", "client")])
  expect answer(register, "Maria Garcia") == only("1", :partial)
  expect answer(register, "garcia, officer") == only("1", :exact, [:too_few_words])
}

test "an alias that's a title and a family name is incomplete" {
  finding = check_one(clients(["Maria Garcia"]), opponent("Peter Novak", ["Mister Novak"]))
  expect Answer(finding) == incomplete(:too_few_words)
  expect finding.incomplete_names[0].name == "Mister Novak"
}

test "a title and one name are never clear, and never hide a client with that name" (_run: u32) {
  for title in office_titles {
    name: Text = sim.one_of(["García", "Ng", "O'Brien", "Иван"])
    titled = with_word([name], title).join(" ")
    full = with_word([name], "Maria").join(" ")

    expect check_one(Register.new(), opponent(titled)).verdict() == :incomplete
    for (new, stored) in [(titled, full), (full, titled), (titled, titled)] {
      register = register_of([person("1", stored, "client")])
      expect check_one(register, opponent(new)).verdict() == :possible_conflict
    }
  }
}

// Checks that `word` gets the answers that `model` gets, in a party, in the register and in both.
fn expect_treated_alike(word: Str, model: Str) {
  new = any_words()
  stored = [new] + List.filled_by(5, _ => any_words())
  stored_with_word = stored.map(words => with_word(words, word))
  stored_with_model = stored.map(words => words + [copy model])
  (new_with_word, new_with_model) = (with_word(new, word), new + [copy model])

  expect answer_and_pairs(stored, new_with_word) == answer_and_pairs(stored, new_with_model)
  expect answer_and_pairs(stored_with_word, new) == answer_and_pairs(stored_with_model, new)
  expect answer_and_pairs(stored_with_word, new_with_word)
    == answer_and_pairs(stored_with_model, new_with_model)
}

test "every title is treated as Mrs is, in any name" (_run: u32) {
  for title in office_titles { expect_treated_alike(title, "Mrs") }
}

test "a description still finds the person whose name is in it" {
  finding = check_one(clients(["Maria Garcia"]), opponent("Maria's sister"))
  expect Answer(finding) == only("Maria Garcia", :partial, [:placeholder])
  expect finding.matches[0].pairs
    == [Pair { new: "marias", stored: "maria", likeness: :misspelled(1) }]
}

test "a name with a description in it is never clear, and still finds itself" (_run: u32) {
  for description in office_descriptions {
    name = with_word(any_words(), description).join(" ")
    party = sim.one_of([opponent(name), opponent("Peter Novak", [name])])
    register = register_of([person("1", name, "opponent"), person("2", "Wu", "opponent", [name])])
    expect Answer(check_one(register, party)) == Answer {
      verdict: :incomplete,
      matches: [("1", :exact), ("2", :exact)],
      gaps: [:placeholder],
    }
  }
}

test "every description is treated as father is, in any name" (_run: u32) {
  for description in office_descriptions { expect_treated_alike(description, "father") }
}

test "people who share an id are each returned, with their own cases" {
  register = register_of([
    person("1", "Ann Lee", "opponent"),
    person("1", "Ann Lee", "client"),
    person("1", "Anne Lee", "witness"),
    person("1", "Ann Lee", "opponent"),
  ])

  matches = check_one(register, opponent("Ann Lee", ["Lee, Ann"])).matches
  expect matches.map(found => (found.closeness, found.concern))
    == [(:exact, :conflict), (:close, :review), (:exact, :harmless), (:exact, :harmless)]
}

test "the landlord's son is a description, and not a name" {
  name = each("the landlord's son", "my husband’s lawyer", "John Doe's son", "Novak's case-worker")
  expect against_garcia(name) == incomplete(:placeholder)
}

test "an ordinal or an apartment number isn't a given name" {
  name = each("Mr Novak, 3rd", "Mrs Novak #4A", "Novak B12", "Tenant1 Novak", "John Doe2")
  expect against_garcia(name) == incomplete(:too_few_words)
}

test "initials aren't a given name, in any script" {
  name = each("JRR Novak", "ВВ Новак", "ΓΚ Νόβακ", "के. शर्मा", "மு. குமார்")
  expect against_garcia(name) == incomplete(:too_few_words)
}

test "a name that's partly blanked out is never clear" {
  expect against_garcia("XXXXX Garcia") == only("Maria Garcia", :partial, [:placeholder])
  expect against_garcia("Maria Gxxxxx") == incomplete(:placeholder)
  name = each("Maria ####ia", "Maria ████ia", "Peter Nov---", "Pe¿er Novak", "محمد عل؟")
  expect against_garcia(name) == incomplete(:missing_pieces)
}

test "a row of Xs of any length is treated as FNU is, in any name" (_run: u32) {
  for length in 2..=16 { expect_treated_alike("X".repeat(length), "FNU") }
}

test "a client whose given name was recorded as N/A is found" {
  register = register_of([person("1", "Garcia, N/A", "client")])
  expect answer(register, "Maria Garcia") == only("1", :partial)
  expect against_garcia("N/A Garcia") == only("Maria Garcia", :partial, [:missing_pieces])
  expect against_garcia("Peter Paul,N/A") == incomplete(:missing_pieces)
}

test "every mark for a missing name is treated as ??? is, whatever is around it" (_run: u32) {
  for mark in ["N/A", "Ｎ\u{ff0f}Ａ", "*", "…", "__", "###", "\u{fffd}"] {
    before: Text = sim.one_of(["", "(", "\"", "'", "#", "Ann,", "Ann-", "Ann/", "Иван:"])
    after: Text = sim.one_of(["", ")", "\"", "'", ";", ",Li", "-Li", "/Li"])
    expect_treated_alike("{before}{mark}{after}", "{before}???{after}")
  }
}

test "a short family name is found whether or not its particle is joined to it" {
  (new, stored) =
    each(("Jose Desa", "José de Sá"), ("José de Sá", "Jose Desa"), ("De ia Ann", "Delia Ann"))
  register = register_of([person("1", stored, "client")])
  expect answer(register, new) == only("1", :partial)
}

test "a client whose given and family names are the same is found by a misspelling" {
  stored = each("Mohamed A. Mohamed", "Mohamed Hassan Mohamed")
  register = register_of([person("1", stored, "client")])
  expect answer(register, "Mohammed Mohamed") == only("1", :close)
}

test "Jane Roe and her landlords are stand-ins, and not names" {
  register = clients(["Peter Novak"])
  name = each(
    "Jane Roe",
    "Roe, Richard",
    "Richard Doe",
    "John Does 1-10",
    "Does 1 through 10",
    "her landlords",
    "the neighbors upstairs",
    "Novak Brothers",
  )

  expect answer(register, name) == incomplete(:placeholder)
  expect answer(register, "Susan Roe") == clear
}

test "Roe, Does and plural descriptions still pair as words" {
  register = clients(["Jane Doe", "Jane Roe", "John Does 1-10", "Novak Brothers"])
  expect answer(register, each("Jane Novak", "John Novak")) == clear
  expect answer(register, "Novak Brothers") == only("Novak Brothers", :exact, [:placeholder])
}

test "no stand-in is ever clear, in any name, spelling or position" (_run: u32) {
  stand_ins: List<List<Text>> = all_descriptions.map(description => ["{description}s"])
    + [["Does"], ["case-workers"], ["neighbors'"], ["Richard", "Doe"]]
    + [["John", "Roe"], ["Jane", "Roe"], ["Richard", "Roe"], ["Baby", "Roe's"]]

  for stand_in in stand_ins {
    var words = any_words() + ["Peter", "Novak"]
    for word in stand_in { words = with_word(words, word) }
    expect answer(Register.new(), words.join(" ")) == incomplete(:placeholder)
  }
}

test "a name that only looks like a stand-in can be cleared" {
  name = each("Susan Doe", "Susan Doe's Diner", "Jane Monroe", "Peter Names", "Peter Novak Sons")
  expect against_garcia(name) == clear
}

test "two capitals aren't a given name, if the name has small letters" {
  register = clients(["John Smith"])
  expect answer(register, each("JA Smith", "Smith, JA", "LI Na")) == incomplete(:too_few_words)
  expect answer(register, each("Li Na", "JA SMITH", "Peter JA Novak")) == clear
}

test "two capitals still pair as a word" {
  expect answer(clients(["Li Na", "Li Nan"]), "LI Na")
    == conflicts([("Li Na", :exact), ("Li Nan", :close)], [:too_few_words])
}

test "L.L.C. and L.N.U. are the words that they spell, and J.R.R. is initials" {
  register = clients(["Acme L.L.C.", "J.R.R. Smith"])
  expect answer(register, "Acme Homes") == only("Acme L.L.C.", :partial)
  expect answer(register, "Acme LLC") == only("Acme L.L.C.", :exact, [:too_few_words])
  expect answer(register, "John Smith") == only("J.R.R. Smith", :partial)
  expect answer(register, each("Maria Elena L.N.U.", "Maria Elena l.n.u"))
    == incomplete(:placeholder)
}

test "Hans Weib finds Hans Weiß, and not Hans Weiss" {
  names = each(["Hans Weiss", "Hans Weiß"], ["Hans Weiß", "Hans Weiss"])
  register = clients(names)
  expect answer(register, "Hans Weib") == only("Hans Weiß", :close)
  expect check_one(register, opponent("Hans Weib")).matches[0].pairs[1]
    == Pair { new: "weib", stored: "weiss", likeness: :misspelled(2) }
  expect answer(register, each("Hans Weiss", "Hans Weiß"))
    == conflicts(names.map(name => (copy name, Closeness.exact)))
}

test "ß and þ are one letter in the party's name or the record, and ss is still two" {
  register = clients(["Hans Weib", "Anna Þór", "Hans Ross"])
  expect answer(register, "Hans Weiß") == only("Hans Weib", :close)
  expect answer(register, "Anna Por") == only("Anna Þór", :close)
  expect answer(register, "Hans Rob") == clear
}

test "the limits that README.md gives are as it says" {
  (new, stored) = each(
    ("Van Minh Nguyen", "Van T. Nguyen"),
    ("Anil Kumar Das", "A. K. Das"),
    ("Estate of Garcia", "Elena Garcia"),
    ("JA SMITH", "John Smith"),
    ("John Smith", "JA Smith"),
    ("Raúl Muñoz", "Ra?l Mu?oz"),
    ("Elena Garcia", "Dr. Garcia, M.D."),
    ("Elena Garcia", "Garcia (upstairs neighbor)"),
    ("Señora Garcia Lopez", "Elena Garcia"),
    ("Elena Garcia", "Mrs. Garcia-Lopez"),
    ("Elena Garcia", "Garcia et al."),
    ("John McDonald", "Mr. Mc Donald"),
    ("Acme Homes", "Acme, L.P."),
    ("Oak Mgmt", "Oak Management"),
    ("NYC Housing Authority", "New York City Housing Authority"),
    ("Raúl Muñoz", "RaÃºl MuÃ±oz"),
    ("Gaxla Puig", "Gaŀla Puig"),
    ("Ng's Fish Market", "Ng's son (name unknown)"),
    ("Co-op Bank", "Coop Bank"),
  )

  expect answer(clients([stored]), new) == clear
}

test "an alias with no words is exactly the same as any other with none" {
  register = register_of([person("1", "Peter Novak", "client", [each("N/A", "-")])])
  expect answer(register, "Amy Chen", ["N/A"]) == only("1", :exact, [:missing_pieces])
}

test "Wm. isn't a full word, even when it's in a group" {
  expect answer(clients(["Wm. Gxxxxx"], groups: [["William", "Wm."]]), "William Okafor") == clear
}

test "initials without periods pair as an initial, but not with a business word" {
  register = clients(["JD Smith", "Smith, AJ", "TD Bank", "PNC Property Management"])
  expect answer(register, "John David Smith") == only("JD Smith", :partial)
  expect answer(register, "Alan Smith") == only("Smith, AJ", :partial)
  expect answer(register, "Truist Bank") == only("TD Bank", :partial)
  expect explanation(register, "John David Smith") == "john/jd: initial, smith/smith: same"
  for name in ["David Smith", "John Novak", "Birch Property Management"] {
    expect answer(register, name) == clear
  }

  expect answer(clients(["John Smith"]), "JD Smith")
    == only("John Smith", :partial, [:too_few_words])
}

test "a garbled accent marks something as missing" {
  register = clients(["Maria MuÃ±oz"])
  expect answer(register, "Maria Muñoz") == only("Maria MuÃ±oz", :partial)
  expect answer(register, "JosÃ© PeÃ±a Lopez") == incomplete(:missing_pieces)
  expect answer(register, "JOÃO CONCEIÇÃO") == clear
  expect answer(clients(["Maria Muñoz"]), "Maria MuÃ±oz") == incomplete(:missing_pieces)
}

test "և, ำ and ĳ are one letter each for a slip" {
  (armenian, thai, dutch) = ("Սևակ Պետրոսյան", "สมชาย คำดี", "Thĳs Bakker")
  register = clients([armenian, thai, dutch])
  for given in ["Սվակ", "Սակ", "Սաևկ"] {
    expect answer(register, "{given} Պետրոսյան") == only(armenian, :close)
  }

  expect answer(register, "สมชาย คมดี") == only(thai, :close)
  expect answer(register, "Thas Bakker") == only(dutch, :close)
  expect answer(register, "Thijs Bakker") == only(dutch, :exact)
  expect answer(clients(["Սվակ Պետրոսյան"]), armenian) == only("Սվակ Պետրոսյան", :close)
}

test "another script's hyphen doesn't make a family name complete" {
  register = clients(["Peter Novak"])
  name = each("Mrs. כהן\u{5be}לוי", "Mr. Տեր\u{58a}Պետրոսյան", "Mrs. ガルシア\u{30a0}ロペス")
  expect answer(register, name) == incomplete(:too_few_words)
  expect answer(register, "Արամ Տեր\u{58a}Պետրոսյան") == clear
}

test "a look-alike letter marks something as missing" {
  (first, all) = ("M\u{430}ria Garcia", "Maria Garcia".replace("a", "\u{430}"))
  expect against_garcia(all) == incomplete(:missing_pieces)
  expect against_garcia(first) == only("Maria Garcia", :close, [:missing_pieces])
  expect against_garcia("Иван Novak") == clear
  expect answer(clients([all]), "Maria Garcia") == only(all, :partial)
}

test "a row of apostrophes or lone accents doesn't mark anything as missing" {
  expect against_garcia(each("Maria Elena ¯¯¯", "Maria Elena '''")) == clear
}

test "garbled letters keep a party from being cleared only if they're in the party's name" {
  register = register_of([person("1", "Maria MuÃ±oz", "opponent")])
  (whole, garbled) =
    (check_one(register, opponent("Maria Lopez")), check_one(register, opponent("MuÃ±oz, Maria")))
  expect Answer(whole) == Answer { verdict: :clear, matches: [("1", :partial)] }
  expect Answer(garbled)
    == Answer { verdict: :incomplete, matches: [("1", :exact)], gaps: [:missing_pieces] }
  expect (whole.matches + garbled.matches).all(found => found.concern == :harmless)
}
