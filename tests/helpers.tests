// Builds registers, checks parties against them, and spells out the answers that are expected.

import namecheck {
  CaseRole, Closeness, Finding, Gap, Pair, Party, Person, Register, RoleTable, Rule, Verdict,
}

pub fn office_table() -> RoleTable {
  RoleTable([
    Rule { new_role: "opponent", earlier_role: "client", concern: :conflict },
    Rule { new_role: "opponent", earlier_role: "witness", concern: :review },
    Rule { new_role: "opponent", earlier_role: "opponent", concern: :harmless },
    Rule { new_role: "client", earlier_role: "client", concern: :harmless },
  ])
}

pub fn person(id: Str, name: Str, role: Str, aliases: [Text] = []) -> Person {
  Person { id, name, aliases, cases: [CaseRole { case_id: "C-{id}", role }] }
}

pub fn register_of(people: [Person], groups: [List<Text>] = []) -> Register {
  var register = Register.new()
  for group in groups { register.add_group(group) }
  for one in people { register.add(one) }
  register
}

// Each record is a former client, whose id is that name.
pub fn clients(names: [Str], groups: [List<Text>] = []) -> Register {
  register_of(names.map(name => person(name, name, "client")), groups)
}

pub fn opponent(name: Str, aliases: [Text] = []) -> Party {
  Party { name, role: "opponent", aliases }
}

pub fn check_one(register: Register, party: Party) -> Finding {
  register.check([party], office_table()).findings[0]
}

// A finding's verdict, the id and closeness of each match, and the gap in each incomplete name.
pub data Answer { verdict: Verdict, matches: List<(Text, Closeness)> = [], gaps: List<Gap> = [] }

pub fn Answer.new(finding: Finding) -> Answer {
  Answer {
    verdict: finding.verdict(),
    matches: finding.matches.map(found => (found.person_id, found.closeness)),
    gaps: finding.incomplete_names.map(name => name.gap),
  }
}

// The answer for an opponent.
pub fn answer(register: Register, name: Str, aliases: [Text] = []) -> Answer {
  Answer(check_one(register, opponent(name, aliases)))
}

// Each name is given as its words, and each record is a witness.
pub fn answer_and_pairs(stored: [List<Text>], new: [Text]) -> (Answer, List<List<Pair>>) {
  people = List.filled_by(stored.size, id => person("{id}", stored[id].join(" "), "witness"))
  finding = check_one(register_of(people), opponent(new.join(" ")))
  (Answer(finding), finding.matches.map(found => found.pairs))
}

// The line of the report that explains an opponent's first match.
pub fn explanation(register: Register, name: Str) -> Text {
  "{check_one(register, opponent(name)).matches[0]}".lines()[1].trim()
}

// The answers for a party who finds nobody.
pub const clear = Answer { verdict: :clear }

pub fn incomplete(gap: Gap) -> Answer { Answer { verdict: :incomplete, gaps: [gap] } }

// The answers for an opponent who finds just these clients, or just this one.
pub fn conflicts(matches: [(Text, Closeness)], gaps: [Gap] = []) -> Answer {
  Answer { verdict: :possible_conflict, matches, gaps }
}

pub fn only(id: Str, closeness: Closeness, gaps: [Gap] = []) -> Answer {
  conflicts([(id, closeness)], gaps)
}
