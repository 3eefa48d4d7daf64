// Gives a large office the starter list and 1,000 more groups, once before its people and once
// after them. The reports have to be the same, and people have to be found through those groups.

import namecheck { Party, Person, Register }
import random
import ../bench/realistic_office

data ReportsDiffer { name: Text }
data Missed { name: Text }

fn add_groups(edit register: Register, groups: [List<Text>]) {
  register.add_starter_groups()
  for group in groups { register.add_group(group) }
}

fn must_find(register: Register, name: Str, person: Person) {
  report = register.check([Party { name, role: "opponent" }], realistic_office.role_table())
  if not report.findings[0].matches.any(found => found.person_id == person.id) {
    fail Missed { name: name.first_bytes(80) }
  }
}

fn main() {
  var rng = random.new(1), before = Register.new(), after = Register.new()
  groups = List.filled_by(1000, _ => realistic_office.group(edit rng))
  add_groups(edit before, groups)
  for number in 0..300_000 { before.add(realistic_office.person(edit rng, number)) }
  for person in before.people { after.add(person) }
  add_groups(edit after, groups)

  role_table = realistic_office.role_table()
  for _ in 0..500 {
    parties = realistic_office.intake(edit rng, after.people)
    if before.check(parties, role_table) != after.check(parties, role_table) {
      fail ReportsDiffer { name: parties[0].name }
    }
  }

  for person in after.people[..500] {
    words = person.name.words()
      .map(word => groups.first_where(group => group[0] == word)?.last() else word)
    must_find(after, words.join(" "), person)
  }

  long_word = "abc".repeat(3000)
  person = Person { id: "long word", name: "Ana {long_word}d" }
  after.add(person)
  after.add_group([long_word, "Qux"])
  must_find(after, "Ana Qux", person)
}
