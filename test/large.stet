// Checks a register of a real office's size, and names far longer than any real one.

import namecheck { Party, Person, Register }
import ../bench/syllable_names

data Missed { name: Text }

fn must_find(register: Register, name: Str, person: Person) {
  report = register.check([Party { name, role: "opponent" }], syllable_names.role_table())
  is_found = report.findings[0].matches.any(found => found.person_id == person.id)
  if not is_found or report.verdict() == :clear { fail Missed { name: name.first_bytes(80) } }
}

fn main() {
  people = syllable_names.people(100_000)
  var register = syllable_names.register_of(people)
  for at in 0..people.size by 1000 {
    person = people[at]
    for name in [person.name] + person.aliases {
      must_find(register, name, person)
      must_find(register, syllable_names.garbled(name), person)
    }
  }

  long_word = Person { id: "long word", name: "Ana {"abc".repeat(3000)}" }
  many_words = Person { id: "many words", name: people[..100].map(one => one.name).join(" ") }
  for person in [long_word, many_words] {
    register.add(person)
    must_find(register, syllable_names.garbled(person.name), person)
  }

  for (recorded, name) in [
    ("{long_word.name}ß", "{long_word.name}b"),
    ("{many_words.name} Weiß ???", "Qux Weib"),
    ("Qux {"x.".repeat(10_000)}", "Ana Qux"),
    ("Ana {"ﬃ".repeat(3000)}", "Ana {"ﬃ".repeat(2999)}b"),
    ("{many_words.name.replace(" ", "'s,")},Lo's,Ã±", "Qux Lo"),
    ("{"Co-op de la ".repeat(3000)}Credit Union", "Coop Credit Union"),
    ("JRR Ximenez", "Jonquil Ximenez"),
  ] {
    person = Person { id: name, name: recorded }
    register.add(person)
    must_find(register, name, person)
  }
}
