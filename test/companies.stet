// Checks a register of about 100,000 companies that are all in the same line of business. A new one
// has to find just those that its own word would find.

import namecheck { Party, Person, Register }
import ../bench/syllable_names

data WrongMatches { name: Text }

fn found_ids(register: Register, name: Str) -> List<Text> {
  report = register.check([Party { name, role: "opponent" }], syllable_names.role_table())
  report.findings[0].matches.map(found => found.person_id).sorted()
}

fn family_name(person: Person) -> Str {
  person.name.cut_last(' ').1 else panic("a name has two words")
}

fn main() {
  // The few names that pair with one of the two business words are left out.
  var register = Register.new(), trade = Register.new()
  trade.add(Person { id: "trade", name: "Property Management" })
  owners = syllable_names.people(100_000)
    .filter(person => found_ids(trade, family_name(person)).is_empty())
  for owner in owners {
    register.add(Person { id: owner.id, name: "{family_name(owner)} Property Management" })
  }

  for owner in owners[..100] {
    name = "{family_name(owner)} Property Management"
    found = found_ids(register, name)
    if not found.has(owner.id) or found != found_ids(register, family_name(owner)) {
      fail WrongMatches { name }
    }
  }
}
