// Checks a new case against a small invented register. Names on the command line are checked as
// opponents, instead of the sample case.

import namecheck { CaseRole, Party, Person, Register, RoleTable, Rule }

const rules: List<Rule> = [
  Rule { new_role: "opponent", earlier_role: "client", concern: :conflict },
  Rule { new_role: "opponent", earlier_role: "witness", concern: :review },
  Rule { new_role: "opponent", earlier_role: "opponent", concern: :harmless },
  Rule { new_role: "client", earlier_role: "opponent", concern: :conflict },
  Rule { new_role: "client", earlier_role: "client", concern: :harmless },
  Rule { new_role: "client", earlier_role: "witness", concern: :harmless },
]

const people: List<Person> = [
  Person {
    id: "P-101",
    name: "Katherine Okafor",
    aliases: ["Katherine Lindqvist"],
    cases: [CaseRole { case_id: "2021-044", role: "client" }],
  },
  Person {
    id: "P-102",
    name: "José de la Cruz",
    cases: [
      CaseRole { case_id: "2019-310", role: "client" },
      CaseRole { case_id: "2024-118", role: "witness" },
    ],
  },
  Person {
    id: "P-103",
    name: "Harbor View Rentals LLC",
    cases: [CaseRole { case_id: "2021-044", role: "opponent" }],
  },
  Person {
    id: "P-104",
    name: "Wang Xiao Ming",
    cases: [CaseRole { case_id: "2025-007", role: "witness" }],
  },
]

const sample_case: List<Party> = [
  Party { name: "Jose Delacruz", role: "client" },
  Party { name: "Lindquist, Kathryn", role: "opponent" },
  Party { name: "Kitty Okafor", role: "opponent" },
  Party { name: "Harbour View Rentals", role: "opponent" },
  Party { name: "Mr. Novak", role: "opponent" },
]

fn main() {
  var register = Register.new()
  register.add_starter_groups()
  register.add_group(["Wang", "Wong", "王"])
  for person in people { register.add(person) }

  named = Env.args().map(name => Party { name: name.utf8_lossy(), role: "opponent" })
  report = register.check(if named.is_empty() { sample_case } else { named }, RoleTable(rules))
  Console.print("{report}")
}
