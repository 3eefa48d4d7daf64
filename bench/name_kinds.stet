// Times single kinds of name, such as one word alone. The argument is the register's number of
// people. intakes.stet is the main benchmark.

import namecheck { Party, Register }
import ./syllable_names

type PeopleCount = Size where it >= 1

fn time_checks(title: Str, register: Register, names: [Text]) {
  role_table = syllable_names.role_table()
  var matches = 0
  start = Clock.monotonic()
  for name in names {
    report = register.check([Party { name, role: "opponent" }], role_table)
    matches += report.findings[0].matches.size
  }

  mean = (Clock.monotonic() - start) / names.size
  Console.print("{title}: {mean} and {matches / names.size} matches for each")
}

fn main() -> u8 {
  asked = if Env.args().first() is some(argument) { argument.to_int() } else { 100_000 }
  count = PeopleCount.of(asked else 0) else {
    Log.line("the argument has to be a number of people, at least 1")
    return 2
  }

  people = syllable_names.people(count)
  start = Clock.monotonic()
  register = syllable_names.register_of(people)
  Console.print("added {people.size.with_commas()} people in {Clock.monotonic() - start}")

  names = people.first_items(300).map(person => person.name)
  time_checks("exact names", register, names)
  time_checks("garbled names", register, names.map(name => syllable_names.garbled(name)))
  time_checks("an initial and a given name", register, names.map(name => "B. {name.cut(' ').0}"))
  time_checks("one word", register, names.map(name => copy name.cut(' ').0))
  0
}
