// Times a large office's work: filling its register, and then checking intakes against it.
//
//     intakes [PEOPLE [INTAKES [print] [starter] [groups]]]
//
// With `print` it also writes every report, so that two builds can be compared. `starter` adds
// the starter list to the register, and `groups` adds 1,000 invented groups of five.

import namecheck { Register, Report }
import random
import ./realistic_office

// Reads a report as a screen would, and returns a number that depends on all that was read.
fn read_all(report: Report) -> Int {
  var total = Int(report.verdict())
  for finding in report.findings {
    for found in finding.matches {
      total += found.person_id.size + found.stored_name.size + Int(found.closeness)
      for pair in found.pairs { total += pair.stored.size }
      for role in found.roles { total += role.case_id.size + Int(role.concern else :review) }
    }
  }

  total
}

fn count_at(position: Int, usual: Int) -> Int? {
  count = if Env.args().get(position) is some(argument) { try argument.to_int() } else { usual }
  if count >= 1 { count } else { none }
}

fn has_option(name: Str) -> Bool { Env.args().any(argument => argument == name) }

fn main() -> u8 {
  (some(people_count), some(intake_count)) = (count_at(0, 300_000), count_at(1, 5000)) else {
    Log.line("the numbers of people and of intakes have to be at least 1")
    return 2
  }

  should_print = has_option("print")
  var rng = random.new(1)
  people = List.filled_by(people_count, number => realistic_office.person(edit rng, number))
  intakes = List.filled_by(intake_count, _ => realistic_office.intake(edit rng, people))
  groups = List.filled_by(
    if has_option("groups") { 1000 } else { 0 },
    _ => realistic_office.group(edit rng),
  )
  role_table = realistic_office.role_table()

  start = Clock.monotonic()
  var register = Register.new()
  for person in take people { register.add(person) }
  filled = Clock.monotonic()

  if has_option("starter") { register.add_starter_groups() }
  for group in groups { register.add_group(group) }
  grouped = Clock.monotonic()

  var matches = 0, checksum = 0
  for parties in intakes {
    report = register.check(parties, role_table)
    matches += report.findings.sum(finding => finding.matches.size)
    checksum += read_all(report)
    if should_print { Console.print("{report}") }
  }

  Log.line("adding took {filled - start}, and checking {Clock.monotonic() - grouped}")
  Log.line("adding groups took {grouped - filled}")
  Console.print("{matches.with_commas()} matches, with checksum {checksum}")
  0
}
