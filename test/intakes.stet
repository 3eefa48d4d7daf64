// Checks every word of the reports on a large office's intakes. They're those of the version that
// compared each new word with every stored one, apart from what later rules add for repeated words,
// half-known records and bare initials. So this covers all of the shortcuts that only a large
// register takes.

import codec
import namecheck { Register }
import random
import sha256 { Sha256 }
import ../bench/office

const expected = "a7e7b68f60898ca12a168665dc18eebd8aa99b491b9efefd9951937f10079faa"

data ReportsChanged { digest: Text }

fn main() {
  var rng = random.new(1), register = Register.new(), hash = Sha256.new()
  for number in 0..300_000 { register.add(office.person(edit rng, number)) }

  role_table = office.role_table()
  for _ in 0..500 {
    report = register.check(office.intake(edit rng, register.people), role_table)
    hash.add("{report}\n")
  }

  digest = codec.hex(hash.digest())
  if digest != expected { fail ReportsChanged { digest } }
}
