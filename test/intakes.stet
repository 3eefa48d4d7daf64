// Checks every word of the reports on a large office's intakes. The digest was taken from the
// version that compared each new word with every stored one, given today's rule for repeated words.
// So it covers all of the shortcuts that only a large register takes.

import codec
import namecheck { Register }
import random
import sha256 { Sha256 }
import ../bench/office

const expected = "eefe55fbf570bfe3eef8b61ed24c004ecc521fe7b1b6b3c1d87dd09d6fd3de04"

data ReportsChanged { digest: Text }

fn main() {
  var rng = random.new(1), register = Register.new(), hash = Sha256.new()
  for number in 0..300_000 { register.add(office.person(edit rng, number)) }

  role_table = office.role_table()
  for _ in 0..500 {
    report = register.check(office.intake(edit rng, register.people), role_table)
    hash.add("{report}\n")
  }

  digest = codec.hex(hash.digest())
  if digest != expected { fail ReportsChanged { digest } }
}
