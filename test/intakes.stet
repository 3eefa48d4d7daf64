// Checks every word of the reports on a large office's intakes. The digest was taken from the
// version that compared each new word with every stored one, so it covers all of the shortcuts that
// only a large register takes.

import codec
import namecheck { Register }
import random
import sha256 { Sha256 }
import ../bench/office

const expected = "2d7feef33b68169bc0e974bfa45078762734e6a6fca43d1e893ae7a736fd1335"

data ReportsChanged { digest: Text }

fn main() {
  var rng = random.new(1), register = Register.new(), hash = Sha256.new()
  for number in 0..300_000 { register.add(office.person(edit rng, number)) }

  role_table = office.role_table()
  for _ in 0..500 {
    report = register.check(office.intake(edit rng, register.people), role_table)
    hash.add("{report}\n")
  }

  digest = codec.hex(hash.digest())
  if digest != expected { fail ReportsChanged { digest } }
}
