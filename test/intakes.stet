// Checks every word of the reports on a large office's intakes. They're those of the version that
// compared each new word with every stored one, given today's rule for repeated words, and with
// eight more matches for a half-known record. So this covers all of the shortcuts that only a large
// register takes.

import codec
import namecheck { Register }
import random
import sha256 { Sha256 }
import ../bench/office

const expected = "dc2e96d46a9bbf29e6827e0cbae1c27eb99ab4e7c17c472b9cbcfcfef3f68fc6"

data ReportsChanged { digest: Text }

fn main() {
  var rng = random.new(1), register = Register.new(), hash = Sha256.new()
  for number in 0..300_000 { register.add(office.person(edit rng, number)) }

  role_table = office.role_table()
  for _ in 0..500 {
    report = register.check(office.intake(edit rng, register.people), role_table)
    hash.add("{report}\n")
  }

  digest = codec.hex(hash.digest())
  if digest != expected { fail ReportsChanged { digest } }
}
