// Checks every word of the reports on a large office's intakes. They're those of the version that
// compared each new word with every stored one, apart from what later rules add for repeated words,
// half-known records, bare initials and look-alike letters. So this covers all of the shortcuts
// that only a large register takes.

import codec
import namecheck { Register }
import random
import sha256 { Sha256 }
import ../bench/realistic_office

const expected = "6113088a362356a7d97b59a4de31ed9cb802595dfb2ca5b3bafa39bab28cd886"

data ReportsChanged { digest: Text }

fn main() {
  var rng = random.new(1), register = Register.new(), hash = Sha256.new()
  for number in 0..300_000 { register.add(realistic_office.person(edit rng, number)) }

  role_table = realistic_office.role_table()
  for _ in 0..500 {
    report = register.check(realistic_office.intake(edit rng, register.people), role_table)
    hash.add("{report}\n")
  }

  digest = codec.hex(hash.digest())
  if digest != expected { fail ReportsChanged { digest } }
}
