// Invents a large register whose names are only random syllables, from a to z. A few are very
// common and most are rare.

import namecheck { CaseRole, Person, Register, RoleTable, Rule }
import random

const onsets = "b br c ch d f g gr h j k l m n p r s sh st t v w y z"
const vowels = "a a e e i o u ia ou y"
const endings = "n r s z l ck nd tt ng m"

pub fn role_table() -> RoleTable {
  RoleTable([Rule { new_role: "opponent", earlier_role: "client", concern: :conflict }])
}

// Everyone is a former client, whose id is their position. One in five has a former name.
pub fn people(count: Size) -> List<Person> {
  var rng = random.new(1)
  given_names = List.filled_by(count / 50 + 1, _ => word(edit rng, 2))
  family_names = List.filled_by(count / 3 + 1, n => word(edit rng, 2 + n % 2))
  List.filled_by(count, id => {
    var given = pick(edit rng, given_names)
    if rng.chance(0.3) { given.add(" {pick(edit rng, given_names)}") }

    var aliases = List<Text>()
    if rng.chance(0.2) { aliases.push("{given} {pick(edit rng, family_names)}") }

    cases: List<CaseRole> = [CaseRole { case_id: "C-{id}", role: "client" }]
    Person { id: "{id}", name: "{given} {pick(edit rng, family_names)}", aliases, cases }
  })
}

pub fn register_of(everyone: [Person]) -> Register {
  var register = Register.new()
  for person in everyone { register.add(person) }
  register
}

// Reverses the order of the words, and replaces a letter in each.
pub fn garbled(name: Str) -> Text {
  name.words().list().reversed().map(word => "{word[..1]}x{word[2..]}").join(" ")
}

fn word(edit rng: random.Rng, syllables: Int) -> Text {
  var text = ""
  for _ in 0..syllables {
    text.add(one_of(edit rng, onsets))
    text.add(one_of(edit rng, vowels))
    if rng.chance(0.4) { text.add(one_of(edit rng, endings)) }
  }

  text
}

fn one_of(edit rng: random.Rng, choices: Str) -> Text {
  words = choices.words().list()
  words[rng.below(words.size)]
}

fn pick(edit rng: random.Rng, words: [Text]) -> Text {
  words[(rng.float().powi(3) * F64(words.size)).to_int_clamped(0, words.size - 1)]
}
