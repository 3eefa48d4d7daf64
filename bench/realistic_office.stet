// Invents a large office's register and intakes, with names that are spread as real ones are.

import namecheck { CaseRole, Concern, Party, Person, RoleTable, Rule }
import random { Rng }

// The lists go roughly from the most common name to the least.
const given_names = word_list("""
  Maria James John Robert Michael Mary David William Jose Richard Jennifer Joseph Linda Thomas
  Patricia Elizabeth Charles Christopher Daniel Barbara Susan Matthew Jessica Anthony Sarah Mark
  Karen Juan Donald Lisa Steven Nancy Paul Betty Andrew Sandra Joshua Margaret Carlos Ashley Kenneth
  Kimberly Kevin Emily Brian Donna George Michelle Luis Carol Timothy Amanda Ronald Melissa Jason
  Deborah Edward Stephanie Jeffrey Rebecca Ryan Sharon Jacob Laura Gary Cynthia Nicholas Dorothy
  Eric Amy Jonathan Kathleen Stephen Angela Larry Shirley Justin Emma Scott Brenda Brandon Pamela
  Benjamin Nicole Samuel Anna Gregory Samantha Alexander Katherine Patrick Christine Frank Debra
  Raymond Rachel Jack Carolyn Dennis Janet Jerry Olivia Tyler Heather Aaron Helen Adam Catherine
  Nathan Diane Henry Julie Zachary Victoria Douglas Joyce Peter Lauren Kyle Kelly Noah Christina
  Ethan Ruth Jeremy Joan Walter Virginia Christian Judith Keith Evelyn Roger Hannah Terry Andrea
  Austin Megan Sean Cheryl Gerald Jacqueline Carl Madison Harold Teresa Dylan Abigail Arthur Sophia
  Lawrence Martha Jordan Sara Jesse Gloria Bryan Janice Billy Kathryn Bruce Ann Gabriel Isabella
  Joe Judy Logan Charlotte Alan Julia Albert Grace Willie Amber Elijah Alice Wayne Jean Randy Denise
  Miguel Rosa Jorge Ana Pedro Carmen Mohammed Fatima Ahmed Aisha Wei Mei Minh Priya Omar Elena
  """)

const family_names = word_list("""
  Smith Johnson Williams Brown Jones Garcia Miller Davis Rodriguez Martinez Hernandez Lopez Gonzalez
  Wilson Anderson Thomas Taylor Moore Jackson Martin Lee Perez Thompson White Harris Sanchez Clark
  Ramirez Lewis Robinson Walker Young Allen King Wright Scott Torres Nguyen Hill Flores Green Adams
  Nelson Baker Hall Rivera Campbell Mitchell Carter Roberts Gomez Phillips Evans Turner Diaz Parker
  Cruz Edwards Collins Reyes Stewart Morris Morales Murphy Cook Rogers Gutierrez Ortiz Morgan Cooper
  Peterson Bailey Reed Kelly Howard Ramos Kim Cox Ward Richardson Watson Brooks Chavez Wood James
  Bennett Gray Mendoza Ruiz Hughes Price Alvarez Castillo Sanders Patel Myers Long Ross Foster
  Jimenez Powell Jenkins Perry Russell Sullivan Bell Coleman Butler Henderson Barnes Gonzales Fisher
  Vasquez Simmons Romero Jordan Patterson Alexander Hamilton Graham Reynolds Griffin Wallace Moreno
  West Cole Hayes Bryant Herrera Gibson Ellis Tran Medina Aguilar Stevens Murray Ford Castro
  Marshall Owens Harrison Fernandez McDonald Woods Washington Kennedy Wells Vargas Henry Chen
  Freeman Webb Tucker Guzman Burns Crawford Olson Simpson Porter Hunter Gordon Mendez Silva Shaw
  Snyder Mason Dixon Munoz Hunt Hicks Holmes Palmer Wagner Black Robertson Boyd Rose Stone Salazar
  Fox Warren Mills Meyer Rice Schmidt Garza Daniels Ferguson Nichols Stephens Soto Weaver Ryan
  O'Brien Wang Li Singh
  """)

const onsets = word_list("b br c ch d f g gr h j k l l m m n p r r s s sh st t t v w y z")
const vowels = word_list("a a a e e e i i o o u ia ou y")
const endings = word_list("n n r r s z l ck nd tt ng m")
const trades = word_list("Properties Holdings Rentals Management Services Realty Auto Finance")
const company_forms = word_list("LLC Inc. Corp Ltd")
const new_roles = word_list("client opponent opponent witness")
const earlier_roles = word_list("client client client opponent opponent witness relative guardian")

fn word_list(text: Str) -> List<Text> { text.words().map(word => copy word) }

pub fn role_table() -> RoleTable {
  RoleTable([
    rule("opponent", "client", :conflict),
    rule("opponent", "opponent", :harmless),
    rule("opponent", "witness", :review),
    rule("opponent", "relative", :review),
    rule("client", "client", :harmless),
    rule("client", "opponent", :conflict),
    rule("client", "witness", :harmless),
    rule("client", "relative", :harmless),
    rule("witness", "client", :review),
    rule("witness", "opponent", :harmless),
    rule("witness", "witness", :harmless),
    rule("witness", "relative", :harmless),
  ])
}

fn rule(new_role: Str, earlier_role: Str, concern: Concern) -> Rule {
  Rule { new_role, earlier_role, concern }
}

// One in five has a former name, and each has one to three cases.
pub fn person(edit rng: Rng, number: Int) -> Person {
  name = any_name(edit rng)
  var aliases = List<Text>()
  if rng.chance(0.2) { aliases.push(former_name(edit rng, name)) }

  cases = List.filled_by(1 + rng.below(3), _ => CaseRole {
    case_id: "{2000 + rng.below(27)}-{rng.below(100_000).zero_pad(5)}",
    role: one_of(edit rng, earlier_roles),
  })

  Person { id: "P-{number}", name, aliases, cases }
}

// A common name and four rare words. A thousand of these put nearly every common name in a few
// groups, and add few matches for that work.
pub fn group(edit rng: Rng) -> List<Text> {
  common = one_of(edit rng, given_names + family_names)
  [common] + List.filled_by(4, _ => rare_word(edit rng))
}

// Two to four parties, of whom half are in the register.
pub fn intake(edit rng: Rng, people: [Person]) -> List<Party> {
  List.filled_by(2 + rng.below(3), _ => {
    name = party_name(edit rng, people)
    var aliases = List<Text>()
    if rng.chance(0.1) { aliases.push(former_name(edit rng, name)) }
    Party { name, role: one_of(edit rng, new_roles), aliases }
  })
}

fn party_name(edit rng: Rng, people: [Person]) -> Text {
  if rng.chance(0.01) { return "{initial(edit rng)} {family_name(edit rng)}" }
  if rng.chance(0.01) { return "Mrs {family_name(edit rng)}" }
  if rng.chance(0.5) { return any_name(edit rng) }

  name = people[rng.below(people.size)].name
  match rng.below(3) {
    0 => name
    1 => if name.cut_last(' ') is (given, some(family)) { "{family}, {given}" } else { name }
    else => with_slips(edit rng, name)
  }
}

fn with_slips(edit rng: Rng, name: Str) -> Text {
  var letters = name.char_list()
  for _ in 0..=rng.below(2) {
    at = rng.below(letters.size)
    if letters[at] != ' ' { letters[at] = Char(u8('a' + rng.below(26))) }
  }

  Text.from_chars(letters)
}

fn any_name(edit rng: Rng) -> Text {
  kind = rng.below(100)
  if kind < 2 {
    company = "{family_name(edit rng)} {one_of(edit rng, trades)}"
    return "{company} {one_of(edit rng, company_forms)}"
  }

  if kind == 2 { return in_han(edit rng) }

  var name = given_name(edit rng)
  match rng.below(5) {
    0 => name.add(" {given_name(edit rng)}")
    1 => name.add(" {initial(edit rng)}")
    else => {}
  }

  name.add(" {family_name(edit rng)}")
  if rng.chance(0.1) {
    name.add("{if rng.chance(0.5) { "-" } else { " " }}{family_name(edit rng)}")
  }

  if kind == 3 { return in_cyrillic(name) }
  if kind < 8 { name.replace_first("a", "á").replace_first("e", "é") } else { name }
}

fn former_name(edit rng: Rng, name: Str) -> Text { "{name.cut(' ').0} {family_name(edit rng)}" }

fn given_name(edit rng: Rng) -> Text {
  if rng.chance(0.55) { common_word(edit rng, given_names) } else { rare_word(edit rng) }
}

fn family_name(edit rng: Rng) -> Text {
  if rng.below(3) == 0 { common_word(edit rng, family_names) } else { rare_word(edit rng) }
}

fn initial(edit rng: Rng) -> Text { "{given_name(edit rng)[..1]}." }

fn common_word(edit rng: Rng, words: [Text]) -> Text {
  words[(rng.float().pow(1.5) * F64(words.size)).to_int_clamped(0, words.size - 1)]
}

fn rare_word(edit rng: Rng) -> Text {
  length = rng.between(4, 12)
  var word = ""
  while word.size < length {
    word.add(one_of(edit rng, onsets))
    word.add(one_of(edit rng, vowels))
    if rng.chance(0.3) { word.add(one_of(edit rng, endings)) }
  }

  word[..1].upper_ascii() + word[1..length]
}

fn in_han(edit rng: Rng) -> Text {
  var name = ""
  for choices in [100, 1500, 1500] { name.push_char(letter(0x4e00 + rng.below(choices))) }
  name
}

fn in_cyrillic(name: Str) -> Text {
  Text.from_chars(name.char_list().map(latin => match latin {
    'A'..='Z' => letter(0x410 + Int(latin) - 'A')
    'a'..='z' => letter(0x430 + Int(latin) - 'a')
    else => latin
  }))
}

fn letter(code: Int) -> Char { Char.of(u32(code)) else panic("not a character") }

fn one_of(edit rng: Rng, words: [Text]) -> Text { words[rng.below(words.size)] }
