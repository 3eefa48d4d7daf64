// A conflict check for legal aid intake. It finds the people in an office's register who may be a
// party to a new case, under misspelled, reordered or former names, and weighs their earlier roles.
//
//     var register = Register.new()
//     register.add(Person { id: "P-1", name: "María García", cases })
//     report = register.check([Party { name: "Garcia, Marie", role: "opponent" }], role_table)
//     if report.verdict() != :clear { Console.print("{report}") }

pub module

import ./core/index { Hit, NameIndex }
import ./core/likeness
import ./core/names { Name }
import ./core/pairing
import ./core/report
import ./core/roles { overall_concern }

pub type CaseRole = roles.CaseRole
pub type Closeness = pairing.Closeness
pub type Concern = roles.Concern
pub type Contradiction = roles.Contradiction
pub type Finding = report.Finding
pub type Gap = names.Gap
pub type IncompleteName = report.IncompleteName
pub type Likeness = likeness.Likeness
pub type Match = report.Match
pub type Pair = index.Pair
pub type Party = report.Party
pub type Report = report.Report
pub type RoleTable = roles.RoleTable
pub type Rule = roles.Rule
pub type Verdict = report.Verdict
pub type WeighedRole = roles.WeighedRole

// A person or an organization that the office has dealt with. `id` is the office's own, and is only
// passed on to a Match. Former names go in `aliases`.
pub data Person { id: Text, name: Text, aliases: List<Text> = [], cases: List<CaseRole> = [] }

pub type Register {
  pub readonly people: List<Person> = [],
  index: NameIndex = NameIndex.new(),
  holders: List<List<Holder>> = [],  // Who has each name, by its id in the index.
}

// A position in `people`, and which of that person's aliases is meant, or none for their name.
data Holder { person: Size, alias: Size? }

pub fn Register.new() -> Register { Register {} }

// Whether the name with this key leads to the person at this position.
spec fn Register.is_filed(self, key: Str, person: Int) -> Bool {
  @index.find(key) is some(id)
    and id < @holders.size
    and any holder in @holders[id] { holder.person == person }
}

pub fn Register.add(edit self, take person: Person) {
  spec position = old @people.size

  // The person is filed under all of their names, and nobody else is lost.
  claim @people == old @people + [old person]
  claim @is_filed(Name(old person.name).key, position)
  claim every alias in old person.aliases { @is_filed(Name(alias).key, position) }
  claim every key: Text, other: Size {
    if (old self).is_filed(key, other) { @is_filed(key, other) }
  }

  @add_name(person.name, Holder { person: @people.size, alias: none })
  for alias, written in person.aliases {
    @add_name(written, Holder { person: @people.size, alias })
  }

  @people.push(person)
}

fn Register.add_name(edit self, written: Str, holder: Holder) {
  claim @is_filed(Name(written).key, holder.person)
  claim every key: Text, other: Size {
    if (old self).is_filed(key, other) { @is_filed(key, other) }
  }

  id = @index.add(Name(written))
  if id == @holders.size { @holders.push([]) }
  @holders[id].push(holder)
}

// Says why a name is too incomplete to check, or returns none if it's complete. An intake form can
// ask for more while the caller is still there, and an office can look for such names in its
// register, where they're harder to match.
pub fn gap_in(name: Str) -> Gap? { Name(name).gap }

// Looks for every party, by their name and each of their aliases. No match is left out, however
// many there are and even if the table calls them harmless.
pub fn Register.check(self, parties: [Party], role_table: RoleTable) -> Report {
  claim result.findings.size == parties.size

  // A name too incomplete to check is never clear.
  claim every at, party in parties {
    if result.findings[at].verdict() == :clear {
      gap_in(party.name) is none and every alias in party.aliases { gap_in(alias) is none }
    }
  }

  // An exact name or alias is always returned.
  claim every at, party in parties {
    @returns_everyone(Name(party.name).key, result.findings[at].matches)
      and every alias in party.aliases {
        @returns_everyone(Name(alias).key, result.findings[at].matches)
      }
  }

  // Each match is weighed by that person's own cases.
  claim every at, party in parties {
    every found in result.findings[at].matches {
      any person in @people { describes(found, person, party.role, role_table) }
    }
  }

  Report {
    findings: parties.map(party => Finding {
      party,
      incomplete_names: incomplete_names_of(party),
      matches: @matches_for(party, role_table),
    }),
  }
}

spec fn Register.returns_everyone(self, key: Str, matches: [Match]) -> Bool {
  every at, person in @people {
    if @is_filed(key, at) {
      any found in matches { found.person_id == person.id and found.closeness == :exact }
    }
  }
}

spec fn describes(found: Match, person: Person, new_role: Str, role_table: RoleTable) -> Bool {
  is_harmless = person.cases.size > 0
    and every earlier in person.cases { role_table.concern(new_role, earlier.role) == :harmless }
  is_conflict = any earlier in person.cases {
    role_table.concern(new_role, earlier.role) == :conflict
  }

  found.person_id == person.id
    and (found.concern == :harmless) == is_harmless
    and (found.concern == :conflict) == is_conflict
}

fn incomplete_names_of(party: Party) -> List<IncompleteName> {
  claim if result.is_empty() {
    gap_in(party.name) is none and every alias in party.aliases { gap_in(alias) is none }
  }

  var incomplete = List<IncompleteName>()
  if gap_in(party.name) is some(gap) { incomplete.push(IncompleteName { name: party.name, gap }) }
  for name in party.aliases {
    if gap_in(name) is some(gap) { incomplete.push(IncompleteName { name, gap }) }
  }

  incomplete
}

fn Register.matches_for(self, party: Party, role_table: RoleTable) -> List<Match> {
  claim @returns_everyone(Name(party.name).key, result)
  claim every alias in party.aliases { @returns_everyone(Name(alias).key, result) }
  claim every found in result {
    any person in @people { describes(found, person, party.role, role_table) }
  }

  var closest = Closest()
  @collect_name(edit closest, party.name, party.role, role_table)
  for index, alias in party.aliases {
    invariant @has_everyone(closest, Name(party.name).key)
    invariant every done in party.aliases[..index] { @has_everyone(closest, Name(done).key) }

    @collect_name(edit closest, alias, party.role, role_table)
  }

  var matches = closest.values()
  matches.sort_by(found => (found.concern == :harmless, Int(found.closeness), -Int(found.concern)))
  matches
}

// Each person's closest match so far, by their position in the register.
type Closest = Map<Size, Match>

spec fn has_exact(closest: Closest, person: Size) -> Bool {
  closest.get(person) is some(found) and found.closeness == :exact
}

spec fn Register.has_everyone(self, closest: Closest, key: Str) -> Bool {
  every at: Size {
    if @is_filed(key, at) { has_exact(closest, at) }
  }
}

spec fn Register.describes_all(
  self,
  closest: Closest,
  new_role: Str,
  role_table: RoleTable,
) -> Bool {
  every at, found in closest {
    at < @people.size and describes(found, @people[at], new_role, role_table)
  }
}

// Adds everyone who matches one name, unless they already have a match that's as close.
fn Register.collect_name(
  self,
  edit closest: Closest,
  written: Str,
  new_role: Str,
  role_table: RoleTable,
) {
  proved require @describes_all(closest, new_role, role_table)

  claim @describes_all(closest, new_role, role_table)
  claim every at: Size {
    if has_exact(old closest, at) { has_exact(closest, at) }
  }

  claim @has_everyone(closest, Name(written).key)

  hits = @index.search(Name(written))
  for index, hit in hits {
    invariant @describes_all(closest, new_role, role_table)
    invariant every done in hits[..index] { @has_holders(closest, done) }

    @collect_hit(edit closest, written, hit, new_role, role_table)
  }
}

spec fn Register.has_holders(self, closest: Closest, hit: Hit) -> Bool {
  if hit.closeness != :exact { return true }
  hit.id < @holders.size and every holder in @holders[hit.id] { has_exact(closest, holder.person) }
}

fn Register.collect_hit(
  self,
  edit closest: Closest,
  written: Str,
  hit: Hit,
  new_role: Str,
  role_table: RoleTable,
) {
  proved require @describes_all(closest, new_role, role_table)

  claim @describes_all(closest, new_role, role_table)
  claim every at: Size {
    if has_exact(old closest, at) { has_exact(closest, at) }
  }

  claim @has_holders(closest, hit)

  for holder in @holders[hit.id] {
    earlier = closest.get(holder.person)?.closeness
    if earlier is some(closeness) and Int(closeness) <= Int(hit.closeness) { continue }
    closest[holder.person] = @explain(written, hit, holder, new_role, role_table)
  }
}

fn Register.explain(
  self,
  new_name: Str,
  hit: Hit,
  holder: Holder,
  new_role: Str,
  role_table: RoleTable,
) -> Match {
  claim describes(result, @people[holder.person], new_role, role_table)
  claim result.closeness == hit.closeness

  person = @people[holder.person]
  weighed = role_table.weigh(new_role, person.cases)
  Match {
    person_id: person.id,
    person_name: person.name,
    new_name,
    stored_name: if holder.alias is some(alias) { person.aliases[alias] } else { person.name },
    closeness: hit.closeness,
    pairs: hit.pairs,
    concern: overall_concern(weighed),
    roles: weighed,
  }
}
