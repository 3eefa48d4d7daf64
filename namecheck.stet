// A conflict check for legal aid intake. It finds the people in an office's register who may be a
// party to a new case, under misspelled, reordered or former names, and weighs their earlier roles.
//
//     var register = Register.new()
//     register.add(Person { id: "P-1", name: "María García", cases })
//     report = register.check([Party { name: "Garcia, Marie", role: "opponent" }], role_table)
//     if report.verdict() != :clear { Console.print("{report}") }

pub module

import ./core/index { Hit, NameIndex }
import ./core/likeness
import ./core/names { Name }
import ./core/pairing
import ./core/report
import ./core/roles { overall_concern }

pub type CaseRole = roles.CaseRole
pub type Closeness = pairing.Closeness
pub type Concern = roles.Concern
pub type Contradiction = roles.Contradiction
pub type Finding = report.Finding
pub type Gap = names.Gap
pub type IncompleteName = report.IncompleteName
pub type Likeness = likeness.Likeness
pub type Match = report.Match
pub type Pair = index.Pair
pub type Party = report.Party
pub type Report = report.Report
pub type RoleTable = roles.RoleTable
pub type Rule = roles.Rule
pub type Verdict = report.Verdict
pub type WeighedRole = roles.WeighedRole

// A person or an organization that the office has dealt with. `id` is the office's own, and is only
// passed on to a Match. Former names go in `aliases`.
pub data Person { id: Text, name: Text, aliases: List<Text> = [], cases: List<CaseRole> = [] }

pub type Register {
  pub readonly people: List<Person> = [],
  index: NameIndex = NameIndex.new(),
  holders: List<List<Holder>> = [],  // Who has each name, by its id in the index.
}

// A position in `people`, and which of that person's aliases is meant, or none for their name.
data Holder { person: Size, alias: Size? }

pub fn Register.new() -> Register { Register {} }

pub fn Register.add(edit self, take person: Person) {
  @add_name(person.name, Holder { person: @people.size, alias: none })
  for alias, written in person.aliases {
    @add_name(written, Holder { person: @people.size, alias })
  }

  @people.push(person)
}

fn Register.add_name(edit self, written: Str, holder: Holder) {
  id = @index.add(Name(written))
  if id == @holders.size { @holders.push([]) }
  @holders[id].push(holder)
}

// Says why a name is too incomplete to check, or returns none if it's complete. An intake form can
// ask for more while the caller is still there, and an office can look for such names in its
// register, where they're harder to match.
pub fn gap_in(name: Str) -> Gap? { Name(name).gap }

// Looks for every party, by their name and each of their aliases. No match is left out, however
// many there are and even if the table calls them harmless.
pub fn Register.check(self, parties: [Party], role_table: RoleTable) -> Report {
  claim result.findings.size == parties.size
  claim every at, party in parties {
    if result.findings[at].verdict() == :clear {
      gap_in(party.name) is none and every alias in party.aliases { gap_in(alias) is none }
    }
  }

  Report {
    findings: parties.map(party => Finding {
      party,
      incomplete_names: incomplete_names_of(party),
      matches: @matches_for(party, role_table),
    }),
  }
}

fn incomplete_names_of(party: Party) -> List<IncompleteName> {
  claim if result.is_empty() {
    gap_in(party.name) is none and every alias in party.aliases { gap_in(alias) is none }
  }

  var incomplete = List<IncompleteName>()
  if gap_in(party.name) is some(gap) { incomplete.push(IncompleteName { name: party.name, gap }) }
  for name in party.aliases {
    if gap_in(name) is some(gap) { incomplete.push(IncompleteName { name, gap }) }
  }

  incomplete
}

fn Register.matches_for(self, party: Party, role_table: RoleTable) -> List<Match> {
  var closest = Map<Size, Match>()
  for written in [party.name] + party.aliases {
    for hit in @index.search(Name(written)) {
      for holder in @holders[hit.id] {
        if closest.get(holder.person) is some(earlier)
            and Int(earlier.closeness) <= Int(hit.closeness) {
          continue
        }

        closest[holder.person] = @explain(written, hit, holder, party.role, role_table)
      }
    }
  }

  var matches = closest.values()
  matches.sort_by(found => (found.concern == :harmless, Int(found.closeness), -Int(found.concern)))
  matches
}

fn Register.explain(
  self,
  new_name: Str,
  hit: Hit,
  holder: Holder,
  new_role: Str,
  role_table: RoleTable,
) -> Match {
  person = @people[holder.person]
  weighed = role_table.weigh(new_role, person.cases)
  Match {
    person_id: person.id,
    person_name: person.name,
    new_name,
    stored_name: if holder.alias is some(alias) { person.aliases[alias] } else { person.name },
    closeness: hit.closeness,
    pairs: hit.pairs,
    concern: overall_concern(weighed),
    roles: weighed,
  }
}
