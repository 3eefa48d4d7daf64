// A conflict check for legal aid intake. It finds the people in an office's register who may be a
// party to a new case, under misspelled, reordered or former names, and weighs their earlier roles.
//
//     var register = Register.new()
//     register.add(Person { id: "P-1", name: "María García", cases })
//     report = register.check([Party { name: "Garcia, Marie", role: "opponent" }], role_table)
//     if report.verdict() != :clear { Console.print("{report}") }

pub module

part proofs/namecheck

import ./core/completeness
import ./core/id_lists { IdLists, Item }
import ./core/id_table { IdTable }
import ./core/index { Hit, NameIndex }
import ./core/likeness
import ./core/names { Name, ignores_order, key_for, read_group }
import ./core/pairing
import ./core/report
import ./core/roles { overall_concern }
import ./core/starter { starter_groups }
import ./core/words { hash_of }

pub type BadEntry = names.BadEntry
pub type CaseRole = roles.CaseRole
pub type Closeness = pairing.Closeness
pub type Concern = roles.Concern
pub type Contradiction = roles.Contradiction
pub type EntryFault = names.EntryFault
pub type Finding = report.Finding
pub type Gap = completeness.Gap
pub type GroupRefusal = names.GroupRefusal
pub type IncompleteName = report.IncompleteName
pub type Likeness = likeness.Likeness
pub type Match = report.Match
pub type Pair = index.Pair
pub type Party = report.Party
pub type Report = report.Report
pub type RoleTable = roles.RoleTable
pub type Rule = roles.Rule
pub type Verdict = report.Verdict
pub type WeighedRole = roles.WeighedRole

// A person or an organization that the office has dealt with. `id` is the office's own, and is only
// passed on to a Match. Former names go in `aliases`.
pub data Person { id: Text, name: Text, aliases: List<Text> = [], cases: List<CaseRole> = [] }

pub type Register {
  pub readonly people: List<Person> = [],
  index: NameIndex = NameIndex.new(),
  holders: IdLists = IdLists.new(),  // Who has each name, by its id in the index.
}
  // Everyone is filed under their name and each of their aliases.
  claim every at, person in @people {
    is_filed(@index, @holders, key_for(person.name), at)
      and every alias in person.aliases { is_filed(@index, @holders, key_for(alias), at) }
  }

// The id is a position in `people`. The detail is `main_name`, or counts on from that for an alias.
type Holder = Item

const main_name = 1

pub fn Register.new() -> Register { Register {} }

// Whether the name with this key leads to the person at this position.
spec fn is_filed(stored: NameIndex, holders: IdLists, key: [u8], person: Int) -> Bool {
  any id, known in stored.names.keys {
    known == key and holders.items(id).any(holder => holder.id == person)
  }
}

spec fn Register.is_filed(self, key: [u8], person: Int) -> Bool {
  is_filed(@index, @holders, key, person)
}

spec fn Register.keeps_filed(self, before: Register) -> Bool {
  every key in before.index.names.keys {
    every person: Size {
      if before.is_filed(key, person) { @is_filed(key, person) }
    }
  }
}

pub fn Register.add(edit self, take person: Person) {
  spec position = old @people.size

  // The person is filed under all of their names, and nobody else is lost.
  claim @people == old @people + [old person]
  claim @is_filed(key_for(old person.name), position)
  claim every alias in old person.aliases { @is_filed(key_for(alias), position) }
  claim @keeps_filed(old self)

  @add_name(person.name, Holder { id: u32(@people.size), detail: main_name })
  for alias, written in person.aliases {
    invariant @keeps_filed(old self) and @is_filed(key_for(person.name), position)
    invariant every done in person.aliases[..alias] { @is_filed(key_for(done), position) }

    @add_name(written, Holder { id: u32(@people.size), detail: u32(main_name + 1 + alias) })
  }

  @people.push(person)
}

fn Register.add_name(edit self, written: Str, holder: Holder) {
  claim @is_filed(key_for(written), holder.id)
  claim @keeps_filed(old self)

  _ = @holders.add(@index.add(written), holder)
}

// Lets some words stand for each other in all later checks, as Robert, Bob and Bobby may. Each
// entry has to be one word. Groups don't chain, so two words only pair if one group has both.
pub fn Register.add_group(edit self, entries: [Text]) fails GroupRefusal {
  claim @people == old @people
  claim if fails { identical(self, old self) }

  @index.add_group(read_group(entries))
}

// Adds the groups of common English and Spanish nicknames and spellings in core/starter.stet.
pub fn Register.add_starter_groups(edit self) {
  for group in starter_groups {
    @add_group(group) catch _ { panic("no starter group is refused") }
  }
}

// Says why a name is too incomplete to check, or returns none if it's complete. An intake form can
// ask for more while the caller is still there, and an office can look for such names in its
// register, where they're harder to match.
pub fn gap_in(name: Str) -> Gap? { Name(name).gap }

// Looks for every party, by their name and each of their aliases. No match is left out, however
// many there are and even if the table calls them harmless.
pub fn Register.check(self, parties: [Party], role_table: RoleTable) -> Report {
  claim result.findings.size == parties.size

  // A name too incomplete to check is never clear.
  claim every at, party in parties {
    if result.findings[at].verdict() == :clear {
      gap_in(party.name) is none and every alias in party.aliases { gap_in(alias) is none }
    }
  }

  // An exact name or alias is always returned, and each match is weighed by that person's own
  // cases.
  claim every at, party in parties { @is_answer(result.findings[at].matches, party, role_table) }

  Report { findings: parties.map(party => @finding_for(party, role_table)) }
}

// Ids needn't be unique, so people are told apart by their positions in `people`.
spec fn Register.is_answer(self, matches: [Match], party: Party, role_table: RoleTable) -> Bool {
  any positions: List<Size> {
    @are_about(matches, positions, party.role, role_table)
      and @returns_exact(matches, positions, party)
      and @returns_found(matches, positions, party)
  }
}

// Each match is about the person at its position, and no two are about the same one.
spec fn Register.are_about(
  self,
  matches: [Match],
  positions: [Size],
  new_role: Str,
  role_table: RoleTable,
) -> Bool {
  positions.size == matches.size
    and positions.all_distinct(person => person)
    and every at, found in matches {
      @people.get(positions[at]) is some(person) and describes(found, person, new_role, role_table)
    }
}

// Everyone who has one of the party's names, as a name or an alias, is an exact match.
spec fn Register.returns_exact(self, matches: [Match], positions: [Size], party: Party) -> Bool {
  every at, person in @people {
    if goes_by(person, party.name) or any alias in party.aliases { goes_by(person, alias) } {
      is_listed(matches, positions, at, :exact)
    }
  }
}

spec fn goes_by(person: Person, written: Str) -> Bool {
  key_for(person.name) == key_for(written)
    or any alias in person.aliases { key_for(alias) == key_for(written) }
}

// The matches are just the people whose names the search finds, each by their closest.
spec fn Register.returns_found(self, matches: [Match], positions: [Size], party: Party) -> Bool {
  every person: Size, closeness: Closeness {
    is_listed(matches, positions, person, closeness) == @finds_party(party, person, closeness)
  }
}

spec fn is_listed(matches: [Match], positions: [Size], person: Int, closeness: Closeness) -> Bool {
  any at, found in matches {
    positions.get(at) == person and is_within(found.closeness, closeness)
  }
}

spec fn is_within(one: Closeness, other: Closeness) -> Bool { Int(one) <= Int(other) }

spec fn Register.finds_party(self, party: Party, person: Int, closeness: Closeness) -> Bool {
  @finds(party.name, person, closeness)
    or any alias in party.aliases { @finds(alias, person, closeness) }
}

// Whether a search for this name leads to this person, at least this closely.
spec fn Register.finds(self, written: Str, person: Int, closeness: Closeness) -> Bool {
  opaque

  any hit in @index.search(Name(written)) { @leads_to(hit, person, closeness) }
}

spec fn Register.leads_to(self, hit: Hit, person: Int, closeness: Closeness) -> Bool {
  is_within(hit.closeness, closeness) and @holders.items(hit.id).any(holder => holder.id == person)
}

spec fn describes(found: Match, person: Person, new_role: Str, role_table: RoleTable) -> Bool {
  opaque

  is_harmless = person.cases.size > 0
    and every earlier in person.cases { role_table.concern(new_role, earlier.role) == :harmless }
  is_conflict = any earlier in person.cases {
    role_table.concern(new_role, earlier.role) == :conflict
  }

  found.person_id == person.id
    and found.person_name == person.name
    and (found.concern == :harmless) == is_harmless
    and (found.concern == :conflict) == is_conflict
    and found.roles.size == person.cases.size
    and every at, earlier in person.cases {
      found.roles[at].case_id == earlier.case_id
        and found.roles[at].role == earlier.role
        and found.roles[at].concern == role_table.concern(new_role, earlier.role)
    }
}

// Swapping a party's given and family names hides no match, and makes none less close.
pub proof fn Register.ignores_order(self, given: Str, family: Str) {
  spec usual = "{given} {family}"
  spec swapped = "{family} {given}"

  require given.size + family.size < 1 << 48
  require Name(usual) returns _, @index.search(Name(usual)) returns _
  require Name(swapped) returns _, @index.search(Name(swapped)) returns _

  claim every person: Size, closeness: Closeness {
    @finds(usual, person, closeness) == @finds(swapped, person, closeness)
  }

  ignores_order(given, family)
}

fn Register.finding_for(self, party: Party, role_table: RoleTable) -> Finding {
  claim if result.incomplete_names.is_empty() {
    gap_in(party.name) is none and every alias in party.aliases { gap_in(alias) is none }
  }

  claim @is_answer(result.matches, party, role_table)

  var closest = Closest {}, incomplete_names = List<IncompleteName>()
  @look_for(party.name, edit closest, edit incomplete_names)
  for index, alias in party.aliases {
    invariant @has_everyone(closest.leads, party.name)
    invariant every done in party.aliases[..index] { @has_everyone(closest.leads, done) }
    invariant every person: Size, closeness: Closeness {
      has_lead(closest.leads, person, closeness)
        == (@finds(party.name, person, closeness)
          or any done in party.aliases[..index] { @finds(done, person, closeness) })
    }

    @look_for(alias, edit closest, edit incomplete_names)
  }

  spec leads = closest.leads
  matches = @matches_of(take closest.leads, party.role, role_table)
  prove every positions: List<Size> {
    if @are_about(matches, positions, party.role, role_table)
        and come_from(matches, positions, leads) {
      @returns_exact(matches, positions, party) and @returns_found(matches, positions, party)
    }
  }

  Finding { party, incomplete_names, matches }
}

fn Register.matches_of(
  self,
  take leads: List<Lead>,
  new_role: Str,
  role_table: RoleTable,
) -> List<Match> {
  proved require leads.all_distinct(lead => lead.holder.id)
  claim any positions: List<Size> {
    @are_about(result, positions, new_role, role_table) and come_from(result, positions, old leads)
  }

  spec all = leads
  @prefetch_people(leads)
  var matches = List<Match>()
  matches.reserve_exact(leads.size)
  for at, lead in take leads {
    // There's a match for each lead so far.
    invariant matches.size == at

    // Each is weighed by the person at its own lead's position.
    invariant every done, found in matches { @explains(found, all[done], new_role, role_table) }

    matches.push(@explain(lead, new_role, role_table))
  }

  spec unsorted = matches
  matches.sort_by_int(found => rank(found))
  proof keeps_positions(self, all, unsorted, matches, new_role, role_table)
  matches
}

// Harmless matches come last, and otherwise the order is by closeness and then by concern.
fn rank(found: Match) -> Int {
  9 * Int(found.concern == :harmless) + 3 * Int(found.closeness) + 2 - Int(found.concern)
}

// A match whose person hasn't been looked at yet.
data Lead { holder: Holder, new_name: Str, closeness: Closeness, pairs: List<Pair> }

// Each person's closest lead so far, in the order in which they were first met.
type Closest { leads: List<Lead> = [], positions: IdTable = IdTable.new() }
  claim @positions.hashes.size == @leads.size
  claim every at, lead in @leads { @positions.hashes[at] == hash_of(lead.holder.id) }
  claim @leads.all_distinct(lead => lead.holder.id)

// Keeps the lead, unless its person already has one that's as close.
fn Closest.offer(edit self, take lead: Lead) {
  claim every person: Size, closeness: Closeness {
    has_lead(@leads, person, closeness)
      == (has_lead(old @leads, person, closeness) or is_lead_to(old lead, person, closeness))
  }

  person = lead.holder.id
  if @positions.find(hash_of(person), at => @leads[at].holder.id == person) is some(at) {
    if Int(lead.closeness) < Int(@leads[at].closeness) { @leads[at] = lead }
    return
  }

  @leads.push(lead)
  _ = @positions.add(at => hash_of(@leads[at].holder.id))
}

// Offers everyone who matches one name, and lists the name if it's incomplete.
fn Register.look_for(
  self,
  new_name: Str,
  edit closest: Closest,
  edit incomplete: List<IncompleteName>,
) {
  from new_name

  claim incomplete.size == old incomplete.size + Int(gap_in(new_name) is not none)
  claim @has_everyone(closest.leads, new_name)
  claim every person: Size, closeness: Closeness {
    has_lead(closest.leads, person, closeness)
      == (has_lead(old closest.leads, person, closeness) or @finds(new_name, person, closeness))
  }

  name = Name(new_name)
  if name.gap is some(gap) { incomplete.push(IncompleteName { name: new_name, gap }) }

  hits = @index.search(name)
  for hit in hits { @holders.prefetch(hit.id) }
  for hit in hits { @holders.prefetch_items(hit.id) }
  if closest.leads.is_empty() { closest.positions = IdTable.new(hits.size) }
  closest.leads.reserve(hits.size)

  spec all_hits = hits
  for index, hit in take hits {
    invariant every person: Size, closeness: Closeness {
      has_lead(closest.leads, person, closeness)
        == (has_lead(old closest.leads, person, closeness)
          or any done in all_hits[..index] { @leads_to(done, person, closeness) })
    }

    @offer_holders(edit closest, new_name, hit)
  }
}

// The last holder gets the hit's own pairs, so most hits need no copy of them.
fn Register.offer_holders(self, edit closest: Closest, new_name: Str, take hit: Hit) {
  from new_name

  claim every person: Size, closeness: Closeness {
    has_lead(closest.leads, person, closeness)
      == (has_lead(old closest.leads, person, closeness) or @leads_to(old hit, person, closeness))
  }

  holders = @holders.get(hit.id)
  for index, holder in holders {
    invariant every person: Size, closeness: Closeness {
      has_lead(closest.leads, person, closeness)
        == (has_lead(old closest.leads, person, closeness)
          or (is_within(hit.closeness, closeness)
            and holders[..index].any(done => done.id == person)))
    }

    pairs = if index + 1 < holders.size { copy hit.pairs } else { hit.pairs.take() }
    closest.offer(Lead { holder, new_name, closeness: hit.closeness, pairs })
  }
}

// A person's texts are scattered in memory. Asking for everyone's at once, a level at a time, is
// several times faster than waiting for each in turn.
fn Register.prefetch_people(self, leads: [Lead]) {
  for lead in leads { @people.prefetch(lead.holder.id) }
  for lead in leads {
    person = @people[lead.holder.id]
    person.id.bytes.prefetch(0)
    person.name.bytes.prefetch(0)
    person.cases.prefetch(0)
    person.cases.prefetch(person.cases.size - 1)
    if lead.holder.detail != main_name { person.aliases.prefetch(0) }
  }

  for lead in leads {
    person = @people[lead.holder.id]
    name_of(person, lead.holder).bytes.prefetch(0)
    for earlier in person.cases {
      earlier.case_id.bytes.prefetch(0)
      earlier.role.bytes.prefetch(0)
    }
  }
}

fn name_of(person: Person, holder: Holder) -> Str {
  if holder.detail == main_name {
    person.name
  } else {
    person.aliases[holder.detail - main_name - 1]
  }
}

fn Register.explain(self, take lead: Lead, new_role: Str, role_table: RoleTable) -> Match {
  claim @explains(result, old lead, new_role, role_table)

  person = @people[lead.holder.id]
  weighed = role_table.weigh(new_role, person.cases)
  Match {
    person_id: person.id,
    person_name: person.name,
    new_name: lead.new_name,
    stored_name: name_of(person, lead.holder),
    closeness: lead.closeness,
    pairs: take lead.pairs,
    concern: overall_concern(weighed),
    roles: weighed,
  }
}
