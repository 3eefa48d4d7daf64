// Compares whole checks with the two slow searches.

import namecheck { Match, Party, Person, Verdict }
import sim
import ../core/plain_best_pairing { plain_compare }
import ../core/names { Name, Writing }
import ../core/plain_every_pairing { plain_names_match }
import ../core/roles { overall_concern }
import ../core/samples { any_marked_name, any_name, any_similar_names }
import ./helpers { check_one, office_table, opponent, person, register_of }
import ./offices { any_office, any_office_of_companies, any_person }

test "a check agrees with going through the register by hand" (_run: u32) {
  people = List.filled_by(Sim.below(12), id => any_person(id))
  party = opponent(any_name(), List.filled_by(Sim.below(2), _ => any_name()))
  new_names = ([party.name] + party.aliases).map(written => Name(written))
  met = people.filter(one => ([one.name] + one.aliases).any(written => {
    stored = Name(written)
    new_names.any(new => plain_names_match(new, stored))
  }))

  expected: Verdict = if met.any(one => one.cases.any(earlier => earlier.role == "client")) {
    :possible_conflict
  } else if new_names.any(new => new.gap is not none) {
    :incomplete
  } else if met.any(
    one => one.cases.is_empty() or one.cases.any(earlier => earlier.role != "opponent")
  ) {
    :needs_review
  } else {
    :clear
  }

  finding = check_one(register_of(people), party)
  expect finding.matches.map(found => found.person_id).sorted() == met.map(one => one.id).sorted()
  expect finding.verdict() == expected
}

// The plain version of a party's matches, with all of their details and in their order.
fn plain_matches(people: [Person], party: Party, groups: [List<Text>] = []) -> List<Match> {
  // Names are visited in the order in which they first appear in the register.
  var holders = Map<(Text, Writing), List<(Int, Text)>>()
  for at, one in people {
    for written in [one.name] + one.aliases {
      name = Name(written)
      holders.get_or_insert((name.key, name.writing), []).push((at, written))
    }
  }

  var closest = Map<Int, Match>()
  for new_name in [party.name] + party.aliases {
    for _, with_this_name in holders {
      compared = plain_compare(Name(new_name), Name(with_this_name[0].1), groups) else continue
      for (at, stored_name) in with_this_name {
        if closest.get(at) is some(found) and Int(found.closeness) <= Int(compared.closeness) {
          continue
        }

        weighed = office_table().weigh(party.role, people[at].cases)
        closest[at] = Match {
          person_id: people[at].id,
          person_name: people[at].name,
          new_name,
          stored_name,
          closeness: compared.closeness,
          pairs: compared.pairs,
          roles: weighed,
          concern: overall_concern(weighed),
        }
      }
    }
  }

  closest.values()
    .sorted_by(found => (found.concern == :harmless, Int(found.closeness), -Int(found.concern)))
}

test "every detail of the matches, and their order, is as the plain version has it" (_run: u32) {
  spellings = if Sim.below(2) == 0 {
    any_similar_names(25)
  } else {
    List.filled_by(25, _ => any_marked_name())
  }

  people = List.filled_by(Sim.below(30), id => Person {
    ..any_person(id % 20),  // So some share an id.
    name: sim.one_of(spellings),
    aliases: List.filled_by(Sim.below(3), _ => sim.one_of(spellings)),
  })

  party = opponent(sim.one_of(spellings), List.filled_by(Sim.below(3), _ => sim.one_of(spellings)))
  expect check_one(register_of(people), party).matches == plain_matches(people, party)
}

test "a search for a common word still finds the similar ones that were added last" {
  people = List.filled_by(130, n => person("{n}", "Maria Rosa Unit{n}", "client"))
    + ["Marie Lee", "Marianella Lee", "Annamaria Lee", "Mar Lee", "Mraia Lee", "M. Lee"].map(
      name => person(name, name, "witness")
    )

  register = register_of(people)
  expect check_one(register, opponent("Maria Lee")).matches.size == 6
  party = opponent(each("Maria Lee", "Maria", "Maria U.", "Maria Unit7"))
  expect check_one(register, party).matches == plain_matches(people, party)
}

test "with groups, every detail of the matches is as the plain version has it" (_run: u32) {
  set_time_limit(120s)
  office = each(any_office(), any_office_of_companies())
  matches = check_one(office.register(), office.party).matches
  expect matches == plain_matches(office.people, office.party, office.groups)

  new_names = ([office.party.name] + office.party.aliases).map(written => Name(written))
  met = office.people.filter(one => ([one.name] + one.aliases).any(written => {
    new_names.any(new => plain_names_match(new, Name(written), office.groups))
  }))

  expect matches.map(found => found.person_id).sorted() == met.map(one => one.id).sorted()
}
