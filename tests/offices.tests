// Generates people, parties and groups that often match each other.

import namecheck { CaseRole, Party, Person, Register }
import sim
import ../core/names { Name, read_group }
import ../core/samples { any_company_name, any_marked_name, any_similar_names }
import ./helpers { opponent }

pub fn any_person(id: Int) -> Person {
  cases = List.filled_by(Sim.below(3), n => CaseRole {
    case_id: "{n}",
    role: sim.one_of(["client", "witness", "opponent", "opponent", "guardian"]),
  })

  Person {
    id: "{id}",
    name: any_marked_name(),
    aliases: List.filled_by(Sim.below(3), _ => any_marked_name()),
    cases,
  }
}

// People, a party and groups that are all drawn from the same few words. Those of the groups are
// folded.
pub data Office { people: List<Person>, party: Party, groups: List<List<Text>> }

pub fn any_office() -> Office {
  spellings = if Sim.below(2) == 0 {
    any_similar_names(8) + any_similar_names(8)
  } else {
    List.filled_by(16, _ => any_marked_name())
  }

  any_office_with(spellings)
}

pub fn any_office_of_companies() -> Office {
  any_office_with(List.filled_by(16, _ => any_company_name()))
}

fn any_office_with(spellings: [Text]) -> Office {
  Office {
    people: List.filled_by(Sim.below(20), id => Person {
      ..any_person(id),
      name: sim.one_of(spellings),
      aliases: List.filled_by(Sim.below(2), _ => sim.one_of(spellings)),
    }),
    party: opponent(
      sim.one_of(spellings),
      List.filled_by(Sim.below(2), _ => sim.one_of(spellings)),
    ),
    groups: any_groups(spellings),
  }
}

pub fn any_groups(spellings: [Text]) -> List<List<Text>> {
  words = Name(spellings.join(" ")).key.words().map(word => copy word)
  drawn = List.filled_by(12, _ => List.filled_by(2 + Sim.below(3), _ => sim.one_of(words)))
  drawn.filter(group => {
    _ = read_group(group) catch _ { return false }
    true
  })
}

// Adds the people in order, and each group at any point among them.
pub fn Office.register(self) -> Register {
  points = @groups.map(_ => Sim.below(@people.size + 1))
  var register = Register.new()
  for count in 0..=@people.size {
    for at, group in @groups {
      if points[at] == count { register.add_group(group) }
    }

    if @people.get(count) is some(one) { register.add(one) }
  }

  register
}
