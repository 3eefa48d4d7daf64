// The rule about business words, and its two exceptions.

import namecheck { Pair, gap_in }
import sim
import ../core/plain_best_pairing { plain_pairing }
import ../core/names { Name }
import ../core/plain_rules { plain_likeness_with }
import ../core/samples {
  any_company_name, any_sign_of_missing, any_words, office_business_words, with_word,
}
import ./helpers {
  Answer, answer, check_one, clear, clients, conflicts, explanation, incomplete, only, opponent,
  person, register_of,
}
import ./offices { any_groups }

test "two companies don't match by their line of business alone" {
  register =
    clients(["Oak Property Management LLC", "Elm Property Management", "Lakeside Credit Union"])
  name = each("Birch Property Management", "MANAGEMENT, Birch Próperty", "Teachers Credit Union")
  expect answer(register, name) == clear
  expect answer(register, "Elm Property Management") == only("Elm Property Management", :exact)
}

test "business words still pair and are shown, once an own part pairs" {
  stored = "Harbor Property Management"
  register = clients([stored])
  expect answer(register, "Harbour Property Management") == only(stored, :close)
  expect explanation(register, "Harbour Property Management")
    == "harbour/harbor: 1 letter change, management/management: same, property/property: same"

  name =
    each("Harbor Realty Management", "Harborview Property Management", "H. Property Management")
  expect answer(register, name) == only(stored, :partial)
}

test "a name with no own part matches by its business words" {
  register = clients(["Housing Authority", "Dayton Housing Authority"])
  expect answer(register, "Springfield Housing Authority") == only("Housing Authority", :close)
  expect answer(register, "The Housing Authority")
    == conflicts([("Housing Authority", :close), ("Dayton Housing Authority", :close)])
}

test "a misspelled or unlisted business word is an own part" {
  register = clients(["Oak Property Management", "Oak Auto Sales"])
  expect answer(register, "Birch Property Managment") == only("Oak Property Management", :partial)
  expect answer(register, "Birch Auto Sales") == only("Oak Auto Sales", :partial)
  expect answer(register, "the manager of Birch Property Management") == incomplete(:placeholder)
}

test "an own part of either name can pair with a business word" {
  register = clients(["Oak Homes Realty"])
  expect answer(register, "Birch Holmes Realty") == only("Oak Homes Realty", :partial)
  expect answer(register, "Birch Homes Realty") == clear
  expect answer(clients(["Birch Holmes Realty"]), "Oak Homes Realty")
    == only("Birch Holmes Realty", :partial)
}

test "an own part that can pair counts, even if the best pairing leaves it out" {
  expect explanation(clients(["Oak Property Management"]), "P. Birch Property Management")
    == "management/management: same, property/property: same"
}

test "an initial or a number is an own part" {
  name = each("H. Property Management", "21 Property Management")
  expect answer(clients([name]), "Oak Property Management") == clear
  expect answer(clients(["Oak Property Management"]), name) == clear
}

test "each of a company's names and aliases is judged by itself" {
  register = register_of([
    person("1", "Oak Property Management", "client", ["Cedar Property Management Group"]),
  ])
  by_alias = check_one(register, opponent("Cedar Management Services"))
  expect Answer(by_alias) == only("1", :partial)
  expect by_alias.matches[0].stored_name == "Cedar Property Management Group"
  expect answer(register, "Birch Property Management") == clear
  expect answer(register, "Birch Property Management", ["Oak Management"]) == only("1", :close)
}

test "a company's own part can pair by a slip at ß" {
  register = clients(["Weiß Property Management", "Weiss Property Management"])
  expect answer(register, "Weib Property Management") == only("Weiß Property Management", :close)
  expect explanation(register, "Weib Property Management")
    == "management/management: same, property/property: same, weib/weiss: 2 letter changes"
}

test "own parts can pair through a group" {
  var register = clients(["Robert Real Estate"])
  expect answer(register, "Bob Real Estate") == clear
  register.add_group(["Robert", "Bob"])
  expect answer(register, "Bob Real Estate") == only("Robert Real Estate", :close)
}

test "a group of business words doesn't make them own parts" {
  register = clients(["Oak Property Management"], groups: [["Management", "Mgmt"]])
  expect answer(register, "Birch Property Mgmt") == clear
}

test "every listed business word is one, and a full word, in any spelling or position" (_run: u32) {
  for word in office_business_words {
    register = clients([with_word(["Oak", "Bank"], word).join(" ")])
    expect answer(register, with_word(["Birch", "Bank"], word).join(" ")) == clear
    expect gap_in(with_word(["Birch"], word).join(" ")) is none
  }
}

test "business words only ever remove a partial match in which no own part can pair" (_run: u32) {
  names = List.filled_by(12, _ => any_company_name())
  groups = any_groups(names).first_items(Sim.below(3))
  party = any_company_name()
  matches = check_one(clients(names.map(name => name[..]), groups), opponent(party)).matches
  for record in names {
    (new, stored) = (Name(party), Name(record))
    before = plain_pairing(new, stored, groups)
    if matches.first_where(found => found.person_id == record) is some(found) {
      expect before?.closeness == found.closeness and before?.pairs == found.pairs
    } else if before is some(lost) {
      expect lost.closeness == :partial
      for a in new.parts {
        for b in stored.parts {
          if plain_likeness_with(groups, new, a, stored, b) is none { continue }
          expect office_business_words.has(a) and office_business_words.has(b)
        }
      }
    }
  }
}

test "a hyphen or a space doesn't hide a company" {
  register = clients(["Coop Credit Union", "De Sá Real Estate"])
  expect answer(register, "Co-op Credit Union") == only("Coop Credit Union", :partial)
  expect answer(register, "Credit Union Op Co") == only("Coop Credit Union", :partial)
  expect answer(register, "Desa Real Estate") == only("De Sá Real Estate", :partial)
  expect answer(register, "Teachers Credit Union Co") == clear
}

test "a record that says that some is missing is found by any of its business words" (_run: u32) {
  for word in office_business_words {
    record = with_word(with_word(any_words(), word), any_sign_of_missing()).join(" ")
    party = with_word(any_words(), word).join(" ")
    expect answer(clients([record]), party).verdict == :possible_conflict
  }
}

test "a business word only finds a half-known company that says so, and has that very word" {
  register = clients(["Oak Rental", "Oak Rental ???", "2019 Holdings", "Elm Real Estate"])
  expect answer(register, "Birch Rental") == only("Oak Rental ???", :partial)
  expect answer(register, each("Birch Rentals", "Birch Holdings")) == clear
  expect answer(register, "Birch ??? Real Estate") == incomplete(:missing_pieces)
}

test "one check makes both exceptions to the rule about business words" {
  register = clients(["Coop Credit Union", "Oak Credit Union ???", "Elm Credit Union"])
  expect answer(register, "Co-op Credit Union")
    == conflicts([("Coop Credit Union", :partial), ("Oak Credit Union ???", :partial)])
  for found in check_one(register, opponent("Co-op Credit Union")).matches {
    expect found.pairs
      == ["credit", "union"].map(word => Pair { new: word, stored: word, likeness: :same })
  }
}
