// Names that are found under another spelling. core/index.tests tries many more slips.

import namecheck { Closeness, Pair }
import ./helpers {
  answer, check_one, clear, clients, conflicts, explanation, only, opponent, person, register_of,
}

test "a short family name is found whether or not its particle is joined to it" {
  (new, stored) =
    each(("Jose Desa", "José de Sá"), ("José de Sá", "Jose Desa"), ("De ia Ann", "Delia Ann"))
  register = register_of([person("1", stored, "client")])
  expect answer(register, new) == only("1", :partial)
}

test "a client whose given and family names are the same is found by a misspelling" {
  stored = each("Mohamed A. Mohamed", "Mohamed Hassan Mohamed")
  register = register_of([person("1", stored, "client")])
  expect answer(register, "Mohammed Mohamed") == only("1", :close)
}

test "initials without periods pair as an initial, but not with a business word" {
  register = clients(["JD Smith", "Smith, AJ", "TD Bank", "PNC Property Management"])
  expect answer(register, "John David Smith") == only("JD Smith", :partial)
  expect answer(register, "Alan Smith") == only("Smith, AJ", :partial)
  expect answer(register, "Truist Bank") == only("TD Bank", :partial)
  expect explanation(register, "John David Smith") == "john/jd: initial, smith/smith: same"
  for name in ["David Smith", "John Novak", "Birch Property Management"] {
    expect answer(register, name) == clear
  }

  expect answer(clients(["John Smith"]), "JD Smith")
    == only("John Smith", :partial, [:too_few_words])
}

test "Hans Weib finds Hans Weiß, and not Hans Weiss" {
  names = each(["Hans Weiss", "Hans Weiß"], ["Hans Weiß", "Hans Weiss"])
  register = clients(names)
  expect answer(register, "Hans Weib") == only("Hans Weiß", :close)
  expect check_one(register, opponent("Hans Weib")).matches[0].pairs[1]
    == Pair { new: "weib", stored: "weiss", likeness: :misspelled(2) }
  expect answer(register, each("Hans Weiss", "Hans Weiß"))
    == conflicts(names.map(name => (copy name, Closeness.exact)))
}

test "ß and þ are one letter in the party's name or the record, and ss is still two" {
  register = clients(["Hans Weib", "Anna Þór", "Hans Ross"])
  expect answer(register, "Hans Weiß") == only("Hans Weib", :close)
  expect answer(register, "Anna Por") == only("Anna Þór", :close)
  expect answer(register, "Hans Rob") == clear
}

test "և, ำ and ĳ are one letter each for a slip" {
  (armenian, thai, dutch) = ("Սևակ Պետրոսյան", "สมชาย คำดี", "Thĳs Bakker")
  register = clients([armenian, thai, dutch])
  for given in ["Սվակ", "Սակ", "Սաևկ"] {
    expect answer(register, "{given} Պետրոսյան") == only(armenian, :close)
  }

  expect answer(register, "สมชาย คมดี") == only(thai, :close)
  expect answer(register, "Thas Bakker") == only(dutch, :close)
  expect answer(register, "Thijs Bakker") == only(dutch, :exact)
  expect answer(clients(["Սվակ Պետրոսյան"]), armenian) == only("Սվակ Պետրոսյան", :close)
}
