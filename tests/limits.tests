// The limits that README.md gives.

import ./helpers { answer, clear, clients, only, person, register_of }

test "the limits that README.md gives are as it says" {
  (new, stored) = each(
    ("Van Minh Nguyen", "Van T. Nguyen"),
    ("Anil Kumar Das", "A. K. Das"),
    ("Estate of Garcia", "Elena Garcia"),
    ("JA SMITH", "John Smith"),
    ("John Smith", "JA Smith"),
    ("Raúl Muñoz", "Ra?l Mu?oz"),
    ("Elena Garcia", "Dr. Garcia, M.D."),
    ("Elena Garcia", "Garcia (upstairs neighbor)"),
    ("Señora Garcia Lopez", "Elena Garcia"),
    ("Elena Garcia", "Mrs. Garcia-Lopez"),
    ("Elena Garcia", "Garcia et al."),
    ("John McDonald", "Mr. Mc Donald"),
    ("Acme Homes", "Acme, L.P."),
    ("Oak Mgmt", "Oak Management"),
    ("NYC Housing Authority", "New York City Housing Authority"),
    ("Raúl Muñoz", "RaÃºl MuÃ±oz"),
    ("Gaxla Puig", "Gaŀla Puig"),
    ("Ng's Fish Market", "Ng's son (name unknown)"),
    ("Co-op Bank", "Coop Bank"),
  )

  expect answer(clients([stored]), new) == clear
}

test "Wm. isn't a full word, even when it's in a group" {
  expect answer(clients(["Wm. Gxxxxx"], groups: [["William", "Wm."]]), "William Okafor") == clear
}

test "an alias with no words is exactly the same as any other with none" {
  register = register_of([person("1", "Peter Novak", "client", [each("N/A", "-")])])
  expect answer(register, "Amy Chen", ["N/A"]) == only("1", :exact, [:missing_pieces])
}
