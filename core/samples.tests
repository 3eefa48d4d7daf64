// Generates names for the tests, from so few words that they're often alike.

import sim

const words: List<Text> = [
  "Ann", "Anna", "Hanna", "Annabel", "Bel", "An", "A.", "J", "Jo", "John", "Jhon", "Johnson", "Son",
  "Li", "Lu", "García", "Garza", "Christopherson", "Kristofferson", "Иван", "Иоан", "王", "de",
  "Mr", "Unknown",
]

pub fn any_words() -> List<Text> { List.filled_by(1 + Sim.below(4), _ => sim.one_of(words)) }

pub fn any_name() -> Text { any_words().join(" ") }
