import random
import sim
import ./distance { plain_distance }
import ./samples { any_word, random_word }
import ./words { codes_of }

fn sieve_of(texts: [Text]) -> Sieve {
  require texts.all(text => text.bytes.all(byte => byte is 'a'..='z'))

  var sieve = Sieve.new(texts[0].size)
  for text in texts {
    codes = codes_of(text)
    sieve.add(position => codes[position])
  }

  sieve
}

fn Sieve.survivors(self, new: Str, limit: Size, first: Size = 0) -> List<u32> {
  plan = @plan(codes_of(new), limit, first) else return []
  @sift(plan)
}

test "a word always survives if it's within the limit" (_run: u32) {
  alphabet: Str = sim.one_of(["abc", "abcdefz", "abcdefghijklmnopqrstuvwxyz"])
  stored = any_word(alphabet, 1 + Sim.below(20))
  sieve = sieve_of([stored])
  for _ in 0..20 {
    // Letters are moved furthest when they're added at one end and removed from the other.
    (from, to) = (Sim.below(stored.size), stored.size - Sim.below(2))
    (before, after) = (any_word("{alphabet}1", Sim.below(5)), any_word(alphabet, Sim.below(5)))
    new = "{before}{stored[from..to]}{after}"
    expect sieve.survivors(new, plain_distance(new, stored) + Sim.below(2)) == [0]
  }
}

test "across blocks and groups, near words survive and few others do" {
  var rng = random.new(1)
  texts = List.filled_by(4700, _ => random_word(edit rng, "abcdefghijklmnopqrstuvwxyz", 6))
  sieve = sieve_of(texts)
  for number in [0, 63, 64, 511, 512, 4095, 4096, 4699] {
    new = "x{texts[number][..5]}"
    expect sieve.survivors(new, 2).has(u32(number))

    // Most let only a few pass. In "xxxhbs", one stored x can answer for three.
    expect sieve.survivors(new, 2).size < texts.size / 50
    expect sieve.survivors(new, 2, first: number).first() == u32(number)
    expect sieve.survivors(new, 2, first: number + 1).all(later => later > number)
  }

  expect sieve.survivors("abcdef", 6) == List.filled_by(texts.size, number => u32(number))
}
