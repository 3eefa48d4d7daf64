import sim

fn link(new: Size, stored: Size, likeness: Likeness) -> Link { Link { new, stored, likeness } }

fn best_pairs(take links: List<Link>, new_count: Size, stored_count: Size) -> List<Link> {
  keep_best_pairs(edit links, new_count, stored_count)
  links
}

test "the best link is given up when that lets two parts pair" {
  links = [link(0, 0, :same), link(0, 1, :misspelled(1)), link(1, 0, :misspelled(1))]
  expect best_pairs(links, 2, 2) == links[1..]
}

test "one part can't pair twice" {
  pairs = best_pairs([link(0, 0, :misspelled(1)), link(0, 1, :same)], 2, 2)
  expect pairs == [link(0, 1, :same)] and closeness_of(pairs, 2, 2) is none
}

test "names are close only if all of the shorter one pairs with whole words" {
  pairs = [link(0, 0, :same), link(1, 1, :misspelled(2))]
  expect closeness_of(pairs, 2, 4) == :close
  expect closeness_of(pairs, 3, 3) == :partial
  expect closeness_of(pairs[..1], 1, 2) == :partial
  expect closeness_of([pairs[0], link(1, 1, each(Likeness.fragment, :initial))], 2, 2) == :partial
  expect closeness_of([link(0, 0, :initial), link(1, 1, :initial)], 2, 2) is none
}

// Tries each link both in and out of the pairing.
fn plain_best_score(links: [Link]) -> Int {
  first = links.first() else return 0
  compatible = links.filter(other => other.new != first.new and other.stored != first.stored)
  max(plain_best_score(links[1..]), Int(score(first.likeness)) + plain_best_score(compatible))
}

test "the pairing is the best one, and matches if any pairing would" (_run: u32) {
  kinds: [Likeness; 7] = [
    :same,
    :misspelled(1),
    :misspelled(99),
    :fragment,
    :initial,
    :initial,
    :initial,
  ]
  for _ in 0..20 {
    (new_count, stored_count) = (2 + Sim.below(3), 2 + Sim.below(3))
    var links = List<Link>()
    for new in 0..new_count {
      for stored in 0..stored_count {
        if kinds.get(Sim.below(20)) is some(kind) { links.push(link(new, stored, kind)) }
      }
    }

    pairs = best_pairs(links, new_count, stored_count)
    expect Set.of(pairs.map(pair => pair.new)).size == pairs.size
    expect Set.of(pairs.map(pair => pair.stored)).size == pairs.size
    expect pairs.sum(pair => Int(score(pair.likeness))) == plain_best_score(links)

    // No shortcut settles a tie in a way of its own.
    var assigned = copy links
    keep_assigned(edit assigned, new_count, stored_count)
    expect pairs == assigned

    could_match = links.any(a => {
      a.likeness is not :initial and links.any(b => a.new != b.new and a.stored != b.stored)
    })

    expect (closeness_of(pairs, new_count, stored_count) is not none) == could_match
  }
}

// Each new part is a misspelling of the stored one beside it, and the same as the next.
test "a link through a group doesn't spoil a close pairing" {
  (count, edits, added) =
    each((2, 15, link(1, 0, :near_equivalent)), (4, 6, link(3, 0, :near_equivalent)))

  var links = List.filled_by(count, at => link(at, at, :misspelled(edits)))
    + List.filled_by(count - 1, at => link(at, at + 1, :same))
  expect closeness_of(best_pairs(links, count, count), count, count) == :close
  links.push(added)
  expect closeness_of(best_pairs(links, count, count), count, count) == :close
}

test "seven listed equivalents are taken over six parts that are the same" {
  equivalents = List.filled_by(7, at => link(at, at, :equivalent))
  same = List.filled_by(6, at => link(at, at + 1, :same))
  expect best_pairs(equivalents + same, 7, 7) == equivalents
}
