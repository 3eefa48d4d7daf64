test "each id is found by its hash, however the hashes collide" (hashes: List<u64?>, copies: u8) {
  all = hashes.repeat(1 + copies % 4)
  var ids = IdTable.new()
  for number in 0..all.size { expect ids.add(id => all[id]) == u32(number) }

  for number, hash in all {
    found = ids.find(hash else 0, id => id == number)
    expect found == if hash is none { none } else { u32(number) }
  }
}
