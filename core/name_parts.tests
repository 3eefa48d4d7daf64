test "each name gives back the parts that it was given" (names: List<List<u32>>) {
  expected = names.map(name => name.map(number => u64(number) + 1))
  var stored = NameParts.new()
  for parts in expected { stored.push(parts) }
  for id, parts in expected { expect stored.of(u32(id)) == parts }
}
