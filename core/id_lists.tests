test "the lists are those that a list of lists would hold" (steps: List<(u8, u32)>) {
  var lists = IdLists.new(), model = List<List<Item>>()
  for step, (choice, id) in steps {
    number = choice % (model.size + 1)
    if number == model.size { model.push([]) }

    item = Item { id, detail: u32(step + 1) }
    model[number].push(item)
    expect lists.add(u32(number), item) == model[number].size
  }

  expect List.filled_by(lists.count(), number => lists.get(u32(number)).list()) == model
}
