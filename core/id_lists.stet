// A list of ids for each of many numbered things, most of which have only one.

// `detail` is the owner's to use, and is never 0.
pub data Item { id: u32, detail: u32 }

// A list of one item is just its head. Otherwise the head's detail is 0, and its id is a position
// in `longer`.
pub type IdLists { heads: List<Item> = [], longer: List<List<Item>> = [] }
  claim every head in @heads { head.detail != 0 or head.id < @longer.size }
  claim every one, head in @heads {
    every other in 0..one { head.detail != 0 or @heads[other] != head }
  }

// A list that hasn't been started is empty.
pub spec fn IdLists.items(self, number: Int) -> [Item] {
  head = @heads.get(number) else return []
  if head.detail == 0 { @longer[head.id] } else { [head] }
}

pub fn IdLists.new() -> IdLists {
  claim result.count() == 0

  IdLists {}
}

pub fn IdLists.count(self) -> Size { @heads.size }

// Starts to load what `add` or `get` will need.
pub fn IdLists.prefetch(self, number: u32) { @heads.prefetch(number) }

// Starts to load what `get` will need next, once `prefetch` has had time.
pub inline fn IdLists.prefetch_items(self, number: u32) {
  head = @heads[number]
  @longer.prefetch(Int(head.id) * Int(head.detail == 0))
}

// Adds an item to a list, or starts the next list with it. Returns the list's size.
pub inline fn IdLists.add(edit self, number: u32, item: Item) -> Size {
  require number <= @count(), item.detail != 0
  claim @items(number) == (old self).items(number) + [item]
  claim every other: Int { other == number or @items(other) == (old self).items(other) }
  claim result == @items(number).size

  if number == @heads.size {
    @heads.push(item)
    return 1
  }

  head = @heads[number]
  if head.detail == 0 {
    @longer[head.id].push(item)
    return @longer[head.id].size
  }

  @heads[number] = Item { id: u32(@longer.size), detail: 0 }
  @longer.push([head, item])
  2
}

pub inline fn IdLists.get(self, number: u32) -> [Item] {
  claim result == @items(number)

  head = @heads[number]
  if head.detail == 0 { @longer[head.id] } else { @heads[number..Int(number) + 1] }
}
