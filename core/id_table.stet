// A hash table that holds only ids, four bytes to a slot. Its owner keeps the things themselves in
// a list, and says how to hash and recognize them.

// A slot holds one more than an id, or 0 if it's empty. The table has more slots than ids, so the
// bits above `bits` are spare. They hold more of the hash, which saves looking at most wrong
// things.
pub type IdTable { count: Size = 0, bits: Bits, slots: List<u32> }

type Bits = Int where 2 <= it <= 40

// The table has room for at least `room` ids before it has to grow.
pub fn IdTable.new(room: Size = 0) -> IdTable {
  bits = u64(room).bit_width() + 2
  IdTable { bits, slots: List.filled(1 << bits, 0) }
}

fn IdTable.home(self, hash: u64) -> Size { Int(hash >> (64 - @bits)) }

fn IdTable.id_mask(self) -> u32 { u32.wrap(@slots.size - 1) }

fn IdTable.tag(self, hash: u64) -> u32 { u32.wrap((hash <<% @bits) >> 32) & ~@id_mask() }

pub fn IdTable.prefetch(self, hash: u64) { @slots.prefetch(@home(hash)) }

// The top bits of a hash have to be well mixed.
pub inline fn IdTable.find(self, hash: u64, is_it: fn(u32) -> Bool) -> u32? {
  (mask, tag) = (@id_mask(), @tag(hash))
  var at = @home(hash)
  while @slots[at] != 0 {
    slot = @slots[at]
    if slot & ~mask == tag and is_it((slot & mask) - 1) { return (slot & mask) - 1 }
    at = (at + 1) & (@slots.size - 1)
  }

  none
}

// Returns the next id, counting from 0. `hash_of` is asked about it, and sometimes about all the
// earlier ones too. An id that has no hash is never found.
pub inline fn IdTable.add(edit self, hash_of: fn(u32) -> u64?) -> u32 {
  id = u32(@count)
  @count += 1
  if 4 * @count > 3 * @slots.size {
    @bits += 1
    @slots = List.filled(1 << @bits, 0)
    for earlier in 0..id {
      if hash_of(u32(earlier)) is some(hash) { @place(u32(earlier), hash) }
    }
  }

  if hash_of(id) is some(hash) { @place(id, hash) }
  id
}

fn IdTable.place(edit self, id: u32, hash: u64) {
  var at = @home(hash)
  while @slots[at] != 0 { at = (at + 1) & (@slots.size - 1) }
  @slots[at] = @tag(hash) | (id + 1)
}
