// A hash table that holds only ids, four bytes to a slot. Its owner keeps the things themselves in
// a list, and says how to hash and recognize them.

// A slot holds one more than an id, or 0 if it's empty. The table has more slots than ids, so the
// bits above `bits` are spare. They hold more of the hash, which saves looking at most wrong
// things.
pub type IdTable {
  count: Size = 0,
  bits: Bits,
  slots: List<u32>,
  pub readonly hashes: ProofOnly<List<u64?>> = proof_only([]),  // By id.
}
  claim @hashes.size == @count < @slots.size and @slots.size == 1 << @bits
  claim holds_only(@slots, @bits, @hashes)
  claim every id, hash in @hashes {
    if hash is some(known) { is_placed(@slots, @bits, id, known) }
  }

type Bits = Int where 2 <= it <= 40

// The table has room for at least `room` ids before it has to grow.
pub fn IdTable.new(room: Size = 0) -> IdTable {
  claim result.hashes.is_empty()

  bits = u64(room).bit_width() + 2
  IdTable { bits, slots: List.filled(1 << bits, 0) }
}

fn home(hash: u64, bits: Bits) -> Size { Int(hash >> (64 - bits)) }

fn id_mask(bits: Bits) -> u32 { u32.wrap((u64(1) << bits) - 1) }

fn tag_of(hash: u64, bits: Bits) -> u32 { u32.wrap((hash <<% bits) >> 32) & ~id_mask(bits) }

spec fn id_in(slot: u32, bits: Bits) -> Int { Int(slot & id_mask(bits)) - 1 }

spec fn holds_only(slots: [u32], bits: Bits, hashes: [u64?]) -> Bool {
  every slot in slots { slot == 0 or hashes.get(id_in(slot, bits)) is some(some(_)) }
}

// Whether a search that starts at `from` gets to `to` without meeting an empty slot.
spec fn leads_to(slots: [u32], from: Int, to: Int) -> Bool {
  every at, slot in slots {
    is_passed = if from <= to { from <= at < to } else { from <= at or at < to }
    slot != 0 or not is_passed
  }
}

spec fn is_slot_for(slot: u32, bits: Bits, id: Int, tag: u32) -> Bool {
  slot != 0 and id_in(slot, bits) == id and slot & ~id_mask(bits) == tag
}

// Whether a search that has got to `from` will meet this id.
spec fn is_ahead(slots: [u32], bits: Bits, id: Int, tag: u32, from: Int) -> Bool {
  any at, slot in slots {
    is_slot_for(slot, bits, id, tag) and leads_to(slots, from, at)
  }
}

spec fn is_placed(slots: [u32], bits: Bits, id: Int, hash: u64) -> Bool {
  is_ahead(slots, bits, id, tag_of(hash, bits), home(hash, bits))
}

inline fn step(slots: [u32], bits: Bits, at: Size) -> Size {
  proved require at < slots.size and slots.size == 1 << bits
  claim result == if at + 1 == slots.size { 0 } else { at + 1 }
  claim every id: u32, tag: u32 {
    if is_ahead(slots, bits, id, tag, at) and not is_slot_for(slots[at], bits, id, tag) {
      is_ahead(slots, bits, id, tag, result)
    }
  }

  (at + 1) & (slots.size - 1)
}

pub fn IdTable.prefetch(self, hash: u64) { @slots.prefetch(home(hash, @bits)) }

// The top bits of a hash have to be well mixed.
pub inline fn IdTable.find(self, hash: u64, is_it: fn(u32) -> Bool) -> u32? {
  claim if result is some(id) { id < @hashes.size and @hashes[id] is not none and is_it(id) }
  claim if result is none {
    every id: u32 { @hashes.get(id) != some(some(hash)) or not is_it(id) }
  }

  (mask, tag) = (id_mask(@bits), tag_of(hash, @bits))
  var at = home(hash, @bits)
  while @slots[at] != 0 {
    invariant 0 <= at < @slots.size
    invariant every id: u32 {
      if @hashes.get(id) == some(some(hash)) and is_it(id) { is_ahead(@slots, @bits, id, tag, at) }
    }

    slot = @slots[at]
    if slot & ~mask == tag and is_it((slot & mask) - 1) { return (slot & mask) - 1 }
    prove every id: u32 {
      if is_it(id) { not is_slot_for(slot, @bits, id, tag) }
    }

    at = step(@slots, @bits, at)
  }

  none
}

// Returns the next id, counting from 0. `hash_of` is asked about it, and sometimes about all the
// earlier ones too. An id that has no hash is never found.
pub inline fn IdTable.add(edit self, hash_of: fn(u32) -> u64?) -> u32 {
  proved require every id: u32 { id >= @hashes.size or hash_of(id) == @hashes[id] }
  claim result == old @hashes.size and @hashes == old @hashes + [hash_of(result)]

  id = u32(@count)
  new_hash = hash_of(id)
  @hashes = proof_only(@hashes + [new_hash])
  @count += 1
  if 4 * @count > 3 * @slots.size {
    @bits += 1
    @slots = List.filled(1 << @bits, 0)
    for earlier in 0..id {
      invariant @slots.size == 1 << @bits and holds_only(@slots, @bits, @hashes)
      invariant every done in 0..earlier {
        if @hashes[done] is some(known) { is_placed(@slots, @bits, done, known) }
      }

      if hash_of(u32(earlier)) is some(hash) { place(edit @slots, @bits, u32(earlier), hash) }
    }
  }

  if new_hash is some(hash) { place(edit @slots, @bits, id, hash) }
  id
}

fn place(edit slots: [u32], bits: Bits, id: u32, hash: u64) {
  proved require id + 1 < slots.size and slots.size == 1 << bits
  claim is_placed(slots, bits, id, hash)
  claim every at, slot in old slots {
    slots[at] == slot or (slot == 0 and id_in(slots[at], bits) == id)
  }

  var at = home(hash, bits)
  while slots[at] != 0 {
    invariant 0 <= at < slots.size and leads_to(slots, home(hash, bits), at)

    at = step(slots, bits, at)
  }

  slots[at] = tag_of(hash, bits) | (id + 1)
}
