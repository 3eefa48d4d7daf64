// Gives each distinct name an id, and finds a name exactly.

import ./id_table { IdTable }
import ./name_parts { NameParts }
import ./names { Writing, are_simple, has_own_key, is_simple_key, key_of, simple_parts_of }
import ./postings { NameId }
import ./words { Word, hash_of }

// Nearly every name is simple, with a writing that shows nothing, and is known by its packed parts.
// Any other is known by its key and its writing, since "Ana Diaz ???" matches more names than Ana
// Diaz does.
pub type NameTable {
  simple_ids: IdTable = IdTable.new(),     // By the names' parts.
  others: Map<Text, List<Other>> = Map(),  // By the names' keys.
  is_simple: List<Bool> = [],              // By NameId.
  pub readonly parts: NameParts = NameParts.new(),
  pub readonly keys: ProofOnly<List<List<u8>>> = proof_only([]),     // By NameId.
  pub readonly writings: ProofOnly<List<Writing>> = proof_only([]),  // By NameId.
}
  claim @keys.size
    == @writings.size
    == @is_simple.size
    == @parts.names.size
    == @simple_ids.hashes.size

  // No name is stored twice.
  claim every id, key in @keys {
    every earlier in 0..id { @keys[earlier] != key or @writings[earlier] != @writings[id] }
  }

  claim every key, alike in @others {
    every other in alike {
      @keys.get(other.id) == key.bytes
        and @writings[other.id] == other.writing
        and not (is_simple_key(key) and other.writing.shows_nothing())
    }
  }

  claim every id, key in @keys {
    parts = @parts.names[id]
    if @is_simple[id] {
      are_simple(parts)
        and key_of(parts) == key
        and @writings[id].shows_nothing()
        and @simple_ids.hashes[id] == hash_of_parts(parts)
    } else {
      @simple_ids.hashes[id] is none
        and any text, alike in @others { text == key and alike.any(other => other.id == id) }
    }
  }

data Other { id: NameId, writing: Writing }

pub fn NameTable.new() -> NameTable {
  claim result.keys.is_empty()

  NameTable {}
}

// This is also the id that the next new name will get.
pub fn NameTable.count(self) -> Size { @is_simple.size }

fn hash_of_parts(parts: [Word]) -> u64 {
  var hash: u64 = 0
  for word in parts { hash = hash_of(hash ^ word) }
  hash
}

// Whether `after` has this key at `id`, and is otherwise the same as `before`.
pub spec fn has_gained(before: [[u8]], after: [[u8]], key: [u8], id: Int) -> Bool {
  after.get(id) == key and (after == before or (id == before.size and after == before + [key]))
}

pub spec fn NameTable.is_at(self, id: Int, key: [u8], writing: Writing) -> Bool {
  @keys.get(id) == key and @writings.get(id) == writing
}

// Whether this name is at `id`, and the names are otherwise those of `before`.
pub spec fn NameTable.gains(self, before: NameTable, key: [u8], writing: Writing, id: Int) -> Bool {
  has_gained(before.keys, @keys, key, id)
    and @is_at(id, key, writing)
    and before.writings.is_prefix_of(@writings)
}

// Returns every stored name that has this key, however it's written.
pub fn NameTable.with_key(self, key: Str) -> List<NameId> {
  claim every id: NameId { result.has(id) == (@keys.get(id) == key.bytes) }

  var ids = List<NameId>()
  if simple_parts_of(key) is some(parts) and @find_simple(parts) is some(id) { ids.push(id) }
  if @others.get(key) is some(alike) { ids.append(alike.map(other => other.id)) }
  ids
}

pub fn NameTable.find(self, key: Str, writing: Writing) -> NameId? {
  claim every id: NameId { (result == id) == @is_at(id, key, writing) }

  if writing.shows_nothing() and simple_parts_of(key) is some(parts) { return @find_simple(parts) }
  (try @others.get(key)).first_where(other => other.writing == writing)?.id
}

// Starts to load what `find_simple` or `add` will need.
pub fn NameTable.prefetch(self, parts: [Word]) { @simple_ids.prefetch(hash_of_parts(parts)) }

pub fn NameTable.find_simple(self, parts: [Word]) -> NameId? {
  proved require are_simple(parts)
  claim every id: NameId { (result == id) == @is_at(id, key_of(parts), Writing {}) }

  prove every id, key in @keys {
    if key == key_of(parts) and @writings[id].shows_nothing() {
      @is_simple[id] and @parts.names[id] == parts
    }
  } by {
    has_own_key(parts, @parts.names[id])
  }

  @simple_ids.find(hash_of_parts(parts), id => @parts.of(id) == parts)
}

// Gives a new name its id. A simple name has no `other_key`.
pub inline fn NameTable.add(edit self, parts: [Word], other_key: Str?, writing: Writing) -> NameId {
  spec key = if other_key is some(text) { text.bytes } else { key_of(parts) }

  proved require not parts.has(0) and every id in 0..@keys.size { not @is_at(id, key, writing) }
  proved require (other_key is none) == (is_simple_key(key) and writing.shows_nothing())
  proved require other_key is not none or are_simple(parts)

  claim result == old @keys.size and @keys == old @keys + [key]
  claim @writings == old @writings + [writing] and @parts.names == old @parts.names + [parts]

  @keys = proof_only(@keys + [key])
  @writings = proof_only(@writings + [writing])
  @parts.push(parts)
  @is_simple.push(other_key is none)
  id = @simple_ids.add(one => if @is_simple[one] { hash_of_parts(@parts.of(one)) } else { none })
  if other_key is some(text) { @others.get_or_insert(text, []).push(Other { id, writing }) }
  id
}
