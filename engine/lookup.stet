// A hash table of ids, for things whose keys are already kept somewhere else. It takes about a
// quarter of the memory of a Map that has its own copy of them.

type Slot { hash: u32, id: u32 }

// No hash is 0, since each has its top bit set.
const empty = Slot { hash: 0, id: 0 }
const first_size = 64

internal type Lookup { slots: List<Slot> = [], count: Size = 0 }

internal fn Lookup.new() -> Lookup { Lookup {} }

// Takes the same time however large the table has been.
internal fn Lookup.clear(edit self) {
  @slots.clear()
  @count = 0
}

// Returns the id that matches, or else adds `new_id` and returns none. `digest` has to be the same
// for things that match.
internal inline fn Lookup.find_or_add(
  edit self,
  digest: u64,
  new_id: u32,
  matches: fn(u32) -> Bool,
) -> u32? {
  if 4 * @count >= 3 * @slots.size { @grow() }
  hash = u32(((digest ^ (digest >> 32)) *% 0x9e37_79b9_7f4a_7c15) >> 32) | (1 << 31)
  var at = Int(hash) & (@slots.size - 1)
  while @slots[at].hash != empty.hash {
    if @slots[at].hash == hash and matches(@slots[at].id) { return @slots[at].id }
    at = (at + 1) & (@slots.size - 1)
  }

  @slots[at] = Slot { hash, id: new_id }
  @count += 1
  none
}

fn Lookup.grow(edit self) {
  kept = @slots.filter(slot => slot.hash != empty.hash)
  size = max(first_size, 2 * @slots.size)
  @slots.clear()
  @slots.grow_to(size, empty)
  for slot in kept {
    var at = Int(slot.hash) & (size - 1)
    while @slots[at].hash != empty.hash { at = (at + 1) & (size - 1) }
    @slots[at] = slot
  }
}
