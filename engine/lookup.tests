import random

test "a lookup finds what a search of the list does, even when digests collide" (seed: u64) {
  var rng = random.new(seed), lookup = Lookup.new()
  for _ in 0..2 {
    var keys = List<Int>()
    digests = 1 + rng.below(400)
    for _ in 0..rng.below(400) {
      key = rng.below(300)
      found = lookup.find_or_add(u64(key % digests), u32(keys.size), id => keys[id] == key)
      expect found == keys.find(key).map(at => u32(at))
      if found is none { keys.push(key) }
    }

    lookup.clear()
  }
}
