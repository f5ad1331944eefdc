// Finds something that's listed twice.

// The two positions that have the same key.
pub data Repeat { first: Size, again: Size }

pub spec fn all_differ<K: Exact>(keys: [K]) -> Bool {
  every later in 0..keys.size {
    every earlier in 0..later { keys[earlier] != keys[later] }
  }
}

pub fn first_repeat<K: Key + Copy>(keys: [K]) -> Repeat? {
  claim match result {
    none => all_differ(keys)
    some(repeat) =>
      repeat.first < repeat.again < keys.size and keys[repeat.first] == keys[repeat.again]
  }

  var positions = Map<K, Size>()
  for at, key in keys {
    // No earlier key is missing, so a key that isn't found is new.
    invariant every done in 0..at { positions.has(keys[done]) }
    invariant every seen, position in positions { position < at and keys[position] == seen }

    if positions.get(key) is some(first) { return Repeat { first, again: at } }
    positions[key] = at
  }

  none
}
