import random

const secret: [u8; 16] = [7; 16]

test "every key is still found after the table has grown" {
  var numbers = HashTable<Int>.new(secret)
  for n in 0..1000 { numbers.insert(u64(n), -n) }
  expect numbers.size == 1000 and numbers.slots.size == 2048
  for n in 0..1000 { expect numbers.get(u64(n)) == -n }
  expect numbers.get(1000) is none
}

test "a vacant slot isn't mistaken for the key 0" {
  expect HashTable<Int>.new(secret).get(0) is none
}

// The first few keys whose search starts at a slot. Only someone with the secret could list them.
fn HashTable.keys_at(self, home: Size, count: Size) -> List<u64> {
  var keys = List<u64>(), key: u64 = 0
  while keys.size < count {
    if @home(key) == home { keys.push(key) }
    key += 1
  }

  keys
}

test "a removal leaves the other keys in reach, wherever four keys fall in eight slots" {
  var numbers = HashTable<Int>.new(secret)
  homes = [each(0..8), each(0..8), each(0..8), each(0..8)]
  keys = List.filled_by(4, n => numbers.keys_at(homes[n], 4)[n])
  for n, key in keys { numbers.insert(key, n) }
  expect numbers.slots.size == 8

  for removed, key in keys {
    var rest = copy numbers
    expect rest.remove(key) == removed and rest.remove(key) is none and rest.size == 3
    for n, other in keys {
      expect rest.get(other) == if n == removed { none } else { some(n) }
    }
  }
}

test "a steady turnover of keys needs no more slots" {
  var numbers = HashTable<Int>.new(secret)
  for n in 0..1000 {
    numbers.insert(u64(n), n)
    expect numbers.remove(u64(n)) == n
  }

  expect numbers.slots.size == first_capacity
}

test "it agrees with a Map as keys come and go" (random_secret: [u8; 16], seed: u64) {
  var numbers = HashTable<Int>.new(random_secret), model = Map<u64, Int>(), rng = random.new(seed)
  for step in 0..1000 {
    key = u64(rng.below(120))
    if model.has(key) {
      expect numbers.remove(key) == model.swap_remove(key)
    } else {
      numbers.insert(key, step)
      model[key] = step
    }

    expect numbers.size == model.size
  }

  for key in 0..120 { expect numbers.get(u64(key)) == model.get(u64(key)) }
}
