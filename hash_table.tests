import random

const secret: [u8; 16] = [7; 16]

test "every key is still found after the table has grown" {
  var numbers = HashTable<Int>.new(secret)
  for n in 0..1000 { numbers.insert(u64(n), -n) }
  expect numbers.size == 1000 and numbers.slots.size == 4096
  for n in 0..1000 { expect numbers.get(u64(n)) == -n }
  expect numbers.get(1000) is none
}

test "a vacant slot isn't mistaken for the key 0" {
  expect HashTable<Int>.new(secret).get(0) is none
}

// The first few keys whose search starts at a slot. Only someone with the secret could list them.
fn HashTable.keys_at(self, home: Size, count: Size) -> List<u64> {
  var keys = List<u64>(), key: u64 = 0
  while keys.size < count {
    if @home(key) == home { keys.push(key) }
    key += 1
  }

  keys
}

test "a removal leaves the other keys in reach, wherever four keys fall in eight slots" {
  var numbers = HashTable<Int>.new(secret)
  homes = [each(0..8), each(0..8), each(0..8), each(0..8)]
  keys = List.filled_by(4, n => numbers.keys_at(homes[n], 4)[n])
  for n, key in keys { _ = numbers.place(key, n) }  // An insert would make the table grow.
  numbers.size = 4
  expect numbers.slots.size == 8

  for removed, key in keys {
    var rest = copy numbers
    expect rest.remove(key) == removed and rest.remove(key) is none and rest.size == 3
    for n, other in keys {
      expect rest.get(other) == if n == removed { none } else { some(n) }
    }
  }
}

test "a steady turnover of keys needs no more slots" {
  var numbers = HashTable<Int>.new(secret)
  for n in 0..1000 {
    numbers.insert(u64(n), n)
    expect numbers.remove(u64(n)) == n
  }

  expect numbers.slots.size == first_capacity
}

test "it agrees with a Map as keys come and go" (random_secret: [u8; 16], seed: u64) {
  var numbers = HashTable<Int>.new(random_secret), model = Map<u64, Int>(), rng = random.new(seed)
  for step in 0..1000 {
    key = u64(rng.below(120))
    if model.has(key) {
      expect numbers.remove(key) == model.swap_remove(key)
    } else {
      numbers.insert(key, step)
      model[key] = step
    }

    expect numbers.size == model.size
  }

  for key in 0..120 { expect numbers.get(u64(key)) == model.get(u64(key)) }
}

// Returns an empty table that won't grow until it has 512 keys.
fn roomy_table(table_secret: [u8; 16]) -> HashTable<Int> {
  var numbers = HashTable<Int>.new(table_secret)
  numbers.rehash(2048)
  numbers
}

// The most slots in a row that are in use, counted without the table's own methods.
pub fn longest_run<V: Owned + Copy>(numbers: HashTable<V>) -> Int {
  var longest = 0, run = 0
  for slot in numbers.slots + numbers.slots {
    run = if slot.value is none { 0 } else { run + 1 }
    longest = max(longest, run)
  }

  longest
}

test "keys that collide under one secret are spread out under one that differs in any byte" {
  keys = roomy_table(secret).keys_at(0, 48)
  for at in 0..16 {
    var other_secret = secret
    other_secret[at] ^= 1
    var numbers = roomy_table(other_secret)
    for key in keys { numbers.insert(key, 0) }
    expect longest_run(numbers) <= 8 and numbers.secret == other_secret
  }
}

test "keys that follow a pattern don't crowd together" {
  shift = each(0, 11, 22, 32, 54)
  var numbers = HashTable<Int>.new(secret)
  for n in 0..1000 { numbers.insert(u64(n) << shift, n) }
  expect longest_run(numbers) <= 24 and numbers.secret == secret
}

test "an attacker who keeps finding collisions never makes a chain of over 48" {
  home = each(0, 2020)  // The second chain goes around the end.
  var numbers = roomy_table(secret), keys = List<u64>(), secrets = List<[u8; 16]>()
  for _ in 0..2 {
    secrets.push(numbers.secret)
    for key in numbers.keys_at(home, 50).filter(key => not keys.has(key)) {
      numbers.insert(key, keys.size)
      keys.push(key)
      expect longest_run(numbers) <= 48
    }

    expect not secrets.has(numbers.secret) and longest_run(numbers) <= 8
  }

  for n, key in keys { expect numbers.get(key) == n }
}

// No claim says that insert ends, so only this shows that it gets past a bad new secret. Nobody can
// prepare one, so this table is far too full, and most secrets leave it with a long chain.
test "a table goes on changing its secret until it finds one that has no long chain" {
  var most_changes = 0
  for byte in 0..16 {
    var numbers = HashTable<Int>.new([u8(byte); 16])
    numbers.rehash(64)
    for n in 0..62 { _ = numbers.place(u64(n), n) }  // An insert would make the table grow.
    numbers.size = 62

    keys_digest = digest(numbers.keys())
    var tried = copy numbers, changes = 0
    while longest_run(tried) > 48 {
      tried.secret = next_secret(tried.secret, keys_digest)
      tried.rehash(64)
      changes += 1
    }

    numbers.scatter()
    expect numbers.secret == tried.secret and longest_run(numbers) <= 48
    for n in 0..62 { expect numbers.get(u64(n)) == n }
    most_changes = max(most_changes, changes)
  }

  expect most_changes >= 3
}

test "a key that joins two chains counts both, though no key is away from its home" {
  var numbers = roomy_table(secret)
  keys = List.filled_by(49, home => numbers.keys_at(home, 1)[0])
  for key in keys[..24] + keys[25..] { numbers.insert(key, 0) }
  expect longest_run(numbers) == 24 and numbers.secret == secret
  numbers.insert(keys[24], 0)
  expect longest_run(numbers) <= 8 and numbers.size == 49
}

// The numbers in the next two tests come from other implementations of SipHash and SHA-256.
const counting_secret: [u8; 16] = [0, 1, 2, 3, 4, 5, 6, 7, 8, 9, 10, 11, 12, 13, 14, 15]

test "a key's home is its SipHash-1-3 under the secret" {
  numbers = roomy_table(counting_secret)
  keys: List<u64> = [0, 1, 1 << 32, u64.max_value()]
  expect keys.map(key => numbers.home(key)) == [1276, 411, 652, 839]
}

// Floods one slot of a new table that has up to 15 other keys, and returns the secret that the
// table changes to.
fn secret_after_flood(first_secret: [u8; 16], others: [u64] = []) -> [u8; 16] {
  var numbers = HashTable<Int>.new(first_secret)
  numbers.rehash(256)
  for key in others + numbers.keys_at(0, 49) {
    if numbers.get(key) is none { numbers.insert(key, 0) }
  }

  numbers.secret
}

test "a changed secret is two SipHash-2-4 values, under the old one, of the keys' SHA-256" {
  changed = secret_after_flood(counting_secret)
  expect changed.le64(0) == 0x8ede_fbaa_12d4_3dcc and changed.le64(8) == 0x2690_c963_6a98_8879
}

test "both halves of a changed secret depend on every byte of the old one" {
  var halves = Set<u64>()
  for at in 0..16 {
    var first_secret = secret
    first_secret[at] ^= 1
    changed = secret_after_flood(first_secret)
    halves.add(changed.load_le64(0))
    halves.add(changed.load_le64(8))
  }

  expect halves.size == 32
}

// If an attacker could change any key and keep the next secret, that key could be one that it has
// prepared for that secret. A bit that's flipped in two keys leaves their XOR as it was, and half
// the time their sum.
test "no change to one or two keys leaves either half of the next secret as it was" (
  first_secret: [u8; 16],
  seed: u64,
) {
  var rng = random.new(seed)
  keys = List.filled_by(15, _ => (u64(rng.below(1 << 32)) << 32) | u64(rng.below(1 << 32)))
  var changed = copy keys
  at = rng.below(15)
  bit = u64(1) << rng.below(64)
  for n in 0..each(1, 2) { changed[(at + n) % 15] ^= bit }

  one = secret_after_flood(first_secret, keys)
  other = secret_after_flood(first_secret, changed)
  expect one.load_le64(0) != other.load_le64(0) and one.load_le64(8) != other.load_le64(8)
}

// A table with the same secret, and the same keys in the same slots. An attacker who knows all that
// can try calls on it first.
pub fn replica<V: Owned + Any>(real: HashTable<V>) -> HashTable<Int> {
  slots = real.slots.map(slot => Slot { key: slot.key, value: slot.value.map(_ => 0) })
  HashTable { secret: real.secret, slots, size: real.size }
}

// The order in which a new table would store 32 keys, which shows where it places them.
pub fn placement<V: Owned + Any>(empty: HashTable<V>) -> List<u64> {
  var numbers = replica(empty)
  for key in 0..32 { numbers.insert(u64(key), 0) }
  numbers.keys()
}

pub fn secret_of(numbers: HashTable<Int>) -> [u8; 16] { numbers.secret }

pub fn home_of(numbers: HashTable<Int>, key: u64) -> Size { numbers.home(key) }

// The secret that a table would have if it took a key without growing, and changed its secret once.
pub fn secret_one_change_on(take numbers: HashTable<Int>, key: u64) -> [u8; 16] {
  _ = numbers.place(key, 0)
  next_secret(numbers.secret, digest(numbers.keys()))
}
