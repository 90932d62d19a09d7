// A hash table with 64-bit keys that an attacker may choose. It uses open addressing with linear
// probing, so most lookups read one cache line. A chain is a run of slots that are all in use, and
// a lookup never goes past the end of one.
part proofs/hash_table

import siphash

const first_capacity = 8

// An attacker who can time lookups may find colliding keys without knowing the secret. So a chain
// that grows past this many slots makes the table change its secret. Chance almost never makes one:
// even in a table that's due to grow, the odds are under 1 in 10^13 for each slot.
const max_chain = 48

type Slot<V: Owned + Any> { key: u64, value: V? }

// At most a quarter of the slots are in use, no chain is longer than max_chain, and no vacant slot
// lies between a key's home slot and the slot that holds it.
pub type HashTable<V: Owned + Any> {
  secret: [u8; 16],
  slots: List<Slot<V>>,
  pub readonly size: Size,
} where slots.size.is_power_of_two()

pub fn HashTable.new(secret: [u8; 16]) -> HashTable<V> {
  claim result.current_secret() == secret

  HashTable { secret, slots: vacant_slots<V>(first_capacity), size: 0 }
}

// Returns the value itself, which the caller may change in place.
pub fn HashTable.get(self, key: u64) -> edit V? { try @slots[try @find(key)].value }

// Adds a key that isn't in the table yet.
pub fn HashTable.insert(edit self, key: u64, take value: V) {
  claim descends_from(@secret, old @secret)

  if 4 * @size >= @slots.size { @rehash(2 * @slots.size) }
  at = @place(key, value)
  @size += 1

  // Doubling the slots never lengthens a chain, so only this one can be too long.
  if @chain_size(at) > max_chain { @scatter() }
}

// Takes a key's value out. Later keys move back into the gap, so there are no tombstones to slow a
// lookup, however many keys have come and gone.
pub fn HashTable.remove(edit self, key: u64) -> V? {
  claim @secret == old @secret

  var gap = try @find(key)
  value = @slots[gap].value.take()
  var at = @next(gap)
  while @slots[at].value is not none {
    // A key may move back as far as its home, but no further.
    if @distance(gap, at) <= @distance(@home(@slots[at].key), at) {
      @slots.swap(gap, at)
      gap = at
    }

    at = @next(at)
  }

  @size = Size.of(@size - 1) else panic("the size counts the key that was found")
  value
}

// Ends the table. The values come in an order that depends on the secret.
pub fn HashTable.into_values(take self) -> List<V> {
  HashTable { slots, .. } = take self
  var values = List<V>()
  for slot in take slots {
    Slot { value, .. } = take slot
    if take value is some(found) { values.push(found) }
  }

  values
}

// The slot where the search for a key starts.
fn HashTable.home(self, key: u64) -> Size {
  claim result == home_slot(@secret, key, @slots.size)

  hash = siphash.siphash13(@secret, key, [])
  proof mask_is_remainder(hash, @slots.size)
  Int(hash & u64(@slots.size - 1))
}

fn HashTable.next(self, at: Size) -> Size { (at + 1) & (@slots.size - 1) }
fn HashTable.previous(self, at: Size) -> Size { (at - 1) & (@slots.size - 1) }

// How many steps forward lead from one slot to another, going around the end if need be.
fn HashTable.distance(self, start: Size, end: Size) -> Size { (end - start) & (@slots.size - 1) }

fn HashTable.find(self, key: u64) -> Size? {
  claim result == search(@layout(), key, @home(key), @slots.size)
  claim if result is some(found) {
    found < @slots.size and @slots[found].key == key and @slots[found].value is not none
  }

  var at = @home(key)
  for step in 0..@slots.size {
    invariant at < @slots.size
    invariant search(@layout(), key, at, @slots.size - step)
      == search(@layout(), key, @home(key), @slots.size)

    if @slots[at].value is none { return none }
    if @slots[at].key == key { return at }
    at = @next(at)
  }

  none
}

// Puts a value in the first vacant slot from its key's home on, and returns that slot.
fn HashTable.place(edit self, key: u64, take value: V) -> Size {
  var at = @home(key)
  while @slots[at].value is not none { at = @next(at) }
  Slot { value: vacancy, .. } = replace(edit @slots[at], Slot { key, value })
  if take vacancy is not none { panic("the search for a vacant slot ended at a full one") }
  at
}

// The length of the chain that a slot is in, or 0 if the slot is vacant.
fn HashTable.chain_size(self, at: Size) -> Size {
  require at < @slots.size

  if @slots[at].value is none { return 0 }
  var before = at, after = at
  while @slots[before].value is not none { before = @previous(before) }
  while @slots[after].value is not none { after = @next(after) }
  @distance(@next(before), after)
}

fn HashTable.longest_chain(self) -> Size {
  var longest: Size = 0
  for at in 0..@slots.size { longest = max(longest, @chain_size(at)) }
  longest
}

// Places every key again under a new secret, so that the collisions found so far are of no use.
fn HashTable.scatter(edit self) {
  claim descends_from(@secret, old @secret)

  spec var changes = 0
  while @longest_chain() > max_chain {
    invariant changes >= 0 and @secret == secret_after(old @secret, Changes { count: changes })

    @secret = next_secret(@secret)
    spec changes += 1
    @rehash(@slots.size)
  }
}

fn HashTable.rehash(edit self, capacity: Size) {
  require capacity.is_power_of_two()

  for slot in take replace(edit @slots, vacant_slots<V>(capacity)) {
    Slot { key, value } = take slot
    if take value is some(found) { _ = @place(key, found) }
  }
}

// Derives a secret that can't be predicted without the old one, so the table needs no random
// source.
fn next_secret(secret: [u8; 16]) -> [u8; 16] {
  claim result.load_le64(0) == siphash.siphash_spec(secret, "low half", 2, 4)
  claim result.load_le64(8) == siphash.siphash_spec(secret, "high half", 2, 4)

  var next = [u8(0); 16]
  next.store_le64(0, siphash.siphash(secret, "low half"))
  next.store_le64(8, siphash.siphash(secret, "high half"))
  next
}

fn vacant_slots<V: Owned + Any>(count: Size) -> List<Slot<V>> {
  var slots = List<Slot<V>>()
  slots.reserve(count)
  for _ in 0..count { slots.push(Slot { key: 0, value: none }) }
  slots
}

// The claims above are written in these terms, which are never compiled.

pub spec fn HashTable.current_secret(self) -> [u8; 16] { @secret }

spec data Changes { count: Int }

spec fn secret_after(first: [u8; 16], changes: Changes) -> [u8; 16] {
  decreases changes.count

  if changes.count <= 0 { return first }
  next_secret(secret_after(first, Changes { count: changes.count - 1 }))
}

// Whether a secret is the first one, or comes from it by next_secret alone.
pub spec fn descends_from(secret: [u8; 16], first: [u8; 16]) -> Bool {
  secret == first or any changes: Changes { secret == secret_after(first, changes) }
}

spec fn home_slot(secret: [u8; 16], key: u64, capacity: Int) -> Int {
  opaque

  require capacity > 0
  claim 0 <= result < capacity

  siphash.siphash_with_prefix_spec(secret, key, [], 1, 3) % capacity
}

// Which key each slot holds. A search depends on nothing else in the slots, so changing a value
// can't hide a key.
pub spec fn HashTable.layout(self) -> [u64?] {
  range_list(0, @slots.size)
    .map(at => if @slots[at].value is none { none } else { some(@slots[at].key) })
}

spec fn search(layout: [u64?], key: u64, at: Int, steps: Int) -> Int? {
  if steps <= 0 or not 0 <= at < layout.size or layout[at] is none { return none }
  if layout[at] == key { at } else { search(layout, key, (at + 1) % layout.size, steps - 1) }
}
