// A hash table with 64-bit keys that an attacker may choose. It uses open addressing with linear
// probing, so most lookups read one cache line.
import siphash

const first_capacity = 8

type Slot<V: Owned + Any> { key: u64, value: V? }

// At most half of the slots are in use, and no vacant slot lies between a key's home slot and the
// slot that holds it.
pub type HashTable<V: Owned + Any> {
  secret: [u8; 16],
  slots: List<Slot<V>>,
  pub readonly size: Size,
} where slots.size.is_power_of_two()

pub fn HashTable.new(secret: [u8; 16]) -> HashTable<V> {
  HashTable { secret, slots: vacant_slots<V>(first_capacity), size: 0 }
}

// Returns the value itself, which the caller may change in place.
pub fn HashTable.get(self, key: u64) -> edit V? { try @slots[try @find(key)].value }

// Adds a key that isn't in the table yet.
pub fn HashTable.insert(edit self, key: u64, take value: V) {
  if 2 * @size >= @slots.size { @rehash(2 * @slots.size) }
  @place(key, value)
  @size += 1
}

// Takes a key's value out. Later keys move back into the gap, so there are no tombstones to slow a
// lookup, however many keys have come and gone.
pub fn HashTable.remove(edit self, key: u64) -> V? {
  var gap = try @find(key)
  value = @slots[gap].value.take()
  var at = @next(gap)
  while @slots[at].value is not none {
    // A key may move back as far as its home, but no further.
    if @distance(gap, at) <= @distance(@home(@slots[at].key), at) {
      @slots.swap(gap, at)
      gap = at
    }

    at = @next(at)
  }

  @size -= 1
  value
}

// Ends the table. The values come in an order that depends on the secret.
pub fn HashTable.into_values(take self) -> List<V> {
  HashTable { slots, .. } = take self
  var values = List<V>()
  for slot in take slots {
    Slot { value, .. } = take slot
    if take value is some(found) { values.push(found) }
  }

  values
}

// The slot where the search for a key starts.
fn HashTable.home(self, key: u64) -> Size {
  Int(siphash.siphash13(@secret, key, []) & u64(@slots.size - 1))
}

fn HashTable.next(self, at: Size) -> Size { (at + 1) & (@slots.size - 1) }

// How many steps forward lead from one slot to another, going around the end if need be.
fn HashTable.distance(self, start: Size, end: Size) -> Size { (end - start) & (@slots.size - 1) }

fn HashTable.find(self, key: u64) -> Size? {
  var at = @home(key)
  for _ in 0..@slots.size {
    if @slots[at].value is none { return none }
    if @slots[at].key == key { return at }
    at = @next(at)
  }

  none
}

// Puts a value in the first vacant slot from its key's home on.
fn HashTable.place(edit self, key: u64, take value: V) {
  var at = @home(key)
  while @slots[at].value is not none { at = @next(at) }
  Slot { value: vacancy, .. } = replace(edit @slots[at], Slot { key, value })
  if take vacancy is not none { panic("the search for a vacant slot ended at a full one") }
}

fn HashTable.rehash(edit self, capacity: Size) {
  require capacity.is_power_of_two()

  for slot in take replace(edit @slots, vacant_slots<V>(capacity)) {
    Slot { key, value } = take slot
    if take value is some(found) { @place(key, found) }
  }
}

fn vacant_slots<V: Owned + Any>(count: Size) -> List<Slot<V>> {
  var slots = List<Slot<V>>()
  slots.reserve(count)
  for _ in 0..count { slots.push(Slot { key: 0, value: none }) }
  slots
}
