// A hash table with 64-bit keys that an attacker may choose. It uses open addressing with linear
// probing, so most lookups read one cache line. A chain is a run of slots that are all in use, and
// a lookup never goes past the end of one. secrets.stet says how chains are kept short.
part secrets, proofs/hash_table

import sha256
import siphash

const first_capacity = 8

type Slot<V: Owned + Any> { key: u64, value: V? }

// Its invariants are in is_valid. They aren't a claim on the type, since the private methods break
// them partway through a change, so a type that holds one has to claim them.
pub type HashTable<V: Owned + Any> {
  secret: [u8; 16],
  slots: List<Slot<V>>,
  pub readonly size: Size,
} where slots.size.is_power_of_two()

pub fn HashTable.new(secret: [u8; 16]) -> HashTable<V> {
  claim result.current_secret() == secret
  claim result.is_valid() and result.size == 0
  claim every key: u64 { result.value_of(key) is none }

  HashTable { secret, slots: vacant_slots<V>(first_capacity), size: 0 }
}

// Returns the value itself, which the caller may change in place.
pub fn HashTable.get(self, key: u64) -> edit V? { try @slots[try @find(key)].value }

// Adds a key that isn't in the table yet.
pub fn HashTable.insert(edit self, key: u64, take value: V) {
  proved require @is_valid() and @value_of(key) is none

  claim @is_valid() and @size == old @size + 1
  claim identical(@value_of(key), some(old value)) and @agrees_except(key, old self)
  claim @mixes_keys_into(old @secret)

  spec before = @layout()
  if 4 * @size >= @slots.size {
    @rehash(2 * @slots.size)
    proof doubling_keeps_chains_short(before, @layout(), @secret)
  }

  at = @place(key, value)
  @size += 1

  // Doubling the slots never lengthens a chain, so only this one can be too long.
  if @chain_size(at) > max_chain { @scatter() }
}

// Takes a key's value out. Later keys move back into the gap, so there are no tombstones to slow a
// lookup, however many keys have come and gone.
pub fn HashTable.remove(edit self, key: u64) -> V? {
  proved require @is_valid()

  claim never panics
  claim terminates

  claim identical(result, (old self).value_of(key))
  claim @is_valid() and @size == old @size - Int(result is not none)
  claim @value_of(key) is none and @agrees_except(key, old self)
  claim @secret == old @secret
  claim if result is none { identical(self, old self) }

  spec before = @layout()
  spec end = vacancy(before)  // The loop stops here at the latest.
  var gap = try @find(key)
  value = @slots[gap].value.take()
  var at = @next(gap)
  prove @layout() == before.with_item_at(gap, none)
  while @slots[at].value is not none {
    invariant has_gap(@layout(), @secret, gap, at)
    invariant @layout()[end] is none
      and 0 < offset(gap, at, @slots.size) <= offset(gap, end, @slots.size)
    invariant key_count(@layout()) == key_count(before) - 1
    invariant is_within(@layout(), before) and before[gap] is not none
    invariant @value_of(key) is none and @agrees_except(key, old self)
    decreases offset(at, end, @slots.size)

    spec earlier = @layout()

    // A key may move back as far as its home, but no further.
    if @distance(gap, at) <= @distance(@home(@slots[at].key), at) {
      @slots.swap(gap, at)
      prove @layout() == earlier.with_item_at(gap, earlier[at]).with_item_at(at, none)
      proof moving_a_key_back(earlier, @secret, gap, at, @next(at))
      gap = at
    }

    at = @next(at)
  }

  proof closing_a_gap(@layout(), @secret, gap, at)
  proof vacating_keeps_chains_short(before, @layout())
  @size = Size.of(@size - 1) else panic("the size counts the key that was found")
  value
}

// Ends the table. The values come in an order that depends on the secret.
pub fn HashTable.into_values(take self) -> List<V> {
  HashTable { slots, .. } = take self
  var values = List<V>()
  for slot in take slots {
    Slot { value, .. } = take slot
    if take value is some(found) { values.push(found) }
  }

  values
}

// The slot where the search for a key starts.
fn HashTable.home(self, key: u64) -> Size {
  claim result == home_slot(@secret, key, @slots.size)

  hash = hash_key(@secret, key)
  proof mask_is_remainder(hash, @slots.size)
  Int(hash & u64(@slots.size - 1))
}

fn HashTable.next(self, at: Size) -> Size {
  claim if at < @slots.size {
    result == if at + 1 == @slots.size { 0 } else { at + 1 }
  }

  (at + 1) & (@slots.size - 1)
}

fn HashTable.previous(self, at: Size) -> Size {
  claim if at < @slots.size {
    result == if at == 0 { @slots.size - 1 } else { at - 1 }
  }

  (at - 1) & (@slots.size - 1)
}

// How many steps forward lead from one slot to another, going around the end if need be.
fn HashTable.distance(self, start: Size, end: Size) -> Size {
  claim if start < @slots.size and end < @slots.size { result == offset(start, end, @slots.size) }

  (end - start) & (@slots.size - 1)
}

fn HashTable.find(self, key: u64) -> Size? {
  claim result == search(@layout(), key, @home(key), @slots.size)
  claim if result is some(found) {
    found < @slots.size and @slots[found].key == key and @slots[found].value is not none
  }

  claim if is_searchable(@layout(), @secret) { result == position(@layout(), key) }

  var at = @home(key)
  for step in 0..@slots.size {
    // However the keys were chosen, a search reads at most 49 slots.
    invariant if has_short_chains(@layout()) { step <= 48 }

    invariant step == @slots.size or offset(@home(key), at, @slots.size) == step
    invariant every seen in 0..@slots.size {
      if offset(@home(key), seen, @slots.size) < step { @layout()[seen] is not none }
    }

    invariant if position(@layout(), key) is some(held) {
      step <= offset(@home(key), held, @slots.size)
    }

    invariant search(@layout(), key, at, @slots.size - step)
      == search(@layout(), key, @home(key), @slots.size)

    if @slots[at].value is none { return none }
    if @slots[at].key == key { return at }
    at = @next(at)
  }

  none
}

// Puts a value in the first vacant slot from its key's home on, and returns that slot.
fn HashTable.place(edit self, key: u64, take value: V) -> Size {
  spec before = (old self).layout()

  proved require is_searchable(@layout(), @secret) and @value_of(key) is none

  claim result < before.size and before[result] is none
  claim @layout() == before.with_item_at(result, some(key))
  claim is_searchable(@layout(), @secret)
  claim identical(@value_of(key), some(old value)) and @agrees_except(key, old self)

  var at = @home(key)
  while @slots[at].value is not none {
    invariant at < @slots.size and is_full_between(before, @home(key), at)

    at = @next(at)
  }

  Slot { value: vacancy, .. } = replace(edit @slots[at], Slot { key, value })
  if take vacancy is not none { panic("the search for a vacant slot ended at a full one") }
  at
}

// The length of the chain that a slot is in, or 0 if the slot is vacant.
fn HashTable.chain_size(self, at: Size) -> Size {
  require at < @slots.size

  claim every start in 0..@slots.size {
    if starts_long_chain(@layout(), start) and offset(start, at, @slots.size) <= 48 { result > 48 }
  }

  if @slots[at].value is none { return 0 }
  var before = at, after = at
  while @slots[before].value is not none {
    invariant before == at or is_full_between(@layout(), @next(before), at)

    before = @previous(before)
  }

  while @slots[after].value is not none { after = @next(after) }
  @distance(@next(before), after)
}

fn HashTable.longest_chain(self) -> Size {
  claim if result <= 48 { has_short_chains(@layout()) }

  var longest: Size = 0
  for at in 0..@slots.size { longest = max(longest, @chain_size(at)) }
  longest
}

fn HashTable.rehash(edit self, capacity: Size) {
  spec before = (old self).layout()

  require capacity.is_power_of_two()
  proved require has_no_duplicates(@layout())

  claim @slots.size == capacity and is_searchable(@layout(), @secret)
  claim key_count(@layout()) == key_count(before) and @agrees_with(old self)

  for at, slot in take replace(edit @slots, vacant_slots<V>(capacity)) {
    invariant @slots.size == capacity and is_searchable(@layout(), @secret)
    invariant key_count(@layout()) == key_count(before[..at])
    invariant every key: u64 {
      if position(before, key) is some(was) and was < at {
        identical(@value_of(key), (old self).value_of(key))
      } else {
        @value_of(key) is none
      }
    }

    Slot { key, value } = take slot
    if take value is some(found) { _ = @place(key, found) }
  }
}

// This isn't generic, so SipHash has one caller however many kinds of table there are. It's then
// compiled for a key of just 8 bytes, which makes a delivery faster.
fn hash_key(secret: [u8; 16], key: u64) -> u64 { siphash.siphash13(secret, key, []) }

fn vacant_slots<V: Owned + Any>(count: Size) -> List<Slot<V>> {
  claim result.size == count and every slot in result { slot.value is none }

  var slots = List<Slot<V>>()
  slots.reserve(count)
  for _ in 0..count { slots.push(Slot { key: 0, value: none }) }
  slots
}

// The claims above are written in these terms, which are never compiled.

// What every pub function relies on, and keeps true.
pub spec fn HashTable.is_valid(self) -> Bool { @is_consistent() and has_short_chains(@layout()) }

// Every key can be found, the size counts them, and at most a quarter of the slots are in use.
spec fn HashTable.is_consistent(self) -> Bool {
  is_searchable(@layout(), @secret)
    and @size == key_count(@layout())
    and 4 * @size <= @slots.size
    and @slots.size % 4 == 0
}

// The value that's stored with a key, in whatever slot. It owes nothing to the hash or the search.
pub spec fn HashTable.value_of(self, key: u64) -> V? {
  if position(@layout(), key) is some(at) { @slots[at].value } else { none }
}

spec fn HashTable.agrees_with(self, earlier: HashTable<V>) -> Bool {
  every key: u64 { identical(@value_of(key), earlier.value_of(key)) }
}

pub spec fn HashTable.agrees_except(self, key: u64, earlier: HashTable<V>) -> Bool {
  every other: u64 {
    other == key or identical(@value_of(other), earlier.value_of(other))
  }
}

spec fn home_slot(secret: [u8; 16], key: u64, capacity: Int) -> Int {
  opaque

  require capacity > 0
  claim 0 <= result < capacity

  siphash.siphash_with_prefix_spec(secret, key, [], 1, 3) % capacity
}

// Which key each slot holds. A search depends on nothing else in the slots, so changing a value
// can't hide a key.
pub spec fn HashTable.layout(self) -> [u64?] {
  opaque

  claim result.size == @slots.size
  claim every at in 0..@slots.size {
    result[at] == if @slots[at].value is none { none } else { some(@slots[at].key) }
  }

  range_list(0, @slots.size)
    .map(at => if @slots[at].value is none { none } else { some(@slots[at].key) })
}

spec fn search(layout: [u64?], key: u64, at: Int, steps: Int) -> Int? {
  if steps <= 0 or not 0 <= at < layout.size or layout[at] is none { return none }
  if layout[at] == key { at } else { search(layout, key, (at + 1) % layout.size, steps - 1) }
}

spec fn position(layout: [u64?], key: u64) -> Int? {
  opaque

  claim if result is some(at) { 0 <= at < layout.size and layout[at] == key }
  claim if result is none {
    every at in 0..layout.size { layout[at] != key }
  }

  layout.find_where(held => held == key)
}

spec fn key_count(layout: [u64?]) -> Int { layout.count(held => held is not none) }

spec fn has_no_duplicates(layout: [u64?]) -> Bool {
  every at in 0..layout.size {
    if layout[at] is some(key) { position(layout, key) == at }
  }
}

// No key is held twice, and no vacant slot lies between a key's home and the slot that holds it.
spec fn is_searchable(layout: [u64?], secret: [u8; 16]) -> Bool {
  has_no_duplicates(layout) and every at in 0..layout.size {
    if layout[at] is some(key) {
      is_full_between(layout, home_slot(secret, key, layout.size), at)
    }
  }
}

spec fn has_short_chains(layout: [u64?]) -> Bool {
  every start in 0..layout.size { not starts_long_chain(layout, start) }
}

// Whether a slot and the 48 after it are all in use. That's README.md's limit, and it's written out
// in the claims so that raising max_chain can't loosen them.
spec fn starts_long_chain(layout: [u64?], start: Int) -> Bool {
  every at in 0..layout.size {
    if offset(start, at, layout.size) <= 48 { layout[at] is not none }
  }
}

// Whether every slot is in use from start up to end, but not including it.
spec fn is_full_between(layout: [u64?], start: Int, end: Int) -> Bool {
  every at in 0..layout.size {
    if offset(start, at, layout.size) < offset(start, end, layout.size) { layout[at] is not none }
  }
}

// How far a slot is past another, going around the end if need be.
spec fn offset(start: Int, at: Int, capacity: Int) -> Int {
  if start <= at { at - start } else { at - start + capacity }
}
