// The lemmas that the hash table's proofs use.
part of hash_table

proof fn mask_is_remainder(hash: u64, capacity: Size) {
  require capacity.is_power_of_two()

  claim Int(hash & u64(capacity - 1)) == Int(hash) % capacity

  prove u64(capacity).is_power_of_two()
}

proof fn placing_a_key(layout: [u64?], secret: [u8; 16], key: u64, at: Int) {
  spec after = layout.with_item_at(at, some(key))

  require 0 <= at < layout.size and layout[at] is none and position(layout, key) is none
  require is_searchable(layout, secret)
  require is_full_between(layout, home_slot(secret, key, layout.size), at)

  claim position(after, key) == at
  claim every other: u64 {
    other == key or position(after, other) == position(layout, other)
  }

  claim is_searchable(after, secret)
}

// Some slot that isn't in use.
spec fn vacancy(layout: [u64?]) -> Int {
  opaque

  require key_count(layout) < layout.size
  claim 0 <= result < layout.size and layout[result] is none

  layout.find_where(held => held is none) else 0
}

// The state partway through a removal. The gap is the only vacant slot that keeps a key out of
// reach, and only a key that's at least as far on as the next slot to be looked at.
spec fn has_gap(layout: [u64?], secret: [u8; 16], gap: Int, next: Int) -> Bool {
  n = layout.size
  0 <= gap < n and layout[gap] is none and has_no_duplicates(layout) and every at in 0..n {
    if layout[at] is some(key) {
      home = home_slot(secret, key, n)
      every hole in 0..n {
        if layout[hole] is none and offset(home, hole, n) < offset(home, at, n) {
          hole == gap and offset(gap, next, n) <= offset(gap, at, n)
        }
      }
    }
  }
}

proof fn opening_a_gap(layout: [u64?], secret: [u8; 16], key: u64, gap: Int, next: Int) {
  spec after = layout.with_item_at(gap, none)

  require is_searchable(layout, secret) and position(layout, key) == gap
  require 0 <= next < layout.size and offset(gap, next, layout.size) == 1

  claim position(after, key) is none
  claim every other: u64 {
    other == key or position(after, other) == position(layout, other)
  }

  claim key_count(after) == key_count(layout) - 1
  claim has_gap(after, secret, gap, next)
}

proof fn moving_a_key_back(layout: [u64?], secret: [u8; 16], gap: Int, at: Int, next: Int) {
  spec n = layout.size
  spec after = layout.with_item_at(gap, layout[at]).with_item_at(at, none)

  require has_gap(layout, secret, gap, at)
  require 0 <= at < n and 0 <= next < n and offset(at, next, n) == 1
  require layout[at] is some(key) and offset(gap, at, n) <= offset(home_slot(secret, key, n), at, n)

  claim every key: u64 {
    position(after, key) == if layout[at] == key { some(gap) } else { position(layout, key) }
  }

  claim key_count(after) == key_count(layout)
  claim has_gap(after, secret, at, next)
}

proof fn passing_a_key(layout: [u64?], secret: [u8; 16], gap: Int, at: Int, next: Int) {
  spec n = layout.size

  require has_gap(layout, secret, gap, at)
  require 0 <= at < n and 0 <= next < n and offset(at, next, n) == 1
  require layout[at] is some(key) and offset(gap, at, n) > offset(home_slot(secret, key, n), at, n)

  claim has_gap(layout, secret, gap, next)
}

proof fn closing_a_gap(layout: [u64?], secret: [u8; 16], gap: Int, end: Int) {
  require has_gap(layout, secret, gap, end)
  require 0 <= end < layout.size and end != gap and layout[end] is none

  claim is_searchable(layout, secret)
}
