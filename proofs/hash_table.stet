// The lemmas that the hash table's proofs use.
part of hash_table

proof fn mask_is_remainder(hash: u64, capacity: Size) {
  require capacity.is_power_of_two()

  claim Int(hash & u64(capacity - 1)) == Int(hash) % capacity

  prove u64(capacity).is_power_of_two()
}

// Some slot that isn't in use.
spec fn vacancy(layout: [u64?]) -> Int {
  opaque

  require key_count(layout) < layout.size
  claim 0 <= result < layout.size and layout[result] is none

  layout.find_where(held => held is none) else 0
}

// The state partway through a removal. The gap is the only vacant slot that keeps a key out of
// reach, and only a key that's at least as far on as the next slot to be looked at.
spec fn has_gap(layout: [u64?], secret: [u8; 16], gap: Int, next: Int) -> Bool {
  n = layout.size
  0 <= gap < n and layout[gap] is none and has_no_duplicates(layout) and every at in 0..n {
    if layout[at] is some(key) {
      home = home_slot(secret, key, n)
      every hole in 0..n {
        if layout[hole] is none and offset(home, hole, n) < offset(home, at, n) {
          hole == gap and offset(gap, next, n) <= offset(gap, at, n)
        }
      }
    }
  }
}

proof fn moving_a_key_back(layout: [u64?], secret: [u8; 16], gap: Int, at: Int, next: Int) {
  spec n = layout.size
  spec after = layout.with_item_at(gap, layout[at]).with_item_at(at, none)

  require has_gap(layout, secret, gap, at)
  require 0 <= at < n and 0 <= next < n and offset(at, next, n) == 1
  require layout[at] is some(key) and offset(gap, at, n) <= offset(home_slot(secret, key, n), at, n)

  claim every key: u64 {
    position(after, key) == if layout[at] == key { some(gap) } else { position(layout, key) }
  }

  claim key_count(after) == key_count(layout)
  claim has_gap(after, secret, at, next)
}

proof fn closing_a_gap(layout: [u64?], secret: [u8; 16], gap: Int, end: Int) {
  require has_gap(layout, secret, gap, end)
  require 0 <= end < layout.size and end != gap and layout[end] is none

  claim is_searchable(layout, secret)
}

// Whether a layout only uses slots that an earlier one did.
spec fn is_within(layout: [u64?], earlier: [u64?]) -> Bool {
  layout.size == earlier.size and every at in 0..layout.size {
    if earlier[at] is none { layout[at] is none }
  }
}

proof fn vacating_keeps_chains_short(before: [u64?], after: [u64?]) {
  require has_short_chains(before) and is_within(after, before)

  claim has_short_chains(after)
}

// Whether the large layout has twice the slots of the small one, and no key that it lacks.
spec fn is_doubled(small: [u64?], large: [u64?], secret: [u8; 16]) -> Bool {
  large.size == 2 * small.size
    and is_searchable(small, secret)
    and is_searchable(large, secret)
    and every key: u64 {
      if position(small, key) is none { position(large, key) is none }
    }
}

proof fn doubling_keeps_chains_short(small: [u64?], large: [u64?], secret: [u8; 16]) {
  require is_doubled(small, large, secret) and has_short_chains(small)
  require key_count(large) < large.size

  claim has_short_chains(large)

  prove every start in 0..large.size { not starts_long_chain(large, start) } by {
    no_long_chain_at(small, large, secret, start)
  }
}

// Goes back to the first slot of the chain, and then to the same slot in the small layout, where a
// vacant one isn't far off. The large layout can't be full for that far.
proof fn no_long_chain_at(small: [u64?], large: [u64?], secret: [u8; 16], start: Int) {
  require is_doubled(small, large, secret) and has_short_chains(small)
  require key_count(large) < large.size and 0 <= start < large.size
  decreases offset(vacancy(large), start, large.size)

  claim not starts_long_chain(large, start)

  previous = if start == 0 { large.size - 1 } else { start - 1 }
  if large[start] is none { return }
  if large[previous] is not none {
    no_long_chain_at(small, large, secret, previous)
    return
  }

  twin = fold(start, small.size)
  prove not starts_long_chain(small, twin)
  prove every hole in 0..small.size {
    if small[hole] is none and offset(twin, hole, small.size) <= 48 {
      not starts_long_chain(large, start)
    }
  } by {
    if starts_long_chain(large, start) { too_many_keys(small, large, secret, start, hole) }
  }
}

// Suppose that a chain of the large layout reached past a hole in the small one. Its keys up to
// that point all have their homes in it, so in the small layout they'd all lie before the hole. But
// that's one slot too few for them.
proof fn too_many_keys(small: [u64?], large: [u64?], secret: [u8; 16], start: Int, hole: Int) {
  spec twin = fold(start, small.size)
  spec room = offset(twin, hole, small.size)

  require is_doubled(small, large, secret)
  require 0 <= start < large.size
    and large[if start == 0 { large.size - 1 } else { start - 1 }] is none
  require 0 <= hole < small.size and small[hole] is none and room <= 48

  claim not starts_long_chain(large, start)

  if not starts_long_chain(large, start) { return }
  prove every step in 0..room + 1 {
    was_at(small, large, start + step) is some(at)
      and 0 <= at < small.size
      and offset(twin, at, small.size) < room
      and small[at] == large[fold(start + step, large.size)]
  } by {
    key_lay_before_hole(small, large, secret, start, hole, fold(start + step, large.size))
  }

  pigeonhole_in_range(
    range_list(0, room + 1),
    step => offset(twin, was_at(small, large, start + step) else 0, small.size),
    0,
    room,
  )
}

proof fn key_lay_before_hole(
  small: [u64?],
  large: [u64?],
  secret: [u8; 16],
  start: Int,
  hole: Int,
  at: Int,
) {
  spec twin = fold(start, small.size)
  spec room = offset(twin, hole, small.size)

  require is_doubled(small, large, secret)
  require 0 <= start < large.size
    and large[if start == 0 { large.size - 1 } else { start - 1 }] is none
  require 0 <= hole < small.size and small[hole] is none
  require 0 <= at < large.size and offset(start, at, large.size) <= room and large[at] is not none

  claim large[at] is some(key)
    and position(small, key) is some(was)
    and offset(twin, was, small.size) < room

  if large[at] is some(key) { homes_fold(secret, key, small.size) }
}

proof fn homes_fold(secret: [u8; 16], key: u64, capacity: Int) {
  require capacity > 0

  claim home_slot(secret, key, capacity) == fold(home_slot(secret, key, 2 * capacity), capacity)
}

// Where the small layout has the key that's in a slot of the large one.
spec fn was_at(small: [u64?], large: [u64?], at: Int) -> Int? {
  if large.get(fold(at, large.size)) is some(some(key)) { position(small, key) } else { none }
}

// The remainder of a number that's less than twice the capacity.
spec fn fold(at: Int, capacity: Int) -> Int {
  if at < capacity { at } else { at - capacity }
}
