// The tests that need a table's private fields, to fill its fault count or to see its placement.
import ./devices { hash_table_of }
import ./hash_table { placement, replica }
import ./tests/helpers { full_count, message, secret, send, to, unmask, with_table }

// Makes an empty table that has counted some faults, since no test could send enough to fill it.
pub fn table_with_faults(given: [u8; 16], faults: u64) -> Table {
  var irqs = Table.new(given)
  irqs.faults = faults
  irqs
}

// A table has a hash table for each of these.
pub type Keys = entries | devices

// What a guest that knows the secret and every entry can work out about one of them.
pub fn guest_view(irqs: Table, keys: Keys) -> HashTable<Int> {
  match keys {
    :entries => replica(irqs.entries)
    :devices => replica(hash_table_of(irqs.devices))
  }
}

test "the fault count stops at its maximum, and a fault is still reported there" {
  with_table((edit irqs) => {
    irqs.faults = full_count - 1
    for _ in 0..3 {
      expect send(edit irqs, message(1, 1)) == (:fault, []) and irqs.faults == full_count
    }
  })
}

test "messages are delivered and held as usual when the fault count is full" {
  unmasked = message(1, 1)
  masked = message(1, 2)
  with_table((edit irqs) => {
    irqs.faults = full_count
    irqs.add(unmasked, to(0, 65))
    irqs.add(masked, to(3, 82), is_masked: true)
    expect send(edit irqs, unmasked) == (:delivered, [to(0, 65)])
    for _ in 0..2 { expect send(edit irqs, masked) == (:held, []) }
    expect unmask(edit irqs, masked) == [to(3, 82)]
    expect irqs.faults == full_count
  })
}

test "a table places its entries by the whole secret that it was given" (given: [u8; 16]) {
  irqs = Table.new(given)
  expect placement(irqs.entries) == placement(HashTable<Int>.new(given))
  _ = irqs.close()
}

test "a table places its devices by the whole secret that it was given" (given: [u8; 16]) {
  irqs = Table.new(given)
  expect placement(hash_table_of(irqs.devices)) == placement(hash_table_of(Devices.new(given)))
  _ = irqs.close()
}

test "changing any one bit of the secret moves the entries" {
  var placements = Set<List<u64>>()
  for bit in 0..128 {
    var given = secret
    given[bit / 8] ^= u8(1 << (bit % 8))
    irqs = Table.new(given)
    placements.add(placement(irqs.entries))
    _ = irqs.close()
  }

  expect placements.size == 128
}
