import ./hash_table { longest_run, placement }

const secret: [u8; 16] = [7; 16]

// Lets the tests of other modules read the private field.
pub fn hash_table_of(devices: Devices) -> HashTable<Device> { devices.stored }

test "a device is only stored while it isn't blank" {
  var devices = Devices.new(secret)
  devices.overwrite_or_insert(5, Device { size: 1 })
  devices.overwrite_or_insert(5, Device { size: 2 })
  devices.overwrite_or_forget(5, Device { size: 3 })
  expect devices.get(5).size == 3 and devices.stored.size == 1
  devices.overwrite_or_forget(5, Device { size: 0, oldest: 9, newest: 9 })
  expect devices.get(5).is_blank() and devices.stored.size == 0
}

test "forgetting a device leaves the others, whether or not it was stored" {
  var devices = Devices.new(secret)
  for number in [5, 6] {
    devices.overwrite_or_insert(u32(number), Device { is_masked: true })
  }

  for _ in 0..2 {
    devices.forget(5)
    expect devices.get(5).is_blank() and devices.get(6).is_masked and devices.count() == 1
  }
}

test "changing any one bit of the secret moves the devices, and never as it places the entries" {
  var placements = Set<List<u64>>()
  for bit in 0..128 {
    var given = secret
    given[bit / 8] ^= u8(1 << (bit % 8))
    placements.add(placement(Devices.new(given).stored))
    placements.add(placement(HashTable<Device>.new(given)))
  }

  expect placements.size == 256
}

test "device numbers that were chosen to collide are spread out" {
  var devices = Devices.new(secret), numbers = List<u32>(), number: u32 = 0
  while numbers.size < 60 {
    // These share a slot in any table of up to 256.
    if siphash.siphash13(own_secret(secret), number, []) % 256 == 0 { numbers.push(number) }
    number += 1
  }

  var longest = 0
  for colliding in numbers {
    devices.overwrite_or_insert(colliding, Device { is_masked: true })
    longest = max(longest, longest_run(devices.stored))
  }

  expect longest == 48 and longest_run(devices.stored) <= 8
  expect numbers.all(colliding => devices.get(colliding).is_masked)
}
