import ./hash_table { longest_run, replica }

const secret: [u8; 16] = [7; 16]

test "a device is only stored while it isn't blank" {
  var devices = Devices.new(secret)
  devices.put(5, Device { size: 1 })
  devices.put(5, Device { size: 2 })
  devices.update(5, Device { size: 3 })
  expect devices.get(5).size == 3 and devices.stored.size == 1
  devices.update(5, Device { size: 0, oldest: 9, newest: 9 })
  expect devices.get(5).is_blank() and devices.stored.size == 0
}

pub fn stored_replica(devices: Devices) -> HashTable<Int> { replica(devices.stored) }

// The order in which 32 numbers are stored, which is all that shows where they were placed.
pub fn device_placement(take devices: Devices) -> List<u32> { placement(devices.stored) }

fn placement(take stored: HashTable<Device>) -> List<u32> {
  for number in 0..32 {
    stored.insert(u64(number), Device { size: 1, oldest: u32(number) })
  }

  stored.into_values().map(device => device.oldest)
}

test "changing any one bit of the secret moves the devices, and never as it places the entries" {
  var placements = Set<List<u32>>()
  for bit in 0..128 {
    var given = secret
    given[bit / 8] ^= u8(1 << (bit % 8))
    placements.add(placement(Devices.new(given).stored))
    placements.add(placement(HashTable.new(given)))
  }

  expect placements.size == 256
}

test "device numbers that were chosen to collide are spread out" {
  var devices = Devices.new(secret), numbers = List<u32>(), number: u32 = 0
  while numbers.size < 60 {
    // These share a slot in any table of up to 256.
    if siphash.siphash13(own_secret(secret), number, []) % 256 == 0 { numbers.push(number) }
    number += 1
  }

  var longest = 0
  for colliding in numbers {
    devices.put(colliding, Device { is_masked: true })
    longest = max(longest, longest_run(devices.stored))
  }

  expect longest == 48 and longest_run(devices.stored) <= 8
  expect numbers.all(colliding => devices.get(colliding).is_masked)
}
