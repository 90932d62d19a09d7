// Runs the calls on a device at full size, and checks that:
// - a call on a device doesn't slow down with the table's size
// - adding, changing or removing an entry doesn't slow down with its device's size
// - a device with a million entries is listed and unmasked in order, and unplugged in full
// - the count of devices is right as a million of them come and go
//
// The time limits are loose. They only have to catch a call that goes through every entry.
import random
import remap { Message, Table, Target }

const target = Target { destination: 0, vector: 65 }

fn expect_within<E>(limit: Duration, name: Str, work: fn() fails E) fails E {
  start = Clock.monotonic()
  work()
  time = Clock.monotonic() - start
  Console.print("{name}: {time}")
  if time >= limit { panic("{name} took {time}") }
}

fn many_devices(edit irqs: Table) {
  for device in 0..=512 {
    for data in 0..if device == 512 { 4 } else { 2048 } {
      irqs.add(Message { device: u32(device), data: u32(data) }, target)
    }
  }

  var delivered = 0
  expect_within(1s, "masking and unmasking a small device", () => {
    for round in 0..100_000 {
      irqs.mask_device(512)
      outcome = irqs.receive(Message { device: 512, data: u32(round % 4) }, _ => {})
      if outcome is not :held { panic("a masked device's message wasn't held") }
      irqs.unmask_device(512, _ => { delivered += 1 })
    }
  })

  if delivered != 100_000 { panic("{delivered} interrupts were delivered") }
  expect_within(2s, "unplugging 512 devices", () => {
    for device in 0..512 { _ = irqs.unplug(u32(device)) }
  })

  if irqs.size() != 4 { panic("{irqs.size()} entries were left") }
}

fn one_large_device(edit irqs: Table) {
  messages = List.filled_by(1_000_000, data => Message { device: 1, data: u32(data) })
  var shuffled = copy messages, rng = random.new(1)
  rng.shuffle(edit shuffled)
  expect_within(5s, "adding and removing a million entries", () => {
    for message in messages { irqs.add(message, target) }
    for message in shuffled {
      if irqs.remove(message) is none { panic("an entry was lost") }
    }
  })

  if irqs.device_size(1) != 0 { panic("{irqs.device_size(1)} entries were left") }
}

fn change_all_data(edit irqs: Table) {
  size: u32 = 1_000_000
  var messages = List.filled_by(size, data => Message { device: 1, data: u32(data) })
  var rng = random.new(1), listed = 0
  expect_within(5s, "adding a million entries and changing their data", () => {
    for message in messages {
      irqs.add(message, Target { destination: 0, vector: message.data })
    }

    rng.shuffle(edit messages)
    for message in messages { irqs.change_data(message, message.data + size) }
  })

  irqs.list_device(1, entry => {
    if entry.data != size + listed or entry.target.vector != listed { panic("an entry moved") }
    listed += 1
  })

  if listed != size or irqs.size() != size { panic("{listed} of {irqs.size()} were listed") }
}

// Every call on a device that has a million pending entries, which it delivers and then drops.
fn whole_large_device(edit irqs: Table) {
  size = 1_000_000
  for data in reverse 0..size {
    irqs.add(Message { device: 1, data: u32(data) }, Target { destination: 0, vector: u32(data) })
  }

  hold_all(edit irqs, size)
  var listed = 0, delivered = 0
  irqs.list_device(1, entry => {
    listed += 1
    if entry.data != size - listed or entry.status is not :pending { panic("a listing was wrong") }
  })

  irqs.unmask_device(1, raised => {
    delivered += 1
    if raised.vector != size - delivered { panic("a delivery was out of order") }
  })

  hold_all(edit irqs, size)
  if listed != size or delivered != size or irqs.unplug(1) != size { panic("an entry was missed") }
}

fn hold_all(edit irqs: Table, size: Int) {
  irqs.mask_device(1)
  for data in 0..size {
    outcome = irqs.receive(Message { device: 1, data: u32(data) }, _ => {})
    if outcome is not :held { panic("a masked device's message wasn't held") }
  }
}

fn count_masked_devices(edit irqs: Table) {
  for device in 0..1_000_000 { irqs.mask_device(u32(device)) }
  expect_devices(irqs, 1_000_000)
  for device in 0..1_000_000 by 2 {
    irqs.unmask_device(u32(device), _ => {})
  }

  expect_devices(irqs, 500_000)
  for device in 1..1_000_000 by 2 { _ = irqs.unplug(u32(device)) }
  expect_devices(irqs, 0)
}

fn expect_devices(irqs: Table, count: Size) {
  if irqs.size() != 0 or irqs.device_count() != count {
    panic("there were {irqs.size()} entries and {irqs.device_count()} devices")
  }
}

fn with_table<E>(body: fn(edit Table) fails E) {
  var irqs = Table.new([7; 16])
  body(edit irqs) catch _ { panic("a call was refused") }
  if irqs.close() != 0 { panic("a message was still pending") }
}

fn main() {
  with_table((edit irqs) => many_devices(edit irqs))
  with_table((edit irqs) => one_large_device(edit irqs))
  with_table((edit irqs) => change_all_data(edit irqs))
  with_table((edit irqs) => whole_large_device(edit irqs))
  with_table((edit irqs) => count_masked_devices(edit irqs))
}
