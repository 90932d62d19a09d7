// Times each operation on tables of several sizes, and checks what they deliver as it goes.
import random
import remap { Message, Table, Target }
import siphash

const calls = 4_000_000

// Each device has 2,048 messages, which is the most that MSI-X allows.
fn message(n: Int) -> Message { Message { device: u32(n >> 11), data: u32(n & 2047) } }

// Each entry's vector is its number, so that a wrong answer shows.
fn fill(edit irqs: Table, size: Int) {
  for n in 0..size {
    irqs.add(message(n), Target { destination: 0, vector: u32(n) })
  }
}

// Does some work, and returns the time that each of its calls took.
fn time<E>(name: Str, count: Int, work: fn() fails E) -> Text fails E {
  start = Clock.monotonic()
  work()
  nanoseconds = 1e9 * (Clock.monotonic() - start).float_seconds() / F64(count)
  "{name} {nanoseconds.to_fixed(1)} ns"
}

fn measure(edit irqs: Table, size: Int) {
  var rng = random.new(1), delivered = 0, strays = 0
  picks = List.filled_by(calls, _ => rng.below(size))
  add = time("add", size, () => fill(edit irqs, size))
  deliver = time("deliver", calls, () => {
    for n in picks {
      _ = irqs.receive(message(n), target => { delivered += target.vector })
    }
  })

  fault = time("fault", calls, () => {
    for n in picks {
      _ = irqs.receive(message(size + n), _ => { strays += 1 })
    }
  })

  hold = time("mask+hold+unmask", calls, () => {
    for n in picks {
      irqs.mask(message(n))
      _ = irqs.receive(message(n), _ => { strays += 1 })
      irqs.unmask(message(n), target => { delivered += target.vector })
    }
  })

  remove = time("remove", size, () => {
    for n in 0..size { _ = irqs.remove(message(n)) }
  })

  if delivered != 2 * picks.sum() or strays != 0 or irqs.faults != calls or irqs.size() != 0 {
    panic("the table's answers were wrong")
  }

  Console.print("{size.with_commas()} entries: {add}, {deliver}, {fault}, {hold}, {remove}")
}

fn measure_changes(edit irqs: Table, size: Int) {
  fill(edit irqs, size)
  change = time("change_data", size, () => {
    for n in 0..size { irqs.change_data(message(n), message(n).data + 2048) }
  })

  for n in 0..size {
    removed = irqs.remove(Message { ..message(n), data: message(n).data + 2048 })
    if removed?.target.vector != u32(n) { panic("the table's answers were wrong") }
  }

  Console.print("  {change}")
}

// The calls on a whole device are timed for each entry that they go through.
fn measure_devices(edit irqs: Table, size: Int) {
  devices = size.ceil_div(2048)
  fill(edit irqs, size)
  var listed = 0, delivered = 0, dropped = 0
  mask = time("mask", size, () => {
    for device in 0..devices { irqs.mask_device(u32(device)) }
  })

  for n in 0..size {
    _ = irqs.receive(message(n), _ => {})
  }

  list = time("list", size, () => {
    for device in 0..devices {
      irqs.list_device(u32(device), _ => { listed += 1 })
    }
  })

  unmask = time("unmask", size, () => {
    for device in 0..devices {
      irqs.unmask_device(u32(device), _ => { delivered += 1 })
    }
  })

  unplug = time("unplug", size, () => {
    for device in 0..devices { dropped += irqs.unplug(u32(device)) }
  })

  if listed != size or delivered != size or dropped != 0 or irqs.size() != 0 {
    panic("the table's answers were wrong")
  }

  Console.print("  whole devices, for each entry: {mask}, {list}, {unmask}, {unplug}")
}

fn longest_add(edit irqs: Table, messages: [Message]) -> Text {
  var longest = 0s
  for added in messages {
    start = Clock.monotonic()
    irqs.add(added, Target { destination: 0, vector: 0 })
    longest = max(longest, Clock.monotonic() - start)
  }

  "{longest.ms()} ms"
}

// Times the two kinds of add that move every entry, in a new table that it fills to about a
// million.
fn measure_pauses(edit irqs: Table, secret: [u8; 16]) {
  size = 1 << 20
  fill(edit irqs, size - 64)

  // These start their searches in the first 24 slots, so they make a chain of over 48.
  var colliding = List<Message>(), data: u32 = 0
  while colliding.size < 64 {
    home = siphash.siphash13(secret, (u64(9_999) << 32) | u64(data), []) % u64(4 * size)
    if home < 24 { colliding.push(Message { device: 9_999, data }) }
    data += 1
  }

  change = longest_add(edit irqs, colliding)
  grow = longest_add(edit irqs, [message(size)])
  Console.print("{size.with_commas()} entries, in one add: new secret {change}, growth {grow}")
}

fn main() {
  var secret = [u8(0); 16]
  secret.copy_from(Random.bytes(16))

  // At a power of two, the table is as full as it ever gets.
  for size in [1 << 10, 1 << 16, 1 << 20] {
    var irqs = Table.new(secret)
    measure(edit irqs, size) catch e { panic("{e}") }
    measure_changes(edit irqs, size) catch e { panic("{e}") }
    measure_devices(edit irqs, size) catch e { panic("{e}") }
    _ = irqs.close()
  }

  var irqs = Table.new(secret)
  measure_pauses(edit irqs, secret) catch e { panic("{e}") }
  _ = irqs.close()
}
