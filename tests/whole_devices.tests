// The calls that take a device's number.
import remap { ListedEntry, Message, Outcome, Status, Table, Target }

fn message(device: u32, data: u32) -> Message { Message { device, data } }
fn to(destination: u32, vector: u32) -> Target { Target { destination, vector } }

fn listed(data: u32, target: Target, status: Status, has_own_mask: Bool = false) -> ListedEntry {
  ListedEntry { data, target, status, has_own_mask }
}

fn list(irqs: Table, device: u32) -> List<ListedEntry> {
  var entries = List<ListedEntry>()
  irqs.list_device(device, entry => entries.push(entry))
  entries
}

// Sends a message, and returns its outcome with all that it delivered.
fn send(edit irqs: Table, device: u32, data: u32) -> (Outcome, List<Target>) {
  var delivered = List<Target>()
  outcome = irqs.receive(message(device, data), target => delivered.push(target))
  (outcome, delivered)
}

// Runs a test on an empty table, and returns what closing it does.
fn with_table<E>(body: fn(edit Table) fails E) -> Size fails E {
  var irqs = Table.new([7; 16])
  body(edit irqs) catch e {
    _ = irqs.close()
    fail e
  }

  irqs.close()
}

test "a device is listed oldest first, and only removing an entry and adding it again moves it" {
  expect 1 == with_table((edit irqs) => {
    irqs.add(message(3, 9), to(0, 65))
    irqs.add(message(3, 2), to(0, 66))
    irqs.add(message(3, 4), to(0, 67), is_masked: true)
    _ = irqs.remove(message(3, 9))
    irqs.add(message(3, 9), to(1, 68))
    expect irqs.add(message(3, 2), to(0, 66)) fails _
    irqs.retarget(message(3, 2), to(5, 90))
    expect send(edit irqs, 3, 4) == (:held, [])
    expect irqs.device_size(3) == 3
    expect list(irqs, 3) == [
      listed(2, to(5, 90), :unmasked),
      listed(4, to(0, 67), :pending, has_own_mask: true),
      listed(9, to(1, 68), :unmasked),
    ]

    expect irqs.device_size(8) == 0 and list(irqs, 8) == []
    expect irqs.faults == 0
  })
}

// A link past the end of a list holds data that's stale, or 0, and an entry may have that data.
test "the order survives any three removals, each followed by an add or not" {
  expect 0 == with_table((edit irqs) => {
    var order: List<u32> = [2, 0, 1]
    for data in order { irqs.add(message(1, data), to(0, data)) }
    for _ in 0..3 {
      data = u32(each(0..3))
      _ = irqs.remove(message(1, data))
      order.retain(other => other != data)
      if each(true, false) {
        irqs.add(message(1, data), to(0, data))
        order.push(data)
      }

      expect list(irqs, 1) == order.map(other => listed(other, to(0, other), :unmasked))
    }
  })
}
