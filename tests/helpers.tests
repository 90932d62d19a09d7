// Short ways to call the table, for the tests that write out a ticket's cases.
import remap { ListedEntry, Message, Outcome, Status, Table, Target }

pub fn message(device: u32, data: u32) -> Message { Message { device, data } }
pub fn to(destination: u32, vector: u32) -> Target { Target { destination, vector } }

pub fn listed(
  data: u32,
  target: Target,
  status: Status,
  has_own_mask: Bool = false,
) -> ListedEntry {
  ListedEntry { data, target, status, has_own_mask }
}

pub fn list(irqs: Table, device: u32) -> List<ListedEntry> {
  var entries = List<ListedEntry>()
  irqs.list_device(device, entry => entries.push(entry))
  entries
}

// Sends a message, and returns its outcome with all that it delivered.
pub fn send(edit irqs: Table, device: u32, data: u32) -> (Outcome, List<Target>) {
  var delivered = List<Target>()
  outcome = irqs.receive(message(device, data), target => delivered.push(target))
  (outcome, delivered)
}

// Unmasks an entry, and returns all that it delivered.
pub fn release(edit irqs: Table, device: u32, data: u32) -> List<Target> {
  var delivered = List<Target>()
  irqs.unmask(message(device, data), target => delivered.push(target))
  delivered
}

pub fn release_device(edit irqs: Table, device: u32) -> List<Target> {
  var delivered = List<Target>()
  irqs.unmask_device(device, target => delivered.push(target))
  delivered
}

// Runs a test on an empty table, and returns what closing it does.
pub fn with_table<E>(body: fn(edit Table) fails E) -> Size fails E {
  var irqs = Table.new([7; 16])
  body(edit irqs) catch e {
    _ = irqs.close()
    fail e
  }

  irqs.close()
}
