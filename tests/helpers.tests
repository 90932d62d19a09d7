// Short ways to make a table, call it and collect what it delivers.
import remap { ListedEntry, Message, Outcome, Status, Table, Target }

pub const secret: [u8; 16] = [7; 16]

// Where the fault count stops.
pub const full_count: u64 = 18_446_744_073_709_551_615

pub fn message(device: u32, data: u32) -> Message { Message { device, data } }
pub fn to(destination: u32, vector: u32) -> Target { Target { destination, vector } }

pub fn listed(
  data: u32,
  target: Target,
  status: Status,
  has_own_mask: Bool = false,
) -> ListedEntry {
  ListedEntry { data, target, status, has_own_mask }
}

pub fn list(irqs: Table, device: u32) -> List<ListedEntry> {
  var entries = List<ListedEntry>()
  irqs.list_device(device, entry => entries.push(entry))
  entries
}

// Sends a message, and returns its outcome with all that it delivered.
pub fn send(edit irqs: Table, sent: Message) -> (Outcome, List<Target>) {
  var delivered = List<Target>()
  outcome = irqs.receive(sent, target => delivered.push(target))
  (outcome, delivered)
}

// Unmasks an entry, and returns all that it delivered.
pub fn unmask(edit irqs: Table, entry: Message) -> List<Target> {
  var delivered = List<Target>()
  irqs.unmask(entry, target => delivered.push(target))
  delivered
}

// Unmasks a device, and returns all that it delivered.
pub fn unmask_device(edit irqs: Table, device: u32) -> List<Target> {
  var delivered = List<Target>()
  irqs.unmask_device(device, target => delivered.push(target))
  delivered
}

// Runs a test on an empty table, and checks how many pending messages closing it then drops.
pub fn with_table<E>(dropped_at_close: Size = 0, body: fn(edit Table) fails E) fails E {
  var irqs = Table.new(secret)
  body(edit irqs) catch e {
    _ = irqs.close()
    fail e
  }

  expect irqs.close() == dropped_at_close
}
