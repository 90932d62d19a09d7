// An interrupt remapping table, which turns the messages that devices write to a doorbell address
// into vectors for the right guest processor.

pub module

import ./hash_table { HashTable }

// A write to the doorbell: the device that made it, and the value that it wrote.
pub data Message { device: u32, data: u32 }

// An interrupt to raise: the guest processor, as the hypervisor numbers them, and its vector.
pub data Target { destination: u32, vector: u32 }

// What became of a message.
pub type Outcome = delivered | fault

pub data DuplicateEntry { message: Message }

DuplicateEntry is Shown {
  fn text(self) -> Text {
    "device {@message.device} already has an entry for data {@message.data}"
  }
}

pub unique type Table {
  entries: HashTable<Target>,

  // How many messages have matched no entry.
  pub readonly faults: u64,
}

// The secret has to be random, and hidden from every guest.
pub fn Table.new(secret: [u8; 16]) -> Table { Table { entries: HashTable.new(secret), faults: 0 } }

// How many entries there are.
pub fn Table.size(self) -> Size { @entries.size }

// Adds an entry for a message that has none. It may allocate.
pub fn Table.add(edit self, message: Message, target: Target) fails DuplicateEntry {
  if @lookup(message) is not none { fail DuplicateEntry { message } }
  @entries.insert(message.key(), target)
}

// Removes a message's entry and returns it, or returns none if there isn't one.
pub fn Table.remove(edit self, message: Message) -> Target? { @entries.remove(message.key()) }

// Returns a message's entry as it is now. Finding none doesn't count as a fault.
pub fn Table.lookup(self, message: Message) -> Target? {
  claim never allocates
  claim never frees

  @entries.get(message.key())
}

// Handles a write to the doorbell, and calls inject if it's to be delivered.
pub fn Table.receive(edit self, message: Message, inject: fn(Target)) -> Outcome {
  claim never allocates
  claim never frees

  target = @entries.get(message.key()) else {
    @faults = @faults.checked_add(1) else too_many_faults()
    return :fault
  }

  inject(target)
  :delivered
}

fn Message.key(self) -> u64 { (u64(@device) << 32) | u64(@data) }

// At a billion faults a second, this would take 584 years.
fn too_many_faults() -> never { panic("the count of faults overflowed") }
