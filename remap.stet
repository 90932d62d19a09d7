// An interrupt remapping table, which turns the messages that devices write to a doorbell address
// into vectors for the right guest processor.

pub module

import ./hash_table { HashTable }

// A write to the doorbell: the device that made it, and the value that it wrote.
pub data Message { device: u32, data: u32 }

// An interrupt to raise: the guest processor, as the hypervisor numbers them, and its vector.
pub data Target { destination: u32, vector: u32 }

// An entry that's pending is masked, and holds a message.
pub type Status = unmasked | masked | pending

// A copy of an entry, as it was at one moment.
pub data Entry { target: Target, status: Status }

// What became of a message.
pub type Outcome = delivered | held | fault

pub data NoEntry { message: Message }
pub data DuplicateEntry { message: Message }

NoEntry is Shown {
  fn text(self) -> Text {
    "device {@message.device} has no entry for data {@message.data}"
  }
}

DuplicateEntry is Shown {
  fn text(self) -> Text {
    "device {@message.device} already has an entry for data {@message.data}"
  }
}

// A delivery that's owed. It can't be copied or lost as the entries move around, and only ends in
// its deliver or discard method.
unique type Pending {} must finish

// An entry as the table stores it.
unique type StoredEntry { target: Target, is_masked: Bool, pending: Pending? = none }
  claim @is_masked or @pending is none

// A table may hold pending messages, so it can't be copied, and has to end in a call of close.
pub unique type Table {
  entries: HashTable<StoredEntry>,

  // How many messages have matched no entry.
  pub readonly faults: u64,
}

// The secret has to be random, and hidden from every guest.
pub fn Table.new(secret: [u8; 16]) -> Table { Table { entries: HashTable.new(secret), faults: 0 } }

// Removes every entry, and returns how many pending messages that dropped.
pub fn Table.close(take self) -> Size {
  Table { entries, .. } = take self
  var dropped = 0
  for stored in take entries.into_values() {
    if stored.discard().status is :pending { dropped += 1 }
  }

  dropped
}

// How many entries there are.
pub fn Table.size(self) -> Size { @entries.size }

// Adds an entry for a message that has none. It may allocate.
pub fn Table.add(edit self, message: Message, target: Target, is_masked: Bool = false)
    fails DuplicateEntry {
  if @lookup(message) is not none { fail DuplicateEntry { message } }
  @entries.insert(message.key(), StoredEntry { target, is_masked })
}

// Removes a message's entry and returns it, or returns none if there isn't one. If the entry was
// pending, its message is dropped.
pub fn Table.remove(edit self, message: Message) -> Entry? {
  stored = try @entries.remove(message.key())
  stored.discard()
}

// Returns a message's entry as it is now. Finding none doesn't count as a fault.
pub fn Table.lookup(self, message: Message) -> Entry? {
  claim never allocates
  claim never frees

  (try @entries.get(message.key())).snapshot()
}

// Handles a write to the doorbell, and calls inject if the message has an entry that's unmasked.
pub fn Table.receive(edit self, message: Message, inject: fn(Target)) -> Outcome {
  claim never allocates
  claim never frees

  edit stored = @entries.get(message.key()) else {
    @faults = @faults.checked_add(1) else too_many_faults()
    return :fault
  }

  if stored.is_masked {
    // The newest message stands for all that have arrived.
    if take replace(edit stored.pending, Pending {}) is some(earlier) { earlier.discard() }
    return :held
  }

  inject(stored.target)
  :delivered
}

// Holds an entry's messages until it's unmasked. If it's masked already, nothing changes.
pub fn Table.mask(edit self, message: Message) fails NoEntry {
  claim never allocates
  claim never frees

  edit stored = @entries.get(message.key()) else fail NoEntry { message }
  stored.is_masked = true
}

// Lets an entry's messages through again, and calls inject once if any arrived while it was masked.
pub fn Table.unmask(edit self, message: Message, inject: fn(Target)) fails NoEntry {
  claim never allocates
  claim never frees

  edit stored = @entries.get(message.key()) else fail NoEntry { message }
  owed = stored.pending.take()
  stored.is_masked = false
  if take owed is some(pending) { pending.deliver(stored.target, inject) }
}

// Changes where an entry's messages go, including one that's pending. It keeps its mask.
pub fn Table.retarget(edit self, message: Message, target: Target) fails NoEntry {
  claim never allocates
  claim never frees

  edit stored = @entries.get(message.key()) else fail NoEntry { message }
  stored.target = target
}

fn StoredEntry.snapshot(self) -> Entry {
  status: Status = if @pending is not none {
    :pending
  } else if @is_masked {
    :masked
  } else {
    :unmasked
  }

  Entry { target: @target, status }
}

// Ends an entry that has left the table, and returns what it was.
fn StoredEntry.discard(take self) -> Entry {
  entry = @snapshot()
  StoredEntry { pending: owed, .. } = take self
  if take owed is some(pending) { pending.discard() }
  entry
}

fn Pending.deliver(take self, target: Target, inject: fn(Target)) {
  Pending {} = take self
  inject(target)
}

fn Pending.discard(take self) { Pending {} = take self }

fn Message.key(self) -> u64 { (u64(@device) << 32) | u64(@data) }

// At a billion faults a second, this would take 584 years.
fn too_many_faults() -> never { panic("the count of faults overflowed") }
