// Compares the table with a plain version that's written from the spec's words.
import random
import remap {
  DuplicateEntry, Entry, ListedEntry, Message, NoEntry, Outcome, Status, Table, Target,
  table_with_faults,
}
import ./helpers { full_count, list }

// It counts every message that arrives while it's masked, where the table keeps only one.
data PlainEntry { message: Message, target: Target, is_masked: Bool, arrivals: Int = 0 }

data PlainTable {
  entries: List<PlainEntry> = [],
  masked_devices: Set<u32> = Set(),
  faults: u64,
  delivered: List<Target> = [],
}

// An action on a whole device ignores its message's data.
type DeviceAction = mask | unmask | unplug

type Action =
  | add(Target, Bool)
  | remove
  | receive
  | mask
  | unmask
  | retarget(Target)
  | change_data(u32)
  | device(DeviceAction)

type Answer =
  | done
  | duplicate(Message)
  | no_entry(Message)
  | removed(Entry?)
  | received(Outcome)
  | unplugged(Int)

fn PlainTable.holds(self, entry: PlainEntry) -> Bool {
  entry.is_masked or @masked_devices.has(entry.message.device)
}

fn PlainTable.status(self, entry: PlainEntry) -> Status {
  match (@holds(entry), entry.arrivals) {
    (false, _) => :unmasked
    (true, 0) => :masked
    (true, _) => :pending
  }
}

fn PlainTable.lookup(self, message: Message) -> Entry? {
  entry = try @entries.first_where(entry => entry.message == message)
  Entry { target: entry.target, status: @status(entry) }
}

fn PlainTable.has_own_mask(self, message: Message) -> Bool? {
  @entries.first_where(entry => entry.message == message)?.is_masked
}

fn PlainTable.device_count(self) -> Size {
  Set.of(@entries.map(entry => entry.message.device)).union(@masked_devices).size
}

// The entries are kept in the order in which they were added.
fn PlainTable.list(self, device: u32) -> List<ListedEntry> {
  @entries.filter(entry => entry.message.device == device).map(entry => ListedEntry {
    data: entry.message.data,
    target: entry.target,
    status: @status(entry),
    has_own_mask: entry.is_masked,
  })
}

fn PlainTable.apply(edit self, message: Message, action: Action) -> Answer {
  at = @entries.find_where(entry => entry.message == message)
    else return @apply_without_entry(message, action)

  match action {
    :add(_, _) => return :duplicate(message)
    :remove => {
      entry = @lookup(message)
      @entries.remove(at)
      return :removed(entry)
    }
    :receive if @holds(@entries[at]) => {
      @entries[at].arrivals += 1
      return :received(:held)
    }
    :receive => {
      @delivered.push(@entries[at].target)
      return :received(:delivered)
    }
    :mask => @entries[at].is_masked = true
    :unmask => {
      @entries[at].is_masked = false
      @deliver_owed()
    }
    :retarget(target) => @entries[at].target = target
    :change_data(data) => {
      changed = Message { ..message, data }
      if changed != message and @lookup(changed) is not none { return :duplicate(changed) }
      @entries[at].message = changed
    }
    :device(whole) => return @apply_to_device(message.device, whole)
  }

  :done
}

fn PlainTable.apply_without_entry(edit self, message: Message, action: Action) -> Answer {
  match action {
    :add(target, is_masked) => {
      @entries.push(PlainEntry { message, target, is_masked })
      :done
    }
    :remove => :removed(none)
    :receive => {
      if @faults < full_count { @faults += 1 }
      :received(:fault)
    }
    :mask | :unmask | :retarget(_) | :change_data(_) => :no_entry(message)
    :device(whole) => @apply_to_device(message.device, whole)
  }
}

fn PlainTable.apply_to_device(edit self, device: u32, action: DeviceAction) -> Answer {
  match action {
    :mask => @masked_devices.add(device)
    :unmask => {
      @masked_devices.swap_remove(device)
      @deliver_owed()
    }
    :unplug => {
      dropped = @entries.count(entry => entry.message.device == device and entry.arrivals > 0)
      @entries.retain(entry => entry.message.device != device)
      @masked_devices.swap_remove(device)
      return :unplugged(dropped)
    }
  }

  :done
}

// Delivers once for each entry that had arrivals, and that no mask holds any more.
fn PlainTable.deliver_owed(edit self) {
  for at in 0..@entries.size {
    if @entries[at].arrivals > 0 and not @holds(@entries[at]) {
      @delivered.push(@entries[at].target)
      @entries[at].arrivals = 0
    }
  }
}

fn apply(
  edit irqs: Table,
  message: Message,
  action: Action,
  edit delivered: List<Target>,
) -> Answer {
  match action {
    :add(target, is_masked) => irqs.add(message, target, is_masked) catch e {
      return :duplicate(e.message)
    }
    :remove => return :removed(irqs.remove(message))
    :receive => return :received(irqs.receive(message, target => delivered.push(target)))
    :mask => irqs.mask(message) catch e { return :no_entry(e.message) }
    :unmask => irqs.unmask(message, target => delivered.push(target)) catch e {
      return :no_entry(e.message)
    }
    :retarget(target) => irqs.retarget(message, target) catch e { return :no_entry(e.message) }
    :change_data(data) => irqs.change_data(message, data) catch e {
      return match e {
        NoEntry(refusal) => :no_entry(refusal.message)
        DuplicateEntry(refusal) => :duplicate(refusal.message)
      }
    }
    :device(:mask) => irqs.mask_device(message.device)
    :device(:unmask) => irqs.unmask_device(message.device, target => delivered.push(target))
    :device(:unplug) => return :unplugged(irqs.unplug(message.device))
  }

  :done
}

// Compares all that can be asked about a message and its device.
fn expect_same_answers(irqs: Table, plain: PlainTable, message: Message) {
  expect irqs.lookup(message) == plain.lookup(message)
  expect irqs.has_own_mask(message) == plain.has_own_mask(message)
  expect irqs.is_device_masked(message.device) == plain.masked_devices.has(message.device)

  listed = list(irqs, message.device)
  expect listed == plain.list(message.device) and irqs.device_size(message.device) == listed.size
}

fn expect_agreement(secret: [u8; 16], steps: [(Message, Action)], faults: u64 = 0) {
  var irqs = table_with_faults(secret, faults), plain = PlainTable { faults }
  var delivered = List<Target>()
  for (message, action) in steps {
    expect apply(edit irqs, message, action, edit delivered) == plain.apply(message, action)
    expect delivered == plain.delivered
    expect_same_answers(irqs, plain, message)
    if action is :change_data(data) {
      expect_same_answers(irqs, plain, Message { ..message, data })
    }

    expect irqs.size() == plain.entries.size and irqs.faults == plain.faults
    expect irqs.device_count() == plain.device_count()
  }

  for (message, _) in steps { expect_same_answers(irqs, plain, message) }
  expect irqs.close() == plain.entries.count(entry => entry.arrivals > 0)
}

// With so few messages, most steps meet an entry that an earlier step changed.
type Small = u32 where it < 2

// Makes a change of data stay among those messages too.
fn among_few(action: Action) -> Action {
  if action is :change_data(data) { :change_data(data % 2) } else { action }
}

test "it agrees on a few messages" (secret: [u8; 16], steps: List<(Small, Small, Action)>) {
  expect_agreement(
    secret,
    steps.map(((device, data, action)) => (Message { device, data }, among_few(action))),
    faults: each(0, full_count - 2, full_count),
  )
}

test "it agrees on any one message" (secret: [u8; 16], message: Message, actions: List<Action>) {
  expect_agreement(secret, actions.map(action => (message, action)))
}

test "it agrees on a long run, in which the table grows" (secret: [u8; 16], seed: u64) {
  var rng = random.new(seed), steps = List<(Message, Action)>()
  for step in 0..1500 {
    message = Message { device: u32(rng.below(4)), data: u32(rng.below(20)) }
    target = Target { destination: u32(step), vector: u32(rng.below(256)) }
    action: Action = match rng.below(13) {
      0 => :add(target, false)
      1 => :add(target, true)
      2 => :remove
      3 | 4 => :mask
      5 => :unmask
      6 => :retarget(target)
      7 => :device(:mask)
      8 => :device(if rng.below(10) == 0 { :unplug } else { :unmask })
      9 | 10 => :change_data(u32(rng.below(20)))
      else => :receive
    }

    steps.push((message, action))
  }

  expect_agreement(secret, steps)
}
