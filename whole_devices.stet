// The calls on a whole device.
part of remap

// Holds the messages of all a device's entries, including those added later, until the device is
// unmasked. It may allocate.
pub fn Table.mask_device(edit self, device: u32) {
  claim never panics

  claim @is_device_masked(device)
  claim every data: u32 {
    message = Message { device, data }
    entry = (old self).lookup(message)
    @has_own_mask(message) == (old self).has_own_mask(message)
      and @lookup(message)
        == if entry?.status == :unmasked { with_status(entry, :masked) } else { entry }
  }

  claim @agrees_except_device(device, old self) and @faults == old @faults

  record = @devices.get(device)
  prove is_list(@entries, device, record)
  if record.is_masked { return }
  @devices.overwrite_or_insert(device, Device { ..record, is_masked: true })
  var data = record.oldest
  for done in 0..record.size {
    invariant done == record.size or data == record.order[done]
    invariant has_walked(@entries, old @entries, device, record, done, :mask)

    spec earlier = @entries
    proof following(old @entries, device, record, done)
    prove contents(@entries, Message { device, data })
      == contents(old @entries, Message { device, data })
    edit stored = @entries.get(Message { device, data }.key()) else panic(broken_link)
    stored.has_device_mask = true
    data = stored.links.newer
    prove @entries.layout() == earlier.layout()
    proof walking_on(old @entries, earlier, @entries, device, record, done, :mask)
  }

  proof ending_a_walk(old @entries, @entries, device, record, @devices.record(device), :mask)
  proof changing_a_device(old @entries, @entries, old @devices, @devices, device)
}

// Clears a device's mask, and calls inject once for each of its pending entries whose own mask is
// clear, oldest first.
pub fn Table.unmask_device(edit self, device: u32, inject: fn(Target)) {
  spec owed = (old self).released(device, (old self).order(device))

  claim never allocates
  claim never frees
  claim terminates

  claim deliver.calls.size == owed.size
  claim before deliver(target, _) { owed.get(deliver.calls.size) == target }
  claim not @is_device_masked(device)
  claim every data: u32 {
    message = Message { device, data }
    entry = (old self).lookup(message)
    @has_own_mask(message) == (old self).has_own_mask(message)
      and @lookup(message)
        == if @has_own_mask(message) == true { entry } else { with_status(entry, :unmasked) }
  }

  claim @agrees_except_device(device, old self) and @faults == old @faults

  record = @devices.get(device)
  prove is_list(@entries, device, record)
  prove if not record.is_masked { @released(device, record.order) == [] } by {
    nothing_is_released(self, device)
  }

  if not record.is_masked { return }
  @devices.overwrite_or_forget(device, Device { ..record, is_masked: false })
  var data = record.oldest
  for done in 0..record.size {
    invariant done == record.size or data == record.order[done]
    invariant has_walked(@entries, old @entries, device, record, done, :unmask)
    invariant deliver.calls.size == (old self).released(device, record.order[..done]).size

    spec earlier = @entries
    proof following(old @entries, device, record, done)
    prove contents(@entries, Message { device, data })
      == contents(old @entries, Message { device, data })
    proof releasing_next(old self, device, done)
    data = clear_device_mask(edit @entries, Message { device, data }, inject)
    proof walking_on(old @entries, earlier, @entries, device, record, done, :unmask)
  }

  proof ending_a_walk(old @entries, @entries, device, record, @devices.record(device), :unmask)
  proof changing_a_device(old @entries, @entries, old @devices, @devices, device)
}

// Removes a device's entries and clears its mask, and returns how many pending messages that
// dropped.
pub fn Table.unplug(edit self, device: u32) -> Size {
  claim never panics
  claim terminates

  claim result
    == (old self).order(device).count(data => (old self).is_pending(Message { device, data }))
  claim not @is_device_masked(device) and @order(device) == []
  claim every data: u32 { @lookup(Message { device, data }) is none }
  claim @size() == (old self).size() - (old self).device_size(device)
  claim @agrees_except_device(device, old self) and @faults == old @faults

  record = @devices.get(device)
  prove is_list(@entries, device, record)
  @devices.forget(device)
  var data = record.oldest, dropped = 0
  for done in 0..record.size {
    invariant @entries.is_valid() and @entries.size == old @entries.size - done
    invariant done == record.size or data == record.order[done]
    invariant has_walked(@entries, old @entries, device, record, done, :unplug)
    invariant dropped
      == record.order[..done].count(held => (old self).is_pending(Message { device, data: held }))

    spec earlier = @entries
    proof following(old @entries, device, record, done)
    prove contents(@entries, Message { device, data })
      == contents(old @entries, Message { device, data })
    stored = @entries.remove(Message { device, data }.key()) else panic(broken_link)
    proof walking_on(old @entries, earlier, @entries, device, record, done, :unplug)
    data = stored.links.newer
    if stored.discard().status is :pending { dropped += 1 }
  }

  proof ending_a_walk(old @entries, @entries, device, record, Device {}, :unplug)
  proof changing_a_device(old @entries, @entries, old @devices, @devices, device)
  dropped
}

pub fn Table.is_device_masked(self, device: u32) -> Bool {
  claim never allocates
  claim never frees
  claim never panics
  claim terminates

  @devices.get(device).is_masked
}

// How many entries a device has.
pub fn Table.device_size(self, device: u32) -> Size {
  claim never allocates
  claim never frees
  claim never panics
  claim terminates

  claim result == @order(device).size

  @devices.get(device).size
}

// How many devices have entries or are masked. Each takes memory, even if it has no entries.
pub fn Table.device_count(self) -> Size {
  claim never allocates
  claim never frees
  claim never panics
  claim terminates

  claim result == count_numbers(device => @device_size(device) > 0 or @is_device_masked(device))

  @devices.count()
}

// Calls visit with each of a device's entries, oldest first.
pub fn Table.list_device(self, device: u32, visit: fn(ListedEntry)) {
  claim never allocates
  claim never frees
  claim terminates

  claim show.calls.size == @order(device).size
  claim before show(entry, _) {
    message = Message { device, data: entry.data }
    @order(device).get(show.calls.size) == entry.data
      and @lookup(message) == Entry { target: entry.target, status: entry.status }
      and @has_own_mask(message) == entry.has_own_mask
  }

  record = @devices.get(device)
  var data = record.oldest
  for done in 0..record.size {
    invariant done == record.size or data == record.order[done]

    proof following(@entries, device, record, done)
    stored = @entries.get(Message { device, data }.key()) else panic(broken_link)
    Entry { target, status } = stored.snapshot()
    show(ListedEntry { data, target, status, has_own_mask: stored.has_own_mask }, visit)
    data = stored.links.newer
  }
}

// Clears an entry's copy of its device's mask, and returns the data of the next entry in the list.
// It's apart from unmask_device to keep that proof short, since each importer makes it again.
fn clear_device_mask(
  edit entries: HashTable<StoredEntry>,
  message: Message,
  inject: fn(Target),
) -> u32 {
  spec was = contents(old entries, message)

  proved require entries.is_valid() and contents(entries, message) is not none

  claim has_same_shape(entries, old entries) and entries.agrees_except(key_of(message), old entries)
  claim contents(entries, message) == with_device_mask(was, false) and result == was?.newer
  claim deliver.calls.size == Int(was?.is_pending == true and was?.has_own_mask == false)
  claim before deliver(target, _) {
    target == was?.target
      and deliver.calls.size == 0
      and was?.is_pending == true
      and was?.has_own_mask == false
  }

  edit stored = entries.get(message.key()) else panic(broken_link)
  stored.set_masks(own: stored.has_own_mask, device: false, inject)
  newer = stored.links.newer
  prove entries.layout() == (old entries).layout()
  newer
}

// Every entry that's listed goes through here, so that the claims can count them.
fn show(entry: ListedEntry, visit: fn(ListedEntry)) { visit(entry) }
