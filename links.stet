// Keeps each device's entries in a doubly linked list, as they come, go and change their data.
part of remap

// The data of an entry's neighbors. A link past either end of the list means nothing, and isn't an
// optional because that would make every slot 8 bytes larger.
data Links { older: u32 = 0, newer: u32 = 0 }

// The panics that say this are proved to be out of reach.
const broken_link = "a device's list has an entry that isn't stored"

// Puts an entry that has just been stored at the end of its device's list.
fn link(edit entries: HashTable<StoredEntry>, edit device: Device, message: Message) {
  proved require entries.is_valid() and device.size <= 1 << 32
  proved require device.size == 0
    or contents(entries, Message { ..message, data: device.newest }) is not none

  claim never panics

  claim has_same_shape(entries, old entries) and is_appended(device, old device, message.data)
  claim every other: Message {
    contents(entries, other) == after_link(contents(old entries, other), other, old device, message)
  }

  if device.size == 0 {
    device.oldest = message.data
  } else {
    edit neighbor =
      entries.get(Message { ..message, data: device.newest }.key()) else panic(broken_link)
    neighbor.links.newer = message.data
    prove entries.layout() == (old entries).layout()
  }

  device.newest = message.data
  device.size += 1
  device.order = proof_only(device.order + [message.data])
}

// Links the two neighbors of an entry that has just left the table to each other.
fn unlink(
  edit entries: HashTable<StoredEntry>,
  edit devices: Devices,
  message: Message,
  gone: StoredEntry,
) {
  spec was = (old devices).record(message.device)

  proved require entries.is_valid() and has_gap(entries, devices, message, gone.contents())

  claim never panics

  claim has_same_shape(entries, old entries) and are_lists(entries, devices)
  claim every other: Message {
    is_alike(contents(entries, other), contents(old entries, other))
  }

  claim is_reordered(devices, old devices, message.device, without(was.order, message.data))

  var device = devices.get(message.device)
  redirect(edit entries, edit device, message, gone.links, to: gone.links)
  device.size -= 1
  device.order = proof_only(without(device.order, message.data))
  devices.overwrite_or_forget(message.device, device)
  proof changing_a_device(old entries, entries, old devices, devices, message.device)
}

// Stores an entry that has just left the table under new data, between the same two neighbors.
fn relink(
  edit entries: HashTable<StoredEntry>,
  edit devices: Devices,
  message: Message,
  take stored: StoredEntry,
  data: u32,
) {
  spec was = (old devices).record(message.device)
  spec changed = Message { ..message, data }

  proved require entries.is_valid() and has_gap(entries, devices, message, stored.contents())
  proved require data != message.data and contents(entries, Message { ..message, data }) is none

  claim never panics

  claim entries.is_valid() and entries.size == old entries.size + 1 and are_lists(entries, devices)
  claim descends_from(entries.current_secret(), (old entries).current_secret())
  claim contents(entries, changed) == (old stored).contents()
  claim every other: Message {
    other == changed or is_alike(contents(entries, other), contents(old entries, other))
  }

  claim is_reordered(devices, old devices, message.device, replaced(was.order, message.data, data))

  var device = devices.get(message.device)
  proof keeping_ranks(device, message.data, data)
  redirect(edit entries, edit device, message, stored.links, to: Links { older: data, newer: data })
  spec redirected = entries
  entries.insert(Message { ..message, data }.key(), stored)
  proof changing_one(redirected, entries, changed)
  device.order = proof_only(replaced(device.order, message.data, data))

  // These two steps keep the proof quick, and each importer makes it again.
  prove has_true_order(device) and is_in_place(contents(entries, changed), device, data)
  prove is_list(entries, message.device, device)
  devices.overwrite_or_forget(message.device, device)
  proof changing_a_device(old entries, entries, old devices, devices, message.device)
}

// Changes the two links that lead to an entry that's gone. The one from its older neighbor, or from
// that end of the list, becomes `to.newer`, and the one from the other side becomes `to.older`.
fn redirect(
  edit entries: HashTable<StoredEntry>,
  edit device: Device,
  message: Message,
  neighbors: Links,
  to: Links,
) {
  proved require entries.is_valid()
  proved require message.data == device.oldest
    or contents(entries, Message { ..message, data: neighbors.older }) is not none
  proved require message.data == device.newest
    or contents(entries, Message { ..message, data: neighbors.newer }) is not none

  claim never panics

  claim has_same_shape(entries, old entries) and is_redirected(device, old device, message.data, to)
  claim every other: Message {
    contents(entries, other)
      == after_redirect(contents(old entries, other), other, old device, message, neighbors, to)
  }

  if message.data == device.oldest {
    device.oldest = to.newer
  } else {
    edit older =
      entries.get(Message { ..message, data: neighbors.older }.key()) else panic(broken_link)
    older.links.newer = to.newer
    prove entries.layout() == (old entries).layout()
  }

  spec earlier = entries
  if message.data == device.newest {
    device.newest = to.older
  } else {
    edit newer =
      entries.get(Message { ..message, data: neighbors.newer }.key()) else panic(broken_link)
    newer.links.older = to.older
    prove entries.layout() == earlier.layout()
  }
}
