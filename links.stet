// Keeps each device's entries in a doubly linked list, as they come, go and change their data.
part of remap

// The panics that say this are proved to be out of reach.
const broken_link = "a device's list has an entry that isn't stored"

// Puts an entry that has just been stored at the end of its device's list.
fn link(edit entries: HashTable<StoredEntry>, edit device: Device, message: Message) {
  proved require entries.is_valid() and device.size <= 1 << 32
  proved require device.size == 0
    or contents(entries, Message { ..message, data: device.newest }) is not none

  claim never panics

  claim has_same_shape(entries, old entries) and is_appended(device, old device, message.data)
  claim every other: Message {
    contents(entries, other) == after_link(contents(old entries, other), other, old device, message)
  }

  if device.size == 0 {
    device.oldest = message.data
  } else {
    edit neighbor =
      entries.get(Message { ..message, data: device.newest }.key()) else panic(broken_link)
    neighbor.newer = message.data
    prove entries.layout() == (old entries).layout()
  }

  device.newest = message.data
  device.size += 1
  device.order = proof_only(device.order + [message.data])
}

// Mends a device's list where an entry was, between its two neighbors. They're linked to the data
// that replaces it, or if there's none, to each other.
fn relink(
  edit entries: HashTable<StoredEntry>,
  edit device: Device,
  message: Message,
  older: u32,
  newer: u32,
  replacement: u32?,
) {
  proved require entries.is_valid() and device.size > 0
  proved require message.data == device.oldest
    or contents(entries, Message { ..message, data: older }) is not none
  proved require message.data == device.newest
    or contents(entries, Message { ..message, data: newer }) is not none

  claim never panics

  claim has_same_shape(entries, old entries)
    and is_relinked(device, old device, message.data, older, newer, replacement)
  claim every other: Message {
    found = contents(old entries, other)
    contents(entries, other)
      == after_relink(found, other, old device, message, older, newer, replacement)
  }

  if message.data == device.oldest {
    device.oldest = replacement else newer
  } else {
    edit neighbor = entries.get(Message { ..message, data: older }.key()) else panic(broken_link)
    neighbor.newer = replacement else newer
    prove entries.layout() == (old entries).layout()
  }

  spec earlier = entries
  if message.data == device.newest {
    device.newest = replacement else older
  } else {
    edit neighbor = entries.get(Message { ..message, data: newer }.key()) else panic(broken_link)
    neighbor.older = replacement else older
    prove entries.layout() == earlier.layout()
  }

  if replacement is some(data) {
    device.order = proof_only(replaced(device.order, message.data, data))
  } else {
    device.size -= 1
    device.order = proof_only(without(device.order, message.data))
  }
}
