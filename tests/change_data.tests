// Changing an entry's data in place.
import remap { DuplicateEntry, Entry, NoEntry }
import ./helpers { list, listed, message, send, to, unmask, unmask_device, with_table }

test "an entry takes messages with its new data, and its old data is a fault" {
  with_table((edit irqs) => {
    irqs.add(message(1, 7), to(0, 65))
    irqs.change_data(message(1, 7), 9)
    expect send(edit irqs, message(1, 9)) == (:delivered, [to(0, 65)])
    expect send(edit irqs, message(1, 7)) == (:fault, [])
    expect irqs.size() == 1 and irqs.faults == 1
  })
}

test "a message that was held before a change of data is delivered once, under the new data" {
  with_table((edit irqs) => {
    irqs.add(message(1, 7), to(0, 65), is_masked: true)
    for _ in 0..2 { expect send(edit irqs, message(1, 7)) == (:held, []) }
    irqs.change_data(message(1, 7), 9)
    expect irqs.lookup(message(1, 9)) == Entry { target: to(0, 65), status: :pending }
    expect irqs.has_own_mask(message(1, 9)) == true
    irqs.retarget(message(1, 9), to(2, 80))
    expect unmask(edit irqs, message(1, 7)) fails NoEntry { message: message(1, 7) }
    expect unmask(edit irqs, message(1, 9)) == [to(2, 80)]
    expect unmask(edit irqs, message(1, 9)) == []
  })
}

test "a masked device's entries keep their order and their messages when their data changes" {
  with_table((edit irqs) => {
    irqs.add(message(1, 5), to(0, 65))
    irqs.add(message(1, 3), to(1, 66))
    irqs.add(message(1, 8), to(2, 67))
    irqs.mask_device(1)
    for data in [8, 3, 5] { expect send(edit irqs, message(1, u32(data))) == (:held, []) }
    irqs.change_data(message(1, 3), 4_294_967_295)
    irqs.change_data(message(1, 5), 0)
    irqs.change_data(message(1, 8), 1)
    expect list(irqs, 1) == [
      listed(0, to(0, 65), :pending),
      listed(4_294_967_295, to(1, 66), :pending),
      listed(1, to(2, 67), :pending),
    ]

    expect unmask_device(edit irqs, 1) == [to(0, 65), to(1, 66), to(2, 67)]
  })
}

test "giving an entry the data that it has changes nothing, and a message with none is refused" {
  with_table(dropped_at_close: 1, (edit irqs) => {
    irqs.add(message(1, 7), to(0, 65), is_masked: true)
    expect send(edit irqs, message(1, 7)) == (:held, [])
    irqs.change_data(message(1, 7), 7)
    for data in [8, 6, 7] {
      expect irqs.change_data(message(1, 6), u32(data)) fails NoEntry { message: message(1, 6) }
    }

    expect list(irqs, 1) == [listed(7, to(0, 65), :pending, has_own_mask: true)]
    expect irqs.size() == 1 and irqs.faults == 0
  })
}

test "an entry's old data can be added again, as a new entry" {
  with_table((edit irqs) => {
    irqs.add(message(1, 7), to(0, 65), is_masked: true)
    expect send(edit irqs, message(1, 7)) == (:held, [])
    irqs.change_data(message(1, 7), 9)
    irqs.add(message(1, 7), to(1, 66))
    expect list(irqs, 1)
      == [listed(9, to(0, 65), :pending, has_own_mask: true), listed(7, to(1, 66), :unmasked)]
    expect irqs.unplug(1) == 1 and irqs.size() == 0
  })
}

test "data that another of the device's entries has is refused, and both keep their messages" {
  device: u32 = 4_294_967_294
  taken: u32 = 2_147_549_699
  with_table((edit irqs) => {
    irqs.add(message(device, 7), to(0, 65))
    irqs.add(message(device, taken), to(1, 66))
    irqs.mask_device(device)
    for data in [7, taken] { expect send(edit irqs, message(device, data)) == (:held, []) }
    expect irqs.change_data(message(device, 7), taken) fails DuplicateEntry {
      message: message(device, taken),
    }

    expect list(irqs, device)
      == [listed(7, to(0, 65), :pending), listed(taken, to(1, 66), :pending)]
    expect unmask_device(edit irqs, device) == [to(0, 65), to(1, 66)] and irqs.faults == 0
  })
}

test "after a refused change of data, each entry still delivers to its own target" {
  with_table((edit irqs) => {
    irqs.add(message(1, 7), to(0, 64), is_masked: true)
    irqs.add(message(1, 8), to(1, 66))
    expect send(edit irqs, message(1, 7)) == (:held, [])
    expect irqs.change_data(message(1, 7), 8) fails DuplicateEntry { message: message(1, 8) }
    expect send(edit irqs, message(1, 8)) == (:delivered, [to(1, 66)])
    expect unmask(edit irqs, message(1, 7)) == [to(0, 64)]
    expect unmask(edit irqs, message(1, 7)) == []
  })
}

test "two entries swap their data by way of unused data, and a held message stays with its entry" {
  with_table((edit irqs) => {
    irqs.add(message(1, 7), to(0, 64), is_masked: true)
    irqs.add(message(1, 8), to(1, 66), is_masked: true)
    expect send(edit irqs, message(1, 7)) == (:held, [])
    irqs.change_data(message(1, 7), 99)
    irqs.change_data(message(1, 8), 7)
    irqs.change_data(message(1, 99), 8)
    expect list(irqs, 1) == [
      listed(8, to(0, 64), :pending, has_own_mask: true),
      listed(7, to(1, 66), :masked, has_own_mask: true),
    ]

    expect unmask(edit irqs, message(1, 7)) == []
    expect unmask(edit irqs, message(1, 8)) == [to(0, 64)]
  })
}

test "data that another device has is allowed, and that device's entries stay" {
  with_table((edit irqs) => {
    irqs.add(message(1, 7), to(0, 65))
    irqs.add(message(2, 7), to(1, 66))
    irqs.add(message(2, 9), to(2, 67))
    irqs.change_data(message(1, 7), 9)
    expect list(irqs, 1) == [listed(9, to(0, 65), :unmasked)]
    expect list(irqs, 2) == [listed(7, to(1, 66), :unmasked), listed(9, to(2, 67), :unmasked)]
  })
}

// A link past the end of a list holds data that's stale, or 0, and an entry may be given that data.
test "the order survives any two changes of data, and then a removal and an add" {
  with_table((edit irqs) => {
    var order: List<u32> = [2, 3, 1]
    for data in order { irqs.add(message(1, data), to(0, 65)) }
    var unused: u32 = 0
    for _ in 0..2 {
      at = each(0..3)
      irqs.change_data(message(1, order[at]), unused)
      swap(edit order[at], edit unused)
      expect list(irqs, 1).map(entry => entry.data) == order
    }

    _ = irqs.remove(message(1, order.remove(each(0..3))))
    irqs.add(message(1, unused), to(0, 65))
    expect list(irqs, 1).map(entry => entry.data) == order + [unused]
  })
}
