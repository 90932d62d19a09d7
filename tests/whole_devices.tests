// The calls that take a device's number.
import remap { DuplicateEntry, Entry, NoEntry, Table }
import ./helpers { list, listed, message, send, to, unmask, unmask_device, with_table }

test "unmasking a device delivers what only its mask held, oldest first" {
  with_table((edit irqs) => {
    irqs.add(message(1, 7), to(0, 65))
    irqs.add(message(1, 3), to(1, 66))
    irqs.add(message(1, 5), to(2, 67), is_masked: true)
    irqs.add(message(2, 7), to(3, 68))
    for _ in 0..2 { irqs.mask_device(1) }
    for data in [3, 3, 5, 7] { expect send(edit irqs, message(1, u32(data))) == (:held, []) }
    expect send(edit irqs, message(2, 7)) == (:delivered, [to(3, 68)])
    expect unmask_device(edit irqs, 1) == [to(0, 65), to(1, 66)]
    expect unmask_device(edit irqs, 1) == []
    expect irqs.lookup(message(1, 5))?.status == :pending
    expect unmask(edit irqs, message(1, 5)) == [to(2, 67)]
  })
}

test "an entry that's unmasked while its device is masked keeps its message for the device" {
  with_table((edit irqs) => {
    irqs.add(message(1, 1), to(0, 65), is_masked: true)
    expect send(edit irqs, message(1, 1)) == (:held, [])
    irqs.mask_device(1)
    expect unmask(edit irqs, message(1, 1)) == []
    expect irqs.lookup(message(1, 1))?.status == :pending
    expect irqs.has_own_mask(message(1, 1)) == false
    irqs.retarget(message(1, 1), to(2, 80))
    expect send(edit irqs, message(1, 1)) == (:held, [])
    expect unmask_device(edit irqs, 1) == [to(2, 80)]
    expect irqs.lookup(message(1, 1))?.status == :unmasked
  })
}

test "an entry that's masked while its device is keeps its message after the device is unmasked" {
  with_table((edit irqs) => {
    irqs.add(message(1, 1), to(0, 65))
    irqs.mask_device(1)
    expect send(edit irqs, message(1, 1)) == (:held, [])
    irqs.mask(message(1, 1))
    expect unmask_device(edit irqs, 1) == []
    expect irqs.lookup(message(1, 1))?.status == :pending
    expect irqs.has_own_mask(message(1, 1)) == true
    expect unmask(edit irqs, message(1, 1)) == [to(0, 65)]
  })
}

test "a device's mask needs no entries, covers later ones, and outlasts them" {
  device: u32 = 4_294_967_295
  with_table((edit irqs) => {
    irqs.mask_device(device)
    expect irqs.size() == 0
    expect send(edit irqs, message(device, 0)) == (:fault, [])
    irqs.add(message(device, 0), to(1, 70))
    expect irqs.lookup(message(device, 0))?.status == :masked
    expect irqs.has_own_mask(message(device, 0)) == false
    expect send(edit irqs, message(device, 0)) == (:held, [])
    expect irqs.remove(message(device, 0)) == Entry { target: to(1, 70), status: :pending }
    expect irqs.is_device_masked(device) and irqs.device_size(device) == 0
    irqs.add(message(device, 0), to(1, 70))
    expect unmask_device(edit irqs, device) == []
    expect send(edit irqs, message(device, 0)) == (:delivered, [to(1, 70)])
    expect irqs.faults == 1
  })
}

test "a device is listed oldest first, and only removing an entry and adding it again moves it" {
  with_table(dropped_at_close: 1, (edit irqs) => {
    irqs.add(message(3, 9), to(0, 65))
    irqs.add(message(3, 2), to(0, 66))
    irqs.add(message(3, 4), to(0, 67), is_masked: true)
    _ = irqs.remove(message(3, 9))
    irqs.add(message(3, 9), to(1, 68))
    expect irqs.add(message(3, 2), to(0, 66)) fails _
    irqs.retarget(message(3, 2), to(5, 90))
    expect send(edit irqs, message(3, 4)) == (:held, [])
    expect irqs.device_size(3) == 3
    expect list(irqs, 3) == [
      listed(2, to(5, 90), :unmasked),
      listed(4, to(0, 67), :pending, has_own_mask: true),
      listed(9, to(1, 68), :unmasked),
    ]

    expect not irqs.is_device_masked(8) and irqs.device_size(8) == 0 and list(irqs, 8) == []
    expect unmask_device(edit irqs, 8) == [] and irqs.unplug(8) == 0
    expect irqs.faults == 0
  })
}

test "unplugging drops one device's entries, mask and pending messages, and no other's" {
  with_table(dropped_at_close: 1, (edit irqs) => {
    irqs.add(message(1, 1), to(0, 65))
    irqs.add(message(1, 2), to(0, 66), is_masked: true)
    irqs.add(message(1, 3), to(0, 67))
    irqs.add(message(2, 1), to(1, 68))
    irqs.mask_device(1)
    irqs.mask_device(2)
    expect send(edit irqs, message(1, 1)) == (:held, [])
      and send(edit irqs, message(1, 2)) == (:held, [])
    expect send(edit irqs, message(2, 1)) == (:held, [])
    expect irqs.unplug(1) == 2
    expect irqs.size() == 1 and not irqs.is_device_masked(1) and irqs.is_device_masked(2)
    expect send(edit irqs, message(1, 3)) == (:fault, [])
    irqs.add(message(1, 1), to(2, 69))
    expect irqs.lookup(message(1, 1))?.status == :unmasked
    expect unmask_device(edit irqs, 1) == []
  })
}

// A link past the end of a list holds data that's stale, or 0, and an entry may have that data.
test "the order survives any three removals, each followed by an add or not" {
  with_table((edit irqs) => {
    var order: List<u32> = [2, 0, 1]
    for data in order { irqs.add(message(1, data), to(0, data)) }
    for _ in 0..3 {
      data = u32(each(0..3))
      _ = irqs.remove(message(1, data))
      order.retain(other => other != data)
      if each(true, false) {
        irqs.add(message(1, data), to(0, data))
        order.push(data)
      }

      expect list(irqs, 1) == order.map(other => listed(other, to(0, other), :unmasked))
    }
  })
}

test "a device is counted once, while it has entries or is masked" {
  last: u32 = 4_294_967_295
  with_table((edit irqs) => {
    expect irqs.device_count() == 0
    irqs.add(message(1, 7), to(0, 65))
    irqs.add(message(1, 8), to(0, 66))
    expect irqs.device_count() == 1
    irqs.mask_device(1)
    expect irqs.device_count() == 1
    for _ in 0..2 { irqs.mask_device(last) }
    expect irqs.device_count() == 2
    for data in [7, 8] { _ = irqs.remove(message(1, u32(data))) }
    expect irqs.device_count() == 2 and irqs.size() == 0
    expect unmask_device(edit irqs, 1) == [] and irqs.device_count() == 1
    expect irqs.unplug(last) == 0 and irqs.device_count() == 0
  })
}

test "a device isn't counted just because a call names it" {
  with_table((edit irqs) => {
    irqs.add(message(1, 7), to(0, 65))
    expect irqs.device_count() == 1
    expect send(edit irqs, message(2, 7)) == (:fault, []) and irqs.device_count() == 1
    expect irqs.retarget(message(3, 7), to(1, 66)) fails NoEntry { message: message(3, 7) }
    expect irqs.device_count() == 1
    expect unmask_device(edit irqs, 4) == [] and irqs.device_count() == 1
    expect irqs.unplug(5) == 0 and irqs.device_count() == 1
    expect list(irqs, 6) == [] and irqs.device_count() == 1
    expect irqs.add(message(1, 7), to(1, 66)) fails DuplicateEntry { message: message(1, 7) }
    expect irqs.device_count() == 1
    irqs.change_data(message(1, 7), 9)
    expect irqs.device_count() == 1
    expect irqs.remove(message(1, 9)) is not none and irqs.device_count() == 0
  })
}

test "a device leaves nothing behind, however it goes" {
  with_table((edit irqs) => {
    irqs.add(message(1, 1), to(0, 65))
    irqs.mask_device(1)
    expect irqs.device_count() == 1
    match each(0..3) {
      0 => _ = irqs.unplug(1)
      1 => {
        _ = irqs.remove(message(1, 1))
        irqs.unmask_device(1, _ => {})
      }
      else => {
        irqs.unmask_device(1, _ => {})
        _ = irqs.remove(message(1, 1))
      }
    }

    expect irqs.device_count() == 0
  })
}

test "unmasking a device delivers once for each entry, even if two have the same target" {
  widest = to(4_294_967_295, 4_294_967_295)
  with_table((edit irqs) => {
    irqs.add(message(1, 7), widest)
    irqs.add(message(1, 8), widest)
    irqs.add(message(1, 9), to(0, 0))
    irqs.mask_device(1)
    for data in [9, 8, 7, 8] { expect send(edit irqs, message(1, u32(data))) == (:held, []) }
    expect unmask_device(edit irqs, 1) == [widest, widest, to(0, 0)]
  })
}

test "closing a table counts each pending entry once, whichever masks hold it" {
  with_table(dropped_at_close: 3, (edit irqs) => {
    irqs.mask_device(1)
    irqs.add(message(1, 1), to(0, 65))
    irqs.add(message(1, 2), to(0, 66), is_masked: true)
    irqs.add(message(1, 3), to(0, 67))
    irqs.add(message(2, 1), to(1, 68), is_masked: true)
    for sent in [message(1, 1), message(1, 2), message(2, 1)] {
      for _ in 0..2 { expect send(edit irqs, sent) == (:held, []) }
    }
  })
}

test "a device that's renumbered from its listing keeps its own masks, but no pending message" {
  with_table((edit irqs) => {
    irqs.add(message(1, 5), to(0, 65))
    irqs.add(message(1, 3), to(1, 66), is_masked: true)
    expect send(edit irqs, message(1, 3)) == (:held, [])
    for entry in list(irqs, 1) {
      irqs.add(message(2, entry.data), entry.target, is_masked: entry.has_own_mask)
    }

    expect irqs.device_count() == 2
    expect irqs.unplug(1) == 1 and irqs.size() == 2 and irqs.device_count() == 1
    expect list(irqs, 2)
      == [listed(5, to(0, 65), :unmasked), listed(3, to(1, 66), :masked, has_own_mask: true)]
    expect unmask(edit irqs, message(2, 3)) == []
  })
}

test "a thousand masked devices each deliver or drop their own message" {
  devices = List.filled_by(1000, n => u32(n))
  with_table((edit irqs) => {
    for device in devices {
      irqs.mask_device(device)
      irqs.add(message(device, 7), to(device, 64))
      expect send(edit irqs, message(device, 7)) == (:held, [])
    }

    for device in devices {
      if device % 2 == 0 {
        expect unmask_device(edit irqs, device) == [to(device, 64)]
      } else {
        expect irqs.unplug(device) == 1
      }
    }

    expect irqs.size() == 500 and irqs.device_count() == 500
  })
}

// Masks device 1, adds its data from 99 down to 0, and sends each from 0 up to 99.
fn hold_a_hundred(edit irqs: Table) {
  irqs.mask_device(1)
  for n in reverse 0..100 { irqs.add(message(1, u32(n)), to(0, u32(n))) }
  for n in 0..100 { expect send(edit irqs, message(1, u32(n))) == (:held, []) }
}

test "tables with different secrets deliver in the same order, and share nothing" {
  var one = Table.new([0; 16]), other = Table.new([255; 16])
  hold_a_hundred(edit one) catch e { panic("{e}") }
  hold_a_hundred(edit other) catch e { panic("{e}") }
  oldest_first = List.filled_by(100, n => to(0, u32(99 - n)))
  expect unmask_device(edit one, 1) == oldest_first
  expect list(other, 1).count(entry => entry.status is :pending) == 100
  expect unmask_device(edit other, 1) == oldest_first
  expect one.close() == 0
  expect other.close() == 0
}
