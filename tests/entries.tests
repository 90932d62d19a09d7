// The calls that take one message, apart from change_data.
import remap { DuplicateEntry, Entry, Message, NoEntry, Table, Target }
import ./helpers { secret, send, to, unmask, with_table }

const disk = Message { device: 0x0100, data: 1 }
const network = Message { device: 0x0200, data: 1 }
const first = Target { destination: 0, vector: 0x41 }
const second = Target { destination: 3, vector: 0x52 }

test "two devices that write the same data each reach their own target" {
  with_table((edit irqs) => {
    irqs.add(disk, first)
    irqs.add(network, second)
    expect send(edit irqs, disk) == (:delivered, [first])
    expect send(edit irqs, network) == (:delivered, [second])
    expect irqs.size() == 2 and irqs.faults == 0
  })
}

test "a message that matches no entry is a fault, and goes nowhere" {
  with_table((edit irqs) => {
    irqs.add(disk, first)
    expect send(edit irqs, network) == (:fault, [])
    expect send(edit irqs, Message { ..disk, data: 2 }) == (:fault, [])
    expect send(edit irqs, Message { device: disk.data, data: disk.device }) == (:fault, [])
    expect irqs.lookup(network) is none
    expect irqs.faults == 3
  })
}

test "a fault isn't held for an entry that's added later, and outlasts its device" {
  zero = Message { device: 0, data: 0 }
  with_table((edit irqs) => {
    expect send(edit irqs, zero) == (:fault, [])
    irqs.add(zero, to(2, 80), is_masked: true)
    expect unmask(edit irqs, zero) == []
    expect send(edit irqs, zero) == (:delivered, [to(2, 80)])
    expect irqs.unplug(0) == 0 and irqs.faults == 1
    expect send(edit irqs, zero) == (:fault, []) and irqs.faults == 2
  })
}

test "every bit of the device and the data tells entries apart" {
  var messages: List<Message> = [
    Message { device: 0, data: 0 },
    Message { device: 0xffff_ffff, data: 0xffff_ffff },
  ]
  for bit in 0..32 {
    messages.push(Message { device: u32(1 << bit), data: 0 })
    messages.push(Message { device: 0, data: u32(1 << bit) })
  }

  with_table((edit irqs) => {
    for message in messages { irqs.add(message, echo(message)) }
    for message in messages {
      expect send(edit irqs, message) == (:delivered, [echo(message)])
    }
  })
}

// A target that shows which message it belongs to.
fn echo(message: Message) -> Target { Target { destination: message.device, vector: message.data } }

test "a second entry for a message is refused, and the first one stays" {
  with_table((edit irqs) => {
    irqs.add(disk, first)
    expect irqs.add(disk, second) fails DuplicateEntry { message: disk }
    expect send(edit irqs, disk) == (:delivered, [first]) and irqs.size() == 1
  })
}

expect "{DuplicateEntry { message: disk }}" == "device 256 already has an entry for data 1"

test "a message whose entry was removed is a fault" {
  with_table((edit irqs) => {
    irqs.add(disk, first)
    irqs.add(network, second)
    expect irqs.remove(disk) is not none and irqs.remove(disk) is none
    expect send(edit irqs, disk) == (:fault, [])
      and send(edit irqs, network) == (:delivered, [second])
    expect irqs.size() == 1 and irqs.faults == 1
  })
}

test "unmasking delivers once, however many messages arrived" {
  count = each(0, 1, 2, 300)
  with_table((edit irqs) => {
    irqs.add(disk, first)
    irqs.mask(disk)
    for _ in 0..count { expect send(edit irqs, disk) == (:held, []) }
    expect unmask(edit irqs, disk) == if count == 0 { [] } else { [first] }
    expect unmask(edit irqs, disk) == []
    expect send(edit irqs, disk) == (:delivered, [first]) and irqs.faults == 0
  })
}

test "masking an entry again keeps its pending message" {
  with_table((edit irqs) => {
    irqs.add(disk, first, is_masked: true)
    expect irqs.lookup(disk) == Entry { target: first, status: :masked }
    expect send(edit irqs, disk) == (:held, [])
    irqs.mask(disk)
    expect irqs.lookup(disk) == Entry { target: first, status: :pending }
    expect unmask(edit irqs, disk) == [first]
    expect irqs.lookup(disk) == Entry { target: first, status: :unmasked }
  })
}

test "a pending message goes with its entry, and doesn't come back with a new one" {
  with_table((edit irqs) => {
    irqs.add(disk, first, is_masked: true)
    expect send(edit irqs, disk) == (:held, [])
    expect irqs.remove(disk) == Entry { target: first, status: :pending }
    expect unmask(edit irqs, disk) fails NoEntry { message: disk }
    irqs.add(disk, second, is_masked: true)
    expect unmask(edit irqs, disk) == []
  })
}

test "masking or unmasking a message with no entry is refused, and isn't a fault" {
  with_table((edit irqs) => {
    expect irqs.mask(disk) fails NoEntry { message: disk }
    expect unmask(edit irqs, disk) fails NoEntry { message: disk }
    expect irqs.size() == 0 and irqs.faults == 0
  })
}

expect "{NoEntry { message: disk }}" == "device 256 has no entry for data 1"

// Its device and its data both use their top bit, so a refusal that cut either would show it.
const wide = Message { device: 4_294_967_294, data: 2_147_549_699 }

test "a call that finds no entry names the whole message" {
  with_table((edit irqs) => {
    expect irqs.mask(wide) fails NoEntry { message: wide }
    expect unmask(edit irqs, wide) fails NoEntry { message: wide }
    expect irqs.retarget(wide, first) fails NoEntry { message: wide }
    expect irqs.faults == 0
  })
}

expect "{NoEntry { message: wide }}" == "device 4294967294 has no entry for data 2147549699"

test "a refused add names the whole message, and leaves its entry pending" {
  with_table(dropped_at_close: 1, (edit irqs) => {
    irqs.add(wide, first, is_masked: true)
    expect send(edit irqs, wide) == (:held, [])
    expect irqs.add(wide, second) fails DuplicateEntry { message: wide }
    expect irqs.lookup(wide) == Entry { target: first, status: :pending }
  })
}

expect "{DuplicateEntry { message: wide }}"
  == "device 4294967294 already has an entry for data 2147549699"

test "pending messages outlast the table's growth and their neighbors' removal" {
  messages = List.filled_by(1000, n => Message { device: 1, data: u32(n) })
  with_table((edit irqs) => {
    for message in messages {
      irqs.add(message, echo(message), is_masked: true)
      expect send(edit irqs, message) == (:held, [])
    }

    for message in messages[..500] { expect irqs.remove(message)?.status == :pending }
    for message in messages[500..] { expect unmask(edit irqs, message) == [echo(message)] }
  })
}

test "closing a table counts the pending messages that it drops" {
  var irqs = Table.new(secret)
  for data in 0..5 {
    message = Message { device: 1, data: u32(data) }
    irqs.add(message, first, is_masked: data > 0) catch e { panic("{e}") }
    if data < 4 { _ = send(edit irqs, message) }
  }

  expect irqs.close() == 3
}

test "a pending message goes to the target that its entry has when it's unmasked" {
  with_table((edit irqs) => {
    irqs.add(disk, first, is_masked: true)
    expect send(edit irqs, disk) == (:held, [])
    irqs.retarget(disk, second)
    expect unmask(edit irqs, disk) == [second]
    irqs.retarget(disk, first)
    expect send(edit irqs, disk) == (:delivered, [first])
    expect irqs.retarget(network, first) fails NoEntry { message: network }
  })
}
