const secret: [u8; 16] = [7; 16]
const disk = Message { device: 0x0100, data: 1 }
const network = Message { device: 0x0200, data: 1 }
const first = Target { destination: 0, vector: 0x41 }
const second = Target { destination: 3, vector: 0x52 }

// Sends a message, and returns its outcome with all that it delivered.
fn Table.ring(edit self, message: Message) -> (Outcome, List<Target>) {
  var delivered = List<Target>()
  outcome = @receive(message, target => delivered.push(target))
  (outcome, delivered)
}

fn with_table<E>(body: fn(edit Table) fails E) fails E {
  var irqs = Table.new(secret)
  body(edit irqs)
}

test "two devices that write the same data each reach their own target" {
  with_table((edit irqs) => {
    irqs.add(disk, first)
    irqs.add(network, second)
    expect irqs.ring(disk) == (:delivered, [first])
    expect irqs.ring(network) == (:delivered, [second])
    expect irqs.size() == 2 and irqs.faults == 0
  })
}

test "a message that matches no entry is a fault, and goes nowhere" {
  with_table((edit irqs) => {
    irqs.add(disk, first)
    expect irqs.ring(network) == (:fault, [])
    expect irqs.ring(Message { ..disk, data: 2 }) == (:fault, [])
    expect irqs.ring(Message { device: disk.data, data: disk.device }) == (:fault, [])
    expect irqs.lookup(network) is none
    expect irqs.faults == 3
  })
}

test "every bit of the device and the data tells entries apart" {
  var messages: List<Message> = [
    Message { device: 0, data: 0 },
    Message { device: 0xffff_ffff, data: 0xffff_ffff },
  ]
  for bit in 0..32 {
    messages.push(Message { device: u32(1 << bit), data: 0 })
    messages.push(Message { device: 0, data: u32(1 << bit) })
  }

  with_table((edit irqs) => {
    for message in messages { irqs.add(message, echo(message)) }
    for message in messages { expect irqs.ring(message) == (:delivered, [echo(message)]) }
  })
}

// A target that shows which message it belongs to.
fn echo(message: Message) -> Target { Target { destination: message.device, vector: message.data } }

test "a second entry for a message is refused, and the first one stays" {
  with_table((edit irqs) => {
    irqs.add(disk, first)
    expect irqs.add(disk, second) fails DuplicateEntry { message: disk }
    expect irqs.ring(disk) == (:delivered, [first]) and irqs.size() == 1
  })
}

expect "{DuplicateEntry { message: disk }}" == "device 256 already has an entry for data 1"

test "a message whose entry was removed is a fault" {
  with_table((edit irqs) => {
    irqs.add(disk, first)
    irqs.add(network, second)
    expect irqs.remove(disk) is not none and irqs.remove(disk) is none
    expect irqs.ring(disk) == (:fault, []) and irqs.ring(network) == (:delivered, [second])
    expect irqs.size() == 1 and irqs.faults == 1
  })
}
