// Holds a message for each of a million entries, removes a third of them, and unmasks the rest.
import remap { Message, Table, Target }

const size = 1 << 20

fn message(n: Int) -> Message { Message { device: u32(n >> 11), data: u32(n & 2047) } }

// Returns how many deliveries each entry got.
fn run(edit irqs: Table) -> List<Int> {
  var deliveries = List.filled(size, 0)
  for n in 0..size {
    irqs.add(message(n), Target { destination: 0, vector: u32(n) }, is_masked: true)
    for _ in 0..2 {
      _ = irqs.receive(message(n), target => { deliveries[target.vector] += 1 })
    }
  }

  for n in 0..size by 3 { _ = irqs.remove(message(n)) }
  for n in 0..size {
    if n % 3 != 0 {
      irqs.unmask(message(n), target => { deliveries[target.vector] += 1 })
    }
  }

  deliveries
}

fn main() {
  var irqs = Table.new([7; 16])
  deliveries = run(edit irqs) catch e { panic("{e}") }
  if irqs.close() != 0 { panic("a message was still pending") }
  for n, count in deliveries {
    if count != Int(n % 3 != 0) { panic("entry {n} got {count} deliveries") }
  }
}
