// A guest moves its disk's interrupt to another processor, while the disk goes on signaling.
import remap { Message, Table, Target }

// Stands in for the guests' interrupt controllers, which is where a hypervisor raises a vector.
type Processors { raised: [[Bool; 256]; 4] = [[false; 256]; 4] }

// This runs in the interrupt path, so it mustn't allocate either.
fn Processors.raise(edit self, target: Target) { @raised[target.destination][target.vector] = true }

// Prints a step, and then the interrupts that it raised, which it clears.
fn Processors.report(edit self, step: Str) {
  Console.print(step)
  for destination in 0..4 {
    for vector in 0..256 {
      if replace(edit @raised[destination][vector], false) {
        Console.print("  processor {destination} takes vector {vector}")
      }
    }
  }
}

fn run_guest(edit irqs: Table) {
  var processors = Processors {}
  disk = Message { device: 0x0100, data: 1 }
  irqs.add(disk, Target { destination: 0, vector: 65 })
  _ = irqs.receive(disk, target => processors.raise(target))
  processors.report("The disk signals.")

  irqs.mask(disk)
  for _ in 0..3 { _ = irqs.receive(disk, target => processors.raise(target)) }
  processors.report("The guest masks it, and it signals three more times.")

  irqs.retarget(disk, Target { destination: 2, vector: 80 })
  irqs.unmask(disk, target => processors.raise(target))
  processors.report("The guest moves it to processor 2, and unmasks it.")

  _ = irqs.receive(Message { ..disk, device: 0x0200 }, target => processors.raise(target))
  processors.report("Another device writes the disk's data.")

  irqs.mask(disk)
  _ = irqs.receive(disk, target => processors.raise(target))
  removed = irqs.remove(disk)
  processors.report(
    "The disk is unplugged while its entry is {removed?.status.name else "missing"}."
  )
  Console.print("Faults: {irqs.faults}")
}

fn main() {
  var secret = [u8(0); 16]
  secret.copy_from(Random.bytes(16))
  var irqs = Table.new(secret)

  // A table has to be closed on every path, even one that fails.
  run_guest(edit irqs) catch e {
    _ = irqs.close()
    fail e
  }

  _ = irqs.close()
}
