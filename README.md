# remap
An interrupt remapping table for hypervisors. It turns the messages that devices write to a doorbell
address into vectors for the right guest processor. Entries are keyed by device and message data,
and placed by a secret-keyed hash, so a guest can't flood the table with collisions.

Add the package with `stet add DIR local/remap`, where DIR is this folder. Then:

```stet
import local/remap { Message, Table, Target }

// The interrupt path. These claims cover the table's code and your own.
fn on_doorbell(edit irqs: Table, message: Message, edit raised: Target?) {
  claim never allocates
  claim never frees

  _ = irqs.receive(message, target => { raised = target })
}

fn run_guest(edit irqs: Table) {
  var raised: Target? = none
  disk = Message { device: 0x0100, data: 1 }
  irqs.add(disk, Target { destination: 0, vector: 65 }, is_masked: true)
  for _ in 0..3 { on_doorbell(edit irqs, disk, edit raised) }  // These are held.
  irqs.retarget(disk, Target { destination: 2, vector: 80 })
  irqs.unmask(disk, target => { raised = target })  // This delivers one.
  if raised is some(target) { Console.print("{target.destination}: {target.vector}") }  // 2: 80
}

fn main() {
  var secret = [u8(0); 16]
  secret.copy_from(Random.bytes(16))  // No guest may learn this.
  var irqs = Table.new(secret)
  run_guest(edit irqs) catch e { Log.line("{e}") }
  _ = irqs.close()
}
```

| Call | What it does | Uses the heap |
|-|-|-|
| `Table.new(secret)` | Makes an empty table. The 16 bytes have to be random. | yes |
| `add(message, target, is_masked = false)` | Adds an entry, or fails with `DuplicateEntry`. | may |
| `remove(message)` | Removes an entry and returns it, or none. A pending message is dropped. | may |
| `close()` | Ends the table, and returns how many pending messages it dropped. | yes |
| `receive(message, inject)` | Handles a write, and returns `:delivered`, `:held` or `:fault`. | never |
| `mask(message)` | Starts holding an entry's messages. | never |
| `unmask(message, inject)` | Stops holding them, and delivers one if any arrived. | never |
| `retarget(message, target)` | Changes an entry's destination and vector. | never |
| `lookup(message)` | Returns an entry's target and status, or none. | never |
| `size()`, `faults` | Count the entries, and the messages that matched none. | never |

- `inject` is your code for raising a vector. It's called before the table's call returns, so the
  target can't be stale. It's part of the interrupt path, and the package's proofs can't see it, so
  put the two claims on your own handlers, as above.
- `mask`, `unmask` and `retarget` fail with `NoEntry` if the message has none.
- A table can't be copied or dropped, since it may hold pending messages. Call `close` on every
  path, including those that fail.
- A table has no lock of its own. To share one between cores, keep it in a locked type, as
  tests/cores.tests does.

demo/main.stet is a longer example, which `stet build demo/main.stet -o tmp/demo` builds.

## Speed
A lookup is one SipHash-1-3 and a scan of at most 49 neighboring slots, usually one or two. A guest
might find collisions by timing its interrupts, so an `add` that would leave a longer chain places
every entry again under a new secret, derived from the old one. That `add`, like one that makes the
table grow, takes time in proportion to the table's size. A table takes 96 to 192 bytes for each
entry that it held at its fullest.

On a shared x86-64 machine, bench/main.stet delivers a message in about 25 ns from a table of a
thousand entries, and in about 100 ns from one of a million.

## What's proved
- `lookup`, `receive`, `mask`, `unmask` and `retarget` never allocate or free, unless your `inject`
  does. `lookup`, `mask` and `retarget` also always end, and never panic.
- A message for which `lookup` finds no entry is counted as one fault, and is delivered nowhere.
- A message to an unmasked entry is delivered once. One to a masked entry isn't delivered, and
  leaves the entry pending.
- Unmasking delivers once if the entry is pending, however many messages arrived, and otherwise
  delivers nothing. Masking again or retargeting keeps a pending message.
- Each delivery carries the destination and vector that its entry has at that moment.
- `receive`, `mask`, `unmask` and `retarget` leave every other entry as it was.

The proofs about `receive` and `unmask` are checked for the `inject` closures in this package. The
compiler also checks that a pending message is never copied, and is only ever delivered or
explicitly discarded.

## What's only tested
- That `lookup` finds an entry once it's added and not once it's removed, so that a removed entry's
  pending message is never delivered, and that neither call disturbs another entry. The table is
  compared with a plain list, and run with a million entries.
- That colliding keys are scattered, and that no chain is longer than 48 slots. That guests can't
  predict the placement rests on SipHash, and on your secret.
- The counts from `size` and `close`, and sharing a table behind a lock.

Two things are checked at run time, and would panic: that the count of faults fits in 64 bits, and
the hash table's own bookkeeping in `add` and `remove`.
