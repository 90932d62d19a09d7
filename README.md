# remap
An interrupt remapping table for hypervisors. It turns the messages that devices write to a doorbell
address into vectors for the right guest processor. Entries are keyed by device and message data,
and placed by a secret-keyed hash, so a guest can't flood the table with collisions.

Add the package with `stet add DIR local/remap`, where DIR is this folder. Then:

```stet
import local/remap { Message, Table, Target }

// The interrupt path. These claims cover the table's code and your own.
fn on_doorbell(edit irqs: Table, message: Message, edit raised: Target?) {
  claim never allocates
  claim never frees
  claim never panics  // A full fault count stays full, and means at least that many faults.

  _ = irqs.receive(message, target => { raised = target })
}

fn run_guest(edit irqs: Table) {
  var raised: Target? = none
  disk = Message { device: 0x0100, data: 1 }
  irqs.add(disk, Target { destination: 0, vector: 65 }, is_masked: true)
  for _ in 0..3 { on_doorbell(edit irqs, disk, edit raised) }  // These are held.
  irqs.retarget(disk, Target { destination: 2, vector: 80 })
  irqs.unmask(disk, target => { raised = target })  // This delivers one.
  if raised is some(target) { Console.print("{target.destination}: {target.vector}") }  // 2: 80
}

fn main() {
  var secret = [u8(0); 16]
  secret.copy_from(Random.bytes(16))  // No guest may learn this.
  var irqs = Table.new(secret)
  run_guest(edit irqs) catch e { Log.line("{e}") }
  _ = irqs.close()
}
```

| Call | What it does | Uses the heap |
|-|-|-|
| `Table.new(secret)` | Makes an empty table. The 16 bytes have to be random. | yes |
| `add(message, target, is_masked = false)` | Adds an entry, or fails with `DuplicateEntry`. | may |
| `remove(message)` | Removes an entry and returns it, or none. A pending message is dropped. | may |
| `close()` | Ends the table, and returns how many pending messages it dropped. | yes |
| `receive(message, inject)` | Handles a write, and returns `:delivered`, `:held` or `:fault`. | never |
| `mask(message)` | Starts holding an entry's messages. | never |
| `unmask(message, inject)` | Stops holding them, and delivers one if any arrived. | never |
| `retarget(message, target)` | Changes an entry's destination and vector. | never |
| `lookup(message)` | Returns an entry's target and status, or none. | never |
| `size()`, `faults` | Count the entries, and the messages that matched none. | never |

- `inject` is your code for raising a vector. It's called before the table's call returns, so the
  target can't be stale. It's part of the interrupt path, and the package's proofs can't see it, so
  put the three claims on your own handlers, as above. They need no precondition and no test of
  `faults`. If your `inject` can panic, leave out `claim never panics`.
- It's your job to keep the secret hidden from every guest. The table derives each later one from
  it, and takes no other random bytes.
- `faults` stops at 18,446,744,073,709,551,615, so a full count means at least that many faults.
  Later ones are still reported as `:fault`, and other messages are delivered or held as usual.
- `mask`, `unmask` and `retarget` fail with `NoEntry` if the message has none. That failure and
  `DuplicateEntry` both have the refused message in their `message` field.
- A table can't be copied or dropped, since it may hold pending messages. Call `close` on every
  path, including those that fail.
- A table has no lock of its own. To share one between cores, keep it in a locked type, as
  tests/cores.tests does.

demo/main.stet is a longer example, which `stet build demo/main.stet -o tmp/demo` builds.

## Speed
A lookup is one SipHash-1-3 and a scan along one chain, which is a run of slots that are all in use.
It usually reads one or two slots, and at most 49. A guest might find collisions by timing its
interrupts, so an `add` that would leave a chain of over 48 places every entry again under a new
secret, derived from the old one.

On a shared x86-64 machine, bench/main.stet delivers a message in about 25 ns from a table of a
thousand entries, and in about 100 ns from one of a million.

An `add` that changes the secret, or makes the table grow, moves every entry. With a million entries
that takes 100 to 200 ms, and if the table is behind a lock, every interrupt waits for it.

A table takes 96 to 192 bytes for each entry that it held at its fullest, and up to twice that while
an `add` moves them. It never shrinks, and has no limit of its own, so limit how many entries each
guest may add.

## What's proved
**Entries**
- A new table has no entries. `add` is refused just when the message has one, and otherwise `lookup`
  then finds the new entry. `remove` returns the entry, and `lookup` then finds none.
- Every call leaves every other entry as it was, with any pending message, even when the table grows
  or changes its secret.
- `size` is the number of entries.
- `NoEntry` and `DuplicateEntry` carry the very message that the call was given, with all 32 bits of
  its device and of its data.

**Delivery**
- A message that has no entry is reported as a fault, and is delivered nowhere. It adds exactly one
  to the count, unless that's full. Nothing else changes the count, and it never goes down.
- A message to an unmasked entry is delivered once. One to a masked entry isn't delivered, and
  leaves the entry pending.
- Unmasking delivers once if the entry is pending, however many messages arrived, and otherwise
  delivers nothing. Masking again or retargeting keeps a pending message.
- Once an entry is removed, nothing is delivered for its message until that arrives again, whatever
  other calls are made, and even if the entry is added back.
- Each delivery carries the destination and vector that its entry has at that moment.

**Flooding**
- After every call, no chain is longer than 48 slots, whatever the messages and the secret are. So
  the search for an entry reads at most 49 slots.
- Entries are placed by SipHash-1-3 under all 16 bytes of the table's secret. That starts as the one
  that you gave, and both halves of each later one are SipHash-2-4 values under the whole of the one
  before.

**The interrupt path**
- `lookup`, `receive`, `mask`, `unmask`, `retarget` and `size` never allocate or free, and always
  end, as long as the same is true of your `inject`.
- They never panic either, unless your `inject` does, whatever the message is and whatever came
  before it. `add` and `remove` never panic, and `remove` always ends.

The compiler also checks that a pending message is never copied, and is only ever delivered or
explicitly discarded.

### Where the proofs stop
- The proofs about `receive` and `unmask` are checked for the `inject` closures in this package, and
  can't see yours.
- `add` isn't proved to end. It tries new secrets until no chain is too long, and it's only very
  likely that the first will do. So the limit of 48 holds because `add` checks it on every call.
- That guests can't predict the placement, or a later secret, rests on SipHash and on your secret. A
  guest that learns your secret still can't make a lookup read over 49 slots, but it can make one
  `add` take seconds.
- Running out of memory isn't covered.

## What's only tested
- That colliding keys are spread out by a change of secret, or by several if need be, and that
  ordinary keys don't cause one.
- The text of a refusal, the count that `close` returns, and sharing a table behind a lock.

The tests also compare the table with a plain list, run it with a million entries, and check its
hashes against values from another implementation of SipHash. A script proves and runs the example
above in a project that imports the package.
