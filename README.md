# remap
An interrupt remapping table for hypervisors. It turns the messages that devices write to a doorbell
address into vectors for the right guest processor. Entries are keyed by device and message data,
and placed by a secret-keyed hash, so a guest can't flood the table with collisions.

Add the package with `stet add DIR local/remap`, where DIR is this folder. Then:

```stet
import local/remap { Message, Table, Target }

// The interrupt path. These claims cover the table's code and your own.
fn on_doorbell(edit irqs: Table, message: Message, edit raised: Target?) {
  claim never allocates
  claim never frees
  claim never panics  // A full fault count stays full, and means at least that many faults.

  _ = irqs.receive(message, target => { raised = target })
}

fn run_guest(edit irqs: Table) {
  var raised: Target? = none
  disk = Message { device: 0x0100, data: 1 }
  irqs.add(disk, Target { destination: 0, vector: 65 }, is_masked: true)
  for _ in 0..3 { on_doorbell(edit irqs, disk, edit raised) }  // These are held.
  irqs.retarget(disk, Target { destination: 2, vector: 80 })
  irqs.unmask(disk, target => { raised = target })  // This delivers one.
  if raised is some(target) { Console.print("{target.destination}: {target.vector}") }  // 2: 80
}

fn main() {
  var secret = [u8(0); 16]
  secret.copy_from(Random.bytes(16))  // No guest may learn this.
  var irqs = Table.new(secret)
  run_guest(edit irqs) catch e { Log.line("{e}") }
  _ = irqs.close()
}
```

| Call | What it does | Uses the heap |
|-|-|-|
| `Table.new(secret)` | Makes an empty table. The 16 bytes have to be random. | yes |
| `add(message, target, is_masked = false)` | Adds an entry, or fails with `DuplicateEntry`. | may |
| `remove(message)` | Removes an entry and returns it, or none. A pending message is dropped. | may |
| `change_data(message, data)` | Gives an entry new data. It keeps its place and any pending message. | may |
| `close()` | Ends the table, and returns how many pending messages it dropped. | yes |
| `receive(message, inject)` | Handles a write, and returns `:delivered`, `:held` or `:fault`. | never |
| `mask(message)` | Sets an entry's own mask, which holds its messages. | never |
| `unmask(message, inject)` | Clears that mask. Unless the device is masked, it delivers one message if any were held. | never |
| `retarget(message, target)` | Changes an entry's destination and vector. | never |
| `lookup(message)` | Returns an entry's target and status, or none. | never |
| `has_own_mask(message)` | Returns whether an entry's own mask is set, or none. | never |
| `size()`, `faults` | Count the entries, and the messages that matched none. | never |

- `inject` is your code for raising a vector. It's called before the table's call returns, so the
  target can't be stale. It's part of the interrupt path, and the package's proofs can't see it, so
  put the three claims on your own handlers, as above. They need no precondition and no test of
  `faults`. If your `inject` can panic, leave out `claim never panics`, and see the warning about
  locks below.
- It's your job to keep the secret hidden from every guest. The table derives each later one from
  the one before and from its entries, and takes no other random bytes.
- `faults` stops at 18,446,744,073,709,551,615, so a full count means at least that many faults.
  Later ones are still reported as `:fault`, and other messages are delivered or held as usual.
- `mask`, `unmask`, `retarget` and `change_data` fail with `NoEntry` if the message has none. That
  failure and `DuplicateEntry` both have the refused message in their `message` field.
- A table can't be copied or dropped, since it may hold pending messages. Call `close` on every
  path, including those that fail.
- A table has no lock of its own. To share one between cores, keep it in a locked type, as
  tests/cores.tests does.
- **If `inject` panics while the table is behind a lock, the whole process ends,** and every guest
  with it, even inside `tasks.isolated`. The table accepts any destination and vector, so check a
  guest's target before you store it with `add` or `retarget`, and not in `inject`.

demo/main.stet is a longer example, which `stet build demo/main.stet -o tmp/demo` builds.

## Whole devices
Each device has a mask too, like MSI-X's function mask. It's separate from its entries' own masks,
and an entry holds its messages while either is set. An entry's status is `:pending` if it holds a
message, otherwise `:masked` if either mask is set, and otherwise `:unmasked`.

```stet
import local/remap { Message, Table, Target }

// The guest has cleared the function mask.
fn on_unmask(edit irqs: Table, device: u32, edit raised: Target?) {
  claim never allocates
  claim never frees
  claim never panics

  irqs.unmask_device(device, target => { raised = target })
}

// The guest reads the first 64 pending bits. Here, a message's data is its entry's number.
fn pending_bits(irqs: Table, device: u32) -> u64 {
  claim never allocates
  claim never frees
  claim never panics

  var bits: u64 = 0
  irqs.list_device(device, entry => {
    if entry.status is :pending and entry.data < 64 { bits |= u64(1) << entry.data }
  })

  bits
}

fn run_guest(edit irqs: Table) {
  var raised: Target? = none
  disk: u32 = 0x0100
  reads = Message { device: disk, data: 0 }
  writes = Message { device: disk, data: 1 }
  irqs.mask_device(disk)  // This covers the entries that are added next.
  irqs.add(reads, Target { destination: 0, vector: 65 })
  irqs.add(writes, Target { destination: 1, vector: 66 }, is_masked: true)
  for message in [reads, writes] { _ = irqs.receive(message, target => { raised = target }) }
  bits = pending_bits(irqs, disk)  // Both are held.
  on_unmask(edit irqs, disk, edit raised)  // This delivers one. The other has its own mask.
  dropped = irqs.unplug(disk)
  if raised is some(target) { Console.print("{bits} {target.vector} {dropped}") }  // 3 65 1
}

fn main() {
  var secret = [u8(0); 16]
  secret.copy_from(Random.bytes(16))
  var irqs = Table.new(secret)
  run_guest(edit irqs) catch e { Log.line("{e}") }
  _ = irqs.close()
}
```

| Call | What it does | Uses the heap |
|-|-|-|
| `mask_device(device)` | Holds the messages of all its entries, including any that are added later. | may |
| `unmask_device(device, inject)` | Clears its mask, and delivers once for each pending entry whose own mask is clear. | never |
| `unplug(device)` | Removes its entries, clears its mask, and returns how many pending messages it dropped. | may |
| `list_device(device, visit)` | Calls `visit` with each entry's `data`, `target`, `status` and `has_own_mask`. | never |
| `is_device_masked(device)` | Returns whether its mask is set. | never |
| `device_size(device)` | Counts its entries. | never |
| `device_count()` | Counts the devices that have entries or are masked, each once, in constant time. | never |

- These accept any device number. None is refused, or counts a fault.
- A device stays masked until it's unmasked or unplugged, even if all its entries are removed.
- Listing and unmasking go in the order in which the entries were added, oldest first. An entry
  that's removed and added again is the newest, and nothing else moves one.
- What's said of `inject` above goes for `visit` too.

## Changing an entry's data
A guest reprograms an entry by masking it, writing new data and unmasking it. `change_data` is the
middle step. It's still the same entry, with its target, its own mask, any pending message and its
place in its device's order.

```stet
import local/remap { Message, Table, Target }

// The guest has written an entry's data. If that's refused, the entry keeps its old message.
fn on_data_write(edit irqs: Table, edit message: Message, data: u32) {
  claim never panics

  irqs.change_data(message, data)
  message.data = data
}

fn run_guest(edit irqs: Table) {
  var raised: Target? = none
  var disk = Message { device: 0x0100, data: 7 }
  irqs.add(disk, Target { destination: 0, vector: 65 }, is_masked: true)
  _ = irqs.receive(disk, target => { raised = target })  // This is held.
  on_data_write(edit irqs, edit disk, 9)
  irqs.unmask(disk, target => { raised = target })  // This delivers it.
  if raised is some(target) { Console.print("{disk.data}: {target.vector}") }  // 9: 65
}

fn main() {
  var secret = [u8(0); 16]
  secret.copy_from(Random.bytes(16))
  var irqs = Table.new(secret)
  run_guest(edit irqs) catch e { Log.line("{e}") }
  _ = irqs.close()
}
```

- Any 32-bit data is allowed, whichever masks are set. The call delivers nothing, and counts no
  fault. Giving an entry the data that it has succeeds, and changes nothing.
- The old data then matches nothing, and may be added again.
- If another entry of the device has the new data, the call fails with `DuplicateEntry`, which names
  the device and the new data, and nothing changes. A guest can cause that, so handle it. To swap
  two entries' data, first give one of them data that's unused.

## From another language
The package is for programs in Stet, and exports nothing. Nor can a project that imports it export a
handle that holds a `Table`. That build is refused with `not-yours`, because a table holds values
that must be finished, and a handle may only hold those if they're the project's own.

To get round that, copy the source in as your project's own modules, in place of `stet add`. Put
remap.stet, whole_devices.stet, links.stet, claim_terms.stet, devices.stet, hash_table.stet,
secrets.stet and proofs/ in one folder, and import it by its path, as in `import ./remap/remap`. Then put the table in a `pub unique type` of your own,
export its methods, including one that closes it, and build with `--lib c`. `--lib rust` and
`--lib python` refuse such a handle even then, so those languages have to go through C.

## Speed
A lookup is one SipHash-1-3 and a scan along one chain, which is a run of slots that are all in use.
It usually reads one or two slots, and at most 49. A guest might find collisions by timing its
interrupts, so an `add` or a `change_data` that would leave a chain of over 48 places every entry
again under a new secret, derived from the old one and from every entry's message. So even a guest
that knows the secret and every entry can't add entries beforehand that collide under the next one,
since adding them changes it. Such a guest can still force one change of secret after another, in
separate calls.

Devices are kept in a second table of the same kind, under a secret that's derived from yours. Its
later ones depend on every device's number. A delivery doesn't read it, since each entry has a copy
of its device's mask. A device's entries are linked to each other, so masking, unmasking, listing or
unplugging it takes one lookup for each of them, and `is_device_masked` and `device_size` take one
in all.

On a shared x86-64 machine, bench/main.stet takes about this long:

| | A thousand entries | A million entries |
|-|-:|-:|
| Delivering a message | 15 ns | 85 ns |
| `add`, with its share of the table's growth | 270 ns | 360 ns |
| `remove` | 55 ns | 200 ns |
| A call on a whole device, for each of its entries | 20 to 30 ns | 160 ns |

An `add` that changes the secret, or makes the table grow, moves every entry. With a million
entries, a change of secret takes 240 to 410 ms. Growing takes 150 to 270 ms, and has taken 380 on
another machine. If the table is behind a lock, every interrupt waits for it, and a guest can force
a change of secret by timing its messages. An `add` or a `mask_device` for a new device can move
every device in the same way, which takes about as long for a million of them. If one call needs
several of these moves, their times add up.

A `change_data` takes two or three times as long as a `remove`. It can change the secret too, but it
never makes the table grow.

A table takes 128 to 256 bytes for each entry that it held at its fullest, and the same for each
device, and up to twice that while a call moves them. A device only counts while it has entries or
is masked. The table never shrinks, and has no limit of its own.

**Running out of memory ends the process,** so you have to limit both `size()` and `device_count()`.
A masked device takes memory even if it has no entries, and `size()` doesn't show it. Limit each
guest's share of both, and unplug a device's old number when it's renumbered.

## What's proved
**Entries**
- A new table has no entries. `add` is refused just when the message has one, and otherwise `lookup`
  then finds the new entry. `remove` returns the entry, and `lookup` then finds none.
- `change_data` is refused just when the message has no entry, or another entry of its device has
  the new data. A refusal changes nothing, and nor does giving an entry the data that it has.
  Otherwise the entry is found under the new data, with its target, its own mask and any pending
  message, and the old data has none.
- A call on one entry leaves every other entry as it was, with its own mask and any pending message,
  even when the table grows or changes its secret.
- `size` is the number of entries.
- `NoEntry` and `DuplicateEntry` carry the very message that the call was given, with all 32 bits of
  its device and of its data. From `change_data`, `DuplicateEntry` carries the new data instead.

**Delivery**
- A message that has no entry is reported as a fault, and is delivered nowhere. It adds exactly one
  to the count, unless that's full. Nothing else changes the count, and it never goes down.
- A message is delivered once if its entry's own mask and its device's are both clear. If either is
  set, it isn't delivered, and leaves the entry pending.
- Unmasking an entry delivers once if it's pending and its device isn't masked, however many
  messages arrived, and otherwise delivers nothing. While the device is masked, the entry stays
  pending. Masking again or retargeting keeps a pending message.
- Unmasking a device delivers once for each of its pending entries whose own mask is clear, oldest
  first, and delivers nothing else. Those entries stop being pending, and the others don't.
- However often a pending entry's data is changed, unmasking it delivers once, and unmasking it
  again delivers nothing. If its device is masked, it stays pending instead. No change of data
  alters what unmasking the device delivers, or in what order.
- Once an entry is removed or its device is unplugged, nothing is delivered for its message until
  that arrives again, even if the entry is added back. The one exception is when `change_data` gives
  its data to another entry, which keeps its own pending message.
- Each delivery carries the destination and vector that its entry has at that moment.

**Devices**
- A device starts unmasked, and only masking, unmasking or unplugging it changes that. Masking or
  unmasking it changes no entry's own mask.
- A call on one device leaves every other device's mask, entries, order and pending messages as they
  were, and counts no fault.
- `list_device` gives each of a device's entries once, as `lookup` and `has_own_mask` find it, and
  `device_size` counts them. `add` puts an entry last in that order, `remove` and `unplug` take
  entries out of it, `change_data` leaves an entry in its place, and nothing else changes it.
- `unplug` leaves a device unmasked and with no entries, and returns how many were pending.
- A device that's unmasked and has no entries isn't stored. `device_count` is exactly the number of
  devices that have entries or are masked.

**Flooding**
- After every call, no chain is longer than 48 slots, whatever the messages, the device numbers and
  the secret are. So the search for an entry or a device reads at most 49 slots.
- Entries are placed by SipHash-1-3 under all 16 bytes of the table's secret. The first secret is
  the one that you gave. Each later one is derived by SipHash-2-4, under all of the one before, from
  the SHA-256 of every entry's message. For the devices' secret, that's every device's number.

**The interrupt path**
- `lookup`, `has_own_mask`, `receive`, `mask`, `unmask`, `retarget`, `size`, `unmask_device`,
  `list_device`, `is_device_masked`, `device_size` and `device_count` never allocate or free, and
  always end, as long as the same is true of your `inject` or `visit`.
- They never panic either, unless your `inject` or `visit` does, whatever the message or the device
  is and whatever came before it. `add`, `remove`, `change_data`, `mask_device` and `unplug` never
  panic, and `remove` and `unplug` always end.

The compiler also checks that a pending message is never copied, and is only ever delivered or
explicitly discarded.

### Where the proofs stop
- Calls that take an `inject` or a `visit` are proved with this package's own closures. The proofs
  can't see yours.
- `list_device` and `unmask_device` are proved to pick the right entries, in the right order. The
  last step, which hands each one to your closure, is only tested. It is proved that `unmask_device`
  calls `inject` the right number of times.
- `add`, `change_data` and `mask_device` aren't proved to end. They try new secrets until no chain
  is too long, and it's only very likely that the first will do. So the limit of 48 holds because
  they check it on every call.
- That guests can't predict the placement, or a later secret, rests on SipHash and on your secret.
  That a guest who learns the secret can't prepare for a series of them rests on SHA-256. It can
  only try sets of entries at random, hashing the whole table for each. With a million entries,
  fewer than one set in a million makes a call change the secret twice, and each further change is
  as unlikely again.
- Running out of memory isn't covered.

## What's only tested
- That colliding keys are spread out by a change of secret, or by several if need be, and that
  ordinary keys don't cause one.
- That a guest who knows the secret, and prepares entries or devices for a series of them, gets no
  call to change it twice. A script checks that no add then takes over two seconds, in a table of
  950,000 entries.
- That the devices' secret is derived from the one that you gave.
- How long a call takes. A script checks that a small device is quick in a table of a million
  entries, and that a device with a million is quick to fill, to give new data and to empty.
- The text of a refusal, the count that `close` returns, and sharing a table behind a lock.

The tests also compare the table with a plain list, run it with a million entries, and check its
hashes against values from other implementations of SipHash and SHA-256. slow/readme.sh proves and
runs the examples above in a project that imports the package. It takes a minute or two, so
`stet test` doesn't run it. Run `sh slow/readme.sh` from this folder after changing the package.
