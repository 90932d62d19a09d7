# remap
This package is an interrupt remapping table for hypervisors that are written in Stet. A device asks
for an interrupt by writing to a doorbell address, and the table turns that write into a vector for
the right guest processor. Guests choose what their devices write, so the table places its entries
by a secret-keyed hash, and a guest can't flood it with collisions.

- A **message** is one write to the doorbell. It has the device's number and the data that it wrote.
- A **target** is an interrupt to raise. It has a destination, which is a guest processor, and a
  vector.
- An **entry** says which target a message goes to. A message that has no entry is a **fault**,
  which is counted and delivered nowhere.
- A **mask** holds messages back. Each entry has its own, and each device has a separate one, like
  MSI-X's function mask. An entry holds its messages while either is set.
- A message that's held is **pending**. However many arrive, the entry delivers once when both masks
  are clear, to the target that it has then. If the entry is removed first, the message is dropped.

## Delivering interrupts
Add the package with `stet add DIR local/remap`, where DIR is this folder. Your first build takes
about a minute, counting that step, and later ones are quick.

Make a table with `Table.new`, `add` an entry for each message, and call `receive` for each write to
the doorbell. This program holds three messages, moves their entry to another processor, and prints
the one interrupt that unmasking delivers.

```stet
import local/remap { Message, Table, Target }

// The interrupt path. These claims cover the table's code and your own.
fn on_doorbell(edit irqs: Table, message: Message, edit raised: Target?) {
  claim never allocates
  claim never frees
  claim never panics

  _ = irqs.receive(message, target => { raised = target })
}

fn run_guest(edit irqs: Table) {
  var raised: Target? = none
  disk = Message { device: 0x0100, data: 1 }
  irqs.add(disk, Target { destination: 0, vector: 65 }, is_masked: true)
  for _ in 0..3 { on_doorbell(edit irqs, disk, edit raised) }  // These are held.
  irqs.retarget(disk, Target { destination: 2, vector: 80 })
  irqs.unmask(disk, target => { raised = target })  // This delivers one.
  if raised is some(target) { Console.print("{target.destination}: {target.vector}") }  // 2: 80
}

fn main() {
  var secret = [u8(0); 16]
  secret.copy_from(Random.bytes(16))  // No guest may learn this.
  var irqs = Table.new(secret)
  run_guest(edit irqs) catch e { Log.line("{e}") }
  _ = irqs.close()
}
```

`receive` returns `:delivered`, `:held` or `:fault`. Its closure, `inject`, is your code for raising
a vector, and is called before `receive` returns, so the target can't be stale. The package's proofs
can't see your closures, so put the three claims on your own handlers, as above. They need no
precondition. If your `inject` can panic, leave out `claim never panics`.

demo/main.stet is a longer example, which `stet build demo/main.stet -o tmp/demo` builds.

### What your hypervisor has to do
- **Give the table 16 random bytes as its secret, and hide them from every guest.** The table takes
  no other random bytes.
- **Close the table on every path,** including those that fail. It may hold pending messages, so it
  can't be copied or dropped.
- **Lock the table if cores share it.** It has no lock of its own, so keep it in a locked type, as
  tests/cores.tests does.
- **Check a guest's target before you store it** with `add` or `retarget`, and not in `inject`. The
  table accepts any 32-bit device, data, destination and vector. If `inject` or `visit` panics while
  the table is behind a lock, the whole process ends, and every guest with it, even inside
  `tasks.isolated`.
- **Limit each guest's share of both `size()` and `device_count()`.** The table has no limit of its
  own, and running out of memory ends the process. A masked device takes memory even if it has no
  entries, which `size()` doesn't show, so unplug a device's old number when it's renumbered.

## The other calls
These calls work on one entry, or on the whole table.

| Call | What it does | Uses the heap |
|-|-|-|
| `add(message, target, is_masked = false)` | Adds an entry, or fails with `DuplicateEntry` if the message has one. | may |
| `remove(message)` | Removes an entry and returns it, or none. | may |
| `change_data(message, data)` | Gives an entry new data. It keeps its target, its masks and any pending message. | may |
| `retarget(message, target)` | Changes an entry's target. | never |
| `mask(message)` | Sets an entry's own mask. | never |
| `unmask(message, inject)` | Clears that mask, and delivers any pending message unless the device is masked. | never |
| `lookup(message)` | Returns an entry's target and status, or none. | never |
| `has_own_mask(message)` | Returns whether an entry's own mask is set, or none. | never |
| `size()`, `faults` | Count the entries and the faults. | never |
| `close()` | Ends the table, and returns how many pending messages it dropped. | yes |

An entry's status is `:pending` if it holds a message, otherwise `:masked` if either mask is set,
and otherwise `:unmasked`. `faults` stops at 2^64 - 1, so a full count means at least that many.
Later faults are still reported as `:fault`.

`mask`, `unmask`, `retarget` and `change_data` fail with `NoEntry` if the message has none. A
refusal changes nothing, and has the refused message in its `message` field.

A guest reprograms an entry by masking it, writing new data and unmasking it. `change_data` is the
middle step, though it works whichever masks are set. The old data then matches nothing, and may be
added again. Giving an entry the data that it has changes nothing. If another entry of the device
has the new data, the call fails with `DuplicateEntry`, which names that data. A guest can cause
this, so handle it. To swap two entries' data, first give one of them data that's unused.

These calls work on devices. They accept any device number, and are never refused.

| Call | What it does | Uses the heap |
|-|-|-|
| `mask_device(device)` | Sets its mask, which also covers entries that are added later. | may |
| `unmask_device(device, inject)` | Clears its mask, and delivers once for each pending entry whose own mask is clear. | never |
| `unplug(device)` | Removes its entries, clears its mask, and returns how many pending messages it dropped. | may |
| `list_device(device, visit)` | Calls `visit` with each entry's `data`, `target`, `status` and `has_own_mask`. | never |
| `is_device_masked(device)` | Returns whether its mask is set. | never |
| `device_size(device)` | Counts its entries. | never |
| `device_count()` | Counts the devices that have entries or are masked. | never |

A device starts unmasked. Once it's masked, it stays so until it's unmasked or unplugged, even if
all its entries are removed. Listing and unmasking go in the order in which the entries were added,
oldest first. An entry that's removed and added again is the newest, and nothing else moves one.

## Costs and limits
### Time
A lookup is one SipHash-1-3 and a scan along a chain, which is a run of slots that are all in use.
It usually reads one or two slots, and at most 49. Masking, unmasking, listing or unplugging a
device takes one lookup for each of its entries, and the other calls on devices take constant time.
On a shared x86-64 machine, bench/main.stet takes about this long:

| | A thousand entries | A million entries |
|-|-:|-:|
| Delivering a message | 15 ns | 85 ns |
| `add`, with its share of the table's growth | 270 ns | 360 ns |
| `remove` | 55 ns | 200 ns |
| A call on a whole device, for each of its entries | 20 to 30 ns | 160 ns |

A `change_data` takes two or three times as long as a `remove`.

### Pauses
Two things move every entry, and if the table is behind a lock, every interrupt waits for them.

- **An `add` can make the table grow.** With a million entries, that takes 150 to 270 ms, and has
  taken 380 ms on another machine.
- **An `add` or a `change_data` can change the secret,** if it would otherwise leave a chain of over
  48 slots. With a million entries, that takes 240 to 410 ms. A guest that finds collisions by
  timing its interrupts, or that learns the secret, can force one such change after another, in
  separate calls.

Devices are kept in a second table of the same kind, with its own secret. An `add` or a
`mask_device` for a new device can move every device in both of these ways, which takes about as
long for a million of them. If one call needs several moves, their times add up.

### Memory
A table takes 128 to 256 bytes for each entry that it held at its fullest, and the same for each
device that `device_count()` counted. It takes up to twice that while a call moves them, and it
never shrinks.

### Cryptography
The package uses the standard library's SipHash and SHA-256. That library says that no cryptographer
has read either of them, and marks its SHA-256 as experimental and not for production.

SipHash and your secret are what keep a guest from predicting the placement, or a later secret.
SHA-256 keeps a guest that has learned the secret from preparing collisions for a series of
later ones. That guest can only try sets of entries at random, hashing the whole table for each.
With a million entries, fewer than one set in a million makes a call change the secret twice, and
each further change is as unlikely again.

### Other languages
The package exports nothing, and a project that imports it can't export a handle that holds a
`Table`. That build is refused with `not-yours`, because a handle may only hold values that must be
finished if they're the project's own. So in place of `stet add`, copy these into one folder of your
project:

```text
remap.stet whole_devices.stet links.stet claim_terms.stet
devices.stet hash_table.stet secrets.stet proofs/
```

Import it by its path, as in `import ./remap/remap`. Then put the table in a `pub unique type` of
your own, export its methods, including one that closes it, and build with `--lib c`. `--lib rust`
and `--lib python` refuse such a handle even then, so those languages have to go through C.

## What's proved
- **Each call gives the answer that's described above,** apart from what's listed below as only
  tested. Starting from an empty table, that covers what a call returns, just when it's refused and
  which message it names, what it delivers and where, and what it does to the entries, the masks,
  the order and the counts.
- **A call changes nothing else.** Every other entry and device keeps its masks, its order and its
  pending messages, even when the table grows or changes its secret. Only `receive` counts a fault.
- **A pending message is delivered once, or dropped with its entry.** It outlasts masking again, a
  new target and any changes of data. Once an entry is removed or unplugged, nothing is delivered
  for its message until that arrives again, even if the entry is added back. The one exception is
  when `change_data` gives its data to another entry, which keeps its own pending message. The
  compiler also checks that a pending message is never copied or silently lost.
- **No chain is longer than 48 slots after any call,** whatever the messages, the device numbers and
  the secret are. That holds because `add`, `change_data` and `mask_device` check it on every call,
  and try new secrets until it's true. They aren't proved to end, though it's very likely that the
  first secret will do.
- **Entries are placed by SipHash-1-3, under the whole secret.** The first secret is the one that
  you gave. Each later one is SipHash-2-4, under all of the one before, of the SHA-256 of every
  entry's message, or for the devices' secret, of every device's number.
- **The interrupt path is safe.** `receive` and the calls that are marked "never" don't allocate,
  free or panic, and always end, as long as the same is true of your `inject` or `visit`. `add`,
  `remove`, `change_data`, `mask_device` and `unplug` never panic either, and `remove` and `unplug`
  always end. Running out of memory isn't covered.
- **A device that's unmasked and has no entries isn't stored.**

The calls that take a closure are proved with this package's own closures.

## What's only tested
- `list_device` and `unmask_device` are proved to pick the right entries in the right order, and
  `unmask_device` to call `inject` the right number of times. The last step, which hands each entry
  or target to your closure, is only tested.
- So are the count that `close` returns, the text of a refusal, and sharing a table behind a lock.
- Tests show that a change of secret spreads colliding keys out, that ordinary keys don't cause one,
  and that the devices' first secret is derived from yours.
- They show that a guest who knows the secret, and prepares for a series of them, gets no call to
  change it twice. No `add` then takes over two seconds, in a table of 950,000 entries.
- The figures for time and memory are only measured. A script checks that a small device is quick in
  a table of a million entries, and that a device with a million is quick to fill, to give new data
  and to empty.

The tests also compare the table with a plain list, and check its hashes against values from other
implementations. `sh slow/readme.sh` proves and runs the example above, and handlers for whole
devices and a change of data, in a project that imports the package. AGENTS.md says where each kind
of test is.
