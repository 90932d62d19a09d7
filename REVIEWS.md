# Reviews

## 2027-01-07, at 005da67
No bug found.

### For the owner to decide
Both are gaps that README.md or NOTES.md names.

1. **A guest that learns the secret can stall the table for minutes.** README.md said seconds. Every
   later secret follows from the first, so the guest can prepare collisions for many of them, and
   one call then moves every entry once for each. Behind a lock, every guest's interrupts wait.
   - Input: the secret `[7; 16]`, and 950,000 ordinary entries. For each of the first N secrets, one
     device adds 56 entries whose searches start in the last 24 of the 2^22 slots. Those for the
     first secret are added last.
   - With N = 36, which is 2,016 entries and within MSI-X's limit, one `add` took 6.3 s. With
     N = 1,000, which is 56,000 entries and took 79 s to prepare, one `add` took 185 s.
   - Is that acceptable once a secret has leaked? No call gives a table a fresh one.
2. **A guest can't give an entry data that another entry of its device has.** This is the open
   question in NOTES.md.
   - Input: device 1 has data 7 at (0, 64) and data 8 at (1, 66). Data 7 is masked, sent, and changed
     to 8.
   - The change fails with `DuplicateEntry`, and nothing is lost: unmasking data 7 delivers (0, 64).
     But the guest now thinks that both entries have data 8, and a message with that goes to (1, 66).
     A guest that swaps two entries' data passes through this state.
   - Is it enough to leave that to the hypervisor?

### What was tried
- 2.4 million random calls from a project that imports the package, compared with a separate model
  after each call. They covered every call, the text of each refusal and the count from `close`.
  They used 0, 2^31 and 2^32 - 1 as devices and data, and also data and device numbers that were
  built to collide, around the end of the slots, under each of four successive secrets.
- Copying, dropping or overwriting a table, alone or inside a list, map, box, optional or locked
  type. Printing it, writing `faults`, changing it from `inject` or `visit`, and changing it in a
  task that may panic. The compiler refuses each.
- The benchmark, and peak memory at 2^20 entries and one more, with few devices and with one for
  each entry. Both agree with README.md.
- The demo, slow/readme.sh, and a release of README.md's third example in an importing project.
- Deliberate slips in a scratch copy. The proofs catch an allocation in a delivery, a hash that
  ignores a bit of the key, and a fault that's reported as held. They don't catch `list_device`
  skipping an entry just before it calls `visit`, so README.md now lists that step as only tested.

## 2027-01-07, at abc9dc4
No bug found. This second review looked where the first didn't, and the first one's two questions
still stand.

### For the owner to decide
README.md names the last three, but not the first.

1. **A hypervisor that's written in C or Rust can't keep a table between calls.** The package has no
   exports, and an importer can't add its own.
   - Input: an importing project has `pub unique type Irqs { irqs: Table }`, and an
     `export fn Irqs.new` that returns one. It's built with `--lib c` or `--lib rust`.
   - The build is refused with `not-yours`, since the handle holds another package's `must finish`
     value. Boxing the table doesn't help. It does build if the package's files are copied in as the
     project's own modules, or if one Stet call owns the table from start to end.
   - SPEC.md asks for "a package that other programs import". Does that mean only Stet programs?
2. **An `inject` that panics ends the whole process, if the table is behind a lock.** README.md
   allows such an `inject`, and advises a lock. A guest chooses its targets, and the table accepts
   any, so one unchecked vector can stop every guest.
   - Input: a locked type holds a masked device with three pending entries. `unmask_device` is
     called inside `tasks.isolated`, and `inject` panics at the second entry.
   - The process exits with 101. That's Stet's rule for locked types, and it means that nobody sees
     a device that's half unmasked. Should README.md warn of it?
3. **Running out of memory in `add` ends the process.** The call has no way to refuse.
   - Input: in the C build, `malloc` refuses blocks of over 200 MiB. Entry 1,048,577 is added.
   - The process aborts. Is it enough to tell the hypervisor to limit each guest's entries? A limit
     on `size()` misses masked devices: with five million of them, it's still 0.
4. **A guest can force a change of secret by timing alone, though slowly.**
   - Input: a table has 950,000 entries and a secret that the guest doesn't know. One device times
     messages that match nothing, and keeps adding an entry for the slowest. It read the processor's
     cycle counter in the same process, which is a better clock than a guest would have.
   - It forced a change every 70 to 140 s, with 226 to 543 entries and over a billion faults each
     time. Each change took 270 to 400 ms, where README.md has 100 to 200. Is that stall acceptable?

### What was tried
- Every state of a device with up to four entries, under the data 0, 1, 2^31 and 2^32 - 1, and every
  pair of calls from each state. That's 10,602 states and 23 million runs of an optimized C build,
  each compared with a separate model, beside another device's pending entry.
- Counting the real calls of `malloc` and `free` in those runs. The calls that README.md says never
  use the heap made none, and `close` gave back every byte.
- 50 million changes of data and renumberings, in a table at its fullest with 2^20 devices. It never
  grew or changed its secret, and its speed stayed within about a tenth.
- One device with 2^24 + 1 entries, all held, delivered and unplugged. The time to grow is in
  proportion to the table, and was 3.6 s at that size. Memory stayed within README.md's figures.
- Four real threads making two million calls on one locked table, while masking each other's
  devices, and a deadline that passes while `inject` waits in `unmask_device`. Each held message was
  delivered once.
- The same 500,000 random steps in optimized, development, JavaScript and Wasm builds, which agree.
- Reaching the secret from an importer, by a private module, a field or `trace`. None shows it.
- `stet release` of the package, and `stet prove deps` in an importer, which doesn't get the saved
  proofs. Both pass.
- An arm64 build couldn't be tried, since the toolchain here has no runtime for it.
