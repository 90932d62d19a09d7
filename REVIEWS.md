# Reviews

## 2027-01-07, at 005da67
No bug found.

### For the owner to decide
Both are gaps that README.md or NOTES.md names.

1. **A guest that learns the secret can stall the table for minutes.** README.md said seconds. Every
   later secret follows from the first, so the guest can prepare collisions for many of them, and
   one call then moves every entry once for each. Behind a lock, every guest's interrupts wait.
   - Input: the secret `[7; 16]`, and 950,000 ordinary entries. For each of the first N secrets, one
     device adds 56 entries whose searches start in the last 24 of the 2^22 slots. Those for the
     first secret are added last.
   - With N = 36, which is 2,016 entries and within MSI-X's limit, one `add` took 6.3 s. With
     N = 1,000, which is 56,000 entries and took 79 s to prepare, one `add` took 185 s.
   - Is that acceptable once a secret has leaked? No call gives a table a fresh one.
2. **A guest can't give an entry data that another entry of its device has.** This is the open
   question in NOTES.md.
   - Input: device 1 has data 7 at (0, 64) and data 8 at (1, 66). Data 7 is masked, sent, and changed
     to 8.
   - The change fails with `DuplicateEntry`, and nothing is lost: unmasking data 7 delivers (0, 64).
     But the guest now thinks that both entries have data 8, and a message with that goes to (1, 66).
     A guest that swaps two entries' data passes through this state.
   - Is it enough to leave that to the hypervisor?

### What was tried
- 2.4 million random calls from a project that imports the package, compared with a separate model
  after each call. They covered every call, the text of each refusal and the count from `close`.
  They used 0, 2^31 and 2^32 - 1 as devices and data, and also data and device numbers that were
  built to collide, around the end of the slots, under each of four successive secrets.
- Copying, dropping or overwriting a table, alone or inside a list, map, box, optional or locked
  type. Printing it, writing `faults`, changing it from `inject` or `visit`, and changing it in a
  task that may panic. The compiler refuses each.
- The benchmark, and peak memory at 2^20 entries and one more, with few devices and with one for
  each entry. Both agree with README.md.
- The demo, slow/readme.sh, and a release of README.md's third example in an importing project.
- Deliberate slips in a scratch copy. The proofs catch an allocation in a delivery, a hash that
  ignores a bit of the key, and a fault that's reported as held. They don't catch `list_device`
  skipping an entry just before it calls `visit`, so README.md now lists that step as only tested.
