# Notes

## Open questions
- **How wide are the numbers?** The spec doesn't say. A device, a message's data, a destination and
  a vector are each 32 bits, and every value is allowed. Whether a guest may name a destination or
  a vector is for the hypervisor to check, before it puts them in the table.
- **What if a guest changes the data of a message that's pending?** The data is part of the key, so
  that's a removal and an add, and the spec says that the message is dropped. `remove` reports it,
  so a hypervisor that wants to carry it over can call `receive` on the new entry.
- **Should the secret last as long as the table?** The spec only asks for a secret-keyed hash. A
  guest might still find collisions by timing, so the table changes its secret when a chain gets
  long. The new one is derived from the old, so that's no help if the first secret has leaked. A
  guest that knows it can plant collisions for many secrets ahead, and one `add` then tries them
  all. With 2,009 such entries, that took 6 ms in a table of 2,048, and 7.6 s in one of a million.
  The alternative is for `add` to take fresh random bytes from its caller.
- **May an `add` hold up interrupts?** The spec lets it allocate, and sets no time. One that moves a
  million entries takes 100 to 200 ms, and cores that share the table wait. The alternatives are a
  capacity that's given to `Table.new`, which would also limit memory, or moving a few at a time.
- **What should a fault do when the count is full?** It panics. That takes 2^64 faults, which no
  device can send, but a hypervisor that's proved not to panic has to rule it out for itself. The
  alternative is a count that stops at its maximum.

## Rules that must always hold
1. A message only ever goes where its own entry says. One that matches no entry is counted as a
   fault, and is delivered nowhere.
2. Nothing is delivered while an entry is masked. If any messages arrived in that time, unmasking
   it delivers exactly one.
3. A pending message is never delivered once its entry has been removed, even if the entry is added
   again.
4. A delivery carries the vector and destination that the entry has at that moment.
5. Lookup and delivery never allocate or free.
6. A guest can't force entries into one chain by its choice of message data.
7. Changing one entry never loses or changes another, or its pending message.

## Other rules
- Masking an entry that's masked, or unmasking one that isn't, succeeds and changes nothing.
- Only `receive` counts a fault. The count is for the whole table, and is never reset.
- A refused `add` leaves the entry that was there as it was, with any pending message.
