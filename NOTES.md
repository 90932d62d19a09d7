# Notes

## Open questions
- **How wide are the numbers?** The spec doesn't say. A device, a message's data, a destination and
  a vector are each 32 bits, and every value is allowed. Whether a guest may name a destination or
  a vector is for the hypervisor to check, before it puts them in the table.
- **What if a guest changes the data of a message that's pending?** The data is part of the key, so
  that's a removal and an add, and the spec says that the message is dropped. `remove` reports it,
  so a hypervisor that wants to carry it over can call `receive` on the new entry.
- **Should the secret last as long as the table?** The spec only asks for a secret-keyed hash. A
  guest might still find collisions by timing, so the table changes its secret when a chain gets
  long. The new one is derived from the old, so that's no help if the first secret has leaked.

## Rules that must always hold
1. A message only ever goes where its own entry says. One that matches no entry is counted as a
   fault, and is delivered nowhere.
2. Nothing is delivered while an entry is masked. If any messages arrived in that time, unmasking
   it delivers exactly one.
3. A pending message is never delivered once its entry has been removed, even if the entry is added
   again.
4. A delivery carries the vector and destination that the entry has at that moment.
5. Lookup and delivery never allocate or free.
6. A guest can't force entries into one chain by its choice of message data.
7. Changing one entry never loses or changes another, or its pending message.

## Other rules
- Masking an entry that's masked, or unmasking one that isn't, succeeds and changes nothing.
- Only `receive` counts a fault. The count is for the whole table, and is never reset.
- A refused `add` leaves the entry that was there as it was, with any pending message.
