# Notes

## Open questions
None.

## Rules that must always hold
1. A message only ever goes where its own entry says. One that matches no entry is reported as a
   fault, and is delivered nowhere.
2. Nothing is delivered while an entry is masked. If any messages arrived in that time, unmasking
   it delivers exactly one.
3. A pending message is never delivered once its entry has been removed, even if the entry is added
   again.
4. A delivery carries the vector and destination that the entry has at that moment.
5. Lookup and delivery never allocate or free.
6. A guest can't force entries into one chain by its choice of message data.
7. Changing one entry never loses or changes another, or its pending message.
8. No message from a device can make the table panic, whatever came before it.
9. The fault count never goes down. Each fault adds exactly one until it's full, at 2^64 - 1, and
   then it stays there. A full count changes nothing else.
10. A refusal names the message that was refused, with all 32 bits of its device and of its data.

## Other rules
- A device, a message's data, a destination and a vector are 32 bits each, and every value is
  allowed. The hypervisor checks a guest's targets.
- To change an entry's data, remove it and add another. That drops a pending message.
- Masking an entry that's masked, or unmasking one that isn't, succeeds and changes nothing.
- Only `receive` counts a fault. The count is for the whole table.
- A refused `add` leaves the entry that was there as it was, with any pending message.
