# Notes

## Open questions
- **How wide are the numbers?** The spec doesn't say. A device, a message's data, a destination and
  a vector are each 32 bits, and every value is allowed. Whether a guest may name a destination or
  a vector is for the hypervisor to check, before it puts them in the table.

## Rules that must always hold
1. A message only ever goes where its own entry says. One that matches no entry is counted as a
   fault, and is delivered nowhere.
2. Nothing is delivered while an entry is masked. If any messages arrived in that time, unmasking
   it delivers exactly one.
3. A pending message is never delivered once its entry has been removed, even if the entry is added
   again.
4. A delivery carries the vector and destination that the entry has at that moment.
5. Lookup and delivery never allocate or free.
6. A guest can't force entries into one chain by its choice of message data.
7. Changing one entry never loses or changes another, or its pending message.
