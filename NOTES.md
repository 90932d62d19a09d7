# Notes

## Open questions
None.

## Rules that must always hold
1. A message only ever goes where its own entry says. One that matches no entry is reported as a
   fault, and is delivered nowhere.
2. Nothing is delivered while an entry's own mask or its device's is set. If any messages arrived in
   that time, exactly one is delivered, by the call that leaves both masks clear.
3. A pending message is never delivered once its entry has been removed or its device unplugged,
   even if the entry is added again.
4. A delivery carries the vector and destination that the entry has at that moment.
5. Lookup and delivery never allocate or free. Nor does unmasking a device, asking about it or
   listing it.
6. A guest can't force entries or devices into one chain by its choice of message data or of device
   numbers. No chain is longer than 48 slots after any call, whatever a guest knows.
7. Changing one entry never loses or changes another, or its pending message.
8. No message from a device can make the table panic, whatever came before it.
9. The fault count never goes down. Each fault adds exactly one until it's full, at 2^64 - 1, and
   then it stays there. A full count changes nothing else.
10. A refusal names the message that was refused, with all 32 bits of its device and of its data.
    For a change of data, that's the old message if it has no entry, and otherwise the new one.
11. A call on one device never changes another's mask, entries or pending messages.
12. A device's mask and its entries' own masks are separate. Changing one kind never changes the
    other.
13. A call on a device accepts any number. It's never refused, never counts a fault and never
    panics.
14. A device is listed and unmasked in the order in which its entries were added, oldest first, so
    the order tells a guest nothing about the secret. Changing an entry's data never moves it.
15. A device that has no entries and isn't masked takes no room, so devices that come and go can't
    make the table grow without end.
16. A call on a device takes time in proportion to that device's entries, not the table's, except
    that masking may make the table grow. Asking for its mask or its count takes constant time.
    Adding or removing one entry, or changing its data, takes no longer when its device has more.
17. An entry whose data is changed is still the same entry, with its target, its own mask and any
    pending message. A message that was held before the change is delivered exactly once, when both
    masks are clear, unless its entry is removed or its device unplugged first. The change itself
    delivers nothing, counts no fault and never panics.
18. Without the secret, nobody can predict a later one. A new secret depends on all of the old one,
    and no call but `Table.new` takes random bytes.
19. A guest that knows the secret, the code and every entry has no practical way to prepare for a
    series of secrets, by entries or by devices, so that one call goes through them. It may force
    one change after another, in separate calls, and the pause for each is accepted.
20. The count of devices is exactly the number that have entries or are masked. Asking for it takes
    constant time, and never allocates, frees or panics.
21. Changing an entry's data to data that another of its device's entries has is refused, and
    changes nothing.

## Other rules
- A device, a message's data, a destination and a vector are 32 bits each, and every value is
  allowed. The hypervisor checks a guest's targets.
- Setting a mask that's set, or clearing one that isn't, succeeds and changes nothing. That goes for
  an entry's own mask and for a device's.
- Only `receive` counts a fault. The count is for the whole table.
- A refused `add` leaves the entry that was there as it was, with any pending message, and in its
  place in the device's order.
