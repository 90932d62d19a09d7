# Notes

## Rules that must always hold
1. A message only ever goes where its own entry says, to the destination and vector that the entry
   has at the moment of delivery. One that matches no entry is a fault, and is delivered nowhere.
2. Nothing is delivered while an entry's own mask or its device's is set. If any messages arrived in
   that time, exactly one is delivered, by the call that leaves both masks clear. That holds even if
   the entry's data has changed, since it's still the same entry, with its target and its own mask.
   The change itself delivers nothing.
3. A pending message is never delivered once its entry has been removed or its device unplugged,
   even if the entry is added again.
4. A call on one entry never loses or changes another entry, or its pending message. A call on one
   device never changes another's mask, entries or pending messages.
5. A device's mask and its entries' own masks are separate. Changing one kind never changes the
   other.
6. A device is listed and unmasked in the order in which its entries were added, oldest first, so
   the order tells a guest nothing about the secret. Changing an entry's data never moves it.
7. No two entries of a device have the same data, so an `add` or a change of data that would break
   that is refused. A refusal changes nothing, and names the message that was refused, with all 32
   bits of its device and of its data. For a change of data, that's the old message if it has no
   entry, and otherwise the new one. A call on a device accepts any number, and is never refused.
8. Only `receive` counts a fault, and the count never goes down. Each fault adds exactly one until
   the count is full, at 2^64 - 1. It then stays there, and nothing else behaves differently.
9. The count of devices is exactly the number that have entries or are masked. Any other device
   takes no room, so devices that come and go can't make the table grow without end.
10. Lookup and delivery never allocate or free. Nor does unmasking a device, asking about it,
    listing it or counting the devices. No message, change of data, call on a device or count of
    the devices can make the table panic, whatever came before it.
11. A call on a device takes time in proportion to that device's entries, not the table's, except
    that masking may make the table grow. Asking for its mask or its size, or for the count of
    devices, takes constant time. Adding or removing one entry, or changing its data, takes no
    longer when its device has more.
12. A guest can't flood the table by its choice of message data or of device numbers: no chain is
    longer than 48 slots after any call, whatever it knows. Each new secret depends on all of the
    old one, so nobody can predict it without that, and only `Table.new` takes random bytes. Even a
    guest that knows the secret, the code and every entry has no practical way to make one call go
    through a series of secrets. It may force one change after another, in separate calls, and the
    pause for each is accepted.

## Other rules
- Setting a mask that's set, or clearing one that isn't, succeeds and changes nothing. That goes for
  an entry's own mask and for a device's.
