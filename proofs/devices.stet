// The lemma that shows the count of devices to be right after a change.
part of devices

proof fn recounting(before: HashTable<Device>, after: HashTable<Device>, number: u32) {
  require after.agrees_except(number, before)

  claim stored_count(after) - Int(after.value_of(number) is not none)
    == stored_count(before) - Int(before.value_of(number) is not none)

  count_differs_at(
    range_list(0, 1 << 32),
    number,
    other => after.value_of(u32.wrap(other)) is not none,
    other => before.value_of(u32.wrap(other)) is not none,
  )
}
