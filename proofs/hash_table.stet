// The lemmas that the hash table's proofs use.
part of hash_table

proof fn mask_is_remainder(hash: u64, capacity: Size) {
  require capacity.is_power_of_two()

  claim Int(hash & u64(capacity - 1)) == Int(hash) % capacity

  prove u64(capacity).is_power_of_two()
}
