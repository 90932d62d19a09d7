const secret: [u8; 16] = [7; 16]

test "every key is still found after the table has grown" {
  var numbers = HashTable<Int>.new(secret)
  for n in 0..1000 { numbers.insert(u64(n), -n) }
  expect numbers.size == 1000 and numbers.slots.size == 2048
  for n in 0..1000 { expect numbers.get(u64(n)) == -n }
  expect numbers.get(1000) is none
}

test "a vacant slot isn't mistaken for the key 0" {
  expect HashTable<Int>.new(secret).get(0) is none
}
