// When a hash table changes its secret, and where the new one comes from.
//
// An attacker who can time lookups may find colliding keys without knowing the secret. So when a
// chain gets too long, the table places every key again under a new secret, and the collisions
// found so far are of no use. The new secret is SipHash-2-4, under the old one, of the SHA-256 of
// every key.
// - It comes from the old secret so that nobody can predict it without that one. The table then
//   needs no random source.
// - It comes from every key so that an attacker who does have the old secret can't add keys that
//   collide under the new one beforehand, since adding them changes it.
// - The keys go through SHA-256 because their digest has to hold up against that same attacker.
//   SipHash isn't made for a secret that's known, and in a sum of hashes, some keys can be chosen
//   to cancel the rest.
part of hash_table

// The most slots that a chain may have. Chance almost never makes a longer one: even in a table
// that's due to grow, the odds are under 1 in 10^13 for each slot.
const max_chain = 48

// Changes the secret, as many times as it takes for no chain to be too long.
fn HashTable.scatter(edit self) {
  proved require @is_consistent()

  claim @is_valid() and @agrees_with(old self)
  claim @mixes_keys_into(old @secret)

  spec keys = @keys()
  keys_digest = digest(@keys())
  spec var changes = 0
  while @longest_chain() > max_chain {
    invariant changes >= 0
      and @secret == secret_after(old @secret, Changes { keys, count: changes })

    @secret = next_secret(@secret, keys_digest)
    spec changes += 1
    @rehash(@slots.size)
  }
}

// Every key, in the order of the slots.
fn HashTable.keys(self) -> List<u64> {
  claim every key: u64 { result.has(key) == (@value_of(key) is not none) }

  var keys = List<u64>()
  keys.reserve(@size)
  for slot in @slots {
    if slot.value is not none { keys.push(slot.key) }
  }

  keys
}

fn digest(keys: [u64]) -> [u8; 32] {
  claim result == sha256.sha256_of(bytes_of(keys))

  var hash = sha256.Sha256.new()
  for at, key in keys {
    invariant hash.has_input(bytes_of(keys[..at]))

    hash.add(key.le_bytes())
  }

  hash.digest()
}

fn next_secret(secret: [u8; 16], keys_digest: [u8]) -> [u8; 16] {
  require keys_digest.size == 32

  claim result.load_le64(0) == siphash.siphash_spec(secret, keys_digest[..16], 2, 4)
  claim result.load_le64(8) == siphash.siphash_spec(secret, keys_digest[16..], 2, 4)

  var next = [u8(0); 16]
  next.store_le64(0, siphash.siphash(secret, keys_digest[..16]))
  next.store_le64(8, siphash.siphash(secret, keys_digest[16..]))
  next
}

// The claims about the secret are written in these terms, which are never compiled.

pub spec fn HashTable.current_secret(self) -> [u8; 16] { @secret }

// Some changes of secret in a row. The table holds the same keys through all of them.
spec data Changes { keys: List<u64>, count: Int }

// The secret that a table has once it has made those changes.
spec fn secret_after(first: [u8; 16], changes: Changes) -> [u8; 16] {
  decreases changes.count

  if changes.count <= 0 { return first }
  next_secret(
    secret_after(first, Changes { ..changes, count: changes.count - 1 }),
    sha256.sha256_of(bytes_of(changes.keys)),
  )
}

// Whether a secret is the first one, or comes from it by next_secret alone.
pub spec fn descends_from(secret: [u8; 16], first: [u8; 16]) -> Bool {
  secret == first or any changes: Changes { secret == secret_after(first, changes) }
}

// Whether the secret is still the first one, or comes from it and all the keys that are now held.
// This implies descends_from, which the claims of Table and Devices use.
spec fn HashTable.mixes_keys_into(self, first: [u8; 16]) -> Bool {
  @secret == first or any changes: Changes {
    @secret == secret_after(first, changes)
      and every key: u64 { changes.keys.has(key) == (@value_of(key) is not none) }
  }
}

spec fn bytes_of(keys: [u64]) -> [u8] {
  claim result.size == 8 * keys.size

  last = keys.last() else return []
  bytes_of(keys[..keys.size - 1]) + last.le_bytes()
}
