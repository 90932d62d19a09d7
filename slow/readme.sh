#!/bin/sh
# Proves and runs README.md's example, and two more guests, in a project that imports the package.
# The package's own proofs can't show what an importer is able to prove, or which inject it's
# allowed to pass. Then builds a C library from the files that README.md says to copy.
set -eu
package=$PWD
project=$(mktemp -d)
trap 'rm -rf "$project"' EXIT
cd "$project"

mkdir src
cp "$package/package.stet" .
stet add "$package" local/remap

# Prints README.md's block of code in the given language.
readme_block() {
  sed -n "/^\`\`\`$1\$/,/^\`\`\`\$/p" "$package/README.md" | sed '1d; $d'
}

# Puts the code on standard input between the import and the main of README.md's example, and notes
# the line that it should print.
use_guest() {
  {
    readme_block stet | sed -n '1,2p'
    cat
    echo
    readme_block stet | sed -n '/^fn main/,$p'
  } > example.txt
  output=$1
}

# Checks that the example is proved and prints its line, once the given sed script has edited it.
expect_success() {
  sed "$1" example.txt > src/main.stet
  stet prove
  [ "$(stet run src/main.stet)" = "$output" ]
}

readme_block stet > example.txt
output='2: 80'
grep -q 'claim never panics' example.txt
expect_success ''

# The table's own panics are out of reach, even for an importer that allows none.
also_remove='s/^  irqs.retarget/  _ = irqs.remove(Message { ..disk, data: 2 })\n&/'
expect_success "$also_remove; 1i must not panic"

# An inject that can panic is allowed, but its handler can't then claim that it never does.
may_panic='s/raised = target/if target.vector > 255 { panic("no such vector") }; &/'
expect_success "$may_panic; /claim never panics/d"

sed "$may_panic" example.txt > src/main.stet
verdict="couldn't rule out the panic at line 9 (in .on_doorbell.)"
if report=$(stet prove 2>&1) || ! echo "$report" | grep -q "$verdict"; then
  echo 'expected the claim to be refused for an inject that can panic'
  echo "$report"
  exit 1
fi

# The same goes for the calls on a whole device.
use_guest '3 65 1' <<'GUEST'
// The guest has cleared the function mask.
fn on_unmask(edit irqs: Table, device: u32, edit raised: Target?) {
  claim never allocates
  claim never frees
  claim never panics

  irqs.unmask_device(device, target => { raised = target })
}

// The guest reads the first 64 pending bits. Here, a message's data is its entry's number.
fn pending_bits(irqs: Table, device: u32) -> u64 {
  claim never allocates
  claim never frees
  claim never panics

  var bits: u64 = 0
  irqs.list_device(device, entry => {
    if entry.status is :pending and entry.data < 64 { bits |= u64(1) << entry.data }
  })

  bits
}

fn run_guest(edit irqs: Table) {
  var raised: Target? = none
  disk: u32 = 0x0100
  reads = Message { device: disk, data: 0 }
  writes = Message { device: disk, data: 1 }
  irqs.mask_device(disk)  // This covers the entries that are added next.
  irqs.add(reads, Target { destination: 0, vector: 65 })
  irqs.add(writes, Target { destination: 1, vector: 66 }, is_masked: true)
  for message in [reads, writes] { _ = irqs.receive(message, target => { raised = target }) }
  bits = pending_bits(irqs, disk)  // Both are held.
  on_unmask(edit irqs, disk, edit raised)  // This delivers one. The other has its own mask.
  dropped = irqs.unplug(disk)
  if raised is some(target) { Console.print("{bits} {target.vector} {dropped}") }  // 3 65 1
}
GUEST
[ "$(grep -c 'claim never' example.txt)" = 6 ]
expect_success ''
expect_success '1i must not panic'
expect_success "$may_panic; /claim never panics/d"

# And for a change of data.
use_guest '9: 65' <<'GUEST'
// The guest has written an entry's data. If that's refused, the entry keeps its old message.
fn on_data_write(edit irqs: Table, edit message: Message, data: u32) {
  claim never panics

  irqs.change_data(message, data)
  message.data = data
}

fn run_guest(edit irqs: Table) {
  var raised: Target? = none
  var disk = Message { device: 0x0100, data: 7 }
  irqs.add(disk, Target { destination: 0, vector: 65 }, is_masked: true)
  _ = irqs.receive(disk, target => { raised = target })  // This is held.
  on_data_write(edit irqs, edit disk, 9)
  irqs.unmask(disk, target => { raised = target })  // This delivers it.
  if raised is some(target) { Console.print("{disk.data}: {target.vector}") }  // 9: 65
}
GUEST
grep -q 'claim never panics' example.txt
expect_success ''
expect_success '1i must not panic'

# The files that README.md lists are enough to give a host in C a table.
mkdir -p copied/remap
cd copied
cp "$package/package.stet" .
for file in $(readme_block text); do cp -R "$package/${file%/}" remap/; done
cat > irqs.stet <<'LIBRARY'
import ./remap/remap { Table }

pub unique type Irqs { irqs: Table }

export fn Irqs.new(secret: [u8; 16]) -> Irqs { Irqs { irqs: Table.new(secret) } }

export fn Irqs.close(take self) -> Size {
  Irqs { irqs } = take self
  irqs.close()
}
LIBRARY
stet build irqs.stet --lib c -o out
