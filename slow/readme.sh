#!/bin/sh
# Proves and runs README.md's examples in a project that imports the package. The package's own
# proofs can't show what an importer is able to prove, or which inject it's allowed to pass.
set -eu
package=$PWD
project=$(mktemp -d)
trap 'rm -rf "$project"' EXIT
cd "$project"

mkdir src
cp "$package/package.stet" .
stet add "$package" local/remap

# Takes the example that has the given number, and notes the line that it should print.
use_example() {
  awk -v wanted="$1" '/^```$/ { inside = 0 } inside; /^```stet$/ { inside = ++seen == wanted }' \
    "$package/README.md" > example.txt
  output=$2
}

# Checks that the example is proved and prints its line, once the given sed script has edited it.
expect_success() {
  sed "$1" example.txt > src/main.stet
  stet prove
  [ "$(stet run src/main.stet)" = "$output" ]
}

use_example 1 '2: 80'
grep -q 'claim never panics' example.txt
expect_success ''

# The table's own panics are out of reach, even for an importer that allows none.
also_remove='s/^  irqs.retarget/  _ = irqs.remove(Message { ..disk, data: 2 })\n&/'
expect_success "$also_remove; 1i must not panic"

# An inject that can panic is allowed, but its handler can't then claim that it never does.
may_panic='s/raised = target/if target.vector > 255 { panic("no such vector") }; &/'
expect_success "$may_panic; /claim never panics/d"

sed "$may_panic" example.txt > src/main.stet
verdict="couldn't rule out the panic at line 9 (in .on_doorbell.)"
if report=$(stet prove 2>&1) || ! echo "$report" | grep -q "$verdict"; then
  echo 'expected the claim to be refused for an inject that can panic'
  echo "$report"
  exit 1
fi

# The same goes for the calls on a whole device.
use_example 2 '3 65 1'
[ "$(grep -c 'claim never' example.txt)" = 6 ]
expect_success ''
expect_success '1i must not panic'
expect_success "$may_panic; /claim never panics/d"

# And for a change of data.
use_example 3 '9: 65'
grep -q 'claim never panics' example.txt
expect_success ''
expect_success '1i must not panic'
