#!/bin/sh
# Proves and runs README.md's example in a project that imports the package. The package's own
# proofs can't show what an importer is able to prove, or which inject it's allowed to pass.
set -eu
package=$PWD
project=$(mktemp -d)
trap 'rm -rf "$project"' EXIT
cd "$project"

mkdir src
cp "$package/package.stet" .
stet add "$package" local/remap
sed -n '/^```stet$/,/^```$/p' "$package/README.md" | sed '1d;$d' > example.txt

# Checks that the example is proved and prints its line, once the given sed script has edited it.
expect_success() {
  sed "$1" example.txt > src/main.stet
  stet prove
  [ "$(stet run src/main.stet)" = '2: 80' ]
}

grep -q 'claim never panics' example.txt
expect_success ''

# The table's own panics are out of reach, even for an importer that allows none.
expect_success '1i must not panic'

# An inject that can panic is allowed, but its handler can't then claim that it never does.
may_panic='s/raised = target/if target.vector > 255 { panic("no such vector") }; &/'
expect_success "$may_panic; /claim never panics/d"

sed "$may_panic" example.txt > src/main.stet
verdict="couldn't rule out the panic at line 9 (in .on_doorbell.)"
if report=$(stet prove 2>&1) || ! echo "$report" | grep -q "$verdict"; then
  echo 'expected the claim to be refused for an inject that can panic'
  echo "$report"
  exit 1
fi
