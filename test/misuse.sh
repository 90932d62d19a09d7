#!/bin/sh
# A caller that copied a table could deliver a pending message twice, and one that dropped a table
# would lose it. Checks that the compiler refuses both.
set -eu
mkdir -p tmp
trap 'rm -f tmp/misuse.stet' EXIT

# Checks a program that makes a table, and then runs the given line.
check() {
  cat > tmp/misuse.stet <<PROGRAM
import remap { Table }

fn main() {
  irqs = Table.new([7; 16])
  $1
}
PROGRAM
  stet check tmp/misuse.stet 2>&1
}

expect_refusal() {
  if report=$(check "$1") || ! echo "$report" | grep -q "$2"; then
    echo "expected \"$2\" for: $1"
    echo "$report"
    exit 1
  fi
}

check '_ = irqs.close()'
expect_refusal '_ = irqs.size()' 'error: not-finished'
expect_refusal '_ = (copy irqs).close() + irqs.close()' "can't be copied"
