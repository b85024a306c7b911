#!/bin/sh
# Runs README.md's examples in order, and compares what they print with what it shows.
set -eu

readme=$(dirname "$0")/../README.md
bestfew() { "$PROGRAM" "$@"; }

# An example is a block of shell that begins with `bestfew`, and its output is a block of text.
awk '
  /^```/ { block = $0; first = NR + 1; next }
  NR == first { is_example = /^bestfew / }
  block == "```sh" && is_example { print > "examples" }
  block == "```text" { print > "shown" }' "$readme"

. ./examples > printed
diff shown printed
