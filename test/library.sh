#!/bin/sh
# Uses the library as a carrier's own program would: from another project, which adds it.
set -eu

top=$(cd "$(dirname "$0")/.." && pwd)
scratch=$(mktemp -d)
trap 'rm -rf "$scratch"' EXIT
cd "$scratch"

stet new . tool empty
stet add "$top" carrier/parcels

# The program is README.md's example, word for word.
sed -n '/^```stet$/,/^```$/p' "$top/README.md" | grep -v '^```' > src/main.stet
stet run > printed
echo 'Look for P1 at Leeds' | diff - printed
