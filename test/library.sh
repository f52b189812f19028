#!/bin/sh
# Uses the library as a carrier's own program would: from another project, which adds it.
set -eu

top=$(cd "$(dirname "$0")/.." && pwd)
scratch=$(mktemp -d)
trap 'rm -rf "$scratch"' EXIT
cd "$scratch"

stet new . tool empty
stet add "$top" carrier/parcels

# The program is README.md's example, word for word.
sed -n '/^```stet$/,/^```$/p' "$top/README.md" | grep -v '^```' > src/main.stet
stet run > printed
echo 'Look for P1 at Leeds' | diff - printed

# A caller can use the pub methods of the library's types, even those that README.md leaves out.
cat > src/main.stet <<'END'
import carrier/parcels { Event, Limits }

fn main() {
  Console.print("{Event.seen.is_sorting()} {Event.attempted.is_sorting()}")
  Console.print("{Limits(48h, 240h, 2).call_for_search(48h, 48h)}")
}
END
stet run > printed
printf 'true false\ntrue\n' | diff - printed
