#!/bin/sh
# Tests the output and exit codes of the built program, $PROGRAM.
set -eu

top=$(cd "$(dirname "$0")/.." && pwd)
examples=$top/examples
scratch=$(mktemp -d)
trap 'rm -rf "$scratch"' EXIT
cd "$scratch"

parcels() {
  "$PROGRAM" --search-after 48h --lost-after 240h --max-attempts 2 --now 2027-01-07T09:00:00Z "$@"
}

# Runs a command, saves what it prints in the files out and err, and checks its exit code.
expect_exit() {
  expected_code=$1
  shift
  code=0
  "$@" > out 2> err || code=$?
  if [ "$code" != "$expected_code" ]; then
    echo "$*: expected exit code $expected_code, but got $code: $(cat err)"
    exit 1
  fi
}

# Prints the block of README.md that's fenced with this language.
readme_block() { sed -n "/^\`\`\`$1\$/,/^\`\`\`\$/p" "$top/README.md" | grep -v '^```'; }

# README.md's first example runs word for word, and prints what it shows.
mkdir tmp
printf '#!/bin/sh\nexec "$PROGRAM" "$@"\n' > tmp/parcels
chmod +x tmp/parcels
readme_block sh > example
expect_exit 0 sh example
readme_block text | diff - out

expect_exit 0 parcels "$examples/scans.jsonl"
diff "$examples/standings.txt" out

sort -r "$examples/scans.jsonl" | parcels | diff "$examples/standings.txt" -

echo 'not a scan' > bad
expect_exit 1 parcels bad
grep -qF 'bad, line 1' err

expect_exit 2 parcels missing
grep -qF 'no such file or folder' err

# A report that couldn't be written mustn't pass for a whole one.
if [ -c /dev/full ]; then
  to_full_disk() { parcels "$@" > /dev/full; }
  expect_exit 3 to_full_disk "$examples/scans.jsonl"
  grep -qF 'the output is incomplete' err
fi

# A scan from the future changes nothing but standard error.
echo '{"at":"2072-01-04T08:00:00Z","place":"Leeds","parcel":"P5","event":"seen"}' > future
expect_exit 0 parcels future "$examples/scans.jsonl" future
diff "$examples/standings.txt" out
echo 'parcels: scans left out for being after the time of the report: 2' | diff - err
