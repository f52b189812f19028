#!/bin/sh
# Runs the built program, $PROGRAM, on a million scans, on a million records, on crowds of failed
# deliveries and late unpackings, on absurdly deep nesting, and on a crowd of parcels that are
# waiting to go back.
set -eu

scratch=$(mktemp -d)
trap 'rm -rf "$scratch"' EXIT
cd "$scratch"

parcels() {
  "$PROGRAM" --search-after 48h --lost-after 240h --max-attempts 3 --now 2027-01-07T09:00:00Z "$@"
}

expect_count() {
  count=$(grep -c -- "$1" out || true)
  [ "$count" = "$2" ] || { echo "expected $2 lines with '$1', but got $count"; exit 1; }
}

# What the awk programs below share. A time is a day in January 2027 and a clock, as in 04T08:00:00.
writers='function scan(time, place, kind, name, event) {
  printf "{\"at\":\"2027-01-%sZ\",\"place\":\"%s\",\"%s\":\"%s\",\"event\":%s}\n",
    time, place, kind, name, event
}
function pack(time, kind, name, container) {
  scan(time, "Leeds", kind, name, "\"packed\",\"into\":\"" container "\"")
}'

# 500,000 parcels go in 10,000 bags, 500 cages and 25 trailers. One in a thousand is left behind.
# The newest scans are uploaded first.
awk "$writers"' BEGIN {
  for (i = 0; i < 25; i++) scan("06T12:00:00", "York", "container", "trailer" i, "\"seen\"")
  for (i = 0; i < 500000; i += 1000) scan("04T12:00:00", "Leeds", "parcel", "P" i, "\"seen\"")
  for (i = 0; i < 25; i++) scan("04T11:00:00", "Leeds", "container", "trailer" i, "\"departed\",\"to\":\"York\"")
  for (i = 0; i < 500; i++) pack("04T10:00:00", "container", "cage" i, "trailer" i % 25)
  for (i = 0; i < 10000; i++) pack("04T09:00:00", "container", "bag" i, "cage" i % 500)
  for (i = 0; i < 500000; i++) pack("04T08:00:00", "parcel", "P" i, "bag" i % 10000)
  for (i = 0; i < 500000; i++) scan("04T07:00:00", "Leeds", "parcel", "P" i, "\"seen\"")
}' > wide
parcels wide > out
expect_count 'presumed  at York' 499500
expect_count 'search due' 500

# Every parcel is then searched for at Leeds. Half were paid for before their scans, and as many
# payments again are for parcels with no scan.
awk "$writers"' BEGIN {
  for (i = 0; i < 500000; i++) scan("07T08:00:00", "Leeds", "parcel", "P" i, "\"searched\"")
  for (i = 0; i < 500000; i++) scan("03T12:00:00", "Claims", "parcel", (i % 2 ? "P" : "Q") i, "\"paid\"")
}' > records
parcels --due-only wide records > out 2> err
expect_count ' due$' 250000
expect_count 'recovery due' 250000
echo 'parcels: records left out for naming a parcel with no scan: 250000' | diff - err

# One parcel is searched for in 200,000 places, which include only one of its own two.
awk "$writers"' BEGIN {
  scan("04T08:00:00", "depot0", "parcel", "P", "\"departed\",\"to\":\"York\"")
  for (i = 0; i < 200000; i++) scan("07T08:00:00", "depot" i, "parcel", "P", "\"searched\"")
}' > thorough
parcels thorough > out
expect_count 'look at' 1
expect_count 'look at   York' 1

# 400,000 parcels go out from York and are each attempted at a door of their own. One more is
# attempted at 200,000 doors, so comparing each of its scans with each door would take billions of steps.
awk "$writers"' BEGIN {
  for (i = 0; i <= 400000; i++) scan("04T07:00:00", "York", "parcel", "P" i, "\"packed\",\"into\":\"van" i % 4000 "\"")
  for (i = 1; i <= 400000; i++) scan("04T12:00:00", i " High St", "parcel", "P" i, "\"attempted\"")
  for (i = 1; i <= 200000; i++) scan("04T12:00:00", i " Mill Lane", "parcel", "P0", "\"attempted\"")
}' > rounds
parcels rounds > out
expect_count 'look at' 400001
expect_count 'look at   York' 400001

# 250,000 parcels were paid for and waived. Each then goes into a new bag, and its unpacking from
# the old one is read 5 minutes later, which makes that a late one. The bags are last seen at a
# place whose name has to be escaped.
awk "$writers"' BEGIN {
  for (i = 0; i < 250000; i++) {
    scan("02T12:00:00", "Claims", "parcel", "P" i, "\"paid\"")
    scan("03T12:00:00", "Claims", "parcel", "P" i, "\"waived\"")
    pack("04T08:00:00", "parcel", "P" i, "bag" i % 5000)
    scan("04T08:05:00", "Leeds", "parcel", "P" i, "\"unpacked\",\"from\":\"sack" i % 4000 "\"")
  }
  for (i = 0; i < 5000; i++) scan("04T12:00:00", "Bay\\t5", "container", "bag" i, "\"seen\"")
}' > moved
parcels moved > out
expect_count 'inside    bag' 250000
expect_count 'look at   Bay\\u00095' 250000

# A parcel is 2,000 containers deep, and the outermost one is then seen in York.
awk "$writers"' BEGIN {
  pack("04T08:00:00", "parcel", "P", "box0")
  for (i = 1; i < 2000; i++) pack("04T09:00:00", "container", "box" (i - 1), "box" i)
  scan("06T12:00:00", "York", "container", "box1999", "\"seen\"")
}' > deep
parcels deep > out
expect_count 'presumed  at York.*box1999' 1

# In under 10 minutes, 100,000 parcels are each loaded and then read departing, before their trailer
# leaves. Looking at every waiting parcel on each of the trailer's scans would take billions of steps.
awk "$writers"'
function after_eight(ms) { return sprintf("06T08:%02d:%06.3f", ms / 60000, ms % 60000 / 1000) }
BEGIN {
  for (i = 0; i < 100000; i++) {
    pack(after_eight(4 * i), "parcel", "P" i, "trailer")
    scan(after_eight(4 * i + 2), "Leeds", "parcel", "P" i, "\"departed\",\"to\":\"York\"")
  }
  scan(after_eight(500000), "Leeds", "container", "trailer", "\"departed\",\"to\":\"York\"")
}' > busy
parcels busy > out
expect_count 'inside    trailer' 100000
