# Notes

## Rules that must always hold
1. A parcel or a container is directly inside at most one container, and no container is inside itself, however deep.
2. A parcel's own scan always outranks a position that's inferred from a container scan of the same time or earlier.
3. The same scans and records give the same standings, in whatever order they were uploaded, and however often.
4. No loss claim is due while a parcel's delivery or a payment stands, or if it has had a scan of its own within the limit. Nor is one due if a container around it has, unless it has been searched for in every place.
5. No parcel is forgotten: each one that was scanned by the time of the report has exactly one standing, and one that stays silent is searched for and then declared lost. One that isn't handed over, and has had no scan of its own for the limit for a loss, always has a search or a loss claim due. None of that is due while a payment stands, unless it's waived and the parcel has a scan of its own later than the payment. Such a parcel, once it's missing, is due a search while any place is left, and after that nothing.
6. No parcel is sent back until it has had all its attempts, each more than 10 minutes after the one before, and a return does fall due once it has, unless it's missing or a payment stands. A waived payment doesn't hold back the return of a parcel that has a later scan of its own.
7. A parcel follows the scans of the containers that it's in, and of no others. It stops when it's handed over, or unpacked other than by a late unpacking, or turns up elsewhere and isn't put back by README.md's rule. An item only ever goes back into the container that it was last packed into.
8. A record never changes any parcel's status, proven or presumed sighting, containers or failed attempts.
9. Two feeds that name no parcel or container in common give the same standings together as apart.
10. A name that's copied from the report into a line of input is the same name.

## Other rules

### Leaving a container
- An item's own scan only takes it out of its container if it doesn't fit where that's presumed to be, so a spot check beside a bag leaves a parcel inside. So does a scan just as the bag departs, and the parcel is then reported by that scan until a later one.
- An item that's scanned departing only fits if its container departed the same place for the same place, at that time or within 10 minutes before. No other scan fits after the container has departed, even at its destination, unless its arrival there was scanned first or at the same time.
- Packing an item takes it out of the container that it was in. If a container is packed into something that was thought to be inside it, that inner one is taken to have come out first.
- A handover leaves a parcel loose. So does an unpacking that isn't late, for any item, even if that was thought to be in a different container from the one named.
- Emptying a container leaves what was directly inside it presumed at that place, with its own contents still packed.

### Going back
- A repeat is the same scan but for its time. It doesn't restart the 10 minutes in which an item can go back.
- An item that a late unpacking takes out can go back. Going back isn't a packing, and doesn't make an unpacking late.
- Emptying a trailer sights the containers that were in it, so it can match a bag that came out of one of them.
- If two items are matched at once, and only one can go back without a container being inside itself, the one that first appeared in a scan does.

### Scans with the same time
- They count in the order of README.md's table of events. After that, containers come before parcels, and then they go by the names of the item, the place and any container or destination. The last one wins. So a parcel that's packed into bag B, unpacked and packed into bag A, all at one time, follows B, and a trailer that leaves and arrives at one time is still on its way.
- A match is always looked for after the packings, before any attempt, and again after the last scan. So a trailer that arrives and leaves at one time matches either way, and an emptying or unpacking at the time of a match prevents it.

### Status and what's due
- A handover that's undone leaves the parcel outbound if it was delivered, and returning if it was returned. Earlier failed attempts still count, so a parcel that was sent back and then delivered can be due a second return.
- A failed attempt that doesn't count is still a scan of the parcel.
- What's due stays due until a scan or a record changes it, and a late one can withdraw it, even a loss claim.
- A parcel that keeps its doorsteps as its places needs a `searched` at each. Doorsteps don't come back just because the other places have been searched.
- A record counts even if it's dated before its parcel's first scan, and a `searched` counts even if a payment stood when it was made.
- The place of a `paid`, `waived` or `recovered` is needed, but changes nothing.

### Names and lines
- Names are compared byte for byte, and parcels are reported in that order. A parcel and a container may have the same name, and a scan of one isn't a scan of the other.
- The report escapes U+10FE80 to U+10FEFF too, since they stand for invalid bytes. Four digits can't hold one, so each takes two `\u` escapes, as in any JSON.
- A scan or a record that's left out for its date counts once that time comes. The warnings count each line, even one that repeats another. A record that's both too late and for a parcel with no scan only counts as too late.
- One bad line, including one with an unknown field, stops the command before it reports anything. Blank lines are skipped.
