# Notes

## Open questions
None.

## Rules that must always hold
1. A parcel or a container is directly inside at most one container, and no container is inside itself, however deep.
2. A parcel's own scan always outranks a position that's inferred from a container scan of the same time or earlier.
3. The same scans and records give the same standings, in whatever order they were uploaded, and however often.
4. No parcel is declared lost if its delivery still stands, or if it has had a scan of its own within the limit. Nor is it if a container around it has, unless it has been searched for in every place.
5. No parcel is forgotten: each one that was scanned by the time of the report has exactly one standing, and one that stays silent is searched for and then declared lost. One that isn't handed over, and has had no scan of its own for the limit for a loss, always has a search or a loss claim due. None of that is due while a payment stands, unless it's waived and the parcel has a scan of its own later than the payment. Such a parcel, once it's missing, is due a search while any place is left, and after that nothing.
6. No parcel is sent back until it has had all its attempts, each more than 10 minutes after the one before, and a return does fall due once it has, unless it's missing or a payment stands. A waived payment doesn't hold back the return of a parcel that has a later scan of its own.
7. A parcel follows the scans of the containers that it's in, and of no others. It stops when it's handed over, or unpacked other than by a late unpacking, or turns up elsewhere and isn't put back by README.md's rule.
8. An item only ever goes back into the container that it was last packed into, and never so that a container is inside itself.
9. No loss claim is ever due while a payment stands.
10. A record never changes any parcel's status, proven or presumed sighting, containers or failed attempts.
11. Two feeds that name no parcel or container in common give the same standings together as apart.
12. A name that's copied from the report into a line of input is the same name.

## Other rules
- A parcel's own scan only takes it out of its bag if it doesn't fit where the bag is presumed to be. A spot check beside the bag leaves it inside.
- A parcel's own last scan always gives the proven place, but a later scan of a container that it's still in gives the presumed one.
- A loss claim needs no search first, if the parcel and its containers are all silent. Its limit has to be longer than the one for a search.
- Nesting has no limit.
- A scan or a record that's dated after the time of the report is left out until that time comes. The command's warnings count each line, even one that repeats another. A record that's both too late and for a parcel with no scan only counts as too late.
- Scans with the same time count in the order of README.md's table of events. After that, containers come before parcels, and then they go by the names of the item, the place and any container or destination. The last one wins. So a parcel that's packed into bag B, unpacked and packed into bag A, all at one time, follows B, and a trailer that leaves and arrives at one time is still on its way.
- A parcel that's scanned just as its container departs stays inside, and is reported by its own scan until a later one.
- Names are compared byte for byte, and a parcel and a container may have the same one.
- The report escapes U+10FE80 to U+10FEFF too, since they stand for invalid bytes. Four digits can't hold one, so each takes two `\u` escapes, as in any JSON.
- Packing and unpacking are direct scans of both the item and the container.
- Packing an item takes it out of the container that it was in. Unpacking leaves it loose, even if it was thought to be in a different container from the one named, unless it's a late unpacking as README.md defines that.
- A late unpacking that doesn't fit the new container takes the item out as a `seen` would, so it can go back. Going back isn't a packing, and doesn't make an unpacking late.
- If a container is packed into something that was thought to be inside it, that inner one is taken to have come out first.
- Emptying a container leaves what was directly inside it presumed at that place, with its own contents still packed.
- An item that's scanned after its container has departed, and isn't departing with it, is taken out of it. That's so even at the container's destination, unless the container's arrival there was scanned first or at the same time.
- An item that's scanned departing is taken out of its container, unless that departed the same place for the same place at that time or within 10 minutes before.
- A repeat is the same scan but for its time. It doesn't restart the 10 minutes in which an item can go back. Packing or unpacking something else is another scan of a bag, so the bag then stays out.
- Among scans with the same time, a match is always looked for after the packings, before any attempt, and again after the last scan. So a trailer that arrives and leaves at one time matches either way, and an emptying or unpacking at the time of a match prevents it.
- Emptying a trailer sights the containers that were in it, so it can match a bag that came out of one of them.
- If two items are matched at once, and only one can go back without a container being inside itself, the one that first appeared in a scan does.
- A parcel that's delivered or returned is in no container.
- A handover that README.md's rule undoes leaves the parcel the carrier's again: outbound if it was delivered, and returning if it was returned. Earlier failed attempts still count, so a parcel that was sent back and then delivered can be due a second return.
- A failed attempt that doesn't count is still a scan of the parcel.
- A limit is reached at exactly its length. Only one thing is due at a time: a loss claim comes before a search, and a search before a return. A recovery is only due while a payment stands unwaived, when none of those is.
- What's due stays due until a scan or a record changes it, and a late one can withdraw it, even a loss claim.
- A parcel's doorsteps are the places of its own `attempted` scans up to the time of the report, even those that don't count toward a return.
- A search's places are the presumed sighting's destination and place, and then the proven one's, leaving out the parcel's doorsteps. If the proven place is a doorstep, the place of the parcel's latest own scan that isn't at one comes last. That's its depot.
- A depot that's listed already keeps its position. So when a van leaves Hull for York with a parcel that went out from York, the list is York and then Hull.
- A parcel that's known only at doorsteps keeps them as its places, and they need a `searched`. Doorsteps don't come back just because the other places have been searched.
- A `searched` crosses off a place if it's at or after the time that the search fell due, so a new scan can bring a place back. With none left, nothing is due until the parcel's own silence reaches the limit for a loss, and then a loss claim is, unless a payment stands.
- A `searched` counts even if a payment stood when it was made, or the bag only reached that place afterward.
- A payment stands from a `paid` until a `recovered`. Unless it's `waived`, a recovery is due once the parcel is handed over, or has a scan of its own later than the payment.
- Records with the same time count in the order `searched`, `paid`, `waived`, `recovered`. So a new payment at the very time that an old one is recovered doesn't stand.
- The place of a `paid`, `waived` or `recovered` is needed, but changes nothing.
- A record that's dated before its parcel's first scan counts like any other, once there's a scan. A scan of a container with the same name isn't one.
- One bad line, including one with an unknown field, stops the command before it reports anything. Blank lines are skipped.
