# Reviews

## 2027-01-07, of 9ccd10e

One bug. Every run below uses `--search-after 48h --lost-after 240h --max-attempts 2`, and dates are in January 2027.

### What I tried
- A model written for this review, against the built command, on 175,000 parcels in random histories with many ties, records, repeats and shuffled lines. Each run mixed 5,000 unrelated histories. The bug below explains every difference.
- Time zones, leap seconds, impossible and extreme dates, a byte order mark, CRLF, a file cut short, repeated and null fields, bad UTF-8, control characters, a 100 MB line, odd options, a full disk, and the report piped back in. Each was read rightly or refused with the right exit code.
- Loads of about a million scans: all the same, all at one time, one bag reused throughout, a van at 330,000 doors, and nested items that all go back. None took over 4 seconds or 1.4 GB.
- The gaps that README.md and NOTES.md name. Those that could hurt are listed for the owner below.

### Bug: an unrelated departure changes a parcel's standing, and can withdraw its search or loss claim
van.jsonl:

    {"at":"2027-01-04T07:00:00Z","place":"York","parcel":"P1","event":"packed","into":"van"}
    {"at":"2027-01-04T11:58:00Z","place":"1 High St","parcel":"P1","event":"seen"}
    {"at":"2027-01-04T12:00:00Z","place":"1 High St","container":"van","event":"seen"}
    {"at":"2027-01-04T12:00:00Z","place":"1 High St","parcel":"P1","event":"attempted"}
    {"at":"2027-01-06T18:00:00Z","place":"Hull","container":"van","event":"seen"}

other.jsonl, about a trailer that has nothing to do with P1 or its van:

    {"at":"2027-01-04T12:00:00Z","place":"Glasgow","container":"trailer-9","event":"departed","to":"Perth"}

**The right answer:** P1 has the same standing with or without other.jsonl. NOTES.md's rule 7 says that a parcel follows the scans of its containers "and of no others", and README.md called it proved that no other scan counts for it. The pages can be read either way on whether P1 goes back into the van, but that can't depend on a trailer in Glasgow.

**What it did,** with no warning:

| `--now` | van.jsonl | van.jsonl and other.jsonl |
|-|-|-|
| 2027-01-07T09:00:00Z | **search due** at York; presumed at 1 High St, in no container | **nothing due**; presumed at Hull, inside van |
| 2027-01-14T12:00:00Z | **loss claim due** | **search due** at Hull and York |

With the trailer's departure one second later, the report on the 7th is the left one again. The same flip happens with `sent_back` in place of `attempted`. It needs three scans with the same time, so it's likeliest with scanners that only give the minute. Then one depot's file and the whole network's can disagree about a parcel.

### For the owner to decide
These follow the written rules, so they aren't counted as bugs. I saw each one.

1. **A waived parcel is never due anything again.** P1 is paid for, waived, found, and attempted on the 15th and 16th. No return is due, and no search when it then goes silent. Only a `recovered` that never happened would end that.
2. **A loss claim can be due for a parcel whose bag has just arrived.** P1 is packed at Leeds on the 1st, and its bag leaves for York on the 10th. Both places are searched at 09:00 on the 11th, and the bag is seen at York at 15:00. At 16:00 a loss claim is due, though nobody has looked in the bag.
3. **A second payment is invisible.** With a `paid` on the 12th and another on the 13th, the report shows one, and one `recovered` clears both.
4. **A late scan from just before a payment brings nothing up.** P1 is paid for at 08:00 on the 12th, and a scan of it at York at 07:00 that day is uploaded afterward. It wasn't lost, but no recovery or search is due, even on the 31st.
5. **A bagged parcel's search can miss the depot that it went out from.** P1 is packed into a bag at Leeds, the bag is packed into a van at York, and P1 is attempted. The only place is Leeds, and once that's searched, York never comes up. The ticket's rule gives this, but it's against the ticket's aim.
6. **The doorstep rule can drop a depot, or list a door.** An attempt that's scanned again back at York leaves York out, though P1 was last seen there. A parcel that's scanned `delivered` at one door and then `attempted` at the next is looked for at the first door alone. One whose only scan is an attempt is looked for at its door, against the ticket, which is NOTES.md's first open question.
7. **A delivered parcel can end in a loss claim, with no warning.** It takes a reread 11 minutes later that spells the place differently, or an `attempted` 5 seconds after the `delivered`.
8. **A search can leave out where the trailer went.** If any bag is scanned into a trailer 5 seconds after its departure from Leeds for York, the parcels on it are looked for at Leeds alone. So is a parcel that's packed at the very time of the departure.
9. **A parcel can follow a container that it has left,** which puts off its search. That happens if it's packed and unpacked at one time, or if its bag is unloaded with only a `seen`, 5 minutes before the trailer's arrival is scanned.
