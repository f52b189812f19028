# Reviews

## 2027-01-07, of 9ccd10e

One bug. Every run below uses `--search-after 48h --lost-after 240h --max-attempts 2`, and dates are in January 2027.

### What I tried
- A model written for this review, against the built command, on 175,000 parcels in random histories with many ties, records, repeats and shuffled lines. Each run mixed 5,000 unrelated histories. The bug below explains every difference.
- Time zones, leap seconds, impossible and extreme dates, a byte order mark, CRLF, a file cut short, repeated and null fields, bad UTF-8, control characters, a 100 MB line, odd options, a full disk, and the report piped back in. Each was read rightly or refused with the right exit code.
- Loads of about a million scans: all the same, all at one time, one bag reused throughout, a van at 330,000 doors, and nested items that all go back. None took over 4 seconds or 1.4 GB.
- The gaps that README.md and NOTES.md name. Those that could hurt are listed for the owner below.

### Bug: an unrelated departure changes a parcel's standing, and can withdraw its search or loss claim
van.jsonl:

    {"at":"2027-01-04T07:00:00Z","place":"York","parcel":"P1","event":"packed","into":"van"}
    {"at":"2027-01-04T11:58:00Z","place":"1 High St","parcel":"P1","event":"seen"}
    {"at":"2027-01-04T12:00:00Z","place":"1 High St","container":"van","event":"seen"}
    {"at":"2027-01-04T12:00:00Z","place":"1 High St","parcel":"P1","event":"attempted"}
    {"at":"2027-01-06T18:00:00Z","place":"Hull","container":"van","event":"seen"}

other.jsonl, about a trailer that has nothing to do with P1 or its van:

    {"at":"2027-01-04T12:00:00Z","place":"Glasgow","container":"trailer-9","event":"departed","to":"Perth"}

**The right answer:** P1 has the same standing with or without other.jsonl. NOTES.md's rule 7 says that a parcel follows the scans of its containers "and of no others", and README.md called it proved that no other scan counts for it. The pages can be read either way on whether P1 goes back into the van, but that can't depend on a trailer in Glasgow.

**What it did,** with no warning:

| `--now` | van.jsonl | van.jsonl and other.jsonl |
|-|-|-|
| 2027-01-07T09:00:00Z | **search due** at York; presumed at 1 High St, in no container | **nothing due**; presumed at Hull, inside van |
| 2027-01-14T12:00:00Z | **loss claim due** | **search due** at Hull and York |

With the trailer's departure one second later, the report on the 7th is the left one again. The same flip happens with `sent_back` in place of `attempted`. It needs three scans with the same time, so it's likeliest with scanners that only give the minute. Then one depot's file and the whole network's can disagree about a parcel.

### For the owner to decide
These follow the written rules, so they aren't counted as bugs. I saw each one.

1. **A waived parcel is never due anything again.** P1 is paid for, waived, found, and attempted on the 15th and 16th. No return is due, and no search when it then goes silent. Only a `recovered` that never happened would end that.
2. **A loss claim can be due for a parcel whose bag has just arrived.** P1 is packed at Leeds on the 1st, and its bag leaves for York on the 10th. Both places are searched at 09:00 on the 11th, and the bag is seen at York at 15:00. At 16:00 a loss claim is due, though nobody has looked in the bag.
3. **A second payment is invisible.** With a `paid` on the 12th and another on the 13th, the report shows one, and one `recovered` clears both.
4. **A late scan from just before a payment brings nothing up.** P1 is paid for at 08:00 on the 12th, and a scan of it at York at 07:00 that day is uploaded afterward. It wasn't lost, but no recovery or search is due, even on the 31st.
5. **A bagged parcel's search can miss the depot that it went out from.** P1 is packed into a bag at Leeds, the bag is packed into a van at York, and P1 is attempted. The only place is Leeds, and once that's searched, York never comes up. The ticket's rule gives this, but it's against the ticket's aim.
6. **The doorstep rule can drop a depot, or list a door.** An attempt that's scanned again back at York leaves York out, though P1 was last seen there. A parcel that's scanned `delivered` at one door and then `attempted` at the next is looked for at the first door alone. One whose only scan is an attempt is looked for at its door, against the ticket, which is NOTES.md's first open question.
7. **A delivered parcel can end in a loss claim, with no warning.** It takes a reread 11 minutes later that spells the place differently, or an `attempted` 5 seconds after the `delivered`.
8. **A search can leave out where the trailer went.** If any bag is scanned into a trailer 5 seconds after its departure from Leeds for York, the parcels on it are looked for at Leeds alone. So is a parcel that's packed at the very time of the departure.
9. **A parcel can follow a container that it has left,** which puts off its search. That happens if it's packed and unpacked at one time, or if its bag is unloaded with only a `seen`, 5 minutes before the trailer's arrival is scanned.

## 2027-01-07, of b4f3680

One new bug. The code hasn't changed, so the bug above is still there. The limits and dates are as above.

### What I tried
The last review went by a model of the rules, so this one went by known answers and by comparing runs.
- 40,000 journeys in which the parcel really stays on board, with scans up to 5 minutes out, double reads and times cut to the minute. Every parcel followed its outermost container. In 10,000 more, other parcels were packed and unpacked seconds from an arrival, and 13% lost it. The three shortest follow NOTES.md's rule that such a bag stays out.
- 4,851 setups with two scans at one time and place, each against both orders a second apart. That found the bug below. The other differences come from reading a tie as one visit, or from two departures that contradict each other.
- Links, named pipes, closed and non-blocking streams, 20,000 files, UTF-16, a block of zeros, times with no zone or with nanoseconds, and odd lengths of time. Each was read rightly or refused.
- The library from another project, with no scans, the earliest and latest times, the smallest and largest limits, and each kind of refusal. All were right.
- Loads. Five million scans took 11 seconds and 3.4 GB. Two unlikely ones took 13 seconds: 20,000 bags packed into each other at random, and a cage that's packed 5,000 times in 10 minutes while 5,000 parcels wait to go back into it.

### Bug: a parcel that departs as it's sent back stays in the container that it left, which hides its search
back.jsonl:

    {"at":"2027-01-04T07:00:00Z","place":"York","parcel":"P1","event":"packed","into":"cage"}
    {"at":"2027-01-04T10:00:00Z","place":"York","parcel":"P1","event":"sent_back"}
    {"at":"2027-01-04T10:00:00Z","place":"York","parcel":"P1","event":"departed","to":"Leeds"}
    {"at":"2027-01-06T18:00:00Z","place":"Hull","container":"cage","event":"seen"}

**The right answer** at 2027-01-07T09:00:00Z: P1 is in no container, and a search is due. NOTES.md says "An item that's scanned departing is taken out of its container", unless that departed for the same place, and the cage never departed. The program gives that answer with the `sent_back` a second earlier, a second later, or left out. NOTES.md also says that the last of tied scans wins, which explains the proven sighting. But that order is `departed` and then `sent_back`, and a second apart it takes P1 out too.

**What it did,** with no warning:

    P1: returning, nothing due
      proven    at York, 2027-01-04T10:00:00Z
      presumed  at Hull, 2027-01-06T18:00:00Z, by a scan of cage
      inside    cage

While the cage keeps being scanned, the search comes 8 days late, and lists the cage's place but not Leeds. An `attempted` in place of the `sent_back` does the same. The tie is a likely one, since `sent_back` means that the trip back began.

### For the owner to decide
These follow the written rules, and aren't in the list above. I saw each one.

1. **A return's search can leave out where it was going.** With just lines 2 and 3 of back.jsonl, P1 is looked for at York alone. With the `sent_back` a second earlier, it's Leeds and then York.
2. **A double read can take a parcel out of its new bag.** P1 is unpacked from A, packed into B 2 seconds later, and the unpacking is read again a second after that. It ends in a loss claim while B is still being scanned. A reread `emptied` likewise takes out what was just packed.
3. **A wrong `delivered` at a depot hides a parcel for good.** P1 is scanned `delivered` at York on the 4th, and seen there on each of the next 16 days. On the 31st it's still delivered, with nothing due.
4. **An emptied bag stays on its trailer.** A trailer reaches York, its bag is emptied with no `unpacked`, and P1 is packed into the bag an hour later. When the trailer goes on to Hull, P1 is presumed there, and no search is due.
5. **Last year's date makes a loss claim, with no warning.** If P1's `delivered` is dated 2026 by mistake, its departure that morning undoes it, and a loss claim is due on the 14th. If its only scan has that mistake, one is due at once, with no search first.
6. **One visit can use up both attempts.** P1 is attempted at 12:00, and scanned `attempted` again back at York at 18:00. A return is due.
7. **A `searched` that spells its place differently does nothing, with no warning.** "york" doesn't cross off York. If a place has a tab or a direction mark, as Hebrew and Arabic addresses can, the report prints � for it. Then even the name that's copied from `look at` doesn't cross it off.
