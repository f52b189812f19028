# Where the Parcel Stands

A library, with a small command, that says where each parcel stands. It passes the scans of bags, cages and trailers down to the parcels inside them, and revises that when a parcel turns up elsewhere. For each parcel it reports the last proven place, the presumed place, and whether a search, a return, a loss claim or a recovery is due. It also keeps track of the searches that were made and the claims that were paid.

## The command

Build it with `stet build src/parcels/main.stet -o tmp/parcels`, and then:

    tmp/parcels --search-after 48h --lost-after 240h --max-attempts 2 \
      --now 2027-01-07T09:00:00Z examples/scans.jsonl

That prints [examples/standings.txt](examples/standings.txt), which begins:

    P1: outbound, nothing due
      proven    at Leeds, 2027-01-04T08:00:00Z
      presumed  at York, 2027-01-06T15:00:00Z, by a scan of trailer-9
      inside    bag-7 in cage-2 in trailer-9
    P2: outbound, search due
      proven    at Leeds, 2027-01-04T13:00:00Z
      presumed  at Leeds, 2027-01-04T13:00:00Z
      look at   Leeds

It reads any number of files, or else standard input, and `--now` defaults to the present. `--due-only` prints only the parcels that have something due. It exits with 1 for a bad line, 2 for a wrong option or a file that can't be read, and 3 if output was lost.

The report writes each name as it would be between the quotes of a line of input, so that it can be copied there: `\"` for a quote, `\\` for a backslash, and `\u` with four hex digits for a control character, a line or paragraph separator or a direction mark.

Each line of input is one scan, or one of the [records](#searches-and-payments) below. A scan has the time that it was made, a place, either a `parcel` or a `container`, and an event:

    {"at":"2027-01-04T08:00:00Z","place":"Leeds","parcel":"P1","event":"packed","into":"bag-7"}

| Event | Of | Meaning |
|-|-|-|
| `seen` | either | It arrived, or was sorted or checked. |
| `unpacked`, with `from` | either | It came out of that container. |
| `emptied` | a container | It was tipped out, with no scan of its contents. |
| `packed`, with `into` | either | It went into that container. |
| `attempted` | a parcel | A delivery failed. |
| `sent_back` | a parcel | Its trip back to the sender began. |
| `departed`, with `to` | either | It left for that place. |
| `delivered` | a parcel | The recipient has it. |
| `returned` | a parcel | The sender has it. |

A parcel's status is `outbound`, `returning`, `delivered` or `returned`. Until it's handed over, it's due a search once neither it nor a container around it has been scanned for `--search-after`, and a loss claim after `--lost-after`. It's also due a search once it has had no scan of its own for `--lost-after`. Otherwise an outbound parcel is due a return once `--max-attempts` deliveries have failed. Records can change what's due, and [NOTES.md](NOTES.md) has the finer rules.

## Searches and payments

A *record* says what was done about a parcel. It's written like a scan, with a time, a place and a `parcel`, but nobody saw the parcel, so it never changes where that's taken to be. Records may come late, in any order and more than once. Those with the same time count in this order:

| Event | Meaning |
|-|-|
| `searched` | It was looked for at that place, and not found. |
| `paid` | Its loss claim was paid. |
| `waived` | We won't ask for that money back. |
| `recovered` | We got the money back. |

**Where to look.** While a search is due, the report has a `look at` line for each place that's left: the presumed sighting's destination and place, and then the proven one's, with the changes for doorsteps below. A `searched` crosses off its place if it's at or after the time that the search fell due, going by the sightings in this report, so a new scan can bring a place back. With none left, nothing is due, not even a return, until the parcel has had no scan of its own for `--lost-after`. Then a loss claim is, however recently its containers were scanned.

**Doorsteps.** A parcel's *doorsteps* are the places of its own `attempted` scans, even those that don't count toward a return. They're left out of its search, and need no `searched`. If its proven place is one, the list ends with its *depot*, the place of its latest own scan that isn't at a doorstep, unless that's listed already. So a parcel that's packed into a van at York, attempted at 1 High St and never scanned again is looked for at York alone. Only if all this gives no place at all does a parcel keep its doorsteps, so that it's still searched for before it's declared lost.

**Payments.** A payment stands from a `paid` until a `recovered`, and the report has a `paid` line for that long. No loss claim is due meanwhile. Unless the payment was `waived`, no search or return is either, but a *recovery* is, if the parcel is delivered or returned or has a scan of its own later than the payment. If it was waived, nothing is due until the parcel has such a scan. It's then *back in play*: a search and a return fall due at their usual times. If it goes missing, it's due a search while any place is left, however long it's silent, and after that nothing. A second `paid` changes nothing, and nor does a `waived` or `recovered` when no payment stands. After a `recovered`, the parcel is treated as never paid for.

A record for a parcel that has no scan by the time of the report gives no standing. The command writes one line on standard error with the number of such input lines, and still exits with 0.

### One parcel's case

This is [examples/case.jsonl](examples/case.jsonl), reported at 09:00 on each day with the limits above. P1's bag leaves York on the 4th and is never scanned again, so on the 7th:

    P1: outbound, search due
      proven    at Leeds, 2027-01-04T08:00:00Z
      presumed  left York for Hull, 2027-01-04T15:00:00Z, by a scan of bag
      inside    bag
      look at   Hull
      look at   York
      look at   Leeds

Hull and York are searched that day, with a line like this for each:

    {"at":"2027-01-07T11:00:00Z","place":"Hull","parcel":"P1","event":"searched"}

On the 8th only Leeds is left, and once that's searched too, nothing is due. On the 14th P1 has been silent for 240 hours:

    P1: outbound, loss claim due
      proven    at Leeds, 2027-01-04T08:00:00Z
      presumed  left York for Hull, 2027-01-04T15:00:00Z, by a scan of bag
      inside    bag

It's `paid` on the 15th, and again nothing is due. Then it's seen at Derby, so on the 21st:

    P1: outbound, recovery due
      proven    at Derby, 2027-01-20T12:00:00Z
      presumed  at Derby, 2027-01-20T12:00:00Z
      paid      2027-01-15T10:00:00Z

The money is `recovered` that day, and on the 22nd P1 is an ordinary parcel again:

    P1: outbound, nothing due
      proven    at Derby, 2027-01-20T12:00:00Z
      presumed  at Derby, 2027-01-20T12:00:00Z

## Where the scans can't settle it

Scanners never agree to the second, labels get read twice, and bags get reused. These rules are simple, so each has a limit. The 10 minutes are fixed, and "within" includes exactly 10.

- **A bag may depart just after its trailer.** A container is *sighted* by its own scans and by those of the containers around it. An item stays in its container if the container's latest sighting is a departure, and the item departs the same place for the same place within 10 minutes after it. An item that's merely `seen` after its container left is left behind. *The limit:* a bag that really left on the next trailer, within those 10 minutes, is taken to be on the first.
- **A bag may be scanned just before its trailer.** An item that was taken out because its own scan didn't fit goes back in if, within 10 minutes after that scan, the container is sighted to match: the same place, and the same destination or both with none. It doesn't if by then the container was emptied, or the item has had any scan but a repeat of that one. *The limit:* it's reported as out until the match, and stays out if that comes later, or if something is packed into it or unpacked from it meanwhile. A bag that was really unloaded with no `unpacked` scan goes back in, until it turns up elsewhere.
- **An unpacking may be read after the next packing.** An `unpacked` is *late* if the item's latest packing was into a container other than the one named, at the same place and within the 10 minutes before. It's still a scan of the item and of the named container, but only takes the item out as a `seen` would. *The limit:* an item that's really taken out again in those 10 minutes, by a scan that names the wrong container, stays in its new one. A reread after more than 10 minutes, or one that spells the place differently, still takes it out, and a reread `emptied` takes out what was just packed. Each of those can end in a loss claim.
- **A double read is one attempt.** Going from the oldest, a failed attempt doesn't count if it's within 10 minutes after the last one that counted. *The limit:* a real second visit within 10 minutes isn't counted, and a reread after more than 10 is, even back at the depot. So one visit can use up two attempts.
- **A reread doesn't undo a handover.** That's a `seen` or `unpacked` within 10 minutes after a `delivered` or `returned`, whatever its place, or at any time in the handover's own place. Every other scan of the parcel undoes it. *The limit:* a parcel that's really taken back, and only read within those 10 minutes, stays handed over. So does one that's wrongly scanned `delivered` at a depot, however long it's seen there. A later reread that spells the place differently still reopens a handover, as does an `attempted` just seconds after it, and either can end in a loss claim.
- **A reused bag can't hide a parcel.** One that isn't handed over, and has had no scan of its own for `--lost-after`, is due a search, however recently its containers were scanned. *The limit:* a parcel that's safely in its bag for that long is searched for too. One that's really gone isn't due a loss claim until it has been searched for in every place, or those containers have been silent for as long.
- **A failed attempt marks a doorstep.** Scans can't tell a door from a depot, so they go by where the parcel was attempted. *The limit:* an attempt that's scanned at a depot makes that a doorstep too, and it's left out of that parcel's search. A door that's spelled differently in another scan is an ordinary place, and can be taken for the depot. So can a door where the parcel was only scanned `delivered`, before an attempt at the next.
- **A search goes by the latest sightings.** *The limit:* it leaves out where a trailer was going if anything is scanned into that just after it departs, or if the parcel is packed at the very time of the departure. A place stays crossed off even if the parcel's bag only gets there afterward, so a loss claim can be due for a parcel whose bag has just arrived. A `searched` that spells its place differently, such as york for York, crosses nothing off, with no warning.
- **An item stays packed until a scan shows otherwise.** *The limit:* a bag that's emptied with no `unpacked` stays on its trailer, and whatever is packed into it next follows that trailer. A parcel that's packed and unpacked at one time stays inside. Either can put off a search.
- **Only one payment stands at a time.** *The limit:* a second one isn't shown, and one `recovered` clears both. A scan from just before the payment that's uploaded after it makes no recovery or search due, though the parcel wasn't lost.
- **A scan from the future is left out, with a warning.** If any scans or records are dated after the time of the report, the command writes one line on standard error with the number of such input lines, and still exits with 0. *The limit:* it doesn't say which lines, and the library gives no warning. A wrong date in the past, such as last year's, isn't noticed, and can make a loss claim due with no search first.

## The library

Add this folder to your project with `stet add DIR carrier/parcels`, using any scope in place of `carrier`. [parcels.stet](parcels.stet) has the types and one function, `standings`. It takes the scans, and then any records as its last argument. It keeps no state, so when late ones arrive, add them to their list and ask again. A standing's `look_at` has the places that are left, and its `payment` is the one that stands.

```stet
import carrier/parcels { Limits, Record, Scan }

fn main() {
  now = Clock.now()
  scans = [
    Scan(now - 50h, "York", :container("bag-7"), :seen),
    Scan(now - 60h, "Leeds", :parcel("P1"), :packed("bag-7")),
  ]

  records = [Record { at: now - 1h, place: "York", parcel: "P1", event: :searched }]
  limits = Limits(search_after: 48h, lost_after: 240h, max_attempts: 3)
  for standing in parcels.standings(scans, limits, now, records) {
    for place in standing.look_at {
      Console.print("Look for {standing.parcel} at {place}")  // P1 at Leeds
    }
  }
}
```

Each call replays all its scans in memory. The command takes about 2 seconds and 850 MB for a million, or nearer 3 seconds if every parcel falls out of its bag and goes back. A million records add about a second and 350 MB. Nesting has no limit, but a scan's cost grows with its depth, so a chain of 30,000 containers takes half a minute. An item that's waiting to go back also takes memory for each container around it.

## What's proved

These hold of `standings` for any scans, records and limits, counting the scans and records that were made by the time of the report. Packing or unpacking anything counts as a scan of that container too. A parcel is *missing* once it has been silent for long enough to be searched for. `standings` always answers, unless it runs out of memory.

**Standings** ([proved.stet](proved.stet))
- The same scans and records give the same standings, in whatever order they were uploaded, and however often.
- Every parcel that has been scanned has exactly one standing, whose proven place is that of its own latest scan. Only a strictly later scan can replace that as the presumed place, which is always one where something was really scanned at that time.
- If a parcel departs at the time of its latest scan, its proven sighting is a departure, unless it's handed over.
- A parcel isn't declared lost if it was itself scanned within the limit for a loss.
- Nothing but a recovery is due for a parcel whose latest scan is its handover, or that has only been reread from the time of its handover on.
- A parcel that was never handed over, or has turned up after each handover, is due a search, and then a loss claim, once the sighting that's presumed for it is as old as those limits. Neither is promised while a payment stands, nor the search once it has no place left. To turn up is to be scanned in another place more than 10 minutes later, or later packed, departed, attempted or sent back.
- A parcel that's outbound or returning, and has had no scan of its own for the limit for a loss, always has a search or a loss claim due, unless a payment stands.
- The number of failed attempts is exactly the most that can be picked with each more than 10 minutes after the one before. A return is never due below the limit. From the limit on it's always due, while no payment stands and the parcel is outbound and not missing. A parcel is outbound if it was never sent back or handed over.

**Containers** ([proved_containers.stet](proved_containers.stet))
- No container is listed twice in a parcel's `inside`. Two standings never put one container directly inside different ones, and never presume parcels that share a container at different places.
- A parcel, or a container around it, is only listed inside the container that it was last packed into, even if it fell out and went back. It isn't after it was handed over, or that container was emptied, or it had an unpacking that wasn't late.
- It's always listed there if, from the time of that packing on, it has had no other scan and the container hasn't been emptied, and no scan of the same time has the container elsewhere.
- A parcel's presumed sighting is at least as recent as every scan of every container in `inside`. So if one of those was scanned within the limit for a search, it isn't searched for until its own silence reaches the limit for a loss. If one was scanned within the limit for a loss, it isn't declared lost until then either, and only once its search has no place left.
- A parcel follows no scans but its own and its containers'. What's proved is where its presumed sighting comes from: its own scan, a scan of a container in `inside`, or the emptying of a container that it or its outermost container had been left in.
- A parcel that's unpacked or handed over is in no container, and goes by its own scans alone, unless the unpacking was late or it's packed at that time or later.
- The same goes for a parcel that turns up away from where an earlier report presumed it, if neither it nor its containers had another scan in between or at the same time. This leaves out two cases, in which something may go back:
  - In the next 10 minutes, one of those containers is scanned at the parcel's new place, or is packed into another.
  - Its outermost container, or the parcel itself if it was in none, had once been packed, and was scanned in the 10 minutes up to the earlier report.

**Separate feeds** ([proved_feeds.stet](proved_feeds.stet))
- Two feeds that name no parcel or container in common give the same standings together as apart, with the same places in `look_at`. They may share places and times.

**Searches and payments** ([proved_records.stet](proved_records.stet))
- A record never changes which parcels have a standing, or any parcel's status, proven or presumed sighting, containers or failed attempts.
- A payment stands just when the parcel has a `paid` that's later than every `recovered`. It has the time of the first of those, and is waived just if there's a `waived` at that time or later.
- No loss claim is ever due while a payment stands. Nor is a search or a return, unless the parcel is back in play. A recovery is due just when one stands unwaived, and the parcel is delivered or returned or its proven sighting is later than the payment.
- A parcel that's back in play is due a search just when it's missing, isn't handed over and has a place left. It's due a return just when it's outbound, isn't missing and has had all its attempts.
- `look_at` is empty just when no search is due. Otherwise it has, once each, exactly those of the search's places that haven't been searched since the search fell due. They're the places and destinations of the two sightings, less the parcel's doorsteps, and with its depot if the proven place is a doorstep. If that gives none, they're all those of the two sightings.
- A missing parcel that isn't handed over or paid for is due a search while any place is left. With none left it's due nothing until its own silence reaches the limit for a loss, and then a loss claim. Once its presumed sighting is that old too, a loss claim is due whether or not anyone has searched.

**Doorsteps** ([proved_doorsteps.stet](proved_doorsteps.stet))
- No doorstep is ever in `look_at`, if the parcel has any scan of its own that isn't at one.
- While a search is due for a parcel whose proven place is a doorstep, its depot is in `look_at`, unless it has been searched since the search fell due.
- For a parcel with no `attempted` scan, a search's places are just those of its two sightings.
- Leaving out doorsteps never leaves a search with no place to start. A missing parcel that isn't handed over or paid for stays due a search at least until one place has been searched, or its presumed sighting is as old as the limit for a loss.

The depot in these rules goes by the parcel's own scans. So if only its bag was scanned at the depot that it went out from, the search goes to an earlier place.

**The finer cases,** such as a spot check, a late unpacking, a parcel that's left behind, or a bag that stays on its trailer, falls off it or goes back, are proved in another way. `inside` and the presumed place are exactly what [src/rules.stet](src/rules.stet) says, and the status is exactly what `status_by_rule` in [src/progress.stet](src/progress.stet) says. Those restate the rules above and in NOTES.md, so they'd share a mistake that's made there.

## What's only tested

- Which of two scans with the same time counts first, apart from a handover winning the tie, and otherwise a departure. The proofs take that order as it's written in src/scans.stet, and "after" above goes by it. So a parcel that's packed into a bag and unpacked from it at the same time is listed inside.
- The order of the places in `look_at`, and that other feeds leave it alone.
- That the finer cases are the ones that this page and NOTES.md describe. They have examples, and the whole library is compared with a separate, plain model on random histories.
- The command: reading scans and records, printing the report so that its names read back, `--due-only`, its warnings and its exit codes. Time and memory are only measured.
- That another project can add the library and run the example above.

`Scan(…)` fails with the reason if its event doesn't fit its item, and `Limits(…)` if its limits make no sense. An empty text isn't a `Name`, and passing one panics, so check text from outside with `Name.of(text)`, which returns none for it.
