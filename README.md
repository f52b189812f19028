# Where the Parcel Stands

This is a library, with a small command, that tells a carrier where each parcel stands. Most parcels are only scanned as part of a bag, a cage or a trailer. So it passes those scans down to the parcels inside, and revises that when a parcel turns up elsewhere. For each parcel it reports where it was last seen, where it's presumed to be now, and whether it's time to search for it, send it back, pay a loss claim or recover one.

## Try it

Build the command with `stet build src/parcels/main.stet -o tmp/parcels`. It reads one scan from each line. Here two parcels are packed into a bag at Leeds, and P2 is seen there again after the bag has left for York:

```sh
tmp/parcels --search-after 48h --lost-after 240h --max-attempts 2 --now 2027-01-07T09:00:00Z <<'END'
{"at":"2027-01-04T08:00:00Z","place":"Leeds","parcel":"P1","event":"packed","into":"bag"}
{"at":"2027-01-04T08:01:00Z","place":"Leeds","parcel":"P2","event":"packed","into":"bag"}
{"at":"2027-01-04T11:00:00Z","place":"Leeds","container":"bag","event":"departed","to":"York"}
{"at":"2027-01-04T13:00:00Z","place":"Leeds","parcel":"P2","event":"seen"}
{"at":"2027-01-06T15:00:00Z","place":"York","container":"bag","event":"seen"}
END
```

It prints this report:

```text
P1: outbound, nothing due
  proven    at Leeds, 2027-01-04T08:00:00Z
  presumed  at York, 2027-01-06T15:00:00Z, by a scan of bag
  inside    bag
P2: outbound, search due
  proven    at Leeds, 2027-01-04T13:00:00Z
  presumed  at Leeds, 2027-01-04T13:00:00Z
  look at   Leeds
```

The *proven* sighting is the parcel's own last scan. The *presumed* one is that, or a later scan of a container around it. P1 is presumed to have reached York in its bag. P2 was left behind and has been silent for over 48 hours, so someone should look for it at Leeds.

With the same options, the longer [examples/scans.jsonl](examples/scans.jsonl) gives [examples/standings.txt](examples/standings.txt). To call it from a program, see [The library](#the-library).

## What's proved

These hold of the library's answers for any limits, any scans and any records of searches and payments, counting those made by the time of the report. Each link leads to the claims, which give the exact conditions and prove more than is listed here.

**Standings** ([parcels.stet](parcels.stet), [proved.stet](proved.stet), [proved_feeds.stet](proved_feeds.stet))
- The library always answers, unless it runs out of memory, and each parcel that has been scanned has exactly one standing.
- The order of uploading, and repeats, change nothing. Nor does adding a feed about other parcels and containers, apart perhaps from the order of the places to search.
- The proven place is that of the parcel's own latest scan. Only a later, real scan can replace it as the presumed one.
- A parcel isn't declared lost if its latest scan is its handover, or if it was itself scanned within the limit for a loss. Once its own silence reaches that limit, a search or a loss claim is due, unless it's handed over or paid for.
- No return is due until the parcel has had all its attempts, each more than 10 minutes after the one before. One then is, while the parcel is outbound and neither missing nor paid for.

**Containers** ([proved_containers.stet](proved_containers.stet))
- No report puts an item directly inside two containers, or a container inside itself.
- An item is only listed inside the container that it was last packed into, and stays there until a scan casts doubt on that.
- A parcel's presumed sighting is at least as recent as every scan of the containers that it's listed in. It comes from one of those, from its own scan, or from the emptying of a container that it was left in.
- A parcel stops following its containers when it's unpacked or handed over, or turns up elsewhere. The claims say which cases they leave out, such as an unpacking that's read late or a parcel that may go back.

**Searches and payments** ([proved_records.stet](proved_records.stet), [proved_doorsteps.stet](proved_doorsteps.stet))
- A record never changes a parcel's status, sightings, containers or failed attempts.
- No loss claim is due while a payment stands. A recovery is due just when the payment isn't waived, and the parcel is handed over or has had a scan of its own since.
- A search lists just those of its places that haven't been searched since it fell due. None is a door where its delivery failed, if the parcel was itself ever scanned anywhere but at such a door.

The finer cases are proved in another way. The containers and the presumed place are exactly what [src/rules.stet](src/rules.stet) says. The status and what's due likewise follow `status_by_rule` in [src/progress.stet](src/progress.stet) and `is_by_rule` in [src/actions.stet](src/actions.stet). Those restate the rules below and in [NOTES.md](NOTES.md), so they'd share a mistake that's made there.

## What's only tested

- Nothing proves that those restatements are the rules that these pages describe. The rules have examples, and the whole library is compared with a separate, plain model on random histories.
- The order of scans that have the same time is tested, and the proofs take it as it's written in [src/scans.stet](src/scans.stet). They do show that a handover wins a tie, and that otherwise a departure does.
- The order of the places to search is tested, and so is that other feeds leave it alone.
- The whole command is only tested: how it reads lines, its report and the names in it, `--due-only`, its warnings and its exit codes.
- A script adds the library to another project, and runs the example below. Time and memory are only measured.

## The command

The command reads any number of files, or else standard input, and `--now` defaults to the present. `--due-only` prints only the parcels that have something due. It exits with 1 for a bad line, 2 for a wrong option or a file that can't be read, and 3 if output was lost.

Each line of input is one scan, or one of the [records](#searches-and-payments) below. A scan has the time that it was made, a place, either a `parcel` or a `container`, and one of these events. Packing or unpacking an item is a scan of that container too.

| Event | Of | Meaning |
|-|-|-|
| `seen` | either | It arrived, or was sorted or checked. |
| `unpacked`, with `from` | either | It came out of that container. |
| `emptied` | a container | It was tipped out, with no scan of its contents. |
| `packed`, with `into` | either | It went into that container. |
| `attempted` | a parcel | A delivery failed. |
| `sent_back` | a parcel | Its trip back to the sender began. |
| `departed`, with `to` | either | It left for that place. |
| `delivered` | a parcel | The recipient has it. |
| `returned` | a parcel | The sender has it. |

The report writes each name as it would be between the quotes of a line of input, so that it can be copied there: `\"` for a quote, `\\` for a backslash, and `\u` with four hex digits for a control character, a line or paragraph separator or a direction mark.

## The library

Add this folder to your project with `stet add DIR carrier/parcels`, using any scope in place of `carrier`. [parcels.stet](parcels.stet) has the types and one function, `standings`. It takes the scans, and then any records as its last argument. It keeps no state, so when late ones arrive, add them to their list and ask again. A standing's `look_at` has the places that are left, and its `payment` is the one that stands.

```stet
import carrier/parcels { Limits, Record, Scan }

fn main() {
  now = Clock.now()
  scans = [
    Scan(now - 50h, "York", :container("bag-7"), :seen),
    Scan(now - 60h, "Leeds", :parcel("P1"), :packed("bag-7")),
  ]

  records = [Record { at: now - 1h, place: "York", parcel: "P1", event: :searched }]
  limits = Limits(search_after: 48h, lost_after: 240h, max_attempts: 3)
  for standing in parcels.standings(scans, limits, now, records) {
    for place in standing.look_at {
      Console.print("Look for {standing.parcel} at {place}")  // P1 at Leeds
    }
  }
}
```

`Scan(…)` fails with the reason if its event doesn't fit its item, and `Limits(…)` if its limits make no sense. An empty text isn't a `Name`, and passing one panics, so check text from outside with `Name.of(text)`, which returns none for it.

Each call replays all its scans in memory. The command takes about 2 seconds and 850 MB for a million, or nearer 3 seconds if every parcel falls out of its bag and goes back. A million records add about a second and 350 MB. Nesting has no limit, but a scan's cost grows with its depth, so a chain of 30,000 containers takes half a minute. An item that's waiting to go back also takes memory for each container around it.

## What's due

A parcel's status is `outbound`, `returning`, `delivered` or `returned`. It starts as outbound, and the last two are *handovers*. Until it's handed over, one of these may be due. The first that applies wins, and a limit is reached at exactly its length.

1. A **loss claim** is due once neither the parcel nor a container around it has been scanned for `--lost-after`, whether or not anyone has searched. That limit has to be longer than `--search-after`.
2. A **search** is due once the parcel is *missing*. That's when neither it nor a container around it has been scanned for `--search-after`, or when it has had no scan of its own for `--lost-after`.
3. A **return** is due for an outbound parcel once `--max-attempts` deliveries have failed.

Searches and payments can change that, as the next section says. [NOTES.md](NOTES.md) has the finest rules, such as the order of scans that have the same time.

## Searches and payments

A *record* says what was done about a parcel. It's written like a scan, with a time, a place and a `parcel`, but nobody saw the parcel, so it never changes where that's taken to be. Records may come late, in any order and more than once. Those with the same time count in this order:

| Event | Meaning |
|-|-|
| `searched` | It was looked for at that place, and not found. |
| `paid` | Its loss claim was paid. |
| `waived` | We won't ask for that money back. |
| `recovered` | We got the money back. |

**Where to look.** While a search is due, the report has a `look at` line for each place that's left: the presumed sighting's destination and place, and then the proven one's, with the changes for doorsteps below. A `searched` crosses off its place if it's at or after the time that the search fell due, going by the sightings in this report, so a new scan can bring a place back. With none left, nothing is due, not even a return, until the parcel has had no scan of its own for `--lost-after`. Then a loss claim is, however recently its containers were scanned.

**Doorsteps.** A parcel's *doorsteps* are the places of its own `attempted` scans, even those that don't count toward a return. They're left out of its search, and need no `searched`. If its proven place is one, the list ends with its *depot*, the place of its latest own scan that isn't at a doorstep, unless that's listed already. So a parcel that's packed into a van at York, attempted at 1 High St and never scanned again is looked for at York alone. Only if all this gives no place at all does a parcel keep its doorsteps, so that it's still searched for before it's declared lost.

**Payments.** A payment stands from a `paid` until a `recovered`, and the report has a `paid` line for that long. No loss claim is due meanwhile. Unless the payment was `waived`, no search or return is either, but a *recovery* is, if the parcel is delivered or returned or has a scan of its own later than the payment. If it was waived, nothing is due until the parcel has such a scan. It's then *back in play*: a search and a return fall due at their usual times. If it goes missing, it's due a search while any place is left, however long it's silent, and after that nothing. A second `paid` changes nothing, and nor does a `waived` or `recovered` when no payment stands. After a `recovered`, the parcel is treated as never paid for.

A record for a parcel that has no scan by the time of the report gives no standing. The command writes one line on standard error with the number of such input lines, and still exits with 0.

### One parcel's case

This is [examples/case.jsonl](examples/case.jsonl), reported at 09:00 on each day with the first example's limits. P1's bag leaves York on the 4th and is never scanned again, so on the 7th:

    P1: outbound, search due
      proven    at Leeds, 2027-01-04T08:00:00Z
      presumed  left York for Hull, 2027-01-04T15:00:00Z, by a scan of bag
      inside    bag
      look at   Hull
      look at   York
      look at   Leeds

Hull and York are searched that day, with a line like this for each:

    {"at":"2027-01-07T11:00:00Z","place":"Hull","parcel":"P1","event":"searched"}

On the 8th only Leeds is left, and once that's searched too, nothing is due. On the 14th P1 has been silent for 240 hours:

    P1: outbound, loss claim due
      proven    at Leeds, 2027-01-04T08:00:00Z
      presumed  left York for Hull, 2027-01-04T15:00:00Z, by a scan of bag
      inside    bag

It's `paid` on the 15th, and again nothing is due. Then it's seen at Derby, so on the 21st:

    P1: outbound, recovery due
      proven    at Derby, 2027-01-20T12:00:00Z
      presumed  at Derby, 2027-01-20T12:00:00Z
      paid      2027-01-15T10:00:00Z

The money is `recovered` that day, and on the 22nd P1 is an ordinary parcel again:

    P1: outbound, nothing due
      proven    at Derby, 2027-01-20T12:00:00Z
      presumed  at Derby, 2027-01-20T12:00:00Z

## Where the scans can't settle it

Scanners never agree to the second, labels get read twice, and bags get reused. These rules are simple, so each has a limit. The 10 minutes are fixed, and "within" includes exactly 10.

- **A bag may depart just after its trailer.** A container is *sighted* by its own scans and by those of the containers around it. An item stays in its container if the container's latest sighting is a departure, and the item departs the same place for the same place within 10 minutes after it. An item that's merely `seen` after its container left is left behind. *The limit:* a bag that really left on the next trailer, within those 10 minutes, is taken to be on the first.
- **A bag may be scanned just before its trailer.** An item that was taken out because its own scan didn't fit goes back in if, within 10 minutes after that scan, the container is sighted to match: the same place, and the same destination or both with none. It doesn't if by then the container was emptied, or the item has had any scan but a repeat of that one. *The limit:* it's reported as out until the match, and stays out if that comes later, or if something is packed into it or unpacked from it meanwhile. A bag that was really unloaded with no `unpacked` scan goes back in, until it turns up elsewhere.
- **An unpacking may be read after the next packing.** An `unpacked` is *late* if the item's latest packing was into a container other than the one named, at the same place and within the 10 minutes before. It's still a scan of the item and of the named container, but only takes the item out as a `seen` would. *The limit:* an item that's really taken out again in those 10 minutes, by a scan that names the wrong container, stays in its new one. A reread after more than 10 minutes, or one that spells the place differently, still takes it out, and a reread `emptied` takes out what was just packed. Each of those can end in a loss claim.
- **A double read is one attempt.** Going from the oldest, a failed attempt doesn't count if it's within 10 minutes after the last one that counted. *The limit:* a real second visit within 10 minutes isn't counted, and a reread after more than 10 is, even back at the depot. So one visit can use up two attempts.
- **A reread doesn't undo a handover.** That's a `seen` or `unpacked` within 10 minutes after a `delivered` or `returned`, whatever its place, or at any time in the handover's own place. Every other scan of the parcel undoes it. *The limit:* a parcel that's really taken back, and only read within those 10 minutes, stays handed over. So does one that's wrongly scanned `delivered` at a depot, however long it's seen there. A later reread that spells the place differently still reopens a handover, as does an `attempted` just seconds after it, and either can end in a loss claim.
- **A reused bag can't hide a parcel.** One that isn't handed over, and has had no scan of its own for `--lost-after`, is due a search, however recently its containers were scanned. *The limit:* a parcel that's safely in its bag for that long is searched for too. One that's really gone isn't due a loss claim until it has been searched for in every place, or those containers have been silent for as long.
- **A failed attempt marks a doorstep.** Scans can't tell a door from a depot, so they go by where the parcel was attempted. *The limit:* an attempt that's scanned at a depot makes that a doorstep too, and it's left out of that parcel's search. A door that's spelled differently in another scan is an ordinary place, and can be taken for the depot. So can a door where the parcel was only scanned `delivered`, before an attempt at the next. The depot goes by the parcel's own scans, so if only its bag was scanned at the depot that it went out from, the search goes to an earlier place.
- **A search goes by the latest sightings.** *The limit:* it leaves out where a trailer was going if anything is scanned into that just after it departs, or if the parcel is packed at the very time of the departure. A place stays crossed off even if the parcel's bag only gets there afterward, so a loss claim can be due for a parcel whose bag has just arrived. A `searched` that spells its place differently, such as york for York, crosses nothing off, with no warning.
- **An item stays packed until a scan shows otherwise.** *The limit:* a bag that's emptied with no `unpacked` stays on its trailer, and whatever is packed into it next follows that trailer. A parcel that's packed and unpacked at one time stays inside. Either can put off a search.
- **Only one payment stands at a time.** *The limit:* a second one isn't shown, and one `recovered` clears both. A scan from just before the payment that's uploaded after it makes no recovery or search due, though the parcel wasn't lost.
- **A scan from the future is left out, with a warning.** If any scans or records are dated after the time of the report, the command writes one line on standard error with the number of such input lines, and still exits with 0. *The limit:* it doesn't say which lines, and the library gives no warning. A wrong date in the past, such as last year's, isn't noticed, and can make a loss claim due with no search first.
