# Notes

## Open questions
SPEC.md is a short brief, so these were decided here. The owner may want other answers.

1. **Does a container's scan break a parcel's silence?** Here it does, since most parcels are scanned in no other way. The cost is that a parcel which fell out of a bag isn't searched for until that bag is reported emptied or falls silent itself.
2. **Does a parcel's own scan take it out of its bag?** Only if it's somewhere other than where the bag is presumed to be. A spot check beside the bag leaves it inside.
3. **Is a delivery final?** No. A delivered parcel that turns up again is the carrier's again, and can be searched for.
4. **Must a search come before a loss claim?** The library isn't told about searches, so it goes by silence alone. The limit for a loss has to be longer than the one for a search.

## Rules that must always hold
1. A parcel or a container is directly inside at most one container, and no container is inside itself, however deep.
2. A parcel's own scan always outranks a position that's inferred from a container scan of the same time or earlier.
3. The same scans give the same standing, in whatever order they were uploaded, and however often.
4. No parcel is declared lost if it was delivered, or has been seen within the limit.
5. No parcel is forgotten: each one that was scanned has a standing, and one that stays silent is searched for and then declared lost.
6. No parcel is sent back before it has had all its delivery attempts.
