P1: outbound, nothing due
  proven    at Leeds, 2027-01-04T08:00:00Z
  presumed  at York, 2027-01-06T15:00:00Z, by a scan of trailer-9
  inside    bag-7 in cage-2 in trailer-9
P2: outbound, search due
  proven    at Leeds, 2027-01-04T13:00:00Z
  presumed  at Leeds, 2027-01-04T13:00:00Z
  look at   Leeds
P3: outbound, return due
  proven    at 1 High St, 2027-01-06T12:00:00Z
  presumed  at 1 High St, 2027-01-06T12:00:00Z
  attempts  2 failed
P4: outbound, loss claim due
  proven    left Hull for Leeds, 2026-12-20T16:00:00Z
  presumed  left Hull for Leeds, 2026-12-20T16:00:00Z
