{"at":"2027-01-04T08:00:00Z","place":"Leeds","parcel":"P1","event":"packed","into":"bag-7"}
{"at":"2027-01-04T08:01:00Z","place":"Leeds","parcel":"P2","event":"packed","into":"bag-7"}
{"at":"2027-01-04T09:00:00Z","place":"Leeds","container":"bag-7","event":"packed","into":"cage-2"}
{"at":"2027-01-04T10:00:00Z","place":"Leeds","container":"cage-2","event":"packed","into":"trailer-9"}
{"at":"2027-01-04T11:00:00Z","place":"Leeds","container":"trailer-9","event":"departed","to":"York"}
{"at":"2027-01-06T15:00:00Z","place":"York","container":"trailer-9","event":"seen"}
{"at":"2027-01-05T12:00:00Z","place":"1 High St","parcel":"P3","event":"attempted"}
{"at":"2027-01-06T12:00:00Z","place":"1 High St","parcel":"P3","event":"attempted"}
{"at":"2026-12-20T16:00:00Z","place":"Hull","parcel":"P4","event":"departed","to":"Leeds"}
{"at":"2027-01-04T13:00:00Z","place":"Leeds","parcel":"P2","event":"seen"}
