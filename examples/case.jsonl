{"at":"2027-01-04T08:00:00Z","place":"Leeds","parcel":"P1","event":"packed","into":"bag"}
{"at":"2027-01-04T14:00:00Z","place":"York","container":"bag","event":"seen"}
{"at":"2027-01-04T15:00:00Z","place":"York","container":"bag","event":"departed","to":"Hull"}
{"at":"2027-01-07T11:00:00Z","place":"Hull","parcel":"P1","event":"searched"}
{"at":"2027-01-07T12:00:00Z","place":"York","parcel":"P1","event":"searched"}
{"at":"2027-01-08T11:00:00Z","place":"Leeds","parcel":"P1","event":"searched"}
{"at":"2027-01-15T10:00:00Z","place":"Claims","parcel":"P1","event":"paid"}
{"at":"2027-01-20T12:00:00Z","place":"Derby","parcel":"P1","event":"seen"}
{"at":"2027-01-21T12:00:00Z","place":"Claims","parcel":"P1","event":"recovered"}
