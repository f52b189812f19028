import ./helpers { hour }

test "an event has to fit its item" {
  expect Scan(hour(0), "Leeds", :container("B"), :packed("B")) fails :inside_itself
  expect Scan(hour(0), "Leeds", :container("B"), :unpacked("B")) fails :inside_itself
  expect Scan(hour(0), "Leeds", :parcel("P"), :emptied) fails :needs_container

  event = each(Event.attempted, :sent_back, :delivered, :returned)
  expect Scan(hour(0), "Leeds", :container("B"), event) fails :needs_parcel
  expect Scan(hour(0), "Leeds", :parcel("P"), event) succeeds
}

test "a parcel may have the same name as its bag" {
  expect Scan(hour(0), "Leeds", :parcel("7"), :packed("7")) succeeds
}

test "a history is oldest first, with no repeats and nothing from the future" {
  first = Scan(hour(1), "York", :parcel("P"), :seen)
  second = Scan(hour(2), "Leeds", :parcel("P"), :seen)
  future = Scan(hour(3), "Hull", :parcel("P"), :seen)
  expect history([second, future, first, second], hour(2)) == [first, second]
}

test "scans with one time count in the order of a visit to a depot" {
  visit: List<Event> = [:seen, :unpacked("B"), :packed("A"), :departed("York"), :delivered]
  scans = visit.map(event => Scan(hour(0), "Leeds", :parcel("P"), event))
  expect history(scans.reversed(), hour(0)) == scans
}

test "every tie is broken as NOTES.md says" {
  tied = [
    Scan(hour(0), "York", :container("B"), :seen),
    Scan(hour(0), "York", :parcel("A"), :seen),
    Scan(hour(0), "Hull", :parcel("B"), :seen),
    Scan(hour(0), "York", :parcel("B"), :seen),
    Scan(hour(0), "York", :parcel("B"), :unpacked("C")),
    Scan(hour(0), "York", :container("B"), :emptied),
    Scan(hour(0), "Hull", :container("B"), :packed("D")),
    Scan(hour(0), "York", :container("B"), :packed("C")),
    Scan(hour(0), "York", :container("B"), :packed("D")),
    Scan(hour(0), "York", :parcel("D"), :attempted),
    Scan(hour(0), "York", :parcel("C"), :sent_back),
    Scan(hour(0), "York", :container("B"), :departed("Derby")),
    Scan(hour(0), "York", :container("B"), :departed("Hull")),
    Scan(hour(0), "York", :parcel("B"), :delivered),
    Scan(hour(0), "York", :parcel("A"), :returned),
  ]

  expect history(tied.reversed(), hour(0)) == tied
}
