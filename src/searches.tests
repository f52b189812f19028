import ./helpers { hour }

fn sighting(at_hour: Int, place: Name, bound_for: Name?) -> Sighting {
  Sighting { at: hour(at_hour), place, bound_for, item: :parcel("P1") }
}

test "a destination comes before its place, and the presumed sighting before the proven one" {
  expect places(sighting(2, "York", "Hull"), sighting(1, "Leeds", "Derby"))
    == ["Hull", "York", "Derby", "Leeds"]
}

test "each place is listed once, where it first comes" {
  expect places(sighting(1, "York", "York"), sighting(1, "York", "York")) == ["York"]
  expect places(sighting(2, "York", "Leeds"), sighting(1, "Leeds", "York")) == ["Leeds", "York"]
}
