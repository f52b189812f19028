const parcel = 0
const bag = 1
const cage = 2
const trailer = 3

fn loaded_trailer() -> Nesting {
  var nesting = Nesting()
  for _ in parcel..=trailer { _ = nesting.add() }
  nesting.put_in(parcel, bag)
  nesting.put_in(bag, cage)
  nesting.put_in(cage, trailer)
  nesting
}

test "the containers around an item are listed from the inside out" {
  expect loaded_trailer().around(parcel) == [bag, cage, trailer]
  expect loaded_trailer().around(trailer).is_empty()
}

test "an item takes its contents with it" {
  var nesting = loaded_trailer()
  nesting.put_in(bag, trailer)
  expect nesting.around(parcel) == [bag, trailer]
  nesting.take_out(bag)
  expect nesting.around(parcel) == [bag]
}

test "a container that's put into its own contents doesn't end up inside itself" {
  var nesting = loaded_trailer()
  nesting.put_in(trailer, bag)
  expect nesting.around(cage) == [trailer, bag]
  expect nesting.around(parcel) == [bag]
}
