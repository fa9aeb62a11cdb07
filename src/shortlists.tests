const two_within_5_km = Reach { candidates: 2, radius_meters: 5000 }

// Places along the equator, where a block is about 111 m.
fn at_blocks(blocks: [u8]) -> List<Place> {
  blocks.map(block => Place { lat: 0.0, lon: F64(block) / 1000.0 })
}

// `nulls` has the round of each driver's null, for every rider. Drivers past its end have none.
fn listed(riders: [u8], drivers: [u8], nulls: [Int] = []) -> List<(Size, List<Size>)> {
  shortlists(
    at_blocks(riders),
    at_blocks(drivers),
    two_within_5_km,
    (_, _) => true,
    (_, at) => nulls.get(at),
  ).map(list => (list.rider, list.drivers))
}

test "a rider gets the nearest drivers in reach" {
  expect listed([10], [30, 12, 9, 14]) == [(0, [2, 1])]
  expect listed([0], [44, 46]) == [(0, [0])]
  expect listed([0], [46]) == [] and listed([0], []) == [] and listed([], [0]) == []
}

test "each rider in a crowd gets a driver of their own" {
  expect listed([0, 0, 0, 0], [1, 2, 3, 4])
    == [(0, [0, 1]), (1, [0, 1]), (2, [0, 1, 2]), (3, [0, 1, 3])]
}

test "a crowd that competes for one car doesn't use up the calls that others need" {
  expect listed([0, 0, 0, 200], [1, 201]) == [(0, [0]), (3, [1]), (1, [0]), (2, [0])]
}

test "a barred driver doesn't take up a place on the list" {
  lists = shortlists(
    at_blocks([0]),
    at_blocks([1, 2, 3]),
    two_within_5_km,
    (_, at) => at != 0,
    (_, _) => none,
  )
  expect lists == [Shortlist { rider: 0, drivers: [1, 2] }]
}

test "cars that had no route come last, by the age of their null and then by distance" {
  expect listed([0], [1, 2, 3, 44], [1, 1, 1]) == [(0, [0, 3])]
  expect listed([0], [1, 2, 3, 4], [3, 2, 2, 1]) == [(0, [1, 3])]
  expect listed([0], [1, 2, 46], [1, 1]) == [(0, [0, 1])]
}

test "a rider reserves a car that had no route only if there's no other" {
  expect listed([0, 0, 0, 0], [1, 2, 3, 4, 5], [2, 1])
    == [(0, [2, 3]), (1, [2, 3]), (2, [2, 3, 4]), (3, [1, 2, 3])]
}

test "the nearest drivers are the first of a sorted list" (blocks: List<u8>) {
  in_reach = List.filled_by(blocks.size, at => Size(at)).filter(at => blocks[at] <= 44)
  expected = copy in_reach.sorted_by(at => blocks[at]).first_items(2)
  expect listed([0], blocks) == if expected.is_empty() { [] } else { [(0, expected)] }
}
