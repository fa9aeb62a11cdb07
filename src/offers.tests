fn pair_of(rider: Str, driver: Str) -> Pair {
  Pair { rider: RiderId(rider), driver: DriverId(driver) }
}

// Offer 1 is for Ann and the cab, and expires at 15 s.
fn one_offer() -> Offers {
  var offers = Offers.new()
  _ = offers.make(pair_of("ann", "cab"), 60, 15s)
  offers
}

test "an offer holds both people, and so does the trip, until it's closed" {
  var offers = one_offer()
  if each(false, true) { expect offers.accept(1, 1s) is not none }
  expect not offers.allows(pair_of("ann", "van")) and not offers.allows(pair_of("bo", "cab"))
  expect offers.allows(pair_of("bo", "van"))

  offers.close(1)
  expect offers.allows(pair_of("ann", "cab"))
}

test "an offer can be accepted once, and only before its deadline" {
  var offers = one_offer()
  expect offers.accept(1, 15s) is none and offers.accept(2, 1s) is none
  expect offers.accept(1, 14_999ms) is not none
  expect offers.accept(1, 14_999ms) is none and offers.decline(1) is none
  expect offers.expire(1h).is_empty()
}

test "a decline frees both people, but not for each other" {
  var offers = one_offer()
  expect offers.decline(1)?.id == 1
  expect offers.allows(pair_of("ann", "van")) and offers.allows(pair_of("bo", "cab"))
  expect not offers.allows(pair_of("ann", "cab"))
}

test "a decline that comes late still counts, and ends a newer offer of the same pairing" {
  var offers = one_offer()
  offers.close(1)
  _ = offers.make(pair_of("ann", "cab"), 60, 30s)
  expect offers.decline(1)?.id == 2
  expect not offers.allows(pair_of("ann", "cab"))
}

test "a late decline leaves the rider's offer to another driver alone" {
  var offers = one_offer()
  offers.close(1)
  _ = offers.make(pair_of("ann", "van"), 60, 30s)
  expect offers.decline(1) is none and offers.open.has(2)
}

test "offers expire in order of their deadlines" {
  var offers = one_offer()
  _ = offers.make(pair_of("bo", "van"), 60, 10s)
  expect offers.next_deadline() == 10s and offers.expire(9_999ms).is_empty()
  expect offers.expire(15s).map(offer => offer.id) == [2, 1]
  expect offers.open.is_empty() and offers.next_deadline() is none
}
