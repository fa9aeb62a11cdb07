import ./stories { accept, cancel, decline, dropoff, offline, position, request, told }

const ann_and_cab = Pair { rider: RiderId("ann"), driver: DriverId("cab") }

fn Market.hear(edit self, events: [Event], now: Duration = 0s) -> Text {
  for event in events { @apply(event, 1, now) }
  told(@take_notices())
}

// Offer 1 is for Ann and the cab, and expires at 15 s.
fn with_one_offer() -> Market {
  var market = Market.new()
  expect market.hear([request("ann", 0), position("cab", 1)]) == ""
  market.make_offer(ann_and_cab, 60, 15s)
  expect market.hear([]) == "offer 1 ann cab"
  market
}

test "an accepted offer is one pickup, and the driver is busy until the dropoff" {
  var market = with_one_offer()
  expect market.hear([accept(1), accept(1), decline(1)])
    == "pickup 1 ann cab, refused offer_not_live, refused offer_not_live"
  expect market.hear([position("cab", 5), request("ann", 0)], 1h) == "refused already_requested"
  expect not market.may_pair(ann_and_cab)
  expect market.hear([dropoff("cab"), request("ann", 0)], 1h) == "" and market.may_pair(ann_and_cab)
}

test "an accept at the deadline is too late, even if no timer has fired" {
  var market = with_one_offer()
  expect market.next_deadline() == 15s
  expect market.hear([accept(1)], 15s) == "expired 1, refused offer_not_live"
}

test "an ignored pairing is barred for this request, and a declined one for the next too" {
  var market = with_one_offer()
  expect market.hear([position("cab", 1)], 15s) == "expired 1" and not market.may_pair(ann_and_cab)
  expect market.hear([cancel("ann"), request("ann", 0)]) == "" and market.may_pair(ann_and_cab)
  expect market.hear([decline(1), cancel("ann"), request("ann", 0)]) == ""
  expect not market.may_pair(ann_and_cab)
}

test "a cancel and an accept that cross leave the driver free and told, in either order" {
  var early = with_one_offer(), late = with_one_offer()
  expect early.hear([cancel("ann"), accept(1)]) == "rider_canceled 1, refused offer_not_live"
  expect late.hear([accept(1), cancel("ann")]) == "pickup 1 ann cab, rider_canceled pickup 1"
  expect early.offers.open.is_empty() and late.offers.open.is_empty()
}

test "a rider whose driver lets them down waits again, with more weight" {
  var market = with_one_offer()
  expect match each(0..3) {
    0 => market.hear([decline(1)]) == "declined 1"
    1 => market.hear([offline("cab")]) == "driver_offline 1"
    else => market.hear([accept(1), offline("cab")]) == "pickup 1 ann cab, driver_offline pickup 1"
  }

  expect market.offers.open.is_empty() and market.riders[RiderId("ann")].times_carried == 1
}

test "an event about nobody, or about a trip that hasn't begun, is refused" {
  var market = with_one_offer()
  expect market.hear([cancel("bo"), offline("van"), dropoff("cab"), decline(2)])
    == "refused unknown_rider, refused unknown_driver, refused not_on_trip, refused offer_not_live"
}
