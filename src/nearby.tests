import ./stories { at_block }

// Reach is 9 blocks.
fn within_1_km() -> Nearby { Nearby.new(Reach { candidates: 1, radius_meters: 1001 }) }

fn rider_at(number: Size, block: Int) -> Waiting {
  Waiting { number, point: at_block(block).point() }
}

fn car_at(name: Str, ticket: Size, block: Int) -> Car {
  Car { driver: DriverId(name), ticket, point: at_block(block).point() }
}

// Who would be sent the nearest car now. Nobody is removed.
fn Nearby.sent(take self) -> List<(Size, DriverId)> { @match_nearest_cars() }

test "the earliest rider with a car in reach gets the nearest, in whatever order they were added" {
  var nearby = within_1_km()
  nearby.add_rider(rider_at(2, 0))
  nearby.add_car(car_at("cab", 1, 0))
  nearby.add_rider(rider_at(1, 9))
  nearby.add_rider(rider_at(0, -10))
  nearby.add_car(car_at("van", 2, 12))
  expect nearby.sent() == [(1, DriverId("van")), (2, DriverId("cab"))]

  nearby.remove_car(DriverId("van"))
  expect nearby.sent() == [(1, DriverId("cab"))]
  nearby.remove_rider(1)
  nearby.remove_rider(1)
  expect nearby.sent() == [(2, DriverId("cab"))]
  nearby.remove_rider(2)
  expect nearby.sent() == []
}

test "of equally near cars, the one that signed on earlier comes first" {
  var nearby = within_1_km()
  nearby.add_rider(rider_at(0, 5))
  nearby.add_car(car_at("cab", 2, 3))
  nearby.add_car(car_at("van", 1, 7))
  expect nearby.sent() == [(0, DriverId("van"))]
}

test "a barred pairing holds up neither its rider nor its car" {
  var nearby = within_1_km()
  nearby.add_rider(rider_at(0, 0))
  nearby.add_rider(rider_at(1, 0))
  nearby.add_car(car_at("cab", 1, 1))
  nearby.add_car(car_at("van", 2, 2))
  nearby.bar(0, DriverId("cab"))
  expect nearby.sent() == [(0, DriverId("van")), (1, DriverId("cab"))]
  nearby.bar(0, DriverId("van"))
  expect nearby.sent() == [(1, DriverId("cab"))]
  nearby.bar(1, DriverId("cab"))
  nearby.bar(1, DriverId("van"))
  expect nearby.sent() == []
}

// One car makes at most one match, so three riders are more than enough.
test "a round leaves out a rider only if enough earlier ones cost no more" {
  costs = [5, 5, 5, 5, 9, 4, 5, 1, 4, 4, 0]
  var nearby = within_1_km()
  for number in 0..costs.size { nearby.add_rider(rider_at(number, 0)) }
  nearby.add_car(car_at("cab", 1, 1))
  nearby.add_car(car_at("far", 2, 99))
  nearby.bar(10, DriverId("cab"))
  expect nearby.contenders((rider, _) => costs[rider])
    == Contenders { riders: [0, 1, 2, 5, 7, 8], drivers: [DriverId("cab")] }
}

// The first ten list only the cab, so they're no rivals for the van. The first five might reserve
// it.
test "a round keeps a car's cheapest riders of those who list it" {
  var nearby = within_1_km()
  for number in 0..20 {
    nearby.add_rider(rider_at(number, if number < 10 { 0 } else { 9 }))
  }

  nearby.add_car(car_at("cab", 1, 1))
  nearby.add_car(car_at("van", 2, 8))
  expect nearby.contenders((rider, _) => rider).riders == [0, 1, 2, 3, 4, 10, 11, 12, 13, 14]
}

// Everyone lists just the cab, but riders 10 and 11 are the first who can reserve the other two.
test "a round keeps the riders who might reserve a car that nobody lists" {
  var nearby = within_1_km()
  for number in 0..20 {
    nearby.add_rider(rider_at(number, if number < 10 { -1 } else { 2 }))
  }

  nearby.add_car(car_at("cab", 1, 0))
  nearby.add_car(car_at("van", 2, 10))
  nearby.add_car(car_at("bus", 3, 11))
  expect nearby.contenders((rider, _) => rider).riders
    == [0, 1, 2, 3, 4, 5, 6, 10, 11, 12, 13, 14, 15, 16]
}
