// Which waiting riders are in reach of which free cars. A replay looks for matches many thousands
// of times, so it only measures the pairs that someone's arrival has made possible. It keeps no
// list of pairs, since a crowd has a hundred million.
//
// Instead, it keeps track of who is *fresh*. A rider or a car becomes fresh on being added with
// someone in reach, and stays so until a search finds that no offer can be made for them. Any pair
// that may be offered became possible when the later of the two was added, so it has someone fresh
// in it. A search can therefore skip every pair in which neither is fresh, and with nobody fresh
// there's nothing to search for.
//
// Riders are numbered in order of request.
part contenders

import ./people { DriverId }
import ./places { Point, gap_of_meters }
import ./roster { Roster }
import ./shortlists { Positive, Reach, nearest }

pub data Waiting { number: Size, point: Point }

// A lower `ticket` signed on earlier.
pub data Car { driver: DriverId, ticket: Size, point: Point }

pub type Nearby {
  candidates: Positive,
  max_gap: F64,
  riders: Roster = Roster.new(),
  cars: Roster = Roster.new(),
  // The fresh are in `riders` and `cars` too.
  fresh_riders: Roster = Roster.new(),
  fresh_cars: Roster = Roster.new(),
  tickets: Map<DriverId, Size> = Map(),
  drivers: Map<Size, DriverId> = Map(),
  // The riders whom each driver may no longer be offered. A car that keeps signing on has to pass
  // over every waiting rider whom it has let down, and asking the market about each is six times
  // slower.
  barred: Map<DriverId, Set<Size>> = Map(),
}

pub fn Nearby.new(reach: Reach) -> Nearby {
  Nearby { candidates: reach.candidates, max_gap: gap_of_meters(reach.radius_meters) }
}

pub fn Nearby.add_rider(edit self, rider: Waiting) {
  @riders.add(rider.number, rider.point)
  if @cars.is_near(rider.point, @max_gap) { @fresh_riders.add(rider.number, rider.point) }
}

// This does nothing if they aren't waiting, and nor does `remove_car` if the car isn't free.
pub fn Nearby.remove_rider(edit self, number: Size) {
  @riders.remove(number)
  @fresh_riders.remove(number)
}

pub fn Nearby.add_car(edit self, car: Car) {
  @tickets[car.driver] = car.ticket
  @drivers[car.ticket] = car.driver
  @cars.add(car.ticket, car.point)
  if @riders.is_near(car.point, @max_gap) { @fresh_cars.add(car.ticket, car.point) }
}

pub fn Nearby.remove_car(edit self, driver: DriverId) {
  ticket = @tickets.swap_remove(driver) else return
  @drivers.swap_remove(ticket)
  @cars.remove(ticket)
  @fresh_cars.remove(ticket)
}

// A bar lasts for good, since a replay's rider asks only once.
pub fn Nearby.bar(edit self, rider: Size, driver: DriverId) {
  @barred.get_or_insert(driver, Set()).add(rider)
}

fn Nearby.may_pair(self, rider: Size, ticket: Size) -> Bool {
  @barred.get(@drivers[ticket])?.has(rider) != true
}

// If this is false, no offer can be made until someone is added.
pub fn Nearby.may_have_pair(self) -> Bool {
  not @fresh_riders.keys.is_empty() or not @fresh_cars.keys.is_empty()
}

// These two say whom to search for this person: everyone if they're fresh, or else only the fresh.
fn Nearby.cars_for(self, rider: Size) -> read Roster {
  if @fresh_riders.has(rider) { @cars } else { @fresh_cars }
}

fn Nearby.riders_for(self, ticket: Size) -> read Roster {
  if @fresh_cars.has(ticket) { @riders } else { @fresh_riders }
}

// Leaves fresh only those for whom an offer can be made, so that `may_have_pair` is exact.
pub fn Nearby.settle(edit self) {
  @fresh_riders = @fresh_riders.filter((rider, point) => @has_car(rider, point))
  @fresh_cars = @fresh_cars.filter((ticket, point) => {
    @riders.first_near(point, @max_gap, rider => @may_pair(rider, ticket)) is not none
  })
}

fn Nearby.has_car(self, rider: Size, point: Point) -> Bool {
  @cars_for(rider).first_near(point, @max_gap, ticket => @may_pair(rider, ticket)) is not none
}

// Gives each rider in turn the nearest car that may be offered to them, and removes both. No pair
// is left, so nobody is fresh afterward.
pub fn Nearby.match_nearest_cars(edit self) -> List<(Size, DriverId)> {
  var matches = List<(Size, DriverId)>()
  for at in 0..@riders.keys.size {
    if not @may_have_pair() { break }
    (rider, point) = (@riders.keys[at], @riders.points[at])
    if not @fresh_cars.is_near(point, @max_gap) and not @fresh_riders.has(rider) { continue }

    [ticket] = @nearest_cars(@cars_for(rider), rider, point, 1) else continue
    driver = copy @drivers[ticket]
    @remove_car(driver)
    matches.push((rider, driver))
  }

  for (rider, _) in matches { @riders.remove(rider) }
  @fresh_riders = Roster.new()
  @fresh_cars = Roster.new()
  matches
}

// Returns their tickets.
fn Nearby.nearest_cars(
  self,
  cars: Roster,
  rider: Size,
  pickup: Point,
  count: Positive,
) -> List<Size> {
  nearest(cars.points, pickup, @max_gap, count, at => @may_pair(rider, cars.keys[at]))
    .map(at => cars.keys[at])
}
