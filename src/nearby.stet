// Which waiting riders are in reach of which free cars. A replay looks for matches many thousands
// of times, so it only measures the pairs that someone's arrival has made possible. It keeps no
// list of pairs, since a crowd has a hundred million.
//
// Riders are numbered in order of request.
import ./people { DriverId }
import ./places { Point, gap_of_meters }
import ./shortlists { Positive, Reach, nearest }

pub data Waiting { number: Size, point: Point }

// A lower `ticket` signed on earlier.
pub data Car { driver: DriverId, ticket: Size, point: Point }

// Riders in order of number, or cars in order of ticket, and where each is.
type Line { keys: List<Size> = [], points: List<Point> = [] }

fn Line.place_of(self, key: Size) -> Size { @keys.partition_point(other => other < key) }

fn Line.has(self, key: Size) -> Bool { @keys.get(@place_of(key)) == key }

fn Line.add(edit self, key: Size, point: Point) {
  at = @place_of(key)
  @keys.insert(at, key)
  @points.insert(at, point)
}

fn Line.remove(edit self, key: Size) {
  at = @place_of(key)
  if @keys.get(at) != key { return }
  @keys.remove(at)
  @points.remove(at)
}

fn Line.filter(self, is_kept: fn(Size, Point) -> Bool) -> Line {
  var kept = Line {}
  for at, point in @points {
    if is_kept(@keys[at], point) {
      kept.keys.push(@keys[at])
      kept.points.push(point)
    }
  }

  kept
}

fn Line.is_near(self, point: Point, max_gap: F64) -> Bool {
  @points.any(other => other.gap(point) <= max_gap)
}

// The key of the first who is near enough and allowed.
fn Line.first_near(self, point: Point, max_gap: F64, is_allowed: fn(Size) -> Bool) -> Size? {
  for at, other in @points {
    if other.gap(point) <= max_gap and is_allowed(@keys[at]) { return @keys[at] }
  }

  none
}

// If a rider may be offered a car in reach, then at least one of the two is also among the fresh.
pub type Nearby {
  candidates: Positive,
  max_gap: F64,
  riders: Line = Line {},
  cars: Line = Line {},
  fresh_riders: Line = Line {},
  fresh_cars: Line = Line {},
  tickets: Map<DriverId, Size> = Map(),
  drivers: Map<Size, DriverId> = Map(),
  // The riders whom each driver may no longer be offered. A car that keeps signing on has to pass
  // over every waiting rider whom it has let down, and asking the market about each is six times
  // slower.
  barred: Map<DriverId, Set<Size>> = Map(),
}

pub fn Nearby.new(reach: Reach) -> Nearby {
  Nearby { candidates: reach.candidates, max_gap: gap_of_meters(reach.radius_meters) }
}

pub fn Nearby.add_rider(edit self, rider: Waiting) {
  @riders.add(rider.number, rider.point)
  if @cars.is_near(rider.point, @max_gap) { @fresh_riders.add(rider.number, rider.point) }
}

// This does nothing if they aren't waiting, and nor does `remove_car` if the car isn't free.
pub fn Nearby.remove_rider(edit self, number: Size) {
  @riders.remove(number)
  @fresh_riders.remove(number)
}

pub fn Nearby.add_car(edit self, car: Car) {
  @tickets[car.driver] = car.ticket
  @drivers[car.ticket] = car.driver
  @cars.add(car.ticket, car.point)
  if @riders.is_near(car.point, @max_gap) { @fresh_cars.add(car.ticket, car.point) }
}

pub fn Nearby.remove_car(edit self, driver: DriverId) {
  ticket = @tickets.swap_remove(driver) else return
  @drivers.swap_remove(ticket)
  @cars.remove(ticket)
  @fresh_cars.remove(ticket)
}

// A bar lasts for good, since a replay's rider asks only once.
pub fn Nearby.bar(edit self, rider: Size, driver: DriverId) {
  @barred.get_or_insert(driver, Set()).add(rider)
}

fn Nearby.may_pair(self, rider: Size, ticket: Size) -> Bool {
  @barred.get(@drivers[ticket])?.has(rider) != true
}

// If this is false, no offer can be made until someone is added.
pub fn Nearby.may_have_pair(self) -> Bool {
  not @fresh_riders.keys.is_empty() or not @fresh_cars.keys.is_empty()
}

// These two have everyone in reach who may be paired with this person, among others.
fn Nearby.cars_for(self, rider: Size) -> read Line {
  if @fresh_riders.has(rider) { @cars } else { @fresh_cars }
}

fn Nearby.riders_for(self, ticket: Size) -> read Line {
  if @fresh_cars.has(ticket) { @riders } else { @fresh_riders }
}

// Afterward, `may_have_pair` is only true if an offer can be made.
pub fn Nearby.settle(edit self) {
  @fresh_riders = @fresh_riders.filter((rider, point) => @has_car(rider, point))
  @fresh_cars = @fresh_cars.filter((ticket, point) => {
    @riders.first_near(point, @max_gap, rider => @may_pair(rider, ticket)) is not none
  })
}

fn Nearby.has_car(self, rider: Size, point: Point) -> Bool {
  @cars_for(rider).first_near(point, @max_gap, ticket => @may_pair(rider, ticket)) is not none
}

// Gives each rider in turn the nearest car that may be offered to them, and removes both.
pub fn Nearby.first_come(edit self) -> List<(Size, DriverId)> {
  var matches = List<(Size, DriverId)>()
  for at in 0..@riders.keys.size {
    if not @may_have_pair() { break }
    (rider, point) = (@riders.keys[at], @riders.points[at])
    if not @fresh_cars.is_near(point, @max_gap) and not @fresh_riders.has(rider) { continue }

    [ticket] = @nearest_cars(@cars_for(rider), rider, point, 1) else continue
    driver = copy @drivers[ticket]
    @remove_car(driver)
    matches.push((rider, driver))
  }

  for (rider, _) in matches { @riders.remove(rider) }
  @fresh_riders = Line {}
  @fresh_cars = Line {}
  matches
}

// Returns their tickets.
fn Nearby.nearest_cars(
  self,
  cars: Line,
  rider: Size,
  pickup: Point,
  count: Positive,
) -> List<Size> {
  nearest(cars.points, pickup, @max_gap, count, at => @may_pair(rider, cars.keys[at]))
    .map(at => cars.keys[at])
}

// Both are in order: the riders of request, and the drivers of signing on.
pub data Contenders { riders: List<Size>, drivers: List<DriverId> }

// The people who can make a difference to a round. When cars are short, thousands of riders may be
// in reach of the one or two that are free, and a round among them all would be slow.
//
// Say that no plan can match `enough` riders. A car then needs only:
// - Its first `enough` riders. They can't all reserve other cars, so no later rider reserves this.
// - The riders who list it, unless `enough` earlier ones list it and cost no more. One of those
//   goes without a car in any plan, and would do at least as well.
//
// So those who are left have the same shortlists as in the whole round, and their best plan is one
// of its best. `cost` is of matching a rider with a car at that point, apart from the car's weight.
pub fn Nearby.contenders(self, cost: fn(Size, Point) -> Int) -> Contenders {
  cars = @cars.filter((ticket, point) => @riders_for(ticket).is_near(point, @max_gap))
  drivers = cars.keys.map(ticket => copy @drivers[ticket])
  some(most_matches) = @most_matches(cars) else {
    everyone = @riders.filter((rider, point) => @has_car(rider, point))
    return Contenders { riders: everyone.keys, drivers }
  }

  enough = most_matches + 1
  var riders = Set<Size>(), shortlists = Map<Size, List<Size>>()
  for at, ticket in cars.keys {
    line = @riders_for(ticket)
    car = cars.points[at]
    if line.keys.size <= enough {
      riders.extend(line.filter((_, point) => point.gap(car) <= @max_gap).keys)
      continue
    }

    var earlier = 0, lowest_costs = List<Int>()
    for place, point in line.points {
      if point.gap(car) > @max_gap { continue }
      rider = line.keys[place]
      own_cost = cost(rider, car)
      rivals = lowest_costs.partition_point(other => other <= own_cost)
      if rivals == enough or not @may_pair(rider, ticket) { continue }

      is_listed = shortlists
        .get_or_insert_by(rider, () => @nearest_cars(cars, rider, point, @candidates))
        .has(ticket)
      if is_listed or earlier < enough { riders.add(rider) }
      earlier += 1
      if is_listed {
        lowest_costs.insert(rivals, own_cost)
        lowest_costs.truncate(enough)
      }
    }
  }

  Contenders { riders: riders.keys().sorted(), drivers }
}

// No plan has more matches than this. Each car in turn takes any rider who's left, and then every
// pairing that's allowed has someone who was taken.
//
// It's none if so many can be matched that few riders could be left out. Weighing up each of their
// pairs would then take far longer than the whole round.
fn Nearby.most_matches(self, cars: Line) -> Size? {
  var taken = Set<Size>()
  for at, ticket in cars.keys {
    taken.add(
      @riders_for(ticket).first_near(
        cars.points[at],
        @max_gap,
        rider => not taken.has(rider) and @may_pair(rider, ticket),
      ) else continue
    )
    if taken.size * taken.size > @riders.keys.size { return none }
  }

  2 * taken.size
}
