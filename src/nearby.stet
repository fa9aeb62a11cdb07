// Which waiting riders are in reach of which free cars. A replay looks for matches many thousands
// of times, so it keeps this up to date as people come and go, and doesn't measure every pair each
// time.
//
// Riders are numbered in order of request. Where a function takes `may_pair`, that's asked about a
// rider and a driver, and once it has said no it has to go on saying so.
import ./people { DriverId }
import ./places { Point, gap_of_meters }
import ./shortlists { Positive, Reach, nearest }

pub data Waiting { number: Size, point: Point }

// A lower `ticket` signed on earlier.
pub data Car { driver: DriverId, ticket: Int, point: Point }

// `riders` has the numbers of those in reach, in order, less some who are barred from this car.
data FreeCar { car: Car, riders: List<Size> }

// `waiting` is in order of number, and `free` in order of ticket.
pub type Nearby {
  candidates: Positive,
  max_gap: F64,
  waiting: List<Waiting> = [],
  free: List<FreeCar> = [],
}

pub fn Nearby.new(reach: Reach) -> Nearby {
  Nearby { candidates: reach.candidates, max_gap: gap_of_meters(reach.radius_meters) }
}

pub fn Nearby.add_rider(edit self, rider: Waiting) {
  @waiting.insert(@place_in_line(rider.number), rider)
  for edit each in @free {
    if each.car.point.gap(rider.point) <= @max_gap {
      each.riders.insert(each.riders.partition_point(other => other < rider.number), rider.number)
    }
  }
}

// This does nothing if they aren't waiting, and nor does `remove_car` if the car isn't free.
pub fn Nearby.remove_rider(edit self, number: Size) {
  place = @place_in_line(number)
  if @waiting.get(place)?.number != number { return }
  @waiting.remove(place)
  for edit each in @free {
    at = each.riders.partition_point(other => other < number)
    if each.riders.get(at) == number { each.riders.remove(at) }
  }
}

fn Nearby.place_in_line(self, number: Size) -> Size {
  @waiting.partition_point(other => other.number < number)
}

pub fn Nearby.add_car(edit self, take car: Car) {
  riders = @waiting.filter_map(rider => if car.point.gap(rider.point) <= @max_gap {
    rider.number
  } else {
    none
  })

  at = @free.partition_point(other => other.car.ticket < car.ticket)
  @free.insert(at, FreeCar { car, riders })
}

pub fn Nearby.remove_car(edit self, driver: DriverId) {
  if @free.find_where(each => each.car.driver == driver) is some(at) { @free.remove(at) }
}

// If this is false, no offer can be made until someone is added.
pub fn Nearby.has_pair(self) -> Bool { @free.any(each => not each.riders.is_empty()) }

// Afterward, each car's first rider may be offered it.
fn Nearby.drop_barred(edit self, may_pair: fn(Size, DriverId) -> Bool) {
  for edit each in @free {
    barred = each.riders.find_where(rider => may_pair(rider, each.car.driver)) else each.riders.size
    each.riders.remove_range(0, barred)
  }
}

// The earliest rider who may be offered any car, and the nearest of those cars.
pub fn Nearby.first_come(edit self, may_pair: fn(Size, DriverId) -> Bool) -> (Size, DriverId)? {
  @drop_barred(may_pair)
  rider = try @free.filter_map(each => each.riders.first()).min()
  [at] = @nearest_cars(rider, @free.map(each => each.car.point), 1, may_pair)
    else panic("a car has this rider in reach")
  (rider, @free[at].car.driver)
}

// `points` has the place of each car in `free`, and the result has positions there.
fn Nearby.nearest_cars(
  self,
  rider: Size,
  points: [Point],
  count: Positive,
  may_pair: fn(Size, DriverId) -> Bool,
) -> List<Size> {
  pickup = @waiting[@place_in_line(rider)].point
  nearest(points, pickup, @max_gap, count, at => may_pair(rider, @free[at].car.driver))
}

// Both are in order: the riders of request, and the drivers of signing on.
pub data Contenders { riders: List<Size>, drivers: List<DriverId> }

// The people who can make a difference to a round. When cars are short, thousands of riders may be
// in reach of the one or two that are free, and a round among them all would be slow.
//
// Say that no plan can match `enough` riders. A car then needs only:
// - Its first `enough` riders. They can't all reserve other cars, so no later rider reserves this.
// - The riders who list it, unless `enough` earlier ones list it and cost no more. One of those
//   goes without a car in any plan, and would do at least as well.
//
// So those who are left have the same shortlists as in the whole round, and their best plan is one
// of its best. `cost` is of matching a rider with a car at that point, apart from the car's weight.
pub fn Nearby.contenders(
  edit self,
  may_pair: fn(Size, DriverId) -> Bool,
  cost: fn(Size, Point) -> Int,
) -> Contenders {
  @drop_barred(may_pair)
  enough = @most_matches(may_pair) + 1
  points = @free.map(each => each.car.point)
  var riders = Set<Size>(), drivers = List<DriverId>(), shortlists = Map<Size, List<Size>>()
  for at, each in @free {
    if each.riders.is_empty() { continue }
    drivers.push(each.car.driver)
    if each.riders.size <= enough {
      riders.extend(each.riders)
      continue
    }

    var earlier = 0, lowest_costs = List<Int>()
    for rider in each.riders {
      own_cost = cost(rider, each.car.point)
      rivals = lowest_costs.partition_point(other => other <= own_cost)
      if rivals == enough or not may_pair(rider, each.car.driver) { continue }

      is_listed = shortlists
        .get_or_insert_by(rider, () => @nearest_cars(rider, points, @candidates, may_pair))
        .has(at)
      if is_listed or earlier < enough { riders.add(rider) }
      earlier += 1
      if is_listed {
        lowest_costs.insert(rivals, own_cost)
        lowest_costs.truncate(enough)
      }
    }
  }

  Contenders { riders: riders.keys().sorted(), drivers }
}

// No plan has more matches than this. Each car in turn takes any rider who's left, and then every
// pairing that's allowed has someone who was taken.
fn Nearby.most_matches(self, may_pair: fn(Size, DriverId) -> Bool) -> Size {
  var taken = Set<Size>()
  for each in @free {
    if each.riders.first_where(rider => not taken.has(rider) and may_pair(rider, each.car.driver))
        is some(rider) {
      taken.add(rider)
    }
  }

  2 * taken.size
}
