// Which waiting riders are in reach of which free cars. A replay looks for matches many thousands
// of times, so it keeps this up to date as people come and go, and doesn't measure every pair each
// time.
//
// Riders are numbered in order of request. Where a function takes `may_pair`, that's asked about a
// rider and a driver, and once it has said no it has to go on saying so.
import ./people { DriverId }
import ./places { Point, gap_of_meters }
import ./shortlists { Reach, nearest }

pub data Waiting { number: Size, point: Point }

// A lower `ticket` signed on earlier.
pub data Car { driver: DriverId, ticket: Int, point: Point }

// `riders` has the numbers of those in reach, in order, less some who are barred from this car.
data FreeCar { car: Car, riders: List<Size> }

// `waiting` is in order of number, and `free` in order of ticket.
pub type Nearby { max_gap: F64, waiting: List<Waiting> = [], free: List<FreeCar> = [] }

pub fn Nearby.new(reach: Reach) -> Nearby { Nearby { max_gap: gap_of_meters(reach.radius_meters) } }

pub fn Nearby.add_rider(edit self, rider: Waiting) {
  @waiting.insert(@place_in_line(rider.number), rider)
  for edit each in @free {
    if each.car.point.gap(rider.point) <= @max_gap {
      each.riders.insert(each.riders.partition_point(other => other < rider.number), rider.number)
    }
  }
}

// This does nothing if they aren't waiting, and nor does `remove_car` if the car isn't free.
pub fn Nearby.remove_rider(edit self, number: Size) {
  place = @place_in_line(number)
  if @waiting.get(place)?.number != number { return }
  @waiting.remove(place)
  for edit each in @free {
    at = each.riders.partition_point(other => other < number)
    if each.riders.get(at) == number { each.riders.remove(at) }
  }
}

fn Nearby.place_in_line(self, number: Size) -> Size {
  @waiting.partition_point(other => other.number < number)
}

pub fn Nearby.add_car(edit self, take car: Car) {
  riders = @waiting.filter_map(rider => if car.point.gap(rider.point) <= @max_gap {
    rider.number
  } else {
    none
  })

  at = @free.partition_point(other => other.car.ticket < car.ticket)
  @free.insert(at, FreeCar { car, riders })
}

pub fn Nearby.remove_car(edit self, driver: DriverId) {
  if @free.find_where(each => each.car.driver == driver) is some(at) { @free.remove(at) }
}

// If this is false, no offer can be made until someone is added.
pub fn Nearby.has_pair(self) -> Bool { @free.any(each => not each.riders.is_empty()) }

// Afterward, each car's first rider may be offered it.
fn Nearby.drop_barred(edit self, may_pair: fn(Size, DriverId) -> Bool) {
  for edit each in @free {
    barred = each.riders.find_where(rider => may_pair(rider, each.car.driver)) else each.riders.size
    each.riders.remove_range(0, barred)
  }
}

// The earliest rider who may be offered any car, and the nearest of those cars.
pub fn Nearby.first_come(edit self, may_pair: fn(Size, DriverId) -> Bool) -> (Size, DriverId)? {
  @drop_barred(may_pair)
  rider = try @free.filter_map(each => each.riders.first()).min()
  pickup = @waiting[@place_in_line(rider)].point
  points = @free.map(each => each.car.point)
  [at] = nearest(points, pickup, @max_gap, 1, at => may_pair(rider, @free[at].car.driver))
    else panic("a car has this rider in reach")
  (rider, @free[at].car.driver)
}

// Both are in order: the riders of request, and the drivers of signing on.
pub data Contenders { riders: List<Size>, drivers: List<DriverId> }

// A round among just these people makes the same offers as one among everybody.
pub fn Nearby.contenders(edit self, may_pair: fn(Size, DriverId) -> Bool) -> Contenders {
  @drop_barred(may_pair)
  var riders = Set<Size>(), drivers = List<DriverId>()
  for each in @free {
    if each.riders.is_empty() { continue }
    riders.extend(each.riders)
    drivers.push(each.car.driver)
  }

  Contenders { riders: riders.keys().sorted(), drivers }
}
