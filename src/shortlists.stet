// Chooses the pickup times that are worth asking for, since the routing service can't give them
// all. Riders and drivers are numbered by their positions in the lists that are passed in.
import ./places { Place, Point, gap_of_meters }

pub type Positive = Int where it >= 1

pub data Reach { candidates: Positive, radius_meters: Positive }

pub data Shortlist { rider: Size, drivers: List<Size> }

data Candidate { gap: F64, driver: Size }

// Gives each rider the nearest drivers in reach, nearest first. A crowd would all get the same few,
// so each rider in turn also reserves the nearest driver that no earlier rider has reserved.
//
// Riders who reserved one come first, since each of those calls can add a match to the round.
// Otherwise the order is kept. A rider with nobody in reach is left out.
pub fn shortlists(
  riders: [Place],
  drivers: [Place],
  reach: Reach,
  may_pair: fn(Size, Size) -> Bool,
) -> List<Shortlist> {
  points = drivers.map(place => place.point())
  max_gap = gap_of_meters(reach.radius_meters)
  var is_reserved = List.filled(drivers.size, false)
  var reserving = List<Shortlist>(), competing = List<Shortlist>()
  for rider, place in riders {
    pickup = place.point()
    var listed = nearest(points, pickup, max_gap, reach.candidates, at => may_pair(rider, at))
    if listed.is_empty() { continue }

    own = listed.first_where(at => not is_reserved[at])
      else nearest(points, pickup, max_gap, 1, at => not is_reserved[at] and may_pair(rider, at))
        .first()
    if own is some(driver) {
      is_reserved[driver] = true
      listed.push_unique(driver)
      reserving.push(Shortlist { rider, drivers: listed })
    } else {
      competing.push(Shortlist { rider, drivers: listed })
    }
  }

  reserving + competing
}

// The earlier driver wins a tie. `is_allowed` is only asked about drivers who are near enough.
fn nearest(
  drivers: [Point],
  pickup: Point,
  max_gap: F64,
  count: Positive,
  is_allowed: fn(Size) -> Bool,
) -> List<Size> {
  var best = List<Candidate>()
  for driver, point in drivers {
    gap = point.gap(pickup)
    is_near = if best.size < count { gap <= max_gap } else { gap < best[count - 1].gap }
    if is_near and is_allowed(driver) {
      best.insert(best.partition_point(other => other.gap <= gap), Candidate { gap, driver })
      best.truncate(count)
    }
  }

  best.map(candidate => candidate.driver)
}
