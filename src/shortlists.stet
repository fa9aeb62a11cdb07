// Chooses the pickup times that are worth asking for, since the routing service can't give them
// all. Riders and drivers are numbered by their positions in the lists that are passed in,
// and of drivers who are equally near, the earlier comes first.
import ./places { Place, Point, gap_of_meters, millimeters_of_gap }

pub type Positive = Int where it >= 1

pub data Reach { candidates: Positive, radius_meters: Positive }

pub data Shortlist { rider: Size, drivers: List<Size> }

data Candidate { null_round: Int?, gap: F64, driver: Size }

// A car that had no route goes behind every other, and behind those whose null is older. Rounds
// count from 1.
fn Candidate.rank(self) -> (Int, F64) { (@null_round else 0, millimeters_of_gap(@gap)) }

// Gives each rider the best-ranked drivers in reach. A crowd would all get the same few, so each
// rider in turn also reserves the best-ranked driver that no earlier rider has reserved. A list is
// nearest first, whatever the ranks, since that's how first come chooses between equal times.
//
// Riders who reserved one come first, since each of those calls can add a match to the round.
// Otherwise the order is kept. A rider with nobody in reach is left out.
//
// `null_round` is the round in which the service said that this driver has no route to this rider,
// if that's the last that it said of them.
pub fn shortlists(
  riders: [Place],
  drivers: [Place],
  reach: Reach,
  may_pair: fn(Size, Size) -> Bool,
  null_round: fn(Size, Size) -> Int?,
) -> List<Shortlist> {
  points = drivers.map(place => place.point())
  max_gap = gap_of_meters(reach.radius_meters)
  var is_reserved = List.filled(drivers.size, false)
  var reserving = List<Shortlist>(), competing = List<Shortlist>()
  for rider, place in riders {
    pickup = place.point()
    var listed = best_ranked(
      points,
      pickup,
      max_gap,
      reach.candidates,
      at => may_pair(rider, at),
      at => null_round(rider, at),
    )
    if listed.is_empty() { continue }

    own = listed.first_where(at => not is_reserved[at])
      else best_ranked(
        points,
        pickup,
        max_gap,
        1,
        at => not is_reserved[at] and may_pair(rider, at),
        at => null_round(rider, at),
      ).first()
    if own is some(driver) {
      is_reserved[driver] = true
      listed.push_unique(driver)
    }

    listed.sort_by(at => (millimeters_of_gap(points[at].gap(pickup)), at))
    list = Shortlist { rider, drivers: listed }
    if own is none { competing.push(list) } else { reserving.push(list) }
  }

  reserving + competing
}

// The closures are only asked about drivers who are near enough.
fn best_ranked(
  drivers: [Point],
  pickup: Point,
  max_gap: F64,
  count: Positive,
  is_allowed: fn(Size) -> Bool,
  null_round: fn(Size) -> Int?,
) -> List<Size> {
  var best = List<Candidate>()
  for driver, point in drivers {
    gap = point.gap(pickup)

    // Any car in reach may displace one that had no route.
    has_room = best.size < count or best[count - 1].null_round is not none
    is_near = if has_room { gap <= max_gap } else { gap < best[count - 1].gap }
    if is_near and is_allowed(driver) {
      candidate = Candidate { null_round: null_round(driver), gap, driver }
      best.insert(best.partition_point(other => other.rank() <= candidate.rank()), candidate)
      best.truncate(count)
    }
  }

  best.map(candidate => candidate.driver)
}
