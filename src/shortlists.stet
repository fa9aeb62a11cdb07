// Chooses the pickup times that are worth asking for, since the routing service can't give them
// all. Riders and drivers are numbered by their positions in the lists that are passed in,
// and of drivers who are equally near, the earlier comes first.
import ./places { Place, Point, gap_of_meters, millimeters_of_gap }

pub type Positive = Int where it >= 1

pub data Reach { candidates: Positive, radius_meters: Positive }

pub data Shortlist { rider: Size, drivers: List<Size> }

// The lowest rank is best. It's the round of the car's null, or 0 if it has none, and then its
// distance. So a car that had no route goes behind every other, and behind those with older nulls.
data Candidate { rank: (Int, F64), gap: F64, driver: Size }

// Gives each rider the best-ranked drivers in reach. A crowd would all get the same few, so each
// rider in turn also reserves the best-ranked driver that no earlier rider has reserved. A list is
// nearest first, whatever the ranks, since that's how first come chooses between equal times.
//
// Riders who reserved one come first, since each of those calls can add a match to the round.
// Otherwise the order is kept. A rider with nobody in reach is left out.
//
// `null_round` is the round in which the service said that this driver has no route to this rider,
// if that's the last that it said of them. Rounds count from 1.
pub fn shortlists(
  riders: [Place],
  drivers: [Place],
  reach: Reach,
  may_pair: fn(Size, Size) -> Bool,
  null_round: fn(Size, Size) -> Int?,
) -> List<Shortlist> {
  points = drivers.map(place => place.point())
  max_gap = gap_of_meters(reach.radius_meters)
  var is_reserved = List.filled(drivers.size, false)
  var reserving = List<Shortlist>(), competing = List<Shortlist>()
  for rider, place in riders {
    pickup = place.point()
    var listed = best_ranked(
      points,
      pickup,
      max_gap,
      reach.candidates,
      at => may_pair(rider, at),
      at => null_round(rider, at),
    )
    if listed.is_empty() { continue }

    own = listed.first_where(at => not is_reserved[at])
      else best_ranked(
        points,
        pickup,
        max_gap,
        1,
        at => not is_reserved[at] and may_pair(rider, at),
        at => null_round(rider, at),
      ).first()
    if own is some(driver) {
      is_reserved[driver] = true
      listed.push_unique(driver)
    }

    listed.sort_by(at => (millimeters_of_gap(points[at].gap(pickup)), at))
    list = Shortlist { rider, drivers: listed }
    if own is none { competing.push(list) } else { reserving.push(list) }
  }

  reserving + competing
}

// The best-ranked drivers for a rider who has had no null.
pub fn nearest(
  drivers: [Point],
  pickup: Point,
  max_gap: F64,
  count: Positive,
  is_allowed: fn(Size) -> Bool,
) -> List<Size> {
  best_ranked(drivers, pickup, max_gap, count, is_allowed, _ => none)
}

// The closures are only asked about drivers who are near enough.
fn best_ranked(
  drivers: [Point],
  pickup: Point,
  max_gap: F64,
  count: Positive,
  is_allowed: fn(Size) -> Bool,
  null_round: fn(Size) -> Int?,
) -> List<Size> {
  var best = List<Candidate>(), gap_to_beat = max_gap.nextafter(F64.infinity()), from = 0

  // Most of a large round is spent in this search, which is faster with nothing else in its loop.
  while drivers[from..].find_where(point => point.gap(pickup) < gap_to_beat) is some(skipped) {
    driver = from + skipped
    from = driver + 1
    if not is_allowed(driver) { continue }

    gap = drivers[driver].gap(pickup)
    rank = (null_round(driver) else 0, millimeters_of_gap(gap))
    best.insert(best.partition_point(other => other.rank <= rank), Candidate { rank, gap, driver })
    best.truncate(count)

    // Any car in reach may still displace one that had no route.
    if best.get(count - 1) is some(last) and last.rank.0 == 0 { gap_to_beat = last.gap }
  }

  best.map(candidate => candidate.driver)
}
