// Riders or cars, in order of their keys, and where each is. A rider's key is their number, and a
// car's is its ticket.
import ./places { Point }

// The points have a list of their own, since a replay spends most of its time searching them.
pub type Roster { pub readonly keys: List<Size> = [], pub readonly points: List<Point> = [] }

pub fn Roster.new() -> Roster { Roster {} }

fn Roster.index_of(self, key: Size) -> Size { @keys.partition_point(other => other < key) }

pub fn Roster.has(self, key: Size) -> Bool { @keys.get(@index_of(key)) == key }

pub fn Roster.add(edit self, key: Size, point: Point) {
  at = @index_of(key)
  @keys.insert(at, key)
  @points.insert(at, point)
}

pub fn Roster.remove(edit self, key: Size) {
  at = @index_of(key)
  if @keys.get(at) != key { return }
  @keys.remove(at)
  @points.remove(at)
}

pub fn Roster.filter(self, is_kept: fn(Size, Point) -> Bool) -> Roster {
  var kept = Roster {}
  for at, point in @points {
    if is_kept(@keys[at], point) {
      kept.keys.push(@keys[at])
      kept.points.push(point)
    }
  }

  kept
}

pub fn Roster.is_near(self, point: Point, max_gap: F64) -> Bool {
  @points.any(other => other.gap(point) <= max_gap)
}

// The key of the first who is near enough and allowed.
pub fn Roster.first_near(self, point: Point, max_gap: F64, is_allowed: fn(Size) -> Bool) -> Size? {
  for at, other in @points {
    if other.gap(point) <= max_gap and is_allowed(@keys[at]) { return @keys[at] }
  }

  none
}
