// Places on the Earth, and straight-line distances between them.
import json { Json }
import math { pi }

const earth_radius_meters = 6_371_000.0

pub type Latitude = F64 where -90.0 <= it <= 90.0, "must be -90 to 90"
pub type Longitude = F64 where -180.0 <= it <= 180.0, "must be -180 to 180"

pub data Place is Json { lat: Latitude, lon: Longitude }

// A place on a sphere of radius 1. Comparing these needs no trigonometry, and the poles and the
// 180th meridian aren't special.
pub data Point { x: F64, y: F64, z: F64 }

pub fn Place.point(self) -> Point {
  lat = @lat.to_radians()
  lon = @lon.to_radians()
  Point { x: lat.cos() * lon.cos(), y: lat.cos() * lon.sin(), z: lat.sin() }
}

// The square of the chord between two points, which grows with their distance.
pub fn Point.gap(self, other: Point) -> F64 {
  (x, y, z) = (@x - other.x, @y - other.y, @z - other.z)
  x * x + y * y + z * z
}

// The length of a gap's chord, in whole millimeters. Points that are equally far in different
// directions have gaps that differ in their last bits, and this makes them equal.
pub fn millimeters_of_gap(gap: F64) -> F64 { (gap.sqrt() * earth_radius_meters * 1000.0).round() }

// The gap between points that are this far apart on the ground.
pub fn gap_of_meters(meters: Int) -> F64 {
  angle = F64(meters) / earth_radius_meters
  if angle >= pi { F64.infinity() } else { (2.0 * (angle / 2.0).sin()).powi(2) }
}

// The distance on the ground. Rounding can leave a chord between opposite points a little over 2.
pub fn meters_of_gap(gap: F64) -> F64 {
  2.0 * earth_radius_meters * min(gap.sqrt() / 2.0, 1.0).asin()
}

test "a hundredth of a degree at the equator is 1,112 m, even across the 180th meridian" {
  (west, east) = each((0.0, 0.01), (179.995, -179.995))
  gap = Place { lat: 0.0, lon: west }.point().gap(Place { lat: 0.0, lon: east }.point())
  expect gap_of_meters(1111) < gap < gap_of_meters(1113)
}

test "a radius of half the globe reaches everywhere" {
  gap = Place { lat: 90.0, lon: 0.0 }.point().gap(Place { lat: -90.0, lon: 0.0 }.point())
  expect gap <= gap_of_meters(30_000_000)
}

// These distances are by the haversine formula.
test "distances are right away from the equator, and across a pole" {
  (from, to, meters) = each(
    (Place { lat: 51.5, lon: 0.0 }, Place { lat: 51.51, lon: 0.0 }, 1112),
    (Place { lat: 60.0, lon: 10.0 }, Place { lat: 60.0, lon: 10.01 }, 556),
    (Place { lat: 51.5, lon: -0.12 }, Place { lat: -33.87, lon: 151.21 }, 16_994_008),
    (Place { lat: 89.99, lon: 0.0 }, Place { lat: 89.99, lon: 180.0 }, 2224),
  )
  expect gap_of_meters(meters - 1) < from.point().gap(to.point()) < gap_of_meters(meters + 1)
  expect meters_of_gap(from.point().gap(to.point())).round() == F64(meters)
}

test "opposite points are half the globe apart" {
  lat = F64(each(0..90))
  gap = Place { lat, lon: -170.0 }.point().gap(Place { lat: -lat, lon: 10.0 }.point())
  expect meters_of_gap(gap).round() == 20_015_087.0
}
