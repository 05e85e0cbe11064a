// Where places are, and how long it takes to get between them.
import json { Json }

const earth_radius_km = 6371.0

pub type Latitude = F64 where -90.0 <= it <= 90.0, "must be from -90 to 90"
pub type Longitude = F64 where -180.0 <= it <= 180.0, "must be from -180 to 180"
pub data Location is Json { lat: Latitude, lon: Longitude }

// In kilometers an hour, measured along a straight line.
pub type Speed = Int where it >= 1

// Returns the great-circle distance.
pub fn distance_km(from: Location, to: Location) -> F64 {
  north = ((to.lat - from.lat).abs().to_radians() / 2.0).sin()
  east = ((to.lon - from.lon).abs().to_radians() / 2.0).sin()
  narrowing = from.lat.to_radians().cos() * to.lat.to_radians().cos()
  haversine = north * north + narrowing * east * east

  // Rounding can take the haversine just past 1 for opposite sides of the globe.
  2.0 * earth_radius_km * min(haversine, 1.0).sqrt().asin()
}

// Returns the time that the trip takes, rounded up so that nobody is late.
pub fn minutes(from: Location, to: Location, speed: Speed) -> u32 {
  // No trip is longer than 20,016 km, which is 1.2 million minutes at the lowest speed. So the
  // clamp never changes the answer, and only tells the prover that this can't panic.
  u32((distance_km(from, to) * 60.0 / F64(speed)).ceil().to_int_clamped(0, 2_000_000))
}

const london = Location { lat: 51.5074, lon: -0.1278 }
const paris = Location { lat: 48.8566, lon: 2.3522 }

expect minutes(london, london, 40) == 0
expect minutes(london, paris, 60) == 344  // They're 343.6 km apart.
expect minutes(Location { lat: 0.0, lon: 179.9 }, Location { lat: 0.0, lon: -179.9 }, 60) == 23
expect minutes(Location { lat: 90.0, lon: 0.0 }, Location { lat: -90.0, lon: 0.0 }, 1) == 1_200_906

test "a trip is the same both ways, and never over half the globe" (a: Location, b: Location) {
  expect 0.0 <= distance_km(a, b) <= 20_016.0
  expect minutes(a, b, 1) == minutes(b, a, 1)
}
