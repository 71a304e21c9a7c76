import random

fn meridian_of(longitudes: [F64]) -> F64 {
  middle_meridian(List.filled(longitudes.size, 0.0), longitudes)
}

fn middle_meridian(latitudes: [F64], longitudes: [F64]) -> F64 {
  if longitudes.size != latitudes.size { return F64.nan() }
  Sites.of(latitudes, longitudes)?.coverage().middle_meridian() else F64.nan()
}

fn nearest_latitudes(latitudes: [F64], longitudes: [F64], pivot: F64) -> (F64, F64)? {
  require longitudes.size == latitudes.size

  (try Sites.of(latitudes, longitudes)).around([-90.0, pivot, 90.0])[1]
}

test "the middle meridian is opposite the widest gap" {
  expect meridian_of([10.0]) == 10.0
  expect meridian_of([30.0, -10.0, 0.0]) == 10.0
  expect meridian_of([170.0, -160.0]) == -175.0
  expect meridian_of([170.0, 200.0]) == -175.0
  expect meridian_of([180.0, -180.0]) == -180.0 and meridian_of([180.0]) == -180.0
  expect meridian_of([0.0, 180.0]) == -90.0
  expect meridian_of([0.0, 179.99999999999997, 180.0]) == 90.0
  expect meridian_of([-90.0, 90.0]) == 0.0
  expect meridian_of([10.25, 10.75]) == 10.5
  expect meridian_of([10.0, F64.nan(), 999.0, 20.0]) == 15.0
}

// The gap that's cut may be 0.0001 degrees narrower than the widest, which puts the outermost
// places half of that farther from the middle.
const tie_allowance = 0.0001 / 2.0

test "no other meridian has all the places nearer to it, but for a tie" (seed: u32, count: u8) {
  var rng = random.new(seed)
  longitudes = List.filled_by(Int(count % 20) + 1, _ => 720.0 * rng.float() - 360.0)
  least = reach_from(meridian_of(longitudes), longitudes) - tie_allowance
  for other in -180..180 { expect reach_from(F64(other), longitudes) >= least - 1e-9 }
}

test "a tie can use nearly all of that allowance, and a gap that doesn't tie uses none" {
  for (narrower_by, farther_by) in [(0.000098, 0.000049), (0.000102, 0.0)] {
    // The gap across 180 is the narrower one, and cutting the other would center the map on 180.
    east = 90.0 + narrower_by / 4.0
    longitudes = [-east, east]
    loss = reach_from(meridian_of(longitudes), longitudes) - reach_from(180.0, longitudes)
    expect loss.is_near(farther_by, 1e-9) and loss <= tie_allowance
  }
}

fn reach_from(meridian: F64, longitudes: [F64]) -> F64 {
  longitudes.map(longitude => ((longitude - meridian + 180.0).floor_mod(360.0) - 180.0).abs()).max()
    else 0.0
}

test "the nearest latitudes and the middle meridian come from anywhere in a long list" {
  at = each(0, 1023, 1024, 20_000)
  var latitudes = List.filled(20_002, -50.0), longitudes = List.filled(20_002, 5.0)
  (latitudes[at], latitudes[at + 1]) = (10.0, 30.0)
  longitudes[at] = 25.0
  expect nearest_latitudes(latitudes, longitudes, 20.0) == (10.0, 30.0)
  expect nearest_latitudes(latitudes, longitudes, 10.0) == (10.0, 10.0)
  expect middle_meridian(latitudes, longitudes) == 15.0

  longitudes[at + 1] = F64.nan()
  expect nearest_latitudes(latitudes, longitudes, 20.0) == (10.0, 10.0)
}
