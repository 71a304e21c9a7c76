// Which meridian a ranking's maps are centered on.
import mapcoords { rank_projections, recommend }
import ./samples { Points }

// The recommendation and the whole ranking are on exactly this meridian, and -0 won't do for 0.
fn is_centered_on(points: Points, meridian: F64) -> Bool {
  best = recommend(points.latitudes, points.longitudes) else return false
  (rank_projections(points.latitudes, points.longitudes) + [best]).all(
    each => each.projection.central_meridian.bits() == meridian.bits()
  )
}

fn on_three_parallels(longitudes: [F64]) -> Points {
  var points = Points {}
  for longitude in longitudes {
    for latitude in [-50.0, 0.0, 70.0] { points.add(latitude, longitude) }
  }

  points
}

// Places on those three parallels get the same cone, whatever their longitudes are.
fn expect_albers_on(points: Points, meridian: F64) {
  best = recommend(points.latitudes, points.longitudes) else panic("there are valid places")
  expect "{best.projection}"
    == "Albers equal-area conic, true at -32.78 and 60.4, centered on {meridian.round_to(2)}"
  expect best.worst_stretch.to_fixed(4) == "1.3745"
  expect is_centered_on(points, meridian)
}

test "a world grid of tenths of a degree is centered on Greenwich, from -180 or from 0" {
  (first, count) = each((-1800, 3601), (0, 3600))
  expect_albers_on(on_three_parallels(List.filled_by(count, i => F64(first + i) / 10.0)), 0.0)
}

test "a world grid of 5 degrees is centered on Greenwich" {
  expect_albers_on(on_three_parallels(List.filled_by(72, i => F64(5 * i))), 0.0)
}

// Every whole degree from -180 to 180, but for those between -36 and -30.
fn degrees_with_a_gap() -> List<F64> {
  List.filled_by(361, i => F64(i - 180)).filter(degree => not (-35.0 <= degree <= -31.0))
}

test "a map is cut at a gap of 6 degrees, which an invalid place doesn't fill" {
  var points = on_three_parallels(degrees_with_a_gap())
  expect_albers_on(points, 147.0)
  points.add(91.0, -33.0)
  expect_albers_on(points, 147.0)
}

test "a layer with a gap of exactly 5 degrees is worldwide, and one with 5.25 isn't" {
  expect_albers_on(on_three_parallels(degrees_with_a_gap() + [-35.25]), 147.375)
  expect_albers_on(on_three_parallels(degrees_with_a_gap() + [-35.0]), 0.0)
}

test "two places that are close together aren't worldwide" {
  expect_albers_on(on_three_parallels([177.0, -179.0]), 179.0)
  expect_albers_on(on_three_parallels([-0.25, -0.125]), -0.1875)
}
