import mapcoords { Projection, View, Zoom }
import random
import ./samples { Points }
import ./screens { london, madrid, new_york, rounded, spot, tile_names }

const cities = [london, (89.0, 0.0), madrid, (91.0, 0.0)]

fn fit(places: [(F64, F64)], width: Int, height: Int, margin: Int = 0) -> View {
  points = screens.points_of(places)
  View.fit(Projection.web_mercator(), points.latitudes, points.longitudes, width, height, margin)
}

test "a fit shows the usable places, and leaves out the flagged ones" {
  view = fit(cities, 800, 600, 20)
  expect view.zoom == 5 and rounded(view.center) == (-213_265.88, 5_819_119.57)
  expect spot(view, london) == ((440.69, 117.57), true)
  expect spot(view, madrid) == ((359.31, 482.43), true)
  expect tile_names(view) == tile_names(screens.europe())
}

test "the README's example" {
  view = fit(cities[..3], 320, 240, 20)
  expect [london, madrid].map(place => rounded(spot(view, place).0, 0))
    == [(180.0, 29.0), (140.0, 211.0)]
  expect view.tiles().map(each => "{each.tile} {rounded((each.x, each.y), 0)}")
    == ["4/7/5 (-74, -53)", "4/8/5 (182, -53)", "4/7/6 (-74, 203)", "4/8/6 (182, 203)"]
}

test "a place may be exactly the margin from an edge, and no nearer" {
  expect fit(cities, 800, 600, 117).zoom == 5 and fit(cities, 800, 600, 118).zoom == 4
  expect fit([(0.0, -90.0), (0.0, 90.0)], 514, 512, 1).zoom == 2
  expect fit([(0.0, -90.0), (0.0, 90.0)], 513, 512, 1).zoom == 1
}

test "a fit checks the size, then the margin, and then the places" {
  for places in [cities[..], cities[..0]] {
    for size in [0, 16_385, Int.min_value()] {
      expect fit(places, size, 600, -1) fails :bad_size(_, _)
      expect fit(places, 800, size, 20) fails :bad_size(_, _)
    }

    for margin in [300, -1, Int.max_value(), Int.min_value()] {
      expect fit(places, 800, 600, margin) fails :bad_margin(_)
      expect fit(places, 600, 800, margin) fails :bad_margin(_)
    }
  }

  expect fit([london], 800, 601, 300).zoom == 18
  expect fit([], 800, 600) fails :no_usable_place
  expect fit([(89.0, 0.0)], 800, 600) fails :no_usable_place
}

test "one place gets the deepest zoom that's allowed" {
  web = Projection.web_mercator()
  usual = View.fit(web, [london.0], [london.1], 800, 600)
  expect usual.zoom == 18 and spot(usual, london) == ((400.0, 300.0), true)
  for zoom in [0, 30] {
    view = View.fit(web, [london.0], [london.1], 800, 600, deepest_zoom: zoom)
    expect view.zoom == zoom and spot(view, london) == ((400.0, 300.0), true)
  }
}

test "a fit uses the screen's right edge only where that's the square's" {
  expect fit([(0.0, -90.0), (0.0, 90.0)], 512, 512).zoom == 1

  west = (0.0, -180.0)
  east = (0.0, 180.0)
  view = fit([west, east], 1024, 600)
  expect view.zoom == 2 and view.tiles().size == 16
  expect spot(view, west) == ((0.0, 300.0), true) and spot(view, east) == ((1024.0, 300.0), true)
  expect fit([west, east], 1024, 600, 1).zoom == 1
  expect fit([west, east], 256, 600).zoom == 0
  expect fit([west, east], 255, 600) fails :does_not_fit
}

test "on a cone, a fit goes by positions and not by latitudes" {
  places = [(47.6, -122.3), (25.8, -80.2), new_york, (49.0, -96.0)]
  (albers, points) = (Projection.conic(:areas, 29.5, 45.5, -96.0), screens.points_of(places))
  view = View.fit(albers, points.latitudes, points.longitudes, 1280, 720, 16)
  expect view.zoom == 5 and rounded(view.center) == (-68_922.99, 4_100_931.13)
  expect places.map(place => spot(view, place).0)
    == [(196.77, 58.44), (1028.72, 661.56), (1083.23, 253.01), (656.13, 86.27)]

  names = tile_names(view)
  expect names.size == 24 and names[0] == "5/13/10 at (-111.87, -216)"
  expect names[23].starts_with("5/18/13 ")
}

test "places on both sides of the cut get a wide view, unless the map is cut elsewhere" {
  (latitudes, longitudes) = ([-17.0, -17.0], [179.0, -179.0])
  pacific = Projection.cylindrical(:angles, central_meridian: 180.0)
  expect View.fit(Projection.web_mercator(), latitudes, longitudes, 800, 600).zoom == 1
  expect View.fit(pacific, latitudes, longitudes, 800, 600).zoom == 9
}

fn least_clearance(view: View, positions: [(F64, F64)]) -> F64 {
  positions.map(((x, y)) => screens.clearance(view, x, y)).min() else panic("there's a position")
}

fn midway(offsets: [F64]) -> F64? { ((try offsets.min()) + (try offsets.max())) / 2.0 }

// Compares a fit with a plain version, on a screen that's chosen at random.
fn expect_plain_fit(map: Projection, points: Points, edit rng: random.Rng) {
  (width, height) = (screens.random_size(edit rng), screens.random_size(edit rng))
  margin = if rng.chance(0.5) { 0 } else { rng.below((min(width, height) + 1) / 2) }
  deepest: Zoom = if rng.chance(0.5) { 30 } else { rng.below(31) }
  positions = map.project(points.latitudes, points.longitudes)
  usable = List.filled_by(positions.xs.size, i => i).filter_map(i => positions.get(i))
  (some(x), some(y)) = (midway(usable.map(at => at.0)), midway(usable.map(at => at.1))) else {
    expect View.fit(map, points.latitudes, points.longitudes, width, height) fails :no_usable_place
    return
  }

  var too_deep = 0
  {
    view = View.fit(map, points.latitudes, points.longitudes, width, height, margin, deepest)
    expect (view.center, view.width, view.height) == ((x, y), width, height)
      and view.zoom <= deepest
    expect least_clearance(view, usable) >= F64(margin) - screens.micrometer(view)
    expect view.pixels_of(points.latitudes, points.longitudes).on_screen
      == positions.flags.map(flag => flag == :usable)
    too_deep = view.zoom + 1
  } catch :does_not_fit {}

  if too_deep <= deepest {
    closer = View.new(map, (x, y), too_deep, width, height)
    expect least_clearance(closer, usable) <= F64(margin) + screens.micrometer(closer)
  }
}

test "a fit is centered, has every usable place on screen, and couldn't be deeper" (seed: u32) {
  var rng = random.new(seed)
  for k, map in samples.projections() + samples.random_projections(seed) {
    expect_plain_fit(map, samples.layer(Int(seed) + k, 1 + rng.below(80)), edit rng)
    expect_plain_fit(map, samples.assorted(map, seed), edit rng)
  }
}

// Such places are a whole number of tiles apart, so only rounding says whether they fit.
test "a fit has both places on screen when they only just fit" (seed: u32) {
  var rng = random.new(seed)
  for _ in 0..100 {
    map = Projection.cylindrical(:angles, samples.between(edit rng, 0.0, 85.0))
    west = samples.between(edit rng, -180.0, 0.0)
    east = west + 180.0 / F64(1 << rng.below(30))
    expect_plain_fit(map, screens.points_of([(10.0, west), (10.0, east)]), edit rng)
  }
}

test "a long list's outermost place counts wherever it is" {
  var points = screens.points_of(List.filled(40_001, london))
  at = each(0, 1023, 1024, 20_479, 20_480, 40_000)
  (points.latitudes[at], points.longitudes[at]) = madrid
  view = View.fit(Projection.web_mercator(), points.latitudes, points.longitudes, 800, 600)
  expect view.zoom == 5 and view.center == fit(cities, 800, 600).center
}

test "the order of 0 and -0 doesn't change a fit" {
  zeros = [(0.0, -0.0), (-0.0, 0.0)]
  expect samples.are_identical(fit(zeros, 9, 9).center, fit(zeros.reversed(), 9, 9).center)
}
