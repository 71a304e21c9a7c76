import mapcoords { Projection, View, Zoom }
import random
import ./helpers { are_identical, rounded }
import ./samples { Points }
import ./screens { is_sharp, london, madrid, new_york, spot, tile_names }
import ./textbook

const cities = [london, (89.0, 0.0), madrid, (91.0, 0.0)]

fn fit(places: [(F64, F64)], width: Int, height: Int, margin: Int = 0) -> View {
  points = samples.points_of(places)
  View.fit(Projection.web_mercator(), points.latitudes, points.longitudes, width, height, margin)
}

test "a fit shows the usable places, and leaves out the flagged ones" {
  view = fit(cities, 800, 600, 20)
  expect view.zoom == 5 and rounded(view.center) == (-215_246.67, 5_821_444.07)
  expect spot(view, london) == ((441.09, 118.05), true)
  expect spot(view, madrid) == ((359.72, 482.9), true)

  names = tile_names(view)
  expect is_sharp(view) and names.size == 12 and names[11] == "5/17/12 at (700, 466)"
  expect names[0] == "5/14/10 at (-68, -46)" and names[1] == "5/15/10 at (188, -46)"
  expect view.center == fit([london, madrid], 800, 600, 20).center
  expect view.center == screens.europe().sharpened().center
}

test "the README's example" {
  view = fit(cities[..3], 320, 240, 20)
  expect [london, madrid].map(place => rounded(spot(view, place).0, 0))
    == [(181.0, 29.0), (140.0, 211.0)]
  expect view.tiles().map(each => "{each.tile} {(each.x, each.y)}")
    == ["4/7/5 (-74, -53)", "4/8/5 (182, -53)", "4/7/6 (-74, 203)", "4/8/6 (182, 203)"]
}

test "a place may be exactly the margin from an edge, and no nearer" {
  expect fit(cities, 800, 600, 117).zoom == 5 and fit(cities, 800, 600, 118).zoom == 4
  expect fit([(0.0, -90.0), (0.0, 90.0)], 514, 512, 1).zoom == 2
  expect fit([(0.0, -90.0), (0.0, 90.0)], 513, 512, 1).zoom == 1
}

test "a fit checks the size, then the margin, and then the places" {
  for places in [cities[..], cities[..0]] {
    for size in [0, 16_385, Int.min_value()] {
      expect fit(places, size, 600, -1) fails :bad_size(_, _)
      expect fit(places, 800, size, 20) fails :bad_size(_, _)
    }

    for margin in [300, -1, Int.max_value(), Int.min_value()] {
      expect fit(places, 800, 600, margin) fails :bad_margin(_)
      expect fit(places, 600, 800, margin) fails :bad_margin(_)
    }
  }

  expect fit([london], 800, 601, 300).zoom == 18
  expect fit([], 800, 600) fails :no_usable_place
  expect fit([(89.0, 0.0)], 800, 600) fails :no_usable_place
}

test "one place gets the deepest zoom that's allowed" {
  web = Projection.web_mercator()
  usual = View.fit(web, [london.0], [london.1], 800, 600)
  expect usual.zoom == 18 and spot(usual, london) == ((400.35, 300.07), true)
  for (zoom, pixel) in [(0, (399.91, 300.13)), (30, (400.03, 300.04))] {
    view = View.fit(web, [london.0], [london.1], 800, 600, deepest_zoom: zoom)
    expect view.zoom == zoom and spot(view, london) == (pixel, true)
  }
}

test "a fit is sharp on an odd screen, even at the deepest zoom" {
  usual = fit([london], 375, 667)
  expect usual.zoom == 18 and spot(usual, london) == ((187.35, 333.07), true)
  expect usual.tiles().size == 6 and tile_names(usual)[0] == "18/130978/87168 at (-53, -69)"

  deepest = View.fit(usual.projection, [london.0], [london.1], 375, 667, deepest_zoom: 30)
  expect rounded(spot(deepest, london).0, 1) == (187.0, 333.0) and deepest.tiles().size == 12
  expect tile_names(deepest)[0] == "30/536489732/357046559 at (-236, -225)"
  expect is_sharp(usual) and is_sharp(deepest)
}

// The place on the equator that's so many pixels east of Greenwich.
fn east_by(pixels: F64, zoom: Zoom) -> (F64, F64) { (0.0, pixels * 360.0 / F64(256 << zoom)) }

test "a fit gives up a zoom level only if sharpening would push a place off screen" {
  expect fit([east_by(0.1, 5), east_by(799.9, 5)], 800, 600).zoom == 5
  expect fit([east_by(0.3, 5), east_by(800.1, 5)], 800, 600).zoom == 4
  expect fit([east_by(-0.1, 5), east_by(799.7, 5)], 800, 600).zoom == 4
  expect fit([east_by(0.3, 5), east_by(800.1, 5)], 802, 600, 1).zoom == 5
  expect fit([east_by(0.3, 0), east_by(100.1, 0)], 100, 600) fails :does_not_fit

  // These are 364.85 pixels apart at zoom 5, and London is 0.05 below a whole one.
  expect fit([london, madrid], 800, 365).zoom == 5
  expect fit([(51.51, london.1), madrid], 800, 365).zoom == 4
}

test "a fit's tie goes left or up only to keep a place on screen" {
  origin = (0.0, 0.0)
  expect spot(fit([origin], 3, 3), origin) == ((2.0, 2.0), true)
  expect fit([origin], 1, 1).zoom == 18 and spot(fit([origin], 1, 1), origin) == ((0.0, 0.0), true)

  view = fit([(0.0, -90.0), (0.0, 90.0)], 513, 513)
  expect view.zoom == 2 and spot(view, (0.0, 90.0)) == ((512.0, 257.0), true)
}

test "one pixel is enough for a place that's on a tie, or a hair from one" (seed: u32, zoom: Zoom) {
  var rng = random.new(seed)
  map = Projection.cylindrical(:angles, samples.between(edit rng, 0.0, 85.0))
  half = 128 << zoom
  for pixels in [-half, 0, half] + List.filled_by(20, _ => rng.below(2 * half) - half) {
    tie = east_by(F64(pixels), zoom).1
    for longitude in [tie.nextafter(-180.0), tie, tie.nextafter(180.0)] {
      expect View.fit(map, [0.0], [longitude], 1, 1, 0, zoom).zoom == zoom
    }
  }
}

test "one pixel is enough for one place, at any zoom" (seed: u32, zoom: Zoom) {
  for map in samples.random_projections(seed) + [Projection.web_mercator()] {
    points = samples.usable_places(map, seed, 5)
    for i, latitude in points.latitudes {
      expect View.fit(map, [latitude], [points.longitudes[i]], 1, 1, 0, zoom).zoom == zoom
    }
  }
}

test "a fit uses the screen's right edge only where that's the square's" {
  expect fit([(0.0, -90.0), (0.0, 90.0)], 512, 512).zoom == 1

  west = (0.0, -180.0)
  east = (0.0, 180.0)
  view = fit([west, east], 1024, 600)
  expect view.zoom == 2 and view.tiles().size == 16
  expect spot(view, west) == ((0.0, 300.0), true) and spot(view, east) == ((1024.0, 300.0), true)
  expect fit([west, east], 1024, 600, 1).zoom == 1
  expect spot(fit([west, east], 1025, 600), east) == ((1025.0, 300.0), true)
  expect fit([west, east], 256, 600).zoom == 0
  expect fit([west, east], 255, 600) fails :does_not_fit
}

test "on a cone, a fit goes by positions and not by latitudes" {
  places = [(47.6, -122.3), (25.8, -80.2), new_york, (49.0, -96.0)]
  (albers, points) = (samples.us_albers(), samples.points_of(places))
  view = View.fit(albers, points.latitudes, points.longitudes, 1280, 720, 16)
  expect view.zoom == 5 and rounded(view.center) == (-68_349.13, 4_100_948.04)
  expect places.map(place => spot(view, place).0)
    == [(196.64, 58.44), (1028.59, 661.57), (1083.09, 253.02), (656.0, 86.27)]

  names = tile_names(view)
  expect names.size == 24 and names[0] == "5/13/10 at (-112, -216)"
  expect names[23].starts_with("5/18/13 ")
}

test "the margin is measured before the view is sharpened" {
  places = [(47.6, -122.3), (25.8, -80.2), new_york, (49.0, -96.0)]
  (albers, points) = (samples.us_albers(), samples.points_of(places))
  view = View.fit(albers, points.latitudes, points.longitudes, 919, 720, 16)
  expect view.zoom == 5 and rounded(view.center) == (-70_485.04, 4_100_948.04)
  expect spot(view, places[0]).0 == (16.64, 58.44) and spot(view, new_york).0 == (903.09, 253.02)

  names = tile_names(view)
  expect is_sharp(view) and names.size == 16
  expect names[0] == "5/14/10 at (-36, -216)" and names[15] == "5/17/13 at (732, 552)"
}

test "the world's usual bounds can be fitted, though they're flagged as outside" {
  limit = each(85.051129, 85.05112878)
  corners = [(-limit, -180.0), (limit, 180.0)]
  for view in [fit(corners, 800, 600), fit(corners + [london], 800, 600)] {
    expect view.zoom == 1 and view.center == (0.0, 0.0)
    pixels = view.pixels_of([-limit, limit], [-180.0, 180.0])
    expect pixels.flags.all(flag => flag == :outside) and pixels.on_screen == [false, false]
    expect pixels.get(0) is none and pixels.get(1) is none
  }

  expect fit([(-85.05113, -180.0), (85.05113, 180.0)], 800, 600) fails :no_usable_place
}

test "a place just beyond one limit is fitted with the others" {
  view = fit([(85.051129, 0.0), london], 800, 600, 20)
  expect view.zoom == 2 and rounded(view.center) == (0.0, 13_384_429.40)
  expect spot(view, london) == ((399.64, 470.51), true)

  albers = samples.us_albers()
  on_cone = View.fit(albers, [-60.0000005, 40.0], [-96.0, -96.0], 800, 600)
  expect on_cone.zoom == 3 and rounded(on_cone.center) == (0.0, 102_523.70)
}

test "a polar map's fit counts a place just beyond its far limit, but not one beyond its pole" {
  arctic = Projection.polar(:distances, :north)
  (latitudes, longitudes) = ([90.0, -60.0000005], [0.0, 90.0])
  view = View.fit(arctic, latitudes, longitudes, 800, 600, 20)
  expect view.zoom == 2 and rounded(view.center) == (8_348_961.81, 0.0)
  expect spot(view, (90.0, 0.0)) == ((144.0, 300.0), true)
  expect view.pixels_of(latitudes, longitudes).flags[1] == :outside

  expect arctic.project([90.0000005], [0.0]).flags[0] == :invalid
  expect View.fit(arctic, [90.0000005], [0.0], 800, 600) fails :no_usable_place
}

test "places on both sides of the cut get a wide view, unless the map is cut elsewhere" {
  (latitudes, longitudes) = ([-17.0, -17.0], [179.0, -179.0])
  pacific = Projection.cylindrical(:angles, central_meridian: 180.0)
  expect View.fit(Projection.web_mercator(), latitudes, longitudes, 800, 600).zoom == 1
  expect View.fit(pacific, latitudes, longitudes, 800, 600).zoom == 9
}

fn least_clearance(view: View, positions: [(F64, F64)]) -> F64 {
  positions.map(((x, y)) => screens.clearance(view, x, y)).min() else panic("there's a position")
}

fn midway(offsets: [F64]) -> F64? { ((try offsets.min()) + (try offsets.max())) / 2.0 }

// The latitude that a fit counts a place at.
fn counted(map: Projection, latitude: F64) -> F64 {
  (south, north) = textbook.usable_latitudes(map)
  for limit in [south, north] {
    is_beyond = latitude.abs() > limit.abs() and latitude.abs() <= 90.0
    if is_beyond and (latitude - limit).abs() <= 1e-6 { return limit }
  }

  latitude
}

// Compares a fit with a plain version, on a screen that's chosen at random.
fn expect_plain_fit(map: Projection, points: Points, edit rng: random.Rng) {
  (width, height) = (screens.random_size(edit rng), screens.random_size(edit rng))
  margin = if rng.chance(0.5) { 0 } else { rng.below((min(width, height) + 1) / 2) }
  deepest: Zoom = if rng.chance(0.5) { 30 } else { rng.below(31) }
  latitudes = points.latitudes.map(latitude => counted(map, latitude))
  positions = map.project(latitudes, points.longitudes)
  usable = List.filled_by(positions.xs.size, i => i).filter_map(i => positions.get(i))
  (some(x), some(y)) = (midway(usable.map(at => at.0)), midway(usable.map(at => at.1))) else {
    expect View.fit(map, points.latitudes, points.longitudes, width, height) fails :no_usable_place
    return
  }

  var too_deep = 0
  {
    view = View.fit(map, points.latitudes, points.longitudes, width, height, margin, deepest)
    expect (view.width, view.height) == (width, height) and view.zoom <= deepest
    expect is_sharp(view) and screens.is_sharpened_from(view, (x, y))
    expect are_identical(view.sharpened().center, view.center)
    before = View.new(map, (x, y), view.zoom, width, height)
    expect least_clearance(before, usable) >= F64(margin) - screens.micrometer(view)
    expect view.pixels_of(latitudes, points.longitudes).on_screen
      == positions.flags.map(flag => flag == :usable)
    too_deep = view.zoom + 1
  } catch :does_not_fit {}

  for zoom in too_deep..deepest + 1 {
    closer = View.new(map, (x, y), zoom, width, height)
    if least_clearance(closer, usable) <= F64(margin) + screens.micrometer(closer) { break }
    expect margin == 0 and least_clearance(closer.sharpened(), usable) <= screens.micrometer(closer)
  }
}

test "a fit is centered, has every usable place on screen, and couldn't be deeper" (seed: u32) {
  var rng = random.new(seed)
  for k, map in samples.many_projections(seed) {
    expect_plain_fit(map, samples.layer(Int(seed) + k, 1 + rng.below(80)), edit rng)
    expect_plain_fit(map, samples.assorted(map, seed), edit rng)
  }
}

test "every map's fit counts a valid place up to a millionth of a degree past a limit" (seed: u32) {
  var rng = random.new(seed)
  for map in samples.many_projections(seed) {
    (limit, outward) = if rng.chance(0.5) {
      (map.north_limit, 1.0)
    } else {
      (map.south_limit, -1.0)
    }

    past = [2e-14, 1e-6 * rng.float(), 0.999999e-6, 1.000001e-6, -0.5e-6][rng.below(5)]
    longitude = if rng.chance(0.1) { 360.1 } else { samples.between(edit rng, -360.0, 360.0) }

    // It's alone, or somewhere among places that are usable, outside or invalid.
    var points = samples.layer(seed, [0, 1, 70, 1100][rng.below(4)])
    at = rng.below(points.latitudes.size + 1)
    points.latitudes.insert(at, limit + outward * past)
    points.longitudes.insert(at, longitude)
    expect_plain_fit(map, points, edit rng)
  }
}

// Such places are a whole number of tiles apart, so only rounding says whether they fit.
test "a fit has both places on screen when they only just fit" (seed: u32) {
  var rng = random.new(seed)
  for _ in 0..100 {
    map = Projection.cylindrical(:angles, samples.between(edit rng, 0.0, 85.0))
    west = samples.between(edit rng, -180.0, 0.0)
    east = west + 180.0 / F64(1 << rng.below(30))
    expect_plain_fit(map, samples.points_of([(10.0, west), (10.0, east)]), edit rng)
  }
}

test "a long list's outermost place counts wherever it is" {
  var points = samples.points_of(List.filled(40_001, london))
  at = each(0, 1023, 1024, 20_479, 20_480, 40_000)
  (points.latitudes[at], points.longitudes[at]) = madrid
  view = View.fit(Projection.web_mercator(), points.latitudes, points.longitudes, 800, 600)
  expect view.zoom == 5 and view.center == fit(cities, 800, 600).center
}

test "a long list's place that's just beyond a limit counts wherever it is" {
  var points = samples.points_of(List.filled(40_001, london))
  at = each(0, 1023, 1024, 20_479, 20_480, 40_000)
  (points.latitudes[at], points.longitudes[at]) = (-85.051129, 20.0)
  view = View.fit(Projection.web_mercator(), points.latitudes, points.longitudes, 800, 600)
  expect view.center == fit([london, (-mapcoords.max_latitude, 20.0)], 800, 600).center
}

test "the order of 0 and -0 doesn't change a fit" {
  zeros = [(0.0, -0.0), (-0.0, 0.0)]
  expect are_identical(fit(zeros, 9, 9).center, fit(zeros.reversed(), 9, 9).center)
}
