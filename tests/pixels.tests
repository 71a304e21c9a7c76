import mapcoords { Flag, Projection, View }
import random
import ./helpers { are_identical, half_side, rounded }
import ./samples
import ./screens { centered, europe, london, madrid, new_york, spot }
import ./textbook

test "places keep their order, a flagged one has no pixel, and one that's off screen keeps its" {
  points = samples.points_of([london, (89.0, 0.0), madrid, (91.0, 0.0), new_york])
  pixels = europe().pixels_of(points.latitudes, points.longitudes)
  expect pixels.flags == [Flag.usable, :outside, :usable, :invalid, :usable]
  expect pixels.on_screen == [true, false, true, false, false]
  for i in [1, 3] {
    expect pixels.xs[i].is_nan() and pixels.ys[i].is_nan() and pixels.get(i) is none
  }

  expect spot(europe(), london) == ((440.69, 117.57), true)
  expect spot(europe(), madrid) == ((359.31, 482.43), true)
  expect spot(europe(), new_york) == ((-1240.32, 473.94), false)
}

test "the screen has its left edge, and not its right" {
  pixels = centered(2, 512, 512).pixels_of([0.0, 0.0], [-90.0, 90.0])
  expect pixels.xs == [0.0, 512.0] and pixels.ys == [256.0, 256.0]
  expect pixels.on_screen == [true, false]
}

test "the screen has its top edge, and not its bottom" {
  web = Projection.web_mercator()
  y = half_side(web) / 2.0
  expect spot(View.new(web, (0.0, -y), 2, 512, 512), (0.0, 0.0)) == ((256.0, 0.0), true)
  expect spot(View.new(web, (0.0, y), 2, 512, 512), (0.0, 0.0)) == ((256.0, 512.0), false)
}

test "the screen has its right and bottom edges where they're the square's" {
  pixels = centered(2, 1024, 600).pixels_of([0.0, 0.0], [-180.0, 180.0])
  expect pixels.xs == [0.0, 1024.0] and pixels.ys == [300.0, 300.0]
  expect pixels.on_screen == [true, true]

  arctic = View.new(Projection.polar(:distances, :north), (0.0, 0.0), 1, 100, 512)
  expect spot(arctic, (-60.0, 0.0)) == ((50.0, 512.0), true)
}

test "pixels, and what's on screen, are the plain version's to a micrometer" (seed: u32) {
  var rng = random.new(seed)
  for map in samples.many_projections(seed) {
    view = screens.random_view(map, edit rng)
    points = screens.places_around(view, seed)
    positions = map.project(points.latitudes, points.longitudes)
    pixels = view.pixels_of(points.latitudes, points.longitudes)
    expect pixels.flags == positions.flags
    for i, is_on_screen in pixels.on_screen {
      if positions.get(i) is some((x, y)) {
        expect pixels.get(i) is some(pixel) and screens.is_pixel_of(view, pixel, x, y)
        clearance = screens.clearance(view, x, y)
        expect is_on_screen == (clearance > 0.0) or clearance.abs() <= screens.micrometer(view)
      } else {
        expect pixels.xs[i].is_nan() and pixels.ys[i].is_nan() and not is_on_screen
      }
    }
  }
}

test "pixels convert back to places, flagged as their positions would be" {
  expect europe().places_at([0.0], [0.0]).get(0) is some(corner)
    and rounded(corner, 6) == (54.610887, -19.493925)

  places = centered(0, 800, 600).places_at([464.0, 100.0, F64.nan()], [300.0; 3])
  expect places.flags == [Flag.usable, :outside, :invalid]
  expect places.get(0) is some(place) and are_identical(rounded(place, 12), (0.0, 90.0))
}

test "a huge pixel is outside, and one that isn't finite is invalid" {
  for map in samples.nine_kinds() {
    view = View.new(map, (0.0, 0.0), 0, 800, 600)
    for odd in [1e12, -1e160, 1e305, -F64.max_value(), F64.infinity(), -F64.infinity(), F64.nan()] {
      places = view.places_at([odd, 400.0, odd], [300.0, odd, odd])
      expect places.flags.all(flag => flag == if odd.is_finite() { :outside } else { :invalid })
      expect (places.latitudes + places.longitudes).all(degrees => degrees.is_nan())
    }
  }
}

fn comes_back(view: View, points: samples.Points) -> Bool {
  pixels = view.pixels_of(points.latitudes, points.longitudes)
  places = view.places_at(pixels.xs, pixels.ys)
  every i, latitude in points.latitudes {
    if pixels.flags[i] == :usable {
      places.get(i) is some(back)
        and textbook.distance(back, (latitude, points.longitudes[i])) <= 1e-5
    } else {
      places.flags[i] == :invalid
    }
  }
}

test "to a pixel and back moves a place by at most ten micrometers" (seed: u32) {
  var rng = random.new(seed)
  for map in samples.many_projections(seed) {
    view = screens.random_view(map, edit rng)
    expect comes_back(view, screens.places_around(view, seed))
  }
}

// There a pixel's last digit is worth the most, and could push a place on the map's edge off it.
test "the round trip holds at zoom 0 on the largest screen, at the extreme settings" {
  for seed, map in samples.projections() + samples.extreme_cones() {
    edge = half_side(map)
    view = View.new(map, (-0.9 * edge, 0.7 * edge), 0, 16_384, 16_384)
    expect comes_back(view, samples.usable_places(map, seed, 20))
  }
}

test "a long list's places come back in order" {
  expect comes_back(europe(), samples.mixed_places(3, each(2100, 20_001)))
}

// The view in which a position is on a corner of the screen, to within rounding.
fn cornered(map: Projection, position: (F64, F64), edit rng: random.Rng) -> View {
  (width, height) = (screens.random_size(edit rng), screens.random_size(edit rng))
  view = View.new(map, position, rng.below(31), width, height)
  (right, down) = ([-0.5, 0.5][rng.below(2)] * F64(width), [-0.5, 0.5][rng.below(2)] * F64(height))
  if rng.chance(0.5) { view.dragged(right, down) } else { view.dragged(right, down).sharpened() }
}

test "an on-screen place's pixel is in the image, unless it's on the square's far edge" (
  seed: u32,
) {
  var rng = random.new(seed)
  for map in samples.many_projections(seed) {
    places = samples.usable_places(map, seed, 20)
    corner = map.project(places.latitudes, places.longitudes).get(rng.below(places.latitudes.size))
    view = cornered(map, corner else panic("the place is usable"), edit rng)
    var points = screens.places_around(view, seed)
    points.latitudes.extend(places.latitudes)
    points.longitudes.extend(places.longitudes)
    positions = map.project(points.latitudes, points.longitudes)
    (pixels, edge) = (view.pixels_of(points.latitudes, points.longitudes), half_side(map))
    for i, is_on_screen in pixels.on_screen {
      if not is_on_screen { continue }
      (x, y) = (pixels.xs[i], pixels.ys[i])
      expect 0.0 <= x < F64(view.width) or (x == F64(view.width) and positions.xs[i] == edge)
      expect 0.0 <= y < F64(view.height) or (y == F64(view.height) and positions.ys[i] == -edge)
      expect screens.is_pixel_of(view, (x, y), positions.xs[i], positions.ys[i])
    }

    expect comes_back(view, points)
  }
}

// Returns an on-screen place's x, rounded down.
fn column_of(view: View, longitude: F64) -> F64 {
  pixels = view.pixels_of([0.0], [longitude])
  expect pixels.on_screen[0]
  pixels.xs[0].floor()
}

test "a place at the screen's edge has a pixel in the image" {
  web = Projection.web_mercator()
  expect column_of(View.new(web, (7_337_954.72, 0.0), 2, 375, 600).sharpened(), 0.0) == 0.0
  expect column_of(View.new(web, (-3_913_575.85, 0.0), 2, 200, 600).sharpened(), -1e-14) == 199.0
  expect column_of(View.fit(web, [0.0, 0.0], [-180.0, 180.0], 1024, 600), 180.0) == 1024.0
}
