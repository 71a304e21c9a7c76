// Sharpening a view, and which moves leave it sharp.
import mapcoords { Projection, View }
import random
import ./helpers { are_identical, half_side, rounded }
import ./samples
import ./screens { centered, europe, is_sharp, london, spot, tile_names }

test "a drag keeps its fractions until it's sharpened" {
  dragged = europe().sharpened().dragged(100.3, -50.8)
  expect tile_names(dragged)[0] == "5/13/10 at (-223.7, -96.8)"
  expect spot(dragged, london) == ((541.39, 67.25), true)

  view = dragged.sharpened()
  expect is_sharp(view) and tile_names(view)[0] == "5/13/10 at (-224, -97)"
  expect spot(view, london) == ((541.09, 67.05), true)
}

test "a zoom keeps its fractions until it's sharpened" {
  zoomed = europe().sharpened().zoomed(3, 401.0, 101.0)
  expect tile_names(zoomed)[0] == "3/2/2 at (-100.25, -63.75)"

  view = zoomed.sharpened()
  expect is_sharp(view) and tile_names(view)[0] == "3/2/2 at (-100, -64)"
  expect spot(view, london) == ((411.27, 105.01), true)
}

test "a tie moves the tiles right and down" {
  odd = centered(2, 513, 513)
  expect odd.tiles().size == 16 and tile_names(odd)[0] == "2/0/0 at (-255.5, -255.5)"

  view = odd.sharpened()
  expect is_sharp(view) and rounded(view.center) == (-19_567.88, 19_567.88)
  names = tile_names(view)
  expect names.size == 9
  expect names[0] == "2/0/0 at (-255, -255)" and names[8] == "2/2/2 at (257, 257)"

  even = centered(0, 800, 600).dragged(0.5, -0.5)
  expect tile_names(even.sharpened()) == ["0/0/0 at (273, 172)"]
}

test "sharpening keeps the center in the square" {
  stopped = centered(0, 801, 601).dragged(1000.0, 0.0)
  expect tile_names(stopped) == ["0/0/0 at (400.5, 172.5)"]

  view = stopped.sharpened()
  expect is_sharp(view) and tile_names(view) == ["0/0/0 at (400, 173)"]
  expect rounded(view.center) == (-19_959_236.83, 78_271.52)
  expect tile_names(stopped.dragged(-1000.0, 1000.0).sharpened()) == ["0/0/0 at (145, 300)"]
}

test "a view that's already sharp keeps its center" {
  expect are_identical(centered(2, 512, 512).sharpened().center, (0.0, 0.0))
}

fn random_views(seed: Int) -> List<View> {
  var rng = random.new(seed)
  maps = samples.many_projections(seed)
  maps.map(map => screens.random_view(map, edit rng))
}

test "sharpening finds the nearest sharp center, and then leaves it there" (seed: u32) {
  for before in random_views(seed) {
    view = before.sharpened()
    expect (view.zoom, view.width, view.height) == (before.zoom, before.width, before.height)
    expect is_sharp(view) and screens.is_sharpened_from(view, before.center)
    expect are_identical(view.sharpened().center, view.center)
    expect View.new(view.projection, view.center, view.zoom, view.width, view.height).tiles()
      == view.tiles()
  }
}

test "places and tiles move together, by at most half a pixel" (seed: u32) {
  for before in random_views(seed) {
    (view, slack) = (before.sharpened(), screens.micrometer(before))
    (right, down) = screens.from_middle(view, before.center.0, before.center.1)
    expect max(right.abs(), down.abs()) <= 0.5 + slack

    points = screens.places_around(before, seed)
    earlier = before.pixels_of(points.latitudes, points.longitudes)
    later = view.pixels_of(points.latitudes, points.longitudes)
    for i in 0..points.latitudes.size {
      (x, y) = earlier.get(i) else continue
      expect (later.xs[i] - x - right).abs() <= slack and (later.ys[i] - y - down).abs() <= slack
    }

    for each in view.tiles() {
      bounds = view.projection.bounds(each.tile)
      expect screens.is_pixel_of(view, (each.x, each.y), bounds.left, bounds.top)
    }
  }
}

// The slack in the claim about half a pixel is a micrometer on a square of this size.
test "no map's square is over 200,000 km wide" (seed: u32) {
  for map in samples.many_projections(seed) + samples.extreme_cones() {
    expect 2.0 * half_side(map) <= 2e8
  }
}

test "a sharp view lists no tile that only touches its screen" (seed: u32) {
  for view in random_views(seed).map(before => before.sharpened()) {
    for each in view.tiles() {
      expect -256.0 < each.x < F64(view.width) and -256.0 < each.y < F64(view.height)
    }
  }
}

fn corner_of(view: View, name: Str) -> (F64, F64)? {
  view.tiles().first_where(each => "{each.tile}" == name).map(each => (each.x, each.y))
}

test "a fitted view stays sharp when it's moved by whole pixels" {
  cities = samples.points_of([london, screens.madrid])
  fitted = View.fit(Projection.web_mercator(), cities.latitudes, cities.longitudes, 800, 600, 20)
  (dragged, zoomed) = (fitted.dragged(7.0, 0.0), fitted.zoomed(6, 100.0, 100.0))
  expect corner_of(dragged, "5/14/10") == (-61.0, -46.0)
  expect corner_of(zoomed, "6/29/20") == (20.0, -192.0)
  for view in [dragged, zoomed] { expect are_identical(view.sharpened().center, view.center) }
}

test "a sharp view still stops exactly at the square's edge" {
  view = centered(0, 801, 601).sharpened().dragged(1000.0, 0.0)
  expect view.center.0 == -half_side(view.projection)
  expect corner_of(view, "0/0/0") == (400.5, 173.0)
}

test "a view that has stopped at the square's edge isn't sharp until it's sharpened again" {
  stopped = centered(0, 801, 601).sharpened().dragged(1000.0, 7.0)
  expect corner_of(stopped, "0/0/0") == (400.5, 180.0)

  back = stopped.dragged(-10.0, 0.0)
  expect tile_names(back) == ["0/0/0 at (390.5, 180)"]
  expect corner_of(back.sharpened(), "0/0/0") == (391.0, 180.0)
}

// The pixel of the zoom 0 square's top left corner, going by the first tile.
fn origin_of(view: View) -> (F64, F64) {
  first = view.tiles()[0]
  (first.x - 256.0 * F64(first.tile.column), first.y - 256.0 * F64(first.tile.row))
}

// The square's corner is at exactly this pixel, but for an axis that stopped at the square's edge.
fn expect_origin(view: View, origin: (F64, F64)) {
  (side, edge) = (F64(256 << view.zoom), half_side(view.projection))
  var has_stopped = false
  for (expected, found, length, offset) in [
    (origin.0, origin_of(view).0, view.width, view.center.0),
    (origin.1, origin_of(view).1, view.height, -view.center.1),
  ] {
    middle = F64(length) / 2.0 - expected
    if 0.0 <= middle <= side {
      expect found == expected
    } else {
      expect offset == edge.copysign(middle)
      has_stopped = true
    }
  }

  expect has_stopped or are_identical(view.sharpened().center, view.center)
}

fn whole_pixels(edit rng: random.Rng) -> F64 {
  reach = [1, 100, 100, 20_000, 1 << rng.below(50)][rng.below(5)]
  F64(rng.between(-reach, reach))
}

test "whole drags and zooms move a sharp view's tiles by exactly whole pixels" (seed: u32) {
  var rng = random.new(seed)
  for view in random_views(seed).map(before => before.sharpened()) {
    ((left, top), x, y) = (origin_of(view), whole_pixels(edit rng), whole_pixels(edit rng))
    expect_origin(view.dragged(x, y), (left + x, top + y))

    zoom = min(view.zoom + [0, 1, rng.below(31)][rng.below(3)], 30)
    scale = F64(1 << (zoom - view.zoom))
    expect_origin(view.zoomed(zoom, x, y), ((left - x) * scale + x, (top - y) * scale + y))
  }
}

test "other moves keep their fractions" {
  sharp = europe().sharpened()
  expect tile_names(sharp.dragged(7.0, 0.25))[0] == "5/14/10 at (-61, -45.75)"
  expect tile_names(sharp.zoomed(6, 100.5, 100.0))[0] == "6/28/20 at (-236.5, -192)"
  expect tile_names(sharp.zoomed(4, 101.0, 100.0))[0] == "4/6/4 at (-239.5, -229)"
  expect tile_names(europe().dragged(7.0, 0.0))[0] == "5/14/10 at (-61.4, -46.48)"
}
