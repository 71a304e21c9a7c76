// The tiles that a view lists.
import mapcoords { Projection, Tile, View }
import random
import ./helpers { half_side }
import ./samples
import ./screens { centered, tile_names }

test "tiles are listed by rows, each with its corner's pixel" {
  names = tile_names(screens.europe())
  expect names.size == 12
  expect names[0] == "5/14/10 at (-68.4, -46.48)" and names[1] == "5/15/10 at (187.6, -46.48)"
  expect names[11] == "5/17/12 at (699.6, 465.52)"
}

test "a tile that only touches the screen isn't listed" {
  expect centered(2, 512, 512).tiles().map(each => "{each.tile} at ({each.x}, {each.y})")
    == ["2/1/1 at (0, 0)", "2/2/1 at (256, 0)", "2/1/2 at (0, 256)", "2/2/2 at (256, 256)"]
}

test "the map doesn't repeat beyond its square" {
  expect tile_names(centered(0, 800, 600)) == ["0/0/0 at (272, 172)"]
  expect centered(2, 1024, 600).tiles().size == 16
  expect centered(2, 16_384, 16_384).tiles().size == 16
}

test "the largest screen can have 65 by 65 tiles" {
  view = View.new(Projection.web_mercator(), (0.01, 0.01), 30, 16_384, 16_384)
  expect view.tiles().size == 65 * 65
}

// How many pixels a tile reaches onto the screen, which is negative if it falls short.
fn overlap(view: View, tile: Tile) -> F64 {
  bounds = view.projection.bounds(tile)
  (left, top) = screens.from_middle(view, bounds.left, bounds.top)
  (right, bottom) = screens.from_middle(view, bounds.right, bounds.bottom)
  min(F64(view.width) / 2.0 + min(-left, right), F64(view.height) / 2.0 + min(-top, bottom))
}

test "the tiles are those that a search around the center finds, in its order" (seed: u32) {
  var rng = random.new(seed)
  for map in samples.random_projections(seed) + [Projection.web_mercator()] {
    view = screens.random_view(map, edit rng)
    middle = map.tiles_at([view.center.0], [view.center.1], view.zoom)
    (column, row) = (Int(middle.columns[0]), Int(middle.rows[0]))
    (wide, high) = (view.width / 512 + 2, view.height / 512 + 2)
    listed = view.tiles()
    var found = 0
    for y in max(row - high, 0)..min(row + high + 1, 1 << view.zoom) {
      for x in max(column - wide, 0)..min(column + wide + 1, 1 << view.zoom) {
        tile = Tile { zoom: view.zoom, column: u32(x), row: u32(y) }
        if listed.get(found) is some(next) and next.tile == tile {
          bounds = map.bounds(tile)
          expect overlap(view, tile) >= -screens.micrometer(view)
          expect screens.is_pixel_of(view, (next.x, next.y), bounds.left, bounds.top)
          found += 1
        } else {
          expect overlap(view, tile) <= screens.micrometer(view)
        }
      }
    }

    expect found == listed.size
  }
}

test "a place that's on screen is in one of the view's tiles" (seed: u32) {
  var rng = random.new(seed)
  for map in samples.many_projections(seed) {
    view = screens.random_view(map, edit rng)
    points = screens.places_around(view, seed)
    positions = map.project(points.latitudes, points.longitudes)
    (own, listed) = (map.tiles_at(positions.xs, positions.ys, view.zoom), view.tiles())
    for i, is_on_screen in view.pixels_of(points.latitudes, points.longitudes).on_screen {
      if is_on_screen {
        expect own.get(i) is some(tile) and listed.any(each => each.tile == tile)
      }
    }
  }
}

test "a place whose pixel rounds to the screen's edge is on screen only if its tile is" {
  web = Projection.web_mercator()
  x = half_side(web) / 2.0
  place = (0.0, -1e-300)
  expect screens.spot(View.new(web, (x, 0.0), 2, 512, 512), place) == ((0.0, 256.0), false)
  expect screens.spot(View.new(web, (-x, 0.0), 2, 512, 512), place) == ((512.0, 256.0), true)
}
