import mapcoords { Bounds, Projection, Tile, Zoom }
import math { pi }
import ./samples
import ./textbook

fn web_tile(latitude: F64, longitude: F64, zoom: Zoom) -> (Int, Int)? {
  web = Projection.web_mercator()
  positions = web.project([latitude], [longitude])
  tile = try web.tiles_at(positions.xs, positions.ys, zoom).get(0)
  (Int(tile.column), Int(tile.row))
}

test web_tile {
  51.5074, -0.1278, 10         => (511, 340)
  -33.8688, 151.2093, 12       => (3768, 2457)
  0.0, 0.0, 0                  => (0, 0)
  0.0, 0.0, 1                  => (1, 1)
  1e-300, -1e-300, 1           => (0, 0)
  85.0511287798066, -180.0, 30 => (0, 0)
  -85.0511287798066, 180.0, 3  => (7, 7)
  86.0, 0.0, 3                 => none
}

test "Web Mercator's tiles are those of OpenStreetMap's formula" (seed: u32) {
  points = samples.usable_places(Projection.web_mercator(), seed, 100)
  for i, latitude in points.latitudes[..100] {
    (longitude, zoom) = (points.longitudes[i] / 2.0, i % 23)
    column = (longitude + 180.0) / 360.0 * F64(1 << zoom)
    row = (1.0 - latitude.to_radians().tan().asinh() / pi) / 2.0 * F64(1 << zoom)
    expect web_tile(latitude, longitude, zoom) == (Int(column), Int(row))
  }
}

test "a meridian between two columns belongs to the eastern one" {
  for column in 0..1024 {
    expect web_tile(1e-9, F64(column) * 360.0 / 1024.0 - 180.0, 10) == (column, 511)
  }
}

// EPSG:3857 data from other programs has this number wherever it reaches the map's edge.
test "the corners of EPSG:3857's square are in the corner tiles" {
  edge = 20_037_508.342789244
  tiles =
    Projection.web_mercator().tiles_at([-edge, edge, -edge, edge], [edge, edge, -edge, -edge], 2)
  expect tiles.columns == [0, 3, 0, 3] and tiles.rows == [0, 0, 3, 3]
}

// Halving is exact, so every program has the same numbers for the edges of the tiles that meet at
// (0, 0). At zoom 1, those are the map's own edges.
test "Web Mercator's tile edges are everyone else's to the last bit, at every zoom" {
  zoom = each(1..=mapcoords.max_zoom)
  (web, middle) = (Projection.web_mercator(), u32(1 << (zoom - 1)))
  side = pi * textbook.radius / F64(middle)
  north_west = Tile { zoom, column: middle - 1, row: middle - 1 }
  south_east = Tile { zoom, column: middle, row: middle }
  expect web.bounds(north_west) == Bounds { left: -side, right: 0.0, bottom: 0.0, top: side }
  expect web.bounds(south_east) == Bounds { left: 0.0, right: side, bottom: -side, top: 0.0 }
  expect web.tiles_at([-side], [side], zoom).get(0) == north_west
  expect web.project([0.0], [180.0 / F64(middle)]).get(0) == (side, 0.0)
}

// The rule that's documented on Bounds.
fn holds(projection: Projection, tile: Tile, x: F64, y: F64) -> Bool {
  (bounds, last) = (projection.bounds(tile), (1 << tile.zoom) - 1)
  has_x = bounds.left <= x < bounds.right or (tile.column == last and x == bounds.right)
  has_y = bounds.bottom < y <= bounds.top or (tile.row == last and y == bounds.bottom)
  has_x and has_y
}

// Counts the tiles that hold a position, among this one and the eight around it.
fn holders(projection: Projection, tile: Tile, x: F64, y: F64) -> Int {
  var count = 0
  for column in max(Int(tile.column) - 1, 0)..min(Int(tile.column) + 2, 1 << tile.zoom) {
    for row in max(Int(tile.row) - 1, 0)..min(Int(tile.row) + 2, 1 << tile.zoom) {
      count += Int(holds(projection, Tile { ..tile, column: u32(column), row: u32(row) }, x, y))
    }
  }

  count
}

test "every usable place is in exactly one tile, inside its tile of the level above" (
  seed: u32,
  zoom: Zoom,
) {
  for projection in samples.many_projections(seed) {
    points = samples.usable_places(projection, seed, 20)
    positions = projection.project(points.latitudes, points.longitudes)
    tiles = projection.tiles_at(positions.xs, positions.ys, zoom)
    parents = projection.tiles_at(positions.xs, positions.ys, max(zoom - 1, 0))
    for i, x in positions.xs {
      tile = tiles.get(i) else panic("a usable place has no tile")
      expect holds(projection, tile, x, positions.ys[i])
      expect holders(projection, tile, x, positions.ys[i]) == 1
      expect parents.columns[i] == tile.column / 2 and parents.rows[i] == tile.row / 2
    }
  }
}

test "a tile's corner is its own, and the next float is its neighbor's" (
  zoom: Zoom,
  a: u32,
  b: u32,
) {
  tile = Tile { zoom, column: u32(a % (1 << zoom)), row: u32(b % (1 << zoom)) }
  for projection in samples.projections() {
    bounds = projection.bounds(tile)
    xs = [bounds.left, bounds.right.nextafter(-1e99), bounds.left.nextafter(-1e99)]
    ys = [bounds.top, bounds.bottom.nextafter(1e99), bounds.top.nextafter(1e99)]
    tiles = projection.tiles_at(xs, ys, zoom)
    expect tiles.get(0) == tile and tiles.get(1) == tile
    if tile.column == 0 or tile.row == 0 {
      expect tiles.get(2) is none
    } else {
      expect tiles.get(2) == Tile { zoom, column: tile.column - 1, row: tile.row - 1 }
    }
  }
}

test "flagged places have no tile, and keep their place" {
  points = samples.mixed_places(4, each(0, 2100))
  for projection in samples.projections() {
    positions = projection.project(points.latitudes, points.longitudes)
    tiles = projection.tiles_at(positions.xs, positions.ys, 9)
    for i, flag in positions.flags {
      if flag == :usable {
        expect tiles.get(i) is some(tile)
          and holds(projection, tile, positions.xs[i], positions.ys[i])
      } else {
        expect tiles.columns[i] == mapcoords.no_tile and tiles.rows[i] == mapcoords.no_tile
      }
    }
  }
}
