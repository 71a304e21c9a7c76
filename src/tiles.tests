// The vector code has to give exactly the answers of this version, which searches a tile's edges.
import /tests/samples

// Returns the last column whose left edge isn't beyond the offset.
fn Projection.plain_column(self, offset: F64, zoom: Zoom) -> u32 {
  var column: u32 = 0
  for bit in reverse 0..zoom {
    next = column + (u32(1) << bit)
    if @bounds(Tile { zoom, column: next, row: 0 }).left <= offset { column = next }
  }

  column
}

fn Projection.tiles_plainly(self, xs: [F64], ys: [F64], zoom: Zoom) -> Bool {
  tiles = @tiles_at(xs, ys, zoom)
  edge = @bounds(Tile { zoom: 0, column: 0, row: 0 }).right
  every i, x in xs {
    (tiles.columns[i], tiles.rows[i])
      == if x.abs() <= edge and ys[i].abs() <= edge {
        (@plain_column(x, zoom), @plain_column(-ys[i], zoom))
      } else {
        (no_tile, no_tile)
      }
  }
}

test "tiles are exactly the plain version's, from on the map and off it" (seed: u32, zoom: Zoom) {
  for projection in samples.random_projections(seed) + [Projection.web_mercator()] {
    (xs, ys) = samples.assorted_positions(projection, seed)
    expect projection.tiles_plainly(xs, ys, zoom)
  }
}

test "a long layer's tiles are exactly the plain version's" {
  points = samples.layer(each(1, 2), 40_001)
  web = Projection.web_mercator()
  positions = web.project(points.latitudes, points.longitudes)
  expect web.tiles_plainly(positions.xs, positions.ys, 12)
}
