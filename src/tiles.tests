// The vector code has to give exactly the answers of this version, which searches a tile's edges.
import sim
import tasks
import /tests/helpers { half_side }
import /tests/samples

// Returns the last column whose left edge isn't beyond the offset.
fn Projection.plain_column(self, offset: F64, zoom: Zoom) -> u32 {
  var column: u32 = 0
  for bit in reverse 0..zoom {
    next = column + (u32(1) << bit)
    if @bounds(Tile { zoom, column: next, row: 0 }).left <= offset { column = next }
  }

  column
}

fn Projection.tiles_plainly(self, xs: [F64], ys: [F64], zoom: Zoom) -> Bool {
  tiles = @tiles_at(xs, ys, zoom)
  edge = half_side(self)
  every i, x in xs {
    (tiles.columns[i], tiles.rows[i])
      == if x.abs() <= edge and ys[i].abs() <= edge {
        (@plain_column(x, zoom), @plain_column(-ys[i], zoom))
      } else {
        (no_tile, no_tile)
      }
  }
}

test "tiles are exactly the plain version's, from on the map and off it" (seed: u32, zoom: Zoom) {
  for projection in samples.random_projections(seed) + [Projection.web_mercator()] {
    (xs, ys) = samples.assorted_positions(projection, seed)
    expect projection.tiles_plainly(xs, ys, zoom)
  }
}

test "a long layer's tiles are exactly the plain version's" {
  points = samples.layer(each(1, 2), 40_001)
  web = Projection.web_mercator()
  positions = web.project(points.latitudes, points.longitudes)
  expect web.tiles_plainly(positions.xs, positions.ys, 12)
}

// Web Mercator with a square that's too small, as a bug might make it.
fn cramped_by(meters: F64) -> Projection {
  web = Projection.web_mercator()
  Projection { ..web, grid: Grid { unit: web.grid.unit - meters / 180.0 } }
}

test "a position that's a rounding error beyond the square is moved to its edge" {
  map = cramped_by(1e-7)
  edge = map.grid.half_side()
  positions = map.project([max_latitude, 89.0, -max_latitude, 0.0], [180.0, 180.0, -180.0, 0.0])
  expect positions.get(0) == (edge, edge) and positions.get(2) == (-edge, -edge)
  expect positions.xs[1].is_nan() and positions.get(3) == (0.0, 0.0)
}

fn Projection.panics_at(self, latitude: F64, longitude: F64) -> Bool {
  _ = tasks.isolated(() => @project([latitude], [longitude])) catch tasks.StopReport(_) {
    return true
  }

  false
}

test "a position that's farther out, or NaN, isn't passed off as an answer" {
  sim.allow_panics(3)
  map = cramped_by(2e-6)
  expect map.panics_at(0.0, 180.0) and map.panics_at(-max_latitude, 0.0)
  expect not map.panics_at(0.0, 179.0) and not map.panics_at(89.0, 180.0)
  expect Projection { ..map, origin_girth: F64.nan() }.panics_at(10.0, 10.0)
}

// The places that reach farthest across the map, and the floats around them.
fn Projection.outermost_places(self) -> samples.Points {
  var points = samples.Points {}
  for limit in [@south_limit, @north_limit] {
    for latitude in [limit, limit.nextafter(0.0), limit.nextafter(0.0).nextafter(0.0)] {
      for east in [0.0, min(90.0 / @taper.abs(), 180.0), -180.0] {
        for nudge in [0.0, 3e-14, -3e-14, 1e-8, -1e-8, 3e-7, -3e-7] {
          points.add(latitude, plain_wrap(@central_meridian + east + nudge))
        }
      }
    }
  }

  points
}

// `project` would panic beyond the slack, so the formulas have to stay well within it.
fn Projection.fits_its_square(self) -> Bool {
  points = @outermost_places()
  roomy = Projection { ..self, grid: Grid { unit: 2.0 * @grid.unit } }
  positions = roomy.project(points.latitudes, points.longitudes)
  (positions.xs + positions.ys).all(
    offset => offset.abs() <= @grid.half_side() + square_slack / 5.0
  )
}

test "rounding uses little of the square's slack" (seed: u32) {
  for projection in samples.random_projections(seed) { expect projection.fits_its_square() }
}

test "rounding uses little of the square's slack at the extreme settings" {
  for projection in samples.projections() + samples.extreme_cones() {
    expect projection.fits_its_square()
  }
}
