// The zoom 0 tile is the smallest square around (0, 0) that holds the usable area. Every tile's
// number depends on its size.
import mapcoords { Preserves, Projection, Tile }
import ./samples
import ./textbook

// By default, two edges that both pass are at most a micrometer apart, so any larger move fails.
fn expect_edges_at(projection: Projection, reach: F64, tolerance: F64 = 0.5e-6) {
  square = projection.bounds(Tile { zoom: 0, column: 0, row: 0 })
  for edge in [-square.left, square.right, -square.bottom, square.top] {
    expect (edge - reach).abs() <= tolerance
  }
}

fn tile_at_zoom_20(projection: Projection, latitude: F64, longitude: F64) -> Text? {
  positions = projection.project([latitude], [longitude])
  projection.tiles_at(positions.xs, positions.ys, 20).get(0).map(tile => "{tile}")
}

test "the plain equirectangular map keeps its square and its tile numbers" {
  map = Projection.cylindrical(:distances)
  expect_edges_at(map, 20_037_508.342789, tolerance: 1e-6)
  expect tile_at_zoom_20(map, 10.0, 100.0) == "20/815559/495160"
}

test "the north polar equidistant map keeps its square and its tile numbers" {
  map = Projection.polar(:distances, :north)
  expect_edges_at(map, 16_697_923.618991, tolerance: 1e-6)
  expect tile_at_zoom_20(map, 60.0, 25.0) == "20/568602/619321"
}

test "the Albers map of the United States keeps its square and its tile numbers" {
  map = samples.us_albers()
  expect_edges_at(map, 17_497_378.302355, tolerance: 1e-6)
  expect tile_at_zoom_20(map, 40.7, -74.0) == "20/578955/387714"
}

// Searches the usable area's two limits for the largest x or y, by size. A meridian is a straight
// line, so nothing between them is farther out, and the map's west half mirrors its east.
fn farthest_reach(projection: Projection, position: fn(F64, F64) -> (F64, F64)) -> F64 {
  (south, north) = textbook.usable_latitudes(projection)
  (west, east) = (projection.central_meridian, projection.central_meridian + 180.0)
  var reach = 0.0
  for limit in [south, north] {
    // Along half of a parallel, x has one peak, and y only rises or only falls.
    reach = max(reach, peak(west, east, longitude => position(limit, longitude).0.abs()))
    for end in [west, east] { reach = max(reach, position(limit, end).1.abs()) }
  }

  reach
}

// Returns the greatest value of a function that has one peak, which may be at an end.
fn peak(start: F64, end: F64, height: fn(F64) -> F64) -> F64 {
  var low = start, high = end

  // On an arc as large as any map, missing the peak by this many degrees loses under a nanometer.
  while high - low > 1e-7 {
    third = (high - low) / 3.0
    if height(low + third) < height(high - third) { low += third } else { high -= third }
  }

  max(height(low), height(high))
}

test "the square is the smallest that holds the textbook's map" {
  all = samples.projections()
  map = all[each(0..all.size)]
  expect_edges_at(
    map,
    farthest_reach(map, (latitude, longitude) => textbook.position(map, latitude, longitude)),
  )
}

// The textbook loses digits on a cone that's nearly a cylinder or has close parallels, so this goes
// by the package's own positions. `project` keeps those in the square, so it's src/tiles.tests that
// checks that these squares aren't too small.
fn expect_no_room_to_spare(map: Projection) {
  reach = farthest_reach(map, (latitude, longitude) => {
    map.project([latitude], [longitude]).get(0) else panic("a limit is usable")
  })

  expect_edges_at(map, reach)
}

test "the square is no larger than the map needs" (seed: u32) {
  for map in samples.random_projections(seed) { expect_no_room_to_spare(map) }
}

test "the square is no larger than the map needs at the extreme settings" {
  for map in samples.projections() + samples.extreme_cones() { expect_no_room_to_spare(map) }
}

// Those tests would miss a slip that moved such a cone's positions with its square. So each row has
// two parallels, and the edge for each of `Preserves.all`, as scripts/cone_squares.py prints them.
const delicate_cones = [
  (40.0, 40.01, [28_940_731.92293261, 18_637_518.59386150, 20_180_666.27865836]),
  (40.0, 40.0001, [28_939_727.89480251, 18_635_857.44703899, 20_178_279.08138868]),
  (40.0, 40.000000001, [28_939_717.75470069, 18_635_840.66454586, 20_178_254.96523988]),
  (-30.0, 30.001, [17_353_113.43467514, 17_353_055.25461988, 17_353_078.68140380]),
  (-30.0, 30.0000001, [17_352_991.26561642, 17_352_991.25979844, 17_352_991.26214112]),
  (-30.0, 30.00000000001, [17_352_991.25339933, 17_352_991.25339875, 17_352_991.25339899]),
]

test "a cone that's nearly a cylinder, or has close parallels, has the exact formulas' square" {
  (first, second, edges) = delicate_cones[each(0..delicate_cones.size)]
  for k, preserves in Preserves.all {
    expect_edges_at(Projection.conic(preserves, first, second), edges[k])
  }
}
