// Places on a map's cut, opposite its central meridian, and just past it.
import mapcoords { Projection, View }
import random
import ./helpers { rounded }
import ./samples { between }

fn fiji(west: F64, east: F64) -> View {
  View.fit(Projection.web_mercator(), [-18.0, -16.0], [west, east], 800, 600, 20)
}

test "an outline that was clipped a hair past 180 is fitted as if it ended there" {
  sign = each(1.0, -1.0)
  view = fiji(sign * 177.0, sign * 180.00000000000003)
  expect view.zoom == 8 and rounded(view.center) == (sign * 19_870_569.87, -1_921_321.14)
  expect fiji(sign * 177.0, sign * 180.000000001).zoom == 1
}

test "a place a hair past a cone's cut stays on its own edge" {
  albers = samples.us_albers()
  positions = albers.project([40.0; 4], [84.0, 84.0000000000001, 84.000000001, -276.0])
  for i, sign in [1.0, 1.0, -1.0, -1.0] {
    expect rounded((positions.xs[i], positions.ys[i])) == (sign * 7_615_896.57, 14_848_461.89)
  }
}

test "a map that's centered on 180 is cut at Greenwich, with a tile on each edge" {
  pacific = Projection.cylindrical(:angles, 0.0, 180.0)
  positions = pacific.project([10.0; 4], [0.0, -1e-13, -1e-9, 360.0])
  tiles = pacific.tiles_at(positions.xs, positions.ys, 3)
  for i, (sign, name) in [(-1.0, "3/0/3"), (-1.0, "3/0/3"), (1.0, "3/7/3"), (1.0, "3/7/3")] {
    expect rounded((positions.xs[i], positions.ys[i])) == (sign * 20_037_508.34, 1_118_889.97)
    expect tiles.get(i) is some(tile) and "{tile}" == name
  }
}

fn is_drawn_near(map: Projection, latitude: F64, longitudes: [F64; 2], meters: F64) -> Bool {
  at = map.project([latitude; 2], longitudes)
  (at.xs[0] - at.xs[1]).hypot(at.ys[0] - at.ys[1]) <= meters
}

test "every map draws a place at its cut's near edge up to 5e-13 degrees past it" (seed: u32) {
  var rng = random.new(seed)
  for map in samples.many_projections(seed) {
    for latitude in [map.south_limit, between(edit rng, -60.0, 60.0), map.north_limit] {
      for sign in [1.0, -1.0] {
        // Adding and subtracting the central meridian rounds by less than 1e-13.
        cut = map.central_meridian + sign * 180.0
        (near, far) = (between(edit rng, 0.0, 4e-13), between(edit rng, 6e-13, 1e-12))
        if (cut + sign * far).abs() > 360.0 { continue }
        expect is_drawn_near(map, latitude, [cut + sign * near, cut], 1e-6)

        // These two compare it with a place that's well inside each edge.
        expect is_drawn_near(map, latitude, [cut + sign * near, cut - sign * 1e-9], 0.01)
        expect is_drawn_near(map, latitude, [cut + sign * far, cut - sign * (360.0 - 1e-9)], 0.01)
      }
    }
  }
}
