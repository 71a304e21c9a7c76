import mapcoords { Preserves, Projection }
import ./samples
import ./textbook

fn position_of(projection: Projection, latitude: F64, longitude: F64) -> (F64, F64) {
  projection.project([latitude], [longitude]).get(0) else panic("the place is flagged")
}

fn is_within(meters: F64, a: (F64, F64), b: (F64, F64)) -> Bool {
  (a.0 - b.0).hypot(a.1 - b.1) <= meters
}

test "Web Mercator gives EPSG:3857's numbers" {
  web = Projection.web_mercator()
  edge = 20_037_508.342789244
  expect position_of(web, 0.0, 0.0) == (0.0, 0.0) and position_of(web, 0.0, 360.0) == (0.0, 0.0)
  expect is_within(1e-7, position_of(web, mapcoords.max_latitude, 180.0), (edge, edge))
  expect is_within(1e-7, position_of(web, -mapcoords.max_latitude, -180.0), (-edge, -edge))

  // This is the worked example in the EPSG's guidance note 7-2.
  place = position_of(web, 24.0 + 22.0 / 60.0 + 54.433 / 3600.0, -100.0 - 20.0 / 60.0)
  expect is_within(0.01, place, (-11_169_055.58, 2_800_000.00))
}

test "every position is within a micrometer of the textbook's" (seed: u32) {
  for projection in samples.projections() {
    points = samples.usable_places(projection, seed, 100)
    positions = projection.project(points.latitudes, points.longitudes)
    for i, latitude in points.latitudes {
      expected = textbook.position(projection, latitude, points.longitudes[i])
      expect positions.get(i) is some(actual) and is_within(1e-6, actual, expected)
    }
  }
}

test "flagged places keep their place, and don't disturb the others" {
  // These sizes end inside a vector, at the end of a share and just after it.
  points = samples.mixed_places(1, each(0, 1, 7, 1024, 1025, 2100))
  for projection in samples.projections() {
    positions = projection.project(points.latitudes, points.longitudes)
    expect positions.flags.size == points.latitudes.size
    for i, latitude in points.latitudes {
      flag = textbook.flag(projection, latitude, points.longitudes[i])
      expect positions.flags[i] == flag
      if flag == :usable {
        expect positions.get(i) == position_of(projection, latitude, points.longitudes[i])
      } else {
        expect positions.get(i) is none and positions.xs[i].is_nan() and positions.ys[i].is_nan()
      }
    }
  }
}

test "the usable area ends exactly at its limits" {
  for projection in samples.projections() {
    (south, north) = (projection.south_limit, projection.north_limit)
    expect (south, north) == textbook.usable_latitudes(projection)
    latitudes = [south.nextafter(-99.0), south, north, north.nextafter(99.0)]
    positions = projection.project(latitudes, [0.0; 4])
    expect positions.flags.map(flag => flag == :usable) == [false, true, true, false]
  }
}

// Snyder's examples are on a sphere of radius 1, with the origin at 23 degrees north.
fn matches_snyder(projection: Projection, expected: (F64, F64)) -> Bool {
  (x, y) = position_of(projection, 35.0, -75.0)
  (_, origin) = position_of(projection, 23.0, -96.0)
  is_within(1e-7, (x / textbook.radius, (y - origin) / textbook.radius), expected)
}

test "the cones give the answers of Snyder's worked examples" {
  expect matches_snyder(Projection.conic(:angles, 33.0, 45.0, -96.0), (0.2966785, 0.2462112))
  expect matches_snyder(samples.us_albers(), (0.2952720, 0.2416774))
  expect matches_snyder(Projection.conic(:distances, 29.5, 45.5, -96.0), (0.2952057, 0.2424021))
}

test "a polar map has its pole in the middle, and east to the right" {
  quarter = textbook.radius * (90.0).to_radians()
  (north, south) = (Projection.polar(:distances, :north), Projection.polar(:distances, :south))
  expect position_of(north, 90.0, 123.0) == (0.0, 0.0)
  expect position_of(south, -90.0, 123.0) == (0.0, 0.0)
  expect is_within(1e-7, position_of(north, 0.0, 0.0), (0.0, -quarter))
  expect is_within(1e-7, position_of(south, 0.0, 0.0), (0.0, quarter))
  expect is_within(1e-7, position_of(north, 0.0, 90.0), (quarter, 0.0))
  expect is_within(1e-7, position_of(south, 0.0, 90.0), (quarter, 0.0))
}

// The textbook's own formulas lose most of their digits in these two cases.
test "a cone that's nearly a cylinder, or nearly has one parallel, gives nearly the same map" {
  preserves = each(Preserves.all)
  cylinder = Projection.cylindrical(preserves, 20.0)
  expect Projection.conic(preserves, 20.0, -20.0).surface == cylinder.surface

  blunt = Projection.conic(preserves, -20.0, 20.0 + 1e-12)
  expect is_within(1e-6, position_of(blunt, 50.0, 170.0), position_of(cylinder, 50.0, 170.0))

  (tangent, close) =
    (Projection.conic(preserves, 40.0, 40.0), Projection.conic(preserves, 40.0, 40.0 + 1e-12))
  expect is_within(1e-6, position_of(close, 50.0, 170.0), position_of(tangent, 50.0, 170.0))
}
