// Projections and places for the other tests to try.
import mapcoords { Pole, Preserves, Projection }
import random
import ./textbook

pub data Points { latitudes: List<F64> = [], longitudes: List<F64> = [] }

pub fn Points.add(edit self, latitude: F64, longitude: F64) {
  @latitudes.push(latitude)
  @longitudes.push(longitude)
}

pub fn points_of(places: [(F64, F64)]) -> Points {
  Points { latitudes: places.map(place => place.0), longitudes: places.map(place => place.1) }
}

pub fn between(edit rng: random.Rng, low: F64, high: F64) -> F64 {
  low + (high - low) * rng.float()
}

// The usual map of the United States.
pub fn us_albers() -> Projection { Projection.conic(:areas, 29.5, 45.5, -96.0) }

// One ordinary projection of each kind.
pub fn nine_kinds() -> List<Projection> {
  Preserves.all.flat_map(preserves => [
    Projection.cylindrical(preserves, 37.5, -96.0),
    Projection.conic(preserves, 29.5, 45.5, -96.0),
    Projection.polar(preserves, :south, 70.0),
  ])
}

// Every kind of projection, with ordinary settings and with the most extreme that it accepts.
pub fn projections() -> List<Projection> {
  limit = mapcoords.max_latitude
  var all = List<Projection>()
  for preserves in Preserves.all {
    all.push(Projection.cylindrical(preserves))
    all.push(Projection.cylindrical(preserves, 37.5, -96.0))
    all.push(Projection.cylindrical(preserves, -limit, 180.0))
    all.push(Projection.conic(preserves, 29.5, 45.5, -96.0))
    all.push(Projection.conic(preserves, -18.0, -36.0, 132.0))
    all.push(Projection.conic(preserves, -10.0, 30.0))
    all.push(Projection.conic(preserves, limit, limit, -180.0))
    all.push(Projection.conic(preserves, -limit, 60.0))
    all.push(Projection.polar(preserves, :north))
    all.push(Projection.polar(preserves, :south, 70.0))
  }

  all.push(Projection.stereographic(:north, 70.0, -45.0))
  all.push(Projection.stereographic(:south, 60.0))
  all
}

// A projection of each kind with random settings, and cones that are close to being something
// simpler.
pub fn random_projections(seed: Int) -> List<Projection> {
  var rng = random.new(seed), all = List<Projection>()
  for preserves in Preserves.all {
    meridian = between(edit rng, -180.0, 180.0)
    (pole, sign) = if rng.chance(0.5) { (Pole.north, 1.0) } else { (Pole.south, -1.0) }
    (steep, gentle) = (sign * between(edit rng, 0.0, 85.05), between(edit rng, -59.0, 59.0))
    tiny = (10.0).pow(between(edit rng, -16.0, -3.0))
    all.push(Projection.cylindrical(preserves, steep, meridian))
    all.push(Projection.conic(preserves, steep, gentle, meridian))
    all.push(Projection.conic(preserves, steep, steep + tiny, meridian))
    all.push(Projection.conic(preserves, gentle, tiny - gentle, meridian))
    all.push(Projection.polar(preserves, pole, meridian))
    if preserves == :angles { all.push(Projection.stereographic(pole, steep, meridian)) }
  }

  all
}

// The fixed projections and the random ones, for a rule that has to hold on every map.
pub fn many_projections(seed: Int) -> List<Projection> { projections() + random_projections(seed) }

// Every cone that can be made from parallels at a limit, at the equator or a hair apart.
pub fn extreme_cones() -> List<Projection> {
  northern = [
    0.0,
    5e-324,
    1e-15,
    2e-15,
    1e-9,
    30.0,
    30.000000001,
    60.0,
    60.00000000000001,
    85.0,
    mapcoords.max_latitude,
  ]
  parallels = northern.flat_map(parallel => [parallel, -parallel])
  var all = List<Projection>()
  for preserves in Preserves.all {
    for i, first in parallels {
      for second in parallels[i..] {
        all.push(Projection.conic(preserves, first, second) catch :bad_standard_parallel(_) {
          continue
        })
      }
    }
  }

  all
}

// Random usable places, and then the edges, corners and axes of the usable area.
pub fn usable_places(projection: Projection, seed: Int, count: Size) -> Points {
  (south, north) = textbook.usable_latitudes(projection)
  var rng = random.new(seed), points = Points {}
  for _ in 0..count {
    points.add(between(edit rng, south, north), between(edit rng, -360.0, 360.0))
  }

  center = projection.central_meridian
  for latitude in [south, south + 1e-9, -1e-9, 0.0, 1e-300, north - 1e-9, north] {
    for east in [-180.0, -179.999999, -90.0, 0.0, 90.0, 179.999999, 180.0] {
      points.add(latitude, center + east)
    }

    points.add(latitude, between(edit rng, -180.0, 180.0))
  }

  // These are just past the cut, where the central meridian leaves them valid.
  for east in [180.0 + 4e-13, 180.0 + 6e-13, -180.0 - 4e-13, -180.0 - 6e-13] {
    if (center + east).abs() > 360.0 { continue }
    for latitude in [south, 0.0, north] { points.add(latitude, center + east) }
  }

  points
}

// Places from all over the globe, of which about a fifth aren't valid.
pub fn mixed_places(seed: Int, count: Size) -> Points {
  odd = [
    F64.nan(),
    F64.infinity(),
    -F64.infinity(),
    1e300,
    90.0,
    -90.0,
    90.000001,
    -360.000001,
    360.0,
  ]
  var rng = random.new(seed), points = Points {}
  for _ in 0..count {
    latitude = if rng.chance(0.15) {
      odd[rng.below(odd.size)]
    } else {
      between(edit rng, -90.0, 90.0)
    }

    longitude = if rng.chance(0.15) {
      odd[rng.below(odd.size)]
    } else {
      between(edit rng, -180.0, 180.0)
    }

    points.add(latitude, longitude)
  }

  points
}

// Places like a real layer's: a route or a cloud of any extent, anywhere, with a few that are odd.
pub fn layer(seed: Int, count: Size) -> Points {
  var rng = random.new(seed), points = Points {}
  var latitude = between(edit rng, -90.0, 90.0), longitude = between(edit rng, -200.0, 360.0)
  (height, width) = (extent(edit rng), extent(edit rng))
  (is_route, is_rounded) = (rng.chance(0.4), rng.chance(0.2))
  odd = mixed_places(seed, count)
  odd_share = [0.0, 0.001, 0.02][rng.below(3)]
  for i in 0..count {
    var place =
      (latitude + between(edit rng, -height, height), longitude + between(edit rng, -width, width))
    if is_route {
      latitude += (place.0 - latitude) / 30.0
      longitude += (place.1 - longitude) / 30.0
      place = (latitude, longitude)
    }

    if is_rounded { place = (place.0.round(), place.1.round()) }
    if rng.chance(odd_share) { place = (odd.latitudes[i], odd.longitudes[i]) }
    points.add(place.0, place.1)
  }

  points
}

fn extent(edit rng: random.Rng) -> F64 {
  [0.0, 1e-9, 0.01, 1.0, 20.0, 95.0, 200.0][rng.below(7)] * rng.float()
}

// Every sort of place that a conversion has to cope with, in a list that may end anywhere in a
// vector.
pub fn assorted(projection: Projection, seed: Int) -> Points {
  var points = layer(seed, 100 + seed % 64)
  for more in [usable_places(projection, seed, 30), mixed_places(seed, 40)] {
    points.latitudes.extend(more.latitudes)
    points.longitudes.extend(more.longitudes)
  }

  for zero in [0.0, -0.0] {
    points.add(zero, zero)
    points.add(zero, -zero)
  }

  points
}

// The positions of assorted places, and then the same again, moved by a hair or far off the map.
pub fn assorted_positions(projection: Projection, seed: Int) -> (List<F64>, List<F64>) {
  points = assorted(projection, seed)
  positions = projection.project(points.latitudes, points.longitudes)
  factors = [1.0, 1.0, 1.0 + 1e-15, 1.0 - 1e-15, 1.0 + 1e-12, -1.0, 0.0, 3.0, 1e150, 1e300, 1e-300]
  var rng = random.new(seed)
  (
    positions.xs + positions.xs.map(x => x * factors[rng.below(factors.size)]),
    positions.ys + positions.ys.map(y => y * factors[rng.below(factors.size)]),
  )
}
