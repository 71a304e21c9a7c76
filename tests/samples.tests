// Projections and places for the other tests to try.
import mapcoords { Pole, Preserves, Projection }
import random
import ./textbook

pub data Points { latitudes: List<F64> = [], longitudes: List<F64> = [] }

pub fn Points.add(edit self, latitude: F64, longitude: F64) {
  @latitudes.push(latitude)
  @longitudes.push(longitude)
}

pub fn between(edit rng: random.Rng, low: F64, high: F64) -> F64 {
  low + (high - low) * rng.float()
}

// Every kind of projection, with ordinary settings and with the most extreme that it accepts.
pub fn projections() -> List<Projection> {
  limit = mapcoords.max_latitude
  var all = List<Projection>()
  for preserves in Preserves.all {
    all.push(Projection.cylindrical(preserves))
    all.push(Projection.cylindrical(preserves, 37.5, -96.0))
    all.push(Projection.cylindrical(preserves, -limit, 180.0))
    all.push(Projection.conic(preserves, 29.5, 45.5, -96.0))
    all.push(Projection.conic(preserves, -18.0, -36.0, 132.0))
    all.push(Projection.conic(preserves, -10.0, 30.0))
    all.push(Projection.conic(preserves, limit, limit, -180.0))
    all.push(Projection.conic(preserves, -limit, 60.0))
    all.push(Projection.polar(preserves, :north))
    all.push(Projection.polar(preserves, :south, 70.0))
  }

  all.push(Projection.stereographic(:north, 70.0, -45.0))
  all.push(Projection.stereographic(:south, 60.0))
  all
}

// A projection of each kind with random settings, and cones that are close to being something
// simpler.
pub fn random_projections(seed: Int) -> List<Projection> {
  var rng = random.new(seed), all = List<Projection>()
  for preserves in Preserves.all {
    meridian = between(edit rng, -180.0, 180.0)
    (pole, sign) = if rng.chance(0.5) { (Pole.north, 1.0) } else { (Pole.south, -1.0) }
    (steep, gentle) = (sign * between(edit rng, 0.0, 85.05), between(edit rng, -59.0, 59.0))
    tiny = (10.0).pow(between(edit rng, -16.0, -3.0))
    all.push(Projection.cylindrical(preserves, steep, meridian))
    all.push(Projection.conic(preserves, steep, gentle, meridian))
    all.push(Projection.conic(preserves, steep, steep + tiny, meridian))
    all.push(Projection.conic(preserves, gentle, tiny - gentle, meridian))
    all.push(Projection.polar(preserves, pole, meridian))
    if preserves == :angles { all.push(Projection.stereographic(pole, steep, meridian)) }
  }

  all
}

// Random usable places, and then the edges, corners and axes of the usable area.
pub fn usable_places(projection: Projection, seed: Int, count: Size) -> Points {
  (south, north) = textbook.usable_latitudes(projection)
  var rng = random.new(seed), points = Points {}
  for _ in 0..count {
    points.add(between(edit rng, south, north), between(edit rng, -360.0, 360.0))
  }

  center = projection.central_meridian
  for latitude in [south, south + 1e-9, -1e-9, 0.0, 1e-300, north - 1e-9, north] {
    for east in [-180.0, -179.999999, -90.0, 0.0, 90.0, 179.999999, 180.0] {
      points.add(latitude, center + east)
    }

    points.add(latitude, between(edit rng, -180.0, 180.0))
  }

  points
}

// Places from all over the globe, of which about a fifth aren't valid.
pub fn mixed_places(seed: Int, count: Size) -> Points {
  odd = [
    F64.nan(),
    F64.infinity(),
    -F64.infinity(),
    1e300,
    90.0,
    -90.0,
    90.000001,
    -360.000001,
    360.0,
  ]
  var rng = random.new(seed), points = Points {}
  for _ in 0..count {
    latitude = if rng.chance(0.15) {
      odd[rng.below(odd.size)]
    } else {
      between(edit rng, -90.0, 90.0)
    }

    longitude = if rng.chance(0.15) {
      odd[rng.below(odd.size)]
    } else {
      between(edit rng, -180.0, 180.0)
    }

    points.add(latitude, longitude)
  }

  points
}
