// The plain version: each projection as Snyder's "Map Projections: A Working Manual" gives it, one
// point at a time, with the standard library's trigonometry. It calls none of the package's code.
import mapcoords { Flag, Preserves, Projection }
import math { pi }

pub const radius = 6_378_137.0

pub fn flag(projection: Projection, latitude: F64, longitude: F64) -> Flag {
  if not (-90.0 <= latitude <= 90.0 and -360.0 <= longitude <= 360.0) { return :invalid }
  (south, north) = usable_latitudes(projection)
  if south <= latitude <= north { :usable } else { :outside }
}

pub fn usable_latitudes(projection: Projection) -> (F64, F64) {
  limit = 85.0511287798066
  match projection.surface {
    :cylindrical(_) => if projection.preserves == :distances {
      (-90.0, 90.0)
    } else {
      (-limit, limit)
    }
    :conic(first, second) => if first + second > 0.0 { (-60.0, limit) } else { (-limit, 60.0) }
    :polar(pole, _) => if pole == :north { (-60.0, 90.0) } else { (-90.0, 60.0) }
  }
}

pub fn position(projection: Projection, latitude: F64, longitude: F64) -> (F64, F64) {
  var east = longitude - projection.central_meridian
  if 180.0 < east.abs() <= 180.0 + 5e-13 { east = 180.0 * east.sign() }
  while east > 180.0 { east -= 360.0 }
  while east < -180.0 { east += 360.0 }
  (phi, lambda) = (latitude.to_radians(), east.to_radians())
  (x, y) = match projection.surface {
    :cylindrical(parallel) => {
      scale = parallel.to_radians().cos()
      match projection.preserves {
        :angles => (scale * lambda, scale * mercator_tan(phi).ln())
        :areas => (scale * lambda, phi.sin() / scale)
        :distances => (scale * lambda, phi)
      }
    }
    :conic(first, second) => {
      (phi_1, phi_2) = (first.to_radians(), second.to_radians())
      (n, rho) = cone(projection.preserves, phi_1, phi_2, phi)
      (_, rho_0) = cone(projection.preserves, phi_1, phi_2, 0.0)
      (rho * (n * lambda).sin(), rho_0 - rho * (n * lambda).cos())
    }
    :polar(pole, parallel) => {
      sign = if pole == :north { 1.0 } else { -1.0 }
      rho = match projection.preserves {
        :angles => (1.0 + sign * parallel.to_radians().sin()) * (pi / 4.0 - sign * phi / 2.0).tan()
        :areas => 2.0 * (pi / 4.0 - sign * phi / 2.0).sin()
        :distances => pi / 2.0 - sign * phi
      }

      (rho * lambda.sin(), -sign * rho * lambda.cos())
    }
  }

  (radius * x, radius * y)
}

// Returns the cone constant, and the distance from the apex to the parallel at phi.
fn cone(preserves: Preserves, phi_1: F64, phi_2: F64, phi: F64) -> (F64, F64) {
  match preserves {
    :angles => {
      n = if phi_1 == phi_2 {
        phi_1.sin()
      } else {
        (phi_1.cos() / phi_2.cos()).ln() / (mercator_tan(phi_2) / mercator_tan(phi_1)).ln()
      }

      (n, phi_1.cos() * mercator_tan(phi_1).pow(n) / n / mercator_tan(phi).pow(n))
    }
    :areas => {
      n = (phi_1.sin() + phi_2.sin()) / 2.0
      (n, (phi_1.cos().powi(2) + 2.0 * n * phi_1.sin() - 2.0 * n * phi.sin()).sqrt() / n)
    }
    :distances => {
      n = if phi_1 == phi_2 { phi_1.sin() } else { (phi_1.cos() - phi_2.cos()) / (phi_2 - phi_1) }
      (n, phi_1.cos() / n + phi_1 - phi)
    }
  }
}

fn mercator_tan(phi: F64) -> F64 { (pi / 4.0 + phi / 2.0).tan() }

// The haversine distance between two (latitude, longitude) pairs, in meters.
pub fn distance(a: (F64, F64), b: (F64, F64)) -> F64 {
  north = ((b.0 - a.0) / 2.0).to_radians().sin()
  east = ((b.1 - a.1) / 2.0).to_radians().sin()
  haversine = north * north + a.0.to_radians().cos() * b.0.to_radians().cos() * east * east
  2.0 * radius * haversine.sqrt().asin()
}
