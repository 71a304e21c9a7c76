// The plain version: each projection as Snyder's "Map Projections: A Working Manual" gives it, one
// point at a time, with the standard library's trigonometry. It calls none of the package's code.
import mapcoords { Flag, Projection }
import math { pi }

pub const radius = 6_378_137.0

pub fn flag(projection: Projection, latitude: F64, longitude: F64) -> Flag {
  if not (-90.0 <= latitude <= 90.0 and -360.0 <= longitude <= 360.0) { return :invalid }
  (south, north) = usable_latitudes(projection)
  if south <= latitude <= north { :usable } else { :outside }
}

pub fn usable_latitudes(projection: Projection) -> (F64, F64) {
  limit = 85.0511287798066
  if projection.preserves == :distances { (-90.0, 90.0) } else { (-limit, limit) }
}

pub fn position(projection: Projection, latitude: F64, longitude: F64) -> (F64, F64) {
  var east = longitude - projection.central_meridian
  while east > 180.0 { east -= 360.0 }
  while east < -180.0 { east += 360.0 }
  (phi, lambda) = (latitude.to_radians(), east.to_radians())
  (x, y) = match projection.surface {
    :cylindrical(parallel) => {
      scale = parallel.to_radians().cos()
      match projection.preserves {
        :angles => (scale * lambda, scale * mercator_tan(phi).ln())
        :areas => (scale * lambda, phi.sin() / scale)
        :distances => (scale * lambda, phi)
      }
    }
  }

  (radius * x, radius * y)
}

fn mercator_tan(phi: F64) -> F64 { (pi / 4.0 + phi / 2.0).tan() }
