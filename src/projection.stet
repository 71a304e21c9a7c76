// What a projection is, and how one is set up.
part of mapcoords

// What a projection keeps true. No flat map can keep all three.
pub type Preserves =
  | angles  // Small shapes look right.
  | areas
  | distances  // Only those along a meridian.

// What the globe is flattened onto. The map has no stretch along a standard parallel.
pub type Surface = cylindrical(standard_parallel: F64)

pub type SetupError = bad_standard_parallel(F64) | bad_central_meridian(F64)

pub SetupError is Shown {
  fn text(self) -> Text {
    match self {
      :bad_standard_parallel(latitude) =>
        "this projection can't have a standard parallel at {latitude}"
      :bad_central_meridian(longitude) => "the central meridian {longitude} isn't from -360 to 360"
    }
  }
}

// Where Mercator's map becomes a square. Most maps stretch without limit toward a pole, and stop
// here.
pub const max_latitude = 85.0511287798066

pub type Projection {
  pub readonly preserves: Preserves,
  pub readonly surface: Surface,
  // The longitude that runs up the middle of the map, from -180 to 180.
  pub readonly central_meridian: F64,
  // The usable area is every place between these latitudes, including them.
  pub readonly south_limit: F64,
  pub readonly north_limit: F64,
  // A parallel's girth is the length on the map of one radian of it. This is the girth at y = 0.
  origin_girth: F64,
}

// Returns the projection that most web maps use, which is EPSG:3857.
pub fn Projection.web_mercator() -> Projection { cylinder(:angles, 0.0, 0.0) }

// Returns a Mercator, cylindrical equal-area or equirectangular projection, for `:angles`, `:areas`
// or `:distances`. The equator is at y = 0. Only the equirectangular one reaches the poles.
pub fn Projection.cylindrical(
  preserves: Preserves,
  standard_parallel: F64 = 0.0,
  central_meridian: F64 = 0.0,
) -> Projection fails SetupError {
  check_parallel(standard_parallel, -max_latitude, max_latitude)
  cylinder(preserves, standard_parallel, checked_meridian(central_meridian))
}

fn cylinder(preserves: Preserves, standard_parallel: F64, central_meridian: F64) -> Projection {
  limit = if preserves == :distances { 90.0 } else { max_latitude }
  Projection {
    preserves,
    surface: :cylindrical(standard_parallel),
    central_meridian,
    south_limit: -limit,
    north_limit: limit,
    origin_girth: earth_radius * trig.cos(standard_parallel),
  }
}

fn check_parallel(latitude: F64, south_limit: F64, north_limit: F64) {
  if not (south_limit <= latitude <= north_limit) {
    fail SetupError.bad_standard_parallel(latitude)
  }
}

fn checked_meridian(longitude: F64) -> F64 {
  if not is_longitude(longitude) { fail SetupError.bad_central_meridian(longitude) }
  wrap_longitude(longitude)
}

// Brings a longitude from -540 to 540 into the range from -180 to 180, and leaves both ends alone.
inline fn wrap_longitude(longitude: F64) -> F64 {
  longitude + if longitude > 180.0 { -360.0 } else if longitude < -180.0 { 360.0 } else { 0.0 }
}

// The length on the map of one degree of the parallel at y = 0.
inline fn Projection.origin_degree(self) -> F64 { @origin_girth * (pi / 180.0) }
