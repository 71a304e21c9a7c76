// What a projection is, and how one is set up.
//
// All three surfaces are treated as cones: a cylinder is one that doesn't taper, and a polar map is
// one that's flat. The usual formulas measure from the cone's apex, which runs off to infinity as
// the cone nears a cylinder and takes the answer's digits with it. These measure from the map's
// origin.
part of mapcoords

// What a projection keeps true. No flat map can keep all three.
pub type Preserves =
  | angles  // Small shapes look right.
  | areas
  | distances  // Only those along a meridian.

// What the globe is flattened onto. The map has no stretch along a standard parallel.
pub type Surface =
  | cylindrical(standard_parallel: F64)
  | conic(south_parallel: F64, north_parallel: F64)
  | polar(pole: Pole, standard_parallel: F64)

// Each surface has its own formulas for each thing that it can preserve.
type Kind =
  | mercator
  | equal_area_cylinder
  | equirectangular
  | conformal_cone
  | albers
  | equidistant_cone
  | stereographic
  | equal_area_polar
  | equidistant_polar

inline fn Kind.is_cylinder(self) -> Bool {
  self is :mercator | :equal_area_cylinder | :equirectangular
}

inline fn Kind.is_polar(self) -> Bool {
  self is :stereographic | :equal_area_polar | :equidistant_polar
}

pub table Pole | latitude: F64 {
  north        | 90.0
  south        | -90.0
}

pub type SetupError = bad_standard_parallel(F64) | bad_central_meridian(F64)

pub SetupError is Shown {
  fn text(self) -> Text {
    match self {
      :bad_standard_parallel(latitude) =>
        "this projection can't have a standard parallel at {latitude}"
      :bad_central_meridian(longitude) => "the central meridian {longitude} isn't from -360 to 360"
    }
  }
}

// Where Mercator's map becomes a square. Most maps stretch without limit toward a pole, and stop
// here.
pub const max_latitude = 85.0511287798066

// How far a conic or polar map reaches past the equator, away from its own pole.
pub const far_latitude = 60.0

pub type Projection {
  pub readonly preserves: Preserves,
  pub readonly surface: Surface,
  // The longitude that runs up the middle of the map, from -180 to 180.
  pub readonly central_meridian: F64,
  // The usable area is every place between these latitudes, including them.
  pub readonly south_limit: F64,
  pub readonly north_limit: F64,
  // A parallel's girth is the length on the map of one radian of it. This is the girth at y = 0.
  origin_girth: F64,
  // How much girth is lost for each meter north, which is also the angle between two meridians on
  // the map for each degree between them on the globe. It's 0 for a cylinder, and ±1 for a polar
  // map.
  taper: F64,
  // Only a polar map has one.
  scale_at_pole: F64 = 1.0,
  grid: Grid = no_grid,
}
  claim -90.0 <= @south_limit <= @north_limit <= 90.0
  claim -180.0 <= @central_meridian <= 180.0

pub Projection is Shown {
  fn text(self) -> Text {
    true_at = match @surface {
      :cylindrical(parallel) | :polar(_, parallel) => "{parallel.round_to(2)}"
      :conic(south, north) => "{south.round_to(2)} and {north.round_to(2)}"
    }

    name = usual_name(@surface, @preserves)
    side = if @surface is :polar(pole, _) { "{pole.name} " } else { "" }
    "{side}{name}, true at {true_at}, centered on {@central_meridian.round_to(2)}"
  }
}

// The kind that `with_kind` has to choose.
spec fn Projection.kind(self) -> Kind {
  opaque

  kinds = match @surface {
    :cylindrical(_) => (Kind.mercator, Kind.equal_area_cylinder, Kind.equirectangular)
    :conic(_, _) => (Kind.conformal_cone, Kind.albers, Kind.equidistant_cone)
    :polar(_, _) => (Kind.stereographic, Kind.equal_area_polar, Kind.equidistant_polar)
  }

  match @preserves {
    :angles => kinds.0
    :areas => kinds.1
    :distances => kinds.2
  }
}

// Calls `work` with this projection's kind. Each arm gets its own copy of `work`, in which the kind
// is a constant, so a loop there has only that kind's formulas.
inline fn Projection.with_kind(self, work: fn(Kind)) {
  match (@surface, @preserves) {
    (:cylindrical(_), :angles) => work(:mercator)
    (:cylindrical(_), :areas) => work(:equal_area_cylinder)
    (:cylindrical(_), :distances) => work(:equirectangular)
    (:conic(_, _), :angles) => work(:conformal_cone)
    (:conic(_, _), :areas) => work(:albers)
    (:conic(_, _), :distances) => work(:equidistant_cone)
    (:polar(_, _), :angles) => work(:stereographic)
    (:polar(_, _), :areas) => work(:equal_area_polar)
    (:polar(_, _), :distances) => work(:equidistant_polar)
  }
}

table usual_name(surface: Surface, preserves: Preserves) -> Str {
  :cylindrical(_) | :angles    => "Mercator"
  :cylindrical(_) | :areas     => "cylindrical equal-area"
  :cylindrical(_) | :distances => "equirectangular"
  :conic(_, _)    | :angles    => "Lambert conformal conic"
  :conic(_, _)    | :areas     => "Albers equal-area conic"
  :conic(_, _)    | :distances => "equidistant conic"
  :polar(_, _)    | :angles    => "polar stereographic"
  :polar(_, _)    | :areas     => "polar equal-area"
  :polar(_, _)    | :distances => "polar equidistant"
}

// It has these settings, though its central meridian may be given a whole turn away.
pub spec fn Projection.has_settings(
  self,
  preserves: Preserves,
  surface: Surface,
  central_meridian: F64,
) -> Bool {
  @preserves == preserves
    and identical(@surface, surface)
    and if central_meridian.abs() <= 180.0 {
      @central_meridian == central_meridian
    } else {
      any turn in [-360.0, 360.0] { @central_meridian == central_meridian + turn }
    }
}

// Returns the projection that most web maps use, which is EPSG:3857.
pub fn Projection.web_mercator() -> Projection {
  claim result.has_settings(:angles, :cylindrical(0.0), 0.0)

  cylinder(:angles, 0.0, 0.0)
}

// Returns a Mercator, cylindrical equal-area or equirectangular projection, for `:angles`, `:areas`
// or `:distances`. The equator is at y = 0. Only the equirectangular one reaches the poles.
pub fn Projection.cylindrical(
  preserves: Preserves,
  standard_parallel: F64 = 0.0,
  central_meridian: F64 = 0.0,
) -> Projection fails SetupError {
  claim succeeds == (standard_parallel.abs() <= max_latitude and central_meridian.abs() <= 360.0)
  claim if succeeds {
    result.has_settings(preserves, :cylindrical(standard_parallel), central_meridian)
  }

  check_parallel(standard_parallel, -max_latitude, max_latitude)
  cylinder(preserves, standard_parallel, checked_meridian(central_meridian))
}

fn cylinder(preserves: Preserves, standard_parallel: F64, central_meridian: F64) -> Projection {
  proved require -180.0 <= central_meridian <= 180.0

  claim result.has_settings(preserves, :cylindrical(standard_parallel), central_meridian)

  limit = if preserves == :distances { 90.0 } else { max_latitude }
  Projection {
    preserves,
    surface: :cylindrical(standard_parallel),
    central_meridian,
    south_limit: -limit,
    north_limit: limit,
    origin_girth: earth_radius * trig.cos(standard_parallel),
    taper: 0.0,
  }.with_grid()
}

// Returns a Lambert conformal, Albers equal-area or equidistant conic projection, for `:angles`,
// `:areas` or `:distances`. The equator crosses the central meridian at y = 0. The parallels may be
// equal, or in either order. Two that mirror each other make a cylinder, so that's what you get.
pub fn Projection.conic(
  preserves: Preserves,
  first_parallel: F64,
  second_parallel: F64,
  central_meridian: F64 = 0.0,
) -> Projection fails SetupError {
  spec low = min(first_parallel, second_parallel)
  spec high = max(first_parallel, second_parallel)
  spec is_mirrored = (low + high).abs() < 1e-15
  claim succeeds
    == (first_parallel.abs() <= max_latitude
      and second_parallel.abs() <= max_latitude
      and (is_mirrored or -far_latitude <= low or high <= far_latitude)
      and central_meridian.abs() <= 360.0)
  claim if succeeds {
    surface: Surface = if is_mirrored { :cylindrical(high) } else { :conic(low, high) }
    result.has_settings(preserves, surface, central_meridian)
  }

  check_parallel(first_parallel, -max_latitude, max_latitude)
  check_parallel(second_parallel, -max_latitude, max_latitude)
  (south, north) = (min(first_parallel, second_parallel), max(first_parallel, second_parallel))

  // A taper this small would be lost in rounding, and a smaller one could underflow.
  if (south + north).abs() < 1e-15 {
    return Projection.cylindrical(preserves, north, central_meridian)
  }

  (south_limit, north_limit) = if south + north > 0.0 {
    (-far_latitude, max_latitude)
  } else {
    (-max_latitude, far_latitude)
  }

  check_parallel(south, south_limit, north_limit)
  check_parallel(north, south_limit, north_limit)

  taper = cone_taper(preserves, south, north)
  girth = match preserves {
    :angles => trig.cos(south) * (taper * trig.isometric_latitude(south)).exp()
    :areas => (1.0 + trig.sin(south) * trig.sin(north)).sqrt()
    :distances => trig.cos(south) + taper * south.to_radians()
  }

  Projection {
    preserves,
    surface: :conic(south, north),
    central_meridian: checked_meridian(central_meridian),
    south_limit,
    north_limit,
    origin_girth: earth_radius * girth,
    taper,
  }.with_grid()
}

// The textbook's cone constant, rearranged so that it keeps its digits when the parallels are
// close.
fn cone_taper(preserves: Preserves, south: F64, north: F64) -> F64 {
  (middle, spread) = ((south + north) / 2.0, (north - south) / 2.0)
  if spread < 1e-15 { return trig.sin(middle) }
  match preserves {
    :angles => {
      ratio = trig.sin(spread) / trig.cos(middle)
      (ratio * trig.sin(middle) / trig.cos(spread)).atanh() / ratio.atanh()
    }
    :areas => trig.sin(middle) * trig.cos(spread)
    :distances => trig.sin(middle) * trig.sin(spread) / spread.to_radians()
  }
}

// Returns a stereographic, Lambert equal-area or equidistant polar projection, for `:angles`,
// `:areas` or `:distances`. The pole is at (0, 0), where there's no stretch. The central meridian
// runs down from the North Pole, or up from the South Pole.
pub fn Projection.polar(preserves: Preserves, pole: Pole, central_meridian: F64 = 0.0) -> Projection
    fails SetupError {
  claim succeeds == (central_meridian.abs() <= 360.0)
  claim if succeeds {
    result.has_settings(preserves, :polar(pole, pole.latitude), central_meridian)
  }

  plane(preserves, pole, pole.latitude, checked_meridian(central_meridian))
}

// Returns a stereographic projection that's scaled to have no stretch at a parallel that you
// choose.
pub fn Projection.stereographic(
  pole: Pole,
  standard_parallel: F64,
  central_meridian: F64 = 0.0,
) -> Projection fails SetupError {
  spec toward_pole = if pole == :north { standard_parallel } else { -standard_parallel }
  claim succeeds == (-far_latitude <= toward_pole <= 90.0 and central_meridian.abs() <= 360.0)
  claim if succeeds {
    result.has_settings(:angles, :polar(pole, standard_parallel), central_meridian)
  }

  meridian = checked_meridian(central_meridian)
  (south_limit, north_limit) = pole.limits()
  check_parallel(standard_parallel, south_limit, north_limit)
  plane(:angles, pole, standard_parallel, meridian)
}

// The southern and northern limits of a map around this pole.
fn Pole.limits(self) -> (F64, F64) {
  match self {
    :north => (-far_latitude, 90.0)
    :south => (-90.0, far_latitude)
  }
}

fn plane(
  preserves: Preserves,
  pole: Pole,
  standard_parallel: F64,
  central_meridian: F64,
) -> Projection {
  proved require -180.0 <= central_meridian <= 180.0

  claim result.has_settings(preserves, :polar(pole, standard_parallel), central_meridian)

  (south_limit, north_limit) = pole.limits()
  Projection {
    preserves,
    surface: :polar(pole, standard_parallel),
    central_meridian,
    south_limit,
    north_limit,
    origin_girth: 0.0,
    taper: pole.latitude / 90.0,
    scale_at_pole: pole_scale(pole, standard_parallel),
  }.with_grid()
}

// A polar map's scale at its pole.
inline fn pole_scale(pole: Pole, standard_parallel: F64) -> F64 {
  cosine = trig.cos((pole.latitude - standard_parallel) / 2.0)
  cosine * cosine
}

fn check_parallel(latitude: F64, south_limit: F64, north_limit: F64) {
  if not (south_limit <= latitude <= north_limit) {
    fail SetupError.bad_standard_parallel(latitude)
  }
}

fn checked_meridian(longitude: F64) -> F64 {
  if not is_longitude(longitude) { fail SetupError.bad_central_meridian(longitude) }
  wrap_longitude(longitude)
}

// The length on the map of one degree of the parallel at y = 0. Dividing last rounds it so that Web
// Mercator's edge is exactly EPSG:3857's, which other programs' positions lie on.
inline fn Projection.origin_degree(self) -> F64 { @origin_girth * pi / 180.0 }

inline fn Projection.girth_at(self, northing: F64) -> F64 {
  northing.mul_add(-@taper, @origin_girth)
}

// On a polar map, this is the latitude of its pole.
inline fn Projection.pole_latitude(self) -> F64 { 90.0 * @taper }

// A polar map is drawn from a globe that's this wide.
inline fn Projection.globe_diameter(self) -> F64 { 2.0 * earth_radius * @scale_at_pole }
