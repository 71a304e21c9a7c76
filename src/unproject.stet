// From map positions back to places.
part of mapcoords

// Converting a usable place to the map and back moves it by at most this many meters.
pub const round_trip_tolerance = 1e-6

// Rounding can put a position that's on the map's edge just beyond it. One that's within this many
// degrees, which is about 0.01 mm, counts as being on the edge.
const edge_slack = 1e-10

// Item i of each list is about position i. A flagged position's latitude and longitude are NaN.
pub data Places { latitudes: List<F64>, longitudes: List<F64>, flags: List<Flag> }
  where latitudes.size == flags.size and longitudes.size == flags.size

// Returns place i as (latitude, longitude), or none if it's flagged or the list is shorter.
pub fn Places.get(self, i: Int) -> (F64, F64)? {
  if 0 <= i < @flags.size and @flags[i] == :usable { (@latitudes[i], @longitudes[i]) } else { none }
}

// The latitude of the parallel that passes through a position, which `find_latitudes` is proved to
// find. For a position that's off the map, it's beyond a limit, or NaN.
spec fn Projection.latitude_for(self, kind: Kind, x: F64, y: F64) -> F64 {
  opaque

  (squared, diameter) = (length_squared(x, y), @globe_diameter())
  twice_area = @twice_band_area(x, y)
  match kind {
    :mercator => trig.latitude_of_isometric(1.0 / @origin_girth * y)
    :equal_area_cylinder => trig.asin(@origin_girth / (earth_radius * earth_radius) * y)
    :equirectangular => (1.0 / meters_per_degree) * y
    :conformal_cone => {
      logarithm =
        trig.ln_ratio(@girth_squared(x, y), @origin_girth * @origin_girth, -@taper * twice_area)
      trig.latitude_of_isometric(-0.5 / @taper * logarithm)
    }
    :albers => trig.asin(0.5 / (earth_radius * earth_radius) * twice_area)
    :equidistant_cone =>
      twice_area / (meters_per_degree * (@origin_girth + @girth_squared(x, y).sqrt()))
    :stereographic => @pole_latitude() - 2.0 * @taper * trig.atan_ratio(squared.sqrt(), diameter)
    :equal_area_polar => {
      half = trig.atan_ratio(squared.sqrt(), (diameter * diameter - squared).sqrt())
      @pole_latitude() - 2.0 * @taper * half
    }
    :equidistant_polar => @pole_latitude() - @taper / meters_per_degree * squared.sqrt()
  }
}

// This is `east_from_position` for claims. It keeps the arctangent's polynomial out of the proofs
// that don't need it.
spec fn Projection.east_for_position(self, kind: Kind, x: F64, y: F64) -> F64 {
  opaque

  @east_from_position(kind, x, y)
}

// The rule for a position's flag, which the vector code is proved to follow.
pub spec fn Projection.flag_at(self, x: F64, y: F64) -> Flag {
  if not (x.is_finite() and y.is_finite()) { return :invalid }
  is_on_map = @south_limit - 1e-10 <= @latitude_for(@kind(), x, y) <= @north_limit + 1e-10
    and @east_for_position(@kind(), x, y).abs() <= 180.0 + 1e-10
  if is_on_map { :usable } else { :outside }
}

// The latitude and longitude at a usable position.
pub spec fn Projection.place_for(self, x: F64, y: F64) -> (F64, F64) {
  latitude = @latitude_for(@kind(), x, y).clamp(@south_limit, @north_limit)
  east = @east_for_position(@kind(), x, y).clamp(-180.0, 180.0)
  (latitude, wrap_longitude(@central_meridian + east))
}

// A position has its own flag. It has its own place if it's usable, which is in the usable area,
// and otherwise NaNs.
pub spec fn Projection.is_answer_at(
  self,
  x: F64,
  y: F64,
  latitude: F64,
  longitude: F64,
  flag: Flag,
) -> Bool {
  opaque

  flag == @flag_at(x, y)
    and if flag == :usable {
      identical((latitude, longitude), @place_for(x, y))
        and @south_limit <= latitude <= @north_limit
        and -180.0 <= longitude <= 180.0
    } else {
      latitude.is_nan() and longitude.is_nan()
    }
}

// Each position has its own answer, at its own index.
pub spec fn Projection.has_unprojected(
  self,
  xs: [F64],
  ys: [F64],
  latitudes: [F64],
  longitudes: [F64],
  flags: [Flag],
) -> Bool {
  size = flags.size
  xs.size == size
    and ys.size == size
    and latitudes.size == size
    and longitudes.size == size
    and every i in 0..size {
      @is_answer_at(xs[i], ys[i], latitudes[i], longitudes[i], flags[i])
    }
}

// Returns the place at each position, with a longitude from -180 to 180. A position that no usable
// place maps to is flagged as outside.
pub fn Projection.unproject(self, xs: [F64], ys: [F64]) -> Places {
  require ys.size == xs.size

  claim @has_unprojected(xs, ys, result.latitudes, result.longitudes, result.flags)

  var latitudes = List.filled(xs.size, 0.0), longitudes = List.filled(xs.size, 0.0)
  var flags = List.filled(xs.size, Flag.usable)
  if xs.size <= short_list {
    @find_places(xs, ys, edit latitudes, edit longitudes, edit flags)
  } else {
    @unproject_into(xs, ys, edit latitudes, edit longitudes, edit flags)
  }

  Places { latitudes, longitudes, flags }
}

// Like `unproject`, but overwrites lists that you already have, which is faster.
pub fn Projection.unproject_into(
  self,
  xs: [F64],
  ys: [F64],
  edit latitudes: [F64],
  edit longitudes: [F64],
  edit flags: [Flag],
) {
  require ys.size == xs.size
  require latitudes.size == xs.size, longitudes.size == xs.size, flags.size == xs.size

  claim @has_unprojected(xs, ys, latitudes, longitudes, flags)

  if xs.size <= min_share_size {
    @find_places(xs, ys, edit latitudes, edit longitudes, edit flags)
    return
  }

  size = conversion_share_size(xs.size)
  parallel.each_index(xs.size.ceil_div(size), share => {
    @find_places(
      xs.chunk_up_to(share, size),
      ys.chunk_up_to(share, size),
      edit latitudes.chunk_up_to(share, size),
      edit longitudes.chunk_up_to(share, size),
      edit flags.chunk_up_to(share, size),
    )
  })
}

simd fn Projection.find_places(
  self,
  xs: [F64],
  ys: [F64],
  edit latitudes: [F64],
  edit longitudes: [F64],
  edit flags: [Flag],
) {
  require ys.size == xs.size
  require latitudes.size == xs.size, longitudes.size == xs.size, flags.size == xs.size

  claim @has_unprojected(xs, ys, latitudes, longitudes, flags)

  simd512.enable()
  @with_kind(kind => {
    for start in 0..flags.size by run_size {
      invariant @has_unprojected(
        xs[..min(start, flags.size)],
        ys[..min(start, flags.size)],
        latitudes[..min(start, flags.size)],
        longitudes[..min(start, flags.size)],
        flags[..min(start, flags.size)],
      )

      end = min(start + run_size, flags.size)
      @unproject_run(
        kind,
        xs[start..end],
        ys[start..end],
        edit latitudes[start..end],
        edit longitudes[start..end],
        edit flags[start..end],
      )
    }
  })
}

inline fn Projection.unproject_run(
  self,
  kind: Kind,
  xs: [F64],
  ys: [F64],
  edit latitudes: [F64],
  edit longitudes: [F64],
  edit flags: [Flag],
) {
  require ys.size == xs.size
  require latitudes.size == xs.size, longitudes.size == xs.size, flags.size == xs.size
  proved require kind == @kind()

  claim @has_unprojected(xs, ys, latitudes, longitudes, flags)

  fetch_ahead(xs)
  @find_latitudes(kind, xs, ys, edit latitudes)

  // Most runs have nothing to flag, and nothing that's in the slack.
  fetch_ahead(ys)
  var inside = 0
  for i, x in xs {
    invariant inside <= i
    invariant if inside == i {
      every j in 0..i {
        @is_inside(latitudes[j], longitudes[j]) and is_position(xs[j], ys[j])
      }
    }

    longitudes[i] = @east_from_position(kind, x, ys[i])
    inside += if @is_inside(latitudes[i], longitudes[i]) & is_position(x, ys[i]) { 1 } else { 0 }
  }

  if inside == flags.size {
    prove every i, x in xs {
      @is_answer_at(
        x,
        ys[i],
        latitudes[i],
        wrap_longitude(@central_meridian + longitudes[i]),
        :usable,
      )
    } by {
      inside_needs_no_slack(self, x, ys[i], latitudes[i], longitudes[i])
    }

    for edit longitude in longitudes { longitude = wrap_longitude(@central_meridian + longitude) }
    mark_usable(edit flags)
  } else {
    @flag_positions(xs, ys, edit latitudes, edit longitudes, edit flags)
  }
}

// The fast path gives what `flag_positions` would.
proof fn inside_needs_no_slack(map: Projection, x: F64, y: F64, latitude: F64, east: F64) {
  require identical(latitude, map.latitude_for(map.kind(), x, y))
  require identical(east, map.east_for_position(map.kind(), x, y))
  require is_position(x, y), map.is_inside(latitude, east)

  claim map.is_answer_at(x, y, latitude, wrap_longitude(map.central_meridian + east), :usable)

  // These spare the prover its longer search.
  slack_only_widens(map, latitude, east)
  prove identical(
    map.settle(x, y, latitude, east),
    (latitude, wrap_longitude(map.central_meridian + east), Flag.usable),
  )
}

proof fn slack_only_widens(map: Projection, latitude: F64, east: F64) {
  require map.is_inside(latitude, east)

  claim map.is_on_map(latitude, east)
}

// Returns how many degrees east of the central meridian a position is. That's past ±180 for one
// that's beside a cylinder's map, or in the gap where a cone was cut open.
inline fn Projection.east_from_position(self, kind: Kind, x: F64, y: F64) -> F64 {
  if kind.is_cylinder() { return 1.0 / @origin_degree() * x }
  1.0 / @taper * trig.atan2(@taper * x, @girth_at(y))
}

// A formula that takes many steps is split into several loops, which keep more vectors in flight.
inline fn Projection.find_latitudes(self, kind: Kind, xs: [F64], ys: [F64], edit latitudes: [F64]) {
  require ys.size == xs.size, latitudes.size == xs.size

  claim every i, x in xs { identical(latitudes[i], @latitude_for(kind, x, ys[i])) }

  match kind {
    :mercator => {
      for i, y in ys { latitudes[i] = trig.growth(1.0 / @origin_girth * y) }
      for edit latitude in latitudes { latitude = trig.latitude_of_growth(latitude) }
    }
    :equal_area_cylinder => {
      per_meter = @origin_girth / (earth_radius * earth_radius)
      for i, y in ys { latitudes[i] = trig.asin(per_meter * y) }
    }
    :equirectangular => for i, y in ys { latitudes[i] = (1.0 / meters_per_degree) * y }
    :conformal_cone => {
      (origin_squared, per_logarithm) = (@origin_girth * @origin_girth, -0.5 / @taper)
      for i, x in xs {
        difference = -@taper * @twice_band_area(x, ys[i])
        latitudes[i] = trig.ln_ratio(@girth_squared(x, ys[i]), origin_squared, difference)
      }

      for edit latitude in latitudes { latitude = trig.growth(per_logarithm * latitude) }
      for edit latitude in latitudes { latitude = trig.latitude_of_growth(latitude) }
    }
    :albers => for i, x in xs {
      latitudes[i] = trig.asin(0.5 / (earth_radius * earth_radius) * @twice_band_area(x, ys[i]))
    }
    :equidistant_cone => for i, x in xs {
      girths = @origin_girth + @girth_squared(x, ys[i]).sqrt()
      latitudes[i] = @twice_band_area(x, ys[i]) / (meters_per_degree * girths)
    }
    :stereographic => for i, x in xs {
      half = trig.atan_ratio(length_squared(x, ys[i]).sqrt(), @globe_diameter())
      latitudes[i] = @pole_latitude() - 2.0 * @taper * half
    }
    :equal_area_polar => for i, x in xs {
      (squared, diameter) = (length_squared(x, ys[i]), @globe_diameter())
      half = trig.atan_ratio(squared.sqrt(), (diameter * diameter - squared).sqrt())
      latitudes[i] = @pole_latitude() - 2.0 * @taper * half
    }
    :equidistant_polar => for i, x in xs {
      latitudes[i] = @pole_latitude() - @taper / meters_per_degree * length_squared(x, ys[i]).sqrt()
    }
  }
}

// The square of the girth of the parallel that passes through (x, y).
inline fn Projection.girth_squared(self, x: F64, y: F64) -> F64 {
  length_squared(@taper * x, @girth_at(y))
}

// Twice the map's area between the equator and the parallel through (x, y), for one radian of
// longitude. It's negative to the south.
inline fn Projection.twice_band_area(self, x: F64, y: F64) -> F64 {
  length_squared(x, y).mul_add(-@taper, 2.0 * @origin_girth * y)
}

inline fn length_squared(x: F64, y: F64) -> F64 { x.mul_add(x, y * y) }

inline fn Projection.is_inside(self, latitude: F64, east: F64) -> Bool {
  (@south_limit <= latitude) & (latitude <= @north_limit) & (east.abs() <= 180.0)
}

// Like `is_inside`, with the slack. This is false for a NaN, which is what the formulas make of a
// NaN or of a square that overflows.
inline fn Projection.is_on_map(self, latitude: F64, east: F64) -> Bool {
  is_between_limits =
    (@south_limit - edge_slack <= latitude) & (latitude <= @north_limit + edge_slack)
  is_between_limits & (east.abs() <= 180.0 + edge_slack)
}

// Sets each position's flag, and blanks the places of those that aren't usable. It takes back the
// others' slack, so that each can be projected again, and turns `longitudes` from degrees east of
// the central meridian into degrees east of Greenwich.
simd fn Projection.flag_positions(
  self,
  xs: [F64],
  ys: [F64],
  edit latitudes: [F64],
  edit longitudes: [F64],
  edit flags: [Flag],
) {
  require xs.size == flags.size, ys.size == flags.size
  require latitudes.size == flags.size, longitudes.size == flags.size
  proved require every i, x in xs {
    identical(latitudes[i], @latitude_for(@kind(), x, ys[i]))
      and identical(longitudes[i], @east_for_position(@kind(), x, ys[i]))
  }

  claim @has_unprojected(xs, ys, latitudes, longitudes, flags)

  simd512.enable()
  for i in 0..flags.size {
    (latitudes[i], longitudes[i], flags[i]) = @settle(xs[i], ys[i], latitudes[i], longitudes[i])
  }
}

// Returns a position's latitude, longitude and flag, given what the formulas made of it.
inline fn Projection.settle(self, x: F64, y: F64, latitude: F64, east: F64) -> (F64, F64, Flag) {
  proved require identical(latitude, @latitude_for(@kind(), x, y))
  proved require identical(east, @east_for_position(@kind(), x, y))

  claim @is_answer_at(x, y, result.0, result.1, result.2)

  is_finite = is_position(x, y)
  is_usable = is_finite & @is_on_map(latitude, east)
  within_limits = latitude.clamp(@south_limit, @north_limit)
  longitude = wrap_longitude(@central_meridian + east.clamp(-180.0, 180.0))

  // These spare the prover its longer search.
  prove is_finite == (x.is_finite() and y.is_finite())
  prove flag_of(is_usable, is_finite) == @flag_at(x, y)
  prove if is_usable { -180.0 <= longitude <= 180.0 }
  (
    if is_usable { within_limits } else { F64.nan() },
    if is_usable { longitude } else { F64.nan() },
    flag_of(is_usable, is_finite),
  )
}
