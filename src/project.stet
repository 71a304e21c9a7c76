// From places to map positions.
part of mapcoords

// Item i of each list is about place i. A flagged place's x and y are NaN.
pub data Positions { xs: List<F64>, ys: List<F64>, flags: List<Flag> }
  where xs.size == flags.size and ys.size == flags.size

// Returns position i as (x, y), or none if it's flagged or the list is shorter.
pub fn Positions.get(self, i: Int) -> (F64, F64)? {
  if 0 <= i < @flags.size and @flags[i] == :usable { (@xs[i], @ys[i]) } else { none }
}

// Where the formulas put a usable place.
pub spec fn Projection.position_for(self, latitude: F64, longitude: F64) -> (F64, F64) {
  @position(@kind(), @northing(@kind(), latitude), @east_from_longitude(@kind(), longitude))
}

// Where `project` puts it, which is the nearest position to that in the square.
pub spec fn Projection.drawn_at(self, latitude: F64, longitude: F64) -> (F64, F64) {
  opaque

  ((x, y), edge) = (@position_for(latitude, longitude), @grid.half_side())
  (x.clamp(-edge, edge), y.clamp(-edge, edge))
}

// Each usable place has its own position, at its own index, and the others are flagged.
pub spec fn Projection.has_projected(
  self,
  latitudes: [F64],
  longitudes: [F64],
  xs: [F64],
  ys: [F64],
  flags: [Flag],
) -> Bool {
  @is_flagged_rightly(latitudes, longitudes, xs, ys, flags) and every i, flag in flags {
    if flag == :usable {
      (x, y) = @position_for(latitudes[i], longitudes[i])
      @grid.is_kept_inside(x, xs[i]) and @grid.is_kept_inside(y, ys[i])
    }
  }
}

// Returns where each place is on the map.
pub fn Projection.project(self, latitudes: [F64], longitudes: [F64]) -> Positions {
  require longitudes.size == latitudes.size

  claim @has_projected(latitudes, longitudes, result.xs, result.ys, result.flags)

  var xs = List.filled(latitudes.size, 0.0), ys = List.filled(latitudes.size, 0.0)
  var flags = List.filled(latitudes.size, Flag.usable)
  if latitudes.size <= short_list {
    @find_positions(latitudes, longitudes, edit xs, edit ys, edit flags)
  } else {
    @project_into(latitudes, longitudes, edit xs, edit ys, edit flags)
  }

  Positions { xs, ys, flags }
}

// Like `project`, but overwrites lists that you already have, which is faster.
pub fn Projection.project_into(
  self,
  latitudes: [F64],
  longitudes: [F64],
  edit xs: [F64],
  edit ys: [F64],
  edit flags: [Flag],
) {
  require longitudes.size == latitudes.size
  require xs.size == latitudes.size, ys.size == latitudes.size, flags.size == latitudes.size

  claim @has_projected(latitudes, longitudes, xs, ys, flags)

  if latitudes.size <= min_share_size {
    @find_positions(latitudes, longitudes, edit xs, edit ys, edit flags)
    return
  }

  size = conversion_share_size(latitudes.size)
  parallel.each_index(latitudes.size.ceil_div(size), share => {
    @find_positions(
      latitudes.chunk_up_to(share, size),
      longitudes.chunk_up_to(share, size),
      edit xs.chunk_up_to(share, size),
      edit ys.chunk_up_to(share, size),
      edit flags.chunk_up_to(share, size),
    )
  })
}

simd fn Projection.find_positions(
  self,
  latitudes: [F64],
  longitudes: [F64],
  edit xs: [F64],
  edit ys: [F64],
  edit flags: [Flag],
) {
  require longitudes.size == latitudes.size
  require xs.size == latitudes.size, ys.size == latitudes.size, flags.size == latitudes.size

  claim @has_projected(latitudes, longitudes, xs, ys, flags)

  simd512.enable()
  @with_kind(kind => {
    @convert_places(
      kind,
      latitudes,
      longitudes,
      edit xs,
      edit ys,
      edit flags,
      is_for_positions: true,
      formula: (_, longitude, northing) => @position(
        kind,
        northing,
        @east_from_longitude(kind, longitude),
      ),
    )
  })
}

// Returns how many degrees east of the central meridian a longitude is drawn, from -180 to 180.
inline fn Projection.east_from_longitude(self, kind: Kind, longitude: F64) -> F64 {
  east = longitude - @central_meridian

  // A polar map has no cut.
  if kind.is_polar() { wrap_longitude(east) } else { wrap_beyond_cut(east) }
}

// The law about the cut, in proved.stet, can't see `east_from_longitude` or a map's kind.
internal proof fn equally_far_east_is_drawn_alike(map: Projection, latitude: F64, a: F64, b: F64) {
  claim map.kind().is_polar() == (map.surface is :polar(_, _))
  claim if identical(
    map.east_from_longitude(map.kind(), a),
    map.east_from_longitude(map.kind(), b),
  ) {
    identical(map.drawn_at(latitude, a), map.drawn_at(latitude, b))
  }
}

// Returns the position of a place that's so many degrees east of the central meridian.
inline fn Projection.position(self, kind: Kind, northing: F64, east: F64) -> (F64, F64) {
  if kind.is_cylinder() { return (@origin_degree() * east, northing) }

  // The parallel is an arc. A chord of it leans by half of the angle that the arc turns through.
  lean = 0.5 * @taper * east
  sine = trig.sin(lean)
  chord = 2.0 / @taper * @girth_at(northing) * sine
  (chord * trig.cos(lean), chord.mul_add(sine, northing))
}

// A latitude's northing is the y at which its parallel crosses the central meridian.
inline fn Projection.northing(self, kind: Kind, latitude: F64) -> F64 {
  match kind {
    :mercator => @origin_girth * trig.isometric_latitude(latitude)
    :equal_area_cylinder => earth_radius * (earth_radius / @origin_girth) * trig.sin(latitude)
    :equirectangular | :equidistant_cone => meters_per_degree * latitude
    :conformal_cone => @conformal_northing(trig.isometric_latitude(latitude))
    :albers => {
      // The band from the equator to here is a trapezoid, with the area that it has on the globe.
      twice_area = 2.0 * earth_radius * earth_radius * trig.sin(latitude)
      girth = twice_area.mul_add(-@taper, @origin_girth * @origin_girth).sqrt()
      twice_area / (@origin_girth + girth)
    }
    :stereographic => {
      half = 0.5 * (latitude - @pole_latitude())
      @globe_diameter() * trig.sin(half) / trig.cos(half)
    }
    :equal_area_polar => @globe_diameter() * trig.sin(0.5 * (latitude - @pole_latitude()))
    :equidistant_polar => meters_per_degree * (latitude - @pole_latitude())
  }
}

inline fn Projection.conformal_northing(self, isometric: F64) -> F64 {
  apex = @origin_girth / @taper
  -apex * trig.exp_minus_one(-@taper * isometric)
}
