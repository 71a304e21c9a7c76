// From places to map positions.
part of mapcoords

// Item i of each list is about place i. A flagged place's x and y are NaN.
pub data Positions { xs: List<F64>, ys: List<F64>, flags: List<Flag> }
  where xs.size == flags.size and ys.size == flags.size

// Returns position i as (x, y), or none if it's flagged or the list is shorter.
pub fn Positions.get(self, i: Int) -> (F64, F64)? {
  if 0 <= i < @flags.size and @flags[i] == :usable { (@xs[i], @ys[i]) } else { none }
}

// Where the formulas put a usable place.
pub spec fn Projection.position_for(self, latitude: F64, longitude: F64) -> (F64, F64) {
  @position(@kind(), @northing(@kind(), latitude), @east_from_longitude(@kind(), longitude))
}

// Where `project` puts it, which is the nearest position to that in the square.
pub spec fn Projection.drawn_at(self, latitude: F64, longitude: F64) -> (F64, F64) {
  opaque

  ((x, y), edge) = (@position_for(latitude, longitude), @grid.half_side())
  (x.clamp(-edge, edge), y.clamp(-edge, edge))
}

// Each usable place has its own position, at its own index, and the others are flagged.
pub spec fn Projection.has_projected(
  self,
  latitudes: [F64],
  longitudes: [F64],
  xs: [F64],
  ys: [F64],
  flags: [Flag],
) -> Bool {
  @is_flagged_rightly(latitudes, longitudes, xs, ys, flags) and every i, flag in flags {
    if flag == :usable {
      (x, y) = @position_for(latitudes[i], longitudes[i])
      @grid.is_kept_inside(x, xs[i]) and @grid.is_kept_inside(y, ys[i])
    }
  }
}

// Returns where each place is on the map.
pub fn Projection.project(self, latitudes: [F64], longitudes: [F64]) -> Positions {
  require longitudes.size == latitudes.size

  claim @has_projected(latitudes, longitudes, result.xs, result.ys, result.flags)

  var xs = List.filled(latitudes.size, 0.0), ys = List.filled(latitudes.size, 0.0)
  var flags = List.filled(latitudes.size, Flag.usable)
  if latitudes.size <= short_list {
    @find_positions(latitudes, longitudes, edit xs, edit ys, edit flags)
  } else {
    @project_into(latitudes, longitudes, edit xs, edit ys, edit flags)
  }

  Positions { xs, ys, flags }
}

// Like `project`, but overwrites lists that you already have, which is faster.
pub fn Projection.project_into(
  self,
  latitudes: [F64],
  longitudes: [F64],
  edit xs: [F64],
  edit ys: [F64],
  edit flags: [Flag],
) {
  require longitudes.size == latitudes.size
  require xs.size == latitudes.size, ys.size == latitudes.size, flags.size == latitudes.size

  claim @has_projected(latitudes, longitudes, xs, ys, flags)

  if latitudes.size <= min_share_size {
    @find_positions(latitudes, longitudes, edit xs, edit ys, edit flags)
    return
  }

  size = conversion_share_size(latitudes.size)
  parallel.each_index(latitudes.size.ceil_div(size), share => {
    @find_positions(
      latitudes.chunk_up_to(share, size),
      longitudes.chunk_up_to(share, size),
      edit xs.chunk_up_to(share, size),
      edit ys.chunk_up_to(share, size),
      edit flags.chunk_up_to(share, size),
    )
  })
}

simd fn Projection.find_positions(
  self,
  latitudes: [F64],
  longitudes: [F64],
  edit xs: [F64],
  edit ys: [F64],
  edit flags: [Flag],
) {
  require longitudes.size == latitudes.size
  require xs.size == latitudes.size, ys.size == latitudes.size, flags.size == latitudes.size

  claim @has_projected(latitudes, longitudes, xs, ys, flags)

  simd512.enable()
  @with_kind(kind => {
    for start in 0..flags.size by run_size {
      end = min(start + run_size, flags.size)
      @project_run(
        kind,
        latitudes[start..end],
        longitudes[start..end],
        edit xs[start..end],
        edit ys[start..end],
        edit flags[start..end],
      )
    }
  })
}

// The main loop. It works out a run's positions, flags its places, and keeps them in the square.
inline fn Projection.project_run(
  self,
  kind: Kind,
  latitudes: [F64],
  longitudes: [F64],
  edit xs: [F64],
  edit ys: [F64],
  edit flags: [Flag],
) {
  require longitudes.size == latitudes.size
  require xs.size == latitudes.size, ys.size == latitudes.size, flags.size == latitudes.size
  proved require kind == @kind()

  claim @has_projected(latitudes, longitudes, xs, ys, flags)

  fetch_ahead(latitudes)
  @stage_northings(kind, latitudes, edit ys)

  fetch_ahead(longitudes)
  var usable = 0, beyond = 0
  for i, latitude in latitudes {
    invariant if usable == i {
      every j in 0..i { @is_usable(latitudes[j], longitudes[j]) }
    }

    invariant beyond >= 0
    invariant if beyond == 0 {
      every j in 0..i {
        not @is_usable(latitudes[j], longitudes[j]) or @grid.has(xs[j], ys[j])
      }
    }

    northing = @staged_northing(kind, latitude, ys[i])
    (xs[i], ys[i]) = @position(kind, northing, @east_from_longitude(kind, longitudes[i]))
    is_usable = @is_usable(latitude, longitudes[i])
    usable += if is_usable { 1 } else { 0 }
    beyond += if is_usable & (not @grid.has(xs[i], ys[i])) { 1 } else { 0 }
  }

  spec found_xs = xs
  spec found_ys = ys
  prove every i, latitude in latitudes {
    identical((found_xs[i], found_ys[i]), @position_for(latitude, longitudes[i]))
  }

  if usable == flags.size {
    mark_usable(edit flags)
  } else {
    @flag_places(latitudes, longitudes, edit xs, edit ys, edit flags)
  }

  if beyond > 0 { @grid.keep_all_inside(edit xs, edit ys, flags) }
  prove every i, flag in flags {
    if flag == :usable {
      @grid.is_kept_inside(found_xs[i], xs[i]) and @grid.is_kept_inside(found_ys[i], ys[i])
    }
  }
}

// Returns how many degrees east of the central meridian a longitude is drawn, from -180 to 180.
inline fn Projection.east_from_longitude(self, kind: Kind, longitude: F64) -> F64 {
  east = longitude - @central_meridian

  // A polar map has no cut.
  if kind.is_polar() { wrap_longitude(east) } else { wrap_beyond_cut(east) }
}

// The law about the cut, in proved.stet, can't see `east_from_longitude` or a map's kind.
internal proof fn equally_far_east_is_drawn_alike(map: Projection, latitude: F64, a: F64, b: F64) {
  claim map.kind().is_polar() == (map.surface is :polar(_, _))
  claim if identical(
    map.east_from_longitude(map.kind(), a),
    map.east_from_longitude(map.kind(), b),
  ) {
    identical(map.drawn_at(latitude, a), map.drawn_at(latitude, b))
  }
}

// Returns the position of a place that's so many degrees east of the central meridian.
inline fn Projection.position(self, kind: Kind, northing: F64, east: F64) -> (F64, F64) {
  if kind.is_cylinder() { return (@origin_degree() * east, northing) }

  // The parallel is an arc. A chord of it leans by half of the angle that the arc turns through.
  lean = 0.5 * @taper * east
  sine = trig.sin(lean)
  chord = 2.0 / @taper * @girth_at(northing) * sine
  (chord * trig.cos(lean), chord.mul_add(sine, northing))
}
