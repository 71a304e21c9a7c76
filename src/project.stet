// From places to map positions.
part of mapcoords

// Item i of each list is about place i. A flagged place's x and y are NaN.
pub data Positions { xs: List<F64>, ys: List<F64>, flags: List<Flag> }
  where xs.size == flags.size and ys.size == flags.size

// Returns position i as (x, y), or none if it's flagged or the list is shorter.
pub fn Positions.get(self, i: Int) -> (F64, F64)? {
  if 0 <= i < @flags.size and @flags[i] == :usable { (@xs[i], @ys[i]) } else { none }
}

// Returns where each place is on the map.
pub fn Projection.project(self, latitudes: [F64], longitudes: [F64]) -> Positions {
  require longitudes.size == latitudes.size

  var xs = List.filled(latitudes.size, 0.0), ys = List.filled(latitudes.size, 0.0)
  var flags = List.filled(latitudes.size, Flag.usable)
  @project_into(latitudes, longitudes, edit xs, edit ys, edit flags)
  Positions { xs, ys, flags }
}

// Like `project`, but overwrites lists that you already have, which is faster.
pub fn Projection.project_into(
  self,
  latitudes: [F64],
  longitudes: [F64],
  edit xs: [F64],
  edit ys: [F64],
  edit flags: [Flag],
) {
  require longitudes.size == latitudes.size
  require xs.size == latitudes.size, ys.size == latitudes.size, flags.size == latitudes.size

  parallel.each_index(block_count(latitudes.size), block => {
    @project_block(
      latitudes.chunk_up_to(block, block_size),
      longitudes.chunk_up_to(block, block_size),
      edit xs.chunk_up_to(block, block_size),
      edit ys.chunk_up_to(block, block_size),
      edit flags.chunk_up_to(block, block_size),
    )
  })
}

fn Projection.project_block(
  self,
  latitudes: [F64],
  longitudes: [F64],
  edit xs: [F64],
  edit ys: [F64],
  edit flags: [Flag],
) {
  require longitudes.size == latitudes.size
  require xs.size == latitudes.size, ys.size == latitudes.size, flags.size == latitudes.size

  is_all_usable = @flag_places(latitudes, longitudes, edit flags)
  @find_northings(latitudes, edit ys)
  @spread_along_parallels(longitudes, edit xs)
  if not is_all_usable {
    blank_flagged(flags, edit xs)
    blank_flagged(flags, edit ys)
  }
}

// A latitude's northing is the y at which its parallel crosses the central meridian.
simd fn Projection.find_northings(self, latitudes: [F64], edit northings: [F64]) {
  require northings.size == latitudes.size

  simd512.enable()
  match @preserves {
    :angles => for i, latitude in latitudes {
      northings[i] = @origin_girth * trig.isometric_latitude(latitude)
    }
    :areas => {
      height = earth_radius * (earth_radius / @origin_girth)
      for i, latitude in latitudes { northings[i] = height * trig.sin(latitude) }
    }
    :distances => for i, latitude in latitudes { northings[i] = meters_per_degree * latitude }
  }
}

// Moves each place along its parallel, from the central meridian to its own.
simd fn Projection.spread_along_parallels(self, longitudes: [F64], edit xs: [F64]) {
  require xs.size == longitudes.size

  simd512.enable()
  for i, longitude in longitudes {
    xs[i] = @origin_degree() * wrap_longitude(longitude - @central_meridian)
  }
}
