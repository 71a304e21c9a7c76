// From places to map positions.
part of mapcoords

// Item i of each list is about place i. A flagged place's x and y are NaN.
pub data Positions { xs: List<F64>, ys: List<F64>, flags: List<Flag> }
  where xs.size == flags.size and ys.size == flags.size

// Returns position i as (x, y), or none if it's flagged or the list is shorter.
pub fn Positions.get(self, i: Int) -> (F64, F64)? {
  if 0 <= i < @flags.size and @flags[i] == :usable { (@xs[i], @ys[i]) } else { none }
}

// Returns where each place is on the map.
pub fn Projection.project(self, latitudes: [F64], longitudes: [F64]) -> Positions {
  require longitudes.size == latitudes.size

  claim @is_flagged_rightly(latitudes, longitudes, result.xs, result.ys, result.flags)

  var xs = List.filled(latitudes.size, 0.0), ys = List.filled(latitudes.size, 0.0)
  var flags = List.filled(latitudes.size, Flag.usable)
  @project_into(latitudes, longitudes, edit xs, edit ys, edit flags)
  Positions { xs, ys, flags }
}

// Like `project`, but overwrites lists that you already have, which is faster.
pub fn Projection.project_into(
  self,
  latitudes: [F64],
  longitudes: [F64],
  edit xs: [F64],
  edit ys: [F64],
  edit flags: [Flag],
) {
  require longitudes.size == latitudes.size
  require xs.size == latitudes.size, ys.size == latitudes.size, flags.size == latitudes.size

  claim @is_flagged_rightly(latitudes, longitudes, xs, ys, flags)

  parallel.each_index(block_count(latitudes.size), block => {
    @project_block(
      latitudes.chunk_up_to(block, block_size),
      longitudes.chunk_up_to(block, block_size),
      edit xs.chunk_up_to(block, block_size),
      edit ys.chunk_up_to(block, block_size),
      edit flags.chunk_up_to(block, block_size),
    )
  })
}

fn Projection.project_block(
  self,
  latitudes: [F64],
  longitudes: [F64],
  edit xs: [F64],
  edit ys: [F64],
  edit flags: [Flag],
) {
  require longitudes.size == latitudes.size
  require xs.size == latitudes.size, ys.size == latitudes.size, flags.size == latitudes.size

  claim @is_flagged_rightly(latitudes, longitudes, xs, ys, flags)

  is_all_usable = @flag_places(latitudes, longitudes, edit flags)
  @find_northings(latitudes, edit ys)
  @spread_along_parallels(longitudes, edit xs, edit ys)
  if not is_all_usable {
    blank_flagged(flags, edit xs)
    blank_flagged(flags, edit ys)
  }
}

// A latitude's northing is the y at which its parallel crosses the central meridian.
fn Projection.find_northings(self, latitudes: [F64], edit northings: [F64]) {
  require northings.size == latitudes.size

  match @surface {
    :cylindrical(_) => @cylinder_northings(latitudes, edit northings)
    :conic(_, _) => @cone_northings(latitudes, edit northings)
    :polar(pole, parallel) => @polar_northings(pole, parallel, latitudes, edit northings)
  }
}

simd fn Projection.cylinder_northings(self, latitudes: [F64], edit northings: [F64]) {
  require northings.size == latitudes.size

  simd512.enable()
  match @preserves {
    :angles => for i, latitude in latitudes {
      northings[i] = @origin_girth * trig.isometric_latitude(latitude)
    }
    :areas => {
      height = earth_radius * (earth_radius / @origin_girth)
      for i, latitude in latitudes { northings[i] = height * trig.sin(latitude) }
    }
    :distances => for i, latitude in latitudes { northings[i] = meters_per_degree * latitude }
  }
}

simd fn Projection.cone_northings(self, latitudes: [F64], edit northings: [F64]) {
  require northings.size == latitudes.size

  simd512.enable()
  match @preserves {
    :angles => {
      apex = @origin_girth / @taper
      for i, latitude in latitudes { northings[i] = trig.isometric_latitude(latitude) }
      for edit northing in northings { northing = -apex * trig.exp_minus_one(-@taper * northing) }
    }
    :areas => for i, latitude in latitudes {
      // The band from the equator to here is a trapezoid, with the area that it has on the globe.
      twice_area = 2.0 * earth_radius * earth_radius * trig.sin(latitude)
      girth = twice_area.mul_add(-@taper, @origin_girth * @origin_girth).sqrt()
      northings[i] = twice_area / (@origin_girth + girth)
    }
    :distances => for i, latitude in latitudes { northings[i] = meters_per_degree * latitude }
  }
}

simd fn Projection.polar_northings(
  self,
  pole: Pole,
  standard_parallel: F64,
  latitudes: [F64],
  edit northings: [F64],
) {
  require northings.size == latitudes.size

  simd512.enable()
  center = pole.latitude
  diameter = 2.0 * earth_radius * pole_scale(pole, standard_parallel)
  match @preserves {
    :angles => for i, latitude in latitudes {
      half = 0.5 * (latitude - center)
      northings[i] = diameter * trig.sin(half) / trig.cos(half)
    }
    :areas => for i, latitude in latitudes {
      northings[i] = diameter * trig.sin(0.5 * (latitude - center))
    }
    :distances => for i, latitude in latitudes {
      northings[i] = meters_per_degree * (latitude - center)
    }
  }
}

// Moves each place along its parallel, from the central meridian to its own. `ys` starts as the
// northings.
simd fn Projection.spread_along_parallels(self, longitudes: [F64], edit xs: [F64], edit ys: [F64]) {
  require xs.size == longitudes.size, ys.size == longitudes.size

  simd512.enable()
  if @surface is :cylindrical(_) {
    for i, longitude in longitudes {
      xs[i] = @grid.keep_inside(@origin_degree() * wrap_longitude(longitude - @central_meridian))
      ys[i] = @grid.keep_inside(ys[i])
    }

    return
  }

  // The parallel is an arc. A chord of it leans by half of the angle that the arc turns through.
  diameter_per_girth = 2.0 / @taper
  for i, longitude in longitudes {
    lean = 0.5 * @taper * wrap_longitude(longitude - @central_meridian)
    sine = trig.sin(lean)
    chord = diameter_per_girth * @girth_at(ys[i]) * sine
    xs[i] = @grid.keep_inside(chord * trig.cos(lean))
    ys[i] = @grid.keep_inside(chord.mul_add(sine, ys[i]))
  }
}
