// From map positions back to places.
part of mapcoords

// Converting a usable place to the map and back moves it by at most this many meters.
pub const round_trip_tolerance = 1e-6

// Rounding can put a position that's on the map's edge just beyond it. One that's within this many
// degrees, which is about 0.01 mm, counts as being on the edge.
const edge_slack = 1e-10

// Item i of each list is about position i. A flagged position's latitude and longitude are NaN.
pub data Places { latitudes: List<F64>, longitudes: List<F64>, flags: List<Flag> }
  where latitudes.size == flags.size and longitudes.size == flags.size

// Returns place i as (latitude, longitude), or none if it's flagged or the list is shorter.
pub fn Places.get(self, i: Int) -> (F64, F64)? {
  if 0 <= i < @flags.size and @flags[i] == :usable { (@latitudes[i], @longitudes[i]) } else { none }
}

// Each place is in the usable area if it isn't flagged, and is NaN if it is.
pub spec fn Projection.is_usable_or_blank(
  self,
  latitudes: [F64],
  longitudes: [F64],
  flags: [Flag],
) -> Bool {
  latitudes.size == flags.size and longitudes.size == flags.size and every i in 0..flags.size {
    if flags[i] == :usable {
      @south_limit <= latitudes[i] <= @north_limit and -180.0 <= longitudes[i] <= 180.0
    } else {
      latitudes[i].is_nan() and longitudes[i].is_nan()
    }
  }
}

// Returns the place at each position, with a longitude from -180 to 180. A position that no usable
// place maps to is flagged as outside.
pub fn Projection.unproject(self, xs: [F64], ys: [F64]) -> Places {
  require ys.size == xs.size

  claim result.flags.size == xs.size
  claim @is_usable_or_blank(result.latitudes, result.longitudes, result.flags)

  var latitudes = List.filled(xs.size, 0.0), longitudes = List.filled(xs.size, 0.0)
  var flags = List.filled(xs.size, Flag.usable)
  @unproject_into(xs, ys, edit latitudes, edit longitudes, edit flags)
  Places { latitudes, longitudes, flags }
}

// Like `unproject`, but overwrites lists that you already have, which is faster.
pub fn Projection.unproject_into(
  self,
  xs: [F64],
  ys: [F64],
  edit latitudes: [F64],
  edit longitudes: [F64],
  edit flags: [Flag],
) {
  require ys.size == xs.size
  require latitudes.size == xs.size, longitudes.size == xs.size, flags.size == xs.size

  claim @is_usable_or_blank(latitudes, longitudes, flags)

  parallel.each_index(block_count(xs.size), block => {
    @unproject_block(
      xs.chunk_up_to(block, block_size),
      ys.chunk_up_to(block, block_size),
      edit latitudes.chunk_up_to(block, block_size),
      edit longitudes.chunk_up_to(block, block_size),
      edit flags.chunk_up_to(block, block_size),
    )
  })
}

fn Projection.unproject_block(
  self,
  xs: [F64],
  ys: [F64],
  edit latitudes: [F64],
  edit longitudes: [F64],
  edit flags: [Flag],
) {
  require ys.size == xs.size
  require latitudes.size == xs.size, longitudes.size == xs.size, flags.size == xs.size

  claim @is_usable_or_blank(latitudes, longitudes, flags)

  @find_degrees_east(xs, ys, edit longitudes)
  match @surface {
    :cylindrical(_) => @cylinder_latitudes(ys, edit latitudes)
    :conic(_, _) => @cone_latitudes(xs, ys, edit latitudes)
    :polar(pole, parallel) => @polar_latitudes(pole, parallel, xs, ys, edit latitudes)
  }

  is_all_usable = @flag_positions(xs, ys, latitudes, longitudes, edit flags)
  @finish_places(edit latitudes, edit longitudes)
  if not is_all_usable {
    blank_flagged(flags, edit latitudes)
    blank_flagged(flags, edit longitudes)
  }
}

// Finds how many degrees east of the central meridian each position is. That's past ±180 for one
// that's beside a cylinder's map, or in the gap where a cone was cut open.
simd fn Projection.find_degrees_east(self, xs: [F64], ys: [F64], edit degrees_east: [F64]) {
  require ys.size == xs.size, degrees_east.size == xs.size

  simd512.enable()
  if @surface is :cylindrical(_) {
    degrees_per_meter = 1.0 / @origin_degree()
    for i, x in xs { degrees_east[i] = degrees_per_meter * x }
  } else {
    degrees_per_turn = 1.0 / @taper
    for i, x in xs {
      degrees_east[i] = degrees_per_turn * trig.atan2(@taper * x, @girth_at(ys[i]))
    }
  }
}

simd fn Projection.cylinder_latitudes(self, ys: [F64], edit latitudes: [F64]) {
  require latitudes.size == ys.size

  simd512.enable()
  match @preserves {
    :angles => {
      per_meter = 1.0 / @origin_girth
      for i, y in ys { latitudes[i] = trig.latitude_of_isometric(per_meter * y) }
    }
    :areas => {
      per_meter = @origin_girth / (earth_radius * earth_radius)
      for i, y in ys { latitudes[i] = trig.asin(per_meter * y) }
    }
    :distances => for i, y in ys { latitudes[i] = (1.0 / meters_per_degree) * y }
  }
}

simd fn Projection.cone_latitudes(self, xs: [F64], ys: [F64], edit latitudes: [F64]) {
  require ys.size == xs.size, latitudes.size == xs.size

  simd512.enable()
  match @preserves {
    :angles => {
      (origin_squared, per_logarithm) = (@origin_girth * @origin_girth, -0.5 / @taper)
      for i, x in xs {
        difference = -@taper * @twice_band_area(x, ys[i])
        logarithm = trig.ln_ratio(@girth_squared(x, ys[i]), origin_squared, difference)
        latitudes[i] = per_logarithm * logarithm
      }

      for edit latitude in latitudes { latitude = trig.latitude_of_isometric(latitude) }
    }
    :areas => for i, x in xs {
      latitudes[i] = trig.asin(0.5 / (earth_radius * earth_radius) * @twice_band_area(x, ys[i]))
    }
    :distances => for i, x in xs {
      girths = @origin_girth + @girth_squared(x, ys[i]).sqrt()
      latitudes[i] = @twice_band_area(x, ys[i]) / (meters_per_degree * girths)
    }
  }
}

// The square of the girth of the parallel that passes through (x, y).
inline fn Projection.girth_squared(self, x: F64, y: F64) -> F64 {
  length_squared(@taper * x, @girth_at(y))
}

// Twice the map's area between the equator and the parallel through (x, y), for one radian of
// longitude. It's negative to the south.
inline fn Projection.twice_band_area(self, x: F64, y: F64) -> F64 {
  length_squared(x, y).mul_add(-@taper, 2.0 * @origin_girth * y)
}

inline fn length_squared(x: F64, y: F64) -> F64 { x.mul_add(x, y * y) }

simd fn Projection.polar_latitudes(
  self,
  pole: Pole,
  standard_parallel: F64,
  xs: [F64],
  ys: [F64],
  edit latitudes: [F64],
) {
  require ys.size == xs.size, latitudes.size == xs.size

  simd512.enable()
  center = pole.latitude
  diameter = 2.0 * earth_radius * pole_scale(pole, standard_parallel)
  match @preserves {
    :angles => for i, x in xs {
      latitudes[i] = center - 2.0 * @taper * trig.atan2(length_squared(x, ys[i]).sqrt(), diameter)
    }
    :areas => for i, x in xs {
      squared = length_squared(x, ys[i])
      half = trig.atan2(squared.sqrt(), (diameter * diameter - squared).sqrt())
      latitudes[i] = center - 2.0 * @taper * half
    }
    :distances => for i, x in xs {
      latitudes[i] = center - @taper / meters_per_degree * length_squared(x, ys[i]).sqrt()
    }
  }
}

// This is false for a NaN, which is what the formulas make of a NaN or of a square that overflows.
inline fn Projection.is_on_map(self, latitude: F64, degrees_east: F64) -> Bool {
  is_between_limits =
    (@south_limit - edge_slack <= latitude) & (latitude <= @north_limit + edge_slack)
  is_between_limits & (degrees_east.abs() <= 180.0 + edge_slack)
}

// Sets each position's flag, and returns true if they're all usable.
simd fn Projection.flag_positions(
  self,
  xs: [F64],
  ys: [F64],
  latitudes: [F64],
  degrees_east: [F64],
  edit flags: [Flag],
) -> Bool {
  require xs.size == flags.size, ys.size == flags.size
  require latitudes.size == flags.size, degrees_east.size == flags.size

  claim every i in 0..flags.size {
    (flags[i] == :usable) == @is_on_map(latitudes[i], degrees_east[i])
  }

  claim if result {
    every flag in flags { flag == :usable }
  }

  simd512.enable()
  var flagged = 0
  for i in 0..flags.size {
    invariant flagged >= 0
    invariant if flagged == 0 {
      every j in 0..i { @is_on_map(latitudes[j], degrees_east[j]) }
    }

    flagged += if @is_on_map(latitudes[i], degrees_east[i]) { 0 } else { 1 }
  }

  if flagged == 0 {
    flags.fill(:usable)
    return true
  }

  for i in 0..flags.size {
    is_finite = (xs[i].abs() <= F64.max_value()) & (ys[i].abs() <= F64.max_value())
    flags[i] = flag_of(@is_on_map(latitudes[i], degrees_east[i]), is_finite)
  }

  false
}

// Takes back the slack, so that each place can be projected again, and turns `longitudes` from
// degrees east of the central meridian into degrees east of Greenwich.
simd fn Projection.finish_places(self, edit latitudes: [F64], edit longitudes: [F64]) {
  require longitudes.size == latitudes.size

  simd512.enable()
  for i in 0..latitudes.size {
    latitudes[i] = latitudes[i].clamp(@south_limit, @north_limit)
    longitudes[i] = wrap_longitude(@central_meridian + longitudes[i].clamp(-180.0, 180.0))
  }
}
