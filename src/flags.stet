// Which points can be converted. The formulas run on every point, so that their loops have no
// branches, and then the answers for flagged points are blanked out. Most runs have nothing to
// flag, so those loops only count the usable points, which is faster than narrowing each test to a
// byte.
part of mapcoords

pub type Flag =
  | usable
  | outside  // It's a real point, but not in this projection's usable area.
  | invalid  // It has a NaN or an infinity, a latitude past ±90 or a longitude past ±360.

// The rule for a place's flag, which the vector code is proved to follow.
pub spec fn Projection.flag_for(self, latitude: F64, longitude: F64) -> Flag {
  if not (-90.0 <= latitude <= 90.0 and -360.0 <= longitude <= 360.0) { return :invalid }
  if @south_limit <= latitude <= @north_limit { :usable } else { :outside }
}

// Each place has its own flag and two results, at its own index, and they're NaN if it's flagged.
pub spec fn Projection.is_flagged_rightly(
  self,
  latitudes: [F64],
  longitudes: [F64],
  first: [F64],
  second: [F64],
  flags: [Flag],
) -> Bool {
  size = latitudes.size
  longitudes.size == size
    and first.size == size
    and second.size == size
    and flags.size == size
    and every i in 0..size {
      flags[i] == @flag_for(latitudes[i], longitudes[i])
        and (flags[i] == :usable or (first[i].is_nan() and second[i].is_nan()))
    }
}

// These use `&` so that they can be vectorized. Data that runs from 0 to 360 is common, so that's
// accepted.
inline fn is_longitude(longitude: F64) -> Bool { longitude.abs() <= 360.0 }

inline fn is_place(latitude: F64, longitude: F64) -> Bool {
  (latitude.abs() <= 90.0) & is_longitude(longitude)
}

inline fn is_position(x: F64, y: F64) -> Bool {
  (x.abs() <= F64.max_value()) & (y.abs() <= F64.max_value())
}

inline fn Projection.is_usable(self, latitude: F64, longitude: F64) -> Bool {
  (@south_limit <= latitude) & (latitude <= @north_limit) & is_longitude(longitude)
}

inline fn flag_of(is_usable: Bool, is_valid: Bool) -> Flag {
  if is_usable { :usable } else if is_valid { :outside } else { :invalid }
}

// Sets each place's flag, and blanks the results of those that aren't usable.
simd fn Projection.flag_places(
  self,
  latitudes: [F64],
  longitudes: [F64],
  edit first: [F64],
  edit second: [F64],
  edit flags: [Flag],
) {
  require longitudes.size == latitudes.size
  require first.size == latitudes.size, second.size == latitudes.size, flags.size == latitudes.size

  claim @is_flagged_rightly(latitudes, longitudes, first, second, flags)
  claim every i in 0..flags.size {
    if flags[i] == :usable {
      identical((first[i], second[i]), (old first[i], old second[i]))
    }
  }

  simd512.enable()
  for i in 0..flags.size {
    is_usable = @is_usable(latitudes[i], longitudes[i])
    flags[i] = flag_of(is_usable, is_place(latitudes[i], longitudes[i]))
    first[i] = if is_usable { first[i] } else { F64.nan() }
    second[i] = if is_usable { second[i] } else { F64.nan() }
  }
}

// A whole run's size is a constant, so its flags are stored without a call.
inline fn mark_usable(edit flags: [Flag]) {
  claim every flag in flags { flag == :usable }

  if flags.size == run_size { flags[..run_size].fill(:usable) } else { flags.fill(:usable) }
}
