// Which points can be converted. The formulas run on every point, so that their loops have no
// branches, and then the answers for flagged points are blanked out.
part of mapcoords

pub type Flag =
  | usable
  | outside  // It's a real point, but not in this projection's usable area.
  | invalid  // It has a NaN or an infinity, a latitude past ±90 or a longitude past ±360.

// These use `&` so that they can be vectorized. Data that runs from 0 to 360 is common, so that's
// accepted.
inline fn is_longitude(longitude: F64) -> Bool { longitude.abs() <= 360.0 }

inline fn is_place(latitude: F64, longitude: F64) -> Bool {
  (latitude.abs() <= 90.0) & is_longitude(longitude)
}

inline fn Projection.is_usable(self, latitude: F64, longitude: F64) -> Bool {
  (@south_limit <= latitude) & (latitude <= @north_limit) & is_longitude(longitude)
}

inline fn flag_of(is_usable: Bool, is_valid: Bool) -> Flag {
  if is_usable { :usable } else if is_valid { :outside } else { :invalid }
}

// Sets each place's flag, and returns true if they're all usable.
simd fn Projection.flag_places(
  self,
  latitudes: [F64],
  longitudes: [F64],
  edit flags: [Flag],
) -> Bool {
  require longitudes.size == latitudes.size, flags.size == latitudes.size

  simd512.enable()

  // Most blocks have nothing to flag, and counting is faster than narrowing each test to a byte.
  var flagged = 0
  for i in 0..flags.size {
    flagged += if @is_usable(latitudes[i], longitudes[i]) { 0 } else { 1 }
  }

  if flagged == 0 {
    flags.fill(:usable)
    return true
  }

  for i in 0..flags.size {
    flags[i] =
      flag_of(@is_usable(latitudes[i], longitudes[i]), is_place(latitudes[i], longitudes[i]))
  }

  false
}

simd fn blank_flagged(flags: [Flag], edit values: [F64]) {
  require values.size == flags.size

  simd512.enable()
  for i in 0..flags.size {
    values[i] = if flags[i] == :usable { values[i] } else { F64.nan() }
  }
}
