// Bringing a longitude from -540 to 540 into the range from -180 to 180. There are three rules,
// which differ only at the ends of that range:
//
//                      -180 - 1e-13    -180    180     180 + 1e-13
//   wrap_longitude     180 - 1e-13     -180    180     -180 + 1e-13
//   wrap_below_180     180 - 1e-13     -180    -180    -180 + 1e-13
//   wrap_beyond_cut    -180            -180    180     180
part of mapcoords

// Takes a whole turn off a longitude that's too far east, or adds one if it's too far west.
inline fn turned(longitude: F64, is_too_far_east: Bool, is_too_far_west: Bool) -> F64 {
  longitude + if is_too_far_east { -360.0 } else if is_too_far_west { 360.0 } else { 0.0 }
}

// This is the usual rule. It leaves both ends alone, so that each stays on its own side of a map.
inline fn wrap_longitude(longitude: F64) -> F64 {
  turned(longitude, longitude > 180.0, longitude < -180.0)
}

// This is for finding the gaps between places. One on 180 counts as at -180, so that how it's
// written can't decide a tie between gaps.
inline fn wrap_below_180(longitude: F64) -> F64 {
  turned(longitude, longitude >= 180.0, longitude < -180.0)
}

// Rounding can put a longitude that was meant to be on the map's cut just past it. One that's
// within this many degrees, which is 0.06 micrometers, is drawn on the cut.
const cut_slack = 5e-13

// This is for drawing on a map that has a cut, and takes degrees east of the central meridian.
inline fn wrap_beyond_cut(east: F64) -> F64 {
  limit = 180.0 + cut_slack
  turned(east, east > limit, east < -limit).clamp(-180.0, 180.0)
}
