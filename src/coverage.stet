// What area a list of places covers. Places that aren't valid are left out.
part of mapcoords

// Returns the latitudes of the nearest places at or below `pivot`, and at or above it. Each is
// infinite if there's no such place.
fn nearest_latitudes(latitudes: [F64], longitudes: [F64], pivot: F64) -> (F64, F64) {
  require longitudes.size == latitudes.size

  var below = -F64.infinity(), above = F64.infinity()
  nearest_in_blocks = parallel.filled_by(block_count(latitudes.size), block => {
    nearest_in_block(
      latitudes.chunk_up_to(block, block_size),
      longitudes.chunk_up_to(block, block_size),
      pivot,
    )
  })

  for (block_below, block_above) in nearest_in_blocks {
    (below, above) = (max(below, block_below), min(above, block_above))
  }

  (below, above)
}

simd fn nearest_in_block(latitudes: [F64], longitudes: [F64], pivot: F64) -> (F64, F64) {
  require longitudes.size == latitudes.size

  simd512.enable()
  var below = -F64.infinity(), above = F64.infinity()
  for i, latitude in latitudes {
    is_valid = is_place(latitude, longitudes[i])
    below = max(below, if is_valid & (latitude <= pivot) { latitude } else { -F64.infinity() })
    above = min(above, if is_valid & (latitude >= pivot) { latitude } else { F64.infinity() })
  }

  (below, above)
}

// The westernmost and easternmost longitudes in one degree. With none, west is greater than east.
type Strip { west: F64 = F64.infinity(), east: F64 = -F64.infinity() }

// Returns the meridian that's opposite the widest gap between the places' longitudes, so that a map
// centered on it is cut open as far from them as it can be. Gaps inside one degree aren't seen.
fn middle_meridian(latitudes: [F64], longitudes: [F64]) -> F64 {
  require longitudes.size == latitudes.size

  claim -180.0 <= result <= 180.0

  strips = parallel
    .fold(
      latitudes.size,
      block_count(latitudes.size).clamp(1, 16),
      [Strip {}; 361],
      (edit strips, i) => if is_place(latitudes[i], longitudes[i]) {
        longitude = wrap_longitude(longitudes[i])
        strips[(longitude + 180.0).to_int_clamped(0, 360)].widen(longitude, longitude)
      },
      (edit strips, take more) => for i, strip in more { strips[i].widen(strip.west, strip.east) },
    )
    .filter(strip => strip.west <= strip.east)

  // The gap across longitude 180 comes first, so it wins a tie.
  last = strips.last() else panic("the caller has found a valid place")
  var previous = last.east - 360.0, widest = -1.0, middle = 0.0
  for strip in strips {
    if strip.west - previous > widest {
      widest = strip.west - previous
      middle = (previous + strip.west) / 2.0 + 180.0
    }

    previous = strip.east
  }

  if not is_longitude(middle) { panic("a gap's middle is from -360 to 180") }
  wrap_longitude(middle)
}

inline fn Strip.widen(edit self, west: F64, east: F64) {
  if west < @west { @west = west }
  if east > @east { @east = east }
}
