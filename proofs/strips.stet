// Why no place lies between one strip's span and the next.
part of mapcoords

// Rounding doesn't swap two longitudes, as they're put in strips or moved a turn to the west.
spec fn stay_in_order(west: F64, east: F64) -> Bool {
  strip_of(west) <= strip_of(east) and west - 360.0 <= east - 360.0
}

proof fn a_pair_stays_in_order(west: F64, east: F64) {
  require -180.0 <= west <= east <= 180.0

  claim stay_in_order(west, east)
}

proof fn longitudes_stay_in_order() {
  claim every west: F64 {
    every east: F64 {
      if -180.0 <= west <= east <= 180.0 { stay_in_order(west, east) }
    }
  } by {
    a_pair_stays_in_order(west, east)
  }
}

// No span before strip k goes east of `end`, and nor does any span when it's moved a turn west.
spec fn Coverage.ends_by(self, k: Int, end: F64) -> Bool {
  opaque

  every longitude: F64 {
    if is_covered(longitude, @strips) {
      longitude - 360.0 <= end and (strip_of(longitude) >= k or longitude <= end)
    }
  }
}

proof fn the_last_span_ends_the_turn(coverage: Coverage, end: F64) {
  require coverage.strips.last_where(strip => not strip.is_empty()) is some(last)
    and identical(last.high, end)

  claim coverage.ends_by(0, end - 360.0)

  prove every longitude: F64 {
    if is_covered(longitude, coverage.strips) { longitude - 360.0 <= end - 360.0 }
  } by {
    prove -180.0 <= longitude <= end <= 180.0 by { longitudes_stay_in_order() }
  }
}

proof fn a_gap_lies_between_spans(coverage: Coverage, k: Size, previous: F64) {
  require k < coverage.strips.size, not coverage.strips[k].is_empty(), coverage.ends_by(k, previous)

  spec strip = coverage.strips[k]
  claim coverage.has_gap(previous, strip.low) and coverage.ends_by(k + 1, strip.high)

  prove every longitude: F64 {
    if is_covered(longitude, coverage.strips) {
      longitude - 360.0 <= strip.high
        and (strip_of(longitude) > k or longitude <= strip.high)
        and (strip_of(longitude) < k or longitude >= strip.low)
    }
  } by {
    prove -180.0 <= longitude <= 180.0
    prove longitude - 360.0 <= -180.0
    longitudes_stay_in_order()
  }
}

// Counting a place on 180 as at -180 leaves it in the same arcs.
proof fn a_worldwide_layer_has_no_wide_gap(sites: Sites, coverage: Coverage) {
  require sites.are_covered(sites.latitudes.size, coverage.strips)

  claim if is_worldwide(sites.latitudes, sites.longitudes) { not coverage.has_wide_gap() }

  prove every west: F64 {
    every east: F64 {
      every i, latitude in sites.latitudes {
        if is_wide_arc(west, east)
            and is_place(latitude, sites.longitudes[i])
            and is_in_arc(wrap_longitude(sites.longitudes[i]), west, east) {
          is_in_arc(sites.longitude(i), west, east) and not coverage.has_gap(west, east)
        }
      }
    }
  }
}
