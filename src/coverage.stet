// What area a list of places covers. Places that aren't valid are left out.
//
// The loops compare numbers by their `ordered_bits`, since an integer's minimum is one instruction
// and a float's is several. In place of an invalid place they see a valid one again, which changes
// no minimum or maximum.
part of mapcoords

// Lists that have a valid place, which is the `stand_in` for each one that isn't.
type Sites { latitudes: [F64], longitudes: [F64], stand_in: (F64, F64) }
  where longitudes.size == latitudes.size
  claim is_place(@stand_in.0, @stand_in.1)

fn Sites.of(latitudes: [F64], longitudes: [F64]) -> Sites? {
  require longitudes.size == latitudes.size

  claim (result is not none) == has_valid_place(latitudes, longitudes)
  claim if result is some(sites) {
    identical(sites.latitudes, latitudes) and identical(sites.longitudes, longitudes)
  }

  for i, latitude in latitudes {
    if is_place(latitude, longitudes[i]) {
      return Sites { latitudes, longitudes, stand_in: (latitude, longitudes[i]) }
    }
  }

  none
}

inline fn Sites.latitude(self, i: Size) -> F64 {
  require i < @latitudes.size

  if is_place(@latitudes[i], @longitudes[i]) { @latitudes[i] } else { @stand_in.0 }
}

inline fn Sites.longitude(self, i: Size) -> F64 {
  require i < @latitudes.size

  claim -180.0 <= result <= 180.0

  longitude = if is_place(@latitudes[i], @longitudes[i]) { @longitudes[i] } else { @stand_in.1 }
  wrap_below_180(longitude)
}

inline fn Sites.share(self, k: Size, size: Size) -> Sites {
  require size > 0, k < @latitudes.size.ceil_div(size)

  Sites {
    latitudes: @latitudes.chunk_up_to(k, size),
    longitudes: @longitudes.chunk_up_to(k, size),
    stand_in: @stand_in,
  }
}

// The nearest latitudes on each side of a pivot, as steps up from it. The steps wrap around, so the
// fewest lead to the nearest above it, and the most to the nearest below.
type Neighbors { pivot: u64, fewest: u64 = u64.max_value(), most: u64 = 0 }

inline fn Neighbors.of(pivot: F64) -> Neighbors { Neighbors { pivot: pivot.ordered_bits() } }

inline fn Neighbors.add(edit self, latitude: F64) {
  steps = latitude.ordered_bits() -% @pivot
  (@fewest, @most) = (min(@fewest, steps), max(@most, steps))
}

fn Neighbors.join(edit self, other: Neighbors) {
  (@fewest, @most) = (min(@fewest, other.fewest), max(@most, other.most))
}

// Returns the nearest latitude at or below the pivot, and at or above it. If they're all on one
// side, it returns the nearest twice.
fn Neighbors.latitudes(self) -> (F64, F64) {
  pivot = F64.from_ordered_bits(@pivot)
  (below, above) =
    (F64.from_ordered_bits(@pivot +% @most), F64.from_ordered_bits(@pivot +% @fewest))
  if above == pivot or below > pivot { return (above, above) }
  if below == pivot or above < pivot { return (below, below) }
  (below, above)
}

// Returns the latitudes of the places on each side of each pivot.
fn Sites.around(self, pivots: [F64; 3]) -> [(F64, F64); 3] {
  size = summary_share_size(@latitudes.size)
  found = parallel.fold(
    @latitudes.size.ceil_div(size),
    64,
    [Neighbors.of(pivots[0]), Neighbors.of(pivots[1]), Neighbors.of(pivots[2])],
    (edit found, k) => @share(k, size).add_neighbors(edit found),
    (edit found, take more) => for k in 0..3 { found[k].join(more[k]) },
  )

  [found[0].latitudes(), found[1].latitudes(), found[2].latitudes()]
}

simd fn Sites.add_neighbors(self, edit found: [Neighbors; 3]) {
  simd512.enable()
  var first = found[0], second = found[1], third = found[2]
  for i in 0..@latitudes.size {
    first.add(@latitude(i))
    second.add(@latitude(i))
    third.add(@latitude(i))
  }

  found = [first, second, third]
}

// The least and the greatest of some longitudes. With none, `low` is greater than `high`.
type Span { low: F64 = F64.infinity(), high: F64 = -F64.infinity() }
  claim -180.0 <= @low and @high <= 180.0

fn Span.is_empty(self) -> Bool { @low > @high }

spec fn Span.holds(self, other: Span) -> Bool { @low <= other.low and other.high <= @high }

inline fn Span.widen(edit self, low: F64, high: F64) {
  proved require -180.0 <= low and high <= 180.0

  claim if low <= high or not (old self).is_empty() { not @is_empty() }

  @low = if low < @low { low } else { @low }
  @high = if high > @high { high } else { @high }
}

// All that one look at the places finds.
type Coverage {
  // The `ordered_bits` of the southernmost and northernmost latitudes.
  south: u64 = u64.max_value(),
  north: u64 = 0,
  equator: Neighbors = Neighbors.of(0.0),
  // The longitudes in each degree.
  strips: [Span; 361] = [Span {}; 361],
}
  claim is_within(90.0, @south, @north)
  claim are_apart(@strips)

// These `ordered_bits` of a least and a greatest number don't go beyond ±limit.
spec fn is_within(limit: F64, least: u64, greatest: u64) -> Bool {
  (-limit).ordered_bits() <= least and greatest <= limit.ordered_bits()
}

// The first `count` latitudes are all from `south` to `north`, which are `ordered_bits`.
spec fn Sites.are_between(self, count: Int, south: u64, north: u64) -> Bool {
  every i in 0..min(count, @latitudes.size) { south <= @latitude(i).ordered_bits() <= north }
}

spec fn has_longitude(strips: [Span; 361]) -> Bool {
  any strip in strips { not strip.is_empty() }
}

// No span reaches beyond its own degree.
spec fn are_apart(strips: [Span; 361]) -> Bool {
  every k, strip in strips { strip_of(strip.high) <= k <= strip_of(strip.low) }
}

spec fn is_covered(longitude: F64, strips: [Span; 361]) -> Bool {
  strips[strip_of(longitude)].low <= longitude <= strips[strip_of(longitude)].high
}

// The first `count` longitudes are all in their strips' spans.
spec fn Sites.are_covered(self, count: Int, strips: [Span; 361]) -> Bool {
  every i in 0..min(count, @latitudes.size) { is_covered(@longitude(i), strips) }
}

fn Sites.coverage(self) -> Coverage {
  claim @are_between(@latitudes.size, result.south, result.north)
  claim @latitudes.is_empty() or has_longitude(result.strips)
  claim @are_covered(@latitudes.size, result.strips)

  size = summary_share_size(@latitudes.size)
  if @latitudes.size <= size { return Coverage.of(self) }
  summaries = parallel.filled_by(@latitudes.size.ceil_div(size), k => Coverage.of(@share(k, size)))
  var coverage = Coverage {}
  for k, more in summaries {
    invariant @are_between(k * size, coverage.south, coverage.north)
    invariant @are_covered(k * size, coverage.strips)

    coverage.join(more)
  }

  coverage
}

fn Coverage.join(edit self, other: Coverage) {
  claim @south == min(old @south, other.south) and @north == max(old @north, other.north)
  claim every i, strip in other.strips { strip.is_empty() or not @strips[i].is_empty() }
  claim every i, strip in @strips {
    strip.holds((old @strips)[i]) and strip.holds(other.strips[i])
  }

  (@south, @north) = (min(@south, other.south), max(@north, other.north))
  @equator.join(other.equator)
  for i, strip in other.strips { @strips[i].widen(strip.low, strip.high) }
}

inline fn strip_of(longitude: F64) -> Int { (longitude + 180.0).to_int_clamped(0, 360) }

simd fn Coverage.of(share: Sites) -> Coverage {
  claim share.are_between(share.latitudes.size, result.south, result.north)
  claim share.latitudes.is_empty() or has_longitude(result.strips)
  claim share.are_covered(share.latitudes.size, result.strips)

  simd512.enable()
  proof longitudes_stay_in_order()
  var south = u64.max_value(), north = u64(0), equator = Neighbors.of(0.0)
  var spans = [Span {}; 361]
  var longitudes = [0.0; run_size], strips = [u32(0); run_size]
  for start in 0..share.latitudes.size by run_size {
    invariant are_apart(spans) and share.are_covered(start, spans)

    count = min(run_size, share.latitudes.size - start)
    fetch_ahead(share.latitudes[start..])
    fetch_ahead(share.longitudes[start..])
    var west = u64.max_value(), east = u64(0)
    for k in 0..count {
      invariant share.are_between(start + k, south, north)
      invariant is_within(180.0, west, east) and (k == 0 or west <= east)

      // This is why a run whose extremes are in one strip can widen it just once.
      invariant every j in 0..k {
        identical(longitudes[j], share.longitude(start + j))
          and west <= longitudes[j].ordered_bits() <= east
      }

      (latitude, longitude) = (share.latitude(start + k), share.longitude(start + k))
      (south, north) = (min(south, latitude.ordered_bits()), max(north, latitude.ordered_bits()))
      (west, east) = (min(west, longitude.ordered_bits()), max(east, longitude.ordered_bits()))
      equator.add(latitude)
      longitudes[k] = longitude
    }

    (low, high) = (F64.from_ordered_bits(west), F64.from_ordered_bits(east))
    prove -180.0 <= low <= high <= 180.0
    prove every i in start..start + count {
      identical(share.longitude(i), longitudes[i - start]) and low <= share.longitude(i) <= high
    }

    if strip_of(low) == strip_of(high) {
      spans[strip_of(low)].widen(low, high)
    } else {
      for k in 0..count { strips[k] = u32(strip_of(longitudes[k])) }
      for k in 0..count {
        invariant k == 0 or not spans[strips[0]].is_empty()  // So some strip has a longitude.
        invariant are_apart(spans) and share.are_covered(start + k, spans)

        spans[strips[k]].widen(longitudes[k], longitudes[k])
      }
    }
  }

  Coverage { south, north, equator, strips: spans }
}

// No span reaches between these meridians.
spec fn Coverage.has_gap(self, west: F64, east: F64) -> Bool {
  opaque

  every longitude: F64 {
    not (is_covered(longitude, @strips) and is_in_arc(longitude, west, east))
  }
}

spec fn Coverage.has_wide_gap(self) -> Bool {
  any west: F64 {
    any east: F64 { is_wide_arc(west, east) and @has_gap(west, east) }
  }
}

// The longitudes from one span to the next. If it's the gap across 180, `west` is below -180.
type Gap { west: F64, east: F64 }
  claim -540.0 <= @west <= 180.0 and -180.0 <= @east <= 180.0

fn Gap.width(self) -> F64 { @east - @west }

// Returns the gap across 180, and then the others from the west.
fn Coverage.gaps(self) -> List<Gap> {
  proved require has_longitude(@strips)

  claim not result.is_empty()
  claim every gap in result { @has_gap(gap.west, gap.east) }

  last = @strips.last_where(strip => not strip.is_empty()) else never
  proof the_last_span_ends_the_turn(self, last.high)
  var previous = last.high - 360.0, gaps = List<Gap>()
  for k, strip in @strips {
    invariant -540.0 <= previous <= 180.0
    invariant @ends_by(k, previous)  // So no place is between it and the next span.

    if strip.is_empty() { continue }
    proof a_gap_lies_between_spans(self, k, previous)
    gaps.push(Gap { west: previous, east: strip.low })
    previous = strip.high
  }

  gaps
}

// Gaps that differ by at most this many degrees count as equal, which allows for longitudes that
// were rounded to single precision.
const gap_slack = 0.0001

// This is 5 degrees and the slack. It's wider than a strip, so a gap inside a strip can't matter.
const max_worldwide_gap = 5.0001

// Returns the meridian that's opposite the widest gap between the places' longitudes, so that a map
// centered on it is cut open as far from them as it can be. A worldwide layer has no gap that's
// worth cutting at, and gets Greenwich.
fn Coverage.middle_meridian(self) -> F64 {
  proved require has_longitude(@strips)

  claim -180.0 <= result <= 180.0
  claim @has_wide_gap() or result == 0.0

  gaps = @gaps()
  widest = (gaps.max_by(gap => gap.width()) else never).width()
  if widest <= max_worldwide_gap { return 0.0 }

  cut = gaps.first_where(gap => widest - gap.width() <= gap_slack) else never
  wrap_longitude((cut.west + cut.east) / 2.0 + 180.0)
}
