// Which places a fit counts, and a vector scan for the extent of their positions.
part of mapcoords

// A fit counts the valid places that are at most a millionth of a degree beyond the usable area.
pub spec fn Projection.fit_counts(self, latitude: F64, longitude: F64) -> Bool {
  @flag_for(latitude, longitude) != :invalid
    and @south_limit - 1e-6 <= latitude <= @north_limit + 1e-6
}

// It counts one that's beyond a limit as if it were on that limit.
pub spec fn Projection.counted_at(self, latitude: F64, longitude: F64) -> (F64, F64) {
  @drawn_at(latitude.clamp(@south_limit, @north_limit), longitude)
}

// A limit is often written to six decimal places, and rounded up.
const limit_slack = 1e-6

// This is how the scan follows those two rules. It moves a valid latitude that's within the slack
// of a limit onto it, so the places that count are then just the usable ones.
inline fn Projection.counted_latitude(self, latitude: F64) -> F64 {
  (south, north) = (max(@south_limit - limit_slack, -90.0), min(@north_limit + limit_slack, 90.0))
  is_near = (south <= latitude) & (latitude <= north)
  if is_near { latitude.clamp(@south_limit, @north_limit) } else { latitude }
}

pub spec fn Projection.has_place_to_fit(self, latitudes: [F64], longitudes: [F64]) -> Bool {
  longitudes.size == latitudes.size
    and any i, latitude in latitudes { @fit_counts(latitude, longitudes[i]) }
}

// A rectangle on the map. Unlike a tile's `Bounds`, it has all four of its edges, and it's empty if
// `left` is greater than `right`.
type Extent { left: F64, right: F64, bottom: F64, top: F64 }

// The extent of no positions.
const nowhere = Extent {
  left: F64.infinity(),
  right: -F64.infinity(),
  bottom: F64.infinity(),
  top: -F64.infinity(),
}

inline fn Extent.at(x: F64, y: F64) -> Extent { Extent { left: x, right: x, bottom: y, top: y } }

// Each of these is one instruction, unlike `min` and `max`, and passes over a NaN in `other`.
inline fn Extent.joined(self, other: Extent) -> Extent {
  Extent {
    left: if other.left < @left { other.left } else { @left },
    right: if other.right > @right { other.right } else { @right },
    bottom: if other.bottom < @bottom { other.bottom } else { @bottom },
    top: if other.top > @top { other.top } else { @top },
  }
}

spec fn Extent.holds(self, other: Extent) -> Bool {
  @left <= other.left and other.right <= @right and @bottom <= other.bottom and other.top <= @top
}

spec fn Extent.surrounds(self, position: (F64, F64)) -> Bool {
  @left <= position.0 <= @right and @bottom <= position.1 <= @top
}

spec fn Extent.is_in_square(self, grid: Grid) -> Bool {
  edge = grid.half_side()
  Extent { left: -edge, right: edge, bottom: -edge, top: edge }.holds(self)
}

spec fn Extent.is_nowhere(self) -> Bool { nowhere.holds(self) }

// Returns the smallest extent around the places that a fit counts, or none if there are none.
fn Projection.extent_to_fit(self, latitudes: [F64], longitudes: [F64]) -> Extent? {
  require longitudes.size == latitudes.size

  claim (result is none) == not @has_place_to_fit(latitudes, longitudes)
  claim if result is some(extent) {
    @grid.has(extent.left, extent.top) and @grid.has(extent.right, extent.bottom)
  }

  claim if result is some(extent) {
    every i, latitude in latitudes {
      if @fit_counts(latitude, longitudes[i]) {
        extent.surrounds(@counted_at(latitude, longitudes[i]))
      }
    }
  }

  found = @scan_extent(latitudes, longitudes)
  if found.left > found.right { none } else { found }
}

// The extent is in the square, and is empty unless there's a place to fit. It holds those of the
// first `count` places that a fit counts.
spec fn Projection.is_extent_of(
  self,
  latitudes: [F64],
  longitudes: [F64],
  count: Int,
  extent: Extent,
) -> Bool {
  longitudes.size == latitudes.size
    and extent.is_in_square(@grid)
    and (@has_place_to_fit(latitudes, longitudes) or extent.is_nowhere())
    and every i in 0..min(count, latitudes.size) {
      not @fit_counts(latitudes[i], longitudes[i])
        or extent.surrounds(@counted_at(latitudes[i], longitudes[i]))
    }
}

// Returns the extent of the places that a fit counts, which is `nowhere` if there are none.
fn Projection.scan_extent(self, latitudes: [F64], longitudes: [F64]) -> Extent {
  require longitudes.size == latitudes.size

  claim @is_extent_of(latitudes, longitudes, latitudes.size, result)

  size = summary_share_size(latitudes.size)
  if latitudes.size <= size { return @extent_of_share(latitudes, longitudes) }
  summaries = parallel.filled_by(latitudes.size.ceil_div(size), k => {
    @extent_of_share(latitudes.chunk_up_to(k, size), longitudes.chunk_up_to(k, size))
  })

  var extent = nowhere
  for k, more in summaries {
    invariant @is_extent_of(latitudes, longitudes, k * size, extent)

    extent = extent.joined(more)
  }

  extent
}

// This keeps only one run's positions at a time. With longer ones, copying the latitudes would wait
// for memory.
simd fn Projection.extent_of_share(self, latitudes: [F64], longitudes: [F64]) -> Extent {
  require longitudes.size == latitudes.size

  claim @is_extent_of(latitudes, longitudes, latitudes.size, result)

  simd512.enable()
  spec has_place = @has_place_to_fit(latitudes, longitudes)
  var counted = [0.0; run_size], flags = [Flag.usable; run_size]
  var xs = [0.0; run_size], ys = [0.0; run_size], lanes = Lanes {}
  for start in 0..latitudes.size by run_size {
    invariant every k in 0..run_size {
      lanes.extent(k).is_in_square(@grid) and (has_place or lanes.extent(k).is_nowhere())
    }

    invariant every i in 0..min(start, latitudes.size) {
      not @fit_counts(latitudes[i], longitudes[i])
        or lanes.extent(i % run_size).surrounds(@counted_at(latitudes[i], longitudes[i]))
    }

    end = min(start + run_size, latitudes.size)
    count = end - start
    fetch_ahead(latitudes[start..])
    for k, latitude in latitudes[start..end] { counted[k] = @counted_latitude(latitude) }
    @find_positions(
      counted[..count],
      longitudes[start..end],
      edit xs[..count],
      edit ys[..count],
      edit flags[..count],
    )
    proof projecting_counts_each_place(
      self,
      latitudes[start..end],
      counted[..count],
      longitudes[start..end],
      xs[..count],
      ys[..count],
      flags[..count],
    )
    spec before = lanes
    lanes.add(xs[..count], ys[..count])
    prove every k in 0..run_size { lanes.extent(k).holds(before.extent(k)) }
    prove every i in start..end {
      not @fit_counts(latitudes[i], longitudes[i])
        or lanes.extent(i % run_size).surrounds(@counted_at(latitudes[i], longitudes[i]))
    } by {
      prove i % run_size == i - start
    }
  }

  var extent = nowhere
  for k in 0..run_size {
    invariant extent.is_in_square(@grid) and (has_place or extent.is_nowhere())
    invariant every j in 0..k { extent.holds(lanes.extent(j)) }

    extent = extent.joined(lanes.extent(k))
  }

  extent
}

// An extent for each index of a run, so that a vector of positions can be added at once.
type Lanes {
  lefts: [F64; run_size] = [nowhere.left; run_size],
  rights: [F64; run_size] = [nowhere.right; run_size],
  bottoms: [F64; run_size] = [nowhere.bottom; run_size],
  tops: [F64; run_size] = [nowhere.top; run_size],
}

inline fn Lanes.extent(self, k: Size) -> Extent {
  require k < run_size

  Extent { left: @lefts[k], right: @rights[k], bottom: @bottoms[k], top: @tops[k] }
}

// A flagged place's NaNs change nothing.
inline fn Lanes.add(edit self, xs: [F64], ys: [F64]) {
  require xs.size <= run_size, ys.size == xs.size

  claim every k in 0..run_size {
    before = (old self).extent(k)
    identical(@extent(k), if k < xs.size { before.joined(Extent.at(xs[k], ys[k])) } else { before })
  }

  for k, x in xs {
    wider = @extent(k).joined(Extent.at(x, ys[k]))
    (@lefts[k], @rights[k]) = (wider.left, wider.right)
    (@bottoms[k], @tops[k]) = (wider.bottom, wider.top)
  }
}
