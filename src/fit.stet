// Choosing the view that shows a list of places.
part of mapcoords

// A fit counts the valid places that are at most a millionth of a degree beyond the usable area.
pub spec fn Projection.fit_counts(self, latitude: F64, longitude: F64) -> Bool {
  @flag_for(latitude, longitude) != :invalid
    and @south_limit - 1e-6 <= latitude <= @north_limit + 1e-6
}

// It counts one that's beyond a limit as if it were on that limit.
pub spec fn Projection.counted_at(self, latitude: F64, longitude: F64) -> (F64, F64) {
  @drawn_at(latitude.clamp(@south_limit, @north_limit), longitude)
}

pub spec fn Projection.has_place_to_fit(self, latitudes: [F64], longitudes: [F64]) -> Bool {
  longitudes.size == latitudes.size
    and any i, latitude in latitudes { @fit_counts(latitude, longitudes[i]) }
}

// The position is on screen, and at least `margin` pixels from all four edges.
pub spec fn View.is_within_margin(self, position: (F64, F64), margin: Size) -> Bool {
  ((x, y), inner) = (position, @edges(margin))
  @is_on_screen(x, y) and inner.left <= x <= inner.right and inner.bottom <= y <= inner.top
}

pub spec fn View.has_within_margin(
  self,
  latitudes: [F64],
  longitudes: [F64],
  margin: Size,
) -> Bool {
  longitudes.size == latitudes.size and every i, latitude in latitudes {
    if @projection.fit_counts(latitude, longitudes[i]) {
      @is_within_margin(@projection.counted_at(latitude, longitudes[i]), margin)
    }
  }
}

// Returns the view that's centered on the usable places, at the deepest zoom that has them all on
// screen and at least `margin` pixels from its edges. It's then sharpened, which can move a place
// half a pixel into the margin, but never off screen. A valid place that's at most a millionth of a
// degree beyond a latitude limit counts as if it were on that limit.
pub fn View.fit(
  projection: Projection,
  latitudes: [F64],
  longitudes: [F64],
  width: Int,
  height: Int,
  margin: Int = 0,
  deepest_zoom: Zoom = 18,
) -> View fails ViewError {
  require longitudes.size == latitudes.size

  claim if not (1 <= width <= 16_384 and 1 <= height <= 16_384) {
    fails :bad_size(_, _)
  } else if margin < 0 or 2 * margin >= width or 2 * margin >= height {
    fails :bad_margin(_)
  } else if not projection.has_place_to_fit(latitudes, longitudes) {
    fails :no_usable_place
  } else {
    succeeds or fails :does_not_fit
  }

  claim if succeeds {
    result.has_screen(projection, width, height)
      and result.zoom <= deepest_zoom
      and result.is_sharp()
  }

  claim if succeeds {
    every i, latitude in latitudes {
      if projection.fit_counts(latitude, longitudes[i]) {
        (x, y) = projection.counted_at(latitude, longitudes[i])
        result.is_on_screen(x, y)
      }
    }
  }

  // The margin is measured before the view is sharpened.
  claim if succeeds {
    any before: View {
      result.is_barely_moved_from(before)
        and before.has_within_margin(latitudes, longitudes, margin)
    }
  }

  if not is_screen_size(width, height) { fail :bad_size(width, height) }
  if not (0 <= margin < min(width, height).ceil_div(2)) { fail :bad_margin(margin) }
  box = projection.box_around(latitudes, longitudes) else fail :no_usable_place

  center = ((box.left + box.right) / 2.0, (box.bottom + box.top) / 2.0)
  if not projection.grid.has(center.0, center.1) {
    panic("a box in the square has its middle there")
  }

  for zoom in reverse 0..deepest_zoom + 1 {
    view = View { projection, center, zoom, width, height }
    if view.has_room_for(box.left, box.top, margin)
        and view.has_room_for(box.right, box.bottom, margin) {
      across = view.across().sharpened_to_show(box.left, box.right) else continue
      down = view.down().sharpened_to_show(-box.top, -box.bottom) else continue
      sharp = view.centered_on(across, down)
      proof corners_leave_room_for_the_rest(view, box, margin)
      proof sharp_axes_make_a_sharp_view(view, across, down)
      proof sharp_axes_show_the_box(view, across, down, box)
      prove sharp.is_barely_moved_from(view)
        and view.has_within_margin(latitudes, longitudes, margin)
      return sharp
    }
  }

  fail :does_not_fit
}

// This is a share of half the square's side. It's more than rounding, and well within the
// micrometer in which a tie may go either way.
const tie_nudge = 2e-15

inline fn Axis.nudged(self, share: F64) -> Axis {
  Axis { ..self, center: @center + share * @grid.half_side() }
}

// Sharpens the axis, unless that would push one of the offsets off screen. A tie goes the other way
// if it has to, or a screen of one pixel couldn't show (0, 0) at any zoom.
fn Axis.sharpened_to_show(self, low: F64, high: F64) -> Axis? {
  proved require @center.abs() <= @grid.half_side()

  claim if result is some(sharp) {
    @can_sharpen_to(sharp) and sharp.shows(low) and sharp.shows(high)
  }

  for nudge in [0.0, tie_nudge, -tie_nudge] {
    proof a_nudge_finds_a_sharp_center(self, nudge)
    sharp = @nudged(nudge).sharpened()
    if sharp.shows(low) and sharp.shows(high) { return sharp }
  }

  none
}

fn View.has_room_for(self, x: F64, y: F64, margin: Size) -> Bool {
  @across().has_room_for(x, margin) and @down().has_room_for(-y, margin)
}

// This asks `shows`, as `pixels_of` will, so that rounding can't make the two disagree.
fn Axis.has_room_for(self, offset: F64, margin: Size) -> Bool {
  @shows(offset) and @line_at(margin) <= offset <= @line_at(@length - margin)
}

spec fn Bounds.surrounds(self, position: (F64, F64)) -> Bool {
  @left <= position.0 <= @right and @bottom <= position.1 <= @top
}

// Returns the smallest box around the places that a fit counts, or none if there are none.
fn Projection.box_around(self, latitudes: [F64], longitudes: [F64]) -> Bounds? {
  require longitudes.size == latitudes.size

  claim (result is none) == not @has_place_to_fit(latitudes, longitudes)
  claim if result is some(box) {
    @grid.has(box.left, box.top) and @grid.has(box.right, box.bottom)
  }

  claim if result is some(box) {
    every i, latitude in latitudes {
      if @fit_counts(latitude, longitudes[i]) {
        box.surrounds(@counted_at(latitude, longitudes[i]))
      }
    }
  }

  extent = @extent(latitudes, longitudes)
  if extent.left > extent.right { none } else { extent }
}

// The extent of no positions.
const nowhere = Bounds {
  left: F64.infinity(),
  right: -F64.infinity(),
  bottom: F64.infinity(),
  top: -F64.infinity(),
}

// Each of these is one instruction, unlike `min` and `max`, and passes over a NaN in `other`.
inline fn Bounds.joined(self, other: Bounds) -> Bounds {
  Bounds {
    left: if other.left < @left { other.left } else { @left },
    right: if other.right > @right { other.right } else { @right },
    bottom: if other.bottom < @bottom { other.bottom } else { @bottom },
    top: if other.top > @top { other.top } else { @top },
  }
}

spec fn Bounds.holds(self, other: Bounds) -> Bool {
  @left <= other.left and other.right <= @right and @bottom <= other.bottom and other.top <= @top
}

// It's in the square, and it's empty unless there's a place to fit.
spec fn Projection.allows(self, extent: Bounds, has_place: Bool) -> Bool {
  edge = @grid.half_side()
  Bounds { left: -edge, right: edge, bottom: -edge, top: edge }.holds(extent)
    and (has_place or nowhere.holds(extent))
}

// It's an allowed extent, and holds those of the first `count` places that a fit counts.
spec fn Projection.is_extent_of(
  self,
  latitudes: [F64],
  longitudes: [F64],
  count: Int,
  extent: Bounds,
) -> Bool {
  longitudes.size == latitudes.size
    and @allows(extent, @has_place_to_fit(latitudes, longitudes))
    and every i in 0..min(count, latitudes.size) {
      not @fit_counts(latitudes[i], longitudes[i])
        or extent.surrounds(@counted_at(latitudes[i], longitudes[i]))
    }
}

// Returns the extent of the places that a fit counts.
fn Projection.extent(self, latitudes: [F64], longitudes: [F64]) -> Bounds {
  require longitudes.size == latitudes.size

  claim @is_extent_of(latitudes, longitudes, latitudes.size, result)

  size = summary_share_size(latitudes.size)
  if latitudes.size <= size { return @extent_of_share(latitudes, longitudes) }
  summaries = parallel.filled_by(latitudes.size.ceil_div(size), k => {
    @extent_of_share(latitudes.chunk_up_to(k, size), longitudes.chunk_up_to(k, size))
  })

  var extent = nowhere
  for k, more in summaries {
    invariant @is_extent_of(latitudes, longitudes, k * size, extent)

    extent = extent.joined(more)
  }

  extent
}

// This keeps only one run's positions at a time. With longer ones, copying the latitudes would wait
// for memory.
simd fn Projection.extent_of_share(self, latitudes: [F64], longitudes: [F64]) -> Bounds {
  require longitudes.size == latitudes.size

  claim @is_extent_of(latitudes, longitudes, latitudes.size, result)

  simd512.enable()
  var counted = [0.0; run_size], flags = [Flag.usable; run_size]
  var xs = [0.0; run_size], ys = [0.0; run_size], lanes = Lanes {}
  for start in 0..latitudes.size by run_size {
    invariant every k in 0..run_size {
      @allows(lanes.extent(k), @has_place_to_fit(latitudes, longitudes))
    }

    invariant every i in 0..min(start, latitudes.size) {
      not @fit_counts(latitudes[i], longitudes[i])
        or lanes.extent(i % run_size).surrounds(@counted_at(latitudes[i], longitudes[i]))
    }

    end = min(start + run_size, latitudes.size)
    count = end - start
    fetch_ahead(latitudes[start..])
    for k, latitude in latitudes[start..end] { counted[k] = @counted_latitude(latitude) }
    @find_positions(
      counted[..count],
      longitudes[start..end],
      edit xs[..count],
      edit ys[..count],
      edit flags[..count],
    )
    proof projecting_counts_each_place(
      self,
      latitudes[start..end],
      counted[..count],
      longitudes[start..end],
      xs[..count],
      ys[..count],
      flags[..count],
    )
    spec before = lanes
    lanes.add(xs[..count], ys[..count])
    prove every k in 0..run_size { lanes.extent(k).holds(before.extent(k)) }
    prove every i in start..end {
      not @fit_counts(latitudes[i], longitudes[i])
        or lanes.extent(i % run_size).surrounds(@counted_at(latitudes[i], longitudes[i]))
    } by {
      prove i % run_size == i - start
    }
  }

  var extent = nowhere
  for k in 0..run_size {
    invariant @allows(extent, @has_place_to_fit(latitudes, longitudes))
    invariant every j in 0..k { extent.holds(lanes.extent(j)) }

    extent = extent.joined(lanes.extent(k))
  }

  extent
}

// A limit is often written to six decimal places, and rounded up.
const limit_slack = 1e-6

// Moves a valid latitude that's within the slack of a limit onto it.
inline fn Projection.counted_latitude(self, latitude: F64) -> F64 {
  (south, north) = (max(@south_limit - limit_slack, -90.0), min(@north_limit + limit_slack, 90.0))
  is_near = (south <= latitude) & (latitude <= north)
  if is_near { latitude.clamp(@south_limit, @north_limit) } else { latitude }
}

// An extent for each index of a run, so that a vector of positions can be added at once.
type Lanes {
  lefts: [F64; run_size] = [nowhere.left; run_size],
  rights: [F64; run_size] = [nowhere.right; run_size],
  bottoms: [F64; run_size] = [nowhere.bottom; run_size],
  tops: [F64; run_size] = [nowhere.top; run_size],
}

inline fn Lanes.extent(self, k: Size) -> Bounds {
  require k < run_size

  Bounds { left: @lefts[k], right: @rights[k], bottom: @bottoms[k], top: @tops[k] }
}

inline fn Bounds.at(x: F64, y: F64) -> Bounds { Bounds { left: x, right: x, bottom: y, top: y } }

// A flagged place's NaNs change nothing.
inline fn Lanes.add(edit self, xs: [F64], ys: [F64]) {
  require xs.size <= run_size, ys.size == xs.size

  claim every k in 0..run_size {
    before = (old self).extent(k)
    identical(@extent(k), if k < xs.size { before.joined(Bounds.at(xs[k], ys[k])) } else { before })
  }

  for k, x in xs {
    wider = @extent(k).joined(Bounds.at(x, ys[k]))
    (@lefts[k], @rights[k]) = (wider.left, wider.right)
    (@bottoms[k], @tops[k]) = (wider.bottom, wider.top)
  }
}
