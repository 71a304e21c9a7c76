// Choosing the view that shows a list of places.
part of mapcoords

// A fit counts the valid places that are at most a millionth of a degree beyond the usable area.
pub spec fn Projection.fit_counts(self, latitude: F64, longitude: F64) -> Bool {
  @flag_for(latitude, longitude) != :invalid
    and @south_limit - 1e-6 <= latitude <= @north_limit + 1e-6
}

// It counts one that's beyond a limit as if it were on that limit.
pub spec fn Projection.counted_at(self, latitude: F64, longitude: F64) -> (F64, F64) {
  @drawn_at(latitude.clamp(@south_limit, @north_limit), longitude)
}

pub spec fn Projection.has_place_to_fit(self, latitudes: [F64], longitudes: [F64]) -> Bool {
  longitudes.size == latitudes.size
    and any i, latitude in latitudes { @fit_counts(latitude, longitudes[i]) }
}

// The position is on screen, and at least `margin` pixels from all four edges.
pub spec fn View.is_within_margin(self, position: (F64, F64), margin: Size) -> Bool {
  ((x, y), inner) = (position, @edges(margin))
  @is_on_screen(x, y) and inner.left <= x <= inner.right and inner.bottom <= y <= inner.top
}

pub spec fn View.has_within_margin(
  self,
  latitudes: [F64],
  longitudes: [F64],
  margin: Size,
) -> Bool {
  longitudes.size == latitudes.size and every i, latitude in latitudes {
    if @projection.fit_counts(latitude, longitudes[i]) {
      @is_within_margin(@projection.counted_at(latitude, longitudes[i]), margin)
    }
  }
}

// Returns the view that's centered on the usable places, at the deepest zoom that has them all on
// screen and at least `margin` pixels from its edges. It's then sharpened, which can move a place
// half a pixel into the margin, but never off screen.
pub fn View.fit(
  projection: Projection,
  latitudes: [F64],
  longitudes: [F64],
  width: Int,
  height: Int,
  margin: Int = 0,
  deepest_zoom: Zoom = 18,
) -> View fails ViewError {
  require longitudes.size == latitudes.size

  claim if not (1 <= width <= 16_384 and 1 <= height <= 16_384) {
    fails :bad_size(_, _)
  } else if margin < 0 or 2 * margin >= width or 2 * margin >= height {
    fails :bad_margin(_)
  } else if not projection.has_place_to_fit(latitudes, longitudes) {
    fails :no_usable_place
  } else {
    succeeds or fails :does_not_fit
  }

  claim if succeeds {
    result.has_screen(projection, width, height)
      and result.zoom <= deepest_zoom
      and result.is_sharp()
  }

  claim if succeeds {
    every i, latitude in latitudes {
      if projection.fit_counts(latitude, longitudes[i]) {
        (x, y) = projection.counted_at(latitude, longitudes[i])
        result.is_on_screen(x, y)
      }
    }
  }

  // The margin is measured before the view is sharpened.
  claim if succeeds {
    any before: View {
      result.is_barely_moved_from(before)
        and before.has_within_margin(latitudes, longitudes, margin)
    }
  }

  if not is_screen_size(width, height) { fail :bad_size(width, height) }
  if not (0 <= margin < min(width, height).ceil_div(2)) { fail :bad_margin(margin) }
  box = projection.box_around(latitudes, longitudes) else fail :no_usable_place

  center = ((box.left + box.right) / 2.0, (box.bottom + box.top) / 2.0)
  if not projection.grid.has(center.0, center.1) {
    panic("a box in the square has its middle there")
  }

  for zoom in reverse 0..deepest_zoom + 1 {
    view = View { projection, center, zoom, width, height }
    if view.has_room_for(box.left, box.top, margin)
        and view.has_room_for(box.right, box.bottom, margin) {
      across = view.across().sharpened_to_show(box.left, box.right) else continue
      down = view.down().sharpened_to_show(-box.top, -box.bottom) else continue
      sharp = view.centered_on(across, down)
      proof corners_leave_room_for_the_rest(view, box, margin)
      proof sharp_axes_make_a_sharp_view(view, across, down)
      proof sharp_axes_show_the_box(view, across, down, box)
      prove sharp.is_barely_moved_from(view)
        and view.has_within_margin(latitudes, longitudes, margin)
      return sharp
    }
  }

  fail :does_not_fit
}

// This is a share of half the square's side. It's more than rounding, and well within the
// micrometer in which a tie may go either way.
const tie_nudge = 2e-15

inline fn Axis.nudged(self, share: F64) -> Axis {
  Axis { ..self, center: @center + share * @grid.half_side() }
}

// Sharpens the axis, unless that would push one of the offsets off screen. A tie goes the other way
// if it has to, or a screen of one pixel couldn't show (0, 0) at any zoom.
fn Axis.sharpened_to_show(self, low: F64, high: F64) -> Axis? {
  proved require @center.abs() <= @grid.half_side()

  claim if result is some(sharp) {
    @can_sharpen_to(sharp) and sharp.shows(low) and sharp.shows(high)
  }

  for nudge in [0.0, tie_nudge, -tie_nudge] {
    proof a_nudge_finds_a_sharp_center(self, nudge)
    sharp = @nudged(nudge).sharpened()
    if sharp.shows(low) and sharp.shows(high) { return sharp }
  }

  none
}

fn View.has_room_for(self, x: F64, y: F64, margin: Size) -> Bool {
  @across().has_room_for(x, margin) and @down().has_room_for(-y, margin)
}

// This asks `shows`, as `pixels_of` will, so that rounding can't make the two disagree.
fn Axis.has_room_for(self, offset: F64, margin: Size) -> Bool {
  @shows(offset) and @line_at(margin) <= offset <= @line_at(@length - margin)
}

spec fn Bounds.surrounds(self, position: (F64, F64)) -> Bool {
  @left <= position.0 <= @right and @bottom <= position.1 <= @top
}

// Returns the smallest box around the usable places' positions, or none if there are none.
fn Projection.box_around(self, latitudes: [F64], longitudes: [F64]) -> Bounds? {
  require longitudes.size == latitudes.size

  claim (result is none) == not @has_place_to_fit(latitudes, longitudes)
  claim if result is some(box) {
    @grid.has(box.left, box.top) and @grid.has(box.right, box.bottom)
  }

  claim if result is some(box) {
    every i, latitude in latitudes {
      if @fit_counts(latitude, longitudes[i]) {
        box.surrounds(@counted_at(latitude, longitudes[i]))
      }
    }
  }

  extent = @extent(latitudes, longitudes)
  if extent.left > extent.right { return none }
  Bounds {
    left: F64.from_ordered_bits(extent.left),
    right: F64.from_ordered_bits(extent.right),
    bottom: F64.from_ordered_bits(extent.bottom),
    top: F64.from_ordered_bits(extent.top),
  }
}

// The `ordered_bits` of the outermost of some positions. An integer's minimum is faster than a
// float's, and doesn't depend on whether 0 or -0 comes first.
type Extent {
  left: u64 = u64.max_value(),
  right: u64 = 0,
  bottom: u64 = u64.max_value(),
  top: u64 = 0,
}

inline fn Extent.at(x: F64, y: F64) -> Extent {
  Extent {
    left: x.ordered_bits(),
    right: x.ordered_bits(),
    bottom: y.ordered_bits(),
    top: y.ordered_bits(),
  }
}

inline fn Extent.join(edit self, other: Extent) {
  (@left, @right) = (min(@left, other.left), max(@right, other.right))
  (@bottom, @top) = (min(@bottom, other.bottom), max(@top, other.top))
}

spec fn Extent.holds(self, other: Extent) -> Bool {
  @left <= other.left and other.right <= @right and @bottom <= other.bottom and other.top <= @top
}

// It's in the square, and holds those of the first `count` places that a fit counts. It's empty if
// it counts none.
spec fn Projection.is_extent_of(
  self,
  latitudes: [F64],
  longitudes: [F64],
  count: Int,
  extent: Extent,
) -> Bool {
  longitudes.size == latitudes.size
    and is_within(@grid.half_side(), extent.left, extent.right)
    and is_within(@grid.half_side(), extent.bottom, extent.top)
    and (Extent {}.holds(extent) or @has_place_to_fit(latitudes, longitudes))
    and every i in 0..min(count, latitudes.size) {
      (x, y) = @counted_at(latitudes[i], longitudes[i])
      not @fit_counts(latitudes[i], longitudes[i]) or extent.holds(Extent.at(x, y))
    }
}

// Returns the extent of the usable places' positions.
fn Projection.extent(self, latitudes: [F64], longitudes: [F64]) -> Extent {
  require longitudes.size == latitudes.size

  claim @is_extent_of(latitudes, longitudes, latitudes.size, result)

  size = part_size(latitudes.size)
  if latitudes.size <= size { return @extent_of_part(latitudes, longitudes) }
  parts = parallel.filled_by(latitudes.size.ceil_div(size), k => {
    @extent_of_part(latitudes.chunk_up_to(k, size), longitudes.chunk_up_to(k, size))
  })

  var extent = Extent {}
  for k, more in parts {
    invariant @is_extent_of(latitudes, longitudes, k * size, extent)

    extent.join(more)
  }

  extent
}

// This keeps only one block's positions at a time.
fn Projection.extent_of_part(self, latitudes: [F64], longitudes: [F64]) -> Extent {
  require longitudes.size == latitudes.size

  claim @is_extent_of(latitudes, longitudes, latitudes.size, result)

  var xs = [0.0; block_size], ys = [0.0; block_size], flags = [Flag.usable; block_size]
  var extent = Extent {}
  for start in 0..latitudes.size by block_size {
    end = min(start + block_size, latitudes.size)
    count = end - start
    @project_block(
      latitudes[start..end],
      longitudes[start..end],
      edit xs[..count],
      edit ys[..count],
      edit flags[..count],
    )
    proof a_block_has_its_extent(
      self,
      latitudes[start..end],
      longitudes[start..end],
      xs[..count],
      ys[..count],
      flags[..count],
    )
    extent.join(Extent.of(xs[..count], ys[..count], flags[..count]))
  }

  extent
}

simd fn Extent.of(xs: [F64], ys: [F64], flags: [Flag]) -> Extent {
  require xs.size == flags.size, ys.size == flags.size

  claim every i, flag in flags {
    if flag == :usable { result.holds(Extent.at(xs[i], ys[i])) }
  }

  claim every other: Extent {
    other.holds(result)
      or any i, flag in flags { flag == :usable and not other.holds(Extent.at(xs[i], ys[i])) }
  }

  simd512.enable()
  var extent = Extent {}
  for i, flag in flags {
    point = Extent.at(xs[i], ys[i])
    extent.join(if flag == :usable { point } else { Extent {} })
  }

  extent
}
