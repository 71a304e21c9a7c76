// Choosing the view that shows a list of places.
part of mapcoords

// Returns the view that's centered on the usable places, at the deepest zoom that has them all on
// screen and at least `margin` pixels from its edges.
pub fn View.fit(
  projection: Projection,
  latitudes: [F64],
  longitudes: [F64],
  width: Int,
  height: Int,
  margin: Int = 0,
  deepest_zoom: Zoom = 18,
) -> View fails ViewError {
  require longitudes.size == latitudes.size

  if not is_screen_size(width, height) { fail :bad_size(width, height) }
  if not (0 <= margin < min(width, height).ceil_div(2)) { fail :bad_margin(margin) }
  box = projection.extent(latitudes, longitudes).bounds() else fail :no_usable_place

  center = ((box.left + box.right) / 2.0, (box.bottom + box.top) / 2.0)
  for zoom in reverse 0..deepest_zoom + 1 {
    view = View { projection, center, zoom, width, height }
    if view.has_room_for(box.left, box.top, margin)
        and view.has_room_for(box.right, box.bottom, margin) {
      return view
    }
  }

  fail :does_not_fit
}

// The position is on screen, and at least `margin` pixels from all four edges.
fn View.has_room_for(self, x: F64, y: F64, margin: Size) -> Bool {
  @across().has_room_for(x, margin) and @down().has_room_for(-y, margin)
}

// This asks `shows`, as `pixels_of` will, so that rounding can't make the two disagree.
fn Axis.has_room_for(self, offset: F64, margin: Size) -> Bool {
  @shows(offset) and @offset_at(F64(margin)) <= offset <= @offset_at(F64(@length - margin))
}

// The `ordered_bits` of the outermost of some positions. An integer's minimum is faster than a
// float's, and doesn't depend on whether 0 or -0 comes first.
type Extent {
  left: u64 = u64.max_value(),
  right: u64 = 0,
  bottom: u64 = u64.max_value(),
  top: u64 = 0,
}

inline fn Extent.at(x: F64, y: F64) -> Extent {
  Extent {
    left: x.ordered_bits(),
    right: x.ordered_bits(),
    bottom: y.ordered_bits(),
    top: y.ordered_bits(),
  }
}

inline fn Extent.join(edit self, other: Extent) {
  (@left, @right) = (min(@left, other.left), max(@right, other.right))
  (@bottom, @top) = (min(@bottom, other.bottom), max(@top, other.top))
}

// Returns none if there are no positions.
fn Extent.bounds(self) -> Bounds? {
  if @left > @right { return none }
  Bounds {
    left: F64.from_ordered_bits(@left),
    right: F64.from_ordered_bits(@right),
    bottom: F64.from_ordered_bits(@bottom),
    top: F64.from_ordered_bits(@top),
  }
}

// Returns the extent of the usable places' positions.
fn Projection.extent(self, latitudes: [F64], longitudes: [F64]) -> Extent {
  require longitudes.size == latitudes.size

  size = part_size(latitudes.size)
  if latitudes.size <= size { return @extent_of_part(latitudes, longitudes) }
  parts = parallel.filled_by(latitudes.size.ceil_div(size), k => {
    @extent_of_part(latitudes.chunk_up_to(k, size), longitudes.chunk_up_to(k, size))
  })

  var extent = Extent {}
  for more in parts { extent.join(more) }
  extent
}

// This keeps only one block's positions at a time.
fn Projection.extent_of_part(self, latitudes: [F64], longitudes: [F64]) -> Extent {
  require longitudes.size == latitudes.size

  var xs = [0.0; block_size], ys = [0.0; block_size], flags = [Flag.usable; block_size]
  var extent = Extent {}
  for start in 0..latitudes.size by block_size {
    end = min(start + block_size, latitudes.size)
    count = end - start
    @project_block(
      latitudes[start..end],
      longitudes[start..end],
      edit xs[..count],
      edit ys[..count],
      edit flags[..count],
    )
    extent.join(Extent.of(xs[..count], ys[..count], flags[..count]))
  }

  extent
}

simd fn Extent.of(xs: [F64], ys: [F64], flags: [Flag]) -> Extent {
  require xs.size == flags.size, ys.size == flags.size

  simd512.enable()
  var extent = Extent {}
  for i, flag in flags {
    point = Extent.at(xs[i], ys[i])
    extent.join(if flag == :usable { point } else { Extent {} })
  }

  extent
}
