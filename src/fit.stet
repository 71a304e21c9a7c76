// Choosing the view that shows a list of places. extent.stet finds how far they reach.
part of mapcoords

// The position is on screen, and at least `margin` pixels from all four edges.
pub spec fn View.is_within_margin(self, position: (F64, F64), margin: Size) -> Bool {
  ((x, y), inner) = (position, @edges(margin))
  @is_on_screen(x, y) and inner.left <= x <= inner.right and inner.bottom <= y <= inner.top
}

pub spec fn View.has_within_margin(
  self,
  latitudes: [F64],
  longitudes: [F64],
  margin: Size,
) -> Bool {
  longitudes.size == latitudes.size and every i, latitude in latitudes {
    if @projection.fit_counts(latitude, longitudes[i]) {
      @is_within_margin(@projection.counted_at(latitude, longitudes[i]), margin)
    }
  }
}

// Returns the view that's centered on the usable places, at the deepest zoom that has them all on
// screen and at least `margin` pixels from its edges. It's then sharpened, which can move a place
// half a pixel into the margin, but never off screen. A valid place that's at most a millionth of a
// degree beyond a latitude limit counts as if it were on that limit.
pub fn View.fit(
  projection: Projection,
  latitudes: [F64],
  longitudes: [F64],
  width: Int,
  height: Int,
  margin: Int = 0,
  deepest_zoom: Zoom = 18,
) -> View fails ViewError {
  require longitudes.size == latitudes.size

  claim if not (1 <= width <= 16_384 and 1 <= height <= 16_384) {
    fails :bad_size(_, _)
  } else if margin < 0 or 2 * margin >= width or 2 * margin >= height {
    fails :bad_margin(_)
  } else if not projection.has_place_to_fit(latitudes, longitudes) {
    fails :no_usable_place
  } else {
    succeeds or fails :does_not_fit
  }

  claim if succeeds {
    result.has_screen(projection, width, height)
      and result.zoom <= deepest_zoom
      and result.is_sharp()
  }

  claim if succeeds {
    every i, latitude in latitudes {
      if projection.fit_counts(latitude, longitudes[i]) {
        (x, y) = projection.counted_at(latitude, longitudes[i])
        result.is_on_screen(x, y)
      }
    }
  }

  // The margin is measured before the view is sharpened.
  claim if succeeds {
    any before: View {
      result.is_barely_moved_from(before)
        and before.has_within_margin(latitudes, longitudes, margin)
    }
  }

  if not is_screen_size(width, height) { fail :bad_size(width, height) }
  if not (0 <= margin < min(width, height).ceil_div(2)) { fail :bad_margin(margin) }
  extent = projection.extent_to_fit(latitudes, longitudes) else fail :no_usable_place

  center = ((extent.left + extent.right) / 2.0, (extent.bottom + extent.top) / 2.0)
  if not projection.grid.has(center.0, center.1) {
    panic("an extent in the square has its middle there")
  }

  for zoom in reverse 0..deepest_zoom + 1 {
    view = View { projection, center, zoom, width, height }
    if view.has_room_for(extent.left, extent.top, margin)
        and view.has_room_for(extent.right, extent.bottom, margin) {
      across = view.across().sharpened_to_show(extent.left, extent.right) else continue
      down = view.down().sharpened_to_show(-extent.top, -extent.bottom) else continue
      sharp = view.centered_on(across, down)
      proof corners_leave_room_for_the_rest(view, extent, margin)
      proof sharp_axes_make_a_sharp_view(view, across, down)
      proof sharp_axes_show_the_extent(view, across, down, extent)
      prove sharp.is_barely_moved_from(view)
        and view.has_within_margin(latitudes, longitudes, margin)
      return sharp
    }
  }

  fail :does_not_fit
}

fn View.has_room_for(self, x: F64, y: F64, margin: Size) -> Bool {
  @across().has_room_for(x, margin) and @down().has_room_for(-y, margin)
}
