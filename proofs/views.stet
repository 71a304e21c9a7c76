// Why a view's places and tiles agree about what's on screen, however the floats round.
part of mapcoords

proof fn axes_follow_the_rule(view: View, x: F64, y: F64) {
  require view.projection.grid.has(x, y)

  claim view.is_on_screen(x, y) == (view.across().shows(x) and view.down().shows(-y))
}

// `project` gave a place this position and flag.
spec fn Projection.has_drawn(
  self,
  latitude: F64,
  longitude: F64,
  x: F64,
  y: F64,
  flag: Flag,
) -> Bool {
  flag == @flag_for(latitude, longitude)
    and if flag == :usable {
      identical((x, y), @drawn_at(latitude, longitude)) and @grid.has(x, y)
    } else {
      x.is_nan() and y.is_nan()
    }
}

proof fn projecting_draws_each_place(
  map: Projection,
  latitudes: [F64],
  longitudes: [F64],
  xs: [F64],
  ys: [F64],
  flags: [Flag],
) {
  require map.has_projected(latitudes, longitudes, xs, ys, flags)

  claim every i, flag in flags {
    map.has_drawn(latitudes[i], longitudes[i], xs[i], ys[i], flag)
  }
}

proof fn a_position_gives_its_answer(
  view: View,
  latitude: F64,
  longitude: F64,
  x: F64,
  y: F64,
  flag: Flag,
) {
  require view.projection.has_drawn(latitude, longitude, x, y, flag)

  spec is_shown = view.across().shows(x) and view.down().shows(-y)
  claim view.is_answer_for(latitude, longitude, view.pixel_for(x, y), flag, is_shown)

  if flag == :usable { axes_follow_the_rule(view, x, y) }
}

proof fn corners_leave_room_for_the_rest(view: View, box: Bounds, margin: Size) {
  require view.projection.grid.has(box.left, box.top), view.has_room_for(box.left, box.top, margin)
  require view.projection.grid.has(box.right, box.bottom)
  require view.has_room_for(box.right, box.bottom, margin)

  claim every position: (F64, F64) {
    if box.surrounds(position) { view.is_within_margin(position, margin) }
  }
}

// Near the largest float, half a screen is lost in rounding.
proof fn centering_cannot_overflow(pixel: F64, middle: F64) {
  require pixel.is_finite(), 0.0 <= middle <= 8192.0

  claim (pixel - middle).is_finite()

  prove pixel - 8192.0 <= pixel - middle <= pixel
  prove -F64.max_value() - 8192.0 <= pixel - 8192.0
}

proof fn a_block_has_its_extent(
  map: Projection,
  latitudes: [F64],
  longitudes: [F64],
  xs: [F64],
  ys: [F64],
  flags: [Flag],
) {
  require map.has_projected(latitudes, longitudes, xs, ys, flags)

  claim map.is_extent_of(latitudes, longitudes, latitudes.size, Extent.of(xs, ys, flags))

  projecting_draws_each_place(map, latitudes, longitudes, xs, ys, flags)
  (low, high) = ((-map.grid.half_side()).ordered_bits(), map.grid.half_side().ordered_bits())
  square = Extent { left: low, right: high, bottom: low, top: high }
  prove map.grid.half_side() > 0.0
  prove every i, flag in flags {
    if flag == :usable { square.holds(Extent.at(xs[i], ys[i])) }
  }

  prove square.holds(Extent.of(xs, ys, flags))
  prove map.has_usable_place(latitudes, longitudes) or Extent {}.holds(Extent.of(xs, ys, flags))
}
