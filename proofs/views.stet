// Why a view's places and tiles agree about what's on screen, however the floats round.
part of mapcoords

proof fn axes_follow_the_rule(view: View, x: F64, y: F64) {
  require view.projection.grid.has(x, y)

  claim view.is_on_screen(x, y) == (view.across().shows(x) and view.down().shows(-y))
}

// `project` gave a place this position and flag.
spec fn Projection.has_drawn(
  self,
  latitude: F64,
  longitude: F64,
  x: F64,
  y: F64,
  flag: Flag,
) -> Bool {
  flag == @flag_for(latitude, longitude)
    and if flag == :usable {
      identical((x, y), @drawn_at(latitude, longitude)) and @grid.has(x, y)
    } else {
      x.is_nan() and y.is_nan()
    }
}

proof fn projecting_draws_each_place(
  map: Projection,
  latitudes: [F64],
  longitudes: [F64],
  xs: [F64],
  ys: [F64],
  flags: [Flag],
) {
  require map.has_projected(latitudes, longitudes, xs, ys, flags)

  claim every i, flag in flags {
    map.has_drawn(latitudes[i], longitudes[i], xs[i], ys[i], flag)
  }
}

proof fn a_position_gives_its_answer(
  view: View,
  latitude: F64,
  longitude: F64,
  x: F64,
  y: F64,
  flag: Flag,
) {
  require view.projection.has_drawn(latitude, longitude, x, y, flag)

  spec is_shown = view.across().shows(x) and view.down().shows(-y)
  claim view.is_answer_for(latitude, longitude, view.pixel_for(x, y), flag, is_shown)

  if flag == :usable { axes_follow_the_rule(view, x, y) }
}
