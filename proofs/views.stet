// Why a view's places and tiles agree about what's on screen, however the floats round.
part of mapcoords

proof fn axes_follow_the_rule(view: View, x: F64, y: F64) {
  require view.projection.grid.has(x, y)

  claim view.is_on_screen(x, y) == (view.across().shows(x) and view.down().shows(-y))
}

// `project` gave a place this position and flag.
spec fn Projection.has_drawn(
  self,
  latitude: F64,
  longitude: F64,
  x: F64,
  y: F64,
  flag: Flag,
) -> Bool {
  flag == @flag_for(latitude, longitude)
    and if flag == :usable {
      identical((x, y), @drawn_at(latitude, longitude)) and @grid.has(x, y)
    } else {
      x.is_nan() and y.is_nan()
    }
}

proof fn projecting_draws_each_place(
  map: Projection,
  latitudes: [F64],
  longitudes: [F64],
  xs: [F64],
  ys: [F64],
  flags: [Flag],
) {
  require map.has_projected(latitudes, longitudes, xs, ys, flags)

  claim every i, flag in flags {
    map.has_drawn(latitudes[i], longitudes[i], xs[i], ys[i], flag)
  }
}

proof fn nans_are_nowhere(view: View, x: F64, y: F64) {
  require x.is_nan(), y.is_nan()

  claim view.pixel_for(x, y).0.is_nan() and view.pixel_for(x, y).1.is_nan()
  claim not view.across().shows(x)

  prove view.across().pixel_of(x).is_nan() and view.down().pixel_of(-y).is_nan()
}

proof fn a_shown_offset_is_in_the_image(axis: Axis, offset: F64) {
  require axis.center.abs() <= axis.grid.half_side(), offset.abs() <= axis.grid.half_side()

  spec pixel = axis.drawn_pixel(offset, axis.window())
  claim if axis.shows(offset) {
    0.0 <= pixel <= F64(axis.length) and (pixel < F64(axis.length) or offset >= axis.end_offset())
  }

  prove not axis.pixel_of(offset).is_nan()
  prove 0.0 <= F64(axis.length) * (1.0 - F64.epsilon()) < F64(axis.length)
}

// The same goes for both axes of a place's answer.
internal proof fn an_answer_is_in_the_image(view: View, latitude: F64, longitude: F64) {
  spec position = view.projection.drawn_at(latitude, longitude)
  spec square = view.projection.bounds(Tile { zoom: 0, column: 0, row: 0 })
  spec pixel = view.pixel_for(position.0, position.1)
  claim if view.is_on_screen(position.0, position.1) {
    0.0 <= pixel.0 <= F64(view.width)
      and 0.0 <= pixel.1 <= F64(view.height)
      and (pixel.0 < F64(view.width) or position.0 == view.edges(0).right == square.right)
      and (pixel.1 < F64(view.height) or position.1 == view.edges(0).bottom == square.bottom)
  }

  if view.is_on_screen(position.0, position.1) {
    a_shown_offset_is_in_the_image(view.across(), position.0)
    a_shown_offset_is_in_the_image(view.down(), -position.1)
  }
}

proof fn a_position_gives_its_answer(
  view: View,
  latitude: F64,
  longitude: F64,
  x: F64,
  y: F64,
  flag: Flag,
) {
  require view.projection.has_drawn(latitude, longitude, x, y, flag)

  spec is_shown = view.across().shows(x) and view.down().shows(-y)
  claim view.is_answer_for(latitude, longitude, view.pixel_for(x, y), flag, is_shown)

  if flag == :usable { axes_follow_the_rule(view, x, y) } else { nans_are_nowhere(view, x, y) }
}

proof fn corners_leave_room_for_the_rest(view: View, extent: Extent, margin: Size) {
  require view.projection.grid.has(extent.left, extent.top),
    view.has_room_for(extent.left, extent.top, margin)
  require view.projection.grid.has(extent.right, extent.bottom)
  require view.has_room_for(extent.right, extent.bottom, margin)

  claim every position: (F64, F64) {
    if extent.surrounds(position) { view.is_within_margin(position, margin) }
  }
}

// Near the largest float, half a screen is lost in rounding.
proof fn centering_cannot_overflow(pixel: F64, middle: F64) {
  require pixel.is_finite(), 0.0 <= middle <= 8192.0

  claim (pixel - middle).is_finite()

  prove -F64.max_value() - 8192.0 <= pixel - 8192.0
}

proof fn projecting_counts_each_place(
  map: Projection,
  latitudes: [F64],
  counted: [F64],
  longitudes: [F64],
  xs: [F64],
  ys: [F64],
  flags: [Flag],
) {
  require map.has_projected(counted, longitudes, xs, ys, flags), latitudes.size == counted.size
  require every i, latitude in latitudes { identical(counted[i], map.counted_latitude(latitude)) }

  claim every i, latitude in latitudes {
    if map.fit_counts(latitude, longitudes[i]) {
      identical((xs[i], ys[i]), map.counted_at(latitude, longitudes[i]))
        and map.grid.has(xs[i], ys[i])
    } else {
      xs[i].is_nan() and ys[i].is_nan()
    }
  }

  projecting_draws_each_place(map, counted, longitudes, xs, ys, flags)
}

spec fn View.has_in_range(self, tile: Tile) -> Bool {
  tile.zoom == @zoom
    and @across().first_tile() <= tile.column <= @across().last_tile()
    and @down().first_tile() <= tile.row <= @down().last_tile()
}

// These are the tiles in range that come before this column and row, in order.
spec fn View.has_listed(self, tiles: [ScreenTile], column: Int, row: Int) -> Bool {
  are_by_rows(tiles)
    and every each in tiles {
      @has_in_range(each.tile) and each.tile.is_before(column, row)
    }
    and every tile: Tile {
      if @has_in_range(tile) and tile.is_before(column, row) {
        any each in tiles { each.tile == tile }
      }
    }
}

// Even at the deepest zoom, half a pixel isn't lost in rounding.
proof fn the_center_is_between_the_edges(axis: Axis) {
  require axis.center.abs() <= axis.grid.half_side()

  claim axis.start_offset() < axis.center < axis.end_offset()

  if axis.start_pixels_if_sharp() is some(start) {
    offsets_rise(axis, 2 * start, 2 * start + axis.length)
    offsets_rise(axis, 2 * start + axis.length, 2 * (start + axis.length))
  } else {
    prove axis.offset_at(0.0) < axis.center < axis.offset_at(F64(axis.length))
  }
}

// The screen has one of the cells from `first` up to `end` exactly when it reaches between their
// edges.
proof fn the_cells_are_what_overlap(axis: Axis, first: Int, end: Int) {
  require axis.center.abs() <= axis.grid.half_side(), 0 <= first < end <= cell_count

  claim (axis.first_cell() < end) == (axis.start_offset() < axis.grid.edge(end))
  claim (first <= axis.last_cell()) == (axis.grid.edge(first) < axis.end_offset())

  grid = axis.grid
  the_center_is_between_the_edges(axis)
  edges_span_the_square(grid)
  edges_rise(grid, 0, end)
  edges_rise(grid, first, cell_count)
  cells_hold_their_own(grid, axis.start_offset(), 0, end)
  cells_hold_their_own(grid, axis.end_offset(), first, cell_count)
  edges_rise(grid, first, grid.cell_of(axis.end_offset()))
}

proof fn the_columns_are_what_overlap(axis: Axis, column: u32) {
  require axis.center.abs() <= axis.grid.half_side(), column < 1 << axis.zoom

  spec cells = 1 << (max_zoom - axis.zoom)
  claim (axis.first_tile() <= column)
    == (axis.start_offset() < axis.grid.edge((column + 1) * cells))
  claim (column <= axis.last_tile()) == (axis.grid.edge(column * cells) < axis.end_offset())

  the_cells_are_what_overlap(axis, column * cells, (column + 1) * cells)
}

proof fn the_range_is_what_overlaps(view: View, tile: Tile) {
  claim view.overlaps(tile) == view.has_in_range(tile)

  if tile.zoom == view.zoom {
    the_columns_are_what_overlap(view.across(), tile.column)
    the_columns_are_what_overlap(view.down(), tile.row)
  }
}

internal proof fn a_shown_position_makes_an_overlap(view: View, x: F64, y: F64, tile: Tile) {
  claim if view.is_on_screen(x, y)
      and tile.zoom == view.zoom
      and view.projection.has_number(x, y, tile) {
    view.overlaps(tile)
  }

  (grid, cells) = (view.projection.grid, 1 << (max_zoom - tile.zoom))
  a_tile_holds_its_own(view.projection, x, y, tile)
  the_center_is_between_the_edges(view.across())
  the_center_is_between_the_edges(view.down())
  edges_span_the_square(grid)
  high_bits_name_a_range(0, tile.zoom, tile.column)
  high_bits_name_a_range(0, tile.zoom, tile.row)
  edges_rise(grid, tile.column * cells, cell_count)
  edges_rise(grid, tile.row * cells, cell_count)
}
