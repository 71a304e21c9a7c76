// Laws about several calls. This file is only here for its proofs, and callers can't import it.
import ./mapcoords { Projection, Tile, View, Zoom, max_zoom }

// A place gets the same answers wherever it is in a list, and whatever else is there.
pub proof fn a_place_has_its_own_answers(
  projection: Projection,
  latitudes: [F64],
  longitudes: [F64],
  i: Size,
) {
  require longitudes.size == latitudes.size, i < latitudes.size

  claim if projection.project(latitudes, longitudes) returns together {
    if projection.project([latitudes[i]], [longitudes[i]]) returns alone {
      identical(together.get(i), alone.get(0))
    }
  }

  claim identical(
    projection.stretch(latitudes, longitudes).get(i),
    projection.stretch([latitudes[i]], [longitudes[i]]).get(0),
  )
}

// So does a position.
pub proof fn a_position_has_its_own_answers(
  projection: Projection,
  xs: [F64],
  ys: [F64],
  zoom: Zoom,
  i: Size,
) {
  require ys.size == xs.size, i < xs.size

  claim identical(
    projection.unproject(xs, ys).get(i),
    projection.unproject([xs[i]], [ys[i]]).get(0),
  )
  claim projection.tiles_at(xs, ys, zoom).get(i)
    == projection.tiles_at([xs[i]], [ys[i]], zoom).get(0)
}

// A caller who ignores the flags, and passes on a flagged place's numbers, still gets no answer.
pub proof fn a_flagged_place_stays_flagged(
  projection: Projection,
  latitudes: [F64],
  longitudes: [F64],
  zoom: Zoom,
  i: Size,
) {
  require longitudes.size == latitudes.size, i < latitudes.size
  require projection.flag_for(latitudes[i], longitudes[i]) != :usable

  claim if projection.project(latitudes, longitudes) returns positions {
    projection.unproject(positions.xs, positions.ys).flags[i] == :invalid
      and projection.tiles_at(positions.xs, positions.ys, zoom).get(i) is none
  }
}

// A position has a tile at every zoom level if it's in the top tile's square, and otherwise at
// none.
pub proof fn the_square_is_tiled(
  projection: Projection,
  xs: [F64],
  ys: [F64],
  zoom: Zoom,
  i: Size,
) {
  require ys.size == xs.size, i < xs.size

  spec square = projection.bounds(Tile { zoom: 0, column: 0, row: 0 })
  claim (projection.tiles_at(xs, ys, zoom).get(i) is not none)
    == (square.left <= xs[i] <= square.right and square.bottom <= ys[i] <= square.top)

  mapcoords.the_top_tile_is_the_square(projection, xs[i], ys[i])
}

// Zooming in finds a position in one of the four quarters of the tile that it was in.
pub proof fn tiles_nest(projection: Projection, xs: [F64], ys: [F64], zoom: Zoom, i: Size) {
  require ys.size == xs.size, i < xs.size, zoom < max_zoom

  claim if projection.tiles_at(xs, ys, zoom).get(i) is some(parent) {
    projection.tiles_at(xs, ys, zoom + 1).get(i) is some(child)
      and child.column / 2 == parent.column
      and child.row / 2 == parent.row
  }
}

// A position is inside the bounds of the tile that it's given, and of no other at that zoom level.
pub proof fn only_its_own_tile_holds_a_position(
  projection: Projection,
  xs: [F64],
  ys: [F64],
  tile: Tile,
  i: Size,
) {
  require ys.size == xs.size, i < xs.size

  claim projection.is_in_tile(xs[i], ys[i], tile)
    == (projection.tiles_at(xs, ys, tile.zoom).get(i) == tile)

  mapcoords.a_tile_holds_its_own(projection, xs[i], ys[i], tile)
}

// Keeping a usable place in the square never hides a wrong position.
pub proof fn a_usable_place_is_barely_moved(
  projection: Projection,
  latitudes: [F64],
  longitudes: [F64],
  i: Size,
) {
  require longitudes.size == latitudes.size, i < latitudes.size
  require projection.flag_for(latitudes[i], longitudes[i]) == :usable

  spec exact = projection.position_for(latitudes[i], longitudes[i])
  claim if projection.project(latitudes, longitudes) returns positions {
    positions.get(i) is some((x, y)) and (x - exact.0).abs() <= 1e-6 and (y - exact.1).abs() <= 1e-6
  }
}

// An outline that was clipped at the cut, and then rounded, doesn't jump to the map's other edge.
pub proof fn a_place_just_past_the_cut_is_drawn_on_it(
  projection: Projection,
  latitude: F64,
  past_cut: F64,
  on_cut: F64,
) {
  spec past = past_cut - projection.central_meridian
  spec on = on_cut - projection.central_meridian

  require projection.surface is not :polar(_, _)
  require (on == 180.0 and 180.0 < past <= 180.0 + 5e-13)
    or (on == -180.0 and -180.0 - 5e-13 <= past < -180.0)

  claim identical(projection.drawn_at(latitude, past_cut), projection.drawn_at(latitude, on_cut))

  mapcoords.equally_far_east_is_drawn_alike(projection, latitude, past_cut, on_cut)
}

// The spec's rule, from a place to its tile. `other` is any tile at all, at any zoom level.
pub proof fn a_usable_place_is_in_exactly_one_tile(
  projection: Projection,
  latitudes: [F64],
  longitudes: [F64],
  other: Tile,
  i: Size,
) {
  require longitudes.size == latitudes.size, i < latitudes.size
  require projection.flag_for(latitudes[i], longitudes[i]) == :usable

  claim if projection.project(latitudes, longitudes) returns positions {
    projection.tiles_at(positions.xs, positions.ys, other.zoom).get(i) is some(own)
      and own.zoom == other.zoom
      and projection.is_in_tile(positions.xs[i], positions.ys[i], other) == (other == own)
  }

  prove every x: F64 {
    every y: F64 {
      projection.is_in_tile(x, y, other) == projection.has_number(x, y, other)
    }
  } by {
    mapcoords.a_tile_holds_its_own(projection, x, y, other)
  }
}

// However far off a pixel is, only a NaN or an infinity makes it invalid.
pub proof fn a_finite_pixel_is_valid(view: View, xs: [F64], ys: [F64], i: Size) {
  require ys.size == xs.size, i < xs.size

  claim (view.places_at(xs, ys).flags[i] != :invalid) == (xs[i].is_finite() and ys[i].is_finite())
}

// However the floats round, `pixels_of` agrees with the fit.
pub proof fn a_fit_has_every_usable_place_on_screen(
  projection: Projection,
  latitudes: [F64],
  longitudes: [F64],
  width: Int,
  height: Int,
  margin: Int,
  deepest_zoom: Zoom,
  i: Size,
) {
  require longitudes.size == latitudes.size, i < latitudes.size
  require projection.flag_for(latitudes[i], longitudes[i]) == :usable

  claim if View.fit(
    projection, latitudes, longitudes, width, height, margin, deepest_zoom,
  ) returns view {
    if view.pixels_of(latitudes, longitudes) returns pixels { pixels.on_screen[i] }
  }

  // A usable place counts where it's drawn.
  (latitude, longitude) = (latitudes[i], longitudes[i])
  prove projection.fit_counts(latitude, longitude)
  prove identical(
    projection.counted_at(latitude, longitude),
    projection.drawn_at(latitude, longitude),
  )
}

// An app can round an on-screen place's pixel down and index its image, unless both the place and
// the screen's edge are on the square's right or bottom edge.
pub proof fn a_place_on_screen_has_a_pixel_in_the_image(
  view: View,
  latitudes: [F64],
  longitudes: [F64],
  i: Size,
) {
  require longitudes.size == latitudes.size, i < latitudes.size

  spec position = view.projection.drawn_at(latitudes[i], longitudes[i])
  spec square = view.projection.bounds(Tile { zoom: 0, column: 0, row: 0 })
  spec is_at_right = position.0 == square.right and view.edges(0).right == square.right
  spec is_at_bottom = position.1 == square.bottom and view.edges(0).bottom == square.bottom
  claim if view.pixels_of(latitudes, longitudes) returns pixels {
    (x, y) = (pixels.xs[i], pixels.ys[i])
    if pixels.on_screen[i] {
      (0.0 <= x < F64(view.width) or (x == F64(view.width) and is_at_right))
        and (0.0 <= y < F64(view.height) or (y == F64(view.height) and is_at_bottom))
    }
  }

  mapcoords.an_answer_is_in_the_image(view, latitudes[i], longitudes[i])
}

// An app that fetches a view's tiles has the one under each place that it draws.
pub proof fn a_place_on_screen_has_its_tile_listed(
  view: View,
  latitudes: [F64],
  longitudes: [F64],
  i: Size,
) {
  require longitudes.size == latitudes.size, i < latitudes.size

  claim if view.pixels_of(latitudes, longitudes) returns pixels {
    if pixels.on_screen[i] {
      if view.projection.project(latitudes, longitudes) returns positions {
        view.projection.tiles_at(positions.xs, positions.ys, view.zoom).get(i) is some(own)
          and any each in view.tiles() { each.tile == own }
      }
    }
  }

  (x, y) = view.projection.drawn_at(latitudes[i], longitudes[i])
  prove every tile: Tile {
    if view.is_on_screen(x, y)
        and tile.zoom == view.zoom
        and view.projection.has_number(x, y, tile) {
      view.overlaps(tile)
    }
  } by {
    mapcoords.a_shown_position_makes_an_overlap(view, x, y, tile)
  }
}

// A sharpened view's tiles are on whole pixels, and sharpening it again changes nothing.
pub proof fn a_sharpened_view_is_sharp(before: View) {
  spec view = before.sharpened()
  claim mapcoords.are_on_whole_pixels(view.tiles())
  claim identical(view.sharpened(), view)
}

// The same goes for a fitted view.
pub proof fn a_fitted_view_is_sharp(
  projection: Projection,
  latitudes: [F64],
  longitudes: [F64],
  width: Int,
  height: Int,
  margin: Int,
  deepest_zoom: Zoom,
) {
  require longitudes.size == latitudes.size

  claim if View.fit(
    projection, latitudes, longitudes, width, height, margin, deepest_zoom,
  ) returns view {
    mapcoords.are_on_whole_pixels(view.tiles()) and identical(view.sharpened(), view)
  }
}
