// Why a sharp center is in the square, is near the old one and stays put, however the floats round.
part of mapcoords

// Sharpening moves a center by at most half a pixel and `sharp_slack`. These show how that adds up.
// Each is an earlier one with room for a few more roundings, which are at most 1.2e-16 of a number
// each. In meters they're fractions of half the square's side, and in pixels of its whole side.

// A fit first moves the center by `tie_nudge`, which is 2e-15. This allows for rounding the sum.
const nudge_slack = 2.2e-15

// So a center that was on the square's edge may now be a little beyond it.
const nudged_reach = 1.0 + 2.7e-15

// That 2.7e-15 is 1.35e-15 of the whole side, and dividing it into pixels rounds.
const pixel_overhang = 2e-15

// The sharp center is in the square, so it's within half a pixel and that overhang. Finding it
// rounds too.
const pixel_slack = 2.8e-15

// That's 5.6e-15 of half the side, and going back to meters rounds again. With the nudge itself,
// the total is 2.2e-15 + 7e-15, which `slacks_add_up` shows is within `sharp_slack`'s 1e-14.
const meter_slack = 7e-15

proof fn a_fraction_stays_in_the_square(unit: F64, halves: Int, side: Int) {
  require 1e3 <= unit <= 1e7, 256 <= side <= 1 << 38, -side <= halves <= side

  spec units = F64(halves) / F64(side) * 180.0
  claim (unit * units).abs() <= unit * 180.0

  prove F64(-side) <= F64(halves) <= F64(side)
  prove F64(-side) == -F64(side)
  prove unit * -180.0 <= unit * units <= unit * 180.0
  prove unit * -180.0 == -(unit * 180.0)
}

proof fn the_sharp_center_is_in_the_square(axis: Axis) {
  claim axis.sharpened().center.abs() <= axis.grid.half_side()

  a_fraction_stays_in_the_square(
    axis.grid.unit,
    2 * axis.sharp_start_pixels() + axis.length,
    axis.square_pixels(),
  )
}

proof fn offsets_rise(axis: Axis, a: Int, b: Int) {
  require -(1 << 39) <= a < b <= 1 << 39

  claim axis.offset_of_half_pixels(a) < axis.offset_of_half_pixels(b)
}

proof fn rounding_up_moves_by_at_most_one(x: F64, low: Int, high: Int) {
  require -(1 << 38) <= low <= high <= 1 << 38, x.abs() <= 1e12

  spec whole = x.ceil().to_int_clamped(low, high)
  claim whole == low or F64(whole - 1) <= x
  claim whole == high or x <= F64(whole)
}

// The rounding in `sharp_start_pixels`, for a center that's so many pixels from the square's
// middle.
proof fn a_sharp_center_is_near(pixels: F64, odd: Int, half: Int) {
  require 128 <= half <= 1 << 37, 0 <= odd <= 1

  spec side = F64(2 * half)

  require pixels.abs() <= 0.5 * side + pixel_overhang * side

  spec whole = (pixels - 0.5 * F64(odd + 1)).ceil().to_int_clamped(-half, half - odd)
  claim (pixels - 0.5 * F64(2 * whole + odd)).abs() <= 0.5 + pixel_slack * side

  rounding_up_moves_by_at_most_one(pixels - 0.5 * F64(odd + 1), -half, half - odd)
  prove pixels - 0.5 * F64(2 * whole + odd) <= 0.5 + pixel_slack * side by {
    cases whole == half - odd
  }

  prove 0.5 * F64(2 * whole + odd) - pixels <= 0.5 + pixel_slack * side by { cases whole == -half }
}

proof fn near_in_pixels_is_near_in_meters(unit: F64, side: F64, halves: F64, center: F64) {
  require 1e3 <= unit <= 1e7, 256.0 <= side <= 3e11
  require halves.abs() <= 6e11, center.abs() <= nudged_reach * (unit * 180.0)

  spec size = 2.0 * (unit * 180.0) / side

  require (center / size - 0.5 * halves).abs() <= 0.5 + pixel_slack * side

  claim (unit * (halves / side * 180.0) - center).abs() <= 0.5 * size + meter_slack * (unit * 180.0)

  prove (center / size).abs() <= 0.51 * side
  prove halves.abs() <= 1.1 * side
}

proof fn sharpening_barely_moves(axis: Axis) {
  require axis.center.abs() <= nudged_reach * axis.grid.half_side()

  claim (axis.sharpened().center - axis.center).abs()
    <= 0.5 * axis.grid.meters_per_pixel(axis.zoom) + meter_slack * axis.grid.half_side()

  (unit, side, odd) = (axis.grid.unit, F64(axis.square_pixels()), axis.length % 2)
  (halves, whole) =
    (2 * axis.sharp_start_pixels() + axis.length, axis.sharp_start_pixels() + axis.length / 2)
  a_sharp_center_is_near(
    axis.center / axis.grid.meters_per_pixel(axis.zoom),
    odd,
    axis.half_square_pixels(),
  )
  near_in_pixels_is_near_in_meters(unit, side, F64(halves), axis.center)
}

proof fn offsets_convert_back(axis: Axis, halves: Int) {
  require halves.abs() <= 1 << 39

  claim (
    axis.offset_of_half_pixels(halves) / axis.grid.meters_per_pixel(axis.zoom) - 0.5 * F64(halves)
  ).abs() <= 0.01

  prove 1e3 <= axis.grid.unit <= 1e7
  prove 256.0 <= F64(tile_size << axis.zoom) <= 3e11
}

// The rounding in `sharp_start_pixels` again, for a center that's already about sharp.
proof fn a_sharp_center_rounds_to_itself(pixels: F64, whole: Int, odd: Int, half: Int) {
  require 128 <= half <= 1 << 37, 0 <= odd <= 1, -half <= whole <= half - odd
  require (pixels - 0.5 * F64(2 * whole + odd)).abs() <= 0.01

  claim (pixels - 0.5 * F64(odd + 1)).ceil().to_int_clamped(-half, half - odd) == whole

  prove F64(whole) - 0.6 < pixels - 0.5 * F64(odd + 1) < F64(whole) - 0.4
}

proof fn sharpening_stays_put(axis: Axis) {
  claim axis.sharpened().sharp_start_pixels() == axis.sharp_start_pixels()

  (halves, odd) = (2 * axis.sharp_start_pixels() + axis.length, axis.length % 2)
  whole = axis.sharp_start_pixels() + axis.length / 2
  pixels = axis.offset_of_half_pixels(halves) / axis.grid.meters_per_pixel(axis.zoom)
  offsets_convert_back(axis, halves)
  a_sharp_center_rounds_to_itself(pixels, whole, odd, axis.half_square_pixels())
}

proof fn sharpening_finds_a_sharp_center(axis: Axis) {
  require axis.center.abs() <= axis.grid.half_side()

  claim axis.can_sharpen_to(axis.sharpened())

  (half_side, half_pixel) = (axis.grid.half_side(), 0.5 * axis.grid.meters_per_pixel(axis.zoom))
  prove half_pixel + meter_slack * half_side <= half_pixel + sharp_slack * half_side
  sharpening_barely_moves(axis)
  the_sharp_center_is_in_the_square(axis)
  sharpening_stays_put(axis)
}

proof fn a_nudge_is_small(half_side: F64, center: F64, nudge: F64) {
  require 1e5 <= half_side <= 2e9, center.abs() <= half_side, nudge.abs() <= tie_nudge

  spec nudged = center + nudge * half_side
  claim nudged.abs() <= nudged_reach * half_side
    and (nudged - center).abs() <= nudge_slack * half_side
}

proof fn slacks_add_up(half_side: F64, size: F64, first: F64, second: F64, third: F64) {
  require 1e5 <= half_side <= 2e9, 1e-6 <= size <= 0.01 * half_side
  require first.abs() <= half_side,
    second.abs() <= nudged_reach * half_side,
    third.abs() <= half_side
  require (second - first).abs() <= nudge_slack * half_side
  require (third - second).abs() <= 0.5 * size + meter_slack * half_side

  claim (third - first).abs() <= 0.5 * size + sharp_slack * half_side
}

proof fn a_nudge_finds_a_sharp_center(axis: Axis, nudge: F64) {
  require axis.center.abs() <= axis.grid.half_side(), nudge.abs() <= tie_nudge

  spec sharp = axis.nudged(nudge).sharpened()
  claim axis.can_sharpen_to(sharp)

  (half_side, size) = (axis.grid.half_side(), axis.grid.meters_per_pixel(axis.zoom))
  prove 1e3 <= axis.grid.unit <= 1e7
  prove 256.0 <= F64(axis.square_pixels()) <= 3e11
  prove size <= 0.01 * half_side
  a_nudge_is_small(half_side, axis.center, nudge)
  sharpening_barely_moves(axis.nudged(nudge))
  the_sharp_center_is_in_the_square(axis.nudged(nudge))
  sharpening_stays_put(axis.nudged(nudge))
  slacks_add_up(half_side, size, axis.center, axis.nudged(nudge).center, sharp.center)
}

proof fn equal_terms_add_alike(x: F64, a: F64, b: F64) {
  require x.abs() <= 1e20, a.abs() <= 1e20, a == b

  claim x + a == x + b
}

// A view's y goes by way of `y_of`, which can change the sign of a 0.
proof fn equal_centers_sharpen_alike(axis: Axis, center: F64) {
  require center == axis.center

  spec other = Axis { ..axis, center }
  claim other.sharp_start_pixels() == axis.sharp_start_pixels()
  claim identical(other.sharpened(), axis.sharpened())

  (size, less) = (axis.grid.meters_per_pixel(axis.zoom), 0.5 * F64(axis.length % 2 + 1))
  if center == 0.0 {
    prove 0.5 <= less <= 1.0
    prove center / size - less == -less and axis.center / size - less == -less
  }
}

proof fn equal_centers_show_alike(axis: Axis, center: F64) {
  require center == axis.center, center.abs() <= axis.grid.half_side()

  spec other = Axis { ..axis, center }
  claim other.start_offset() == axis.start_offset() and other.end_offset() == axis.end_offset()

  equal_centers_sharpen_alike(axis, center)
  prove other.start_pixels_if_sharp() == axis.start_pixels_if_sharp()
  size = axis.grid.meters_per_pixel(axis.zoom)
  equal_terms_add_alike((0.0 - axis.middle_pixel()) * size, center, axis.center)
  equal_terms_add_alike((F64(axis.length) - axis.middle_pixel()) * size, center, axis.center)
  prove other.offset_at(0.0) == axis.offset_at(0.0)
  prove other.offset_at(F64(axis.length)) == axis.offset_at(F64(axis.length))
  if axis.start_pixels_if_sharp() is some(start) {
    prove identical(other.offset_of_half_pixels(2 * start), axis.offset_of_half_pixels(2 * start))
    prove identical(
      other.offset_of_half_pixels(2 * (start + axis.length)),
      axis.offset_of_half_pixels(2 * (start + axis.length)),
    )
    prove axis.offset_of_half_pixels(2 * start).abs() <= 1e20
    prove axis.offset_of_half_pixels(2 * (start + axis.length)).abs() <= 1e20
  }
}

proof fn sharp_axes_make_a_sharp_view(view: View, across: Axis, down: Axis) {
  require view.across().can_sharpen_to(across), view.down().can_sharpen_to(down)

  spec sharp = view.centered_on(across, down)
  claim sharp.is_sharp() and sharp.is_barely_moved_from(view)

  prove -y_of(down.center) == down.center
  prove -y_of(down.center) - view.down().center == down.center - view.down().center
  equal_centers_sharpen_alike(down, -y_of(down.center))
}

proof fn a_sharp_view_has_sharp_starts(view: View) {
  claim if view.is_sharp() {
    view.across().start_pixels_if_sharp() is not none
      and view.down().start_pixels_if_sharp() is not none
  }
}

proof fn sharp_axes_show_the_extent(view: View, across: Axis, down: Axis, extent: Extent) {
  require view.projection.grid.has(across.center, down.center)
  require view.projection.grid.has(extent.left, extent.top),
    view.projection.grid.has(extent.right, extent.bottom)
  require identical(across, Axis { ..view.across(), center: across.center })
  require identical(down, Axis { ..view.down(), center: down.center })
  require across.shows(extent.left),
    across.shows(extent.right),
    down.shows(-extent.top),
    down.shows(-extent.bottom)

  claim every position: (F64, F64) {
    if extent.surrounds(position) {
      view.centered_on(across, down).is_on_screen(position.0, position.1)
    }
  }

  prove -y_of(down.center) == down.center

  equal_centers_show_alike(down, -y_of(down.center))
}
