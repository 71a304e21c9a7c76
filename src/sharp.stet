// Moving a view so that its tiles' corners are on whole pixels.
part of mapcoords

// Both axes are just where sharpening would put them.
pub spec fn View.is_sharp(self) -> Bool {
  identical(@center, (@across().sharpened().center, y_of(@down().sharpened().center)))
}

// Only the center differs, by at most half a pixel each way.
pub spec fn View.is_barely_moved_from(self, before: View) -> Bool {
  @has_screen(before.projection, before.width, before.height)
    and @zoom == before.zoom
    and before.across().is_near(@center.0)
    and before.down().is_near(-@center.1)
}

// Returns the view with the nearest center in the zoom 0 square that puts its tiles' corners on
// whole pixels. A tie moves the tiles right, or down.
pub fn View.sharpened(self) -> View {
  claim result.is_sharp() and result.is_barely_moved_from(self)
  claim if @is_sharp() { identical(result, self) }

  proof sharpening_finds_a_sharp_center(@across())
  proof sharpening_finds_a_sharp_center(@down())  // Each axis is sharpened by itself.
  proof sharp_axes_make_a_sharp_view(self, @across().sharpened(), @down().sharpened())
  @centered_on(@across().sharpened(), @down().sharpened())
}

// Whether a move by or about these pixels should leave the view sharp. If it's sharp now and
// they're whole, only rounding could blur it.
fn View.should_stay_sharp(self, x: F64, y: F64) -> Bool {
  claim if @is_sharp() and x == x.floor() and y == y.floor() { result }

  @across().start_pixels_if_sharp() is not none
    and @down().start_pixels_if_sharp() is not none
    and x == x.floor()
    and y == y.floor()
}

// Takes back a move's rounding. An axis that stopped at the square's edge stays exactly there,
// though that isn't sharp on an odd screen.
fn View.sharpened_unless_stopped(self) -> View {
  claim result.is_sharp() or result.is_stopped()
  claim result.has_screen(@projection, @width, @height) and result.zoom == @zoom

  (sharp, edge) = (@sharpened(), @projection.grid.half_side())
  x = if @center.0.abs() == edge { @center.0 } else { sharp.center.0 }
  y = if @center.1.abs() == edge { @center.1 } else { sharp.center.1 }
  View { ..sharp, center: (x, y) }
}

fn View.centered_on(self, across: Axis, down: Axis) -> View {
  proved require @projection.grid.has(across.center, down.center)

  View { ..self, center: (across.center, y_of(down.center)) }
}
