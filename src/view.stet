// The part of a map that a screen shows. Pixels run right and down from its top left corner.
part of mapcoords

// These two are in pixels.
pub const tile_size = 256
pub const max_screen_size = 16_384

pub type ScreenSize = Int where 1 <= it <= max_screen_size

pub type View {
  pub readonly projection: Projection,
  // The position, as (x, y), that's at half the width and height.
  pub readonly center: (F64, F64),
  pub readonly zoom: Zoom,
  pub readonly width: ScreenSize,
  pub readonly height: ScreenSize,
}
  claim @projection.grid.has(@center.0, @center.1)

pub type ViewError =
  | bad_size(width: Int, height: Int)
  | bad_center(x: F64, y: F64)
  | bad_margin(Int)
  | no_usable_place
  | does_not_fit
  | not_finite(x: F64, y: F64)  // This is a drag, or the pixel that a zoom is about.

pub ViewError is Shown {
  fn text(self) -> Text {
    match self {
      :bad_size(width, height) =>
        "the size {width} by {height} isn't from 1 to {max_screen_size} pixels each way"
      :bad_center(x, y) => "the center ({x}, {y}) isn't in the zoom 0 square"
      :bad_margin(margin) => "the margin {margin} is negative, or at least half the width or height"
      :no_usable_place => "there's no usable place to fit"
      :does_not_fit => "the places don't fit even at zoom 0"
      :not_finite(x, y) => "({x}, {y}) aren't both finite numbers of pixels"
    }
  }
}

// Where the screen's edges are on the map, or the lines that are `margin` pixels inside them.
pub spec fn View.edges(self, margin: Size) -> Bounds {
  Bounds {
    left: @across().offset_at_whole(margin),
    right: @across().offset_at_whole(@width - margin),
    bottom: -@down().offset_at_whole(@height - margin),
    top: -@down().offset_at_whole(margin),
  }
}

// The rule for whether a position is on screen, which the vector code is proved to follow.
pub spec fn View.is_on_screen(self, x: F64, y: F64) -> Bool {
  (screen, edge) = (@edges(0), @projection.grid.half_side())
  screen.left <= x
    and (x < screen.right or (x == screen.right and x == edge))
    and y <= screen.top
    and (y > screen.bottom or (y == screen.bottom and y == -edge))
}

pub spec fn View.pixel_for(self, x: F64, y: F64) -> (F64, F64) {
  (across, down) = (@across(), @down())
  (across.drawn_pixel(x, across.window()), down.drawn_pixel(-y, down.window()))
}

pub spec fn View.has_screen(self, projection: Projection, width: Int, height: Int) -> Bool {
  identical(@projection, projection) and @width == width and @height == height
}

// Returns the view around a position, which has to be in the zoom 0 square.
pub fn View.new(
  projection: Projection,
  center: (F64, F64),
  zoom: Zoom,
  width: Int,
  height: Int,
) -> View fails ViewError {
  spec is_sized = 1 <= width <= 16_384 and 1 <= height <= 16_384
  claim if not is_sized {
    fails :bad_size(_, _)
  } else if not projection.grid.has(center.0, center.1) {
    fails :bad_center(_, _)
  } else {
    succeeds
      and result.has_screen(projection, width, height)
      and identical(result.center, center)
      and result.zoom == zoom
  }

  if not is_screen_size(width, height) { fail :bad_size(width, height) }
  if not projection.grid.has(center.0, center.1) { fail :bad_center(center.0, center.1) }
  View { projection, center, zoom, width, height }
}

fn is_screen_size(width: Int, height: Int) -> Bool {
  1 <= width <= max_screen_size and 1 <= height <= max_screen_size
}

// Its center is on the edge of the zoom 0 square.
pub spec fn View.is_stopped(self) -> Bool {
  @center.0.abs() == @projection.grid.half_side() or @center.1.abs() == @projection.grid.half_side()
}

// Returns the view in which every place has moved so many pixels. The center stops at the edge of
// the zoom 0 square. Short of that, whole pixels leave a sharp view sharp.
pub fn View.dragged(self, right: F64, down: F64) -> View fails ViewError {
  claim succeeds == (right.is_finite() and down.is_finite())
  claim if succeeds {
    result.has_screen(@projection, @width, @height) and result.zoom == @zoom
  }

  claim if succeeds and @is_sharp() and right == right.floor() and down == down.floor() {
    result.is_sharp() or result.is_stopped()
  }

  if not (right.is_finite() and down.is_finite()) { fail :not_finite(right, down) }
  size = @projection.grid.meters_per_pixel(@zoom)
  moved = @moved(-right * size, down * size, @zoom)
  if @should_stay_sharp(right, down) { moved.sharpened_unless_stopped() } else { moved }
}

// Returns the view at another zoom that has the same position under the pixel (x, y). The center
// stops at the edge of the zoom 0 square. Short of that, a whole pixel leaves a sharp view sharp,
// unless the zoom is shallower.
pub fn View.zoomed(self, zoom: Zoom, x: F64, y: F64) -> View fails ViewError {
  claim succeeds == (x.is_finite() and y.is_finite())
  claim if succeeds {
    result.has_screen(@projection, @width, @height) and result.zoom == zoom
  }

  claim if succeeds and @is_sharp() and zoom >= @zoom and x == x.floor() and y == y.floor() {
    result.is_sharp() or result.is_stopped()
  }

  if not (x.is_finite() and y.is_finite()) { fail :not_finite(x, y) }

  // Going by way of a far pixel's position would lose the center's digits, or overflow.
  shrinkage = @projection.grid.meters_per_pixel(@zoom) - @projection.grid.meters_per_pixel(zoom)

  // At the same zoom the shrinkage is 0, and an infinite distance would make the center NaN.
  proof centering_cannot_overflow(x, @across().middle_pixel())
  proof centering_cannot_overflow(y, @down().middle_pixel())
  (right, down) = (x - @across().middle_pixel(), y - @down().middle_pixel())
  moved = @moved(right * shrinkage, -down * shrinkage, zoom)
  if zoom >= @zoom and @should_stay_sharp(x, y) { moved.sharpened_unless_stopped() } else { moved }
}

// Moves the center so many meters, or to the nearest position in the square.
fn View.moved(self, right: F64, up: F64, zoom: Zoom) -> View {
  proved require not right.is_nan(), not up.is_nan()

  edge = @projection.grid.half_side()
  center = ((@center.0 + right).clamp(-edge, edge), (@center.1 + up).clamp(-edge, edge))
  View { ..self, center, zoom }
}
