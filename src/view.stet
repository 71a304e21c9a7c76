// The part of a map that a screen shows. Pixels run right and down from its top left corner.
part of mapcoords

// These two are in pixels.
pub const tile_size = 256
pub const max_screen_size = 16_384

pub type ScreenSize = Int where 1 <= it <= max_screen_size

pub type View {
  pub readonly projection: Projection,
  // The position, as (x, y), that's at half the width and height.
  pub readonly center: (F64, F64),
  pub readonly zoom: Zoom,
  pub readonly width: ScreenSize,
  pub readonly height: ScreenSize,
}
  claim @projection.grid.has(@center.0, @center.1)

pub type ViewError =
  | bad_size(width: Int, height: Int)
  | bad_center(x: F64, y: F64)
  | bad_margin(Int)
  | no_usable_place
  | does_not_fit
  | not_finite(x: F64, y: F64)  // This is a drag, or the pixel that a zoom is about.

pub ViewError is Shown {
  fn text(self) -> Text {
    match self {
      :bad_size(width, height) =>
        "the size {width} by {height} isn't from 1 to {max_screen_size} pixels each way"
      :bad_center(x, y) => "the center ({x}, {y}) isn't in the zoom 0 square"
      :bad_margin(margin) => "the margin {margin} is negative, or at least half the width or height"
      :no_usable_place => "there's no usable place to fit"
      :does_not_fit => "the places don't fit even at zoom 0"
      :not_finite(x, y) => "({x}, {y}) aren't both finite numbers of pixels"
    }
  }
}

// Where the screen's edges are on the map, or the lines that are `margin` pixels inside them.
pub spec fn View.edges(self, margin: Size) -> Bounds {
  Bounds {
    left: @across().line_at(margin),
    right: @across().line_at(@width - margin),
    bottom: -@down().line_at(@height - margin),
    top: -@down().line_at(margin),
  }
}

// The rule for whether a position is on screen, which the vector code is proved to follow.
pub spec fn View.is_on_screen(self, x: F64, y: F64) -> Bool {
  (screen, edge) = (@edges(0), @projection.grid.half_side())
  screen.left <= x
    and (x < screen.right or (x == screen.right and x == edge))
    and y <= screen.top
    and (y > screen.bottom or (y == screen.bottom and y == -edge))
}

pub spec fn View.pixel_for(self, x: F64, y: F64) -> (F64, F64) {
  (across, down) = (@across(), @down())
  (across.drawn_pixel(x, across.window()), down.drawn_pixel(-y, down.window()))
}

pub spec fn View.has_screen(self, projection: Projection, width: Int, height: Int) -> Bool {
  identical(@projection, projection) and @width == width and @height == height
}

// Returns the view around a position, which has to be in the zoom 0 square.
pub fn View.new(
  projection: Projection,
  center: (F64, F64),
  zoom: Zoom,
  width: Int,
  height: Int,
) -> View fails ViewError {
  spec is_sized = 1 <= width <= 16_384 and 1 <= height <= 16_384
  claim if not is_sized {
    fails :bad_size(_, _)
  } else if not projection.grid.has(center.0, center.1) {
    fails :bad_center(_, _)
  } else {
    succeeds
      and result.has_screen(projection, width, height)
      and identical(result.center, center)
      and result.zoom == zoom
  }

  if not is_screen_size(width, height) { fail :bad_size(width, height) }
  if not projection.grid.has(center.0, center.1) { fail :bad_center(center.0, center.1) }
  View { projection, center, zoom, width, height }
}

fn is_screen_size(width: Int, height: Int) -> Bool {
  1 <= width <= max_screen_size and 1 <= height <= max_screen_size
}

// Its center is on the edge of the zoom 0 square.
pub spec fn View.is_stopped(self) -> Bool {
  @center.0.abs() == @projection.grid.half_side() or @center.1.abs() == @projection.grid.half_side()
}

// Returns the view in which every place has moved so many pixels. The center stops at the edge of
// the zoom 0 square. Short of that, whole pixels leave a sharp view sharp.
pub fn View.dragged(self, right: F64, down: F64) -> View fails ViewError {
  claim succeeds == (right.is_finite() and down.is_finite())
  claim if succeeds {
    result.has_screen(@projection, @width, @height) and result.zoom == @zoom
  }

  claim if succeeds and @is_sharp() and right == right.floor() and down == down.floor() {
    result.is_sharp() or result.is_stopped()
  }

  if not (right.is_finite() and down.is_finite()) { fail :not_finite(right, down) }
  size = @projection.grid.pixel_size(@zoom)
  moved = @moved(-right * size, down * size, @zoom)
  if @is_moved_sharply(right, down) { moved.sharpened_unless_stopped() } else { moved }
}

// Returns the view at another zoom that has the same position under the pixel (x, y). The center
// stops at the edge of the zoom 0 square. Short of that, a whole pixel leaves a sharp view sharp,
// unless the zoom is shallower.
pub fn View.zoomed(self, zoom: Zoom, x: F64, y: F64) -> View fails ViewError {
  claim succeeds == (x.is_finite() and y.is_finite())
  claim if succeeds {
    result.has_screen(@projection, @width, @height) and result.zoom == zoom
  }

  claim if succeeds and @is_sharp() and zoom >= @zoom and x == x.floor() and y == y.floor() {
    result.is_sharp() or result.is_stopped()
  }

  if not (x.is_finite() and y.is_finite()) { fail :not_finite(x, y) }

  // Going by way of a far pixel's position would lose the center's digits, or overflow.
  shrinkage = @projection.grid.pixel_size(@zoom) - @projection.grid.pixel_size(zoom)

  // At the same zoom the shrinkage is 0, and an infinite distance would make the center NaN.
  proof centering_cannot_overflow(x, @across().middle())
  proof centering_cannot_overflow(y, @down().middle())
  (right, down) = (x - @across().middle(), y - @down().middle())
  moved = @moved(right * shrinkage, -down * shrinkage, zoom)
  if zoom >= @zoom and @is_moved_sharply(x, y) { moved.sharpened_unless_stopped() } else { moved }
}

// Moves the center so many meters, or to the nearest position in the square.
fn View.moved(self, right: F64, up: F64, zoom: Zoom) -> View {
  proved require not right.is_nan(), not up.is_nan()

  edge = @projection.grid.half_side()
  center = ((@center.0 + right).clamp(-edge, edge), (@center.1 + up).clamp(-edge, edge))
  View { ..self, center, zoom }
}

// One of a screen's two directions. As in the grid, an offset along it is a position's x, or
// its -y.
type Axis { grid: Grid, center: F64, zoom: Zoom, length: ScreenSize }

inline fn View.across(self) -> Axis {
  Axis { grid: @projection.grid, center: @center.0, zoom: @zoom, length: @width }
}

inline fn View.down(self) -> Axis {
  Axis { grid: @projection.grid, center: -@center.1, zoom: @zoom, length: @height }
}

// Turns an offset down the screen back into a y. Negating it would put the equator at -0.
inline fn y_of(offset: F64) -> F64 { 0.0 - offset }

// A pixel's width in meters. It's exact, since the divisor is a power of two.
inline fn Grid.pixel_size(self, zoom: Zoom) -> F64 {
  claim 1e-6 <= result <= 1e8

  2.0 * @half_side() / F64(tile_size << zoom)
}

inline fn Axis.middle(self) -> F64 { 0.5 * F64(@length) }

// This and `offset_at` measure from the center. A large screen's corner can be far beyond the map,
// where an offset has too few digits for the round trip.
inline fn Axis.pixel_of(self, offset: F64) -> F64 {
  // Multiplying by the reciprocal would put a place on the screen's edge just beside it.
  (offset - @center) / @grid.pixel_size(@zoom) + @middle()
}

inline fn Axis.offset_at(self, pixel: F64) -> F64 {
  (pixel - @middle()) * @grid.pixel_size(@zoom) + @center
}

// The offset of a whole pixel. A sharp screen often ends just where a tile does, and the two have
// to round alike, or the next tile would be listed for a sliver.
inline fn Axis.line_at(self, pixel: Int) -> F64 {
  start = @start_if_sharp() else return @offset_at(F64(pixel))
  @width_of(2 * (start + pixel))
}

// The offset of the screen's left or top edge.
inline fn Axis.start(self) -> F64 { @line_at(0) }

// The offset of its right or bottom edge.
inline fn Axis.end(self) -> F64 { @line_at(@length) }

// Whether an offset in the square is on screen, which a NaN isn't. This can't go by the pixel,
// since offsets in two different tiles can round to the same one.
inline fn Axis.shows(self, offset: F64) -> Bool { @window().has(offset) }

// The offsets that are on screen. A loop has to work them out beforehand, to be vectorized.
type Window { start: F64, end: F64, has_end: Bool }

inline fn Axis.window(self) -> Window {
  Window { start: @start(), end: @end(), has_end: @end() == @grid.half_side() }
}

inline fn Window.has(self, offset: F64) -> Bool {
  (@start <= offset) & ((offset < @end) | @has_end)
}

// The pixel of a place. Rounding can put one that's on screen just outside the image, so this takes
// that back. Only a place on the square's far edge may be at the full length.
inline fn Axis.drawn_pixel(self, offset: F64, window: Window) -> F64 {
  (pixel, length) = (@pixel_of(offset), F64(@length))
  last = if offset < window.end { length * (1.0 - F64.epsilon()) } else { length }
  if window.has(offset) { pixel.clamp(0.0, last) } else { pixel }
}

// A tile, and the pixel of its top left corner.
pub data ScreenTile { tile: Tile, x: F64, y: F64 }

pub spec fn View.overlaps(self, tile: Tile) -> Bool {
  opaque

  (screen, bounds) = (@edges(0), @projection.bounds(tile))
  tile.zoom == @zoom
    and bounds.left < screen.right
    and screen.left < bounds.right
    and bounds.bottom < screen.top
    and screen.bottom < bounds.top
}

pub spec fn are_by_rows(tiles: [ScreenTile]) -> Bool {
  every j in 0..tiles.size {
    every i in 0..j {
      tiles[i].tile.is_before(tiles[j].tile.column, tiles[j].tile.row)
    }
  }
}

pub spec fn are_on_whole_pixels(tiles: [ScreenTile]) -> Bool {
  every each in tiles { is_whole(each.x) and is_whole(each.y) }
}

spec fn is_whole(pixel: F64) -> Bool { pixel == F64(pixel.to_int_clamped()) }

spec fn Tile.is_before(self, column: Int, row: Int) -> Bool {
  @row < row or (@row == row and @column < column)
}

// Returns the tiles that have any part on screen, by rows from the top, and from left to right.
pub fn View.tiles(self) -> List<ScreenTile> {
  claim every each in result { @overlaps(each.tile) }
  claim every tile: Tile {
    if @overlaps(tile) {
      any each in result { each.tile == tile }
    }
  }

  claim are_by_rows(result)
  claim if @is_sharp() { are_on_whole_pixels(result) }

  proof a_sharp_view_has_sharp_starts(self)
  (across, down) = (@across(), @down())
  (left, top) = (across.start_if_sharp(), down.start_if_sharp())
  var tiles = List<ScreenTile>()
  for row in down.first_tile()..down.last_tile() + 1 {
    invariant @has_listed(tiles, 0, row)  // The rows above are done.
    invariant left is none or top is none or are_on_whole_pixels(tiles)

    for column in across.first_tile()..across.last_tile() + 1 {
      invariant @has_listed(tiles, column, row)
      invariant left is none or top is none or are_on_whole_pixels(tiles)

      tile = Tile { zoom: @zoom, column: u32(column), row: u32(row) }
      tiles.push(ScreenTile {
        tile,
        x: across.corner_of(column, left),
        y: down.corner_of(row, top),
      })
    }
  }

  prove every tile: Tile { @overlaps(tile) == @has_in_range(tile) } by {
    the_range_is_what_overlaps(self, tile)
  }

  tiles
}

// The pixel where a column or row begins.
inline fn Axis.corner_of(self, number: Int, start_if_sharp: Int?) -> F64 {
  proved require 0 <= number < 1 << @zoom, start_if_sharp == @start_if_sharp()

  claim start_if_sharp is none or is_whole(result)

  start = start_if_sharp else return @pixel_of(@grid.edge(number << (max_zoom - @zoom)))
  F64(number * tile_size - @half_square() - start)
}

// The first column or row that's on screen.
fn Axis.first_tile(self) -> Int { @first_cell() >> (max_zoom - @zoom) }

fn Axis.last_tile(self) -> Int { @last_cell() >> (max_zoom - @zoom) }

fn Axis.first_cell(self) -> Int {
  if @start() <= -@grid.half_side() { 0 } else { @grid.cell_of(@start()) }
}

fn Axis.last_cell(self) -> Int {
  if @end() >= @grid.half_side() { return cell_count - 1 }

  // A cell that begins just where the screen ends has no part on it.
  cell = Int(@grid.cell_of(@end()))
  if @grid.edge(cell) == @end() { cell - 1 } else { cell }
}
