// A screen's geometry, one direction at a time. All of `Axis` is here, in this order: converting
// between meters and pixels, what's on screen, sharpening, and which tiles are on screen.
//
// As in the grid, an offset is in meters from the middle of the square: a position's x, or its -y.
// A pixel counts from the screen's left or top edge. A screen's own `start_pixels` count from
// the middle of the square. All three may be negative.
part of mapcoords

// One of a screen's two directions.
type Axis {
  grid: Grid,
  center: F64,  // This is an offset.
  zoom: Zoom,
  length: ScreenSize,  // This is in pixels.
}

inline fn View.across(self) -> Axis {
  Axis { grid: @projection.grid, center: @center.0, zoom: @zoom, length: @width }
}

inline fn View.down(self) -> Axis {
  Axis { grid: @projection.grid, center: -@center.1, zoom: @zoom, length: @height }
}

// Turns an offset down the screen back into a y. Negating it would put the equator at -0.
inline fn y_of(offset: F64) -> F64 { 0.0 - offset }

// It's exact, since the divisor is a power of two.
inline fn Grid.meters_per_pixel(self, zoom: Zoom) -> F64 {
  claim 1e-6 <= result <= 1e8

  2.0 * @half_side() / F64(tile_size << zoom)
}

inline fn Axis.middle_pixel(self) -> F64 { 0.5 * F64(@length) }

// This and `offset_at` measure from the center. A large screen's corner can be far beyond the map,
// where an offset has too few digits for the round trip.
inline fn Axis.pixel_of(self, offset: F64) -> F64 {
  // Multiplying by the reciprocal would put a place on the screen's edge just beside it.
  (offset - @center) / @grid.meters_per_pixel(@zoom) + @middle_pixel()
}

inline fn Axis.offset_at(self, pixel: F64) -> F64 {
  (pixel - @middle_pixel()) * @grid.meters_per_pixel(@zoom) + @center
}

// A finite pixel is a real point however far off it is, so overflow mustn't make it invalid.
inline fn Axis.finite_offset_at(self, pixel: F64) -> F64 {
  offset = @offset_at(pixel).clamp(-F64.max_value(), F64.max_value())
  if pixel.is_finite() { offset } else { pixel }
}

// The zoom 0 square's side.
spec fn Axis.square_pixels(self) -> Int {
  claim 256 <= result <= 1 << 38 and result == 2 * @half_square_pixels()

  tile_size << @zoom
}

// Half the zoom 0 square's side.
inline fn Axis.half_square_pixels(self) -> Int { (tile_size / 2) << @zoom }

// The offset that's so many half pixels from the middle of the square. Only the last product
// rounds, just as it does for a tile's edge.
inline fn Axis.offset_of_half_pixels(self, halves: Int) -> F64 {
  @grid.unit * (F64(halves) / F64(tile_size << @zoom) * 180.0)
}

// The offset of a whole pixel. A sharp screen often ends just where a tile does, and the two have
// to round alike, or the next tile would be listed for a sliver.
inline fn Axis.offset_at_whole(self, pixel: Int) -> F64 {
  start = @start_pixels_if_sharp() else return @offset_at(F64(pixel))
  @offset_of_half_pixels(2 * (start + pixel))
}

// The offset of the screen's left or top edge.
inline fn Axis.start_offset(self) -> F64 { @offset_at_whole(0) }

// The offset of its right or bottom edge.
inline fn Axis.end_offset(self) -> F64 { @offset_at_whole(@length) }

// Whether an offset in the square is on screen, which a NaN isn't. This can't go by the pixel,
// since offsets in two different tiles can round to the same one.
inline fn Axis.shows(self, offset: F64) -> Bool { @window().has(offset) }

// The offsets that are on screen. A loop has to work them out beforehand, to be vectorized.
type Window { start_offset: F64, end_offset: F64, has_end: Bool }

inline fn Axis.window(self) -> Window {
  Window {
    start_offset: @start_offset(),
    end_offset: @end_offset(),
    has_end: @end_offset() == @grid.half_side(),
  }
}

inline fn Window.has(self, offset: F64) -> Bool {
  (@start_offset <= offset) & ((offset < @end_offset) | @has_end)
}

// The pixel of a place. Rounding can put one that's on screen just outside the image, so this takes
// that back. Only a place on the square's far edge may be at the full length.
inline fn Axis.drawn_pixel(self, offset: F64, window: Window) -> F64 {
  (pixel, length) = (@pixel_of(offset), F64(@length))
  last = if offset < window.end_offset { length * (1.0 - F64.epsilon()) } else { length }
  if window.has(offset) { pixel.clamp(0.0, last) } else { pixel }
}

// This asks `shows`, as `pixels_of` will, so that rounding can't make the two disagree.
fn Axis.has_room_for(self, offset: F64, margin: Size) -> Bool {
  @shows(offset) and @offset_at_whole(margin) <= offset <= @offset_at_whole(@length - margin)
}

// It's this axis with a sharp center in the square, at most half a pixel away.
spec fn Axis.can_sharpen_to(self, sharp: Axis) -> Bool {
  identical(sharp, Axis { ..self, center: sharp.center })
    and identical(sharp.sharpened().center, sharp.center)
    and sharp.center.abs() <= @grid.half_side()
    and @is_near(sharp.center)
}

// This fraction of half the square's side is at most a micrometer on a square up to 200,000 km
// wide, and no map's is wider. proofs/sharp.stet shows how the rounding adds up to it.
const sharp_slack = 1e-14

spec fn Axis.is_near(self, center: F64) -> Bool {
  (center - @center).abs() <= 0.5 * @grid.meters_per_pixel(@zoom) + sharp_slack * @grid.half_side()
}

inline fn Axis.sharpened(self) -> Axis {
  Axis { ..self, center: @offset_of_half_pixels(2 * @sharp_start_pixels() + @length) }
}

// Returns `sharp_start_pixels` if the screen is already there. This goes by the settings alone, so
// a view that's made again from them is still sharp.
inline fn Axis.start_pixels_if_sharp(self) -> Int? {
  if @sharpened().center == @center { @sharp_start_pixels() } else { none }
}

// How many pixels the nearest sharp screen's left or top edge is from the middle of the square.
inline fn Axis.sharp_start_pixels(self) -> Int {
  // An odd screen's center is half a pixel past a whole one, and has to be in the square too.
  odd = @length % 2
  whole = (@center / @grid.meters_per_pixel(@zoom) - 0.5 * F64(odd + 1)).ceil()
  whole.to_int_clamped(-@half_square_pixels(), @half_square_pixels() - odd) - @length / 2
}

// This is a fraction of half the square's side. It's more than rounding, and well within the
// micrometer in which a tie may go either way.
const tie_nudge = 2e-15

inline fn Axis.nudged(self, fraction: F64) -> Axis {
  Axis { ..self, center: @center + fraction * @grid.half_side() }
}

// Sharpens the axis, unless that would push one of the offsets off screen. A tie goes the other way
// if it has to, or a screen of one pixel couldn't show (0, 0) at any zoom.
fn Axis.sharpened_to_show(self, low: F64, high: F64) -> Axis? {
  proved require @center.abs() <= @grid.half_side()

  claim if result is some(sharp) {
    @can_sharpen_to(sharp) and sharp.shows(low) and sharp.shows(high)
  }

  for nudge in [0.0, tie_nudge, -tie_nudge] {
    proof a_nudge_finds_a_sharp_center(self, nudge)
    sharp = @nudged(nudge).sharpened()
    if sharp.shows(low) and sharp.shows(high) { return sharp }
  }

  none
}

// The pixel where a column or row begins. A loop works out `start_pixels` once, and passes it in.
inline fn Axis.pixel_of_tile(self, number: Int, start_pixels: Int?) -> F64 {
  proved require 0 <= number < 1 << @zoom, start_pixels == @start_pixels_if_sharp()

  claim start_pixels is none or is_whole(result)

  start = start_pixels else return @pixel_of(@grid.edge(number << (max_zoom - @zoom)))
  F64(number * tile_size - @half_square_pixels() - start)
}

// The first column or row that's on screen.
fn Axis.first_tile(self) -> Int { @first_cell() >> (max_zoom - @zoom) }

fn Axis.last_tile(self) -> Int { @last_cell() >> (max_zoom - @zoom) }

fn Axis.first_cell(self) -> Int {
  if @start_offset() <= -@grid.half_side() { 0 } else { @grid.cell_of(@start_offset()) }
}

fn Axis.last_cell(self) -> Int {
  if @end_offset() >= @grid.half_side() { return cell_count - 1 }

  // A cell that begins just where the screen ends has no part on it.
  cell = Int(@grid.cell_of(@end_offset()))
  if @grid.edge(cell) == @end_offset() { cell - 1 } else { cell }
}
