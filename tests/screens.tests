// Views for the other tests to try, and a plain version of a screen, which knows only a view's
// settings and the size of its zoom 0 tile.
import mapcoords { Projection, Tile, View, Zoom }
import random
import ./helpers { half_side, rounded }
import ./samples { Points }

pub const london = (51.5074, -0.1278)
pub const madrid = (40.4168, -3.7038)
pub const new_york = (40.7, -74.0)

// The view that fits London and Madrid, before it's sharpened.
pub fn europe() -> View {
  View.new(Projection.web_mercator(), (-213_265.88, 5_819_119.57), 5, 800, 600)
}

pub fn centered(zoom: Zoom, width: Int, height: Int) -> View {
  View.new(Projection.web_mercator(), (0.0, 0.0), zoom, width, height)
}

// Returns a usable place's pixel, to two decimal places, and whether it's on screen.
pub fn spot(view: View, place: (F64, F64)) -> ((F64, F64), Bool) {
  pixels = view.pixels_of([place.0], [place.1])
  (rounded(pixels.get(0) else panic("the place is flagged")), pixels.on_screen[0])
}

pub fn meters_per_pixel(view: View) -> F64 {
  2.0 * half_side(view.projection) / (256.0 * (2.0).powi(view.zoom))
}

// A micrometer on the map, in pixels.
pub fn micrometer(view: View) -> F64 { 1e-6 / meters_per_pixel(view) }

// How many pixels a position is right of and below the middle of the screen. Unlike a pixel near
// 8,192, these keep their digits.
pub fn from_middle(view: View, x: F64, y: F64) -> (F64, F64) {
  ((x - view.center.0) / meters_per_pixel(view), (view.center.1 - y) / meters_per_pixel(view))
}

pub fn is_pixel_of(view: View, pixel: (F64, F64), x: F64, y: F64) -> Bool {
  (right, down) = from_middle(view, x, y)
  (pixel.0 - F64(view.width) / 2.0 - right).hypot(pixel.1 - F64(view.height) / 2.0 - down)
    <= micrometer(view)
}

// How many pixels a position is from the screen's nearest edge, which is negative if it's off
// screen.
pub fn clearance(view: View, x: F64, y: F64) -> F64 {
  (right, down) = from_middle(view, x, y)
  min(F64(view.width) / 2.0 - right.abs(), F64(view.height) / 2.0 - down.abs())
}

pub fn random_size(edit rng: random.Rng) -> Int {
  [1, 2, 255, 256, 512, 1024, 16_384, 1 + rng.below(2000), 1 + rng.below(2000)][rng.below(9)]
}

// Its center is often a tile's corner or middle, so that the screen's edges are within rounding of
// tiles' edges, or of the square's.
pub fn random_view(map: Projection, edit rng: random.Rng) -> View {
  zoom = if rng.chance(0.4) { rng.below(4) } else { rng.below(31) }
  last = (1 << zoom) - 1
  numbers = [0, last / 2, last, rng.below(last + 1), rng.below(last + 1)]
  tile =
    map.bounds(Tile { zoom, column: u32(numbers[rng.below(5)]), row: u32(numbers[rng.below(5)]) })
  center = (somewhere(edit rng, tile.left, tile.right), somewhere(edit rng, tile.bottom, tile.top))
  View.new(map, center, zoom, random_size(edit rng), random_size(edit rng))
}

fn somewhere(edit rng: random.Rng, low: F64, high: F64) -> F64 {
  [low, high, (low + high) / 2.0, samples.between(edit rng, low, high)][rng.below(4)]
}

// Places of every sort, and then ones at the screen's middle, edges and corners, and a hair or a
// few micrometers from those.
pub fn places_around(view: View, seed: Int) -> Points {
  var points = samples.assorted(view.projection, seed)
  for right in [-0.5, 0.0, 0.5] {
    for up in [-0.5, 0.0, 0.5] {
      x = view.center.0 + right * F64(view.width) * meters_per_pixel(view)
      y = view.center.1 + up * F64(view.height) * meters_per_pixel(view)
      (latitude, longitude) = view.projection.unproject([x], [y]).get(0) else continue
      for nudge in [0.0, 1e-300, -1e-300, 1.5e-14, -1.5e-14, 3e-11, -3e-11] {
        points.add(latitude + nudge, longitude - nudge)
      }
    }
  }

  points
}

// Whether every tile's corner is exactly a whole number, which -0 isn't here.
pub fn is_sharp(view: View) -> Bool {
  view.tiles().all(each => [each.x, each.y].all(at => at.bits() == F64(at.to_int_clamped()).bits()))
}

// The nearest sharp center, by a search. Near a tie, either side's is accepted.
pub fn is_sharpened_from(view: View, center: (F64, F64)) -> Bool {
  is_nearest_sharp(view, view.center.0, center.0, view.width)
    and is_nearest_sharp(view, view.center.1, center.1, view.height)
}

fn is_nearest_sharp(view: View, found: F64, from: F64, length: Int) -> Bool {
  size = meters_per_pixel(view)
  choices = [-2.0, -1.0, 0.0, 1.0, 2.0]
    .map(step => ((from / size).round() + step + F64(length % 2) / 2.0) * size)
    .filter(choice => choice.abs() <= half_side(view.projection))
  choices.any(choice => {
    (choice - found).abs() <= 1e-7
      and choices.all(other => (choice - from).abs() <= (other - from).abs() + 1e-6)
  })
}

// Each is like "5/14/10 at (-68.4, -46.48)".
pub fn tile_names(view: View) -> List<Text> {
  view.tiles().map(each => "{each.tile} at {rounded((each.x, each.y))}")
}
