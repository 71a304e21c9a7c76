// Dragging and zooming a view. sharp.tests has which moves leave it sharp.
import mapcoords { View, Zoom }
import random
import ./helpers { half_side, rounded }
import ./samples
import ./screens { centered, europe, london, madrid, spot, tile_names }

test "a drag moves the places and the tiles" {
  view = europe().dragged(100.0, -50.0)
  expect spot(view, london) == ((540.69, 67.57), true)
  names = tile_names(view)
  expect names.size == 15 and names[0].starts_with("5/13/10 ")
  expect names[14] == "5/17/12 at (799.6, 415.52)"
}

test "zooming in spreads the places out from a pixel" {
  view = europe().zoomed(6, 400.0, 100.0)
  expect spot(view, london) == ((481.37, 135.15), true)
  expect spot(view, madrid) == ((318.63, 864.85), false)
  names = tile_names(view)
  expect names.size == 16 and names[0].starts_with("6/30/20 ") and names[15].starts_with("6/33/23 ")
}

test "the center stops at the square's nearest position" {
  world = centered(0, 800, 600)
  view = world.dragged(1000.0, 0.0)
  expect rounded(view.center) == (-20_037_508.34, 0.0)
  expect tile_names(view) == ["0/0/0 at (400, 172)"]

  (edge, huge) = (half_side(world.projection), F64.max_value())
  expect world.dragged(-64.0, -1000.0).center == (edge / 2.0, -edge)
  expect world.dragged(huge, huge).center == (-edge, edge)
  expect world.zoomed(1, 528.0, 0.0).center == (edge / 2.0, edge)
  expect world.zoomed(30, huge, huge).center == (edge, -edge)
}

test "zooming to the same level changes nothing, however far off the pixel is" {
  far = each(0.0, 1e18, -F64.max_value())
  expect europe().zoomed(5, far, far).center == europe().center
}

test "numbers that aren't finite are refused" {
  (view, odd) = (centered(0, 800, 600), each(F64.nan(), F64.infinity(), -F64.infinity()))
  expect view.dragged(odd, 0.0) fails :not_finite(_, _)
  expect view.dragged(0.0, odd) fails :not_finite(_, _)
  expect view.zoomed(3, odd, 0.0) fails :not_finite(_, _)
  expect view.zoomed(0, 0.0, odd) fails :not_finite(_, _)
}

fn has_stopped(view: View) -> Bool {
  max(view.center.0.abs(), view.center.1.abs()) == half_side(view.projection)
}

test "a drag moves the map by that much, to a micrometer" (seed: u32) {
  var rng = random.new(seed)
  for map in samples.many_projections(seed) {
    view = screens.random_view(map, edit rng)
    (right, down) = (samples.between(edit rng, -200.0, 200.0), samples.between(edit rng, -9.0, 9.0))
    after = view.dragged(right, down)
    expect (after.zoom, after.width, after.height) == (view.zoom, view.width, view.height)
    moved = screens.from_middle(after, view.center.0, view.center.1)
    expect has_stopped(after) or (moved.0 - right).hypot(moved.1 - down) <= screens.micrometer(view)
  }
}

test "a zoom keeps the position under its pixel, to a micrometer" (seed: u32, zoom: Zoom) {
  var rng = random.new(seed)
  for map in samples.many_projections(seed) {
    view = screens.random_view(map, edit rng)
    (right, down) = (F64(rng.below(1600) - 800) / 4.0, F64(rng.below(100) - 50) / 4.0)
    pixel = (F64(view.width) / 2.0 + right, F64(view.height) / 2.0 + down)
    x = view.center.0 + right * screens.meters_per_pixel(view)
    y = view.center.1 - down * screens.meters_per_pixel(view)
    after = view.zoomed(zoom, pixel.0, pixel.1)
    expect (after.zoom, after.width, after.height) == (zoom, view.width, view.height)
    expect has_stopped(after) or screens.is_pixel_of(after, pixel, x, y)
  }
}
