// Making a view.
import mapcoords { Projection, View }
import ./helpers { half_side }
import ./samples

test "a view has the settings that it was asked for, out to the square's corners" {
  for map in samples.nine_kinds() {
    edge = half_side(map)
    view = View.new(map, (edge, -edge), 30, 1, 16_384)
    expect (view.center, view.zoom, view.width, view.height) == ((edge, -edge), 30, 1, 16_384)
    expect "{view.projection}" == "{map}"
  }
}

test "a bad size is refused, before a bad center" {
  (web, size) = (Projection.web_mercator(), each(0, -1, 16_385, Int.min_value(), Int.max_value()))
  expect View.new(web, (0.0, 0.0), 0, size, 600) fails :bad_size(_, 600)
  expect View.new(web, (21e6, 0.0), 0, 800, size) fails :bad_size(800, _)
}

test "a center that isn't in the square is refused" {
  expect View.new(Projection.web_mercator(), (21e6, 0.0), 0, 800, 600) fails :bad_center(_, _)
  for map in samples.nine_kinds() {
    for beyond in [half_side(map).nextafter(1e99), F64.infinity(), F64.nan()] {
      expect View.new(map, (beyond, 0.0), 0, 800, 600) fails :bad_center(_, _)
      expect View.new(map, (0.0, -beyond), 0, 800, 600) fails :bad_center(_, _)
    }
  }
}
