// Reading one item of a result.
import mapcoords { Projection }
import ./screens

test "each result's get has an answer for an item in the list, and none for one beyond it" {
  (i, is_in_list) = each((-1, false), (0, true), (1, false))
  (web, latitudes, longitudes) = (Projection.web_mercator(), [10.0], [20.0])
  positions = web.project(latitudes, longitudes)
  expect (positions.get(i) is not none) == is_in_list
  expect (web.stretch(latitudes, longitudes).get(i) is not none) == is_in_list
  expect (web.tiles_at(positions.xs, positions.ys, 10).get(i) is not none) == is_in_list
  expect (web.unproject(positions.xs, positions.ys).get(i) is not none) == is_in_list
  expect (screens.europe().pixels_of(latitudes, longitudes).get(i) is not none) == is_in_list
}
