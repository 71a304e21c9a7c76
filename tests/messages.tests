// How each error reads.
import mapcoords { Projection, View, ViewError }
import ./samples
import ./screens { europe, london, madrid }

fn cylinder_error(standard_parallel: F64, central_meridian: F64) -> Text? {
  _ = Projection.cylindrical(:angles, standard_parallel, central_meridian) catch e { return "{e}" }
  none
}

test cylinder_error {
  86.0, 0.0  => "this projection can't have a standard parallel at 86"
  0.0, 361.0 => "the central meridian 361 isn't from -360 to 360"
}

fn message(error: ViewError) -> Text { "{error}" }

test message {
  :bad_size(0, 600)      => "the size 0 by 600 isn't from 1 to 16384 pixels each way"
  :bad_center(21e6, 0.0) => "the center (21000000, 0) isn't in the zoom 0 square"
}

fn fit_error(places: [(F64, F64)], width: Int, height: Int, margin: Int = 0) -> Text? {
  (web, points) = (Projection.web_mercator(), samples.points_of(places))
  _ = View.fit(web, points.latitudes, points.longitudes, width, height, margin) catch e {
    return "{e}"
  }

  none
}

test "a fit says why it failed" {
  expect fit_error([london], 800, 600, 300)
    == "the margin 300 is negative, or at least half the width or height"
  expect fit_error([(90.0000005, 0.0)], 800, 600) == "there's no usable place to fit"
  expect fit_error([london, madrid], 5, 5) == "the places don't fit even at zoom 0"
}

fn drag_error(right: F64, down: F64) -> Text? {
  _ = europe().dragged(right, down) catch e { return "{e}" }
  none
}

test "a drag says which numbers it refused" {
  expect drag_error(F64.infinity(), 0.0) == "(Infinity, 0) aren't both finite numbers of pixels"
}
