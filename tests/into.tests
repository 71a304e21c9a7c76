// Each `_into` call has to give exactly the answers of the call that returns new lists, at any
// length and whatever its lists held before.
import mapcoords { Flag, Projection, View }
import ./helpers { are_identical }
import ./samples { Points }

// Two lists of numbers and one of flags, which is what each conversion fills.
data Answers { first: List<F64>, second: List<F64>, flags: List<Flag> }

// Lists that an app has used before.
fn leftovers(size: Size) -> Answers {
  junk = [F64.nan(), 7.0, -F64.infinity(), 1e300, -0.0]
  Answers {
    first: List.filled_by(size, i => junk[i % 5]),
    second: List.filled_by(size, i => junk[(i + 1) % 5]),
    flags: List.filled_by(size, i => Flag.all[(i + 1) % 3]),
  }
}

fn Answers.are(self, first: [F64], second: [F64], flags: [Flag]) -> Bool {
  @flags == flags and every i in 0..flags.size {
    are_identical((@first[i], @second[i]), (first[i], second[i]))
  }
}

fn projects_alike(map: Projection, points: Points) -> Bool {
  new = map.project(points.latitudes, points.longitudes)
  var kept = leftovers(points.latitudes.size)
  map.project_into(
    points.latitudes,
    points.longitudes,
    edit kept.first,
    edit kept.second,
    edit kept.flags,
  )
  kept.are(new.xs, new.ys, new.flags)
}

fn stretches_alike(map: Projection, points: Points) -> Bool {
  new = map.stretch(points.latitudes, points.longitudes)
  var kept = leftovers(points.latitudes.size)
  map.stretch_into(
    points.latitudes,
    points.longitudes,
    edit kept.first,
    edit kept.second,
    edit kept.flags,
  )
  kept.are(new.north_south, new.east_west, new.flags)
}

fn unprojects_alike(map: Projection, xs: [F64], ys: [F64]) -> Bool {
  new = map.unproject(xs, ys)
  var kept = leftovers(xs.size)
  map.unproject_into(xs, ys, edit kept.first, edit kept.second, edit kept.flags)
  kept.are(new.latitudes, new.longitudes, new.flags)
}

fn tiles_alike(map: Projection, xs: [F64], ys: [F64]) -> Bool {
  new = map.tiles_at(xs, ys, 17)
  var columns = List.filled(xs.size, u32(1 << 20)), rows = List.filled(xs.size, u32(3 << 20))
  map.tiles_into(xs, ys, 17, edit columns, edit rows)
  columns == new.columns and rows == new.rows
}

fn pixels_alike(view: View, points: Points) -> Bool {
  new = view.pixels_of(points.latitudes, points.longitudes)
  var kept = leftovers(points.latitudes.size)
  var on_screen = List.filled_by(points.latitudes.size, i => i % 2 == 0)
  view.pixels_into(
    points.latitudes,
    points.longitudes,
    edit kept.first,
    edit kept.second,
    edit kept.flags,
    edit on_screen,
  )
  kept.are(new.xs, new.ys, new.flags) and on_screen == new.on_screen
}

fn places_alike(view: View, xs: [F64], ys: [F64]) -> Bool {
  new = view.places_at(xs, ys)
  var kept = leftovers(xs.size)
  view.places_into(xs, ys, edit kept.first, edit kept.second, edit kept.flags)
  kept.are(new.latitudes, new.longitudes, new.flags)
}

// Places that every map can show, and then ones of every sort, so that some runs have no flags.
fn clean_then_mixed(size: Size) -> Points {
  var points = samples.mixed_places(size, size)
  for i in 0..size.ceil_div(2) {
    (points.latitudes[i], points.longitudes[i]) = (F64(i % 113) - 56.5, F64(i % 701) - 350.25)
  }

  points
}

test "each _into call gives the answers of the call that returns new lists" {
  // These are on each side of a run, of the least share, and of the longest new list that one core
  // fills.
  points = clean_then_mixed(each(0, 1, 7, 63, 64, 65, 200, 1023, 1024, 1025, 2100, 16_384, 16_385))
  for map in samples.nine_kinds() {
    expect projects_alike(map, points)
    expect stretches_alike(map, points)

    // Some are moved off the map.
    var positions = map.project(points.latitudes, points.longitudes)
    for i in positions.xs.size.ceil_div(2)..positions.xs.size by 5 { positions.xs[i] *= 30.0 }
    expect unprojects_alike(map, positions.xs, positions.ys)
    expect tiles_alike(map, positions.xs, positions.ys)
  }
}

test "the _into calls agree at the edges of any map too" (seed: u32) {
  for map in samples.random_projections(seed) {
    points = samples.assorted(map, seed)
    expect projects_alike(map, points)
    expect stretches_alike(map, points)

    (xs, ys) = samples.assorted_positions(map, seed)
    expect unprojects_alike(map, xs, ys)
    expect tiles_alike(map, xs, ys)
  }
}

test "a view's _into calls give the answers of those that return new lists" {
  points = clean_then_mixed(each(0, 1, 65, 1023, 1024, 1025, 2100, 16_384, 16_385))
  for map in samples.nine_kinds() {
    view = View.new(map, (1e6, -2e6), 2, 801, 600)
    expect pixels_alike(view, points)

    // Some are moved off the map.
    var pixels = view.pixels_of(points.latitudes, points.longitudes)
    for i in pixels.xs.size.ceil_div(2)..pixels.xs.size by 5 { pixels.xs[i] *= 30.0 }
    expect places_alike(view, pixels.xs, pixels.ys)
  }
}
