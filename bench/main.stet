// Times each conversion for each kind of projection. The argument is how many places to convert.
import mapcoords { Flag, Preserves, Projection, View }
import random

// Returns the best of several runs, in nanoseconds for each place.
fn time(count: Size, work: fn()) -> Text {
  repeats = (1_000_000).ceil_div(count + 100)
  var best = F64.infinity()
  for _ in 0..7 {
    start = Clock.monotonic()
    for _ in 0..repeats { work() }
    best = min(best, (Clock.monotonic() - start).float_seconds())
  }

  (best * 1e9 / F64(repeats) / F64(count)).to_fixed(2).pad_start(11)
}

fn main() -> u8 {
  count = Size.of((Env.args().first()?.to_int()) else 10_000_000) else return 2
  var rng = random.new(1)
  latitudes = List.filled_by(count, _ => 118.0 * rng.float() - 59.0)
  longitudes = List.filled_by(count, _ => 360.0 * rng.float() - 180.0)

  // A third of these aren't valid, and others are outside most of the maps.
  rough = List.filled_by(count, _ => 270.0 * rng.float() - 135.0)
  var xs = List.filled(count, 0.0), ys = List.filled(count, 0.0)
  var first = List.filled(count, 0.0), second = List.filled(count, 0.0)
  var columns = List.filled(count, u32(0)), rows = List.filled(count, u32(0))
  var flags = List.filled(count, Flag.usable), on_screen = List.filled(count, false)

  Console.print("ns for each of {count} places")
  Console.print(
    "                          project  unproject    stretch      tiles  new lists    flagged"
      + "     pixels     places        fit"
  )
  for preserves in Preserves.all {
    for (surface, map) in [
      ("cylindrical", Projection.cylindrical(preserves)),
      ("conic", Projection.conic(preserves, 30.0, 50.0)),
      ("polar", Projection.polar(preserves, :north)),
    ] {
      var line = "{surface}, {preserves.name}".pad_end(22)
      line += time(
        count,
        () => map.project_into(latitudes, longitudes, edit xs, edit ys, edit flags),
      )
      line += time(count, () => map.unproject_into(xs, ys, edit first, edit second, edit flags))
      line += time(
        count,
        () => map.stretch_into(latitudes, longitudes, edit first, edit second, edit flags),
      )
      line += time(count, () => map.tiles_into(xs, ys, 14, edit columns, edit rows))
      line += time(count, () => { flags = map.project(latitudes, longitudes).flags })
      line += time(count, () => map.project_into(rough, longitudes, edit xs, edit ys, edit flags))

      view = View.new(map, (0.0, 0.0), 3, 1280, 720)
      line += time(
        count,
        () => view.pixels_into(latitudes, longitudes, edit xs, edit ys, edit flags, edit on_screen),
      )
      line += time(count, () => view.places_into(xs, ys, edit first, edit second, edit flags))
      line += time(count, () => {
        _ = View.fit(map, latitudes, longitudes, 1280, 720) catch e { panic("{e}") }
      })

      Console.print(line)
    }
  }

  Console.print(
    "recommend".pad_end(22) + time(count, () => { _ = mapcoords.recommend(latitudes, longitudes) })
  )
  0
}
