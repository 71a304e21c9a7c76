// Runs a long list through every call, on real threads, which the tests in tests/ don't get. Each
// answer is compared with the one for that place alone.
import mapcoords { Flag, Preserves, Projection, View }
import random

const count = 5_000_003

fn check(projection: Projection, latitudes: [F64], longitudes: [F64]) {
  positions = projection.project(latitudes, longitudes)
  places = projection.unproject(positions.xs, positions.ys)
  stretches = projection.stretch(latitudes, longitudes)
  tiles = projection.tiles_at(positions.xs, positions.ys, 17)

  for i, latitude in latitudes {
    if not (projection.south_limit <= latitude <= projection.north_limit) {
      if positions.flags[i] == Flag.usable or tiles.get(i) is not none {
        panic("{i} isn't flagged")
      }

      continue
    }

    back = places.get(i) else panic("{i} didn't come back")
    moved = distance((latitude, longitudes[i]), back)
    if not (moved <= mapcoords.round_trip_tolerance) { panic("{i} moved by {moved} m") }
    if tiles.get(i) is none { panic("{i} has no tile") }

    if i % 101 == 0 {
      alone = projection.project([latitude], [longitudes[i]])
      is_same = alone.get(0) == positions.get(i)
        and projection.stretch([latitude], [longitudes[i]]).get(0) == stretches.get(i)
        and projection.tiles_at(alone.xs, alone.ys, 17).get(0) == tiles.get(i)
      if not is_same { panic("{i} has another answer when it's alone") }
    }
  }

  check_views(projection, latitudes, longitudes, positions.flags)
}

fn check_views(projection: Projection, latitudes: [F64], longitudes: [F64], flags: [Flag]) {
  fitted = View.fit(projection, latitudes, longitudes, 1280, 720)
  backward = View.fit(projection, latitudes.reversed(), longitudes.reversed(), 1280, 720)
  if (backward.center, backward.zoom) != (fitted.center, fitted.zoom) {
    panic("the list's order changed the fit")
  }

  if fitted.pixels_of(latitudes, longitudes).on_screen != flags.map(flag => flag == :usable) {
    panic("the fit doesn't show just the usable places")
  }

  if fitted.tiles().any(each => (each.x, each.y) != (each.x.round(), each.y.round())) {
    panic("the fit isn't sharp")
  }

  view = fitted.zoomed(fitted.zoom + 1, 500.0, 300.0)
  pixels = view.pixels_of(latitudes, longitudes)
  places = view.places_at(pixels.xs, pixels.ys)
  if pixels.flags != flags { panic("the pixels have other flags than the positions") }
  for i, flag in flags {
    if flag == :usable {
      back = places.get(i) else panic("{i} didn't come back from its pixel")
      moved = distance((latitudes[i], longitudes[i]), back)
      if not (moved <= 1e-5) { panic("{i} moved by {moved} m, by way of its pixel") }
    }

    if i % 101 == 0 {
      alone = view.pixels_of([latitudes[i]], [longitudes[i]])
      if alone.get(0) != pixels.get(i) or alone.on_screen[0] != pixels.on_screen[i] {
        panic("{i} has another pixel when it's alone")
      }
    }
  }
}

// The meters between two places that are close together.
fn distance(a: (F64, F64), b: (F64, F64)) -> F64 {
  east = (b.1 - a.1) * a.0.to_radians().cos()
  (b.0 - a.0).hypot(east).to_radians() * mapcoords.earth_radius
}

fn main() {
  var rng = random.new(1)
  latitudes = List.filled_by(count, _ => 182.0 * rng.float() - 91.0)
  longitudes = List.filled_by(count, _ => 358.0 * rng.float() - 179.0)
  for preserves in Preserves.all {
    check(Projection.cylindrical(preserves, 30.0), latitudes, longitudes)
    check(Projection.conic(preserves, 33.0, 45.0, -96.0), latitudes, longitudes)
    check(Projection.polar(preserves, :south), latitudes, longitudes)
  }

  band = latitudes.map(latitude => 50.0 + latitude / 6.0)
  turned = longitudes.map(longitude => longitude + 70.0)  // Its gap of 2 degrees isn't at 180.
  best = mapcoords.recommend(band, turned) else panic("nothing was recommended")
  stretches = best.projection.stretch(band, turned)
  var worst = 1.0
  for i in 0..count {
    worst = max(worst, (stretches.get(i) else panic("{i} is outside")).worst())
  }

  if not worst.is_near(best.worst_stretch, 1e-12) { panic("the worst stretch is really {worst}") }
  if best.projection.central_meridian != 0.0 { panic("a worldwide layer isn't on Greenwich") }
}
