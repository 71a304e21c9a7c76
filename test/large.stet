// Runs a long list through every call, on real threads, which the tests in tests/ don't get. Each
// answer is compared with the one for that place alone.
import mapcoords { Flag, Preserves, Projection }
import random

const count = 5_000_003

fn check(projection: Projection, latitudes: [F64], longitudes: [F64]) {
  positions = projection.project(latitudes, longitudes)
  places = projection.unproject(positions.xs, positions.ys)
  stretches = projection.stretch(latitudes, longitudes)
  tiles = projection.tiles_at(positions.xs, positions.ys, 17)

  for i, latitude in latitudes {
    if not (projection.south_limit <= latitude <= projection.north_limit) {
      if positions.flags[i] == Flag.usable or tiles.get(i) is not none {
        panic("{i} isn't flagged")
      }

      continue
    }

    (back_latitude, back_longitude) = places.get(i) else panic("{i} didn't come back")
    east = (back_longitude - longitudes[i]) * latitude.to_radians().cos()
    moved = (back_latitude - latitude).hypot(east).to_radians() * mapcoords.earth_radius
    if not (moved <= mapcoords.round_trip_tolerance) { panic("{i} moved by {moved} m") }
    if tiles.get(i) is none { panic("{i} has no tile") }

    if i % 101 == 0 {
      alone = projection.project([latitude], [longitudes[i]])
      is_same = alone.get(0) == positions.get(i)
        and projection.stretch([latitude], [longitudes[i]]).get(0) == stretches.get(i)
        and projection.tiles_at(alone.xs, alone.ys, 17).get(0) == tiles.get(i)
      if not is_same { panic("{i} has another answer when it's alone") }
    }
  }
}

fn main() {
  var rng = random.new(1)
  latitudes = List.filled_by(count, _ => 182.0 * rng.float() - 91.0)
  longitudes = List.filled_by(count, _ => 358.0 * rng.float() - 179.0)
  for preserves in Preserves.all {
    check(Projection.cylindrical(preserves, 30.0), latitudes, longitudes)
    check(Projection.conic(preserves, 33.0, 45.0, -96.0), latitudes, longitudes)
    check(Projection.polar(preserves, :south), latitudes, longitudes)
  }

  band = latitudes.map(latitude => 50.0 + latitude / 6.0)
  turned = longitudes.map(longitude => longitude + 70.0)  // Its gap of 2 degrees isn't at 180.
  best = mapcoords.recommend(band, turned) else panic("nothing was recommended")
  stretches = best.projection.stretch(band, turned)
  var worst = 1.0
  for i in 0..count {
    worst = max(worst, (stretches.get(i) else panic("{i} is outside")).worst())
  }

  if not worst.is_near(best.worst_stretch, 1e-12) { panic("the worst stretch is really {worst}") }
  if best.projection.central_meridian != 0.0 { panic("a worldwide layer isn't on Greenwich") }
}
