import mapcoords { Projection, Stretch }
import random
import ./samples
import ./textbook

fn stretch_at(projection: Projection, latitude: F64) -> Stretch {
  projection.stretch([latitude], [0.0]).get(0) else panic("the place is flagged")
}

// Lays a ruler on the map, between two places that are a few meters apart.
fn measured_scale(projection: Projection, a: (F64, F64), b: (F64, F64)) -> F64 {
  ends = projection.project([a.0, b.0], [a.1, b.1])
  (ends.xs[1] - ends.xs[0]).hypot(ends.ys[1] - ends.ys[0]) / textbook.distance(a, b)
}

test "the stretch is what a ruler finds on the map" (seed: u32) {
  var rng = random.new(seed)
  step = 1e-4
  for projection in samples.many_projections(seed) {
    for _ in 0..10 {
      latitude =
        samples.between(edit rng, projection.south_limit + 0.1, projection.north_limit - 0.1)
      longitude = projection.central_meridian + samples.between(edit rng, -179.0, 179.0)
      along_meridian =
        measured_scale(projection, (latitude - step, longitude), (latitude + step, longitude))
      along_parallel =
        measured_scale(projection, (latitude, longitude - step), (latitude, longitude + step))

      stretch = stretch_at(projection, latitude)
      expect (stretch.north_south / along_meridian).is_near(1.0, 1e-6)
      expect (stretch.east_west / along_parallel).is_near(1.0, 1e-6)
    }
  }
}

test "there's no stretch along a standard parallel" (seed: u32) {
  for projection in samples.many_projections(seed) {
    parallels = match projection.surface {
      :cylindrical(parallel) => [parallel, -parallel]
      :conic(south, north) => [south, north]
      :polar(_, parallel) => [parallel, parallel]
    }

    for parallel in parallels {
      expect stretch_at(projection, parallel).worst().is_near(1.0, 1e-12)
    }
  }
}

test "at 60 degrees, a parallel is drawn at twice its length" {
  mercator = stretch_at(Projection.web_mercator(), 60.0)
  expect mercator.worst().is_near(2.0, 1e-14) and mercator.area().is_near(4.0, 1e-14)

  equal_area = stretch_at(Projection.cylindrical(:areas), 60.0)
  expect equal_area.north_south.is_near(0.5, 1e-14) and equal_area.area().is_near(1.0, 1e-14)
  expect stretch_at(Projection.cylindrical(:distances, 60.0), 0.0).worst().is_near(2.0, 1e-14)
}

test "the stretch at a pole is the limit of the stretch near it" {
  for projection in samples.projections() {
    :polar(pole, _) = projection.surface else continue
    beside = stretch_at(projection, pole.latitude.nextafter(0.0))
    expect stretch_at(projection, pole.latitude).worst().is_near(beside.worst(), 1e-12)
  }

  at_pole = stretch_at(Projection.cylindrical(:distances), each(-90.0, 90.0))
  expect at_pole == Stretch { north_south: 1.0, east_west: F64.infinity() }
}

test "flagged places have no stretch, and keep their place" {
  points = samples.mixed_places(3, each(0, 2100))
  for projection in samples.projections() {
    stretches = projection.stretch(points.latitudes, points.longitudes)
    for i, latitude in points.latitudes {
      expect stretches.flags[i] == textbook.flag(projection, latitude, points.longitudes[i])
      if stretches.get(i) is some(stretch) {
        expect stretch == stretch_at(projection, latitude)
      } else {
        expect stretches.north_south[i].is_nan() and stretches.east_west[i].is_nan()
      }
    }
  }
}
