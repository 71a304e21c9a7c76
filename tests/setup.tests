// A projection is the one that was asked for, and says which one it is. Bad settings are refused.
import mapcoords { Pole, Preserves, Projection, Surface }
import ./helpers { best_for }

test "an Arctic map that's true south of the equator doesn't read as an Antarctic one" {
  best = best_for([-50.0, 0.0, 88.0], [0.0; 3])
  expect best.projection.surface is :polar(:north, _)
  expect "{best.projection}" == "north polar stereographic, true at -18.43, centered on 0"
}

fn settings(map: Projection) -> (Preserves, Surface, F64) {
  (map.preserves, map.surface, map.central_meridian)
}

test "different projections have different descriptions" {
  parallels = [-40.0, 0.0, 25.0]
  var all = List<Projection>()
  for meridian in [-96.0, 96.0] {
    for pole in Pole.all {
      all += Preserves.all.map(preserves => Projection.polar(preserves, pole, meridian))
      all += parallels.map(parallel => Projection.stereographic(pole, parallel, meridian))
    }

    for preserves in Preserves.all {
      for i, first in parallels {
        all.push(Projection.cylindrical(preserves, first, meridian))
        all += parallels[i..].map(second => Projection.conic(preserves, first, second, meridian))
      }
    }
  }

  for a in all {
    for b in all {
      if "{a}" == "{b}" { expect settings(a) == settings(b) }
    }
  }
}

test "bad settings are refused" {
  bad = each(F64.nan(), F64.infinity(), 360.1, -360.1)
  expect Projection.cylindrical(:angles, 0.0, bad) fails :bad_central_meridian(_)
  expect Projection.cylindrical(:angles, bad) fails :bad_standard_parallel(_)
  expect Projection.cylindrical(:distances, 90.0) fails :bad_standard_parallel(_)
  expect Projection.cylindrical(:angles, 0.0, 270.0).central_meridian == -90.0
}

test "a standard parallel has to be in the usable area" {
  expect Projection.conic(:areas, 30.0, 90.0) fails :bad_standard_parallel(_)
  expect Projection.conic(:areas, F64.nan(), 30.0) fails :bad_standard_parallel(_)
  expect Projection.conic(:areas, -70.0, 80.0) fails :bad_standard_parallel(_)
  expect Projection.conic(:areas, 70.0, -80.0) fails :bad_standard_parallel(_)
  expect Projection.stereographic(:north, -71.0) fails :bad_standard_parallel(_)
  expect Projection.conic(:areas, 30.0, 40.0, 400.0) fails :bad_central_meridian(_)
  expect Projection.polar(:areas, :north, 400.0) fails :bad_central_meridian(_)
}
