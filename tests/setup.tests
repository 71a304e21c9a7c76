// A projection is the one that was asked for, and says which one it is.
import mapcoords { Pole, Preserves, Projection, Surface, recommend }
import ./helpers { best_for }

test "an Arctic map that's true south of the equator doesn't read as an Antarctic one" {
  best = best_for([-50.0, 0.0, 88.0], [0.0; 3])
  expect best.projection.surface is :polar(:north, _)
  expect "{best.projection}" == "north polar stereographic, true at -18.43, centered on 0"
}

fn settings(map: Projection) -> (Preserves, Surface, F64) {
  (map.preserves, map.surface, map.central_meridian)
}

test "different projections have different descriptions" {
  parallels = [-40.0, 0.0, 25.0]
  var all = List<Projection>()
  for meridian in [-96.0, 96.0] {
    for pole in Pole.all {
      all += Preserves.all.map(preserves => Projection.polar(preserves, pole, meridian))
      all += parallels.map(parallel => Projection.stereographic(pole, parallel, meridian))
    }

    for preserves in Preserves.all {
      for i, first in parallels {
        all.push(Projection.cylindrical(preserves, first, meridian))
        all += parallels[i..].map(second => Projection.conic(preserves, first, second, meridian))
      }
    }
  }

  for a in all {
    for b in all {
      if "{a}" == "{b}" { expect settings(a) == settings(b) }
    }
  }
}
