// Places on a map's cut, opposite its central meridian, and just past it.
import mapcoords { Projection, View }
import ./screens { rounded }

fn fiji(west: F64, east: F64) -> View {
  View.fit(Projection.web_mercator(), [-18.0, -16.0], [west, east], 800, 600, 20)
}

test "an outline that was clipped a hair past 180 is fitted as if it ended there" {
  sign = each(1.0, -1.0)
  view = fiji(sign * 177.0, sign * 180.00000000000003)
  expect view.zoom == 8 and rounded(view.center) == (sign * 19_870_569.87, -1_921_321.14)
  expect fiji(sign * 177.0, sign * 180.000000001).zoom == 1
}

test "a place a hair past a cone's cut stays on its own edge" {
  albers = Projection.conic(:areas, 29.5, 45.5, -96.0)
  positions = albers.project([40.0; 4], [84.0, 84.0000000000001, 84.000000001, -276.0])
  for i, sign in [1.0, 1.0, -1.0, -1.0] {
    expect rounded((positions.xs[i], positions.ys[i])) == (sign * 7_615_896.57, 14_848_461.89)
  }
}
