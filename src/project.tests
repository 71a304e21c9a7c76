// The vector code has to give exactly the answers of the plain version in mapcoords.tests.
import /tests/helpers { are_identical }
import /tests/samples

fn Projection.projects_plainly(self, points: samples.Points) -> Bool {
  positions = @project(points.latitudes, points.longitudes)
  stretches = @stretch(points.latitudes, points.longitudes)
  every i, latitude in points.latitudes {
    flag = @plain_flag(latitude, points.longitudes[i])
    stretch = if flag == :usable {
      @plain_stretch(latitude)
    } else {
      Stretch { north_south: F64.nan(), east_west: F64.nan() }
    }

    positions.flags[i] == flag
      and stretches.flags[i] == flag
      and are_identical(
        (positions.xs[i], positions.ys[i]),
        @plain_position(latitude, points.longitudes[i]),
      )
      and are_identical(
        (stretches.north_south[i], stretches.east_west[i]),
        (stretch.north_south, stretch.east_west),
      )
  }
}

test "positions and stretches are exactly the plain version's" (seed: u32) {
  for projection in samples.many_projections(seed) {
    expect projection.projects_plainly(samples.assorted(projection, seed))
  }
}

test "a long layer's positions and stretches are exactly the plain version's" {
  points = samples.layer(each(1, 2), 40_001)
  expect Projection.web_mercator().projects_plainly(points)
  expect Projection.conic(:areas, 20.0, 50.0, 100.0).projects_plainly(points)
}
