import mapcoords { Flag, Preserves, Projection }
import random
import ./helpers { half_side }
import ./samples
import ./textbook

fn comes_back(projection: Projection, points: samples.Points) -> Bool {
  positions = projection.project(points.latitudes, points.longitudes)
  places = projection.unproject(positions.xs, positions.ys)
  every i, latitude in points.latitudes {
    places.get(i) is some(back)
      and textbook.distance(back, (latitude, points.longitudes[i])) <= 1e-6
  }
}

test "there and back moves a place by at most a micrometer" (seed: u32) {
  expect mapcoords.round_trip_tolerance == 1e-6
  for projection in samples.many_projections(seed) {
    expect comes_back(projection, samples.usable_places(projection, seed, 100))
  }
}

test "the round trip holds on the most extreme cones" {
  for seed, cone in samples.extreme_cones() {
    expect comes_back(cone, samples.usable_places(cone, seed, 20))
  }
}

// If a position off the map were accepted, its place would be drawn somewhere else.
test "a position that's accepted is where its place is drawn" (seed: u32) {
  var rng = random.new(seed)
  for projection in samples.many_projections(seed) {
    reach = (10.0).pow(samples.between(edit rng, 6.0, 9.0))
    xs = List.filled_by(100, _ => samples.between(edit rng, -reach, reach))
    ys = List.filled_by(100, _ => samples.between(edit rng, -reach, reach))
    places = projection.unproject(xs, ys)
    again = projection.project(places.latitudes, places.longitudes)
    for i, flag in places.flags {
      if flag == :usable {
        expect again.get(i) is some((x, y)) and (x - xs[i]).hypot(y - ys[i]) <= 1e-3
        expect places.longitudes[i].abs() <= 180.0
      } else {
        expect flag == :outside and places.latitudes[i].is_nan() and places.longitudes[i].is_nan()
      }
    }
  }
}

test "a position just past the usable latitudes is outside" {
  for projection in samples.projections() {
    for latitude in [projection.south_limit - 1e-6, projection.north_limit + 1e-6] {
      // That's no edge.
      if projection.surface is :polar(_, _) and latitude.abs() > 90.0 { continue }
      (x, y) = textbook.position(projection, latitude, 10.0)
      expect projection.unproject([x], [y]).flags == [Flag.outside]
    }
  }
}

test "the slack at the map's edge is 1e-10 degrees" {
  map = Projection.cylindrical(:distances)
  sign = each(-1.0, 1.0)
  degree = sign * textbook.radius * (1.0).to_radians()
  beside = map.unproject([(180.0 + 0.9e-10) * degree, (180.0 + 1.1e-10) * degree], [0.0; 2])
  expect beside.get(0) == (0.0, sign * 180.0) and beside.flags[1] == :outside

  above = map.unproject([0.0; 2], [(90.0 + 0.9e-10) * degree, (90.0 + 1.1e-10) * degree])
  expect above.get(0) == (sign * 90.0, 0.0) and above.flags[1] == :outside
}

// A square that overflows, or a logarithm of one, could give a latitude that looks right.
test "a position beyond the top tile is outside, at every distance" {
  for projection in samples.projections() + samples.extreme_cones() {
    var reach = 1.001 * half_side(projection)
    var xs = List<F64>(), ys = List<F64>()
    while reach.is_finite() {
      xs.extend([reach, 0.0, 0.0, -reach])
      ys.extend([0.0, reach, -reach, reach])
      reach *= 7.0
    }

    expect projection.unproject(xs, ys).flags.all(flag => flag == :outside)
  }
}

test "the space beside a cylinder, and a cone's apex and gap, are outside" {
  expect Projection.web_mercator().unproject([20_037_508.35], [0.0]).flags == [Flag.outside]

  cone = Projection.conic(each(Preserves.all), 30.0, 30.0)
  tangent = cone.project([30.0], [0.0]).ys[0]
  slant = textbook.radius * (3.0).sqrt()
  places = cone.unproject([0.0; 3], [tangent, tangent + slant, tangent + 2.0 * slant])
  expect places.flags == [Flag.usable, :outside, :outside]
}

test "a huge position is outside, and one that isn't finite is invalid" {
  odd = [
    0.0,
    1e12,
    -1e30,
    1e154,
    -1e160,
    1e300,
    F64.max_value(),
    F64.infinity(),
    -F64.infinity(),
    F64.nan(),
  ]
  for projection in samples.many_projections(1) {
    for x in odd {
      // Each is converted alone as well, so that no other point has flagged its run.
      places = projection.unproject(List.filled(odd.size, x), odd)
      for i, y in odd {
        expected: Flag = if x == 0.0 and y == 0.0 {
          :usable
        } else if x.is_finite() and y.is_finite() {
          :outside
        } else {
          :invalid
        }

        expect places.flags[i] == expected and projection.unproject([x], [y]).flags == [expected]
      }
    }
  }
}

test "flagged places stay flagged on the way back, among others that return" {
  points = samples.mixed_places(2, each(0, 2100))
  for projection in samples.projections() {
    positions = projection.project(points.latitudes, points.longitudes)
    places = projection.unproject(positions.xs, positions.ys)
    for i, flag in positions.flags {
      if places.get(i) is some(back) {
        expect textbook.distance(back, (points.latitudes[i], points.longitudes[i])) <= 1e-6
      } else {
        expect flag != :usable and places.flags[i] == :invalid
      }
    }
  }
}
