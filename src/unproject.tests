// The vector code has to give exactly the answers of this version, which takes one position at a
// time.
import /tests/helpers { are_identical }
import /tests/samples

fn Projection.plain_latitude(self, x: F64, y: F64) -> F64 {
  squared = x.mul_add(x, y * y)
  twice_area = squared.mul_add(-@taper, 2.0 * @origin_girth * y)
  girth_squared = (@taper * x).mul_add(@taper * x, @girth_at(y) * @girth_at(y))
  match (@surface, @preserves) {
    (:cylindrical(_), :angles) => trig.latitude_of_isometric(1.0 / @origin_girth * y)
    (:cylindrical(_), :areas) => trig.asin(@origin_girth / (earth_radius * earth_radius) * y)
    (:cylindrical(_), :distances) => 1.0 / meters_per_degree * y
    (:conic(_, _), :angles) => {
      logarithm = trig.ln_ratio(girth_squared, @origin_girth * @origin_girth, -@taper * twice_area)
      trig.latitude_of_isometric(-0.5 / @taper * logarithm)
    }
    (:conic(_, _), :areas) => trig.asin(0.5 / (earth_radius * earth_radius) * twice_area)
    (:conic(_, _), :distances) =>
      twice_area / (meters_per_degree * (@origin_girth + girth_squared.sqrt()))
    (:polar(pole, parallel), _) => {
      diameter = 2.0 * earth_radius * pole_scale(pole, parallel)
      pole.latitude - match @preserves {
        :angles => 2.0 * @taper * trig.atan2(squared.sqrt(), diameter)
        :areas => 2.0 * @taper * trig.atan2(squared.sqrt(), (diameter * diameter - squared).sqrt())
        :distances => @taper / meters_per_degree * squared.sqrt()
      }
    }
  }
}

fn Projection.plain_place(self, x: F64, y: F64) -> (Flag, (F64, F64)) {
  blank = (F64.nan(), F64.nan())
  if not (x.is_finite() and y.is_finite()) { return (:invalid, blank) }
  latitude = @plain_latitude(x, y)
  east = if @surface is :cylindrical(_) {
    1.0 / @origin_degree() * x
  } else {
    1.0 / @taper * trig.atan2(@taper * x, @girth_at(y))
  }

  is_on_map =
    @south_limit - 1e-10 <= latitude <= @north_limit + 1e-10 and east.abs() <= 180.0 + 1e-10
  if not is_on_map { return (:outside, blank) }
  longitude = plain_wrap(@central_meridian + east.clamp(-180.0, 180.0))
  (:usable, (latitude.clamp(@south_limit, @north_limit), longitude))
}

fn Projection.unprojects_plainly(self, xs: [F64], ys: [F64]) -> Bool {
  places = @unproject(xs, ys)
  every i, x in xs {
    (flag, place) = @plain_place(x, ys[i])
    places.flags[i] == flag and are_identical((places.latitudes[i], places.longitudes[i]), place)
  }
}

test "places are exactly the plain version's, from on the map and off it" (seed: u32) {
  for projection in samples.many_projections(seed) {
    (xs, ys) = samples.assorted_positions(projection, seed)
    expect projection.unprojects_plainly(xs, ys)
  }
}

test "a long layer's places are exactly the plain version's" {
  points = samples.layer(each(1, 2), 40_001)
  map = each(Projection.web_mercator(), Projection.conic(:areas, 20.0, 50.0, 100.0))
  positions = map.project(points.latitudes, points.longitudes)
  expect map.unprojects_plainly(positions.xs, positions.ys)
}
