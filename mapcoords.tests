// The plain version of the formulas, one place at a time, which the tests in src/ compare the
// vector code with. The tests in tests/ use the package as a caller would.

fn Projection.plain_flag(self, latitude: F64, longitude: F64) -> Flag {
  if not (-90.0 <= latitude <= 90.0 and -360.0 <= longitude <= 360.0) { return :invalid }
  if @south_limit <= latitude <= @north_limit { :usable } else { :outside }
}

fn plain_wrap(longitude: F64) -> F64 {
  longitude + if longitude > 180.0 { -360.0 } else if longitude < -180.0 { 360.0 } else { 0.0 }
}

fn Projection.plain_east(self, longitude: F64) -> F64 {
  east = longitude - @central_meridian
  is_just_past_cut = @surface is not :polar(_, _) and 180.0 < east.abs() <= 180.0 + 5e-13
  if is_just_past_cut { 180.0 * east.sign() } else { plain_wrap(east) }
}

fn Projection.plain_northing(self, latitude: F64) -> F64 {
  match (@surface, @preserves) {
    (:cylindrical(_), :angles) => @origin_girth * trig.isometric_latitude(latitude)
    (:cylindrical(_), :areas) => earth_radius * (earth_radius / @origin_girth) * trig.sin(latitude)
    (:conic(_, _), :angles) =>
      -(@origin_girth / @taper) * trig.exp_minus_one(-@taper * trig.isometric_latitude(latitude))
    (:conic(_, _), :areas) => {
      twice_area = 2.0 * earth_radius * earth_radius * trig.sin(latitude)
      girth = twice_area.mul_add(-@taper, @origin_girth * @origin_girth).sqrt()
      twice_area / (@origin_girth + girth)
    }
    (:polar(pole, parallel), _) => {
      diameter = 2.0 * earth_radius * pole_scale(pole, parallel)
      half = 0.5 * (latitude - pole.latitude)
      match @preserves {
        :angles => diameter * trig.sin(half) / trig.cos(half)
        :areas => diameter * trig.sin(half)
        :distances => meters_per_degree * (latitude - pole.latitude)
      }
    }
    (_, :distances) => meters_per_degree * latitude
  }
}

fn Projection.plain_position(self, latitude: F64, longitude: F64) -> (F64, F64) {
  if @plain_flag(latitude, longitude) != :usable { return (F64.nan(), F64.nan()) }
  (east, northing) = (@plain_east(longitude), @plain_northing(latitude))
  var x = @origin_degree() * east, y = northing
  if @surface is not :cylindrical(_) {
    lean = 0.5 * @taper * east
    chord = 2.0 / @taper * @girth_at(northing) * trig.sin(lean)
    (x, y) = (chord * trig.cos(lean), chord.mul_add(trig.sin(lean), northing))
  }

  edge = @grid.half_side()
  (x.clamp(-edge, edge), y.clamp(-edge, edge))
}

fn Projection.plain_stretch(self, latitude: F64) -> Stretch {
  girth = if @surface is :cylindrical(_) {
    @origin_girth
  } else {
    @girth_at(@plain_northing(latitude))
  }

  var east_west = girth / (earth_radius * trig.cos(latitude))
  if @surface is :polar(pole, parallel) and latitude.abs() == 90.0 {
    east_west = pole_scale(pole, parallel)
  }

  north_south = match @preserves {
    :angles => east_west
    :areas => 1.0 / east_west
    :distances => 1.0
  }

  Stretch { north_south, east_west }
}
