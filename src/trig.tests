// Each polynomial is compared with the standard library, across the whole of its range.

const steps = 20_000

fn sweep(low: F64, high: F64) -> List<F64> {
  List.filled_by(steps + 1, i => low + (high - low) * F64(i) / F64(steps))
}

// Both sides round, so this allows a few units in the last place.
fn agrees(actual: F64, expected: F64) -> Bool { actual.is_near(expected, 1e-15 * expected.abs()) }

test "sin and cos agree with the library" {
  for angle in sweep(-90.0, 90.0) { expect agrees(sin(angle), angle.to_radians().sin()) }
  for angle in sweep(-180.0, 180.0) { expect cos(angle).is_near(angle.to_radians().cos(), 1e-15) }
}

test "right angles are exact" {
  expect [sin(-90.0), sin(0.0), sin(90.0)] == [-1.0, 0.0, 1.0]
  expect [cos(-180.0), cos(-90.0), cos(0.0), cos(90.0)] == [-1.0, 0.0, 1.0, 0.0]
  expect [atan2(0.0, 1.0), atan2(1.0, 0.0), atan2(0.0, -1.0)] == [0.0, 90.0, 180.0]
  expect atan2(0.0, 0.0) == 0.0
}

test "atan2 agrees with the library in every direction" {
  length = each(1e-9, 1.0, 1e7)
  for angle in sweep(-3.14159, 3.14159) {
    (y, x) = (length * angle.sin(), length * angle.cos())
    expect agrees(atan2(y, x), y.atan2(x).to_degrees())
  }
}

test "asin agrees with the library" {
  for sine in sweep(-1.0, 1.0) { expect agrees(asin(sine), sine.asin().to_degrees()) }
  expect asin(1.0001).is_nan()
}

test "ln_ratio agrees with the library" {
  b = each(1e-3, 1.0, 1.44, 1.5, 1.99, 4e13)
  for exponent in sweep(-7.0, 7.0) {
    a = b * exponent.exp()
    expected = if a < b { -((b - a) / a).log1p() } else { ((a - b) / b).log1p() }
    expect agrees(ln_ratio(a, b, a - b), expected)
  }
}

test "exp_minus_one agrees with the library" {
  for x in sweep(-4.0, 4.0) { expect agrees(exp_minus_one(x), x.expm1()) }

  // Further out, the rounding of ln 2 shows. Only positions that are off the map get this far.
  for x in sweep(-40.0, 40.0) {
    expect exp_minus_one(x).is_near(x.expm1(), 1e-14 * x.expm1().abs())
  }
}

test "tiny arguments keep their digits" {
  expect agrees(exp_minus_one(1e-20), 1e-20)
  expect agrees(ln_ratio(1.0, 1.0, 1e-20), 1e-20)
  expect agrees(isometric_latitude(1e-20), (1e-20).to_radians())
}

test "the isometric latitude agrees with its definition, and can be undone" {
  for latitude in sweep(-86.0, 86.0) {
    isometric = isometric_latitude(latitude)
    expect isometric.is_near(latitude.to_radians().tan().asinh(), 5e-15)
    expect latitude_of_isometric(isometric).is_near(latitude, 1e-13)
  }

  expect latitude_of_isometric(1e300) == 90.0 and latitude_of_isometric(-1e300) == -90.0
}

// The general form, which the shorter ones for a quadrant or an octant have to match bit for bit.
fn plain_atan2(y: F64, x: F64) -> F64 {
  is_steep = y.abs() > x.abs()
  (short, long) = if is_steep { (x.abs(), y.abs()) } else { (y.abs(), x.abs()) }
  var rise = short, run = long, start = 0.0
  if short > tan_22_5 * long { (rise, run, start) = (short - long, short + long, 45.0) }
  slope = if run == 0.0 { rise } else { rise / run }

  var angle = slope.mul_add(polynomial(slope * slope, atan_terms), start)
  if is_steep { angle = 90.0 - angle }
  if x < 0.0 { angle = 180.0 - angle }
  if y < 0.0 { -angle } else { angle }
}

const odd_numbers = [
  0.0,
  5e-324,
  1e-300,
  0.41421356237309503,
  1.0,
  36.9,
  1e300,
  F64.infinity(),
  F64.nan(),
]

test "the inverse functions are exactly what the general atan2 makes them" {
  numbers = sweep(-4.0, 4.0) + odd_numbers.flat_map(x => [x, -x])
  for y in numbers {
    for x in odd_numbers {
      expect atan2(y, x).bits() == plain_atan2(y, x).bits()
      expect atan2(y, -x).bits() == plain_atan2(y, -x).bits()
    }

    expect asin(y).bits() == plain_atan2(y, ((1.0 - y) * (1.0 + y)).sqrt()).bits()
    grown = exp_minus_one(y.clamp(-40.0, 40.0))
    expect latitude_of_isometric(y).bits() == (2.0 * plain_atan2(grown, grown + 2.0)).bits()
  }
}
