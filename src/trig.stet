// Trigonometry by polynomials, with angles in degrees. Each function covers only the range that a
// map needs, and has no branches, tables or calls, so a loop that uses it can be vectorized.
// Outside its range it returns a meaningless number, and never panics.

const ln_2 = 0.6931471805599453
const tan_22_5 = 0.41421356237309503

// Returns the sine of an angle from -90 to 90.
pub inline fn sin(degrees: F64) -> F64 { degrees * polynomial(degrees * degrees, sin_terms) }

// Returns the cosine of an angle from -180 to 180. The subtraction is exact near 90, so the result
// keeps all of its digits close to a pole.
pub inline fn cos(degrees: F64) -> F64 { sin(90.0 - degrees.abs()) }

// Returns the direction of (x, y), from -180 to 180, or 0 for the origin.
pub inline fn atan2(y: F64, x: F64) -> F64 {
  in_quadrant = atan_ratio(y.abs(), x.abs())
  with_sign_of(y, if x < 0.0 { 180.0 - in_quadrant } else { in_quadrant })
}

// Like atan2, for an x and a y that aren't negative.
pub inline fn atan_ratio(y: F64, x: F64) -> F64 {
  short = if x < y { x } else { y }
  long = if y > x { y } else { x }

  // The origin has no direction. Any other `long` is at least the smallest float.
  in_octant = atan_in_octant(short, if 5e-324 > long { 5e-324 } else { long })
  if y > x { 90.0 - in_octant } else { in_octant }
}

// Like atan2, for 0 <= y <= x and a positive x.
inline fn atan_in_octant(y: F64, x: F64) -> F64 {
  // Measure from the axis or the diagonal, whichever is nearer, with one division for both.
  is_near_diagonal = y > tan_22_5 * x
  slope = (if is_near_diagonal { y - x } else { y }) / if is_near_diagonal { y + x } else { x }
  start = if is_near_diagonal { 45.0 } else { 0.0 }
  slope.mul_add(polynomial(slope * slope, atan_terms), start)
}

inline fn with_sign_of(signed: F64, size: F64) -> F64 {
  if signed < 0.0 { -size } else { size }
}

// Returns the angle from -90 to 90 that has this sine, or NaN if there's none.
pub inline fn asin(sine: F64) -> F64 {
  with_sign_of(sine, atan_ratio(sine.abs(), ((1.0 - sine) * (1.0 + sine)).sqrt()))
}

// Returns ln(a / b) for positive a and b. `difference` is a - b, which the caller works out by a
// formula of its own, since subtracting would lose digits when they're close.
pub inline fn ln_ratio(a: F64, b: F64, difference: F64) -> F64 {
  // A float's bits are roughly its logarithm, so subtracting them finds a power of two that's near
  // a / b. Adding 2048.5 to the exponent rounds it and keeps it positive.
  biased = (a.bits() -% b.bits() +% 0x8008_0000_0000_0000) >> 52
  exponent = F64.from_bits(biased | 0x4330_0000_0000_0000) - (F64(1 << 52) + 2048.0)
  scaled_b = F64.from_bits(b.bits() +% ((biased -% 2048) <<% 52))

  // The rest is 2 * atanh(z), where z is within 0.2 of 0.
  z = (if exponent == 0.0 { difference } else { a - scaled_b }) / (a + scaled_b)
  exponent.mul_add(ln_2, z * polynomial(z * z, ln_terms))
}

// Returns e^x - 1 for an x from -40 to 40, with all of its digits near 0.
pub inline fn exp_minus_one(x: F64) -> F64 {
  // Adding this rounds a number to an integer, and leaves a float's exponent in the low bits.
  shifter = F64(3 << 51) + 1023.0
  shifted = x.mul_add(1.0 / ln_2, shifter)
  power_of_two = F64.from_bits(shifted.bits() <<% 52)
  rest = (shifted - shifter).mul_add(-ln_2, x)
  power_of_two.mul_add(rest * polynomial(rest, exp_terms), power_of_two - 1.0)
}

// Returns ln(tan(45 + latitude / 2)), which is Mercator's y on a sphere of radius 1, for a latitude
// from -86 to 86. The logarithm takes care of the poles, and what it leaves is smooth.
pub inline fn isometric_latitude(latitude: F64) -> F64 {
  near_poles = ln_ratio(90.0 + latitude, 90.0 - latitude, 2.0 * latitude)
  latitude.mul_add(polynomial(latitude * latitude, mercator_terms), near_poles)
}

// Undoes isometric_latitude, for any number. Its two halves can also be run in separate loops.
pub inline fn latitude_of_isometric(isometric: F64) -> F64 { latitude_of_growth(growth(isometric)) }

// Beyond 40, the latitude rounds to a pole anyway.
pub inline fn growth(isometric: F64) -> F64 { exp_minus_one(isometric.clamp(-40.0, 40.0)) }

pub inline fn latitude_of_growth(grown: F64) -> F64 {
  2.0 * with_sign_of(grown, atan_in_octant(grown.abs(), grown + 2.0))
}

// Horner's rule, with the highest power first. It's written out because a loop over the terms would
// be taken for the one to vectorize.
inline fn polynomial<n>(x: F64, terms: [F64; n]) -> F64 {
  require 8 <= n <= 12

  var sum = terms[0].mul_add(x, terms[1]).mul_add(x, terms[2]).mul_add(x, terms[3])
  sum = sum.mul_add(x, terms[4]).mul_add(x, terms[5]).mul_add(x, terms[6]).mul_add(x, terms[7])
  if n >= 12 { sum = sum.mul_add(x, terms[n - 4]) }
  if n >= 11 { sum = sum.mul_add(x, terms[n - 3]) }
  if n >= 10 { sum = sum.mul_add(x, terms[n - 2]) }
  if n >= 9 { sum = sum.mul_add(x, terms[n - 1]) }
  sum
}

// scripts/fit_polynomials.py prints these.
const sin_terms = [
  3.5215636853781895e-45, -3.246578307599586e-39, 2.2393536136565418e-33, -1.1468201091065514e-27,
  4.1412674153403277e-22, -9.788384861587552e-17, 1.3496016231632312e-11, -8.860961557012979e-07,
  0.017453292519943295,
]

const atan_terms = [
  -1.0201741124245647, 2.1752490202341077, -2.8849012017922164, 3.3500144976369586,
  -3.8175901801999004, 4.407217332840082, -5.208700191483161, 6.366197513863566, -8.185111355308138,
  11.459155902582598, -19.098593171027318, 57.29577951308232,
]

const ln_terms = [
  0.15409448529103306, 0.15244422435405477, 0.18186676470576232, 0.2222212950110284,
  0.28571429529443526, 0.3999999999514832, 0.6666666666667601, 2.0,
]

const exp_terms = [
  2.0918129454967065e-09, 2.5110037605963777e-08, 2.755726330147475e-07, 2.755724091857897e-06,
  2.480158733642132e-05, 0.00019841269890047113, 0.0013888888888879082, 0.008333333333319601,
  0.04166666666666668, 0.1666666666666668, 0.5, 1.0,
]

const mercator_terms = [
  -1.0800479010744719e-47, -4.759301711609487e-43, -4.5748317168423954e-38, -3.78794035371511e-33,
  -3.2591878856897843e-28, -2.8860845597825716e-23, -2.661180975512899e-18, -2.6027007554326536e-13,
  -2.8398585953940865e-08, -0.004768929702278927,
]
