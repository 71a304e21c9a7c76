// Which meridian a ranking's maps are centered on.
import mapcoords { rank_projections, recommend }
import random
import ./helpers { best_for }
import ./samples { Points, between }

// The recommendation and the whole ranking are on exactly this meridian, and -0 won't do for 0.
fn is_centered_on(points: Points, meridian: F64) -> Bool {
  best = recommend(points.latitudes, points.longitudes) else return false
  (rank_projections(points.latitudes, points.longitudes) + [best]).all(
    each => each.projection.central_meridian.bits() == meridian.bits()
  )
}

fn on_three_parallels(longitudes: [F64]) -> Points {
  var points = Points {}
  for longitude in longitudes {
    for latitude in [-50.0, 0.0, 70.0] { points.add(latitude, longitude) }
  }

  points
}

// Places on those three parallels get the same cone, whatever their longitudes are.
fn expect_albers_on(points: Points, meridian: F64) {
  best = best_for(points.latitudes, points.longitudes)
  expect "{best.projection}"
    == "Albers equal-area conic, true at -32.78 and 60.4, centered on {meridian.round_to(2)}"
  expect best.worst_stretch.to_fixed(4) == "1.3745"
  expect is_centered_on(points, meridian)
}

test "a world grid of tenths of a degree is centered on Greenwich, from -180 or from 0" {
  (first, count) = each((-1800, 3601), (0, 3600))
  expect_albers_on(on_three_parallels(List.filled_by(count, i => F64(first + i) / 10.0)), 0.0)
}

test "a world grid of 5 degrees is centered on Greenwich" {
  expect_albers_on(on_three_parallels(List.filled_by(72, i => F64(5 * i))), 0.0)
}

// Every whole degree from -180 to 180, but for those between -36 and -30.
fn degrees_with_a_gap() -> List<F64> {
  List.filled_by(361, i => F64(i - 180)).filter(longitude => not (-35.0 <= longitude <= -31.0))
}

test "a map is cut at a gap of 6 degrees, which an invalid place doesn't fill" {
  var points = on_three_parallels(degrees_with_a_gap())
  expect_albers_on(points, 147.0)
  points.add(91.0, -33.0)
  expect_albers_on(points, 147.0)
}

test "a gap of 5 degrees is within the worldwide limit of 5.0001, and one of 5.25 isn't" {
  expect_albers_on(on_three_parallels(degrees_with_a_gap() + [-35.25]), 147.375)
  expect_albers_on(on_three_parallels(degrees_with_a_gap() + [-35.0]), 0.0)
}

test "two places that are close together aren't worldwide" {
  expect_albers_on(on_three_parallels([177.0, -179.0]), 179.0)
  expect_albers_on(on_three_parallels([-0.25, -0.125]), -0.1875)
}

test "a map of Fiji isn't cut at longitude 180" {
  expect best_for([-18.0, -17.0], [177.0, -179.0]).projection.central_meridian == 179.0
}

test "a layer around the globe is cut at its one gap of 5.25 degrees, wherever that is" (
  eighths: u16,
) {
  cut = F64(eighths % 2880) / 8.0 - 180.0
  longitudes = List.filled_by(1420, i => (cut + 2.625 + F64(i) / 4.0).floor_mod(360.0))
  center = best_for(List.filled(longitudes.size, 10.0), longitudes).projection.central_meridian
  expect (center - cut).abs() == 180.0
}

// These layers' longitudes are whole numbers of ticks, so that no gap between them is rounded.
const degree = 1 << 36
const turn = 360 * degree

fn in_degrees(ticks: Int) -> F64 { F64(ticks) / F64(degree) }

// It's often at or near 180 or Greenwich, where the ways of writing a longitude begin and end.
fn any_cut(edit rng: random.Rng) -> Int {
  reach = [0, 3 * degree, turn / 2][rng.below(3)]
  [0, turn / 2][rng.below(2)] + rng.between(-reach, reach)
}

// Places all around the globe, but for `margin` ticks on each side of `cut`, and otherwise at most
// `step` apart. They're in any order, written in any way, and among places that aren't valid.
fn ring(edit rng: random.Rng, cut: Int, margin: Int, step: Int) -> Points {
  var ticks: List<Int> = [cut + turn - margin], at = cut + margin
  is_even = rng.chance(0.5)
  while at < ticks[0] {
    ticks.push(at)
    at += if is_even { step } else { rng.between(1, step) }
  }

  if rng.chance(0.5) { rng.shuffle(edit ticks) }
  starts: List<List<Int>> = [[-turn / 2], [0], [-turn], [0, -turn]]
  style = starts[rng.below(starts.size)]
  var points = Points {}
  for tick in ticks {
    if rng.chance(0.01) { points.add(91.0, in_degrees(cut.floor_mod(turn))) }
    if rng.chance(0.01) { points.add(0.0, in_degrees(cut + 2 * turn)) }
    start = style[rng.below(style.size)]
    points.add(between(edit rng, -50.0, 70.0), in_degrees(start + (tick - start).floor_mod(turn)))
  }

  points
}

// These are half of 5.0001 degrees, and 0.0001 degrees, rounded down.
const half_limit = 50_001 * degree / 20_000
const tie = degree / 10_000

test "a layer with no gap wider than 5.0001 degrees is centered on Greenwich" (seed: u32) {
  var rng = random.new(seed)
  any_step = rng.between(degree / 4, 5 * degree)
  for step in [2 * half_limit, 5 * degree, 5 * degree / 2, degree, any_step] {
    cut = any_cut(edit rng)
    expect is_centered_on(ring(edit rng, cut, step / 2, step), 0.0)
  }
}

fn is_cut_at(points: Points, cut: Int) -> Bool {
  opposite = in_degrees(cut.floor_mod(turn) - turn / 2)
  is_centered_on(points, opposite) or (opposite == -180.0 and is_centered_on(points, 180.0))
}

test "a layer is cut at its one gap that's wider than 5.0001 degrees, by any amount" (seed: u32) {
  var rng = random.new(seed)
  for extra in [1, rng.between(1, degree), rng.between(1, 170 * degree)] {
    cut = any_cut(edit rng)
    expect is_cut_at(ring(edit rng, cut, half_limit + extra, 5 * degree), cut)
  }
}

test "the limit is 5.0001 degrees in a layer that is summarized in several shares too" {
  var rng = random.new(each(0..8))
  (cut, margin, step) = (any_cut(edit rng), half_limit, degree / 128)
  expect is_centered_on(ring(edit rng, cut, margin, step), 0.0)
  expect is_cut_at(ring(edit rng, cut, margin + 1, step), cut)
}

test "of equal gaps, the one across 180 is cut, or else the westernmost" {
  expect is_centered_on(on_three_parallels(List.filled_by(60, i => F64(6 * i + 1))), -2.0)
  expect is_centered_on(on_three_parallels([170.0, 0.0, -170.0]), 95.0)
}

// These are in tenths of a degree, and each is the float that's nearest to its decimal.
fn grid(first: Int, step: Int, count: Size) -> List<F64> {
  List.filled_by(count, i => F64(first + i * step) / 10.0)
}

fn in_single_precision(longitudes: [F64]) -> List<F64> { longitudes.map(each => F64(F32(each))) }

fn center_of(longitudes: [F64]) -> F64 {
  points = on_three_parallels(longitudes)
  best = best_for(points.latitudes, points.longitudes)
  expect is_centered_on(points, best.projection.central_meridian)
  best.projection.central_meridian
}

test "the 5 degree grid from 0.1 is centered on Greenwich, in single precision too" {
  expect_albers_on(on_three_parallels(grid(1, 50, 72)), 0.0)
  expect_albers_on(on_three_parallels(in_single_precision(grid(1, 50, 72))), 0.0)
}

test "a 10 degree grid is cut across 180, however it's written" {
  for first in [-1799, 1] { expect center_of(grid(first, 100, 36)).round_to(9) == -4.9 }
  for (first, count) in [(-1800, 36), (-1800, 37), (0, 36)] {
    expect center_of(grid(first, 100, count)) == -5.0
  }
}

test "gaps that differ by 0.00005 degrees tie, and ones that differ by 0.001 don't" {
  expect center_of([-170.0, -100.0, -50.0, 20.00005, 70.0, 120.0, 170.0]) == 45.0
  expect center_of([-170.0, -100.0, -50.0, 20.001, 70.0, 120.0, 170.0]).round_to(9) == 165.0005
}

test "any regular grid is centered by its step and its start, however it's rounded" (seed: u32) {
  var rng = random.new(seed)
  step = [10, 25, 50, 60, 72, 100, 144, 225, 450, 1200, 1800][rng.below(11)]
  west = -1800 + if rng.chance(0.3) { 0 } else { rng.below(step) }
  expected = if step <= 50 { 0.0 } else { F64(2 * west - step + 3600) / 20.0 }

  // It's written from anywhere, and may end where it began.
  count = 3600 / step
  first = (west + 3600) % step - 3600 + step * rng.below(count)
  longitudes = grid(first, step, count + rng.below(2))
  expect (center_of(longitudes) - expected).abs() <= 1e-12
  expect (center_of(in_single_precision(longitudes)) - expected).abs() <= 2e-5
}

test "the map is cut at the first gap from 180 that's within 0.0001 of the widest" (seed: u32) {
  var rng = random.new(seed)
  count = rng.between(2, 30)
  shortfalls = List.filled_by(count, _ => [0, tie / 2, tie, tie + 1, 2 * tie, degree][rng.below(6)])
  gaps = shortfalls.map(shortfall => 6 * degree - shortfall)
  widest = gaps.max() else panic("there are gaps")

  // The first gap is across 180, or ends there. Places a degree apart fill what the gaps leave.
  var at = -turn / 2 - if rng.chance(0.5) { gaps[0] } else { rng.between(1, gaps[0]) }
  end = at + turn
  var ticks = List<Int>(), cuts = List<Int>()
  for gap in gaps {
    if widest - gap <= tie { cuts.push(2 * at + gap) }
    ticks.push(at + gap)
    at += gap + rng.below(degree)
    ticks.push(at)
  }

  while at < end {
    at = min(at + degree, end)
    ticks.push(at)
  }

  start = [-turn, -turn / 2, 1 - turn / 2, 0][rng.below(4)]
  longitudes = ticks.map(tick => in_degrees(start + (tick - start).floor_mod(turn)))
  opposite = in_degrees(cuts[0] + turn) / 2.0
  expected = if widest <= 2 * half_limit { 0.0 } else { opposite }
  expect (center_of(longitudes) - expected).floor_mod(360.0) == 0.0
}
