// Which maps are ranked, and how little they stretch. meridian.tests has where they're centered.
import mapcoords { Pole, Preserves, Projection, rank_projections, recommend }
import random
import ./helpers { best_for }
import ./samples { Points, between }

// Measures every place, and returns none if one is outside.
fn worst_stretch(projection: Projection, points: Points) -> F64? {
  stretches = projection.stretch(points.latitudes, points.longitudes)
  var worst = 1.0
  for i, flag in stretches.flags {
    if flag != :invalid { worst = max(worst, (try stretches.get(i)).worst()) }
  }

  worst
}

// A few places in a band that may be any width, and may reach the equator, a limit or a pole.
fn scattered(edit rng: random.Rng) -> Points {
  ends = [-90.0, -85.0511287798066, -60.0, 0.0, 60.0, 85.0511287798066, 90.0]
  start = if rng.chance(0.3) { ends[rng.below(ends.size)] } else { between(edit rng, -90.0, 90.0) }
  end = if rng.chance(0.3) { ends[rng.below(ends.size)] } else { between(edit rng, -90.0, 90.0) }
  width = (end - start) * [1.0, 1.0, 0.1, 1e-6][rng.below(4)]

  var points = Points {}
  for _ in 0..rng.below(12) {
    points.add(start + width * rng.float(), between(edit rng, -180.0, 180.0))
  }

  points.add(start + width, 0.0)
  points.add(F64.nan(), 0.0)
  points.add(start, 0.0)
  points
}

// Projections with random standard parallels, and with ones that are near a candidate's own.
fn rivals(edit rng: random.Rng, near: Projection) -> List<Projection> {
  (first, second) = match near.surface {
    :cylindrical(parallel) => (-parallel, parallel)
    :conic(south, north) => (south, north)
    :polar(_, parallel) => (parallel, parallel)
  }

  var all = List<Projection>()
  for reach in [180.0, 60.0, 10.0, 1.0, 0.1, 1e-3] {
    (a, b) = (first + between(edit rng, -reach, reach), second + between(edit rng, -reach, reach))

    // Some of these settings are refused, and so aren't rivals.
    all.push(Projection.conic(near.preserves, a, b) catch _ { near })
    all.push(Projection.cylindrical(near.preserves, a) catch _ { near })
    all.push(Projection.stereographic(if a > 0.0 { :north } else { :south }, b) catch _ { near })
  }

  all + Pole.all.map(pole => Projection.polar(near.preserves, pole))
}

test "each candidate shows every place, and its worst stretch is as it says" (seed: u32) {
  var rng = random.new(seed)
  for _ in 0..20 {
    points = scattered(edit rng)
    ranking = rank_projections(points.latitudes, points.longitudes)
    expect not ranking.is_empty()
    for i, candidate in ranking {
      expect worst_stretch(candidate.projection, points) is some(worst)
        and is_same(worst, candidate.worst_stretch)
      expect i == 0 or ranking[i - 1].worst_stretch <= candidate.worst_stretch + 2e-12
    }
  }
}

fn is_same(a: F64, b: F64) -> Bool { a == b or (a / b).is_near(1.0, 1e-12) }

test "no rival does better than the best candidate that preserves the same thing" (seed: u32) {
  var rng = random.new(seed)
  for _ in 0..10 {
    points = scattered(edit rng)
    ranking = rank_projections(points.latitudes, points.longitudes)
    best = best_for(points.latitudes, points.longitudes)
    for candidate in ranking {
      for rival in rivals(edit rng, candidate.projection) {
        worst = worst_stretch(rival, points) else continue
        expect best.worst_stretch <= worst * (1.0 + 1e-11)

        alike = ranking.first_where(each => each.projection.preserves == rival.preserves)
        expect alike is some(found) and found.worst_stretch <= worst * (1.0 + 1e-11)
      }
    }
  }
}

test "the tropics get a cylinder, the middle latitudes a cone, and Antarctica a polar map" {
  expect best_for([-20.0, 0.0, 20.0], [0.0; 3]).projection.surface is :cylindrical(_)
  expect best_for([25.0, 37.0, 49.0], [0.0; 3]).projection.surface is :conic(_, _)
  expect best_for([-65.0, -78.0, -90.0], [0.0; 3]).projection.surface is :polar(:south, _)
}

// Snyder gives 29.5 and 45.5 for the lower 48 states, with an error of 1.25% at the borders.
test "the cone for the United States is close to the one that its surveyors chose" {
  latitudes = List.filled_by(241, i => 25.0 + F64(i) / 10.0)
  longitudes = List.filled_by(241, i => -125.0 + F64(i) * 58.0 / 240.0)
  albers = rank_projections(latitudes, longitudes)
      .first_where(each => each.projection.preserves == :areas)
    else panic("none")
  expect albers.projection.surface is :conic(south, north)
    and south.is_near(29.5, 1.0)
    and north.is_near(45.5, 1.0)
  expect albers.worst_stretch < 1.0125 and albers.projection.central_meridian == -96.0
}

test "places on one or two parallels aren't stretched at all" {
  alone = best_for([48.0], [2.0])
  expect alone.worst_stretch.is_near(1.0, 1e-12) and alone.projection.surface is :cylindrical(_)
  expect best_for([each(-90.0, 0.0, 89.0, 90.0)], [2.0]).worst_stretch.is_near(1.0, 1e-12)
  expect best_for([60.0, 30.0, 60.0], [0.0; 3]).worst_stretch.is_near(1.0, 1e-12)
}

// Each is like "Mercator, true at 21.47, centered on 10: 1.07457", which ends with its worst
// stretch.
fn ranking_of(latitudes: [F64], longitudes: [F64]) -> List<Text> {
  rank_projections(latitudes, longitudes)
    .map(each => "{each.projection}: {each.worst_stretch.to_fixed(5)}")
}

test "a ranking has no cones if the outermost latitudes mirror each other" {
  longitudes = [0.0, 10.0, 20.0]
  expect ranking_of([-30.0, 0.0, 30.0], longitudes) == [
    "Mercator, true at 21.47, centered on 10: 1.07457",
    "cylindrical equal-area, true at 21.47, centered on 10: 1.07457",
    "equirectangular, true at 21.47, centered on 10: 1.07457",
    "north polar stereographic, true at -7.7, centered on 10: 1.73205",
    "north polar equal-area, true at 90, centered on 10: 2.00000",
    "north polar equidistant, true at 90, centered on 10: 2.41840",
  ]

  ranking = rank_projections([-30.0, 0.0, 30.001], longitudes)
  expect ranking.size == 9 and ranking[..3].all(each => each.projection.surface is :conic(_, _))
}

test "a polar map is ranked only if the places end within 60 degrees past the equator" {
  plain = "equirectangular, true at 0, centered on 0: Infinity"
  expect ranking_of([90.0, -61.0], [0.0; 2]) == [plain]
  expect ranking_of([90.0, -60.0], [0.0; 2]) == [
    "north polar stereographic, true at -28.84, centered on 0: 3.86370",
    "north polar equal-area, true at 90, centered on 0: 3.86370",
    "north polar equidistant, true at 90, centered on 0: 5.23599",
    plain,
  ]
}

test "only the equirectangular map shows both poles" {
  [only] = rank_projections([-90.0, 10.0, 90.0], [0.0; 3]) else panic("there should be one")
  expect only.projection.surface == :cylindrical(0.0) and only.worst_stretch == F64.infinity()
}

test "with no valid place, there's nothing to recommend" {
  expect recommend([], []) is none
  expect recommend([91.0, F64.nan(), 10.0], [0.0, 0.0, F64.infinity()]) is none
}

test "both parallels move inward even if one end is the nearest place to the middle" {
  ranking = rank_projections([-60.0, -44.8, -27.3], [0.0; 3])
  for candidate in ranking {
    if candidate.projection.surface is :conic(south, north) {
      expect south > -58.0 and north < -30.0
    }
  }
}

// The poles, the limits of the usable areas and the equator, and the floats beside them.
fn awkward_latitudes() -> List<F64> {
  var northern: List<F64> = [0.0, 5e-324, 1e-15, 1e-7, (90.0).nextafter(0.0), 90.0]
  for limit in [30.0, mapcoords.far_latitude, mapcoords.max_latitude] {
    northern.extend([limit.nextafter(0.0), limit, limit.nextafter(99.0)])
  }

  northern.flat_map(latitude => [latitude, -latitude])
}

// Rivals of every kind, all over the globe, which don't depend on what was recommended.
fn rivals_everywhere() -> List<Projection> {
  parallels = [-85.0, -70.0, -59.0, -45.0, -20.0, 0.0, 21.0, 44.0, 60.0, 71.0, 85.0]
  var all = List<Projection>()
  for preserves in Preserves.all {
    for pole in Pole.all { all.push(Projection.polar(preserves, pole)) }
    for i, first in parallels {
      all.push(Projection.cylindrical(preserves, first))
      for second in parallels[i..] {
        all.push(Projection.conic(preserves, first, second) catch :bad_standard_parallel(_) {
          continue
        })
      }
    }
  }

  all + parallels.map(
    parallel => Projection.stereographic(if parallel > 0.0 { :north } else { :south }, parallel)
  )
}

test "any two awkward latitudes get a map that shows them, and that no rival beats" {
  (latitudes, others) = (awkward_latitudes(), rivals_everywhere())
  i = each(0..latitudes.size)
  for end in latitudes[i..] {
    for middle in [end, (latitudes[i] + end) / 2.0] {
      points = Points { latitudes: [end, middle, latitudes[i]], longitudes: [-360.0, 180.0, 360.0] }
      ranking = rank_projections(points.latitudes, points.longitudes)
      for candidate in ranking {
        expect not candidate.projection.project(points.latitudes, points.longitudes).flags
          .has(:outside)
        expect worst_stretch(candidate.projection, points) is some(worst)
          and is_same(worst, candidate.worst_stretch)
      }

      for rival in others {
        worst = worst_stretch(rival, points) else continue
        expect ranking[0].worst_stretch <= worst * (1.0 + 1e-11)
      }
    }
  }
}

test "one place changes a long list's ranking as it would a short one's, wherever it is" {
  // A list this long is summarized in three shares, of up to 17,408 places.
  at = each(0, 63, 64, 17_407, 17_408, 34_815, 34_816, 50_000)
  latitude = each(-75.0, 2.0, 33.0, 89.0)
  var latitudes = List.filled_by(50_001, i => [20.0, 50.0][i % 2])
  var longitudes = List.filled(50_001, 5.0)
  (latitudes[at], longitudes[at]) = (latitude, 100.0)
  expect rank_projections(latitudes, longitudes)
    == rank_projections([20.0, 50.0, latitude], [5.0, 5.0, 100.0])
}
