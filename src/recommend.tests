// A ranking has to be exactly that of this version, which reads the places whenever it needs them
// and bisects a step at a time.
import /tests/samples

// The valid places' latitudes, and their middle meridian.
type PlainArea { latitudes: List<F64>, south: F64, north: F64, meridian: F64 }
  where -180.0 <= meridian <= 180.0

fn plain_ranking(points: samples.Points) -> List<Recommendation> {
  var latitudes = List<F64>(), longitudes = List<F64>()
  var south = 90.0, north = -90.0
  for i, latitude in points.latitudes {
    if latitude.abs() <= 90.0 and points.longitudes[i].abs() <= 360.0 {
      latitudes.push(latitude)
      longitudes.push(plain_wrap(points.longitudes[i]))
      (south, north) = (min(south, latitude), max(north, latitude))
    }
  }

  if latitudes.is_empty() { return [] }
  area = PlainArea { latitudes, south, north, meridian: plain_meridian(longitudes) }
  var ranking = Preserves.all.filter_map(preserves => area.cylinder(preserves))
  ranking += Preserves.all.filter_map(preserves => area.polar(preserves))
  ranking += Preserves.all.filter_map(preserves => area.cone(preserves))
  ranking.sorted_by(each => (each.worst_stretch * 1e12).round())
}

fn plain_meridian(longitudes: [F64]) -> F64 {
  easts = longitudes.map(longitude => if longitude == 180.0 { -180.0 } else { longitude }).sorted()
  wests = [easts[easts.size - 1] - 360.0] + easts
  var widest = 0.0
  for i, east in easts { widest = max(widest, east - wests[i]) }
  for i, east in easts {
    if widest > 5.0001 and widest - (east - wests[i]) <= 0.0001 {
      return plain_wrap((wests[i] + east) / 2.0 + 180.0)
    }
  }

  0.0
}

fn PlainArea.around(self, dip: F64) -> (F64, F64) {
  pivot = dip.clamp(@south, @north)
  var below = @south, above = @north
  for latitude in @latitudes {
    if latitude <= pivot { below = max(below, latitude) }
    if latitude >= pivot { above = min(above, latitude) }
  }

  (below, above)
}

fn PlainArea.assess(self, projection: Projection, around_dip: (F64, F64)) -> Recommendation? {
  var worst_stretch = 1.0
  for latitude in [@south, around_dip.0, around_dip.1, @north] {
    if projection.plain_flag(latitude, 0.0) != :usable { return none }
    worst_stretch = max(worst_stretch, projection.plain_stretch(latitude).worst())
  }

  Recommendation { projection, worst_stretch }
}

fn PlainArea.cylinder(self, preserves: Preserves) -> Recommendation? {
  (below, above) = @around(0.0)
  (nearest, farthest) = (min(below.abs(), above.abs()), max(@south.abs(), @north.abs()))
  balanced = if farthest == 90.0 { 0.0 } else { between_cosines(nearest, farthest) }
  @assess(cylinder(preserves, min(balanced, max_latitude), @meridian), (below, above))
}

fn PlainArea.polar(self, preserves: Preserves) -> Recommendation? {
  pole: Pole = if @south + @north >= 0.0 { :north } else { :south }
  if (if pole == :north { -@south } else { @north }) > 60.0 { return none }
  var standard_parallel = pole.latitude
  if preserves == :angles {
    half = between_cosines((pole.latitude - @south) / 2.0, (pole.latitude - @north) / 2.0)
    standard_parallel = (pole.latitude * (1.0 - half / 45.0)).clamp(@south, @north)
  }

  @assess(plane(preserves, pole, standard_parallel, @meridian), (@south, @north))
}

fn PlainArea.cone(self, preserves: Preserves) -> Recommendation? {
  outer = try @cone_through(preserves, @south, @north)
  dip = plain_bisect(@south, @north, latitude => {
    stretch = outer.plain_stretch(latitude)
    stretch.east_west * trig.sin(latitude) > outer.taper * stretch.north_south
  })

  (below, above) = @around(dip)
  target = min(outer.plain_stretch(below).east_west, outer.plain_stretch(above).east_west).sqrt()
  first = plain_bisect(@south, dip, latitude => outer.plain_stretch(latitude).east_west < target)
  second = plain_bisect(@north, dip, latitude => outer.plain_stretch(latitude).east_west < target)
  @assess(try @cone_through(preserves, first, second), (below, above))
}

fn PlainArea.cone_through(self, preserves: Preserves, first: F64, second: F64) -> Projection? {
  cone = Projection.conic(preserves, first, second, @meridian) catch _ { return none }
  if cone.surface is :conic(_, _) { cone } else { none }
}

fn plain_bisect(start: F64, end: F64, is_past: fn(F64) -> Bool) -> F64 {
  var before = start, past = end
  for _ in 0..60 {
    middle = (before + past) / 2.0
    if is_past(middle) { past = middle } else { before = middle }
  }

  before
}

fn ranks_plainly(points: samples.Points) -> Bool {
  ranking = plain_ranking(points)
  rank_projections(points.latitudes, points.longitudes) == ranking
    and recommend(points.latitudes, points.longitudes) == ranking.first()
}

test "a ranking is exactly the plain version's" (seed: u32) {
  for i, count in [1, 2, 3, 7, 20, 100, 1500] {
    expect ranks_plainly(samples.layer(seed + i, count))
  }

  expect ranks_plainly(samples.mixed_places(seed, seed % 3000))
}

test "a long layer's ranking is exactly the plain version's" {
  expect ranks_plainly(samples.layer(each(1..7), 40_001))
}
