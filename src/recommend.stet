// Choosing the projection whose worst stretch, at any of the places, is least.
//
// Stretch depends only on latitude, and the scale along the parallels has a single dip. So the
// worst is at the southernmost or northernmost place, or at one of the two nearest the dip. The
// best map of each kind has the same scale at both ends, and grows them by the factor that it
// shrinks the dip.
part of mapcoords

// `worst_stretch` is the largest `Stretch.worst` at any of the places.
pub data Recommendation { projection: Projection, worst_stretch: F64 }

// Returns the projection that stretches the places least, among those that can show them all. It
// leaves out places that aren't valid, and returns none if no place is.
pub fn recommend(latitudes: [F64], longitudes: [F64]) -> Recommendation? {
  require longitudes.size == latitudes.size

  rank_projections(latitudes, longitudes).first()
}

// Returns the best projection of each kind that can show all the valid places, least stretch first.
// Use it if you need a certain surface, or need angles or areas to be preserved.
pub fn rank_projections(latitudes: [F64], longitudes: [F64]) -> List<Recommendation> {
  require longitudes.size == latitudes.size

  sites = Sites.of(latitudes, longitudes) else return []
  coverage = sites.coverage()
  area = Area {
    south: F64.from_ordered_bits(coverage.south),
    north: F64.from_ordered_bits(coverage.north),
    meridian: coverage.middle_meridian(),
  }

  around_equator = coverage.equator.latitudes()
  var ranking = Preserves.all.filter_map(preserves => area.best_cylinder(preserves, around_equator))
  ranking += Preserves.all.filter_map(preserves => area.best_polar(preserves))
  ranking += area.best_cones(sites)

  // A difference that's only rounding is a tie, and leaves the simpler surface first.
  ranking.sort_by(each => (each.worst_stretch * 1e12).round())
  ranking
}

type Area { south: F64, north: F64, meridian: F64 } where -180.0 <= meridian <= 180.0

// Returns none if the projection can't show every place.
fn Area.assess(self, projection: Projection, around_dip: (F64, F64)) -> Recommendation? {
  var worst_stretch = 1.0
  for latitude in [@south, around_dip.0, around_dip.1, @north] {
    if not projection.is_usable(latitude, 0.0) { return none }
    worst_stretch = max(worst_stretch, projection.stretch_of(latitude).worst())
  }

  Recommendation { projection, worst_stretch }
}

fn Area.best_cylinder(self, preserves: Preserves, around_equator: (F64, F64)) -> Recommendation? {
  nearest = min(around_equator.0.abs(), around_equator.1.abs())
  farthest = max(@south.abs(), @north.abs())

  // No choice helps a place at a pole, so then the familiar map is as good as any.
  balanced = if farthest == 90.0 { 0.0 } else { between_cosines(nearest, farthest) }
  @assess(cylinder(preserves, min(balanced, max_latitude), @meridian), around_equator)
}

fn Area.best_polar(self, preserves: Preserves) -> Recommendation? {
  pole: Pole = if @south + @north >= 0.0 { :north } else { :south }

  // Only a stereographic map can be scaled and still preserve what it should.
  var standard_parallel = pole.latitude
  if preserves == :angles {
    half = between_cosines((pole.latitude - @south) / 2.0, (pole.latitude - @north) / 2.0)
    standard_parallel = (pole.latitude * (1.0 - half / 45.0)).clamp(@south, @north)
  }

  // The dip is at the pole, so the ends are all that matter.
  @assess(plane(preserves, pole, standard_parallel, @meridian), (@south, @north))
}

fn Area.best_cones(self, sites: Sites) -> List<Recommendation> {
  // These cones are true at both ends, and too small between them.
  [angles, areas, distances] =
    Preserves.all.filter_map(preserves => @cone_through(preserves, @south, @north)) else return []
  outer = [angles, areas, distances]
  dips = arrays.map(outer, cone => bisect(@south, @north, latitude => {
    stretch = cone.stretch_of(latitude)
    stretch.east_west * trig.sin(latitude) > cone.taper * stretch.north_south
  }))

  // Enlarging one shares out the error, and moves its standard parallels inward.
  around_dips = sites.around(dips)
  var best = List<Recommendation>()
  for k, cone in outer {
    (below, above) = around_dips[k]
    target = min(cone.stretch_of(below).east_west, cone.stretch_of(above).east_west).sqrt()
    first = bisect(@south, dips[k], latitude => cone.stretch_of(latitude).east_west < target)
    second = bisect(@north, dips[k], latitude => cone.stretch_of(latitude).east_west < target)
    inner = @cone_through(cone.preserves, first, second) else continue
    if @assess(inner, around_dips[k]) is some(candidate) { best.push(candidate) }
  }

  best
}

// Returns none if no cone reaches both parallels, or if they'd make a cylinder, which is ranked
// anyway.
fn Area.cone_through(self, preserves: Preserves, first: F64, second: F64) -> Projection? {
  cone = Projection.conic(preserves, first, second, @meridian) catch e {
    match e {
      :bad_standard_parallel(_) => return none
      :bad_central_meridian(_) => panic("the middle meridian is a valid longitude")
    }
  }

  if cone.surface is :conic(_, _) { cone } else { none }
}

// Returns the angle whose cosine is the geometric mean of these angles' cosines.
fn between_cosines(a: F64, b: F64) -> F64 {
  (trig.cos(a) * trig.cos(b)).sqrt().clamp(0.0, 1.0).acos().to_degrees()
}

// Goes from `start` toward `end`, and returns the last latitude before `is_past` turns true.
fn bisect(start: F64, end: F64, is_past: fn(F64) -> Bool) -> F64 {
  var before = start, past = end
  for _ in 0..60 {
    middle = (before + past) / 2.0
    if is_past(middle) { past = middle } else { before = middle }
  }

  before
}

fn Projection.stretch_of(self, latitude: F64) -> Stretch {
  var stretch = Stretch { north_south: 1.0, east_west: 1.0 }
  @with_kind(kind => {
    stretch = @stretch_at(kind, latitude, @northing(kind, latitude))
  })

  stretch
}
