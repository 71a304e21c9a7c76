// Choosing the projection whose worst stretch, at any of the places, is least.
//
// Stretch depends only on latitude, and the scale along the parallels has a single dip. So the
// worst is at the southernmost or northernmost place, or at one of the two nearest the dip. The
// best map of each kind has the same scale at both ends, and grows them by the factor that it
// shrinks the dip.
part of mapcoords

// `worst_stretch` is the largest `Stretch.worst` at any of the places.
pub data Recommendation { projection: Projection, worst_stretch: F64 }

pub spec fn has_valid_place(latitudes: [F64], longitudes: [F64]) -> Bool {
  longitudes.size == latitudes.size and any i, latitude in latitudes {
    -90.0 <= latitude <= 90.0 and -360.0 <= longitudes[i] <= 360.0
  }
}

// The valid places' longitudes have no gap that's wider than 5.0001 degrees.
pub spec fn is_worldwide(latitudes: [F64], longitudes: [F64]) -> Bool {
  longitudes.size == latitudes.size and every west: F64 {
    every east: F64 {
      not is_wide_arc(west, east) or any i, latitude in latitudes {
        is_place(latitude, longitudes[i]) and is_in_arc(wrap_longitude(longitudes[i]), west, east)
      }
    }
  }
}

// An arc is the longitudes between two meridians. If it crosses 180, its `west` is below -180.
spec fn is_in_arc(longitude: F64, west: F64, east: F64) -> Bool {
  west < longitude < east or west < longitude - 360.0 < east
}

spec fn is_wide_arc(west: F64, east: F64) -> Bool {
  -180.0 <= east <= 180.0 and east - west > 5.0001
}

// `project` would flag none of the places as outside.
pub spec fn Projection.can_show(self, latitudes: [F64], longitudes: [F64]) -> Bool {
  longitudes.size == latitudes.size
    and every i, latitude in latitudes { @flag_for(latitude, longitudes[i]) != :outside }
}

// Its worst stretch is less than the other's, to 12 decimal places.
pub spec fn Recommendation.beats(self, other: Recommendation) -> Bool {
  (@worst_stretch * 1e12).round() < (other.worst_stretch * 1e12).round()
}

// Returns the projection that stretches the places least, among those that can show them all. It
// leaves out places that aren't valid, and returns none if no place is.
pub fn recommend(latitudes: [F64], longitudes: [F64]) -> Recommendation? {
  require longitudes.size == latitudes.size

  claim (result is not none) == has_valid_place(latitudes, longitudes)
  claim if result is some(best) { best.projection.can_show(latitudes, longitudes) }
  claim if is_worldwide(latitudes, longitudes) and result is some(best) {
    best.projection.central_meridian == 0.0
  }

  claim if result is some(best) {
    every other in rank_projections(latitudes, longitudes) { not other.beats(best) }
  }

  rank_projections(latitudes, longitudes).first()
}

// Returns the best projection of each kind that can show all the valid places, least stretch first.
// Use it if you need a certain surface, or need angles or areas to be preserved.
pub fn rank_projections(latitudes: [F64], longitudes: [F64]) -> List<Recommendation> {
  require longitudes.size == latitudes.size

  claim result.is_empty() == not has_valid_place(latitudes, longitudes)
  claim every each in result { each.projection.can_show(latitudes, longitudes) }
  claim if is_worldwide(latitudes, longitudes) {
    every each in result { each.projection.central_meridian == 0.0 }
  }

  claim every j in 0..result.size {
    every i in 0..j { not result[j].beats(result[i]) }
  }

  sites = Sites.of(latitudes, longitudes) else return []
  coverage = sites.coverage()
  area = Area {
    south: F64.from_ordered_bits(coverage.south),
    north: F64.from_ordered_bits(coverage.north),
    meridian: coverage.middle_meridian(),
  }

  prove coverage.south <= sites.latitude(0).ordered_bits() <= coverage.north
  prove -90.0 <= area.south and area.north <= 90.0
  prove every i in 0..latitudes.size { area.south <= sites.latitude(i) <= area.north }
  proof a_worldwide_layer_has_no_wide_gap(sites, coverage)
  prove if is_worldwide(latitudes, longitudes) { area.meridian == 0.0 }

  var ranking = area.candidates(sites, coverage.equator.latitudes())

  // A difference that's only rounding is a tie, and leaves the simpler surface first.
  ranking.sort_by(each => (each.worst_stretch * 1e12).round())
  ranking
}

type Area { south: F64, north: F64, meridian: F64 } where -180.0 <= meridian <= 180.0

fn Area.fits(self, projection: Projection) -> Bool {
  projection.south_limit <= @south and @north <= projection.north_limit
}

// The projection can show the area, and is centered on it.
spec fn Area.is_mapped_by(self, projection: Projection) -> Bool {
  @fits(projection) and projection.central_meridian == @meridian
}

// Returns the best projection of each kind that can show the area, simplest surface first.
fn Area.candidates(self, sites: Sites, around_equator: (F64, F64)) -> List<Recommendation> {
  claim every each in result { @is_mapped_by(each.projection) }
  claim if -90.0 <= @south and @north <= 90.0 { not result.is_empty() }

  var all = Preserves.all.filter_map(preserves => @best_cylinder(preserves, around_equator))
  all += Preserves.all.filter_map(preserves => @best_polar(preserves))
  all + @best_cones(sites)
}

// Returns none if the projection can't show every place.
fn Area.assess(self, projection: Projection, around_dip: (F64, F64)) -> Recommendation? {
  claim (result is not none) == @fits(projection)
  claim if result is some(candidate) { identical(candidate.projection, projection) }

  if not @fits(projection) { return none }
  var worst_stretch = 1.0
  for latitude in [@south, around_dip.0, around_dip.1, @north] {
    worst_stretch = max(worst_stretch, projection.stretch_of(latitude).worst())
  }

  Recommendation { projection, worst_stretch }
}

fn Area.best_cylinder(self, preserves: Preserves, around_equator: (F64, F64)) -> Recommendation? {
  claim if result is some(candidate) { @is_mapped_by(candidate.projection) }

  // The equirectangular map shows the whole globe, so there's always a candidate.
  claim if preserves == :distances and -90.0 <= @south and @north <= 90.0 { result is not none }

  nearest = min(around_equator.0.abs(), around_equator.1.abs())
  farthest = max(@south.abs(), @north.abs())

  // No choice helps a place at a pole, so then the familiar map is as good as any.
  balanced = if farthest == 90.0 { 0.0 } else { between_cosines(nearest, farthest) }
  @assess(cylinder(preserves, min(balanced, max_latitude), @meridian), around_equator)
}

fn Area.best_polar(self, preserves: Preserves) -> Recommendation? {
  claim if result is some(candidate) { @is_mapped_by(candidate.projection) }

  pole: Pole = if @south + @north >= 0.0 { :north } else { :south }
  (south_limit, north_limit) = pole.limits()
  if @south < south_limit or @north > north_limit { return none }

  // Only a stereographic map can be scaled and still preserve what it should.
  var standard_parallel = pole.latitude
  if preserves == :angles {
    half = between_cosines((pole.latitude - @south) / 2.0, (pole.latitude - @north) / 2.0)
    standard_parallel = (pole.latitude * (1.0 - half / 45.0)).clamp(@south, @north)
  }

  // The dip is at the pole, so the ends are all that matter.
  @assess(plane(preserves, pole, standard_parallel, @meridian), (@south, @north))
}

fn Area.best_cones(self, sites: Sites) -> List<Recommendation> {
  claim every each in result { @is_mapped_by(each.projection) }

  // These cones are true at both ends, and too small between them.
  [angles, areas, distances] =
    Preserves.all.filter_map(preserves => @cone_through(preserves, @south, @north)) else return []
  outer = [angles, areas, distances]
  dips = find_dips(outer, @south, @north)

  // Enlarging one shares out the error, and moves its standard parallels inward.
  around_dips = sites.around(dips)
  var targets = [0.0; 3]
  for k, cone in outer {
    (below, above) = around_dips[k]
    targets[k] = min(cone.stretch_of(below).east_west, cone.stretch_of(above).east_west).sqrt()
  }

  var best = List<Recommendation>()
  for k, (first, second) in find_parallels(outer, @south, @north, dips, targets) {
    inner = @cone_through(outer[k].preserves, first, second) else continue
    if @assess(inner, around_dips[k]) is some(candidate) { best.push(candidate) }
  }

  best
}

// Calls `work` with the index and the kind of each of three cones, which are in the order of
// `Preserves.all`. As in `with_kind`, each call has its own copy of it.
inline fn each_cone(work: fn(Size, Kind)) {
  work(0, :conformal_cone)
  work(1, :albers)
  work(2, :equidistant_cone)
}

// Returns the latitude at which each cone's scale along the parallels is least.
simd fn find_dips(cones: [Projection; 3], south: F64, north: F64) -> [F64; 3] {
  simd512.enable()
  var searches = [[Bisection { before: south, past: north }]; 3]
  for _ in 0..bisection_rounds {
    var has_moved = false
    each_cone((k, kind) => {
      has_moved |= narrow(edit searches[k], latitude => {
        stretch = cones[k].stretch_at(kind, latitude, cones[k].northing(kind, latitude))
        stretch.east_west * trig.sin(latitude) > cones[k].taper * stretch.north_south
      })
    })

    if not has_moved { break }
  }

  [searches[0][0].before, searches[1][0].before, searches[2][0].before]
}

// Returns the latitudes on each side of each cone's dip at which its scale falls to its target.
simd fn find_parallels(
  cones: [Projection; 3],
  south: F64,
  north: F64,
  dips: [F64; 3],
  targets: [F64; 3],
) -> [(F64, F64); 3] {
  simd512.enable()
  var searches = [[Bisection { before: south, past: north }; 2]; 3]
  for k, dip in dips {
    searches[k] = [Bisection { before: south, past: dip }, Bisection { before: north, past: dip }]
  }

  for _ in 0..bisection_rounds {
    var has_moved = false
    each_cone((k, kind) => {
      has_moved |= narrow(edit searches[k], latitude => {
        cones[k].stretch_at(kind, latitude, cones[k].northing(kind, latitude)).east_west
          < targets[k]
      })
    })

    if not has_moved { break }
  }

  var parallels = [(south, north); 3]
  for k, sides in searches { parallels[k] = (sides[0].before, sides[1].before) }
  parallels
}

// Returns none if no cone reaches both parallels, or if they'd make a cylinder, which is ranked
// anyway.
fn Area.cone_through(self, preserves: Preserves, first: F64, second: F64) -> Projection? {
  cone = Projection.conic(preserves, first, second, @meridian) catch e {
    match e {
      :bad_standard_parallel(_) => return none
      :bad_central_meridian(_) => never
    }
  }

  if cone.surface is :conic(_, _) { cone } else { none }
}

// Returns the angle whose cosine is the geometric mean of these angles' cosines.
fn between_cosines(a: F64, b: F64) -> F64 {
  (trig.cos(a) * trig.cos(b)).sqrt().clamp(0.0, 1.0).acos().to_degrees()
}

// A search for the last latitude before a test turns true. Each step waits for the one before, so
// several searches take turns, and the processor overlaps them.
type Bisection { before: F64, past: F64 }

// Each round halves the range three times, and 60 halvings leave less than a nanometer.
const bisection_rounds = 20

// For each search, tests the start of all eight ranges that three halvings could lead to, side by
// side, and then sees which of them they do lead to. It returns false if that changed nothing.
inline fn narrow<n>(edit searches: [Bisection; n], is_past: fn(F64) -> Bool) -> Bool {
  require 1 <= n <= 2

  var befores = [0.0; 8 * n], pasts = [0.0; 8 * n]
  for k in 0..8 * n {
    befores[k] = if k < 8 { searches[0].before } else { searches[n - 1].before }
  }

  for k in 0..8 * n {
    pasts[k] = if k < 8 { searches[0].past } else { searches[n - 1].past }
  }

  halve(edit befores, edit pasts, 4)
  halve(edit befores, edit pasts, 2)
  halve(edit befores, edit pasts, 1)

  var is_before: u64 = 0
  for k in 0..8 * n {
    is_before |= if is_past(befores[k]) { 0 } else { u64(1) << k }
  }

  var has_moved = false
  for s in 0..n {
    var at = 8 * s + 4 * Int((is_before >> (8 * s + 4)) & 1)
    at += 2 * Int((is_before >> (at + 2)) & 1)
    at += Int((is_before >> (at + 1)) & 1)
    has_moved |= (befores[at] != searches[s].before) | (pasts[at] != searches[s].past)
    searches[s] = Bisection { before: befores[at], past: pasts[at] }
  }

  has_moved
}

// A lane keeps the later half of its range if its number has this bit.
inline fn halve<n>(edit befores: [F64; n], edit pasts: [F64; n], bit: Int) {
  var middles = [0.0; n]
  for k in 0..n { middles[k] = (befores[k] + pasts[k]) / 2.0 }
  for k in 0..n {
    befores[k] = if k & bit != 0 { middles[k] } else { befores[k] }
  }

  for k in 0..n {
    pasts[k] = if k & bit != 0 { pasts[k] } else { middles[k] }
  }
}

fn Projection.stretch_of(self, latitude: F64) -> Stretch {
  var stretch = Stretch { north_south: 1.0, east_west: 1.0 }
  @with_kind(kind => {
    stretch = @stretch_at(kind, latitude, @northing(kind, latitude))
  })

  stretch
}
