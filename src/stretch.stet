// How much the map stretches the ground at each place.
part of mapcoords

// The length on the map of a meter on the ground, in the two directions that are stretched most and
// least. 1 is true to scale. East to west, it's infinite at the poles of an equirectangular map.
pub data Stretch { north_south: F64, east_west: F64 }

// Returns how many times larger an area is on the map.
pub fn Stretch.area(self) -> F64 { @north_south * @east_west }

// Returns the largest factor by which a length is grown or shrunk, so both doubling and halving
// give 2.
pub fn Stretch.worst(self) -> F64 {
  max(max(@north_south, @east_west), 1.0 / min(@north_south, @east_west))
}

// Item i of each list is about place i. A flagged place's scales are NaN.
pub data Stretches { north_south: List<F64>, east_west: List<F64>, flags: List<Flag> }
  where north_south.size == flags.size and east_west.size == flags.size

// Returns the stretch at place i, or none if it's flagged or the list is shorter.
pub fn Stretches.get(self, i: Int) -> Stretch? {
  if not (0 <= i < @flags.size and @flags[i] == :usable) { return none }
  Stretch { north_south: @north_south[i], east_west: @east_west[i] }
}

// The stretch at a usable place, which depends only on its latitude.
pub spec fn Projection.stretch_for(self, latitude: F64) -> Stretch {
  @stretch_at(@kind(), latitude, @northing(@kind(), latitude))
}

// Each usable place has its own stretch, at its own index, and the others are flagged.
pub spec fn Projection.has_measured(
  self,
  latitudes: [F64],
  longitudes: [F64],
  north_south: [F64],
  east_west: [F64],
  flags: [Flag],
) -> Bool {
  @is_flagged_rightly(latitudes, longitudes, north_south, east_west, flags)
    and every i, flag in flags {
      if flag == :usable {
        stretch = @stretch_for(latitudes[i])
        identical((north_south[i], east_west[i]), (stretch.north_south, stretch.east_west))
      }
    }
}

// Returns the stretch at each place.
pub fn Projection.stretch(self, latitudes: [F64], longitudes: [F64]) -> Stretches {
  require longitudes.size == latitudes.size

  claim @has_measured(latitudes, longitudes, result.north_south, result.east_west, result.flags)

  var north_south = List.filled(latitudes.size, 0.0), east_west = List.filled(latitudes.size, 0.0)
  var flags = List.filled(latitudes.size, Flag.usable)
  if latitudes.size <= short_list {
    @find_stretches(latitudes, longitudes, edit north_south, edit east_west, edit flags)
  } else {
    @stretch_into(latitudes, longitudes, edit north_south, edit east_west, edit flags)
  }

  Stretches { north_south, east_west, flags }
}

// Like `stretch`, but overwrites lists that you already have, which is faster.
pub fn Projection.stretch_into(
  self,
  latitudes: [F64],
  longitudes: [F64],
  edit north_south: [F64],
  edit east_west: [F64],
  edit flags: [Flag],
) {
  require longitudes.size == latitudes.size, flags.size == latitudes.size
  require north_south.size == latitudes.size, east_west.size == latitudes.size

  claim @has_measured(latitudes, longitudes, north_south, east_west, flags)

  if latitudes.size <= min_share_size {
    @find_stretches(latitudes, longitudes, edit north_south, edit east_west, edit flags)
    return
  }

  size = conversion_share_size(latitudes.size)
  parallel.each_index(latitudes.size.ceil_div(size), share => {
    @find_stretches(
      latitudes.chunk_up_to(share, size),
      longitudes.chunk_up_to(share, size),
      edit north_south.chunk_up_to(share, size),
      edit east_west.chunk_up_to(share, size),
      edit flags.chunk_up_to(share, size),
    )
  })
}

simd fn Projection.find_stretches(
  self,
  latitudes: [F64],
  longitudes: [F64],
  edit north_south: [F64],
  edit east_west: [F64],
  edit flags: [Flag],
) {
  require longitudes.size == latitudes.size, flags.size == latitudes.size
  require north_south.size == latitudes.size, east_west.size == latitudes.size

  claim @has_measured(latitudes, longitudes, north_south, east_west, flags)

  simd512.enable()
  @with_kind(kind => {
    for start in 0..flags.size by run_size {
      end = min(start + run_size, flags.size)
      @stretch_run(
        kind,
        latitudes[start..end],
        longitudes[start..end],
        edit north_south[start..end],
        edit east_west[start..end],
        edit flags[start..end],
      )
    }
  })
}

// Works out a run's stretches, and flags its places.
inline fn Projection.stretch_run(
  self,
  kind: Kind,
  latitudes: [F64],
  longitudes: [F64],
  edit north_south: [F64],
  edit east_west: [F64],
  edit flags: [Flag],
) {
  require longitudes.size == latitudes.size, flags.size == latitudes.size
  require north_south.size == latitudes.size, east_west.size == latitudes.size
  proved require kind == @kind()

  claim @has_measured(latitudes, longitudes, north_south, east_west, flags)

  fetch_ahead(latitudes)
  @stage_northings(kind, latitudes, edit east_west)

  fetch_ahead(longitudes)
  var usable = 0
  for i, latitude in latitudes {
    invariant if usable == i {
      every j in 0..i { @is_usable(latitudes[j], longitudes[j]) }
    }

    stretch = @stretch_at(kind, latitude, @staged_northing(kind, latitude, east_west[i]))
    (north_south[i], east_west[i]) = (stretch.north_south, stretch.east_west)
    usable += if @is_usable(latitude, longitudes[i]) { 1 } else { 0 }
  }

  if usable == flags.size {
    mark_usable(edit flags)
  } else {
    @flag_places(latitudes, longitudes, edit north_south, edit east_west, edit flags)
  }
}

inline fn Projection.stretch_at(self, kind: Kind, latitude: F64, northing: F64) -> Stretch {
  // The scale along a parallel is its girth on the map, over its girth on the globe.
  girth = if kind.is_cylinder() { @origin_girth } else { @girth_at(northing) }
  scale = girth / (earth_radius * trig.cos(latitude))
  east_west = if kind.is_polar() & (latitude.abs() == 90.0) { @scale_at_pole } else { scale }
  north_south = match kind {
    :mercator | :conformal_cone | :stereographic => east_west
    :equal_area_cylinder | :albers | :equal_area_polar => 1.0 / east_west
    :equirectangular | :equidistant_cone | :equidistant_polar => 1.0
  }

  Stretch { north_south, east_west }
}
