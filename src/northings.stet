// A latitude's northing is the y at which its parallel crosses the central meridian. A place's
// position and its stretch both start from it.
part of mapcoords

inline fn Projection.northing(self, kind: Kind, latitude: F64) -> F64 {
  match kind {
    :mercator => @origin_girth * trig.isometric_latitude(latitude)
    :equal_area_cylinder => earth_radius * (earth_radius / @origin_girth) * trig.sin(latitude)
    :equirectangular | :equidistant_cone => meters_per_degree * latitude
    :conformal_cone => @conformal_northing(trig.isometric_latitude(latitude))
    :albers => {
      // The band from the equator to here is a trapezoid, with the area that it has on the globe.
      twice_area = 2.0 * earth_radius * earth_radius * trig.sin(latitude)
      girth = twice_area.mul_add(-@taper, @origin_girth * @origin_girth).sqrt()
      twice_area / (@origin_girth + girth)
    }
    :stereographic => {
      half = 0.5 * (latitude - @pole_latitude())
      @globe_diameter() * trig.sin(half) / trig.cos(half)
    }
    :equal_area_polar => @globe_diameter() * trig.sin(0.5 * (latitude - @pole_latitude()))
    :equidistant_polar => meters_per_degree * (latitude - @pole_latitude())
  }
}

inline fn Projection.conformal_northing(self, isometric: F64) -> F64 {
  apex = @origin_girth / @taper
  -apex * trig.exp_minus_one(-@taper * isometric)
}

inline fn Kind.has_slow_northing(self) -> Bool {
  self is :conformal_cone | :albers | :stereographic | :equal_area_polar
}

// Several short loops keep more vectors in flight than one long one. So if a northing takes many
// steps, this finds a run's ahead of the loop that needs them. Otherwise it does nothing.
inline fn Projection.stage_northings(self, kind: Kind, latitudes: [F64], edit staged: [F64]) {
  require staged.size == latitudes.size

  claim every i, latitude in latitudes {
    identical(@staged_northing(kind, latitude, staged[i]), @northing(kind, latitude))
  }

  if kind is :conformal_cone {
    for i, latitude in latitudes { staged[i] = trig.isometric_latitude(latitude) }
    for edit northing in staged { northing = @conformal_northing(northing) }
  } else if kind.has_slow_northing() {
    for i, latitude in latitudes { staged[i] = @northing(kind, latitude) }
  }
}

// Returns a latitude's northing, given what `stage_northings` left at its index.
inline fn Projection.staged_northing(self, kind: Kind, latitude: F64, staged: F64) -> F64 {
  if kind.has_slow_northing() { staged } else { @northing(kind, latitude) }
}
