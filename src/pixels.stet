// From places to a view's pixels, and back, by way of their positions.
part of mapcoords

// How many points take both of those steps at a time, so that their positions stay in the cache.
const batch_size = 1024

// Item i of each list is about place i. A flagged place's x and y are NaN, and it isn't on screen.
pub data Pixels { xs: List<F64>, ys: List<F64>, flags: List<Flag>, on_screen: List<Bool> }
  where xs.size == flags.size and ys.size == flags.size and on_screen.size == flags.size

// Returns pixel i as (x, y), on screen or off, or none if it's flagged or the list is shorter.
pub fn Pixels.get(self, i: Int) -> (F64, F64)? {
  if 0 <= i < @flags.size and @flags[i] == :usable { (@xs[i], @ys[i]) } else { none }
}

// A place has its own flag. If it's usable, it has its position's pixel, and otherwise NaNs.
pub spec fn View.is_answer_for(
  self,
  latitude: F64,
  longitude: F64,
  pixel: (F64, F64),
  flag: Flag,
  is_on_screen: Bool,
) -> Bool {
  opaque

  (x, y) = @projection.drawn_at(latitude, longitude)
  flag == @projection.flag_for(latitude, longitude)
    and if flag == :usable {
      identical(pixel, @pixel_for(x, y)) and is_on_screen == @is_on_screen(x, y)
    } else {
      pixel.0.is_nan() and pixel.1.is_nan() and not is_on_screen
    }
}

// Each place has its own answer, at its own index.
pub spec fn View.has_found_pixels(
  self,
  latitudes: [F64],
  longitudes: [F64],
  xs: [F64],
  ys: [F64],
  flags: [Flag],
  on_screen: [Bool],
) -> Bool {
  size = latitudes.size
  longitudes.size == size
    and xs.size == size
    and ys.size == size
    and flags.size == size
    and on_screen.size == size
    and every i in 0..size {
      @is_answer_for(latitudes[i], longitudes[i], (xs[i], ys[i]), flags[i], on_screen[i])
    }
}

// Returns each place's pixel, and whether it's on screen.
pub fn View.pixels_of(self, latitudes: [F64], longitudes: [F64]) -> Pixels {
  require longitudes.size == latitudes.size

  claim @has_found_pixels(
    latitudes, longitudes, result.xs, result.ys, result.flags, result.on_screen,
  )

  size = latitudes.size
  var xs = List.filled(size, 0.0), ys = List.filled(size, 0.0)
  var flags = List.filled(size, Flag.usable), on_screen = List.filled(size, false)
  if size <= short_list {
    @find_pixels(latitudes, longitudes, edit xs, edit ys, edit flags, edit on_screen)
  } else {
    @pixels_into(latitudes, longitudes, edit xs, edit ys, edit flags, edit on_screen)
  }

  Pixels { xs, ys, flags, on_screen }
}

// Like `pixels_of`, but overwrites lists that you already have, which is faster.
pub fn View.pixels_into(
  self,
  latitudes: [F64],
  longitudes: [F64],
  edit xs: [F64],
  edit ys: [F64],
  edit flags: [Flag],
  edit on_screen: [Bool],
) {
  require longitudes.size == latitudes.size, xs.size == latitudes.size, ys.size == latitudes.size
  require flags.size == latitudes.size, on_screen.size == latitudes.size

  claim @has_found_pixels(latitudes, longitudes, xs, ys, flags, on_screen)

  if latitudes.size <= min_share_size {
    @find_pixels(latitudes, longitudes, edit xs, edit ys, edit flags, edit on_screen)
    return
  }

  size = conversion_share_size(latitudes.size)
  parallel.each_index(latitudes.size.ceil_div(size), share => {
    @find_pixels(
      latitudes.chunk_up_to(share, size),
      longitudes.chunk_up_to(share, size),
      edit xs.chunk_up_to(share, size),
      edit ys.chunk_up_to(share, size),
      edit flags.chunk_up_to(share, size),
      edit on_screen.chunk_up_to(share, size),
    )
  })
}

fn View.find_pixels(
  self,
  latitudes: [F64],
  longitudes: [F64],
  edit xs: [F64],
  edit ys: [F64],
  edit flags: [Flag],
  edit on_screen: [Bool],
) {
  require longitudes.size == latitudes.size, xs.size == latitudes.size, ys.size == latitudes.size
  require flags.size == latitudes.size, on_screen.size == latitudes.size

  claim @has_found_pixels(latitudes, longitudes, xs, ys, flags, on_screen)

  for start in 0..flags.size by batch_size {
    end = min(start + batch_size, flags.size)
    @projection.find_positions(
      latitudes[start..end],
      longitudes[start..end],
      edit xs[start..end],
      edit ys[start..end],
      edit flags[start..end],
    )

    proof projecting_draws_each_place(
      @projection,
      latitudes[start..end],
      longitudes[start..end],
      xs[start..end],
      ys[start..end],
      flags[start..end],
    )
    spec map_xs = xs
    spec map_ys = ys
    @move_to_screen(edit xs[start..end], edit ys[start..end], edit on_screen[start..end])
    prove every i in start..end {
      @is_answer_for(latitudes[i], longitudes[i], (xs[i], ys[i]), flags[i], on_screen[i])
    } by {
      a_position_gives_its_answer(self, latitudes[i], longitudes[i], map_xs[i], map_ys[i], flags[i])
    }
  }
}

// Replaces each position with its pixel.
simd fn View.move_to_screen(self, edit xs: [F64], edit ys: [F64], edit on_screen: [Bool]) {
  require xs.size == on_screen.size, ys.size == on_screen.size

  claim every i in 0..on_screen.size { identical((xs[i], ys[i]), @pixel_for(old xs[i], old ys[i])) }
  claim every i, is_on_screen in on_screen {
    is_on_screen == (@across().shows(old xs[i]) and @down().shows(-(old ys[i])))
  }

  simd512.enable()
  (across, down) = (@across(), @down())
  (x_window, y_window) = (across.window(), down.window())
  for i in 0..on_screen.size {
    on_screen[i] = x_window.has(xs[i]) & y_window.has(-ys[i])
    (xs[i], ys[i]) = (across.drawn_pixel(xs[i], x_window), down.drawn_pixel(-ys[i], y_window))
  }
}

// Each pixel has its position's answer, at its own index.
pub spec fn View.has_found_places(
  self,
  xs: [F64],
  ys: [F64],
  latitudes: [F64],
  longitudes: [F64],
  flags: [Flag],
) -> Bool {
  size = flags.size
  xs.size == size
    and ys.size == size
    and latitudes.size == size
    and longitudes.size == size
    and every i in 0..size {
      (x, y) = @position_at(xs[i], ys[i])
      @projection.is_answer_at(x, y, latitudes[i], longitudes[i], flags[i])
    }
}

// Returns the place at each pixel, on screen or off, as `unproject` does for its position.
pub fn View.places_at(self, xs: [F64], ys: [F64]) -> Places {
  require ys.size == xs.size

  claim @has_found_places(xs, ys, result.latitudes, result.longitudes, result.flags)

  var latitudes = List.filled(xs.size, 0.0), longitudes = List.filled(xs.size, 0.0)
  var flags = List.filled(xs.size, Flag.usable)
  if xs.size <= short_list {
    @find_places(xs, ys, edit latitudes, edit longitudes, edit flags)
  } else {
    @places_into(xs, ys, edit latitudes, edit longitudes, edit flags)
  }

  Places { latitudes, longitudes, flags }
}

// Like `places_at`, but overwrites lists that you already have, which is faster.
pub fn View.places_into(
  self,
  xs: [F64],
  ys: [F64],
  edit latitudes: [F64],
  edit longitudes: [F64],
  edit flags: [Flag],
) {
  require ys.size == xs.size
  require latitudes.size == xs.size, longitudes.size == xs.size, flags.size == xs.size

  claim @has_found_places(xs, ys, latitudes, longitudes, flags)

  if xs.size <= min_share_size {
    @find_places(xs, ys, edit latitudes, edit longitudes, edit flags)
    return
  }

  size = conversion_share_size(xs.size)
  parallel.each_index(xs.size.ceil_div(size), share => {
    @find_places(
      xs.chunk_up_to(share, size),
      ys.chunk_up_to(share, size),
      edit latitudes.chunk_up_to(share, size),
      edit longitudes.chunk_up_to(share, size),
      edit flags.chunk_up_to(share, size),
    )
  })
}

fn View.find_places(
  self,
  xs: [F64],
  ys: [F64],
  edit latitudes: [F64],
  edit longitudes: [F64],
  edit flags: [Flag],
) {
  require ys.size == xs.size
  require latitudes.size == xs.size, longitudes.size == xs.size, flags.size == xs.size

  claim @has_found_places(xs, ys, latitudes, longitudes, flags)

  var map_xs = [0.0; batch_size], map_ys = [0.0; batch_size]
  for start in 0..flags.size by batch_size {
    end = min(start + batch_size, flags.size)
    count = end - start
    @move_to_map(xs[start..end], ys[start..end], edit map_xs[..count], edit map_ys[..count])
    @projection.find_places(
      map_xs[..count],
      map_ys[..count],
      edit latitudes[start..end],
      edit longitudes[start..end],
      edit flags[start..end],
    )
  }
}

simd fn View.move_to_map(self, xs: [F64], ys: [F64], edit map_xs: [F64], edit map_ys: [F64]) {
  require ys.size == xs.size, map_xs.size == xs.size, map_ys.size == xs.size

  claim every i, x in xs { identical((map_xs[i], map_ys[i]), @position_at(x, ys[i])) }

  simd512.enable()
  for i, x in xs { (map_xs[i], map_ys[i]) = @position_at(x, ys[i]) }
}

inline fn View.position_at(self, x: F64, y: F64) -> (F64, F64) {
  (@across().finite_offset_at(x), y_of(@down().finite_offset_at(y)))
}
