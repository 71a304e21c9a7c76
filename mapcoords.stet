// Converts lists of latitudes and longitudes to flat map positions and back. The Earth is a sphere,
// angles are in degrees, and positions are in meters, with x to the right and y up.

pub module

part src/projection
part src/flags
part src/project
part src/unproject
part src/stretch
part src/tiles
part src/coverage
part src/recommend

import arrays
import hint
import math { pi }
import parallel
import cpu/simd512
import ./src/trig

must only panic explicitly

// The radius that web maps use, so that Mercator positions match theirs.
pub const earth_radius = 6_378_137.0

const meters_per_degree = earth_radius * pi / 180.0

// A list is converted in blocks, which the cores share out.
const block_size = 1024

// A new list this short is filled by one core. It starts in that core's cache, and moving it to the
// others and back would take longer than they save.
const short_list = 16 * 1024

fn block_count(size: Size) -> Size { size.ceil_div(block_size) }

// A block is converted in runs. Each starts to load a later run's input, so that the arithmetic and
// the wait for memory overlap.
const run_size = 64
const fetch_distance = 256

inline fn fetch_ahead(values: [F64], start: Size) {
  for line in 0..run_size / 8 { values.prefetch(start + fetch_distance + 8 * line) }
}
