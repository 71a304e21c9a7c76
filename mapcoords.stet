// Converts lists of latitudes and longitudes to flat map positions and back. The Earth is a sphere,
// angles are in degrees, and positions are in meters, with x to the right and y up.

pub module

part src/projection
part src/flags
part src/project
part src/unproject
part src/stretch
part src/tiles
part src/coverage
part src/recommend

import math { pi }
import parallel
import cpu/simd512
import ./src/trig

must only panic explicitly

// The radius that web maps use, so that Mercator positions match theirs.
pub const earth_radius = 6_378_137.0

const meters_per_degree = earth_radius * pi / 180.0

// A list is converted in blocks, which the cores share out. A block takes several short loops,
// which keep more vectors in flight than one long one would, so it has to stay in the cache between
// them.
const block_size = 1024

fn block_count(size: Size) -> Size { size.ceil_div(block_size) }
