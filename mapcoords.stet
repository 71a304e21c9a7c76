// Converts lists of latitudes and longitudes to flat map positions and back. The Earth is a sphere,
// angles are in degrees, and positions are in meters, with x to the right and y up.

pub module

part src/projection
part src/pieces
part src/longitudes
part src/flags
part src/northings
part src/project
part src/unproject
part src/stretch
part src/tiles
part src/coverage
part src/recommend
part src/view
part src/axis
part src/sharp
part src/screen_tiles
part src/pixels
part src/extent
part src/fit
part proofs/cells
part proofs/tiles
part proofs/strips
part proofs/views
part proofs/sharp

import math { pi }
import parallel
import cpu/simd512
import ./src/trig

must only panic explicitly

// The radius that web maps use, so that Mercator positions match theirs.
pub const earth_radius = 6_378_137.0

const meters_per_degree = earth_radius * pi / 180.0
