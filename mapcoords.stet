// Converts lists of latitudes and longitudes to flat map positions and back. The Earth is a sphere,
// angles are in degrees, and positions are in meters, with x to the right and y up.

pub module

part src/projection
part src/flags
part src/project
part src/unproject
part src/stretch
part src/tiles
part src/coverage
part src/recommend
part src/view
part src/sharp
part src/pixels
part src/fit
part proofs/cells
part proofs/tiles
part proofs/strips
part proofs/views
part proofs/sharp

import math { pi }
import parallel
import cpu/simd512
import ./src/trig

must only panic explicitly

// The radius that web maps use, so that Mercator positions match theirs.
pub const earth_radius = 6_378_137.0

const meters_per_degree = earth_radius * pi / 180.0

// The least that a core takes of a list at a time.
const block_size = 1024

// Returns how much of a list a core takes at a time. A long list's share covers whole huge pages,
// since two cores that touch a new page at once both wait for it to be zeroed.
fn share_size(size: Size) -> Size { (size / (64 * block_size)).clamp(1, 512) * block_size }

// A new list this short is filled by one core. It starts in that core's cache, and moving it to the
// others and back would take longer than they save.
const short_list = 16 * 1024

fn block_count(size: Size) -> Size { size.ceil_div(block_size) }

// Returns how many places a core summarizes at a time. There are at most 64 such parts.
fn part_size(size: Size) -> Size {
  claim result > 0

  blocks = max(block_count(size), 1)
  blocks.ceil_div((blocks / 16).clamp(1, 64)) * block_size
}

// A block is converted in runs. Each starts to load a later run's input, so that the arithmetic and
// the wait for memory overlap.
const run_size = 64
const fetch_distance = 256

// A prefetch is only a hint, so it may look past the end of the run or the list.
inline fn fetch_ahead(run: [F64]) {
  for line in 0..run_size / 8 { run.prefetch(fetch_distance + 8 * line) }
}
