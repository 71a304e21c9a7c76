// How a list is cut into pieces.
//
// A share is what one core takes at a time. A call such as `project_into` hands out the shares to a
// function such as `find_positions`, which takes a list of any length and stays on its own core.
// That works through its list in runs, which are what the vector loops see.
part of mapcoords

// Every share but a list's last is a multiple of this, so a list that's no longer is one share.
const min_share_size = 1024

// Returns the size of a share for a call that converts each point. A long list's share covers whole
// huge pages, since two cores that touch a new page at once both wait for it to be zeroed.
fn conversion_share_size(size: Size) -> Size {
  (size / (64 * min_share_size)).clamp(1, 512) * min_share_size
}

// Returns the size of a share for a call that summarizes the places. Each share's summary has to be
// kept and joined to the others, so there are at most 64.
fn summary_share_size(size: Size) -> Size {
  claim result > 0

  multiples = max(size.ceil_div(min_share_size), 1)
  multiples.ceil_div((multiples / 16).clamp(1, 64)) * min_share_size
}

// A new list this short is filled by one core. It starts in that core's cache, and moving it to the
// others and back would take longer than they save.
const short_list = 16 * 1024

// Each run starts to load a later run's input, so that the arithmetic and the wait for memory
// overlap.
const run_size = 64
const fetch_distance = 256

// A prefetch is only a hint, so it may look past the end of the run or the list.
inline fn fetch_ahead(run: [F64]) {
  for line in 0..run_size / 8 { run.prefetch(fetch_distance + 8 * line) }
}
