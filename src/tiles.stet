// Map tiles. At zoom 0, one square tile holds the whole usable area, with (0, 0) at its center.
// Each further level cuts every tile into four. For Web Mercator, these are the usual z/x/y tiles.
part of mapcoords

// At the deepest level, a Web Mercator tile is under 4 cm wide.
pub const max_zoom = 30

pub type Zoom = Int where 0 <= it <= max_zoom

// Columns count from the left, and rows from the top.
pub data Tile { zoom: Zoom, column: u32, row: u32 } where column < 1 << zoom and row < 1 << zoom

// This is z/x/y, as in a tile server's paths.
pub Tile is Shown {
  fn text(self) -> Text { "{@zoom}/{@column}/{@row}" }
}

// A tile's edges. It has the positions where left <= x < right and bottom < y <= top, and the last
// column and row have their far edge too.
pub data Bounds { left: F64, right: F64, bottom: F64, top: F64 }

// The column and row of a position that's NaN, as a flagged place's is, or beyond the tile at
// zoom 0.
pub const no_tile: u32 = 0xffff_ffff

// Item i of each list is about position i.
pub data Tiles { zoom: Zoom, columns: List<u32>, rows: List<u32> } where rows.size == columns.size

// Returns position i's tile, or none if it has none or the list is shorter.
pub fn Tiles.get(self, i: Int) -> Tile? {
  (column, row) = (try @columns.get(i), try @rows.get(i))
  if column < 1 << @zoom and row < 1 << @zoom { Tile { zoom: @zoom, column, row } } else { none }
}

// Each position's column and row depend only on that position and the zoom.
spec fn Grid.has_numbered(
  self,
  xs: [F64],
  ys: [F64],
  zoom: Zoom,
  columns: [u32],
  rows: [u32],
) -> Bool {
  ys.size == xs.size
    and columns.size == xs.size
    and rows.size == xs.size
    and every i in 0..xs.size {
      if @has(xs[i], ys[i]) {
        columns[i] == @cell_of(xs[i]) >> (max_zoom - zoom)
          and rows[i] == @cell_of(-ys[i]) >> (max_zoom - zoom)
      } else {
        columns[i] == no_tile and rows[i] == no_tile
      }
    }
}

// The rule that's given on `Bounds`.
pub spec fn Projection.is_in_tile(self, x: F64, y: F64, tile: Tile) -> Bool {
  (bounds, last) = (@bounds(tile), (1 << tile.zoom) - 1)
  (bounds.left <= x < bounds.right or (tile.column == last and x == bounds.right))
    and (bounds.bottom < y <= bounds.top or (tile.row == last and y == bounds.bottom))
}

// Returns the tile that each position is in.
pub fn Projection.tiles_at(self, xs: [F64], ys: [F64], zoom: Zoom) -> Tiles {
  require ys.size == xs.size

  claim result.zoom == zoom and @grid.has_numbered(xs, ys, zoom, result.columns, result.rows)

  if xs.size <= short_list { return @grid.list_tiles(xs, ys, zoom) }
  var columns = List.filled(xs.size, u32(0)), rows = List.filled(xs.size, u32(0))
  @tiles_into(xs, ys, zoom, edit columns, edit rows)
  Tiles { zoom, columns, rows }
}

// Like `tiles_at`, but overwrites lists that you already have, which is faster.
pub fn Projection.tiles_into(
  self,
  xs: [F64],
  ys: [F64],
  zoom: Zoom,
  edit columns: [u32],
  edit rows: [u32],
) {
  require ys.size == xs.size, columns.size == xs.size, rows.size == xs.size

  claim @grid.has_numbered(xs, ys, zoom, columns, rows)

  if xs.size <= min_share_size {
    @grid.find_tiles(xs, ys, zoom, edit columns, edit rows)
    return
  }

  size = conversion_share_size(xs.size)
  parallel.each_index(xs.size.ceil_div(size), share => {
    @grid.find_tiles(
      xs.chunk_up_to(share, size),
      ys.chunk_up_to(share, size),
      zoom,
      edit columns.chunk_up_to(share, size),
      edit rows.chunk_up_to(share, size),
    )
  })
}

// Returns where a tile is on the map. Neighbors give exactly the same number for the edge between
// them.
pub fn Projection.bounds(self, tile: Tile) -> Bounds {
  cells = 1 << (max_zoom - tile.zoom)
  (column, row) = (Int(tile.column), Int(tile.row))
  Bounds {
    left: @grid.edge(column * cells),
    right: @grid.edge((column + 1) * cells),
    bottom: -@grid.edge((row + 1) * cells),
    top: -@grid.edge(row * cells),
  }
}

// A cell is a column or a row at the deepest zoom. Every other level's number is a cell's high
// bits, so the levels can't disagree.
const cell_count = 1 << max_zoom

// The square is 360 units wide. On Mercator's map a unit is a degree, and an edge is then rounded
// exactly as its longitude's x is, so that a place on a meridian such as 90 isn't put a tile too
// far west. Every map's unit is from about 9,600 to 410,000 m.
type Grid { unit: F64 } where 1e3 <= unit <= 1e7

const units_per_cell = 360.0 / F64(cell_count)

// What a projection has while it's being set up.
const no_grid = Grid { unit: 1e7 }

// The proofs about rounding need the unit to be an ordinary number.
fn Grid.new(unit: F64) -> Grid {
  if not (1e3 <= unit <= 1e7) { panic("a map is about as large as the Earth") }
  Grid { unit }
}

inline fn Grid.half_side(self) -> F64 { @unit * 180.0 }

// This cell begins at 0.
const middle_cell = cell_count / 2

// Returns where a cell begins.
inline fn Grid.edge(self, cell: Int) -> F64 {
  require 0 <= cell <= cell_count

  @offset_of_cells(F64(cell - middle_cell))
}

// The offset that's so many cells from the middle of the square. An offset is in meters, and is a
// position's x, or its -y.
inline fn Grid.offset_of_cells(self, cells: F64) -> F64 { @unit * (cells * units_per_cell) }

// Floats this large are one apart, so adding it rounds a number to an integer, and leaves that in
// the float's low bits. That's faster than converting it to an integer and back.
const shift = 3 << 51

inline fn shifted(cell: Int) -> F64 { F64(shift + cell) }

const shifted_middle = shifted(middle_cell)

// Estimates which cell begins nearest to an offset, and returns it shifted.
inline fn Grid.nearest_shifted(self, offset: F64) -> F64 {
  offset.mul_add(F64(cell_count) / (360.0 * @unit), shifted_middle)
}

// The offset is in the columns or rows of cells from `first` up to `end`.
spec fn Grid.is_in_cells(self, offset: F64, first: Int, end: Int) -> Bool {
  require 0 <= first <= cell_count, 0 <= end <= cell_count

  @edge(first) <= offset < @edge(end) or (end == cell_count and offset == @edge(end))
}

// Compares an offset with the nearest edge, so that rounding can't make the answer disagree with
// `bounds`.
inline fn Grid.cell_of(self, offset: F64) -> u32 {
  claim result < cell_count
  claim if offset.abs() <= @half_side() { @is_in_cells(offset, result, result + 1) }

  proof if offset.abs() <= @half_side() { low_bits_name_a_near_edge(self, offset) }
  proof edges_span_the_square(self)
  nearest = @nearest_shifted(offset)
  is_before = offset < @offset_of_cells(nearest - shifted_middle)
  cell = u32.wrap(nearest.bits()) -% u32(Int(is_before))
  min(cell, cell_count - 1)  // The square's far edge belongs to the last cell.
}

inline fn Grid.has(self, x: F64, y: F64) -> Bool {
  (x.abs() <= @half_side()) & (y.abs() <= @half_side())
}

simd fn Grid.find_tiles(
  self,
  xs: [F64],
  ys: [F64],
  zoom: Zoom,
  edit columns: [u32],
  edit rows: [u32],
) {
  require ys.size == xs.size, columns.size == xs.size, rows.size == xs.size

  claim @has_numbered(xs, ys, zoom, columns, rows)

  simd512.enable()
  for start in 0..xs.size by run_size {
    invariant every j in 0..min(start, xs.size) {
      (columns[j], rows[j]) == @tile_of(xs[j], ys[j], zoom)
    }

    fetch_ahead(xs[start..])
    fetch_ahead(ys[start..])
    for i in start..min(start + run_size, xs.size) {
      (columns[i], rows[i]) = @tile_of(xs[i], ys[i], zoom)
    }
  }
}

// Pushing spares the lists from being zeroed first, which takes a fifth of the time.
simd fn Grid.list_tiles(self, xs: [F64], ys: [F64], zoom: Zoom) -> Tiles {
  require ys.size == xs.size

  claim result.zoom == zoom and @has_numbered(xs, ys, zoom, result.columns, result.rows)

  simd512.enable()
  var columns = List<u32>(), rows = List<u32>()
  columns.reserve_exact(xs.size)
  rows.reserve_exact(xs.size)
  for i in 0..xs.size {
    (column, row) = @tile_of(xs[i], ys[i], zoom)
    columns.push(column)
    rows.push(row)
  }

  Tiles { zoom, columns, rows }
}

// Returns a position's column and row.
inline fn Grid.tile_of(self, x: F64, y: F64, zoom: Zoom) -> (u32, u32) {
  (column, row) = (@cell_of(x) >> (max_zoom - zoom), @cell_of(-y) >> (max_zoom - zoom))
  is_inside = @has(x, y)
  (if is_inside { column } else { no_tile }, if is_inside { row } else { no_tile })
}

// Gives a new projection the smallest square that holds its usable area.
fn Projection.with_grid(self) -> Projection {
  claim identical(result, Projection { ..self, grid: result.grid })

  if @surface is :cylindrical(_) and @preserves == :angles {
    return Projection { ..self, grid: Grid.new(@origin_degree()) }
  }

  // A limit is farthest out at its middle, at its end, or where its arc has turned a right angle.
  sideways = if @taper.abs() > 0.5 { 90.0 / @taper.abs() } else { 180.0 }
  var reach = 0.0
  @with_kind(kind => {
    for limit in [@south_limit, @north_limit] {
      for east in [0.0, sideways, 180.0] {
        (x, y) = @position(kind, @northing(kind, limit), east)
        reach = max(reach, max(x.abs(), y.abs()))
      }
    }
  })

  Projection { ..self, grid: Grid.new(reach / 180.0) }
}

// Rounding can put a usable place beyond the square. The most that a search found was 0.07
// micrometers.
const square_slack = 1e-6

// `kept` is the nearest coordinate to `offset` in the square, and is within a micrometer of it.
spec fn Grid.is_kept_inside(self, offset: F64, kept: F64) -> Bool {
  opaque

  claim if identical(kept, offset) and offset.abs() <= @half_side() { result }
  claim if result { kept.abs() <= @half_side() }

  identical(kept, offset.clamp(-@half_side(), @half_side())) and (kept - offset).abs() <= 1e-6
}

// Takes back the rounding, so that every usable place has a tile. Anything more is a bug in a
// formula or in the square's size, and moving it to the edge would make it look like an answer.
fn Grid.keep_inside(self, offset: F64) -> F64 {
  claim @is_kept_inside(offset, result)

  kept = offset.clamp(-@half_side(), @half_side())
  if not ((kept - offset).abs() <= square_slack) {
    panic("only rounding puts a usable place beyond the zoom 0 tile")
  }

  kept
}

fn Grid.keep_all_inside(self, edit xs: [F64], edit ys: [F64], flags: [Flag]) {
  require xs.size == flags.size, ys.size == flags.size

  claim every i, flag in flags {
    if flag == :usable {
      @is_kept_inside(old xs[i], xs[i]) and @is_kept_inside(old ys[i], ys[i])
    } else {
      identical((xs[i], ys[i]), (old xs[i], old ys[i]))
    }
  }

  for i, flag in flags {
    if flag == :usable { (xs[i], ys[i]) = (@keep_inside(xs[i]), @keep_inside(ys[i])) }
  }
}
