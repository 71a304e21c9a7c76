// Why a position's tile is the one whose bounds hold it, however the floats round.
part of mapcoords

proof fn edges_span_the_square(grid: Grid) {
  claim grid.edge(0) == -grid.half_side() and grid.edge(cell_count) == grid.half_side()
}

proof fn edges_rise(grid: Grid, a: Int, b: Int) {
  require 0 <= a <= cell_count, 0 <= b <= cell_count

  claim if a < b { grid.edge(a) < grid.edge(b) }
}

// An offset is between two edges exactly when its cell is.
proof fn cells_hold_their_own(grid: Grid, offset: F64, first: Int, end: Int) {
  require 0 <= first < end <= cell_count

  claim grid.is_in_cells(offset, first, end)
    == (offset.abs() <= grid.half_side() and first <= grid.cell_of(offset) < end)

  cell = Int(grid.cell_of(offset))
  edges_span_the_square(grid)
  edges_rise(grid, 0, first)
  edges_rise(grid, first, end)
  edges_rise(grid, end, cell_count)
  edges_rise(grid, first, cell)
  edges_rise(grid, cell + 1, first)
  edges_rise(grid, end, cell)
  edges_rise(grid, cell + 1, end)
}

// A column is a range of cells, and only the last one reaches the square's far edge.
proof fn high_bits_name_a_range(cell: u32, zoom: Zoom, column: u32) {
  require column < 1 << zoom

  spec cells = 1 << (max_zoom - zoom)
  claim (cell >> (max_zoom - zoom) == column) == (column * cells <= cell < (column + 1) * cells)
  claim 0 <= column * cells < (column + 1) * cells <= cell_count
  claim ((column + 1) * cells == cell_count) == (column == (1 << zoom) - 1)
}

// The top tile's bounds are those of the grid's square.
internal proof fn the_top_tile_is_the_square(map: Projection, x: F64, y: F64) {
  spec square = map.bounds(Tile { zoom: 0, column: 0, row: 0 })
  claim map.grid.has(x, y)
    == (square.left <= x <= square.right and square.bottom <= y <= square.top)

  // Both are made from the same two numbers. Saying so spares the prover its longer search.
  edges_span_the_square(map.grid)
}

// `tiles_at` gives the position this tile's column and row.
internal spec fn Projection.has_number(self, x: F64, y: F64, tile: Tile) -> Bool {
  @grid.has(x, y)
    and @grid.cell_of(x) >> (max_zoom - tile.zoom) == tile.column
    and @grid.cell_of(-y) >> (max_zoom - tile.zoom) == tile.row
}

internal proof fn a_tile_holds_its_own(map: Projection, x: F64, y: F64, tile: Tile) {
  claim map.is_in_tile(x, y, tile) == map.has_number(x, y, tile)

  cells = 1 << (max_zoom - tile.zoom)
  high_bits_name_a_range(map.grid.cell_of(x), tile.zoom, tile.column)
  high_bits_name_a_range(map.grid.cell_of(-y), tile.zoom, tile.row)
  cells_hold_their_own(map.grid, x, tile.column * cells, (tile.column + 1) * cells)
  cells_hold_their_own(map.grid, -y, tile.row * cells, (tile.row + 1) * cells)
}
