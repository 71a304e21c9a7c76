// Why `cell_of` can read a cell from a float's low bits.
//
// The prover knows that a larger float has larger bits, and knows the bits of a constant. The first
// and last shifted cells' bits are `cell_count` apart, so each cell between has just one choice.
part of mapcoords

spec fn unshifted(cell: F64) -> Int { cell.to_int_clamped(shift, shift + cell_count) - shift }

proof fn shifted_bits_rise(a: Int, b: Int) {
  require -1 <= a <= b <= cell_count + 1
  decreases b - a

  claim shifted(b).bits() - shifted(a).bits() >= b - a

  if a < b {
    shifted_bits_rise(a, b - 1)
    prove 1.0 <= shifted(b - 1) < shifted(b)
  }
}

proof fn low_bits_hold_the_cell(cell: Int) {
  require -1 <= cell <= cell_count + 1

  claim shifted(cell).bits() == 0x4338_0000_0000_0000 + cell

  shifted_bits_rise(-1, cell)
  shifted_bits_rise(cell, cell_count + 1)

  // These leave no room to skip a pattern on either side of the cell.
  prove shifted(-1).bits() == 0x4337_ffff_ffff_ffff
  prove shifted(cell_count + 1).bits() == 0x4338_0000_4000_0001  // This is the far side.
}

proof fn no_float_is_between_cells(x: F64) {
  require shifted(-1) < x < shifted(cell_count + 1)

  claim identical(x, shifted(unshifted(x)))

  cell = unshifted(x)
  low_bits_hold_the_cell(cell - 1)
  low_bits_hold_the_cell(cell)
  low_bits_hold_the_cell(cell + 1)
  prove shifted(cell - 1) < x < shifted(cell + 1)
}

proof fn unshifting_is_exact(cell: Int) {
  require 0 <= cell <= cell_count

  claim shifted(cell) - shifted_middle == F64(cell - middle_cell)
}

// The offset is about so many cells wide. This leaves a tenth of one for the rounding of an edge.
spec fn Grid.is_about(self, offset: F64, cells: F64) -> Bool {
  (cells * units_per_cell - offset / @unit).abs() <= 0.9 * units_per_cell
}

proof fn the_estimate_is_close(grid: Grid, offset: F64) {
  require offset.abs() <= grid.half_side()

  spec nearest = grid.nearest_shifted(offset)
  claim F64(shift - 1) < nearest < F64(shift + cell_count + 1)
  claim (nearest - shifted_middle).abs() <= F64(middle_cell) + 0.9
  claim grid.is_about(offset, nearest - shifted_middle)
}

proof fn close_is_between_the_neighbors(grid: Grid, offset: F64, cell: Int) {
  require offset.abs() <= grid.half_side(), 0 <= cell <= cell_count
  require grid.is_about(offset, F64(cell - middle_cell))

  claim cell == 0 or grid.edge(cell - 1) <= offset
  claim cell == cell_count or offset < grid.edge(cell + 1)
}

// The estimate's low bits name an edge that's less than a cell from the offset.
proof fn low_bits_name_a_near_edge(grid: Grid, offset: F64) {
  require offset.abs() <= grid.half_side()

  spec nearest = grid.nearest_shifted(offset)
  spec cell = unshifted(nearest)
  claim u32.wrap(nearest.bits()) == cell
  claim grid.offset_of_cells(nearest - shifted_middle) == grid.edge(cell)
  claim cell == 0 or grid.edge(cell - 1) <= offset
  claim cell == cell_count or offset < grid.edge(cell + 1)

  the_estimate_is_close(grid, offset)
  no_float_is_between_cells(nearest)
  low_bits_hold_the_cell(cell)
  unshifting_is_exact(cell)
  close_is_between_the_neighbors(grid, offset, cell)
}
