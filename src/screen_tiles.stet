// The tiles that a view lists.
part of mapcoords

// A tile, and the pixel of its top left corner.
pub data ScreenTile { tile: Tile, x: F64, y: F64 }

pub spec fn View.overlaps(self, tile: Tile) -> Bool {
  opaque

  (screen, bounds) = (@edges(0), @projection.bounds(tile))
  tile.zoom == @zoom
    and bounds.left < screen.right
    and screen.left < bounds.right
    and bounds.bottom < screen.top
    and screen.bottom < bounds.top
}

pub spec fn are_by_rows(tiles: [ScreenTile]) -> Bool {
  every j in 0..tiles.size {
    every i in 0..j {
      tiles[i].tile.is_before(tiles[j].tile.column, tiles[j].tile.row)
    }
  }
}

pub spec fn are_on_whole_pixels(tiles: [ScreenTile]) -> Bool {
  every each in tiles { is_whole(each.x) and is_whole(each.y) }
}

spec fn is_whole(pixel: F64) -> Bool { pixel == F64(pixel.to_int_clamped()) }

spec fn Tile.is_before(self, column: Int, row: Int) -> Bool {
  @row < row or (@row == row and @column < column)
}

// Returns the tiles that have any part on screen, by rows from the top, and from left to right.
pub fn View.tiles(self) -> List<ScreenTile> {
  claim every each in result { @overlaps(each.tile) }
  claim every tile: Tile {
    if @overlaps(tile) {
      any each in result { each.tile == tile }
    }
  }

  claim are_by_rows(result)
  claim if @is_sharp() { are_on_whole_pixels(result) }

  proof a_sharp_view_has_sharp_starts(self)
  (across, down) = (@across(), @down())
  (left, top) = (across.start_pixels_if_sharp(), down.start_pixels_if_sharp())
  var tiles = List<ScreenTile>()
  for row in down.first_tile()..down.last_tile() + 1 {
    invariant @has_listed(tiles, 0, row)  // The rows above are done.
    invariant left is none or top is none or are_on_whole_pixels(tiles)

    for column in across.first_tile()..across.last_tile() + 1 {
      invariant @has_listed(tiles, column, row)
      invariant left is none or top is none or are_on_whole_pixels(tiles)

      tile = Tile { zoom: @zoom, column: u32(column), row: u32(row) }
      tiles.push(ScreenTile {
        tile,
        x: across.pixel_of_tile(column, left),
        y: down.pixel_of_tile(row, top),
      })
    }
  }

  prove every tile: Tile { @overlaps(tile) == @has_in_range(tile) } by {
    the_range_is_what_overlaps(self, tile)
  }

  tiles
}
