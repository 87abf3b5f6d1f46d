// A tile's extent is no wider than it has to be, since each end is the height of some cell.
part of tiles

pub spec fn Tile.has_ends(self, extent: Range) -> Bool {
  :fine(heights) = self else return @bounds() == extent
  extent.high is some(high)
    and every end in [extent.low, high] { end != no_height and heights.cells.has(end) }
}

pub proof fn extent_is_reached(id: TileId, tile: Tile, extent: Range) {
  require id.is_valid(), tile.suits(id), tile.has_ends(extent)
  claim any cell: Cell {
    id.square.has(cell) and tile.range_at(cell)?.low == extent.low
  }

  claim any cell: Cell {
    id.square.has(cell) and tile.range_at(cell) is some(range) and range.high == extent.high
  }

  prove id.square.has(id.square.corner())

  if tile is :fine(heights) and extent.high is some(high) {
    if heights.cells.find(extent.low) is some(at) { has_cell_at(id, heights, at) }
    if heights.cells.find(high) is some(at) { has_cell_at(id, heights, at) }
  }
}

proof fn has_cell_at(id: TileId, heights: Heights, at: Int) {
  require id.is_valid(),
    id.square.scale == fine_scale,
    0 <= at < heights.cells.size,
    heights.cells[at] != no_height
  claim any cell: Cell {
    id.square.has(cell)
      and Tile.fine(heights).range_at(cell)
        == Range { low: heights.cells[at], high: heights.cells[at] }
  }

  cell = Cell { east: id.square.west + at % fine_side, north: id.square.south + at / fine_side }
  prove cell.north.floor_mod(fine_side) * fine_side + cell.east.floor_mod(fine_side) == at
  prove id.square.has(cell) and Tile.fine(heights).range_at(cell)?.low == heights.cells[at]
}
