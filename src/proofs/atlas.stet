// Why comparing a tile with the squares over its corner finds every contradiction, and why the
// tiles over a cell then narrow its height down.
part of atlas

// The set has each tile that `inner` contradicts, of those under this scale.
spec fn Atlas.has_found(self, found: Set<TileId>, inner: TileId, scale: Int) -> Bool {
  every outer: TileId {
    every cell: Cell {
      if @contradicts(inner, outer, cell) and outer.square.scale < scale { found.has(outer) }
    }
  }
}

proof fn found_by_corner(inner: Square, scale: Int) {
  require inner.is_aligned(), inner.scale <= scale <= tiles.coarsest_scale
  claim every outer: Square {
    every cell: Cell {
      if outer.is_aligned() and outer.scale == scale and inner.has(cell) and outer.has(cell) {
        inner.corner().square(scale) == outer
      }
    }
  } by {
    grid.squares_nest(inner, outer, cell, inner.corner())
    grid.one_square_holds(inner.corner(), outer)
  }
}

proof fn is_contradicted_by_extent(
  atlas: Atlas,
  id: TileId,
  tile: Tile,
  extent: Range,
  scale: Int,
) {
  require atlas.tiles.get(id) == tile,
    tile.has_ends(extent),
    id.square.scale < scale <= tiles.coarsest_scale

  spec outer = TileId { layer: id.layer, square: id.square.corner().square(scale) }
  claim if atlas.tiles.get(outer) is some(:coarse(bounds)) and not extent.is_within(bounds) {
    atlas.is_contradicted(outer)
  }

  tiles.extent_is_reached(id, tile, extent)
  grid.one_square_holds(id.square.corner(), outer.square)
  prove every cell: Cell {
    if id.square.has(cell) { outer.square.has(cell) }
  } by {
    grid.squares_nest(id.square, outer.square, id.square.corner(), cell)
  }
}

pub proof fn detail_narrows(atlas: Atlas, layer: Layer, cell: Cell, small: Int, large: Int) {
  require atlas.is_consistent(), tiles.fine_scale <= small <= large
  claim atlas.range_at(layer, cell, small).is_within(atlas.range_at(layer, cell, large))
  decreases large - small

  if small < large {
    detail_narrows(atlas, layer, cell, small + 1, large)
    if small <= tiles.coarsest_scale { tile_is_within(atlas, layer, cell, small, small + 1) }
  }
}

proof fn tile_is_within(atlas: Atlas, layer: Layer, cell: Cell, small: Int, large: Int) {
  require atlas.is_consistent(), tiles.fine_scale <= small <= tiles.coarsest_scale, small < large
  claim if atlas.tile(layer, cell.square(small))?.range_at(cell) is some(range) {
    range.is_within(atlas.range_at(layer, cell, large))
  }

  decreases max(tiles.coarsest_scale + 1 - large, 0)

  if large <= tiles.coarsest_scale {
    tile_is_within(atlas, layer, cell, small, large + 1)
    inner = TileId { layer, square: cell.square(small) }
    outer = TileId { layer, square: cell.square(large) }
    prove not atlas.contradicts(inner, outer, cell)
  }
}
