// Why the tiles that a search skips could add nothing to its finding.
part of search

// One cell, and all the tiles that the servers have, whether or not they were fetched.
pub type Column { pub readonly all: Atlas, pub readonly cell: Cell }
  claim @all.is_consistent()

pub spec fn Column.of(all: Atlas, cell: Cell) -> Column {
  require all.is_consistent()

  Column { all, cell }
}

// What the tiles of this scale and up say of the cell.
spec fn Column.surface(self, scale: Int) -> Surface {
  require scale >= tiles.fine_scale

  Surface {
    terrain: @all.range_at(:terrain, @cell, scale),
    buildings: @all.range_at(:buildings, @cell, scale),
  }
}

// The patch has what all the larger tiles say.
spec fn Patch.follows(self, column: Column) -> Bool {
  if @square.has(column.cell) {
    @square.scale >= tiles.fine_scale and @surface == column.surface(@square.scale + 1)
  }
}

// All the tiles leave as much doubt as the search has recorded.
spec fn Search.matches(self, column: Column) -> Bool {
  (every patch in @open { patch.follows(column) })
    and if @gap is some(gap) and gap.cell == column.cell {
      gap.is_in(column.all)
        and @zone.floor_at(gap.cell) is some(floor)
        and column.surface(tiles.fine_scale).greatest_depth(floor) == @gap_depth
    }
}

// They show no worse obstruction at the cell, unless it's still to be looked at or needn't be.
spec fn Search.has_seen(self, column: Column) -> Bool {
  stays_within(@zone, column.all.lowest(column.cell), @depth())
    or (@precision is :rough and @worst is not none)
    or any patch in @open { patch.square.has(column.cell) }
}

pub spec fn Search.follows(self, column: Column) -> Bool { @matches(column) and @has_seen(column) }

spec fn Search.keeps_up(self, earlier: Search, column: Column) -> Bool {
  (if earlier.matches(column) { @matches(column) })
    and if earlier.has_seen(column) { @has_seen(column) }
}

pub spec fn Search.has_reason_for(self, id: TileId) -> Bool {
  id.is_valid() and every column: Column {
    if @follows(column) and id.square.has(column.cell) {
      leaves_doubt(column.all, @zone, id, column.cell)
    }
  }
}

// The atlas has each of the patch's tiles that the search needs.
spec fn Search.is_ready_for(self, patch: Patch, atlas: Atlas) -> Bool {
  is_tile_or_larger(patch.square)
    and patch.is_measured_against(@zone)
    and (if @needs(patch, :terrain, atlas) { atlas.tile(:terrain, patch.square) is not none })
    and (if @needs(patch, :buildings, atlas) { atlas.tile(:buildings, patch.square) is not none })
}

spec fn Search.has_followed(self, earlier: Search, patch: Patch, atlas: Atlas) -> Bool {
  every column: Column {
    if column.all.extends(atlas) and patch.follows(column) {
      @keeps_up(earlier, column) and if patch.square.has(column.cell) { @has_seen(column) }
    }
  }
}

// The same, for the rows south of `north`, and the cells of that row that are west of `east`.
spec fn Search.has_followed_up_to(
  self,
  earlier: Search,
  patch: Patch,
  atlas: Atlas,
  east: Int,
  north: Int,
) -> Bool {
  @depth() >= earlier.depth() and every column: Column {
    if column.all.extends(atlas) and patch.follows(column) {
      cell = column.cell
      is_done = cell.north < north or (cell.north == north and cell.east < east)
      @keeps_up(earlier, column) and if patch.square.has(cell) and is_done { @has_seen(column) }
    }
  }
}

// For a search that has already found this depth, the surface is as good as all the tiles. Wherever
// it leaves a doubt, the fine tile that would be blamed gave no height.
spec fn Surface.stands_for(self, column: Column, square: Square, floor: Floor, depth: Int) -> Bool {
  best = column.surface(tiles.fine_scale)
  best.least_depth(floor) <= max(depth, @least_depth(floor))
    and best.greatest_depth(floor) == @greatest_depth(floor)
    and if @greatest_depth(floor) > @least_depth(floor) {
      Gap { cell: column.cell, tile: TileId { layer: @lacking_layer(), square } }.is_in(column.all)
    }
}

proof fn bounds_hold_the_lowest(scale: Int) {
  require scale >= tiles.fine_scale
  claim every column: Column { column.surface(scale).allows(column.all.lowest(column.cell)) } by {
    atlas.detail_narrows(column.all, :terrain, column.cell, tiles.fine_scale, scale)
    atlas.detail_narrows(column.all, :buildings, column.cell, tiles.fine_scale, scale)
  }
}

// A tile that was fetched says what the server's does, and one under a level tile could only agree.
proof fn layer_is_known(column: Column, held: Atlas, layer: Layer, square: Square) {
  require column.all.extends(held), is_tile_or_larger(square), square.has(column.cell)

  spec above = column.all.range_at(layer, column.cell, square.scale + 1)
  spec here = column.all.range_at(layer, column.cell, square.scale)
  claim here.is_within(above)
  claim (held.tile(layer, square)?.range_at(column.cell) else above).is_within(above)
  claim if held.tile(layer, square) is not none
      or above.is_exact()
      or square.scale > tiles.coarsest_scale {
    here == (held.tile(layer, square)?.range_at(column.cell) else above)
  }

  atlas.detail_narrows(column.all, layer, column.cell, square.scale, square.scale + 1)
  if square.scale <= tiles.coarsest_scale { grid.one_square_holds(column.cell, square) }
}

proof fn coarse_tiles_suffice(search: Search, patch: Patch, held: Atlas, surface: Surface) {
  require search.is_ready_for(patch, held), patch.square.scale > tiles.fine_scale
  require surface.terrain
    == (held.tile(:terrain, patch.square)?.bounds() else patch.surface.terrain)
  require surface.buildings
    == (held.tile(:buildings, patch.square)?.bounds() else patch.surface.buildings)
  claim every column: Column {
    if column.all.extends(held) and patch.follows(column) and patch.square.has(column.cell) {
      surface == column.surface(patch.square.scale)
    }
  } by {
    layer_is_known(column, held, :terrain, patch.square)
    layer_is_known(column, held, :buildings, patch.square)
  }
}

proof fn fine_tiles_suffice(
  search: Search,
  patch: Patch,
  held: Atlas,
  cell: Cell,
  surface: Surface,
  floor: Floor,
) {
  require search.is_ready_for(patch, held), patch.square.scale == tiles.fine_scale
  require patch.square.has(cell), search.zone.floor_at(cell) == floor
  require surface.terrain
    == (held.tile(:terrain, patch.square)?.range_at(cell) else patch.surface.terrain)
  require surface.buildings
    == (held.tile(:buildings, patch.square)?.range_at(cell) else patch.surface.buildings)
  claim every column: Column {
    if column.all.extends(held) and patch.follows(column) and column.cell == cell {
      surface.stands_for(column, patch.square, floor, search.depth())
    }
  } by {
    zone.floor_bounds_its_cells(search.zone, patch.square, cell)
    layer_is_known(column, held, :terrain, patch.square)
    layer_is_known(column, held, :buildings, patch.square)
  }
}

proof fn cells_add_nothing(search: Search, patch: Patch, held: Atlas) {
  require search.is_ready_for(patch, held), patch.square.scale == tiles.fine_scale
  require not search.may_learn_from_cells(patch, held)
  claim every spot: Spot {
    if patch.square.has(spot.cell) and patch.allows(spot) { search.covers(spot) }
  } by {
    if patch.square.has(spot.cell) {
      zone.floor_bounds_its_cells(search.zone, patch.square, spot.cell)
    }
  }

  claim every column: Column {
    if column.all.extends(held) and patch.follows(column) and patch.square.has(column.cell) {
      search.has_seen(column)
    }
  } by {
    if patch.square.has(column.cell) and search.zone.floor_at(column.cell) is some(floor) {
      fine_tiles_suffice(search, patch, held, column.cell, patch.surface, floor)
    }
  }
}
