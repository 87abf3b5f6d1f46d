// What a search knows, part of the way through, of any spot that the tiles allow.
part of search

spec fn Surface.allows(self, spot: Spot) -> Bool {
  @terrain.has(spot.terrain) and @buildings.has(spot.building)
}

spec fn Patch.allows(self, spot: Spot) -> Bool {
  if @square.has(spot.cell) { @surface.allows(spot) }
}

spec fn Patch.is_measured_against(self, zone: Zone) -> Bool {
  zone.floor_over(@square) == @floor and @greatest_depth == @surface.greatest_depth(@floor)
}

spec fn is_tile_or_larger(square: Square) -> Bool {
  square.is_aligned() and square.scale >= tiles.fine_scale
}

spec fn bounds_cell(zone: Zone, square: Square, cell: Cell) -> Bool {
  if zone.floor_at(cell) is some(floor) {
    zone.floor_over(square) is some(lower) and lower <= floor
  }
}

// Nothing that the search has recorded is false of the spot.
spec fn Search.agrees_with(self, spot: Spot) -> Bool {
  (every patch in @open { patch.allows(spot) })
    and if @worst is some(worst) and worst.cell == spot.cell { reaches(@zone, spot, worst.depth) }
}

// The spot is under a depth that the search has recorded, or is still to be looked at.
spec fn Search.covers(self, spot: Spot) -> Bool {
  depth = max(@worst?.depth else 0, max(@gap_depth, @skipped_depth))
  depth == unlimited
    or stays_within(@zone, spot, depth)
    or any patch in @open { patch.square.has(spot.cell) }
}

pub spec fn Search.accounts_for(self, spot: Spot) -> Bool { @agrees_with(spot) and @covers(spot) }

spec fn Search.keeps(self, earlier: Search, spot: Spot) -> Bool {
  (if earlier.agrees_with(spot) { @agrees_with(spot) })
    and if earlier.covers(spot) { @covers(spot) }
}

spec fn Search.has_read(self, earlier: Search, patch: Patch, atlas: Atlas) -> Bool {
  every spot: Spot {
    if atlas.allows(spot) and patch.allows(spot) {
      @keeps(earlier, spot) and if patch.square.has(spot.cell) { @covers(spot) }
    }
  }
}

// The same, for the rows south of `north`, and the cells of that row that are west of `east`.
spec fn Search.has_read_up_to(
  self,
  earlier: Search,
  patch: Patch,
  atlas: Atlas,
  east: Int,
  north: Int,
) -> Bool {
  every spot: Spot {
    if atlas.allows(spot) and patch.allows(spot) {
      is_done = spot.cell.north < north or (spot.cell.north == north and spot.cell.east < east)
      @keeps(earlier, spot) and if patch.square.has(spot.cell) and is_done { @covers(spot) }
    }
  }
}

proof fn floor_bounds_every_cell(link: Zone, square: Square) {
  claim every cell: Cell {
    if square.has(cell) { bounds_cell(link, square, cell) }
  } by {
    zone.floor_bounds_its_cells(link, square, cell)
  }
}
