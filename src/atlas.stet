// Every tile that this run has asked for. One that didn't come is kept too, with the reason.
part proofs/atlas

import ./grid { Cell, Square }
import ./tiles { Layer, Range, Tile, TileId }

pub type Atlas { pub readonly tiles: Map<TileId, Tile> }
  claim every id, tile in @tiles { id.is_valid() and tile.suits(id) }
  // No tile is ever forgotten.
  claim every method {
    every id, _ in old @tiles { @tiles.has(id) }
  }

pub fn Atlas.new() -> Atlas { Atlas { tiles: Map() } }

// What might really be at a cell. The claims speak of every spot that the tiles allow, so where
// data is missing they have to hold for any height at all.
pub data Spot { cell: Cell, terrain: Int, building: Int }

pub spec fn Spot.height(self, layer: Layer) -> Int {
  if layer is :terrain { @terrain } else { @building }
}

pub spec fn Spot.is_possible(self) -> Bool { @terrain >= Layer.terrain.lowest and @building >= 0 }

pub spec fn Atlas.allows(self, spot: Spot) -> Bool {
  spot.is_possible() and every id, tile in @tiles {
    if id.square.has(spot.cell) and tile.range_at(spot.cell) is some(range) {
      range.has(spot.height(id.layer))
    }
  }
}

// At this cell, the first tile goes beyond the bounds of the second, which is larger.
pub spec fn Atlas.contradicts(self, inner: TileId, outer: TileId, cell: Cell) -> Bool {
  inner.layer == outer.layer
    and inner.square.scale < outer.square.scale
    and inner.square.has(cell)
    and outer.square.has(cell)
    and @tiles.get(inner)?.range_at(cell) is some(range)
    and @tiles.get(outer)?.range_at(cell) is some(bounds)
    and not range.is_within(bounds)
}

pub spec fn Atlas.is_contradicted(self, outer: TileId) -> Bool {
  any inner: TileId {
    any cell: Cell { @contradicts(inner, outer, cell) }
  }
}

pub spec fn Atlas.is_consistent(self) -> Bool {
  every id: TileId { not @is_contradicted(id) }
}

// It has all of the other's tiles, and any more that it has don't contradict them or each other.
pub spec fn Atlas.extends(self, part: Atlas) -> Bool {
  @is_consistent() and every id, tile in part.tiles { @tiles.get(id) == tile }
}

// What the smallest tile that gives this cell a height says, of those of this scale and up.
pub spec fn Atlas.range_at(self, layer: Layer, cell: Cell, scale: Int) -> Range {
  require scale >= tiles.fine_scale
  claim layer.lowest <= result.low and if result.high is some(high) { result.low <= high }
  decreases max(tiles.coarsest_scale + 1 - scale, 0)

  if scale > tiles.coarsest_scale { return layer.unknown() }
  @tile(layer, cell.square(scale))?.range_at(cell) else @range_at(layer, cell, scale + 1)
}

// The least that could be at a cell, by its most detailed tiles.
pub spec fn Atlas.lowest(self, cell: Cell) -> Spot {
  Spot {
    cell,
    terrain: @range_at(:terrain, cell, tiles.fine_scale).low,
    building: @range_at(:buildings, cell, tiles.fine_scale).low,
  }
}

// The most that could be there.
pub spec fn Atlas.highest(self, cell: Cell) -> Spot {
  Spot {
    cell,
    terrain: @range_at(:terrain, cell, tiles.fine_scale).top(),
    building: @range_at(:buildings, cell, tiles.fine_scale).top(),
  }
}

// Tiles that don't contradict each other allow something at every cell, so a claim about all that
// they allow leaves no cell out.
pub proof fn extremes_are_allowed(atlas: Atlas, cell: Cell) {
  require atlas.is_consistent()
  claim atlas.allows(atlas.lowest(cell)) and atlas.allows(atlas.highest(cell))

  prove every id, tile in atlas.tiles {
    if id.square.has(cell) and tile.range_at(cell) is some(range) {
      atlas.range_at(id.layer, cell, tiles.fine_scale).is_within(range)
    }
  } by {
    grid.one_square_holds(cell, id.square)
    detail_narrows(atlas, id.layer, cell, tiles.fine_scale, id.square.scale)
  }
}

pub fn Atlas.tile(self, layer: Layer, square: Square) -> read Tile? {
  @tiles.get(TileId { layer, square })
}

// Chooses which of the wanted tiles to ask for now. A batch is as slow as its slowest tile, and one
// under a failure will likely fail too, so those wait until nothing else is wanted.
pub fn Atlas.next_batch(self, take wanted: List<TileId>) -> List<TileId> {
  claim every id in result { wanted.has(id) }
  claim result.is_empty() == wanted.is_empty()

  promising = wanted.filter(id => not @is_under_failure(id))
  if promising.is_empty() { wanted } else { promising }
}

// Returns whether the next larger tile was asked for, and the server failed to answer.
fn Atlas.is_under_failure(self, id: TileId) -> Bool {
  if id.square.scale >= tiles.coarsest_scale { return false }
  @tile(id.layer, id.square.corner().square(id.square.scale + 1)) is some(:missing(:failed(_)))
}

// Adds the wanted tiles that aren't here yet. `fetch` returns a tile for each id, in order.
pub fn Atlas.load(edit self, wanted: [TileId], fetch: fn([TileId]) -> List<Tile>) {
  proved require every id in wanted { id.is_valid() }

  // It asks once, and for no tile that it has or that it has already named. Then it has them all.
  claim ask.calls.size == 1
  claim before ask(ids, _) {
    every id in ids {
      not (old @tiles).has(id) and ids.count_of(id) == 1 and wanted.has(id)
    }
  }

  claim @has_all_asked_for()
  claim every id in wanted { @tiles.has(id) }
  claim every id, tile in old @tiles { @tiles.get(id) == tile }
  claim every spot: Spot {
    if @allows(spot) { (old self).allows(spot) }
  }

  absent = Set.of(wanted.filter(id => not @tiles.has(id))).keys()
  for at, tile in take ask(absent, fetch) {
    invariant every id in absent[..at] { @tiles.has(id) }

    @tiles[absent[at]] = tile
  }
}

pub spec fn was_asked_for(id: TileId) -> Bool {
  any ask(ids, _) returned _ { ids.has(id) }
}

pub spec fn Atlas.has_all_asked_for(self) -> Bool {
  every ask(ids, _) returned _ {
    every id in ids { @tiles.has(id) }
  }
}

// Only `load` calls this. It's public so that claims about a whole run can name it.
pub fn ask(ids: [TileId], fetch: fn([TileId]) -> List<Tile>) -> List<Tile> {
  claim result.size == ids.size and every at, tile in result { tile.suits(ids[at]) }

  answers = fetch(ids)
  if answers.size != ids.size { panic("fetch returns a tile for each id") }
  answers
}

// Marks a coarse tile as missing if a smaller tile inside it goes beyond its bounds, as happens
// when a server's coarse tiles are out of date. Returns whether there were any.
pub fn Atlas.discard_contradicted(edit self) -> Bool {
  claim result or identical(self, old self)
  claim @is_consistent()
  claim every id: TileId {
    if (old self).is_contradicted(id) {
      @tiles.get(id) is some(:missing(:contradicted))
    } else {
      @tiles.get(id) == (old @tiles).get(id)
    }
  }

  contradicted = @contradicted()
  for id in contradicted {
    invariant every other: TileId {
      if contradicted.has(other) and not _rest.has(other) {
        @tiles.get(other) is some(:missing(:contradicted))
      } else {
        @tiles.get(other) == (old @tiles).get(other)
      }
    }

    @tiles[id] = :missing(:contradicted)
  }

  not contradicted.is_empty()
}

fn Atlas.contradicted(self) -> Set<TileId> {
  claim every id: TileId { result.has(id) == @is_contradicted(id) }

  var found = Set<TileId>()
  for id, tile in @tiles {
    invariant every outer in found { @is_contradicted(outer) }
    invariant every inner: TileId {
      _rest.has(inner) or @has_found(found, inner, tiles.coarsest_scale + 1)
    }

    extent = tile.extent() else continue
    spec earlier = found
    for scale in id.square.scale + 1..tiles.coarsest_scale + 1 {
      invariant every outer in earlier { found.has(outer) }
      invariant every outer in found { @is_contradicted(outer) }
      invariant @has_found(found, id, scale)

      proof found_by_corner(id.square, scale)
      square = id.square.corner().square(scale)
      bounds = @tile(id.layer, square)?.bounds() else continue
      if not bounds.covers(extent) {
        proof is_contradicted_by_extent(self, id, tile, extent, scale)
        found.add(TileId { layer: id.layer, square })
      }
    }
  }

  found
}
