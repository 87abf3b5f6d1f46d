// Every tile that this run has asked for. One that didn't come is kept too, with the reason.
import ./grid { Cell, Square }
import ./tiles { Layer, Tile, TileId }

pub type Atlas { pub readonly tiles: Map<TileId, Tile> }
  claim every id, tile in @tiles { id.is_valid() and tile.suits(id) }
  // No tile is ever forgotten.
  claim every method {
    every id, _ in old @tiles { @tiles.has(id) }
  }

pub fn Atlas.new() -> Atlas { Atlas { tiles: Map() } }

// What might really be at a cell. The claims speak of every spot that the tiles allow, so where
// data is missing they have to hold for any height at all.
pub data Spot { cell: Cell, terrain: Int, building: Int }

pub spec fn Spot.height(self, layer: Layer) -> Int {
  if layer is :terrain { @terrain } else { @building }
}

pub spec fn Spot.is_possible(self) -> Bool { @terrain >= Layer.terrain.lowest and @building >= 0 }

pub spec fn Atlas.allows(self, spot: Spot) -> Bool {
  spot.is_possible() and every id, tile in @tiles {
    if id.square.has(spot.cell) and tile.range_at(spot.cell) is some(range) {
      range.has(spot.height(id.layer))
    }
  }
}

pub fn Atlas.tile(self, layer: Layer, square: Square) -> read Tile? {
  @tiles.get(TileId { layer, square })
}

// Adds the wanted tiles that aren't here yet. `fetch` returns a tile for each id, in order.
pub fn Atlas.load(edit self, wanted: [TileId], fetch: fn([TileId]) -> List<Tile>) {
  proved require every id in wanted { id.is_valid() }

  // It asks once, and for no tile that it has or that it has already named. Then it has them all.
  claim ask.calls.size == 1
  claim before ask(ids, _) {
    every id in ids {
      not (old @tiles).has(id) and ids.count_of(id) == 1 and wanted.has(id)
    }
  }

  claim every id in wanted { @tiles.has(id) }
  claim every id, tile in old @tiles { @tiles.get(id) == tile }
  claim every spot: Spot {
    if @allows(spot) { (old self).allows(spot) }
  }

  absent = Set.of(wanted.filter(id => not @tiles.has(id))).keys()
  for at, tile in take ask(absent, fetch) {
    invariant every id in absent[..at] { @tiles.has(id) }

    @tiles[absent[at]] = tile
  }
}

fn ask(ids: [TileId], fetch: fn([TileId]) -> List<Tile>) -> List<Tile> {
  claim result.size == ids.size and every at, tile in result { tile.suits(ids[at]) }

  answers = fetch(ids)
  if answers.size != ids.size { panic("fetch returns a tile for each id") }
  answers
}

// Marks a coarse tile as missing if a smaller tile inside it goes beyond its bounds, as happens
// when a server's coarse tiles are out of date. Returns whether there were any.
pub fn Atlas.discard_contradicted(edit self) -> Bool {
  claim result or identical(self, old self)

  contradicted = @contradicted()
  for id in contradicted { @tiles[id] = :missing(:contradicted) }
  not contradicted.is_empty()
}

fn Atlas.contradicted(self) -> Set<TileId> {
  claim every id in result { @tiles.has(id) }

  var found = Set<TileId>()
  for id, tile in @tiles {
    extent = tile.extent() else continue
    corner = Cell { east: id.square.west, north: id.square.south }
    for scale in id.square.scale + 1..=tiles.coarsest_scale {
      square = corner.square(scale)
      bounds = @tile(id.layer, square)?.bounds() else continue
      if not bounds.covers(extent) { found.add(TileId { layer: id.layer, square }) }
    }
  }

  found
}
