// Every tile that this run has asked for. One that didn't come is kept too, with the reason.
import ./grid { Square }
import ./tiles { Layer, Tile, TileId }

pub type Atlas { pub readonly tiles: Map<TileId, Tile> }

pub fn Atlas.new() -> Atlas { Atlas { tiles: Map() } }

pub fn Atlas.tile(self, layer: Layer, square: Square) -> read Tile? {
  @tiles.get(TileId { layer, square })
}

pub fn Atlas.has_all(self, ids: [TileId]) -> Bool { ids.all(id => @tiles.has(id)) }

// Adds the wanted tiles that aren't here yet. `fetch` returns a tile for each id, in order.
pub fn Atlas.load(edit self, wanted: [TileId], fetch: fn([TileId]) -> List<Tile>) {
  absent = Set.of(wanted.filter(id => not @tiles.has(id))).keys()
  for at, tile in take fetch(absent) { @tiles[absent[at]] = tile }
}
