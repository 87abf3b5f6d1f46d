// Every tile that this run has asked for. One that didn't come is kept too, with the reason.
import ./tiles { Tile, TileId }

pub type Atlas { pub readonly tiles: Map<TileId, Tile> }

pub fn Atlas.new() -> Atlas { Atlas { tiles: Map() } }

// Adds the wanted tiles that aren't here yet. `fetch` returns a tile for each id, in order.
pub fn Atlas.load(edit self, wanted: [TileId], fetch: fn([TileId]) -> List<Tile>) {
  absent = Set.of(wanted.filter(id => not @tiles.has(id))).keys()
  for at, tile in take fetch(absent) { @tiles[absent[at]] = tile }
}
