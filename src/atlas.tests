type Column = Int where 0 <= it <= 5

fn id_at(column: Int) -> TileId {
  TileId { layer: :terrain, square: Square { west: column * 128, south: 0, scale: 7 } }
}

fn tile_for(id: TileId) -> Tile {
  if id.square.west == 0 { return :missing(:not_on_server) }
  :coarse(tiles.Range { low: i32(id.square.west), high: 1000 })
}

test "each wanted tile is fetched once, and kept under its own id" (rounds: List<List<Column>>) {
  var atlas = Atlas(), fetched = List<TileId>()
  for columns in rounds {
    wanted = columns.map(column => id_at(column))
    atlas.load(wanted, ids => {
      fetched.extend(ids)
      ids.map(tile_for)
    })

    expect wanted.all(id => fetched.count(each => each == id) == 1)
    expect wanted.all(id => atlas.tiles.get(id) == tile_for(id))
  }

  expect fetched.size == atlas.tiles.size
}
