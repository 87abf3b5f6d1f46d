type Column = Int where 0 <= it <= 5

fn id_at(column: Int) -> TileId {
  TileId { layer: :terrain, square: Square { west: column * 128, south: 0, scale: 7 } }
}

fn tile_for(id: TileId) -> Tile {
  if id.square.west == 0 { return :missing(:not_on_server) }
  :coarse(tiles.Range { low: i32(id.square.west), high: 1000 })
}

test "each wanted tile is fetched once, and kept under its own id" (rounds: List<List<Column>>) {
  var atlas = Atlas(), fetched = List<TileId>()
  for columns in rounds {
    wanted = columns.map(column => id_at(column))
    atlas.load(wanted, ids => {
      fetched.extend(ids)
      ids.map(tile_for)
    })

    expect wanted.all(id => fetched.count(each => each == id) == 1)
    expect wanted.all(id => atlas.tiles.get(id) == tile_for(id))
  }

  expect fetched.size == atlas.tiles.size
}

// ## Contradictions

const corner = Cell { east: -64, north: 192 }

fn over_corner(scale: Int, layer: Layer = :terrain) -> TileId {
  TileId { layer, square: corner.square(scale) }
}

fn coarse(low: i32, high: i32) -> Tile { :coarse(tiles.Range { low, high }) }

// Its last cell is `last` high, and the others are `rest`.
fn fine(rest: i32?, last: i32?) -> Tile {
  :fine(tiles.Heights(List.filled_by(4096, i => if i == 4095 { last } else { rest })))
}

// Returns the tiles that are discarded, and checks that the others are left alone.
fn discards(held: [(TileId, Tile)]) -> List<TileId> {
  var atlas = Atlas()
  for (id, tile) in held { atlas.load([id], _ => [tile]) }

  had_any = atlas.discard_contradicted()
  changed = held.filter(((id, tile)) => atlas.tiles.get(id) != tile).map(((id, _)) => id)
  expect changed.all(id => atlas.tiles.get(id) is some(:missing(:contradicted)))
  expect had_any == not changed.is_empty()
  changed
}

test "a tile is compared with every larger one, to the centimetre" {
  small = each(6..14)
  large = over_corner(each(small + 1..15))
  (height, is_outside) = each((99, true), (100, false), (200, false), (201, true))
  inner = if small == 6 {
    fine(150, i32(height))
  } else {
    coarse(i32(min(height, 150)), i32(max(height, 150)))
  }

  found = discards([(large, coarse(100, 200)), (over_corner(small), inner)])
  expect found == if is_outside { [large] } else { [] }
}

test "a fine tile with holes contradicts by the heights that it has" {
  bounds = (over_corner(7), coarse(100, 200))
  expect discards([bounds, (over_corner(6), fine(none, each(99, 201)))]) == [over_corner(7)]
  expect discards([bounds, (over_corner(6), fine(each(99, 201), none))]) == [over_corner(7)]
  expect discards([bounds, (over_corner(6), fine(none, each(none, some(150))))]) == []
}

test "a tile that's discarded still counts against the larger ones" {
  held = [
    (over_corner(8), coarse(0, 300)),
    (over_corner(7), coarse(250, 400)),
    (over_corner(6), fine(100, 100)),
  ]
  expect discards(held) == [over_corner(8), over_corner(7)]
}

test "a tile contradicts nothing in the other layer, or beside it" {
  beside = TileId { layer: :terrain, square: Cell { east: 0, north: 192 }.square(9) }
  other = each(over_corner(9, :buildings), beside)
  expect discards([(other, coarse(0, 10)), (over_corner(6), fine(500, 500))]) == []
}
