import ./grid
import ./landscape { Block, Landscape, antenna }
import ./zone { Criteria }

type Position = Int where -200 <= it <= 200
type Route { start_north: Position, end_north: Position, is_high: Bool }

fn Route.zone(self) -> Zone {
  altitude = if @is_high { 45 } else { 25 }
  start = antenna(-300, @start_north, altitude)
  Zone(start, antenna(300, @end_north, altitude), 6.0, Criteria {})
}

fn town() -> Landscape {
  Landscape {
    blocks: [
      Block { layer: :terrain, west: -100, south: -150, width: 170, length: 200, height: 1500 },
      Block { layer: :buildings, west: -10, south: -20, width: 20, length: 45, height: 1200 },
      Block { layer: :buildings, west: 150, south: 90, width: 9, length: 60, height: none },
    ],
  }
}

test "links share tiles, and each gets the answer that it would get alone" (routes: List<Route>) {
  land = town()
  zones = routes.map(route => route.zone())
  var atlas = Atlas(), fetched = Set<TileId>()
  findings = survey(zones, :exact, edit atlas, ids => {
    for id in ids { expect fetched.add(id) }
    ids.map(id => land.tile(id))
  })

  expect findings.size == zones.size
  for at, zone in zones {
    var own = Atlas()
    expect survey([zone], :exact, edit own, ids => ids.map(id => land.tile(id))) == [findings[at]]
  }
}

// The largest building tiles date from before a tower was built, and the others show it.
fn stale_tile(id: TileId) -> Tile {
  house = Block { layer: :buildings, west: 500, south: 100, width: 9, length: 9, height: 3000 }
  tower = Block { layer: :buildings, west: 500, south: 900, width: 9, length: 9, height: 9000 }
  blocks: List<Block> = if id.square.scale >= 12 { [house] } else { [house, tower] }
  Landscape { blocks }.tile(id)
}

test "a coarse tile that one link shows to be wrong clears no other link" {
  past_house = Zone(antenna(100, 104, 20), antenna(900, 104, 20), 6.0, Criteria {})
  past_tower = Zone(antenna(100, 904, 50), antenna(900, 904, 50), 6.0, Criteria {})
  var atlas = Atlas(), fetched = Set<TileId>()
  findings = survey([past_tower, past_house], :exact, edit atlas, ids => {
    for id in ids { expect fetched.add(id) }
    ids.map(stale_tile)
  })

  expect findings.map(finding => finding.worst?.building else 0) == [9000, 3000]
  expect atlas.tiles.count((_, tile) => tile is :missing(:contradicted)) == 3
}

test "a fine tile that's above or below the coarse bounds overrules them" {
  wall = Block {
    layer: :terrain,
    west: 0,
    south: 0,
    width: 1024,
    length: 1024,
    height: each(500, 7000),
  }

  link = Zone(antenna(100, 100, 30), antenna(900, 100, 30), 6.0, Criteria {})
  var atlas = Atlas()
  findings = survey([link], :exact, edit atlas, ids => ids.map(id => {
    if id.layer == :terrain and id.square.scale > 6 {
      return :coarse(tiles.Range { low: 4000, high: 5000 })
    }

    Landscape { blocks: [wall] }.tile(id)
  }))

  expect findings[0].verdict() == if wall.height == 500 { :clear } else { :blocked }
  expect atlas.tile(:terrain, grid.Cell { east: 0, north: 0 }.square(14))
    is some(:missing(:contradicted))
}

// Each tower is too new for the tiles above some scale, and has a link through it. A link seems
// clear until the link before it has zoomed in far enough to come across its tower.
test "a search that starts again may find more tiles to be wrong" {
  tower = Block { layer: :buildings, west: 100, south: 100, width: 9, length: 9, height: 3000 }
  towers = [
    (14, tower),
    (12, Block { ..tower, south: 2200, height: 5000 }),
    (11, Block { ..tower, south: 2800, height: 7000 }),
    (9, Block { ..tower, south: 2950, height: 9000 }),
  ]
  zones = towers.map(((_, block)) => {
    altitude = (block.height else 0) / 100 - 10
    (from, to) = (antenna(10, block.south, altitude), antenna(200, block.south, altitude))
    Zone(from, to, 6.0, Criteria {})
  })

  var atlas = Atlas()
  findings = survey(zones, each(Precision.all), edit atlas, ids => ids.map(id => {
    shown = towers.filter(((scale, _)) => id.square.scale <= scale).map(((_, block)) => block)
    Landscape { blocks: shown }.tile(id)
  }))

  expect findings.map(finding => finding.worst?.building else 0) == [3000, 5000, 7000, 9000]
}
