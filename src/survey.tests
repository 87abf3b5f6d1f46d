import ./landscape { Block, Landscape, antenna }
import ./zone { Criteria }

type Position = Int where -200 <= it <= 200
type Route { start_north: Position, end_north: Position, is_high: Bool }

fn Route.zone(self) -> Zone {
  altitude = if @is_high { 45 } else { 25 }
  start = antenna(-300, @start_north, altitude)
  Zone(start, antenna(300, @end_north, altitude), 6.0, Criteria {})
}

fn town() -> Landscape {
  Landscape {
    blocks: [
      Block { layer: :terrain, west: -100, south: -150, width: 170, length: 200, height: 1500 },
      Block { layer: :buildings, west: -10, south: -20, width: 20, length: 45, height: 1200 },
      Block { layer: :buildings, west: 150, south: 90, width: 9, length: 60, height: none },
    ],
  }
}

test "links share tiles, and each gets the answer that it would get alone" (routes: List<Route>) {
  land = town()
  zones = routes.map(route => route.zone())
  var atlas = Atlas(), fetched = Set<TileId>()
  findings = survey(zones, edit atlas, ids => {
    for id in ids { expect fetched.add(id) }
    ids.map(id => land.tile(id))
  })

  expect findings.size == zones.size
  for at, zone in zones {
    var own = Atlas()
    expect survey([zone], edit own, ids => ids.map(id => land.tile(id))) == [findings[at]]
  }
}
