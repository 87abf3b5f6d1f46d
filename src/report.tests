import ./landscape { antenna }
import ./tiles { Tile }
import ./zone { Criteria, Zone }

const cell = Cell { east: 1350, north: -1 }
const gap = Gap { cell, tile: TileId { layer: :terrain, square: cell.square(6) } }
const roof = Obstruction { cell, terrain: 1000, building: 2000, depth: 305 }

fn link(from: Str) -> Link {
  zone = Zone(antenna(100, 0, 30), antenna(2100, 0, 30), 5.8, Criteria {})
  Link { from, to: "B", frequency: 5.8, zone }
}

fn atlas_with(tile: Tile) -> Atlas {
  var atlas = Atlas()
  atlas.load([gap.tile], _ => [tile])
  atlas
}

fn words(finding: Finding) -> Text {
  describe(link("A"), finding, atlas_with(:missing(:not_on_server)))
}

test "a link takes one line, whatever its masts are called" {
  clear = Finding { worst: none, gap: none, enough: 0 }
  expect text([link("A"), link("x\ny")], [clear, clear], Atlas())
    == "A to B (2.00 km, 5.8 GHz): clear.\nx\u{fffd}y to B (2.00 km, 5.8 GHz): clear.\n"
}

test "a blocked link says where, by what, and how much higher to go" {
  expect words(Finding { worst: roof, gap: none, enough: 305 })
    == "blocked by a building at E1350 N-1, 1.25 km along. Raise both masts by 3.05 m."
  expect obstacle(Obstruction { ..roof, building: 305 }) == "a building"
  expect obstacle(Obstruction { ..roof, building: 304 }) == "terrain"
}

test "missing data is named, and makes the extra height a bound" {
  why = "No terrain data at E1350 N-1: tile 64/1344/-64 isn't on the server."
  expect words(Finding { worst: none, gap, enough: each(none, some(7)) }) == "unknown. {why}"
  expect words(Finding { worst: roof, gap, enough: none }).ends_with("by at least 3.05 m. {why}")
  expect words(Finding { worst: roof, gap, enough: 900 }).ends_with("by 3.05 to 9.00 m. {why}")
}

test "the summary counts links and tiles" {
  findings = [Finding { worst: roof, gap, enough: none }, Finding { worst: none, gap, enough: 1 }]
  expect summary(findings, atlas_with(:missing(:not_on_server)))
    == "0 clear, 1 blocked, 1 unknown. Tiles: 0 coarse, 1 fine, 1 of them missing or unusable."
}
