import ./cases { Case, random_case, read_everything }
import ./landscape { Block, Landscape, antenna }
import ./tiles { Tile }
import ./zone { Antenna, Criteria }

// Returns the finding, and the tiles that it took.
fn run(take search: Search, serve: fn(TileId) -> Tile) -> (Finding, List<TileId>) {
  var atlas = Atlas()
  loop {
    wanted = search.advance(atlas)
    if wanted.is_empty() { return (search.finding(), atlas.tiles.keys()) }
    atlas.load(wanted, ids => ids.map(serve))
  }
}

// ## Examples

// At the middle, this zone is 5 m in radius, and its floor is at 24.94 m.
fn two_kilometres() -> Zone {
  Zone(antenna(100, 100, 30), antenna(2100, 100, 30), 6.0, Criteria {})
}

fn house(west: Int, south: Int, height: Int?) -> Block {
  Block { layer: :buildings, west, south, width: 1, length: 1, height }
}

fn survey_of(blocks: [Block]) -> (Finding, List<TileId>) {
  land = Landscape { blocks: copy blocks }
  run(Search(two_kilometres()), id => land.tile(id))
}

fn fine_corners(ids: [TileId]) -> List<(grid.Metre, grid.Metre)> {
  ids.filter(id => id.square.scale == 6).map(id => (id.square.west, id.square.south)).sorted()
}

test "low country is settled by the coarsest tiles" {
  (finding, fetched) = survey_of([house(1100, 100, 2000)])
  expect finding == Finding { worst: none, gap: none, enough: 0 } and finding.verdict() == :clear
  expect fetched.map(id => id.square.scale) == [14, 14]
}

test "a roof may touch the zone, but not enter it" {
  expect survey_of([house(1100, 100, 2494)]).0.verdict() == :clear

  (finding, fetched) = survey_of([house(1100, 100, 2495)])
  cell = Cell { east: 1100, north: 100 }
  expect finding.worst == Obstruction { cell, terrain: 0, building: 2495, depth: 1 }
  expect finding.verdict() == :blocked and finding.enough == 1

  // The 128 m tile can't say which of its two quarters under the link has the roof.
  expect fine_corners(fetched) == [(1024, 64), (1088, 64)]
  expect fetched.all(id => id.layer == :buildings or id.square.scale == 14)
}

test "a tower beside the line of sight blocks it only if it's within the zone" {
  expect survey_of([house(1100, 104, 9000)]).0.verdict() == :blocked
  expect survey_of([house(1100, 106, 9000)]).0.verdict() == :clear
}

fn verdict_among(blocks: [Block], start: Antenna, end: Antenna, frequency: F64) -> Verdict {
  land = Landscape { blocks: copy blocks }
  run(Search(Zone(start, end, frequency, Criteria {})), id => land.tile(id)).0.verdict()
}

test "a steep link from the street to a tower is clear over open ground" {
  (distance, frequency) = each((5, 5.8), (10, 2.4), (20, 2.4), (50, 0.45))
  expect verdict_among([], antenna(0, 0, 3), antenna(distance, 0, 153), frequency) == :clear
}

test "the zone reaches past the antennas, and what stands in it there blocks the link" {
  // This zone's radius is 1.77 m at half its height, where the wall is 1.1 m from the beam.
  low = Antenna { east: 90, north: 50, altitude: 30_000 }
  high = Antenna { east: 290, north: 50, altitude: 40_000 }
  expect verdict_among([house(3, 0, 35_500)], low, high, 2.4) == :blocked

  // At 30 MHz, the zone goes on for 2.5 m behind an antenna.
  (west, east) = (antenna(0, 0, 150), antenna(1000, 0, 150))
  expect verdict_among([house(-3, 0, 30_000)], west, east, 0.03) == :blocked
  expect verdict_among([house(-4, 0, 30_000)], west, east, 0.03) == :clear
}

test "a building stands on the terrain" {
  hill = Block { layer: :terrain, west: 1000, south: 0, width: 200, length: 200, height: 2000 }
  expect survey_of([hill]).0.verdict() == :clear
  expect survey_of([hill, house(1100, 100, 1000)]).0.enough == 3000 - 2494
}

test "a small obstruction isn't looked at closely when a large one is elsewhere" {
  (finding, fetched) = survey_of([house(300, 100, 3000), house(1900, 100, 9000)])
  expect finding.worst?.cell == Cell { east: 1900, north: 100 }
  expect fine_corners(fetched) == [(1792, 64), (1856, 64)]
}

test "one unsurveyed cell under the zone leaves the link unknown, and one beside it doesn't" {
  (finding, _) = survey_of([house(1100, 100, none)])
  cell = Cell { east: 1100, north: 100 }
  expect finding.verdict() == :unknown and finding.enough is none
  expect finding.gap == Gap { cell, tile: TileId { layer: :buildings, square: cell.square(6) } }
  expect survey_of([house(1100, 120, none)]).0.verdict() == :clear
}

test "where a layer has no data, the other's fine tiles are fetched only if they could block" {
  (present, absent) = each((Layer.terrain, Layer.buildings), (Layer.buildings, Layer.terrain))
  bump = Block { ..house(1100, 100, 500), layer: present }
  land = Landscape { blocks: [bump] }
  (finding, fetched) = run(Search(two_kilometres()), id => {
    if id.layer == absent { :missing(:not_on_server) } else { land.tile(id) }
  })

  expect finding.verdict() == :unknown and finding.gap?.tile.layer == absent
  expect fine_corners(fetched.filter(id => id.layer == present)).is_empty()
}

test "with no tiles at all, nothing is clear, however high it is" {
  high = Zone(antenna(0, 0, 11_000), antenna(500, 0, 11_000), 6.0, Criteria {})
  expect run(Search(high), _ => :missing(:not_on_server)).0.verdict() == :unknown
}

test "a rough search fetches no fine tile on a mountain that coarse tiles show" {
  mountain = Block {
    layer: :terrain,
    west: 700,
    south: -500,
    width: 900,
    length: 900,
    height: 9000,
  }

  summit = Block { ..mountain, west: 1100, south: 120, width: 1, length: 1, height: 9500 }
  land = Landscape { blocks: [mountain, summit] }
  (finding, fetched) = run(Search(two_kilometres(), :rough), id => land.tile(id))
  expect finding.worst?.depth == 9000 - 2494 and finding.enough == 9500 - 2494
  expect finding.gap is none and fine_corners(fetched).is_empty()
}

// Ten hills lie along the link, and nobody has surveyed the buildings.
fn survey_of_hills(precision: Precision, heights: [Int]) -> (Finding, List<TileId>) {
  land = Landscape {
    blocks: List.filled_by(10, at => {
      Block { ..house(200 + at * 192, 100, heights[at]), layer: :terrain }
    }),
  }

  run(Search(two_kilometres(), precision), id => {
    if id.layer == :buildings { :missing(:not_on_server) } else { land.tile(id) }
  })
}

test "a rough search stops once the link is blocked and its range can have no top" {
  (finding, fetched) = survey_of_hills(:rough, [4000, 0, 0, 0, 0, 0, 0, 0, 0, 9000])
  expect finding.verdict() == :blocked and finding.enough is none
  expect fine_corners(fetched).size <= 4 * patches_at_once
}

test "lesser hills aren't looked at closely, even with no data on buildings" {
  rising = List.filled_by(10, at => 4000 + at * 1000)
  (finding, fetched) = survey_of_hills(:exact, each(rising, rising.reversed()))
  expect finding.worst?.terrain == 13_000
  expect fine_corners(fetched.filter(id => id.layer == :terrain)).size <= 2 * patches_at_once
}

// ## Against reading every tile

test "skipping tiles gives the same answer as reading them all, even if some are lost" (seed: u64) {
  set_time_limit(120s)
  case = random_case(seed)
  (finding, fetched) = run(Search(case.zone()), id => case.tile(id))
  (least, greatest) =
    read_everything(case.zone(), id => case.tile(id)) else panic("an honest server's tiles agree")
  expect (finding.worst?.depth else 0) == least and finding.enough == greatest
  expect (finding.verdict() == :clear) == (greatest == 0)
  expect (finding.verdict() == :blocked) == (least > 0)
  expect (finding.gap is none) == (greatest == least)
  if finding.gap is some(gap) {
    expect fetched.has(gap.tile)
    expect case.tile(gap.tile).range_at(gap.cell) is none
  }
}

test "a rough search gives the same verdict, and a range around the exact height" (seed: u64) {
  set_time_limit(120s)
  case = random_case(seed)
  (exact, _) = run(Search(case.zone()), id => case.tile(id))
  (rough, _) = run(Search(case.zone(), :rough), id => case.tile(id))
  expect rough.verdict() == exact.verdict()
  expect (rough.worst?.depth else 0) <= (exact.worst?.depth else 0)
  expect (rough.enough is none) == (exact.enough is none)
  expect (rough.enough else 0) >= (exact.enough else 0)
}

test "the extra height clears the link, and a centimetre less doesn't" (seed: u64) {
  set_time_limit(120s)
  case = random_case(seed)
  extra = run(Search(case.zone()), id => case.tile(id)).0.enough else return
  expect run(Search(case.zone(extra)), id => case.tile(id)).0.verdict() == :clear
  if extra > 0 {
    expect run(Search(case.zone(extra - 1)), id => case.tile(id)).0.verdict() != :clear
  }
}

// What the nearest larger tile that isn't lost says of a square.
fn bounds_above(case: Case, layer: Layer, square: Square) -> Range {
  corner = Cell { east: square.west, north: square.south }
  for scale in square.scale + 1..15 {
    if case.tile(TileId { layer, square: corner.square(scale) }) is :coarse(range) { return range }
  }

  Range { low: layer.lowest, high: none }
}

test "a tile is fetched only if the larger ones leave its square in doubt" (seed: u64) {
  set_time_limit(120s)
  drawn = random_case(seed)
  case = Case { ..drawn, lost: each(0, max(drawn.lost, 3)) }
  link = case.zone()
  for id in run(Search(link, each(Precision.all)), id => case.tile(id)).1 {
    floor = link.floor_over(id.square) else panic("the zone misses this tile")
    highs = Layer.all.filter_map(layer => bounds_above(case, layer, id.square).high)
    expect highs.size < 2 or highs.sum() > floor
    expect not bounds_above(case, id.layer, id.square).is_exact()
  }
}

// A batch also has a few tiles that are fetched ahead of their turn, and those may go unused.
test "a search waits for fine terrain only where the worst obstruction could be" (seed: u64) {
  set_time_limit(120s)
  drawn = random_case(seed)
  hills = drawn.land.blocks.map(block => Block { ..block, layer: :terrain })
  case = Case { ..drawn, land: Landscape { blocks: hills }, lost: 0 }
  has_buildings = each(true, false)

  var search = Search(case.zone()), atlas = Atlas(), awaited = List<Square>()
  loop {
    wanted = search.advance(atlas)
    next = search.open.last() else break
    if next.square.scale == 6 and wanted.has(TileId { layer: :terrain, square: next.square }) {
      awaited.push(next.square)
    }

    atlas.load(wanted, ids => ids.map(id => {
      if id.layer == :terrain or has_buildings { case.tile(id) } else { :missing(:not_on_server) }
    }))
  }

  for square in awaited {
    high = bounds_above(case, :terrain, square).high else continue
    floor = case.zone().floor_over(square) else panic("the zone misses this tile")
    expect high - floor >= (search.finding().worst?.depth else 1)
  }
}

// Returns whether the larger tiles' lowest points block the link somewhere in a fine tile's square.
fn is_blocked_by_bounds(case: Case, square: Square) -> Bool {
  link = case.zone()
  low = Layer.all.sum(layer => Int(bounds_above(case, layer, square).low))
  any i in 0..4096 {
    link.floor_at(Cell { east: square.west + i % 64, north: square.south + i / 64 }) is some(floor)
      and low > floor
  }
}

fn expect_no_needless_detail(case: Case) {
  for id in run(Search(case.zone(), :rough), id => case.tile(id)).1 {
    is_limited = Layer.all.all(layer => bounds_above(case, layer, id.square).high is not none)
    if id.square.scale == 6 and is_limited { expect not is_blocked_by_bounds(case, id.square) }
  }
}

test "a rough search fetches no fine tile where coarse ones show the link blocked" (seed: u64) {
  set_time_limit(120s)
  expect_no_needless_detail(random_case(seed))
}

test "a rough search fetches no such tile ahead of its turn either" {
  expect_no_needless_detail(random_case(12_884_901_890))

  // The tower is looked at first, while the plateau is waiting just behind it.
  plateau = Block { layer: :terrain, west: 0, south: 0, width: 128, length: 128, height: 4000 }
  blocks: List<Block> = [plateau, house(100, 120, 900), house(200, 120, 9000)]
  (start, end) = (antenna(10, 20, 30), antenna(250, 20, 50))
  expect_no_needless_detail(Case {
    land: Landscape { blocks },
    start,
    end,
    frequency: 6.0,
    lost: 0,
  })
}

test "the random cases have every kind of answer" {
  set_time_limit(120s)
  var kinds = Set<(Verdict, Bool, Bool)>()
  for seed in 0..120 {
    case = random_case(u64(seed))
    (finding, _) = run(Search(case.zone()), id => case.tile(id))
    kinds.add((finding.verdict(), finding.gap is none, finding.enough is none))
  }

  expect kinds.size == 6  // clear, two kinds of unknown and three of blocked
}
