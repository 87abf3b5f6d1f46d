import random
import ./cases { Case, is_outside, random_case, read_everything }
import ./grid { Cell, Square }
import ./landscape { Block, Landscape, antenna }
import ./tiles { Layer, Range }
import ./zone { Criteria }

type Position = Int where -200 <= it <= 200
type Route { start_north: Position, end_north: Position, is_high: Bool }

fn Route.zone(self) -> Zone {
  altitude = if @is_high { 45 } else { 25 }
  start = antenna(-300, @start_north, altitude)
  Zone(start, antenna(300, @end_north, altitude), 6.0, Criteria {})
}

fn town() -> Landscape {
  Landscape {
    blocks: [
      Block { layer: :terrain, west: -100, south: -150, width: 170, length: 200, height: 1500 },
      Block { layer: :buildings, west: -10, south: -20, width: 20, length: 45, height: 1200 },
      Block { layer: :buildings, west: 150, south: 90, width: 9, length: 60, height: none },
    ],
  }
}

test "links share tiles, and each gets the answer that it would get alone" (routes: List<Route>) {
  land = town()
  zones = routes.map(route => route.zone())
  var atlas = Atlas(), fetched = Set<TileId>()
  findings = survey(zones, :exact, edit atlas, ids => {
    for id in ids { expect fetched.add(id) }
    ids.map(id => land.tile(id))
  })

  expect findings.size == zones.size
  for at, zone in zones {
    var own = Atlas()
    expect survey([zone], :exact, edit own, ids => ids.map(id => land.tile(id))) == [findings[at]]
  }
}

fn is_failing(id: TileId, layer: Layer) -> Bool { id.layer == layer and id.square.west >= 16_384 }

// A batch with a tile that fails is slow, since it waits out that tile's timeouts and retries.
test "links elsewhere wait only for a failing region's largest tiles" (
  routes: List<Route>,
  seed: u64,
) {
  set_time_limit(120s)
  var rng = random.new(seed)
  stranded = List.filled_by(1 + rng.below(3), _ => {
    (east, north) = (16_384 * (2 + rng.below(3)) - rng.below(400), rng.below(400) - 200)
    Zone(antenna(east, north, 30), antenna(east + 200, north + 50, 30), 6.0, Criteria {})
  })

  land = town()
  failing = each(Layer.all)
  var atlas = Atlas(), has_waited = false
  _ = survey(stranded + routes.map(route => route.zone()), each(Precision.all), edit atlas, ids => {
    if ids.any(id => is_failing(id, failing) and id.square.scale < 14) { has_waited = true }
    if ids.any(id => id.square.west < 16_384) { expect not has_waited }
    ids.map(id => {
      if is_failing(id, failing) { return :missing(:failed("timed out")) }
      land.tile(id)
    })
  })
}

// These cross 2,500 fine squares between them, 200 times over. That's two billion cells.
fn many_long_links() -> List<Zone> {
  List.filled_by(
    200,
    at => Zone(antenna(0, 9, 900 + at), antenna(160_000, 9, 900), 80.0, Criteria {}),
  )
}

test "a large batch is soon done when both servers are down" {
  set_time_limit(30s)
  var atlas = Atlas()
  findings =
    survey(many_long_links(), :exact, edit atlas, ids => ids.map(_ => :missing(:failed("down"))))
  expect findings.all(finding => finding.verdict() == :unknown)
}

test "a large batch is soon done, whichever layer lacks data, and whatever the other has" {
  set_time_limit(30s)
  (absent, precision) = (each(Layer.all), each(Precision.all))
  high = each(i32(0), 1000)
  var atlas = Atlas()
  findings = survey(many_long_links(), precision, edit atlas, ids => ids.map(id => {
    if id.layer == absent { return :missing(:not_on_server) }
    if id.square.scale == 6 { return Landscape { blocks: [] }.tile(id) }
    :coarse(Range { low: 0, high })
  }))

  expect findings.all(finding => finding.verdict() == :unknown)
}

// The largest building tiles date from before a tower was built, and the others show it.
fn stale_tile(id: TileId) -> Tile {
  house = Block { layer: :buildings, west: 500, south: 100, width: 9, length: 9, height: 3000 }
  tower = Block { layer: :buildings, west: 500, south: 900, width: 9, length: 9, height: 9000 }
  blocks: List<Block> = if id.square.scale >= 12 { [house] } else { [house, tower] }
  Landscape { blocks }.tile(id)
}

test "a coarse tile that one link shows to be wrong clears no other link" {
  past_house = Zone(antenna(100, 104, 20), antenna(900, 104, 20), 6.0, Criteria {})
  past_tower = Zone(antenna(100, 904, 50), antenna(900, 904, 50), 6.0, Criteria {})
  var atlas = Atlas(), fetched = Set<TileId>()
  findings = survey([past_tower, past_house], :exact, edit atlas, ids => {
    for id in ids { expect fetched.add(id) }
    ids.map(stale_tile)
  })

  expect findings.map(finding => finding.worst?.building else 0) == [9000, 3000]
  expect atlas.tiles.count((_, tile) => tile is :missing(:contradicted)) == 3
}

test "a fine tile that's above or below the coarse bounds overrules them" {
  wall = Block {
    layer: :terrain,
    west: 0,
    south: 0,
    width: 1024,
    length: 1024,
    height: each(500, 7000),
  }

  link = Zone(antenna(100, 100, 30), antenna(900, 100, 30), 6.0, Criteria {})
  var atlas = Atlas()
  findings = survey([link], :exact, edit atlas, ids => ids.map(id => {
    if id.layer == :terrain and id.square.scale > 6 {
      return :coarse(Range { low: 4000, high: 5000 })
    }

    Landscape { blocks: [wall] }.tile(id)
  }))

  expect findings[0].verdict() == if wall.height == 500 { :clear } else { :blocked }
  expect atlas.tile(:terrain, Cell { east: 0, north: 0 }.square(14))
    is some(:missing(:contradicted))
}

// Each tower is too new for the tiles above some scale, and has a link through it. A link seems
// clear until the link before it has zoomed in far enough to come across its tower.
test "a search that starts again may find more tiles to be wrong" {
  tower = Block { layer: :buildings, west: 100, south: 100, width: 9, length: 9, height: 3000 }
  towers = [
    (14, tower),
    (12, Block { ..tower, south: 2200, height: 5000 }),
    (11, Block { ..tower, south: 2800, height: 7000 }),
    (9, Block { ..tower, south: 2950, height: 9000 }),
  ]
  zones = towers.map(((_, block)) => {
    altitude = (block.height else 0) / 100 - 10
    (from, to) = (antenna(10, block.south, altitude), antenna(200, block.south, altitude))
    Zone(from, to, 6.0, Criteria {})
  })

  var atlas = Atlas()
  findings = survey(zones, each(Precision.all), edit atlas, ids => ids.map(id => {
    shown = towers.filter(((scale, _)) => id.square.scale <= scale).map(((_, block)) => block)
    Landscape { blocks: shown }.tile(id)
  }))

  expect findings.map(finding => finding.worst?.building else 0) == [3000, 5000, 7000, 9000]
}

// ## Against reading every tile, with several links and tiles that are lost or out of date

// `stale` tenths of the coarse tiles were made before the last few blocks were there.
data Batch { case: Case, zones: List<Zone>, earlier: Landscape, stale: Int }

fn random_batch(seed: u64) -> Batch {
  var rng = random.new(seed)
  case = random_case(seed)
  blocks = case.land.blocks
  Batch {
    case,
    zones: List.filled_by(2 + rng.below(3), at => random_case(seed +% u64(at)).zone()),
    earlier: Landscape { blocks: copy blocks[..rng.below(blocks.size + 1)] },
    stale: if rng.below(4) == 0 { 0 } else { rng.below(8) },
  }
}

fn Batch.tile(self, id: TileId) -> Tile {
  square = id.square
  mixed = (square.west * 3 + square.south * 5) / square.side() + square.scale * 7 + Int(id.layer)
  is_stale = square.scale > 6 and mixed.floor_mod(10) < @stale
  if is_stale { @earlier.tile(id) } else { @case.tile(id) }
}

// Returns the findings, the tiles as they were sent, and the ones that were discarded.
fn Batch.run(self, precision: Precision) -> (List<Finding>, Map<TileId, Tile>, Set<TileId>) {
  var atlas = Atlas(), sent = Map<TileId, Tile>()
  findings = survey(@zones, precision, edit atlas, ids => ids.map(id => {
    tile = @tile(id)
    expect sent.put(id, tile) is none
    tile
  }))

  discarded = sent.keys().filter(id => atlas.tiles.get(id) != sent.get(id))
  expect discarded.all(id => atlas.tiles.get(id) is some(:missing(:contradicted)))
  (findings, sent, Set.of(discarded))
}

// Compares a tile with a larger one, a cell at a time.
fn contradicts(inner: TileId, tile: Tile, outer: TileId, bounds: Range) -> Bool {
  Square { west, south, scale } = inner.square
  if inner.layer != outer.layer or scale >= outer.square.scale { return false }
  any i in 0..if scale == 6 { 4096 } else { 1 } {
    cell = Cell { east: west + i % 64, north: south + i / 64 }
    outer.square.has(cell) and tile.range_at(cell) is some(range) and is_outside(range, bounds)
  }
}

test "a tile is discarded just if a smaller one that was fetched contradicts it" (seed: u64) {
  set_time_limit(120s)
  (_, sent, discarded) = random_batch(seed).run(each(Precision.all))
  for outer, tile in sent {
    is_wrong = tile is :coarse(bounds)
      and sent.any((inner, smaller) => contradicts(inner, smaller, outer, bounds))
    expect discarded.has(outer) == is_wrong
  }
}

fn Batch.read_only(self, link: Zone, is_used: fn(TileId) -> Bool) -> (Int, Int?)? {
  read_everything(link, id => if is_used(id) { @tile(id) } else { :missing(:not_on_server) })
}

test "every link gets the answer of reading all the tiles that weren't discarded" (seed: u64) {
  set_time_limit(120s)
  batch = random_batch(seed)
  precision = each(Precision.all)
  (findings, sent, discarded) = batch.run(precision)
  for at, finding in findings {
    link = batch.zones[at]

    // A tile that was skipped may contradict the others. Nothing could show that but reading it, so
    // such a link is held to the tiles that were fetched.
    (least, greatest) = batch.read_only(link, id => not discarded.has(id))
      else batch.read_only(link, id => sent.has(id) and not discarded.has(id))
      else panic("the run ended with tiles that contradict each other")

    expect (finding.verdict() == :clear) == (greatest == 0)
    expect (finding.verdict() == :blocked) == (least > 0)
    depth = finding.worst?.depth else 0
    if precision is :exact {
      expect depth == least and finding.enough == greatest
      expect (finding.gap is none) == (greatest == least)
    } else {
      expect depth <= least and (finding.enough is none) == (greatest is none)
      expect (finding.enough else 0) >= (greatest else 0)
    }
  }
}

test "the random batches have every verdict, with and without discards" {
  set_time_limit(120s)
  var kinds = Set<(search.Verdict, Bool)>()
  for seed in 0..20 {
    (findings, _, discarded) = random_batch(u64(seed)).run(:exact)
    for finding in findings { kinds.add((finding.verdict(), discarded.is_empty())) }
  }

  expect kinds.size == 6
}
