// The search for a link's worst obstruction. It starts from the whole map, and always zooms in on
// the square that could reach furthest into the zone. It drops a square that can't reach the zone,
// or can't beat an obstruction that was already found.
//
// A search fetches nothing itself. It pauses and names the tiles that it needs.
part proofs/search, proofs/skipping

import ./atlas { Atlas, Spot }
import ./grid { Cell, Square }
import ./tiles { Layer, Range, TileId }
import ./zone { Floor, Zone }

// Something that certainly reaches `depth` above the zone's floor, so that both masts have to rise
// by at least that much. Where a height isn't known exactly, it's the least that it could be.
pub data Obstruction { cell: Cell, terrain: Int, building: Int, depth: Int }

// A doubtful cell, and the fine tile that should have given its height.
pub data Gap { cell: Cell, tile: TileId }

pub data Finding {
  worst: Obstruction?,
  // A place where missing data could hide something worse.
  gap: Gap?,
  // Raising both masts by this much certainly clears the link. It's none if no height is sure to.
  enough: Int?,
}

pub type Verdict = clear | blocked | unknown

pub fn Finding.verdict(self) -> Verdict {
  if @worst is not none { :blocked } else if @enough == 0 { :clear } else { :unknown }
}

// The spot reaches no further into the zone than `enough`, and if it's where the obstruction is, at
// least as far as that.
pub spec fn Finding.is_true_of(self, zone: Zone, spot: Spot) -> Bool {
  (if @enough is some(enough) { stays_within(zone, spot, enough) })
    and (if @worst is some(worst) and worst.cell == spot.cell { reaches(zone, spot, worst.depth) })
}

pub spec fn stays_within(zone: Zone, spot: Spot, depth: Int) -> Bool {
  if zone.floor_at(spot.cell) is some(floor) { spot.terrain + spot.building <= floor + depth }
}

pub spec fn reaches(zone: Zone, spot: Spot, depth: Int) -> Bool {
  zone.floor_at(spot.cell) is some(floor) and spot.terrain + spot.building >= floor + depth > floor
}

// The least and the greatest extra height are the same.
pub spec fn Finding.is_exact(self) -> Bool { @enough == (@worst?.depth else 0) }

// It answers all that was asked.
pub spec fn Finding.is_complete(self, precision: Precision) -> Bool {
  @verdict() is not :unknown and @enough is not none and if precision is :exact { @is_exact() }
}

// Reading all the tiles, and checking this cell against them, would add nothing to the finding.
pub spec fn Finding.misses_nothing_at(
  self,
  all: Atlas,
  zone: Zone,
  precision: Precision,
  cell: Cell,
) -> Bool {
  depth = @worst?.depth else 0
  is_finished = precision is :exact or @worst is none
  (if is_finished { stays_within(zone, all.lowest(cell), depth) })
    and if @gap is some(gap) and gap.cell == cell {
      gap.is_in(all) and not stays_within(zone, all.highest(cell), depth) and match @enough {
        some(enough) => if is_finished { reaches(zone, all.highest(cell), enough) }
        none => any layer in Layer.all { all.range_at(layer, cell, tiles.fine_scale).high is none }
      }
    }
}

// The fine tile was asked for, and gave the cell no height.
pub spec fn Gap.is_in(self, atlas: Atlas) -> Bool {
  @tile.square.scale == tiles.fine_scale
    and @tile.square.has(@cell)
    and atlas.tiles.get(@tile) is some(tile)
    and tile.range_at(@cell) is none
}

// The larger tiles over this cell let something in the tile's square reach the zone, and don't
// already give the height in the tile's layer.
pub spec fn leaves_doubt(all: Atlas, zone: Zone, id: TileId, cell: Cell) -> Bool {
  require id.is_valid()

  above = id.square.scale + 1
  top = all.range_at(:terrain, cell, above).top() + all.range_at(:buildings, cell, above).top()
  zone.floor_over(id.square) is some(floor)
    and top > floor
    and not all.range_at(id.layer, cell, above).is_exact()
}

// What's known of the heights in a square.
data Surface { terrain: Range, buildings: Range }

// The greatest depth of a place where nothing limits the heights.
const unlimited = Int.max_value()

fn Surface.range(self, layer: Layer) -> Range {
  match layer {
    :terrain => @terrain
    :buildings => @buildings
  }
}

fn Surface.least_depth(self, floor: Floor) -> Int { Int(@terrain.low) + @buildings.low - floor }

fn Surface.greatest_depth(self, floor: Floor) -> Int {
  terrain = @terrain.high else return unlimited
  buildings = @buildings.high else return unlimited
  Int(terrain) + buildings - floor
}

// Returns the layer to blame for a doubt about one cell.
fn Surface.lacking_layer(self) -> Layer {
  lacks_buildings = @terrain.is_exact() or (@terrain.high is not none and @buildings.high is none)
  if lacks_buildings { :buildings } else { :terrain }
}

// A doubtful square, with what the larger tiles say of it. Its own tiles haven't been read yet.
data Patch { square: Square, surface: Surface, floor: Floor, greatest_depth: Int }

// The patch with the greatest rank is read first. Of those with no limit on their buildings, that's
// the one whose terrain could reach furthest. Those where it can't reach at all are equal, so they
// are finished one at a time, and few are open at once.
fn Patch.rank(self) -> (Int, Int) {
  terrain = @surface.terrain.high else return (unlimited, unlimited)
  buildings = @surface.buildings.high else @surface.buildings.low
  (@greatest_depth, max(Int(terrain) + buildings - @floor, 0))
}

// It's a fine tile's square, and the larger tiles' lowest points could reach the zone in it.
fn Patch.may_block_by_bounds(self) -> Bool {
  @square.scale <= tiles.fine_scale and @surface.least_depth(@floor) > 0
}

// Asking for a few patches' tiles at once saves round trips, for a few tiles that go unused.
const patches_at_once = 4

// A rough search ends as soon as the link is shown to be blocked, with a range for the extra
// height.
pub type Precision = exact | rough

pub type Search {
  pub readonly zone: Zone,
  pub readonly precision: Precision,
  open: List<Patch> = [],  // by rank, with the next to read at the end
  worst: Obstruction? = none,
  gap: Gap? = none,
  gap_depth: Int = 0,      // the most that anything in a gap could reach
  skipped_depth: Int = 0,  // the same, for the patches that were left unread
}
  claim every patch in @open { patch.is_measured_against(@zone) }
  claim every patch in @open { is_tile_or_larger(patch.square) }
  claim if @worst is some(worst) { 0 < worst.depth <= 1 << 62 }
  claim @gap_depth == 0 or @gap is not none
  claim @skipped_depth < unlimited or @gap_depth == unlimited
  claim if @precision is :exact or @worst is none { @skipped_depth <= (@worst?.depth else 0) }
  claim every method { @zone == old @zone and @precision == old @precision }

pub fn Search.new(zone: Zone, precision: Precision = :exact) -> Search {
  claim result.zone == zone and result.precision == precision
  claim every spot: Spot {
    if spot.is_possible() { result.accounts_for(spot) }
  }

  claim every column: Column { result.follows(column) }

  var search = Search { zone, precision }
  unknown = Surface { terrain: Layer.terrain.unknown(), buildings: Layer.buildings.unknown() }
  search.add_if_doubtful(grid.whole_map, unknown)
  search
}

// Goes as far as the atlas allows, and returns the tiles to add to it before the next call. If
// there are none, the search is over.
pub fn Search.advance(edit self, atlas: Atlas) -> List<TileId> {
  claim every id in result { id.is_valid() }
  claim every id in result { @has_reason_for(id) }

  // Once a rough search knows that the link is blocked, it asks for more only to give its range a
  // top: while it has none, and no hole has shown that there can be none.
  claim if @precision is :rough and @worst is not none and not result.is_empty() {
    @gap_depth != unlimited and any patch in @open { patch.greatest_depth == unlimited }
  }

  claim every spot: Spot {
    if atlas.allows(spot) and (old self).accounts_for(spot) { @accounts_for(spot) }
  }

  claim every column: Column {
    if column.all.extends(atlas) and (old self).follows(column) { @follows(column) }
  }

  loop {
    patch = copy @open.last() else return []
    if @precision is :rough and @worst is none { @try_coarse_bounds(patch) }
    if not @is_worth_reading(patch) {
      @skip(patch)
    } else if @tiles_to_fetch(patch, atlas).is_empty() {
      _ = @open.pop()
      @read(patch, atlas)
    } else {
      return @wanted(patch, atlas)
    }
  }
}

pub fn Search.finding(self) -> Finding {
  require @open.is_empty()
  claim every spot: Spot {
    if @accounts_for(spot) { result.is_true_of(@zone, spot) }
  }

  claim every column: Column {
    if @follows(column) {
      result.misses_nothing_at(column.all, @zone, @precision, column.cell)
    }
  }

  claim if result.gap is none { result.is_complete(@precision) }

  enough = max(@depth(), max(@gap_depth, @skipped_depth))
  Finding {
    worst: @worst,
    gap: if @gap_depth > @depth() { @gap } else { none },
    enough: if enough == unlimited { none } else { enough },
  }
}

// The depth of the worst obstruction so far.
fn Search.depth(self) -> Int { @worst?.depth else 0 }

fn Search.is_worth_reading(self, patch: Patch) -> Bool {
  if @precision is :rough and @worst is not none {
    return patch.greatest_depth == unlimited and @gap_depth != unlimited
  }

  patch.greatest_depth > @depth()
}

fn Search.skip(edit self, patch: Patch) {
  proved require @open.last() == patch and not @is_worth_reading(patch)
  claim every spot: Spot {
    if (old self).accounts_for(spot) { @accounts_for(spot) }
  }

  claim every column: Column {
    if (old self).follows(column) { @follows(column) }
  }

  proof floor_bounds_every_cell(@zone, patch.square)
  proof bounds_hold_the_lowest(patch.square.scale + 1)

  _ = @open.pop()
  @skipped_depth = max(@skipped_depth, patch.greatest_depth)
}

// Sees whether the coarse tiles' lowest points block the link, before a fine tile is fetched.
fn Search.try_coarse_bounds(edit self, patch: Patch) {
  claim @open == old @open
  claim every spot: Spot {
    if patch.allows(spot) { @keeps(old self, spot) }
  }

  claim every column: Column { @keeps_up(old self, column) }

  square = patch.square
  if not patch.may_block_by_bounds() { return }
  for north in square.south..square.south + square.side() {
    for east in square.west..square.west + square.side() {
      cell = Cell { east, north }
      if @zone.floor_at(cell) is some(floor) { @note_obstruction(cell, patch.surface, floor) }
    }
  }
}

fn Search.wanted(self, next: Patch, atlas: Atlas) -> List<TileId> {
  proved require @is_worth_reading(next)
  claim every id in result { id.is_valid() }
  claim every id in result { @has_reason_for(id) }

  @open.last_items(patches_at_once)
    .filter(patch => patch == next or @is_worth_fetching_early(patch))
    .flat_map(patch => @tiles_to_fetch(patch, atlas))
}

// If the coarse bounds may settle a rough search, the fine tile waits until they've been tried.
fn Search.is_worth_fetching_early(self, patch: Patch) -> Bool {
  may_settle = @precision is :rough and @worst is none and patch.may_block_by_bounds()
  @is_worth_reading(patch) and not may_settle
}

fn Search.tiles_to_fetch(self, patch: Patch, atlas: Atlas) -> List<TileId> {
  claim every id in result { id.square == patch.square and @needs(patch, id.layer, atlas) }

  Layer.all
    .filter(layer => @needs(patch, layer, atlas) and atlas.tile(layer, patch.square) is none)
    .map(layer => TileId { layer, square: patch.square })
}

// Returns whether this layer's tile for the patch could change the finding.
fn Search.needs(self, patch: Patch, layer: Layer, atlas: Atlas) -> Bool {
  own = patch.surface.range(layer)
  other = patch.surface.range(layer.other())

  // A layer that's level, as where there are no buildings, has no more detail to give.
  if patch.square.scale > tiles.coarsest_scale or own.is_exact() { return false }
  if patch.square.scale > tiles.fine_scale or other.high is not none { return true }

  // Nothing is known of the other layer. Unless its fine tile comes, this layer can't clear the
  // patch, and matters only if it could block the link by itself.
  high = own.high else return true
  Int(high) + other.low - patch.floor > @depth()
    or atlas.tile(layer.other(), patch.square) is some(:fine(_))
}

fn Search.add_if_doubtful(edit self, square: Square, surface: Surface) {
  proved require is_tile_or_larger(square)
  claim every spot: Spot {
    if not square.has(spot.cell) or surface.allows(spot) {
      @keeps(old self, spot) and if square.has(spot.cell) { @covers(spot) }
    }
  }

  claim every column: Column {
    if not square.has(column.cell) or surface == column.surface(square.scale + 1) {
      @keeps_up(old self, column) and if square.has(column.cell) { @has_seen(column) }
    }
  }

  proof floor_bounds_every_cell(@zone, square)
  proof bounds_hold_the_lowest(square.scale + 1)
  floor = @zone.floor_over(square) else return
  greatest_depth = surface.greatest_depth(floor)
  if greatest_depth <= @depth() { return }

  patch = Patch { square, surface, floor, greatest_depth }
  at = @open.partition_point(other => other.rank() <= patch.rank())
  @open.insert(at, patch)
}

// Where a tile is missing, the larger tiles' bounds still hold, and smaller tiles may be there.
fn Search.read(edit self, patch: Patch, atlas: Atlas) {
  proved require @is_ready_for(patch, atlas)
  claim @has_read(old self, patch, atlas)
  claim @has_followed(old self, patch, atlas)

  square = patch.square
  if square.scale <= tiles.fine_scale {
    if @may_learn_from_cells(patch, atlas) { return @read_cells(patch, atlas) }
    proof cells_add_nothing(self, patch, atlas)
    return
  }

  surface = Surface {
    terrain: atlas.tile(:terrain, square)?.bounds() else patch.surface.terrain,
    buildings: atlas.tile(:buildings, square)?.bounds() else patch.surface.buildings,
  }

  proof coarse_tiles_suffice(self, patch, atlas, surface)
  for quarter in square.quarters() { @add_if_doubtful(quarter, surface) }
}

// With no fine tile, its cells have only the patch's bounds, which may be no worse than what's
// known.
fn Search.may_learn_from_cells(self, patch: Patch, atlas: Atlas) -> Bool {
  atlas.tile(:terrain, patch.square) is some(:fine(_))
    or atlas.tile(:buildings, patch.square) is some(:fine(_))
    or patch.surface.least_depth(patch.floor) > @depth()
    or patch.greatest_depth > max(@depth(), @gap_depth)
}

fn Search.read_cells(edit self, patch: Patch, atlas: Atlas) {
  proved require @is_ready_for(patch, atlas) and patch.square.scale == tiles.fine_scale
  claim @has_read(old self, patch, atlas)
  claim @has_followed(old self, patch, atlas)

  square = patch.square
  terrain = atlas.tile(:terrain, square)
  buildings = atlas.tile(:buildings, square)
  for north in square.south..square.south + square.side() {
    invariant @has_read_up_to(old self, patch, atlas, square.west, north)

    // The rows so far also agree with the tiles that were skipped.
    invariant @has_followed_up_to(old self, patch, atlas, square.west, north)

    for east in square.west..square.west + square.side() {
      invariant @has_read_up_to(old self, patch, atlas, east, north)
      invariant @has_followed_up_to(old self, patch, atlas, east, north)

      cell = Cell { east, north }
      floor = @zone.floor_at(cell) else continue
      surface = Surface {
        terrain: terrain?.range_at(cell) else patch.surface.terrain,
        buildings: buildings?.range_at(cell) else patch.surface.buildings,
      }

      proof fine_tiles_suffice(old self, patch, atlas, cell, surface, floor)
      @read_cell(square, cell, surface, floor)
    }
  }
}

fn Search.read_cell(edit self, square: Square, cell: Cell, surface: Surface, floor: Floor) {
  proved require @zone.floor_at(cell) == floor
  claim every spot: Spot {
    if spot.cell != cell or surface.allows(spot) {
      @keeps(old self, spot) and if spot.cell == cell { @covers(spot) }
    }
  }

  claim @depth() >= (old self).depth()
  claim every column: Column {
    if column.cell != cell or surface.stands_for(column, square, floor, (old self).depth()) {
      @keeps_up(old self, column) and if column.cell == cell { @has_seen(column) }
    }
  }

  @note_obstruction(cell, surface, floor)
  @note_gap(square, cell, surface, floor)
}

fn Search.note_obstruction(edit self, cell: Cell, surface: Surface, floor: Floor) {
  depth = surface.least_depth(floor)
  if depth <= @depth() { return }
  @worst = Obstruction {
    cell,
    terrain: surface.terrain.low,
    building: surface.buildings.low,
    depth,
  }
}

fn Search.note_gap(edit self, square: Square, cell: Cell, surface: Surface, floor: Floor) {
  depth = surface.greatest_depth(floor)
  if depth <= max(@depth(), @gap_depth) { return }

  @gap = Gap { cell, tile: TileId { layer: surface.lacking_layer(), square } }
  @gap_depth = depth
}
