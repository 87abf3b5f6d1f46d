// The search for a link's worst obstruction. It starts from the whole map, and always zooms in on
// the square that could reach furthest into the zone. It drops a square that can't reach the zone,
// or can't beat an obstruction that was already found.
//
// A search fetches nothing itself. It pauses and names the tiles that it needs.
import ./atlas { Atlas }
import ./grid { Cell, Square }
import ./tiles { Layer, Range, TileId }
import ./zone { Zone }

// Something that certainly reaches `depth` above the zone's floor, so that both masts have to rise
// by at least that much. Where a height isn't known exactly, it's the least that it could be.
pub data Obstruction { cell: Cell, terrain: Int, building: Int, depth: Int }

// A doubtful cell, and the fine tile that should have given its height.
pub data Gap { cell: Cell, tile: TileId }

pub data Finding {
  worst: Obstruction?,
  // A place where missing data could hide something worse.
  gap: Gap?,
  // Raising both masts by this much certainly clears the link. It's none if no height is sure to.
  enough: Int?,
}

pub type Verdict = clear | blocked | unknown

pub fn Finding.verdict(self) -> Verdict {
  if @worst is not none { :blocked } else if @enough == 0 { :clear } else { :unknown }
}

// What's known of the heights in a square.
data Surface { terrain: Range, buildings: Range }

// The greatest depth of a place where nothing limits the heights.
const unlimited = Int.max_value()

fn Surface.range(self, layer: Layer) -> Range {
  match layer {
    :terrain => @terrain
    :buildings => @buildings
  }
}

fn Surface.least_depth(self, floor: Int) -> Int { @terrain.low + @buildings.low - floor }

fn Surface.greatest_depth(self, floor: Int) -> Int {
  terrain = @terrain.high else return unlimited
  buildings = @buildings.high else return unlimited
  terrain + buildings - floor
}

// A doubtful square, with what the larger tiles say of it. Its own tiles haven't been read yet.
data Patch { square: Square, surface: Surface, floor: Int, greatest_depth: Int }

// Asking for a few patches' tiles at once saves round trips, for a few tiles that go unused.
const patches_at_once = 4

// A rough search ends as soon as the link is shown to be blocked, with a range for the extra
// height.
pub type Precision = exact | rough

pub type Search {
  zone: Zone,
  precision: Precision,
  open: List<Patch> = [],  // sorted, with the next to read at the end
  worst: Obstruction? = none,
  gap: Gap? = none,
  gap_depth: Int = 0,      // the most that anything in a gap could reach
  skipped_depth: Int = 0,  // the same, for the patches that were left unread
}

pub fn Search.new(zone: Zone, precision: Precision = :exact) -> Search {
  var search = Search { zone, precision }
  unknown = Surface { terrain: Layer.terrain.unknown(), buildings: Layer.buildings.unknown() }
  search.add_if_doubtful(grid.whole_map, unknown)
  search
}

// Goes as far as the atlas allows, and returns the tiles to add to it before the next call. If
// there are none, the search is over.
pub fn Search.advance(edit self, atlas: Atlas) -> List<TileId> {
  loop {
    patch = copy @open.last() else return []
    if @precision is :rough and @worst is none { @try_coarse_bounds(patch) }
    if not @is_worth_reading(patch) {
      _ = @open.pop()
      @skipped_depth = max(@skipped_depth, patch.greatest_depth)
    } else if @tiles_to_fetch(patch, atlas).is_empty() {
      _ = @open.pop()
      @read(patch, atlas)
    } else {
      return @wanted(atlas)
    }
  }
}

pub fn Search.finding(self) -> Finding {
  require @open.is_empty()

  enough = max(@depth(), max(@gap_depth, @skipped_depth))
  Finding {
    worst: @worst,
    gap: if @gap_depth > @depth() { @gap } else { none },
    enough: if enough == unlimited { none } else { enough },
  }
}

// The depth of the worst obstruction so far.
fn Search.depth(self) -> Int { @worst?.depth else 0 }

fn Search.is_worth_reading(self, patch: Patch) -> Bool {
  if @precision is :rough and @worst is not none { return patch.greatest_depth == unlimited }
  patch.greatest_depth > @depth()
}

// Sees whether the coarse tiles' lowest points block the link, before a fine tile is fetched.
fn Search.try_coarse_bounds(edit self, patch: Patch) {
  square = patch.square
  if square.scale > tiles.fine_scale { return }
  for north in square.south..square.south + square.side() {
    for east in square.west..square.west + square.side() {
      cell = Cell { east, north }
      if @zone.floor_at(cell) is some(floor) { @note_obstruction(cell, patch.surface, floor) }
    }
  }
}

fn Search.wanted(self, atlas: Atlas) -> List<TileId> {
  @open.last_items(patches_at_once)
    .filter(patch => @is_worth_reading(patch))
    .flat_map(patch => @tiles_to_fetch(patch, atlas))
}

fn Search.tiles_to_fetch(self, patch: Patch, atlas: Atlas) -> List<TileId> {
  Layer.all
    .filter(layer => @needs(patch, layer, atlas) and atlas.tile(layer, patch.square) is none)
    .map(layer => TileId { layer, square: patch.square })
}

// Returns whether this layer's tile for the patch could change the finding.
fn Search.needs(self, patch: Patch, layer: Layer, atlas: Atlas) -> Bool {
  own = patch.surface.range(layer)
  other = patch.surface.range(layer.other())

  // A layer that's level, as where there are no buildings, has no more detail to give.
  if patch.square.scale > tiles.coarsest_scale or own.is_exact() { return false }
  if patch.square.scale > tiles.fine_scale or other.high is not none { return true }

  // Nothing is known of the other layer. Unless its fine tile comes, this layer can't clear the
  // patch, and matters only if it could block the link by itself.
  high = own.high else return true
  high + other.low - patch.floor > @depth()
    or atlas.tile(layer.other(), patch.square) is some(:fine(_))
}

fn Search.add_if_doubtful(edit self, square: Square, surface: Surface) {
  floor = @zone.floor_over(square) else return
  greatest_depth = surface.greatest_depth(floor)
  if greatest_depth <= @depth() { return }

  at = @open.partition_point(patch => patch.greatest_depth <= greatest_depth)
  @open.insert(at, Patch { square, surface, floor, greatest_depth })
}

// Where a tile is missing, the larger tiles' bounds still hold, and smaller tiles may be there.
fn Search.read(edit self, patch: Patch, atlas: Atlas) {
  square = patch.square
  if square.scale <= tiles.fine_scale { return @read_cells(patch, atlas) }

  surface = Surface {
    terrain: atlas.tile(:terrain, square)?.bounds() else patch.surface.terrain,
    buildings: atlas.tile(:buildings, square)?.bounds() else patch.surface.buildings,
  }

  for quarter in square.quarters() { @add_if_doubtful(quarter, surface) }
}

fn Search.read_cells(edit self, patch: Patch, atlas: Atlas) {
  square = patch.square
  terrain = atlas.tile(:terrain, square)
  buildings = atlas.tile(:buildings, square)
  for north in square.south..square.south + square.side() {
    for east in square.west..square.west + square.side() {
      cell = Cell { east, north }
      floor = @zone.floor_at(cell) else continue
      surface = Surface {
        terrain: terrain?.range_at(square, cell) else patch.surface.terrain,
        buildings: buildings?.range_at(square, cell) else patch.surface.buildings,
      }

      @note_obstruction(cell, surface, floor)
      @note_gap(square, cell, surface, floor)
    }
  }
}

fn Search.note_obstruction(edit self, cell: Cell, surface: Surface, floor: Int) {
  depth = surface.least_depth(floor)
  if depth <= @depth() { return }
  @worst = Obstruction {
    cell,
    terrain: surface.terrain.low,
    building: surface.buildings.low,
    depth,
  }
}

fn Search.note_gap(edit self, square: Square, cell: Cell, surface: Surface, floor: Int) {
  depth = surface.greatest_depth(floor)
  if depth <= max(@depth(), @gap_depth) { return }

  lacks_buildings = surface.terrain.is_exact()
    or (surface.terrain.high is not none and surface.buildings.high is none)
  layer: Layer = if lacks_buildings { :buildings } else { :terrain }
  @gap = Gap { cell, tile: TileId { layer, square } }
  @gap_depth = depth
}
