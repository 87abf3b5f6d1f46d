// Height tiles, and how to read the JSON that a server sends for one. Heights are in centimetres.
part proofs/tiles

import json { Json }
import ./grid { Cell, Square }

// Terrain is measured from sea level, and a building from the ground. A height outside these limits
// isn't real. It's most often a mark for "no data", such as -999 or -9999, and would pass for a
// deep valley. The lowest land is at about -440 m.
pub table Layer | lowest: i32 | highest: i32 {
  terrain       | -50_000     | 900_000
  buildings     | 0           | 200_000
}

pub table Layer.other(self) -> Layer {
  :terrain   => :buildings
  :buildings => :terrain
}

// A fine tile is 64 m wide. Coarse tiles are from 128 m to 16,384 m wide.
pub const fine_scale = 6
pub const coarsest_scale = 14
pub const fine_side = 1 << fine_scale

pub data TileId { layer: Layer, square: Square }

// A server could have this tile.
pub spec fn TileId.is_valid(self) -> Bool {
  fine_scale <= @square.scale <= coarsest_scale and @square.is_aligned()
}

// What's known of a height. `high` is none if nothing limits it.
pub data Range { low: i32, high: i32? }

pub spec fn Range.has(self, height: Int) -> Bool {
  @low <= height and if @high is some(high) { height <= high }
}

pub spec fn Range.top(self) -> Int {
  if @high is some(high) { high } else { Int.max_value() }
}

pub spec fn Range.is_within(self, outer: Range) -> Bool {
  outer.low <= @low and if outer.high is some(top) { @high is some(high) and high <= top }
}

pub fn Range.is_exact(self) -> Bool { @high == @low }

pub fn Range.covers(self, inner: Range) -> Bool {
  high = @high else return @low <= inner.low
  @low <= inner.low and inner.high is some(inner_high) and inner_high <= high
}

pub fn Layer.unknown(self) -> Range { Range { low: @lowest, high: none } }

pub type Tile = coarse(Range) | fine(Heights) | missing(Reason)

pub type Reason = not_on_server | failed(Text) | malformed(Text) | contradicted

// The height of each cell, by rows from south to north, and in a row from west to east. A run keeps
// every tile, so a cell that has none holds `no_height`, in half the memory of an optional.
pub type Heights { cells: List<i32> } where cells.size == fine_side * fine_side

const no_height = i32.min_value()

pub fn Heights.new(cells: [i32?]) -> Heights {
  require cells.size == fine_side * fine_side

  Heights { cells: cells.map(height => height else no_height) }
}

// It's the right kind of tile for its size, and its heights are possible.
pub spec fn Tile.suits(self, id: TileId) -> Bool {
  match self {
    :coarse(range) => id.square.scale != fine_scale
      and range.high is some(high)
      and id.layer.lowest <= range.low <= high <= id.layer.highest
    :fine(heights) => id.square.scale == fine_scale and every height in heights.cells {
      height == no_height or id.layer.lowest <= height <= id.layer.highest
    }
    :missing(_) => true
  }
}

pub fn Tile.bounds(self) -> Range? {
  if self is :coarse(range) { range } else { none }
}

// Returns the lowest and highest of the heights that this tile gives, if it gives any.
pub fn Tile.extent(self) -> Range? {
  claim if result is some(extent) { @has_ends(extent) }
  claim every cell: Cell {
    if @range_at(cell) is some(range) { result is some(extent) and range.is_within(extent) }
  }

  :fine(heights) = self else return @bounds()
  known = heights.cells.filter(height => height != no_height)
  Range { low: try known.min(), high: try known.max() }
}

// Returns what this tile says of a cell in its square, or none if it says nothing.
pub fn Tile.range_at(self, cell: Cell) -> Range? {
  match self {
    :coarse(range) => range
    :fine(heights) => {
      height =
        heights.cells[cell.north.floor_mod(fine_side) * fine_side + cell.east.floor_mod(fine_side)]
      if height == no_height { none } else { Range { low: height, high: height } }
    }
    :missing(_) => none
  }
}

data CoarseJson is Json { low: F64, high: F64 }
data FineJson is Json { heights: List<F64?> }

type Malformed { problem: Text }

// A tile with any mistake in it counts as missing, since the rest of it can't be trusted either.
pub fn parse(id: TileId, body: [u8]) -> Tile {
  claim result.suits(id)

  read_tile(id, body) catch e {
    match e {
      Malformed(malformed) => :missing(:malformed(malformed.problem))
      json.Error(error) => :missing(:malformed("{error}"))
    }
  }
}

fn read_tile(id: TileId, body: [u8]) -> Tile {
  if id.square.scale == fine_scale { return :fine(read_heights(id.layer, body)) }

  sent = json.decode<CoarseJson>(body)
  (low, high) = (centimetres(id.layer, sent.low), centimetres(id.layer, sent.high))

  // Rounding keeps the order, but the prover needs the second test to see that.
  if sent.low > sent.high or low > high { fail Malformed { problem: "low is above high" } }
  :coarse(Range { low, high })
}

fn read_heights(layer: Layer, body: [u8]) -> Heights {
  heights = json.decode<FineJson>(body).heights
  if heights.size != fine_side * fine_side {
    fail Malformed { problem: "it has {heights.size} heights, and not {fine_side * fine_side}" }
  }

  Heights(heights.map(height => height.map(metres => centimetres(layer, metres))))
}

// Bounds and cells are rounded alike, so a cell that was within its bounds stays within them.
fn centimetres(layer: Layer, metres: F64) -> i32 {
  height = (metres * 100.0).round().to_int(layer.lowest, layer.highest)
    else fail Malformed { problem: "{metres} m isn't a possible height" }
  i32(height)
}
