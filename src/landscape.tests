// A made-up landscape for tests, and the tiles that an honest server would send for it.
import ./grid { Cell, Square }
import ./tiles { Heights, Layer, Range, Tile, TileId }
import ./zone { Antenna }

// A rectangle in one layer, in metres, that's `height` centimetres high. None means unsurveyed.
pub data Block { layer: Layer, west: Int, south: Int, width: Int, length: Int, height: Int? }

fn Block.has(self, cell: Cell) -> Bool {
  @west <= cell.east < @west + @width and @south <= cell.north < @south + @length
}

fn Block.touches(self, square: Square) -> Bool {
  @west < square.west + square.side()
    and square.west < @west + @width
    and @south < square.south + square.side()
    and square.south < @south + @length
}

// Each layer is 0 but for its blocks, of which a later one replaces an earlier.
pub data Landscape { blocks: List<Block> }

pub fn Landscape.height(self, layer: Layer, cell: Cell) -> Int? {
  block = @blocks.last_where(block => block.layer == layer and block.has(cell)) else return 0
  block.height
}

pub fn Landscape.tile(self, id: TileId) -> Tile {
  square = id.square
  near = Landscape {
    blocks: @blocks.filter(block => block.layer == id.layer and block.touches(square)),
  }

  if square.scale == 6 {
    cells = List.filled_by(4096, i => {
      cell = Cell { east: square.west + i % 64, north: square.south + i / 64 }
      near.height(id.layer, cell).map(height => i32(height))
    })

    return :fine(Heights(cells))
  }

  // A height can only change at a block's edge, so the cells at the edges show them all.
  columns = near.blocks.flat_map(block => list_of(block.west, block.west + block.width))
  rows = near.blocks.flat_map(block => list_of(block.south, block.south + block.length))
  var low = Int.max_value(), high = Int.min_value()
  for east in columns + [square.west] {
    for north in rows + [square.south] {
      if not square.has(Cell { east, north }) { continue }
      height = near.height(id.layer, Cell { east, north }) else return :missing(:not_on_server)
      low = min(low, height)
      high = max(high, height)
    }
  }

  :coarse(Range { low: i32(low), high: i32(high) })
}

fn list_of(first: Int, second: Int) -> List<Int> { [first, second] }

// All in metres.
pub fn antenna(east: Int, north: Int, altitude: Int) -> Antenna {
  Antenna { east: east * 100, north: north * 100, altitude: altitude * 100 }
}
