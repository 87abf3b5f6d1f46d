// The map is a flat grid in metres, such as a national grid or a UTM zone. It divides into squares
// whose sides are powers of two, down to cells of one metre.

// The map reaches this many metres from the origin each way, which holds any national grid.
pub const reach = 1 << 26

pub type Metre = Int where -reach <= it < reach
pub type Scale = Int where 0 <= it <= 27

// The square whose south-west corner is at (west, south), and whose side is 2^scale metres.
pub data Square { west: Metre, south: Metre, scale: Scale }
  where west + (1 << scale) <= reach and south + (1 << scale) <= reach

// The square metre whose south-west corner is here.
pub data Cell { east: Metre, north: Metre }

pub const whole_map = Square { west: -reach, south: -reach, scale: 27 }

pub fn Square.side(self) -> Int { 1 << @scale }

pub fn Square.has(self, cell: Cell) -> Bool {
  @west <= cell.east < @west + @side() and @south <= cell.north < @south + @side()
}

// It's one of the squares that quartering the whole map leads to.
pub spec fn Square.is_aligned(self) -> Bool {
  (@west + reach) % (1 << @scale) == 0 and (@south + reach) % (1 << @scale) == 0
}

pub fn Square.quarters(self) -> [Square; 4] {
  require @scale > 0
  claim every quarter in result {
    quarter.scale == @scale - 1 and if @is_aligned() { quarter.is_aligned() }
  }

  claim every cell: Cell {
    if @has(cell) {
      any quarter in result { quarter.has(cell) }
    }
  }

  claim every quarter in result {
    every cell: Cell {
      if quarter.has(cell) { @has(cell) }
    }
  }

  scale = @scale - 1
  half = 1 << scale
  [
    Square { west: @west, south: @south, scale },
    Square { west: @west + half, south: @south, scale },
    Square { west: @west, south: @south + half, scale },
    Square { west: @west + half, south: @south + half, scale },
  ]
}

pub fn Square.corner(self) -> Cell { Cell { east: @west, north: @south } }

pub fn Cell.as_square(self) -> Square { Square { west: @east, south: @north, scale: 0 } }

// Returns the square of this scale that holds the cell. Its corner is at a multiple of its side.
pub fn Cell.square(self, scale: Scale) -> Square {
  require scale < whole_map.scale
  claim never panics

  side = 1 << scale
  Square { west: @east - @east.floor_mod(side), south: @north - @north.floor_mod(side), scale }
}

// Of the aligned squares of each scale, just one holds a cell.
pub proof fn one_square_holds(cell: Cell, square: Square) {
  require square.scale < whole_map.scale
  claim (square.is_aligned() and square.has(cell)) == (cell.square(square.scale) == square) by {
    cases square.scale
  }
}

// If two aligned squares meet, the larger holds all of the smaller.
pub proof fn squares_nest(inner: Square, outer: Square, shared: Cell, cell: Cell) {
  require inner.is_aligned(), outer.is_aligned(), inner.scale <= outer.scale
  require inner.has(shared), outer.has(shared), inner.has(cell)
  claim outer.has(cell)
}
