type Near = Int where -300 <= it <= 300
type Divisible = Int where 1 <= it <= 26

expect Cell { east: 130, north: -1 }.square(6) == Square { west: 128, south: -64, scale: 6 }

test "a cell is in just one quarter of its square" (east: Near, north: Near, scale: Divisible) {
  cell = Cell { east, north }
  square = cell.square(scale)
  expect square.has(cell) and whole_map.has(cell)
  expect square.quarters().filter(quarter => quarter.has(cell)) == [cell.square(scale - 1)]
}
