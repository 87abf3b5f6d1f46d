const fine_square = Square { west: 64, south: -128, scale: fine_scale }
const coarse_square = Square { west: 0, south: 0, scale: 9 }

fn parse_coarse(layer: Layer, body: Str) -> Tile {
  parse(TileId { layer, square: coarse_square }, body)
}

// The first heights are given, and the rest of the count are 7.
fn parse_fine(first: [Str], count: Int) -> Tile {
  heights = List.filled_by(count, i => "{first.get(i) else "7"}")
  parse(TileId { layer: :terrain, square: fine_square }, "\{\"heights\": [{heights.join(",")}]\}")
}

test "a coarse tile is read to the nearest centimetre" {
  expect parse_coarse(:terrain, `{"low": -3.456, "high": 120, "source": "lidar"}`)
    == :coarse(Range { low: -346, high: 12_000 })
  expect parse_coarse(:terrain, `{"low": -3.454, "high": 1.006}`)
    == :coarse(Range { low: -345, high: 101 })
}

test "a fine tile runs west to east, then south to north, and may have holes" {
  tile = parse_fine(["1.5", "null", "2.25"], 4096)
  expect tile.range_at(Cell { east: 64, north: -128 }) == Range { low: 150, high: 150 }
  expect tile.range_at(Cell { east: 65, north: -128 }) is none
  expect tile.range_at(Cell { east: 66, north: -128 })?.low == 225
  expect tile.range_at(Cell { east: 64, north: -126 })?.low == 700
  expect tile.range_at(Cell { east: 127, north: -65 })?.low == 700
}

test "a coarse tile that makes no sense is missing" {
  body = each(
    "",
    "<html>",
    `{}`,
    `{"low": 1}`,
    `{"low": 1, "high": null}`,
    `{"low": 2, "high": 1}`,
    `{"low": 1.002, "high": 1.001}`,
    `{"low": 0, "high": 90, "high": 5}`,
    `{"low": -9999, "high": -9999}`,
    `{"low": 0, "high": 1e300}`,
    `{"low": 0, "high": 12`,
  )
  expect parse_coarse(each(Layer.all), body) is :missing(:malformed(_))
}

expect parse_coarse(:buildings, `{"low": -1, "high": 5}`) is :missing(:malformed(_))

test "a fine tile of the wrong size, or with a no-data mark for a height, is missing" {
  expect parse_fine([], each(0, 4095, 4097)) is :missing(:malformed(_))
  expect parse_fine([each("-9999", "-32768", "32767")], 4096) is :missing(:malformed(_))
}

// The lowest land is the shore of the Dead Sea, at about -440 m, and Everest is 8,849 m high.
type OnEarth = Int where -45_000 <= it <= 885_000
type Underground = Int where -4_000_000 <= it <= -55_000

fn terrain_tiles_with(height: Int) -> [Tile; 2] {
  metres = "{F64(height) / 100.0}"
  [parse_coarse(:terrain, "\{\"low\": {metres}, \"high\": 8850\}"), parse_fine([metres], 4096)]
}

test "any height that land has is read, and none far below it" (real: OnEarth, mark: Underground) {
  corner = fine_square.corner()
  for tile in terrain_tiles_with(real) { expect tile.range_at(corner)?.low == i32(real) }
  for tile in terrain_tiles_with(mark) { expect tile.range_at(corner) is none }
}

test "no body makes the reader panic" (layer: Layer, body: [u8]) {
  _ = parse(TileId { layer, square: each(fine_square, coarse_square) }, body)
}
