// Drawn links over drawn landscapes, and a slow model that says what their findings should be.
import random
import ./grid { Cell }
import ./landscape { Block, Landscape, antenna }
import ./tiles { Layer, Range, Tile, TileId }
import ./zone { Antenna, Criteria, Zone }

pub data Case { land: Landscape, start: Antenna, end: Antenna, frequency: F64, lost: Int }

// The links cross the origin, where tiles of every size meet. `lost` tenths of the tiles are lost.
pub fn random_case(seed: u64) -> Case {
  var rng = random.new(seed)
  has_holes = rng.below(4) == 0
  blocks = List.filled_by(rng.below(14), _ => {
    size = if rng.below(3) == 0 { 300 } else { 40 }
    Block {
      layer: if rng.below(2) == 0 { :terrain } else { :buildings },
      west: rng.below(300) - 200,
      south: rng.below(200) - 140,
      width: 1 + rng.below(size),
      length: 1 + rng.below(size),
      height: if has_holes and rng.below(4) == 0 { none } else { rng.below(3000) },
    }
  })

  west = antenna(-20 - rng.below(130), rng.below(140) - 70, 10 + rng.below(30))
  east = antenna(rng.below(150), rng.below(140) - 70, 10 + rng.below(30))
  (start, end) = if rng.below(2) == 0 { (west, east) } else { (east, west) }
  lost = if rng.below(2) == 0 { 0 } else { rng.below(10) }
  Case { land: Landscape { blocks }, start, end, frequency: 0.2 + rng.float() * 3.0, lost }
}

pub fn Case.zone(self, extra: Int = 0) -> Zone {
  start = Antenna { ..@start, altitude: @start.altitude + extra }
  end = Antenna { ..@end, altitude: @end.altitude + extra }
  Zone(start, end, @frequency, Criteria {})
}

pub fn Case.tile(self, id: TileId) -> Tile {
  mixed = id.square.west / 64 * 7 + id.square.south / 64 * 13 + id.square.scale * 3 + Int(id.layer)
  if mixed.floor_mod(10) < @lost { :missing(:not_on_server) } else { @land.tile(id) }
}

// Reads every tile of every size over every cell, and returns the least and the greatest extra
// height that the link could need. It returns none if two of those tiles contradict each other.
pub fn read_everything(link: Zone, serve: fn(TileId) -> Tile) -> (Int, Int?)? {
  var all = Map<TileId, Tile>(), least = 0, greatest = 0, is_limited = true
  for east in -170..170 {
    for north in -90..90 {
      cell = Cell { east, north }
      floor = link.floor_at(cell) else continue
      var low = 0, high = 0
      for layer in Layer.all {
        var ranges = List<Range>()
        for scale in 6..=14 {
          id = TileId { layer, square: cell.square(scale) }
          range = all.get_or_insert_by(id, () => serve(id)).range_at(cell) else continue
          if ranges.last() is some(smaller) and is_outside(smaller, range) { return none }
          ranges.push(range)
        }

        low += ranges.map(range => range.low).max() else layer.lowest
        if ranges.filter_map(range => range.high).min() is some(top) {
          high += top
        } else {
          is_limited = false
        }
      }

      least = max(least, low - floor)
      greatest = max(greatest, high - floor)
    }
  }

  (least, if is_limited { greatest } else { none })
}

pub fn is_outside(inner: Range, outer: Range) -> Bool {
  (some(inner_high), some(outer_high)) = (inner.high, outer.high) else panic("a tile has a top")
  inner.low < outer.low or inner_high > outer_high
}
