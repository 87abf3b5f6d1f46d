import random
import ./landscape { antenna }

fn metre(position: F64) -> Int { position.floor().to_int() else panic("it's on the map") }

fn ten_kilometres(criteria: Criteria) -> Zone {
  Zone(antenna(0, 0, 100), antenna(10_000, 0, 100), 6.0, criteria)
}

// By the handbook's formulas, the radius at the middle is 8.656 * sqrt(10 km / 6 GHz) = 11.18 m,
// and the bulge is 5 km * 5 km / (12.74 * k) = 1.47 m.
test "the middle of a link matches the handbook" {
  middle = Cell { east: 5000, north: 0 }
  expect ten_kilometres(Criteria {}).floor_at(middle) == 10_000 - 1118 - 148
  expect ten_kilometres(Criteria { clearance: 60 }).floor_at(middle) == 10_000 - 671 - 148
  expect ten_kilometres(Criteria { k_factor: 0.5 }).floor_at(middle) == 10_000 - 1118 - 393
}

test "the zone is as wide as it is deep, and ends at the antennas" {
  zone = ten_kilometres(Criteria {})
  expect zone.floor_at(Cell { east: 5000, north: 11 }) == 10_000 - 198 - 148
  expect zone.floor_at(Cell { east: 5000, north: -12 }) == 10_000 - 198 - 148
  expect zone.floor_at(Cell { east: 5000, north: 12 }) is none
  expect zone.floor_at(Cell { east: -2, north: 0 }) is none
  expect zone.floor_at(Cell { east: 10_001, north: 0 }) is none
}

test "a link's length has limits" {
  expect Zone(antenna(5, 5, 0), antenna(5, 5, 90), 6.0, Criteria {}) fails :too_short
  expect Zone(antenna(0, 0, 0), antenna(500_000, 900, 0), 6.0, Criteria {}) fails :too_long
}

test "nothing overflows at the limits" {
  corner = max_coordinate_metres * each(-1, 1)
  (east, north) = each((1, 0), (0, 500_000), (353_000, 353_000))
  start = antenna(corner, corner, -1000)
  end = antenna(corner - corner.sign() * east, corner - corner.sign() * north, 11_000)
  criteria = each(Criteria { clearance: 1, k_factor: 100.0 }, Criteria { k_factor: 0.1 })
  zone = Zone(start, end, each(0.03, 300.0), criteria)
  expect zone.floor_over(grid.whole_map) is not none
  expect zone.floor_at(Cell { east: corner, north: corner }) is not none
  expect zone.floor_at(Cell { east: -corner, north: -corner }) is none
}

// This builds the zone another way, as circles around the line of sight in three dimensions. The
// program takes the zone to be thin, which is good to a few centimetres at these sizes.
test "the floor is under every point of the cigar, and close under its keel" (seed: u64) {
  var rng = random.new(seed)
  start = antenna(rng.below(2000) - 1000, rng.below(2000) - 1000, rng.below(200))
  end = antenna(2000 + rng.below(20_000), rng.below(40_000) - 20_000, rng.below(400))
  frequency = 2.0 + rng.float() * 40.0
  (from, to) = if rng.below(2) == 0 { (start, end) } else { (end, start) }
  zone = Zone(from, to, frequency, Criteria {})

  (x, y) = (F64(to.east - from.east) / 100.0, F64(to.north - from.north) / 100.0)
  z = F64(to.altitude - from.altitude) / 100.0
  flat = (x * x + y * y).sqrt()
  slant = (flat * flat + z * z).sqrt()
  for _ in 0..50 {
    t = 0.02 + rng.float() * 0.96
    angle = if rng.below(4) == 0 { 0.0 } else { rng.float() * 3.0 - 1.5 }
    radius = (0.299792458 / frequency * slant * t * (1.0 - t)).sqrt()
    (aside, down) = (radius * angle.sin(), radius * angle.cos())
    ahead = t * flat + down * z / slant
    east = F64(from.east) / 100.0 + (ahead * x + aside * y) / flat
    north = F64(from.north) / 100.0 + (ahead * y - aside * x) / flat
    bulge = ahead * (flat - ahead) / (2.0 * 6_371_000.0 * 4.0 / 3.0)
    altitude = F64(from.altitude) / 100.0 + t * z - down * flat / slant - bulge

    cell = Cell { east: metre(east), north: metre(north) }
    floor = F64(zone.floor_at(cell) else panic("the cigar is over this cell")) / 100.0
    expect floor <= altitude + 0.02
    if angle == 0.0 { expect floor >= altitude - 0.35 }
  }
}

type Offset = Int where -40 <= it <= 40
type Fraction = Int where 0 <= it <= 100

test "a square's floor is no higher than its cells'" (x: Offset, y: Offset, percent: Fraction) {
  zone = Zone(antenna(0, 0, 300), antenna(x * 100 + 7, y * 100, 300 + x * y / 9), 0.4, Criteria {})
  cell = Cell { east: x * percent + y / 4, north: y * percent - x / 4 }
  floor = zone.floor_at(cell) else return
  for scale in 0..=26 {
    expect zone.floor_over(cell.square(scale)) is some(lower) and lower <= floor
  }
}

// This reaches what the test of the cigar doesn't: the ends, short and steep links, low frequencies
// and the planner's criteria. The link's length is rounded, so a point keeps 2 cm inside its cell.
test "the floor is never above the handbook's, for any link and criteria" (seed: u64) {
  var rng = random.new(seed)
  (length, bearing) = (20.0 * 24_000.0.pow(rng.float()), rng.float() * 6.3)
  start = Antenna { east: rng.below(100), north: rng.below(100), altitude: 500_000 }
  end = Antenna {
    east: whole((length * bearing.sin() * 100.0).round()),
    north: whole((length * bearing.cos() * 100.0).round()),
    altitude: 500_000 + whole((min(length, 5000.0) * (rng.float() * 200.0 - 100.0)).round()),
  }

  frequency = 0.03 * 9_999.0.pow(rng.float())
  criteria = Criteria { clearance: 1 + rng.below(100), k_factor: 0.1 * 999.0.pow(rng.float()) }
  zone = Zone(start, end, frequency, criteria)

  (x, y) = (F64(end.east - start.east) / 100.0, F64(end.north - start.north) / 100.0)
  z = F64(end.altitude - start.altitude) / 100.0
  flat = x.hypot(y)
  slant = flat.hypot(z)
  for _ in 0..200 {
    near_end = rng.float() * 3.0 / flat
    t = [near_end, 1.0 - near_end, rng.float()][rng.below(3)]
    radius =
      (0.299792458 / frequency * slant * t * (1.0 - t)).sqrt() * F64(criteria.clearance) / 100.0
    aside = radius * (rng.float() * 2.0 - 1.0)
    east = F64(start.east) / 100.0 + t * x + aside * y / flat
    north = F64(start.north) / 100.0 + t * y - aside * x / flat
    if [east, north].any(at => (at - at.floor() - 0.5).abs() > 0.48) { continue }

    bulge = t * (1.0 - t) * flat * flat / (2.0 * 6_371_000.0 * criteria.k_factor)
    below = (radius * radius - aside * aside).sqrt() * slant / flat
    floor = zone.floor_at(Cell { east: metre(east), north: metre(north) })
      else panic("the zone is over this cell")
    expect F64(floor) / 100.0 <= 5000.0 + t * z - bulge - below
  }
}

test "a cell that only meets an end of the zone counts" {
  zone = ten_kilometres(Criteria {})
  expect zone.floor_at(Cell { east: each(-1, 10_000), north: 0 }) == 10_000 - 1
}
