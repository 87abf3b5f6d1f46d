import math { pi }
import random
import ./landscape { antenna }

fn metre(position: F64) -> Int { position.floor().to_int() else panic("it's on the map") }

fn ten_kilometres(criteria: Criteria) -> Zone {
  Zone(antenna(0, 0, 100), antenna(10_000, 0, 100), 6.0, criteria)
}

// By the handbook's formulas, the radius at the middle is 8.656 * sqrt(10 km / 6 GHz) = 11.18 m,
// and the bulge is 5 km * 5 km / (12.74 * k) = 1.47 m.
test "the middle of a link matches the handbook" {
  middle = Cell { east: 5000, north: 0 }
  expect ten_kilometres(Criteria {}).floor_at(middle) == 10_000 - 1118 - 148
  expect ten_kilometres(Criteria { clearance: 60 }).floor_at(middle) == 10_000 - 671 - 148
  expect ten_kilometres(Criteria { k_factor: 0.5 }).floor_at(middle) == 10_000 - 1118 - 393
}

test "the zone is as wide as it is deep, and ends by the antennas" {
  zone = ten_kilometres(Criteria {})
  expect zone.floor_at(Cell { east: 5000, north: 11 }) == 10_000 - 198 - 148
  expect zone.floor_at(Cell { east: 5000, north: -12 }) == 10_000 - 198 - 148
  expect zone.floor_at(Cell { east: 5000, north: 12 }) is none
  expect zone.floor_at(Cell { east: -2, north: 0 }) is none
  expect zone.floor_at(Cell { east: 10_001, north: 0 }) is none
}

test "a link's length has limits" {
  expect Zone(antenna(5, 5, 0), antenna(5, 5, 90), 6.0, Criteria {}) fails :too_short
  expect Zone(antenna(0, 0, 0), antenna(500_000, 900, 0), 6.0, Criteria {}) fails :too_long
}

test "nothing overflows at the limits" {
  corner = max_coordinate_metres * each(-1, 1)
  (east, north) = each((1, 0), (0, 500_000), (353_000, 353_000))
  start = antenna(corner, corner, -1000)
  end = antenna(corner - corner.sign() * east, corner - corner.sign() * north, 11_000)
  criteria = each(Criteria { clearance: 1, k_factor: 100.0 }, Criteria { k_factor: 0.1 })
  zone = Zone(start, end, each(0.03, 300.0), criteria)
  expect zone.floor_over(grid.whole_map) is not none
  expect zone.floor_at(Cell { east: corner, north: corner }) is not none
  expect zone.floor_at(Cell { east: -corner, north: -corner }) is none
}

// This builds the zone another way, as circles around the line of sight in three dimensions. It
// takes the zone to be thin, which is good to a few centimetres at these sizes.
test "the floor is under every point of the cigar, and close under its keel" (seed: u64) {
  var rng = random.new(seed)
  start = antenna(rng.below(2000) - 1000, rng.below(2000) - 1000, rng.below(200))
  end = antenna(2000 + rng.below(20_000), rng.below(40_000) - 20_000, rng.below(400))
  frequency = 2.0 + rng.float() * 40.0
  (from, to) = if rng.below(2) == 0 { (start, end) } else { (end, start) }
  zone = Zone(from, to, frequency, Criteria {})

  (x, y) = (F64(to.east - from.east) / 100.0, F64(to.north - from.north) / 100.0)
  z = F64(to.altitude - from.altitude) / 100.0
  flat = (x * x + y * y).sqrt()
  slant = (flat * flat + z * z).sqrt()
  for _ in 0..50 {
    t = 0.02 + rng.float() * 0.96
    angle = if rng.below(4) == 0 { 0.0 } else { rng.float() * 3.0 - 1.5 }
    radius = (0.299792458 / frequency * slant * t * (1.0 - t)).sqrt()
    (aside, down) = (radius * angle.sin(), radius * angle.cos())
    ahead = t * flat + down * z / slant
    east = F64(from.east) / 100.0 + (ahead * x + aside * y) / flat
    north = F64(from.north) / 100.0 + (ahead * y - aside * x) / flat
    bulge = ahead * (flat - ahead) / (2.0 * 6_371_000.0 * 4.0 / 3.0)
    altitude = F64(from.altitude) / 100.0 + t * z - down * flat / slant - bulge

    cell = Cell { east: metre(east), north: metre(north) }
    floor = F64(zone.floor_at(cell) else panic("the cigar is over this cell")) / 100.0
    expect floor <= altitude + 0.02
    if angle == 0.0 { expect floor >= altitude - 0.35 }
  }
}

type Offset = Int where -40 <= it <= 40
type Fraction = Int where 0 <= it <= 100

test "a square's floor is no higher than its cells'" (x: Offset, y: Offset, percent: Fraction) {
  zone = Zone(antenna(0, 0, 300), antenna(x * 100 + 7, y * 100, 300 + x * y / 9), 0.4, Criteria {})
  cell = Cell { east: x * percent + y / 4, north: y * percent - x / 4 }
  floor = zone.floor_at(cell) else return
  for scale in 0..=26 {
    expect zone.floor_over(cell.square(scale)) is some(lower) and lower <= floor
  }
}

// The handbook's formula is for a level link, and is a little thinner than the zone.
test "the floor is never above the handbook's, for any level link and criteria" (seed: u64) {
  var rng = random.new(seed)
  (length, bearing) = (20.0 * 24_000.0.pow(rng.float()), rng.float() * 6.3)
  start = Antenna { east: rng.below(100), north: rng.below(100), altitude: 500_000 }
  end = Antenna {
    east: whole((length * bearing.sin() * 100.0).round()),
    north: whole((length * bearing.cos() * 100.0).round()),
    altitude: 500_000,
  }

  frequency = 0.03 * 9_999.0.pow(rng.float())
  criteria = Criteria { clearance: 1 + rng.below(100), k_factor: 0.1 * 999.0.pow(rng.float()) }
  zone = Zone(start, end, frequency, criteria)

  (x, y) = (F64(end.east - start.east) / 100.0, F64(end.north - start.north) / 100.0)
  flat = x.hypot(y)
  for _ in 0..200 {
    near_end = rng.float() * 3.0 / flat
    t = [near_end, 1.0 - near_end, rng.float()][rng.below(3)]
    radius =
      (0.299792458 / frequency * flat * t * (1.0 - t)).sqrt() * F64(criteria.clearance) / 100.0
    aside = radius * (rng.float() * 2.0 - 1.0)
    east = F64(start.east) / 100.0 + t * x + aside * y / flat
    north = F64(start.north) / 100.0 + t * y - aside * x / flat
    bulge = t * (1.0 - t) * flat * flat / (2.0 * 6_371_000.0 * criteria.k_factor)
    below = (radius * radius - aside * aside).sqrt()
    floor = zone.floor_at(Cell { east: metre(east), north: metre(north) })
      else panic("the zone is over this cell")
    expect F64(floor) / 100.0 <= 5000.0 - bulge - below
  }
}

// At an antenna the zone's radius is half a wavelength, 2.5 cm here, and the rest is rounding.
test "a cell that only meets an end of the zone counts" {
  zone = ten_kilometres(Criteria {})
  expect zone.floor_at(Cell { east: each(-1, 10_000), north: 0 }) == 10_000 - 5
}

// ## Against the zone's definition, for any link and criteria

// In metres.
data Point { east: F64, north: F64, up: F64 }

fn Point.of(at: Antenna) -> Point {
  Point { east: F64(at.east) / 100.0, north: F64(at.north) / 100.0, up: F64(at.altitude) / 100.0 }
}

fn Point.distance(self, other: Point) -> F64 {
  (@east - other.east).hypot(@north - other.north).hypot(@up - other.up)
}

// The zone has the points whose detour, from one antenna to the other, is at most half a
// wavelength. That's an ellipsoid, and a lower clearance narrows it around the same antennas.
data Ellipsoid { from: Point, to: Point, major: F64, minor: F64, k_factor: F64 }

// Half the links are under 700 m long, and many of those are steeper than 45 degrees.
fn random_link(edit rng: random.Rng) -> (Zone, Ellipsoid) {
  (length, bearing) = (1.1 * 450_000.0.pow(rng.float()), rng.float() * 6.3)
  start = Antenna { east: rng.below(100), north: rng.below(100), altitude: 500_000 }
  end = Antenna {
    east: start.east + whole((length * bearing.sin() * 100.0).round()),
    north: start.north + whole((length * bearing.cos() * 100.0).round()),
    altitude: 500_000 + whole(500_000.0.pow(rng.float()).round()) * (rng.below(3) - 1),
  }

  frequency = 0.03 * 9_999.0.pow(rng.float())
  criteria = Criteria { clearance: 1 + rng.below(100), k_factor: 0.1 * 999.0.pow(rng.float()) }

  (from, to) = (Point.of(start), Point.of(end))
  direct = from.distance(to)
  longest = direct + 0.299792458 / frequency / 2.0
  minor = (longest * longest - direct * direct).sqrt() / 2.0 * F64(criteria.clearance) / 100.0
  (
    Zone(start, end, frequency, criteria),
    Ellipsoid { from, to, major: minor.hypot(direct / 2.0), minor, k_factor: criteria.k_factor },
  )
}

// Returns a point on the surface, often near a tip, lowered by the earth's bulge.
fn Ellipsoid.random_point(self, edit rng: random.Rng) -> Point {
  near_tip = rng.float().pow(8.0)
  polar = pi * [near_tip, 1.0 - near_tip, rng.float()][rng.below(3)]
  @point(polar, if rng.below(3) == 0 { 0.0 } else { rng.float() * 2.0 * pi })
}

// `polar` goes from the first tip to the second, and `roll` around the beam, from straight below
// it.
fn Ellipsoid.point(self, polar: F64, roll: F64) -> Point {
  (x, y, z) = (@to.east - @from.east, @to.north - @from.north, @to.up - @from.up)
  (flat, direct) = (x.hypot(y), @from.distance(@to))
  along = direct / 2.0 - @major * polar.cos()
  (aside, down) = (@minor * polar.sin() * roll.sin(), @minor * polar.sin() * roll.cos())
  ahead = (along * flat + down * z) / direct
  Point {
    east: @from.east + (ahead * x + aside * y) / flat,
    north: @from.north + (ahead * y - aside * x) / flat,
    up: @from.up + (along * z - down * flat) / direct - @bulge(ahead),
  }
}

fn Ellipsoid.flat_length(self) -> F64 { (@to.east - @from.east).hypot(@to.north - @from.north) }

fn Ellipsoid.bulge(self, ahead: F64) -> F64 {
  ahead * (@flat_length() - ahead) / (2.0 * 6_371_000.0 * @k_factor)
}

// The altitude of its lowest point, lowered by a little over the greatest bulge.
fn Ellipsoid.lowest(self) -> F64 {
  drop = (@major * (@to.up - @from.up)).hypot(@minor * @flat_length()) / @from.distance(@to)
  (@from.up + @to.up) / 2.0 - drop - 1.001 * @bulge(@flat_length() / 2.0)
}

// Returns whether the point is inside, once it's moved by `slack` both along and toward the beam.
fn Ellipsoid.is_near(self, point: Point, slack: F64) -> Bool {
  (x, y) = (@to.east - @from.east, @to.north - @from.north)
  ahead = ((point.east - @from.east) * x + (point.north - @from.north) * y) / @flat_length()
  lifted = Point { ..point, up: point.up + @bulge(ahead) }
  (first, second, direct) = (lifted.distance(@from), lifted.distance(@to), @from.distance(@to))
  along = (first - second) * (first + second) / (2.0 * direct)
  aside = max(first * first - (along + direct / 2.0).powi(2), 0.0).sqrt()
  (max(along.abs() - slack, 0.0) / @major).hypot(max(aside - slack, 0.0) / @minor) <= 1.0
}

test "the floor is never above the zone, for any link and criteria" (seed: u64) {
  var rng = random.new(seed)
  (zone, shape) = random_link(edit rng)
  for _ in 0..200 {
    point = shape.random_point(edit rng)
    floor = zone.floor_at(Cell { east: metre(point.east), north: metre(point.north) })
      else panic("the zone is over this cell")
    expect F64(floor) / 100.0 <= point.up + 0.000_001
  }
}

// A cell is taken as a box that's square to the link, whose corners are up to 1 m from its centre.
test "what reaches a cell's floor is near the zone, and not below all of it" (seed: u64) {
  var rng = random.new(seed)
  (zone, shape) = random_link(edit rng)
  for _ in 0..200 {
    point = shape.random_point(edit rng)
    east = metre(point.east) + rng.below(9) - 4
    north = metre(point.north) + rng.below(9) - 4
    floor = zone.floor_at(Cell { east, north }) else continue
    top = Point { east: F64(east) + 0.5, north: F64(north) + 0.5, up: F64(floor) / 100.0 }
    expect shape.is_near(top, 2.0) and top.up >= shape.lowest() - 0.05
  }
}
