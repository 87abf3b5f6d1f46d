// The cigar-shaped space that a link needs: its first Fresnel zone, over a curved earth.
//
// Lengths here are whole centimetres, and each rounding makes the zone larger. So a coarse square
// and the cells in it can't disagree through rounding, as they could with floats.
part proofs/zone

import ./grid { Cell, Square }

pub const max_coordinate_metres = 60_000_000
pub const min_length_metres = 1
pub const max_length_metres = 500_000

pub type Coordinate = Int where -max_coordinate_metres * 100 <= it <= max_coordinate_metres * 100

// Above sea level.
pub type Altitude = Int where -100_000 <= it <= 1_100_000

pub data Antenna { east: Coordinate, north: Coordinate, altitude: Altitude }

pub type Gigahertz = F64 where 0.03 <= it <= 300.0, "must be from 0.03 to 300"
pub type Percent = Int where 1 <= it <= 100
pub type KFactor = F64 where 0.1 <= it <= 100.0, "must be from 0.1 to 100"

pub const standard_k_factor: KFactor = 4.0 / 3.0

// The planner's standard for a clear path.
pub data Criteria {
  // How much of the zone's radius has to be empty.
  clearance: Percent = 100,
  // The air bends radio waves as if the earth's radius were this many times larger.
  k_factor: KFactor = standard_k_factor,
}

const light_speed = 299_792_458.0  // metres a second
const earth_diameter = 1_274_200_000.0

// These ranges follow from the limits above, and show that the arithmetic can't overflow.
type Length = Int where 1 <= it <= max_length_metres * 100
type Step = Int where -max_length_metres * 100 <= it <= max_length_metres * 100
type SlantLength = Int where 1 <= it <= 51_000_000
type Girth = Int where 1 <= it <= 130_000_000_000
type Diameter = Int where it >= 1

pub type Zone {
  start: Antenna,
  // From the first antenna to the second.
  eastward: Step,
  northward: Step,
  rise: Step,
  pub readonly length: Length,  // on the map
  slant_length: SlantLength,
  // The zone's radius squared is this times the `bow`, over 10,000.
  girth: Girth,
  // The earth's diameter, as radio waves see it.
  diameter: Diameter,
}

pub type BadLength = too_short | too_long

pub fn Zone.new(start: Antenna, end: Antenna, frequency: Gigahertz, criteria: Criteria) -> Zone {
  eastward = end.east - start.east
  northward = end.north - start.north
  rise = end.altitude - start.altitude
  length = F64(eastward).hypot(F64(northward))
  if length < F64(min_length_metres * 100) { fail BadLength.too_short }
  if length > F64(max_length_metres * 100) { fail BadLength.too_long }

  slant_length = length.hypot(F64(rise))
  wavelength_microns = light_speed / frequency / 1000.0
  share = F64(criteria.clearance) / 100.0
  Zone {
    start,
    eastward,
    northward,
    rise,
    length: whole(length.round()),
    slant_length: whole(slant_length.round()),
    girth: whole((wavelength_microns * share * share * slant_length / length).ceil()),
    diameter: whole((earth_diameter * criteria.k_factor).floor()),
  }
}

fn whole(value: F64) -> Int { value.to_int() else panic("a link's sizes are finite") }

pub type Floor = Int where -(1 << 61) <= it <= 1 << 61

// Returns the greatest altitude that anything in this cell may have without entering the zone, or
// none if the zone doesn't pass over the cell.
pub fn Zone.floor_at(self, cell: Cell) -> Floor? {
  claim never panics

  @floor_over(cell.as_square())
}

// Returns an altitude that the zone stays above everywhere in this square, or none if it's sure to
// miss the square. The smaller the square, the closer this is to the zone's real underside.
pub fn Zone.floor_over(self, square: Square) -> Floor? {
  claim never panics

  along = @project(square, @eastward, @northward)
  across = @project(square, @northward, -@eastward)
  if along.high < 0 or along.low > @length { return none }

  stretch = Span { low: max(along.low, 0), high: min(along.high, @length) }
  @floor_along(stretch, max(0, max(across.low, -across.high)))
}

// Returns how far along the link a cell under the zone begins.
pub fn Zone.distance_to(self, cell: Cell) -> Int {
  max(@project(cell.as_square(), @eastward, @northward).low, 0)
}

data Span { low: Int, high: Int } where -(1 << 61) <= low <= high <= 1 << 61

// Returns how far the square lies from the first antenna, in a direction that's given as a vector
// of the link's own length.
fn Zone.project(self, square: Square, eastward: Step, northward: Step) -> Span {
  claim never panics
  claim every east in [square.west, square.west + square.side()] {
    every north in [square.south, square.south + square.side()] {
      scaled = (east * 100 - @start.east) * eastward + (north * 100 - @start.north) * northward
      result.low * @length <= scaled <= result.high * @length
    }
  }

  west = square.west * 100 - @start.east
  south = square.south * 100 - @start.north
  x = products(west, west + square.side() * 100, eastward)
  y = products(south, south + square.side() * 100, northward)
  Span { low: (x.low + y.low).floor_div(@length), high: (x.high + y.high).ceil_div(@length) }
}

// From an antenna to anywhere on the map.
type Displacement = Int where -(1 << 34) <= it <= 1 << 34

// Returns the range of `n * factor`, for n from `first` to `last`.
fn products(first: Displacement, last: Displacement, factor: Step) -> Span {
  claim never panics
  claim -(1 << 60) <= result.low and result.high <= 1 << 60

  Span { low: min(first * factor, last * factor), high: max(first * factor, last * factor) }
}

// The same as `floor_over`, for a stretch of the link, at `offset` or more to one side of it.
fn Zone.floor_along(self, stretch: Span, offset: Int) -> Floor? {
  require 0 <= stretch.low and stretch.high <= @length and offset >= 0
  claim never panics

  bow = widest_bow(stretch, @length)
  depth = try @depth(bow, offset)
  @lowest_sight_line(stretch) - @bulge(bow) - depth
}

// At distances d1 and d2 from the ends of a link, its bow is d1 * d2 / (d1 + d2). Both the earth's
// bulge and the square of the zone's radius are in proportion to it. It's greatest at the middle.
type Bow = Int where 0 <= it <= max_length_metres * 100

fn widest_bow(stretch: Span, length: Length) -> Bow {
  require 0 <= stretch.low and stretch.high <= length
  claim never panics
  claim every d1 in stretch.low..=stretch.high { result * length >= d1 * (length - d1) }

  at = min(max(length / 2, stretch.low), stretch.high)
  prove every d1 in stretch.low..=stretch.high { (at - d1) * (length - at - d1) >= 0 }
  (at * (length - at)).ceil_div(length)
}

fn Zone.bulge(self, bow: Bow) -> Int {
  claim never panics
  claim 0 <= result <= 1 << 58
  claim result * @diameter >= bow * @length

  (bow * @length).ceil_div(@diameter)
}

// Returns how far the zone hangs below the line of sight, `offset` to one side of that line, or
// none if it isn't that wide. A vertical cut through a sloping zone is deeper than its radius.
fn Zone.depth(self, bow: Bow, offset: Int) -> Int? {
  require offset >= 0
  claim never panics
  claim if result is some(depth) { 0 <= depth <= 1 << 58 }
  claim if result is none { offset * offset * 10_000 > bow * @girth }
  claim if result is some(depth) {
    across = depth * @length / @slant_length
    (across * across + offset * offset) * 10_000 >= bow * @girth
  }

  radius_squared = (bow * @girth).ceil_div(10_000)
  if offset > radius_squared.isqrt() { return none }
  below = (radius_squared - offset * offset).isqrt() + 1
  spec across = (below * @slant_length).ceil_div(@length) * @length / @slant_length
  prove across * across >= below * below
  (below * @slant_length).ceil_div(@length)
}

fn Zone.lowest_sight_line(self, stretch: Span) -> Int {
  require 0 <= stretch.low and stretch.high <= @length
  claim never panics
  claim -(1 << 60) + @start.altitude <= result <= (1 << 60) + @start.altitude
  claim every along in [stretch.low, stretch.high] {
    (result - @start.altitude) * @length <= along * @rise
  }

  @start.altitude + products(stretch.low, stretch.high, @rise).low.floor_div(@length)
}

pub spec fn Antenna.is_above(self, lower: Antenna, extra: Int) -> Bool {
  @east == lower.east and @north == lower.north and @altitude == lower.altitude + extra
}

// Raising both masts lifts the floor by just as much, over the same cells. So a depth into the zone
// is the extra height that's needed, no more and no less.
pub proof fn raising_lifts_the_floor(
  masts: (Antenna, Antenna),
  raised: (Antenna, Antenna),
  extra: Int,
  frequency: Gigahertz,
  criteria: Criteria,
  cell: Cell,
) {
  require raised.0.is_above(masts.0, extra), raised.1.is_above(masts.1, extra)
  claim if Zone(masts.0, masts.1, frequency, criteria) returns low
      and Zone(raised.0, raised.1, frequency, criteria) returns high {
    match low.floor_at(cell) {
      some(floor) => high.floor_at(cell) is some(lifted) and lifted == floor + extra
      none => high.floor_at(cell) is none
    }
  }
}

// Nothing that's under a square's floor can reach the zone in any cell of that square.
pub proof fn floor_bounds_its_cells(zone: Zone, square: Square, cell: Cell) {
  require square.has(cell)
  claim if zone.floor_at(cell) is some(floor) {
    zone.floor_over(square) is some(lower) and lower <= floor
  }

  projection_grows(zone, square, cell, zone.eastward, zone.northward)
  projection_grows(zone, square, cell, zone.northward, -zone.eastward)
  along = zone.project(square, zone.eastward, zone.northward)
  across = zone.project(square, zone.northward, -zone.eastward)
  cell_along = zone.project(cell.as_square(), zone.eastward, zone.northward)
  cell_across = zone.project(cell.as_square(), zone.northward, -zone.eastward)
  if cell_along.high >= 0 and cell_along.low <= zone.length {
    floor_falls(
      zone,
      Span { low: max(along.low, 0), high: min(along.high, zone.length) },
      max(0, max(across.low, -across.high)),
      Span { low: max(cell_along.low, 0), high: min(cell_along.high, zone.length) },
      max(0, max(cell_across.low, -cell_across.high)),
    )
  }
}
