// The cigar-shaped space that a link needs: its first Fresnel zone, over a curved earth.
//
// Lengths here are whole centimetres, and each rounding makes the zone larger. So a coarse square
// and the cells in it can't disagree through rounding, as they could with floats.
part proofs/zone

import ./grid { Cell, Square }

pub const max_coordinate_metres = 60_000_000
pub const min_length_metres = 1
pub const max_length_metres = 500_000

pub type Coordinate = Int where -max_coordinate_metres * 100 <= it <= max_coordinate_metres * 100

// Above sea level.
pub type Altitude = Int where -100_000 <= it <= 1_100_000

pub data Antenna { east: Coordinate, north: Coordinate, altitude: Altitude }

pub type Gigahertz = F64 where 0.03 <= it <= 300.0, "must be from 0.03 to 300"
pub type Percent = Int where 1 <= it <= 100
pub type KFactor = F64 where 0.1 <= it <= 100.0, "must be from 0.1 to 100"

pub const standard_k_factor: KFactor = 4.0 / 3.0

// The planner's standard for a clear path.
pub data Criteria {
  // How much of the zone's radius has to be empty.
  clearance: Percent = 100,
  // The air bends radio waves as if the earth's radius were this many times larger.
  k_factor: KFactor = standard_k_factor,
}

const light_speed = 299_792_458.0  // metres a second
const earth_diameter = 1_274_200_000.0

// These ranges follow from the limits above, and show that the arithmetic can't overflow.
const max_length = 51_000_000
type Length = Int where 1 <= it <= max_length
type Step = Int where -max_length <= it <= max_length
type Girth = Int where 1 <= it <= 1_000_000_000
type Diameter = Int where it >= 1

// The zone is an ellipsoid whose foci are the antennas. On the map it's an ellipse, whose tips are
// a little beyond them. The line between those tips is its axis, and halves every vertical cut.
pub type Zone {
  start: Antenna,
  // From the first antenna to the second, on the map.
  eastward: Step,
  northward: Step,
  pub readonly length: Length,
  // How far the first tip is ahead of the first antenna, and above it.
  tip_along: Step,
  tip_height: Step,
  // From the first tip to the second, on the map and upward.
  extent: Length,
  rise: Step,
  // A vertical cut is deeper than it's wide, by this over the `extent`.
  slant_length: Length,
  // The zone's radius squared is this times the `bow`, over 10,000.
  girth: Girth,
  radius: Length,  // at the middle
  // How far the zone's lowest point is above the first antenna, leaving the earth's bulge aside.
  bottom: Step,
  // The earth's diameter, as radio waves see it.
  diameter: Diameter,
}

pub type BadLength = too_short | too_long

pub fn Zone.new(start: Antenna, end: Antenna, frequency: Gigahertz, criteria: Criteria) -> Zone {
  eastward = end.east - start.east
  northward = end.north - start.north
  climb = F64(end.altitude - start.altitude)
  distance = F64(eastward).hypot(F64(northward))
  if distance < F64(min_length_metres * 100) { fail BadLength.too_short }
  if distance > F64(max_length_metres * 100) { fail BadLength.too_long }

  // The ellipsoid's radius at its middle, half its length, and half its length on the map.
  direct = distance.hypot(climb)
  wavelength = light_speed / frequency / 1e7
  share = F64(criteria.clearance) / 100.0
  radius = share * (wavelength * (direct + wavelength / 4.0)).sqrt() / 2.0
  major = radius.hypot(direct / 2.0)
  reach = radius.hypot(distance / 2.0)

  // `project` divides by a whole length, which shrinks every distance on the map by this much.
  length = distance.ceil()
  shrink = distance / length
  near = ((distance / 2.0 - reach) * shrink).floor()
  far = ((distance / 2.0 + reach) * shrink).ceil()

  slope = climb * distance / (4.0 * reach * reach)
  near_height = whole((climb / 2.0 + slope * (near / shrink - distance / 2.0)).floor())
  far_height = whole((climb / 2.0 + slope * (far / shrink - distance / 2.0)).floor())

  Zone {
    start,
    eastward,
    northward,
    length: whole(length),
    tip_along: whole(near),
    tip_height: near_height,
    extent: whole(far - near),
    rise: far_height - near_height,
    slant_length: whole(((far - near) * (major / reach)).ceil()),
    girth: whole((40_000.0 * radius * radius / (far - near)).ceil()),
    radius: whole(radius.ceil()),
    bottom: whole((climb / 2.0 - radius.hypot(climb / 2.0)).floor()),
    diameter: whole((earth_diameter * criteria.k_factor).floor()),
  }
}

fn whole(value: F64) -> Int { value.to_int() else panic("a link's sizes are finite") }

pub type Floor = Int where -(1 << 61) <= it <= 1 << 61

// Returns the greatest altitude that anything in this cell may have without entering the zone, or
// none if the zone doesn't pass over the cell.
pub fn Zone.floor_at(self, cell: Cell) -> Floor? {
  claim never panics

  Place { stretch, offset } = try @place(cell.as_square())
  @floor_along(stretch, @lowest_part(stretch, offset), offset)
}

// Returns an altitude that the zone stays above everywhere in this square, or none if it's sure to
// miss the square. The smaller the square, the closer this is to the zone's real underside.
pub fn Zone.floor_over(self, square: Square) -> Floor? {
  claim never panics

  Place { stretch, offset } = try @place(square)
  @floor_along(stretch, stretch, offset)
}

// A square is within this stretch of the axis, from the first tip, and `offset` or more to one
// side.
data Place { stretch: Span, offset: Int }

// Returns none if the square is beyond a tip, or further to one side than the zone ever gets.
fn Zone.place(self, square: Square) -> Place? {
  claim never panics
  claim if result is some(place) {
    0 <= place.stretch.low and place.stretch.high <= @extent and place.offset >= 0
  }

  along = @project(square, @eastward, @northward)
  across = @project(square, @northward, -@eastward)
  (low, high) = (along.low - @tip_along, along.high - @tip_along)
  offset = max(0, max(across.low, -across.high))
  if high < 0 or low > @extent or offset > @radius { return none }

  Place { stretch: Span { low: max(low, 0), high: min(high, @extent) }, offset }
}

// Returns the centimetre of a stretch where the zone hangs lowest, `offset` to one side of its
// axis. A vertical cut along the zone is a tilted ellipse, which rises both ways from its lowest
// point.
fn Zone.lowest_part(self, stretch: Span, offset: Int) -> Span {
  claim never panics
  claim stretch.holds(result)

  (half, climb) = (F64(@extent) / 2.0, F64(@rise) / 2.0)
  radius_squared = F64(@girth) * half / 20_000.0
  width_share = max(1.0 - F64(offset) * F64(offset) / radius_squared, 0.0).sqrt()
  depth = radius_squared.sqrt() * F64(@slant_length) / F64(@extent)
  lowest = half * (1.0 - width_share * climb / (climb * climb + depth * depth).sqrt())

  low = lowest.floor().to_int_clamped(stretch.low, stretch.high)
  Span { low, high: lowest.ceil().to_int_clamped(low, stretch.high) }
}

// Returns how far along the link a cell under the zone begins.
pub fn Zone.distance_to(self, cell: Cell) -> Int {
  max(@project(cell.as_square(), @eastward, @northward).low, 0)
}

data Span { low: Int, high: Int } where -(1 << 61) <= low <= high <= 1 << 61

// Returns how far the square lies from the first antenna, in a direction that's given as a vector
// of the link's own length.
fn Zone.project(self, square: Square, eastward: Step, northward: Step) -> Span {
  claim never panics
  claim every east in [square.west, square.west + square.side()] {
    every north in [square.south, square.south + square.side()] {
      scaled = (east * 100 - @start.east) * eastward + (north * 100 - @start.north) * northward
      result.low * @length <= scaled <= result.high * @length
    }
  }

  west = square.west * 100 - @start.east
  south = square.south * 100 - @start.north
  x = products(west, west + square.side() * 100, eastward)
  y = products(south, south + square.side() * 100, northward)
  Span { low: (x.low + y.low).floor_div(@length), high: (x.high + y.high).ceil_div(@length) }
}

// From an antenna to anywhere on the map.
type Displacement = Int where -(1 << 34) <= it <= 1 << 34

// Returns the range of `n * factor`, for n from `first` to `last`.
fn products(first: Displacement, last: Displacement, factor: Step) -> Span {
  claim never panics
  claim -(1 << 60) <= result.low and result.high <= 1 << 60

  Span { low: min(first * factor, last * factor), high: max(first * factor, last * factor) }
}

// Returns a floor for a stretch, at `offset` or more to one side. Leaving the earth's bulge aside,
// the zone has to be lowest somewhere in `part` of it.
fn Zone.floor_along(self, stretch: Span, part: Span, offset: Int) -> Floor? {
  require 0 <= stretch.low and stretch.high <= @extent and offset >= 0
  require stretch.low <= part.low and part.high <= stretch.high
  claim never panics

  depth = try @depth(widest_bow(part, @extent), offset)

  // On a nearly vertical link, a centimetre's rounding on the map can be a metre in height.
  underside = max(@tip_height + @lowest_axis(part) - depth, @bottom)
  @start.altitude + underside - @bulge(widest_bow(stretch, @extent))
}

// At distances d1 and d2 from the zone's tips, its bow is d1 * d2 / (d1 + d2). Both the earth's
// bulge and the square of the zone's radius are in proportion to it. It's greatest at the middle.
type Bow = Int where 0 <= it <= max_length

fn widest_bow(stretch: Span, length: Length) -> Bow {
  require 0 <= stretch.low and stretch.high <= length
  claim never panics
  claim every d1 in stretch.low..=stretch.high { result * length >= d1 * (length - d1) }

  at = min(max(length / 2, stretch.low), stretch.high)
  prove every d1 in stretch.low..=stretch.high { (at - d1) * (length - at - d1) >= 0 }
  (at * (length - at)).ceil_div(length)
}

fn Zone.bulge(self, bow: Bow) -> Int {
  claim never panics
  claim 0 <= result <= 1 << 58
  claim result * @diameter >= bow * @extent

  (bow * @extent).ceil_div(@diameter)
}

// Returns how far the zone hangs below its axis, `offset` to one side of it, or none if it isn't
// that wide.
fn Zone.depth(self, bow: Bow, offset: Int) -> Int? {
  require offset >= 0
  claim never panics
  claim if result is some(depth) { 0 <= depth <= 1 << 58 }
  claim if result is none { offset * offset * 10_000 > bow * @girth }
  claim if result is some(depth) {
    across = depth * @extent / @slant_length
    (across * across + offset * offset) * 10_000 >= bow * @girth
  }

  radius_squared = (bow * @girth).ceil_div(10_000)
  if offset > radius_squared.isqrt() { return none }
  below = (radius_squared - offset * offset).isqrt() + 1
  (below * @slant_length).ceil_div(@extent)
}

// This is measured from the first tip.
fn Zone.lowest_axis(self, stretch: Span) -> Int {
  require 0 <= stretch.low and stretch.high <= @extent
  claim never panics
  claim -(1 << 60) <= result <= 1 << 60
  claim every along in [stretch.low, stretch.high] { result * @extent <= along * @rise }

  products(stretch.low, stretch.high, @rise).low.floor_div(@extent)
}

pub spec fn Antenna.is_above(self, lower: Antenna, extra: Int) -> Bool {
  @east == lower.east and @north == lower.north and @altitude == lower.altitude + extra
}

// Raising both masts lifts the floor by just as much, over the same cells. So a depth into the zone
// is the extra height that's needed, no more and no less.
pub proof fn raising_lifts_the_floor(
  masts: (Antenna, Antenna),
  raised: (Antenna, Antenna),
  extra: Int,
  frequency: Gigahertz,
  criteria: Criteria,
  cell: Cell,
) {
  require raised.0.is_above(masts.0, extra), raised.1.is_above(masts.1, extra)
  claim if Zone(masts.0, masts.1, frequency, criteria) returns low
      and Zone(raised.0, raised.1, frequency, criteria) returns high {
    match low.floor_at(cell) {
      some(floor) => high.floor_at(cell) is some(lifted) and lifted == floor + extra
      none => high.floor_at(cell) is none
    }
  }
}

// Nothing that's under a square's floor can reach the zone in any cell of that square.
pub proof fn floor_bounds_its_cells(zone: Zone, square: Square, cell: Cell) {
  require square.has(cell)
  claim if zone.floor_at(cell) is some(floor) {
    zone.floor_over(square) is some(lower) and lower <= floor
  }

  projection_grows(zone, square, cell, zone.eastward, zone.northward)
  projection_grows(zone, square, cell, zone.northward, -zone.eastward)
  if zone.place(square) is some(outer) and zone.place(cell.as_square()) is some(inner) {
    floor_falls(zone, outer, inner, zone.lowest_part(inner.stretch, inner.offset))
  }
}
