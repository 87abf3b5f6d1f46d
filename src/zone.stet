// The cigar-shaped space that a link needs: its first Fresnel zone, over a curved earth.
//
// Lengths here are whole centimetres, and each rounding makes the zone larger. So a coarse square
// and the cells in it can't disagree through rounding, as they could with floats.
import ./grid { Cell, Square }

pub const max_coordinate_metres = 60_000_000
pub const min_length_metres = 1
pub const max_length_metres = 500_000

pub type Coordinate = Int where -max_coordinate_metres * 100 <= it <= max_coordinate_metres * 100

// Above sea level.
pub type Altitude = Int where -100_000 <= it <= 1_100_000

pub data Antenna { east: Coordinate, north: Coordinate, altitude: Altitude }

pub type Gigahertz = F64 where 0.03 <= it <= 300.0, "must be from 0.03 to 300"
pub type Percent = Int where 1 <= it <= 100
pub type KFactor = F64 where 0.1 <= it <= 100.0, "must be from 0.1 to 100"

pub const standard_k_factor: KFactor = 4.0 / 3.0

// The planner's standard for a clear path.
pub data Criteria {
  // How much of the zone's radius has to be empty.
  clearance: Percent = 100,
  // The air bends radio waves as if the earth's radius were this many times larger.
  k_factor: KFactor = standard_k_factor,
}

const light_speed = 299_792_458.0  // metres a second
const earth_diameter = 1_274_200_000.0

type Positive = Int where it > 0

pub type Zone {
  start: Antenna,
  // From the first antenna to the second.
  eastward: Int,
  northward: Int,
  rise: Int,
  pub readonly length: Positive,  // on the map
  slant_length: Positive,
  // The zone's radius squared is this times the `bow`, over 10,000.
  girth: Positive,
  // The earth's diameter, as radio waves see it.
  diameter: Positive,
}

pub type BadLength = too_short | too_long

pub fn Zone.new(start: Antenna, end: Antenna, frequency: Gigahertz, criteria: Criteria) -> Zone {
  eastward = end.east - start.east
  northward = end.north - start.north
  rise = end.altitude - start.altitude
  length = F64(eastward).hypot(F64(northward))
  if length < F64(min_length_metres * 100) { fail BadLength.too_short }
  if length > F64(max_length_metres * 100) { fail BadLength.too_long }

  slant_length = length.hypot(F64(rise))
  wavelength_microns = light_speed / frequency / 1000.0
  share = F64(criteria.clearance) / 100.0
  Zone {
    start,
    eastward,
    northward,
    rise,
    length: whole(length.round()),
    slant_length: whole(slant_length.round()),
    girth: whole((wavelength_microns * share * share * slant_length / length).ceil()),
    diameter: whole((earth_diameter * criteria.k_factor).floor()),
  }
}

fn whole(value: F64) -> Positive {
  value.to_int(low: 1) else panic("a link's sizes are positive")
}

// Returns the greatest altitude that anything in this cell may have without entering the zone, or
// none if the zone doesn't pass over the cell.
pub fn Zone.floor_at(self, cell: Cell) -> Int? { @floor_over(cell.as_square()) }

// Returns an altitude that the zone stays above everywhere in this square, or none if it's sure to
// miss the square. The smaller the square, the closer this is to the zone's real underside.
pub fn Zone.floor_over(self, square: Square) -> Int? {
  along = @project(square, @eastward, @northward)
  across = @project(square, @northward, -@eastward)
  if along.high < 0 or along.low > @length { return none }

  stretch = Span { low: max(along.low, 0), high: min(along.high, @length) }
  bow = widest_bow(stretch, @length)
  offset = max(0, max(across.low, -across.high))
  depth = try @depth(bow, offset)
  @lowest_sight_line(stretch) - scale_up(bow, @length, @diameter) - depth
}

// Returns how far along the link a cell under the zone begins.
pub fn Zone.distance_to(self, cell: Cell) -> Int {
  max(@project(cell.as_square(), @eastward, @northward).low, 0)
}

data Span { low: Int, high: Int }

// Returns how far the square lies from the first antenna, in a direction that's given as a vector
// of the link's own length.
fn Zone.project(self, square: Square, eastward: Int, northward: Int) -> Span {
  x = products(square.west * 100 - @start.east, square.side() * 100, eastward)
  y = products(square.south * 100 - @start.north, square.side() * 100, northward)
  Span { low: (x.low + y.low).floor_div(@length), high: (x.high + y.high).ceil_div(@length) }
}

// Returns the range of `n * factor`, for n from `first` to `first + width`.
fn products(first: Int, width: Int, factor: Int) -> Span {
  a = first * factor
  b = (first + width) * factor
  Span { low: min(a, b), high: max(a, b) }
}

// At distances d1 and d2 from the ends of a link, its bow is d1 * d2 / (d1 + d2). Both the earth's
// bulge and the square of the zone's radius are in proportion to it. It's greatest at the middle.
fn widest_bow(stretch: Span, length: Positive) -> Int {
  at = min(max(length / 2, stretch.low), stretch.high)
  (at * (length - at)).ceil_div(length)
}

// Returns how far the zone hangs below the line of sight, `offset` to one side of that line, or
// none if it isn't that wide. A vertical cut through a sloping zone is deeper than its radius.
fn Zone.depth(self, bow: Int, offset: Int) -> Int? {
  radius_squared = scale_up(bow, @girth, 10_000)
  if offset > radius_squared.isqrt() { return none }
  scale_up((radius_squared - offset * offset).isqrt() + 1, @slant_length, @length)
}

fn Zone.lowest_sight_line(self, stretch: Span) -> Int {
  @start.altitude + products(stretch.low, stretch.high - stretch.low, @rise).low.floor_div(@length)
}

fn scale_up(value: Int, numerator: Positive, denominator: Positive) -> Int {
  (value * numerator).ceil_div(denominator)
}
