// Each part of a floor's arithmetic can only lower it when the square grows.
part of zone

spec fn Span.holds(self, inner: Span) -> Bool { @low <= inner.low and inner.high <= @high }

proof fn quotients_grow(small: Int, large: Int, divisor: Int) {
  require small <= large, divisor > 0
  claim small.floor_div(divisor) <= large.floor_div(divisor)
  claim small.ceil_div(divisor) <= large.ceil_div(divisor)
}

proof fn root_grows(small: Int, large: Int) {
  require 0 <= small <= large <= Int.max_value()
  claim small.isqrt() <= large.isqrt()
}

proof fn projection_grows(zone: Zone, square: Square, cell: Cell, eastward: Step, northward: Step) {
  require square.has(cell)
  claim zone.project(square, eastward, northward)
    .holds(zone.project(cell.as_square(), eastward, northward))

  west = square.west * 100 - zone.start.east
  south = square.south * 100 - zone.start.north
  x = cell.east * 100 - zone.start.east
  y = cell.north * 100 - zone.start.north
  side = square.side() * 100
  quotients_grow(
    products(west, west + side, eastward).low + products(south, south + side, northward).low,
    products(x, x + 100, eastward).low + products(y, y + 100, northward).low,
    zone.length,
  )
  quotients_grow(
    products(x, x + 100, eastward).high + products(y, y + 100, northward).high,
    products(west, west + side, eastward).high + products(south, south + side, northward).high,
    zone.length,
  )
}

proof fn bow_grows(outer: Span, inner: Span, length: Length) {
  require outer.holds(inner), 0 <= outer.low, outer.high <= length
  claim widest_bow(inner, length) <= widest_bow(outer, length)

  near = min(max(length / 2, outer.low), outer.high)
  far = min(max(length / 2, inner.low), inner.high)
  prove (near - far) * (length - near - far) >= 0
}

proof fn depth_grows(zone: Zone, wide: Bow, near: Int, narrow: Bow, far: Int) {
  require narrow <= wide, 0 <= near <= far <= Int.max_value()
  claim if zone.depth(narrow, far) is some(shallow) {
    zone.depth(wide, near) is some(deep) and shallow <= deep
  }

  small = (narrow * zone.girth).ceil_div(10_000)
  large = (wide * zone.girth).ceil_div(10_000)
  if far <= small.isqrt() {
    prove near * near <= far * far <= small
    root_grows(small - far * far, large - near * near)
  }
}

proof fn floor_falls(zone: Zone, outer: Place, inner: Place, part: Span) {
  require outer.stretch.holds(inner.stretch), inner.stretch.holds(part)
  require 0 <= outer.stretch.low, outer.stretch.high <= zone.extent
  require 0 <= outer.offset <= inner.offset
  claim if zone.floor_along(inner.stretch, part, inner.offset) is some(floor) {
    zone.floor_along(outer.stretch, outer.stretch, outer.offset) is some(lower) and lower <= floor
  }

  wide = widest_bow(outer.stretch, zone.extent)
  narrow = widest_bow(inner.stretch, zone.extent)
  bow_grows(outer.stretch, inner.stretch, zone.extent)
  bow_grows(outer.stretch, part, zone.extent)
  depth_grows(zone, wide, outer.offset, widest_bow(part, zone.extent), inner.offset)
  quotients_grow(narrow * zone.extent, wide * zone.extent, zone.diameter)
  quotients_grow(
    products(outer.stretch.low, outer.stretch.high, zone.rise).low,
    products(part.low, part.high, zone.rise).low,
    zone.extent,
  )
}
