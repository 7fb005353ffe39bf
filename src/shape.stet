// Convex shapes whose sides follow the grid's axes, as every face's do.
import ./grid { Axis, Line, Point }
import ./placement { Spot }

// The lowest and the highest offset that a shape reaches, for one axis.
pub data Extent { low: Int, high: Int }

fn Extent.around(corners: [Point], axis: Axis) -> Extent {
  first = axis.offset(corners[0])
  var extent = Extent { low: first, high: first }
  for corner in corners {
    extent.low = min(extent.low, axis.offset(corner))
    extent.high = max(extent.high, axis.offset(corner))
  }

  extent
}

pub fn Extent.overlaps(self, other: Extent) -> Bool { @low < other.high and other.low < @high }

fn Extent.within(self, low: Int, high: Int) -> Extent {
  Extent { low: max(@low, low), high: min(@high, high) }
}

fn Extent.inset(self, margin: Int) -> Extent { Extent { low: @low + margin, high: @high - margin } }

fn Extent.shared(self, b: Extent, c: Extent) -> Extent {
  @within(b.low, b.high).within(c.low, c.high)
}

// Such a shape is fixed by its extents, each of which it reaches. `falling` bounds x - y, and
// `rising` bounds x + y.
pub data Shape { xs: Extent, ys: Extent, falling: Extent, rising: Extent }

pub fn Shape.around(corners: [Point]) -> Shape {
  Shape {
    xs: Extent.around(corners, :vertical),
    ys: Extent.around(corners, :horizontal),
    falling: Extent.around(corners, :falling),
    rising: Extent.around(corners, :rising),
  }
}

// Touching isn't overlapping. A stretch of a line overlaps a shape if it passes through its inside.
pub fn Shape.overlaps(self, other: Shape) -> Bool {
  @xs.overlaps(other.xs)
    and @ys.overlaps(other.ys)
    and @falling.overlaps(other.falling)
    and @rising.overlaps(other.rising)
}

// The spot is strictly inside. It's measured in eighths of the usual unit, which is fine enough
// that every area holds one.
pub spec fn Shape.holds(self, spot: Spot) -> Bool {
  8 * @xs.low < spot.x < 8 * @xs.high
    and 8 * @ys.low < spot.y < 8 * @ys.high
    and 8 * @falling.low < spot.x - spot.y < 8 * @falling.high
    and 8 * @rising.low < spot.x + spot.y < 8 * @rising.high
}

pub spec fn cover_a_spot(a: Shape, b: Shape, c: Shape) -> Bool {
  any spot: Spot { a.holds(spot) and b.holds(spot) and c.holds(spot) }
}

// Goes half way across the shape, and then half way down.
spec fn Shape.middle(self) -> Spot {
  Shape { xs, ys, falling, rising } = self
  left = max(
    max(2 * xs.low, falling.low + rising.low),
    2 * max(falling.low + ys.low, rising.low - ys.high),
  )
  right = min(
    min(2 * xs.high, falling.high + rising.high),
    2 * min(falling.high + ys.high, rising.high - ys.low),
  )
  x = left + right
  top = max(4 * ys.low, max(x - 4 * falling.high, 4 * rising.low - x))
  bottom = min(4 * ys.high, min(x - 4 * falling.low, 4 * rising.high - x))
  Spot { x: 2 * x, y: top + bottom }
}

// Whether some area lies in all three. Each two of them may overlap without that.
pub fn share_area(a: Shape, b: Shape, c: Shape) -> Bool {
  claim result == cover_a_spot(a, b, c)

  shared = Shape {
    xs: a.xs.shared(b.xs, c.xs),
    ys: a.ys.shared(b.ys, c.ys),
    falling: a.falling.shared(b.falling, c.falling),
    rising: a.rising.shared(b.rising, c.rising),
  }

  shared.has_area()
}

// This needs no tight extents. By Helly's theorem, it's enough that every three bounds leave an
// area.
fn Shape.has_area(self) -> Bool {
  claim if result {
    @holds(@middle())
  } else {
    every spot: Spot { not @holds(spot) }
  }

  Shape { xs, ys, falling, rising } = self
  [xs, ys, falling, rising].all(extent => extent.low < extent.high)
    and falling.overlaps(Extent { low: xs.low - ys.high, high: xs.high - ys.low })
    and rising.overlaps(Extent { low: xs.low + ys.low, high: xs.high + ys.high })
    and rising.overlaps(Extent { low: 2 * xs.low - falling.high, high: 2 * xs.high - falling.low })
    and rising.overlaps(Extent { low: 2 * ys.low + falling.low, high: 2 * ys.high + falling.high })
}

table Shape.extent(self, axis: Axis) -> Extent {
  _ | :horizontal => @ys
  _ | :falling    => @falling
  _ | :vertical   => @xs
  _ | :rising     => @rising
}

pub fn Shape.is_cut_by(self, line: Line) -> Bool {
  Extent { low, high } = @extent(line.axis)
  low < line.offset < high
}

// Returns the parts of the shape on the two sides of a line that passes through it.
pub fn Shape.halves(self, line: Line) -> [Shape; 2] {
  Extent { low, high } = @extent(line.axis)
  [
    @with_extent(line.axis, Extent { low, high: line.offset }).tightened(),
    @with_extent(line.axis, Extent { low: line.offset, high }).tightened(),
  ]
}

// Returns where the middle of an upright box can go, if it's to stay inside the shape.
pub fn Shape.room_for(self, half_width: Int, half_height: Int) -> Shape? {
  inner = Shape {
    xs: @xs.inset(half_width),
    ys: @ys.inset(half_height),
    falling: @falling.inset(half_width + half_height),
    rising: @rising.inset(half_width + half_height),
  }

  if inner.has_area() { inner.tightened() } else { none }
}

fn Shape.with_extent(self, axis: Axis, extent: Extent) -> Shape {
  match axis {
    :horizontal => Shape { ..self, ys: extent }
    :falling => Shape { ..self, falling: extent }
    :vertical => Shape { ..self, xs: extent }
    :rising => Shape { ..self, rising: extent }
  }
}

// Shrinks each extent to what every two of the others allow.
fn Shape.tightened(self) -> Shape {
  Shape { xs, ys, falling, rising } = self
  Shape {
    xs: xs
      .within(falling.low + ys.low, falling.high + ys.high)
      .within(rising.low - ys.high, rising.high - ys.low)
      .within((rising.low + falling.low) / 2, (rising.high + falling.high) / 2),
    ys: ys
      .within(xs.low - falling.high, xs.high - falling.low)
      .within(rising.low - xs.high, rising.high - xs.low)
      .within((rising.low - falling.high) / 2, (rising.high - falling.low) / 2),
    falling: falling
      .within(xs.low - ys.high, xs.high - ys.low)
      .within(2 * xs.low - rising.high, 2 * xs.high - rising.low)
      .within(rising.low - 2 * ys.high, rising.high - 2 * ys.low),
    rising: rising
      .within(xs.low + ys.low, xs.high + ys.high)
      .within(2 * xs.low - falling.high, 2 * xs.high - falling.low)
      .within(2 * ys.low + falling.low, 2 * ys.high + falling.high),
  }
}

// The corners are in clockwise order.
pub fn Shape.corners(self) -> List<Point> {
  var corners: List<Point> = [
    Point { x: @rising.low - @ys.low, y: @ys.low },
    Point { x: @falling.high + @ys.low, y: @ys.low },
    Point { x: @xs.high, y: @xs.high - @falling.high },
    Point { x: @xs.high, y: @rising.high - @xs.high },
    Point { x: @rising.high - @ys.high, y: @ys.high },
    Point { x: @falling.low + @ys.high, y: @ys.high },
    Point { x: @xs.low, y: @xs.low - @falling.low },
    Point { x: @xs.low, y: @rising.low - @xs.low },
  ]

  corners.dedup()
  if corners[0] == corners[corners.size - 1] { corners.truncate(corners.size - 1) }
  corners
}

pub data Side { line: Line, ends: [Point; 2] }

pub fn Shape.sides(self) -> List<Side> {
  corners = @corners()
  List.filled_by(corners.size, at => {
    (from, to) = (corners[at], corners[(at + 1) % corners.size])
    Side { line: Line.through(from, to) else panic("sides follow the axes"), ends: [from, to] }
  })
}
