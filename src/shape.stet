// Convex shapes whose sides follow the grid's axes, as every face's do.
import ./grid { Axis, Point }

// The lowest and the highest offset that a shape reaches, for one axis.
pub data Extent { low: Int, high: Int }

fn Extent.around(corners: [Point], axis: Axis) -> Extent {
  first = axis.offset(corners[0])
  var extent = Extent { low: first, high: first }
  for corner in corners {
    extent.low = min(extent.low, axis.offset(corner))
    extent.high = max(extent.high, axis.offset(corner))
  }

  extent
}

fn Extent.overlaps(self, other: Extent) -> Bool { @low < other.high and other.low < @high }

// Such a shape is fixed by its extents. `falling` bounds x - y, and `rising` bounds x + y.
pub data Shape { xs: Extent, ys: Extent, falling: Extent, rising: Extent }

pub fn Shape.around(corners: [Point]) -> Shape {
  Shape {
    xs: Extent.around(corners, :vertical),
    ys: Extent.around(corners, :horizontal),
    falling: Extent.around(corners, :falling),
    rising: Extent.around(corners, :rising),
  }
}

// Touching isn't overlapping.
pub fn Shape.overlaps(self, other: Shape) -> Bool {
  @xs.overlaps(other.xs)
    and @ys.overlaps(other.ys)
    and @falling.overlaps(other.falling)
    and @rising.overlaps(other.rising)
}
