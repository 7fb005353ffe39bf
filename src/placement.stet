// Where a face lies once the sheet is folded.
import ./grid { Line, Point }

// Moves a point by swapping its coordinates, then negating them, and then shifting it. These are
// just the motions that reflections in the grid's lines can add up to.
pub data Placement { swaps: Bool, negates_x: Bool, negates_y: Bool, shift: Point }

pub const unmoved = Placement {
  swaps: false,
  negates_x: false,
  negates_y: false,
  shift: Point { x: 0, y: 0 },
}

// Any point of the plane, for claims.
pub spec data Spot { x: Int, y: Int }

pub spec fn spot_of(point: Point) -> Spot { Spot { x: point.x, y: point.y } }

pub spec fn Placement.moves(self, spot: Spot) -> Spot {
  (x, y) = if @swaps { (spot.y, spot.x) } else { (spot.x, spot.y) }
  Spot {
    x: @shift.x + if @negates_x { -x } else { x },
    y: @shift.y + if @negates_y { -y } else { y },
  }
}

pub spec fn mirrored(line: Line, spot: Spot) -> Spot {
  match line.axis {
    :horizontal => Spot { x: spot.x, y: 2 * line.offset - spot.y }
    :vertical => Spot { x: 2 * line.offset - spot.x, y: spot.y }
    :falling => Spot { x: spot.y + line.offset, y: spot.x - line.offset }
    :rising => Spot { x: line.offset - spot.y, y: line.offset - spot.x }
  }
}

// Whether the paper at `far` is the paper at `near`, folded over along the line.
pub spec fn is_folded_over(near: Placement, line: Line, far: Placement) -> Bool {
  every spot: Spot { far.moves(spot) == near.moves(mirrored(line, spot)) }
}

spec fn squared_distance(a: Spot, b: Spot) -> Int {
  (a.x - b.x) * (a.x - b.x) + (a.y - b.y) * (a.y - b.y)
}

pub proof fn paper_is_not_stretched(placement: Placement, a: Spot, b: Spot) {
  claim squared_distance(placement.moves(a), placement.moves(b)) == squared_distance(a, b)
}

// The faces on the two sides of a crease put each point of it in the same place.
pub proof fn paper_is_not_torn(near: Placement, line: Line, far: Placement, point: Point) {
  require is_folded_over(near, line, far)
  claim if line.axis.offset(point) == line.offset {
    near.moves(spot_of(point)) == far.moves(spot_of(point))
  }
}

pub fn Placement.apply(self, point: Point) -> Point {
  claim spot_of(result) == @moves(spot_of(point))

  (x, y) = if @swaps { (point.y, point.x) } else { (point.x, point.y) }
  Point {
    x: @shift.x + if @negates_x { -x } else { x },
    y: @shift.y + if @negates_y { -y } else { y },
  }
}

// Whether the side of the paper that the designer drew on now faces away.
pub fn Placement.is_turned_over(self) -> Bool { @swaps != (@negates_x != @negates_y) }

// Returns the placement of the face on the other side of a crease along this line.
pub fn Placement.across(self, line: Line) -> Placement {
  claim is_folded_over(self, line, result) and is_folded_over(result, line, self)
  claim result.is_turned_over() != @is_turned_over()

  mirror = reflection_in(line)
  Placement {
    swaps: @swaps != mirror.swaps,
    negates_x: @negates_x != if @swaps { mirror.negates_y } else { mirror.negates_x },
    negates_y: @negates_y != if @swaps { mirror.negates_x } else { mirror.negates_y },
    shift: @apply(mirror.shift),
  }
}

fn reflection_in(line: Line) -> Placement {
  offset = line.offset
  match line.axis {
    :horizontal => Placement { ..unmoved, negates_y: true, shift: Point { x: 0, y: 2 * offset } }
    :vertical => Placement { ..unmoved, negates_x: true, shift: Point { x: 2 * offset, y: 0 } }
    :falling => Placement { ..unmoved, swaps: true, shift: Point { x: offset, y: -offset } }
    :rising => Placement {
      swaps: true,
      negates_x: true,
      negates_y: true,
      shift: Point { x: offset, y: offset },
    }
  }
}
