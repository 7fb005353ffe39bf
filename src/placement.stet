// Where a face lies once the sheet is folded.
import ./grid { Line, Point }

// Moves a point by swapping its coordinates, then negating them, and then shifting it. These are
// just the motions that reflections in the grid's lines can add up to.
pub data Placement { swaps: Bool, negates_x: Bool, negates_y: Bool, shift: Point }

pub const unmoved = Placement {
  swaps: false,
  negates_x: false,
  negates_y: false,
  shift: Point { x: 0, y: 0 },
}

pub fn Placement.apply(self, point: Point) -> Point {
  (x, y) = if @swaps { (point.y, point.x) } else { (point.x, point.y) }
  Point {
    x: @shift.x + if @negates_x { -x } else { x },
    y: @shift.y + if @negates_y { -y } else { y },
  }
}

// Whether the side of the paper that the designer drew on now faces away.
pub fn Placement.is_turned_over(self) -> Bool { @swaps != (@negates_x != @negates_y) }

// Returns the placement of the face on the other side of a crease along this line.
pub fn Placement.across(self, line: Line) -> Placement {
  mirror = reflection_in(line)
  Placement {
    swaps: @swaps != mirror.swaps,
    negates_x: @negates_x != if @swaps { mirror.negates_y } else { mirror.negates_x },
    negates_y: @negates_y != if @swaps { mirror.negates_x } else { mirror.negates_y },
    shift: @apply(mirror.shift),
  }
}

fn reflection_in(line: Line) -> Placement {
  offset = line.offset
  match line.axis {
    :horizontal => Placement { ..unmoved, negates_y: true, shift: Point { x: 0, y: 2 * offset } }
    :vertical => Placement { ..unmoved, negates_x: true, shift: Point { x: 2 * offset, y: 0 } }
    :falling => Placement { ..unmoved, swaps: true, shift: Point { x: offset, y: -offset } }
    :rising => Placement {
      swaps: true,
      negates_x: true,
      negates_y: true,
      shift: Point { x: offset, y: offset },
    }
  }
}
