// Points and lines of the grid. Lengths count half squares, so that the center of a square, where
// its diagonals cross, has whole coordinates and all the geometry is exact.
import ./notation { halves_in, is_word, point_in }

// x runs to the right, and y runs down, from the sheet's top left corner.
pub data Point { x: Int, y: Int }

// Writes a length in squares, as the designer does.
pub fn in_squares(halves: Int) -> Text {
  claim halves_in(result) == halves and is_word(result) and not result.has(',')

  sign = if halves < 0 { "-" } else { "" }
  half = if halves % 2 == 0 { "" } else { ".5" }
  "{sign}{halves.abs() / 2}{half}"
}

pub Point is Shown {
  fn text(self) -> Text {
    claim point_in(result) == (@x, @y) and is_word(result)

    "{in_squares(@x)},{in_squares(@y)}"
  }
}

// A way to leave a point, in steps of 45° clockwise from east.
pub type Heading = Int where 0 <= it < 8

pub fn turned(heading: Heading, steps: Int) -> Heading { (heading + steps).floor_mod(8) }

// The four ways that a crease can run. Positions along an axis grow toward `forward`.
pub table Axis | forward: Heading {
  horizontal   | 0
  falling      | 1
  vertical     | 2
  rising       | 3
}

// Returns the number that all the points of a line along this axis share.
pub table Axis.offset(self, point: Point) -> Int {
  :horizontal | _ => point.y
  :falling    | _ => point.x - point.y
  :vertical   | _ => point.x
  :rising     | _ => point.x + point.y
}

// Returns how far along this axis a point is.
pub fn Axis.position(self, point: Point) -> Int {
  if self is :horizontal { point.x } else { point.y }
}

// Lines have no ends. One with an even offset runs through corners of the grid's squares.
pub data Line { axis: Axis, offset: Int }

pub spec fn Line.has(self, point: Point) -> Bool {
  match @axis {
    :horizontal => point.y == @offset
    :falling => point.x == @offset + point.y
    :vertical => point.x == @offset
    :rising => point.x == @offset - point.y
  }
}

// Returns none if the points are neither in a row, in a column nor on a diagonal.
pub fn Line.through(a: Point, b: Point) -> Line? {
  axis = try Axis.all.first_where(axis => axis.offset(a) == axis.offset(b))
  Line { axis, offset: axis.offset(a) }
}

pub fn Line.point_at(self, position: Int) -> Point {
  claim @axis.offset(result) == @offset and @axis.position(result) == position

  match @axis {
    :horizontal => Point { x: position, y: @offset }
    :falling => Point { x: @offset + position, y: position }
    :vertical => Point { x: @offset, y: position }
    :rising => Point { x: @offset - position, y: position }
  }
}

// Returns the position on this line where the other crosses it.
pub fn Line.crossing(self, other: Line) -> Int {
  require @axis != other.axis, @offset % 2 == 0, other.offset % 2 == 0
  claim if @point_at(result) returns point { other.axis.offset(point) == other.offset }

  at_zero = other.axis.offset(@point_at(0))
  per_step = other.axis.offset(@point_at(1)) - at_zero
  (other.offset - at_zero) / per_step
}

expect [0, 1, 4, -1, -5].map(in_squares) == ["0", "0.5", "2", "-0.5", "-2.5"]
expect Line.through(Point { x: 0, y: 4 }, Point { x: 3, y: 1 }) == Line { axis: :rising, offset: 4 }
expect Line.through(Point { x: 0, y: 0 }, Point { x: 4, y: 2 }) is none
