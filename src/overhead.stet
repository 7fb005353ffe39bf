// What can be seen of the stacked paper from above.
import ./cells { Cell, Face }
import ./grid { Line, Point }
import ./shape { Side }

// Takes a cell whose faces are a pile.
pub fn top_of(cell: Cell) -> Face { cell.faces[cell.faces.size - 1] }

// An end of a cell's side.
data End { top: Face, line: Line, position: Int }

// Returns the outline of the part of each face that shows.
pub fn edges(cells: [Cell]) -> List<(Point, Point)> {
  var ends = List<End>()
  for cell in cells {
    for Side { line, ends: corners } in cell.shape.sides() {
      for corner in corners {
        ends.push(End { top: top_of(cell), line, position: line.axis.position(corner) })
      }
    }
  }

  // A stretch of a line is an edge if the face shows on just one side of it. So two sides that end
  // together cancel out, and the ends that are left start and stop an edge by turns.
  ends.sort_by(end => (end.top, Int(end.line.axis), end.line.offset, end.position))
  points = ends
    .chunks_by(end => end)
    .filter(same => same.size % 2 == 1)
    .map(same => same[0].line.point_at(same[0].position))
  List.filled_by(points.size / 2, edge => (points[2 * edge], points[2 * edge + 1]))
}
