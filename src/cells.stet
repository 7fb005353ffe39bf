// Cuts the folded paper into cells, so that the same faces cover every spot of a cell.
import random
import ./grid { Axis, Line }
import ./shape { Shape }
import ./work { Budget }

// A face's position in the list of faces.
pub type Face = u32

// At least one face covers a cell. Neighboring cells may have the same faces.
pub data Cell { shape: Shape, faces: List<Face> }

// A cell that's still to be cut, with the faces that may cover a part of it.
data Uncut { cell: Cell, nearby: List<Face> }

// Cuts along the faces' sides, so the work doesn't grow with the size of the sheet.
pub fn cut(shapes: [Shape], edit budget: Budget) -> List<Cell> {
  whole = Cell { shape: Shape.around(shapes.flat_map(shape => shape.corners())), faces: [] }
  all_faces = List.filled_by(shapes.size, face => Face(face))
  var cells = List<Cell>(), waiting: List<Uncut> = [Uncut { cell: whole, nearby: all_faces }]

  // Cuts in a shuffled order are balanced, where those in the faces' order would shave off slivers.
  var rng = random.new(0)
  while waiting.pop() is some(next) {
    budget.spend(2000 + 30 * (next.cell.faces.size + next.nearby.size))
    var cell = next.cell, partial = List<Face>()
    for face in next.nearby {
      if not shapes[face].overlaps(cell.shape) { continue }
      if side_through(shapes[face], cell.shape) is none {
        cell.faces.push(face)
      } else {
        partial.push(face)
      }
    }

    if rng.choice(partial) is some(face) {
      line = side_through(shapes[face], cell.shape) else panic("the face covers only a part")
      for shape in cell.shape.halves(line) {
        waiting.push(Uncut { cell: Cell { shape, faces: cell.faces }, nearby: partial })
      }
    } else if not cell.faces.is_empty() {
      cells.push(cell)
    }
  }

  cells
}

// Returns a line that bounds the face and passes through the cell. An odd offset is never a side:
// it's where a corner of the face lies at the center of a square.
fn side_through(face: Shape, cell: Shape) -> Line? {
  for axis in Axis.all {
    (bounds, reach) = (face.extent(axis), cell.extent(axis))
    for offset in [bounds.low, bounds.high] {
      if offset % 2 == 0 and reach.low < offset < reach.high { return Line { axis, offset } }
    }
  }

  none
}
