// Cuts the folded paper into cells, so that the same faces cover every spot of a cell.
import random
import ./grid { Line }
import ./shape { Shape, Side }
import ./work { Budget }

// A face's position in the list of faces.
pub type Face = u32

// At least one face covers a cell. Neighboring cells may have the same faces.
pub data Cell { shape: Shape, faces: List<Face> }

// A cell that's still to be cut, with the faces that may cover a part of it.
data Uncut { cell: Cell, nearby: List<Face> }

// Cuts along the faces' sides, so the work doesn't grow with the size of the sheet.
pub fn cut(shapes: [Shape], edit budget: Budget) -> List<Cell> {
  whole = Cell { shape: Shape.around(shapes.flat_map(shape => shape.corners())), faces: [] }
  sides = shapes.map(shape => shape.sides())
  all_faces = List.filled_by(shapes.size, face => Face(face))
  var cells = List<Cell>(), waiting: List<Uncut> = [Uncut { cell: whole, nearby: all_faces }]

  // Cuts in a shuffled order are balanced, where those in the faces' order would shave off slivers.
  var rng = random.new(0)
  while waiting.pop() is some(next) {
    budget.spend(2000 + 30 * (next.cell.faces.size + next.nearby.size))
    var cell = next.cell, partial = List<Face>()
    for face in next.nearby {
      if not shapes[face].overlaps(cell.shape) { continue }
      if side_through(sides[face], cell.shape) is none {
        cell.faces.push(face)
      } else {
        partial.push(face)
      }
    }

    if rng.choice(partial) is some(face) {
      line = side_through(sides[face], cell.shape) else panic("the face covers only a part")
      for shape in cell.shape.halves(line) {
        waiting.push(Uncut { cell: Cell { shape, faces: cell.faces }, nearby: partial })
      }
    } else if not cell.faces.is_empty() {
      cells.push(cell)
    }
  }

  cells
}

fn side_through(sides: [Side], cell: Shape) -> Line? {
  sides.first_where(side => cell.is_cut_by(side.line))?.line
}
