// What it means for the layers to be stacked, and a check of an order against that.
import bitset { BitSet }
import ./cells { Face }
import ./folding { Folded }
import ./grid { Line }
import ./mesh { Mesh }
import ./pattern { Direction }
import ./shape { Shape, share_area }
import ./work { Budget }

// That one face lies below another.
pub data Fact { lower: Face, upper: Face }

pub fn Fact.reversed(self) -> Fact { Fact { lower: @upper, upper: @lower } }

// Puts one of every two faces below the other, which only means something where they overlap. So it
// can hold a ring. `covered` has, for each face, the earlier faces that it lies above.
pub data Order { covered: List<BitSet> }

pub fn Order.is_below(self, lower: Face, upper: Face) -> Bool {
  if lower <= upper { lower < upper and @covers(upper, lower) } else { not @covers(lower, upper) }
}

fn Order.covers(self, later: Face, earlier: Face) -> Bool {
  @covered.get(later) is some(faces) and faces.has(earlier)
}

pub fn Order.has(self, fact: Fact) -> Bool { @is_below(fact.lower, fact.upper) }

// The side that two faces share, where it lands. `front` is the one whose front looks up.
pub data Fold { front: Face, back: Face, line: Line, reach: Shape }

// Returns what it takes for a crease to be a valley, which brings the front sides together.
pub fn as_valley(folded: Folded, crease: Size) -> Fact {
  hinge = folded.hinges[crease]
  fact = Fact { lower: Face(hinge.left), upper: Face(hinge.right) }
  if folded.faces[hinge.left].placement.is_turned_over() { fact.reversed() } else { fact }
}

pub fn Order.direction_of(self, folded: Folded, crease: Size) -> Direction {
  if @has(as_valley(folded, crease)) { :valley } else { :mountain }
}

// The folded paper, before its layers have an order. `marks` has what the designer's marks ask for.
pub data Model { shapes: List<Shape>, folds: List<Fold>, marks: List<Fact> }

pub fn Model.of(mesh: Mesh, folded: Folded) -> Model {
  // The pieces of one side are next to each other among the creases.
  sides = List
    .filled_by(mesh.creases.size, id => id)
    .chunks_by(id => folded.hinges[id])
    .map(ids => {
      (first, last) = (ids[0], ids[ids.size - 1])
      from = folded.landing_of(first, mesh.vertices[mesh.creases[first].from].at)
      to = folded.landing_of(last, mesh.vertices[mesh.creases[last].to].at)
      Fact { lower: front, upper: back } = as_valley(folded, first)
      line = Line.through(from, to) else panic("a crease lands along an axis")
      Fold { front, back, line, reach: Shape.around([from, to]) }
    })

  Model {
    shapes: folded.faces.map(face => Shape.around(face.landed)),
    folds: sides,
    marks: marks_of(mesh, folded),
  }
}

fn marks_of(mesh: Mesh, folded: Folded) -> List<Fact> {
  var marks = List<Fact>()
  for id, crease in mesh.creases {
    direction = crease.given else continue
    valley = as_valley(folded, id)
    marks.push(if direction is :valley { valley } else { valley.reversed() })
  }

  marks
}

pub fn Model.faces(self) -> List<Face> { List.filled_by(@shapes.size, face => Face(face)) }

// Whether the face lies across the fold, and not just up to it.
pub fn Model.is_across(self, face: Face, fold: Fold) -> Bool { @shapes[face].overlaps(fold.reach) }

// Whether two folds share a stretch of a line, and open toward the same side of it.
pub fn Model.land_together(self, a: Fold, b: Fold) -> Bool {
  a.line == b.line
    and (a.reach.xs.overlaps(b.reach.xs) or a.reach.ys.overlaps(b.reach.ys))
    and @shapes[a.front].overlaps(@shapes[b.front])
}

pub fn Order.is_inside(self, face: Face, fold: Fold) -> Bool {
  (@is_below(fold.front, face) and @is_below(face, fold.back))
    or (@is_below(fold.back, face) and @is_below(face, fold.front))
}

// The ways that an order can go wrong. Marks and folds are named by their positions in the model.
pub type Fault =
  | wrong_way(mark: Size)
  // These cover one spot, and each lies below the next, and the last below the first.
  | ring(Face, Face, Face)
  | pierced(fold: Size, face: Face)
  | interlocked(fold: Size, other: Size)

// A fault is gone once any of these is cut away.
pub fn Model.faces_in(self, fault: Fault) -> List<Face> {
  match fault {
    :wrong_way(mark) => [@marks[mark].lower, @marks[mark].upper]
    :ring(a, b, c) => [a, b, c]
    :pierced(fold, face) => [@folds[fold].front, @folds[fold].back, face]
    :interlocked(a, b) => [@folds[a].front, @folds[a].back, @folds[b].front, @folds[b].back]
  }
}

// Returns true if the order keeps the marks, and the paper doesn't pass through itself.
pub fn Model.is_stacked_by(self, order: Order, edit budget: Budget) -> Bool {
  if not @marks.all(mark => order.has(mark)) { return false }

  faces = @faces()
  for face in faces {
    if @has_ring(order, face, faces[..face], edit budget) { return false }
  }

  for fold in @folds {
    budget.spend(faces.size + @folds.size)
    if @is_pierced(order, fold, faces) or @is_interlocked(order, fold) { return false }
  }

  true
}

// Whether the face and two of the others cover one spot, with none of them at the bottom.
fn Model.has_ring(self, order: Order, face: Face, others: [Face], edit budget: Budget) -> Bool {
  near = others.filter(other => @shapes[face].overlaps(@shapes[other]))
  above = near.filter(other => order.is_below(face, other))
  below = near.filter(other => order.is_below(other, face))
  budget.spend(others.size + above.size * below.size)
  above.any(b => {
    below.any(c => order.is_below(b, c) and share_area(@shapes[face], @shapes[b], @shapes[c]))
  })
}

fn Model.is_pierced(self, order: Order, fold: Fold, faces: [Face]) -> Bool {
  faces.any(face => @is_across(face, fold) and order.is_inside(face, fold))
}

fn Model.is_interlocked(self, order: Order, fold: Fold) -> Bool {
  @folds.any(other => {
    @land_together(fold, other)
      and order.is_inside(other.front, fold) != order.is_inside(other.back, fold)
  })
}
