// What it means for the layers to be stacked, and a check of an order against that.
import bitset { BitSet }
import ./cells { Face }
import ./folding { Folded }
import ./grid { Line }
import ./mesh { Mesh }
import ./pattern { Direction }
import ./shape { Shape, cover_a_spot, share_area }
import ./work { Budget }

// That one face lies below another.
pub data Fact { lower: Face, upper: Face }

pub fn Fact.reversed(self) -> Fact { Fact { lower: @upper, upper: @lower } }

// Puts one of every two faces below the other, which only means something where they overlap. So it
// can hold a ring. `covered` has, for each face, the earlier faces that it lies above.
pub data Order { covered: List<BitSet> }

pub fn Order.is_below(self, lower: Face, upper: Face) -> Bool {
  if lower <= upper { lower < upper and @covers(upper, lower) } else { not @covers(lower, upper) }
}

fn Order.covers(self, later: Face, earlier: Face) -> Bool {
  @covered.get(later) is some(faces) and faces.has(earlier)
}

pub fn Order.has(self, fact: Fact) -> Bool { @is_below(fact.lower, fact.upper) }

// The side that two faces share, where it lands. `front` is the one whose front looks up.
pub data Fold { front: Face, back: Face, line: Line, reach: Shape }

// Returns what it takes for a crease to be a valley, which brings the front sides together.
pub fn as_valley(folded: Folded, crease: Size) -> Fact {
  hinge = folded.hinges[crease]
  fact = Fact { lower: Face(hinge.left), upper: Face(hinge.right) }
  if folded.faces[hinge.left].placement.is_turned_over() { fact.reversed() } else { fact }
}

// Returns what it takes for a crease to fold in this direction.
pub fn fact_for(folded: Folded, crease: Size, direction: Direction) -> Fact {
  valley = as_valley(folded, crease)
  if direction is :valley { valley } else { valley.reversed() }
}

pub fn Order.direction_of(self, folded: Folded, crease: Size) -> Direction {
  claim every fact: Fact, direction: Direction {
    if folds_as(fact, folded, crease, direction) and @has(fact) { result == direction }
  }

  if @has(as_valley(folded, crease)) { :valley } else { :mountain }
}

// The folded paper, before its layers have an order. `marks` has what the designer's marks ask for.
pub data Model { shapes: List<Shape>, folds: List<Fold>, marks: List<Fact> }

// The crease is marked, and this is what its mark asks for. A valley puts the face that's turned
// over on top.
pub spec fn is_mark_of(fact: Fact, mesh: Mesh, folded: Folded, crease: Int) -> Bool {
  mesh.creases.get(crease)?.given is some(direction) and folds_as(fact, folded, crease, direction)
}

pub spec fn folds_as(fact: Fact, folded: Folded, crease: Int, direction: Direction) -> Bool {
  hinge = folded.hinges.get(crease) else return false
  left = folded.faces.get(hinge.left) else return false
  if left.placement.is_turned_over() == (direction is :valley) {
    fact.upper == hinge.left and fact.lower == hinge.right
  } else {
    fact.upper == hinge.right and fact.lower == hinge.left
  }
}

// No mark is left out, and none is made up.
pub spec fn are_marks_of(marks: [Fact], mesh: Mesh, folded: Folded, crease_count: Int) -> Bool {
  every mark in marks {
    any id in 0..crease_count { is_mark_of(mark, mesh, folded, id) }
  }
    and every id in 0..crease_count {
      if mesh.creases.get(id)?.given is not none {
        any mark in marks { is_mark_of(mark, mesh, folded, id) }
      }
    }
}

pub fn Model.of(mesh: Mesh, folded: Folded) -> Model {
  claim are_marks_of(result.marks, mesh, folded, mesh.creases.size)

  // The pieces of one side are next to each other among the creases.
  sides = List
    .filled_by(mesh.creases.size, id => id)
    .chunks_by(id => folded.hinges[id])
    .map(ids => {
      (first, last) = (ids[0], ids[ids.size - 1])
      from = folded.landing_of(first, mesh.vertices[mesh.creases[first].from].at)
      to = folded.landing_of(last, mesh.vertices[mesh.creases[last].to].at)
      Fact { lower: front, upper: back } = as_valley(folded, first)
      line = Line.through(from, to) else panic("a crease lands along an axis")
      Fold { front, back, line, reach: Shape.around([from, to]) }
    })

  Model {
    shapes: folded.faces.map(face => Shape.around(face.landed)),
    folds: sides,
    marks: marks_of(mesh, folded),
  }
}

fn marks_of(mesh: Mesh, folded: Folded) -> List<Fact> {
  claim are_marks_of(result, mesh, folded, mesh.creases.size)

  var marks = List<Fact>()
  for id, crease in mesh.creases {
    invariant are_marks_of(marks, mesh, folded, id)

    direction = crease.given else continue
    marks.push(fact_for(folded, id, direction))
  }

  marks
}

pub fn Model.faces(self) -> List<Face> {
  claim result.size == @shapes.size and every at, face in result { face == at }

  List.filled_by(@shapes.size, face => Face(face))
}

// Whether the face lies across the fold, and not just up to it.
pub fn Model.is_across(self, face: Face, fold: Fold) -> Bool { @shapes[face].overlaps(fold.reach) }

// Whether two folds share a stretch of a line, and open toward the same side of it.
pub fn Model.land_together(self, a: Fold, b: Fold) -> Bool {
  a.line == b.line
    and (a.reach.xs.overlaps(b.reach.xs) or a.reach.ys.overlaps(b.reach.ys))
    and @shapes[a.front].overlaps(@shapes[b.front])
}

pub fn Order.is_inside(self, face: Face, fold: Fold) -> Bool {
  (@is_below(fold.front, face) and @is_below(face, fold.back))
    or (@is_below(fold.back, face) and @is_below(face, fold.front))
}

// The ways that an order can go wrong. Marks and folds are named by their positions in the model.
pub type Fault =
  | wrong_way(mark: Size)
  // These cover one spot, and each lies below the next, and the last below the first.
  | ring(Face, Face, Face)
  | pierced(fold: Size, face: Face)
  | interlocked(fold: Size, other: Size)

pub spec fn Model.has_fault(self, order: Order, fault: Fault) -> Bool {
  match fault {
    :wrong_way(id) => @marks.get(id) is some(mark) and not order.has(mark)
    :ring(a, b, c) => max(a, max(b, c)) < @shapes.size
      and cover_a_spot(@shapes[a], @shapes[b], @shapes[c])
      and order.is_below(a, b)
      and order.is_below(b, c)
      and order.is_below(c, a)
    :pierced(id, face) => @folds.get(id) is some(fold)
      and face < @shapes.size
      and @is_across(face, fold)
      and order.is_inside(face, fold)
    :interlocked(id, other_id) => @folds.get(id) is some(fold)
      and @folds.get(other_id) is some(other)
      and max(fold.front, other.front) < @shapes.size
      and @land_together(fold, other)
      and order.is_inside(other.front, fold) != order.is_inside(other.back, fold)
  }
}

// The order keeps the marks, and the paper doesn't pass through itself.
pub spec fn Model.is_faultless(self, order: Order) -> Bool {
  every fault: Fault { not @has_fault(order, fault) }
}

// A fault is gone once any of its faces is cut away.
pub spec fn Model.is_among(self, fault: Fault, group: Set<Face>) -> Bool {
  match fault {
    :wrong_way(id) =>
      @marks.get(id) is some(mark) and group.has(mark.lower) and group.has(mark.upper)
    :ring(a, b, c) => group.has(a) and group.has(b) and group.has(c)
    :pierced(fold, face) => @joins(fold, group) and group.has(face)
    :interlocked(fold, other) => @joins(fold, group) and @joins(other, group)
  }
}

spec fn Model.joins(self, id: Size, group: Set<Face>) -> Bool {
  @folds.get(id) is some(fold) and group.has(fold.front) and group.has(fold.back)
}

pub spec fn Model.stacks(self, order: Order, group: Set<Face>) -> Bool {
  every fault: Fault { not (@is_among(fault, group) and @has_fault(order, fault)) }
}

// No order suits the group, even with the other faces cut away.
pub spec fn Model.must_collide(self, group: Set<Face>) -> Bool {
  every order: Order { not @stacks(order, group) }
}

// So no order suits the whole model, whichever directions it gives the unmarked creases.
pub proof fn collision_is_unavoidable(model: Model, group: Set<Face>, order: Order) {
  require model.must_collide(group)
  claim not model.is_faultless(order)
}

pub fn Model.faces_in(self, fault: Fault) -> List<Face> {
  match fault {
    :wrong_way(mark) => [@marks[mark].lower, @marks[mark].upper]
    :ring(a, b, c) => [a, b, c]
    :pierced(fold, face) => [@folds[fold].front, @folds[fold].back, face]
    :interlocked(a, b) => [@folds[a].front, @folds[a].back, @folds[b].front, @folds[b].back]
  }
}

pub fn Model.is_stacked_by(self, order: Order, edit budget: Budget) -> Bool {
  claim if succeeds and result { @is_faultless(order) }

  if not @marks.all(mark => order.has(mark)) { return false }

  faces = @faces()
  for at, face in faces {
    invariant every a: Face, b: Face, c: Face {
      if max(a, max(b, c)) < at { not @has_fault(order, :ring(a, b, c)) }
    }

    if @has_ring(order, face, faces[..at], edit budget) { return false }
  }

  for at, fold in @folds {
    invariant every id in 0..at {
      every face: Face { not @has_fault(order, :pierced(id, face)) }
        and every other: Size { not @has_fault(order, :interlocked(id, other)) }
    }

    budget.spend(faces.size + @folds.size)
    if @is_pierced(order, fold, faces) or @is_interlocked(order, fold) { return false }
  }

  true
}

// Whether the face and two of the others cover one spot, with none of them at the bottom.
fn Model.has_ring(self, order: Order, face: Face, others: [Face], edit budget: Budget) -> Bool {
  claim if succeeds and not result {
    every b in others {
      every c in others { not @has_fault(order, :ring(face, b, c)) }
    }
  }

  near = others.filter(other => @shapes[face].overlaps(@shapes[other]))
  above = near.filter(other => order.is_below(face, other))
  below = near.filter(other => order.is_below(other, face))
  budget.spend(others.size + above.size * below.size)
  above.any(b => {
    below.any(c => order.is_below(b, c) and share_area(@shapes[face], @shapes[b], @shapes[c]))
  })
}

fn Model.is_pierced(self, order: Order, fold: Fold, faces: [Face]) -> Bool {
  faces.any(face => @is_across(face, fold) and order.is_inside(face, fold))
}

fn Model.is_interlocked(self, order: Order, fold: Fold) -> Bool {
  @folds.any(other => {
    @land_together(fold, other)
      and order.is_inside(other.front, fold) != order.is_inside(other.back, fold)
  })
}
