// Restates the rules for a group of faces as a puzzle: which way up does each overlapping pair go?
import ./cells { Face }
import ./layers { Fact, Fault, Fold, Model }
import ./work { Budget }

// A pair has a number, and its two literals are twice that and the next. The even one puts the
// earlier face below.
pub type Literal = u32

pub fn opposite(literal: Literal) -> Literal { literal ^ 1 }

// A set of faces for each face, as rows of bits.
pub type Matrix { pub readonly row_size: Size, words: List<u64> }

pub fn Matrix.new(face_count: Size) -> Matrix {
  row_size = face_count.ceil_div(64)
  Matrix { row_size, words: List.filled(face_count * row_size, u64(0)) }
}

pub fn Matrix.word(self, row: Face, at: Int) -> u64 { @words[Int(row) * @row_size + at] }

pub fn Matrix.toggle(edit self, row: Face, column: Face) {
  @words[Int(row) * @row_size + column / 64] ^= u64(1) << (column % 64)
}

// There's this fault if an odd number of the literals hold. A mark has one, which is the wrong way.
// A face that's across a fold must be above both of its faces or neither, and two folds interlock
// just when an odd number of their four pairs go one way.
pub data Parity { literals: List<Literal>, fault: Fault }

// `pairs` has what each even literal says, in order of the later face and then the earlier one.
pub type Puzzle {
  pub readonly overlaps: Matrix,
  pub readonly pairs: List<Fact> = [],
  pub readonly parities: List<Parity> = [],
  // For each word of `overlaps`, this counts the pairs that come before its own.
  pairs_before: List<u32> = [],
}

// The faces that aren't in the group are cut away. The group is in order.
pub fn Puzzle.new(model: Model, group: [Face], edit budget: Budget) -> Puzzle {
  face_count = model.shapes.size
  budget.spend(
    face_count * face_count / 8
      + 3 * group.size * group.size
      + 10 * (model.marks.size + model.folds.size)
  )
  var puzzle = Puzzle { overlaps: Matrix(face_count) }
  for at, upper in group {
    for lower in group[..at] {
      if model.shapes[lower].overlaps(model.shapes[upper]) {
        budget.spend(1000)
        puzzle.add_pair(Fact { lower, upper })
      }
    }
  }

  puzzle.count_pairs(face_count)
  is_kept = Set.of(group)
  for id, Fact { lower, upper } in model.marks {
    if is_kept.has(lower) and is_kept.has(upper) {
      puzzle.add_parity([puzzle.literal(upper, lower)], :wrong_way(id), edit budget)
    }
  }

  folds = List
    .filled_by(model.folds.size, id => (id, model.folds[id]))
    .filter(((_, fold)) => is_kept.has(fold.front) and is_kept.has(fold.back))
  for at, (id, fold) in folds {
    budget.spend(group.size + at)
    for face in group {
      if model.is_across(face, fold) {
        puzzle.add_parity(puzzle.over(fold, [face]), :pierced(id, face), edit budget)
      }
    }

    for (other_id, other) in folds[..at] {
      if model.land_together(fold, other) {
        literals = puzzle.over(fold, [other.front, other.back])
        puzzle.add_parity(literals, :interlocked(id, other_id), edit budget)
      }
    }
  }

  puzzle
}

fn Puzzle.add_pair(edit self, pair: Fact) {
  @pairs.push(pair)
  @overlaps.toggle(pair.lower, pair.upper)
  @overlaps.toggle(pair.upper, pair.lower)
}

fn Puzzle.count_pairs(edit self, face_count: Size) {
  var count = 0
  for upper in 0..face_count {
    for at in 0..@overlaps.row_size {
      @pairs_before.push(u32(count))
      while @pairs.get(count) is some(pair) and pair.upper == upper and pair.lower / 64 == at {
        count += 1
      }
    }
  }
}

fn Puzzle.add_parity(edit self, take literals: List<Literal>, fault: Fault, edit budget: Budget) {
  budget.spend(500)
  @parities.push(Parity { literals, fault })
}

// Returns the literals that put each of the faces above each face of the fold.
fn Puzzle.over(self, fold: Fold, faces: [Face]) -> List<Literal> {
  faces.flat_map(face => [@literal(fold.front, face), @literal(fold.back, face)])
}

// Takes two faces that overlap.
pub fn Puzzle.literal(self, lower: Face, upper: Face) -> Literal {
  (earlier, later) = (min(lower, upper), max(lower, upper))
  word = @overlaps.word(later, earlier / 64)
  bit = u64(1) << (earlier % 64)
  if (word & bit) == 0 { panic("the faces overlap") }

  before_word = @pairs_before[Int(later) * @overlaps.row_size + earlier / 64]
  2 * (before_word + u32((word & (bit - 1)).count_ones())) + u32(lower > upper)
}

pub fn Puzzle.fact(self, literal: Literal) -> Fact {
  pair = @pairs[literal / 2]
  if literal % 2 == 0 { pair } else { pair.reversed() }
}
