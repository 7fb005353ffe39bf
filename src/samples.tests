// Designs and helpers for the tests of several modules.
import random
import ./analysis { Options }
import ./grid { Point }
import ./layers { Fact, Model }
import ./mesh { Mesh }
import ./pattern { Direction }

// The step of one half square toward each heading.
pub const steps = [(1, 0), (1, 1), (0, 1), (-1, 1), (-1, 0), (-1, -1), (0, -1), (1, -1)]

pub fn step(from: Point, heading: Int, count: Int = 1) -> Point {
  Point { x: from.x + steps[heading].0 * count, y: from.y + steps[heading].1 * count }
}

pub fn heading_between(from: Point, to: Point) -> Int {
  steps.find(((to.x - from.x).sign(), (to.y - from.y).sign())) else panic("the points differ")
}

pub fn scaled(point: Point, factor: Int) -> Point {
  Point { x: point.x * factor, y: point.y * factor }
}

// One line of a design.
pub data Written { mark: Text, from: Point, heading: Int, length: Int }

pub fn design_of(width: Int, height: Int, lines: [Written]) -> Text {
  var text = "sheet {width} {height}\n"
  for line in lines {
    text.add("{line.mark} {line.from} {step(line.from, line.heading, line.length)}\n")
  }

  text
}

// Spells one of the mesh's creases as a design's line. It's kept apart from `wording.line_for`,
// which it checks.
pub fn spelled(split: Mesh, id: Size, direction: Direction?) -> Text {
  crease = split.creases[id]
  "{direction?.letter else "?"} {split.vertices[crease.from].at} {split.vertices[crease.to].at}"
}

// Reads back points that were printed with spaces between them.
pub fn points_in(text: Str) -> List<Point> {
  text.words().map(word => {
    [x, y] = word.split(',').map(
      number => (2.0 * (number.to_float() else panic("it's a number"))).to_int()
        else panic("it fits")
    ) else panic("a point has two numbers")
    Point { x, y }
  })
}

// Walks each crease half a square at a time, and notes the marks on every step.
pub fn marks_by_step(lines: [Written]) -> Map<(Point, Int), Set<Text>> {
  var marks = Map<(Point, Int), Set<Text>>()
  for line in lines {
    for done in 0..line.length {
      here = step(line.from, line.heading, done)
      marks.get_or_insert((here, line.heading), Set()).add(line.mark)
      marks.get_or_insert((step(here, line.heading), (line.heading + 4) % 8), Set()).add(line.mark)
    }
  }

  marks
}

// Returns creases that start and stop anywhere on a square sheet, and often cross and overlap.
pub fn scribble(edit rng: random.Rng, side: Int, count: Int) -> List<Written> {
  var lines = List<Written>()
  while lines.size < count {
    is_center = rng.below(4) == 0
    shift = if is_center { 1 } else { 0 }
    from = Point { x: 2 * rng.below(side + 1) + shift, y: 2 * rng.below(side + 1) + shift }
    heading = rng.below(8)
    length = 1 + rng.below(2 * side)
    if heading % 2 == 0 and (is_center or length % 2 == 1) { continue }

    to = step(from, heading, length)
    is_on_sheet = [from, to].all(end => 0 <= end.x <= 2 * side and 0 <= end.y <= 2 * side)
    is_along_edge = [0, 2 * side].any(edge => from.x == to.x == edge or from.y == to.y == edge)
    if is_on_sheet and not is_along_edge {
      lines.push(Written { mark: ["M", "V", "?", "?"][rng.below(4)], from, heading, length })
    }
  }

  lines
}

fn has_sound_angles(headings: [Int]) -> Bool {
  var alternate = 0
  for i in 1..headings.size by 2 { alternate += headings[i] - headings[i - 1] }
  headings.is_empty() or (headings.size % 2 == 0 and alternate == 4)
}

// Returns creases one square long, whose angles are sound at every point. It goes through the
// grid's points in reading order, and picks the creases that lead on from each. Of `sparseness`
// picks, it keeps the one with the fewest.
pub fn sound_lines(
  edit rng: random.Rng,
  side: Int,
  marks: Str,
  sparseness: Int = 1,
) -> List<Written> {
  var lines = List<Written>(), arrivals = Set<(Point, Int)>()
  for y in 0..=side {
    for x in 0..=side {
      from = Point { x: 2 * x, y: 2 * y }
      arriving = [4, 5, 6, 7].filter(heading => arrivals.has((from, heading)))
      is_inside = 0 < x < side and 0 < y < side
      choices = List
        .filled_by(16, bits => [0, 1, 2, 3].filter(bit => ((bits >> bit) & 1) == 1))
        .filter(leaving => not is_inside or has_sound_angles(leaving + arriving))
      var picks = List<List<Int>>()
      for _ in 0..sparseness { picks.push(choices[rng.below(choices.size)]) }
      for heading in picks.sorted_by(pick => pick.size)[0] {
        middle = step(from, heading)
        if not (0 < middle.x < 2 * side and 0 < middle.y < 2 * side) { continue }

        mark = "{Char(marks[rng.below(marks.size)])}"
        lines.push(Written { mark, from, heading, length: 2 })
        arrivals.add((step(from, heading, 2), heading + 4))
      }
    }
  }

  lines
}

// A design whose sides are in squares.
pub data Drawn { width: Int, height: Int, lines: List<Written> }

// Writes the design on a sheet that's `factor` times as wide and as high.
pub fn Drawn.text(self, factor: Int = 1) -> Text {
  lines = @lines.map(line => Written {
    ..line,
    from: scaled(line.from, factor),
    length: line.length * factor,
  })

  design_of(@width * factor, @height * factor, lines)
}

fn cropped(width: Int, height: Int, lines: [Written]) -> Drawn {
  inside = lines.filter(line => {
    middle = step(line.from, line.heading)
    0 < middle.x < 2 * width and 0 < middle.y < 2 * height
  })

  Drawn { width, height, lines: inside }
}

// Returns a design with sound angles, on a sheet of any shape up to 6 by 6. Its marks are random,
// so it often has trouble.
pub fn sound_design(edit rng: random.Rng) -> Drawn {
  (width, height) = (1 + rng.below(6), 1 + rng.below(6))
  marks = ["MV", "MV?", "MV??????"][rng.below(3)]
  sparseness = [1, 4, 12][rng.below(3)]
  cropped(width, height, sound_lines(edit rng, 6, marks, sparseness))
}

// Returns a design with sound angles and few faces, which often pile up. Half are narrow strips.
pub fn small_design(edit rng: random.Rng) -> Drawn {
  (width, height) = [(6, 1), (6, 2), (3, 3), (4, 4)][rng.below(4)]
  marks = ["MV", "MV?", "MV????", "?"][rng.below(4)]
  sparseness = [2, 4, 8][rng.below(3)]
  cropped(width, height, sound_lines(edit rng, 6, marks, sparseness))
}

// Takes a design with sound angles.
pub fn model_of(design: Str) -> Model {
  found = analysis.analyze(design)
  Model.of(found.mesh, found.folded else panic("the angles are sound"))
}

// Returns options that skip the layers, give up on them at once, or search them in full.
pub fn layer_options(edit rng: random.Rng) -> Options {
  [Options {}, Options { layers: true, max_steps: 10 }, Options { layers: true }][rng.below(3)]
}

// Returns a direction for most of the model's folds.
pub fn preferences(edit rng: random.Rng, model: Model) -> List<Fact> {
  model.folds.filter(_ => rng.below(3) > 0).map(fold => {
    valley = Fact { lower: fold.front, upper: fold.back }
    if rng.below(2) == 0 { valley } else { valley.reversed() }
  })
}

// A spot is a point that's measured in eighths of a square, so that it can lie between creases.
// These are one in each of the four triangles that a square's diagonals make.
pub fn spots(side: Int) -> List<Point> {
  var all = List<Point>()
  for x in 0..side {
    for y in 0..side {
      for heading in 0..8 by 2 {
        all.push(step(Point { x: 8 * x + 4, y: 8 * y + 4 }, heading, 2))
      }
    }
  }

  all
}

// Returns a spot just to one side of the crease that leaves `from` by this heading.
pub fn beside(from: Point, heading: Int, turn: Int) -> Point {
  along = step(Point { x: 4 * from.x, y: 4 * from.y }, heading, 2)
  step(along, (heading + turn) % 8)
}

// Whether the spot is strictly inside a convex outline, which may run either way around.
pub fn holds(outline: [Point], spot: Point) -> Bool {
  sides = List.filled_by(outline.size, i => {
    (a, b) = (outline[i], outline[(i + 1) % outline.size])
    ((b.x - a.x) * (spot.y - 4 * a.y) - (b.y - a.y) * (spot.x - 4 * a.x)).sign()
  })

  sides.sum().abs() == outline.size
}
