// Designs for the tests of several modules.
import random
import ./grid { Point }

// The step of one half square toward each heading.
pub const steps = [(1, 0), (1, 1), (0, 1), (-1, 1), (-1, 0), (-1, -1), (0, -1), (1, -1)]

pub fn step(from: Point, heading: Int, count: Int = 1) -> Point {
  Point { x: from.x + steps[heading].0 * count, y: from.y + steps[heading].1 * count }
}

// One line of a design.
pub data Written { mark: Text, from: Point, heading: Int, length: Int }

pub fn design_of(width: Int, height: Int, lines: [Written]) -> Text {
  var text = "sheet {width} {height}\n"
  for line in lines {
    text.add("{line.mark} {line.from} {step(line.from, line.heading, line.length)}\n")
  }

  text
}

// Returns creases that start and stop anywhere on a square sheet, and often cross and overlap.
pub fn scribble(edit rng: random.Rng, side: Int, count: Int) -> List<Written> {
  var lines = List<Written>()
  while lines.size < count {
    is_center = rng.below(4) == 0
    shift = if is_center { 1 } else { 0 }
    from = Point { x: 2 * rng.below(side + 1) + shift, y: 2 * rng.below(side + 1) + shift }
    heading = rng.below(8)
    length = 1 + rng.below(2 * side)
    if heading % 2 == 0 and (is_center or length % 2 == 1) { continue }

    to = step(from, heading, length)
    is_on_sheet = [from, to].all(end => 0 <= end.x <= 2 * side and 0 <= end.y <= 2 * side)
    is_along_edge = [0, 2 * side].any(edge => from.x == to.x == edge or from.y == to.y == edge)
    if is_on_sheet and not is_along_edge {
      lines.push(Written { mark: ["M", "V", "?", "?"][rng.below(4)], from, heading, length })
    }
  }

  lines
}
