// Reads a design as its designer wrote it.
import ./grid { Line, Point }
import ./notation { halves_in, point_in, spells_crease, spells_mark, words_in }

// A longer side could overflow the arithmetic. The work doesn't grow with the sheet's size.
const max_squares = 1_000_000_000

// Unicode's line breaks, apart from LF.
const other_line_breaks: List<Text> = ["\r", "\u{b}", "\u{c}", "\u{85}", "\u{2028}", "\u{2029}"]

pub table Direction | letter: Str {
  mountain          | "M"
  valley            | "V"
}

// The sizes are in half squares.
pub data Sheet { width: Int, height: Int }

pub fn Sheet.has(self, point: Point) -> Bool { 0 <= point.x <= @width and 0 <= point.y <= @height }

pub fn Sheet.is_on_edge(self, point: Point) -> Bool {
  point.x == 0 or point.x == @width or point.y == 0 or point.y == @height
}

// The corners are in clockwise order, from the top left.
pub fn Sheet.corners(self) -> List<Point> {
  [(0, 0), (@width, 0), (@width, @height), (0, @height)].map(((x, y)) => Point { x, y })
}

// One crease as it was written, which others may cross or overlap. `start` and `end` are positions
// on the line, and an unmarked stroke has no direction.
pub data Stroke { line: Line, start: Int, end: Int, direction: Direction?, line_number: Int }
  where start < end

pub data Pattern { sheet: Sheet, strokes: List<Stroke> }

pub table Mistake | message: Str {
  bad_line_break  | "a line must end with LF or CR LF, and not another kind of line break"
  no_sheet        | "expected the sheet's size first, as in: sheet 4 4"
  bad_size        | "a side must be a whole number of squares, from 1 to 1,000,000,000"
  bad_crease      | "expected M, V or ? and then two points, as in: M 0,0 4,4"
  bad_point       | "a point must be a corner of a square, as in 2,3, or a center, as in 2.5,3.5"
  off_sheet       | "the crease leaves the sheet"
  no_length       | "the crease starts and ends at the same point"
  bad_slope       | "a crease must run straight or at 45 degrees"
  off_grid        | "a straight crease must follow a line of the grid"
  along_edge      | "the crease lies along the sheet's edge"
}

pub data InvalidLine { line_number: Int, mistake: Mistake }

// Each stroke is what its line says, and each line that says anything has a stroke, or is the
// sheet's.
pub spec fn are_written_in(strokes: [Stroke], lines: [Str]) -> Bool {
  every stroke in strokes {
    lines.get(stroke.line_number - 1) is some(line)
      and spells_crease(words_in(line), stroke.direction, stroke.line, stroke.start, stroke.end)
  }
    and every index, line in lines {
      if words_in(line).first() is some(word) and word != "sheet" {
        any stroke in strokes { stroke.line_number == index + 1 }
      }
    }
}

pub fn parse(text: Str) -> Pattern {
  claim if succeeds {
    are_written_in(result.strokes, text.trim_prefix("\u{feff}").lines())
  }

  lines = text.trim_prefix("\u{feff}").lines()
  var sheet: Sheet? = none, strokes = List<Stroke>()
  for index, line in lines {
    invariant are_written_in(strokes, lines[..index])

    line_number = index + 1
    if has_inner_break(line) { fail InvalidLine { line_number, mistake: :bad_line_break } }

    words = line.cut('#').0.words().list()
    if words.is_empty() { continue }

    {
      if sheet is some(known) {
        strokes.push(parse_stroke(words, known, line_number))
      } else {
        sheet = parse_sheet(words)
      }
    } catch mistake {
      fail InvalidLine { line_number, mistake }
    }
  }

  Pattern { sheet: sheet else fail InvalidLine { line_number: 1, mistake: :no_sheet }, strokes }
}

// An editor may show such a line as two, and a comment on the first would then hide the second.
fn has_inner_break(line: Str) -> Bool {
  text = line.trim()
  other_line_breaks.any(line_break => text.contains(line_break))
}

fn parse_sheet(words: [Str]) -> Sheet {
  ["sheet", width, height] = words else fail Mistake.no_sheet
  Sheet { width: parse_side(width), height: parse_side(height) }
}

fn parse_side(word: Str) -> Int {
  squares = word.parse_digits(10) else fail Mistake.bad_size
  if not (1 <= squares <= max_squares) { fail Mistake.bad_size }
  2 * Int(squares)
}

fn parse_stroke(words: [Str], sheet: Sheet, line_number: Int) -> Stroke {
  claim if succeeds {
    result.line_number == line_number
      and spells_crease(
        words.map(word => word.bytes),
        result.direction,
        result.line,
        result.start,
        result.end,
      )
  }

  [mark, first, second] = words else fail Mistake.bad_crease
  direction = parse_direction(mark)
  a = parse_point(first, sheet)
  b = parse_point(second, sheet)
  if a == b { fail Mistake.no_length }

  line = Line.through(a, b) else fail Mistake.bad_slope
  if line.offset % 2 != 0 { fail Mistake.off_grid }
  if sheet.is_on_edge(Point { x: (a.x + b.x) / 2, y: (a.y + b.y) / 2 })
      and line.axis is :horizontal | :vertical {
    fail Mistake.along_edge
  }

  (from, to) = (line.axis.position(a), line.axis.position(b))
  Stroke { line, start: min(from, to), end: max(from, to), direction, line_number }
}

fn parse_direction(word: Str) -> Direction? {
  claim if succeeds { spells_mark(word, result) }

  match word {
    "M" | "m" => :mountain
    "V" | "v" => :valley
    "?" => none
    else => fail Mistake.bad_crease
  }
}

fn parse_point(word: Str, sheet: Sheet) -> Point {
  claim if succeeds { point_in(word) == (result.x, result.y) }

  (x, some(y)) = word.cut(',') else fail Mistake.bad_point
  point = Point { x: parse_coordinate(x), y: parse_coordinate(y) }
  if point.x % 2 != point.y % 2 { fail Mistake.bad_point }
  if not sheet.has(point) { fail Mistake.off_sheet }
  point
}

fn parse_coordinate(word: Str) -> Int {
  claim if succeeds { halves_in(word) == result }

  (whole, half) = if word.strip_suffix(".5") is some(before) { (before, 1) } else { (word, 0) }
  squares = whole.to_int() else fail Mistake.bad_point
  if whole.starts_with("-") or squares > max_squares { fail Mistake.off_sheet }
  2 * squares + half
}
