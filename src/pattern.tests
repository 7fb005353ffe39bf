import random
import ./samples

test "reads a sheet and its creases, around comments and blank lines" {
  pattern = parse("\u{feff}# a design\r\nsheet 3 2\r\n\n  M 3,1\t0,1 # reversed\n? 0.5,0.5 1,0")
  expect pattern.sheet == Sheet { width: 6, height: 4 }
  expect pattern.strokes == [
    Stroke {
      line: Line { axis: :horizontal, offset: 2 },
      start: 0,
      end: 6,
      direction: :mountain,
      line_number: 4,
    },
    Stroke {
      line: Line { axis: :rising, offset: 2 },
      start: 0,
      end: 1,
      direction: none,
      line_number: 5,
    },
  ]
}

test "reads each mark as its direction" {
  marks = ["M", "m", "V", "v", "?"]
  expect marks.map(mark => parse("sheet 1 1\n{mark} 0,0 1,1").strokes[0].direction)
    == [:mountain, :mountain, :valley, :valley, none]
}

fn mistake_in(text: Str) -> (Int, Mistake)? {
  _ = parse(text) catch e { return (e.line_number, e.mistake) }
  none
}

expect mistake_in("") == (1, :no_sheet)
expect mistake_in("\nM 0,0 1,1") == (2, :no_sheet)
expect mistake_in("sheet 0 1") == (1, :bad_size)
expect mistake_in("sheet 1 1.5") == (1, :bad_size)
expect mistake_in("sheet 1 1000000001") == (1, :bad_size)
expect mistake_in("sheet 1000000000 1000000000\nM 0,0 1000000000,1000000000") is none
expect mistake_in("sheet 2 2\nsheet 2 2") == (2, :bad_crease)
expect mistake_in("sheet 2 2\nM 0,0") == (2, :bad_crease)
expect mistake_in("sheet 2 2\nM 0,0 1") == (2, :bad_point)
expect mistake_in("sheet 2 2\nM 0,0 1.25,1.25") == (2, :bad_point)
expect mistake_in("sheet 2 2\nM 0,1 0.5,1") == (2, :bad_point)
expect mistake_in("sheet 2 2\nM 0,0 2.5,2.5") == (2, :off_sheet)
expect mistake_in("sheet 2 2\nM -0.5,-0.5 1,1") == (2, :off_sheet)
expect mistake_in("sheet 2 2\nM 0,1 9223372036854775807,1") == (2, :off_sheet)
expect mistake_in("sheet 2 2\nM 1,1 1,1") == (2, :no_length)
expect mistake_in("sheet 2 2\nM 0,0 2,1") == (2, :bad_slope)
expect mistake_in("sheet 2 2\nM 0.5,0.5 1.5,0.5") == (2, :off_grid)
expect mistake_in("sheet 2 2\nM 0,0 1,0") == (2, :along_edge)
expect mistake_in("sheet 2 2\nM 2,1 2,2") == (2, :along_edge)
expect mistake_in("sheet 1 2\nM 0,1 1,1\nV 0,0 0.5,0.5") is none
expect mistake_in("sheet 2 2\rM 0,0 2,2\r") == (1, :bad_line_break)
expect mistake_in("sheet 2 2 # mine\r\r\n\u{c}\nM 0,0 2,2\r") is none

// These are all that Unicode counts as the end of a line, so an editor may show any of them as one.
const usual_endings: List<Text> = ["\n", "\r\n"]
const other_endings: List<Text> = ["\r", "\u{b}", "\u{c}", "\u{85}", "\u{2028}", "\u{2029}"]

// The line numbers depend on which endings are counted.
fn unnumbered(strokes: [Stroke]) -> List<Stroke> {
  strokes.map(stroke => Stroke { ..stroke, line_number: 0 })
}

test "however its lines end, a design is read whole or refused" (seed: u32) {
  var rng = random.new(seed)
  plain = samples.design_of(4, 4, samples.scribble(edit rng, 4, 3))
  comments = ["", " # M 0,0 1,1", "#", " # Å… 折り紙"]
  for ending in usual_endings + other_endings {
    var design = ""
    for line in plain.lines() {
      endings = usual_endings + [ending]
      design.add("{line}{comments[rng.below(comments.size)]}{endings[rng.below(endings.size)]}")
    }

    found = parse(design) catch _ {
      expect other_endings.has(ending)
      continue
    }

    expect (design, unnumbered(found.strokes)) == (design, unnumbered(parse(plain).strokes))
  }
}
