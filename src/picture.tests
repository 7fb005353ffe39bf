import random
import ./analysis { Options }
import ./samples
import ./search
import ./tiles

const trapped: [u8] = embed "../designs/trapped.txt"

fn picture_of(design: Str) -> Text { svg(analysis.analyze(design)) }

test "supplied and filled-in creases look different, and each face is drawn where it lands" {
  picture = picture_of("sheet 4 2\nM 1,0 1,2\n? 2,0 2,2")
  expect picture.contains("points='160,184 160,424' stroke='#c62f3e'/>")
  expect picture.contains("points='280,184 280,424' stroke='#1f66c1' stroke-dasharray")
  expect picture.contains("<polygon points='580,64 820,64 820,544 580,544'/>")
  expect picture.contains("<polygon points='580,64 1060,64 1060,544 580,544'/>")
}

test "a troublesome point is marked on the sheet and on the silhouette" {
  picture = picture_of(trapped.utf8_lossy())
  expect picture.contains(`<circle cx="160" cy="184"`)
  expect picture.contains(`<circle cx="700" cy="424"`)
  expect picture.count("<title>1,1: no directions for its unmarked creases") == 2
}

test "with wrong angles, the point is marked and there's no silhouette" {
  picture = picture_of("sheet 2 2\n? 1,0 1,1")
  expect picture.contains(`<circle cx="280" cy="304"`)
  expect picture.contains("points='280,64 280,304' stroke='#8a8a8a'/>")
  expect picture.contains(wording.no_folded_position) and not picture.contains("Folded")
}

test "a picture that passes carries the warning about layers" {
  expect picture_of("sheet 1 1").replace("&#39;", "'").contains(wording.caveat)
}

// Returns what's between each `opening` and the next `closing`.
fn parts_of(picture: Str, opening: Str, closing: Str) -> List<Text> {
  picture.split_text(opening).list()[1..].map(rest => copy rest.cut_text(closing).0)
}

// Returns a point's pixels, if the box from `low` to `high` is centered in the panel at `left`.
fn place(point: Point, low: Point, high: Point, left: Int) -> List<Text> {
  side = max(high.x - low.x, high.y - low.y)
  [(left, 2 * point.x - low.x - high.x), (64, 2 * point.y - low.y - high.y)].map(
    ((edge, from_middle)) => {
      (F64(edge + 240) + F64(240 * from_middle) / F64(side)).to_fixed(2).without_trailing_zeros()
    }
  )
}

test "the picture has each mark in its color, and each trouble where it lies and lands" (
  seed: u32,
) {
  var rng = random.new(seed)
  drawn = samples.sound_design(edit rng)
  found = analysis.analyze(drawn.text())
  picture = svg(found)
  (origin, far) = (Point { x: 0, y: 0 }, Point { x: 2 * drawn.width, y: 2 * drawn.height })

  // A crease that's one square long may be drawn whole, or in halves if another crosses it.
  creases = parts_of(picture, "<polyline points='", "/>")
  for line in drawn.lines {
    color = match line.mark {
      "M" => "#c62f3e"
      "V" => "#1f66c1"
      else => continue
    }

    [from, middle, to] = [0, 1, 2].map(
      count => place(samples.step(line.from, line.heading, count), origin, far, 40).join(",")
    ) else panic("there are three")
    ways = [["{from} {to}"], ["{from} {middle}", "{middle} {to}"]]
    expect ways.any(pieces => pieces.all(ends => creases.has("{ends}' stroke='{color}'")))
  }

  model = tiles.fold(drawn) else panic("the angles are sound")
  (low, high) = model.bounds()
  troubled =
    found.troubles.flat_map(trouble => trouble.vertices()).map(id => found.mesh.vertices[id].at)
  on_sheet = troubled.map(at => place(at, origin, far, 40))
  on_silhouette = troubled.map(at => place(model.landing_of(at), low, high, 580))
  in_legend: List<List<Text>> = [["570", "580"]]
  expect parts_of(picture, `<circle cx="`, `" r=`)
    == (on_sheet + on_silhouette + in_legend).map(at => at.join(`" cy="`))
  expect picture.replace("&#39;", "'").contains(wording.caveat)
}

fn picture_with_layers(design: Str, max_steps: Int = search.max_steps) -> Text {
  svg(analysis.analyze(design, Options { layers: true, max_steps })).replace("&#39;", "'")
}

// Returns the points of each shape in the group that starts with this.
fn shapes_in(picture: Str, group: Str) -> List<Text> {
  parts_of(parts_of(picture, group, "</g>")[0], "points='", "'")
}

test "a flap shows its back if it's folded on top, and is hidden if it's folded under" {
  (fronts, backs) = (`<g fill="#f3dfae"`, `<g fill="#6fa596"`)
  edges = `<g stroke="#4a3b1c"`
  on_top = picture_with_layers("sheet 3 2\nV 2,0 2,2")
  expect shapes_in(on_top, fronts) == ["580,64 820,64 820,544 580,544"]
  expect shapes_in(on_top, backs) == ["820,64 1060,64 1060,544 820,544"]
  expect shapes_in(on_top, edges).has("820,64 820,544")

  under = picture_with_layers("sheet 3 2\nM 2,0 2,2")
  expect shapes_in(under, fronts).size == 2 and shapes_in(under, backs).is_empty()
  expect shapes_in(under, edges)
    == ["580,64 1060,64", "580,544 1060,544", "580,64 580,544", "1060,64 1060,544"]
  expect parts_of(under, `height="16" fill="`, `"`) == ["#f3dfae", "#6fa596"]
  expect under.contains(">front<") and under.contains(">back<")
}

test "the picture has the directions that were found, and their verdict" {
  picture = picture_with_layers("sheet 5 1\nV 2,0 2,1\n? 3,0 3,1")
  expect picture.contains("points='328,256 328,352' stroke='#c62f3e' stroke-dasharray")
  expect picture.contains(wording.stacked) and not picture.contains(wording.caveat)
}

test "without an order the silhouette stays, and any group to blame is shaded" {
  design = "sheet 6 1\nV 2,0 2,1\nV 3,0 3,1\n? 5,0 5,1"
  silhouette = parts_of(picture_of(design), ">Folded", "<g stroke-width")
  (collided, gave_up) = (picture_with_layers(design), picture_with_layers(design, 10))
  for picture in [collided, gave_up] {
    expect parts_of(picture, ">Folded", "<g stroke-width") == silhouette
    expect numbers_in(picture).map(number => number.0) == [1, 2, 3, 4]
  }

  expect shapes_in(collided, "<g fill='#dcc6f2'") == [
    "40,264 200,264 200,344 40,344",
    "200,264 280,264 280,344 200,344",
    "280,264 440,264 440,344 280,344",
  ]
  expect collided.contains(wording.collision) and not collided.contains(wording.caveat)
  expect gave_up.contains("{wording.gave_up} {wording.caveat}") and not gave_up.contains("#dcc6f2")
}

// Returns each number on the sheet, and the pixel at the middle of its foot.
fn numbers_in(picture: Str) -> List<(Int, Point)> {
  parts_of(parts_of(picture, "<g font-size='11'", "</g>")[0], "<text x='", "<").map(text => {
    [x, y, number] = text
        .replace("' y='", " ")
        .replace("'>", " ")
        .words()
        .filter_map(word => word.to_int())
      else panic("a number has a place")
    (number, Point { x, y })
  })
}

test "a face is only numbered where there's room" {
  picture = picture_with_layers("sheet 100 100\nV 50,0 50,100\nM 51,0 51,100")
  expect numbers_in(picture).map(number => number.0) == [1, 3]
  expect not picture_of("sheet 1 1").contains("font-size='11'")
}

test "each face of a small design has its own number inside it" (seed: u32) {
  var rng = random.new(seed)
  design = samples.design_of(4, 4, samples.sound_lines(edit rng, 4, "?", 4))
  found = analysis.analyze(design, Options { layers: true })
  if found.layers is none { return }

  // Half a square is 60 pixels, and `holds` takes a spot that's four times as fine.
  faces = found.folded?.faces else panic("the angles are sound")
  numbers = numbers_in(svg(found))
  expect numbers.map(number => number.0) == List.filled_by(faces.size, id => id + 1)
  for (number, foot) in numbers {
    outline = faces[number - 1].outline.map(corner => samples.scaled(corner, 60))
    for (dx, dy) in [(-6, 0), (6, 0), (-6, -8), (6, -8)] {
      expect samples.holds(outline, Point { x: 4 * (foot.x + dx - 40), y: 4 * (foot.y + dy - 64) })
    }
  }
}

// A crease as a viewer gets it. A solid one has no dashes.
data DrawnCrease { length: F64, dashes: List<F64> }

fn floats_in(text: Str) -> List<F64> {
  text.replace(",", " ").words().map(word => word.to_float() else panic("it's a number"))
}

fn creases_in(picture: Str) -> List<DrawnCrease> {
  group = parts_of(picture, `<g stroke-width="`, "</g>")[0]
  parts_of(group, "<polyline points='", "/>").map(crease => {
    [x1, y1, x2, y2] = floats_in(crease.cut('\'').0) else panic("a crease has two ends")
    DrawnCrease {
      length: ((x2 - x1).powi(2) + (y2 - y1).powi(2)).sqrt(),
      dashes: floats_in(parts_of(crease, "stroke-dasharray='", "'").join(" ")),
    }
  })
}

// There's a whole gap, with a dash on each side of it.
fn DrawnCrease.has_gap(self) -> Bool {
  @dashes is [dash, gap] and dash > 0.0 and gap > 0.0 and dash + gap < @length
}

test "on a fine grid, a filled-in crease doesn't look supplied" {
  options = Options { mirror: each(false, true) }
  found = analysis.analyze("sheet 80 1\nM 1,0 1,1\n? 79,0 79,1\n", options)
  expect creases_in(svg(found)) is [supplied, filled_in]
    and supplied.dashes.is_empty()
    and filled_in.has_gap()
}

test "on a sheet of any size, just the filled-in pieces show gaps" {
  set_time_limit(120s)
  var rng = random.new(16), short_count = 0, shortest = panel_side
  for _ in 0..2000 {
    side = 4 + rng.below(1 << (1 + rng.below(18)))
    (dx, dy) = (2 * rng.below(side - 3), 2 * rng.below(side - 3))
    lines = samples.sound_lines(edit rng, 4, "MV??????", 4).map(line => {
      samples.Written { ..line, from: Point { x: line.from.x + dx, y: line.from.y + dy } }
    })

    found = analysis.analyze(samples.design_of(side, side, lines))
    picture = svg(found)
    width = floats_in(parts_of(picture, `<g stroke-width="`, `"`)[0])[0]
    drawn = creases_in(picture)
    expect drawn.size == found.mesh.creases.size
    for id, crease in drawn {
      if found.mesh.creases[id].given is not none or found.directions[id] is none {
        expect crease.dashes.is_empty()
      } else if crease.length > 0.0 {
        expect crease.has_gap()
        if crease.length < 6.0 { short_count += 1 }
        shortest = min(shortest, crease.length)

        // A crease that meets this one at 45° hides a stretch of it. The middle of the gap has to
        // be clear of that, unless the piece is about as short as the thinnest line is wide.
        middle = crease.dashes[0] + crease.dashes[1] / 2.0
        hidden = width / F64(2).sqrt()
        expect crease.length < 0.45 or hidden < middle < crease.length - hidden
      }
    }
  }

  expect short_count > 1000 and shortest < 0.011
}
