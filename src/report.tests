import random
import ./analysis
import ./mesh
import ./mirror
import ./piling
import ./samples
import ./search
import ./tiles

test "a completed design reads back with the same directions" (seed: u32, is_sound: Bool) {
  var rng = random.new(seed)
  lines = if is_sound {
    samples.sound_lines(edit rng, 5, "MV??????")
  } else {
    samples.scribble(edit rng, 5, 6)
  }

  design = samples.design_of(5, 5, lines)
  first = analysis.analyze(design) catch mesh.Contradiction(_) { return }
  second = analysis.analyze(completed(design, first))

  expect second.mesh.vertices == first.mesh.vertices
  expect second.mesh.creases.map(crease => crease.given) == first.directions
  expect second.troubles.is_empty() == first.troubles.is_empty()
}

fn points_in(text: Str) -> List<Point> {
  text.words().map(word => {
    [x, y] = word.split(',').map(
      number => (2.0 * (number.to_float() else panic("it's a number"))).to_int()
        else panic("it fits")
    ) else panic("a point has two numbers")
    Point { x, y }
  })
}

test "the faces that are listed tile the sheet, and land where their tiles do" (seed: u32) {
  var rng = random.new(seed)
  drawn = samples.sound_design(edit rng)
  model = tiles.fold(drawn) else panic("the angles are sound")
  var unlisted = copy model.landings
  for line in faces(analysis.analyze(drawn.text())).lines() {
    (flat, some(folded)) = line[6..].cut_text(" -> ") else panic("a face has an arrow")
    outline = points_in(flat)
    expect points_in(folded) == outline.map(corner => model.landing_of(corner))
    for tile, landed in model.landings {
      if not samples.holds(outline, tile.spot()) { continue }

      expect unlisted.swap_remove(tile) is not none
      expect samples.holds(points_in(folded), landed.spot())
      expect line[..6]
        == if tile.is_clockwise() == landed.is_clockwise() { "front " } else { "back  " }
    }
  }

  expect unlisted.is_empty()
}

test "faces are listed just when every route agrees, and otherwise there's trouble" (seed: u32) {
  var rng = random.new(seed)
  for _ in 0..10 {
    count = rng.below(4)
    drawn = samples.Drawn { width: 2, height: 2, lines: samples.scribble(edit rng, 2, count) }
    found = analysis.analyze(drawn.text()) catch mesh.Contradiction(_) { continue }
    routes_agree = tiles.fold(drawn) is not none
    expect faces(found).is_empty() != routes_agree
    expect check(found).contains("Folded") == routes_agree
    expect summary(found).contains(no_folded_position) != routes_agree
  }
}

test "each point that fails is listed once, and counted in the verdict" (seed: u32) {
  var rng = random.new(seed)
  found = analysis.analyze(samples.sound_design(edit rng).text())
  lines = check(found).lines().map(line => copy line)
  listed = lines.filter(line => line.contains(": ")).flat_map(line => points_in(line.cut(':').0))
  troubled = found.troubles.flat_map(trouble => trouble.vertices())
  expect listed == troubled.map(vertex => found.mesh.vertices[vertex].at)
  expect lines[lines.size - 2] == match Set.of(listed).size {
    0 => "Every meeting passes the local tests."
    1 => "Trouble at 1 point."
    else => "Trouble at {Set.of(listed).size} points."
  }
}

test "a trapped wedge is named, though the mountains and valleys differ by two" {
  found = analysis.analyze("sheet 2 2\nM 1,1 2,1\nM 1,1 2,2\nM 1,1 0,2\nV 1,1 1,0")
  expect check(found)
    .contains("\n1,1: a smallest wedge is trapped between creases that fold the same way\n")
}

test "giving up is followed by the warning, and nothing is filled in or piled" {
  design = "sheet 5 1\nV 2,0 2,1\n? 3,0 3,1\n"
  (plain, found) = (analysis.analyze(design), analysis.analyze(design, 10))
  sentence = "The search for an order of the layers gave up."
  expect check(found) == check(plain).replace(caveat, "{sentence}\n{caveat}")
  expect summary(found) == "Every meeting passes the local tests. {sentence} {caveat}"
  expect completed(design, found) == design and faces(found) == faces(plain)
}

test "the piles that are listed fold the design that complete prints" (seed: u32) {
  set_time_limit(120s)
  var rng = random.new(seed)
  for _ in 0..10 {
    drawn = samples.small_design(edit rng)
    found = analysis.analyze(drawn.text(), search.max_steps)
    if found.layers is not some(:stacked(_)) { continue }

    lines = completed(drawn.text(), found).lines()[1..].filter_map(line => {
      (mark, some(ends)) = line.cut(' ') else return none
      if mark == "#" { return none }
      [from, to] = points_in(ends) else panic("a crease has two ends")
      length = max((to.x - from.x).abs(), (to.y - from.y).abs())
      samples.Written { mark, from, heading: samples.heading_between(from, to), length }
    })

    expect samples.marks_by_step(lines).all((_, marks) => marks.has("M") != marks.has("V"))

    listed = faces(found).lines().map(line => copy line)
    outlines = listed
      .filter(line => line.contains("->"))
      .map(line => points_in(line[6..].cut_text(" -> ").0))
    piles = listed[outlines.size..].map(line => {
      line.trim_prefix("pile").words().map(word => (word.to_int() else panic("it's a number")) - 1)
    })

    expect piling.Paper(samples.Drawn { ..drawn, lines }, outlines).is_stacked_as(piles)
  }
}

// The model reads the text from its start, and remembers the words of each verdict comment in turn.
fn last_verdict_in(text: Str) -> Text? {
  var last: Text? = none
  for line in text.trim_prefix("\u{feff}").replace("\r\n", "\n").split('\n') {
    (opening, some(words)) = line.cut_text(". ") else continue
    if opening == "# Filled in" or opening == "# Checked again" { last = words }
  }

  last
}

// Puts verdict comments, and comments that only look like them, among the design's lines.
fn with_old_verdicts(edit rng: random.Rng, design: Str) -> Text {
  openings = ["# Filled in. ", "# Checked again. ", " # Filled in. ", "# Checked again.", "# "]
  verdicts: List<Text> = [caveat, stacked, collision, "{gave_up} {caveat}", "{stacked} ", ""]
  var lines = design.lines().map(line => copy line)
  for _ in 0..rng.below(4) {
    at = [0, lines.size, rng.below(lines.size)][rng.below(3)]
    lines.insert(at, openings[rng.below(openings.size)] + verdicts[rng.below(verdicts.size)])
  }

  ending = ["\n", "\r\n"][rng.below(2)]
  ["", "\u{feff}"][rng.below(2)] + lines.join(ending) + ["", ending][rng.below(2)]
}

test "the last verdict comment says what this run found, and none is added without need" {
  set_time_limit(120s)
  var rng = random.new(10), corrections = Set<Text>()
  for _ in 0..1500 {
    plain = samples.small_design(edit rng).text()
    design = with_old_verdicts(edit rng, plain)
    max_steps: Int? = [none, some(10), some(search.max_steps)][rng.below(3)]
    found = analysis.analyze(design, max_steps, rng.below(2) == 0)
    (printed, words) = (completed(design, found), on_layers(found, " "))
    expect printed.starts_with(design) and summary(found).ends_with(words)
    expect (last_verdict_in(printed) else words) == words
    if completed(plain, found) != plain { continue }

    if (last_verdict_in(design) else words) == words {
      expect printed == design
    } else {
      expect printed == "{design.trim_suffix("\n")}\n\n# Checked again. {words}\n"
      corrections.add(words)
    }
  }

  expect corrections.size == 4
}

// Spells each piece that ended up without the direction that the mirror asks for.
fn turned_over_in(found: Analysis) -> List<Text> {
  var pieces = List<Text>()
  asked = mirror.directions(found.mesh)
  for id, crease in found.mesh.creases {
    if asked.has(id) and found.directions[id] != asked.get(id) {
      (from, to) = (found.mesh.vertices[crease.from].at, found.mesh.vertices[crease.to].at)
      pieces.push("{found.directions[id]?.letter else "?"} {from} {to}")
    }
  }

  pieces
}

test "a piece gets its mirrored direction, or every command says that it gave way" {
  set_time_limit(120s)
  var rng = random.new(11), endings = Set<Text>()
  for _ in 0..3000 {
    design = samples.small_design(edit rng).text()
    max_steps: Int? = [none, some(10), some(search.max_steps)][rng.below(3)]
    found = analysis.analyze(design, max_steps, true)
    pieces = turned_over_in(found)
    ending = "{verdict(found)} {on_layers(found, " ")}"
    expect summary(found) == match pieces.size {
      0 => ending
      1 => "1 mirrored direction gave way. {ending}"
      else => "{pieces.size} mirrored directions gave way. {ending}"
    }

    listed = pieces.map(piece => "Gave way: {piece}\n").join("")
    expect check(found).contains("\n{listed}{verdict(found)}\n")
    expect check(found).count("Gave way") == pieces.size

    printed = completed(design, found)
    if found.layers is some(:collision(_) | :gave_up) {
      expect found.directions == analysis.analyze(design, none, true).directions
      expect printed == design
    } else {
      expect printed.lines()
          .filter_map(line => line.strip_suffix(" # gave way").map(piece => copy piece))
        == pieces
    }

    if not pieces.is_empty() { endings.add(ending) }
  }

  expect endings.any(ending => ending.starts_with("Trouble"))
  expect [caveat, stacked, collision, gave_up].all(
    words => endings.any(ending => ending.contains("tests. {words}"))
  )
}

test "if the work runs out on a mirrored direction, that follows the list and the count" {
  design = "sheet 4 1\nV 1,0 1,1\n? 3,0 3,1\n"
  sentence = "The work ran out, so more might have stayed."
  passes = "Every meeting passes the local tests."
  var summaries = List<Text>()
  for steps in 0..100_000 by 100 {
    found = analysis.analyze(design, steps, true)
    summaries.push(summary(found))
    if summary(found).contains(sentence) {
      expect check(found).ends_with("\n\nGave way: M 3,0 3,1\n{sentence}\n{passes}\n{stacked}\n")
      expect completed(design, found) == "{design}\n# Filled in. {stacked}\nM 3,0 3,1 # gave way\n"
    } else {
      expect not check(found).contains(sentence)
    }
  }

  summaries.dedup()
  expect summaries == [
    "{passes} {gave_up} {caveat}",
    "1 mirrored direction gave way. {sentence} {passes} {stacked}",
    "{passes} {stacked}",
  ]
}
