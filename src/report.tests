import random
import ./analysis
import ./mesh
import ./samples
import ./tiles

test "a completed design reads back with the same directions" (seed: u32, is_sound: Bool) {
  var rng = random.new(seed)
  lines = if is_sound {
    samples.sound_lines(edit rng, 5, "MV??????")
  } else {
    samples.scribble(edit rng, 5, 6)
  }

  design = samples.design_of(5, 5, lines)
  first = analysis.analyze(design) catch mesh.Contradiction(_) { return }
  second = analysis.analyze(completed(design, first))

  expect second.mesh.vertices == first.mesh.vertices
  expect second.mesh.creases.map(crease => crease.given) == first.directions
  expect second.troubles.is_empty() == first.troubles.is_empty()
}

fn points_in(text: Str) -> List<Point> {
  text.words().map(word => {
    [x, y] = word.split(',').map(
      number => (2.0 * (number.to_float() else panic("it's a number"))).to_int()
        else panic("it fits")
    ) else panic("a point has two numbers")
    Point { x, y }
  })
}

test "the faces that are listed tile the sheet, and land where their tiles do" (seed: u32) {
  var rng = random.new(seed)
  drawn = samples.sound_design(edit rng)
  model = tiles.fold(drawn) else panic("the angles are sound")
  var unlisted = copy model.landings
  for line in faces(analysis.analyze(drawn.text())).lines() {
    (flat, some(folded)) = line[6..].cut_text(" -> ") else panic("a face has an arrow")
    outline = points_in(flat)
    expect points_in(folded) == outline.map(corner => model.landing_of(corner))
    for tile, landed in model.landings {
      if not samples.holds(outline, tile.spot()) { continue }

      expect unlisted.swap_remove(tile) is not none
      expect samples.holds(points_in(folded), landed.spot())
      expect line[..6]
        == if tile.is_clockwise() == landed.is_clockwise() { "front " } else { "back  " }
    }
  }

  expect unlisted.is_empty()
}

test "faces are listed just when every route agrees, and otherwise there's trouble" (seed: u32) {
  var rng = random.new(seed)
  for _ in 0..10 {
    count = rng.below(4)
    drawn = samples.Drawn { width: 2, height: 2, lines: samples.scribble(edit rng, 2, count) }
    found = analysis.analyze(drawn.text()) catch mesh.Contradiction(_) { continue }
    routes_agree = tiles.fold(drawn) is not none
    expect faces(found).is_empty() != routes_agree
    expect check(found).contains("Folded") == routes_agree
    expect summary(found).contains(no_folded_position) != routes_agree
  }
}

test "each point that fails is listed once, and counted in the verdict" (seed: u32) {
  var rng = random.new(seed)
  found = analysis.analyze(samples.sound_design(edit rng).text())
  lines = check(found).lines().map(line => copy line)
  listed = lines.filter(line => line.contains(": ")).flat_map(line => points_in(line.cut(':').0))
  troubled = found.troubles.flat_map(trouble => trouble.vertices())
  expect listed == troubled.map(vertex => found.mesh.vertices[vertex].at)
  expect lines[lines.size - 2] == match Set.of(listed).size {
    0 => "Every meeting passes the local tests."
    1 => "Trouble at 1 point."
    else => "Trouble at {Set.of(listed).size} points."
  }
}

test "a trapped wedge is named, though the mountains and valleys differ by two" {
  found = analysis.analyze("sheet 2 2\nM 1,1 2,1\nM 1,1 2,2\nM 1,1 0,2\nV 1,1 1,0")
  expect check(found)
    .contains("\n1,1: a smallest wedge is trapped between creases that fold the same way\n")
}
