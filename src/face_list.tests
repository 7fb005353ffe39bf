import random
import ./analysis { Options }
import ./completed_file
import ./mesh
import ./piling
import ./report
import ./samples { points_in }
import ./summary
import ./tiles
import ./wording { no_folded_position }

test "the faces that are listed tile the sheet, and land where their tiles do" (seed: u32) {
  var rng = random.new(seed)
  drawn = samples.sound_design(edit rng)
  model = tiles.fold(drawn) else panic("the angles are sound")
  var unlisted = copy model.landings
  for line in text(analysis.analyze(drawn.text())).lines() {
    (flat, some(folded)) = line[6..].cut_text(" -> ") else panic("a face has an arrow")
    outline = points_in(flat)
    expect points_in(folded) == outline.map(corner => model.landing_of(corner))
    for tile, landed in model.landings {
      if not samples.holds(outline, tile.spot()) { continue }

      expect unlisted.swap_remove(tile) is not none
      expect samples.holds(points_in(folded), landed.spot())
      expect line[..6]
        == if tile.is_clockwise() == landed.is_clockwise() { "front " } else { "back  " }
    }
  }

  expect unlisted.is_empty()
}

test "faces are listed just when every route agrees, and otherwise there's trouble" (seed: u32) {
  var rng = random.new(seed)
  for _ in 0..10 {
    count = rng.below(4)
    drawn = samples.Drawn { width: 2, height: 2, lines: samples.scribble(edit rng, 2, count) }
    found = analysis.analyze(drawn.text()) catch mesh.Contradiction(_) { continue }
    routes_agree = tiles.fold(drawn) is not none
    expect text(found).is_empty() != routes_agree
    expect report.check(found).contains("Folded") == routes_agree
    expect summary.text(found).contains(no_folded_position) != routes_agree
  }
}

test "the piles that are listed fold the design that complete prints" (seed: u32) {
  set_time_limit(120s)
  var rng = random.new(seed)
  for _ in 0..10 {
    drawn = samples.small_design(edit rng)
    found = analysis.analyze(drawn.text(), Options { layers: true })
    if found.layers is not some(:stacked(_)) { continue }

    lines = completed_file.text(drawn.text(), found).lines()[1..].filter_map(line => {
      (mark, some(ends)) = line.cut(' ') else return none
      if mark == "#" { return none }
      [from, to] = points_in(ends) else panic("a crease has two ends")
      length = max((to.x - from.x).abs(), (to.y - from.y).abs())
      samples.Written { mark, from, heading: samples.heading_between(from, to), length }
    })

    expect samples.marks_by_step(lines).all((_, marks) => marks.has("M") != marks.has("V"))

    listed = text(found).lines().map(line => copy line)
    outlines = listed
      .filter(line => line.contains("->"))
      .map(line => points_in(line[6..].cut_text(" -> ").0))
    piles = listed[outlines.size..].map(line => {
      line.trim_prefix("pile").words().map(word => (word.to_int() else panic("it's a number")) - 1)
    })

    expect piling.Paper(samples.Drawn { ..drawn, lines }, outlines).is_stacked_as(piles)
  }
}
