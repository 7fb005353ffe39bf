import ./analysis
import ./grid { Point }
import ./samples

fn outlines_of(design: Str) -> List<List<Point>> {
  folded = analysis.analyze(design).folded else panic("the angles are sound")
  folded.faces.map(face => face.landed)
}

fn cells_of(outlines: [List<Point>], steps: Int) -> List<Cell> {
  var budget = Budget { steps }
  cut(outlines.map(outline => Shape.around(outline)), edit budget)
}

test "a spot of the paper is in one cell, which has just the faces that cover it" (seed: u32) {
  var rng = random.new(seed)
  outlines = outlines_of(samples.design_of(4, 4, samples.sound_lines(edit rng, 4, "?", 4)))
  cells = cells_of(outlines, 10_000_000).map(cell => (cell.shape.corners(), cell.faces.sorted()))
  for near in samples.spots(10) {
    spot = Point { x: near.x - 40, y: near.y - 40 }
    covering = List
      .filled_by(outlines.size, face => Face(face))
      .filter(face => samples.holds(outlines[face], spot))
    found = cells.filter(cell => samples.holds(cell.0, spot)).map(cell => cell.1)
    expect if covering.is_empty() { found.is_empty() } else { found == [covering] }
  }
}

test "a huge sheet takes little work to cut, and the work is counted" {
  outlines = outlines_of("sheet 1000000000 1000000000\nV 0,300000001 300000001,0")
  expect Set.of(cells_of(outlines, 100_000).map(cell => cell.faces.sorted())).size == 2
  expect cells_of(outlines, 1000) fails work.OutOfWork {}
}
