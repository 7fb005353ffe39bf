import random
import ./analysis
import ./samples { points_in }

test "each point that fails is listed once, and counted" (seed: u32) {
  var rng = random.new(seed)
  found = analysis.analyze(samples.sound_design(edit rng).text())
  lines = check(found).lines().map(line => copy line)
  listed = lines.filter(line => line.contains(": ")).flat_map(line => points_in(line.cut(':').0))
  troubled = found.troubles.flat_map(trouble => trouble.vertices())
  expect listed == troubled.map(vertex => found.mesh.vertices[vertex].at)
  expect lines[lines.size - 2] == match Set.of(listed).size {
    0 => "Every meeting passes the local tests."
    1 => "Trouble at 1 point."
    else => "Trouble at {Set.of(listed).size} points."
  }
}

test "a trapped wedge is named, though the mountains and valleys differ by two" {
  found = analysis.analyze("sheet 2 2\nM 1,1 2,1\nM 1,1 2,2\nM 1,1 0,2\nV 1,1 1,0")
  expect check(found)
    .contains("\n1,1: a smallest wedge is trapped between creases that fold the same way\n")
}
