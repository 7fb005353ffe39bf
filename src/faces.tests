import random
import ./mesh
import ./pattern
import ./samples

fn outlines_of(design: Str) -> List<Text> {
  trace(mesh.split(pattern.parse(design))).outlines
    .map(outline => outline.map(corner => corner.text()).join(" "))
}

expect outlines_of("sheet 3 2") == ["0,0 3,0 3,2 0,2"]
expect outlines_of("sheet 2 2\nM 0,1 1,1\nV 1,1 2,1") == ["0,0 2,0 2,1 0,1", "0,1 2,1 2,2 0,2"]

expect outlines_of("sheet 1 1\n? 0,0 1,1\n? 0,1 1,0")
  == ["0,0 1,0 0.5,0.5", "0,0 0.5,0.5 0,1", "1,0 1,1 0.5,0.5", "0.5,0.5 1,1 0,1"]

test "the faces tile the sheet, and each crease has its faces on the proper sides" (seed: u32) {
  var rng = random.new(seed)
  split = mesh.split(pattern.parse(samples.design_of(4, 4, samples.sound_lines(edit rng, 4, "?"))))
  faces = trace(split)
  for spot in samples.spots(4) {
    expect faces.outlines.count(outline => samples.holds(outline, spot)) == 1
  }

  for id, crease in split.creases {
    from = split.vertices[crease.from].at
    forward = crease.line.axis.forward
    hinge = faces.hinges[id]
    expect samples.holds(faces.outlines[hinge.right], samples.beside(from, forward, 2))
    expect samples.holds(faces.outlines[hinge.left], samples.beside(from, forward, 6))
  }
}
