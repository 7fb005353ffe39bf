// All that's worked out about a design.
import ./meetings { Trouble }
import ./mesh { Mesh }
import ./pattern

pub data Analysis { mesh: Mesh, troubles: List<Trouble> }

pub fn analyze(design: Str) -> Analysis {
  split = mesh.split(pattern.parse(design))
  troubles = meetings.find_troubles(split, split.creases.map(crease => crease.given))
  Analysis { mesh: split, troubles }
}
