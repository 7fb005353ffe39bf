// All that's worked out about a design.
import ./completion { Completion }
import ./meetings { Trouble }
import ./mesh { Mesh }
import ./pattern { Direction }

// `directions` has an item for each of the mesh's creases, whether it was supplied or filled in.
pub data Analysis { mesh: Mesh, directions: List<Direction?>, troubles: List<Trouble> }

pub fn analyze(design: Str) -> Analysis {
  split = mesh.split(pattern.parse(design))
  Completion { directions, troubles } = completion.complete(split)
  Analysis { mesh: split, directions, troubles }
}
