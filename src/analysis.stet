// All that's worked out about a design.
import ./completion { Completion }
import ./faces
import ./folding { Folded }
import ./grid { Point }
import ./layers { Model, Order }
import ./meetings { Trouble }
import ./mesh { Mesh }
import ./mirror
import ./pattern { Direction, Stroke }
import ./placement { unmoved }
import ./search { Verdict }

pub data Options {
  // Search for an order of the layers too, and give up after `max_steps`.
  layers: Bool = false,
  max_steps: Int = search.max_steps,
  // Give unmarked creases the directions that are marked on their images, wherever they can fold.
  mirror: Bool = false,
}

pub data Analysis {
  mesh: Mesh,
  // This has an item for each of the mesh's creases, whether it was supplied or filled in.
  directions: List<Direction?>,
  // The directions that `--mirror` asked for, whether or not the creases got them.
  mirrored: Map<Size, Direction>,
  troubles: List<Trouble>,
  // Directions don't affect where the faces land, so this is only none if some angles are wrong.
  folded: Folded?,
  // This is none unless it was asked for, and the local tests found no trouble.
  layers: Verdict?,
}

// Wherever the designer marked a direction, the creases end up with that direction.
pub spec fn Analysis.keeps_marks(self, strokes: [Stroke]) -> Bool {
  @directions.size == @mesh.creases.size and every stroke in strokes {
    every id, crease in @mesh.creases {
      if stroke.direction is not none and @mesh.span_of(crease).overlaps(crease.line, stroke) {
        @directions[id] == stroke.direction
      }
    }
  }
}

pub fn analyze(design: Str, options: Options = Options {}) -> Analysis {
  claim if succeeds {
    pattern.parse(design) returns written
      and result.mesh.sheet == written.sheet
      and result.mesh.is_as_written(written.strokes)
      and result.mesh.is_fully_split()
      and result.keeps_marks(written.strokes)
  }

  claim if succeeds {
    completion.keeps_given(result.mesh, result.directions)
      and completion.hides_no_trouble(result.mesh, result.directions, result.troubles)
      and completion.fills_the_rest(result.mesh, result.directions, result.troubles)
  }

  claim if succeeds and result.folded is some(folded) {
    faces.follows_creases(folded.hinges, folded.faces.map(face => face.outline), result.mesh)
      and faces.starts_top_edge(folded.faces[0].outline)
      and folded.faces[0].placement == unmoved
  }

  claim if succeeds {
    (result.layers is not none) == (options.layers and result.troubles.is_empty())
  }

  // What gave way is judged by all that the mirror asks for.
  claim if succeeds {
    if options.mirror {
      result.mirrored == mirror.directions(result.mesh)
    } else {
      result.mirrored.is_empty()
    }
  }

  // The verdict is about this design, and the directions are those that its order gives.
  claim if succeeds and result.layers is some(verdict) {
    result.folded is some(folded)
      and verdict.is_right(Model.of(result.mesh, folded))
      and if verdict is :stacked(stack) {
        every id, direction in result.directions {
          direction == stack.order.direction_of(folded, id)
        }
      }
  }

  split = mesh.split(pattern.parse(design))
  mirrored: Map<Size, Direction> = if options.mirror { mirror.directions(split) } else { Map() }
  Completion { directions, troubles } = completion.complete(split, mirrored)
  folded = if meetings.have_sound_angles(split) {
    some(folding.fold(faces.trace(split)) else panic("sound angles make all routes agree"))
  } else {
    none
  }

  var found = Analysis { mesh: split, directions, mirrored, troubles, folded, layers: none }
  if options.layers and found.troubles.is_empty() {
    paper = found.folded else panic("wrong angles are trouble")
    model = Model.of(found.mesh, paper)
    preferred = found.mirrored.map((id, direction) => layers.fact_for(paper, id, direction))
    verdict = search.settle(model, options.max_steps, preferred)
    if verdict is :stacked(stack) {
      prove every id in 0..model.marks.size { not model.has_fault(stack.order, :wrong_way(id)) }
      found.directions = directions_in(found.mesh, paper, stack.order)
    }

    found.layers = verdict
  }

  found
}

// Mirroring adds no crease, moves no face, and neither causes trouble nor hides any.
pub proof fn mirroring_only_changes_directions(design: Str, options: Options) {
  claim if analyze(design, Options { ..options, mirror: false }) returns plain
      and analyze(design, Options { ..options, mirror: true }) returns mirrored {
    mirrored.mesh == plain.mesh
      and mirrored.folded == plain.folded
      and mirrored.troubles == plain.troubles
  }
}

// Wherever the layers are stacked without mirroring, they're stacked with it.
pub proof fn mirroring_loses_no_order(design: Str, options: Options) {
  claim if analyze(design, Options { ..options, mirror: false }) returns plain
      and analyze(design, Options { ..options, mirror: true }) returns mirrored {
    if plain.layers is some(:stacked(_)) { mirrored.layers is some(:stacked(_)) }
  }
}

fn directions_in(mesh: Mesh, folded: Folded, order: Order) -> List<Direction?> {
  claim result.size == mesh.creases.size
  claim every id, direction in result { direction == order.direction_of(folded, id) }
  claim completion.hides_no_trouble(mesh, result, [])

  directions = List.filled_by(mesh.creases.size, id => some(order.direction_of(folded, id)))
  if not completion.the_rest_pass(mesh, directions, List.filled(mesh.vertices.size, false)) {
    panic("paper that stacks passes the local tests")
  }

  directions
}

// Returns each crease that got another direction than the one that was mirrored onto it, in order,
// with the direction that it got.
pub fn Analysis.gave_way(self) -> Map<Size, Direction> {
  claim every id, asked in @mirrored {
    if @directions.get(id) is some(some(taken)) and taken != asked { result.has(id) }
  }

  var turned_over = Map<Size, Direction>()
  for id, asked in @mirrored {
    if @directions[id] is some(taken) and taken != asked { turned_over[id] = taken }
  }

  turned_over
}

// Whether the work ran out before every mirrored direction was settled.
pub fn Analysis.was_cut_short(self) -> Bool {
  @layers is some(:stacked(stack)) and stack.is_cut_short
}

// Returns where a meeting of creases lands.
pub fn Analysis.landing_of(self, folded: Folded, meeting: Size) -> Point {
  vertex = @mesh.vertices[meeting]
  crease = vertex.creases.filter_map(id => id)[0]
  folded.landing_of(crease, vertex.at)
}
