import random
import ./mesh
import ./pattern
import ./samples { spelled }
import ./stacking

fn mesh_of(design: Str) -> Mesh { mesh.split(pattern.parse(design)) }

test "a missing direction is worked out from the others" {
  done = complete(mesh_of("sheet 2 2\nM 0,1 2,1\nM 1,0 1,1\n? 1,1 1,2"))
  expect done == Completion { directions: [:mountain, :mountain, :mountain, :valley], troubles: [] }
}

test "a crease that meets no other is a valley" {
  expect complete(mesh_of("sheet 2 2\n? 0,0 2,2")).directions == [:valley]
}

test "a crease that only leads to trouble stays unmarked, and the rest is filled in" {
  done = complete(mesh_of("sheet 4 2\n? 1,0 1,1\nM 3,0 3,1\n? 3,1 3,2"))
  expect done.directions == [none, :mountain, :mountain]
  expect done.troubles is [:alone(_, :loose_end)]
}

// Each crossing needs an odd number of valleys, so the creases that reach the edge settle whether
// the grid can fold. A search that backtracks would take some 2^800 steps to find that it can't.
test "a large square grid with only its rim marked is settled either way" {
  for first in ["M", "V"] {
    var design = "sheet 31 31\n"
    for i in 1..31 {
      design.add("? {i},0 {i},31\n? 0,{i} 31,{i}\n{if i == 1 { first } else { "M" }} {i},0 {i},1\n")
      design.add("M {i},30 {i},31\nM 0,{i} 1,{i}\nM 30,{i} 31,{i}\n")
    }

    troubles = complete(mesh_of(design)).troubles
    expect troubles.map(trouble => trouble.vertices().size) == if first == "M" { [] } else { [900] }
  }
}

fn marks_at(split: Mesh, directions: [Direction?], vertex: Size) -> Text {
  var marks = ""
  for crease in split.vertices[vertex].creases {
    marks.add(if crease is some(id) { directions[id]?.letter else "?" } else { "." })
  }

  marks
}

// The model tries every flat star at each of these vertices in turn.
fn can_all_pass(split: Mesh, flat: [Text], directions: [Direction?], vertices: [Size]) -> Bool {
  vertex = vertices.first() else return true
  marks = marks_at(split, directions, vertex)
  flat.any(full => {
    if not stacking.can_become(marks, full) { return false }

    var chosen = copy directions
    for heading, crease in split.vertices[vertex].creases {
      if crease is some(id) {
        chosen[id] = if full[heading] == 'M' { :mountain } else { :valley }
      }
    }

    can_all_pass(split, flat, chosen, vertices[1..])
  })
}

test "marks are kept, reported trouble is real, and every other point can be stacked" {
  set_time_limit(120s)
  flat = stacking.flat_stars().keys()
  var rng = random.new(1), passes = 0, conflicts = 0
  for round in 0..1500 {
    marks = ["MV?", "MV???", "MV????????"][round % 3]
    split = mesh_of(samples.design_of(4, 4, samples.sound_lines(edit rng, 4, marks)))
    given = split.creases.map(crease => crease.given)
    done = complete(split)
    for id, direction in given { expect direction is none or done.directions[id] == direction }

    for trouble in done.troubles {
      expect not can_all_pass(split, flat, given, trouble.vertices())
      if trouble is :conflict(vertices) {
        expect vertices.all(vertex => can_all_pass(split, flat, given, [vertex]))
        conflicts += 1
      }
    }

    reported = done.troubles.flat_map(trouble => trouble.vertices())
    expect Set.of(reported).size == reported.size
    for id, vertex in split.vertices {
      if 0 < vertex.at.x < 8 and 0 < vertex.at.y < 8 and not reported.has(id) {
        expect flat.has(marks_at(split, done.directions, id))
      }
    }

    if reported.is_empty() {
      expect not done.directions.has(none)
      passes += 1
    }
  }

  // Both outcomes have to be common for this test to show much.
  expect passes > 200 and conflicts > 200
}

// Spells out the design with just these directions.
fn marked_with(split: Mesh, side: Int, directions: [Direction?]) -> Text {
  var design = "sheet {side} {side}\n"
  for id, direction in directions { design.add("{spelled(split, id, direction)}\n") }
  design
}

// An exhaustive search is too slow for a sheet of this size, so a way to fold it is found first.
test "when marks are erased from a large design that passes, it's filled in again" {
  set_time_limit(120s)
  flat = stacking.flat_stars()
  var rng = random.new(2), tried = 0
  for round in 0..40 {
    unmarked =
      mesh_of(samples.design_of(12, 12, samples.sound_lines(edit rng, 12, "?", 1 + round % 2)))
    known = complete(unmarked)
    if not known.troubles.is_empty() { continue }

    // Turning the paper over swaps every direction, so these aren't the ones that the chooser
    // prefers.
    var marks = List<Direction?>()
    for direction in known.directions {
      is_erased = rng.below(10) < 5 + round % 5
      marks.push(
        if is_erased { none } else if direction == :mountain { :valley } else { :mountain }
      )
    }

    split = mesh_of(marked_with(unmarked, 12, marks))
    done = complete(split)
    expect done.troubles == []
    for id, vertex in split.vertices {
      if 0 < vertex.at.x < 24 and 0 < vertex.at.y < 24 {
        expect flat.has(marks_at(split, done.directions, id))
      }
    }

    tried += 1
  }

  expect tried >= 20
}

test "a preferred direction is taken, even beside trouble, unless it would cause some" {
  split = mesh_of("sheet 5 2\nM 0,1 1,2\n? 2,0 2,1\n? 4,0 4,2")
  done = complete(split, Map.of_pairs([(1, :mountain), (2, :mountain)]))
  expect done.directions == [:mountain, :mountain, :mountain]
  expect done.troubles is [:alone(_, :loose_end)]

  forced = mesh_of("sheet 2 2\nV 1,0 1,2\nM 0,1 1,1\n? 1,1 2,1")
  expect complete(forced, Map.of_pairs([(1, :mountain)]))
    == Completion { directions: [:mountain, :valley, :valley, :valley], troubles: [] }
}

test "preferences change no trouble, and one only gives way if the model can't keep it" {
  set_time_limit(120s)
  flat = stacking.flat_stars().keys()
  var rng = random.new(7), all_kept = 0, gave_way = 0
  for round in 0..600 {
    marks = ["MV???", "MV????????", "?"][round % 3]
    split = mesh_of(samples.design_of(4, 4, samples.sound_lines(edit rng, 4, marks)))
    var preferred = Map<Size, Direction>()
    for id, crease in split.creases {
      if crease.given is none and rng.below(5) <= round % 5 {
        preferred[id] = Direction.all[rng.below(2)]
      }
    }

    done = complete(split, preferred)
    expect done.troubles == complete(split).troubles
    reported = done.troubles.flat_map(trouble => trouble.vertices())
    sound = List
      .filled_by(split.vertices.size, id => Size(id))
      .filter(id => not split.sheet.is_on_edge(split.vertices[id].at) and not reported.has(id))
    expect sound.all(id => flat.has(marks_at(split, done.directions, id)))

    var kept = split.creases.map(crease => crease.given)
    for id, direction in preferred {
      if done.directions[id] == direction { kept[id] = direction }
    }

    for id, direction in preferred {
      if kept[id] is not none { continue }

      var with_it = copy kept
      with_it[id] = direction
      expect not can_all_pass(split, flat, with_it, sound)
      gave_way += 1
    }

    if preferred.size > 3 and preferred.all((id, _) => kept[id] is not none) { all_kept += 1 }
  }

  expect all_kept > 40 and gave_way > 400
}

// Here one refusal often fences off a region that later ones rely on. Marks use no pins or regions.
test "on a larger sheet, a preference only gives way if marking it would cause trouble" {
  set_time_limit(120s)
  var rng = random.new(12), gave_way = 0
  for round in 0..100 {
    split = mesh_of(samples.design_of(8, 8, samples.sound_lines(edit rng, 8, "?", 1 + round % 3)))
    if not complete(split).troubles.is_empty() { continue }

    var preferred = Map<Size, Direction>()
    for id in 0..split.creases.size {
      if rng.below(4) <= round % 4 { preferred[id] = Direction.all[rng.below(2)] }
    }

    done = complete(split, preferred)
    kept = List.filled_by(split.creases.size, id => {
      if preferred.get(id) == done.directions[id] { done.directions[id] } else { none }
    })

    for id, direction in preferred {
      if kept[id] is not none { continue }

      var with_it = copy kept
      with_it[id] = direction
      expect not complete(mesh_of(marked_with(split, 8, with_it))).troubles.is_empty()
      gave_way += 1
    }
  }

  expect gave_way > 1000
}
