// The sentences and spellings that several commands share.
import ./analysis { Analysis }
import ./grid { Point }
import ./meetings { Trouble }
import ./mesh { Crease, Mesh }
import ./notation { words_in }
import ./pattern { Direction }
import ./star { Flaw }

pub const caveat = "Passing the local tests doesn't prove that the layers can't collide."

pub const stacked = "The layers can be stacked without colliding."
pub const collision = "No order of the layers avoids a collision."
pub const gave_up = "The search for an order of the layers gave up."

pub const ran_out = "The work ran out, so more might have stayed."

pub const no_folded_position = "The faces have no folded position until the angles are mended."

pub fn on_local_tests(analysis: Analysis) -> Text {
  if analysis.troubles.is_empty() { return "Every meeting passes the local tests." }
  count = analysis.troubles.sum(trouble => trouble.vertices().size)
  trouble = "Trouble at {count.with_noun("point", "points")}."
  if analysis.folded is none { "{trouble} {no_folded_position}" } else { trouble }
}

// Returns what may be said of the layers. If that's two sentences, `gap` goes between them.
pub fn on_layers(analysis: Analysis, gap: Str) -> Text {
  // Neither answer is given unless the search found it.
  claim (result == stacked) == (analysis.layers is some(:stacked(_)))
  claim (result == collision) == (analysis.layers is some(:collision(_)))

  match analysis.layers {
    none => caveat
    some(:stacked(_)) => stacked
    some(:collision(_)) => collision
    some(:gave_up) => "{gave_up}{gap}{caveat}"
  }
}

pub fn explain(trouble: Trouble) -> Text {
  match trouble {
    :alone(_, flaw) => explain_flaw(flaw)
    :conflict(_) => "each can fold flat, but no directions for the unmarked creases suit them all"
  }
}

fn explain_flaw(flaw: Flaw) -> Text {
  match flaw {
    :loose_end => "a crease stops in the middle of the paper"
    :odd_count(creases) => "{creases} creases meet, but a flat fold takes an even number"
    :uneven_wedges(degrees) =>
      "alternate wedges add up to {degrees}° and {360 - degrees}°, but each set must make 180°"
    :unbalanced(mountains, valleys) => {
      counts = [
        mountains.with_noun("mountain", "mountains"),
        valleys.with_noun("valley", "valleys"),
      ]
      "{counts.join(" and ")} meet, but the counts must differ by 2"
    }
    :trapped_wedge => "a smallest wedge is trapped between creases that fold the same way"
    :no_choice => "no directions for its unmarked creases let it fold flat"
  }
}

// Spells the crease as a line of a design that gives it this direction.
pub fn line_for(mesh: Mesh, crease: Crease, direction: Direction) -> Text {
  claim every byte in result.bytes { byte >= ' ' }
  claim words_in(result) is [mark, first, second]
    and mesh.vertices.get(crease.from)?.at is some(from)
    and mesh.vertices.get(crease.to)?.at is some(to)
    and notation.spells_mark(mark, direction)
    and notation.point_in(first) == (from.x, from.y)
    and notation.point_in(second) == (to.x, to.y)

  (first, second) = (mesh.vertices[crease.from].at.text(), mesh.vertices[crease.to].at.text())
  proof notation.words_read_back(direction.letter, first, second)
  "{direction.letter} {first} {second}"
}

pub fn spaced(points: [Point]) -> Text { points.map(point => point.text()).join(" ") }
