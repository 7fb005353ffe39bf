// What the commands print as text.
import ./analysis { Analysis }
import ./folding { Folded }
import ./grid { Point, in_squares }
import ./meetings { Trouble }
import ./silhouette { Silhouette }
import ./star { Flaw }

pub const caveat = "Passing the local tests doesn't prove that the layers can't collide."

pub const no_folded_position = "The faces have no folded position until the angles are mended."

pub fn check(analysis: Analysis) -> Text {
  claim result.ends_with("{caveat}\n")

  mesh = analysis.mesh
  meeting_count = mesh.vertices.count(vertex => not mesh.sheet.is_on_edge(vertex.at))
  var text = "Sheet     {in_squares(mesh.sheet.width)} by {in_squares(mesh.sheet.height)}\n"
  text.add("Creases   {count_creases(analysis)}\n")
  text.add("Meetings  {meeting_count}\n")
  if analysis.folded is some(folded) { text.add(describe_folded(analysis, folded)) }

  text.add("\n")
  for trouble in analysis.troubles {
    points = trouble.vertices().map(vertex => mesh.vertices[vertex].at)
    text.add("{spaced(points)}: {explain(trouble)}\n")
  }

  text + "{verdict(analysis)}\n{caveat}\n"
}

fn describe_folded(analysis: Analysis, folded: Folded) -> Text {
  shape = Silhouette.of(folded.faces)
  marks = analysis.troubles
    .flat_map(trouble => trouble.vertices())
    .map(vertex => analysis.landing_of(folded, vertex))
  """
    Faces     {folded.faces.size}
    Folded    {in_squares(shape.width)} by {in_squares(shape.height)}

    {shape.draw(marks)}
    """
}

fn count_creases(analysis: Analysis) -> Text {
  total = analysis.mesh.creases.size
  supplied = analysis.mesh.creases.count(crease => crease.given is not none)
  left = analysis.directions.count(direction => direction is none)
  "{total} ({supplied} supplied, {total - supplied - left} filled in, {left} left unmarked)"
}

// Returns the design as it was written, followed by a line for each direction that was filled in.
// It reads back with those directions, since a mark holds over an unmarked crease.
pub fn completed(design: Str, analysis: Analysis) -> Text {
  claim result.starts_with(design)

  mesh = analysis.mesh
  var added = ""
  for id, crease in mesh.creases {
    if crease.given is none and analysis.directions[id] is some(direction) {
      (from, to) = (mesh.vertices[crease.from].at, mesh.vertices[crease.to].at)
      added.add("{direction.letter} {from} {to}\n")
    }
  }

  if added.is_empty() { return design }
  gap = if design.ends_with("\n") { "\n" } else { "\n\n" }
  design + "{gap}# Filled in. {caveat}\n{added}"
}

// Lists each face's corners on the flat sheet, and where the same corners land.
pub fn faces(analysis: Analysis) -> Text {
  folded = analysis.folded else return ""
  var text = ""
  for face in folded.faces {
    side = if face.placement.is_turned_over() { "back " } else { "front" }
    text.add("{side} {spaced(face.outline)} -> {spaced(face.landed)}\n")
  }

  text
}

fn spaced(points: [Point]) -> Text { points.map(point => point.text()).join(" ") }

// Sums up a run whose output goes to a file or to another program.
pub fn summary(analysis: Analysis) -> Text {
  claim result.ends_with(caveat)

  "{verdict(analysis)} {caveat}"
}

pub fn verdict(analysis: Analysis) -> Text {
  if analysis.troubles.is_empty() { return "Every meeting passes the local tests." }
  count = analysis.troubles.sum(trouble => trouble.vertices().size)
  trouble = "Trouble at {count.with_noun("point", "points")}."
  if analysis.folded is none { "{trouble} {no_folded_position}" } else { trouble }
}

pub fn explain(trouble: Trouble) -> Text {
  match trouble {
    :alone(_, flaw) => explain_flaw(flaw)
    :conflict(_) => "each can fold flat, but no directions for the unmarked creases suit them all"
  }
}

fn explain_flaw(flaw: Flaw) -> Text {
  match flaw {
    :loose_end => "a crease stops in the middle of the paper"
    :odd_count(creases) => "{creases} creases meet, but a flat fold takes an even number"
    :uneven_wedges(degrees) =>
      "alternate wedges add up to {degrees}° and {360 - degrees}°, but each set must make 180°"
    :unbalanced(mountains, valleys) => {
      counts = [
        mountains.with_noun("mountain", "mountains"),
        valleys.with_noun("valley", "valleys"),
      ]
      "{counts.join(" and ")} meet, but the counts must differ by 2"
    }
    :trapped_wedge => "a smallest wedge is trapped between creases that fold the same way"
    :no_choice => "no directions for its unmarked creases let it fold flat"
  }
}
