// What `check` prints: the design's counts and silhouette, and then all that was found.
import ./analysis { Analysis }
import ./folding { Folded }
import ./grid { in_squares }
import ./silhouette { Silhouette }
import ./wording { caveat, explain, line_for, on_layers, on_local_tests, ran_out, spaced }

pub fn check(analysis: Analysis) -> Text {
  claim if analysis.layers is none | some(:gave_up) { result.ends_with("{caveat}\n") }
  claim result.ends_with(closing_lines(analysis))

  mesh = analysis.mesh
  meeting_count = mesh.vertices.count(vertex => not mesh.sheet.is_on_edge(vertex.at))
  var text = "Sheet     {in_squares(mesh.sheet.width)} by {in_squares(mesh.sheet.height)}\n"
  text.add("Creases   {count_creases(analysis)}\n")
  text.add("Meetings  {meeting_count}\n")
  if analysis.folded is some(folded) { text.add(describe_folded(analysis, folded)) }

  text.add("\n")
  for trouble in analysis.troubles {
    points = trouble.vertices().map(vertex => mesh.vertices[vertex].at)
    text.add("{spaced(points)}: {explain(trouble)}\n")
  }

  for id, direction in analysis.gave_way() {
    text.add("Gave way: {line_for(mesh, mesh.creases[id], direction)}\n")
  }

  if analysis.was_cut_short() { text.add("{ran_out}\n") }
  text + "{on_local_tests(analysis)}\n" + closing_lines(analysis)
}

fn closing_lines(analysis: Analysis) -> Text {
  text = on_layers(analysis, "\n") + "\n"
  if analysis.layers is some(:collision(group)) and analysis.folded is some(folded) {
    text + group.map(face => "Face {face + 1}: {spaced(folded.faces[face].outline)}\n").join("")
  } else {
    text
  }
}

fn describe_folded(analysis: Analysis, folded: Folded) -> Text {
  shape = Silhouette.of(folded.faces)
  marks = analysis.troubles
    .flat_map(trouble => trouble.vertices())
    .map(vertex => analysis.landing_of(folded, vertex))
  """
    Faces     {folded.faces.size}
    Folded    {in_squares(shape.width)} by {in_squares(shape.height)}

    {shape.draw(marks)}
    """
}

fn count_creases(analysis: Analysis) -> Text {
  total = analysis.mesh.creases.size
  supplied = analysis.mesh.creases.count(crease => crease.given is not none)
  left = analysis.directions.count(direction => direction is none)
  "{total} ({supplied} supplied, {total - supplied - left} filled in, {left} left unmarked)"
}
