// What the commands print as text.
import ./analysis { Analysis }
import ./folding { Folded }
import ./grid { Point, in_squares }
import ./meetings { Trouble }
import ./mesh { Crease, Mesh }
import ./notation { spells_crease, words_in }
import ./pattern { Direction, Stroke }
import ./silhouette { Silhouette }
import ./star { Flaw }

pub const caveat = "Passing the local tests doesn't prove that the layers can't collide."

pub const stacked = "The layers can be stacked without colliding."
pub const collision = "No order of the layers avoids a collision."
pub const gave_up = "The search for an order of the layers gave up."

const ran_out = "The work ran out, so more might have stayed."

pub const no_folded_position = "The faces have no folded position until the angles are mended."

// A verdict comment is a line that begins with one of these.
const filled_in = "# Filled in. "
const checked_again = "# Checked again. "

// Returns what may be said of the layers. If that's two sentences, `gap` goes between them.
pub fn on_layers(analysis: Analysis, gap: Str) -> Text {
  // Neither answer is given unless the search found it.
  claim (result == stacked) == (analysis.layers is some(:stacked(_)))
  claim (result == collision) == (analysis.layers is some(:collision(_)))

  match analysis.layers {
    none => caveat
    some(:stacked(_)) => stacked
    some(:collision(_)) => collision
    some(:gave_up) => "{gave_up}{gap}{caveat}"
  }
}

pub fn check(analysis: Analysis) -> Text {
  claim if analysis.layers is none | some(:gave_up) { result.ends_with("{caveat}\n") }
  claim result.ends_with(closing_lines(analysis))

  mesh = analysis.mesh
  meeting_count = mesh.vertices.count(vertex => not mesh.sheet.is_on_edge(vertex.at))
  var text = "Sheet     {in_squares(mesh.sheet.width)} by {in_squares(mesh.sheet.height)}\n"
  text.add("Creases   {count_creases(analysis)}\n")
  text.add("Meetings  {meeting_count}\n")
  if analysis.folded is some(folded) { text.add(describe_folded(analysis, folded)) }

  text.add("\n")
  for trouble in analysis.troubles {
    points = trouble.vertices().map(vertex => mesh.vertices[vertex].at)
    text.add("{spaced(points)}: {explain(trouble)}\n")
  }

  for id, direction in analysis.gave_way() {
    text.add("Gave way: {line_for(mesh, mesh.creases[id], direction)}\n")
  }

  if was_cut_short(analysis) { text.add("{ran_out}\n") }
  text + "{verdict(analysis)}\n" + closing_lines(analysis)
}

fn closing_lines(analysis: Analysis) -> Text {
  text = on_layers(analysis, "\n") + "\n"
  if analysis.layers is some(:collision(group)) and analysis.folded is some(folded) {
    text + group.map(face => "Face {face + 1}: {spaced(folded.faces[face].outline)}\n").join("")
  } else {
    text
  }
}

fn describe_folded(analysis: Analysis, folded: Folded) -> Text {
  shape = Silhouette.of(folded.faces)
  marks = analysis.troubles
    .flat_map(trouble => trouble.vertices())
    .map(vertex => analysis.landing_of(folded, vertex))
  """
    Faces     {folded.faces.size}
    Folded    {in_squares(shape.width)} by {in_squares(shape.height)}

    {shape.draw(marks)}
    """
}

fn count_creases(analysis: Analysis) -> Text {
  total = analysis.mesh.creases.size
  supplied = analysis.mesh.creases.count(crease => crease.given is not none)
  left = analysis.directions.count(direction => direction is none)
  "{total} ({supplied} supplied, {total - supplied - left} filled in, {left} left unmarked)"
}

// The line gives this crease the direction that was filled in, where the designer marked none. If
// the mirror asked for the other direction, the line says so.
spec fn fills_in(line: [u8], analysis: Analysis, id: Int) -> Bool {
  crease = analysis.mesh.creases.get(id) else return false
  span = analysis.mesh.span_of(crease)
  crease.given is none
    and analysis.directions.get(id) is some(some(direction))
    and spells_crease(words_in(line), direction, crease.line, span.start, span.end)
    and if analysis.mirrored.get(id) is some(asked) and asked != direction {
      line.ends_with(" # gave way")
    }
}

// There's a line for each direction that was filled in, and no other line says anything.
spec fn lists_filled_in(lines: [List<u8>], analysis: Analysis, crease_count: Int) -> Bool {
  every line in lines {
    words_in(line).size == 0 or any id in 0..crease_count { fills_in(line, analysis, id) }
  }
    and every id in 0..crease_count {
      if analysis.mesh.creases.get(id) is some(crease)
          and crease.given is none
          and analysis.directions.get(id) is some(some(_)) {
        any line in lines { fills_in(line, analysis, id) }
      }
    }
}

// Returns the design as it was written, followed by a line for each direction that was filled in.
// It reads back with those directions, since a mark holds over an unmarked crease. A verdict
// comment goes before them, or by itself if the design's last one isn't what this run found.
pub fn completed(design: Str, analysis: Analysis) -> Text {
  claim result.starts_with(design)
  claim if analysis.layers is some(:collision(_) | :gave_up) {
    every line in result.bytes[design.size..].line_list() { words_in(line).size == 0 }
  } else {
    lists_filled_in(result.bytes[design.size..].line_list(), analysis, analysis.mesh.creases.size)
  }

  claim result == design
    or (result[design.size] == '\n' and result.contains(on_layers(analysis, " ")))

  has_no_order = analysis.layers is some(:collision(_) | :gave_up)
  added: Text = if has_no_order { "" } else { filled_in_lines(analysis) }
  remark = on_layers(analysis, " ")
  if added.is_empty() and not has_stale_verdict(design, remark) { return design }

  gap = if design.ends_with("\n") { "\n" } else { "\n\n" }
  opening = if added.is_empty() { checked_again } else { filled_in }
  spec heading = gap.bytes + opening + remark + "\n"
  proof notation.lines_join(heading, added)
  prove every line in heading.line_list() { words_in(line).size == 0 }
  design + "{gap}{opening}{remark}\n{added}"
}

// Whether the design's last verdict comment says something else. It may have none.
fn has_stale_verdict(design: Str, remark: Str) -> Bool {
  for line in reverse design.lines() {
    said = line.strip_prefix(filled_in) else line.strip_prefix(checked_again) else continue
    return said != remark
  }

  false
}

// However an added line is read, it doesn't lie over any part of a crease that the designer marked.
pub proof fn added_lines_avoid_marks(
  design: Str,
  max_steps: Int?,
  should_mirror: Bool,
  marked: Stroke,
  added: Stroke,
) {
  claim if pattern.parse(design) returns written
      and analysis.analyze(design, max_steps, should_mirror) returns found
      and completed(design, found) returns text {
    every line in text.bytes[design.size..].line_list() {
      if written.strokes.has(marked)
          and marked.direction is not none
          and spells_crease(words_in(line), added.direction, added.line, added.start, added.end) {
        added.line != marked.line or added.end <= marked.start or marked.end <= added.start
      }
    }
  }
}

fn filled_in_lines(analysis: Analysis) -> Text {
  claim lists_filled_in(result.bytes.line_list(), analysis, analysis.mesh.creases.size)

  mesh = analysis.mesh
  gave_way = analysis.gave_way()
  var added = ""
  for id, crease in mesh.creases {
    invariant lists_filled_in(added.bytes.line_list(), analysis, id)

    if crease.given is none and analysis.directions[id] is some(direction) {
      var line = line_for(mesh, crease, direction)
      if gave_way.has(id) {
        proof notation.comment_adds_no_word(line, " gave way")
        line.add(" # gave way")
      }

      proof notation.line_reads_back(added, line)
      prove fills_in(line, analysis, id)
      added.add("{line}\n")
    }
  }

  added
}

// Spells the crease as a line of a design that gives it this direction.
fn line_for(mesh: Mesh, crease: Crease, direction: Direction) -> Text {
  claim every byte in result.bytes { byte >= ' ' }
  claim words_in(result) is [mark, first, second]
    and mesh.vertices.get(crease.from)?.at is some(from)
    and mesh.vertices.get(crease.to)?.at is some(to)
    and notation.spells_mark(mark, direction)
    and notation.point_in(first) == (from.x, from.y)
    and notation.point_in(second) == (to.x, to.y)

  (first, second) = (mesh.vertices[crease.from].at.text(), mesh.vertices[crease.to].at.text())
  proof notation.words_read_back(direction.letter, first, second)
  "{direction.letter} {first} {second}"
}

// Lists each face's corners on the flat sheet, and where the same corners land. Any piles follow.
pub fn faces(analysis: Analysis) -> Text {
  folded = analysis.folded else return ""
  var text = ""
  for face in folded.faces {
    side = if face.placement.is_turned_over() { "back " } else { "front" }
    text.add("{side} {spaced(face.outline)} -> {spaced(face.landed)}\n")
  }

  if analysis.layers is some(:stacked(stack)) {
    for pile in stack.piles() {
      text.add("pile {pile.map(face => "{face + 1}").join(" ")}\n")
    }
  }

  text
}

fn spaced(points: [Point]) -> Text { points.map(point => point.text()).join(" ") }

// Sums up a run whose output goes to a file or to another program.
pub fn summary(analysis: Analysis) -> Text {
  claim if analysis.layers is none | some(:gave_up) { result.ends_with(caveat) }
  claim result.ends_with(on_layers(analysis, " "))

  "{on_mirroring(analysis)}{verdict(analysis)} {on_layers(analysis, " ")}"
}

fn on_mirroring(analysis: Analysis) -> Text {
  count = analysis.gave_way().size
  if count == 0 { return "" }
  told = "{count.with_noun("mirrored direction", "mirrored directions")} gave way. "
  if was_cut_short(analysis) { "{told}{ran_out} " } else { told }
}

fn was_cut_short(analysis: Analysis) -> Bool {
  analysis.layers is some(:stacked(stack)) and stack.is_cut_short
}

pub fn verdict(analysis: Analysis) -> Text {
  if analysis.troubles.is_empty() { return "Every meeting passes the local tests." }
  count = analysis.troubles.sum(trouble => trouble.vertices().size)
  trouble = "Trouble at {count.with_noun("point", "points")}."
  if analysis.folded is none { "{trouble} {no_folded_position}" } else { trouble }
}

pub fn explain(trouble: Trouble) -> Text {
  match trouble {
    :alone(_, flaw) => explain_flaw(flaw)
    :conflict(_) => "each can fold flat, but no directions for the unmarked creases suit them all"
  }
}

fn explain_flaw(flaw: Flaw) -> Text {
  match flaw {
    :loose_end => "a crease stops in the middle of the paper"
    :odd_count(creases) => "{creases} creases meet, but a flat fold takes an even number"
    :uneven_wedges(degrees) =>
      "alternate wedges add up to {degrees}° and {360 - degrees}°, but each set must make 180°"
    :unbalanced(mountains, valleys) => {
      counts = [
        mountains.with_noun("mountain", "mountains"),
        valleys.with_noun("valley", "valleys"),
      ]
      "{counts.join(" and ")} meet, but the counts must differ by 2"
    }
    :trapped_wedge => "a smallest wedge is trapped between creases that fold the same way"
    :no_choice => "no directions for its unmarked creases let it fold flat"
  }
}
