// What `complete` prints: the designer's own text, and the directions that were filled in.
import ./analysis { Analysis, Options }
import ./notation { spells_crease, words_in }
import ./pattern { Stroke }
import ./wording { line_for, on_layers }

// A verdict comment is a line that begins with one of these, and goes on with `on_layers`.
const filled_in = "# Filled in. "
const checked_again = "# Checked again. "

// The line gives this crease the direction that was filled in, where the designer marked none. If
// the mirror asked for the other direction, the line says so.
spec fn fills_in(line: [u8], analysis: Analysis, id: Int) -> Bool {
  crease = analysis.mesh.creases.get(id) else return false
  span = analysis.mesh.span_of(crease)
  crease.given is none
    and analysis.directions.get(id) is some(some(direction))
    and spells_crease(words_in(line), direction, crease.line, span.start, span.end)
    and if analysis.mirrored.get(id) is some(asked) and asked != direction {
      line.ends_with(" # gave way")
    }
}

// There's a line for each direction that was filled in, and no other line says anything.
spec fn lists_filled_in(lines: [List<u8>], analysis: Analysis, crease_count: Int) -> Bool {
  every line in lines {
    words_in(line).size == 0 or any id in 0..crease_count { fills_in(line, analysis, id) }
  }
    and every id in 0..crease_count {
      if analysis.mesh.creases.get(id) is some(crease)
          and crease.given is none
          and analysis.directions.get(id) is some(some(_)) {
        any line in lines { fills_in(line, analysis, id) }
      }
    }
}

// Returns the design as it was written, followed by a line for each direction that was filled in.
// It reads back with those directions, since a mark holds over an unmarked crease. A verdict
// comment goes before them, or by itself if the design's last one isn't what this run found.
pub fn text(design: Str, analysis: Analysis) -> Text {
  claim result.starts_with(design)
  claim if analysis.layers is some(:collision(_) | :gave_up) {
    every line in result.bytes[design.size..].line_list() { words_in(line).size == 0 }
  } else {
    lists_filled_in(result.bytes[design.size..].line_list(), analysis, analysis.mesh.creases.size)
  }

  claim result == design
    or (result[design.size] == '\n' and result.contains(on_layers(analysis, " ")))

  has_no_order = analysis.layers is some(:collision(_) | :gave_up)
  added: Text = if has_no_order { "" } else { filled_in_lines(analysis) }
  remark = on_layers(analysis, " ")
  if added.is_empty() and not has_stale_comment(design, remark) { return design }

  gap = if design.ends_with("\n") { "\n" } else { "\n\n" }
  opening = if added.is_empty() { checked_again } else { filled_in }
  spec heading = gap.bytes + opening + remark + "\n"
  proof notation.lines_join(heading, added)
  prove every line in heading.line_list() { words_in(line).size == 0 }
  design + "{gap}{opening}{remark}\n{added}"
}

// Whether the design's last verdict comment says something else. It may have none.
fn has_stale_comment(design: Str, remark: Str) -> Bool {
  for line in reverse design.lines() {
    said = line.strip_prefix(filled_in) else line.strip_prefix(checked_again) else continue
    return said != remark
  }

  false
}

// However an added line is read, it doesn't lie over any part of a crease that the designer marked.
pub proof fn added_lines_avoid_marks(design: Str, options: Options, marked: Stroke, added: Stroke) {
  claim if pattern.parse(design) returns written
      and analysis.analyze(design, options) returns found
      and text(design, found) returns printed {
    every line in printed.bytes[design.size..].line_list() {
      if written.strokes.has(marked)
          and marked.direction is not none
          and spells_crease(words_in(line), added.direction, added.line, added.start, added.end) {
        added.line != marked.line or added.end <= marked.start or marked.end <= added.start
      }
    }
  }
}

fn filled_in_lines(analysis: Analysis) -> Text {
  claim lists_filled_in(result.bytes.line_list(), analysis, analysis.mesh.creases.size)

  mesh = analysis.mesh
  gave_way = analysis.gave_way()
  var added = ""
  for id, crease in mesh.creases {
    invariant lists_filled_in(added.bytes.line_list(), analysis, id)

    if crease.given is none and analysis.directions[id] is some(direction) {
      var line = line_for(mesh, crease, direction)
      if gave_way.has(id) {
        proof notation.comment_adds_no_word(line, " gave way")
        line.add(" # gave way")
      }

      proof notation.line_reads_back(added, line)
      prove fills_in(line, analysis, id)
      added.add("{line}\n")
    }
  }

  added
}
