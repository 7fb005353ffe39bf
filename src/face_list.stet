// What `faces` prints.
import ./analysis { Analysis }
import ./wording { spaced }

// Lists each face's corners on the flat sheet, and where the same corners land. Any piles follow.
pub fn text(analysis: Analysis) -> Text {
  folded = analysis.folded else return ""
  var listed = ""
  for face in folded.faces {
    side = if face.placement.is_turned_over() { "back " } else { "front" }
    listed.add("{side} {spaced(face.outline)} -> {spaced(face.landed)}\n")
  }

  if analysis.layers is some(:stacked(stack)) {
    for pile in stack.piles() {
      listed.add("pile {pile.map(face => "{face + 1}").join(" ")}\n")
    }
  }

  listed
}
