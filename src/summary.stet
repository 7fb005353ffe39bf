// What `complete`, `faces` and `draw` print on standard error, since their output goes to a file or
// to another program.
import ./analysis { Analysis }
import ./wording { caveat, on_layers, on_local_tests, ran_out }

pub fn text(analysis: Analysis) -> Text {
  claim if analysis.layers is none | some(:gave_up) { result.ends_with(caveat) }
  claim result.ends_with(on_layers(analysis, " "))

  "{on_mirroring(analysis)}{on_local_tests(analysis)} {on_layers(analysis, " ")}"
}

fn on_mirroring(analysis: Analysis) -> Text {
  count = analysis.gave_way().size
  if count == 0 { return "" }
  told = "{count.with_noun("mirrored direction", "mirrored directions")} gave way. "
  if analysis.was_cut_short() { "{told}{ran_out} " } else { told }
}
