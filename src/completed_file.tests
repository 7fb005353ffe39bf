import random
import ./mesh
import ./samples
import ./summary
import ./wording { caveat, collision, gave_up, stacked }

test "a completed design reads back with the same directions" (seed: u32, is_sound: Bool) {
  var rng = random.new(seed)
  lines = if is_sound {
    samples.sound_lines(edit rng, 5, "MV??????")
  } else {
    samples.scribble(edit rng, 5, 6)
  }

  design = samples.design_of(5, 5, lines)
  first = analysis.analyze(design) catch mesh.Contradiction(_) { return }
  second = analysis.analyze(text(design, first))

  expect second.mesh.vertices == first.mesh.vertices
  expect second.mesh.creases.map(crease => crease.given) == first.directions
  expect second.troubles.is_empty() == first.troubles.is_empty()
}

// The model reads the text from its start, and remembers the words of each verdict comment in turn.
fn last_verdict_in(file: Str) -> Text? {
  var last: Text? = none
  for line in file.trim_prefix("\u{feff}").replace("\r\n", "\n").split('\n') {
    (opening, some(words)) = line.cut_text(". ") else continue
    if opening == "# Filled in" or opening == "# Checked again" { last = words }
  }

  last
}

// Puts verdict comments, and comments that only look like them, among the design's lines.
fn with_old_verdicts(edit rng: random.Rng, design: Str) -> Text {
  openings = ["# Filled in. ", "# Checked again. ", " # Filled in. ", "# Checked again.", "# "]
  verdicts: List<Text> = [caveat, stacked, collision, "{gave_up} {caveat}", "{stacked} ", ""]
  var lines = design.lines().map(line => copy line)
  for _ in 0..rng.below(4) {
    at = [0, lines.size, rng.below(lines.size)][rng.below(3)]
    lines.insert(at, openings[rng.below(openings.size)] + verdicts[rng.below(verdicts.size)])
  }

  ending = ["\n", "\r\n"][rng.below(2)]
  ["", "\u{feff}"][rng.below(2)] + lines.join(ending) + ["", ending][rng.below(2)]
}

test "the last verdict comment says what this run found, and none is added without need" {
  set_time_limit(120s)
  var rng = random.new(10), corrections = Set<Text>()
  for _ in 0..1500 {
    plain = samples.small_design(edit rng).text()
    design = with_old_verdicts(edit rng, plain)
    options = samples.layer_options(edit rng)
    found = analysis.analyze(design, Options { ..options, mirror: rng.below(2) == 0 })
    (printed, words) = (text(design, found), on_layers(found, " "))
    expect printed.starts_with(design) and summary.text(found).ends_with(words)
    expect (last_verdict_in(printed) else words) == words
    if text(plain, found) != plain { continue }

    if (last_verdict_in(design) else words) == words {
      expect printed == design
    } else {
      expect printed == "{design.trim_suffix("\n")}\n\n# Checked again. {words}\n"
      corrections.add(words)
    }
  }

  expect corrections.size == 4
}
