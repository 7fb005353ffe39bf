// These test that the commands all tell the same story.
import random
import ./analysis { Options }
import ./completed_file
import ./face_list
import ./mirror
import ./report
import ./samples
import ./summary

test "giving up is followed by the warning, and nothing is filled in or piled" {
  design = "sheet 5 1\nV 2,0 2,1\n? 3,0 3,1\n"
  plain = analysis.analyze(design)
  found = analysis.analyze(design, Options { layers: true, max_steps: 10 })
  sentence = "The search for an order of the layers gave up."
  expect report.check(found) == report.check(plain).replace(caveat, "{sentence}\n{caveat}")
  expect summary.text(found) == "Every meeting passes the local tests. {sentence} {caveat}"
  expect completed_file.text(design, found) == design
    and face_list.text(found) == face_list.text(plain)
}

// Spells each piece that ended up without the direction that the mirror asks for.
fn turned_over_in(found: Analysis) -> List<Text> {
  var pieces = List<Text>()
  asked = mirror.directions(found.mesh)
  for id, direction in found.directions {
    if asked.has(id) and direction != asked.get(id) {
      pieces.push(samples.spelled(found.mesh, id, direction))
    }
  }

  pieces
}

test "a piece gets its mirrored direction, or every command says that it gave way" {
  set_time_limit(120s)
  var rng = random.new(11), endings = Set<Text>()
  for _ in 0..3000 {
    design = samples.small_design(edit rng).text()
    found = analysis.analyze(design, Options { ..samples.layer_options(edit rng), mirror: true })
    pieces = turned_over_in(found)
    ending = "{on_local_tests(found)} {on_layers(found, " ")}"
    expect summary.text(found) == match pieces.size {
      0 => ending
      1 => "1 mirrored direction gave way. {ending}"
      else => "{pieces.size} mirrored directions gave way. {ending}"
    }

    listed = pieces.map(piece => "Gave way: {piece}\n").join("")
    expect report.check(found).contains("\n{listed}{on_local_tests(found)}\n")
    expect report.check(found).count("Gave way") == pieces.size

    printed = completed_file.text(design, found)
    if found.layers is some(:collision(_) | :gave_up) {
      expect found.directions == analysis.analyze(design, Options { mirror: true }).directions
      expect printed == design
    } else {
      expect printed.lines()
          .filter_map(line => line.strip_suffix(" # gave way").map(piece => copy piece))
        == pieces
    }

    if not pieces.is_empty() { endings.add(ending) }
  }

  expect endings.any(ending => ending.starts_with("Trouble"))
  expect [caveat, stacked, collision, gave_up].all(
    words => endings.any(ending => ending.contains("tests. {words}"))
  )
}

test "if the work runs out on a mirrored direction, that follows the list and the count" {
  design = "sheet 4 1\nV 1,0 1,1\n? 3,0 3,1\n"
  sentence = "The work ran out, so more might have stayed."
  passes = "Every meeting passes the local tests."
  var summaries = List<Text>()
  for max_steps in 0..100_000 by 100 {
    found = analysis.analyze(design, Options { layers: true, max_steps, mirror: true })
    summaries.push(summary.text(found))
    if summary.text(found).contains(sentence) {
      expect report.check(found)
        .ends_with("\n\nGave way: M 3,0 3,1\n{sentence}\n{passes}\n{stacked}\n")
      expect completed_file.text(design, found)
        == "{design}\n# Filled in. {stacked}\nM 3,0 3,1 # gave way\n"
    } else {
      expect not report.check(found).contains(sentence)
    }
  }

  summaries.dedup()
  expect summaries == [
    "{passes} {gave_up} {caveat}",
    "1 mirrored direction gave way. {sentence} {passes} {stacked}",
    "{passes} {stacked}",
  ]
}
