import ./analysis

const trapped: [u8] = embed "../designs/trapped.txt"

fn picture_of(design: Str) -> Text { svg(analysis.analyze(design)) }

test "supplied and filled-in creases look different, and each face is drawn where it lands" {
  picture = picture_of("sheet 4 2\nM 1,0 1,2\n? 2,0 2,2")
  expect picture.contains("points='160,184 160,424' stroke='#c62f3e'/>")
  expect picture.contains("points='280,184 280,424' stroke='#1f66c1' stroke-dasharray")
  expect picture.contains("<polygon points='580,64 820,64 820,544 580,544'/>")
  expect picture.contains("<polygon points='580,64 1060,64 1060,544 580,544'/>")
}

test "a troublesome point is marked on the sheet and on the silhouette" {
  picture = picture_of(trapped.utf8_lossy())
  expect picture.contains(`<circle cx="160" cy="184"`)
  expect picture.contains(`<circle cx="700" cy="424"`)
  expect picture.count("<title>1,1: no directions for its unmarked creases") == 2
}

test "with wrong angles, the point is marked and there's no silhouette" {
  picture = picture_of("sheet 2 2\n? 1,0 1,1")
  expect picture.contains(`<circle cx="280" cy="304"`)
  expect picture.contains("points='280,64 280,304' stroke='#8a8a8a'/>")
  expect picture.contains(report.no_folded_position) and not picture.contains("Folded")
}

test "a picture that passes carries the warning about layers" {
  expect picture_of("sheet 1 1").replace("&#39;", "'").contains(report.caveat)
}
