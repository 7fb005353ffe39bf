// These tests run the real main on a simulated machine.
import server/scenarios { CommandResult, run_command }

const letter = "sheet 2 2\nV 1,0 1,2\nM 0,1 1,1\nV 1,1 2,1\n"

fn with_tool(scene: fn()) {
  scenarios.run(main, autostart: false, files: [("letter.txt", letter)], scene)
}

test "a design that passes still comes with the warning about layers" with scenarios {
  with_tool(() => {
    expect run_command("check letter.txt") == CommandResult {
      stdout: """
        Sheet     2 by 2
        Creases   4 (4 supplied, 0 filled in, 0 left unmarked)
        Meetings  1
        Faces     4
        Folded    1 by 1

        {"  {"█".repeat(32)}\n".repeat(16)}
        Every meeting passes the local tests.
        Passing the local tests doesn't prove that the layers can't collide.

        """,
    }
  })
}

test "each troublesome point is listed with its reason" with scenarios {
  design = "sheet 4 2\nM 0,0 1,1\nM 0,1 1,0\nV 2,0 2,1\nV 2,1 3,1\nV 3,0 3,2"
  with_tool(() => {
    expect run_command("check -", input: design) == CommandResult {
      exit_code: 1,
      stdout: """
        Sheet     4 by 2
        Creases   8 (8 supplied, 0 filled in, 0 left unmarked)
        Meetings  4

        0.5,0.5: 4 mountains and 0 valleys meet, but the counts must differ by 2
        1,1: a crease stops in the middle of the paper
        2,1: alternate wedges add up to 270° and 90°, but each set must make 180°
        3,1: 3 creases meet, but a flat fold takes an even number
        Trouble at 4 points. The faces have no folded position until the angles are mended.
        Passing the local tests doesn't prove that the layers can't collide.

        """,
    }
  })
}

test "points that only fail together are listed together" with scenarios {
  design = "sheet 3 2\nM 1,0 1,2\nM 2,0 2,2\nM 0,1 1,1\n? 1,1 2,1\nV 2,1 3,1"
  with_tool(() => {
    outcome = run_command("check -", input: design)
    expect outcome.exit_code == 1
    expect outcome.stdout.contains("Creases   7 (6 supplied, 0 filled in, 1 left unmarked)")
    expect outcome.stdout.contains("""
        X{"█".repeat(30)}X

      1,1 2,1: each can fold flat, but no directions for the unmarked creases suit them all
      Trouble at 2 points.
      """)
  })
}

const all_pass = "creases: Every meeting passes the local tests. {wording.caveat}\n"

test "complete keeps what was written, and adds what was missing" with scenarios {
  design = "sheet 2 2 # mine\nM 0,1 2,1\n? 1,0 1,2\nm 1,0 1,1"
  with_tool(() => {
    expect run_command("complete -", input: design) == CommandResult {
      stdout: "{design}\n\n# Filled in. {wording.caveat}\nV 1,1 1,2\n",
      stderr: all_pass,
    }

    expect run_command("complete letter.txt") == CommandResult { stdout: letter, stderr: all_pass }
  })
}

test "complete still fills in what it can when there's trouble" with scenarios {
  design = "sheet 3 2\n? 1,0 1,1\n? 2,0 2,2\n"
  with_tool(() => {
    expect run_command("complete -", input: design) == CommandResult {
      exit_code: 1,
      stdout: "{design}\n# Filled in. {wording.caveat}\nV 2,0 2,2\n",
      stderr: "creases: Trouble at 1 point. {wording.no_folded_position} {wording.caveat}\n",
    }
  })
}

test "faces lists where each face lands, and which side is up" with scenarios {
  with_tool(() => {
    expect run_command("faces letter.txt") == CommandResult {
      stdout: """
        front 0,0 1,0 1,1 0,1 -> 0,0 1,0 1,1 0,1
        back  1,0 2,0 2,1 1,1 -> 1,0 0,0 0,1 1,1
        back  0,1 1,1 1,2 0,2 -> 0,1 1,1 1,0 0,0
        front 1,1 2,1 2,2 1,2 -> 1,1 0,1 0,0 1,0

        """,
      stderr: all_pass,
    }
  })
}

test "faces land despite wrong directions, but not despite wrong angles" with scenarios {
  with_tool(() => {
    wrong_directions = run_command("faces -", input: "sheet 1 1\nM 0,0 1,1\nM 0,1 1,0")
    expect wrong_directions.exit_code == 1
    expect wrong_directions.stdout.lines().map(line => line.first_bytes(5))
      == ["front", "back ", "back ", "front"]
    expect run_command("faces -", input: "sheet 2 2\nM 1,0 1,1\nM 1,1 2,1") == CommandResult {
      exit_code: 1,
      stderr: "creases: Trouble at 1 point. {wording.no_folded_position} {wording.caveat}\n",
    }
  })
}

test "draw prints a picture" with scenarios {
  with_tool(() => {
    expect run_command("draw letter.txt")
      == CommandResult { stdout: picture.svg(analysis.analyze(letter)), stderr: all_pass }
  })
}

fn refusal(message: Str) -> CommandResult {
  CommandResult { exit_code: 2, stderr: "creases: {message}\n" }
}

test "input that can't be used is refused" with scenarios {
  with_tool(() => {
    expect run_command("check x") == refusal("\"x\": no such file or folder")
    expect run_command("check -", input: [0xff]) == refusal("the design isn't UTF-8 text")
    expect run_command("check -", input: "sheet 2 2\nM 0,0 2,1")
      == refusal("line 2: a crease must run straight or at 45 degrees")
    expect run_command("check -", input: "sheet 2 2\nM 0,0 2,2\nV 1,1 2,2")
      == refusal("the mountain on line 2 overlaps the valley on line 3")
    expect run_command("fold letter.txt").exit_code == 2
  })
}

test "a crease that follows a comment and a lone CR isn't ignored" with scenarios {
  refused = refusal("line 2: a line must end with LF or CR LF, and not another kind of line break")
  with_tool(() => {
    expect run_command("check -", input: "sheet 4 4\n# a loose end\rM 0,0 2,2\n") == refused
    expect run_command("complete -", input: "sheet 2 2\n? 0,0 2,2 # mine\rM 0,0 2,2\n") == refused
  })
}

const passes = "creases: Every meeting passes the local tests."
const can_stack = "{passes} The layers can be stacked without colliding.\n"
const collides = "{passes} No order of the layers avoids a collision.\n"

test "complete only keeps the layers apart with --layers" with scenarios {
  design = "sheet 5 1\nV 2,0 2,1\n? 3,0 3,1\n"
  with_tool(() => {
    expect run_command("complete --layers -", input: design) == CommandResult {
      stdout: "{design}\n# Filled in. The layers can be stacked without colliding.\nM 3,0 3,1\n",
      stderr: can_stack,
    }

    expect run_command("complete -", input: design) == CommandResult {
      stdout: "{design}\n# Filled in. {wording.caveat}\nV 3,0 3,1\n",
      stderr: all_pass,
    }
  })
}

test "complete adds nothing to a design that must collide" with scenarios {
  design = "sheet 5 2\n? 0,1 0.5,0.5\nV 0,0 2,2\n? 0.5,0.5 1,0\nV 1,0 3,2\nV 2,0 4,2\n"
  with_tool(() => {
    expect run_command("complete --layers -", input: design)
      == CommandResult { exit_code: 1, stdout: design, stderr: collides }
    expect run_command("faces --layers -", input: design) == CommandResult {
      exit_code: 1,
      stdout: run_command("faces -", input: design).stdout,
      stderr: collides,
    }
  })
}

test "faces lists the piles of a huge sheet" with scenarios {
  design = "sheet 1000000000 1\nV 400000000,0 400000000,1\n? 600000000,0 600000000,1\n"
  with_tool(() => {
    expect run_command("faces --layers -", input: design) == CommandResult {
      stdout: run_command("faces -", input: design).stdout + "pile 1\npile 1 2 3\npile 3\n",
      stderr: can_stack,
    }
  })
}

const windmill: [u8] = embed "../designs/windmill.txt"

test "a twist's flaps may overlap in a ring" with scenarios {
  with_tool(() => {
    expect run_command("faces --layers -", input: windmill) == CommandResult {
      stdout: run_command("faces -", input: windmill).stdout + """
        pile 1 2
        pile 1 2 6 5
        pile 1 5
        pile 4 3
        pile 4 3 1 5
        pile 4 5
        pile 6 5
        pile 6 9
        pile 6 9 8 5
        pile 8 5
        pile 8 7
        pile 8 7 4 5

        """,
      stderr: can_stack,
    }
  })
}

// Returns what `check` prints without --layers, with this in place of the warning.
fn check_ending_with(design: Str, ending: Str) -> Text {
  run_command("check -", input: design).stdout.replace(wording.caveat, ending)
}

test "check says that the layers can be stacked, or lists the faces to blame" with scenarios {
  waterbomb = "sheet 4 4\nM 0,0 4,4\nM 0,4 4,0\n? 0,2 4,2\n"
  strip = "sheet 7 1\nM 1,0 1,1\nV 3,0 3,1\nV 4,0 4,1\nV 5,0 5,1\n"
  with_tool(() => {
    expect run_command("check --layers -", input: waterbomb) == CommandResult {
      stdout: check_ending_with(waterbomb, "The layers can be stacked without colliding."),
    }

    expect run_command("check --layers -", input: strip) == CommandResult {
      exit_code: 1,
      stdout: check_ending_with(strip, """
        No order of the layers avoids a collision.
        Face 2: 1,0 3,0 3,1 1,1
        Face 3: 3,0 4,0 4,1 3,1
        Face 4: 4,0 5,0 5,1 4,1
        Face 5: 5,0 7,0 7,1 5,1
        """),
    }
  })
}

test "--layers changes nothing when the local tests find trouble" with scenarios {
  command = each("check", "complete", "faces", "draw")
  design = each("sheet 2 2\nV 0,1 2,1\nV 1,0 1,2\n", "sheet 3 2\n? 1,0 1,1\n? 2,0 2,2\n")
  with_tool(() => {
    without = run_command("{command} -", input: design)
    expect without.exit_code == 1 and run_command("{command} --layers -", input: design) == without
  })
}

const flaps = "sheet 4 1\nM 1,0 1,1\n? 3,0 3,1\n"

fn filled_in(design: Str, added: Str) -> CommandResult {
  CommandResult { stdout: "{design}\n# Filled in. {wording.caveat}\n{added}", stderr: all_pass }
}

fn stacked_with(design: Str, added: Str) -> CommandResult {
  CommandResult { stdout: "{design}\n# Filled in. {wording.stacked}\n{added}", stderr: can_stack }
}

test "both flaps only fold the same way with --mirror" with scenarios {
  with_tool(() => {
    expect run_command("complete --mirror -", input: flaps) == filled_in(flaps, "M 3,0 3,1\n")
    expect run_command("complete -", input: flaps) == filled_in(flaps, "V 3,0 3,1\n")
    expect run_command("--help").stdout.contains("--mirror")
  })
}

test "complete adds the mirrored directions among the others" with scenarios {
  (design, added) = each(
    (
      "sheet 5 2\nM 4,0 5,1\n? 0,1 1,0\nM 0,1 1,2\n? 4,2 5,1\n? 2,0 2,2\n",
      "V 2,0 2,2\nM 1,0 0,1\nM 5,1 4,2\n",
    ),
    (
      "sheet 10 2\nM 1,0 1,2\nV 9,0 9,2\nM 3,0 3,1\n? 3,1 3,2\n? 7,0 7,2\n? 5,0 5,2\n",
      "M 3,1 3,2\nV 5,0 5,2\nM 7,0 7,2\n",
    ),
  )
  with_tool(() => {
    expect run_command("complete --mirror -", input: design) == filled_in(design, added)
  })
}

test "the other pieces are filled in to suit the mirrored ones" with scenarios {
  design = "sheet 4 2\nM 1,0 1,2\nV 0,1 1,1\n? 1,1 4,1\n? 3,0 3,2\n"
  added = "M 1,1 3,1\nV 3,1 4,1\nM 3,0 3,1\nM 3,1 3,2\n"
  with_tool(() => {
    expect run_command("complete --mirror -", input: design) == filled_in(design, added)
    expect run_command("complete --layers --mirror -", input: design) == stacked_with(design, added)
  })
}

test "a mirrored direction is counted and drawn as filled in" with scenarios {
  with_tool(() => {
    expect run_command("check --mirror -", input: flaps) == CommandResult {
      stdout: """
        Sheet     4 by 1
        Creases   2 (1 supplied, 1 filled in, 0 left unmarked)
        Meetings  0
        Faces     3
        Folded    2 by 1

        {"  {"█".repeat(32)}\n".repeat(8)}
        Every meeting passes the local tests.
        Passing the local tests doesn't prove that the layers can't collide.

        """,
    }

    drawn = run_command("draw --mirror -", input: flaps).stdout
    expect drawn.contains("points='160,244 160,364' stroke='#c62f3e'/>")
    expect drawn.contains("points='400,244 400,364' stroke='#c62f3e' stroke-dasharray")
  })
}

test "mirrored flaps lie on the same side of the pile" with scenarios {
  with_tool(() => {
    expect run_command("faces --mirror --layers -", input: flaps.replace("M", "V"))
      == CommandResult {
        stdout: """
          front 0,0 1,0 1,1 0,1 -> 0,0 1,0 1,1 0,1
          back  1,0 3,0 3,1 1,1 -> 1,0 -1,0 -1,1 1,1
          front 3,0 4,0 4,1 3,1 -> -1,0 0,0 0,1 -1,1
          pile 1 2
          pile 3 2

          """,
        stderr: can_stack,
      }
  })
}

fn with_one_giving_way(outcome: CommandResult) -> CommandResult {
  stderr = outcome.stderr.replace("creases:", "creases: 1 mirrored direction gave way.")
  CommandResult { ..outcome, stderr }
}

test "a mirrored direction that would cause trouble gives way, and the rest stay" with scenarios {
  design = "sheet 6 4\nV 3,0 3,4\nM 0,2 3,2\n? 3,2 6,2\nM 0,1 1,0\n? 5,0 6,1\n"
  with_tool(() => {
    expect run_command("complete --mirror -", input: design)
      == with_one_giving_way(filled_in(design, "V 3,2 6,2 # gave way\nM 5,0 6,1\n"))
  })
}

test "a mirrored direction that would collide only gives way with --layers" with scenarios {
  design = "sheet 9 2\nV 4,0 4,2\n? 5,0 5,2\nM 0,1 1,0\n? 8,0 9,1\n"
  with_tool(() => {
    expect run_command("complete --mirror -", input: design)
      == filled_in(design, "M 8,0 9,1\nV 5,0 5,2\n")
    expect run_command("complete --mirror --layers -", input: design)
      == with_one_giving_way(stacked_with(design, "M 8,0 9,1\nM 5,0 5,2 # gave way\n"))
  })
}

test "trouble or a collision among the marks doesn't stop the mirroring" with scenarios {
  troubled = "sheet 4 2\nM 1,0 1,1\n? 3,0 3,1\n"
  colliding = "sheet 9 1\nV 4,0 4,1\nV 5,0 5,1\nM 1,0 1,1\n? 8,0 8,1\n"
  with_tool(() => {
    expect run_command("complete --mirror -", input: troubled) == CommandResult {
      ..run_command("complete -", input: troubled),
      stdout: filled_in(troubled, "M 3,0 3,1\n").stdout,
    }

    expect run_command("complete --mirror --layers -", input: colliding)
      == CommandResult { exit_code: 1, stdout: colliding, stderr: collides }
    expect run_command("draw --mirror --layers -", input: colliding).stdout
      .contains("points='466.67,277.33 466.67,330.67' stroke='#c62f3e' stroke-dasharray")
  })
}

const once_stacked =
  "sheet 5 1\nM 2,0 2,1\n? 3,0 3,1\n\n# Filled in. The layers can be stacked without colliding.\n"

const now_collides = "\n# Checked again. No order of the layers avoids a collision.\n"

test "complete corrects a verdict that's no longer true, and only once" with scenarios {
  edited = "{once_stacked}M 3,0 3,1\n"
  corrected = CommandResult { exit_code: 1, stdout: edited + now_collides, stderr: collides }
  mended = "{once_stacked}V 3,0 3,1\n{now_collides}"
  with_tool(() => {
    expect run_command("complete --layers -", input: edited) == corrected
    expect run_command("complete --layers -", input: corrected.stdout) == corrected
    expect run_command("complete -", input: edited)
      == CommandResult { stdout: "{edited}\n# Checked again. {wording.caveat}\n", stderr: all_pass }
    expect run_command("complete --layers -", input: mended) == CommandResult {
      stdout: "{mended}\n# Checked again. {wording.stacked}\n",
      stderr: can_stack,
    }
  })
}

test "a mirrored direction that gives way to the layers is reported" with scenarios {
  design = "sheet 5 1\nM 2,0 2,1\n? 3,0 3,1\n"
  told = with_one_giving_way(stacked_with(design, "V 3,0 3,1 # gave way\n"))
  with_tool(() => {
    expect run_command("complete --mirror --layers -", input: design) == told
    expect run_command("faces --mirror --layers -", input: design).stderr == told.stderr
    expect run_command("draw --mirror --layers -", input: design).stderr == told.stderr
    expect run_command("complete --mirror -", input: design) == filled_in(design, "M 3,0 3,1\n")
  })
}

test "mirrored directions that give way at a meeting are listed and counted" with scenarios {
  one = "sheet 2 2\nV 1,0 1,2\nM 0,1 1,1\n? 1,1 2,1\n"
  two = "sheet 4 3\nV 2,0 2,3\nM 0,1 2,1\n? 2,1 4,1\nV 0,2 2,2\n? 2,2 4,2\n"
  with_tool(() => {
    expect run_command("check --mirror -", input: one) == CommandResult {
      stdout: run_command("check -", input: one).stdout
        .replace("Every meeting", "Gave way: V 1,1 2,1\nEvery meeting"),
    }

    expect run_command("complete --mirror -", input: two) == CommandResult {
      ..filled_in(two, "V 2,1 4,1 # gave way\nM 2,2 4,2 # gave way\n"),
      stderr: all_pass.replace("creases:", "creases: 2 mirrored directions gave way."),
    }
  })
}

const half_marked: [u8] = embed "../designs/half-marked.txt"

test "--mirror doesn't make --layers give up" with scenarios {
  set_time_limit(120s)
  with_tool(() => {
    outcome = run_command("complete --layers --mirror -", input: half_marked)
    expect outcome.exit_code == 0
    expect outcome.stderr.ends_with(can_stack.replace("creases:", " directions gave way."))
    expect run_command("check --layers -", input: outcome.stdout).exit_code == 0
  })
}

test "a crease at another slope, or a mark over its opposite, is refused" with scenarios {
  sloped = "sheet 4 4\nM 0,0 4,4\nV 0,1 4,3\n"
  marked_both_ways = "sheet 4 4\nV 0,2 3,2\n# the other way\nM 2,2 4,2\n"
  with_tool(() => {
    expect run_command("check -", input: sloped)
      == refusal("line 3: a crease must run straight or at 45 degrees")
    expect run_command("complete --layers --mirror -", input: marked_both_ways)
      == refusal("the mountain on line 4 overlaps the valley on line 2")
  })
}

test "with wrong angles, check has no faces or silhouette" with scenarios {
  design = "sheet 4 4\nM 2,0 2,2\nV 2,2 4,4\nV 0,3 1,3\n"
  with_tool(() => {
    expect run_command("check -", input: design) == CommandResult {
      exit_code: 1,
      stdout: """
        Sheet     4 by 4
        Creases   3 (3 supplied, 0 filled in, 0 left unmarked)
        Meetings  2

        2,2: alternate wedges add up to 225° and 135°, but each set must make 180°
        1,3: a crease stops in the middle of the paper
        Trouble at 2 points. The faces have no folded position until the angles are mended.
        Passing the local tests doesn't prove that the layers can't collide.

        """,
    }
  })
}

test "points that only fail together are marked on the silhouette" with scenarios {
  design = "sheet 3 2\nV 1,0 1,2\nV 2,0 2,2\nV 0,1 1,1\n? 1,1 2,1\nM 2,1 3,1\n"
  with_tool(() => {
    expect run_command("check -", input: design) == CommandResult {
      exit_code: 1,
      stdout: """
        Sheet     3 by 2
        Creases   7 (6 supplied, 0 filled in, 1 left unmarked)
        Meetings  2
        Faces     6
        Folded    1 by 1

        {"  {"█".repeat(32)}\n".repeat(15)}  X{"█".repeat(30)}X

        1,1 2,1: each can fold flat, but no directions for the unmarked creases suit them all
        Trouble at 2 points.
        Passing the local tests doesn't prove that the layers can't collide.

        """,
    }
  })
}

test "standard input may have CR LF, a small letter and a comment" with scenarios {
  design = "sheet 1 1\r\nM 0,0 1,1\r\nm 1,0 0.5,0.5 # half\r\n? 0.5,0.5 0,1\r\n"
  with_tool(() => {
    expect run_command("faces -", input: design) == CommandResult {
      stdout: """
        front 0,0 1,0 0.5,0.5 -> 0,0 1,0 0.5,0.5
        back  0,0 0.5,0.5 0,1 -> 0,0 0.5,0.5 1,0
        back  1,0 1,1 0.5,0.5 -> 1,0 0,0 0.5,0.5
        front 0.5,0.5 1,1 0,1 -> 0.5,0.5 0,0 1,0

        """,
      stderr: all_pass,
    }
  })
}

const one_fails = "creases: Trouble at 1 point. {wording.caveat}\n"

test "complete fills in the meeting next to a troublesome point" with scenarios {
  design = "sheet 4 2\nM 1,0 1,2\nM 0,1 2,1\n? 2,1 4,1\n? 3,0 3,2\n"
  stdout = filled_in(design, "M 2,1 3,1\nV 3,1 4,1\nV 3,0 3,1\nV 3,1 3,2\n").stdout
  with_tool(() => {
    expect run_command("complete -", input: design)
      == CommandResult { exit_code: 1, stdout, stderr: one_fails }
  })
}

const silhouette_svg: [u8] = embed "../test/pictures/silhouette.svg"
const from_above_svg: [u8] = embed "../test/pictures/from-above.svg"

test "both kinds of picture match their examples to the byte" with scenarios {
  troubled = "sheet 4 2\nM 1,0 1,2\nM 0,1 4,1\n? 3,0 3,1\nM 3,1 3,2\n"
  with_tool(() => {
    expect run_command("draw -", input: troubled)
      == CommandResult { exit_code: 1, stdout: silhouette_svg.utf8_lossy(), stderr: one_fails }
    expect run_command("draw --layers -", input: "sheet 5 1\nV 2,0 2,1\n? 3,0 3,1\n")
      == CommandResult { stdout: from_above_svg.utf8_lossy(), stderr: can_stack }
  })
}
