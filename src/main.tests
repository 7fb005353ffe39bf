// These tests run the real main on a simulated machine.
import server/scenarios { CommandResult, run_command }

const letter = "sheet 2 2\nV 1,0 1,2\nM 0,1 1,1\nV 1,1 2,1\n"

fn with_tool(scene: fn()) {
  scenarios.run(main, autostart: false, files: [("letter.txt", letter)], scene)
}

test "a design that passes still comes with the warning about layers" with scenarios {
  with_tool(() => {
    expect run_command("check letter.txt") == CommandResult {
      stdout: """
        Sheet     2 by 2
        Creases   4 (4 supplied, 0 filled in, 0 left unmarked)
        Meetings  1
        Faces     4
        Folded    1 by 1

        {"  {"█".repeat(32)}\n".repeat(16)}
        Every meeting passes the local tests.
        Passing the local tests doesn't prove that the layers can't collide.

        """,
    }
  })
}

test "each troublesome point is listed with its reason" with scenarios {
  design = "sheet 4 2\nM 0,0 1,1\nM 0,1 1,0\nV 2,0 2,1\nV 2,1 3,1\nV 3,0 3,2"
  with_tool(() => {
    expect run_command("check -", input: design) == CommandResult {
      exit_code: 1,
      stdout: """
        Sheet     4 by 2
        Creases   8 (8 supplied, 0 filled in, 0 left unmarked)
        Meetings  4

        0.5,0.5: 4 mountains and 0 valleys meet, but the counts must differ by 2
        1,1: a crease stops in the middle of the paper
        2,1: alternate wedges add up to 270° and 90°, but each set must make 180°
        3,1: 3 creases meet, but a flat fold takes an even number
        Trouble at 4 points. The faces have no folded position until the angles are mended.
        Passing the local tests doesn't prove that the layers can't collide.

        """,
    }
  })
}

test "points that only fail together are listed together" with scenarios {
  design = "sheet 3 2\nM 1,0 1,2\nM 2,0 2,2\nM 0,1 1,1\n? 1,1 2,1\nV 2,1 3,1"
  with_tool(() => {
    outcome = run_command("check -", input: design)
    expect outcome.exit_code == 1
    expect outcome.stdout.contains("Creases   7 (6 supplied, 0 filled in, 1 left unmarked)")
    expect outcome.stdout.contains("""
        X{"█".repeat(30)}X

      1,1 2,1: each can fold flat, but no directions for the unmarked creases suit them all
      Trouble at 2 points.
      """)
  })
}

const all_pass = "creases: Every meeting passes the local tests. {report.caveat}\n"

test "complete keeps what was written, and adds what was missing" with scenarios {
  design = "sheet 2 2 # mine\nM 0,1 2,1\n? 1,0 1,2\nm 1,0 1,1"
  with_tool(() => {
    expect run_command("complete -", input: design) == CommandResult {
      stdout: "{design}\n\n# Filled in. {report.caveat}\nV 1,1 1,2\n",
      stderr: all_pass,
    }

    expect run_command("complete letter.txt") == CommandResult { stdout: letter, stderr: all_pass }
  })
}

test "complete still fills in what it can when there's trouble" with scenarios {
  design = "sheet 3 2\n? 1,0 1,1\n? 2,0 2,2\n"
  with_tool(() => {
    expect run_command("complete -", input: design) == CommandResult {
      exit_code: 1,
      stdout: "{design}\n# Filled in. {report.caveat}\nV 2,0 2,2\n",
      stderr: "creases: Trouble at 1 point. {report.no_folded_position} {report.caveat}\n",
    }
  })
}

test "faces lists where each face lands, and which side is up" with scenarios {
  with_tool(() => {
    expect run_command("faces letter.txt") == CommandResult {
      stdout: """
        front 0,0 1,0 1,1 0,1 -> 0,0 1,0 1,1 0,1
        back  1,0 2,0 2,1 1,1 -> 1,0 0,0 0,1 1,1
        back  0,1 1,1 1,2 0,2 -> 0,1 1,1 1,0 0,0
        front 1,1 2,1 2,2 1,2 -> 1,1 0,1 0,0 1,0

        """,
      stderr: all_pass,
    }
  })
}

test "faces land despite wrong directions, but not despite wrong angles" with scenarios {
  with_tool(() => {
    wrong_directions = run_command("faces -", input: "sheet 1 1\nM 0,0 1,1\nM 0,1 1,0")
    expect wrong_directions.exit_code == 1
    expect wrong_directions.stdout.lines().map(line => line.first_bytes(5))
      == ["front", "back ", "back ", "front"]
    expect run_command("faces -", input: "sheet 2 2\nM 1,0 1,1\nM 1,1 2,1") == CommandResult {
      exit_code: 1,
      stderr: "creases: Trouble at 1 point. {report.no_folded_position} {report.caveat}\n",
    }
  })
}

test "draw prints a picture" with scenarios {
  with_tool(() => {
    expect run_command("draw letter.txt")
      == CommandResult { stdout: picture.svg(analyze(letter)), stderr: all_pass }
  })
}

fn refusal(message: Str) -> CommandResult {
  CommandResult { exit_code: 2, stderr: "creases: {message}\n" }
}

test "input that can't be used is refused" with scenarios {
  with_tool(() => {
    expect run_command("check x") == refusal("\"x\": no such file or folder")
    expect run_command("check -", input: [0xff]) == refusal("the design isn't UTF-8 text")
    expect run_command("check -", input: "sheet 2 2\nM 0,0 2,1")
      == refusal("line 2: a crease must run straight or at 45 degrees")
    expect run_command("check -", input: "sheet 2 2\nM 0,0 2,2\nV 1,1 2,2")
      == refusal("the mountain on line 2 overlaps the valley on line 3")
    expect run_command("fold letter.txt").exit_code == 2
  })
}

test "a crease that follows a comment and a lone CR isn't ignored" with scenarios {
  refused = refusal("line 2: a line must end with LF or CR LF, and not another kind of line break")
  with_tool(() => {
    expect run_command("check -", input: "sheet 4 4\n# a loose end\rM 0,0 2,2\n") == refused
    expect run_command("complete -", input: "sheet 2 2\n? 0,0 2,2 # mine\rM 0,0 2,2\n") == refused
  })
}
