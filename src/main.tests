import server/scenarios { CommandResult, run_command, start_command }

// The list for every test that isn't about a line of the list. Śavāsana has more bytes than
// letters, which tests the widths of the columns.
pub const plain_poses = """
  TAD   | Mountain     | standing |       | 1
  W1    | Warrior I    | standing | sided | 3-8
  W2    | Warrior II   | standing | sided | 3-8
  TRI   | Triangle     | standing | sided | 3-8
  DD    | Downward Dog | between  |       | 3-6
  CAT   | Cat          | floor    |       | 1
  COW   | Cow          | floor    |       | 1
  CHILD | Child's Pose | floor    |       | 4-12
  PIG   | Pigeon       | floor    | sided | 8-20
  SAV   | Savasana     | floor    |       | 6-30
  SHAV  | Śavāsana     | floor
  """

// Runs `scene` on a machine that has the program, the file "poses" and any other `files`.
pub fn with_program(poses: Str = plain_poses, files: [(Str, [u8])] = [], scene: fn()) {
  scenarios.run(main, autostart: false, files: [("poses", poses.bytes)] + files, scene)
}

pub fn refusal(message: Str) -> CommandResult {
  CommandResult { exit_code: 2, stderr: "cues: {message}\n" }
}

pub const class_file: (Str, [u8]) = ("class", "TAD 2\n(W2 R 3-8, DD 1) ~\nSHAV 5-15\n")

test "a class is printed as a timed sheet" with scenarios {
  with_program(files: [class_file], () => {
    expect run_command("poses class --minutes 2") == CommandResult {
      stdout: """
        Start  Pose          Side   Breaths  Limits
         0:00  Mountain                   2
         0:10  Warrior II    right        5  3-8
         0:35  Downward Dog               1
         0:40  Warrior II    left         5  3-8
         1:05  Downward Dog               1
         1:10  Śavāsana                  10  5-15
         2:00  End

        Fills the 2:00 class exactly.

        """,
    }
  })
}

test "nested marks span lines, in small letters and with Windows line breaks" with scenarios {
  with_program(() => {
    class = "((w2 r 2 ~) X2  # two rounds\r\n tri 3-8 l) ~\r\ndd 2\r\n"
    expect run_command("poses - --minutes 2", input: class) == CommandResult {
      stdout: """
        Start  Pose          Side   Breaths  Limits
         0:00  Warrior II    right        2
         0:10  Warrior II    left         2
         0:20  Warrior II    right        2
         0:30  Warrior II    left         2
         0:40  Triangle      left         3  3-8
         0:55  Warrior II    left         2
         1:05  Warrior II    right        2
         1:15  Warrior II    left         2
         1:25  Warrior II    right        2
         1:35  Triangle      right        3  3-8
         1:50  Downward Dog               2
         2:00  End

        Fills the 2:00 class exactly.

        """,
    }
  })
}

test "an abrupt transition is marked on the pose that it leads into" with scenarios {
  with_program(() => {
    expect run_command("poses - -m 1", input: "TAD 2 SHAV 1-20 TAD 2") == CommandResult {
      stdout: """
        Start  Pose      Side  Breaths  Limits
         0:00  Mountain              2
         0:10  Śavāsana              8  1-20    ! abrupt: standing to floor
         0:50  Mountain              2          ! abrupt: floor to standing
         1:00  End

        Fills the 1:00 class exactly.

        """,
    }
  })
}

test "an overrun is reported, under the whole sheet" with scenarios {
  with_program(() => {
    overrun = "OVERRUN: 0:06 longer than the 1:00 class, with every hold at its shortest.\n"
    expect run_command("poses - -m 1 -b 6", input: "DD 10-12 SHAV 1") == CommandResult {
      exit_code: 1,
      stderr: "cues: {overrun}",
      stdout: """
        Start  Pose          Side  Breaths  Limits
         0:00  Downward Dog             10  10-12
         1:00  Śavāsana                  1
         1:06  End

        {overrun}
        """,
    }
  })
}

test "spare time is reported, and isn't a failure" with scenarios {
  with_program(files: [class_file], () => {
    run = run_command("poses class -m 75")
    expect run.exit_code == 0
    expect run.stdout.ends_with(
      "Leaves 72:05 of the 75:00 class spare. No holds within your limits come closer.\n"
    )
  })
}

test "time that's spare to keep counts the same isn't blamed on the limits" with scenarios {
  with_program(() => {
    reason = "class spare, so that repeated poses keep the same count.\n"
    expect run_command("poses - -m 3", input: "DD 1-2 x20").stdout
      .ends_with("Leaves 1:20 of the 3:00 {reason}")
    expect run_command("poses - -m 2", input: "W2 R 3-8 ~, DD 2, W2 R 3-8 ~").stdout
      .ends_with("Leaves 0:10 of the 2:00 {reason}")
  })
}

test "less than a breath of spare time is no hold's to take" with scenarios {
  with_program(() => {
    expect run_command("poses - -m 1 -b 59", input: "DD 1-2").stdout
      .ends_with("Leaves 0:01 of the 1:00 class spare. No holds within your limits come closer.\n")
  })
}

test "like holds get like counts, where that fills the class as well" with scenarios {
  with_program(() => {
    expect run_command("poses - -m 5", input: "(W1 R, W2 R) ~ x2, DD 3-8 x3\n") == CommandResult {
      stdout: """
        Start  Pose          Side   Breaths  Limits
         0:00  Warrior I     right        6  3-8
         0:30  Warrior II    right        6  3-8
         1:00  Warrior I     left         6  3-8
         1:30  Warrior II    left         6  3-8
         2:00  Warrior I     right        6  3-8
         2:30  Warrior II    right        6  3-8
         3:00  Warrior I     left         6  3-8
         3:30  Warrior II    left         6  3-8
         4:00  Downward Dog               4  3-8
         4:20  Downward Dog               4  3-8
         4:40  Downward Dog               4  3-8
         5:00  End

        Fills the 5:00 class exactly.

        """,
    }

    wider = run_command("poses - -m 25", input: "(W1 R 5-12, W2 R 5-12) ~ x5, DD 8-20 x7").stdout
    expect (wider.count(" 8  5-12\n"), wider.count(" 20  8-20\n")) == (20, 7)
  })
}

test "output that can't be written is a failure" with scenarios {
  with_program(files: [class_file], () => {
    process = start_command("poses class -m 2")
    process.close_output()
    expect process.wait_for_exit(1m) == 3
  })
}

const example_poses: [u8] = embed "../examples/poses.txt"
const example_class: [u8] = embed "../examples/morning.txt"

// These files have every part of both formats, so they're good ones for stet to damage.
test "the example class fills its 20 minutes" with scenarios {
  with_program(files: [("list", example_poses), ("class", example_class)], () => {
    run = run_command("list class --minutes 20")
    expect (run.exit_code, run.stderr) == (0, "")
    expect ["left", "right", "abrupt"].map(word => run.stdout.count(word)) == [7, 7, 1]
    expect run.stdout.ends_with("20:00  End\n\nFills the 20:00 class exactly.\n")
  })
}
