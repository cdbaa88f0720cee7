// The "Uneven sides" lines below the table.
import server/scenarios { CommandResult, run_command }
import /src/main { plain_poses, with_program }

test "poses that forgotten brackets leave on one side are pointed out" with scenarios {
  with_program(() => {
    class = "W1 R, W2 R, TRI R ~"
    expect run_command("poses - -m 2", input: class) == CommandResult {
      stdout: """
        Start  Pose        Side   Breaths  Limits
         0:00  Warrior I   right        6  3-8
         0:30  Warrior II  right        6  3-8
         1:00  Triangle    right        6  3-8
         1:30  Triangle    left         6  3-8
         2:00  End

        Uneven sides: Warrior I has 6 breaths on the right and 0 on the left.
        Uneven sides: Warrior II has 6 breaths on the right and 0 on the left.
        Fills the 2:00 class exactly.

        """,
    }
  })
}

test "an R that was typed for an L is pointed out" with scenarios {
  with_program(() => {
    class = "W2 R 5, TRI R 5\nW2 L 5, TRI R 5\nTAD 4"
    expect run_command("poses - -m 2", input: class) == CommandResult {
      stdout: """
        Start  Pose        Side   Breaths  Limits
         0:00  Warrior II  right        5
         0:25  Triangle    right        5
         0:50  Warrior II  left         5
         1:15  Triangle    right        5
         1:40  Mountain                 4
         2:00  End

        Uneven sides: Triangle has 10 breaths on the right and 0 on the left.
        Fills the 2:00 class exactly.

        """,
    }
  })
}

test "sides that are fitted to different counts are pointed out, in a class that ends early"
    with scenarios {
  with_program(() => {
    class = "W2 R 3-8, W2 L 3-9"
    expect run_command("poses - -m 2", input: class) == CommandResult {
      stdout: """
        Start  Pose        Side   Breaths  Limits
         0:00  Warrior II  right        8  3-8
         0:40  Warrior II  left         9  3-9
         1:25  End

        Uneven sides: Warrior II has 8 breaths on the right and 9 on the left.
        Leaves 0:35 of the 2:00 class spare. No holds within your limits come closer.

        """,
    }
  })
}

test "uneven poses are pointed out in an overrun, but not on standard error" with scenarios {
  with_program(() => {
    class = "W2 L 1, TRI R 1, PIG R 8 ~"
    overrun = "OVERRUN: 0:30 longer than the 1:00 class, with every hold at its shortest."
    expect run_command("poses - -m 1", input: class) == CommandResult {
      exit_code: 1,
      stderr: "cues: {overrun}\n",
      stdout: """
        Start  Pose        Side   Breaths  Limits
         0:00  Warrior II  left         1
         0:05  Triangle    right        1
         0:10  Pigeon      right        8          ! abrupt: standing to floor
         0:50  Pigeon      left         8
         1:30  End

        Uneven sides: Warrior II has 0 breaths on the right and 1 on the left.
        Uneven sides: Triangle has 1 breath on the right and 0 on the left.
        {overrun}

        """,
    }
  })
}

test "sides with the same total are even, whatever their rows and abbreviations" with scenarios {
  with_program(poses: "{plain_poses}\nW2F | Warrior II | standing | sided | 1", () => {
    class = "W2F R x3, TAD 6, W2 L 3"
    expect run_command("poses - -m 1", input: class) == CommandResult {
      stdout: """
        Start  Pose        Side   Breaths  Limits
         0:00  Warrior II  right        1
         0:05  Warrior II  right        1
         0:10  Warrior II  right        1
         0:15  Mountain                 6
         0:45  Warrior II  left         3
         1:00  End

        Fills the 1:00 class exactly.

        """,
    }
  })
}

test "rows outside a mirrored passage can make its poses uneven" with scenarios {
  with_program(poses: "{plain_poses}\nW2F | Warrior II | standing | sided | 1", () => {
    class = "(W2 R 2, TRI L 3) ~ x2, TRI L 3, W2F R"
    expect run_command("poses - -m 2", input: class) == CommandResult {
      stdout: """
        Start  Pose        Side   Breaths  Limits
         0:00  Warrior II  right        2
         0:10  Triangle    left         3
         0:25  Warrior II  left         2
         0:35  Triangle    right        3
         0:50  Warrior II  right        2
         1:00  Triangle    left         3
         1:15  Warrior II  left         2
         1:25  Triangle    right        3
         1:40  Triangle    left         3
         1:55  Warrior II  right        1
         2:00  End

        Uneven sides: Warrior II has 5 breaths on the right and 4 on the left.
        Uneven sides: Triangle has 6 breaths on the right and 9 on the left.
        Fills the 2:00 class exactly.

        """,
    }
  })
}

test "a mirrored passage is even, though each half of it isn't" with scenarios {
  with_program(() => {
    class = "(W2 R 2, W2 L 3, DD 1) ~"
    expect run_command("poses - -m 1", input: class) == CommandResult {
      stdout: """
        Start  Pose          Side   Breaths  Limits
         0:00  Warrior II    right        2
         0:10  Warrior II    left         3
         0:25  Downward Dog               1
         0:30  Warrior II    left         2
         0:40  Warrior II    right        3
         0:55  Downward Dog               1
         1:00  End

        Fills the 1:00 class exactly.

        """,
    }
  })
}

test "an uneven pose's name and numbers are written as they are in the table" with scenarios {
  with_program(poses: "MOON | Half\u{1b}Moon\u{200f} | standing | sided", () => {
    expect run_command("poses - -m 100", input: "MOON R 1200") == CommandResult {
      stdout: """
         Start  Pose       Side   Breaths  Limits
          0:00  Half\u{fffd}Moon  right     1200
        100:00  End

        Uneven sides: Half\u{fffd}Moon has 1200 breaths on the right and 0 on the left.
        Fills the 100:00 class exactly.

        """,
    }
  })
}
