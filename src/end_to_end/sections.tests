// Headings, the times that they ask for, and the "Off time" lines below the table.
import server/scenarios { CommandResult, run_command }
import /src/main { plain_poses, with_program }

test "each heading is above its first pose, with how long its section lasts" with scenarios {
  with_program(() => {
    class = "CHILD 4\n= Standing, both sides (slowly)  # no time\nW2 R 2-6 ~\n= Rest\nSAV 8-16\n"
    expect run_command("poses - -m 2", input: class) == CommandResult {
      stdout: """
        Start  Pose          Side   Breaths  Limits
         0:00  Child's Pose               4

        == Standing, both sides (slowly) (lasts 0:40)
         0:20  Warrior II    right        4  2-6     ! abrupt: floor to standing
         0:40  Warrior II    left         4  2-6

        == Rest (lasts 1:00)
         1:00  Savasana                  12  8-16    ! abrupt: standing to floor
         2:00  End

        Fills the 2:00 class exactly.

        """,
    }
  })
}

test "a section's name is shown as a pose's would be" with scenarios {
  with_program(() => {
    expect run_command("poses - -m 1", input: "= Lie\tdown\u{1b}\u{202e} \u{200f}\nSAV").stdout
      .contains("Limits\n== Lie\u{fffd}down\u{fffd}\u{fffd} (lasts 1:00)\n 0:00  Savasana")
  })
}

test "a # before a digit is part of a heading's name, and a comment anywhere else" with scenarios {
  with_program(poses: "{plain_poses}\nRA | Right-Angle Pose | standing | sided | 2", () => {
    class = """
      (CAT COW), x2, DD  #2 more would be too many
      = Flow #2 @ 1:00 #3 is next week
      RA R, 3, ~, DD 2
      SAV 8-24
      """
    expect run_command("poses - -m 3", input: class) == CommandResult {
      stdout: """
        Start  Pose              Side   Breaths  Limits
         0:00  Cat                            1
         0:05  Cow                            1
         0:10  Cat                            1
         0:15  Cow                            1
         0:20  Downward Dog                   6  3-6

        == Flow #2 (lasts 2:10)
         0:50  Right-Angle Pose  right        3
         1:05  Right-Angle Pose  left         3
         1:20  Downward Dog                   2
         1:30  Savasana                      18  8-24
         3:00  End

        Off time: Flow #2 starts at 0:50, 0:10 before the 1:00 you asked for.
        Fills the 3:00 class exactly.

        """,
    }
  })
}

test "sections start at their times, counted from either end of the class" with scenarios {
  with_program(() => {
    class = "= Warm-up @ 0:00\nCHILD, (CAT COW) x2, DD 2-6\n= Standing @ 1:20\nW2 R ~\n= Down\nDD 4\n= Rest @ -1:00\nSAV\n"
    expect run_command("poses - -m 4", input: class) == CommandResult {
      stdout: """
        Start  Pose          Side   Breaths  Limits
        == Warm-up (lasts 1:20)
         0:00  Child's Pose               8  4-12
         0:40  Cat                        1
         0:45  Cow                        1
         0:50  Cat                        1
         0:55  Cow                        1
         1:00  Downward Dog               4  2-6

        == Standing (lasts 1:20)
         1:20  Warrior II    right        8  3-8
         2:00  Warrior II    left         8  3-8

        == Down (lasts 0:20)
         2:40  Downward Dog               4

        == Rest (lasts 1:00)
         3:00  Savasana                  12  6-30
         4:00  End

        Fills the 4:00 class exactly.

        """,
    }
  })
}

test "sides in different parts are fitted separately, and still added up together" with scenarios {
  with_program(() => {
    class = "W2 R\n= Second side @ 0:20\nW2 L\n"
    expect run_command("poses - -m 1", input: class) == CommandResult {
      stdout: """
        Start  Pose        Side   Breaths  Limits
         0:00  Warrior II  right        4  3-8

        == Second side (lasts 0:40)
         0:20  Warrior II  left         8  3-8
         1:00  End

        Uneven sides: Warrior II has 4 breaths on the right and 8 on the left.
        Fills the 1:00 class exactly.

        """,
    }
  })
}

test "each section that misses its time is reported, in order" with scenarios {
  with_program(() => {
    class = "CHILD\n= Standing @ 1:30\nDD 2, W2 R 3-10 ~\n= Rest @ 2:35\nSAV\n"
    expect run_command("poses - -m 4", input: class) == CommandResult {
      stdout: """
        Start  Pose          Side   Breaths  Limits
         0:00  Child's Pose              12  4-12

        == Standing (lasts 1:30)
         1:00  Downward Dog               2
         1:10  Warrior II    right        8  3-10
         1:50  Warrior II    left         8  3-10

        == Rest (lasts 1:30)
         2:30  Savasana                  18  6-30    ! abrupt: standing to floor
         4:00  End

        Off time: Standing starts at 1:00, 0:30 before the 1:30 you asked for.
        Off time: Rest starts at 2:30, 0:05 before the 2:35 you asked for.
        Fills the 4:00 class exactly.

        """,
    }
  })
}

test "a mirrored pose that can't meet a time makes the section start early, not late"
    with scenarios {
  with_program(() => {
    expect run_command("poses - --minutes 2", input: "W2 R ~\n= Rest @ 0:45\nSAV\n")
      == CommandResult {
        stdout: """
          Start  Pose        Side   Breaths  Limits
           0:00  Warrior II  right        4  3-8
           0:20  Warrior II  left         4  3-8

          == Rest (lasts 1:20)
           0:40  Savasana                16  6-30    ! abrupt: standing to floor
           2:00  End

          Off time: Rest starts at 0:40, 0:05 before the 0:45 you asked for.
          Fills the 2:00 class exactly.

          """,
      }
  })
}

test "a section starts early, sooner than run the class over" with scenarios {
  with_program(() => {
    class = "CHILD 4-20\n= Rest @ 1:30\nSAV 10-30\n"
    expect run_command("poses - -m 2", input: class) == CommandResult {
      stdout: """
        Start  Pose          Side  Breaths  Limits
         0:00  Child's Pose             14  4-20

        == Rest (lasts 0:50)
         1:10  Savasana                 10  10-30
         2:00  End

        Off time: Rest starts at 1:10, 0:20 before the 1:30 you asked for.
        Fills the 2:00 class exactly.

        """,
    }
  })
}

test "a miss is reported in an overrun, but not on standard error" with scenarios {
  with_program(() => {
    class = "CHILD 8-12\n= Rest @ 0:30\nSAV\n"
    expect run_command("poses - -m 1", input: class) == CommandResult {
      exit_code: 1,
      stderr: "cues: OVERRUN: 0:10 longer than the 1:00 class, with every hold at its shortest.\n",
      stdout: """
        Start  Pose          Side  Breaths  Limits
         0:00  Child's Pose              8  8-12

        == Rest (lasts 0:30)
         0:40  Savasana                  6  6-30
         1:10  End

        Off time: Rest starts at 0:40, 0:10 after the 0:30 you asked for.
        OVERRUN: 0:10 longer than the 1:00 class, with every hold at its shortest.

        """,
    }
  })
}

test "a miss of less than a breath isn't reported" with scenarios {
  with_program(() => {
    class = "CHILD 2-20\n= Dog @ 0:40\nDD 1-20\n= Rest @ 1:00\nSAV 2-4\n"
    expect run_command("poses - -m 2 -b 7", input: class) == CommandResult {
      stdout: """
        Start  Pose          Side  Breaths  Limits
         0:00  Child's Pose              6  2-20

        == Dog (lasts 0:49)
         0:42  Downward Dog              7  1-20

        == Rest (lasts 0:28)
         1:31  Savasana                  4  2-4
         1:59  End

        Off time: Rest starts at 1:31, 0:31 after the 1:00 you asked for.
        Leaves 0:01 of the 2:00 class spare. No holds within your limits come closer.

        """,
    }
  })
}

test "a miss comes before uneven sides, with its name as printed and its time from the start"
    with scenarios {
  with_program(() => {
    expect run_command("poses - -m 1", input: "= A\tB @ -0:10\nW2 R 12").stdout.ends_with("""
      End

      Off time: A\u{fffd}B starts at 0:00, 0:50 before the 0:50 you asked for.
      Uneven sides: Warrior II has 12 breaths on the right and 0 on the left.
      Fills the 1:00 class exactly.

      """)
  })
}
