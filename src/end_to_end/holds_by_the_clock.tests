// Holds that are written as times, and the "Rounded" line below the table.
import server/scenarios { CommandResult, run_command }
import /src/main { plain_poses, refusal, with_program }

test "a time is held for as many breaths as it takes" with scenarios {
  with_program(() => {
    class = "CHILD 0:30, DD 5, SAV 5:00\n"
    expect run_command("poses - -m 6", input: class) == CommandResult {
      stdout: """
        Start  Pose          Side  Breaths  Limits
         0:00  Child's Pose              6
         0:30  Downward Dog              5
         0:55  Savasana                 60
         5:55  End

        Leaves 0:05 of the 6:00 class spare. No holds within your limits come closer.

        """,
    }
  })
}

test "a slower breath changes the counts of times, and not of breaths" with scenarios {
  with_program(() => {
    class = "CHILD 0:30, DD 5, SAV 5:00\n"
    expect run_command("poses - -m 6 -b 6", input: class) == CommandResult {
      stdout: """
        Start  Pose          Side  Breaths  Limits
         0:00  Child's Pose              5
         0:30  Downward Dog              5
         1:00  Savasana                 50
         6:00  End

        Fills the 6:00 class exactly.

        """,
    }
  })
}

test "the pace changes no count of a fixed hold in breaths, even among times" with scenarios {
  with_program(poses: "DD | Dog | between | 7\nSAV | Corpse | floor | 1:00-10:00", () => {
    run = run_command("poses - -m 5 -b {each(1, 4, 7, 60, 600)}", input: "DD, SAV, DD 3, SAV 0:30")
    dogs = run.stdout.lines().filter(line => line.contains("Dog"))
    expect dogs.filter_map(line => line.words().last()) == ["7", "3"]
  })
}

test "a range of times is fitted and mirrored like any other" with scenarios {
  with_program(() => {
    class = "(DD 2, PIG 0:40–01:20 R) ~\nSAV 1:00\n"
    expect run_command("poses - -m 3 -b 4", input: class) == CommandResult {
      stdout: """
        Start  Pose          Side   Breaths  Limits
         0:00  Downward Dog               2
         0:08  Pigeon        right       13  10-20
         1:00  Downward Dog               2
         1:08  Pigeon        left        13  10-20
         2:00  Savasana                  15
         3:00  End

        Fills the 3:00 class exactly.

        """,
    }
  })
}

test "a range of times shares a count with the same range in breaths" with scenarios {
  with_program(() => {
    class = "PIG R 1:00-2:00, DD 1, PIG L 12-24\n"
    expect run_command("poses - -m 3", input: class) == CommandResult {
      stdout: """
        Start  Pose          Side   Breaths  Limits
         0:00  Pigeon        right       17  12-24
         1:25  Downward Dog               1
         1:30  Pigeon        left        17  12-24
         2:55  End

        Leaves 0:05 of the 3:00 class spare, so that repeated poses keep the same count.

        """,
    }
  })
}

test "times are repeated, and can run the class over" with scenarios {
  with_program(() => {
    class = "CHILD 0:20 x2\nSAV 2:00-3:00\n"
    expect run_command("poses - -m 2 -b 4", input: class) == CommandResult {
      exit_code: 1,
      stderr: "cues: OVERRUN: 0:40 longer than the 2:00 class, with every hold at its shortest.\n",
      stdout: """
        Start  Pose          Side  Breaths  Limits
         0:00  Child's Pose              5
         0:20  Child's Pose              5
         0:40  Savasana                 30  30-45
         2:40  End

        OVERRUN: 0:40 longer than the 2:00 class, with every hold at its shortest.

        """,
    }
  })
}

test "a range can't have breaths at one end and a time at the other" with scenarios {
  with_program(() => {
    class = "CHILD 0:30\nSAV 8-1:00\n"
    expect run_command("poses - -m 2", input: class) == refusal(
      `standard input: line 2: "8-1:00": a range needs times at both ends, or breaths at both`
    )
  })
}

test "a range with no whole count inside it is a mistake, which gives the nearest" with scenarios {
  with_program(() => {
    no_count = "no whole number of breaths lasts within that range"
    expect run_command("poses - -m 1", input: "DD 5\nSAV 0:31-0:33\n") == refusal(
      "standard input: line 2: \"0:31-0:33\": {no_count}: "
        + "the nearest are 6 breaths (0:30) and 7 breaths (0:35)"
    )
    expect run_command("poses - -m 1", input: "SAV 0:01-0:04") == refusal(
      "standard input: line 1: \"0:01-0:04\": {no_count}: the nearest is 1 breath (0:05)"
    )
  })
}

const poses_with_usual_times = """
  DD    | Downward Dog | between |       | 3-6
  CHILD | Child's Pose | floor   |       | 1:00
  PIG   | Pigeon       | floor   | sided | 1:00-2:00
  SAV   | Savasana     | floor   |       | 2:00-5:00
  """

test "usual holds can be times, in a class with sections" with scenarios {
  with_program(poses: poses_with_usual_times, () => {
    class = "CHILD, DD 5, CHILD 5\n= Hips\nPIG R ~\n= Rest @ -3:00\nSAV\n"
    expect run_command("poses - -m 8 -b 3", input: class) == CommandResult {
      stdout: """
        Start  Pose          Side   Breaths  Limits
         0:00  Child's Pose              20
         1:00  Downward Dog               5
         1:15  Child's Pose               5

        == Hips (lasts 3:30)
         1:30  Pigeon        right       35  20-40
         3:15  Pigeon        left        35  20-40

        == Rest (lasts 3:00)
         5:00  Savasana                  60  40-100
         8:00  End

        Fills the 8:00 class exactly.

        """,
    }
  })
}

test "a wrong time in the pose list is a mistake, even if the class doesn't use it" with scenarios {
  with_program(poses: poses_with_usual_times.replace("1:00-2:00", "1:00-1:60"), () => {
    class = "DD 5\nSAV\n"
    expect run_command("poses - -m 3", input: class) == refusal(
      `poses: line 3: "1:00-1:60": expected minutes and seconds, such as 5:00 or 1:00-2:00`
    )
  })
}

test "a usual hold with no whole count is a mistake only where the class uses it" with scenarios {
  with_program(poses: "{plain_poses}\nFISH | Fish | floor | 0:21-0:23", () => {
    expect run_command("poses - -m 1 -b 4", input: "DD 5\nFISH 5\n").exit_code == 0
    expect run_command(
      "poses - -m {each(1, 2)} -b 4",
      input: "{each("DD 5", "DD")}\nFISH 5\nFISH\n",
    )
      == refusal(
        "standard input: line 3: FISH's usual hold: no whole number of breaths lasts within that "
          + "range: the nearest are 5 breaths (0:20) and 6 breaths (0:24)"
      )
  })
}

test "two lines of the pose list are still one pose, if one has its usual hold as a time"
    with scenarios {
  list = """
    A  | Pigeon       | floor   | sided | 0:31
    B  | Pigeon       | floor   | sided | 6
    DD | Downward Dog | between
    """
  with_program(poses: list, () => {
    expect run_command("poses - --minutes 1", input: "A R 1-9, DD 1, B L 1-9\n") == CommandResult {
      stdout: """
        Start  Pose          Side   Breaths  Limits
         0:00  Pigeon        right        5  1-9
         0:25  Downward Dog               1
         0:30  Pigeon        left         5  1-9
         0:55  End

        Leaves 0:05 of the 1:00 class spare, so that repeated poses keep the same count.

        """,
    }

    expect run_command("poses - -m 1", input: "A R 1-9, B L 1-9, A R 1-9 ~ x2, B R 1-9").stdout
      .ends_with(
        "Leaves 0:25 of the 1:00 class spare, so that repeated poses keep the same count.\n"
      )
  })
}

test "a word like a time can't be an abbreviation, but one with a letter still can" with scenarios {
  with_program(poses: "1:1 | One | floor", () => {
    expect run_command("poses - -m 1", input: "1:1 5") == refusal(
      `poses: line 1: "1:1" can't be an abbreviation: use one word that isn't a side, a count or a mark`
    )
  })

  with_program(poses: "X1:00 | One | floor | 1", () => {
    expect run_command("poses - -m 1", input: "x1:00 x1:00").stdout.count("One") == 2
  })
}

test "rounded times are pointed out, in an overrun that they cause" with scenarios {
  with_program(() => {
    overrun = "OVERRUN: 0:20 longer than the 5:00 class, with every hold at its shortest.\n"
    run = run_command("poses - -m 5 -b 4", input: "(CAT 0:15, COW 0:15) x10\n")
    expect (run.exit_code, run.stderr) == (1, "cues: {overrun}")
    expect run.stdout.count("               4\n") == 20
    expect run.stdout.ends_with("""
       5:04  Cow               4
       5:20  End

      Rounded to whole breaths: 20 holds, from 5:00 to 5:20 in all.
      {overrun}
      """)
  })
}

test "a usual time is rounded in an overrun, below its abrupt moves" with scenarios {
  with_program(poses: "{plain_poses}\nREST | Child's Pose | floor | 0:30", () => {
    class = "(TAD, CAT 2) ×2, REST, SAV\n"
    expect run_command("poses - --minutes 1 --breath 4", input: class) == CommandResult {
      exit_code: 1,
      stderr: "cues: OVERRUN: 0:16 longer than the 1:00 class, with every hold at its shortest.\n",
      stdout: """
        Start  Pose          Side  Breaths  Limits
         0:00  Mountain                  1
         0:04  Cat                       2          ! abrupt: standing to floor
         0:12  Mountain                  1          ! abrupt: floor to standing
         0:16  Cat                       2          ! abrupt: standing to floor
         0:24  Child's Pose              7
         0:52  Savasana                  6  6-30
         1:16  End

        Rounded to whole breaths: 1 hold, from 0:30 to 0:28 in all.
        OVERRUN: 0:16 longer than the 1:00 class, with every hold at its shortest.

        """,
    }
  })
}

test "just the rounded rows are counted, first below the table, even if they cancel out"
    with scenarios {
  with_program(poses: "{plain_poses}\nREST | Child's Pose | floor | 0:30", () => {
    class = "REST, DD 0:20\n= Hips @ 1:00\nPIG R 0:31 ~, W2 R 0:10-0:14\nSAV 0:40-2:00\n"
    expect run_command("poses - -m 3 -b 4", input: class) == CommandResult {
      stdout: """
        Start  Pose          Side   Breaths  Limits
         0:00  Child's Pose               7
         0:28  Downward Dog               5

        == Hips (lasts 2:12)
         0:48  Pigeon        right        8
         1:20  Pigeon        left         8
         1:52  Warrior II    right        3          ! abrupt: floor to standing
         2:04  Savasana                  14  10-30   ! abrupt: standing to floor
         3:00  End

        Rounded to whole breaths: 3 holds, from 1:32 to 1:32 in all.
        Off time: Hips starts at 0:48, 0:12 before the 1:00 you asked for.
        Uneven sides: Warrior II has 3 breaths on the right and 0 on the left.
        Fills the 3:00 class exactly.

        """,
    }
  })
}

test "rows that share a count are each rounded from their own time" with scenarios {
  with_program(() => {
    rounded = "End\n\nRounded to whole breaths:"
    expect run_command(
      "poses - -m 2 -b 4",
      input: "W2 R 8, W2 L {each("0:31", "0:31–00:31")}",
    ).stdout.contains("{rounded} 1 hold, from 0:31 to 0:32 in all.\n")
    expect run_command("poses - -m 2 -b 4", input: "W2 R 0:31, W2 L 0:32, W2 R 0:34").stdout
      .contains("{rounded} 2 holds, from 1:05 to 1:04 in all.\n")
  })
}

test "a rounded time's total can be more seconds than any class lasts" with scenarios {
  with_program(() => {
    expect run_command("poses - -m 1 -b 7", input: "SAV 153722867280912930:08").stdout
      .contains("1 hold, from 153722867280912930:08 to 153722867280912930:07 in all.\n")
  })
}
