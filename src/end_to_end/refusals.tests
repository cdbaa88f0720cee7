// Mistakes in an option or a file, which get a message and no sheet. Those in a hold's time are in
// holds_by_the_clock.tests.
import server/scenarios { run_command }
import /src/main { class_file, refusal, with_program }

test "a wrong option is refused" with scenarios {
  with_program(files: [class_file], () => {
    run = run_command("poses class {each("", "-m 0", "-m 1.5", "-m 1 -b 0", "-m 1 extra")}")
    expect (run.exit_code, run.stdout) == (2, "")
  })
}

test "bad input names its file, and prints no sheet" with scenarios {
  with_program(files: [class_file, ("latin1", [0xe9])], () => {
    expect run_command("none class -m 1") == refusal("none: no such file or folder")
    expect run_command("poses latin1 -m 1") == refusal("latin1: save this as plain text, in UTF-8")
    expect run_command("class poses -m 1").stderr.starts_with("cues: class: line 1: expected")
    expect run_command("poses - -m 1", input: "TAD 1\nW3 5")
      == refusal(`standard input: line 2: "W3" isn't in the pose list`)
    expect run_command("poses - -m 1", input: "# to do")
      == refusal("standard input: the class has no poses")
    expect run_command("poses - -m 1", input: "TAD 9223372036854775807")
      == refusal("standard input: the class is too long to time")
  })
}

test "a number in front of a pose is a mistake, and doesn't go to the pose before" with scenarios {
  with_program(() => {
    expect run_command("poses - -m 1", input: "DD 5\nTAD, x3 (CAT COW)\n") == refusal(
      `standard input: line 2: "x3": holds, sides, repeats and ~ go after their pose or bracket`
    )
    expect run_command("poses - -m 1", input: "TAD, 5 CAT, 5 COW") == refusal(
      `standard input: line 1: "5": holds, sides, repeats and ~ go after their pose or bracket`
    )

    for class in ["(CAT COW), x3", "W2 R, 5, TAD", "W2 R, 5\nTAD", "(W2 R, 5) TAD"] {
      run = run_command("poses - -m 1", input: class)
      expect run.exit_code == 0
      expect run == run_command("poses - -m 1", input: class.replace(",", ""))
    }
  })
}

test "a ~ whose brackets were forgotten is a mistake, if its pose has no side" with scenarios {
  with_program(() => {
    expect run_command("poses - --minutes 2", input: "TAD\nW2 R 5, DD 3 ~\n") == refusal(
      "standard input: line 2: ~ follows nothing that has a side: put ( ) around the whole passage"
    )
  })
}

test "the other side is never cued with a name that's for the first" with scenarios {
  with_program(poses: "LUNGE | Lunge, right foot forward | between | sided", () => {
    expect run_command("poses - -m 1", input: "LUNGE R 6 ~") == refusal(
      `standard input: line 1: ~ can't swap the side in the name "Lunge, right foot forward": `
        + "take it out of the name, and use R or L on a sided pose"
    )
  })
}

test "a side isn't taken for a right angle because the next phrase begins with angle"
    with scenarios {
  list = """
    RA | Right-Angle Pose                   | standing | sided | 2
    DD | Downward Dog                       | between
    TW | Twist to the right, angle the knee | floor    | sided | 3
    """
  with_program(poses: list, () => {
    expect run_command("poses - -m 1", input: "RA R ~\nDD 2\nTW R ~\n") == refusal(
      `standard input: line 3: ~ can't swap the side in the name `
        + `"Twist to the right, angle the knee": `
        + "take it out of the name, and use R or L on a sided pose"
    )
  })
}

test "a heading inside brackets is a mistake" with scenarios {
  with_program(() => {
    expect run_command("poses - -m 3", input: "(W2 R\n= Rest\nSAV) ~\n") == refusal(
      "standard input: line 2: a heading can't be inside brackets: close the ( on line 1 first"
    )
  })
}

test "a heading's time without its @ is a mistake" with scenarios {
  with_program(() => {
    expect run_command("poses - -m 5", input: "DD\n= Rest -2:00\nSAV\n") == refusal(
      "standard input: line 2: this name ends in a time: to start the section then, put @ before it"
    )
  })
}

test "a time from the end has to be later than one from the start above it" with scenarios {
  with_program(() => {
    class = "TAD\n= Standing @ 3:00\nW2 R ~\n= Rest @ -2:00\nSAV\n"
    expect run_command("poses - --minutes 5", input: class)
      == refusal("standard input: line 4: this time has to be later than the one on line 2")
  })
}

test "a name that would print as nothing is missing" with scenarios {
  with_program(() => {
    expect run_command("poses - -m {each(1, 2)}", input: "DD\n= \u{200e}\n{each("SAV 5", "SAV")}\n")
      == refusal("standard input: line 2: this heading needs a name")
  })

  with_program(poses: "DD | \u{200e} | between", () => {
    expect run_command("poses - -m 1", input: "DD 5") == refusal(`poses: line 1: "DD" needs a name`)
  })
}
