import server/scenarios { CommandResult, run_command, start_command }
import ./model

// The list for every test that isn't about a line of the list. Śavāsana has more bytes than
// letters, which tests the widths of the columns.
pub const plain_poses = """
  TAD   | Mountain     | standing |       | 1
  W1    | Warrior I    | standing | sided | 3-8
  W2    | Warrior II   | standing | sided | 3-8
  TRI   | Triangle     | standing | sided | 3-8
  DD    | Downward Dog | between  |       | 3-6
  CAT   | Cat          | floor    |       | 1
  COW   | Cow          | floor    |       | 1
  CHILD | Child's Pose | floor    |       | 4-12
  PIG   | Pigeon       | floor    | sided | 8-20
  SAV   | Savasana     | floor    |       | 6-30
  SHAV  | Śavāsana     | floor
  """

// Runs `scene` on a machine that has the program, the file "poses" and any other `files`.
pub fn with_program(poses: Str = plain_poses, files: [(Str, [u8])] = [], scene: fn()) {
  scenarios.run(main, autostart: false, files: [("poses", poses.bytes)] + files, scene)
}

pub fn refusal(message: Str) -> CommandResult {
  CommandResult { exit_code: 2, stderr: "cues: {message}\n" }
}

pub const class_file: (Str, [u8]) = ("class", "TAD 2\n(W2 R 3-8, DD 1) ~\nSHAV 5-15\n")

test "a class is printed as a timed sheet" with scenarios {
  with_program(files: [class_file], () => {
    expect run_command("poses class --minutes 2") == CommandResult {
      stdout: """
        Start  Pose          Side   Breaths  Limits
         0:00  Mountain                   2
         0:10  Warrior II    right        5  3-8
         0:35  Downward Dog               1
         0:40  Warrior II    left         5  3-8
         1:05  Downward Dog               1
         1:10  Śavāsana                  10  5-15
         2:00  End

        Fills the 2:00 class exactly.

        """,
    }
  })
}

test "an abrupt transition is marked on the pose that it leads into" with scenarios {
  with_program(() => {
    expect run_command("poses - -m 1", input: "TAD 2 SHAV 1-20 TAD 2") == CommandResult {
      stdout: """
        Start  Pose      Side  Breaths  Limits
         0:00  Mountain              2
         0:10  Śavāsana              8  1-20    ! abrupt: standing to floor
         0:50  Mountain              2          ! abrupt: floor to standing
         1:00  End

        Fills the 1:00 class exactly.

        """,
    }
  })
}

test "an overrun is reported, under the whole sheet" with scenarios {
  with_program(() => {
    overrun = "OVERRUN: 0:06 longer than the 1:00 class, with every hold at its shortest.\n"
    expect run_command("poses - -m 1 -b 6", input: "DD 10-12 SHAV 1") == CommandResult {
      exit_code: 1,
      stderr: "cues: {overrun}",
      stdout: """
        Start  Pose          Side  Breaths  Limits
         0:00  Downward Dog             10  10-12
         1:00  Śavāsana                  1
         1:06  End

        {overrun}
        """,
    }
  })
}

test "spare time is reported, and isn't a failure" with scenarios {
  with_program(files: [class_file], () => {
    run = run_command("poses class -m 75")
    expect run.exit_code == 0
    expect run.stdout.ends_with(
      "Leaves 72:05 of the 75:00 class spare. No holds within your limits come closer.\n"
    )
  })
}

test "time that's spare to keep counts the same isn't blamed on the limits" with scenarios {
  with_program(() => {
    reason = "class spare, so that repeated poses keep the same count.\n"
    expect run_command("poses - -m 3", input: "DD 1-2 x20").stdout
      .ends_with("Leaves 1:20 of the 3:00 {reason}")
    expect run_command("poses - -m 2", input: "W2 R 3-8 ~, DD 2, W2 R 3-8 ~").stdout
      .ends_with("Leaves 0:10 of the 2:00 {reason}")
  })
}

test "less than a breath of spare time is no hold's to take" with scenarios {
  with_program(() => {
    expect run_command("poses - -m 1 -b 59", input: "DD 1-2").stdout
      .ends_with("Leaves 0:01 of the 1:00 class spare. No holds within your limits come closer.\n")
  })
}

test "like holds get like counts, where that fills the class as well" with scenarios {
  with_program(() => {
    expect run_command("poses - -m 5", input: "(W1 R, W2 R) ~ x2, DD 3-8 x3\n") == CommandResult {
      stdout: """
        Start  Pose          Side   Breaths  Limits
         0:00  Warrior I     right        6  3-8
         0:30  Warrior II    right        6  3-8
         1:00  Warrior I     left         6  3-8
         1:30  Warrior II    left         6  3-8
         2:00  Warrior I     right        6  3-8
         2:30  Warrior II    right        6  3-8
         3:00  Warrior I     left         6  3-8
         3:30  Warrior II    left         6  3-8
         4:00  Downward Dog               4  3-8
         4:20  Downward Dog               4  3-8
         4:40  Downward Dog               4  3-8
         5:00  End

        Fills the 5:00 class exactly.

        """,
    }

    wider = run_command("poses - -m 25", input: "(W1 R 5-12, W2 R 5-12) ~ x5, DD 8-20 x7").stdout
    expect (wider.count(" 8  5-12\n"), wider.count(" 20  8-20\n")) == (20, 7)
  })
}

test "a drawn name is missing just if it's all spaces and direction marks, in either file" (
  picks: [u8; 3],
) with scenarios {
  unseen = [" ", "\t", "\u{a0}", "\u{3000}", "\u{200e}", "\u{200f}", "\u{61c}"]
  blank = picks.map(pick => unseen[pick % unseen.size]).join("")
  letter = each("", "א")
  name = "{blank}{letter}{blank}"
  for (list, class) in [
    ("DD | {name} | between", "DD 5"),
    ("DD | Dog | between", "={name}\nDD 5"),
    ("DD | Dog | between", "={name}@ 0:00\nDD 5"),
  ] {
    with_program(poses: list, () => {
      run = run_command("poses - -m 1", input: class)
      if letter == "" {
        expect run.exit_code == 2 and run.stderr.ends_with(" needs a name\n")
      } else {
        expect run.exit_code == 0 and run.stdout.contains(letter)
      }
    })
  }
}

test "output that can't be written is a failure" with scenarios {
  with_program(files: [class_file], () => {
    process = start_command("poses class -m 2")
    process.close_output()
    expect process.wait_for_exit(1m) == 3
  })
}

const example_poses: [u8] = embed "../examples/poses.txt"
const example_class: [u8] = embed "../examples/morning.txt"

// These files have every part of both formats, so they're good ones for stet to damage.
test "the example class fills its 20 minutes" with scenarios {
  with_program(files: [("list", example_poses), ("class", example_class)], () => {
    run = run_command("list class --minutes 20")
    expect (run.exit_code, run.stderr) == (0, "")
    expect ["left", "right", "abrupt"].map(word => run.stdout.count(word)) == [7, 7, 1]
    expect run.stdout.ends_with("20:00  End\n\nFills the 20:00 class exactly.\n")
  })
}

type Seconds = Int where 1 <= it <= 9
type Percent = Int where 0 <= it <= 120

test "a drawn class's whole sheet matches a plain model" (
  first: model.Passage,
  rest: List<model.Passage>,
  breath: Seconds,
  fullness: Percent,
) with scenarios {
  class = model.written_out(:bracket(first, copy rest.first_items(6), []))
  _ = run_against_model(class, [], minutes_for(class.rows, breath, fullness), breath)
}

// The length goes from too short for the class to longer than it can stretch.
fn minutes_for(rows: [model.Row], breath: Seconds, fullness: Percent) -> Int {
  shortest = rows.sum(row => row.hold.shortest)
  longest = rows.sum(row => row.hold.longest)
  max((shortest + (longest - shortest) * (fullness - 10) / 100) * breath / 60, 1)
}

// Returns what the program printed, and when the class ends.
fn run_against_model(
  class: model.Class,
  headings: [model.Heading],
  minutes: Int,
  breath: Seconds,
) -> (CommandResult, Int) {
  rows = class.rows

  // Several choices of breaths can be right, so the timetable's are checked and then used.
  pose_list = poses.parse(model.pose_list(), breath)
  expanded = shorthand.expand(class.shorthand, pose_list, breath, minutes * 60)
  breaths = timetable.plan(expanded, minutes * 60, breath).entries.map(entry => Int(entry.breaths))
  expect breaths.size == rows.size
  expect breaths.sum() == model.best_total(rows, minutes * 60 / breath)
  for (row, start) in model.best_starts(rows, headings, breaths.sum(), breath) {
    expect breaths[..row].sum() == start
  }

  var counts = Map<Text, Int>()
  for at, row in rows {
    expect row.hold.shortest <= breaths[at] <= row.hold.longest
    expect counts.get_or_insert(row.count_name, breaths[at]) == breaths[at]
  }

  expect model.widest_gap_between_like_holds(rows, breaths, headings) <= 1

  end = breaths.sum() * breath
  is_over = end > minutes * 60
  expected = CommandResult {
    exit_code: if is_over { 1 } else { 0 },
    stdout: model.sheet(rows, breaths, breath, minutes, headings),
    stderr: if is_over { "cues: {model.last_line(rows, end, breath, minutes)}" } else { "" },
  }

  with_program(poses: model.pose_list(), () => {
    run = run_command("poses - -m {minutes} -b {breath}", input: class.shorthand)
    expect run == expected

    // By their limits alone, the rows can take any total from the shortest to the longest.
    if run.stdout.contains("No holds within your limits") {
      longest = rows.sum(row => row.hold.longest)
      expect breaths.sum() == min(longest, minutes * 60 / breath)
    }
  })

  (expected, end)
}

// A time is some way through what's left of the class after the one before it.
type Tenths = Int where 0 <= it <= 9
type Above = nothing | heading | from_start(Tenths) | from_end(Tenths)

fn in_sections(drawn: [(Above, model.Passage)], length: Int) -> (model.Class, List<model.Heading>) {
  var class = model.Class {}, headings = List<model.Heading>(), earliest = 0
  for at, (above, passage) in drawn {
    if above is not :nothing {
      name = "Section (#{at % 3}), with a long name"
      class.shorthand.add("\n = {name}")
      var wanted: Int? = none
      if earliest < length and above is :from_start(tenths) | :from_end(tenths) {
        start = earliest + (length - earliest) * tenths / 10
        time = if above is :from_end(_) {
          "-{model.clock(length - start)}"
        } else {
          model.clock(start)
        }

        class.shorthand.add(" @ {time}")
        wanted = start
        earliest = start + 1
      }

      class.shorthand.add(" # @ 1:00\n")
      headings.push(model.Heading { row: class.rows.size, name, wanted })
    }

    written = model.written_out(passage, "{at}")
    class.shorthand.add(written.shorthand)
    for row in written.rows {
      class.rows.push(model.Row { ..row, count_name: "{row.count_name} from {earliest}" })
    }
  }

  (class, headings)
}

test "a drawn class in sections matches the model, and loses nothing by its headings or times" (
  drawn: [(Above, model.Passage); 4],
  breath: Seconds,
  fullness: Percent,
) with scenarios {
  (plain, _) = in_sections(drawn.map(((_, passage)) => (Above.nothing, passage)), 0)
  minutes = minutes_for(plain.rows, breath, fullness)
  length = minutes * 60
  (plain_run, plain_end) = run_against_model(plain, [], minutes, breath)

  (timed, timed_headings) = in_sections(drawn, length)
  (_, end) = run_against_model(timed, timed_headings, minutes, breath)
  expect plain_end <= end <= max(length, plain_end)

  (named, headings) = in_sections(drawn.map(((_, passage)) => (Above.heading, passage)), length)
  (run, _) = run_against_model(named, headings, minutes, breath)
  rest = run.stdout.replace("\n\n==", "\n==").split('\n').filter(line => not line.starts_with("=="))
  expect CommandResult { ..run, stdout: rest.join("\n") } == plain_run
}

type ClassMinutes = Int where 1 <= it <= 90

test "a drawn class whose sided poses are all mirrored is never called uneven" (
  passages: List<model.Passage>,
  minutes: ClassMinutes,
) with scenarios {
  var class = "TAD 1-9\n"
  for passage in passages.first_items(4) {
    written = model.written_out(passage)
    mark = if written.rows.any(row => row.asana.has_sides) { "~" } else { "" }
    class.add("({written.shorthand}) {mark}\n")
  }

  with_program(poses: model.pose_list(), () => {
    run = run_command("poses - -m {minutes}", input: class)
    expect run.stdout.contains("  End\n\n")
    expect not run.stdout.contains("Uneven")
  })
}

type HoldSeconds = Int where 1 <= it <= 70
type Stretch = fixed | slightly(Seconds) | by(HoldSeconds)

fn drawn_hold(least: HoldSeconds, stretch: Stretch, breath: Seconds) -> model.Timed {
  most = match stretch {
    :fixed => least
    :slightly(extra) => least + extra
    :by(extra) => least + extra
  }

  model.both_ways(least, most, breath)
}

test "a drawn class in times differs from one in breaths just by a true Rounded line" (
  drawn: [(Above, model.Passage); 3],
  drawn_usual: (HoldSeconds, Stretch),
  drawn_other: (HoldSeconds, Stretch),
  breath: Seconds,
  minutes: ClassMinutes,
) with scenarios {
  usual = drawn_hold(drawn_usual.0, drawn_usual.1, breath)
  other = drawn_hold(drawn_other.0, drawn_other.1, breath)

  // Two of the model's holds give way to the drawn ones. The first is every pose's usual hold too.
  (class, _) = in_sections(drawn, minutes * 60)
  blanked = class.shorthand.replace("2-4", "?").replace("5-40", "!")
  in_times = blanked.replace("?", usual.by_clock).replace("!", other.by_clock)
  in_breaths = blanked.replace("?", usual.in_breaths).replace("!", other.in_breaths)
  from_list = class.rows.filter(row => row.hold == :usual).map(_ => copy usual)
  from_class = class.rows.filter(row => row.hold == :same).map(_ => copy usual)
    + class.rows.filter(row => row.hold == :widest).map(_ => copy other)
  files: [(Str, [u8])] = [
    ("times", model.pose_list().replace("2-4", usual.by_clock)),
    ("breaths", model.pose_list().replace("2-4", usual.in_breaths)),
  ]

  with_program(files: files, () => {
    options = "- -m {minutes} -b {breath}"
    plain = run_command("breaths {options}", input: in_breaths)
    expect plain.exit_code <= 1
    expect_alike(run_command("times {options}", input: in_times), plain, from_list + from_class)
    expect_alike(run_command("times {options}", input: in_breaths), plain, from_list)
    expect_alike(run_command("breaths {options}", input: in_times), plain, from_class)
  })
}

// `timed` has the hold of each row that `run` has as a time, and `plain` has in breaths.
fn expect_alike(run: CommandResult, plain: CommandResult, timed: [model.Timed]) {
  if timed.any(hold => hold.is_mistake) {
    expect (run.exit_code, run.stdout) == (2, "")
    expect run.stderr.contains("no whole number of breaths lasts within that range")
  } else {
    stdout = plain.stdout.replace("  End\n\n", "  End\n\n{model.rounded_line(timed)}")
    expect run == CommandResult { ..plain, stdout }
  }
}

test "a drawn range is kept to or refused, whether it's in the class or the pose list" (
  least: HoldSeconds,
  extra: Seconds,
  breath: Seconds,
  is_usual: Bool,
) with scenarios {
  most = least + extra
  range = "{model.clock(least)}-{model.clock(most)}"
  (usual, written) = if is_usual { (range, "") } else { ("", range) }
  with_program(poses: "DD | Dog | between | {usual}\nSAV | Corpse | floor | {range}", () => {
    // The second Dog has time to stretch, or else the class runs over.
    run = run_command("poses - -m 2 -b {breath}", input: "DD {each(1, 200)}\nDD {written}")
    if any seconds in least..=most { seconds % breath == 0 } {
      breaths = run.stdout.lines()[2].words().get(2)?.to_int() else panic("a row has its breaths")
      expect least <= breaths * breath <= most
    } else {
      expect (run.exit_code, run.stdout) == (2, "")
      expect run.stderr.starts_with("cues: standard input: line 2: ")
      for count in [least / breath, least / breath + 1] {
        named = count.with_noun("breath")
        expect run.stderr.contains(" {named} ({model.clock(count * breath)})") == (count > 0)
      }
    }
  })
}
