// Tests on classes, holds and names that are drawn at random, most of them against model.tests.
import server/scenarios { CommandResult, run_command }
import /src/main { with_program }
import /src/model
import /src/poses
import /src/shorthand
import /src/timetable

type Pace = Int where 1 <= it <= 9  // the seconds that a breath takes
type Percent = Int where 0 <= it <= 120

test "a drawn class's whole sheet matches a plain model" (
  first: model.Passage,
  rest: List<model.Passage>,
  breath: Pace,
  fullness: Percent,
) with scenarios {
  class = model.written_out(:bracket(first, copy rest.first_items(6), []))
  _ = run_against_model(class, [], minutes_for(class.rows, breath, fullness), breath)
}

// The length goes from too short for the class to longer than it can stretch.
fn minutes_for(rows: [model.Row], breath: Pace, fullness: Percent) -> Int {
  shortest = rows.sum(row => row.hold.shortest)
  longest = rows.sum(row => row.hold.longest)
  max((shortest + (longest - shortest) * (fullness - 10) / 100) * breath / 60, 1)
}

// Returns what the program printed, and when the class ends.
fn run_against_model(
  class: model.Class,
  headings: [model.Heading],
  minutes: Int,
  breath: Pace,
) -> (CommandResult, Int) {
  rows = class.rows

  // Several choices of breaths can be right, so the timetable's are checked and then used.
  pose_list = poses.parse(model.pose_list(), breath)
  expanded = shorthand.expand(class.shorthand, pose_list, minutes * 60)
  breaths = timetable.plan(expanded, minutes * 60, breath).entries.map(entry => Int(entry.breaths))
  expect breaths.size == rows.size
  expect breaths.sum() == model.best_total(rows, minutes * 60 / breath)
  for (row, start) in model.best_starts(rows, headings, breaths.sum(), breath) {
    expect breaths[..row].sum() == start
  }

  var counts = Map<Text, Int>()
  for at, row in rows {
    expect row.hold.shortest <= breaths[at] <= row.hold.longest
    expect counts.get_or_insert(row.count_name, breaths[at]) == breaths[at]
  }

  expect model.widest_gap_between_like_holds(rows, breaths, headings) <= 1

  end = breaths.sum() * breath
  is_over = end > minutes * 60
  expected = CommandResult {
    exit_code: if is_over { 1 } else { 0 },
    stdout: model.sheet(rows, breaths, breath, minutes, headings),
    stderr: if is_over { "cues: {model.last_line(rows, end, breath, minutes)}" } else { "" },
  }

  with_program(poses: model.pose_list(), () => {
    run = run_command("poses - -m {minutes} -b {breath}", input: class.shorthand)
    expect run == expected

    // By their limits alone, the rows can take any total from the shortest to the longest.
    if run.stdout.contains("No holds within your limits") {
      longest = rows.sum(row => row.hold.longest)
      expect breaths.sum() == min(longest, minutes * 60 / breath)
    }
  })

  (expected, end)
}

// A time is some way through what's left of the class after the one before it.
type Tenths = Int where 0 <= it <= 9
type Above = nothing | heading | from_start(Tenths) | from_end(Tenths)

fn in_sections(
  drawn: [(Above, model.Passage)],
  length: Int,
  spelling: model.Spelling = model.Spelling {},
) -> (model.Class, List<model.Heading>) {
  var class = model.Class {}, headings = List<model.Heading>(), earliest = 0
  for at, (above, passage) in drawn {
    if above is not :nothing {
      name = "Section (#{at % 3}), with a long name"
      class.shorthand.add("\n = {name}")
      var wanted: Int? = none
      if earliest < length and above is :from_start(tenths) | :from_end(tenths) {
        start = earliest + (length - earliest) * tenths / 10
        time = if above is :from_end(_) {
          "-{model.clock(length - start)}"
        } else {
          model.clock(start)
        }

        class.shorthand.add(" @ {time}")
        wanted = start
        earliest = start + 1
      }

      class.shorthand.add(" # @ 1:00\n")
      headings.push(model.Heading { row: class.rows.size, name, wanted })
    }

    written = model.written_out(passage, "{at}", spelling)
    class.shorthand.add(written.shorthand)
    for row in written.rows {
      class.rows.push(model.Row { ..row, count_name: "{row.count_name} from {earliest}" })
    }
  }

  (class, headings)
}

test "a drawn class in sections matches the model, and loses nothing by its headings or times" (
  drawn: [(Above, model.Passage); 4],
  breath: Pace,
  fullness: Percent,
) with scenarios {
  (plain, _) = in_sections(drawn.map(((_, passage)) => (Above.nothing, passage)), 0)
  minutes = minutes_for(plain.rows, breath, fullness)
  length = minutes * 60
  (plain_run, plain_end) = run_against_model(plain, [], minutes, breath)

  (timed, timed_headings) = in_sections(drawn, length)
  (_, end) = run_against_model(timed, timed_headings, minutes, breath)
  expect plain_end <= end <= max(length, plain_end)

  (named, headings) = in_sections(drawn.map(((_, passage)) => (Above.heading, passage)), length)
  (run, _) = run_against_model(named, headings, minutes, breath)
  rest = run.stdout.replace("\n\n==", "\n==").split('\n').filter(line => not line.starts_with("=="))
  expect CommandResult { ..run, stdout: rest.join("\n") } == plain_run
}

type ClassMinutes = Int where 1 <= it <= 90

test "a drawn class whose sided poses are all mirrored is never called uneven" (
  passages: List<model.Passage>,
  minutes: ClassMinutes,
) with scenarios {
  var class = "TAD 1-9\n"
  for passage in passages.first_items(4) {
    written = model.written_out(passage)
    mark = if written.rows.any(row => row.asana.has_sides) { "~" } else { "" }
    class.add("({written.shorthand}) {mark}\n")
  }

  with_program(poses: model.pose_list(), () => {
    run = run_command("poses - -m {minutes}", input: class)
    expect run.stdout.contains("  End\n\n")
    expect not run.stdout.contains("Uneven")
  })
}

type HoldSeconds = Int where 1 <= it <= 70
type FewSeconds = Int where 1 <= it <= 9
type Stretch = fixed | slightly(FewSeconds) | by(HoldSeconds)

fn drawn_hold(least: HoldSeconds, stretch: Stretch, breath: Pace) -> model.Timed {
  most = match stretch {
    :fixed => least
    :slightly(extra) => least + extra
    :by(extra) => least + extra
  }

  model.both_ways(least, most, breath)
}

test "a drawn class in times differs from one in breaths just by a true Rounded line" (
  drawn: [(Above, model.Passage); 3],
  drawn_usual: (HoldSeconds, Stretch),
  drawn_other: (HoldSeconds, Stretch),
  breath: Pace,
  minutes: ClassMinutes,
) with scenarios {
  usual = drawn_hold(drawn_usual.0, drawn_usual.1, breath)
  other = drawn_hold(drawn_other.0, drawn_other.1, breath)

  by_clock = model.Spelling { same: usual.by_clock, widest: other.by_clock }
  by_breaths = model.Spelling { same: usual.in_breaths, widest: other.in_breaths }
  (class, _) = in_sections(drawn, minutes * 60, by_clock)
  in_times = class.shorthand
  in_breaths = in_sections(drawn, minutes * 60, by_breaths).0.shorthand
  from_list = class.rows.filter(row => row.hold == :usual).map(_ => copy usual)
  from_class = class.rows.filter(row => row.hold == :same).map(_ => copy usual)
    + class.rows.filter(row => row.hold == :widest).map(_ => copy other)
  files: [(Str, [u8])] = [
    ("times", model.pose_list(by_clock)),
    ("breaths", model.pose_list(by_breaths)),
  ]

  with_program(files: files, () => {
    options = "- -m {minutes} -b {breath}"
    plain = run_command("breaths {options}", input: in_breaths)
    expect plain.exit_code <= 1
    expect_alike(run_command("times {options}", input: in_times), plain, from_list + from_class)
    expect_alike(run_command("times {options}", input: in_breaths), plain, from_list)
    expect_alike(run_command("breaths {options}", input: in_times), plain, from_class)
  })
}

// `timed` has the hold of each row that `run` has as a time, and `plain` has in breaths.
fn expect_alike(run: CommandResult, plain: CommandResult, timed: [model.Timed]) {
  if timed.any(hold => hold.is_mistake) {
    expect (run.exit_code, run.stdout) == (2, "")
    expect run.stderr.contains("no whole number of breaths lasts within that range")
  } else {
    stdout = plain.stdout.replace("  End\n\n", "  End\n\n{model.rounded_line(timed)}")
    expect run == CommandResult { ..plain, stdout }
  }
}

test "a drawn range is kept to or refused, whether it's in the class or the pose list" (
  least: HoldSeconds,
  extra: FewSeconds,
  breath: Pace,
  is_usual: Bool,
) with scenarios {
  most = least + extra
  range = "{model.clock(least)}-{model.clock(most)}"
  (usual, written) = if is_usual { (range, "") } else { ("", range) }
  with_program(poses: "DD | Dog | between | {usual}\nSAV | Corpse | floor | {range}", () => {
    // The second Dog has time to stretch, or else the class runs over.
    run = run_command("poses - -m 2 -b {breath}", input: "DD {each(1, 200)}\nDD {written}")
    if any seconds in least..=most { seconds % breath == 0 } {
      breaths = run.stdout.lines()[2].words().get(2)?.to_int() else panic("a row has its breaths")
      expect least <= breaths * breath <= most
    } else {
      expect (run.exit_code, run.stdout) == (2, "")
      expect run.stderr.starts_with("cues: standard input: line 2: ")
      for count in [least / breath, least / breath + 1] {
        named = count.with_noun("breath")
        expect run.stderr.contains(" {named} ({model.clock(count * breath)})") == (count > 0)
      }
    }
  })
}

test "a drawn name is missing just if it's all spaces and direction marks, in either file" (
  picks: [u8; 3],
) with scenarios {
  unseen = [" ", "\t", "\u{a0}", "\u{3000}", "\u{200e}", "\u{200f}", "\u{61c}"]
  blank = picks.map(pick => unseen[pick % unseen.size]).join("")
  letter = each("", "א")
  name = "{blank}{letter}{blank}"
  for (list, class) in [
    ("DD | {name} | between", "DD 5"),
    ("DD | Dog | between", "={name}\nDD 5"),
    ("DD | Dog | between", "={name}@ 0:00\nDD 5"),
  ] {
    with_program(poses: list, () => {
      run = run_command("poses - -m 1", input: class)
      if letter == "" {
        expect run.exit_code == 2 and run.stderr.ends_with(" needs a name\n")
      } else {
        expect run.exit_code == 0 and run.stdout.contains(letter)
      }
    })
  }
}
