// cues POSES CLASS --minutes N [--breath SECONDS]
import cli
import io
import system
import ./capacity
import ./holds { BreathSeconds }
import ./poses
import ./sheet
import ./shorthand
import ./source { Mistake }
import ./timetable

// Expands a yoga class's shorthand into a timed cue sheet.
data Options {
  poses: cli.File,  // your pose list, with lines such as: W2 | Warrior II | standing | sided
  // the shorthand, such as: TAD 3 (W2 R 4-8, DD 5) ~ x2, or - for standard input
  class: cli.FileOrDash,
  minutes: Minutes,           // the length of the class
  breath: BreathSeconds = 5,  // how long one breath takes, in and out
}

Options is cli.Cli {
  poses as "POSES", class as "CLASS", minutes as "-m --minutes N", breath as "-b --breath SECONDS"
}

// The upper end only keeps the class's seconds countable.
type Minutes = Int where 1 <= it <= 1_000_000_000_000_000

const exit_overrun: u8 = 1
const exit_bad_input: u8 = 2
const exit_output_lost: u8 = 3

data BadInput { message: Text }

// Reads standard input if there's no path. `name` is what messages call the file.
fn parse_file<T: Owned>(
  path: Path?,
  name: Str,
  max_bytes: Size,
  parse: fn(Str) -> T fails Mistake,
) -> T {
  bytes = io.reader_or_stdin(path).read_all(max_bytes) catch e {
    if e.reason is :too_large {
      fail BadInput { message: "{name}: this is too large for this computer's memory" }
    }

    fail BadInput { message: "{name}: {e.reason}" }
  }

  text = bytes.utf8() else fail BadInput { message: "{name}: save this as plain text, in UTF-8" }
  parse(text) catch e {
    fail BadInput { message: "{name}: line {e.line}: {e.message}" }
  }
}

fn print_sheet(options: Options) -> u8 {
  // All that's read is parsed, unchanged and at the pace that was given, and the class uses the
  // pose list that was read.
  claim before poses.parse(text, breath) {
    last io.Reader.read_all(_, _) returned bytes
      and text.bytes == bytes
      and breath == options.breath
  }

  claim before shorthand.expand(text, pose_list, length, _) {
    last io.Reader.read_all(_, _) returned bytes
      and text.bytes == bytes
      and last poses.parse(_, _) returned parsed
      and parsed == pose_list
      and pose_list.breath == options.breath
      and length == options.minutes * 60
  }

  // The sheet is for the class that was read, timed by the options that were given.
  claim before sheet.render(class, _) {
    last shorthand.expand(_, _, _, _) returned expanded and expanded == class
  }

  claim before sheet.render(class, timed) {
    last timetable.plan(planned, length, breath) returned plan
      and (planned, plan) == (class, timed)
      and length == options.minutes * 60
      and breath == options.breath
  }

  claim before io.write_stdout(output) {
    last sheet.render(_, _) returned text and output == text.bytes
  }

  // Nothing else is printed.
  claim io.write_stdout.calls.size <= 1
  claim never uses Stdout except [io.write_stdout]

  // No input is read without a limit on its size.
  claim before io.Reader.read_all(_, max_bytes) { max_bytes < system.no_limit }

  // The code is only 0 or 1 once the sheet is written, and then it's 1 just for an overrun.
  claim if succeeds and result != 3 {
    io.write_stdout returned _
      and last timetable.plan(_, _, _) returned plan
      and result == if plan.end > plan.length { 1 } else { 0 }
  }

  most = capacity.of_this_computer()
  pose_list = parse_file(
    options.poses.path(),
    "{options.poses}",
    most.file_bytes(),
    text => poses.parse(text, options.breath),
  )
  name = if options.class.file() is some(file) { "{file}" } else { "standard input" }
  length = options.minutes * 60
  class = parse_file(options.class.path(), name, most.file_bytes(), text => {
    max_cues = most.cues(pose_list.longest_name_size())
    shorthand.expand(text, pose_list, length, max_cues)
  })

  if class.cues.is_empty() { fail BadInput { message: "{name}: the class has no poses" } }
  if timetable.breaths_to_share(class, length, options.breath) > most.breaths_to_share() {
    fail BadInput {
      message: "{name}: too many breaths to share out in this computer's memory: check --minutes",
    }
  }

  timed = timetable.plan(class, length, options.breath) catch timetable.TooLong {} {
    fail BadInput { message: "{name}: the class is too long to time" }
  }

  io.write_stdout(sheet.render(class, timed)) catch e {
    return report(exit_output_lost, "the sheet is incomplete: {e}")
  }

  // The sheet says this too, but it may have gone to a file or a printer.
  if timed.outcome() is :over(_) { report(exit_overrun, sheet.summary(class, timed)) } else { 0 }
}

fn report(code: u8, message: Str) -> u8 {
  io.print_error("cues: {message}")
  code
}

fn main() -> u8 {
  claim before print_sheet(options) { last cli.read<Options> returned given and given == options }
  claim never uses Stdout except [print_sheet, cli.read, cli.report]

  // Once the options are read, the code is just what print_sheet gave, or that of a mistake.
  claim if result <= 1 {
    (last print_sheet(_) returned code and result == code) or cli.read<Options> failed
  }

  options = cli.read<Options>("cues") catch e { return cli.report(e) }
  print_sheet(options) catch e { report(exit_bad_input, e.message) }
}
