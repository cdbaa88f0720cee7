// The teacher's own pose list, which has a line for each pose:
//
//     W2 | Warrior II | standing | sided | 4-8
import unicode
import ./holds { BreathSeconds, Limits, NoCount }
import ./source { Line }

pub type Level = standing | between | floor

// What a line of the list says about its abbreviation.
pub data Listed {
  name: Text,
  level: Level,
  has_sides: Bool = false,
  usual_hold: holds.Parsed? = none,
}

// Two lines of the list are one pose if they differ only in their abbreviations, and in whether
// their usual holds are written as times or in breaths. `usual_breaths` is only here to be
// compared.
pub data Pose { name: Text, level: Level, has_sides: Bool, usual_breaths: UsualBreaths? }
pub type UsualBreaths = counts(Limits) | no_count(NoCount)

pub fn Listed.pose(self) -> Pose {
  usual_breaths: UsualBreaths? = match @usual_hold {
    some(:usable(hold)) => :counts(hold.limits)
    some(:no_count(gap)) => :no_count(gap)
    none => none
  }

  Pose { name: @name, level: @level, has_sides: @has_sides, usual_breaths }
}

// A name as it's seen in a table, which replaces control characters and drops direction marks. A
// space that's left at the end can't be told from the column's padding.
pub fn as_printed(name: Str) -> Text { unicode.format_table([[name]], []).trim_end() }

pub fn Pose.printed_name(self) -> Text { as_printed(@name) }

// Whether the name has the word left or right, other than in a right angle.
pub fn Pose.has_side_in_name(self) -> Bool {
  name = @name.lower_ascii()
  var rest: Str = name
  while not rest.is_empty() {
    (word, gap, after) = first_word(rest)
    is_angle = is_joining(gap) and first_word(after).0 == "angle"
    if word == "left" or (word == "right" and not is_angle) { return true }
    rest = after
  }

  false
}

// Returns the letters that the text begins with, what comes before the next letter, and the rest.
fn first_word(text: Str) -> (Str, Str, Str) {
  (word, after) = unicode.split_prefix_where(text, c => unicode.is_letter(c))
  (gap, rest) = unicode.split_prefix_where(after, c => not unicode.is_letter(c))
  (word, gap, rest)
}

// Just spaces, or just a hyphen of any kind, join two words in one phrase.
fn is_joining(gap: Str) -> Bool {
  unicode.trim(gap).is_empty() or gap is "-" | "\u{2010}" | "\u{2011}"
}

// `breath` is the pace at which its times were turned into breaths. A class that uses the list is
// read at that pace too, so that its holds can be compared with the usual ones.
pub type PoseList { by_abbreviation: Map<Text, Listed>, pub readonly breath: BreathSeconds }

// Capitals don't matter in an abbreviation.
pub fn PoseList.find(self, abbreviation: Str) -> read Listed? {
  @by_abbreviation.get(unicode.name_key(abbreviation))
}

pub fn PoseList.longest_name_size(self) -> Size {
  @by_abbreviation.map((_, listed) => listed.name.size).max() else 0
}

// A usual hold that's written as a time is turned into breaths that each take `breath`.
pub fn parse(text: Str, breath: BreathSeconds) -> PoseList {
  claim if succeeds { result.breath == breath }

  var by_abbreviation = Map<Text, Listed>()
  for line in source.lines(text) {
    (abbreviation, listed) = parse_line(line, breath)
    key = unicode.name_key(abbreviation)
    if by_abbreviation.has(key) {
      fail line.mistake("\"{abbreviation}\" is already in the list")
    }

    by_abbreviation[key] = listed
  }

  PoseList { by_abbreviation, breath }
}

fn parse_line(line: Line, breath: BreathSeconds) -> (Text, Listed) {
  cells = line.text.split('|').map(cell => unicode.trim(cell))
  [abbreviation, name, level_name, ..] = cells
    else fail line.mistake("expected a line such as: W2 | Warrior II | standing | sided | 4-8")

  if source.words(abbreviation) != [abbreviation]
      or source.classify(abbreviation) != :abbreviation {
    fail line.mistake(
      "\"{abbreviation}\" can't be an abbreviation: use one word that isn't a side, a count or a mark"
    )
  }

  if source.is_heading(abbreviation) {
    fail line.mistake("\"{abbreviation}\" can't be an abbreviation: = begins a heading")
  }

  if source.visible_part(name).is_empty() { fail line.mistake("\"{abbreviation}\" needs a name") }
  level = Level.from_name(level_name.lower_ascii())
    else fail line.mistake("expected standing, floor or between, but found \"{level_name}\"")

  var listed = Listed { name, level }
  for cell in cells[3..] { listed.add_detail(cell, line, breath) }
  (abbreviation, listed)
}

// An empty cell is allowed, so that the list's columns can line up.
fn Listed.add_detail(edit self, cell: Str, line: Line, breath: BreathSeconds) {
  if cell.is_empty() { return }
  if cell.equals_no_case_ascii("sided") {
    @has_sides = true
  } else if source.classify(cell) is :hold {
    if @usual_hold is not none { fail line.mistake("{@name} has more than one usual hold") }
    @usual_hold = holds.parse(cell, breath) catch e { fail line.mistake("\"{cell}\": {e.message}") }
  } else {
    fail line.mistake("expected sided or a hold such as 5 or 4-8, but found \"{cell}\"")
  }
}
