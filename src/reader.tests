// Reads a screen as a player would, by finding a heading and looking under it. It uses none of the
// drawing code, so the marks and the layout of a ship are written out again here.
import extra/tui { Frame }
import ./judges { Judge }
import ./section
import ./ship { Berth, Dock, Hull, Paint, Pattern, Plank }

pub data Screen { lines: List<Text> }

pub fn Screen.new(frame: Frame) -> Screen {
  Screen { lines: frame.text().lines().map(line => line.pad_end(frame.columns)) }
}

// Returns the column and row at which a heading first appears.
pub fn Screen.find(self, heading: Str) -> (Int, Int) {
  for row, line in @lines {
    if line.cut_text(heading) is (before, some(_)) { return (before.char_count(), row) }
  }

  panic("the screen doesn't show {heading}")
}

pub fn Screen.at(self, column: Int, row: Int, width: Int) -> Text {
  @lines[row].char_list()[column..column + width].map(char => "{char}").join("")
}

// The half of the screen that's under a dock's name.
pub fn Screen.under(self, dock: Dock) -> Screen {
  (left, top) = @find(if dock is :repair { "REPAIR DOCK" } else { "REBUILDING DOCK" })
  Screen { lines: List.filled_by(11, row => @at(left, top + row, 37)) }
}

// Reads a dock's half of the screen, at an offset from where a berth begins.
pub fn Screen.near(self, berth: Berth, across: Int, down: Int, width: Int) -> Text {
  @at(4 + berth % 5 * 6 + across, 4 + berth / 5 * 2 + down, width)
}

pub fn Screen.berths(self) -> List<Text> { List.filled_by(15, berth => @near(berth, 0, 0, 5)) }

pub table mark_of(paint: Paint) -> Str {
  :red   => "#"
  :gold  => "="
  :green => ":"
  :blue  => "~"
  :white => "%"
}

pub fn name_of(plank: Plank) -> Text {
  if plank.id < 15 { "ABCDEFGHIJKLMNO"[plank.id..plank.id + 1] } else { "{plank.id - 14}" }
}

// What the rules page says that a berth looks like.
pub fn berth_text(hull: Hull, pattern: Pattern, berth: Berth, is_rotten: Bool) -> Text {
  wanted = mark_of(pattern[berth])
  plank = hull[berth] else return " {wanted}{"abcdefghijklmno"[berth..berth + 1]}{wanted} "
  (mark, name) = (mark_of(plank.paint), name_of(plank))
  inner = if is_rotten { "!" } else if plank.id < 15 { mark } else { " " }
  before = if name.size == 1 { inner } else { "" }
  "{mark}{before}{name}{inner}{if mark == wanted { mark } else { "x" }}"
}

// Expects a dock's half of the screen to show just the joints of this hull.
pub fn Screen.expect_joints(self, hull: Hull) {
  largest = section.largest(hull)
  for berth in 0..15 {
    (beside, below) = if largest.has(berth) { ("═", "║") } else { ("─", "│") }
    if berth % 5 < 4 {
      is_joined = section.is_joint(hull, berth, berth + 1)
      expect @near(berth, 5, 0, 1) == if is_joined { beside } else { " " }
    }

    if berth < 10 {
      is_joined = section.is_joint(hull, berth, berth + 5)
      expect @near(berth, 2, 1, 1) == if is_joined { below } else { " " }
    }
  }
}

// Expects the corners that mark the rival's plank to be around this berth, and nowhere else.
pub fn Screen.expect_mark(self, dock: Dock, marked: Berth?) {
  for (corner, across, down) in [("◤", -1, -1), ("◥", 5, -1), ("◣", -1, 1), ("◢", 5, 1)] {
    expect @lines.join("").count(corner) == if marked is none { 0 } else { 1 }
    if marked is some(berth) { expect @under(dock).near(berth, across, down, 1) == corner }
  }
}

// The judges in the order that they speak, with words that belong to each one's test alone. They
// word their subject differently at a match's final hearing.
pub table Speaker | title: Str    | belief: Str     | subject: Str               | final_subject: Str {
  oakum           | "Dame Oakum"  | "her timber"    | "the day she was launched" | "her own planks"
  tenon           | "Bosun Tenon" | "held together" | "best section"             | "best sections"
  plumb           | "Dr. Plumb"   | "her design"    | "original paint"           | "paint scored"
}

pub fn Speaker.judge(self) -> Judge { [Judge.timber, :section, :pattern][Int(self)] }

// What follows a judge's name on its row, and the two rows below that, run together.
pub data Said { finding: Text, reason: Text }

// Reads a judge's speech, and expects it to speak of their own test and no other.
pub fn Screen.speech(self, speaker: Speaker, is_final: Bool = false) -> Said {
  (_, row) = @find("{speaker.title}: ")
  finding = @lines[row].trim().strip_prefix("{speaker.title}: ") else panic("a name comes first")
  reason = "{@lines[row + 1].trim()} {@lines[row + 2].trim()}"
  for other in Speaker.all {
    subject = if is_final { other.final_subject } else { other.subject }
    expect reason.contains(other.belief) == (other == speaker)
    expect reason.contains(subject) == (other == speaker)
  }

  Said { finding, reason }
}

pub fn figures_in(text: Str) -> List<Int> {
  text.words().filter_map(word => word.trim_suffix(".").trim_suffix(",").to_int())
}
