// Reads a screen as a player would, by finding a heading and looking under it. It uses none of the
// drawing code, so the marks and the layout of a ship are written out again here.
import extra/tui { Frame }
import ./section
import ./ship { Berth, Dock, Hull, Paint, Pattern, Plank }

pub data Screen { lines: List<Text> }

pub fn Screen.new(frame: Frame) -> Screen {
  Screen { lines: frame.text().lines().map(line => line.pad_end(frame.columns)) }
}

// Returns the column and row at which a heading first appears.
pub fn Screen.find(self, heading: Str) -> (Int, Int) {
  for row, line in @lines {
    if line.cut_text(heading) is (before, some(_)) { return (before.char_count(), row) }
  }

  panic("the screen doesn't show {heading}")
}

pub fn Screen.at(self, column: Int, row: Int, width: Int) -> Text {
  @lines[row].char_list()[column..column + width].map(char => "{char}").join("")
}

// The half of the screen that's under a dock's name.
pub fn Screen.under(self, dock: Dock) -> Screen {
  (left, top) = @find(if dock is :repair { "REPAIR DOCK" } else { "REBUILDING DOCK" })
  Screen { lines: List.filled_by(11, row => @at(left, top + row, 37)) }
}

// Reads a dock's half of the screen, at an offset from where a berth begins.
pub fn Screen.near(self, berth: Berth, across: Int, down: Int, width: Int) -> Text {
  @at(4 + berth % 5 * 6 + across, 4 + berth / 5 * 2 + down, width)
}

pub fn Screen.berths(self) -> List<Text> { List.filled_by(15, berth => @near(berth, 0, 0, 5)) }

pub table mark_of(paint: Paint) -> Str {
  :red   => "#"
  :gold  => "="
  :green => ":"
  :blue  => "~"
  :white => "%"
}

pub fn name_of(plank: Plank) -> Text {
  if plank.id < 15 { "ABCDEFGHIJKLMNO"[plank.id..plank.id + 1] } else { "{plank.id - 14}" }
}

// What the rules page says that a berth looks like.
pub fn berth_text(hull: Hull, pattern: Pattern, berth: Berth, is_rotten: Bool) -> Text {
  wanted = mark_of(pattern[berth])
  plank = hull[berth] else return " {wanted}{"abcdefghijklmno"[berth..berth + 1]}{wanted} "
  (mark, name) = (mark_of(plank.paint), name_of(plank))
  inner = if is_rotten { "!" } else if plank.id < 15 { mark } else { " " }
  before = if name.size == 1 { inner } else { "" }
  "{mark}{before}{name}{inner}{if mark == wanted { mark } else { "x" }}"
}

// Expects a dock's half of the screen to show just the joints of this hull.
pub fn Screen.expect_joints(self, hull: Hull) {
  largest = section.largest(hull)
  for berth in 0..15 {
    (beside, below) = if largest.has(berth) { ("═", "║") } else { ("─", "│") }
    if berth % 5 < 4 {
      is_joined = section.is_joint(hull, berth, berth + 1)
      expect @near(berth, 5, 0, 1) == if is_joined { beside } else { " " }
    }

    if berth < 10 {
      is_joined = section.is_joint(hull, berth, berth + 5)
      expect @near(berth, 2, 1, 1) == if is_joined { below } else { " " }
    }
  }
}
