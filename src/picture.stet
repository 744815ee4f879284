// Draws planks and ships. Each paint has a mark as well as a color, so that the game can be played
// without color.
import extra/tui { Color, Frame, Run, Style }
import ./section
import ./ship { Berth, Hull, Paint, Pattern, Plank }

pub const ship_width = 37
const plank_width = 5

const outline = [
  `               /|  |\`,
  `             /__|  |__\`,
  `\_______________|__|________________/`,
  ` \                                 /`,
  `  \                               /`,
  `  |                               |`,
  `  |                               |`,
  `  \                               /`,
  `   \_____________________________/`,
]

const outline_style = Style { color: :numbered(137) }
const water_style = Style { color: :numbered(31) }
const rot_style = Style { color: :red, bold: true }
const cursor_style = Style { color: :yellow, bold: true }
const just_laid_style = Style { color: :cyan, bold: true }

// Black text on a band of color, whatever the terminal's own background is. It's drawn in reverse
// so that it's still a band where colors are turned off.
pub fn band(color: Color, bold: Bool) -> Style {
  Style { color, background: :numbered(16), reverse: true, bold }
}

// An original plank has the weathered shade of its paint, and a new one has the fresh shade.
data Look { mark: Str, weathered: u8, fresh: u8 }

table look_of(paint: Paint) -> Look {
  :red   => Look { mark: "#", weathered: 167, fresh: 217 }
  :gold  => Look { mark: "=", weathered: 178, fresh: 229 }
  :green => Look { mark: ":", weathered: 71, fresh: 157 }
  :blue  => Look { mark: "~", weathered: 68, fresh: 153 }
  :white => Look { mark: "%", weathered: 248, fresh: 231 }
}

fn plank_style(plank: Plank) -> Style {
  look = look_of(plank.paint)
  shade = if plank.is_original() { look.weathered } else { look.fresh }
  band(:numbered(shade), bold: plank.is_original())
}

// Returns the column and row at which a berth begins, within a ship's picture.
fn corner_of(berth: Berth) -> (Int, Int) {
  (4 + ship.column_of(berth) * (plank_width + 1), 3 + ship.row_of(berth) * 2)
}

fn plank_text(plank: Plank, wanted: Paint) -> Text {
  mark = look_of(plank.paint).mark
  middle = if plank.is_original() {
    "{mark}{plank.name()}{mark}"
  } else {
    plank.name().pad_start(2).pad_end(3)
  }

  "{mark}{middle}{if plank.paint == wanted { mark } else { "x" }}"
}

// An empty berth shows the paint that it wants, and the letter of the plank that began there.
fn draw_berth(edit frame: Frame, berth: Berth, plank: Plank?, wanted: Paint) {
  (column, row) = corner_of(berth)
  if plank is some(laid) {
    return frame.put(column, row, plank_text(laid, wanted), plank_style(laid))
  }

  look = look_of(wanted)
  letter = ship.berth_name(berth)
  frame.put(column, row, " {look.mark}{letter}{look.mark} ", Style {
    color: :numbered(look.weathered),
  })
}

// The joints of the largest section are drawn heavier than the rest.
fn draw_joints(edit frame: Frame, hull: Hull) {
  largest = section.largest(hull)
  for berth in 0..ship.berth_count {
    (column, row) = corner_of(berth)
    is_heavy = largest.has(berth)
    style = Style { bold: is_heavy, dim: not is_heavy }
    for next in ship.touching[berth] {
      if next < berth or not section.is_joint(hull, berth, next) { continue }
      if next == berth + 1 {
        frame.put(column + plank_width, row, if is_heavy { "═" } else { "─" }, style)
      } else {
        frame.put(column + plank_width / 2, row + 1, if is_heavy { "║" } else { "│" }, style)
      }
    }
  }
}

pub fn ship_picture(hull: Hull, pattern: Pattern) -> Frame {
  var frame = Frame.new((ship_width, outline.size))
  for row, line in outline { frame.put(0, row, line, outline_style) }
  for column in [0, ship_width - 3] { frame.put(column, outline.size - 1, "~~~", water_style) }
  for berth, plank in hull { draw_berth(edit frame, berth, plank, pattern[berth]) }
  draw_joints(edit frame, hull)
  frame
}

pub fn mark_rot(edit picture: Frame, berth: Berth) {
  (column, row) = corner_of(berth)
  for offset in [1, 3] { picture.put(column + offset, row, "!", rot_style) }
}

// Grays out a plank that a judge doesn't count.
pub fn mark_ignored(edit picture: Frame, berth: Berth, plank: Plank) {
  (column, row) = corner_of(berth)
  picture.put(column, row, plank.name().pad_start(3).pad_end(plank_width), Style { dim: true })
}

// The corners fall between the joints, so they hide none.
fn mark_corners(edit picture: Frame, berth: Berth, marks: [Str; 4], style: Style) {
  (column, row) = corner_of(berth)
  picture.put(column - 1, row - 1, marks[0], style)
  picture.put(column + plank_width, row - 1, marks[1], style)
  picture.put(column - 1, row + 1, marks[2], style)
  picture.put(column + plank_width, row + 1, marks[3], style)
}

pub fn mark_cursor(edit picture: Frame, berth: Berth) {
  mark_corners(edit picture, berth, ["┏", "┓", "┗", "┛"], cursor_style)
}

pub fn mark_just_laid(edit picture: Frame, berth: Berth) {
  mark_corners(edit picture, berth, ["◤", "◥", "◣", "◢"], just_laid_style)
}

pub fn hoist_pennant(edit picture: Frame) {
  picture.put(20, 0, " THE REAL SHIP ", band(cursor_style.color, bold: true))
  picture.append(">", cursor_style)
}

// A plank that's outside a hull.
pub fn chip(plank: Plank) -> Run {
  Run { text: "{look_of(plank.paint).mark}{plank.name()}", style: plank_style(plank) }
}

// Lays planks side by side, with brackets around the chosen one. If they don't all fit in `width`,
// it shows a stretch that has the chosen one, and counts the rest.
pub fn plank_row(planks: [Plank], chosen: Plank?, width: Size) -> List<Run> {
  if planks.is_empty() { return [Run { text: " empty", style: Style { dim: true } }] }

  widest_chip = 4
  fits = 1 + planks.sum(plank => chip(plank).text.size + 1) <= width
  count = if fits { planks.size } else { (width - " +99".size) / widest_chip }
  first = max((planks.find_where(plank => plank == chosen) else 0) + 1 - count, 0)

  var runs = List<Run>(), gap = " "
  for plank in planks[first..first + count] {
    runs.push(Run { text: if plank == chosen { "[" } else { gap }, style: cursor_style })
    runs.push(chip(plank))
    gap = if plank == chosen { "]" } else { " " }
  }

  runs.push(Run { text: gap, style: cursor_style })
  if not fits { runs.push(Run { text: "+{planks.size - count}" }) }
  runs
}

pub fn pattern_picture(pattern: Pattern) -> Frame {
  var frame = Frame.new((ship.columns * 4, ship.rows))
  for berth, paint in pattern {
    plank = Plank { id: berth, paint }
    mark = look_of(paint).mark
    text = "{mark}{plank.name()}{mark}"
    frame.put(ship.column_of(berth) * 4, ship.row_of(berth), text, plank_style(plank))
  }

  frame
}
