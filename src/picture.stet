// Draws planks and ships. Each paint has a mark as well as a color, so that the game can be played
// without color.
import extra/tui { Frame, Style }
import ./ship { Berth, Hull, Paint, Pattern, Plank }

pub const ship_width = 37
const plank_width = 5

const outline = [
  `               /|  |\>>`,
  `             /__|  |__\`,
  `\_______________|__|________________/`,
  ` \                                 /`,
  `  \                               /`,
  `  |                               |`,
  `  |                               |`,
  `  \                               /`,
  `   \_____________________________/`,
]

const outline_style = Style { color: :numbered(137) }
const water_style = Style { color: :numbered(31) }

// An original plank has the weathered shade of its paint, and a new one has the fresh shade.
data Look { mark: Str, weathered: u8, fresh: u8 }

table look_of(paint: Paint) -> Look {
  :red   => Look { mark: "#", weathered: 167, fresh: 217 }
  :gold  => Look { mark: "=", weathered: 178, fresh: 229 }
  :green => Look { mark: ":", weathered: 71, fresh: 157 }
  :blue  => Look { mark: "~", weathered: 68, fresh: 153 }
  :white => Look { mark: "/", weathered: 248, fresh: 231 }
}

fn plank_style(plank: Plank) -> Style {
  look = look_of(plank.paint)
  shade = if plank.is_original() { look.weathered } else { look.fresh }
  Style { color: :numbered(shade), reverse: true, bold: plank.is_original() }
}

// Returns the column and row at which a berth begins, within a ship's picture.
fn corner_of(berth: Berth) -> (Int, Int) {
  (4 + ship.column_of(berth) * (plank_width + 1), 3 + ship.row_of(berth) * 2)
}

fn plank_text(plank: Plank, wanted: Paint) -> Text {
  mark = look_of(plank.paint).mark
  middle = if plank.is_original() {
    "{mark}{plank.name()}{mark}"
  } else {
    plank.name().pad_start(2).pad_end(3)
  }

  "{mark}{middle}{if plank.paint == wanted { mark } else { "x" }}"
}

// An empty berth shows the paint that it wants, and the letter of the plank that began there.
fn draw_berth(edit frame: Frame, berth: Berth, plank: Plank?, wanted: Paint) {
  (column, row) = corner_of(berth)
  if plank is some(laid) {
    return frame.put(column, row, plank_text(laid, wanted), plank_style(laid))
  }

  look = look_of(wanted)
  letter = Plank { id: berth, paint: wanted }.name().lower_ascii()
  frame.put(column, row, " {look.mark}{letter}{look.mark} ", Style {
    color: :numbered(look.weathered),
  })
}

pub fn ship_picture(hull: Hull, pattern: Pattern) -> Frame {
  var frame = Frame.new((ship_width, outline.size))
  for row, line in outline { frame.put(0, row, line, outline_style) }
  for column in [0, ship_width - 3] { frame.put(column, outline.size - 1, "~~~", water_style) }
  for berth, plank in hull { draw_berth(edit frame, berth, plank, pattern[berth]) }
  frame
}

test "a berth shows its plank, whether that's the wrong paint, or what it wants" {
  var hull = ship.empty_hull
  hull[0] = Plank { id: 0, paint: :red }
  hull[1] = Plank { id: 7, paint: :blue }
  hull[2] = Plank { id: 15, paint: :red }
  hull[3] = Plank { id: 26, paint: :gold }
  picture = ship_picture(hull, [Paint.red; ship.berth_count]).text()
  expect picture.lines()[3] == ` \  ##A## ~~H~x # 1 # =12 x  #e#   /`
}
