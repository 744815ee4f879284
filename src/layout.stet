// What every screen has: its size, its styles, its title and its row of keys.
import extra/tui { Frame, Style }

pub const width = 80
pub const height = 24

pub const bold = Style { bold: true }
pub const muted = Style { dim: true }
pub const accent = Style { color: :yellow, bold: true }

// Returns a screen that has just the game's title, with `status` at the other end of its row.
pub fn new_screen(status: Str) -> Frame {
  var frame = Frame.new((width, height))
  frame.put(1, 0, "WHICH IS THE REAL SHIP", accent)
  frame.put(width - 1 - status.char_count(), 0, status, bold)
  frame
}

// Shows a row of keys, each with what it does.
pub fn draw_keys(edit frame: Frame, keys: [(Str, Str)]) {
  frame.put(1, height - 1, "", muted)
  for (key, action) in keys {
    frame.append(key, bold)
    frame.append(" {action}  ", muted)
  }
}
