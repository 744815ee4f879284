// The two docks and the news of a move, which are shown both during a contest and at its hearing.
import extra/tui { Frame, Run }
import ./bout { Bout, Turn }
import ./layout { accent, bold, muted }
import ./picture
import ./ship { Dock }
import ./words

// The row that has each dock's name, with its ship below.
pub const top_row = 1

pub fn left_of(dock: Dock) -> Size {
  if dock is :repair { 1 } else { 42 }
}

// Draws a dock around its ship's picture, and marks any plank that the rival has just laid there.
pub fn draw(edit frame: Frame, bout: Bout, dock: Dock, take vessel: Frame) {
  if bout.rivals_last_turn() is some(turn) and turn.dock == dock and turn.move is :lay(_, berth) {
    picture.mark_just_laid(edit vessel, berth)
  }

  frame.put(left_of(dock), top_row, words.dock_title(dock), bold)
  if dock == bout.player { frame.append(" (you)", accent) } else { frame.append(" (rival)", muted) }
  frame.put_frame(left_of(dock), top_row + 1, vessel)
}

pub fn news(turn: Turn, player: Dock) -> Run {
  deed = words.deed_text(turn.deed, is_done: true)
  if turn.dock == player { return Run { text: "You {deed}.", style: muted } }

  place = if turn.move is :lay(_, berth) { " at berth {ship.berth_name(berth)}" } else { "" }
  Run { text: "Your rival {deed}{place}." }
}
