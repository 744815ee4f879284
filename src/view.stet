// Which screen is shown, and what each key does.
import extra/term_ui as ui
import extra/tui { Frame, Key }
import ./bout { Bout }
import ./verdict
import ./yard

// Long enough to see your own move before the rival's.
const rival_pause = 600ms

data Direction { arrow: Key, letter: Char, across: Int, down: Int }

const directions = [
  Direction { arrow: :left, letter: 'h', across: -1, down: 0 },
  Direction { arrow: :down, letter: 'j', across: 0, down: 1 },
  Direction { arrow: :up, letter: 'k', across: 0, down: -1 },
  Direction { arrow: :right, letter: 'l', across: 1, down: 0 },
]

pub fn show(edit bout: Bout) {
  ui.with_size((columns, rows) => {
    if columns < yard.width or rows < yard.height {
      ui.text("Make the window at least {yard.width} by {yard.height}, or press q to quit.")
    } else if bout.game.is_over() {
      show_hearing(edit bout)
    } else {
      show_contest(edit bout)
    }
  })

  if ui.is_pressed(:char('q')) { ui.quit() }
}

fn show_centered(screen: Frame) {
  ui.canvas((edit frame) => {
    left = max(frame.columns - screen.columns, 0) / 2
    top = max(frame.rows - screen.rows, 0) / 2
    frame.put_frame(left, top, screen)
  })
}

fn is_confirmed() -> Bool { ui.is_pressed(:enter) or ui.is_pressed(:char(' ')) }

fn show_contest(edit bout: Bout) {
  show_centered(yard.screen(bout))
  for way in directions {
    if ui.is_pressed(way.arrow) or ui.is_pressed(:char(way.letter)) {
      bout.move_cursor(way.across, way.down)
    }
  }

  if ui.is_pressed(:tab) { bout.choose_next(1) }
  if ui.is_pressed(:tab, mods: :shift) { bout.choose_next(-1) }
  if is_confirmed() { bout.try_move(bout.aimed_move()) }
  if ui.is_pressed(:char('s')) { bout.try_move(:salvage) }
  if bout.is_rivals_turn() and ui.after("rival {bout.game.turns_taken}", rival_pause) {
    bout.take_rivals_turn()
  }
}

fn show_hearing(edit bout: Bout) {
  show_centered(verdict.screen(bout))
  if is_confirmed() { bout.hear_next() }
}
