// Which screen is shown, and what each key does.
import extra/term_ui as ui
import extra/tui { Frame, Key }
import ./app { App }
import ./bout { Bout }
import ./finale { Finale }
import ./layout
import ./pages { Question, RulesPage }
import ./verdict
import ./yard

// Long enough to see your own move before the rival's.
const rival_pause = 600ms

// Bytes that come this close together are from one press of a key.
const same_press = 5ms

// A timer this short fires once the screen has been drawn, and before any later key.
const next_frame = 1us

data Direction { arrow: Key, letter: Char, across: Int, down: Int }

const directions = [
  Direction { arrow: :left, letter: 'h', across: -1, down: 0 },
  Direction { arrow: :down, letter: 'j', across: 0, down: 1 },
  Direction { arrow: :up, letter: 'k', across: 0, down: -1 },
  Direction { arrow: :right, letter: 'l', across: 1, down: 0 },
]

pub fn show(edit app: App) {
  drop_line_feed_after_return(edit app)
  ui.with_size((columns, rows) => {
    is_small = columns < layout.width or rows < layout.height

    // A change of size has no handler, so this is done on every pass. Repeating it changes nothing.
    if is_small or app.question is not none or app.rules_page is not none { app.interrupt_rival() }

    if is_small {
      show_small_window(edit app, columns, rows)
    } else if app.question is some(question) {
      show_centered(pages.asking(question, app.scene.is_mid_match()))
      take_answer(edit app, question)
    } else if app.rules_page is some(page) {
      show_rules(edit app, page)
    } else if app.scene.is_in_play() and ui.is_pressed(:char('g')) {
      app.question = :give_up
    } else {
      show_current(edit app)
      if ui.is_pressed(:char('?')) { app.rules_page = :contests }
    }
  })

  // This only gets a q that doesn't answer a question.
  if ui.is_pressed(:char('q')) {
    if app.scene.is_mid_match() { app.question = :quit } else { ui.quit() }
  }
}

// Only the question about quitting can be answered here.
fn show_small_window(edit app: App, columns: Size, rows: Size) {
  if app.question is some(:quit) {
    show_centered(pages.asking_to_quit(columns, rows))
    take_answer(edit app, :quit)
  } else {
    ui.text("Make the window at least {layout.width} by {layout.height}, or press q to quit.")
  }
}

fn show_centered(screen: Frame) {
  ui.canvas((edit frame) => {
    left = max(frame.columns - screen.columns, 0) / 2
    top = max(frame.rows - screen.rows, 0) / 2
    frame.put_frame(left, top, screen)
  })
}

// Enter may arrive as a carriage return, as a line feed, which reads as Ctrl-J, or as both.
fn is_confirmed() -> Bool {
  ui.is_pressed(:enter) or ui.is_pressed(:char('j'), mods: :ctrl) or ui.is_pressed(:char(' '))
}

fn drop_line_feed_after_return(edit app: App) {
  now = ui.elapsed()
  ui.intercept_keys(event => {
    follows_return = app.last_return is some(then) and now - then < same_press
    app.last_return = if event is :key(:enter, _) { now } else { none }
    follows_return and event is :key(:char('j'), :ctrl)
  })
}

// The contest isn't drawn behind the question, so the rival's timer doesn't run.
fn take_answer(edit app: App, question: Question) {
  ui.intercept_keys(event => {
    match event {
      :key(:char('y'), :plain) if question is :quit => ui.quit()
      :key(:char('y'), :plain) => {
        app.question = none
        app.give_up()
      }
      :key(:char('c'), :ctrl) => return false
      :key(_, _) => app.question = none
      else => return false
    }

    true
  })
}

fn show_rules(edit app: App, page: RulesPage) {
  show_centered(pages.rules(page))
  if ui.is_pressed(:tab) { app.rules_page = page.turned() }
  if is_confirmed() or ui.is_pressed(:escape) or ui.is_pressed(:char('?')) { app.rules_page = none }
}

fn show_current(edit app: App) {
  match edit app.scene {
    :title => show_title(edit app)
    :contest(bout) => show_contest(edit bout)
    :final_hearing(current) => show_final_hearing(edit current)
  }

  if ui.is_pressed(:char('n')) and app.scene.next() is some(next) { app.scene = next }
}

fn show_title(edit app: App) {
  show_centered(pages.title(app.skill, app.is_match_chosen))
  if ui.is_pressed(:char('1')) { app.start(:repair) }
  if ui.is_pressed(:char('2')) { app.start(:rebuild) }
  if ui.is_pressed(:tab) { app.choose_next_skill() }
  if ui.is_pressed(:char('m')) { app.is_match_chosen = not app.is_match_chosen }
}

fn show_bout(bout: Bout) {
  show_centered(if bout.is_over() { verdict.screen(bout) } else { yard.screen(bout) })
}

fn show_contest(edit bout: Bout) {
  if bout.is_rivals_turn() { show_rivals_turn(edit bout) } else { show_bout(bout) }
  if bout.is_over() {
    if is_confirmed() { bout.hear_next() }
  } else {
    take_keys_in_play(edit bout)
  }
}

// No key can make the player's move before they've been shown the rival's, since `try_move` does
// nothing on the rival's turn, and that turn lasts until its move is on the screen.
fn show_rivals_turn(edit bout: Bout) {
  match bout.rivals_turn {
    :pausing(_) => {
      show_bout(bout)
      if ui.after("pausing", rival_pause) { bout.let_rival_think() }
    }
    // No key is read while the rival thinks, so some may be waiting. They're read after this screen
    // has been drawn, which is why it doesn't have the move yet.
    :decided(_) => {
      show_bout(bout)
      if ui.after("decided", next_frame) { bout.show_rivals_move() }
    }
    // Once this screen has been drawn, the timer makes the move before any later key is read. So a
    // key that gets here was pressed before that. It puts the drawing off, and then acts as usual.
    :showing(_) => {
      show_bout(bout.preview_rivals_turn())
      ui.intercept_keys(_ => {
        bout.put_off_rivals_move()
        false
      })

      if ui.after("showing", next_frame) { bout.take_rivals_turn() }
    }
  }
}

fn take_keys_in_play(edit bout: Bout) {
  for way in directions {
    if ui.is_pressed(way.arrow) or ui.is_pressed(:char(way.letter)) {
      bout.move_cursor(way.across, way.down)
    }
  }

  if ui.is_pressed(:tab) { bout.choose_next(1) }
  if ui.is_pressed(:tab, mods: :shift) { bout.choose_next(-1) }
  if is_confirmed() { bout.try_move(bout.aimed_move()) }
  if ui.is_pressed(:char('s')) { bout.try_move(:salvage) }
}

fn show_final_hearing(edit current: Finale) {
  show_centered(finale.screen(current))
  if is_confirmed() { current.hearing = current.hearing.next() }
}
