// Which screen is shown, and what each key does.
import extra/term_ui as ui
import extra/tui { Frame, Key }
import ./app { App }
import ./bout { Bout, Finale }
import ./finale
import ./pages { Question, RulesPage }
import ./verdict
import ./yard

// Long enough to see your own move before the rival's.
const rival_pause = 600ms

// Bytes that come this close together are from one press of a key.
const same_press = 5ms

// A timer this short fires once the screen has been drawn, and before any later key.
const next_frame = 1us

// How far the rival's turn has got. Its move is drawn first, and only then made.
type Progress = pausing | decided | drawing

data Direction { arrow: Key, letter: Char, across: Int, down: Int }

const directions = [
  Direction { arrow: :left, letter: 'h', across: -1, down: 0 },
  Direction { arrow: :down, letter: 'j', across: 0, down: 1 },
  Direction { arrow: :up, letter: 'k', across: 0, down: -1 },
  Direction { arrow: :right, letter: 'l', across: 1, down: 0 },
]

pub fn show(edit app: App) {
  drop_line_feed_after_return(edit app)
  ui.with_size((columns, rows) => {
    if columns < yard.width or rows < yard.height {
      show_small_window(edit app, columns, rows)
    } else if app.question is some(question) {
      show_centered(pages.asking(question, app.scene.is_mid_match()))
      take_answer(edit app, question)
    } else if app.rules_page is some(page) {
      show_rules(edit app, page)
    } else if app.scene.is_in_play() and ui.is_pressed(:char('g')) {
      app.question = :give_up
    } else {
      show_current(edit app)
      if ui.is_pressed(:char('?')) { app.rules_page = :contests }
    }
  })

  // This only gets a q that doesn't answer a question.
  if ui.is_pressed(:char('q')) {
    if app.scene.is_mid_match() { app.question = :quit } else { ui.quit() }
  }
}

// Only the question about quitting can be answered here.
fn show_small_window(edit app: App, columns: Size, rows: Size) {
  if app.question is some(:quit) {
    show_centered(pages.asking_to_quit(columns, rows))
    take_answer(edit app, :quit)
  } else {
    ui.text("Make the window at least {yard.width} by {yard.height}, or press q to quit.")
  }
}

fn show_centered(screen: Frame) {
  ui.canvas((edit frame) => {
    left = max(frame.columns - screen.columns, 0) / 2
    top = max(frame.rows - screen.rows, 0) / 2
    frame.put_frame(left, top, screen)
  })
}

// Enter may arrive as a carriage return, as a line feed, which reads as Ctrl-J, or as both.
fn is_confirmed() -> Bool {
  ui.is_pressed(:enter) or ui.is_pressed(:char('j'), mods: :ctrl) or ui.is_pressed(:char(' '))
}

fn drop_line_feed_after_return(edit app: App) {
  now = ui.elapsed()
  ui.intercept_keys(event => {
    follows_return = app.last_return is some(then) and now - then < same_press
    app.last_return = if event is :key(:enter, _) { now } else { none }
    follows_return and event is :key(:char('j'), :ctrl)
  })
}

// The contest isn't drawn behind the question, so the rival's timer doesn't run.
fn take_answer(edit app: App, question: Question) {
  ui.intercept_keys(event => {
    match event {
      :key(:char('y'), :plain) if question is :quit => ui.quit()
      :key(:char('y'), :plain) => {
        app.question = none
        app.give_up()
      }
      :key(:char('c'), :ctrl) => return false
      :key(_, _) => app.question = none
      else => return false
    }

    true
  })
}

fn show_rules(edit app: App, page: RulesPage) {
  show_centered(pages.rules(page))
  if ui.is_pressed(:tab) { app.rules_page = page.turned() }
  if is_confirmed() or ui.is_pressed(:escape) or ui.is_pressed(:char('?')) { app.rules_page = none }
}

fn show_current(edit app: App) {
  match edit app.scene {
    :title => show_title(edit app)
    :contest(bout) if bout.is_over() => show_hearing(edit bout)
    :contest(bout) => show_contest(edit bout)
    :final_hearing(current) => show_final_hearing(edit current)
  }

  if ui.is_pressed(:char('n')) and app.scene.next() is some(next) { app.scene = next }
}

fn show_title(edit app: App) {
  show_centered(pages.title(app.skill, app.is_match_chosen))
  if ui.is_pressed(:char('1')) { app.start(:repair) }
  if ui.is_pressed(:char('2')) { app.start(:rebuild) }
  if ui.is_pressed(:tab) { app.choose_next_skill() }
  if ui.is_pressed(:char('m')) { app.is_match_chosen = not app.is_match_chosen }
}

fn show_contest(edit bout: Bout) {
  if bout.is_rivals_turn() { show_rivals_turn(edit bout) } else { show_centered(yard.screen(bout)) }
  for way in directions {
    if ui.is_pressed(way.arrow) or ui.is_pressed(:char(way.letter)) {
      bout.move_cursor(way.across, way.down)
    }
  }

  if ui.is_pressed(:tab) { bout.choose_next(1) }
  if ui.is_pressed(:tab, mods: :shift) { bout.choose_next(-1) }
  if is_confirmed() { bout.try_move(bout.aimed_move()) }
  if ui.is_pressed(:char('s')) { bout.try_move(:salvage) }
}

// The rival's turn starts again with its pause if another screen comes between.
fn show_rivals_turn(edit bout: Bout) {
  ui.with_state(
    "rival",
    "{bout.game.turns_taken}",
    Progress.pausing,
    kept => Progress.from_name(try kept.utf8()),
    (progress, edit kept) => kept.extend(progress.name),
    (edit progress) => show_progress(edit bout, edit progress),
  )
}

// No key is read while the rival thinks, and a timer goes before the keys that are waiting. So it
// stays the rival's turn until its move has been drawn, and a waiting key puts that drawing off.
fn show_progress(edit bout: Bout, edit progress: Progress) {
  show_centered(if progress is :drawing { screen_after_rival(bout) } else { yard.screen(bout) })
  ui.intercept_keys(_ => {
    if progress is :drawing { progress = :decided }
    false
  })

  if ui.after(progress.name, if progress is :pausing { rival_pause } else { next_frame }) {
    match progress {
      :pausing => {
        bout.let_rival_think()
        progress = :decided
      }
      :decided => progress = :drawing
      :drawing => bout.take_rivals_turn()
    }
  }
}

fn screen_after_rival(take bout: Bout) -> Frame {
  bout.take_rivals_turn()
  if bout.is_over() { verdict.screen(bout) } else { yard.screen(bout) }
}

fn show_hearing(edit bout: Bout) {
  show_centered(verdict.screen(bout))
  if is_confirmed() { bout.hear_next() }
}

fn show_final_hearing(edit current: Finale) {
  show_centered(finale.screen(current))
  if is_confirmed() { current.hearing = current.hearing.next() }
}
