// The screen while a contest is on: both docks, the loose planks, and how the judges stand.
import extra/tui { Frame, Run, Style }
import ./bout { Bout }
import ./docks { left_of }
import ./game
import ./judges { Exhibit, Judge, Tally }
import ./layout { accent, bold, muted, width }
import ./picture
import ./ship { Dock }
import ./totals { Totals }
import ./words

// The first row of each part of the screen below the docks.
const racks_row = 11
const stock_row = 12
const judges_row = 14
const news_row = 19

fn draw_docks(edit frame: Frame, bout: Bout) {
  for dock in Dock.all {
    var vessel = picture.ship_picture(bout.game.hull(dock), bout.game.pattern)
    if dock is :repair {
      for berth in bout.game.rot.rotten { picture.mark_rot(edit vessel, berth) }
    }

    if dock == bout.player { picture.mark_cursor(edit vessel, bout.cursor) }
    docks.draw(edit frame, bout, dock, vessel)
  }

  frame.put(left_of(:repair), docks.top_row + 1, "{bout.game.rot.owed} to replace", Style {})
  spare = bout.game.spare_turns().with_noun("spare turn", "spare turns")
  frame.put(left_of(:repair) + 24, docks.top_row + 1, spare, Style {})
}

fn draw_planks(
  edit frame: Frame,
  column: Int,
  row: Int,
  title: Str,
  bout: Bout,
  place: game.Place,
) {
  room = if place is :heap { width - 1 - column } else { picture.ship_width }
  frame.put(column, row, title, bold)
  planks = picture.plank_row(bout.game.planks_at(place), bout.chosen, room - title.size)
  frame.put_row(column + title.size, row, planks)
}

// A score that the player's move would change is followed by its new value.
fn draw_score(
  edit frame: Frame,
  column: Int,
  judge: Judge,
  score: Size,
  is_ahead: Bool,
  next: Size?,
) {
  text = "{if is_ahead { "*" } else { " " }}{"{score}".pad_start(2)}"
  frame.put(column, judges_row + 1 + Int(judge), text, if is_ahead { accent } else { Style {} })
  if next is some(later) and later != score {
    frame.append(" → {later}", Style { color: if later > score { :green } else { :red } })
  }
}

// Each judge's counts for this contest. Beside a match's totals, they take up less room.
fn draw_judges(edit frame: Frame, now: Exhibit, next: Exhibit?, is_narrow: Bool) {
  left = if is_narrow { 21 } else { 38 }
  frame.put(1, judges_row, "THE JUDGES", bold)
  if is_narrow { frame.put(left, judges_row - 1, "THIS LEG", bold) }
  frame.put(left, judges_row, "Repair    Rebuilding", muted)
  for index, judge in Judge.all {
    row = judges_row + 1 + index
    subject = if is_narrow { words.short_test(judge) } else { words.published_test(judge) }
    frame.put(1, row, words.judge_name(judge), Style {})
    frame.put(13, row, subject, muted)
    for dock in Dock.all {
      (score, later) = (now.scores(judge).of_dock(dock), next?.scores(judge).of_dock(dock))
      draw_score(edit frame, left + 10 * Int(dock), judge, score, now.vote(judge) == dock, later)
    }
  }

  frame.put(60, judges_row, "THE ORIGINAL", bold)
  frame.put_frame(60, judges_row + 1, picture.pattern_picture(now.pattern))
}

fn lead_text(votes: Tally, player: Dock) -> Text {
  leader = votes.leader() else return "The match is level, {words.vote_count(votes)}."
  "{if leader == player { "You lead" } else { "Your rival leads" }}, {words.vote_count(votes)}."
}

fn draw_totals(edit frame: Frame, now: Totals, next: Totals?, player: Dock) {
  left = 43
  frame.put(left, judges_row - 1, "MATCH TOTALS", bold)
  frame.put(left, judges_row, "You       Rival", muted)
  for judge in Judge.all {
    for index, dock in [player, player.other()] {
      (total, later) = (now.total(judge, dock), next?.total(judge, dock))
      draw_score(edit frame, left + 10 * index, judge, total, now.vote(judge) == dock, later)
    }
  }

  frame.put(left, judges_row + 4, lead_text(now.votes(), player), bold)
}

fn draw_scores(edit frame: Frame, bout: Bout) {
  next = bout.preview()?.exhibit
  totals = bout.totals()
  draw_judges(edit frame, bout.game.exhibit(), next, is_narrow: totals is not none)
  if totals is some(now) {
    later = if next is some(exhibit) { bout.stage.totals(exhibit) } else { none }
    draw_totals(edit frame, now, later, bout.player)
  }
}

fn draw_history(edit frame: Frame, bout: Bout) {
  for index, turn in bout.history.last_items(2) {
    frame.put_row(1, news_row + index, [docks.news(turn, bout.player)])
  }
}

fn prompt(bout: Bout) -> Run {
  if bout.is_rivals_turn() { return Run { text: "Your rival is thinking…", style: muted } }
  if bout.refusal is some(reason) {
    return Run { text: reason.message, style: Style { color: :red, bold: true } }
  }

  if bout.preview() is some(preview) {
    return Run { text: "Enter to {words.deed_text(preview.deed, is_done: false)}.", style: accent }
  }

  reason = bout.game.refusal(bout.aimed_move()) else panic("a move with no preview is refused")
  Run { text: reason.message, style: accent }
}

pub fn screen(bout: Bout) -> Frame {
  require not bout.is_over()

  var frame =
    layout.new_screen("{words.leg_prefix(bout.stage)}Round {bout.game.round()} of {game.rounds}")
  draw_docks(edit frame, bout)
  for dock in Dock.all {
    draw_planks(edit frame, left_of(dock), racks_row, "Rack", bout, :rack(dock))
  }

  draw_planks(edit frame, 1, stock_row, "Mill", bout, :mill)
  draw_planks(edit frame, 22, stock_row, "Heap", bout, :heap)
  draw_scores(edit frame, bout)
  draw_history(edit frame, bout)
  frame.put_row(1, news_row + 2, [prompt(bout)])
  layout.draw_keys(edit frame, [
    ("Arrows", "berth"),
    ("Tab", "plank"),
    ("Enter", "lay it"),
    ("s", "salvage"),
    ("g", "give up"),
    ("?", "rules"),
    ("q", "quit"),
  ])

  frame
}
