// The screen once a contest is over, where each judge explains which vessel is the real one.
import extra/tui { Frame, Run, Style }
import ./bout { Bout }
import ./hearing { Hearing, Sequel }
import ./judges { Exhibit, Judge, Tally }
import ./picture
import ./ship { Dock }
import ./totals { Stage }
import ./words
import ./yard

const last_move_row = 11
const speeches_row = 12
const speech_rows = 3

pub table creed(judge: Judge) -> Str {
  :timber  => "A ship is her timber, however it's stacked."
  :section => "A ship is what has held together."
  :pattern => "Wood comes and goes. A ship is her design."
}

fn planks(count: Size) -> Text { count.with_noun("plank", "planks") }

fn section_letters(exhibit: Exhibit, dock: Dock) -> Text {
  hull = exhibit.hull(dock)
  berths = Judge.section.evidence(hull, exhibit.pattern)
  berths.filter_map(berth => hull[berth]?.name()).sorted().join("")
}

fn reason_for(exhibit: Exhibit, judge: Judge, winner: Dock) -> Text {
  scores = exhibit.scores(judge)
  (most, fewer) = (scores.of_dock(winner), scores.of_dock(winner.other()))
  match judge {
    :timber => "This one has {planks(most)} from the day she was launched. The other has {fewer}."
    :section => {
      letters = section_letters(exhibit, winner)
      "Wherever it lies, this one's best section has {planks(most)} ({letters}). The other's has {fewer}."
    }
    :pattern => "This one has the original paint on {planks(most)}. The other has it on {fewer}."
  }
}

fn reason_to_abstain(judge: Judge, score: Size) -> Text {
  match judge {
    :timber => "Each has {planks(score)} from the day she was launched, so I can't tell them apart."
    :section => "The best section in each has {planks(score)}, so neither has the better claim."
    :pattern => "Each has the original paint on {planks(score)}, so they're equally like her."
  }
}

pub data Speech { finding: Text, reason: Text }

fn speech(exhibit: Exhibit, judge: Judge) -> Speech {
  winner = exhibit.vote(judge) else {
    reason = reason_to_abstain(judge, exhibit.scores(judge).repair)
    return Speech { finding: "I abstain.", reason: "{creed(judge)} {reason}" }
  }

  Speech {
    finding: "{words.ship_title(winner)} is the real one.",
    reason: "{creed(judge)} {reason_for(exhibit, judge, winner)}",
  }
}

fn result_text(votes: Tally, player: Dock, stage: Stage = :single) -> Text {
  count = words.vote_count(votes)
  winner = votes.leader() else {
    what = if stage is :single { "It's" } else { "This leg is" }
    return "{what} a draw, {count}. The harbor will argue about it for years."
  }

  who = if winner == player { "You win" } else { "Your rival wins" }
  what = if stage is :single { "" } else { " this leg" }
  "{who}{what}, {count}. {old_name_text(winner)}"
}

// The judges still go by their own tests, so their votes may not be for the winner.
fn forfeit_text(votes: Tally, player: Dock, round: Int) -> Text {
  count = words.vote_count(votes)
  how = match votes.leader() {
    some(leader) => if leader == player { "despite {count} for you" } else { count }
    none => "despite a {count} tie"
  }

  "You gave up in round {round}. Your rival wins, {how}."
}

// The votes go by one leg's counts, so they're kept apart from who wins the match.
fn leg_forfeit_text(votes: Tally, player: Dock, round: Int) -> Text {
  count = words.vote_count(votes)
  how = match votes.leader() {
    some(leader) => "{count} for {if leader == player { "you" } else { "your rival" }}"
    none => "tied, {count}"
  }

  "You gave up in round {round}, with this leg's votes {how}."
}

fn old_name_text(winner: Dock) -> Text { "The old name goes to {words.ship_title(winner)}." }

// While a judge speaks, the planks that they don't count are grayed out.
fn vessel(exhibit: Exhibit, dock: Dock, hearing: Hearing, winner: Dock?) -> Frame {
  hull = exhibit.hull(dock)
  var frame = picture.ship_picture(hull, exhibit.pattern)
  if hearing is :speaking(judge) {
    counted = judge.evidence(hull, exhibit.pattern)
    for berth, held in hull {
      if held is some(plank) and not counted.has(berth) {
        picture.mark_ignored(edit frame, berth, plank)
      }
    }
  } else if winner == dock {
    picture.hoist_pennant(edit frame)
  }

  frame
}

pub fn draw_speech(edit frame: Frame, judge: Judge, said: Speech) {
  row = speeches_row + speech_rows * Int(judge)
  frame.put(1, row, "{words.judge_name(judge)}: ", yard.accent)
  frame.append(said.finding, yard.bold)
  for index, line in tui.wrap([Run { text: said.reason }], yard.width - 4) {
    frame.put_row(3, row + 1 + index, line)
  }
}

pub fn draw_result(edit frame: Frame, lines: [Text], sequel: Sequel) {
  top = yard.height - 1 - lines.size
  for index, line in lines {
    frame.put(1, top + index, " {line} ", picture.band(yard.accent.color, bold: true))
  }

  yard.draw_keys(edit frame, [("n", words.sequel_name(sequel)), ("q", "quit")])
}

fn result_lines(bout: Bout) -> List<Text> {
  votes = bout.game.exhibit().votes()
  if not bout.has_given_up { return [result_text(votes, bout.player, bout.stage)] }

  winner = bout.winner() else panic("a contest that's given up has a winner")
  (round, old_name) = (bout.game.round(), old_name_text(winner))
  if bout.stage is :single { return [forfeit_text(votes, bout.player, round), old_name] }
  [leg_forfeit_text(votes, bout.player, round), "Your rival wins the match. {old_name}"]
}

pub fn screen(bout: Bout) -> Frame {
  (exhibit, winner) = (bout.game.exhibit(), bout.winner())
  var frame = Frame.new((yard.width, yard.height))
  yard.draw_title(edit frame, "{words.leg_prefix(bout.stage)}The hearing")

  closing = bout.rivals_closing_turn()
  for dock in Dock.all {
    var drawn = vessel(exhibit, dock, bout.hearing, winner)
    if closing is some(turn) and turn.dock == dock and turn.move is :lay(_, berth) {
      picture.mark_just_laid(edit drawn, berth)
    }

    yard.draw_dock(edit frame, dock, bout.player, drawn)
  }

  if closing is some(turn) {
    frame.put_row(1, last_move_row, [yard.news(turn, bout.player)])
  }

  for judge in Judge.all {
    draw_speech(edit frame, judge, speech(exhibit, judge))
    if bout.hearing == :speaking(judge) { break }
  }

  if bout.hearing is :announced {
    draw_result(edit frame, result_lines(bout), bout.sequel())
  } else {
    yard.draw_keys(edit frame, [("Enter", "go on"), ("q", "quit")])
  }

  frame
}
