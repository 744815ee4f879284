// The screen once a contest is over, where each judge explains which vessel is the real one.
import extra/tui { Frame }
import ./bout { Bout }
import ./docks
import ./hearing { Hearing }
import ./judges { Exhibit, Judge, Tally }
import ./layout
import ./picture
import ./ship { Dock }
import ./speeches { Speech, creed }
import ./totals { Stage }
import ./words

const last_move_row = 11

fn planks(count: Size) -> Text { count.with_noun("plank", "planks") }

fn section_letters(exhibit: Exhibit, dock: Dock) -> Text {
  hull = exhibit.hull(dock)
  berths = Judge.section.evidence(hull, exhibit.pattern)
  berths.filter_map(berth => hull[berth]?.name()).sorted().join("")
}

fn reason_for(exhibit: Exhibit, judge: Judge, winner: Dock) -> Text {
  scores = exhibit.scores(judge)
  (most, fewer) = (scores.of_dock(winner), scores.of_dock(winner.other()))
  match judge {
    :timber => "This one has {planks(most)} from the day she was launched. The other has {fewer}."
    :section => {
      letters = section_letters(exhibit, winner)
      "Wherever it lies, this one's best section has {planks(most)} ({letters}). The other's has {fewer}."
    }
    :pattern => "This one has the original paint on {planks(most)}. The other has it on {fewer}."
  }
}

fn reason_to_abstain(judge: Judge, score: Size) -> Text {
  match judge {
    :timber => "Each has {planks(score)} from the day she was launched, so I can't tell them apart."
    :section => "The best section in each has {planks(score)}, so neither has the better claim."
    :pattern => "Each has the original paint on {planks(score)}, so they're equally like her."
  }
}

fn speech(exhibit: Exhibit, judge: Judge) -> Speech {
  winner = exhibit.vote(judge) else {
    reason = reason_to_abstain(judge, exhibit.scores(judge).repair)
    return Speech { finding: "I abstain.", reason: "{creed(judge)} {reason}" }
  }

  Speech {
    finding: "{words.ship_title(winner)} is the real one.",
    reason: "{creed(judge)} {reason_for(exhibit, judge, winner)}",
  }
}

// How a contest ended. The judges go by their own tests even after the player gives up, so the
// winner may then have fewer votes. `given_up_in` is the round.
data Ending { winner: Dock?, votes: Tally, given_up_in: Int? = none }

fn Ending.new(bout: Bout) -> Ending {
  given_up_in = if bout.has_given_up { bout.game.round() } else { none }
  Ending { winner: bout.winner(), votes: bout.game.exhibit().votes(), given_up_in }
}

// A leg's votes are always named as the leg's, so that they can't be taken for the match's.
fn Ending.lines(self, player: Dock, stage: Stage) -> List<Text> {
  (count, is_leg) = (words.vote_count(@votes), stage is not :single)
  winner = @winner else {
    what = if is_leg { "This leg is" } else { "It's" }
    return ["{what} a draw, {count}. The harbor will argue about it for years."]
  }

  who = if winner == player { "You win" } else { "Your rival wins" }
  old_name = "The old name goes to {words.ship_title(winner)}."
  round = @given_up_in else {
    what = if is_leg { " this leg" } else { "" }
    return ["{who}{what}, {count}. {old_name}"]
  }

  (in_contest, in_leg) = match @votes.leader() {
    none => ("despite a {count} tie", "tied, {count}")
    some(leader) if leader == player => ("despite {count} for you", "{count} for you")
    some(_) => (count, "{count} for your rival")
  }

  gave_up = "You gave up in round {round}"
  if not is_leg { return ["{gave_up}. {who}, {in_contest}.", old_name] }
  ["{gave_up}, with this leg's votes {in_leg}.", "{who} the match. {old_name}"]
}

// While a judge speaks, the planks that they don't count are grayed out.
fn vessel(exhibit: Exhibit, dock: Dock, hearing: Hearing, winner: Dock?) -> Frame {
  hull = exhibit.hull(dock)
  var frame = picture.ship_picture(hull, exhibit.pattern)
  if hearing is :speaking(judge) {
    counted = judge.evidence(hull, exhibit.pattern)
    for berth, held in hull {
      if held is some(plank) and not counted.has(berth) {
        picture.mark_ignored(edit frame, berth, plank)
      }
    }
  } else if winner == dock {
    picture.hoist_pennant(edit frame)
  }

  frame
}

pub fn screen(bout: Bout) -> Frame {
  exhibit = bout.game.exhibit()
  ending = if bout.hearing is :announced { Ending(bout) } else { none }
  var frame = layout.new_screen("{words.leg_prefix(bout.stage)}The hearing")

  for dock in Dock.all {
    docks.draw(edit frame, bout, dock, vessel(exhibit, dock, bout.hearing, ending?.winner))
  }

  if bout.rivals_last_turn() is some(turn) {
    frame.put_row(1, last_move_row, [docks.news(turn, bout.player)])
  }

  lines = ending?.lines(bout.player, bout.stage) else []
  speeches.draw(edit frame, bout.hearing, lines, bout.sequel(), judge => speech(exhibit, judge))
  frame
}
