// A match's final hearing and its screen, where each judge adds up their counts and votes.
import extra/tui { Frame }
import ./bout { Bout }
import ./hearing { Hearing, Sequel }
import ./judges { Judge, Tally }
import ./layout
import ./picture
import ./ship { Dock, Pattern }
import ./speeches { Speech, creed }
import ./totals { Totals }
import ./words

// `player` is the dock that the player ran in the second leg.
pub data Finale {
  totals: Totals,
  player: Dock,
  pattern: Pattern,
  hearing: Hearing = :speaking(:timber),
}

pub fn Finale.new(second_leg: Bout) -> Finale {
  require second_leg.stage is :second_leg(_) and second_leg.game.is_over()
  claim result.totals == second_leg.totals() and result.player == second_leg.player

  totals = second_leg.totals() else panic("a second leg has totals")
  Finale { totals, player: second_leg.player, pattern: second_leg.game.pattern }
}

pub fn Finale.sequel(self) -> Sequel { :title_screen }

// One shipwright's two counts and their total, as each judge would put it.
fn sum_text(totals: Totals, judge: Judge, shipwright: Dock) -> Text {
  (first, second) = totals.counts(judge, shipwright)
  total = totals.total(judge, shipwright)
  match judge {
    :timber => "{first} and then {second}, making {total}"
    :section => "{first} and then {second}, so that's {total}"
    :pattern => "{first} and then {second}, a sum of {total}"
  }
}

fn reason(totals: Totals, judge: Judge, player: Dock) -> Text {
  (mine, rivals) = (sum_text(totals, judge, player), sum_text(totals, judge, player.other()))
  match judge {
    :timber => "Of her own planks you had {mine}. Your rival had {rivals}."
    :section => "Your best sections ran to {mine}. Your rival's ran to {rivals}."
    :pattern => "Your paint scored {mine}. Your rival's scored {rivals}."
  }
}

fn speech(totals: Totals, judge: Judge, player: Dock) -> Speech {
  finding = match totals.vote(judge) {
    none => "The totals are level, so I abstain."
    some(winner) => if winner == player { "I vote for you." } else { "I vote for your rival." }
  }

  Speech { finding, reason: "{creed(judge)} {reason(totals, judge, player)}" }
}

fn result_text(votes: Tally, player: Dock) -> Text {
  winner = votes.leader() else return "The match is drawn, {words.vote_count(votes)}."
  who = if winner == player { "You win" } else { "Your rival wins" }
  "{who} the match, {words.vote_count(votes)}."
}

pub fn screen(finale: Finale) -> Frame {
  var frame = layout.new_screen("The final hearing")
  frame.put_frame(21, 1, picture.ship_picture(ship.original_hull(finale.pattern), finale.pattern))
  (first, second) = (words.ship_title(finale.player.other()), words.ship_title(finale.player))
  frame.put(6, 10, "You built {first} in leg 1, and {second} in leg 2.", layout.muted)

  lines: List<Text> = [result_text(finale.totals.votes(), finale.player)]
  speeches.draw(edit frame, finale.hearing, lines, finale.sequel(), judge => {
    speech(finale.totals, judge, finale.player)
  })

  frame
}
