// A match, from its first leg to its final hearing.
import random
import ../reader { Screen }
import ../ship { Dock }
import ../totals { Scorecard }
import ./player { Player, match_at, quit_question, rival_pause, thinking }

// Each judge's row in the yard: both counts for this leg, and then my total and the rival's.
fn Player.figures(edit self) -> List<Text> {
  shown = Screen(@frame())
  (_, top) = shown.find("THE JUDGES")
  List.filled_by(
    3,
    row => shown.at(21, top + 1 + row, 38).replace("*", "").words().list().join(" "),
  )
}

// Hears all that the judges have to say about the match, and runs the lines together.
fn Player.final_words(edit self) -> Text { @press("n\r\r\r").words().list().join(" ") }

test "after the first leg's result, only n goes on, to the same ship from the other dock" {
  var player = match_at(1, :repair)
  opening = Screen(player.frame())
  expect opening.lines[0].contains("First leg · Round 1 of 14")
  expect player.finish().contains("First leg · The hearing")
  expect not player.press("n\r\rn").contains("this leg")
  result = player.press("\r")
  expect result.contains("wins this leg") and result.contains("n second leg")
  expect player.press("\r \r") == result

  second = player.press("n")
  expect second.contains("Second leg · Round 1 of 14") and second.contains("thinking")
  expect second.contains("REBUILDING DOCK (you)") and second.count(" empty") == 3
  for dock in Dock.all {
    expect Screen(player.frame()).under(dock).berths() == opening.under(dock).berths()
  }

  expect Screen(player.frame()).lines[12] == opening.lines[12]
  expect player.bout().skill is :apprentice
}

test "the second leg has its own hearing, and then the judges give their totals one by one" {
  var player = match_at(1, each(Dock.all))
  _ = player.finish()
  _ = player.press("\r\r\rn")
  expect player.finish().contains("Second leg · The hearing")
  result = player.press("\r\r\r")
  expect result.count("is the real one.") == 3 and result.contains("n final hearing")
  expect player.press("\r \r") == result

  var screen = player.press("n")
  for heard, key in ["\r", " ", "\r"] {
    expect screen.contains("The final hearing") and screen.count("I vote") == heard + 1
    expect not screen.contains("the match") and player.press("n") == screen
    screen = player.press(key)
  }

  expect screen.contains("Your rival wins the match") and player.press("\r ") == screen
  expect player.press("n").contains("[match]")
}

// Close matches are rare, so the seeds in the next three tests were found by a search. Each gives
// the ending in its test's title, and totals.tests works through the same counts.
test "the first leg's counts are carried into the totals, and a leg each is settled by them" {
  var player = match_at(751821, :repair)
  expect player.play_leg(1924).contains("Your rival wins this leg")
  _ = player.press("n")
  expect player.figures() == ["15 0 6 22", "15 0 3 21", "15 0 10 23"]
  expect player.look().contains("Your rival leads, 3 to 0.")

  // The rival has replaced a plank by now, and I aim a new one at a berth of its paint.
  var aiming = copy player
  _ = aiming.wait()
  bout = aiming.bout()
  berth = bout.game.pattern.find(bout.chosen.paint) else panic("a pattern has every paint")
  screen = aiming.press("l".repeat(berth % 5) + "j".repeat(berth / 5))
  expect screen.count("→") == 2 and aiming.figures()[2].contains(" 0 → 1 10 → 11 ")

  expect player.play_leg(0).contains("You win this leg")
  said = player.final_words()
  expect said.contains("Dame Oakum: I vote for you.") and said.contains("Plumb: I vote for you.")
  expect said.contains("you had 6 and then 7, making 13. Your rival had 7 and then 5, making 12.")
  expect said.contains("3 and then 4, so that's 7. Your rival's ran to 6 and then 3, so that's 9.")
  expect said.contains(
    "10 and then 9, a sum of 19. Your rival's scored 8 and then 10, a sum of 18."
  )
  expect said.contains("You win the match, 2 to 1.")
}

test "a judge with level totals abstains, and the match is drawn" {
  var player = match_at(1308862, :repair)
  _ = player.play_leg(0)
  _ = player.press("n")
  _ = player.play_leg(1646)
  said = player.final_words()
  expect said.contains("Dame Oakum: The totals are level, so I abstain.")
  expect said.count("making 13.") == 2 and said.contains("The match is drawn, 1 to 1.")
}

test "a win and a draw can lose the match, and the next match carries nothing over" {
  var player = match_at(176616, :repair)
  expect player.play_leg(0).contains("You win this leg")
  _ = player.press("n")
  expect player.play_leg(2429).contains("This leg is a draw")
  said = player.final_words()
  expect said.contains("you had 6 and then 7, making 13. Your rival had 8 and then 6, making 14.")
  expect said.contains("4 and then 3, so that's 7. Your rival's ran to 3 and then 3, so that's 6.")
  expect said.contains("a sum of 19. Your rival's scored 10 and then 12, a sum of 22.")
  expect said.contains("Your rival wins the match, 2 to 1.")
  expect player.press("n").contains("[match]")

  screen = player.press("2")
  expect screen.contains("First leg · Round 1 of 14") and not screen.contains("TOTALS")
  _ = player.play_leg(0)
  counts = Scorecard(player.bout().game.exhibit())
  expect player.press("n").contains("Second leg") and player.bout().stage == :second_leg(counts)
}

test "the same seed and moves give the same match, whatever other keys are pressed" {
  set_time_limit(120s)
  var one = Player(seed: 3), other = Player(seed: 3)
  expect one.press("m1") == other.press("mmm?\t\r1q\r")
  for _ in 0..2 {
    expect one.play_leg(0) == other.play_leg(0) and one.bout().history == other.bout().history
    expect one.press("n") == other.press("qnn")
  }
}

test "no keys can break a match" (seed: u64, first_dock: Dock) {
  set_time_limit(120s)
  var player = match_at(seed, first_dock), rng = random.new(seed)
  keys = ["\r", "\r", " ", "\t", "s", "h", "j", "k", "l", "m", "n", "1", "q", "?\t?"]
  while player.app.scene.is_mid_match() {
    screen = player.press(keys[rng.below(keys.size)])
    expect screen.contains("q quit") != screen.contains(quit_question)
    expect not player.session.has_quit()
    if screen.contains(thinking) { _ = player.wait() } else { player.session.advance(rival_pause) }
  }

  expect player.app.scene is :final_hearing(_)
}
