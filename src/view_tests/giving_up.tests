// Giving up a contest or a match, from g to the result.
import random
import ../helpers { finish_at_random }
import ../reader { Screen }
import ./player { Player, after_first_repair, give_up_question, match_at, player_at }

fn Player.expect_g_to_do_nothing(edit self) {
  before = @look()
  expect @press("g") == before and @press("y") == before
}

fn Player.result_lines(edit self) -> List<Text> {
  _ = @press("\r\r\r")
  Screen(@frame()).lines[21..23].map(line => "{line.trim()}")
}

test "g and then y gives up, the judges speak, and n returns to the title" {
  var player = after_first_repair()
  expect player.look().contains("Your rival replaced original green G with new white 1")
  expect player.press("g").contains(give_up_question) and not player.look().contains("match")
  expect player.press("y").contains("The hearing")
  expect Screen(player.frame()).under(:rebuild).berths().all(berth => berth.starts_with(" "))

  result = player.hear_findings("the repaired ship", [(14, 0); 3])
  expect result.contains("You gave up in round 1. Your rival wins, 3 to 0.")
  expect player.has_pennant(:repair) and not player.has_pennant(:rebuild)
  expect player.press("n").contains("[journeyman]") and not player.session.has_quit()
}

test "if I give up while ahead, the judges find for my ship, and the rival still wins" {
  var player = player_at(:repair)
  _ = player.press("gy")
  result = player.hear_findings("the repaired ship", [(15, 0); 3])
  expect result.contains("You gave up in round 1. Your rival wins, despite 3 to 0 for you.")
  expect result.contains("The old name goes to the rebuilt ship.")
  expect player.has_pennant(:rebuild) and not player.has_pennant(:repair)
}

// The seed and moves were found by a search for a late position in which every judge is against me.
test "I give up late against the master, who is still chosen for a contest with a usual result" {
  set_time_limit(120s)
  var player = Player(seed: 1079)
  _ = player.press("\t1")
  planks = [15, 18, 16, 19, 22, 23, 21, 25, 26, 28, 29, 27]
  for turn, berth in [12, 10, 1, 10, 14, 14, 11, 6, 3, 2, 4, 8] {
    if edit player.app.scene is :contest(current) { current.try_move(:lay(planks[turn], berth)) }
    _ = player.wait()
  }

  expect player.look().contains("Round 13 of 14") and player.look().contains(" 2 to replace")
  _ = player.press("gy")
  player.expect_g_to_do_nothing()
  result = player.hear_findings("the rebuilt ship", [(6, 5), (4, 2), (9, 7)])
  expect result.contains("You gave up in round 13. Your rival wins, 3 to 0.")
  expect result.contains("The old name goes to the rebuilt ship.")
  expect player.has_pennant(:rebuild) and not player.has_pennant(:repair)

  expect player.press("n").contains("[master]") and player.press("1").contains("Round 1 of 14")
  usual = player.play_leg(0)
  expect player.bout().game.turns_taken == 28 and player.bout().skill is :master
  expect usual.contains("n new contest") and not usual.contains("gave up")
}

test "g does nothing on the title screen, in the rules or at any hearing" {
  var player = Player(seed: 1)
  for keys in ["\t\t", "?", "?1?", "\t", "?gy", "\r", "\r", "\r", "n"] {
    _ = player.press(keys)
    player.expect_g_to_do_nothing()
  }

  _ = player.press("m1")
  for keys in ["\r\r\rn", "\r\r\rn"] {
    _ = player.finish()
    player.expect_g_to_do_nothing()
    _ = player.press(keys)
  }

  expect player.look().contains("The final hearing")
  player.expect_g_to_do_nothing()
}

test "whatever keys are pressed, only g and y give up, and then no plank moves" (seed: u64) {
  set_time_limit(120s)
  var player = Player(seed), rng = random.new(seed)
  _ = player.press("\t\t")
  keys = ["\r", "\r", "s", "l", "\t", "g", "g", "y", "??", "n", "m", "1", "2"]
  for _ in 0..100 {
    (before, key) = (copy player.app, keys[rng.below(keys.size)])
    _ = player.press(key)
    _ = player.wait()
    :contest(was) = before.scene else continue
    :contest(now) = player.app.scene else continue
    is_agreed = before.question == :give_up and key == "y"
    expect now.has_given_up == (was.has_given_up or is_agreed)
    if now.has_given_up {
      expect now.game.exhibit() == was.game.exhibit() and now.history == was.history
    }
  }
}

test "giving up the first leg gives up the match, and q asks until the result" {
  var player = after_first_repair("m2")
  expect player.look().contains("Your rival replaced original white J with new white 1")
  expect player.press("g").contains("Give up the whole match?")
  expect player.press("y").contains("First leg · The hearing")

  var listening = copy player
  for _ in 0..3 {
    listening.expect_to_be_asked()
    expect listening.press("n").contains("The hearing")
    _ = listening.press("\r")
  }

  _ = listening.press("q")
  expect listening.session.has_quit()

  result = player.hear_findings("the repaired ship", [(14, 0), (14, 0), (15, 0)])
  expect result.contains("You gave up in round 1, with this leg's votes 3 to 0 for your rival.")
  expect result.contains("Your rival wins the match.")
  expect player.press("n").contains("[match]")
  expect player.press("2").contains("First leg · Round 1 of 14")
}

// With this seed, random moves lose the first leg with all three judges.
test "giving up the second leg ends the match with no final hearing" {
  var player = match_at(437, :repair), rng = random.new(0)
  if edit player.app.scene is :contest(current) { finish_at_random(edit current, edit rng) }
  expect player.hear_findings("the rebuilt ship", [(7, 4), (4, 1), (10, 6)]).contains("this leg")

  expect player.press("ng").contains("Give up the whole match?")
  expect player.press("y").contains("Second leg · The hearing")
  player.expect_to_be_asked()
  result = player.hear_findings("the repaired ship", [(15, 0); 3])
  expect result.contains("You gave up in round 1, with this leg's votes 3 to 0 for your rival.")
  expect result.contains("Your rival wins the match.")

  if each(true, false) {
    _ = player.press("q")
    expect player.session.has_quit()
  } else {
    expect player.press("n").contains("[match]") and player.app.scene is :title
  }
}

test "if I give up a match before the rival has moved, the votes are given as the leg's" {
  var player = Player(seed: 5)
  _ = player.press("m2gy")
  expect player.result_lines() == [
    "You gave up in round 1, with this leg's votes 3 to 0 for your rival.",
    "Your rival wins the match. The old name goes to the repaired ship.",
  ]
}

test "if I give up a leg while behind in the match, its votes aren't given as the match's" {
  set_time_limit(120s)
  var player = Player(seed: 5)
  _ = player.press("m2")
  player.finish_by_enter()
  _ = player.press("\r\r\rn")
  expect player.lay_at("gjlheca").contains("Your rival leads, 1 to 0.")
  _ = player.press("gy")
  expect player.result_lines() == [
    "You gave up in round 8, with this leg's votes 3 to 0 for you.",
    "Your rival wins the match. The old name goes to the rebuilt ship.",
  ]
}
