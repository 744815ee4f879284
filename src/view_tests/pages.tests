// The title screen and the rules.
import ../rival { Skill }
import ./player { Player, player_at }

test "the title screen chooses the dock and the rival" {
  var player = Player(seed: 1)
  expect player.look().contains("[journeyman]") and player.press("\t").contains("[master]")
  expect player.press("\t").contains("[apprentice]")
  (key, title) = each(("1", "REPAIR DOCK (you)"), ("2", "REBUILDING DOCK (you)"))
  expect player.press(key).contains(title) and player.bout().skill is :apprentice
}

test "the rival that's shown on the title screen is the one that plays" {
  var player = Player(seed: 1)
  (keys, skill) = each(("1", Skill.journeyman), ("\t1", Skill.master))
  _ = player.press(keys)
  expect player.bout().skill == skill
}

test "m switches between a single contest and a match" {
  var player = Player(seed: 1)
  expect player.look().contains("[single contest] match")
  expect player.press("m").contains("single contest [match]")
  expect player.press("m").contains("[single contest] match")
  expect not player.press("1").contains("leg") and player.bout().stage is :single
  expect not player.press("m").contains("leg") and not player.app.is_match_chosen
}

test "the rules page gives each judge their own test" {
  var player = player_at(:repair)
  rules = player.press("?")
  expect rules.contains("Dame Oakum    counts the original planks")
  expect rules.contains("Bosun Tenon   counts the planks in each hull's largest section")
  expect rules.contains("Dr. Plumb     counts the berths whose paint matches")
}

test "Tab turns to the rules of a match and back, and leaves the contest alone" {
  var player = player_at(:repair)
  before = player.look()
  rules = player.press("?")
  expect rules.contains("Tab rules of a match") and player.press("\t").contains("called legs")
  expect player.press("\t") == rules
  expect player.press("\t\r") == before and player.press("?") == rules
}

test "Escape or Space closes the rules, and leaves the contest just as it was" {
  var player = Player(seed: 5)
  before = player.press("1")
  expect player.press("?").contains("The rules")
  expect player.press(each("\x1b", " ")) == before and player.bout().game.turns_taken == 0
}

test "Enter closes the rules at a hearing, and doesn't bring on the next judge" {
  var player = Player(seed: 5)
  before = player.press("1gy\r")
  expect before.contains("Bosun Tenon: ") and not before.contains("Dr. Plumb: ")
  expect player.press("?").contains("The rules") and player.press("\r") == before
}
