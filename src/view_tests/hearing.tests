// The hearing at the end of a contest.
import ../reader { Screen }
import ../ship { Dock }
import ./player { Player, player_at }

test "after the last turn the judges speak one by one, and then the result is announced" {
  var player = player_at(each(Dock.all))
  var screen = player.finish()
  for name in ["Dame Oakum", "Bosun Tenon", "Dr. Plumb"] {
    expect screen.contains(name) and not screen.contains("wins")
    screen = player.press("\r")
  }

  expect screen.count("is the real one.") == 3 and screen.contains("Your rival wins")
  expect player.press("\r") == screen
}

test "if the votes are level it's a draw, and neither ship has the pennant" {
  var player = Player(seed: 5)
  _ = player.press("\t\t2")

  // Each move is s to salvage, or else a plank and then its berth.
  for move in "s Mm s Ee Jj 7f 8d s Ff s Aa s Bb Gg".words() {
    _ = player.wait()
    if move == "s" {
      expect player.press("s").contains("You salvaged")
    } else {
      player.pick(move[..1])
      _ = player.lay_at(move[1..])
    }
  }

  result = player.press("\r\r\r").words().list().join(" ")
  expect result.contains("Dame Oakum: the rebuilt ship is the real one.")
  expect result.contains("has 7 planks from the day she was launched. The other has 6.")
  expect result.contains("Bosun Tenon: I abstain.") and result.contains("in each has 4 planks")
  expect result.contains("Dr. Plumb: the repaired ship is the real one.")
  expect result.contains("paint on 13 planks. The other has it on 8.")
  expect result.contains("It's a draw, 1 to 1. The harbor will argue about it for years.")
  expect not player.has_pennant(:repair) and not player.has_pennant(:rebuild)
}

test "the Enter that makes the last move doesn't skip the first judge" {
  var player = player_at(:rebuild)
  player.finish_by_enter()
  expect player.look().contains("Dame Oakum: ") and not player.look().contains("Bosun Tenon")
}

test "n starts a contest with another ship, but only after the result" {
  var player = Player(seed: 1)
  _ = player.press("\t\t1n")
  first = player.bout().game.pattern
  _ = player.finish()
  expect player.press("n").contains("The hearing")
  expect player.press("\r\r\rn1").contains("Round 1 of 14") and player.bout().game.pattern != first
}

test "the rival's last move has its line and its mark, all through the hearing" {
  var player = Player(seed: 5)
  _ = player.press("1")
  var screen = player.lay_at("gjeaikhbldmmmm")
  expect screen.contains("Dame Oakum: ") and not screen.contains("Bosun Tenon")
  for _ in 0..4 {
    expect screen.contains("Your rival fitted original blue L at berth l.")
    half = Screen(player.frame()).under(:rebuild)
    expect half.near(11, -1, -1, 1) == "◤" and half.near(11, 5, 1, 1) == "◢"
    screen = player.press("\r")
  }

  expect player.has_pennant(:rebuild) and screen.contains("Your rival wins, 3 to 0.")
}

test "a hearing shows no move after I give up or move last, and nor does the final hearing" {
  var player = Player(seed: 5)
  match each("give up", "move last", "match") {
    "give up" => {
      _ = player.press("1\r")
      expect player.wait().contains("◤")
      _ = player.press("gy")
    }
    "move last" => {
      _ = player.press("2")
      player.finish_by_enter()
    }
    else => {
      _ = player.press("\t\tm2")
      for _ in 0..2 {
        _ = player.play_leg(0)
        _ = player.press("n")
      }
    }
  }

  for _ in 0..4 {
    screen = player.look()
    expect screen.contains("hearing") and not screen.contains("◤")
    expect ["fitted", "replaced", "salvaged"].all(verb => not screen.contains(verb))
    _ = player.press("\r")
  }
}
