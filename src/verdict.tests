import ./helpers { all_red, hull_of }

fn exhibit_of(repaired: Str, rebuilt: Str) -> Exhibit {
  Exhibit { pattern: all_red, repaired: hull_of(repaired), rebuilt: hull_of(rebuilt) }
}

test "each judge names their ship, and gives their own figures" {
  exhibit = exhibit_of("A+C++/+++++/++**O", "...../..DE./KL.J.")
  timber = speech(exhibit, :timber)
  expect timber.finding == "the rebuilt ship is the real one."
  expect timber.reason.ends_with("has 5 planks from the day she was launched. The other has 3.")

  section = speech(exhibit, :section)
  expect section.finding == "the rebuilt ship is the real one."
  expect section.reason.ends_with("best section has 3 planks (DEJ). The other's has 1.")

  pattern = speech(exhibit, :pattern)
  expect pattern.finding == "the repaired ship is the real one."
  expect pattern.reason.ends_with("paint on 13 planks. The other has it on 5.")
}

test "a judge who abstains says why" {
  said = speech(exhibit_of("A..../...../.....", "...../...../....B"), each(Judge.all))
  expect said.finding == "I abstain." and said.reason.contains(" 1 plank")
}

test "the longest speeches fit their rows" {
  whole = "ABCDE/FGHIJ/KLMNO"
  exhibit = exhibit_of(whole, each(whole, "ABCDE/FGHIJ/KLMN."))
  reason = speech(exhibit, each(Judge.all)).reason
  expect tui.wrap([Run { text: reason }], yard.width - 4).size < speech_rows
}

test "the result is told from the player's side" {
  votes = Tally { repair: 1, rebuild: 2 }
  expect result_text(votes, :rebuild) == "You win, 2 to 1. The old name goes to the rebuilt ship."
  expect result_text(votes, :repair).starts_with("Your rival wins, 2 to 1.")
  expect result_text(Tally { repair: 1, rebuild: 1 }, :repair).starts_with("It's a draw, 1 to 1.")
}

test "a judge's uncounted planks are grayed out, and the winner gets a pennant" {
  exhibit = exhibit_of("AB.D./...../.....", "...../...../.....")
  expect vessel(exhibit, :repair, :speaking(:section)).text().contains("##A##═##B##  #c#    D  ")
  expect vessel(exhibit, :repair, :announced).text().contains("REAL")
  expect not vessel(exhibit, :rebuild, :announced).text().contains("REAL")
}
