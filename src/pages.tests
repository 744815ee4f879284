// The rules page, with its lines run together.
fn rules_text() -> Text { rules().text().words().list().join(" ") }

// game.tests has the refusal, and rot.stet has a contest in which only two rotten planks show.
test "the rules don't offer a rotten berth to a plank from the rack, or promise three that rot" {
  expect not rules_text().contains(each("from your rack in any berth,", "and 3 show at a time"))
}
