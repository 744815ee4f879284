import ./game { Refusal }

// A page of the rules, with its lines run together.
fn rules_text(page: RulesPage = :contests) -> Text { rules(page).text().words().list().join(" ") }

// rot.stet tests a contest in which only two do.
test "the page allows for fewer than three rotten planks to show" {
  expect rules_text().contains("and up to 3 show at once")
}

// A new reason to refuse a move doesn't compile until it has a row here.
table warning_of(refusal: Refusal) -> Str {
  :game_over        => "Each dock has 14 turns"
  :empty_heap       => "Haul the whole heap"
  :out_of_reach     => "a plank from your rack"
  :must_repair      => "must replace 11 rotten planks"
  :needs_new_timber => "any berth that isn't rotten"
}

test "the page gives the rule behind every refusal" {
  expect rules_text().contains(warning_of(each(Refusal.all)))
}

test "the page explains the mark on the rival's plank" {
  expect rules_text().contains("◤ ◥ ◣ ◢ Corners mark the plank your rival just laid")
}

test "the second page explains how a match is played and decided" {
  expect rules_text(:matches).contains(
    each(
      "You swap docks for the second",
      "Only the counts carry over",
      "their count for your first ship plus their count for your second",
      "votes for the higher total, or abstains",
      "Who won a leg counts for nothing",
      "q asks first",
    )
  )
}

test "both pages explain g" {
  expect rules_text()
    .contains("Giving up g asks first. The judges still speak, but your rival wins")
  expect rules_text(:matches).contains("In either leg, g gives up the whole match")
}
