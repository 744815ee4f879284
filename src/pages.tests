import ./game { Refusal }

// The rules page, with its lines run together.
fn rules_text() -> Text { rules().text().words().list().join(" ") }

// rot.stet tests a contest in which only two do.
test "the page allows for fewer than three rotten planks to show" {
  expect rules_text().contains("and up to 3 show at once")
}

// A new reason to refuse a move doesn't compile until it has a row here.
table warning_of(refusal: Refusal) -> Str {
  :game_over        => "Each dock has 14 turns"
  :empty_heap       => "Haul the whole heap"
  :out_of_reach     => "a plank from your rack"
  :must_repair      => "must replace 11 rotten planks"
  :needs_new_timber => "any berth that isn't rotten"
}

test "the page gives the rule behind every refusal" {
  expect rules_text().contains(warning_of(each(Refusal.all)))
}

test "the page explains the mark on the rival's plank" {
  expect rules_text().contains("◤ ◥ ◣ ◢ Corners mark the plank your rival just laid")
}
