import ./game { Refusal }

// The rules page, with its lines run together.
fn rules_text() -> Text { rules().text().words().list().join(" ") }

// game.tests has the refusal, and rot.stet has a contest in which only two rotten planks show.
test "the rules don't offer a rotten berth to a plank from the rack, or promise three that rot" {
  expect not rules_text().contains(each("from your rack in any berth,", "and 3 show at a time"))
}

// A new reason to refuse a move doesn't compile until it has a row here.
table warning_of(refusal: Refusal) -> Str {
  :game_over        => "Each dock has 14 turns"
  :empty_heap       => "Haul the whole heap"
  :out_of_reach     => "a plank from your rack"
  :must_repair      => "must replace 11 rotten planks"
  :needs_new_timber => "any berth that isn't rotten"
}

test "the page gives the rule behind every refusal" {
  expect rules_text().contains(warning_of(each(Refusal.all)))
}
