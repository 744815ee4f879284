import ./helpers { all_red }
import ./reader { Screen, Speaker, figures_in }
import ./totals { Count, Scorecard }

// One shipwright's counts, judge by judge.
data Ships { first: [Count; 3], second: [Count; 3] }

fn Ships.figures(self, speaker: Speaker) -> List<Int> {
  (first, second) = (@first[Int(speaker)], @second[Int(speaker)])
  [first, second, first + second]
}

fn finale_of(mine: Ships, rivals: Ships, my_first_dock: Dock) -> Finale {
  (repairs_first, rebuilds_first) = if my_first_dock is :repair {
    (mine, rivals)
  } else {
    (rivals, mine)
  }

  first = Scorecard { repaired: repairs_first.first, rebuilt: rebuilds_first.first }
  second = Scorecard { repaired: rebuilds_first.second, rebuilt: repairs_first.second }
  Finale { totals: Totals { first, second }, player: my_first_dock.other(), pattern: all_red }
}

// Returns 1 if the judge should vote for me, -1 if for the rival, and 0 if they should abstain.
fn expect_speech(shown: Screen, speaker: Speaker, mine: Ships, rivals: Ships) -> Int {
  said = shown.speech(speaker, is_final: true)
  (about_me, about_rival) = said.reason.cut_text("Your rival")
  expect figures_in(about_me) == mine.figures(speaker)
  expect about_rival is some(rest) and figures_in(rest) == rivals.figures(speaker)
  expect said.reason.ends_with(".")

  vote = (mine.figures(speaker)[2] - rivals.figures(speaker)[2]).sign()
  findings = ["I vote for your rival.", "The totals are level, so I abstain.", "I vote for you."]
  expect said.finding == findings[vote + 1]
  vote
}

// Hears each judge in turn, and returns the result that's announced.
fn hear(mine: Ships, rivals: Ships, my_first_dock: Dock) -> Text {
  var finale = finale_of(mine, rivals, my_first_dock)
  for now, _ in Speaker.all {
    shown = Screen(screen(finale))
    for earlier in Speaker.all[..now + 1] { _ = expect_speech(shown, earlier, mine, rivals) }

    // The later speeches and the result aren't given away.
    (_, row) = shown.find("{Speaker.all[now].title}: ")
    expect shown.lines[row + 3..23].all(line => line.is_blank())
    finale.hearing = finale.hearing.next()
  }

  shown = Screen(screen(finale))
  votes = Speaker.all.map(speaker => expect_speech(shown, speaker, mine, rivals))
  (won, lost) = (votes.count(vote => vote > 0), votes.count(vote => vote < 0))
  result = shown.lines[22].trim()
  expect result == match (won - lost).sign() {
    1 => "You win the match, {won} to {lost}."
    -1 => "Your rival wins the match, {lost} to {won}."
    else => "The match is drawn, {won} to {lost}."
  }

  result
}

test "each judge gives their own four counts and two totals" (
  mine: Ships,
  rivals: Ships,
  dock: Dock,
) {
  expect hear(mine, rivals, dock).contains("match")
}

test "a match is won, drawn or lost by the votes" {
  dock = each(Dock.all)
  mine = Ships { first: [6, 3, 10], second: [7, 4, 9] }
  rivals = Ships { first: [7, 6, 8], second: [5, 3, 10] }
  expect hear(mine, rivals, dock) == "You win the match, 2 to 1."
  expect hear(rivals, mine, dock) == "Your rival wins the match, 2 to 1."
  expect hear(Ships { ..mine, second: [7, 5, 9] }, Ships { ..rivals, second: [6, 3, 10] }, dock)
    == "The match is drawn, 1 to 1."
}

test "the longest speeches fit, and so do the shortest" {
  count: Count = each(0, 1, 15)
  ships = Ships { first: [count; 3], second: [count; 3] }
  expect hear(ships, ships, :repair) == "The match is drawn, 0 to 0."
}

test "the hearing says which ships were mine" {
  ships = Ships { first: [1; 3], second: [1; 3] }
  expect screen(finale_of(ships, ships, :repair))
    .text()
    .contains("You built the repaired ship in leg 1, and the rebuilt ship in leg 2.")
}
