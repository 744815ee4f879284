import random
import ./helpers { MidContest, exhibit_of, first_leg_counts, play_until }
import ./reader { Screen, Speaker, berth_text, figures_in, name_of }
import ./section

test "each judge names their ship, and gives their own figures" {
  exhibit = exhibit_of("A+C++/+++++/++**O", "...../..DE./KL.J.")
  timber = speech(exhibit, :timber)
  expect timber.finding == "the rebuilt ship is the real one."
  expect timber.reason.ends_with("has 5 planks from the day she was launched. The other has 3.")

  section = speech(exhibit, :section)
  expect section.finding == "the rebuilt ship is the real one."
  expect section.reason.ends_with("best section has 3 planks (DEJ). The other's has 1.")

  pattern = speech(exhibit, :pattern)
  expect pattern.finding == "the repaired ship is the real one."
  expect pattern.reason.ends_with("paint on 13 planks. The other has it on 5.")
}

test "a judge who abstains says why" {
  said = speech(exhibit_of("A..../...../.....", "...../...../....B"), each(Judge.all))
  expect said.finding == "I abstain." and said.reason.contains(" 1 plank")
}

test "the longest speeches fit their rows" {
  whole = "ABCDE/FGHIJ/KLMNO"
  exhibit = exhibit_of(whole, each(whole, "ABCDE/FGHIJ/KLMN."))
  reason = speech(exhibit, each(Judge.all)).reason
  expect tui.wrap([tui.Run { text: reason }], layout.width - 4).size < speeches.rows_each
}

const level = Ending { winner: none, votes: Tally { repair: 1, rebuild: 1 } }

test "the result is told from the player's side" {
  won = Ending { winner: Dock.rebuild, votes: Tally { repair: 1, rebuild: 2 } }
  expect won.lines(:rebuild, :single) == ["You win, 2 to 1. The old name goes to the rebuilt ship."]
  expect won.lines(:repair, :single)[0].starts_with("Your rival wins, 2 to 1.")
  expect level.lines(:repair, :single)[0].starts_with("It's a draw, 1 to 1.")
}

test "a leg's result can't be taken for the match's, and it fits" {
  ending = Ending { winner: Dock.repair, votes: Tally { repair: 2, rebuild: 1 } }
  (won, drawn) = (ending.lines(:rebuild, :first_leg)[0], level.lines(:rebuild, :first_leg)[0])
  expect won == "Your rival wins this leg, 2 to 1. The old name goes to the repaired ship."
  expect drawn.starts_with("This leg is a draw, 1 to 1.")
  expect max(won.size, drawn.size) <= layout.width - 4
}

test "after I give up, the result says whom the votes were for, and it fits" {
  (repair, rebuild, how) =
    each((1, 2, "2 to 1"), (3, 0, "despite 3 to 0 for you"), (1, 1, "despite a 1 to 1 tie"))

  ending = Ending { winner: Dock.rebuild, votes: Tally { repair, rebuild }, given_up_in: 14 }
  text = ending.lines(:repair, :single)[0]
  expect text == "You gave up in round 14. Your rival wins, {how}."
  expect text.size <= layout.width - 4
}

test "after I give up a leg, the result says whom that leg's votes were for, and it fits" {
  (repair, rebuild, how) =
    each((1, 2, "2 to 1 for your rival"), (3, 0, "3 to 0 for you"), (1, 1, "tied, 1 to 1"))

  ending = Ending { winner: Dock.rebuild, votes: Tally { repair, rebuild }, given_up_in: 14 }
  text = ending.lines(:repair, :first_leg)[0]
  expect text == "You gave up in round 14, with this leg's votes {how}."
  expect text.size <= layout.width - 4
}

test "a judge's uncounted planks are grayed out, and the winner gets a pennant" {
  exhibit = exhibit_of("AB.D./...../.....", "...../...../.....")
  grayed = vessel(exhibit, :repair, :speaking(:section), Dock.repair)
  expect grayed.text().contains("##A##═##B##  #c#    D  ")
  expect vessel(exhibit, :repair, :announced, Dock.repair).text().contains("REAL")
  expect not vessel(exhibit, :rebuild, :announced, Dock.repair).text().contains("REAL")
}

// Both docks are run by apprentices, so that the judges vote both ways.
fn bout_after(turns: Size, seed: u64, player: Dock, stage: Stage = :single) -> Bout {
  var bout = Bout.new(seed, player, :apprentice, stage), rng = random.stream(seed, 2)
  play_until(edit bout, turns, edit rng, :as_apprentice)
  bout
}

fn counts_of(bout: Bout, judge: Judge) -> (Size, Size) {
  pattern = bout.game.pattern
  (judge.score(bout.game.hull(:repair), pattern), judge.score(bout.game.hull(:rebuild), pattern))
}

// Returns the name of the ship whose count is higher.
fn ship_ahead(counts: (Size, Size)) -> Str? {
  if counts.0 == counts.1 { return none }
  if counts.0 > counts.1 { "the repaired ship" } else { "the rebuilt ship" }
}

fn expect_speech(shown: Screen, bout: Bout, speaker: Speaker) {
  said = shown.speech(speaker)
  counts = counts_of(bout, speaker.judge())
  finding = ship_ahead(counts).map(ship => "{ship} is the real one.") else "I abstain."
  expect said.finding == finding

  (most, fewer) = (max(counts.0, counts.1), min(counts.0, counts.1))
  expect figures_in(said.reason) == if most == fewer { [most] } else { [most, fewer] }

  if speaker is :tenon and most > fewer {
    hull = bout.game.hull(if counts.0 > counts.1 { :repair } else { :rebuild })
    letters = section.largest(hull).filter_map(berth => hull[berth].map(plank => name_of(plank)))
    expect said.reason.contains("({letters.sorted().join("")})")
  }
}

// While a judge speaks, a plank that they don't count shows only its name.
fn expect_ships(shown: Screen, bout: Bout, judge: Judge?) {
  pattern = bout.game.pattern
  for dock in Dock.all {
    (half, hull) = (shown.under(dock), bout.game.hull(dock))
    expect half.lines[0].trim().ends_with(if dock == bout.player { "(you)" } else { "(rival)" })
    half.expect_joints(hull)
    for berth, text in half.berths() {
      is_ignored = judge is some(speaking) and not speaking.evidence(hull, pattern).has(berth)
      if is_ignored and hull[berth] is some(plank) {
        expect text.trim() == name_of(plank)
      } else {
        expect text == berth_text(hull, pattern, berth, is_rotten: false)
      }
    }
  }
}

// Returns how the result begins, so that the caller can tell which results it has seen.
fn expect_result(shown: Screen, bout: Bout) -> Text {
  counts = Judge.all.map(judge => counts_of(bout, judge))
  (repair, rebuild) = (counts.count(pair => pair.0 > pair.1), counts.count(pair => pair.1 > pair.0))
  expect shown.under(:repair).lines[1].contains("THE REAL SHIP") == (repair > rebuild)
  expect shown.under(:rebuild).lines[1].contains("THE REAL SHIP") == (rebuild > repair)

  line = shown.lines[22].trim()
  if ship_ahead((repair, rebuild)) is some(ship) {
    who = if (repair > rebuild) == (bout.player is :repair) { "You win" } else { "Your rival wins" }
    expect line
      == "{who}, {max(repair, rebuild)} to {min(repair, rebuild)}. The old name goes to {ship}."
  } else {
    expect line.starts_with("It's a draw, {repair} to {rebuild}.")
  }

  line.cut(',').0
}

test "the hearing shows each ship in its dock, and each judge deciding by their own test" {
  set_time_limit(120s)
  player = each(Dock.all)
  var findings = Set<(Speaker, Int)>(), results = Set<Text>()
  for seed in 0..40 {
    var bout = bout_after(28, u64(seed), player)
    for now, speaker in Speaker.all {
      shown = Screen(screen(bout))
      expect_ships(shown, bout, speaker.judge())
      for earlier in Speaker.all[..now + 1] { expect_speech(shown, bout, earlier) }

      // The later speeches and the result aren't given away.
      expect shown.lines[speeches.top_row + speeches.rows_each * (now + 1)..23].all(
        line => line.is_blank()
      )
      expect not shown.lines[2].contains("THE REAL SHIP")

      (repair, rebuild) = counts_of(bout, speaker.judge())
      findings.add((speaker, (repair - rebuild).sign()))
      bout.hear_next()
    }

    shown = Screen(screen(bout))
    expect_ships(shown, bout, none)
    for speaker in Speaker.all { expect_speech(shown, bout, speaker) }
    results.add(expect_result(shown, bout))
  }

  // Each judge has voted both ways and abstained, and there's been a win, a loss and a draw.
  expect findings.size == 9 and results.size == 3
}

// Returns 1, 0 or -1 as I had more votes than the rival, as many or fewer.
fn expect_forfeit(shown: Screen, bout: Bout, round: Int) -> Int {
  leads = Judge.all.map(judge => {
    (repair, rebuild) = counts_of(bout, judge)
    if bout.player is :repair { repair - rebuild } else { rebuild - repair }
  })

  (mine, rivals) = (leads.count(lead => lead > 0), leads.count(lead => lead < 0))
  (votes, legs_votes) = match (mine - rivals).sign() {
    1 => ("despite {mine} to {rivals} for you", "{mine} to {rivals} for you")
    -1 => ("{rivals} to {mine}", "{rivals} to {mine} for your rival")
    else => ("despite a {mine} to {rivals} tie", "tied, {mine} to {rivals}")
  }

  rivals_ship = if bout.player is :repair { "rebuilt" } else { "repaired" }
  old_name = "The old name goes to the {rivals_ship} ship."
  (first, second) = (shown.lines[21].trim(), shown.lines[22].trim())
  if bout.stage is :single {
    expect first == "You gave up in round {round}. Your rival wins, {votes}." and second == old_name
  } else {
    expect first == "You gave up in round {round}, with this leg's votes {legs_votes}."
    expect second == "Your rival wins the match. {old_name}"
  }

  next = if bout.stage is :single { "new contest" } else { "title screen" }
  expect shown.lines[23].trim() == "n {next}  q quit"
  for dock in Dock.all {
    expect shown.under(dock).lines[1].contains("THE REAL SHIP") == (dock != bout.player)
  }

  (mine - rivals).sign()
}

test "whenever I give up, each judge still goes by their own test, and the rival wins" {
  set_time_limit(120s)
  (player, stage) = (each(Dock.all), each(Stage.single, :first_leg, :second_leg(first_leg_counts)))
  var standings = Set<Int>()
  for seed in 0..12 {
    for turn in 0..28 {
      var bout = bout_after(turn, u64(seed), player, stage)
      bout.give_up()
      for speaker in Speaker.all {
        shown = Screen(screen(bout))
        expect_ships(shown, bout, speaker.judge())
        expect_speech(shown, bout, speaker)
        expect shown.lines[21..23].all(line => line.is_blank())
        expect not shown.lines[2].contains("THE REAL SHIP")
        bout.hear_next()
      }

      shown = Screen(screen(bout))
      expect_ships(shown, bout, none)
      for speaker in Speaker.all { expect_speech(shown, bout, speaker) }
      standings.add(expect_forfeit(shown, bout, round: turn / 2 + 1))
    }
  }

  // I've given up while ahead, level and behind.
  expect standings.keys().sorted() == [-1, 0, 1]
}

// Expects the screen to have this line about a move and these corners, and no others.
fn expect_move(shown: Screen, line: Text?, dock: Dock, berth: ship.Berth?) {
  verbs = ["fitted", "replaced", "salvaged"]
  lines = shown.lines.filter(text => verbs.any(verb => text.contains(verb)))
  expect lines.size <= 1 and lines.first().map(text => "{text.trim()}") == line
  shown.expect_mark(dock, berth)
}

test "however a contest ends, its hearing shows the last move just if the rival ended it" {
  set_time_limit(120s)
  (player, stage) = (each(Dock.all), each(Stage.single, :first_leg, :second_leg(first_leg_counts)))
  (turns, rivals_dock) = (each(0, 1, 2, 26, 27, 28), player.other())
  for seed in 0..12 {
    var bout = bout_after(turns, u64(seed), player, stage), line: Text? = none
    var berth: ship.Berth? = none
    if turns < 28 {
      bout.give_up()
    } else if player is :repair {
      // The berth is the one that changed.
      before = bout_after(27, u64(seed), player, stage).game.hull(rivals_dock)
      for at, held in bout.game.hull(rivals_dock) {
        if held != before[at] { berth = at }
      }

      place = berth.map(at => " at berth {"abcdefghijklmno"[at..at + 1]}") else ""
      line = "Your rival {words.deed_text(bout.history[27].deed, is_done: true)}{place}."
    }

    // Nothing else is hidden.
    for heard in 0..4 {
      shown = Screen(screen(bout))
      expect_move(shown, line, rivals_dock, berth)
      expect_ships(shown, bout, Judge.all.get(heard))
      for speaker in Speaker.all.first_items(heard + 1) { expect_speech(shown, bout, speaker) }
      bout.hear_next()
    }
  }
}

test "if the rival's last move is a salvage, the hearing has its line and no mark" {
  bout = bout_after(28, 249, :repair)
  deed = words.deed_text(bout.history[27].deed, is_done: true)
  expect deed.starts_with("salvaged")
  expect_move(Screen(screen(bout)), "Your rival {deed}.", :rebuild, none)
}

test "however a leg ends, the line that gives its votes says that they're the leg's" (
  seed: u64,
  player: Dock,
  stage: Stage,
  given_up_at: MidContest?,
) {
  var bout = bout_after(given_up_at else 28, seed, player, stage)
  if given_up_at is not none { bout.give_up() }
  for _ in Judge.all { bout.hear_next() }

  votes = words.vote_count(bout.game.exhibit().votes())
  [line] = Screen(screen(bout)).lines.filter(text => text.contains(votes)) else {
    panic("one line gives the votes")
  }

  expect line.lower_ascii().contains("this leg") == (stage is not :single)
  expect not line.contains("match")
}
