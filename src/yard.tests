import random
import ./helpers { play_until }
import ./reader { Screen, berth_text, mark_of, name_of }
import ./ship { Plank }
import ./totals { Scorecard, Stage }

fn expect_ships(shown: Screen, bout: Bout) {
  for dock in Dock.all {
    half = shown.under(dock)
    hull = bout.game.hull(dock)
    expect half.lines[0].trim().ends_with(if dock == bout.player { "(you)" } else { "(rival)" })
    expect half.berths() == List.filled_by(15, berth => {
      is_rotten = dock is :repair and bout.game.rot.rotten.has(berth)
      berth_text(hull, bout.game.pattern, berth, is_rotten)
    })

    half.expect_joints(hull)
    for berth in 0..15 {
      expect (half.near(berth, -1, -1, 1) == "┏") == (dock == bout.player and berth == bout.cursor)
    }
  }
}

fn chip_of(plank: Plank) -> Text { "{mark_of(plank.paint)}{name_of(plank)}" }

// A row shows all of its planks, or else a stretch of them and how many more there are.
fn expect_row(row: Str, title: Str, planks: [Plank], chosen: Plank) {
  expect row.starts_with(title)
  expect row.count("[") == planks.count(plank => plank == chosen)
  expect row.contains("[{chip_of(chosen)}]") == planks.has(chosen)

  (listed, more) = row.trim_prefix(title).cut('+')
  shown = listed.replace("[", " ").replace("]", " ").words().list().join(" ")
  all = if planks.is_empty() { "empty" } else { planks.map(plank => chip_of(plank)).join(" ") }
  if more is some(count) {
    expect " {all} ".contains(" {shown} ")
    expect count.trim() == "{planks.size - shown.words().count()}"
  } else {
    expect shown == all
  }
}

fn expect_loose_planks(shown: Screen, bout: Bout) {
  chosen = bout.chosen
  for dock in Dock.all {
    expect_row(shown.under(dock).lines[10], "Rack", bout.game.planks_at(:rack(dock)), chosen)
  }

  (mill, row) = shown.find("Mill")
  (heap, _) = shown.find("Heap")
  expect_row(shown.at(mill, row, heap - mill), "Mill", bout.game.planks_at(:mill), chosen)
  expect_row(shown.at(heap, row, width - heap), "Heap", bout.game.planks_at(:heap), chosen)
}

fn expect_original(shown: Screen, bout: Bout) {
  (left, top) = shown.find("THE ORIGINAL")
  for id, paint in bout.game.pattern {
    expect shown.at(left + id % 5 * 4, top + 1 + id / 5, 3)
      == "{chip_of(Plank { id, paint })}{mark_of(paint)}"
  }
}

// Plays a contest at random, and looks at the screen before every turn.
fn watch(seed: u64, player: Dock, stage: Stage, look: fn(Screen, Bout)) {
  var bout = Bout.new(seed, player, :apprentice, stage), rng = random.stream(seed, 2)
  while not bout.game.is_over() {
    look(Screen(screen(bout)), bout)
    play_until(edit bout, bout.game.turns_taken + 1, edit rng)
  }
}

test "every plank is shown where it is, on every turn" (seed: u64, player: Dock, stage: Stage) {
  set_time_limit(120s)
  watch(seed, player, stage, (shown, bout) => {
    expect_ships(shown, bout)
    expect_loose_planks(shown, bout)
    expect_original(shown, bout)
  })
}

test "planks that don't fit on the heap or the rack are counted, and any can be chosen" {
  var bout = Bout.new(0, :rebuild, :apprentice)
  while bout.game.turns_left(:rebuild) > 2 or bout.is_rivals_turn() {
    if bout.is_rivals_turn() { bout.take_rivals_turn() } else { bout.try_move(bout.aimed_move()) }
  }

  expect Screen(screen(bout)).lines[stock_row].contains("+")
  expect_loose_planks(Screen(screen(bout)), bout)

  bout.try_move(:salvage)
  for _ in bout.game.planks_in_reach(:rebuild) {
    shown = Screen(screen(bout))
    expect shown.under(:rebuild).lines[10].contains("+")
    expect_loose_planks(shown, bout)
    bout.choose_next(1)
  }
}

// Each judge's row, as README.md describes them.
table row_heading(judge: Judge, stage: Stage) -> Str {
  :timber  | :second_leg(_) => "Dame Oakum  timber"
  :section | :second_leg(_) => "Bosun Tenon section"
  :pattern | :second_leg(_) => "Dr. Plumb   paint"
  :timber  | _              => "Dame Oakum  most original planks"
  :section | _              => "Bosun Tenon largest joined section"
  :pattern | _              => "Dr. Plumb   most paint that matches"
}

fn score_of(bout: Bout, judge: Judge, dock: Dock) -> Size {
  judge.score(bout.game.hull(dock), bout.game.pattern)
}

test "each score, and its preview, is under the right dock" (
  seed: u64,
  player: Dock,
  stage: Stage,
) {
  set_time_limit(120s)
  watch(seed, player, stage, (shown, bout) => {
    var after = copy bout
    after.try_move(bout.aimed_move())
    for judge in Judge.all {
      (_, row) = shown.find(row_heading(judge, stage))
      for (dock, heading) in [(Dock.repair, "Repair "), (Dock.rebuild, "Rebuilding ")] {
        (now, later) = (score_of(bout, judge, dock), score_of(after, judge, dock))
        star = if now > score_of(bout, judge, dock.other()) { "*" } else { "" }
        change = if later == now { "" } else { "→{later}" }
        expect shown.at(shown.find(heading).0, row, 10).replace(" ", "") == "{star}{now}{change}"
      }
    }
  })
}

// Finds the plank that the rival laid on one of the last two turns, by looking in its hull.
fn berth_filled(bout: Bout, turn: Int) -> Int? {
  match bout.history[turn].deed {
    :replaced(laid, _) | :fitted(laid, _) => bout.game.hull(bout.player.other()).find(laid)
    :salvaged(_) => none
  }
}

test "just the plank that the rival has just laid is marked" (
  seed: u64,
  player: Dock,
  stage: Stage,
) {
  set_time_limit(120s)
  watch(seed, player, stage, (shown, bout) => {
    turn = bout.game.turns_taken
    marked = if bout.is_players_turn() and turn > 0 { berth_filled(bout, turn - 1) } else { none }
    shown.expect_mark(player.other(), marked)
  })
}

test "the round, the repairs left and the last moves are shown" (
  seed: u64,
  player: Dock,
  stage: Stage,
) {
  set_time_limit(120s)
  var turn = 0
  watch(seed, player, stage, (shown, bout) => {
    expect shown.lines[0].contains("Round {turn / 2 + 1} of 14")

    owed = bout.game.rot.owed
    status = shown.under(:repair).lines[1]
    expect status.starts_with("{owed} to replace")
    expect status.contains(" {14 - (turn + 1) / 2 - owed} spare turn")

    var news = List<Text>()
    for past in max(turn - 2, 0)..turn {
      deed = words.deed_text(bout.history[past].deed, is_done: true)
      news.push(
        if (past % 2 == 0) == (player is :repair) {
          "You {deed}."
        } else if berth_filled(bout, past) is some(berth) {
          "Your rival {deed} at berth {"abcdefghijklmno"[berth..berth + 1]}."
        } else {
          "Your rival {deed}."
        }
      )
    }

    news.grow_to(2, "")
    expect shown.lines[news_row..news_row + 2].map(line => "{line.trim()}") == news
    turn += 1
  })
}

test "the prompt says what Enter then does, or why it's refused" (
  seed: u64,
  player: Dock,
  stage: Stage,
) {
  set_time_limit(120s)
  watch(seed, player, stage, (shown, bout) => {
    var after = copy bout
    after.try_move(bout.aimed_move())
    expected = if bout.is_rivals_turn() {
      "Your rival is thinking…"
    } else if after.refusal is some(reason) {
      "{reason.message}"
    } else {
      "Enter to {words.deed_text(after.history[bout.history.size].deed, is_done: false)}."
    }

    expect shown.lines[news_row + 2].trim() == expected
  })
}

// Returns my total and the rival's. I built the first leg's ship in the dock that it runs now.
fn totals_of(bout: Bout, first: Scorecard, judge: Judge) -> [Int; 2] {
  (repaired, rebuilt) = (first.repaired[Int(judge)], first.rebuilt[Int(judge)])
  (repair, rebuild) = (score_of(bout, judge, :repair), score_of(bout, judge, :rebuild))
  if bout.player is :repair {
    [rebuilt + repair, repaired + rebuild]
  } else {
    [repaired + rebuild, rebuilt + repair]
  }
}

test "the second leg shows each total, its preview and who leads" (
  seed: u64,
  player: Dock,
  first: Scorecard,
) {
  set_time_limit(120s)
  watch(seed, player, :second_leg(first), (shown, bout) => {
    var after = copy bout, mine = 0, rivals = 0
    after.try_move(bout.aimed_move())
    (left, top) = shown.find("MATCH TOTALS")
    expect shown.at(left, top + 1, 15) == "You       Rival"
    for judge in Judge.all {
      (_, row) = shown.find(row_heading(judge, bout.stage))
      (now, later) = (totals_of(bout, first, judge), totals_of(after, first, judge))
      for side, room in [10, 7] {
        star = if now[side] > now[1 - side] { "*" } else { "" }
        change = if later[side] == now[side] { "" } else { "→{later[side]}" }
        expect shown.at(left + 10 * side, row, room).replace(" ", "") == "{star}{now[side]}{change}"
      }

      if now[0] > now[1] { mine += 1 }
      if now[1] > now[0] { rivals += 1 }
    }

    expect shown.lines[top + 5].trim() == match (mine - rivals).sign() {
      1 => "You lead, {mine} to {rivals}."
      -1 => "Your rival leads, {rivals} to {mine}."
      else => "The match is level, {mine} to {rivals}."
    }
  })
}

test "there are no totals before the second leg" {
  bout = Bout.new(1, :repair, :apprentice, each(Stage.single, Stage.first_leg))
  expect not screen(bout).text().contains("TOTALS")
}

test "the row of keys fits, and has g on either turn" {
  shown = Screen(screen(Bout.new(1, each(Dock.all), :apprentice)))
  expect shown.lines[23].trim()
    == "Arrows berth  Tab plank  Enter lay it  s salvage  g give up  ? rules  q quit"
}
