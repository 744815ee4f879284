import ./helpers { MidContest, finish_at_random, first_leg_counts, play_at_random, play_until }

test "the cursor stops at the edges, and the choice of plank goes around" {
  var bout = Bout.new(1, :rebuild, :apprentice)
  bout.move_cursor(-1, 0)
  bout.move_cursor(0, -1)
  expect bout.cursor == 0
  for _ in 0..9 { bout.move_cursor(1, 0) }
  expect bout.cursor == 4

  bout.choose_next(-1)
  expect bout.chosen.name() == "2"
  bout.choose_next(1)
  expect bout.chosen.name() == "1"
}

test "the player can't move on the rival's turn" {
  var bout = Bout.new(1, :rebuild, :apprentice)
  bout.try_move(bout.aimed_move())
  expect bout.game.turns_taken == 0 and bout.preview() is none
}

test "a refused move keeps the turn, and says why until the next key" {
  var bout = Bout.new(1, :repair, :apprentice)
  bout.try_move(:salvage)
  expect bout.is_players_turn() and bout.refusal == :empty_heap
  bout.move_cursor(1, 0)
  expect bout.refusal is none
}

test "after a salvage, the original plank is ready to fit" {
  var bout = Bout.new(1, :rebuild, :apprentice)
  bout.take_rivals_turn()
  bout.try_move(:salvage)
  expect bout.chosen.is_original()
}

test "a preview shows just what the move then does" (seed: u64, player: Dock) {
  var bout = Bout.new(seed, player, :apprentice), rng = random.new(seed)
  while not bout.game.is_over() {
    if bout.is_rivals_turn() {
      bout.take_rivals_turn()
      continue
    }

    bout.choose_next(rng.below(5))
    bout.cursor = rng.below(ship.berth_count)
    preview = bout.preview()
    bout.try_move(bout.aimed_move())
    expect (preview is none) == (bout.refusal is not none)
    if preview is some(shown) {
      expect shown.exhibit == bout.game.exhibit() and bout.history.last()?.deed == shown.deed
    } else {
      bout.try_move(:salvage)
    }
  }
}

test "the rival's move doesn't depend on what the mill and the rot will do next" (other: u64) {
  var bout = Bout.new(1, :rebuild, :journeyman), luckier = Bout { ..bout, luck: random.new(other) }
  bout.take_rivals_turn()
  luckier.take_rivals_turn()
  expect bout.history == luckier.history
}

// Plays a contest. From `first_turn` on, the rival also takes each turn with another future ahead.
fn expect_blind_rival(
  seed: u64,
  player: Dock,
  skill: Skill,
  first_turn: Int,
  stage: Stage = :single,
) {
  var bout = Bout.new(seed, player, :apprentice, stage), rng = random.stream(seed, 2)
  while not bout.game.is_over() {
    if bout.is_players_turn() {
      play_at_random(edit bout, edit rng)
    } else if bout.game.turns_taken < first_turn {
      bout.take_rivals_turn()
    } else {
      bout.skill = skill
      var luckier = Bout { ..bout, luck: random.new(rng.next()) }
      bout.take_rivals_turn()
      luckier.take_rivals_turn()
      expect bout.history == luckier.history and bout.game.exhibit() == luckier.game.exhibit()
      expect bout.rival_luck.next() == luckier.rival_luck.next()
    }
  }
}

test "an apprentice can't see what's coming on any turn, in either dock" (seed: u64, player: Dock) {
  expect_blind_rival(seed, player, :apprentice, first_turn: 0)
}

// The master thinks as the journeyman does, but for 20 times as long, so it only plays the ending.
test "nor can a rival that imagines the rest of the contest" {
  set_time_limit(120s)
  (skill, first_turn) = each((Skill.journeyman, 0), (Skill.master, 22))
  expect_blind_rival(each(2, 3), each(Dock.all), skill, first_turn)
}

test "nor can it in either leg of a match" {
  set_time_limit(120s)
  stage = each(Stage.first_leg, Stage.second_leg(first_leg_counts))
  expect_blind_rival(2, each(Dock.all), :journeyman, 0, stage)
}

test "the rival's luck isn't the contest's, even at an offset" (seed: u64) {
  var bout = Bout.new(seed, :repair, :apprentice), coming = Set<u64>()
  for _ in 0..200 { coming.add(bout.luck.next()) }
  for _ in 0..200 { expect not coming.has(bout.rival_luck.next()) }
}

fn finished_first_leg(seed: u64, player: Dock, moves_seed: u64) -> Bout {
  var bout = Bout.new(seed, player, :apprentice, :first_leg), rng = random.new(moves_seed)
  finish_at_random(edit bout, edit rng)
  bout
}

test "the second leg opens as the first did, with the docks swapped" (seed: u64, player: Dock) {
  first = Bout.new(seed, player, :apprentice, :first_leg)
  second = finished_first_leg(seed, player, seed).second_leg()
  expect second.game.hull(:repair) == ship.original_hull(first.game.pattern)
  expect second.game.rot.rotten == first.game.rot.rotten and second.game.rot.owed == 11
  expect second.game.planks_at(:mill) == first.game.planks_at(:mill)
  expect second.game.hull(:rebuild) == ship.empty_hull and second.game.planks_at(:heap).is_empty()
  expect Dock.all.all(dock => second.game.planks_at(:rack(dock)).is_empty())
  expect second.player != player and second.is_rivals_turn() == (player is :repair)
  expect second.history.is_empty() and second.hearing == :speaking(:timber)
}

test "only the counts carry over to the second leg" (seed: u64, player: Dock, other: u64) {
  var one = finished_first_leg(seed, player, seed).second_leg(), one_rng = random.new(seed)
  var another = finished_first_leg(seed, player, other).second_leg(), another_rng = random.new(seed)
  finish_at_random(edit one, edit one_rng)
  finish_at_random(edit another, edit another_rng)
  expect one.history == another.history
}

// Returns the paint of plank 3 and the berth that rots next, after the same first move.
fn first_draws(take bout: Bout) -> (ship.Paint, Berth) {
  _ = bout.game.play(:lay(15, bout.game.rot.rotten[0]), edit bout.luck)
  (bout.game.plank(17).paint, bout.game.rot.rotten[2])
}

test "the mill and the rot repeat themselves in the second leg only by chance" {
  set_time_limit(120s)
  var same_paint = 0, same_rot = 0
  for seed in 0..600 {
    first = first_draws(Bout.new(u64(seed), :repair, :apprentice, :first_leg))
    second = first_draws(finished_first_leg(u64(seed), :repair, 0).second_leg())
    if first.0 == second.0 { same_paint += 1 }
    if first.1 == second.1 { same_rot += 1 }
  }

  // One in five and one in twelve, to within three standard deviations.
  expect (same_paint - 120).abs() <= 29 and (same_rot - 50).abs() <= 20
}

test "no luck in a match is used twice, even at an offset" (seed: u64, card: Scorecard) {
  var drawn = Set<u64>()
  for stage in [Stage.first_leg, :second_leg(card)] {
    var bout = Bout.new(seed, :repair, :apprentice, stage)
    for _ in 0..200 { drawn.extend([bout.luck.next(), bout.rival_luck.next()]) }
  }

  expect drawn.size == 800
}

test "after giving up on any turn, no move is made and the rival wins" (
  seed: u64,
  player: Dock,
  turn: MidContest,
) {
  var bout = Bout.new(seed, player, :apprentice), rng = random.new(seed)
  play_until(edit bout, turn, edit rng)
  before = bout.game
  bout.give_up()
  expect bout.is_over() and not bout.is_rivals_turn() and bout.preview() is none

  for move in before.legal_moves() { bout.try_move(move) }
  expect bout.game.turns_taken == turn and bout.game.exhibit() == before.exhibit()
  expect bout.winner() == player.other()
}

test "the rival wins even if I give up with the whole ship" {
  var bout = Bout.new(1, :repair, :apprentice)
  bout.give_up()
  expect bout.game.exhibit().votes().repair == 3 and bout.winner() == Dock.rebuild
}
