import ./judges { Judge }

fn names(planks: [Plank]) -> Text { planks.map(plank => plank.name()).join(" ") }

fn Game.first_at_mill(self) -> Size { @planks_at(:mill)[0].id }

// Every plank that can be seen anywhere, by id.
fn Game.stocktake(self) -> List<Plank> {
  var seen = @planks_at(:mill) + @planks_at(:heap)
  for dock in Dock.all {
    seen += @planks_at(:rack(dock)) + @hull(dock).filter_map(held => held)
  }

  seen.sorted_by(plank => plank.id)
}

test "a contest begins with the whole ship in the repair dock" {
  var rng = random.new(1)
  game = Game.new(edit rng)
  expect game.hull(:repair) == ship.original_hull(game.pattern)
  expect game.hull(:rebuild) == ship.empty_hull and game.mover() is :repair
  expect names(game.planks_at(:mill)) == "1 2" and game.planks_at(:heap).is_empty()
}

test "a plank is replaced, salvaged and fitted in the other dock" {
  var rng = random.new(1), game = Game.new(edit rng)
  berth = game.rot.rotten[0]
  plank = game.plank(berth)
  fresh = game.planks_at(:mill)[0]
  expect game.play(:lay(fresh.id, berth), edit rng) == :replaced(fresh, plank)
  expect game.planks_at(:heap) == [plank] and names(game.planks_at(:mill)) == "2 3"
  expect game.play(:salvage, edit rng) == :salvaged([plank])
  expect game.play(:lay(plank.id, berth), edit rng) fails :out_of_reach
  _ = game.play(:lay(game.first_at_mill(), berth), edit rng)
  expect game.play(:lay(plank.id, 0), edit rng) == :fitted(plank, none)
  expect game.hull(:rebuild)[0] == plank and game.planks_at(:rack(:rebuild)).is_empty()
}

test "the repair dock can salvage a plank that was left, and fit it back" {
  var rng = random.new(1), game = Game.new(edit rng)
  berth = game.rot.rotten[0]
  plank = game.plank(berth)
  fresh = game.planks_at(:mill)[0]
  _ = game.play(:lay(fresh.id, berth), edit rng)
  expect game.play(:lay(game.first_at_mill(), 0), edit rng) is :fitted(_, none)
  _ = game.play(:salvage, edit rng)
  _ = game.play(:lay(game.first_at_mill(), 1), edit rng)
  expect game.play(:lay(plank.id, berth), edit rng) == :fitted(plank, fresh)
  expect game.hull(:repair) == ship.original_hull(game.pattern)
  expect game.planks_at(:heap) == [fresh]
}

test "an empty heap, a plank in a hull and a plank that doesn't exist are refused" {
  var rng = random.new(1), game = Game.new(edit rng)
  expect game.play(:salvage, edit rng) fails :empty_heap
  expect game.play(:lay(each(0, 17, 1000), 3), edit rng) fails :out_of_reach
}

test "a salvaged plank can't stand in for new timber" {
  var rng = random.new(1), game = Game.new(edit rng)
  berth = game.rot.rotten[0]
  _ = game.play(:lay(game.first_at_mill(), berth), edit rng)
  _ = game.play(:lay(game.first_at_mill(), 0), edit rng)
  _ = game.play(:salvage, edit rng)
  _ = game.play(:lay(game.first_at_mill(), 1), edit rng)
  expect game.play(:lay(berth, game.rot.rotten[0]), edit rng) fails :needs_new_timber
}

test "the rebuilding dock can fit a salvaged plank in a berth that's rotten in the other dock" {
  var rng = random.new(1), game = Game.new(edit rng)
  plank = game.plank(game.rot.rotten[0])
  _ = game.play(:lay(game.first_at_mill(), game.rot.rotten[0]), edit rng)
  _ = game.play(:salvage, edit rng)
  _ = game.play(:lay(game.first_at_mill(), game.rot.rotten[0]), edit rng)

  berth = game.rot.rotten[each(0..rot.showing)]
  rotten = game.rot.rotten
  expect game.play(:lay(plank.id, berth), edit rng) == :fitted(plank, none)
  expect game.hull(:rebuild)[berth] == plank and game.rot.rotten == rotten
}

test "after three spare turns, the repair dock can only replace a rotten plank" {
  var rng = random.new(1), game = Game.new(edit rng)
  var berth: Berth = 0
  while game.is_rotten(:repair, berth) { berth += 1 }
  for _ in 0..6 { _ = game.play(:lay(game.first_at_mill(), berth), edit rng) }
  expect game.spare_turns() == 0 and game.legal_moves().size == mill_stock * rot.showing
  expect game.play(each(:salvage, :lay(game.first_at_mill(), berth)), edit rng) fails :must_repair
}

test "any contest runs to its end, with every plank in sight exactly once" (seed: u32) {
  var rng = random.new(seed), game = Game.new(edit rng)
  for _ in 0..2 * rounds {
    before = game.stocktake()
    moves = game.legal_moves()
    is_salvaging = moves.has(:salvage) and rng.below(4) == 0
    move = if is_salvaging {
      Move.salvage
    } else {
      rng.choice(moves) else panic("no move is legal")
    }

    _ = game.play(move, edit rng)

    after = game.stocktake()
    expect after.map(plank => plank.id) == List.filled_by(after.size, id => id)
    expect after[..before.size] == before and game.planks_at(:mill).size == mill_stock
    expect game.rot.rotten.all(berth => game.hull(:repair)[berth]?.id == berth)
  }

  expect game.is_over() and game.legal_moves().is_empty() and game.rot.owed == 0
  expect game.play(:lay(game.first_at_mill(), 0), edit rng) fails :game_over
}

// The rival is given the whole Game, private fields and all, so that mustn't settle what's next.
test "until a move is made, any paint may be sawn next and any sound plank may rot" {
  var rng = random.new(each(0..3)), game = Game.new(edit rng)
  while game.rot.owed > 1 {
    move = Move.lay(game.first_at_mill(), game.rot.rotten[0])
    var paints = Set<Paint>(), rotten = Set<Berth>()
    for future in 0..150 {
      var imagined = copy game, luck = random.new(future)
      _ = imagined.play(move, edit luck)
      paints.add(imagined.planks_at(:mill)[mill_stock - 1].paint)
      rotten.extend(imagined.rot.rotten)
    }

    _ = game.play(move, edit rng)
    expect paints == Set.of(Paint.all)
    expect rotten == Set.of(Judge.timber.evidence(game.hull(:repair), game.pattern))
    _ = game.play(:salvage, edit rng)
  }
}

test "each refusal's message names its own cause" {
  causes = ["is over", "heap", "at the mill or on your rack", "no spare turns", "a new one"]
  for refusal in Refusal.all {
    expect causes.filter(cause => refusal.message.contains(cause)) == [causes[Int(refusal)]]
  }
}
