// The state of one contest, and the moves that change it. Chance comes from a generator that the
// caller keeps, so a Game holds nothing that a player can't see.
import random { Rng }
import ./judges { Exhibit }
import ./rot { Rot }
import ./ship { Berth, Dock, Hull, Paint, Pattern, Plank, berth_count }

// Each dock has one turn in a round, and the repair dock goes first.
pub const rounds = 14

// How many new planks the mill has ready.
pub const mill_stock = 2

pub type Place = mill | heap | rack(Dock) | hull(Dock, Berth)

// A plank's id is its position in `paints` and `places`, so it has exactly one of each.
pub type Game {
  pub readonly pattern: Pattern,
  pub readonly turns_taken: Size = 0,
  pub readonly rot: Rot,
  paints: List<Paint>,
  places: List<Place>,
}
  claim @paints.size == @places.size and @turns_taken <= 2 * rounds
  claim @places.has(:mill) and @places.count(place => place is :mill) == mill_stock
  // An original plank has the paint that the pattern shows for it.
  claim @paints.size >= berth_count and every id in 0..berth_count { @paints[id] == @pattern[id] }
  // **Only an original plank rots,** and only in the berth that it began in.
  claim every berth: Berth {
    if @rot.threatens(berth) { @places[berth] == :hull(:repair, berth) }
  }
  // **The repair gets done.** The repair dock always has enough turns left for what it owes.
  claim @rot.owed <= (2 * rounds - @turns_taken) / 2
  claim @rot.owed == 0 or @rot.untouched() >= berth_count - (@turns_taken + 1) / 2
  // **One plank to a berth.**
  claim every a in 0..@places.size {
    every b in 0..@places.size {
      a == b or @places[a] is not :hull(_, _) or @places[a] != @places[b]
    }
  }

// `lay` takes the id of a plank at the mill or on the mover's rack.
pub type Move = salvage | lay(Size, Berth)

// What a move did. A plank that's fitted from a rack may oust another.
pub type Deed =
  | replaced(laid: Plank, ousted: Plank)
  | fitted(laid: Plank, ousted: Plank?)
  | salvaged(List<Plank>)

pub table Refusal  | message: Str {
  game_over        | "The contest is over."
  empty_heap       | "There's nothing on the heap to salvage."
  out_of_reach     | "That plank isn't at the mill or on your rack."
  must_repair      | "You have no spare turns left, so you must replace a rotten plank."
  needs_new_timber | "A rotten plank has to be replaced with a new one from the mill."
}

pub fn Game.new(edit rng: Rng) -> Game {
  // **The deal.** The whole ship is in the repair dock, and the only other planks are at the mill.
  claim result.turns_taken == 0 and result.rot.owed == rot.quota
  claim every berth: Berth { result.rot.threatens(berth) }
  claim result.places.size == berth_count + mill_stock
  claim every id in 0..result.places.size {
    result.places[id] == if id < berth_count { :hull(:repair, id) } else { :mill }
  }

  pattern = ship.random_pattern(edit rng)
  var paints = List.filled_by(berth_count, berth => pattern[berth])
  var places = List.filled_by(berth_count, berth => Place.hull(:repair, berth))
  for _ in 0..mill_stock {
    paints.push(random_paint(edit rng))
    places.push(:mill)
  }

  Game { pattern, rot: Rot.new(edit rng), paints, places }
}

fn random_paint(edit rng: Rng) -> Paint { Paint.all[rng.below(Paint.all.size)] }

pub fn Game.is_over(self) -> Bool {
  claim result == every dock: Dock { @turns_left(dock) == 0 }

  @turns_taken == 2 * rounds
}

// Whether the next move ends the contest.
pub fn Game.is_last_turn(self) -> Bool {
  claim result == (@turns_left(:repair) + @turns_left(:rebuild) == 1)

  @turns_taken == 2 * rounds - 1
}

pub fn Game.mover(self) -> Dock {
  // The repair dock moves whenever the docks have had as many turns as each other.
  claim (result is :repair) == (@turns_left(:repair) == @turns_left(:rebuild))

  if @turns_taken % 2 == 0 { :repair } else { :rebuild }
}

// The round that the next turn belongs to, counted from 1.
pub fn Game.round(self) -> Int { @turns_taken / 2 + 1 }

// How many turns a dock has left, including one that it's about to take.
pub fn Game.turns_left(self, dock: Dock) -> Int {
  claim result == rounds - if dock is :repair { (@turns_taken + 1) / 2 } else { @turns_taken / 2 }

  (2 * rounds - @turns_taken + if dock is :rebuild { 1 } else { 0 }) / 2
}

// How many of its turns the repair dock needn't spend on a rotten plank.
pub fn Game.spare_turns(self) -> Int { @turns_left(:repair) - @rot.owed }

pub fn Game.is_rotten(self, dock: Dock, berth: Berth) -> Bool {
  dock is :repair and @rot.rotten.has(berth)
}

pub fn Game.plank(self, id: Size) -> Plank { Plank { id, paint: @paints[id] } }

// Original planks come first.
pub fn Game.planks_at(self, place: Place) -> List<Plank> {
  // No plank is listed twice.
  claim result.size == @places.count(found => found == place)
  claim every later in 1..result.size { result[later - 1].id < result[later].id }
  claim every plank in result {
    plank.id < @places.size and @places[plank.id] == place and plank.paint == @paints[plank.id]
  }

  claim every id in 0..@places.size {
    if @places[id] == place { result.has(@plank(id)) }
  }

  var planks = List<Plank>()
  for id, found in @places {
    if found == place { planks.push(@plank(id)) }
  }

  planks
}

pub fn Game.hull(self, dock: Dock) -> Hull {
  claim every berth in 0..berth_count {
    if result[berth] is some(plank) {
      plank.id < @places.size
        and @places[plank.id] == :hull(dock, berth)
        and plank.paint == @paints[plank.id]
    }
  }

  claim every id in 0..@places.size {
    if @places[id] is :hull(owner, berth) and owner == dock { result[berth] == @plank(id) }
  }

  var hull = ship.empty_hull
  for id, place in @places {
    if place is :hull(owner, berth) and owner == dock { hull[berth] = @plank(id) }
  }

  hull
}

pub fn Game.exhibit(self) -> Exhibit {
  claim result.pattern == @pattern and every dock: Dock { result.hull(dock) == @hull(dock) }

  Exhibit { pattern: @pattern, repaired: @hull(:repair), rebuilt: @hull(:rebuild) }
}

// Returns what the judges would see after a legal move, which no luck can change.
pub fn Game.exhibit_after(self, move: Move) -> Exhibit {
  proved require @allows(move)

  var exhibit = @exhibit()
  if move is :lay(id, berth) {
    edit hull = if @mover() is :repair { exhibit.repaired } else { exhibit.rebuilt }
    hull[berth] = @plank(id)
  }

  exhibit
}

// Whether there's a plank for this move: one on the heap to salvage, or one in the dock's reach.
spec fn Game.has_timber_for(self, dock: Dock, move: Move) -> Bool {
  match move {
    :salvage => @places.has(:heap)
    :lay(id, _) => id < @places.size and (@places[id] is :mill or @places[id] == :rack(dock))
  }
}

// The rules of a move, one dock at a time. This shares no helper with `refusal`, which it checks.
pub spec fn Game.allows(self, move: Move) -> Bool {
  rounds_left = rounds - @turns_taken / 2
  if rounds_left == 0 { return false }

  // The rot is no concern of the rebuilding dock's.
  if @turns_taken % 2 == 1 { return @has_timber_for(:rebuild, move) }

  if move is :lay(id, berth) and @rot.rotten.has(berth) {
    id < @places.size and @places[id] is :mill
  } else {
    @rot.owed < rounds_left and @has_timber_for(:repair, move)
  }
}

// Returns why the mover can't make this move, or none if they can.
pub fn Game.refusal(self, move: Move) -> Refusal? {
  // **Every legal move is accepted,** and no other.
  claim (result is none) == @allows(move)

  // **The reason is true.**
  claim if result is some(reason) {
    match reason {
      :game_over => @turns_taken == 2 * rounds
      :empty_heap => move is :salvage and not @places.has(:heap)
      :out_of_reach => move is :lay(_, _) and not @has_timber_for(@mover(), move)
      :must_repair => @mover() is :repair and @rot.owed > 0 and @rot.owed == @turns_left(:repair)
      :needs_new_timber => @mover() is :repair and move is :lay(_, berth) and @rot.rotten.has(berth)
    }
  }

  if @is_over() { return :game_over }
  is_on_rot = move is :lay(_, berth) and @is_rotten(@mover(), berth)
  if @mover() is :repair and @spare_turns() == 0 and not is_on_rot { return :must_repair }

  :lay(id, _) = move else return if @places.has(:heap) { none } else { :empty_heap }
  source = @places.get(id) else return :out_of_reach
  if source is :mill { return none }
  if source != :rack(@mover()) { return :out_of_reach }
  if is_on_rot { :needs_new_timber } else { none }
}

// Where a move leaves the plank with this id, which was at `place`.
spec fn place_after(move: Move, mover: Dock, id: Int, place: Place) -> Place {
  match move {
    :salvage => if place is :heap { :rack(mover) } else { place }
    :lay(laid, berth) if id == laid => :hull(mover, berth)
    :lay(_, berth) => if place == :hull(mover, berth) { :heap } else { place }
  }
}

// Whether a deed is a true account of making this move now.
pub spec fn Game.is_account_of(self, move: Move, deed: Deed) -> Bool {
  :lay(id, berth) = move else return deed is :salvaged(haul) and haul == @planks_at(:heap)
  held = @hull(@mover())[berth]
  is_swap_for_new = @places[id] is :mill and held is not none
  match deed {
    :replaced(laid, ousted) => is_swap_for_new and laid == @plank(id) and held == ousted
    :fitted(laid, ousted) => not is_swap_for_new and laid == @plank(id) and held == ousted
    :salvaged(_) => false
  }
}

// Takes the mover's turn, or fails with a Refusal.
pub fn Game.play(edit self, move: Move, edit rng: Rng) -> Deed {
  claim never panics
  claim fails == ((old self).refusal(move) is not none)
  claim succeeds == (old self).allows(move)
  claim if fails Refusal(reason) { (old self).refusal(move) == reason }

  // **A refusal costs nothing.**
  claim if fails { identical(self, old self) and identical(rng, old rng) }
  claim if succeeds { @turns_taken == old @turns_taken + 1 }

  // **Planks keep their identity,** and only the mill makes more.
  claim @pattern == old @pattern and @places.size >= old @places.size
  claim every id in 0..(old @places).size { @paints[id] == (old @paints)[id] }
  claim every id in (old @places).size..@places.size { @places[id] is :mill }
  claim if succeeds {
    every id in 0..(old @places).size {
      @places[id] == place_after(move, (old self).mover(), id, (old @places)[id])
    }
  }

  // The judges then see just what was foreseen.
  claim if succeeds { @exhibit() == (old self).exhibit_after(move) }

  // The move is reported as it happened.
  claim if succeeds { (old self).is_account_of(move, result) }

  // **Hands off.** Nothing enters or leaves the other dock's hull or rack.
  claim every id in 0..(old @places).size {
    @places[id] == (old @places)[id]
      or not (is_in(@places[id], (old self).mover().other())
        or is_in((old @places)[id], (old self).mover().other()))
  }

  // **Only a repair counts as one,** and the other dock's moves leave the rot alone.
  claim if succeeds {
    is_repair =
      (old self).mover() is :repair and move is :lay(_, berth) and (old @rot).rotten.has(berth)
    @rot.owed == old @rot.owed - if is_repair { 1 } else { 0 }
      and (is_repair or @rot.rotten == old @rot.rotten)
  }

  claim (old self).mover() is :repair or identical(@rot, old @rot)

  // While anything is owed, a berth is safe from rot just when it has been worked on, and one
  // that's rotten stays so until then.
  claim if succeeds and @rot.owed > 0 {
    every berth: Berth {
      is_worked_on = (old self).mover() is :repair and move is :lay(_, at) and at == berth
      @rot.threatens(berth) == ((old @rot).threatens(berth) and not is_worked_on)
        and (is_worked_on or @rot.rotten.has(berth) or not (old @rot).rotten.has(berth))
    }
  }

  if @refusal(move) is some(reason) { fail reason }
  match move {
    :salvage => @salvage()
    :lay(id, berth) => @lay(id, berth, edit rng)
  }
}

spec fn is_in(place: Place, dock: Dock) -> Bool {
  place == :rack(dock) or (place is :hull(owner, _) and owner == dock)
}

fn Game.salvage(edit self) -> Deed {
  proved require @refusal(:salvage) is none

  hauled = @planks_at(:heap)
  rack = Place.rack(@mover())
  @places = @places.map(place => if place is :heap { rack } else { place })
  @turns_taken += 1
  :salvaged(hauled)
}

fn Game.lay(edit self, id: Size, berth: Berth, edit rng: Rng) -> Deed {
  proved require @refusal(:lay(id, berth)) is none

  mover = @mover()
  target = Place.hull(mover, berth)
  is_from_mill = @places[id] is :mill
  ousted = @places.find(target).map(held => @plank(held))
  if ousted is some(plank) { @places[plank.id] = :heap }
  @places[id] = target
  if is_from_mill {
    @paints.push(random_paint(edit rng))
    @places.push(:mill)
  }

  if mover is :repair { @rot.take_out(berth, edit rng) }
  @turns_taken += 1

  if is_from_mill and ousted is some(plank) { return :replaced(@plank(id), plank) }
  :fitted(@plank(id), ousted)
}

// Returns the planks that a dock could lay: those at the mill, and then those on its rack.
pub fn Game.planks_in_reach(self, dock: Dock) -> List<Plank> {
  @planks_at(:mill) + @planks_at(:rack(dock))
}

// **Nobody is ever stuck.** Until the last turn is over, some plank at the mill can be laid.
pub proof fn there_is_always_a_move(game: Game) {
  require not game.is_over()
  claim any move: Move { game.refusal(move) is none }

  if game.places.find(:mill) is some(id) {
    prove game.refusal(:lay(id, game.rot.rotten.first() else 0)) is none
  }
}

pub fn Game.legal_moves(self) -> List<Move> {
  claim @is_over() or result.size > 0
  claim every move in result { @allows(move) }
  claim every move: Move {
    if @allows(move) { result.has(move) }
  }

  var moves = moves_with(@planks_in_reach(@mover()))
  prove every move: Move {
    if @has_timber_for(@mover(), move) { moves.has(move) }
  }

  moves.retain(move => @refusal(move) is none)
  if not @is_over() {
    proof there_is_always_a_move(self)
  }

  moves
}

// Returns a salvage, and each way to lay one of these planks, whether or not it's legal.
fn moves_with(planks: [Plank]) -> List<Move> {
  claim result.has(:salvage)
  claim every plank in planks {
    every berth: Berth { result.has(:lay(plank.id, berth)) }
  }

  var moves: List<Move> = [:salvage]
  for plank in planks {
    for berth in 0..berth_count { moves.push(:lay(plank.id, berth)) }
  }

  moves
}
