// Rot in the old ship, which is what makes the repair dock part with its planks.
import random { Rng }
import ./ship { Berth, berth_count }

// How many rotten planks have to be replaced in a contest, and how many show at once.
pub const quota = 11
pub const showing = 3

// Only a plank that has been in its berth from the start can rot.
pub type Rot {
  pub readonly owed: Size = quota,
  pub readonly rotten: List<Berth>,
  sound: List<Berth>,
}
  claim (@owed > 0) == (@rotten.size > 0)
  claim @rotten.all_distinct(berth => berth) and @sound.all_distinct(berth => berth)
  claim every berth in @rotten { not @sound.has(berth) }
  // Fewer show only when there's no plank left that could rot.
  claim @rotten.size <= showing and (@owed == 0 or @rotten.size == showing or @sound.is_empty())

pub fn Rot.new(edit rng: Rng) -> Rot {
  claim result.owed == quota and result.untouched() == berth_count
  claim result.rotten.size == showing
  claim every berth: Berth { result.threatens(berth) }

  var berths: List<Berth> = List.filled_by(berth_count, berth => berth)
  rng.shuffle(edit berths)
  Rot { rotten: berths[..showing], sound: berths[showing..] }
}

// How many planks have been in their berths from the start.
pub spec fn Rot.untouched(self) -> Int { @rotten.size + @sound.size }

// Whether the plank in this berth is rotten, or could yet be.
pub spec fn Rot.threatens(self, berth: Berth) -> Bool { @rotten.has(berth) or @sound.has(berth) }

// Records that the plank in this berth was taken out. Once the quota is met, the rot stops.
pub fn Rot.take_out(edit self, berth: Berth, edit rng: Rng) {
  proved require @owed == 0 or @untouched() > 1
  claim @owed == old @owed - if (old @rotten).has(berth) { 1 } else { 0 }
  claim @owed == 0 or @untouched() >= (old self).untouched() - 1

  // A berth that has been worked on never rots.
  claim not @threatens(berth)
  claim every other: Berth {
    if @threatens(other) { (old self).threatens(other) }
  }

  // No other berth is spared while anything is owed.
  claim every other: Berth {
    if (old self).threatens(other) { other == berth or @owed == 0 or @threatens(other) }
  }

  // Rot stays where it is until it's cut out, and spreads only then.
  claim every other in old @rotten { other == berth or @owed == 0 or @rotten.has(other) }
  claim (old @rotten).has(berth) or @rotten == old @rotten

  if @rotten.find(berth) is some(at) {
    _ = @rotten.remove(at)
    @owed -= 1
    if @owed == 0 {
      @rotten.clear()
    } else if not @sound.is_empty() {
      @rotten.push(@sound.remove(rng.below(@sound.size)))
    }
  } else if @sound.find(berth) is some(at) {
    _ = @sound.remove(at)
  }
}

test "the rot moves on to another plank each time, until the quota is met" (seed: u32) {
  var rng = random.new(seed), rot = Rot.new(edit rng), replaced = Set<Berth>()
  for _ in 0..quota {
    expect Set.of(rot.rotten).size == showing and not rot.rotten.any(berth => replaced.has(berth))
    berth = rot.rotten[rng.below(showing)]
    replaced.add(berth)
    rot.take_out(berth, edit rng)
  }

  expect rot.owed == 0 and rot.rotten.is_empty()
}

test "taking out a sound plank isn't counted, and its berth never rots" (seed: u32) {
  var rng = random.new(seed), rot = Rot.new(edit rng)
  berth = rot.sound[0]
  rot.take_out(berth, edit rng)
  expect rot.owed == quota
  while rot.owed > 0 {
    expect not rot.rotten.has(berth)
    rot.take_out(rot.rotten[0], edit rng)
  }
}

test "fewer planks show only once none is left that could rot" (seed: u32) {
  var rng = random.new(seed), rot = Rot.new(edit rng)
  for _ in 0..3 { rot.take_out(rot.sound[0], edit rng) }
  for _ in 0..9 { rot.take_out(rot.rotten[0], edit rng) }
  expect rot.owed == 2 and rot.rotten.size == 3 and rot.sound.is_empty()
  rot.take_out(rot.rotten[0], edit rng)
  expect rot.owed == 1 and rot.rotten.size == 2
}
