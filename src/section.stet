// Finds the largest section of a hull whose planks still have their old neighbors.
import ./ship { Berth, Hull, berth_count }

// Whether two berths hold planks that touch now, and touched on the original ship.
pub fn is_joint(hull: Hull, a: Berth, b: Berth) -> Bool {
  ship.touches(a, b)
    and hull[a] is some(first)
    and hull[b] is some(second)
    and ship.were_neighbors(first, second)
}

// One is just above the other, or they're next to each other in one row.
spec fn are_adjacent(a: Int, b: Int) -> Bool {
  (a - b).abs() == ship.columns or ((a - b).abs() == 1 and a / ship.columns == b / ship.columns)
}

// **Only old neighbors are joined,** and they always are when they touch. The other claims here
// take `is_joint` as given, so this one uses none of its helpers.
pub proof fn joints_are_old_neighbors(hull: Hull, a: Berth, b: Berth) {
  claim is_joint(hull, a, b)
    == (are_adjacent(a, b)
      and hull[a] is some(first)
      and hull[b] is some(second)
      and max(first.id, second.id) < berth_count
      and are_adjacent(first.id, second.id))
}

fn holds_original(hull: Hull, berth: Berth) -> Bool {
  claim result == (hull[berth] is some(plank) and plank.id < berth_count)

  hull[berth] is some(plank) and plank.is_original()
}

// A section is original planks that hang together: they can be listed so that each one after the
// first is joined to an earlier one.
pub spec fn is_section(hull: Hull, berths: [Berth]) -> Bool {
  berths.all_distinct(berth => berth)
    and every berth in berths { holds_original(hull, berth) }
    and every later in 1..berths.size {
      any earlier in 0..later { is_joint(hull, berths[earlier], berths[later]) }
    }
}

// No joint leads from these berths to any other.
spec fn is_whole(hull: Hull, berths: [Berth]) -> Bool {
  every inside in berths {
    every other in 0..berth_count {
      if is_joint(hull, inside, other) { berths.has(other) }
    }
  }
}

// Returns everything that's joined to one original plank, directly or through others.
fn section_around(hull: Hull, start: Berth) -> List<Berth> {
  require holds_original(hull, start)
  claim is_section(hull, result) and is_whole(hull, result) and result.has(start)

  var found: List<Berth> = [start], done = 0
  while done < found.size {
    decreases berth_count - done

    for other in 0..berth_count {
      if is_joint(hull, found[done], other) and not found.has(other) { found.push(other) }
    }

    proof pigeonhole_in_range(found, berth => berth, 0, berth_count)
    done += 1
  }

  found
}

// A section that begins inside a whole one never leaves it.
proof fn stays_inside(hull: Hull, berths: [Berth], whole: [Berth], count: Int) {
  require is_section(hull, berths), is_whole(hull, whole)
  require 1 <= count <= berths.size, whole.has(berths[0])
  claim every i in 0..count { whole.has(berths[i]) }

  if count > 1 { stays_inside(hull, berths, whole, count - 1) }
}

proof fn is_no_larger(hull: Hull, berths: [Berth], whole: [Berth]) {
  require is_whole(hull, whole)
  claim if is_section(hull, berths) and berths.size > 0 and whole.has(berths[0]) {
    berths.size <= whole.size
  }

  if is_section(hull, berths) and berths.size > 0 and whole.has(berths[0]) {
    stays_inside(hull, berths, whole, berths.size)
    pigeonhole(berths, berth => berth, whole)
  }
}

// Of two sections of one size, this returns the one that begins nearer the top left.
pub fn largest(hull: Hull) -> List<Berth> {
  claim never panics
  claim terminates
  claim is_section(hull, result) and result.size <= berth_count
  claim every other: List<Berth> {
    if is_section(hull, other) { other.size <= result.size }
  }

  var best = List<Berth>()
  for start in 0..berth_count {
    invariant every other: List<Berth> {
      if is_section(hull, other) and other.size > 0 and other[0] < start { other.size <= best.size }
    }

    if holds_original(hull, start) {
      found = section_around(hull, start)
      prove every other: List<Berth> {
        if is_section(hull, other) and other.size > 0 and other[0] == start {
          other.size <= found.size
        }
      } by {
        is_no_larger(hull, other, found)
      }

      if found.size > best.size { best = found }
    }
  }

  proof pigeonhole_in_range(best, berth => berth, 0, berth_count)
  best
}

// Planks that make a section still do in other berths, so long as those that touched still touch.
proof fn counts_if_kept_together(
  first: Hull,
  berths: List<Berth>,
  second: Hull,
  moved: List<Berth>,
) {
  require is_section(first, berths), moved.size == berths.size
  require every i in 0..berths.size { second[moved[i]] == first[berths[i]] }
  require every i in 0..berths.size {
    every j in 0..berths.size {
      (moved[i] == moved[j]) == (berths[i] == berths[j])
        and ship.touches(moved[i], moved[j]) == ship.touches(berths[i], berths[j])
    }
  }

  claim largest(second).size >= berths.size

  prove is_section(second, moved)
}

// **Anywhere in the dock.** A section that's rebuilt some columns across and some rows down counts
// in full, whatever is in the other berths.
pub proof fn counts_wherever_rebuilt(
  first: Hull,
  berths: List<Berth>,
  second: Hull,
  moved: List<Berth>,
  across: Int,
  down: Int,
) {
  require is_section(first, berths), moved.size == berths.size
  require every i in 0..berths.size {
    ship.column_of(moved[i]) == ship.column_of(berths[i]) + across
      and ship.row_of(moved[i]) == ship.row_of(berths[i]) + down
      and second[moved[i]] == first[berths[i]]
  }

  claim largest(second).size >= berths.size

  // A shift keeps touching berths together. The prover can see that alone, but far more slowly.
  counts_if_kept_together(first, berths, second, moved)
}

// Between them, these give every quarter turn and every mirror image.
pub data Orientation { swaps_axes: Bool, flips_columns: Bool, flips_rows: Bool }

// Whether `to` is where `from` lands when it's turned this way, and then shifted.
spec fn lands_at(from: Berth, way: Orientation, across: Int, down: Int, to: Berth) -> Bool {
  column = if way.swaps_axes { ship.row_of(from) } else { ship.column_of(from) }
  row = if way.swaps_axes { ship.column_of(from) } else { ship.row_of(from) }
  ship.column_of(to) == across + if way.flips_columns { -column } else { column }
    and ship.row_of(to) == down + if way.flips_rows { -row } else { row }
}

// **Any way round.** It counts in full if it's turned or mirrored, too.
pub proof fn counts_however_turned(
  first: Hull,
  berths: List<Berth>,
  second: Hull,
  moved: List<Berth>,
  way: Orientation,
  across: Int,
  down: Int,
) {
  require is_section(first, berths), moved.size == berths.size
  require every i in 0..berths.size {
    lands_at(berths[i], way, across, down, moved[i]) and second[moved[i]] == first[berths[i]]
  }

  claim largest(second).size >= berths.size

  counts_if_kept_together(first, berths, second, moved)
}
