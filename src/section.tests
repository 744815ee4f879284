import random
import ./helpers { hull_of }

// Returns the letters of the largest section, in order.
fn largest_of(drawing: Str) -> Text {
  hull = hull_of(drawing)
  largest(hull).filter_map(berth => hull[berth]?.name()).sorted().join("")
}

test "the whole ship is one section, and a dock with no original plank has none" {
  expect largest_of("ABCDE/FGHIJ/KLMNO") == "ABCDEFGHIJKLMNO"
  expect largest_of("...../...../.....") == ""
  expect largest_of("+++++/+++++/+++++") == ""
}

test "a section counts wherever it's rebuilt, even mirrored or turned" {
  expect largest_of(
    each("ABC../F..../.....", "...../..ABC/..F..", "..CBA/....F/.....", ".FA../..B../..C..")
  ) == "ABCF"
}

test "a section that's bent into another shape still counts" {
  expect largest_of("AB.../.C.../.DE..") == "ABCDE"
}

test "a new plank doesn't bridge a gap" { expect largest_of("A+CDE/F+HIJ/K+MNO") == "CDEHIJMNO" }

test "planks that touch only now, or touched only then, aren't joined" {
  expect largest_of("AC.../...../.....") == "A"
  expect largest_of("A.B../...../.....") == "A"
  expect largest_of("A..../.B.../.....") == "A"
}

test "the end of one row doesn't touch the start of the next" {
  expect largest_of("....A/B..../.....") == "A"
  expect largest_of("EF.../...../.....") == "E"
}

test "a section is followed around corners and back up" {
  expect largest_of("A.C.E/F.H.J/KLMNO") == "ACEFHJKLMNO"
}

// The plain version: reads the joints off the original ship's letters, and merges groups.
fn plain_largest(drawing: Str) -> Int {
  lines = "ABCDE FGHIJ KLMNO AFK BGL CHM DIN EJO"
  var groups = List.filled_by(drawing.size, at => at)
  for a in 0..drawing.size {
    for b in [a + 1, a + 6].filter(at => at < drawing.size) {
      (one, other) = (Char(drawing[a]), Char(drawing[b]))
      if lines.contains("{one}{other}") or lines.contains("{other}{one}") {
        (kept, merged) = (groups[a], groups[b])
        groups = groups.map(group => if group == merged { kept } else { group })
      }
    }
  }

  var best = 0
  for at, group in groups {
    if drawing[at].is_letter() { best = max(best, groups.count(other => other == group)) }
  }

  best
}

test "it agrees with a plain version on ships that were taken apart" (seed: u32) {
  var rng = random.new(seed), marks = copy "ABCDEFGHIJKLMNO".bytes
  if rng.below(2) == 0 { marks.reverse() }
  for _ in 0..rng.below(4) { marks.swap(rng.below(15), rng.below(15)) }
  for _ in 0..rng.below(12) { marks[rng.below(15)] = ".+"[rng.below(2)] }
  drawing = marks.chunks(5).map(row => row.utf8_lossy()).join("/")
  expect largest(hull_of(drawing)).size == plain_largest(drawing)
}
