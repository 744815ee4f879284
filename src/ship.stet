// Planks, and the hull that they're set in.
import random { Rng }

pub const columns = 5
pub const rows = 3
pub const berth_count = columns * rows

// A position in a hull that holds one plank, counted along each row from the top left.
pub type Berth = Int where 0 <= it < berth_count

pub fn column_of(berth: Berth) -> Int { berth % columns }

pub fn row_of(berth: Berth) -> Int { berth / columns }

pub fn berth_at(column: Int, row: Int) -> Berth? {
  claim every berth: Berth {
    (result == berth) == (column_of(berth) == column and row_of(berth) == row)
  }

  if 0 <= column < columns and 0 <= row < rows { row * columns + column } else { none }
}

// A berth has the letter of the plank that began there, in lower case.
pub fn berth_name(berth: Berth) -> Text { "{Char(u8('a' + berth))}" }

// Berths touch along a side, and not at a corner.
pub fn touches(a: Berth, b: Berth) -> Bool {
  claim result == ((a - b).abs() == columns or ((a - b).abs() == 1 and max(a, b) % columns != 0))

  (column_of(a) - column_of(b)).abs() + (row_of(a) - row_of(b)).abs() == 1
}

// For each berth, those that it touches.
pub const touching: List<List<Berth>> = List.filled_by(berth_count, berth => berths_touching(berth))

fn berths_touching(berth: Berth) -> List<Berth> {
  all: List<Berth> = List.filled_by(berth_count, other => other)
  all.filter(other => touches(berth, other))
}

pub type Paint = red | gold | green | blue | white

// The paint that each berth had on the original ship.
pub type Pattern = [Paint; berth_count]

// Each paint is used equally often.
pub fn random_pattern(edit rng: Rng) -> Pattern {
  var pattern: Pattern = [Paint.red; berth_count]
  for berth in 0..berth_count { pattern[berth] = Paint.all[berth % Paint.all.size] }
  rng.shuffle(edit pattern)
  pattern
}

// An original plank's id is the berth that it began in. New planks are numbered on from there.
pub data Plank { id: Size, paint: Paint }

pub fn Plank.is_original(self) -> Bool { @id < berth_count }

pub fn were_neighbors(a: Plank, b: Plank) -> Bool {
  a.is_original() and b.is_original() and touches(a.id, b.id)
}

// Original planks have letters, and new ones have numbers.
pub fn Plank.name(self) -> Text {
  if @is_original() { "{Char(u8('A' + @id))}" } else { "{@id - berth_count + 1}" }
}

pub type Hull = [Plank?; berth_count]

pub const empty_hull: Hull = [none; berth_count]

pub fn original_hull(pattern: Pattern) -> Hull {
  var hull = empty_hull
  for berth, paint in pattern { hull[berth] = Plank { id: berth, paint } }
  hull
}

// The old ship is repaired in one dock, and its discarded planks are rebuilt in the other.
pub type Dock = repair | rebuild

pub fn Dock.other(self) -> Dock {
  claim result != self

  if self is :repair { :rebuild } else { :repair }
}

test "original planks have letters, and new ones have numbers" {
  names = [0, 14, 15, 26].map(id => Plank { id, paint: :red }.name())
  expect names.join(" ") == "A O 1 12"
}

test "a pattern has three planks of each paint" (seed: u32) {
  var rng = random.new(seed)
  pattern = random_pattern(edit rng)
  expect Paint.all.all(paint => pattern.count(used => used == paint) == 3)
}
